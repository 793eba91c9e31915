// A node's home is the inside of the block that it's directly in, or else the whole argument.
//
// Homes are numbered from the outside in. The outermost is 0, and a block's is higher than any
// around it. A pass that builds a layout numbers its blocks as they open, and a finished layout's
// are counted back from its end.

import ./node { Node, block_openers }

pub data Home { number: Size }

pub const outermost = Home { number: 0 }

// Says which of two homes around a node is the inner one. Of any other two, false still means that
// this one isn't inside the other.
pub fn Home.is_inside(self, other: Home) -> Bool { @number > other.number }

// Both have to be around one node.
pub fn inner_of(one: Home, other: Home) -> Home {
  if one.is_inside(other) { one } else { other }
}

// Returns the home of what's directly in one of a finished layout's blocks.
pub fn inside_of(layout: [Node], block: Size) -> Home { Home { number: layout.size - block } }

// The reverse of `inside_of`.
pub fn block_of(layout: [Node], home: Home) -> Size {
  require home != outermost

  layout.size - home.number
}

// Returns each node's home.
pub fn homes_of(layout: [Node]) -> List<Home> {
  opens_block = block_openers(layout)
  var homes = List.filled(layout.size, outermost), home = outermost
  for at, node in reverse layout {
    homes[at] = home
    if node.kind is :block(_) { home = inside_of(layout, at) }
    if opens_block[at] { home = homes[block_of(layout, home)] }
  }

  homes
}

// Returns the positions of a block's assumptions.
pub fn assumed_by(layout: [Node], block: Size) -> [Size] {
  :block(assumed) = layout[block].kind else panic("a home is in a block")
  assumed
}

// Returns the statements of the assumptions that are in force at a node.
pub fn supposed_around(layout: [Node], homes: [Home], node: Size) -> Set<Size> {
  var supposed = Set<Size>(), at = node
  while homes[at] != outermost {
    at = block_of(layout, homes[at])
    for assumption in assumed_by(layout, at) { supposed.put(layout[assumption].statement) }
  }

  supposed
}
