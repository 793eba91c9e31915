// A layout that can be changed a little at a time.
//
// Nodes go by their positions in the layout that it began as. A node's home only ever moves
// outward, so of two homes around a node, the inner one has the lower position.

import ./node { Node, homes_of }
import ./places { Place, Places }

pub data Entry { home: Size, place: Place }

pub type Draft {
  pub readonly layout: [Node],
  pub readonly entries: List<Entry>,
  pub places: Places,
  last_walks: List<Size>,  // By node.
  walk_count: Size = 0,
}

pub fn Draft.new(layout: [Node]) -> Draft {
  var places = Places()
  entries = homes_of(layout).map(home => Entry { home, place: places.just_before(Place.end()) })
  Draft { layout, entries, places, last_walks: List<Size>.filled(layout.size, 0) }
}

// The home of what's outside every block.
pub fn Draft.outermost(self) -> Size { @layout.size }

pub fn Draft.goal(self) -> Size { @layout.size - 1 }
pub fn Draft.home(self, at: Size) -> Size { @entries[at].home }
pub fn Draft.place(self, at: Size) -> Place { @entries[at].place }
pub fn Draft.move(edit self, at: Size, place: Place) { @entries[at].place = place }

// Puts the nodes of each home in reading order.
pub fn Draft.sort(self, edit nodes: [Size]) {
  nodes.sort_with((a, b) => @places.is_before(@place(a), @place(b)))
}

// The innermost comes first.
pub fn Draft.blocks_around(self, at: Size) -> List<Size> {
  var blocks = List<Size>(), block = @home(at)
  while block != @outermost() {
    blocks.push(block)
    block = @home(block)
  }

  blocks
}

// Returns the node itself if this is its home, or else the block there that holds it, if any does.
pub fn Draft.holder_in(self, home: Size, at: Size) -> Size? {
  var holder = at
  while @home(holder) < home { holder = @home(holder) }
  if @home(holder) == home { holder } else { none }
}

pub fn Draft.is_before(self, one: Size, other: Size) -> Bool {
  var a = one, b = other
  while @home(a) != @home(b) {
    if @home(a) < @home(b) { a = @home(a) } else { b = @home(b) }
  }

  @places.is_before(@place(a), @place(b))
}

// Returns a number for a walk through the nodes, to pass to `reaches`.
pub fn Draft.start_walk(edit self) -> Size {
  @walk_count += 1
  @walk_count
}

// This is true unless that walk was the last to reach the node.
pub fn Draft.reaches(edit self, walk: Size, at: Size) -> Bool {
  replace(edit @last_walks[at], walk) != walk
}

// Lists the nodes that are shown. A block's contents come straight before its own node.
pub fn Draft.reading_order(self) -> List<Size> {
  var contents = Map<Size, List<Size>>()
  for at, node in @layout {
    if node.kind is not :assumption { contents.get_or_insert(@home(at), []).push(at) }
  }

  for _, edit nodes in contents { @sort(edit nodes) }

  var backward = List<Size>(), pending = copy contents[@outermost()]
  while pending.pop() is some(at) {
    backward.push(at)
    :block(assumed) = @layout[at].kind else continue
    pending.extend(assumed)
    if contents.get(at) is some(nodes) { pending.extend(nodes) }
  }

  backward.reversed()
}
