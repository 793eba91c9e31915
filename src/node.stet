// The form that reasoning takes between the caller's derivation and the argument's lines.
//
// Every pass works on a list of nodes that refer to each other by position. A node comes after all
// that it refers to, and the goal is last.

pub data Node {
  kind: Kind,
  step: Size,  // Its position among the derivation's steps. A block has its conclusion's.
  statement: Size,  // Two steps, or two blocks, have the same number if they say the same thing.
  premises: List<Size> = [],  // A block has just one, which is its conclusion.
  folded: List<Size> = [],  // The routine steps that were folded into it.
}

pub type Kind =
  | fact
  | assumption
  | inference
  | routine
  | block(List<Size>)  // This holds its assumptions, of which there's at least one.
  | repeat             // This was laid out without its reasons, since merging will replace it.

// Premises come before their conclusions, and a fact has none.
pub spec fn is_well_founded(nodes: [Node]) -> Bool {
  every at, node in nodes {
    every premise in node.premises { premise < at and node.kind is not :fact }
  }
}

// Says whether following premises from the node `at` can reach the fact whose step is `fact`.
pub spec fn rests_on(nodes: [Node], at: Int, fact: Int) -> Bool {
  decreases max(at, 0)

  if not 0 <= at < nodes.size { return false }
  if nodes[at].kind is :fact { return nodes[at].step == fact }
  any premise in nodes[at].premises { premise < at and rests_on(nodes, premise, fact) }
}

// Returns this node as it would be in another list, where each node has moved to its `positions`.
pub fn Node.moved(self, positions: [Size]) -> Node {
  kind: Kind = match @kind {
    :block(assumptions) => :block(assumptions.map(at => positions[at]))
    else => @kind
  }

  Node { ..self, kind, premises: @premises.map(at => positions[at]) }
}

// Keeps just the first mention of each of a node's premises.
pub fn drop_repeated_premises(edit nodes: List<Node>) {
  var last_user = List<Size?>.filled(nodes.size, none)
  for at in 0..nodes.size {
    nodes[at].premises.retain(premise => replace(edit last_user[premise], at) != at)
  }
}

// Says of each node in a layout whether it's the first assumption of a block.
pub fn block_openers(layout: [Node]) -> List<Bool> {
  var opens_block = List.filled(layout.size, false)
  for node in layout {
    if node.kind is :block(assumed) { opens_block[assumed[0]] = true }
  }

  opens_block
}

// No node is listed twice, and each comes after its premises.
pub spec fn is_valid_order(nodes: [Node], order: [Size]) -> Bool {
  every position, at in order {
    at < nodes.size
      and not order[..position].has(at)
      and every premise in nodes[at].premises { order[..position].has(premise) }
  }
}

// Returns the nodes at the positions in `order`, which has to include all that they refer to.
pub fn reordered(nodes: [Node], order: [Size]) -> List<Node> {
  claim result.size == order.size
  claim if is_valid_order(nodes, order) { is_reordering(nodes, order, result) }

  var positions = List<Size>.filled(nodes.size, 0)
  for position, at in order {
    invariant every done in order[..position] {
      positions[done] < position and order[positions[done]] == done
    }

    positions[at] = position
  }

  order.map(at => nodes[at].moved(positions))
}

pub spec fn is_reordering(nodes: [Node], order: [Size], moved: [Node]) -> Bool {
  moved.size == order.size and every position, at in order {
    at < nodes.size
      and is_same_step(moved[position], nodes[at])
      and moved[position].premises.size == nodes[at].premises.size
      and every index, premise in moved[position].premises {
        premise < position and order[premise] == nodes[at].premises[index]
      }
  }
}

pub spec fn is_same_step(a: Node, b: Node) -> Bool {
  a.step == b.step and (a.kind is :fact) == (b.kind is :fact)
}

pub proof fn reordering_keeps_fact(
  nodes: [Node],
  order: [Size],
  moved: [Node],
  position: Int,
  fact: Int,
) {
  require is_well_founded(nodes), is_reordering(nodes, order, moved), 0 <= position < order.size
  claim rests_on(nodes, order[position], fact) == rests_on(moved, position, fact)
  decreases position

  prove every premise in moved[position].premises {
    rests_on(nodes, order[premise], fact) == rests_on(moved, premise, fact)
  } by {
    reordering_keeps_fact(nodes, order, moved, premise, fact)
  }
}
