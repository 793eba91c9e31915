// The form that reasoning takes between the caller's derivation and the argument's lines.
//
// Every pass works on a list of nodes that refer to each other by position. A node comes after all
// that it refers to, and the goal is last.

pub data Node {
  kind: Kind,
  step: Size,  // Its position among the derivation's steps. A block has its conclusion's.
  statement: Size,  // Two steps have the same number here if they state the same thing.
  premises: List<Size> = [],  // A block has just one, which is its conclusion.
  folded: List<Size> = [],  // The routine steps that were folded into it.
}

// A block holds its assumptions, of which there's at least one.
pub type Kind = fact | assumption | inference | routine | block(List<Size>)

// Returns this node as it would be in another list, where each node has moved to its `positions`.
pub fn Node.moved(self, positions: [Size]) -> Node {
  kind: Kind = match @kind {
    :block(assumptions) => :block(assumptions.map(at => positions[at]))
    else => @kind
  }

  Node { ..self, kind, premises: @premises.map(at => positions[at]) }
}

// Returns the nodes at the positions in `order`, which has to include all that they refer to.
pub fn reordered(nodes: [Node], order: [Size]) -> List<Node> {
  var positions = List<Size>.filled(nodes.size, 0)
  for position, at in order { positions[at] = position }
  order.map(at => nodes[at].moved(positions))
}
