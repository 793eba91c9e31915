// Replaces each node that says what the reader already knows with the node that said it first.

import ./node { Node }

type Meaning = statement(Size) | block((List<Size>, Size))

// Returns none if nothing is repeated. The result has to be laid out again, since it still has the
// nodes that only a repeat used, and others may no longer belong in their blocks.
pub fn merge_repeats(layout: [Node]) -> List<Node>? {
  require not layout.is_empty()

  var merger = Merger { positions: List<Size>.filled(layout.size, 0) }

  // Facts go first, so that what's given is never derived as well.
  for at, node in layout {
    if node.kind is :fact { merger.add(at, node) }
  }

  for at, node in layout {
    if node.kind is not :fact { merger.add(at, node) }
  }

  if merger.kept.size == layout.size { return none }

  // The goal itself may have been a repeat, and has to be last.
  merger.kept.truncate(merger.positions[layout.size - 1] + 1)
  merger.kept
}

type Merger {
  positions: List<Size>,  // Where each node of the layout is in `kept`.
  kept: List<Node> = [],
  in_force: Map<Meaning, Size> = Map(),  // In reading order, so a block's own entries are last.
}

fn Merger.add(edit self, at: Size, original: Node) {
  node = original.moved(@positions)
  if node.kind is :block(assumed) { @forget_from(assumed[0]) }
  first = @in_force.get_or_insert(@meaning(node), @kept.size)

  // A block needs its own assumptions, even ones that are already known.
  if first == @kept.size or node.kind is :assumption {
    @positions[at] = @kept.size
    @kept.push(node)
  } else {
    @positions[at] = first
  }
}

fn Merger.meaning(self, node: Node) -> Meaning {
  :block(assumed) = node.kind else return :statement(node.statement)
  :block((assumed.map(at => @kept[at].statement).sorted(), node.statement))
}

fn Merger.forget_from(edit self, start: Size) {
  while @in_force.size > 0 and @in_force.value_at(@in_force.size - 1) >= start {
    @in_force.swap_remove(copy @in_force.key_at(@in_force.size - 1))
  }
}
