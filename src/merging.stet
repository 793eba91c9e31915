// Replaces each node that says what the reader already knows with the node that said it first.

import ./assumptions { Assumptions, assumptions_of, find_leaders }
import ./node { Node }

type Meaning = statement(Size) | block((List<Size>, Size))

// Returns none if nothing is repeated. The result has to be laid out again, since it still has the
// nodes that only a repeat used, and others may no longer belong in their blocks.
pub fn merge_repeats(layout: [Node]) -> List<Node>? {
  require not layout.is_empty()

  var merger = Merger {
    layout,
    leaders: find_leaders(layout),
    positions: List<Size>.filled(layout.size, 0),
    open: List.filled(layout.size, Assumptions.of([])),
    is_closed: List.filled(layout.size, false),
  }

  // Facts go first, so that what's given is never derived as well.
  for at, node in layout {
    if node.kind is :fact { merger.add(at) }
  }

  for at, node in layout {
    if node.kind is not :fact { merger.add(at) }
  }

  if merger.kept.size == layout.size { return none }

  // The goal itself may have been a repeat, and has to be last.
  merger.kept.truncate(merger.positions[layout.size - 1] + 1)
  merger.kept
}

// Apart from the premises in `kept`, this refers to nodes by their positions in the layout.
type Merger {
  layout: [Node],
  leaders: Map<Size, Size>,
  positions: List<Size>,    // Where each node is in `kept`.
  open: List<Assumptions>,  // What each node depends on, now that repeats have been replaced.
  is_closed: List<Bool>,    // Whether each assumption's block has ended.
  kept: List<Node> = [],
  said_by: Map<Meaning, Size> = Map(),
}

fn Merger.add(edit self, at: Size) {
  layout = @layout
  node = layout[at]
  if node.kind is :block(assumed) {
    for assumption in assumed { @is_closed[assumption] = true }
  }

  entry = @said_by.position_or_insert(@meaning(node), at)
  if not @is_in_force(@said_by.value_at(entry)) { @said_by.value_at(entry) = at }
  first = @said_by.value_at(entry)

  // A block needs its own assumptions, even ones that are already known.
  if first == at or node.kind is :assumption {
    @open[at] = assumptions_of(at, node, @open, @leaders)
    @positions[at] = @kept.size
    @kept.push(node.moved(@positions))
  } else {
    @open[at] = @open[first]
    @positions[at] = @positions[first]
  }
}

fn Merger.meaning(self, node: Node) -> Meaning {
  :block(assumed) = node.kind else return :statement(node.statement)
  :block((assumed.map(at => @layout[at].statement).sorted(), node.statement))
}

// This goes by the innermost assumption that the node still depends on, and not by where it was
// laid out. Otherwise each step that a merge frees from its block would take another round to be
// known.
fn Merger.is_in_force(self, at: Size) -> Bool {
  innermost = @open[at].nodes().last() else return true
  not @is_closed[innermost]
}
