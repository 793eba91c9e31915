// Gives each fact where it's used, for facts_in_place. Nothing else moves.

import ./node {
  Node, block_openers, is_reordering, is_well_founded, reordering_keeps_fact, rests_on,
}

// A fact is repeated if it's needed again after the block that gave it has closed.
pub fn give_facts_in_place(layout: [Node]) -> List<Node> {
  require not layout.is_empty()
  require every at, node in layout {
    every premise in node.premises { premise < at and node.kind is not :fact }
  }

  // The goal rests on the same facts, wherever they're given.
  claim every fact: Size {
    rests_on(layout, layout.size - 1, fact) == rests_on(result, result.size - 1, fact)
  }

  due = due_facts(layout)

  // A fact's position is that of its latest copy, which is the only one that can be in force.
  var nodes = List<Node>(), positions = List<Size>.filled(layout.size, 0)
  spec var origins = List<Size>()
  for at, node in layout {
    invariant is_reordering(layout, origins, nodes)
    invariant are_placed(layout, due, origins, positions, at)
    invariant at < layout.size or origins.last() == at - 1

    for index, fact in due[at] {
      invariant is_reordering(layout, origins, nodes)
      invariant are_placed(layout, due, origins, positions, at)
      invariant every done in due[at][..index] { origins.get(positions[done]) == done }

      positions[fact] = nodes.size
      nodes.push(layout[fact])
      spec origins.push(fact)
    }

    if node.kind is :fact and at != layout.size - 1 { continue }
    nodes.push(node.moved(positions))
    positions[at] = nodes.size - 1
    spec origins.push(at)
  }

  prove every fact: Size {
    rests_on(layout, layout.size - 1, fact) == rests_on(nodes, nodes.size - 1, fact)
  } by {
    reordering_keeps_fact(layout, origins, nodes, nodes.size - 1, fact)
  }

  nodes
}

// The whole argument counts as a block, at depth 0.
type OpenBlock { start: Size, facts: List<Size> = [] }

// Returns, for each node, the facts to give just before it.
fn due_facts(layout: [Node]) -> List<List<Size>> {
  proved require is_well_founded(layout)
  claim are_due_in_time(layout, result, layout.size)

  opens_block = block_openers(layout)
  var due = List.filled(layout.size, List<Size>()), is_in_force = List.filled(layout.size, false)
  var blocks: List<OpenBlock> = [OpenBlock { start: 0 }]

  // By statement, this holds the depth of the outermost open block that assumes it.
  var assumed_at = Map<Size, Size>()
  for at, node in layout {
    invariant are_due_in_time(layout, due, at)
    invariant every fact in 0..layout.size { not is_in_force[fact] or is_due_by(due, fact, at - 1) }

    if opens_block[at] { blocks.push(OpenBlock { start: at }) }
    depth = blocks.size - 1
    if node.kind is :assumption and not assumed_at.has(node.statement) {
      assumed_at[node.statement] = depth
    }

    for index, premise in node.premises {
      invariant are_due_in_time(layout, due, at) and every block in blocks { block.start <= at }
      invariant every fact in 0..layout.size { not is_in_force[fact] or is_due_by(due, fact, at) }
      invariant every done in node.premises[..index] {
        layout[done].kind is not :fact or is_in_force[done]
      }

      if layout[premise].kind is not :fact or is_in_force[premise] { continue }
      is_in_force[premise] = true

      // Nothing may be given while a line that states it is in force.
      if assumed_at.get(layout[premise].statement) is some(outer) {
        due[blocks[outer].start].push(premise)
        blocks[outer - 1].facts.push(premise)
      } else {
        due[at].push(premise)
        blocks[depth].facts.push(premise)
      }
    }

    if node.kind is :block(assumed) {
      for fact in blocks.remove(depth).facts { is_in_force[fact] = false }
      for assumption in assumed {
        statement = layout[assumption].statement
        if assumed_at.get(statement) == depth { _ = assumed_at.swap_remove(statement) }
      }
    }
  }

  due
}

spec fn is_due_by(due: [List<Size>], fact: Int, at: Int) -> Bool {
  any place in 0..at + 1 { due[place].has(fact) }
}

// Only facts are due, and each of the first `count` nodes has all of its own by the time it's read.
spec fn are_due_in_time(layout: [Node], due: [List<Size>], count: Int) -> Bool {
  due.size == layout.size
    and every facts in due {
      every fact in facts { fact < layout.size and layout[fact].kind is :fact }
    }
    and every at in 0..count {
      every premise in layout[at].premises {
        layout[premise].kind is not :fact or is_due_by(due, premise, at)
      }
    }
}

// Of the first `count` nodes, all but the facts have a position, and so do the facts due by then.
spec fn are_placed(
  layout: [Node],
  due: [List<Size>],
  origins: [Size],
  positions: [Size],
  count: Int,
) -> Bool {
  every at in 0..count {
    (layout[at].kind is :fact or origins.get(positions[at]) == at)
      and every fact in due[at] { origins.get(positions[fact]) == fact }
  }
}
