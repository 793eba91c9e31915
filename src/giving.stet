// Gives each fact where it's used, for facts_in_place. Nothing else moves.

import ./node { Node, block_openers }

// A fact is repeated if it's needed again after the block that gave it has closed.
pub fn give_facts_in_place(layout: [Node]) -> List<Node> {
  due = due_facts(layout)

  // A fact's position is that of its latest copy, which is the only one that can be in force.
  var nodes = List<Node>(), positions = List<Size>.filled(layout.size, 0)
  for at, node in layout {
    for fact in due[at] {
      positions[fact] = nodes.size
      nodes.push(layout[fact])
    }

    if node.kind is :fact and at != layout.size - 1 { continue }
    nodes.push(node.moved(positions))
    positions[at] = nodes.size - 1
  }

  nodes
}

// The whole argument counts as a block, at depth 0.
type OpenBlock { start: Size, facts: List<Size> = [] }

// Returns, for each node, the facts to give just before it.
fn due_facts(layout: [Node]) -> List<List<Size>> {
  opens_block = block_openers(layout)
  var due = List.filled(layout.size, List<Size>()), is_in_force = List.filled(layout.size, false)
  var blocks: List<OpenBlock> = [OpenBlock { start: 0 }]

  // By statement, this holds the depth of the outermost open block that assumes it.
  var assumed_at = Map<Size, Size>()
  for at, node in layout {
    if opens_block[at] { blocks.push(OpenBlock { start: at }) }
    depth = blocks.size - 1
    if node.kind is :assumption and not assumed_at.has(node.statement) {
      assumed_at[node.statement] = depth
    }

    for premise in node.premises {
      if layout[premise].kind is not :fact or is_in_force[premise] { continue }
      is_in_force[premise] = true

      // Nothing may be given while a line that states it is in force.
      if assumed_at.get(layout[premise].statement) is some(outer) {
        due[blocks[outer].start].push(premise)
        blocks[outer - 1].facts.push(premise)
      } else {
        due[at].push(premise)
        blocks[depth].facts.push(premise)
      }
    }

    if node.kind is :block(assumed) {
      for fact in blocks.remove(depth).facts { is_in_force[fact] = false }
      for assumption in assumed {
        statement = layout[assumption].statement
        if assumed_at.get(statement) == depth { _ = assumed_at.swap_remove(statement) }
      }
    }
  }

  due
}
