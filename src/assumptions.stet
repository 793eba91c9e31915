// Works out which assumptions each node depends on.

import ./budget { Budget, TooLarge }
import ./node { Node }
import ./sets { Assumptions, Sets }

// Returns, for each node, the assumptions that it relies on outside any block that assumes them.
// Each is represented by its leader.
pub fn open_assumptions(nodes: [Node], edit sets: Sets, edit budget: Budget) -> List<Assumptions>
    fails TooLarge {
  leaders = find_leaders(nodes)
  var open = List<Assumptions>()
  for at, node in nodes {
    budget.spend_lookups(node.premises.sum(premise => sets.size_of(open[premise])))
    open.push(match node.kind {
      :assumption => sets.of([leaders[at]])
      :fact | :inference | :routine | :repeat => sets.union(node.premises.map(each => open[each]))
      :block(assumed) => sets.difference(open[node.premises[0]], sets.of(assumed))
    })
  }

  open
}

// Assumptions that are always made together are in force together, so the first can stand for them
// all. Otherwise a block with very many would need a different set of them for each of its steps.
fn find_leaders(nodes: [Node]) -> Map<Size, Size> {
  var blocks_of = Map<Size, List<Size>>()
  for at, node in nodes {
    if node.kind is :assumption { blocks_of[at] = [] }
    if node.kind is :block(assumed) {
      for assumption in assumed { blocks_of[assumption].push(at) }
    }
  }

  var first_with = Map<List<Size>, Size>(), leaders = Map<Size, Size>()
  for at, blocks in blocks_of { leaders[at] = first_with.get_or_insert(blocks, at) }
  leaders
}

// Returns an assumption that the goal leaves open, if there is one. Its leader may be blameless, so
// this follows the premises down to the one that's really used.
pub fn left_open(nodes: [Node], sets: Sets, open: [Assumptions]) -> Size? {
  var at = nodes.size - 1
  leader = try sets.first_of(open[at])
  while nodes[at].premises.first_where(each => sets.has(open[each], leader)) is some(premise) {
    at = premise
  }

  at
}
