// Works out which assumptions each node depends on.

import ./budget { Budget }
import ./layout { Refusal }
import ./node { Node }

// A set of assumptions, by their nodes. Most nodes depend on just what one of their premises does,
// so copies share their memory.
pub type Assumptions { rising: Frozen<List<Size>> }

pub fn Assumptions.of(take nodes: List<Size>) -> Assumptions {
  nodes.sort()
  nodes.dedup()
  Assumptions { rising: Frozen.of(nodes) }
}

pub fn Assumptions.nodes(self) -> [Size] { @rising.value }

fn Assumptions.has(self, node: Size) -> Bool {
  @nodes().get(@nodes().partition_point(member => member < node)) == node
}

pub fn Assumptions.overlaps(self, other: Assumptions) -> Bool {
  if @nodes().size <= other.nodes().size {
    @nodes().any(node => other.has(node))
  } else {
    other.nodes().any(node => @has(node))
  }
}

// Returns, for each node, the assumptions that it relies on outside any block that assumes them.
// Each is represented by its leader.
pub fn open_assumptions(nodes: [Node], edit budget: Budget) -> List<Assumptions> fails Refusal {
  leaders = find_leaders(nodes)
  var open = List<Assumptions>(), last_user = List<Size?>.filled(nodes.size, none)
  for at, node in nodes {
    budget.spend_lookups(node.premises.sum(premise => open[premise].nodes().size))
    open.push(match node.kind {
      :assumption => Assumptions.of([leaders[at]])
      :fact | :inference | :routine | :repeat => {
        sets = node.premises.map(premise => open[premise])
        union(sets, assumption => replace(edit last_user[assumption], at) != at)
      }
      :block(assumed) => {
        closed = Assumptions.of(assumed)
        Assumptions.of(open[node.premises[0]].nodes().filter(each => not closed.has(each)))
      }
    })
  }

  open
}

// Assumptions that are always made together are in force together, so the first can stand for them
// all. Otherwise a block with very many would need a different set of them for each of its steps.
fn find_leaders(nodes: [Node]) -> Map<Size, Size> {
  var blocks_of = Map<Size, List<Size>>()
  for at, node in nodes {
    if node.kind is :assumption { blocks_of[at] = [] }
    if node.kind is :block(assumed) {
      for assumption in assumed { blocks_of[assumption].push(at) }
    }
  }

  var first_with = Map<List<Size>, Size>(), leaders = Map<Size, Size>()
  for at, blocks in blocks_of { leaders[at] = first_with.get_or_insert(blocks, at) }
  leaders
}

// Returns an assumption that the goal leaves open, if there is one. Its leader may be blameless, so
// this follows the premises down to the one that's really used.
pub fn left_open(nodes: [Node], open: [Assumptions]) -> Size? {
  var at = nodes.size - 1
  leader = try open[at].nodes().first()
  while nodes[at].premises.first_where(premise => open[premise].has(leader)) is some(premise) {
    at = premise
  }

  at
}

// `is_new` is true the first time that it's asked about an assumption. Many sets may have the same
// ones, and gathering them all would take a lot of memory.
fn union(take sets: List<Assumptions>, is_new: fn(Size) -> Bool) -> Assumptions {
  at = sets.find_max_by(set => set.nodes().size) else return Assumptions.of([])
  largest = sets.swap_remove(at)
  missing = sets.flat_map(set => set.nodes().filter(node => is_new(node) and not largest.has(node)))
  if missing.is_empty() { largest } else { Assumptions.of(largest.nodes() + missing) }
}
