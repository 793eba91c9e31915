// Works out which assumptions each node depends on.

import ./node { Node }

// A set of assumptions, by their nodes. Most nodes depend on just what one of their premises does,
// so copies share their memory.
pub type Assumptions { rising: Frozen<List<Size>> }

pub fn Assumptions.of(take nodes: List<Size>) -> Assumptions {
  nodes.sort()
  nodes.dedup()
  Assumptions { rising: Frozen.of(nodes) }
}

pub fn Assumptions.nodes(self) -> [Size] { @rising.value }

fn Assumptions.has(self, node: Size) -> Bool {
  @nodes().get(@nodes().partition_point(member => member < node)) == node
}

pub fn Assumptions.overlaps(self, other: Assumptions) -> Bool {
  if @nodes().size <= other.nodes().size {
    @nodes().any(node => other.has(node))
  } else {
    other.nodes().any(node => @has(node))
  }
}

// Returns, for each node, the assumptions that it relies on outside any block that assumes them.
pub fn open_assumptions(nodes: [Node]) -> List<Assumptions> {
  var open = List<Assumptions>()
  for at, node in nodes {
    open.push(match node.kind {
      :assumption => Assumptions.of([at])
      :fact | :inference | :routine => union(node.premises.map(premise => open[premise]))
      :block(assumed) => {
        closed = Assumptions.of(assumed)
        Assumptions.of(open[node.premises[0]].nodes().filter(each => not closed.has(each)))
      }
    })
  }

  open
}

fn union(take sets: List<Assumptions>) -> Assumptions {
  at = sets.find_max_by(set => set.nodes().size) else return Assumptions.of([])
  largest = sets.swap_remove(at)
  missing = sets.flat_map(set => set.nodes().filter(node => not largest.has(node)))
  if missing.is_empty() { largest } else { Assumptions.of(largest.nodes() + missing) }
}
