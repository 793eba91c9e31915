// Decides which block each node goes in, and the order that they're read in.
//
// A node's home is the innermost block, around the place that needs it, whose assumptions it
// depends on. So a lemma that two cases share is stated once, before both. A node is only repeated
// if separate blocks each make an assumption that it depends on. An assumption that's made again
// while it's in force still counts as the outer block's.

import ./assumptions { Assumptions, left_open, open_assumptions }
import ./budget { Budget }
import ./node { Kind, Node, reordered }

pub type Refusal = open_assumption(Size) | too_large(Size)

// Returns the nodes that the goal uses, in reading order. A block is laid out as its assumptions,
// then what's inside it, and last its own node, which closes it.
pub fn lay_out(nodes: [Node], edit budget: Budget) -> List<Node> fails Refusal {
  require not nodes.is_empty()

  goal = nodes.size - 1
  open = open_assumptions(nodes)
  if left_open(nodes, open) is some(at) { fail :open_assumption(nodes[at].step) }

  // A stack of tasks stands in for recursion, since a solver's chains can be very long.
  var placer = Placer { nodes, open, tasks: [:visit(Visit { node: goal, scope: outermost })] }
  while placer.tasks.pop() is some(task) {
    start = placer.placed.size
    match task {
      :visit(visit) => placer.visit(visit)
      :finish(finish) => placer.finish(finish)
    }

    for node in placer.placed[start..] { budget.spend(node, placer.placed.size) }
  }

  reordered(placer.placed, reading_order(placer.scopes))
}

const outermost = 0

// The inside of a block, or the whole argument, with the assumptions that it brings into force.
type Scope { parent: Size, assumptions: Assumptions, items: List<Item> = [] }
type Item = placed(Size) | scope(Size)

type Task = visit(Visit) | finish(Finish)
type Visit { node: Size, scope: Size }
type Finish { node: Size, home: Size, premise_scope: Size }

type Placer {
  nodes: [Node],
  open: List<Assumptions>,
  tasks: List<Task>,
  assumed_so_far: Set<Size> = Set(),
  scopes: List<Scope> = [Scope { parent: outermost, assumptions: Assumptions.of([]) }],
  placed: List<Node> = [],                     // These refer to each other, and not to `nodes`.
  placed_at: Map<(Size, Size), Size> = Map(),  // By node and home.
}

fn Placer.home(self, node: Size, needed_in: Size) -> Size {
  open = @open[node]
  if open.nodes().is_empty() { return outermost }
  @innermost_with(open, needed_in) else panic("the goal leaves no assumption open")
}

// Searches outward for a scope that has any of these assumptions.
fn Placer.innermost_with(self, assumptions: Assumptions, start: Size) -> Size? {
  var scope = start
  while not @scopes[scope].assumptions.overlaps(assumptions) {
    if scope == outermost { return none }
    scope = @scopes[scope].parent
  }

  scope
}

// Plans to place a node after its premises, unless it's already in its home.
fn Placer.visit(edit self, visit: Visit) {
  home = @home(visit.node, visit.scope)
  if @placed_at.has((visit.node, home)) { return }

  nodes = @nodes
  node = nodes[visit.node]
  premise_scope = if node.kind is :block(assumed) { @open_scope(home, assumed) } else { home }
  @tasks.push(:finish(Finish { node: visit.node, home, premise_scope }))
  for premise in reverse node.premises.sorted_by(at => reading_rank(nodes[at].kind)) {
    @tasks.push(:visit(Visit { node: premise, scope: premise_scope }))
  }
}

// Facts are stated late, to be beside the conclusion that uses them. But blocks come later still,
// so that the reader knows what the cases are before going through them.
table reading_rank(kind: Kind) -> Int {
  :assumption or :inference or :routine => 0
  :fact                                 => 1
  :block(_)                             => 2
}

fn Placer.open_scope(edit self, parent: Size, assumed: [Size]) -> Size {
  scope = @scopes.size
  assumptions = Assumptions.of(assumed.filter(at => not @is_in_force(at, parent)))
  @scopes.push(Scope { parent, assumptions })
  @assumed_so_far.extend(assumed)
  for at in assumed { @place(at, scope, @nodes[at]) }
  scope
}

fn Placer.is_in_force(self, assumption: Size, scope: Size) -> Bool {
  // Most assumptions are only made once, and those need no search.
  @assumed_so_far.has(assumption)
    and @innermost_with(Assumptions.of([assumption]), scope) is not none
}

// A block only joins its parent here, so that it follows all that was lifted out of it.
fn Placer.finish(edit self, finish: Finish) {
  scope = finish.premise_scope
  var node = @nodes[finish.node]
  node.premises = node.premises.map(at => @placed_at[(at, @home(at, scope))])
  if node.kind is :block(assumed) {
    node.kind = :block(assumed.map(at => @placed_at[(at, scope)]))
    @scopes[finish.home].items.push(:scope(scope))
  }

  @place(finish.node, finish.home, node)
}

fn Placer.place(edit self, original: Size, home: Size, take node: Node) {
  @placed_at[(original, home)] = @placed.size
  @scopes[home].items.push(:placed(@placed.size))
  @placed.push(node)
}

fn reading_order(scopes: [Scope]) -> List<Size> {
  var order = List<Size>(), pending: List<Item> = [:scope(outermost)]
  while pending.pop() is some(item) {
    match item {
      :placed(at) => order.push(at)
      :scope(scope) => pending.append(scopes[scope].items.reversed())
    }
  }

  order
}
