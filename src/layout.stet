// Decides which block each node goes in, and the order that they're read in.
//
// A node's home is the innermost block, around the place that needs it, whose assumptions it
// depends on. So a lemma that two cases share is stated once, before both. A node is only repeated
// if separate blocks each make an assumption that it depends on. An assumption that's made again
// while it's in force still counts as the outer block's.

import ./assumptions { left_open, open_assumptions }
import ./budget { Budget, TooLarge }
import ./node { Kind, Node, reordered }
import ./sets { Assumptions, Sets }

// The goal relies on this assumption outside any block that makes it.
pub data OpenAssumption { step: Size }

// Returns the nodes that the goal uses, in reading order. A block is laid out as its assumptions,
// then what's inside it, and last its own node, which closes it. A node that says what's already
// known is laid out as a `:repeat`, for merging to remove.
pub fn lay_out(nodes: [Node], edit budget: Budget) -> List<Node> fails OpenAssumption | TooLarge {
  require not nodes.is_empty()

  goal = nodes.size - 1
  var sets = Sets()
  open = open_assumptions(nodes, edit sets, edit budget)
  if left_open(nodes, sets, open) is some(at) { fail OpenAssumption { step: nodes[at].step } }

  // A stack of tasks stands in for recursion, since a solver's chains can be very long.
  var placer = Placer {
    nodes,
    sets,
    open,
    statements: statements_of(nodes),
    tasks: [:visit(Visit { node: goal, scope: outermost })],
  }

  while placer.tasks.pop() is some(task) {
    start = placer.placed.size
    match task {
      :visit(visit) => placer.visit(visit)
      :finish(finish) => placer.finish(finish)
    }

    for node in placer.placed[start..] { budget.spend(node, placer.placed.size) }
    budget.spend_lookups(replace(edit placer.lookups, 0))
  }

  reordered(placer.placed, reading_order(placer.scopes))
}

const outermost = 0

// The inside of a block, or the whole argument, with the assumptions that it brings into force.
type Scope { parent: Size, assumptions: Assumptions, items: List<Item> = [], is_open: Bool = true }
type Item = placed(Size) | scope(Size)

type Task = visit(Visit) | finish(Finish)
type Visit { node: Size, scope: Size }
type Finish { node: Size, home: Size, premise_scope: Size }

type Statement {
  fact: Size? = none,      // A node that gives it.
  homes: List<Size> = [],  // The scopes where it became known, latest last.
}

fn statements_of(nodes: [Node]) -> List<Statement> {
  var statements = List<Statement>()
  for at, node in reverse nodes {
    statements.grow_to(node.statement + 1, Statement {})
    if node.kind is :fact { statements[node.statement].fact = at }
  }

  statements
}

type Placer {
  nodes: [Node],
  sets: Sets,
  open: List<Assumptions>,
  statements: List<Statement>,
  tasks: List<Task>,
  assumed_so_far: Set<Size> = Set(),
  scopes: List<Scope> = [Scope { parent: outermost, assumptions: Assumptions.empty() }],
  placed: List<Node> = [],                     // These refer to each other, and not to `nodes`.
  placed_at: Map<(Size, Size), Size> = Map(),  // By node and home.
  lookups: Int = 0,                            // Those that the budget hasn't been charged for yet.
}

fn Placer.home(edit self, node: Size, needed_in: Size) -> Size {
  open = @open[node]
  if open.is_empty() { return outermost }
  @innermost_with(open, needed_in) else panic("the goal leaves no assumption open")
}

// Searches outward for a scope that has any of these assumptions.
fn Placer.innermost_with(edit self, assumptions: Assumptions, start: Size) -> Size? {
  var scope = start
  loop {
    made = @scopes[scope].assumptions
    @lookups += max(1, min(@sets.size_of(made), @sets.size_of(assumptions)))
    if @sets.overlap(made, assumptions) { return scope }
    if scope == outermost { return none }
    scope = @scopes[scope].parent
  }
}

// Says whether a statement has been placed in this scope or one around it. Only its latest open
// home can be, since an earlier one was out of reach from there, and stays so while that's open.
fn Placer.is_known(edit self, statement: Size, needed_in: Size) -> Bool {
  edit homes = @statements[statement].homes
  while homes.last() is some(home) and not @scopes[home].is_open { _ = homes.pop() }
  latest = homes.last() else return false

  var scope = needed_in
  while scope > latest { scope = @scopes[scope].parent }
  scope == latest
}

// Plans to place a node after its premises, unless it's already in its home.
fn Placer.visit(edit self, visit: Visit) {
  home = @home(visit.node, visit.scope)
  if @placed_at.has((visit.node, home)) { return }

  nodes = @nodes
  node = nodes[visit.node]

  // The reasons for what's known or given would be dropped, and can be exponentially long.
  if node.kind is not :fact {
    if @is_known(node.statement, home) {
      @place(visit.node, home, Node { kind: :repeat, step: node.step, statement: node.statement })
      return
    }

    if @statements[node.statement].fact is some(fact) {
      @tasks.append([:visit(visit), :visit(Visit { node: fact, scope: outermost })])
      return
    }
  }

  premise_scope = if node.kind is :block(assumed) { @open_scope(home, assumed) } else { home }
  @tasks.push(:finish(Finish { node: visit.node, home, premise_scope }))
  for premise in reverse node.premises.sorted_by(at => reading_rank(nodes[at].kind)) {
    @tasks.push(:visit(Visit { node: premise, scope: premise_scope }))
  }
}

// Facts are stated late, to be beside the conclusion that uses them. But blocks come later still,
// so that the reader knows what the cases are before going through them.
pub table reading_rank(kind: Kind) -> Int {
  :assumption or :repeat => 0
  :inference or :routine => 0
  :fact                  => 1
  :block(_)              => 2
}

fn Placer.open_scope(edit self, parent: Size, assumed: [Size]) -> Size {
  scope = @scopes.size
  assumptions = @sets.of(assumed.filter(at => not @is_in_force(at, parent)))
  @scopes.push(Scope { parent, assumptions })
  @assumed_so_far.extend(assumed)
  for at in assumed { @place(at, scope, @nodes[at]) }
  scope
}

fn Placer.is_in_force(edit self, assumption: Size, scope: Size) -> Bool {
  // Most assumptions are only made once, and those need no search.
  @assumed_so_far.has(assumption) and @innermost_with(@sets.of([assumption]), scope) is not none
}

// A block only joins its parent here, so that it follows all that was lifted out of it.
fn Placer.finish(edit self, finish: Finish) {
  scope = finish.premise_scope
  var node = @nodes[finish.node]
  node.premises = node.premises.map(at => @placed_at[(at, @home(at, scope))])
  if node.kind is :block(assumed) {
    node.kind = :block(assumed.map(at => @placed_at[(at, scope)]))
    @scopes[scope].is_open = false
    @scopes[finish.home].items.push(:scope(scope))
  }

  @place(finish.node, finish.home, node)
}

fn Placer.place(edit self, original: Size, home: Size, take node: Node) {
  if not @is_known(node.statement, home) { @statements[node.statement].homes.push(home) }
  @placed_at[(original, home)] = @placed.size
  @scopes[home].items.push(:placed(@placed.size))
  @placed.push(node)
}

fn reading_order(scopes: [Scope]) -> List<Size> {
  var order = List<Size>(), pending: List<Item> = [:scope(outermost)]
  while pending.pop() is some(item) {
    match item {
      :placed(at) => order.push(at)
      :scope(scope) => pending.append(scopes[scope].items.reversed())
    }
  }

  order
}
