// Decides which block each node goes in, and the order that they're read in.
//
// A node's home is the innermost block, around the place that needs it, whose assumptions it
// depends on. So a lemma that two cases share is stated once, before both. A node is only repeated
// if separate blocks each make an assumption that it depends on. An assumption that's made again
// while it's in force still counts as the outer block's.

import ./assumptions { left_open, open_assumptions }
import ./budget { Budget, TooLarge }
import ./home { Home, outermost }
import ./node { Kind, Node, reordered }
import ./sets { Assumptions, Sets }

// The goal relies on this assumption outside any block that makes it.
pub data OpenAssumption { step: Size }

// Returns the nodes that the goal uses, in reading order. A block is laid out as its assumptions,
// then what's inside it, and last its own node, which closes it. A node that says what's already
// known is laid out as a `:repeat`, for merging to remove.
pub fn lay_out(nodes: [Node], edit budget: Budget) -> List<Node> fails OpenAssumption | TooLarge {
  require not nodes.is_empty()

  goal = nodes.size - 1
  var sets = Sets()
  open = open_assumptions(nodes, edit sets, edit budget)
  if left_open(nodes, sets, open) is some(at) { fail OpenAssumption { step: nodes[at].step } }

  // A stack of tasks stands in for recursion, since a solver's chains can be very long.
  var placer = Placer {
    nodes,
    sets,
    open,
    statements: statements_of(nodes),
    tasks: [:visit(Visit { node: goal, needed_in: outermost })],
  }

  while placer.tasks.pop() is some(task) {
    start = placer.placed.size
    match task {
      :visit(visit) => placer.visit(visit)
      :finish(finish) => placer.finish(finish)
    }

    for node in placer.placed[start..] { budget.spend(node, placer.placed.size) }
    budget.spend_lookups(replace(edit placer.lookups, 0))
  }

  reordered(placer.placed, reading_order(placer.scopes))
}

// What's in a home, with the assumptions that it brings into force.
type Scope { parent: Home, assumptions: Assumptions, items: List<Item> = [], is_open: Bool = true }
type Item = placed(Size) | block(Home)

type Task = visit(Visit) | finish(Finish)
type Visit { node: Size, needed_in: Home }
type Finish { node: Size, home: Home, premises_in: Home }

type Statement {
  fact: Size? = none,      // A node that gives it.
  homes: List<Home> = [],  // Where it became known, latest last.
}

fn statements_of(nodes: [Node]) -> List<Statement> {
  var statements = List<Statement>()
  for at, node in reverse nodes {
    statements.grow_to(node.statement + 1, Statement {})
    if node.kind is :fact { statements[node.statement].fact = at }
  }

  statements
}

type Placer {
  nodes: [Node],
  sets: Sets,
  open: List<Assumptions>,
  statements: List<Statement>,
  tasks: List<Task>,
  assumed_so_far: Set<Size> = Set(),
  scopes: List<Scope> = [Scope { parent: outermost, assumptions: Assumptions.empty() }],
  placed: List<Node> = [],                     // These refer to each other, and not to `nodes`.
  placed_at: Map<(Size, Home), Size> = Map(),  // By node and home.
  lookups: Int = 0,                            // Those that the budget hasn't been charged for yet.
}

fn Placer.scope(self, home: Home) -> edit Scope { @scopes[home.number] }

fn Placer.home(edit self, node: Size, needed_in: Home) -> Home {
  open = @open[node]
  if open.is_empty() { return outermost }
  @innermost_with(open, needed_in) else panic("the goal leaves no assumption open")
}

// Searches outward for a home that has any of these assumptions.
fn Placer.innermost_with(edit self, assumptions: Assumptions, start: Home) -> Home? {
  var home = start
  loop {
    made = @scope(home).assumptions
    @lookups += max(1, min(@sets.size_of(made), @sets.size_of(assumptions)))
    if @sets.overlap(made, assumptions) { return home }
    if home == outermost { return none }
    home = @scope(home).parent
  }
}

// Says whether a statement has been placed in this home or one around it. Only its latest open
// home can be, since an earlier one was out of reach from there, and stays so while that's open.
fn Placer.is_known(edit self, statement: Size, needed_in: Home) -> Bool {
  edit homes = @statements[statement].homes
  while homes.last() is some(home) and not @scopes[home.number].is_open { _ = homes.pop() }
  latest = homes.last() else return false

  var around = needed_in
  while around.is_inside(latest) { around = @scope(around).parent }
  around == latest
}

// Plans to place a node after its premises, unless it's already in its home.
fn Placer.visit(edit self, visit: Visit) {
  home = @home(visit.node, visit.needed_in)
  if @placed_at.has((visit.node, home)) { return }

  nodes = @nodes
  node = nodes[visit.node]

  // The reasons for what's known or given would be dropped, and can be exponentially long.
  if node.kind is not :fact {
    if @is_known(node.statement, home) {
      @place(visit.node, home, Node { kind: :repeat, step: node.step, statement: node.statement })
      return
    }

    if @statements[node.statement].fact is some(fact) {
      @tasks.append([:visit(visit), :visit(Visit { node: fact, needed_in: outermost })])
      return
    }
  }

  premises_in = if node.kind is :block(assumed) { @open_scope(home, assumed) } else { home }
  @tasks.push(:finish(Finish { node: visit.node, home, premises_in }))
  for premise in reverse node.premises.sorted_by(at => reading_rank(nodes[at].kind)) {
    @tasks.push(:visit(Visit { node: premise, needed_in: premises_in }))
  }
}

// Facts are stated late, to be beside the conclusion that uses them. But blocks come later still,
// so that the reader knows what the cases are before going through them.
pub table reading_rank(kind: Kind) -> Int {
  :assumption or :repeat => 0
  :inference or :routine => 0
  :fact                  => 1
  :block(_)              => 2
}

fn Placer.open_scope(edit self, parent: Home, assumed: [Size]) -> Home {
  home = Home { number: @scopes.size }
  assumptions = @sets.of(assumed.filter(at => not @is_in_force(at, parent)))
  @scopes.push(Scope { parent, assumptions })
  @assumed_so_far.extend(assumed)
  for at in assumed { @place(at, home, @nodes[at]) }
  home
}

fn Placer.is_in_force(edit self, assumption: Size, home: Home) -> Bool {
  // Most assumptions are only made once, and those need no search.
  @assumed_so_far.has(assumption) and @innermost_with(@sets.of([assumption]), home) is not none
}

// A block only joins its parent here, so that it follows all that was lifted out of it.
fn Placer.finish(edit self, finish: Finish) {
  inside = finish.premises_in
  var node = @nodes[finish.node]
  node.premises = node.premises.map(at => @placed_at[(at, @home(at, inside))])
  if node.kind is :block(assumed) {
    node.kind = :block(assumed.map(at => @placed_at[(at, inside)]))
    @scope(inside).is_open = false
    @scope(finish.home).items.push(:block(inside))
  }

  @place(finish.node, finish.home, node)
}

fn Placer.place(edit self, original: Size, home: Home, take node: Node) {
  if not @is_known(node.statement, home) { @statements[node.statement].homes.push(home) }
  @placed_at[(original, home)] = @placed.size
  @scope(home).items.push(:placed(@placed.size))
  @placed.push(node)
}

fn reading_order(scopes: [Scope]) -> List<Size> {
  var order = List<Size>(), pending: List<Item> = [:block(outermost)]
  while pending.pop() is some(item) {
    match item {
      :placed(at) => order.push(at)
      :block(inside) => pending.append(scopes[inside.number].items.reversed())
    }
  }

  order
}
