// Replaces each node that says what the reader already knows with the node that said it first.

import ./budget { Budget, TooLarge }
import ./home { Home, inner_of, outermost }
import ./layout { OpenAssumption, lay_out }
import ./node { Node, block_openers }

// A merge can move nodes, and so bring out another repeat. Each round has fewer nodes than the
// last, because once every block has its own assumptions, nothing is laid out twice.
pub fn lay_out_merged(take nodes: List<Node>, edit budget: Budget) -> List<Node>
    fails OpenAssumption | TooLarge {
  loop {
    nodes = lay_out(nodes, edit budget)
    nodes = merge_repeats(nodes) else return nodes
  }
}

// Returns none if nothing is repeated. The result has to be laid out again, since it still has the
// nodes that only a repeat used, and others may no longer belong in their blocks.
fn merge_repeats(layout: [Node]) -> List<Node>? {
  require not layout.is_empty()

  var merger = Merger { positions: List<Size>.filled(layout.size, 0) }
  merger.said_by.reserve(layout.size)

  // Facts go first, so that what's given is never derived as well.
  for at, node in layout {
    if node.kind is :fact { merger.add(at, node) }
  }

  opens_block = block_openers(layout)
  for at, node in layout {
    if opens_block[at] { merger.open_scope() }
    if node.kind is not :fact { merger.add(at, node) }
  }

  if merger.kept.size == layout.size { return none }

  // The goal itself may have been a repeat, and has to be last.
  merger.kept.truncate(merger.positions[layout.size - 1] + 1)
  merger.kept
}

// What's known about a home.
type Scope {
  parent: Home,
  is_open: Bool = true,
  last_user: Size = 0,  // The latest node in `kept` that has a premise whose home is here.
}

type Merger {
  positions: List<Size>,  // Where each node of the layout is in `kept`.
  kept: List<Node> = [],
  homes: List<Home> = [],  // Each kept node is known until its home closes.
  scopes: List<Scope> = [Scope { parent: outermost }],
  innermost: Home = outermost,
  said_by: Map<Size, Size> = Map(),  // By statement.
}

fn Merger.scope(self, home: Home) -> edit Scope { @scopes[home.number] }

fn Merger.open_scope(edit self) {
  @scopes.push(Scope { parent: @innermost })
  @innermost = Home { number: @scopes.size - 1 }
}

fn Merger.close_scope(edit self) {
  @scope(@innermost).is_open = false
  @innermost = @scope(@innermost).parent
}

fn Merger.add(edit self, at: Size, original: Node) {
  node = original.moved(@positions)
  if node.kind is :block(_) { @close_scope() }
  edit first = @said_by.get_or_insert(node.statement, @kept.size)
  if first < @kept.size and not @scopes[@homes[first].number].is_open { first = @kept.size }

  // A block needs its own assumptions, even ones that are already known.
  if first == @kept.size or node.kind is :assumption {
    @positions[at] = @kept.size
    @keep(node)
  } else {
    @positions[at] = first
  }
}

fn Merger.keep(edit self, take node: Node) {
  for premise in node.premises { @scope(@homes[premise]).last_user = @kept.size }
  @homes.push(@home(node))
  @kept.push(node)
}

// This goes by what the node uses now, and not by where it was laid out. Otherwise each step that a
// merge frees from its block would take another round to be known in the next.
fn Merger.home(self, node: Node) -> Home {
  match node.kind {
    :repeat => panic("a repeat is already known, so it isn't kept")
    :assumption => @innermost
    :fact | :inference | :routine => {
      var home = outermost
      for premise in node.premises { home = inner_of(home, @homes[premise]) }
      home
    }
    :block(assumed) => {
      var home = @innermost
      while home != outermost and @scope(home).last_user < assumed[0] { home = @scope(home).parent }

      home
    }
  }
}
