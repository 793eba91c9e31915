// Moves lemmas forward in a draft, one at a time. Every node stays in its block, and keeps its
// premises.

import ./draft { Draft }
import ./gathering { Gatherer, Waits }
import ./home { Home, inside_of, outermost }
import ./layout { reading_rank }
import ./places { Place }

// Once the lemmas have moved, the rest is put in the order that it's needed.
pub type Move = lemma(Lead) | rest

// A lemma's node, and the blocks around it that come forward too, innermost first.
pub data Lead { node: Size, blocks: List<Size> = [] }

pub type Advancer {
  can_repeat: Bool,
  gatherer: Gatherer = Gatherer(),
  fixed: Map<Home, Set<Size>> = Map(),  // Some may have been loosened or dropped since.
}

pub fn Advancer.new(draft: Draft) -> Advancer { Advancer { can_repeat: draft.can_repeat() } }

// Returns the moves for a lemma with these nodes. Only one brings its blocks forward. That's the
// first, unless another stands outside a block around the first.
pub fn Advancer.moves_for(edit self, edit draft: Draft, nodes: [Size]) -> List<Move> {
  var node = nodes[0]
  for at in nodes {
    for holder in draft.blocks_around(at) + [at] { @gatherer.catch_up(edit draft, holder) }
    if draft.is_before(at, node) { node = at }
  }

  for at in nodes {
    if draft.holder_in(draft.home(at), node) is not none { node = at }
  }

  blocks = draft.blocks_around(node).filter(block => not draft.place(block).is_fixed())
  var moves: List<Move> = [:lemma(Lead { node, blocks })]
  moves.append(nodes.filter(at => at != node).map(at => Move.lemma(Lead { node: at })))
  moves
}

// Fixes the places that the move decides, and returns the nodes that may now have repeats.
pub fn Advancer.make(edit self, edit draft: Draft, move: Move, waits: Waits) -> List<Size> {
  match move {
    :lemma(lead) => {
      if lead.blocks.is_empty() and draft.place(lead.node).is_fixed() { return [] }

      last = lead.blocks.last() else lead.node
      @gatherer.catch_up(edit draft, last)
      var moved = @fix(edit draft, [lead.node], last, waits)
      for block in lead.blocks {
        @gatherer.bring_forward(edit draft, block)
        @fixed.get_or_insert(draft.home(block), Set()).put(block)
        if @can_repeat {
          moved += @gatherer.finish(edit draft, draft.home(block), waits) + [block]
        }
      }

      moved
    }
    :rest => {
      @gatherer.finish_all(edit draft)
      @fix(edit draft, @fixed_in(draft, outermost) + [draft.goal()], none, waits)
    }
  }
}

fn Advancer.fixed_in(self, draft: Draft, home: Home) -> List<Size> {
  once_fixed = @fixed.get(home) else return []
  var nodes = once_fixed.keys()
  nodes.retain(at => draft.is_shown(at) and draft.home(at) == home and draft.place(at).is_fixed())
  draft.sort(edit nodes)
  nodes
}

type Task = visit(Size) | finish(Size)

// Fixes these nodes in turn, each after what it needs, and returns them all. If they're `within`
// one node, whatever is sure to come before that is left alone.
//
// Otherwise this goes through every fixed node in order, and a loose node joins the first that
// needs it. That's where it was, unless a merge has left it above a block that no longer does.
fn Advancer.fix(
  edit self,
  edit draft: Draft,
  nodes: [Size],
  within: Size?,
  waits: Waits,
) -> List<Size> {
  var filling = Map<Home, Size>()  // The stretch that nodes join, if not their own.
  if within is some(last) { filling[draft.home(last)] = draft.place(last).stretch }

  var order = List<Size>(), tasks = nodes.reversed().map(at => Task.visit(at))
  walk = draft.start_walk()
  while tasks.pop() is some(task) {
    match task {
      :visit(at) => {
        if not draft.reaches(walk, at) or draft.layout[at].kind is :assumption { continue }
        if within is some(last) {
          if @is_sure_to_precede(draft, at, last) { continue }
        } else if draft.place(at).is_fixed() {
          filling[draft.home(at)] = draft.place(at).stretch
        }

        // The tasks are a stack, so they go on backward.
        tasks.push(:finish(at))
        for need in reverse @needs_of(draft, at, waits) { tasks.push(:visit(need)) }
      }
      :finish(at) => {
        home = draft.home(at)
        order.push(at)
        if not draft.place(at).is_fixed() {
          draft.fix(at, filling.get(home) else draft.place(at).stretch)
          @fixed.get_or_insert(home, Set()).put(at)
        } else if within is none {
          filling[home] = Place.end().stretch
        }
      }
    }
  }

  order
}

// Says whether a node that `user` needs is in an outer home or an earlier stretch.
fn Advancer.is_sure_to_precede(self, draft: Draft, at: Size, user: Size) -> Bool {
  if draft.home(at) != draft.home(user) { return draft.home(user).is_inside(draft.home(at)) }
  draft.place(at).stretch != draft.place(user).stretch and not @gatherer.may_take(draft, at)
}

// Returns what has to come before a node, in reading order.
fn Advancer.needs_of(self, draft: Draft, at: Size, waits: Waits) -> List<Size> {
  layout = draft.layout
  var needs = layout[at].premises.map(premise => draft.stand_in(premise))
  needs.sort_by(need => reading_rank(layout[need].kind))
  if waits.get(at) is some(blocks) {
    steps = needs.partition_point(need => layout[need].kind is not :fact | :block(_))
    needs = needs[..steps] + blocks + needs[steps..]
  }

  if layout[at].kind is :block(_) { @fixed_in(draft, inside_of(layout, at)) + needs } else { needs }
}
