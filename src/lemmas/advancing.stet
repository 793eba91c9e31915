// Moves lemmas forward in a draft, one at a time. Every node stays in its block, and keeps its
// premises.

import ../home { Home, inside_of, outermost }
import ../layout { reading_rank }
import ./draft { Draft }
import ./gathering { Gatherer }
import ./places { Place }
import ./waits { Waits }

// Once the lemmas have moved, the rest is put in the order that it's needed.
pub type Move = lemma(Lead) | rest

// A lemma's node, and the blocks around it that come forward too, innermost first.
pub data Lead { node: Size, blocks: List<Size> = [] }

pub type Advancer {
  can_repeat: Bool,
  gatherer: Gatherer = Gatherer(),
  fixed: Map<Home, Set<Size>> = Map(),  // Some may have been loosened or dropped since.
}

pub fn Advancer.new(draft: Draft) -> Advancer { Advancer { can_repeat: draft.can_repeat() } }

// Returns the moves for a lemma with these nodes. Only one brings its blocks forward. That's the
// first, unless another stands outside a block around the first.
pub fn Advancer.moves_for(edit self, edit draft: Draft, nodes: [Size]) -> List<Move> {
  var node = nodes[0]
  for at in nodes {
    for holder in draft.blocks_around(at) + [at] { @gatherer.catch_up(edit draft, holder) }
    if draft.is_before(at, node) { node = at }
  }

  for at in nodes {
    if draft.holder_in(draft.home(at), node) is not none { node = at }
  }

  blocks = draft.blocks_around(node).filter(block => not draft.place(block).is_fixed())
  var moves: List<Move> = [:lemma(Lead { node, blocks })]
  moves.append(nodes.filter(at => at != node).map(at => Move.lemma(Lead { node: at })))
  moves
}

// Fixes the places that the move decides, and returns the nodes that may now have repeats.
pub fn Advancer.make(edit self, edit draft: Draft, move: Move, waits: Waits) -> List<Size> {
  match move {
    :lemma(lead) => @advance(edit draft, lead, waits)
    :rest => @fix_rest(edit draft, waits)
  }
}

fn Advancer.advance(edit self, edit draft: Draft, lead: Lead, waits: Waits) -> List<Size> {
  if lead.blocks.is_empty() and draft.place(lead.node).is_fixed() { return [] }

  var moved = @fix_lemma(edit draft, lead, waits)
  for block in lead.blocks {
    @gatherer.bring_forward(edit draft, block)
    @fixed.get_or_insert(draft.home(block), Set()).put(block)
    if @can_repeat {
      moved += @gatherer.finish(edit draft, draft.home(block), waits) + [block]
    }
  }

  moved
}

// Fixes the lemma after what it needs, and returns them all. Whatever is sure to come before the
// last of its blocks is left alone.
fn Advancer.fix_lemma(edit self, edit draft: Draft, lead: Lead, waits: Waits) -> List<Size> {
  last = lead.blocks.last() else lead.node
  @gatherer.catch_up(edit draft, last)
  last_stretch = draft.place(last).stretch

  var order = List<Size>(), walk = Walk(edit draft, [lead.node])
  while walk.next(edit draft) is some(task) {
    match task {
      :visit(at) => {
        if not @is_sure_to_precede(draft, at, last) { walk.enter(at, @needs_of(draft, at, waits)) }
      }
      :finish(at) => {
        order.push(at)
        if draft.place(at).is_fixed() { continue }
        is_beside = draft.home(at) == draft.home(last)
        @fix(edit draft, at, if is_beside { last_stretch } else { draft.place(at).stretch })
      }
    }
  }

  order
}

// Goes through every fixed node in order, and then the goal, and returns all that it reaches. A
// loose node joins the first that needs it. That's where it was, unless a merge has left it above a
// block that no longer does.
fn Advancer.fix_rest(edit self, edit draft: Draft, waits: Waits) -> List<Size> {
  @gatherer.finish_all(edit draft)
  starts = @fixed_in(draft, outermost) + [draft.goal()]

  var filling = Map<Home, Size>()  // The stretch that nodes join, if not their own.
  var order = List<Size>(), walk = Walk(edit draft, starts)
  while walk.next(edit draft) is some(task) {
    match task {
      :visit(at) => {
        if draft.place(at).is_fixed() { filling[draft.home(at)] = draft.place(at).stretch }
        walk.enter(at, @needs_of(draft, at, waits))
      }
      :finish(at) => {
        order.push(at)
        if draft.place(at).is_fixed() {
          filling[draft.home(at)] = Place.end().stretch
        } else {
          @fix(edit draft, at, filling.get(draft.home(at)) else draft.place(at).stretch)
        }
      }
    }
  }

  order
}

fn Advancer.fix(edit self, edit draft: Draft, at: Size, stretch: Size) {
  draft.fix(at, stretch)
  @fixed.get_or_insert(draft.home(at), Set()).put(at)
}

fn Advancer.fixed_in(self, draft: Draft, home: Home) -> List<Size> {
  once_fixed = @fixed.get(home) else return []
  var nodes = once_fixed.keys()
  nodes.retain(at => draft.is_shown(at) and draft.home(at) == home and draft.place(at).is_fixed())
  draft.sort(edit nodes)
  nodes
}

// Says whether a node that `user` needs is in an outer home or an earlier stretch.
fn Advancer.is_sure_to_precede(self, draft: Draft, at: Size, user: Size) -> Bool {
  if draft.home(at) != draft.home(user) { return draft.home(user).is_inside(draft.home(at)) }
  draft.place(at).stretch != draft.place(user).stretch and not @gatherer.may_take(draft, at)
}

// Returns what has to come before a node, in reading order.
fn Advancer.needs_of(self, draft: Draft, at: Size, waits: Waits) -> List<Size> {
  layout = draft.layout
  var needs = layout[at].premises.map(premise => draft.stand_in(premise))
  needs.sort_by(need => reading_rank(layout[need].kind))
  blocks = waits.blocks_for(at)
  if not blocks.is_empty() {
    steps = needs.partition_point(need => layout[need].kind is not :fact | :block(_))
    later = needs.split_off(steps)
    needs.extend(blocks)
    needs.append(later)
  }

  if layout[at].kind is :block(_) { @fixed_in(draft, inside_of(layout, at)) + needs } else { needs }
}

// Visits nodes depth first, each just once. It skips assumptions, which never move.
type Walk { number: Size, tasks: List<Task> }
type Task = visit(Size) | finish(Size)

fn Walk.new(edit draft: Draft, starts: [Size]) -> Walk {
  Walk { number: draft.start_walk(), tasks: starts.reversed().map(at => Task.visit(at)) }
}

fn Walk.next(edit self, edit draft: Draft) -> Task? {
  loop {
    task = try @tasks.pop()
    :visit(at) = task else return task
    if draft.reaches(@number, at) and draft.layout[at].kind is not :assumption { return task }
  }
}

// Plans to visit a node's needs in order, and then to finish it.
fn Walk.enter(edit self, at: Size, needs: [Size]) {
  @tasks.push(:finish(at))
  for need in reverse needs { @tasks.push(:visit(need)) }
}
