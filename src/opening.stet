// Opens a layout with the caller's lemmas.
//
// A conclusion that moves above a block is known inside it, so any derivation of it there has to
// go. That may be the goal's only use of some fact or lemma, and then the conclusion has to wait
// instead. Each lemma's move is settled before the next is tried, so none waits for a later one's
// sake.

import ./advancing { Advancer, Move }
import ./budget { Budget, TooLarge }
import ./draft { Draft }
import ./home { Home }
import ./lemmas { Lemma }
import ./node { Node }
import ./finishing { Opened, finish }
import ./replacing { Repeat, Replacer }
import ./waits { Waits }

pub fn open_with_lemmas(layout: [Node], lemmas: [Lemma], max_size: Size?) -> Opened fails TooLarge {
  // One move may drop a later lemma, and another then free a step that stands in for it. So a lemma
  // is only guarded ahead of its turn if it has been seen to end up lost.
  var at_risk = List<Lemma>(), budget = Budget(layout, max_size)
  loop {
    var opener = Opener(layout, lemmas, budget, leaves_rivals: false)
    opener.run(lemmas, at_risk) catch StuckRivals(_) { panic("only a replay leaves rivals") }
    lost = lemmas.filter(lemma => opener.has_lost(lemma))
    if lost.is_empty() {
      return opener.replayed(lemmas, at_risk) else opener.finished(lemmas)
    }

    at_risk.append(lost)
    budget = opener.budget
  }
}

// Of two rivals, the one that's read first should be kept, and that can depend on later lemmas. So
// this makes the moves again, and lets the order decide. It returns none unless each block ends up
// with the same statements, since later lemmas mustn't decide what waits.
fn Opener.replayed(self, lemmas: [Lemma], at_risk: [Lemma]) -> Opened? fails TooLarge {
  if not @replacer.has_met_rivals { return none }

  var replay = Opener(@draft.layout, lemmas, @budget, leaves_rivals: true)
  replay.run(lemmas, at_risk) catch StuckRivals(_) { return none }
  if said_in(replay.draft) == said_in(@draft) { replay.finished(lemmas) } else { none }
}

// Returns the home and statement of each node that's shown.
fn said_in(draft: Draft) -> Set<(Home, Size)> {
  Set.of(draft.reading_order().map(at => (draft.home(at), draft.layout[at].statement)))
}

// A rival can't be merged, and there's no block to wait for.
type StuckRivals {}

type Opener {
  draft: Draft,
  advancer: Advancer,
  replacer: Replacer,
  budget: Budget,
  waits: Waits = Waits(),  // Those of the moves that have been made.
}

fn Opener.new(layout: [Node], lemmas: [Lemma], take budget: Budget, leaves_rivals: Bool) -> Opener {
  draft = Draft(layout)
  advancer = Advancer(draft)
  Opener { draft, advancer, replacer: Replacer(layout, lemmas, leaves_rivals), budget }
}

fn Opener.run(edit self, lemmas: [Lemma], at_risk: [Lemma]) fails TooLarge | StuckRivals {
  for lemma in at_risk { @replacer.guard(@draft.layout, lemma) }

  // A merge can change what a move needs, or free a lemma from its block, so the moves are then
  // worked out again. Each round has fewer nodes than the last.
  loop {
    for lemma in lemmas {
      if @has_lost(lemma) { continue }
      @replacer.guard(@draft.layout, lemma)
      while @attempt_lemma(lemma) is :merged {}
    }

    if @attempt(:rest) is :made { return }
  }
}

fn Opener.has_lost(self, lemma: Lemma) -> Bool {
  lemma.nodes.any(at => @replacer.shown_for(@draft, at) is none)
}

fn Opener.finished(self, lemmas: [Lemma]) -> Opened {
  finish(@draft, @waits, Set.of(lemmas.flat_map(lemma => @nodes_of(lemma))))
}

// A lemma that has been dropped everywhere stands for all that derives its statement.
fn Opener.nodes_of(self, lemma: Lemma) -> List<Size> {
  if lemma.nodes.any(at => @draft.is_shown(at)) {
    lemma.nodes.map(at => @replacer.shown_for(@draft, at) else panic("the lemma isn't lost"))
  } else {
    @draft.twins_of(lemma.nodes[0]).filter(at => @draft.is_shown(at))
  }
}

type Outcome = made | merged

fn Opener.attempt_lemma(edit self, lemma: Lemma) -> Outcome fails TooLarge | StuckRivals {
  for move in @advancer.moves_for(edit @draft, @nodes_of(lemma)) {
    if @attempt(move) is :merged { return :merged }
  }

  :made
}

// Makes the move if it brings out no repeat, once whatever has to wait does. Otherwise this merges
// the repeats, and fixes nothing.
fn Opener.attempt(edit self, move: Move) -> Outcome fails TooLarge | StuckRivals {
  // A wait stands once it's settled, or else later lemmas could decide it.
  var waits = if move is :rest { @waits.standing(@draft) } else { Waits() }
  loop {
    start = @draft.start_move()
    passed = @repeats_passed(@advancer.make(edit @draft, move, waits))
    if passed.is_empty() {
      @draft.commit()
      @waits.add_all(waits)
      return :made
    }

    failed = @merge_some(passed.keys())
    if failed.is_empty() {
      @draft.commit_loosely(start)
      return :merged
    }

    if failed.any(repeat => passed[repeat] == repeat.again) { fail StuckRivals {} }
    @draft.undo_to(start)
    for repeat in failed { waits.add(repeat.first, passed[repeat]) }
  }
}

// Returns the repeats of these nodes, each with the block around it that has been passed.
fn Opener.repeats_passed(edit self, moved: [Size]) -> Map<Repeat, Size> {
  var passed = Map<Repeat, Size>(), found = Set<Size>()
  for first in moved {
    // What repeats a repeat has been found already.
    if found.has(first) { continue }
    for again in @draft.repeats_of(first) {
      found.put(again)
      passed[Repeat { first, again }] =
        @draft.holder_in(@draft.home(first), again) else panic("a repeat is in the same scope")
    }
  }

  passed
}

// Merges as many of the repeats as it can, and returns the others in order.
fn Opener.merge_some(edit self, take repeats: List<Repeat>) -> List<Repeat> fails TooLarge {
  // They're tried backward, so that if any of several blocks could keep a fact, the first does.
  repeats.sort_by(repeat => -repeat.again)

  // One merge can make another harmless, by freeing a step that then stands in for a lemma.
  while not repeats.is_empty() and not @try_merge(repeats) {
    count = repeats.size
    if count > 1 { repeats.retain(repeat => not @try_merge([repeat])) }
    if repeats.size == count { return repeats.reversed() }
  }

  []
}

fn Opener.try_merge(edit self, repeats: [Repeat]) -> Bool fails TooLarge {
  is_merged = @replacer.try_merge(edit @draft, repeats)

  // Only a move that brings out a repeat is charged to the budget.
  @draft.charge(edit @budget)
  is_merged
}
