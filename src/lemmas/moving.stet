// Moves each lemma in turn, and decides whether it has to wait.
//
// A conclusion that moves above a block is known inside it, so any derivation of it there has to
// go. That may be the goal's only use of some fact or lemma, and then the conclusion has to wait
// instead. Each lemma's move is settled before the next is tried, so none waits for a later one's
// sake.

import ../budget { Budget, TooLarge }
import ../node { Node }
import ./advancing { Advancer, Move }
import ./draft { Draft }
import ./finding { Lemma }
import ./finishing { Opened, finish }
import ./replacing { Repeat, Replacer }
import ./waits { Waits }

pub type Mover {
  pub readonly lemmas: [Lemma],
  pub readonly draft: Draft,
  pub readonly replacer: Replacer,
  advancer: Advancer,
  waits: Waits = Waits(),                 // Those of the moves that have been made.
  pub readonly is_settled: Bool = false,  // Every move has been made.
}

type Outcome =
  | made
  | merged  // Repeats were merged instead, so the move has to be worked out again.
  | stuck   // A repeat can't be merged, and there's no block to wait for.

pub fn Mover.new(layout: [Node], lemmas: [Lemma], take replacer: Replacer) -> Mover {
  draft = Draft(layout)
  advancer = Advancer(draft)
  Mover { lemmas, draft, replacer, advancer }
}

// Makes the moves, as far as it can. Only rivals that the replacer leaves can stop it short.
pub fn Mover.run(edit self, edit budget: Budget) fails TooLarge {
  claim if fails refusal { refusal.limit == budget.max_size }

  // A merge can change what a move needs, or free a lemma from its block, so the moves are then
  // worked out again. Each round has fewer nodes than the last.
  while not @is_settled {
    for lemma in @lemmas {
      if @has_lost(lemma) { continue }
      @replacer.guard(@draft.layout, lemma)
      var outcome = Outcome.merged
      while outcome is :merged { outcome = @attempt_lemma(lemma, edit budget) }
      if outcome is :stuck { return }
    }

    match @attempt(:rest, edit budget) {
      :made => @is_settled = true
      :merged => {}
      :stuck => return
    }
  }
}

pub fn Mover.has_lost(self, lemma: Lemma) -> Bool {
  lemma.nodes.any(at => @replacer.shown_for(@draft, at) is none)
}

pub fn Mover.finished(self) -> Opened {
  require @is_settled

  finish(@draft, @waits, Set.of(@lemmas.flat_map(lemma => @nodes_of(lemma))))
}

// A lemma that has been dropped everywhere stands for all that derives its statement.
fn Mover.nodes_of(self, lemma: Lemma) -> List<Size> {
  if lemma.nodes.any(at => @draft.is_shown(at)) {
    lemma.nodes.map(at => @replacer.shown_for(@draft, at) else panic("the lemma isn't lost"))
  } else {
    @draft.twins_of(lemma.nodes[0]).filter(at => @draft.is_shown(at))
  }
}

fn Mover.attempt_lemma(edit self, lemma: Lemma, edit budget: Budget) -> Outcome fails TooLarge {
  claim if fails refusal { refusal.limit == budget.max_size }

  for move in @advancer.moves_for(edit @draft, @nodes_of(lemma)) {
    outcome = @attempt(move, edit budget)
    if outcome is not :made { return outcome }
  }

  :made
}

// Makes the move if it brings out no repeat, once whatever has to wait does. Otherwise this merges
// the repeats, and fixes nothing. A move that brings out none isn't charged to the budget.
fn Mover.attempt(edit self, move: Move, edit budget: Budget) -> Outcome fails TooLarge {
  claim if fails refusal { refusal.limit == budget.max_size }

  // A wait stands once it's settled, or else later lemmas could decide it.
  var waits = if move is :rest { @waits.standing(@draft) } else { Waits() }
  loop {
    start = @draft.start_move()
    passed = @blocks_passed(@advancer.make(edit @draft, move, waits))
    if passed.is_empty() {
      @draft.commit()
      @waits.add_all(waits)
      return :made
    }

    unmerged = @replacer.merge_some(edit @draft, passed.keys(), edit budget)
    if unmerged.is_empty() {
      @draft.commit_loosely(start)
      return :merged
    }

    for repeat in unmerged { waits.add(repeat.first, passed[repeat] else return :stuck) }
    @draft.undo_to(start)
  }
}

// Returns the repeats of these nodes, each with the block around it that has been passed. A repeat
// has none if it's a rival, which stands beside the node.
fn Mover.blocks_passed(edit self, moved: [Size]) -> Map<Repeat, Size?> {
  var passed = Map<Repeat, Size?>(), found = Set<Size>()
  for first in moved {
    // What repeats a repeat has been found already.
    if found.has(first) { continue }
    for again in @draft.repeats_of(first) {
      found.put(again)
      holder = @draft.holder_in(@draft.home(first), again) else panic("a repeat is in that home")
      is_rival = holder == again
      passed[Repeat { first, again }] = if is_rival { none } else { holder }
    }
  }

  passed
}
