// Of two rivals, the one that's read first should be kept, and that can depend on later lemmas. So
// once the moves are known, they're made again, and the order decides between rivals.

import ../budget { Budget, TooLarge }
import ../home { Home }
import ./draft { Draft }
import ./finding { Lemma }
import ./finishing { Opened }
import ./moving { Mover }
import ./replacing { Replacer }

// Returns none if the original should stand. It does unless each block ends up with the same
// statements, since later lemmas mustn't decide what waits.
pub fn replayed(original: Mover, at_risk: [Lemma], edit budget: Budget) -> Opened? fails TooLarge {
  claim if fails refusal { refusal.limit == budget.max_size }

  if not original.replacer.has_met_rivals { return none }

  layout = original.draft.layout
  lemmas = original.lemmas
  var replay = Mover(layout, lemmas, Replacer(layout, lemmas, at_risk, :leave_to_order))
  replay.run(edit budget)
  if not replay.is_settled or said_in(replay.draft) != said_in(original.draft) { return none }
  replay.finished()
}

// Returns the home and statement of each node that's shown.
fn said_in(draft: Draft) -> Set<(Home, Size)> {
  Set.of(draft.reading_order().map(at => (draft.home(at), draft.layout[at].statement)))
}
