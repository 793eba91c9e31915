// Opens a layout with the caller's lemmas.

import ./budget { Budget, TooLarge }
import ./finishing { Opened }
import ./lemmas { Lemma }
import ./moving { Mover }
import ./node { Node }
import ./replacing { Replacer }
import ./replaying { replayed }

pub fn open_with_lemmas(layout: [Node], lemmas: [Lemma], max_size: Size?) -> Opened fails TooLarge {
  // One move may drop a later lemma, and another then free a step that stands in for it. So a lemma
  // is only guarded ahead of its turn if it has been seen to end up lost.
  var at_risk = List<Lemma>(), budget = Budget(layout, max_size)
  loop {
    var mover = Mover(layout, lemmas, Replacer(layout, lemmas, at_risk, :replace_at_once))
    mover.run(edit budget)
    lost = lemmas.filter(lemma => mover.has_lost(lemma))
    if lost.is_empty() {
      return replayed(mover, at_risk, edit budget) else mover.finished()
    }

    at_risk.append(lost)
  }
}
