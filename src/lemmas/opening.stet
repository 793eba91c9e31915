// Opens a layout with the caller's lemmas. Start here to read this folder.
//
// arranging.stet has finding.stet turn the caller's ids into nodes, and passes those here. Then:
//
// 1. moving.stet takes the lemmas in turn. For each one:
//    - advancing.stet moves it forward, and gathering.stet brings along what its blocks need.
//    - replacing.stet merges the repeats that this brings out, unless something would be lost.
//    - If it would, the move is taken back, and made again with a wait, which waits.stet keeps.
// 2. This file starts over if a lemma was lost before its turn came.
// 3. replaying.stet makes the moves once more, if two derivations ended up side by side.
// 4. finishing.stet writes the new layout.
//
// The moves are made in a draft (draft.stet), which can take them back, and which keeps its nodes
// in order by their places (places.stet).

import ../budget { Budget, TooLarge }
import ../node { Node }
import ./finding { Lemma }
import ./finishing { Opened }
import ./moving { Mover }
import ./replacing { Replacer }
import ./replaying { replayed }

pub fn open_with_lemmas(layout: [Node], lemmas: [Lemma], max_size: Size?) -> Opened fails TooLarge {
  claim if fails refusal { refusal.limit == max_size }

  // One move may drop a later lemma, and another then free a step that stands in for it. So a lemma
  // is only guarded ahead of its turn if it has been seen to end up lost.
  var at_risk = List<Lemma>(), budget = Budget(layout, max_size)
  loop {
    var mover = Mover(layout, lemmas, Replacer(layout, lemmas, at_risk, :replace_at_once))
    mover.run(edit budget)
    lost = lemmas.filter(lemma => mover.has_lost(lemma))
    if lost.is_empty() {
      return replayed(mover, at_risk, edit budget) else mover.finished()
    }

    at_risk.append(lost)
  }
}
