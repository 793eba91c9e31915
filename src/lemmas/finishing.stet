// Turns a draft back into a layout, once its moves are all made.

import ../home { Home }
import ../node { Node }
import ./draft { Draft }
import ./waits { Waits }

// `named` holds the positions of the nodes that show the lemmas.
pub data Opened { layout: List<Node>, named: List<Size> }

pub fn finish(draft: Draft, waits: Waits, named: Set<Size>) -> Opened {
  layout = draft.layout
  order = postponed_order(draft, waits.standing(draft).awaited_blocks(), named)
  var positions = List<Size>.filled(layout.size, 0)
  for position, at in order { positions[at] = position }
  for at in 0..layout.size { positions[at] = positions[draft.stand_in(at)] }
  Opened {
    layout: order.map(at => layout[at].moved(positions)),
    named: named.map(at => positions[at]),
  }
}

// Returns the draft's reading order, with each fact or unnamed step moved below the awaited blocks
// that stand between it and its first use. That keeps a waiting lemma's facts and steps with it.
fn postponed_order(draft: Draft, awaited: Set<Size>, named: Set<Size>) -> List<Size> {
  var order = draft.reading_order()
  if awaited.is_empty() { return order }

  var stops = Map<Home, List<Size>>()  // The positions of the awaited blocks.
  for position, at in order {
    if awaited.has(at) { stops.get_or_insert(draft.home(at), []).push(position) }
  }

  // Each node goes to a position, and after the node that's already there. Until a node is reached,
  // its key is the least of its users'.
  layout = draft.layout
  var keys = List<(Size, Bool)>.filled(layout.size, (order.size, false))
  for position, at in reverse order {
    first_use = replace(edit keys[at], (position, false))
    if can_wait(layout, at) and not named.has(at) and stops.get(draft.home(at)) is some(beside) {
      above_use = beside[..beside.partition_point(stop => (stop, false) < first_use)]
      if above_use.last() is some(stop) and stop > position { keys[at] = (stop, true) }
    }

    for premise in layout[at].premises.map(each => draft.stand_in(each)) {
      keys[premise] = min(keys[premise], keys[at])
    }
  }

  order.sort_by(at => keys[at])
  order
}

// A block stays, since whatever got ahead of it could bring out a repeat. So does a step from one.
fn can_wait(layout: [Node], at: Size) -> Bool {
  layout[at].kind is :fact | :inference | :routine
    and not layout[at].premises.any(premise => layout[premise].kind is :block(_))
}
