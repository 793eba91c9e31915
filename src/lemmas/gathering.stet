// Brings a block forward with all that it needs. Those nodes join its stretch and stay loose, so
// that later lemmas can get ahead of them.
//
// If each lemma's block needs the next one's, finding all of that for each would take quadratic
// time. So a search can be left unfinished, and only taken as far as the next lemma.

import ../home { Home }
import ./draft { Draft }
import ./waits { Waits }

// These are the unfinished searches of each home, by the stretch that they take nodes from. Each
// takes from the stretch that the one before it fills, and has to finish first.
pub type Gatherer { searches: Map<Home, Map<Size, Search>> }

type Search { stretch: Size, walk: Size, pending: Deque<Size> = Deque() }

pub fn Gatherer.new() -> Gatherer { Gatherer { searches: Map() } }

// Fixes the block's place, and starts the search for what it needs.
pub fn Gatherer.bring_forward(edit self, edit draft: Draft, block: Size) {
  @catch_up(edit draft, block)
  from = draft.place(block).stretch
  draft.fix(block, from)

  var search = Search { stretch: draft.place(block).stretch, walk: draft.start_walk() }
  search.pending.push_back(block)
  @searches.get_or_insert(draft.home(block), Map()).put(from, search)
}

// Searches until the node is sure to be in the right stretch.
pub fn Gatherer.catch_up(edit self, edit draft: Draft, at: Size) {
  if not draft.place(at).is_fixed() { _ = @search(edit draft, draft.home(at), at, Waits()) }
}

// Finishes a home's searches, and returns the nodes that they moved.
pub fn Gatherer.finish(edit self, edit draft: Draft, home: Home, waits: Waits) -> List<Size> {
  @search(edit draft, home, none, waits)
}

pub fn Gatherer.finish_all(edit self, edit draft: Draft) {
  for home in @searches.keys() { _ = @finish(edit draft, home, Waits()) }
}

// Says whether an unfinished search would move this node if it got there.
pub fn Gatherer.may_take(self, draft: Draft, at: Size) -> Bool {
  @searches.get(draft.home(at)) is some(searches) and searches.has(draft.place(at).stretch)
}

fn Gatherer.search(
  edit self,
  edit draft: Draft,
  home: Home,
  sought: Size?,
  waits: Waits,
) -> List<Size> {
  edit searches = @searches.get(home) else return []
  layout = draft.layout
  var moved = List<Size>()
  while not searches.is_empty() {
    last = searches.size - 1
    stretch = searches.value_at(last).stretch
    if sought is some(node) and draft.place(node).stretch == stretch { break }

    at = searches.value_at(last).pending.pop_front() else {
      _ = searches.swap_remove(copy searches.key_at(last))
      continue
    }

    if not draft.reaches(searches.value_at(last).walk, at) { continue }
    if home.is_inside(draft.home(at)) or layout[at].kind is :assumption { continue }
    if draft.home(at) == home and draft.place(at).stretch != stretch {
      if not searches.has(draft.place(at).stretch) { continue }
      draft.move_to_stretch(at, stretch)
      moved.push(at)
    }

    edit pending = searches.value_at(last).pending
    for premise in layout[at].premises { pending.push_back(draft.stand_in(premise)) }
    for block in waits.blocks_for(at) { pending.push_back(block) }
  }

  moved
}
