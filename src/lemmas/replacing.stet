// Merges some repeats in a draft, unless that would lose a starting fact or a lemma.
//
// merging.stet merges a whole layout, which is too slow to try for each lemma. This only looks at
// what the merge changes: the reasons that it drops, and the steps that it frees from their blocks.

import ../budget { Budget, TooLarge }
import ../home { Home, assumed_by, homes_of, inner_of, outermost, supposed_around }
import ../node { Node }
import ./draft { Draft }
import ./finding { Lemma }

// The node `again` derives what `first` has made known.
pub data Repeat { first: Size, again: Size }

// A freed step may land beside a rival, which derives the same thing. Either the one that's ahead
// for now replaces the other, or both are left, to be merged like any repeat when one is moved.
pub type Rivals = replace_at_once | leave_to_order

pub type Replacer {
  first_homes: List<Home>,
  named: Set<Size>,
  guarded: Map<Size, Set<Size>> = Map(),  // The named nodes that mustn't be lost, by statement.
  rivals: Rivals,
  pub readonly has_met_rivals: Bool = false,
}

// The lemmas that are `at_risk` are guarded from the start.
pub fn Replacer.new(layout: [Node], lemmas: [Lemma], at_risk: [Lemma], rivals: Rivals) -> Replacer {
  named = Set.of(lemmas.flat_map(lemma => lemma.nodes))
  var replacer = Replacer { first_homes: homes_of(layout), named, rivals }
  for lemma in at_risk { replacer.guard(layout, lemma) }
  replacer
}

// From now on, no merge loses this lemma. It mustn't be lost already.
pub fn Replacer.guard(edit self, layout: [Node], lemma: Lemma) {
  @guarded.get_or_insert(layout[lemma.nodes[0]].statement, Set()).extend(lemma.nodes)
}

// What a merge has dropped, and has still to look at.
type Aftermath {
  released: List<Size> = [],  // These are premises of replaced nodes.
  has_lost_fact: Bool = false,
  dropped_lemmas: Set<Size> = Set(),  // By statement.
  doubted: Heap<Size> = Heap(),       // These may no longer depend on their homes' assumptions.
  is_doubted: Set<Size> = Set(),
}

// Merges as many of the repeats as it can, and returns the others in order.
pub fn Replacer.merge_some(
  edit self,
  edit draft: Draft,
  take repeats: List<Repeat>,
  edit budget: Budget,
) -> List<Repeat> fails TooLarge {
  claim if fails refusal { refusal.limit == budget.max_size }

  // They're tried backward, so that if any of several blocks could keep a fact, the first does.
  repeats.sort_by(repeat => -repeat.again)

  // One merge can make another harmless, by freeing a step that then stands in for a lemma.
  while not repeats.is_empty() and not @try_merge(edit draft, repeats, edit budget) {
    count = repeats.size
    if count > 1 {
      repeats.retain(one => not @try_merge(edit draft, [one], edit budget))
    }

    if repeats.size == count { return repeats.reversed() }
  }

  []
}

// Returns false, and leaves the draft as it was, if something would be lost.
fn Replacer.try_merge(edit self, edit draft: Draft, repeats: [Repeat], edit budget: Budget) -> Bool
    fails TooLarge {
  claim if fails refusal { refusal.limit == budget.max_size }

  checkpoint = draft.checkpoint()
  var aftermath = Aftermath {}
  for repeat in repeats {
    merge(edit draft, edit aftermath, repeat)
    @drop_reasons(edit draft, edit aftermath)
  }

  // A freed step is read before what it replaces, so it counts even if only that one needed it.
  while not aftermath.has_lost_fact and not aftermath.doubted.is_empty() {
    @merge_freed(edit draft, edit aftermath)
  }

  @drop_reasons(edit draft, edit aftermath)
  is_harmless = not aftermath.has_lost_fact and aftermath.dropped_lemmas.all(statement => {
    @guarded[statement].all(lemma => @shown_for(draft, lemma) is not none)
  })

  if not is_harmless { draft.undo_to(checkpoint) }
  draft.charge(edit budget)
  is_harmless
}

// Returns a node that derives what this one did, under the same assumptions or fewer. If there's
// none, the lemma is lost.
pub fn Replacer.shown_for(self, draft: Draft, lemma: Size) -> Size? {
  if draft.is_shown(draft.stand_in(lemma)) { return draft.stand_in(lemma) }

  allowed = supposed_around(draft.layout, @first_homes, lemma)
  draft.twins_of(lemma).first_where(twin => {
    draft.is_shown(twin) and draft.blocks_around(twin).all(block => {
      assumed_by(draft.layout, block).all(at => allowed.has(draft.layout[at].statement))
    })
  })
}

// A merge can free a step from its block, and so bring out another repeat.
fn Replacer.merge_freed(edit self, edit draft: Draft, edit aftermath: Aftermath) {
  for first in free(edit draft, edit aftermath) {
    if not draft.is_shown(first) { continue }
    for again in draft.repeats_of(first) {
      if @is_rival(draft, again, first) {
        @has_met_rivals = true
        if @rivals is :leave_to_order { continue }
      }

      merge(edit draft, edit aftermath, Repeat { first, again })
    }
  }
}

// Other freed steps don't count unless they're named, since one merge may free very many.
fn Replacer.is_rival(self, draft: Draft, twin: Size, freed: Size) -> Bool {
  home = draft.home(twin)
  home == draft.home(freed) and (@named.has(twin) or home == @first_homes[twin])
}

fn merge(edit draft: Draft, edit aftermath: Aftermath, repeat: Repeat) {
  Repeat { first, again } = repeat

  // Since the repeat was found, another merge may have dropped or freed either node.
  is_still_repeat = draft.is_shown(first)
    and draft.is_shown(again)
    and draft.holder_in(draft.home(first), again) is some(holder)
    and draft.is_before(first, holder)
  if not is_still_repeat { return }

  doubt_users(edit draft, edit aftermath, again)
  draft.replace(again, first)
  aftermath.released.extend(draft.layout[again].premises)
}

// Drops all that only the replaced nodes needed.
fn Replacer.drop_reasons(self, edit draft: Draft, edit aftermath: Aftermath) {
  layout = draft.layout
  while aftermath.released.pop() is some(premise) {
    at = draft.stand_in(premise)
    draft.release(at)
    if draft.is_shown(at) { continue }

    aftermath.released.extend(layout[at].premises)
    if layout[at].kind is :fact { aftermath.has_lost_fact = true }
    if @guarded.has(layout[at].statement) { aftermath.dropped_lemmas.add(layout[at].statement) }
  }
}

// A block depends on what its contents use, so the blocks around each user are in doubt too.
fn doubt_users(edit draft: Draft, edit aftermath: Aftermath, node: Size) {
  for user in draft.users_of(node) {
    var at = user
    while draft.is_shown(at) and draft.home(at) != outermost and aftermath.is_doubted.add(at) {
      aftermath.doubted.push(at, (a, b) => a < b)
      at = draft.block_around(at)
    }
  }
}

// Moves each node that no longer belongs in its block to just before it, and returns those nodes.
fn free(edit draft: Draft, edit aftermath: Aftermath) -> List<Size> {
  var freed = List<Size>()
  while aftermath.doubted.pop((a, b) => a < b) is some(at) {
    _ = aftermath.is_doubted.swap_remove(at)
    if not draft.is_shown(at) { continue }
    home = needed_home(edit draft, at)
    if home == draft.home(at) { continue }

    draft.move_out(at, home)
    freed.push(at)
    doubt_users(edit draft, edit aftermath, at)
  }

  freed
}

// Returns the innermost home among a step's premises, or among all that a block uses from outside.
fn needed_home(edit draft: Draft, node: Size) -> Home {
  layout = draft.layout
  walk = draft.start_walk()
  present = draft.home(node)
  var home = outermost, pending: List<Size> = [node]
  while pending.pop() is some(user) {
    for premise in layout[user].premises {
      at = draft.stand_in(premise)
      if draft.home(at) == present { return present }
      if not draft.reaches(walk, at) { continue }
      if draft.home(at).is_inside(present) {
        pending.push(at)
      } else {
        home = inner_of(home, draft.home(at))
      }
    }
  }

  home
}
