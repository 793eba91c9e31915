// Chooses the routine steps that have to be shown to keep within max_citations.
//
// This only looks at lines that would go over the limit if they were fully folded. It starts with
// all of their steps shown, and goes through them from the earliest, folding into each one until
// nothing more fits.

import ./line { Line }
import ./node { Node }

// A line with nothing folded into it may go over.
pub fn keeps_limit(lines: [Line], max_citations: Size?) -> Bool {
  limit = max_citations else return true
  lines.all(line => line.folded.is_empty() or line.cites.size <= limit)
}

// Says of each node whether the limit stops it from being folded. `hosts` and `fully_folded` are
// what folding would do without one.
pub fn crowded_out(layout: [Node], hosts: [Size], fully_folded: [Node], limit: Size) -> List<Bool> {
  is_over =
    fully_folded.map(node => not node.folded.is_empty() and Set.of(node.premises).size > limit)
  var limiter = Limiter {
    limit,
    is_left_out: List.filled_by(layout.size, at => hosts[at] != at and is_over[hosts[at]]),
    user_counts: List.filled(layout.size, 0),
  }

  for at, node in layout {
    if not is_over[hosts[at]] { continue }
    cites = Set.of(node.premises)
    for cited in cites { limiter.user_counts[cited] += 1 }
    limiter.drafts[at] = Draft { cites }
  }

  for at in limiter.drafts.keys() { limiter.fill(at) }
  limiter.is_left_out
}

// A step's line, with what has been folded into it so far.
type Draft {
  cites: Set<Size>,
  untried: List<Size> = [],  // Steps that only this line needs, and that may fit.

  // Any other such step would put the line at least this far over the limit. A fold takes away just
  // one citation, so none of them is worth trying again until there have been this many.
  least_excess: Int = Int.max_value(),
}

type Limiter {
  limit: Size,
  is_left_out: List<Bool>,
  user_counts: List<Int>,            // How many drafts cite each node.
  drafts: Map<Size, Draft> = Map(),  // By node, for those that haven't been folded.
}

fn Limiter.can_fold(self, step: Size) -> Bool { @is_left_out[step] and @user_counts[step] == 1 }

fn Limiter.foldable(self, draft: Draft) -> List<Size> {
  draft.cites.keys().filter(step => @can_fold(step))
}

fn Limiter.take_draft(edit self, step: Size) -> Draft {
  @drafts.swap_remove(step) else panic("a step has a draft until it's folded")
}

fn Limiter.fill(edit self, at: Size) {
  var draft = @take_draft(at)

  // The premise with most citations is the last to be folded, and on a tie, the earlier one is.
  var premises = @foldable(draft).sorted_by(step => (@drafts[step].cites.size, -step))
  draft.untried = premises.split_off(@count_that_fit(draft, premises))
  for step in premises { @fold(edit draft, step) }

  // Where branches overlap, a step that was left out may still fit, and so may one that they
  // shared.
  while draft.untried.pop() is some(step) {
    excess = @excess(draft.cites, step)
    if excess > 0 {
      draft.least_excess = min(draft.least_excess, excess)
    } else {
      draft.least_excess -= 1
      @fold(edit draft, step)
    }

    if draft.untried.is_empty() and draft.least_excess <= 0 {
      draft.untried = @foldable(draft)
      draft.least_excess = Int.max_value()
    }
  }

  @drafts[at] = draft
}

// Returns the most premises, from the first on, that can be folded together. Several may fit where
// fewer don't, if they cite the same things.
fn Limiter.count_that_fit(self, draft: Draft, premises: [Size]) -> Int {
  var cites = copy draft.cites, count = 0
  for index, step in premises {
    if @excess(cites, step) <= 0 { count = index + 1 }

    // The last is the largest, and copying it for each step of a chain would take quadratic time.
    if index == premises.size - 1 { break }
    cites.swap_remove(step)
    cites.add_all(@drafts[step].cites)
  }

  count
}

// How far over the limit a line would be if one of the steps that it cites were folded into it.
fn Limiter.excess(self, cites: Set<Size>, step: Size) -> Int {
  added = @drafts[step].cites
  overlap = if cites.size <= added.size {
    cites.count(cited => added.has(cited))
  } else {
    added.count(cited => cites.has(cited))
  }

  cites.size - 1 + added.size - overlap - @limit
}

fn Limiter.fold(edit self, edit draft: Draft, step: Size) {
  var folded = @take_draft(step)
  @is_left_out[step] = false
  draft.cites.swap_remove(step)
  draft.least_excess = min(draft.least_excess, folded.least_excess)

  // Moving the smaller set keeps a chain fast, however high the limit is.
  if folded.cites.size > draft.cites.size { swap(edit folded.cites, edit draft.cites) }
  for cited in folded.cites {
    if draft.cites.add(cited) { continue }
    @user_counts[cited] -= 1
    if @can_fold(cited) { draft.untried.push(cited) }
  }
}
