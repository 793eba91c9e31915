// Chooses the routine steps that have to be shown to keep within max_citations.
//
// This only looks at lines that would go over the limit if they were fully folded. It starts with
// all of their steps shown, and goes through them from the earliest, folding into each one until
// nothing more fits.

import ./line { Line }
import ./node { Node }

// A line with nothing folded into it may go over.
pub fn keeps_limit(lines: [Line], max_citations: Size?) -> Bool {
  limit = max_citations else return true
  lines.all(line => line.folded.is_empty() or line.cites.size <= limit)
}

// Says of each node whether the limit stops it from being folded. `hosts` and `fully_folded` are
// what folding would do without one.
pub fn crowded_out(layout: [Node], hosts: [Size], fully_folded: [Node], limit: Size) -> List<Bool> {
  is_over =
    fully_folded.map(node => not node.folded.is_empty() and Set.of(node.premises).size > limit)
  var limiter = Limiter {
    limit,
    is_left_out: List.filled_by(layout.size, at => hosts[at] != at and is_over[hosts[at]]),
    user_counts: List.filled(layout.size, 0),
  }

  for at, node in layout {
    if not is_over[hosts[at]] { continue }
    cites = Set.of(node.premises)
    for cited in cites { limiter.user_counts[cited] += 1 }
    limiter.candidates[at] = Candidate { cites }
  }

  for at in limiter.candidates.keys() { limiter.fill(at) }
  limiter.is_left_out
}

// The line that a step would have, with what has been folded into it so far.
type Candidate {
  cites: Set<Size>,
  untried: List<Size> = [],  // Steps that only this line needs, and that may fit.

  // Any other such step would put the line at least this far over the limit. A fold takes away just
  // one citation, so none of them is worth trying again until there have been this many.
  least_excess: Int = Int.max_value(),
}

type Limiter {
  limit: Size,
  is_left_out: List<Bool>,
  user_counts: List<Int>,                    // How many candidates cite each node.
  candidates: Map<Size, Candidate> = Map(),  // By node, for those that haven't been folded.
}

fn Limiter.can_fold(self, step: Size) -> Bool { @is_left_out[step] and @user_counts[step] == 1 }

fn Limiter.foldable(self, candidate: Candidate) -> List<Size> {
  candidate.cites.keys().filter(step => @can_fold(step))
}

fn Limiter.take_candidate(edit self, step: Size) -> Candidate {
  @candidates.swap_remove(step) else panic("a step has a candidate until it's folded")
}

fn Limiter.fill(edit self, at: Size) {
  var candidate = @take_candidate(at)

  // The premise with most citations is the last to be folded, and on a tie, the earlier one is.
  var premises = @foldable(candidate).sorted_by(step => (@candidates[step].cites.size, -step))
  candidate.untried = premises.split_off(@count_that_fit(candidate, premises))
  for step in premises { @fold(edit candidate, step) }

  // Where branches overlap, a step that was left out may still fit, and so may one that they
  // shared.
  while candidate.untried.pop() is some(step) {
    excess = @excess(candidate.cites, step)
    if excess > 0 {
      candidate.least_excess = min(candidate.least_excess, excess)
    } else {
      candidate.least_excess -= 1
      @fold(edit candidate, step)
    }

    if candidate.untried.is_empty() and candidate.least_excess <= 0 {
      candidate.untried = @foldable(candidate)
      candidate.least_excess = Int.max_value()
    }
  }

  @candidates[at] = candidate
}

// Returns the most premises, from the first on, that can be folded together. Several may fit where
// fewer don't, if they cite the same things.
fn Limiter.count_that_fit(self, candidate: Candidate, premises: [Size]) -> Int {
  var cites = copy candidate.cites, count = 0
  for index, step in premises {
    if @excess(cites, step) <= 0 { count = index + 1 }

    // The last is the largest, and copying it for each step of a chain would take quadratic time.
    if index == premises.size - 1 { break }
    cites.swap_remove(step)
    cites.add_all(@candidates[step].cites)
  }

  count
}

// How far over the limit a line would be if one of the steps that it cites were folded into it.
fn Limiter.excess(self, cites: Set<Size>, step: Size) -> Int {
  added = @candidates[step].cites
  overlap = if cites.size <= added.size {
    cites.count(cited => added.has(cited))
  } else {
    added.count(cited => cites.has(cited))
  }

  cites.size - 1 + added.size - overlap - @limit
}

fn Limiter.fold(edit self, edit candidate: Candidate, step: Size) {
  var folded = @take_candidate(step)
  @is_left_out[step] = false
  candidate.cites.swap_remove(step)
  candidate.least_excess = min(candidate.least_excess, folded.least_excess)

  // Moving the smaller set keeps a chain fast, however high the limit is.
  if folded.cites.size > candidate.cites.size { swap(edit folded.cites, edit candidate.cites) }
  for cited in folded.cites {
    if candidate.cites.add(cited) { continue }
    @user_counts[cited] -= 1
    if @can_fold(cited) { candidate.untried.push(cited) }
  }
}
