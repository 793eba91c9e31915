// Runs the passes that take a derivation to its final layout.

import ./derivation { Derivation }
import ./folding { fold_routine }
import ./layout { Refusal, lay_out }
import ./merging { merge_repeats }
import ./node { Node, drop_repeated_premises }
import ./problem { Problem }
import ./resolving { resolve }

pub data Options {
  should_fold: Bool = true,  // If this is false, routine steps are shown like any others.

  // The most steps and blocks to lay out. A step is repeated in each separate block whose
  // assumption it depends on, so an argument can be exponentially longer than its derivation.
  // This also limits how often they're laid out again as repeats are merged: see full_size_rounds.
  max_size: Size? = none,
}

pub fn arrange(derivation: Derivation, goal: Str, options: Options) -> List<Node> fails Problem {
  layout = simplest_layout(resolve(derivation, goal), options.max_size) catch Refusal(refusal) {
    match refusal {
      :open_assumption(step) => fail :open_assumption(derivation.steps.key_at(step))
      :too_large(limit) => fail :too_large(limit)
    }
  }

  if options.should_fold { fold_routine(layout) } else { layout }
}

// All the rounds together may lay out this many times max_size. Ordinary input needs two or three,
// but contrived input can need one for each block, which would take quadratic time.
const full_size_rounds = 16

// A merge can move nodes, and so bring out another repeat. Each round has fewer nodes than the
// last, because once every block has its own assumptions, nothing is laid out twice.
fn simplest_layout(take nodes: List<Node>, max_size: Size?) -> List<Node> fails Refusal {
  // Each node will be laid out at least once. This doesn't wait for lay_out to count them, since it
  // first works out their assumptions, which can take quadratic memory.
  if max_size is some(limit) and nodes.size > limit { fail :too_large(limit) }

  // A step's premises are copied into each block that repeats it, and max_size doesn't count them.
  drop_repeated_premises(edit nodes)

  var total_size = 0
  loop {
    nodes = lay_out(nodes, max_size)
    total_size += nodes.size
    if max_size is some(limit) and total_size > full_size_rounds * limit { fail :too_large(limit) }
    nodes = merge_repeats(nodes) else return nodes
  }
}
