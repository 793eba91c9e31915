// Runs the passes that take a derivation to its final layout.

import ./derivation { Derivation }
import ./folding { fold_routine }
import ./layout { Refusal, lay_out }
import ./merging { merge_repeats }
import ./node { Node }
import ./problem { Problem }
import ./resolving { resolve }

pub data Options {
  should_fold: Bool = true,  // If this is false, routine steps are shown like any others.

  // The most steps and blocks to lay out. A step is repeated in each separate block whose
  // assumption it depends on, so an argument can be exponentially longer than its derivation.
  max_size: Size? = none,
}

pub fn arrange(derivation: Derivation, goal: Str, options: Options) -> List<Node> fails Problem {
  layout = simplest_layout(resolve(derivation, goal), options) catch Refusal(refusal) {
    match refusal {
      :open_assumption(step) => fail :open_assumption(derivation.steps.key_at(step))
      :too_large(limit) => fail :too_large(limit)
    }
  }

  if options.should_fold { fold_routine(layout) } else { layout }
}

// A merge can free a node to leave its block, and so bring out another repeat. Each round has fewer
// nodes than the last, because once every block has its own assumptions, nothing is laid out twice.
fn simplest_layout(take nodes: List<Node>, options: Options) -> List<Node> fails Refusal {
  loop {
    nodes = lay_out(nodes, options.max_size)
    nodes = merge_repeats(nodes) else return nodes
  }
}
