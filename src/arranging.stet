// Runs the passes that take a derivation to its final layout.

import ./derivation { Derivation }
import ./layout { lay_out }
import ./node { Node }
import ./problem { Problem }
import ./resolving { resolve }

pub data Options {
  // The most steps and blocks to lay out. A step is repeated in each separate block whose
  // assumption it depends on, so an argument can be exponentially longer than its derivation.
  max_size: Size? = none,
}

pub fn arrange(derivation: Derivation, goal: Str, options: Options) -> List<Node> fails Problem {
  nodes = resolve(derivation, goal)
  lay_out(nodes, options.max_size) catch refusal {
    match refusal {
      :open_assumption(step) => fail :open_assumption(derivation.steps.key_at(step))
      :too_large(limit) => fail :too_large(limit)
    }
  }
}
