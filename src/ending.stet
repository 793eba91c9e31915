// The rule that an argument ends with its goal, outside every block.

import ./derivation { Derivation }
import ./line { Line }

// The ids may differ, since an earlier step that states the same thing takes the goal's place.
pub fn ends_with_goal(lines: [Line], derivation: Derivation, goal: Str) -> Bool {
  last = lines.last() else return false
  step = derivation.steps.get(goal) else return false
  last.statement == step.statement and last.depth == 0
}
