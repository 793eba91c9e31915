// What max_size allows.
//
// Counting steps and blocks isn't enough to bound the time. A step that's repeated in many blocks
// repeats its premises too, and contrived input can need a round of merging for each block. So all
// the rounds also share an allowance of work, which is one for each node and premise laid out.

import ./layout { Refusal }
import ./node { Node }

// Ordinary input is laid out two or three times.
const spare_factor = 16

pub type Budget { max_size: Size?, work_left: Int }

// The nodes' own premises are allowed for, so that a derivation isn't refused just for being dense.
pub fn Budget.new(nodes: [Node], max_size: Size?) -> Budget fails Refusal {
  limit = max_size else return Budget { max_size, work_left: 0 }

  // This doesn't wait for the nodes to be laid out, since their assumptions are worked out first,
  // which can take quadratic memory.
  if nodes.size > limit { fail :too_large(limit) }
  Budget { max_size, work_left: spare_factor * (limit + nodes.sum(node => node.premises.size)) }
}

// Accounts for a node that brings the current layout to `size` nodes.
pub fn Budget.spend(edit self, node: Node, size: Size) fails Refusal {
  limit = @max_size else return
  @work_left -= 1 + node.premises.size
  if size > limit or @work_left < 0 { fail :too_large(limit) }
}
