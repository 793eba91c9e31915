// What max_size allows.
//
// Counting steps and blocks isn't enough to bound the time. A step that's repeated in many blocks
// repeats its premises too, and contrived input can need a round of merging for each block. So all
// the rounds also share an allowance of work, which is one for each node and premise laid out.
//
// In deep blocks, each premise also takes a look at many assumptions. Those lookups are much
// cheaper, and plain nesting needs a quadratic number of them, so they have an allowance of their
// own.
//
// Placing lemmas gets a fresh budget, which its retries and its replay share. A move is only
// charged if it brings out a repeat. Then each change to the draft is one unit of work, even if
// it's taken back, and each node that's looked at is a lookup.

import ./node { Node }

// Ordinary input is laid out two or three times.
const spare_factor = 16

// This many lookups take about as long as laying out a premise.
const lookups_per_work = 16

pub data TooLarge { limit: Size }

pub type Budget { pub readonly max_size: Size?, work_left: Int = 0, lookups_left: i128 = 0 }

// The nodes' own premises are allowed for, so that a derivation isn't refused just for being dense.
pub fn Budget.new(nodes: [Node], max_size: Size?) -> Budget fails TooLarge {
  limit = max_size else return Budget { max_size }

  // This doesn't wait for the nodes to be laid out, since their assumptions are worked out first,
  // which can be slow.
  if nodes.size > limit { fail TooLarge { limit } }

  work_left = spare_factor * (limit + nodes.sum(node => node.premises.size))
  lookups_left = lookups_per_work * i128(work_left) + i128(limit) * limit / 2
  Budget { max_size, work_left, lookups_left }
}

// Accounts for a node that brings the current layout to `size` nodes.
pub fn Budget.spend(edit self, node: Node, size: Size) fails TooLarge {
  if @max_size is some(limit) and size > limit { fail TooLarge { limit } }
  @spend_work(1 + node.premises.size)
}

pub fn Budget.spend_work(edit self, count: Int) fails TooLarge {
  limit = @max_size else return
  @work_left -= count
  if @work_left < 0 { fail TooLarge { limit } }
}

pub fn Budget.spend_lookups(edit self, count: Int) fails TooLarge {
  limit = @max_size else return
  @lookups_left -= count
  if @lookups_left < 0 { fail TooLarge { limit } }
}
