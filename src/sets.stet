// Sets of assumptions that share their memory.
//
// In a long chain, each step may depend on one more assumption than the last. So a set is a binary
// tree, whose shape depends only on its members, and each different subtree is stored once.

// A set of assumptions, by their nodes. It only has a meaning in the Sets that made it.
pub type Assumptions { tree: Size }

pub fn Assumptions.empty() -> Assumptions { Assumptions { tree: 0 } }
pub fn Assumptions.is_empty(self) -> Bool { @tree == 0 }

pub type Sets {
  trees: Map<Tree, Extent>,
  unions: Map<(Assumptions, Assumptions), Assumptions> = Map(),
}

// A leaf has a bit for each of the 64 nodes from `start` on. A fork parts its members by the
// highest bit in which they differ.
type Tree = leaf(Leaf) | fork((Assumptions, Assumptions))
type Leaf { start: Size, bits: u64 }
type Extent { first: Size, last: Size, size: Size }

const leaf_size = 64

pub fn Sets.new() -> Sets {
  var trees = Map<Tree, Extent>()
  trees[:leaf(Leaf { start: 0, bits: 0 })] = Extent { first: 0, last: 0, size: 0 }
  Sets { trees }
}

pub fn Sets.of(edit self, nodes: [Size]) -> Assumptions {
  @union(nodes.map(node => @leaf(node - node % leaf_size, u64(1) << (node % leaf_size))))
}

pub fn Sets.size_of(self, set: Assumptions) -> Size { @extent(set).size }

pub fn Sets.first_of(self, set: Assumptions) -> Size? {
  if set.is_empty() { none } else { @extent(set).first }
}

pub fn Sets.has(self, set: Assumptions, node: Size) -> Bool {
  ((@bits_from(set, node - node % leaf_size) >> (node % leaf_size)) & 1) == 1
}

pub fn Sets.overlap(self, one: Assumptions, other: Assumptions) -> Bool {
  if @are_apart(one, other) { return false }
  (fewer, more) = if @size_of(one) <= @size_of(other) { (one, other) } else { (other, one) }
  match @trees.key_at(fewer.tree) {
    :leaf(leaf) => (leaf.bits & @bits_from(more, leaf.start)) != 0
    // allow(may-not-terminate): each call goes down a tree, which is at most 50 levels deep.
    :fork((low, high)) => @overlap(low, more) or @overlap(high, more)
  }
}

pub fn Sets.difference(edit self, set: Assumptions, removed: Assumptions) -> Assumptions {
  if @are_apart(set, removed) { return set }
  match copy @trees.key_at(set.tree) {
    :leaf(leaf) => @leaf(leaf.start, leaf.bits & ~@bits_from(removed, leaf.start))
    // allow(may-not-terminate): each call goes down a tree, which is at most 50 levels deep.
    :fork((low, high)) => @fork(@difference(low, removed), @difference(high, removed))
  }
}

// This joins them all at once, since joining two at a time would store each set on the way.
pub fn Sets.union(edit self, take sets: List<Assumptions>) -> Assumptions {
  sets.retain(set => not set.is_empty())
  sets.sort_by(set => set.tree)
  sets.dedup()
  match sets {
    [] => Assumptions.empty()
    [only] => only
    [one, other] => @unions.get((one, other)) else {
      // allow(may-not-terminate): each call goes down a tree, which is at most 50 levels deep.
      joined = @joined(sets)
      @unions[(one, other)] = joined
      joined
    }
    else => @joined(sets)
  }
}

fn Sets.joined(edit self, sets: [Assumptions]) -> Assumptions {
  var first = @extent(sets[0]).first, last = first
  for set in sets {
    first = min(first, @extent(set).first)
    last = max(last, @extent(set).last)
  }

  start = first - first % leaf_size
  if last < start + leaf_size {
    var bits: u64 = 0
    for set in sets { bits |= @bits_from(set, start) }
    return @leaf(start, bits)
  }

  middle = last - last % (1 << (u64(first ^ last).bit_width() - 1))
  var lows = List<Assumptions>(), highs = List<Assumptions>()
  for set in sets {
    if @extent(set).last < middle {
      lows.push(set)
    } else if @extent(set).first >= middle {
      highs.push(set)
    } else {
      :fork((low, high)) = @trees.key_at(set.tree) else panic("the middle is between two leaves")
      lows.push(low)
      highs.push(high)
    }
  }

  @fork(@union(lows), @union(highs))
}

fn Sets.extent(self, set: Assumptions) -> Extent { @trees.value_at(set.tree) }

// If this is true, the sets have no member in common.
fn Sets.are_apart(self, one: Assumptions, other: Assumptions) -> Bool {
  @extent(one).last < @extent(other).first or @extent(other).last < @extent(one).first
}

// Returns the bits of the set's leaf with this start, or 0 if it has none.
fn Sets.bits_from(self, set: Assumptions, start: Size) -> u64 {
  match @trees.key_at(set.tree) {
    :leaf(leaf) => if leaf.start == start { leaf.bits } else { 0 }
    // allow(may-not-terminate): each call goes down a tree, which is at most 50 levels deep.
    :fork((low, high)) => @bits_from(if start <= @extent(low).last { low } else { high }, start)
  }
}

fn Sets.leaf(edit self, start: Size, bits: u64) -> Assumptions {
  if bits == 0 { return Assumptions.empty() }
  first = start + bits.trailing_zeros()
  last = start + bits.bit_width() - 1
  @stored(:leaf(Leaf { start, bits }), Extent { first, last, size: bits.count_ones() })
}

fn Sets.fork(edit self, low: Assumptions, high: Assumptions) -> Assumptions {
  if low.is_empty() { return high }
  if high.is_empty() { return low }
  size = @size_of(low) + @size_of(high)
  @stored(:fork((low, high)), Extent { first: @extent(low).first, last: @extent(high).last, size })
}

fn Sets.stored(edit self, tree: Tree, extent: Extent) -> Assumptions {
  Assumptions { tree: @trees.position_or_insert(tree, extent) }
}
