// A layout that can be changed a little at a time, and changed back.
//
// Nodes go by their positions in the layout that it began as. A node's home only ever moves
// outward, so that layout's numbering of homes stays right.

import ../budget { Budget, TooLarge }
import ../home { Home, assumed_by, block_of, homes_of, inside_of, outermost }
import ../node { Node }
import ./places { Place, Places }

pub data Entry {
  home: Home,
  place: Place,
  uses: Size,         // How often it's a premise, or the goal. At 0, it has been dropped.
  stand_in: Size,     // The node that has replaced it, or else itself.
  next_merged: Size,  // The nodes that have one stand-in form a ring.
}

// A change is about as much work as laying out a premise, and a lookup is much less.
type Effort { changes: Int = 0, lookups: Int = 0 }

pub type Draft {
  pub readonly layout: [Node],
  pub readonly entries: List<Entry>,
  places: Places,
  effort: Effort = Effort {},         // What the current move hasn't been charged for yet.
  users: List<List<Size>>,            // By node, those that began with it as a premise.
  twins: List<List<Size>>,            // By statement, the conclusions and blocks that have it.
  history: List<(Size, Entry)> = [],  // What each change since the last commit replaced.
  last_walks: List<Size>,             // By node.
  walk_count: Size = 0,
}

// A state that the draft can go back to, until it's next committed.
pub type Checkpoint { change_count: Size, first_cut: Size }

pub fn Draft.new(layout: [Node]) -> Draft {
  var entries = List<Entry>(), places = Places(), twins = List<List<Size>>()
  var users = List<List<Size>>.filled(layout.size, [])
  for at, home in homes_of(layout) {
    node = layout[at]
    place = places.just_before(Place.end())
    entries.push(Entry { home, place, uses: 0, stand_in: at, next_merged: at })
    for premise in node.premises {
      entries[premise].uses += 1
      users[premise].push(at)
    }

    twins.grow_to(node.statement + 1, [])
    if node.kind is not :fact | :assumption { twins[node.statement].push(at) }
  }

  entries[layout.size - 1].uses = 1
  Draft { layout, entries, places, users, twins, last_walks: List<Size>.filled(layout.size, 0) }
}

pub fn Draft.goal(self) -> Size { @stand_in(@layout.size - 1) }
pub fn Draft.home(self, at: Size) -> Home { @entries[at].home }
pub fn Draft.place(self, at: Size) -> Place { @entries[at].place }
pub fn Draft.stand_in(self, at: Size) -> Size { @entries[at].stand_in }
pub fn Draft.is_shown(self, at: Size) -> Bool { @entries[at].uses > 0 }
pub fn Draft.twins_of(self, at: Size) -> [Size] { @twins[@layout[at].statement] }

// Fixes the node's place, ahead of all that stretch's loose nodes.
pub fn Draft.fix(edit self, at: Size, stretch: Size) { @move(at, @places.cut(stretch)) }

// The node stays loose.
pub fn Draft.move_to_stretch(edit self, at: Size, stretch: Size) {
  @move(at, @place(at).in_stretch(stretch))
}

// Moves the node out to a home that's around it, just before the block that it leaves there.
pub fn Draft.move_out(edit self, at: Size, home: Home) {
  block = @holder_in(home, at) else panic("the home is around the node")
  @set(at, Entry { ..@entries[at], home, place: @places.just_before(@place(block)) })
}

// Has `first` stand in for `again`, and for all that this had replaced.
pub fn Draft.replace(edit self, again: Size, first: Size) {
  for at in @ring_of(again) { @set(at, Entry { ..@entries[at], stand_in: first }) }

  // Swapping their links joins the two rings.
  kept = @entries[first]
  gone = @entries[again]
  @set(first, Entry { ..kept, uses: kept.uses + gone.uses, next_merged: gone.next_merged })
  @set(again, Entry { ..gone, uses: 0, next_merged: kept.next_merged })
}

// Takes away one of the node's uses, and so drops it if that was the last.
pub fn Draft.release(edit self, at: Size) {
  @set(at, Entry { ..@entries[at], uses: @entries[at].uses - 1 })
}

fn Draft.move(edit self, at: Size, place: Place) { @set(at, Entry { ..@entries[at], place }) }

fn Draft.set(edit self, at: Size, entry: Entry) {
  @effort.changes += 1
  @history.push((at, replace(edit @entries[at], entry)))
}

pub fn Draft.checkpoint(self) -> Checkpoint {
  Checkpoint { change_count: @history.size, first_cut: @places.next_cut() }
}

pub fn Draft.undo_to(edit self, checkpoint: Checkpoint) {
  for (at, entry) in reverse @history.split_off(checkpoint.change_count) { @entries[at] = entry }
  @places.forget_from(checkpoint.first_cut)
}

pub fn Draft.commit(edit self) { @history.clear() }

// Commits, but the nodes that have been fixed since the checkpoint are loose again, in that order.
pub fn Draft.commit_loosely(edit self, checkpoint: Checkpoint) {
  changed = Set.of(@history.map(change => change.0)).into_list()
  var nodes = changed.filter(at => @place(at).stretch >= checkpoint.first_cut)
  @sort(edit nodes)
  for at in reverse nodes {
    @move(at, @places.loosened(@place(at), checkpoint.first_cut))
  }

  @commit()
}

// Returns a checkpoint for a move, which won't be charged for any earlier work.
pub fn Draft.start_move(edit self) -> Checkpoint {
  @effort = Effort {}
  @checkpoint()
}

// Pays for the move's work so far, including any that has been undone.
pub fn Draft.charge(edit self, edit budget: Budget) fails TooLarge {
  effort = replace(edit @effort, Effort {})
  budget.spend_work(effort.changes)
  budget.spend_lookups(effort.lookups)
}

// Returns the users of a node and of all that it has replaced, even those that have been dropped.
pub fn Draft.users_of(edit self, node: Size) -> List<Size> {
  var users = List<Size>()
  for at in @ring_of(node) { users.extend(@users[at]) }
  @effort.lookups += users.size
  users
}

// Returns a node, and all that it has replaced.
fn Draft.ring_of(self, at: Size) -> List<Size> {
  var ring: List<Size> = [at], next = @entries[at].next_merged
  while next != at {
    ring.push(next)
    next = @entries[next].next_merged
  }

  ring
}

// Puts the nodes of each home in reading order.
pub fn Draft.sort(self, edit nodes: [Size]) {
  nodes.sort_with((a, b) => @places.is_before(@place(a), @place(b)))
}

// The node has to be in a block.
pub fn Draft.block_around(self, at: Size) -> Size { block_of(@layout, @home(at)) }

// The innermost comes first.
pub fn Draft.blocks_around(self, node: Size) -> List<Size> {
  var blocks = List<Size>(), at = node
  while @home(at) != outermost {
    at = @block_around(at)
    blocks.push(at)
  }

  blocks
}

// Returns the node itself if this is its home, or else the block there that holds it, if any does.
pub fn Draft.holder_in(self, home: Home, at: Size) -> Size? {
  var holder = at
  while @home(holder).is_inside(home) { holder = @block_around(holder) }
  if @home(holder) == home { holder } else { none }
}

pub fn Draft.is_before(self, one: Size, other: Size) -> Bool {
  var a = one, b = other
  while @home(a) != @home(b) {
    if @home(a).is_inside(@home(b)) { a = @block_around(a) } else { b = @block_around(b) }
  }

  @places.is_before(@place(a), @place(b))
}

// Says whether some order has a repeat, because a block derives what a node outside it does.
pub fn Draft.can_repeat(self) -> Bool {
  @twins.any(twins => twins.size > 1 and twins.any(at => @twins_nearby(at).size > 1))
}

// Returns the twins that began in the node's home, at any depth. No others can be there now.
fn Draft.twins_nearby(self, at: Size) -> [Size] {
  twins = @twins_of(at)
  if @home(at) == outermost { return twins }

  end = @block_around(at)
  start = assumed_by(@layout, end)[0]
  twins[twins.partition_point(twin => twin < start)..twins.partition_point(twin => twin < end)]
}

// Returns the nodes that derive again what this one has made known.
pub fn Draft.repeats_of(edit self, at: Size) -> List<Size> {
  if @twins_of(at).size <= 1 { return [] }

  // This remembers where each home led, since twins in nested blocks climb out the same way.
  var holders = Map<Home, Size>()
  twins = @twins_nearby(at).reversed()
  @effort.lookups += twins.size
  twins.filter(twin => {
    if not @is_shown(twin) { return false }
    var holder = twin
    while @home(holder).is_inside(@home(at)) {
      holder = holders.get(@home(holder)) else @block_around(holder)
    }

    if holder != twin { holders[@home(twin)] = holder }
    @home(holder) == @home(at) and @is_before(at, holder)
  })
}

// Returns a number for a walk through the nodes, to pass to `reaches`.
pub fn Draft.start_walk(edit self) -> Size {
  @walk_count += 1
  @walk_count
}

// This is true unless that walk was the last to reach the node.
pub fn Draft.reaches(edit self, walk: Size, at: Size) -> Bool {
  @effort.lookups += 1
  replace(edit @last_walks[at], walk) != walk
}

// Lists the nodes that are shown. A block's contents come straight before its own node.
pub fn Draft.reading_order(self) -> List<Size> {
  var contents = Map<Home, List<Size>>()
  for at, node in @layout {
    if @is_shown(at) and node.kind is not :assumption {
      contents.get_or_insert(@home(at), []).push(at)
    }
  }

  for _, edit nodes in contents { @sort(edit nodes) }

  var backward = List<Size>(), pending = copy contents[outermost]
  while pending.pop() is some(at) {
    backward.push(at)
    :block(assumed) = @layout[at].kind else continue
    pending.extend(assumed)
    if contents.get(inside_of(@layout, at)) is some(nodes) { pending.extend(nodes) }
  }

  backward.reversed()
}
