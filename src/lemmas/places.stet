// Says where a node stands among those beside it, so that one can move without renumbering the
// rest.
//
// A node is loose until it's fixed in its final place. A fixed node ends a stretch of its own,
// which may hold loose nodes that have to come before it. Fixing a node cuts its stretch out of the
// one that it was in. So a stretch reads as those that were cut out of it, in turn, then its loose
// nodes, and last its fixed one.

pub type Place { pub readonly stretch: Size, spot: Size }

// Stretches, and spots within them, are marks in a tree. A mark is read just after its children.
pub type Places { marks: List<Mark> }

type Mark { parent: Size, sibling_rank: Int }

const root = 0

pub fn Places.new() -> Places { Places { marks: [Mark { parent: root, sibling_rank: 0 }] } }

// The end of a block, or of the whole argument.
pub fn Place.end() -> Place { Place { stretch: root, spot: root } }

pub fn Place.is_fixed(self) -> Bool { @spot == root }

// Loose nodes that move to another stretch keep their order.
pub fn Place.in_stretch(self, stretch: Size) -> Place { Place { ..self, stretch } }

// Returns a fixed place that's ahead of all the stretch's loose nodes.
pub fn Places.cut(edit self, stretch: Size) -> Place {
  Place { stretch: @add(stretch, @marks.size), spot: root }
}

// Returns a loose place.
pub fn Places.just_before(edit self, place: Place) -> Place {
  Place { ..place, spot: @add(place.spot, @marks.size) }
}

// Every stretch that's cut from now on has at least this number.
pub fn Places.next_cut(self) -> Size { @marks.size }

// Frees the places that were made from `first_cut` on, none of which may be in use.
pub fn Places.forget_from(edit self, first_cut: Size) { @marks.truncate(first_cut) }

// Returns the first loose place in the stretch that held this place before `first_cut` was made.
pub fn Places.loosened(edit self, place: Place, first_cut: Size) -> Place {
  var stretch = place.stretch
  while stretch >= first_cut { stretch = @marks[stretch].parent }
  Place { stretch, spot: @add(root, -@marks.size) }
}

fn Places.add(edit self, parent: Size, sibling_rank: Int) -> Size {
  @marks.push(Mark { parent, sibling_rank })
  @marks.size - 1
}

pub fn Places.is_before(self, one: Place, other: Place) -> Bool {
  if one.stretch == other.stretch {
    @is_mark_before(one.spot, other.spot)
  } else {
    @is_mark_before(one.stretch, other.stretch)
  }
}

fn Places.is_mark_before(self, one: Size, other: Size) -> Bool {
  // Each starts as its own last child, and they climb until they're siblings. A parent is older
  // than its children, so it's always the newer one's turn.
  var a = Mark { parent: one, sibling_rank: Int.max_value() }
  var b = Mark { parent: other, sibling_rank: Int.max_value() }
  while a.parent != b.parent {
    if a.parent > b.parent { a = @marks[a.parent] } else { b = @marks[b.parent] }
  }

  a.sibling_rank < b.sibling_rank
}
