import ./line { Role }

// Reads lines such as "F! |A? |B G", where each bar is a block around the line, and a mark
// after the statement gives its role.
fn passes(sketch: Str) -> Bool {
  check_derived_once(sketch.words().map(word => {
    depth = word.count("|")
    Line { step: word, statement: word[depth..depth + 1], role: role_of(word[depth + 1..]), depth }
  }))
}

table role_of(mark: Str) -> Role {
  "!"  => :given
  "?"  => :assumed
  "+"  => :also_assumed
  "^"  => :recalled
  else => :derived("")
}

test "the check refuses to derive or give what's in force" {
  expect not passes(each("X X", "X! X", "X X!", "X! X!", "X Y X", "|X? |X", "X |A? ||B? ||X"))
}

test "the check accepts a conclusion again once its block has closed, but only once" {
  expect passes(each("|A? |X X", "|A? |X |B? |X", "|X? |Y X!"))
  expect not passes(each("|A? |X X X", "|A? |X |B? |X |X"))
}

test "the check lets a block suppose or recall what's known, and still knows it afterward" {
  known = each("X |X? |Y", "X |A? |X+ |Y", "X |A? |X^")
  expect passes(known) and not passes("{known} X")
}
