import ./line { Role }

fn line_at(depth: Size, take role: Role = :derived("")) -> Line {
  Line { step: "id", statement: "S", role, depth }
}

// Returns whether the line `at` of this argument passes the check with the citation.
//   0  given
//   1  | assumed
//   2  | | assumed
//   3  | | derived
//   4  | derived
//
//   5  | assumed
//   6  | derived
//   7  derived
fn accepts(at: Size, citation: Citation) -> Bool {
  var lines: List<Line> = [
    line_at(0, :given),
    line_at(1, :assumed),
    line_at(2, :assumed),
    line_at(2),
    line_at(1),
    line_at(1, :assumed),
    line_at(1),
    line_at(0),
  ]

  lines[at].cites.push(citation)
  check_citations(lines)
}

test "the check accepts just the lines that are in force" {
  in_force: List<List<Int>> = [[], [0], [0, 1], [0, 1, 2], [0, 1], [0], [0, 5], [0]]
  at = each(0..8)
  for cited in 0..9 { expect accepts(at, :line(cited)) == in_force[at].has(cited) }
}

test "the check accepts just the blocks that are whole, closed and in force" {
  closed: List<List<(Int, Int)>> = [[], [], [], [], [(2, 3)], [(1, 4)], [(1, 4)], [(1, 4), (5, 6)]]
  at = each(0..8)
  for first in 0..9 {
    for last in 0..9 {
      expect accepts(at, :block(Span { first, last })) == closed[at].has((first, last))
    }
  }
}

test "the check refuses indentation without an assumption, and the reverse" {
  expect not check_citations([line_at(1)]) and not check_citations([line_at(0, :assumed)])
}

test "the check refuses an assumption that no block holds" {
  goal = Line { ..line_at(0), cites: [:line(0)] }
  expect check_citations([line_at(0, :given), goal])
  expect not check_citations([line_at(0, :also_assumed), goal])
  expect not check_citations([line_at(0, :given), line_at(0, :also_assumed), goal])
}

test "the check accepts a further assumption only at the top of its own block" {
  first = line_at(1, :assumed)
  further = line_at(1, :also_assumed)
  expect check_citations([first, further, further])
  expect not check_citations([first, line_at(1), further])
  expect not check_citations([first, line_at(2, :assumed), further])
  expect not check_citations([first, line_at(0, :also_assumed)])
}
