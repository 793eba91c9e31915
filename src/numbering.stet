// Numbers only the lines that the reader will have to look back for.

import ./line { Citation, Line }

// A line has a number exactly when another refers to it by one, and the numbers count up from 1.
pub spec fn is_well_numbered(lines: [Line]) -> Bool {
  every at, line in lines {
    match line.number {
      some(number) => is_referred_to(lines, at)
        and number == 1 + lines[..at].count(above => above.number is not none)
      none => not is_referred_to(lines, at)
    }
  }
}

spec fn is_referred_to(lines: [Line], target: Int) -> Bool {
  any at in 0..lines.size { refers_to(lines, at, target) }
}

spec fn refers_to(lines: [Line], at: Int, target: Int) -> Bool {
  any citation in lines[at].cites { uses_number(lines, at, citation, target) }
}

// A block is cited by the numbers of its first and last lines.
spec fn uses_number(lines: [Line], at: Int, citation: Citation, target: Int) -> Bool {
  match citation {
    :line(cited) => cited == target and not is_lead_in(lines, cited, at)
    :block(span) => span.first == target or span.last == target
  }
}

// A line's lead-in is what it cites from straight above, and so needs no numbers for: any facts
// that are stated there, and one other line above them.
spec fn is_lead_in(lines: [Line], start: Int, at: Int) -> Bool {
  every above in start..at {
    lines[at].cites.has(:line(above)) and (above == start or lines[above].role is :given)
  }
}

pub fn number_lines(edit lines: List<Line>) {
  claim lines.size == (old lines).size
  claim every at, line in lines { line == Line { ..(old lines)[at], number: line.number } }
  claim is_well_numbered(lines)

  is_needed = needed_numbers(lines)
  var count = 0
  for at in 0..lines.size {
    invariant count == lines[..at].count(above => above.number is not none)

    if is_needed[at] { count += 1 }
    lines[at].number = if is_needed[at] { count } else { none }
  }
}

fn needed_numbers(lines: [Line]) -> List<Bool> {
  claim result.size == lines.size
  claim every target in 0..lines.size { result[target] == is_referred_to(lines, target) }

  var is_needed = List.filled(lines.size, false)
  for at, line in lines {
    invariant every target in 0..lines.size {
      is_needed[target] == any done in 0..at { refers_to(lines, done, target) }
    }

    start = lead_in_start(lines, at)
    spec before = is_needed
    for index, citation in line.cites {
      invariant every target in 0..lines.size {
        is_needed[target]
          == (before[target]
            or any done in 0..index { uses_number(lines, at, line.cites[done], target) })
      }

      match citation {
        :line(cited) => if cited < start { is_needed[cited] = true }
        :block(span) => {
          is_needed[span.first] = true
          is_needed[span.last] = true
        }
      }
    }
  }

  is_needed
}

// Returns where a line's longest lead-in starts, which is `at` if it has none.
pub fn lead_in_start(lines: [Line], at: Size) -> Size {
  claim result <= at
  claim every above in 0..at { is_lead_in(lines, above, at) == (above >= result) }

  cited = Set.of(lines[at].cites)
  var start = at
  while start > 0 and cited.has(:line(start - 1)) {
    invariant every above in start..at {
      lines[at].cites.has(:line(above)) and lines[above].role is :given
    }

    start -= 1
    if lines[start].role is not :given { break }
  }

  start
}
