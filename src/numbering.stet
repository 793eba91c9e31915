// Numbers only the lines that the reader will have to look back for.

import ./line { Line }

// A block is cited by the numbers of its first and last lines.
pub fn number_lines(edit lines: List<Line>) {
  is_needed = needed_numbers(lines)
  var count = 0
  for at in 0..lines.size {
    if is_needed[at] { count += 1 }
    lines[at].number = if is_needed[at] { count } else { none }
  }
}

fn needed_numbers(lines: [Line]) -> List<Bool> {
  var is_needed = List.filled(lines.size, false)
  for at, line in lines {
    start = lead_in_start(lines, at)
    for citation in line.cites {
      match citation {
        :line(cited) => if cited < start { is_needed[cited] = true }
        :block(span) => {
          is_needed[span.first] = true
          is_needed[span.last] = true
        }
      }
    }
  }

  is_needed
}

// A line's lead-in is what it cites from straight above, and so needs no numbers for: any facts
// that are stated there, and one other line above them. This returns `at` if there's no lead-in.
pub fn lead_in_start(lines: [Line], at: Size) -> Size {
  cited = Set.of(lines[at].cites)
  var start = at
  while start > 0 and cited.has(:line(start - 1)) {
    start -= 1
    if lines[start].role is not :given { break }
  }

  start
}
