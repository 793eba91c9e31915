// The bits of English that outlines and prose share.

import unicode
import ./line { Citation, Line }

// Returns "3" for a line and "3-5" for a block.
pub fn reference(lines: [Line], citation: Citation) -> Text {
  match citation {
    :line(at) => "{number_of(lines[at])}"
    :block(span) => "{number_of(lines[span.first])}-{number_of(lines[span.last])}"
  }
}

fn number_of(line: Line) -> Int {
  line.number else panic("a line that's referred to has a number")
}

// Returns what a line cites, in reading order, apart from the single lines from `start` on.
pub fn cited_before(line: Line, start: Size) -> List<Citation> {
  line.cites.filter(citation => not (citation is :line(at) and at >= start)).sorted_by(first_line)
}

fn first_line(citation: Citation) -> Size {
  match citation {
    :line(at) => at
    :block(span) => span.first
  }
}

pub fn listed(items: [Text]) -> Text {
  if items.size <= 1 { return items.join("") }
  "{items[..items.size - 1].join(", ")} and {items[items.size - 1]}"
}

expect listed(["a"]) == "a" and listed(["a", "b", "c"]) == "a, b and c"

// A line break in the caller's words would escape its block's indentation, and pass for a new line
// of the argument.
pub fn on_one_line(text: Str) -> Text {
  parts = unicode.split_where(text, is_line_break).map(part => part.trim())
  parts.filter(part => not part.is_empty()).join(" ")
}

fn is_line_break(c: Char) -> Bool {
  c is '\n' | '\u{b}' | '\u{c}' | '\r' | '\u{85}' | '\u{2028}' | '\u{2029}'
}

expect on_one_line("(or p\r\n    q)\n") == "(or p q)"
