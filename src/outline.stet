// Writes an argument with a row for each line, and a bar down the side of each block.

import ./line { Line }
import ./phrases { cited_before, listed, on_one_line, reference }

pub fn write_outline(lines: [Line]) -> Text {
  highest = lines.count(line => line.number is not none)
  margin_width = if highest == 0 { 0 } else { "{highest}. ".size }
  var rows = List<Text>()
  for at, line in lines {
    margin = if line.number is some(number) { "{number}. " } else { "" }

    // Without a gap, two blocks in a row would seem to share one bar.
    if line.role is :assumed and at > 0 and lines[at - 1].depth >= line.depth {
      rows.push((" ".repeat(margin_width) + bars(line.depth - 1)).trim_end())
    }

    words = "{on_one_line(line.statement)}  [{reason(lines, at)}]"
    rows.push(margin.pad_start(margin_width) + bars(line.depth) + words)
  }

  rows.join("\n")
}

fn bars(depth: Size) -> Text { "| ".repeat(depth) }

fn reason(lines: [Line], at: Size) -> Text {
  match lines[at].role {
    :given => "given"
    :assumed | :also_assumed => "assumed"
    :recalled => "recalled from {sources(lines, at)}"
    :derived(wording) => {
      var parts = List<Text>()
      if not lines[at].cites.is_empty() { parts.push("from {sources(lines, at)}") }
      if not wording.is_blank() { parts.push(on_one_line(wording)) }
      folded = lines[at].folded.size
      if folded > 0 {
        parts.push("after {folded.with_noun("routine step", "routine steps")}")
      }

      if parts.is_empty() { "needs no premises" } else { parts.join(", ") }
    }
  }
}

// Names what a line cites, by number as far as it can. A cited line with no number is in the
// lead-in, so every line from there down is cited too.
fn sources(lines: [Line], at: Size) -> Text {
  var start = at
  for citation in lines[at].cites {
    if citation is :line(cited) and lines[cited].number is none { start = min(start, cited) }
  }

  var names = cited_before(lines[at], start).map(citation => reference(lines, citation))
  match at - start {
    0 => {}
    1 => names.push("the line above")
    else => names.push("the {at - start} lines above")
  }

  listed(names)
}
