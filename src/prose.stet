// Writes an argument as paragraphs, with each block indented.
//
// No sentence starts with the caller's words, so they never have to be capitalized.

import unicode
import ./line { Citation, Line }
import ./numbering { lead_in_start }
import ./phrases { cited_before, listed, on_one_line, reference }

const indent = "    "

type Paragraph { depth: Size, text: Text }

// A sentence states the line `at`. It takes in the facts from `facts_start` up to that line, and
// may follow on from the sentence before.
type Sentence { at: Size, facts_start: Size, follows_on: Bool }

pub fn write_prose(lines: [Line], width: Size?, remind_beyond: Size?) -> Text {
  var paragraphs = List<Paragraph>()
  for sentence in sentences_of(lines) {
    text = sentence.text(lines, remind_beyond)
    if sentence.starts_paragraph(lines) {
      paragraphs.push(Paragraph { depth: lines[sentence.at].depth, text })
    } else {
      paragraphs[paragraphs.size - 1].text.add(" {text}")
    }
  }

  paragraphs.map(paragraph => paragraph.indented(width)).join("\n\n")
}

fn Paragraph.indented(self, width: Size?) -> Text {
  margin = indent.repeat(@depth)
  columns = width else return margin + @text
  var rows = List<Text>(), column = 0
  for word in split_at_lone_spaces(@text) {
    word_width = unicode.display_width(word)
    if rows.is_empty() or column + 1 + word_width > columns {
      rows.push(margin + word)
      column = margin.size + word_width
    } else {
      rows[rows.size - 1].add(" {word}")
      column += 1 + word_width
    }
  }

  rows.join("\n")
}

// A tab or a run of spaces may matter, as it does in a quoted string, so no row ends at one. That's
// why this isn't left to unicode/wrapping, which writes each of them as one space.
fn split_at_lone_spaces(text: Str) -> List<Str> {
  var words = List<Str>(), start = 0
  for at in 1..text.size - 1 {
    if text[at] == ' ' and not text[at - 1].is_space() and not text[at + 1].is_space() {
      words.push(text[start..at])
      start = at + 1
    }
  }

  words.push(text[start..])
  words
}

// This works from the end, since a fact only has its own sentence if no later line takes it in.
fn sentences_of(lines: [Line]) -> List<Sentence> {
  var sentences = List<Sentence>(), end = lines.size
  while end > 0 {
    at = end - 1
    start = lead_in_start(lines, at)
    follows_on = start < at and lines[start].role is not :given
    end = if follows_on { start + 1 } else { start }
    sentences.push(Sentence { at, facts_start: end, follows_on })
  }

  sentences.reversed()
}

// A paragraph ends at the edge of a block, and where a conclusion is put aside for later.
fn Sentence.starts_paragraph(self, lines: [Line]) -> Bool {
  previous = lines.get(@facts_start - 1) else return true
  line = lines[@at]
  line.role is :assumed
    or line.depth != previous.depth
    or (previous.role is :derived(_) and not @follows_on)
}

fn Sentence.text(self, lines: [Line], remind_beyond: Size?) -> Text {
  statement = labeled(lines[@at])
  match lines[@at].role {
    :given if @at > 0 and lines[@at - 1].role is :given => "We are also given that {statement}."
    :given => "We are given that {statement}."
    :assumed => "Suppose that {statement}."
    :also_assumed => "Suppose also that {statement}."
    :recalled if @follows_on => "Then of course {statement}."
    :recalled => "Recall from {listed(@references(lines, remind_beyond: none))} that {statement}."
    :derived(wording) if wording.is_blank() => "{@opening(lines, remind_beyond)} {statement}."
    :derived(wording) => "{@opening(lines, remind_beyond)} {statement}, {on_one_line(wording)}."
  }
}

// Returns the words before a conclusion, which account for everything that it cites.
fn Sentence.opening(self, lines: [Line], remind_beyond: Size?) -> Text {
  facts = listed(lines[@facts_start..@at].map(labeled))
  var references = @references(lines, remind_beyond)
  if not references.is_empty() {
    if @follows_on { references.insert(0, "this") }
    since = if facts.is_empty() { "" } else { " and since {facts}," }
    return "From {listed(references)},{since} it follows that"
  }

  if not @follows_on {
    return if facts.is_empty() { "Note that" } else { "Since {facts}, it follows that" }
  }

  if not facts.is_empty() { return "And since {facts}, it follows that" }
  if lines[@facts_start - 1].role is :derived(_) { "So" } else { "Then" }
}

fn Sentence.references(self, lines: [Line], remind_beyond: Size?) -> List<Text> {
  start = if @follows_on { @facts_start - 1 } else { @facts_start }
  cited_before(lines[@at], start).map(citation => {
    if citation is :line(cited) and remind_beyond is some(distance) and @at - cited > distance {
      "({reference(lines, citation)}: {on_one_line(lines[cited].statement)})"
    } else {
      "({reference(lines, citation)})"
    }
  })
}

fn labeled(line: Line) -> Text {
  statement = on_one_line(line.statement)
  if line.number is some(number) { "{statement} ({number})" } else { statement }
}
