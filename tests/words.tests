// Tries the outline and the prose on odd statements and wordings, which the samples don't have.

import argument { Argument, Block, Derivation, Options, explain }
import random

// Has the words in a fact, an assumption, a wording, and conclusions inside and outside a block.
// They can be in a reminder of the fact too.
fn argument_with(words: Str, should_remind: Bool) -> Argument {
  var derivation = Derivation()
  derivation.rule("rule", "r{words}r")
  derivation.fact("fact", "f{words}f")
  derivation.assumption("assumed", "a{words}a")
  derivation.step("shown", "s{words}s", "rule", ["fact", "assumed"])
  block = Block { assuming: ["assumed"], shows: "shown" }
  derivation.step("goal", "g{words}g", "rule", blocks: [block])
  explain(derivation, "goal", Options { remind_beyond: if should_remind { 0 } else { none } })
}

const pieces: List<Text> = ["x", "word", "字", " ", " ", "\t", "\n", "\u{a0}"]

fn unwrapped(paragraph: Str) -> Text {
  margin = paragraph[..paragraph.skip(0, " ")]
  expect paragraph.lines().all(row => row.skip(0, " ") == margin.size)
  margin + paragraph.lines().map(row => row[margin.size..]).join(" ")
}

test "a width changes nothing in the prose but where its rows end" (seed: u32, width: u8) {
  var rng = random.new(seed)
  words = List.filled_by(12, _ => copy pieces[rng.below(pieces.size)]).join("")
  made = argument_with(words, should_remind: each(false, true))
  expect made.prose(width).split_text("\n\n").map(unwrapped).join("\n\n") == made.prose()
}

// This goes by the characters' properties, so that it doesn't share the package's list.
fn ends_a_row(c: Char) -> Bool { c.is_space() and c.is_unsafe_to_print() and c != '\t' }

test "each kind of line break is written as a space, and every other character as it is" {
  var words = "", expected = ""
  for code in 0..0x1_0000 {
    c = Char.of(u32(code)) else continue
    words.add("x{c}")
    expected.add(if ends_a_row(c) { "x " } else { "x{c}" })
  }

  should_remind = each(false, true)
  made = argument_with(words, should_remind)
  template = argument_with("%", should_remind)
  expect template.prose().contains("(1: f%f)") == should_remind
  expect made.outline() == template.outline().replace("%", expected)
  expect made.prose() == template.prose().replace("%", expected)
}
