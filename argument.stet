// Turns a graph of conclusions and their reasons into a numbered argument that a person can read.

pub module

import ./src/arranging { arrange, unfolded }
import ./src/derivation as derivations
import ./src/ending { ends_with_goal }
import ./src/facts { numbering_keeps_fact, shows_fact, uses_fact }
import ./src/lemmas/finding { is_conclusion }
import ./src/limiting { keeps_limit }
import ./src/line
import ./src/numbering { is_well_numbered, number_lines }
import ./src/outline { write_outline }
import ./src/problem
import ./src/prose { write_prose }
import ./src/repeats { check_derived_once, is_derived_once }
import ./src/scopes { check_citations, depends_on, is_well_cited, outer_line_is_unconditional }
import ./src/writing { write_lines }

pub type Derivation = derivations.Derivation
pub type Block = derivations.Block
pub type Options = arranging.Options
pub type Problem = problem.Problem
pub type Mention = problem.Mention
pub type Line = line.Line
pub type Role = line.Role
pub type Citation = line.Citation
pub type Span = line.Span

// The last line states the goal.
pub type Argument { pub readonly lines: List<Line>, pub readonly remind_beyond: Size? }
  claim is_well_cited(@lines)
  claim is_derived_once(@lines)
  claim is_well_numbered(@lines)

  // The result holds outright: it's outside every block, and depends on nothing that was supposed.
  claim @lines.last() is some(last) and last.depth == 0
  claim every assumption in 0..@lines.size { not depends_on(@lines, @lines.size - 1, assumption) }

// Builds the argument for the step whose id is `goal`.
pub fn explain(derivation: Derivation, goal: Str, options: Options = Options {}) -> Argument
    fails Problem {
  claim if succeeds { ends_with_goal(result.lines, derivation, goal) }

  // The goal's citations lead back to just the facts that it rested on before any folding.
  claim if succeeds {
    unfolded(derivation, goal, options.max_size) returns whole and every fact: Text {
      shows_fact(result.lines, fact) == uses_fact(derivation, whole, whole.size - 1, fact)
    }
  }

  // No line with a step folded into it cites more than the limit.
  claim if succeeds and options.max_citations is some(limit) {
    every shown in result.lines { shown.folded.size == 0 or shown.cites.size <= limit }
  }

  // Sound reasoning is refused if a lemma names a fact, an assumption or nothing. Otherwise only
  // max_size can refuse it, for the work of placing the lemmas.
  claim if unfolded(derivation, goal, options.max_size) succeeds {
    if not every id in options.lemmas { is_conclusion(derivation, id) } {
      fails :not_a_conclusion(_)
    } else if options.max_size is some(limit) and not options.lemmas.is_empty() {
      succeeds or fails :too_large(limit)
    } else {
      succeeds
    }
  }

  var lines = write_lines(derivation, arrange(derivation, goal, options))
  spec unnumbered = lines
  number_lines(edit lines)

  // Numbering changes no citation.
  prove every fact: Text { shows_fact(lines, fact) == shows_fact(unnumbered, fact) } by {
    // So by induction, each line leads back to the facts that it did before.
    numbering_keeps_fact(unnumbered, lines, lines.size - 1, fact)
  }

  if not check_citations(lines) { panic("the layout only cites what's in force") }
  if not check_derived_once(lines) { panic("merging leaves no repeat") }
  if not ends_with_goal(lines, derivation, goal) { panic("the layout ends with the goal") }
  if not keeps_limit(lines, options.max_citations) { panic("a step is only folded if it fits") }
  proof outer_line_is_unconditional(lines, lines.size - 1)
  Argument { lines, remind_beyond: options.remind_beyond }
}

// Whatever fact a reader can trace the goal back to with every step shown, they can with folding.
pub proof fn folding_hides_no_fact(derivation: Derivation, goal: Str, max_size: Size?, fact: Text) {
  claim if explain(derivation, goal, Options { should_fold: false, max_size }) returns whole
      and explain(derivation, goal, Options { should_fold: true, max_size }) returns folded {
    shows_fact(folded.lines, fact) == shows_fact(whole.lines, fact)
  }
}

// The same goes for any two mixes of options.
pub proof fn options_change_no_fact(
  derivation: Derivation,
  goal: Str,
  one: Options,
  other: Options,
  fact: Text,
) {
  claim if one.max_size == other.max_size
      and explain(derivation, goal, one) returns first
      and explain(derivation, goal, other) returns second {
    shows_fact(first.lines, fact) == shows_fact(second.lines, fact)
  }
}

// Returns a row for each line, with its reason in brackets. There's no newline at the end.
pub fn Argument.outline(self) -> Text { write_outline(@lines) }

// Returns paragraphs of English, wrapped at spaces to `width` columns if that's given. There's no
// newline at the end.
pub fn Argument.prose(self, width: Size? = none) -> Text {
  write_prose(@lines, width, @remind_beyond)
}
