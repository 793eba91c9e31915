// Turns a graph of conclusions and their reasons into a numbered argument that a person can read.

pub module

import ./src/arranging { arrange }
import ./src/derivation as derivations
import ./src/ending { ends_with_goal }
import ./src/line
import ./src/numbering { number_lines }
import ./src/outline { write_outline }
import ./src/problem
import ./src/prose { write_prose }
import ./src/repeats { check_derived_once, is_derived_once }
import ./src/scopes { check_citations, depends_on, is_well_cited, outer_line_is_unconditional }
import ./src/writing { write_lines }

pub type Derivation = derivations.Derivation
pub type Block = derivations.Block
pub type Options = arranging.Options
pub type Problem = problem.Problem
pub type Mention = problem.Mention
pub type Line = line.Line
pub type Role = line.Role
pub type Citation = line.Citation
pub type Span = line.Span

// The last line states the goal.
pub type Argument { pub readonly lines: List<Line> }
  claim is_well_cited(@lines)
  claim is_derived_once(@lines)

  // The result holds outright: it's outside every block, and depends on nothing that was supposed.
  claim @lines.last() is some(last) and last.depth == 0
  claim every assumption in 0..@lines.size { not depends_on(@lines, @lines.size - 1, assumption) }

// Builds the argument for the step whose id is `goal`.
pub fn explain(derivation: Derivation, goal: Str, options: Options = Options {}) -> Argument
    fails Problem {
  claim if succeeds { ends_with_goal(result.lines, derivation, goal) }

  var lines = write_lines(derivation, arrange(derivation, goal, options))
  number_lines(edit lines)
  if not check_citations(lines) { panic("the layout only cites what's in force") }
  if not check_derived_once(lines) { panic("merging leaves no repeat") }
  if not ends_with_goal(lines, derivation, goal) { panic("the layout ends with the goal") }
  proof outer_line_is_unconditional(lines, lines.size - 1)
  Argument { lines }
}

// Returns a row for each line, with its reason in brackets. There's no newline at the end.
pub fn Argument.outline(self) -> Text { write_outline(@lines) }

// Returns paragraphs of English, wrapped at spaces to `width` columns if that's given. There's no
// newline at the end.
pub fn Argument.prose(self, width: Size? = none) -> Text { write_prose(@lines, width) }
