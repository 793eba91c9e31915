// Explains a sketch, in the notation of src/sketching.tests. The goal is always G.

import argument { Argument, Citation, Line, Options, explain }
import /src/sketching { derivation_of }

pub fn explained(sketch: Str, options: Options = Options {}) -> Argument {
  explain(derivation_of(sketch), "G", options)
}

// Here every rule's wording is empty.
pub fn unworded(sketch: Str, options: Options = Options {}) -> Argument {
  explain(derivation_of(sketch, is_worded: false), "G", options)
}

// Returns the options with these lemmas, which are separated by spaces.
pub fn naming(lemmas: Str, options: Options = Options {}) -> Options {
  Options { ..options, lemmas: lemmas.words().map(id => copy id) }
}

// Lists an argument's lines by their steps, with each block in brackets and each conclusion's
// citations after it, as in "F L(F) [A, L recalled] G(L A:L)". A block is cited as in a sketch.
pub fn listed(sketch: Str, lemmas: Str, options: Options = Options {}) -> Text {
  lines = unworded(sketch, naming(lemmas, options)).lines
  var text = "", depth = 0
  for line in lines {
    outer_depth = if line.role is :assumed { line.depth - 1 } else { line.depth }
    text.add("]".repeat(replace(edit depth, line.depth) - outer_depth))
    text.add(match line.role {
      :given | :also_assumed => " {line.step}"
      :assumed => " [{line.step}"
      :recalled => ", {name_of(lines, line.cites[0])} recalled"
      :derived(_) => " {line.step}({line.cites.map(each => name_of(lines, each)).join(" ")})"
    })
  }

  text.trim_start()
}

fn name_of(lines: [Line], citation: Citation) -> Text {
  match citation {
    :line(at) => lines[at].step
    :block(span) => "{lines[span.first].step}:{lines[span.last].step}"
  }
}
