// Explains a sketch, in the notation of src/sketching.tests. The goal is always G.

import argument { Argument, Options, explain }
import /src/sketching { derivation_of }

pub fn explained(sketch: Str, options: Options = Options {}) -> Argument {
  explain(derivation_of(sketch), "G", options)
}

// Here every rule's wording is empty.
pub fn unworded(sketch: Str, options: Options = Options {}) -> Argument {
  explain(derivation_of(sketch, is_worded: false), "G", options)
}

// Returns the options with these lemmas, which are separated by spaces.
pub fn naming(lemmas: Str, options: Options = Options {}) -> Options {
  Options { ..options, lemmas: lemmas.words().map(id => copy id) }
}
