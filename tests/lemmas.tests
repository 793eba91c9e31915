// Examples of the option `lemmas`, in the notation of sketching.tests.

import argument { Argument, Options, explain }
import /src/arranging { arrange }
import /src/sketching { derivation_of, sketch_of }

fn naming(ids: Str, options: Options) -> Options {
  Options { ..options, lemmas: ids.words().map(id => copy id) }
}

fn explained(sketch: Str, lemmas: Str, options: Options = Options {}) -> Argument {
  explain(derivation_of(sketch, is_worded: false), "G", naming(lemmas, options))
}

fn arranged(sketch: Str, lemmas: Str, options: Options = Options {}) -> Text {
  derivation = derivation_of(sketch)
  sketch_of(derivation, arrange(derivation, "G", naming(lemmas, options)))
}

const two_cases = "F1!; A?; B?; L < F1; X < A F1; Y < B L; G < A:X B:Y"

test "the first id that names a fact, an assumption or nothing is refused" {
  expect explained(two_cases, "L Q F1") fails :not_a_conclusion("Q")
  expect explained(two_cases, "F1") fails :not_a_conclusion("F1")
  expect explained(two_cases, "A") fails :not_a_conclusion("A")
  expect explained("G!", "G") fails :not_a_conclusion("G")
  expect explained("E!; F!; G < F", "E") fails :not_a_conclusion("E")
}

test "every other problem comes ahead of a bad lemma" {
  expect explain(derivation_of(two_cases), "H", Options { lemmas: ["Q"] }) fails :unknown_goal("H")
  expect explained("G < F", "Q") fails :unknown_step(_)
  expect explained("G < G", "Q") fails :circular(_)
  expect explained("A?; G < A", "Q") fails :open_assumption("A")
  expect explained("A?; X < A; Y < X; G < A:X A:Y", "Q", Options { max_size: 7 }) fails :too_large(
    7
  )
}

test "a named routine step has a line, and others are folded into it" {
  expect arranged("F!; R ~ F; S ~ R; T ~ S; G < T", "S") == "F S(F) G(S)"
  expect arranged("F!; R ~ F; S ~ R; G < S R", "S") == "F R(F) S(R) G(S R)"
}

test "max_citations counts a lemma as one citation, and limits what's folded into it" {
  sketch = "C!; D!; E!; F!; R ~ C D; S ~ R E; T ~ S F; G < T"
  expect arranged(sketch, "S", Options { max_citations: 2 }) == "C D R(C D) E S(R E) F G(S F)"
  expect arranged(sketch, "R", Options { max_citations: 3 }) == "C D R(C D) E F G(R E F)"
}

test "an id stands for the step that it was merged into" {
  expect arranged("E!; F!; L ~ E; L' ~ F; G < L L'", "L'") == "E L(E) G(L L)"
}

test "a lemma that the goal doesn't use, or that a fact gives, has no effect" {
  sketch = "E!; F!; X < E; F' < E; U < F; V < V nowhere; G < X F' F"
  expect explained(sketch, each("U", "V", "F'")) == explained(sketch, "")
}
