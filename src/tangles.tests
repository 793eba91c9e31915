// Sketches in which each merge or wait brings out the next, so that they take a lot of work for
// their size. They're in the notation of sketching.tests.

// Steps that lead to L, given X0 and the assumption O. Merging X0 frees X1 from its block, merging
// that frees X2, and so on. Each link is a block, and they can be read in either order.
pub fn cascade_steps(count: Int, is_backward: Bool, rule: Str = "<") -> Text {
  steps =
    List.filled_by(count, i => "A{i}?; X{i}' < A{i}; X{i + 1} {rule} X{i}'; C{i} < X{i + 1} A{i} O")
  "{steps.join("; ")}; {cases(count, is_backward)}"
}

// Naming X0 sets off a backward cascade.
pub fn cascade(count: Int, rule: Str = "<") -> Text {
  before_lemma(cascade_steps(count, true, rule))
}

// If X0 is named, it has to wait for a block that needs X1, which has to wait for a block that
// needs X2, and so on.
pub fn waiting_chain(count: Int) -> Text {
  steps =
    List.filled_by(count, i => "A{i}?; F{i}!; X{i + 1} <; X{i}' ~ A{i} F{i} X{i + 1}; C{i} < X{i}'")
  before_lemma("{steps.join("; ")}; {cases(count, true)}")
}

fn cases(count: Int, is_backward: Bool) -> Text {
  var blocks = List.filled_by(count, i => "A{i}:C{i}")
  if is_backward { blocks.reverse() }
  "L < {blocks.join(" ")}"
}

// The goal needs these steps first, and only then X0.
fn before_lemma(steps: Str) -> Text { "X0 <; O?; {steps}; K < O:L; G < K X0" }
