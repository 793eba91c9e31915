import ./sketching { derivation_of, sketch_of }
import ./tangles { cascade_steps }

fn arranged(sketch: Str, options: Options = Options {}) -> Text {
  derivation = derivation_of(sketch)
  sketch_of(derivation, arrange(derivation, "G", options))
}

test "a lemma that the solver derived for each use is derived once" {
  expect arranged("F!; F'!; L < F; L' < F'; X < L; Y < L'; G < X Y") == "F L(F) X(L) Y(L) G(X Y)"
}

test "a second derivation is dropped, with the facts that only it used" {
  expect arranged("E!; F!; L < E; L' < F; X < L; G < X L'") == "E L(E) X(L) G(X L)"
}

test "a detour that comes back to the goal is cut off" {
  expect arranged("F!; G' < F; X < G'; G < X") == "F G'(F)"
}

test "what's given isn't derived as well" {
  expect arranged("E!; F!; F' < E; X < F'; G < X F") == "F X(F) G(X F)"
}

test "a fact wins, even if only a dropped derivation used it" {
  expect arranged("E!; F!; F' < E; L < F'; L' < F; G < L L'") == "F L(F) G(L L)"
}

test "what one case concluded isn't used in another" {
  expect arranged("A?; B?; X < A; X' < B; G < A:X B:X'") == "[ A X(A) :X] [ B X'(B) :X'] G(:X :X')"
}

test "a conclusion is derived again once the block that had it has closed" {
  expect arranged("A?; G' < A; G < A:G'") == "[ A G'(A) :G'] G(:G')"
}

test "two blocks that suppose and show the same things are one" {
  expect arranged("A?; A'?; X < A; X' < A'; K < A:X; L < A':X'; G < K L")
    == "[ A X(A) :X] K(:X) L(:X) G(K L)"
}

test "two blocks are one whatever order they suppose things in" {
  expect arranged("A?; B?; A'?; B'?; X < A B; X' < A' B'; G < A,B:X B',A':X'")
    == "[ A B X(A B) :X] G(:X :X)"
}

test "an assumption is kept, even if it's already known" {
  expect arranged("F!; F'?; X < F'; G < F F':X") == "F [ F' X(F') :X] G(F :X)"
}

test "a step that a merge frees from its assumption leaves the block, and is shared in turn" {
  expect arranged("F!; A?; K < F; K' < A; L' < K'; L < K; X < A L'; Y < A:X; G < K Y L")
    == "F K(F) L'(K) [ A X(A L') :X] Y(:X) G(K Y L')"
}

test "a routine chain is folded, and its facts are cited in its place" {
  sketch = "D!; E!; F!; X ~ D; Y ~ X E; G < Y F"
  expect arranged(sketch) == "D E F G(D E F)"
  expect arranged(sketch, Options { should_fold: false }) == "D X(D) E Y(X E) F G(Y F)"
}

test "a routine step that two lines need is shown, but not one that two folded steps need" {
  expect arranged("F!; L ~ F; X < L; Y < L; G < X Y") == "F L(F) X(L) Y(L) G(X Y)"
  expect arranged("F!; L ~ F; X ~ L; Y ~ L; G < X Y") == "F G(F)"
}

test "the goal, a block's conclusion and a step with no premises are never folded" {
  expect arranged("A?; Z ~; X ~ A Z; Y ~ X; G ~ A:Y") == "Z() [ A Y(A Z) :Y] G(:Y)"
}

test "a block that a folded step cited is cited by its host" {
  expect arranged("A?; X < A; L ~ A:X; G < L") == "[ A X(A) :X] G(:X)"
}

test "a folded step's fact moves down to its host, but stays outside blocks" {
  expect arranged("E!; F!; X ~ E; L < F; G < X L") == "F L(F) E G(E L)"
  expect arranged("F!; A?; L ~ F; X < A L; G < A:X") == "F [ A X(F A) :X] G(:X)"
}

test "a folded step keeps its fact, even in a block that supposes the same thing" {
  expect arranged("F!; A?; A' ~ F; X < A' A; G < A:X") == "F [ A X(F A) :X] G(:X)"
}

// X0 is known from the start. This has 5 steps and blocks for each of `count`, and 5 more.
fn from_a_fact(count: Int, is_backward: Bool) -> Text {
  "X0!; O?; {cascade_steps(count, is_backward)}; G < X0 O:L"
}

test "a cascade of merges needs no more room than its own size" {
  sketch = from_a_fact(100, false)
  expect arranged(sketch, Options { max_size: 505 }) == arranged(sketch)
  expect arranged(sketch, Options { max_size: 504 }) fails :too_large(504)
}

test "a cascade that takes a round for each block is refused, unless the limit has room for that" {
  sketch = from_a_fact(100, true)
  unlimited = arranged(sketch)
  expect not unlimited.contains("'")
  expect arranged(sketch, Options { max_size: 505 }) fails :too_large(505)
  expect arranged(sketch, Options { max_size: 7_000 }) == unlimited
  expect arranged(from_a_fact(15, true), Options { max_size: 80 }) succeeds
}

test "too many steps are refused before their assumptions are worked out" {
  expect arranged("A?; G < A", Options { max_size: 1 }) fails :too_large(1)
  expect arranged("A?; G < A", Options { max_size: 2 }) fails :open_assumption("A")
  expect arranged("E!; F!; G < F", Options { max_size: 2 }) == "F G(F)"
}

test "a premise that's named many times is laid out once in each block" {
  expect arranged("F!; A?; B?; X < A F A F A; G < A:X A,B:X A:X")
    == "F [ A X(A F) :X] [ A B X(A F) :X] G(:X :X)"
}

test "many premises are only refused if they're repeated in many blocks" {
  names = List.filled_by(100, i => "F{i}")
  facts = "{names.join("!; ")}!"
  lemmas = List.filled_by(100, i => "L{i}")
  dense = lemmas.map(lemma => "{lemma} < {names.join(" ")}").join("; ")
  expect arranged("{facts}; {dense}; G < {lemmas.join(" ")}", Options { max_size: 201 }) succeeds

  cases = List.filled_by(1_000, i => "B{i}")
  blocks = cases.map(name => "A,{name}:X").join(" ")
  repeated = "{facts}; A?; {cases.join("?; ")}?; X < A {names.join(" ")}; G < {blocks}"
  expect arranged(repeated, Options { max_size: 4_101 }) fails :too_large(4_101)
  expect arranged(repeated, Options { max_size: 5_000 }) succeeds
}

test "blocks that make an assumption again don't make a short argument too large" {
  steps = List.filled_by(40, i => "N{i + 1} < N{i} A{i % 2}:N{i}").join("; ")
  sketch = "A0?; A1?; N0 < A0 A1; {steps}; G < A0,A1:N40"
  expect arranged(sketch, Options { max_size: 1_000 }) succeeds
}

// Each step is supplied twice, and each level has a block for both copies of the level inside.
fn supplied_twice(depth: Int) -> Text {
  assumed = List.filled_by(depth, i => "A{i}").join(" ")
  levels = List.filled_by(depth, i => {
    blocks = "A{i}:N{i} A{i}:N{i}'"
    "A{i}?; N{i + 1} < {blocks}; N{i + 1}' < {blocks}"
  })

  "N0 < {assumed}; N0' < {assumed}; {levels.join("; ")}; G < N{depth}"
}

test "steps that are supplied twice don't make a short argument too large" {
  expect arranged(supplied_twice(40), Options { max_size: 1_000 }) succeeds
}

fn in_place(sketch: Str) -> Text { arranged(sketch, Options { facts_in_place: true }) }

test "facts in place come in the order of the premises, those of the earliest folded step first" {
  expect in_place("C!; D!; E!; F!; A?; R ~ F A E; X < D R C; G < A:X")
    == "[ A F E D C X(F A E D C) :X] G(:X)"
  expect in_place("G!") == "G"
}

test "a fact in place is cited from inner blocks, and given again after its own has closed" {
  expect in_place("F!; A?; B?; X < A F; Y < X B F; Z < B:Y; G < A:Z")
    == "[ A F X(A F) [ B Y(X B F) :Y] Z(:Y) :Z] G(:Z)"
  expect in_place("F!; A?; B?; Y < A B F; Z < F B:Y; G < A:Z")
    == "[ A [ B F Y(A B F) :Y] F Z(F :Y) :Z] G(:Z)"
}

test "a fact in place goes before the outermost block that assumes it, and stays in force there" {
  expect in_place("F!; A?; F'?; F''?; X < A F' F'' F; Y < F'':X; Z < F F':Y; G < F A:Z")
    == "[ A F [ F' [ F'' X(A F' F'' F) :X] Y(:X) :Y] Z(F :Y) :Z] F G(F :Z)"
  expect in_place("E!; F!; E'?; F'?; X < E' F E; G < E',F':X") == "F E [ E' F' X(E' F E) :X] G(:X)"
}

test "an assumption only keeps a fact out of its block until that block closes" {
  expect in_place("F!; F'?; A?; X < F'; Y < A F; G < F':X A:Y")
    == "[ F' X(F') :X] [ A F Y(A F) :Y] G(:X :Y)"
  expect in_place("F!; F'?; F''?; X < F' F''; Y < F F'':X; G < F':Y")
    == "F [ F' [ F'' X(F' F'') :X] Y(F :X) :Y] G(:Y)"
}

fn limited(sketch: Str, max_citations: Size) -> Text { arranged(sketch, Options { max_citations }) }

test "of two branches with as many citations, the earlier one is shown" {
  expect limited("C!; D!; E!; F!; X ~ C D; Y ~ E F; G < X Y", 3) == "C D X(C D) E F G(E F X)"
}

test "a block is one citation, and so is a line that several folded steps need" {
  sketch = "D!; E!; F!; A?; X < A D E; R ~ F A:X; S ~ R F; G < S E"
  expect limited(sketch, 2) == "F D E [ A X(A D E) :X] S(F :X F) G(S E)"
}

test "a step with too many premises keeps the limit if they fit once they're all folded" {
  expect limited("E!; F!; X ~ F; Y ~ F; Z ~ F; L ~ X Y Z; G < L E", 1) == "F L(F F F) E G(L E)"
}

test "a shared step is folded once just one line needs it, if it fits" {
  sketch = "D!; E!; F!; S ~ D; X ~ S; Y ~ S E; L ~ X Y; G < L F"
  expect limited(sketch, 2) == "D E L(D E) F G(L F)"
}

test "a step that didn't fit is folded after all, if a later fold makes room" {
  sketch = "D!; E!; F!; Q ~ D E; S ~ D; R ~ Q S; L ~ R S; G < L F"
  expect limited(sketch, 2) == "D E L(D E D) F G(L F)"
}
