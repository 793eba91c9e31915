// Examples of the option `lemmas`. Those where a lemma has to wait are in waiting.tests, and those
// that run out of work are in max_size.tests.

import argument { Options, explain }
import /src/sketching { derivation_of }
import ./explaining { listed, naming, unworded }

const facts = "F1!; F2!; F3!"
const two_cases = "F1!; A?; B?; L < F1; X < A F1; Y < B L; G < A:X B:Y"

// What an id names.

test "the first id that names a fact, an assumption or nothing is refused" {
  expect unworded(two_cases, naming("L Q F1")) fails :not_a_conclusion("Q")
  expect unworded(two_cases, naming("F1")) fails :not_a_conclusion("F1")
  expect unworded(two_cases, naming("A")) fails :not_a_conclusion("A")
  expect unworded("G!", naming("G")) fails :not_a_conclusion("G")
  expect unworded("E!; F!; G < F", naming("E")) fails :not_a_conclusion("E")
}

test "every other problem comes ahead of a bad lemma" {
  expect explain(derivation_of(two_cases), "H", Options { lemmas: ["Q"] }) fails :unknown_goal("H")
  expect unworded("G < F", naming("Q")) fails :unknown_step(_)
  expect unworded("G < G", naming("Q")) fails :circular(_)
  expect unworded("A?; G < A", naming("Q")) fails :open_assumption("A")
  tight = Options { max_size: 7 }
  expect unworded("A?; X < A; Y < X; G < A:X A:Y", naming("Q", tight)) fails :too_large(7)
}

test "an id stands for the step that it was merged into" {
  expect listed("E!; F!; L ~ E; L' ~ F; G < L L'", "L'") == "E L(E) G(L)"
}

test "naming a second derivation moves the one that's shown, so the facts stay the same" {
  expect listed("D!; E!; F!; X < D; L < E; L' < F; L'' < F; G < X L L'", each("L'", "L''"))
    == "E L(E) D X(D) G(X L)"
  expect listed("E!; F!; L < E; P < F; L' < P; G < L L'", "P") == "E L(E) G(L)"
}

test "naming a dead end moves the step that has its statement, even if the dead end is broken" {
  sketch = "F!; A?; W < F; X < A; K < A:X; X' < nowhere; G < W K"
  expect listed(sketch, "") == "F W(F) [A X(A)] K(A:X) G(W K)"
  expect listed(sketch, "X'") == "[A X(A)] F W(F) K(A:X) G(W K)"
}

test "a lemma that the goal doesn't use, or that a fact gives, has no effect" {
  sketch = "E!; F!; X < E; F' < E; U < F; V < V nowhere; G < X F' F"
  expect unworded(sketch, naming(each("U", "V", "F'"))) == unworded(sketch)
}

// The order of lemmas that are outside every block.

test "the argument opens with the lemmas, each where it's first listed" {
  sketch = "{facts}; X < F1; Y < F2; Z < F3; G < X Y Z"
  expect unworded(sketch, naming(each("Z Y", "Z Y Z"))).outline() == """
       F3  [given]
    1. Z  [from the line above]
       F2  [given]
    2. Y  [from the line above]
       F1  [given]
       X  [from the line above]
       G  [from 1, 2 and the line above]
    """

  expect unworded(sketch, naming(each("X", "G", "G Z"))) == unworded(sketch)
}

test "a lemma that an earlier one needs comes where that one needs it" {
  expect unworded("{facts}; X < F1; Y < F2; Z < Y F3; G < X Z", naming("Z Y")).prose() == """
    Since F2, it follows that Y. And since F3, it follows that Z (1).

    Since F1, it follows that X. From this and (1), it follows that G.
    """

  expect listed("E!; F!; X < E; Y < F; L < X Y; G < Y L", "L Y") == "E X(E) F Y(F) L(X Y) G(Y L)"
}

test "what a lemma needs comes in the order that it would if the lemma were the goal" {
  expect unworded("{facts}; X < F1; Y < F2; W < X; L < Y X; G < W L", naming("L")).outline() == """
       F2  [given]
    1. Y  [from the line above]
       F1  [given]
    2. X  [from the line above]
    3. L  [from 1 and 2]
       W  [from 2]
       G  [from 3 and the line above]
    """
}

test "a lemma brings the block that it's from" {
  expect unworded("{facts}; A?; X < F1; Y < A F2; L < A:Y; G < X L", naming("L")).outline() == """
    1. F2  [given]
    2. | A  [assumed]
    3. | Y  [from 1 and 2]
    4. L  [from 2-3]
       F1  [given]
       X  [from the line above]
       G  [from 4 and the line above]
    """
}

// Folding and the other options.

test "a named routine step has a line, and others are folded into it" {
  expect listed("F!; R ~ F; S ~ R; T ~ S; G < T", "S") == "F S(F) G(S)"
  expect listed("F!; R ~ F; S ~ R; G < S R", "S") == "F R(F) S(R) G(S R)"
}

test "a routine lemma comes first, with the step that's folded into it" {
  sketch = "{facts}; R1 ~ F1; R2 ~ R1 F2; X < F3; G < X R2"
  expect unworded(sketch).lines.last()?.folded == ["R1", "R2"]
  expect unworded(sketch, naming("R2")).outline() == """
       F1  [given]
       F2  [given]
    1. R2  [from the 2 lines above, after 1 routine step]
       F3  [given]
       X  [from the line above]
       G  [from 1 and the line above]
    """
}

test "max_citations counts a lemma as one citation, and limits what's folded into it" {
  sketch = "C!; D!; E!; F!; R ~ C D; S ~ R E; T ~ S F; G < T"
  expect listed(sketch, "S", Options { max_citations: 2 }) == "C D R(C D) E S(R E) F G(S F)"
  expect listed(sketch, "R", Options { max_citations: 3 }) == "C D R(C D) E F G(R E F)"
}

test "facts are put in place on the new order" {
  in_place = Options { facts_in_place: true }
  expect unworded(two_cases, in_place).lines.count(line => line.statement == "F1") == 2
  expect unworded(two_cases, naming("L", in_place)).outline() == """
    1. F1  [given]
    2. L  [from 1]
    3. | A  [assumed]
    4. | X  [from 1 and 3]

    5. | B  [assumed]
    6. | Y  [from 2 and 5]
       G  [from 3-4 and 5-6]
    """
}

test "reminders and max_citations go by the new order" {
  expect unworded("E!; F!; X < E; L < F; G < X L", naming("L", Options { remind_beyond: 2 }))
    .prose()
    .ends_with("From this and (1: L), it follows that G.")

  sketch = "C!; D!; E!; F!; X ~ C D; Y ~ E F; L < X Y; K < F; G < K L"
  expect listed(sketch, "L", Options { max_citations: 3 }) == "C D X(C D) E F L(E F X) K(F) G(K L)"
}

// Lemmas that are inside blocks.

test "a lemma that depends on an assumption opens its block, which comes forward whole" {
  sketch = "E!; F!; A?; W < E; X < A F; L ~ A; Y < X L; G < W A:Y"
  expect listed(sketch, "L") == "F [A L(A) X(A F) Y(X L)] E W(E) G(W A:Y)"
  expect listed(sketch, "W L") == "E W(E) F [A L(A) X(A F) Y(X L)] G(W A:Y)"
}

test "each block around a lemma comes forward" {
  expect listed("F!; A?; B?; W < F; X < A; L < A B; Y < X B:L; G < W A:Y", "L")
    == "[A [B L(A B)] X(A) Y(X B:L)] F W(F) G(W A:Y)"
}

test "lemmas in one block come in the order listed, and ahead of any that's listed between them" {
  expect listed("F!; A?; W < F; X < A; K < A; L < A; Y < X K L; G < W A:Y", "L W K")
    == "[A L(A) K(A) X(A) Y(X K L)] F W(F) G(W A:Y)"
}

test "a lemma keeps its place in a block that an earlier lemma needs" {
  sketch = "A?; X < A; L < A; Y < X L; K < A:Y; G < K"
  expect listed(sketch, each("K L", "G L")) == "[A X(A) L(A) Y(X L)] K(A:Y) G(K)"
  expect listed(sketch, "L K") == "[A L(A) X(A) Y(X L)] K(A:Y) G(K)"
}

test "a lemma has a line in each block that derives it, and only brings one forward" {
  sketch = "F!; A?; W < F; L ~ A; X < L; P < A; Y < P L; J < A:X; K < A:Y; G < W J K"
  expect listed(sketch, "L") == "[A L(A) X(L)] F W(F) J(A:X) [A L(A) P(A) Y(P L)] K(A:Y) G(W J K)"
  expect listed(sketch, "K L") == "[A P(A) L(A) Y(P L)] K(A:Y) F W(F) [A L(A) X(L)] J(A:X) G(W J K)"
}

test "of two cases that conclude the same thing, the one that's named comes forward" {
  expect listed("A?; B?; X < A; X' < B; G < A:X B:X'", "X'") == "[B X'(B)] [A X(A)] G(A:X B:X')"
}

test "a block needs first what its lemma does, then the later lemmas as listed, and then the rest" {
  sketch = "E!; F!; A?; P < E; Q < F; Y < L P Q; G < A:Y"
  lemmas = each("L Q P", "L Q")
  expect listed("{sketch}; L < A", lemmas) == "F Q(F) E P(E) [A L(A) Y(L P Q)] G(A:Y)"
  expect listed("{sketch}; D!; W < D; L < A W", lemmas)
    == "D W(D) F Q(F) E P(E) [A L(A W) Y(L P Q)] G(A:Y)"
}

test "that order holds within a block, and for a later lemma that has a block of its own" {
  expect listed("O?; A?; P < O; Q < O; L < A; Y < L P Q; Z < A:Y; G < O:Z", "L Q")
    == "[O Q(O) P(O) [A L(A) Y(L P Q)] Z(A:Y)] G(O:Z)"
  expect listed("F!; A?; B?; W < F; P <; Q < B; X < Q W P; L < A; Y < L W B:X; G < A:Y", "L Q P")
    == "P() F W(F) [B Q(B) X(Q W P)] [A L(A) Y(L W B:X)] G(A:Y)"
}

test "a lemma that a block needs doesn't wait for what another lemma in the block needs" {
  expect listed("E!; F!; A?; W < E; Q < F; L < A; K < A W; Y < L K Q; G < A:Y", "L K Q")
    == "F Q(F) E W(E) [A L(A) K(A W) Y(L K Q)] G(A:Y)"
}

test "a block that two steps share keeps one order of assumptions, whichever is named" {
  sketch = "A?; B?; X < A B; K < A,B:X; L < B,A:X; G < K L"
  expect listed(sketch, each("K", "L")).cut(']').0 == listed(sketch, "").cut(']').0
}

// Moves that bring out a repeat.

test "a block cites a lemma that has moved above it, if its own derivation won't be missed" {
  sketch = "F!; A?; L' < A F; Y < L' A; K < A:Y; L < F; M < L; G < K M"
  expect listed(sketch, "L") == "F L(F) [A Y(L A)] K(A:Y) M(L) G(K M)"
  expect listed(sketch, "M") == "F L(F) M(L) [A Y(L A)] K(A:Y) G(K M)"
}

test "a step that a lemma frees from its assumption leaves the block" {
  expect listed("F!; A?; L' < A; X < L'; Y < X A; K < A:Y; L < F; G < K L", "L")
    == "F L(F) X(L) [A Y(X A)] K(A:Y) G(K L)"
}

test "a block that has come forward isn't gone through again inside another" {
  expect listed("A?; B?; X' < A B; Y < A B:X'; K < A:Y; X < B; L < B:X; G < K L", "L")
    == "[B X(B)] L(B:X) [A Y(A B:X)] K(A:Y) G(K L)"
}

test "a routine step that stands in for a lemma in one block isn't folded" {
  cases = "J < A,C:Y; L' < P; U < B:L'; P' ~ A; L < P'; Z < U L; K < A:Z"
  sketch = "A?; B?; C?; P < A B; Y < B:P; {cases}; G < J K"
  expect listed(sketch, "L P").starts_with("[A P'(A) L(P') ")
}

test "a later lemma keeps its own derivation if an earlier one frees another" {
  sketch = "F!; A?; L' < A; X' < L'; K < A:X'; L < F; X < F; G < K L X"
  expect listed(sketch, "L") == "F L(F) X'(L) [A, X' recalled] K(A:X') G(K L X')"
  expect listed(sketch, "L X") == "F L(F) X(F) [A, X recalled] K(A:X') G(K L X)"
}

test "a step that a lemma's block stops needing doesn't stay above it" {
  blocks = "W <; A?; X' < A W; J < A:X'; X <; B?; L < B; Y < L X J"
  expect listed("{blocks}; G < W J B:Y", "L")
    == "X() [A, X recalled] J(A:X') [B L(B) Y(L X J)] W() G(W J B:Y)"
}
