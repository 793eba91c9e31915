// Examples of the option `lemmas`, in the notation of sketching.tests.

import argument { Options, explain }
import /src/sketching { derivation_of }
import /src/tangles { cascade, waiting_chain }
import ./explaining { listed, naming, unworded }

const two_cases = "F1!; A?; B?; L < F1; X < A F1; Y < B L; G < A:X B:Y"

test "the first id that names a fact, an assumption or nothing is refused" {
  expect unworded(two_cases, naming("L Q F1")) fails :not_a_conclusion("Q")
  expect unworded(two_cases, naming("F1")) fails :not_a_conclusion("F1")
  expect unworded(two_cases, naming("A")) fails :not_a_conclusion("A")
  expect unworded("G!", naming("G")) fails :not_a_conclusion("G")
  expect unworded("E!; F!; G < F", naming("E")) fails :not_a_conclusion("E")
}

test "every other problem comes ahead of a bad lemma" {
  expect explain(derivation_of(two_cases), "H", Options { lemmas: ["Q"] }) fails :unknown_goal("H")
  expect unworded("G < F", naming("Q")) fails :unknown_step(_)
  expect unworded("G < G", naming("Q")) fails :circular(_)
  expect unworded("A?; G < A", naming("Q")) fails :open_assumption("A")
  expect unworded("A?; X < A; Y < X; G < A:X A:Y", naming("Q", Options {
    max_size: 7,
  })) fails :too_large(7)
}

test "a named routine step has a line, and others are folded into it" {
  expect listed("F!; R ~ F; S ~ R; T ~ S; G < T", "S") == "F S(F) G(S)"
  expect listed("F!; R ~ F; S ~ R; G < S R", "S") == "F R(F) S(R) G(S R)"
}

test "max_citations counts a lemma as one citation, and limits what's folded into it" {
  sketch = "C!; D!; E!; F!; R ~ C D; S ~ R E; T ~ S F; G < T"
  expect listed(sketch, "S", Options { max_citations: 2 }) == "C D R(C D) E S(R E) F G(S F)"
  expect listed(sketch, "R", Options { max_citations: 3 }) == "C D R(C D) E F G(R E F)"
}

test "an id stands for the step that it was merged into" {
  expect listed("E!; F!; L ~ E; L' ~ F; G < L L'", "L'") == "E L(E) G(L)"
}

test "a lemma that the goal doesn't use, or that a fact gives, has no effect" {
  sketch = "E!; F!; X < E; F' < E; U < F; V < V nowhere; G < X F' F"
  expect unworded(sketch, naming(each("U", "V", "F'"))) == unworded(sketch)
}

const facts = "F1!; F2!; F3!"

test "the argument opens with the lemmas, each where it's first listed" {
  sketch = "{facts}; X < F1; Y < F2; Z < F3; G < X Y Z"
  expect unworded(sketch, naming(each("Z Y", "Z Y Z"))).outline() == """
       F3  [given]
    1. Z  [from the line above]
       F2  [given]
    2. Y  [from the line above]
       F1  [given]
       X  [from the line above]
       G  [from 1, 2 and the line above]
    """

  expect unworded(sketch, naming(each("X", "G", "G Z"))) == unworded(sketch)
}

test "a lemma that an earlier one needs comes where that one needs it" {
  expect unworded("{facts}; X < F1; Y < F2; Z < Y F3; G < X Z", naming("Z Y")).prose() == """
    Since F2, it follows that Y. And since F3, it follows that Z (1).

    Since F1, it follows that X. From this and (1), it follows that G.
    """

  expect listed("E!; F!; X < E; Y < F; L < X Y; G < Y L", "L Y") == "E X(E) F Y(F) L(X Y) G(Y L)"
}

test "what a lemma needs comes in the order that it would if the lemma were the goal" {
  expect unworded("{facts}; X < F1; Y < F2; W < X; L < Y X; G < W L", naming("L")).outline() == """
       F2  [given]
    1. Y  [from the line above]
       F1  [given]
    2. X  [from the line above]
    3. L  [from 1 and 2]
       W  [from 2]
       G  [from 3 and the line above]
    """
}

test "a routine lemma comes first, with the step that's folded into it" {
  sketch = "{facts}; R1 ~ F1; R2 ~ R1 F2; X < F3; G < X R2"
  expect unworded(sketch).lines.last()?.folded == ["R1", "R2"]
  expect unworded(sketch, naming("R2")).outline() == """
       F1  [given]
       F2  [given]
    1. R2  [from the 2 lines above, after 1 routine step]
       F3  [given]
       X  [from the line above]
       G  [from 1 and the line above]
    """
}

test "a lemma brings the block that it's from" {
  expect unworded("{facts}; A?; X < F1; Y < A F2; L < A:Y; G < X L", naming("L")).outline() == """
    1. F2  [given]
    2. | A  [assumed]
    3. | Y  [from 1 and 2]
    4. L  [from 2-3]
       F1  [given]
       X  [from the line above]
       G  [from 4 and the line above]
    """
}

test "facts are put in place on the new order" {
  in_place = Options { facts_in_place: true }
  expect unworded(two_cases, in_place).lines.count(line => line.statement == "F1") == 2
  expect unworded(two_cases, naming("L", in_place)).outline() == """
    1. F1  [given]
    2. L  [from 1]
    3. | A  [assumed]
    4. | X  [from 1 and 3]

    5. | B  [assumed]
    6. | Y  [from 2 and 5]
       G  [from 3-4 and 5-6]
    """
}

test "reminders and max_citations go by the new order" {
  expect unworded("E!; F!; X < E; L < F; G < X L", naming("L", Options { remind_beyond: 2 }))
    .prose()
    .ends_with("From this and (1: L), it follows that G.")

  sketch = "C!; D!; E!; F!; X ~ C D; Y ~ E F; L < X Y; K < F; G < K L"
  expect listed(sketch, "L", Options { max_citations: 3 }) == "C D X(C D) E F L(E F X) K(F) G(K L)"
}

test "naming a second derivation moves the one that's shown, so the facts stay the same" {
  expect listed("D!; E!; F!; X < D; L < E; L' < F; L'' < F; G < X L L'", each("L'", "L''"))
    == "E L(E) D X(D) G(X L)"
  expect listed("E!; F!; L < E; P < F; L' < P; G < L L'", "P") == "E L(E) G(L)"
}

test "a lemma waits for a block that derives it from a fact that would otherwise be lost" {
  sketch = "E!; F!; A?; X < F; L' < A E; Y < L' A; K < A:Y; L < F; M < L; G < X K M"
  expect listed(sketch, "L") == "E [A L'(A E) Y(L' A)] F L(F) X(F) K(A:Y) M(L) G(X K M)"
  expect listed(sketch, "M") == "E [A L'(A E) Y(L' A)] F L(F) M(L) X(F) K(A:Y) G(X K M)"
}

test "a lemma that depends on an assumption opens its block, which comes forward whole" {
  sketch = "E!; F!; A?; W < E; X < A F; L ~ A; Y < X L; G < W A:Y"
  expect listed(sketch, "L") == "F [A L(A) X(A F) Y(X L)] E W(E) G(W A:Y)"
  expect listed(sketch, "W L") == "E W(E) F [A L(A) X(A F) Y(X L)] G(W A:Y)"
}

test "each block around a lemma comes forward" {
  expect listed("F!; A?; B?; W < F; X < A; L < A B; Y < X B:L; G < W A:Y", "L")
    == "[A [B L(A B)] X(A) Y(X B:L)] F W(F) G(W A:Y)"
}

test "lemmas in one block come in the order listed, and ahead of any that's listed between them" {
  expect listed("F!; A?; W < F; X < A; K < A; L < A; Y < X K L; G < W A:Y", "L W K")
    == "[A L(A) K(A) X(A) Y(X K L)] F W(F) G(W A:Y)"
}

test "a lemma keeps its place in a block that an earlier lemma needs" {
  sketch = "A?; X < A; L < A; Y < X L; K < A:Y; G < K"
  expect listed(sketch, each("K L", "G L")) == "[A X(A) L(A) Y(X L)] K(A:Y) G(K)"
  expect listed(sketch, "L K") == "[A L(A) X(A) Y(X L)] K(A:Y) G(K)"
}

test "a lemma has a line in each block that derives it, and only brings one forward" {
  sketch = "F!; A?; W < F; L ~ A; X < L; P < A; Y < P L; J < A:X; K < A:Y; G < W J K"
  expect listed(sketch, "L") == "[A L(A) X(L)] F W(F) J(A:X) [A L(A) P(A) Y(P L)] K(A:Y) G(W J K)"
  expect listed(sketch, "K L") == "[A P(A) L(A) Y(P L)] K(A:Y) F W(F) [A L(A) X(L)] J(A:X) G(W J K)"
}

test "of two cases that conclude the same thing, the one that's named comes forward" {
  expect listed("A?; B?; X < A; X' < B; G < A:X B:X'", "X'") == "[B X'(B)] [A X(A)] G(A:X B:X')"
}

test "a block cites a lemma that has moved above it, if its own derivation won't be missed" {
  sketch = "F!; A?; L' < A F; Y < L' A; K < A:Y; L < F; M < L; G < K M"
  expect listed(sketch, "L") == "F L(F) [A Y(L A)] K(A:Y) M(L) G(K M)"
  expect listed(sketch, "M") == "F L(F) M(L) [A Y(L A)] K(A:Y) G(K M)"
}

test "a step that a lemma frees from its assumption leaves the block" {
  expect listed("F!; A?; L' < A; X < L'; Y < X A; K < A:Y; L < F; G < K L", "L")
    == "F L(F) X(L) [A Y(X A)] K(A:Y) G(K L)"
}

test "a block that has come forward isn't gone through again inside another" {
  expect listed("A?; B?; X' < A B; Y < A B:X'; K < A:Y; X < B; L < B:X; G < K L", "L")
    == "[B X(B)] L(B:X) [A Y(A B:X)] K(A:Y) G(K L)"
}

test "a lemma waits for a block if another lemma would otherwise be lost" {
  expect listed("F!; A?; P < F; L' < A P; K < A:L'; L < F; G < K L", "L P")
    == "F P(F) [A L'(A P)] L(F) K(A:L') G(K L)"
}

test "a lemma that has to wait doesn't make another wait" {
  sketch = "E!; F!; A?; B?; L' < A E; M' < B; K < A:L' B:M'; L < F; M < F; G < K L M"
  expect listed(sketch, "M L") == "F M(F) E [A L'(A E)] L(F) [B, M recalled] K(A:L' B:M') G(K L M)"
  expect listed(sketch, "L M") == "E [A L'(A E)] F L(F) M(F) [B, M recalled] K(A:L' B:M') G(K L M)"
}

test "a lemma waits if a step that it frees would replace the only use of a fact" {
  expect listed("E!; F!; A?; L' < A; X' < L'; K < A:X'; L < F; X < E; G < K L X", "L")
    == "[A L'(A) X'(L')] F L(F) K(A:X') E X(E) G(K L X)"
}

test "max_size doesn't cancel a lemma's move" {
  whole = unworded(cascade(100), naming("X0"))
  expect listed(cascade(100), "X0").starts_with("X0() X1(X0) ") and whole.lines.size == 305
  expect unworded(cascade(100), naming("X0", Options { max_size: 7_000 })) == whole

  limited = unworded(
    cascade(100),
    naming("X0", Options { max_size: each(506, 2_000) }),
  ) catch :too_large(_) {
    return
  }

  expect limited == whole
}

test "the call is refused if max_size leaves too little work to place the lemmas" {
  tight = Options { max_size: 606 }
  expect unworded(waiting_chain(100), tight) succeeds
  expect unworded(waiting_chain(100), naming("X0", tight)) fails :too_large(606)
  expect unworded(waiting_chain(100), naming("X0 F0", tight)) fails :not_a_conclusion("F0")
}

test "lemmas that bring out no repeat aren't refused, however much work they take" {
  steps = List.filled_by(200, i => "A{i}?; L{i} < A{i}; Y{i} < L{i} S{i}; S{i + 1} < A{i}:Y{i}")
  sketch = "B?; S0' < B; S0 < B:S0'; {steps.join("; ")}; G < S200"
  lemmas = List.filled_by(200, i => "L{i}").reversed().join(" ")
  expect unworded(sketch, naming(lemmas, Options { max_size: 1_005 }))
    == unworded(sketch, naming(lemmas))
}

test "a bad lemma is reported ahead of having too little work to place the others" {
  expect unworded(cascade(100), Options { max_size: 506 }) succeeds
  expect unworded(cascade(100), Options { max_size: 505 }) fails :too_large(505)
  expect unworded(cascade(100), naming("X0 O", Options { max_size: 506 })) fails :not_a_conclusion(
    "O"
  )
}

test "a lemma that holds outright isn't given up for the same words under an assumption" {
  sketch = "E!; F!; A?; B?; P' < B E; J < B:P'; P < F; L' < A P; K < A:L'; L < F; G < J K L"
  expect listed(sketch, "P L") == "E [B P'(B E)] F P(F) [A L'(A P)] L(F) J(B:P') K(A:L') G(J K L)"
}

test "a lemma under one assumption isn't given up for the same words under another" {
  sketch = "F!; A?; B?; P < A; L' < P; K < A:L'; P' < B; J < B:P'; L < F; G < K J L"
  expect listed(sketch, "L P") == "[A P(A) L'(P)] F L(F) K(A:L') [B P'(B)] J(B:P') G(K J L)"
}

test "a lemma that's derived both in a block and outright is still derived outright" {
  sketch = "A?; X < A; Y < X; P < X; Q < A:P; Y' < P; Z < Y'; X' < Q; J < A:Y; K < A:Z; G < J X' K"
  expect unworded(sketch, naming(each("", "P"))).lines
    .any(line => line.step == "P" and line.depth == 0)
}

test "a routine step that stands in for a lemma in one block isn't folded" {
  cases = "J < A,C:Y; L' < P; U < B:L'; P' ~ A; L < P'; Z < U L; K < A:Z"
  sketch = "A?; B?; C?; P < A B; Y < B:P; {cases}; G < J K"
  expect listed(sketch, "L P").starts_with("[A P'(A) L(P') ")
}

test "a block needs first what its lemma does, then the later lemmas as listed, and then the rest" {
  sketch = "E!; F!; A?; P < E; Q < F; Y < L P Q; G < A:Y"
  lemmas = each("L Q P", "L Q")
  expect listed("{sketch}; L < A", lemmas) == "F Q(F) E P(E) [A L(A) Y(L P Q)] G(A:Y)"
  expect listed("{sketch}; D!; W < D; L < A W", lemmas)
    == "D W(D) F Q(F) E P(E) [A L(A W) Y(L P Q)] G(A:Y)"
}

test "that order holds within a block, and for a later lemma that has a block of its own" {
  expect listed("O?; A?; P < O; Q < O; L < A; Y < L P Q; Z < A:Y; G < O:Z", "L Q")
    == "[O Q(O) P(O) [A L(A) Y(L P Q)] Z(A:Y)] G(O:Z)"
  expect listed("F!; A?; B?; W < F; P <; Q < B; X < Q W P; L < A; Y < L W B:X; G < A:Y", "L Q P")
    == "P() F W(F) [B Q(B) X(Q W P)] [A L(A) Y(L W B:X)] G(A:Y)"
}

test "a lemma that a block needs doesn't wait for what another lemma in the block needs" {
  expect listed("E!; F!; A?; W < E; Q < F; L < A; K < A W; Y < L K Q; G < A:Y", "L K Q")
    == "F Q(F) E W(E) [A L(A) K(A W) Y(L K Q)] G(A:Y)"
}

test "if only one of two lemmas can pass a block, it's the one that's listed first" {
  sketch = "E!; F!; A?; M' < A E; L' < A E; Y < M' L'; K < A:Y; M < F; L < F; G < K M L"
  expect listed(sketch, "M L") == "F M(F) E [A L'(A E) Y(M L')] L(F) K(A:Y) G(K M L)"
  expect listed(sketch, "L M") == "F L(F) E [A M'(A E) Y(M' L)] M(F) K(A:Y) G(K M L)"
}

test "a lemma doesn't wait because a later one would free a step that loses a fact" {
  first = "D!; B?; M' < B D; N < B:M'; M < D"
  second = "E!; F!; A?; L' < A; X' < L'; K < A:X'; L < F; X < E"
  expect listed("{first}; {second}; G < N M K L X", "M L")
    == "D M(D) [A L'(A) X'(L')] F L(F) [B, M recalled] N(B:M') K(A:X') E X(E) G(N M K L X)"
}

test "if either of two blocks can keep a fact, it's the one that derives the later lemma" {
  blocks = "A?; B?; L' < A F; X < L' A; J < A:X; M' < B F; Y < M' B; K < B:Y"
  expect listed("D!; E!; F!; {blocks}; L < D; M < E; G < J K L M", "L M")
    == "D L(D) F [B M'(B F) Y(M' B)] E M(E) [A X(L A)] J(A:X) K(B:Y) G(J K L M)"
}

test "a lemma waits for just the first of two blocks that could keep a fact" {
  sketch = "E!; A?; B?; L' < A E; L'' < B E; K < A:L' B:L''; L <; G < K L"
  expect listed(sketch, "L") == "E [A L'(A E)] L() [B, L recalled] K(A:L' B:L'') G(K L)"
}

test "a later lemma doesn't spare an earlier one its wait" {
  sketch = "E!; F!; A?; L' < A; X' < L'; K < A:X'; L < F; X < E; G < K L X"
  expect listed(sketch, "L X") == "[A L'(A) X'(L')] F L(F) E X(E) K(A:X') G(K L X)"
  expect listed(sketch, "X L") == "E X(E) F L(F) [A, X recalled] K(A:X') G(K L X)"
}

test "a later lemma keeps its own derivation if an earlier one frees another" {
  sketch = "F!; A?; L' < A; X' < L'; K < A:X'; L < F; X < F; G < K L X"
  expect listed(sketch, "L") == "F L(F) X'(L) [A, X' recalled] K(A:X') G(K L X')"
  expect listed(sketch, "L X") == "F L(F) X(F) [A, X recalled] K(A:X') G(K L X)"
}

test "a lemma doesn't wait for the sake of one that a later merge brings back" {
  first = "A?; M' < A; P' < M'; J < A:P'"
  sketch = "{first}; B?; P < B; L' < P; K < B:L'; L <; M <; G < J K L M"
  expect listed(sketch, each("L M", "L M P"))
    == "L() M() P'(M) [A, P' recalled] J(A:P') [B, L recalled] K(B:L') G(J K L M)"
}

test "naming a step in a block that's waited for makes no lemma wait longer" {
  blocks = "A?; W' < A; M' < W'; Y < M'; J < A:Y; W < E; B?; L < B; Z < L W; K < B:Z"
  sketch = "E!; F!; {blocks}; M < F; G < J K M"
  expect listed(sketch, each("L M", "L M M'"))
    == "[A W'(A) M'(W') Y(M')] E W(E) [B L(B) Z(L W)] F M(F) J(A:Y) K(B:Z) G(J K M)"
}

test "a step that a lemma's block stops needing doesn't stay above it" {
  blocks = "W <; A?; X' < A W; J < A:X'; X <; B?; L < B; Y < L X J"
  expect listed("{blocks}; G < W J B:Y", "L")
    == "X() [A, X recalled] J(A:X') [B L(B) Y(L X J)] W() G(W J B:Y)"
}

const blocked = "E!; F!; A?; L' < A E; K < A:L'"

test "a waiting lemma's fact waits too, even if it's for a step that the lemma needs" {
  expect listed("{blocked}; W ~ F; L < W; G < K L", "L") == "E [A L'(A E)] F L(F) K(A:L') G(K L)"
  expect listed("{blocked}; W < F; L < W; G < K L", "L")
    == "E [A L'(A E)] F W(F) L(W) K(A:L') G(K L)"
  expect listed("{blocked}; L <; B?; Y < B L; M < F B:Y; G < K M", "M")
    == "E [A L'(A E)] L() F [B Y(B L)] M(F B:Y) K(A:L') G(K M)"
}

test "a waiting lemma's fact goes ahead if the block or another lemma needs it" {
  expect listed("D!; E!; F!; A?; L' < A E D; L < D F; K < A:L'; G < K L", "L")
    == "E D [A L'(A E D)] F L(D F) K(A:L') G(K L)"
  expect listed("{blocked}; W < F; L < W F; G < K L", "L W")
    == "F W(F) E [A L'(A E)] L(W F) K(A:L') G(K L)"
}

test "a lemma still waits if facts are given in place" {
  expect listed("{blocked}; L < F; G < K L", "L", Options { facts_in_place: true })
    == "[A E L'(A E)] F L(F) K(A:L') G(K L)"
}

test "naming a dead end moves the step that has its statement, even if the dead end is broken" {
  sketch = "F!; A?; W < F; X < A; K < A:X; X' < nowhere; G < W K"
  expect listed(sketch, "") == "F W(F) [A X(A)] K(A:X) G(W K)"
  expect listed(sketch, "X'") == "[A X(A)] F W(F) K(A:X) G(W K)"
}

test "a block that two steps share keeps one order of assumptions, whichever is named" {
  sketch = "A?; B?; X < A B; K < A,B:X; L < B,A:X; G < K L"
  expect listed(sketch, each("K", "L")).cut(']').0 == listed(sketch, "").cut(']').0
}
