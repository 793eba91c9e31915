// Tries the rules on losing lemmas and waiting for blocks, on examples and then on random
// derivations, using only what a caller can see.

import argument { Line, Options }
import ./explaining { listed, naming, unworded }
import ./samples { Sample, Shape, ids_of, sample_of }

const blocked = "E!; F!; A?; L' < A E; K < A:L'"

// Waiting so that no fact is lost.

test "a lemma waits for a block that derives it from a fact that would otherwise be lost" {
  sketch = "E!; F!; A?; X < F; L' < A E; Y < L' A; K < A:Y; L < F; M < L; G < X K M"
  expect listed(sketch, "L") == "E [A L'(A E) Y(L' A)] F L(F) X(F) K(A:Y) M(L) G(X K M)"
  expect listed(sketch, "M") == "E [A L'(A E) Y(L' A)] F L(F) M(L) X(F) K(A:Y) G(X K M)"
}

test "a lemma waits if a step that it frees would replace the only use of a fact" {
  expect listed("E!; F!; A?; L' < A; X' < L'; K < A:X'; L < F; X < E; G < K L X", "L")
    == "[A L'(A) X'(L')] F L(F) K(A:X') E X(E) G(K L X)"
}

test "a lemma waits for just the first of two blocks that could keep a fact" {
  sketch = "E!; A?; B?; L' < A E; L'' < B E; K < A:L' B:L''; L <; G < K L"
  expect listed(sketch, "L") == "E [A L'(A E)] L() [B, L recalled] K(A:L' B:L'') G(K L)"
}

test "a lemma still waits if facts are given in place" {
  expect listed("{blocked}; L < F; G < K L", "L", Options { facts_in_place: true })
    == "[A E L'(A E)] F L(F) K(A:L') G(K L)"
}

// Waiting so that no lemma is lost.

test "a lemma waits for a block if another lemma would otherwise be lost" {
  expect listed("F!; A?; P < F; L' < A P; K < A:L'; L < F; G < K L", "L P")
    == "F P(F) [A L'(A P)] L(F) K(A:L') G(K L)"
}

test "a lemma that holds outright isn't given up for the same words under an assumption" {
  sketch = "E!; F!; A?; B?; P' < B E; J < B:P'; P < F; L' < A P; K < A:L'; L < F; G < J K L"
  expect listed(sketch, "P L") == "E [B P'(B E)] F P(F) [A L'(A P)] L(F) J(B:P') K(A:L') G(J K L)"
}

test "a lemma under one assumption isn't given up for the same words under another" {
  sketch = "F!; A?; B?; P < A; L' < P; K < A:L'; P' < B; J < B:P'; L < F; G < K J L"
  expect listed(sketch, "L P") == "[A P(A) L'(P)] F L(F) K(A:L') [B P'(B)] J(B:P') G(K J L)"
}

test "a lemma that's derived both in a block and outright is still derived outright" {
  sketch = "A?; X < A; Y < X; P < X; Q < A:P; Y' < P; Z < Y'; X' < Q; J < A:Y; K < A:Z; G < J X' K"
  expect unworded(sketch, naming(each("", "P"))).lines
    .any(line => line.step == "P" and line.depth == 0)
}

test "a lemma doesn't wait for the sake of one that a later merge brings back" {
  first = "A?; M' < A; P' < M'; J < A:P'"
  sketch = "{first}; B?; P < B; L' < P; K < B:L'; L <; M <; G < J K L M"
  expect listed(sketch, each("L M", "L M P"))
    == "L() M() P'(M) [A, P' recalled] J(A:P') [B, L recalled] K(B:L') G(J K L M)"
}

// Which of several lemmas waits.

test "a lemma that has to wait doesn't make another wait" {
  sketch = "E!; F!; A?; B?; L' < A E; M' < B; K < A:L' B:M'; L < F; M < F; G < K L M"
  expect listed(sketch, "M L") == "F M(F) E [A L'(A E)] L(F) [B, M recalled] K(A:L' B:M') G(K L M)"
  expect listed(sketch, "L M") == "E [A L'(A E)] F L(F) M(F) [B, M recalled] K(A:L' B:M') G(K L M)"
}

test "if only one of two lemmas can pass a block, it's the one that's listed first" {
  sketch = "E!; F!; A?; M' < A E; L' < A E; Y < M' L'; K < A:Y; M < F; L < F; G < K M L"
  expect listed(sketch, "M L") == "F M(F) E [A L'(A E) Y(M L')] L(F) K(A:Y) G(K M L)"
  expect listed(sketch, "L M") == "F L(F) E [A M'(A E) Y(M' L)] M(F) K(A:Y) G(K M L)"
}

test "a lemma doesn't wait because a later one would free a step that loses a fact" {
  first = "D!; B?; M' < B D; N < B:M'; M < D"
  second = "E!; F!; A?; L' < A; X' < L'; K < A:X'; L < F; X < E"
  expect listed("{first}; {second}; G < N M K L X", "M L")
    == "D M(D) [A L'(A) X'(L')] F L(F) [B, M recalled] N(B:M') K(A:X') E X(E) G(N M K L X)"
}

test "if either of two blocks can keep a fact, it's the one that derives the later lemma" {
  blocks = "A?; B?; L' < A F; X < L' A; J < A:X; M' < B F; Y < M' B; K < B:Y"
  expect listed("D!; E!; F!; {blocks}; L < D; M < E; G < J K L M", "L M")
    == "D L(D) F [B M'(B F) Y(M' B)] E M(E) [A X(L A)] J(A:X) K(B:Y) G(J K L M)"
}

test "a later lemma doesn't spare an earlier one its wait" {
  sketch = "E!; F!; A?; L' < A; X' < L'; K < A:X'; L < F; X < E; G < K L X"
  expect listed(sketch, "L X") == "[A L'(A) X'(L')] F L(F) E X(E) K(A:X') G(K L X)"
  expect listed(sketch, "X L") == "E X(E) F L(F) [A, X recalled] K(A:X') G(K L X)"
}

test "naming a step in a block that's waited for makes no lemma wait longer" {
  blocks = "A?; W' < A; M' < W'; Y < M'; J < A:Y; W < E; B?; L < B; Z < L W; K < B:Z"
  sketch = "E!; F!; {blocks}; M < F; G < J K M"
  expect listed(sketch, each("L M", "L M M'"))
    == "[A W'(A) M'(W') Y(M')] E W(E) [B L(B) Z(L W)] F M(F) J(A:Y) K(B:Z) G(J K M)"
}

// What waits with a lemma.

test "a waiting lemma's fact waits too, even if it's for a step that the lemma needs" {
  expect listed("{blocked}; W ~ F; L < W; G < K L", "L") == "E [A L'(A E)] F L(F) K(A:L') G(K L)"
  expect listed("{blocked}; W < F; L < W; G < K L", "L")
    == "E [A L'(A E)] F W(F) L(W) K(A:L') G(K L)"
  expect listed("{blocked}; L <; B?; Y < B L; M < F B:Y; G < K M", "M")
    == "E [A L'(A E)] L() F [B Y(B L)] M(F B:Y) K(A:L') G(K M)"
}

test "a waiting lemma's fact goes ahead if the block or another lemma needs it" {
  expect listed("D!; E!; F!; A?; L' < A E D; L < D F; K < A:L'; G < K L", "L")
    == "E D [A L'(A E D)] F L(D F) K(A:L') G(K L)"
  expect listed("{blocked}; W < F; L < W F; G < K L", "L W")
    == "F W(F) E [A L'(A E)] L(W F) K(A:L') G(K L)"
}

// Random derivations.

// A derived line, with the statements of the assumptions in force there.
type Conclusion { step: Text, statement: Text, under: Set<Text> }

fn conclusions(lines: [Line]) -> List<Conclusion> {
  var found = List<Conclusion>(), assumed = List<Line>()
  for line in lines {
    outer_depth = if line.role is :assumed { line.depth - 1 } else { line.depth }
    assumed.retain(each => each.depth <= outer_depth)
    if line.role is :assumed | :also_assumed { assumed.push(line) }
    if line.role is :derived(_) {
      under = Set.of(assumed.map(each => copy each.statement))
      found.push(Conclusion { step: line.step, statement: line.statement, under })
    }
  }

  found
}

fn is_lost(lemma: Str, usual: [Conclusion], lines: [Line]) -> Bool {
  shown = conclusions(lines)
  usual.any(
    wanted => wanted.step == lemma and not shown.any(each => {
      each.statement == wanted.statement and wanted.under.has_all(each.under)
    })
  )
}

// Returns the last few steps whose statements are derived more than once.
fn contested(usual: [Conclusion]) -> List<Text> {
  repeated = usual.filter(one => usual.count(other => other.statement == one.statement) > 1)
  Set.of(repeated.map(each => copy each.step)).keys().last_items(5)
}

// Returns a random list of lemmas, and every pair of contested steps, alone and ahead of that list.
fn lists_for(sample: Sample, seed: u32) -> List<List<Text>> {
  steps = contested(conclusions(sample.unfolded()))
  drawn = ids_of(sample.lemmas(seed))
  var lists: List<List<Text>> = [drawn]
  for first in steps {
    for second in steps {
      pair: List<Text> = [first, second]
      lists.append([pair, pair + drawn])
    }
  }

  lists
}

test "naming lemmas never loses one that the argument derives without them" (seed: u32) {
  sample = sample_of(seed, each(Shape.all))
  usual = conclusions(sample.unfolded())
  for lemmas in lists_for(sample, seed) {
    lines = sample.explained(Options { lemmas, should_fold: seed % 2 == 0 }).lines
    expect not lemmas.any(lemma => is_lost(lemma, usual, lines))
  }
}

// Counts the derivations of a statement that are in blocks above the one that's outside them all.
fn waits_of(statement: Str, lines: [Line]) -> Int {
  lines.count(line => line.role is :derived(_) and line.statement == statement and line.depth > 0)
}

test "adding a lemma never makes an earlier one wait, unless the new one would be lost" (
  seed: u32,
) {
  sample = sample_of(seed, :rederived)
  usual = conclusions(sample.unfolded())
  outright = usual.filter(each => each.under.is_empty())
  for first in contested(usual) {
    for second in contested(usual) {
      pair: List<Text> = [first, second]
      before = sample.unfolded(pair)
      for added in contested(usual).filter(lemma => not is_lost(lemma, usual, before)) {
        after = sample.unfolded(pair + [added])
        for lemma in outright.filter(each => pair.has(each.step)) {
          expect waits_of(lemma.statement, after) <= waits_of(lemma.statement, before)
        }
      }
    }
  }
}
