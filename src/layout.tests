import ./resolving { resolve }
import ./sketching { derivation_of, sketch_of }

fn laid_out(sketch: Str, max_size: Size? = none) -> Text {
  derivation = derivation_of(sketch)
  nodes = resolve(derivation, "G")
  var budget = Budget(nodes, max_size)
  sketch_of(derivation, lay_out(nodes, edit budget))
}

test "a fact is stated just before the conclusion that first uses it" {
  expect laid_out("E!; F!; L < F; G < E L") == "F L(F) E G(E L)"
}

test "a lemma that two cases share is lifted out of both" {
  expect laid_out("F!; A?; B?; L < F; X < A L; Y < B L; G < A:X B:Y")
    == "F L(F) [ A X(A L) :X] [ B Y(B L) :Y] G(:X :Y)"
}

test "a lemma is lifted no further than the assumption that it depends on" {
  expect laid_out("A?; B?; L < A; X < B L; Y < B:X; G < A:Y")
    == "[ A L(A) [ B X(B L) :X] Y(:X) :Y] G(:Y)"
}

test "a whole block is lifted out of another, even one that makes the same assumption" {
  expect laid_out("A?; X < A; L < A:X; Y < X L; G < A:Y")
    == "[ A X(A) :X] L(:X) [ A X(A) Y(X L) :Y] G(:Y)"
}

test "a step stays with an assumption that's in force, even if an inner block makes it again" {
  expect laid_out("A?; B?; X < A B; L < A:X; G < A,B:L") == "[ A B X(A B) [ A :X] L(:X) :L] G(:L)"
}

test "what's known from around a block, or given anywhere, is laid out without its reasons" {
  expect laid_out("A?; B?; X < A; Y < B; X' < Y A; L < X B:X'; G < A:L")
    == "[ A X(A) [ B X' :X'] L(X :X') :L] G(:L)"
  expect laid_out("E!; F!; F' < E; X < F'; G < X F") == "F F' X(F') G(X F)"
}

test "a statement isn't known in a block that's lifted above it, but still is afterward" {
  expect laid_out("A?; B?; X < A; X' < B; K < B:X'; X'' < A; L < X K X''; G < A:L")
    == "[ B X'(B) :X'] K(:X') [ A X(A) X'' L(X K X'') :L] G(:L)"
}

test "a block keeps all of its assumptions, in the order given" {
  expect laid_out("A?; B?; C?; X < A; G < C,A,B:X") == "[ C A B X(A) :X] G(:X)"
}

test "an assumption that's also used outside its block is refused" {
  expect laid_out("A?; X < A; L < A:X; G < L X") fails OpenAssumption { step: 0 }
  expect laid_out("G?") fails OpenAssumption { step: 0 }
}

test "the limit counts steps and blocks" {
  expect laid_out("A?; X < A; G < A:X", 4) == "[ A X(A) :X] G(:X)"
  expect laid_out("A?; X < A; G < A:X", 3) fails TooLarge { limit: 3 }
}

test "the limit counts a step each time that it's repeated" {
  sketch = "A?; X < A; Y < X; G < A:X A:Y"
  expect laid_out(sketch, 8) == "[ A X(A) :X] [ A X(A) Y(X) :Y] G(:X :Y)"
  expect laid_out(sketch, 7) fails TooLarge { limit: 7 }
}
