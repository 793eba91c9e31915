import ./budget { Budget }
import ./layout { lay_out }
import ./resolving { resolve }
import ./sketching { derivation_of, sketch_of }

fn after_one_round(sketch: Str) -> Text {
  derivation = derivation_of(sketch)
  nodes = resolve(derivation, "G")
  var budget = Budget(nodes, none)
  merged = merge_repeats(lay_out(nodes, edit budget)) else return "no repeats"
  sketch_of(derivation, lay_out(merged, edit budget))
}

test "a step that a merge frees from its block is known in the next block, in the same round" {
  sketch = "X!; A?; X' < A; Y < X'; K < Y A; B?; Y' < B; Z < Y'; L < Z B; G < X A:K B:L"
  expect after_one_round(sketch) == "X Y(X) [ A K(Y A) :K] Z(Y) [ B L(Z B) :L] G(X :K :L)"
}

test "a block that a merge frees is known afterward too" {
  sketch = "X!; A?; B?; X' < A; Y < X' B; K < A B:Y; C?; Y' < C B; L < C B:Y'; G < X A:K C:L"
  expect after_one_round(sketch) == "X [ B Y(X B) :Y] [ A K(A :Y) :K] [ C L(C :Y) :L] G(X :K :L)"
}

test "a freed step is forgotten with the last assumption that it still depends on" {
  sketch = "A?; B?; A' < A B; Y < A'; K < Y B; L < B:K; C?; Y' < C; G < A:L C:Y'"
  expect after_one_round(sketch) == "[ A Y(A) [ B K(Y B) :K] L(:K) :L] [ C Y'(C) :Y'] G(:L :Y')"
}
