import ../arranging { unfolded }
import ../sketching { derivation_of }
import ./finding { find_lemmas }

// Moves L, which has no premises, to the top, and tries to merge its repeats. Lists the steps left.
fn merged(sketch: Str, ids: List<Text> = []) -> Text? {
  derivation = derivation_of(sketch)
  layout = unfolded(derivation, "G", none)
  first = find_lemmas(derivation, ["L"], layout)[0].nodes[0]
  lemmas = find_lemmas(derivation, ids, layout)
  var draft = Draft(layout), replacer = Replacer(layout, lemmas, lemmas, :replace_at_once)
  var unlimited = Budget(layout, none)
  draft.fix(first, draft.place(first).stretch)

  before = copy draft.entries
  repeats = draft.repeats_of(first).map(again => Repeat { first, again })
  if not replacer.try_merge(edit draft, repeats, edit unlimited) {
    expect draft.entries == before
    return none
  }

  steps = draft.reading_order().filter(at => layout[at].kind is not :block(_))
  steps.map(at => copy derivation.steps.key_at(layout[at].step)).join(" ")
}

test "a merge drops what only the repeat needed, unless that's a fact or a lemma" {
  sketch = "A?; L' < A W; K < A:L'; L <; G < K L"
  expect merged("W <; {sketch}") == "L A K G"
  expect merged("W <; {sketch}", ["W"]) is none
  expect merged("W!; {sketch}") is none
}

test "a lemma can be dropped if its statement is still derived under no more assumptions" {
  sketch = "A?; P < A; L' < P; K < A:L'; L <"
  expect merged("{sketch}; P' <; G < K L P'", ["P"]) == "L A K P' G"
  expect merged("{sketch}; B?; P' < B; G < K L B:P'", ["P"]) is none
}

test "a freed step or block goes just before the outermost block that it leaves" {
  inner = "A?; B?; C?; L' < B; X < L'; Y < L' A; Z < C L'; K < B X Y C:Z"
  expect merged("{inner}; J < B:K; I < A:J; L <; G < I L") == "L X C Z A Y B K J I G"
}

test "a freed step replaces a later derivation, unless that loses a fact" {
  sketch = "A?; L' < A; X' < L'; K < A:X'; L <; G < K L X"
  expect merged("{sketch}; X <") == "L X' A K G"
  expect merged("{sketch}; E!; X < E") is none
}
