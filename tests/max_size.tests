// Tries max_size on random derivations, and with lemmas. Only tangled input should run out of work
// before it's too large.

import argument { Options, explain }
import /src/arranging { unfolded }
import /src/budget { Budget }
import /src/layout { lay_out }
import /src/resolving { resolve }
import /src/sketching { derivation_of }
import /src/tangles { cascade, waiting_chain }
import ./explaining { listed, naming, unworded }
import ./samples { Sample, Shape, sample_of }

test "max_size refuses just what's larger, and changes nothing that fits" (seed: u32) {
  sample = sample_of(seed, each(Shape.all))
  derivation = sample.derivation()
  goal = "{sample.goal()}"
  nodes = resolve(derivation, goal)
  var unlimited = Budget(nodes, none)
  size = max(nodes.size, lay_out(nodes, edit unlimited).size)

  for options in sample.mixes(seed) {
    expect explain(derivation, goal, Options { ..options, max_size: size }).lines
      == explain(derivation, goal, options).lines
    expect explain(derivation, goal, Options { ..options, max_size: size - 1 }) fails :too_large(_)
  }
}

// So the work of laying out is in proportion to the argument, however its blocks are nested.
test "if no two steps state the same thing, all that's laid out is in the argument" (seed: u32) {
  sample = sample_of(seed, :all_different)
  derivation = sample.derivation()
  goal = "{sample.goal()}"
  size = unfolded(derivation, goal, none).size
  expect explain(derivation, goal, Options { max_size: size }) succeeds
}

// Counts the steps and blocks that are laid out with reasons, before any are merged.
fn reasoning_laid_out(sample: Sample) -> Int {
  nodes = resolve(sample.derivation(), "{sample.goal()}")
  var unlimited = Budget(nodes, none)
  lay_out(nodes, edit unlimited).count(node => not node.premises.is_empty())
}

test "no more reasoning is laid out if steps are supplied twice" (seed: u32) {
  sample = sample_of(seed, each(Shape.all))
  expect reasoning_laid_out(sample.doubled(seed)) == reasoning_laid_out(sample)
}

test "with any options, max_size either refuses the call or changes nothing" (
  count: u8,
  spare: u8,
  should_fold: Bool,
  facts_in_place: Bool,
) {
  links = 1 + count % 120
  derivation = derivation_of(each(cascade(links, rule: "~"), waiting_chain(links)))
  options = Options { should_fold, facts_in_place, lemmas: ["X0", "X{spare % links}"] }
  limit = resolve(derivation, "G").size + spare
  limited = explain(derivation, "G", Options { ..options, max_size: limit }) catch problem {
    expect problem == :too_large(limit)
    return
  }

  expect limited == explain(derivation, "G", options)
}

test "max_size doesn't cancel a lemma's move" {
  sketch = cascade(100)
  whole = unworded(sketch, naming("X0"))
  expect listed(sketch, "X0").starts_with("X0() X1(X0) ") and whole.lines.size == 305
  expect unworded(sketch, naming("X0", Options { max_size: 7_000 })) == whole

  tight = Options { max_size: each(506, 2_000) }
  limited = unworded(sketch, naming("X0", tight)) catch :too_large(_) { return }
  expect limited == whole
}

test "the call is refused if max_size leaves too little work to place the lemmas" {
  tight = Options { max_size: 606 }
  expect unworded(waiting_chain(100), tight) succeeds
  expect unworded(waiting_chain(100), naming("X0", tight)) fails :too_large(606)

  // A bad lemma is reported ahead of that.
  expect unworded(waiting_chain(100), naming("X0 F0", tight)) fails :not_a_conclusion("F0")
}

test "a bad lemma is reported at the least max_size that fits the argument" {
  least = Options { max_size: 506 }
  expect unworded(cascade(100), least) succeeds
  expect unworded(cascade(100), Options { max_size: 505 }) fails :too_large(505)
  expect unworded(cascade(100), naming("X0 O", least)) fails :not_a_conclusion("O")
}

test "lemmas that bring out no repeat aren't refused, however much work they take" {
  steps = List.filled_by(200, i => "A{i}?; L{i} < A{i}; Y{i} < L{i} S{i}; S{i + 1} < A{i}:Y{i}")
  sketch = "B?; S0' < B; S0 < B:S0'; {steps.join("; ")}; G < S200"
  lemmas = List.filled_by(200, i => "L{i}").reversed().join(" ")
  expect unworded(sketch, naming(lemmas, Options { max_size: 1_005 }))
    == unworded(sketch, naming(lemmas))
}
