// Tries max_size on random derivations. Only the tangled ones should run out of work before they're
// too large.

import argument { Options, explain }
import /src/arranging { unfolded }
import /src/budget { Budget }
import /src/layout { lay_out }
import /src/resolving { resolve }
import /src/sketching { derivation_of }
import /src/tangles { cascade, waiting_chain }
import ./samples { Sample, Shape, sample_of }

test "max_size refuses just what's larger, and changes nothing that fits" (seed: u32) {
  sample = sample_of(seed, each(Shape.all))
  derivation = sample.derivation()
  goal = "{sample.goal()}"
  nodes = resolve(derivation, goal)
  var unlimited = Budget(nodes, none)
  size = max(nodes.size, lay_out(nodes, edit unlimited).size)

  for options in sample.mixes(seed) {
    expect explain(derivation, goal, Options { ..options, max_size: size }).lines
      == explain(derivation, goal, options).lines
    expect explain(derivation, goal, Options { ..options, max_size: size - 1 }) fails :too_large(_)
  }
}

// So the work of laying out is in proportion to the argument, however its blocks are nested.
test "if no two steps state the same thing, all that's laid out is in the argument" (seed: u32) {
  sample = sample_of(seed, :all_different)
  derivation = sample.derivation()
  goal = "{sample.goal()}"
  size = unfolded(derivation, goal, none).size
  expect explain(derivation, goal, Options { max_size: size }) succeeds
}

// Counts the steps and blocks that are laid out with reasons, before any are merged.
fn reasoning_laid_out(sample: Sample) -> Int {
  nodes = resolve(sample.derivation(), "{sample.goal()}")
  var unlimited = Budget(nodes, none)
  lay_out(nodes, edit unlimited).count(node => not node.premises.is_empty())
}

test "no more reasoning is laid out if steps are supplied twice" (seed: u32) {
  sample = sample_of(seed, each(Shape.all))
  expect reasoning_laid_out(sample.doubled(seed)) == reasoning_laid_out(sample)
}

test "with any options, max_size either refuses the call or changes nothing" (
  count: u8,
  spare: u8,
  should_fold: Bool,
  facts_in_place: Bool,
) {
  links = 1 + count % 120
  derivation = derivation_of(each(cascade(links, rule: "~"), waiting_chain(links)))
  options = Options { should_fold, facts_in_place, lemmas: ["X0", "X{spare % links}"] }
  limit = resolve(derivation, "G").size + spare
  limited = explain(derivation, "G", Options { ..options, max_size: limit }) catch problem {
    expect problem == :too_large(limit)
    return
  }

  expect limited == explain(derivation, "G", options)
}
