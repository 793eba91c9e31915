// Tries max_citations on random derivations, using only what a caller can see.

import argument { Line, Options }
import random
import ./samples { Premise, Sample, Shape, Step, sample_of }

const highest_limit = 8

fn fact_at(at: Int) -> Step { Step { statement: "s{at}", kind: :fact } }

// Nearly every step is routine.
fn step_at(edit rng: random.Rng, at: Int, premises: [Int]) -> Step {
  Step {
    statement: "s{at}",
    kind: if rng.below(12) == 0 { :plain } else { :routine },
    premises: premises.map(step => Premise { step }),
  }
}

// Its branches share steps and a few facts, so a fold can lower a line's citations.
fn tangled_sample(seed: u32) -> Sample {
  var rng = random.new(seed)
  fact_count = 2 + rng.below(8)
  var steps = List.filled_by(fact_count, fact_at)
  for at in fact_count..fact_count + 1 + rng.below(30) {
    premises = List.filled_by(1 + rng.below(3), _ => {
      if rng.below(3) == 0 { rng.below(fact_count) } else { at - 1 - rng.below(min(at, 4)) }
    })

    steps.push(step_at(edit rng, at, premises))
  }

  Sample { steps }
}

// Its branches share nothing, and its steps are in the order that they're read.
fn tree_sample(seed: u32) -> Sample {
  var rng = random.new(seed), steps = List<Step>(), unused = List<Int>()
  for at in 0..60 {
    if unused.is_empty() or rng.below(5) < 3 {
      steps.push(fact_at(at))
    } else {
      count = 1 + rng.below(min(unused.size, 4))
      steps.push(step_at(edit rng, at, unused.split_off(unused.size - count)))
    }

    unused.push(at)
  }

  steps.push(step_at(edit rng, steps.size, unused))
  Sample { steps }
}

fn samples_of(seed: u32) -> List<Sample> {
  var rng = random.new(seed)
  tangled = List.filled_by(10, _ => tangled_sample(u32(rng.below(1 << 32))))
  Shape.all.map(shape => sample_of(seed, shape)) + tangled
}

fn is_within(lines: [Line], limit: Size) -> Bool {
  not lines.any(line => line.folded.size > 0 and Set.of(line.cites).size > limit)
}

fn folded_steps(lines: [Line]) -> Set<Text> { Set.of(lines.flat_map(line => line.folded)) }

test "the limit is kept by showing more steps, and changes no argument that's within it" (
  seed: u32,
) {
  for sample in samples_of(seed) {
    unlimited = sample.explained().lines
    for limit in 0..=highest_limit {
      lines = sample.explained(Options { max_citations: limit }).lines
      expect is_within(lines, limit) and (limit > 0 or folded_steps(lines).is_empty())
      expect folded_steps(unlimited).has_all(folded_steps(lines))
      expect (lines == unlimited) == is_within(unlimited, limit)
    }
  }
}

test "with folding off, the limit has no effect" (seed: u32) {
  for sample in samples_of(seed) {
    expect sample.explained(Options { should_fold: false, max_citations: seed % 4 })
      == sample.explained(Options { should_fold: false })
  }
}

test "a routine step that just one line needs is only shown if it wouldn't fit there" (seed: u32) {
  for sample in samples_of(seed) {
    for limit in 0..=highest_limit {
      lines = sample.explained(Options { max_citations: limit }).lines
      for at, line in lines {
        if line.role != :derived("by routine") or line.cites.is_empty() { continue }
        [user] = lines.filter(each => each.cites.has(:line(at))) else continue
        expect user.role is :recalled or Set.of(user.cites + line.cites).size - 1 > limit
      }
    }
  }
}

// A slow model of the rule for branches that share nothing. It returns the ids that are folded.
fn folded_in_tree(tree: Sample, limit: Size) -> Set<Text> {
  var citations = List<Int>(), folded = Set<Text>()
  for step in tree.steps {
    premises = step.premises.map(premise => premise.step)
    var folding = premises.filter(at => tree.steps[at].kind is :routine)
    loop {
      count = premises.sum(at => if folding.has(at) { citations[at] } else { 1 })
      if count <= limit or folding.is_empty() {
        citations.push(count)
        break
      }

      most = folding.map(at => citations[at]).max()
      shown = folding.filter(at => citations[at] == most).min()
      folding.retain(at => at != shown)
    }

    folded.extend(folding.map(at => "{at}"))
  }

  folded
}

test "where branches share nothing, the steps that are folded are the model's" (seed: u32) {
  tree = tree_sample(seed)
  for limit in 0..=highest_limit {
    lines = tree.explained(Options { max_citations: limit }).lines
    expect folded_steps(lines) == folded_in_tree(tree, limit)
  }
}
