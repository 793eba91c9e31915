// Random derivations, and a slow, plain reading of them that calls none of the package's passes.

import argument { Block, Derivation }
import random

// A step's id is its position, and the goal is last.
pub data Sample { steps: List<Step> }
pub data Step { statement: Text, kind: Kind, premises: List<Premise> = [] }
pub type Kind = fact | assumption | plain | routine
pub data Premise { assuming: List<Int> = [], step: Int }

// Returns a sound derivation. A small vocabulary makes different steps state the same thing, and
// with none, they never do.
pub fn sample_of(seed: u32, vocabulary: Size?) -> Sample {
  var rng = random.new(seed), sample = Sample { steps: [] }
  assumption_count = 1 + rng.below(4)
  for at in 0..assumption_count + 1 + rng.below(24) {
    statement = if vocabulary is some(size) { "s{rng.below(size)}" } else { "s{at}" }
    var step = Step { statement, kind: :assumption }
    if at >= assumption_count { step.kind = kind_for(rng.below(5)) }
    if step.kind is :plain | :routine and rng.below(12) > 0 {
      step.premises =
        List.filled_by(1 + rng.below(3), _ => premise_of(edit rng, at, assumption_count))
    }

    sample.steps.push(step)
  }

  while sample.open_assumptions(sample.goal()).keys() is [first, ..] {
    premise = Premise { assuming: [first], step: sample.goal() }
    sample.steps.push(Step { statement: "t{sample.steps.size}", kind: :plain, premises: [premise] })
  }

  sample
}

table kind_for(roll: Int) -> Kind {
  0     => :fact
  1..=2 => :plain
  else  => :routine
}

// Recent steps are likelier, so that most of a sample is used.
fn premise_of(edit rng: random.Rng, user: Int, assumption_count: Int) -> Premise {
  step = if rng.below(2) == 0 { rng.below(user) } else { user - 1 - rng.below(min(user, 3)) }
  if rng.below(4) > 0 { return Premise { step } }
  Premise { assuming: List.filled_by(1 + rng.below(2), _ => rng.below(assumption_count)), step }
}

pub fn Sample.goal(self) -> Int { @steps.size - 1 }

pub fn Sample.derivation(self, shuffle_seed: u32 = 0) -> Derivation {
  var derivation = Derivation(), rng = random.new(shuffle_seed)
  derivation.rule("plain", "by rule")
  derivation.routine_rule("routine", "by routine")

  var order = List.filled_by(@steps.size, at => at)
  rng.shuffle(edit order)
  for at in order {
    step = @steps[at]
    premises = step.premises.filter(each => each.assuming.is_empty()).map(each => "{each.step}")
    blocks = step.premises.filter(each => not each.assuming.is_empty()).map(block_of)
    match step.kind {
      :fact => derivation.fact("{at}", step.statement)
      :assumption => derivation.assumption("{at}", step.statement)
      :plain | :routine => derivation.step("{at}", step.statement, step.kind.name, premises, blocks)
    }
  }

  derivation
}

fn block_of(premise: Premise) -> Block {
  Block { assuming: premise.assuming.map(id => "{id}"), shows: "{premise.step}" }
}

pub fn Sample.open_assumptions(self, at: Int) -> Set<Int> {
  var open = Set<Int>()
  if @steps[at].kind is :assumption { open.add(at) }
  for premise in @steps[at].premises {
    open.add_all(@open_assumptions(premise.step).difference(Set.of(premise.assuming)))
  }

  open
}

// Returns every step that this one relies on, however indirectly, even if there's no such step.
pub fn Sample.support(self, at: Int) -> Set<Int> {
  var found = Set<Int>(), pending: List<Int> = [at]
  while pending.pop() is some(next) {
    step = @steps.get(next) else continue
    for premise in step.premises {
      if found.add(premise.step) { pending.push(premise.step) }
    }
  }

  found
}

pub fn Sample.is_sound(self) -> Bool {
  @support(@goal()).all(at => at < @steps.size and not @support(at).has(at))
    and @open_assumptions(@goal()).is_empty()
}
