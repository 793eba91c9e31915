// Random derivations, and a slow, plain reading of them that calls none of the package's passes.

import argument { Argument, Block, Derivation, Line, Options, explain }
import random

// A step's id is its position, and the goal is last.
pub data Sample { steps: List<Step> }
pub data Step { statement: Text, kind: Kind, premises: List<Premise> = [] }
pub type Kind = fact | assumption | plain | routine
pub data Premise { assuming: List<Int> = [], step: Int }

pub type Shape = all_different | many_repeats | some_repeats | nested | rederived

// Returns a sound derivation.
pub fn sample_of(seed: u32, shape: Shape) -> Sample {
  match shape {
    :all_different => loose_sample(seed, none)
    :many_repeats => loose_sample(seed, 8)
    :some_repeats => loose_sample(seed, 24)
    :nested => nested_sample(seed)
    :rederived => rederived_sample(seed)
  }
}

// A small vocabulary makes different steps state the same thing, and with none, they never do.
fn loose_sample(seed: u32, vocabulary: Size?) -> Sample {
  var rng = random.new(seed), sample = Sample { steps: [] }
  assumption_count = 1 + rng.below(4)
  for at in 0..assumption_count + 1 + rng.below(24) {
    statement = if vocabulary is some(size) { "s{rng.below(size)}" } else { "s{at}" }
    var step = Step { statement, kind: :assumption }
    if at >= assumption_count { step.kind = kind_for(rng.below(5)) }
    if step.kind is :plain | :routine and rng.below(12) > 0 {
      step.premises =
        List.filled_by(1 + rng.below(3), _ => premise_of(edit rng, at, assumption_count))
    }

    sample.steps.push(step)
  }

  while sample.open_assumptions(sample.goal()).keys() is [first, ..] {
    premise = Premise { assuming: [first], step: sample.goal() }
    sample.steps.push(Step { statement: "t{sample.steps.size}", kind: :plain, premises: [premise] })
  }

  sample
}

table kind_for(roll: Int) -> Kind {
  0     => :fact
  1..=2 => :plain
  else  => :routine
}

// Recent steps are likelier, so that most of a sample is used.
fn recent(edit rng: random.Rng, count: Int) -> Int {
  if rng.below(2) == 0 { rng.below(count) } else { count - 1 - rng.below(min(count, 3)) }
}

fn premise_of(edit rng: random.Rng, user: Int, assumption_count: Int) -> Premise {
  step = recent(edit rng, user)
  if rng.below(4) > 0 { return Premise { step } }
  Premise { assuming: List.filled_by(1 + rng.below(2), _ => rng.below(assumption_count)), step }
}

// A loose sample with repeats often merges down to a few lines. This one is written block by block,
// as a solver would, and uses every step, so one merge tends to lead to another.
fn nested_sample(seed: u32) -> Sample {
  var rng = random.new(seed), sample = Sample { steps: [] }
  first = sample.add(edit rng, :fact)
  _ = sample.add_reasoning(edit rng, [first], 3)
  sample
}

// Adds some steps and blocks that follow from the known steps, and returns their conclusion.
fn Sample.add_reasoning(
  edit self,
  edit rng: random.Rng,
  take known: List<Int>,
  levels: Int,
) -> Int {
  var unused = List<Int>()
  for _ in 0..2 + rng.below(4) {
    var premises =
      List.filled_by(1 + rng.below(2), _ => Premise { step: known[recent(edit rng, known.size)] })
    unused.retain(at => not premises.has(Premise { step: at }))
    if rng.below(4) == 0 { premises.push(Premise { step: @add(edit rng, :fact) }) }
    if levels > 0 and rng.below(3) == 0 {
      assuming = List.filled_by(1 + rng.below(2), _ => @add(edit rng, :assumption))
      step = @add_reasoning(edit rng, known + assuming, levels - 1)
      premises.push(Premise { assuming, step })
    }

    kind = kind_for(1 + rng.below(4))
    added = @add(edit rng, kind, premises)
    known.push(added)
    unused.push(added)
  }

  premises = unused.map(step => Premise { step })
  @steps.push(Step { statement: "t{@steps.size}", kind: :plain, premises })
  @steps.size - 1
}

// One step in three states what an earlier one did.
fn Sample.add(
  edit self,
  edit rng: random.Rng,
  kind: Kind,
  take premises: List<Premise> = [],
) -> Int {
  at = @steps.size
  is_repeat = at > 0 and rng.below(3) == 0
  statement = if is_repeat { copy @steps[rng.below(at)].statement } else { "s{at}" }
  @steps.push(Step { statement, kind, premises })
  at
}

// A few blocks each derive some of five statements, and later steps derive them outside. Facts are
// scarce, so moving a lemma often brings out a repeat, and merging that often loses something.
fn rederived_sample(seed: u32) -> Sample {
  var rng = random.new(seed), sample = Sample { steps: [] }
  var grounds = List.filled_by(3, _ => sample.add_unique(:fact))
  outer = sample.add_unique(:assumption)
  is_nested = rng.below(4) == 0
  if is_nested { grounds.push(outer) }

  var parts = List<Premise>()
  for _ in 0..1 + rng.below(3) {
    if not parts.is_empty() { grounds += sample.add_steps(edit rng, 1, grounds, grounds) }
    assuming: List<Int> = [sample.add_unique(:assumption)]
    inside = sample.add_steps(edit rng, 1 + rng.below(3), assuming, grounds)
    used = inside.last_items(1 + rng.below(2)).map(step => Premise { step })
    block = Premise { assuming, step: sample.add_unique(:plain, used) }
    parts.push(Premise { step: sample.add_unique(:plain, [block]) })
  }

  outside = sample.add_steps(edit rng, 2 + rng.below(3), grounds, grounds)
  whole = sample.add_unique(:plain, parts + outside.map(step => Premise { step }))
  if is_nested {
    _ = sample.add_unique(:plain, [Premise { assuming: [outer], step: whole }])
  }

  sample
}

// Adds steps that state different things. Each is from a known step, and perhaps one of the
// grounds.
fn Sample.add_steps(
  edit self,
  edit rng: random.Rng,
  count: Int,
  take known: List<Int>,
  grounds: [Int],
) -> List<Int> {
  var statements = List.filled_by(5, at => "s{at}")
  rng.shuffle(edit statements)
  for statement in statements[..count] {
    var premises: List<Premise> = [Premise { step: known[recent(edit rng, known.size)] }]
    if rng.below(2) == 0 {
      premises.push(Premise { step: grounds[recent(edit rng, grounds.size)] })
    }

    known.push(@steps.size)
    @steps.push(Step { statement, kind: kind_for(1 + rng.below(3)), premises })
  }

  known.last_items(count)
}

fn Sample.add_unique(edit self, kind: Kind, take premises: List<Premise> = []) -> Int {
  @steps.push(Step { statement: "t{@steps.size}", kind, premises })
  @steps.size - 1
}

// Returns this sample with each step supplied twice, and each premise naming either copy. An
// assumption is always named by its first copy, since a block closes it by id.
pub fn Sample.doubled(self, seed: u32) -> Sample {
  var rng = random.new(seed), steps = List<Step>()
  for at in 0..2 * @steps.size {
    premises = @steps[at / 2].premises.map(premise => {
      which = if @steps[premise.step].kind is :assumption { 0 } else { rng.below(2) }
      Premise { assuming: premise.assuming.map(each => 2 * each), step: 2 * premise.step + which }
    })

    steps.push(Step { ..@steps[at / 2], premises })
  }

  Sample { steps }
}

// Returns this sample with a different statement for each step.
pub fn Sample.without_repeats(self) -> Sample {
  Sample { steps: List.filled_by(@steps.size, at => Step { ..@steps[at], statement: "s{at}" }) }
}

pub fn Sample.goal(self) -> Int { @steps.size - 1 }

pub fn Sample.derivation(self, shuffle_seed: u32 = 0) -> Derivation {
  var derivation = Derivation(), rng = random.new(shuffle_seed)
  derivation.rule("plain", "by rule")
  derivation.routine_rule("routine", "by routine")

  var order = List.filled_by(@steps.size, at => at)
  rng.shuffle(edit order)
  for at in order {
    step = @steps[at]
    premises = step.premises.filter(each => each.assuming.is_empty()).map(each => "{each.step}")
    blocks = step.premises.filter(each => not each.assuming.is_empty()).map(block_of)
    match step.kind {
      :fact => derivation.fact("{at}", step.statement)
      :assumption => derivation.assumption("{at}", step.statement)
      :plain | :routine => derivation.step("{at}", step.statement, step.kind.name, premises, blocks)
    }
  }

  derivation
}

pub fn Sample.explained(self, options: Options = Options {}) -> Argument {
  explain(@derivation(), "{@goal()}", options)
}

pub fn Sample.unfolded(self, lemmas: [Text] = [], goal: Int? = none) -> List<Line> {
  explain(@derivation(), "{goal else @goal()}", Options { should_fold: false, lemmas }).lines
}

pub fn ids_of(steps: [Int]) -> List<Text> { steps.map(at => "{at}") }

// Returns each mix of the options that change an argument's lines.
pub fn Sample.mixes(self, seed: u32) -> List<Options> {
  without_lemmas = [false, true].flat_map(facts_in_place => {
    [true, false].map(should_fold => Options { should_fold, facts_in_place })
      + [2, 3].map(max_citations => Options { max_citations, facts_in_place })
  })

  lemmas = ids_of(@lemmas(seed))
  without_lemmas + without_lemmas.map(options => Options { ..options, lemmas })
}

// Picks a few derived steps, which may be repeated, unused or dependent on an assumption.
pub fn Sample.lemmas(self, seed: u32) -> List<Int> {
  var rng = random.new(~seed)
  derived = List.filled_by(@steps.size, at => at).filter(at => @steps[at].kind is :plain | :routine)
  if derived.is_empty() { return [] }
  List.filled_by(1 + rng.below(6), _ => derived[recent(edit rng, derived.size)])
}

fn block_of(premise: Premise) -> Block {
  Block { assuming: premise.assuming.map(id => "{id}"), shows: "{premise.step}" }
}

pub fn Sample.open_assumptions(self, at: Int) -> Set<Int> {
  var open = Set<Int>()
  if @steps[at].kind is :assumption { open.add(at) }
  for premise in @steps[at].premises {
    open.add_all(@open_assumptions(premise.step).difference(Set.of(premise.assuming)))
  }

  open
}

// Returns every step that this one relies on, however indirectly, even if there's no such step.
pub fn Sample.support(self, at: Int) -> Set<Int> {
  var found = Set<Int>(), pending: List<Int> = [at]
  while pending.pop() is some(next) {
    step = @steps.get(next) else continue
    for premise in step.premises {
      if found.add(premise.step) { pending.push(premise.step) }
    }
  }

  found
}

pub fn Sample.used_facts(self) -> Set<Int> {
  var used = @support(@goal())
  used.add(@goal())
  used.filter(at => @steps[at].kind is :fact)
}

pub fn Sample.is_sound(self) -> Bool {
  @support(@goal()).all(at => at < @steps.size and not @support(at).has(at))
    and @open_assumptions(@goal()).is_empty()
}
