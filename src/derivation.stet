// What the caller supplies: steps that name each other by id, and the wording of their rules.

import ./problem { Problem }

// Steps and rules can be added in any order, since names are only looked up when a goal is
// explained.
pub type Derivation { internal steps: Map<Text, Step>, internal rules: Map<Text, Rule> }

// A premise that says "if you suppose these assumptions, this step follows". A step that relies on
// the block no longer depends on those assumptions through it.
pub data Block { assuming: List<Text>, shows: Text }

internal data Step { statement: Text, basis: Basis }
internal type Basis = fact | assumption | inference(Inference)
internal data Inference { rule: Text, premises: List<Text>, blocks: List<Block> }
internal data Rule { wording: Text, is_routine: Bool }

pub fn Derivation.new() -> Derivation { Derivation { steps: Map(), rules: Map() } }

// Gives a rule its wording: a phrase that can follow a conclusion, such as "by modus ponens". If
// it's empty, the rule goes unmentioned.
pub fn Derivation.rule(edit self, name: Str, wording: Str) fails Problem {
  @add_rule(name, Rule { wording, is_routine: false })
}

// Adds a rule whose steps a reader can do without. They're folded into the conclusion that they
// lead to, and the wording is for any that still have to be shown.
pub fn Derivation.routine_rule(edit self, name: Str, wording: Str) fails Problem {
  @add_rule(name, Rule { wording, is_routine: true })
}

fn Derivation.add_rule(edit self, name: Str, take rule: Rule) fails Problem {
  if @rules.has(name) { fail :duplicate_rule(name) }
  @rules[name] = rule
}

// Adds a starting fact, which needs no reason.
pub fn Derivation.fact(edit self, id: Str, statement: Str) fails Problem {
  @add_step(id, statement, :fact)
}

// Adds a temporary assumption, which only holds inside a Block that assumes it.
pub fn Derivation.assumption(edit self, id: Str, statement: Str) fails Problem {
  @add_step(id, statement, :assumption)
}

// Adds a conclusion that follows by a rule from other steps, and from whole blocks.
pub fn Derivation.step(
  edit self,
  id: Str,
  statement: Str,
  rule: Str,
  take premises: List<Text> = [],
  take blocks: List<Block> = [],
) fails Problem {
  @add_step(id, statement, :inference(Inference { rule, premises, blocks }))
}

fn Derivation.add_step(edit self, id: Str, statement: Str, take basis: Basis) fails Problem {
  if @steps.has(id) { fail :duplicate_step(id) }

  // Conclusions are told apart by their statements, so blank ones would all pass for each other.
  if statement.is_blank() { fail :blank_statement(id) }
  @steps[id] = Step { statement, basis }
}
