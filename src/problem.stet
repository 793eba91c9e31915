// The reasons that a derivation can be refused. Each names steps by the caller's own ids.

pub type Problem =
  | duplicate_step(Text)
  | duplicate_rule(Text)
  | blank_statement(Text)
  | unknown_goal(Text)
  | unknown_step(Mention)
  | unknown_rule(Mention)
  | not_an_assumption(Mention)
  | circular(List<Text>)    // Each step relies on the next, and the last on the first.
  | open_assumption(Text)   // The goal relies on it outside any block that assumes it.
  | too_large(Size)         // This holds the max_size that was passed.
  | not_a_conclusion(Text)  // It's listed as a lemma, but names a fact, an assumption or nothing.

// A name that a step gave as its rule, or as something that it relies on.
pub data Mention { step: Text, name: Text }

pub Problem is Shown {
  fn text(self) -> Text {
    match self {
      :duplicate_step(id) => "there's already a step \"{id}\""
      :duplicate_rule(name) => "there's already a rule \"{name}\""
      :blank_statement(id) => "step \"{id}\" states nothing"
      :unknown_goal(id) => "the goal \"{id}\" isn't a step"
      :unknown_step(Mention { step, name }) =>
        "step \"{step}\" relies on \"{name}\", which isn't a step"
      :unknown_rule(Mention { step, name }) =>
        "step \"{step}\" uses the rule \"{name}\", which has no wording"
      :not_an_assumption(Mention { step, name }) =>
        "step \"{step}\" assumes \"{name}\", which isn't an assumption"
      :circular(ids) => "these steps rely on each other in a circle: {ids.join(", ")}"
      :open_assumption(id) => "the goal still depends on the assumption \"{id}\""
      :too_large(limit) => "the argument is too large or too tangled for max_size, which is {limit}"
      :not_a_conclusion(id) => "the lemma \"{id}\" isn't a derived step"
    }
  }
}
