fn message(problem: Problem) -> Text { "{problem}" }

test "a message names the steps at fault" {
  mention = Mention { step: "s", name: "n" }
  expect message(:unknown_step(mention)) == `step "s" relies on "n", which isn't a step`
  expect message(:unknown_rule(mention)) == `step "s" uses the rule "n", which has no wording`
  expect message(:not_an_assumption(mention)) == `step "s" assumes "n", which isn't an assumption`
  expect message(:circular(["a", "b"])) == "these steps rely on each other in a circle: a, b"
}

test "a message names the id or the limit that was passed" {
  expect message(:duplicate_step("s")) == `there's already a step "s"`
  expect message(:duplicate_rule("r")) == `there's already a rule "r"`
  expect message(:blank_statement("s")) == `step "s" states nothing`
  expect message(:unknown_goal("g")) == `the goal "g" isn't a step`
  expect message(:open_assumption("a")) == `the goal still depends on the assumption "a"`
  expect message(:not_a_conclusion("l")) == `the lemma "l" isn't a derived step`
  expect message(:too_large(9))
    == "the argument is too large or too tangled for max_size, which is 9"
}
