fn message(problem: Problem) -> Text { "{problem}" }

test "a message names the steps at fault" {
  mention = Mention { step: "s", name: "n" }
  expect message(:unknown_step(mention)) == `step "s" relies on "n", which isn't a step`
  expect message(:unknown_rule(mention)) == `step "s" uses the rule "n", which has no wording`
  expect message(:not_an_assumption(mention)) == `step "s" assumes "n", which isn't an assumption`
  expect message(:circular(["a", "b"])) == "these steps rely on each other in a circle: a, b"
}
