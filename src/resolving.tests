fn with_a_fact() -> Derivation {
  var derivation = Derivation()
  derivation.rule("r", "by r")
  derivation.fact("f", "F")
  derivation
}

fn resolved_ids(derivation: Derivation, goal: Str) -> List<Text> {
  resolve(derivation, goal).map(node => copy derivation.steps.key_at(node.step))
}

test "steps are put in order, and unused ones are dropped even if they're broken" {
  var derivation = with_a_fact()
  derivation.step("goal", "G", "r", ["lemma", "f"])
  derivation.step("lemma", "L", "r", ["f"])
  derivation.step("dead end", "D", "no such rule", ["dead end", "no such step"])
  expect resolved_ids(derivation, "goal") == ["f", "lemma", "goal"]
}

test "a name that means nothing is refused, with the step that used it" {
  var derivation = with_a_fact()
  derivation.step("gap", "G", "r", ["lost"])
  derivation.step("unworded", "U", "magic", ["f"])
  derivation.step("wishful", "W", "r", blocks: [Block { assuming: ["f"], shows: "f" }])
  expect resolve(derivation, "x") fails :unknown_goal("x")
  expect resolve(derivation, "gap") fails :unknown_step(Mention { step: "gap", name: "lost" })
  expect resolve(derivation, "unworded") fails :unknown_rule(Mention {
    step: "unworded",
    name: "magic",
  })

  expect resolve(derivation, "wishful") fails :not_an_assumption(Mention {
    step: "wishful",
    name: "f",
  })
}

test "circular reasoning is refused, with the steps in the circle" {
  var derivation = with_a_fact()
  derivation.step("goal", "G", "r", ["hen"])
  derivation.step("hen", "H", "r", ["f", "egg"])
  derivation.step("egg", "E", "r", ["hen"])
  derivation.step("itself", "I", "r", ["itself"])
  expect resolve(derivation, "goal") fails :circular(["hen", "egg"])
  expect resolve(derivation, "itself") fails :circular(["itself"])
}

test "a repeated name or a blank statement is refused, and changes nothing" {
  var derivation = with_a_fact()
  expect derivation.assumption("f", "other") fails :duplicate_step("f")
  expect derivation.rule("r", "other") fails :duplicate_rule("r")
  expect derivation.fact("blank", " \n") fails :blank_statement("blank")
  expect derivation == with_a_fact()
}

test "equal blocks are one node, and a block that assumes nothing is a plain premise" {
  var derivation = with_a_fact()
  derivation.assumption("a", "A")
  derivation.step("goal", "G", "r", blocks: [
    Block { assuming: ["a"], shows: "f" },
    Block { assuming: ["a", "a"], shows: "f" },
    Block { assuming: [], shows: "f" },
  ])

  nodes = resolve(derivation, "goal")
  expect nodes.size == 4
  expect nodes[3].premises is [2, 2, plain] and nodes[plain].kind is :fact
}
