// Explains derivations of a solver's size, in each shape that could overflow the stack or take
// quadratic time.

import argument { Block, Derivation, Options, explain }

fn main() {
  size = if Env.args() is [word] {
    word.to_int() else panic("the size is a number")
  } else {
    100_000
  }

  check("a chain", chain(size, "plain"), 2 * size + 2)
  check("a routine chain", chain(size, "routine"), size + 2)
  check("routine diamonds", diamonds(size), 2)
  check("one wide step", wide(size), size + 1)
  check("one wide block", wide_block(size), 2 * size + 2)
  check("learned clauses", learned_clauses(size), 3 * size + 2)
  check("a cascade of merges", cascade(size / 4), 3 * (size / 4) + 2)
  check("a repeated premise", repeated_premise(size / 100, size), 3 * (size / 100) + 1)
  check("nested blocks", nested(size.isqrt()), 2 * size.isqrt() + 2)

  readable = Options { max_citations: 3, facts_in_place: true, remind_beyond: 10 }
  check("a readable chain", chain(size, "routine"), size + size.ceil_div(2) + 1, readable)
  check("readable learned clauses", learned_clauses(size), 3 * size + 2, readable)

  // A high limit mustn't make each step go through all that has been folded so far.
  roomy = Options { ..readable, max_citations: 2 * size / 3 }
  check("a chain with a high limit", chain(size, "routine"), size + 3, roomy)
  check("a chain of diamonds with a high limit", diamond_chain(size), size + 3, roomy)

  // The chain's last step is among these.
  named = Options { lemmas: List.filled_by(1_000, i => "s{size - i * size / 1_000}") }
  named_count = Set.of(named.lemmas).size
  rising = Options { ..readable, lemmas: named.lemmas.reversed() }
  check("a chain with lemmas", chain(size, "plain"), 2 * size + 2, rising)
  check("a routine chain with lemmas", chain(size, "routine"), size + 2 + named_count, named)

  in_blocks = Options { lemmas: List.filled_by(size, i => "c{i + 1}") }
  check("a lemma in every block", learned_clauses(size), 3 * size + 2, in_blocks)

  falling = Options { lemmas: in_blocks.lemmas.reversed() }
  check("blocks that each need the next lemma's", side_lemmas(size), 4 * size + 2, falling)

  pairs = size / 8
  rederived = Options { lemmas: List.filled_by(2 * pairs, i => "l{i}") }
  check("lemmas that blocks derive too", derived_twice(2 * pairs), 7 * pairs + 3, rederived)

  waiting = Options { lemmas: rederived.lemmas[..pairs] }
  check("lemmas that would free a step", freeing(pairs), 6 * pairs + 2, waiting)

  // Without a limit, the first would have more than 2^60 lines, and the second would take
  // quadratic time. The third has too many steps to begin with.
  check_refused("doubling blocks", doubling(60), size)
  check_refused("a backward cascade", backward_cascade(size / 10), size)
  check_refused("separate assumptions", separate_assumptions(size / 4), size / 10)

  // A premise is slow if it depends on many assumptions, or is used many blocks inside them. Only
  // having a great many such premises is refused.
  for used in [1, 500, 1_000, 1_500] {
    name = "deep steps with {used} in use"
    check_refused("dense, {name}", deep_and_dense(3_000, 400, used), 10_000)
    check_accepted("sparse, {name}", deep_and_dense(3_000, 40, used), 10_000)
  }

  check_accepted("dense, shallow steps", deep_and_dense(50, 1_000, 10), 10_000)
  check_accepted("fewer separate assumptions", separate_assumptions(2_499), 10_000)
}

fn check(name: Str, derivation: Derivation, line_count: Int, options: Options = Options {}) {
  start = Clock.monotonic()
  made = explain(derivation, "goal", options)
  bytes = made.outline().size + made.prose(80).size
  report(name, "{made.lines.size} lines, {bytes} bytes", Clock.monotonic() - start)
  if made.lines.size != line_count { panic("the argument has the wrong number of lines") }
}

fn check_accepted(name: Str, derivation: Derivation, max_size: Size) {
  start = Clock.monotonic()
  _ = explain(derivation, "goal", Options { max_size })
  report(name, "accepted", Clock.monotonic() - start)
}

fn check_refused(name: Str, derivation: Derivation, max_size: Size) {
  start = Clock.monotonic()
  _ = explain(derivation, "goal", Options { max_size }) catch :too_large(_) {
    report(name, "refused", Clock.monotonic() - start)
    return
  }

  panic("the limit was ignored")
}

// At the default size, each shape takes under a second. The rest is room for a slow machine.
fn report(name: Str, outcome: Str, time: Duration) {
  Console.print("{name}: {outcome}, {time}")
  if time > 30s { panic("that took too long") }
}

fn started() -> Derivation {
  var derivation = Derivation()
  derivation.rule("plain", "by rule")
  derivation.routine_rule("routine", "by routine")
  derivation.fact("s0", "S0")
  derivation
}

// Each step takes in a new fact.
fn chain(size: Int, rule: Str) -> Derivation {
  var derivation = started()
  for i in 1..=size {
    derivation.fact("f{i}", "F{i}")
    derivation.step("s{i}", "S{i}", rule, ["s{i - 1}", "f{i}"])
  }

  derivation.step("goal", "G", "plain", ["s{size}"])
  derivation
}

// Each step uses the two before it.
fn diamonds(size: Int) -> Derivation {
  var derivation = started()
  for i in 1..=size {
    derivation.step("s{i}", "S{i}", "routine", ["s{i - 1}", "s{max(i - 2, 0)}"])
  }

  derivation.step("goal", "G", "plain", ["s{size}"])
  derivation
}

// Each step takes in a new fact, and reaches the one before by two branches.
fn diamond_chain(size: Int) -> Derivation {
  var derivation = started()
  for i in 1..=size {
    derivation.fact("f{i}", "F{i}")
    derivation.step("x{i}", "X{i}", "routine", ["s{i - 1}"])
    derivation.step("y{i}", "Y{i}", "routine", ["s{i - 1}"])
    derivation.step("s{i}", "S{i}", "routine", ["x{i}", "y{i}", "f{i}"])
  }

  derivation.step("goal", "G", "plain", ["s{size}"])
  derivation
}

// Every fact is supplied twice.
fn wide(size: Int) -> Derivation {
  var derivation = started()
  for i in 0..2 * size { derivation.fact("f{i}", "F{i / 2}") }
  derivation.step("goal", "G", "plain", List.filled_by(2 * size, i => "f{i}"))
  derivation
}

// Each step takes in one more of the block's assumptions.
fn add_wide_block(edit derivation: Derivation, size: Int) -> Block {
  var block = Block { assuming: [], shows: "s{size}" }
  for i in 1..=size {
    derivation.assumption("a{i}", "A{i}")
    derivation.step("s{i}", "S{i}", "plain", ["s{i - 1}", "a{i}"])
    block.assuming.push("a{i}")
  }

  block
}

fn wide_block(size: Int) -> Derivation {
  var derivation = started()
  block = add_wide_block(edit derivation, size)
  derivation.step("goal", "G", "plain", blocks: [block])
  derivation
}

// Each lemma's block makes the same assumption, and uses the lemma before.
fn learned_clauses(size: Int) -> Derivation {
  var derivation = started()
  derivation.assumption("a", "A")
  for i in 1..=size {
    derivation.step("c{i}", "C{i}", "plain", ["a", "s{i - 1}"])
    derivation.step("s{i}", "S{i}", "plain", blocks: [Block { assuming: ["a"], shows: "c{i}" }])
  }

  derivation.step("goal", "G", "plain", ["s{size}"])
  derivation
}

// Each block needs the one before, but the lemma in it doesn't.
fn side_lemmas(size: Int) -> Derivation {
  var derivation = started()
  derivation.assumption("a", "A")
  for i in 1..=size {
    derivation.step("c{i}", "C{i}", "plain", ["a"])
    derivation.step("d{i}", "D{i}", "plain", ["c{i}", "s{i - 1}"])
    derivation.step("s{i}", "S{i}", "plain", blocks: [Block { assuming: ["a"], shows: "d{i}" }])
  }

  derivation.step("goal", "G", "plain", ["s{size}"])
  derivation
}

// Each lemma is derived in a block first. In every other one, that's the only use of a fact.
fn derived_twice(count: Int) -> Derivation {
  var derivation = started(), blocks = List<Block>()
  for i in 0..count {
    derivation.fact("f{i}", "F{i}")
    derivation.assumption("a{i}", "A{i}")
    derivation.step("early{i}", "L{i}", "plain", ["a{i}", if i % 2 == 0 { "f{i}" } else { "s0" }])
    derivation.step("l{i}", "L{i}", "plain", ["s0"])
    blocks.push(Block { assuming: ["a{i}"], shows: "early{i}" })
  }

  derivation.step("cases", "C", "plain", blocks: blocks)
  derivation.step("goal", "G", "plain", ["cases"] + List.filled_by(count, i => "l{i}"))
  derivation
}

// Moving a lemma would free a step from its block, and that would replace the only use of a fact.
fn freeing(count: Int) -> Derivation {
  var derivation = started(), blocks = List<Block>(), premises: List<Text> = ["cases"]
  for i in 0..count {
    derivation.fact("f{i}", "F{i}")
    derivation.assumption("a{i}", "A{i}")
    derivation.step("early{i}", "L{i}", "plain", ["a{i}"])
    derivation.step("freed{i}", "X{i}", "plain", ["early{i}"])
    derivation.step("l{i}", "L{i}", "plain")
    derivation.step("x{i}", "X{i}", "plain", ["f{i}"])
    blocks.push(Block { assuming: ["a{i}"], shows: "freed{i}" })
    premises.append(["l{i}", "x{i}"])
  }

  derivation.step("cases", "C", "plain", blocks: blocks)
  derivation.step("goal", "G", "plain", premises)
  derivation
}

// Each block derives from its assumption what's already known. Merging that frees the next step
// from the block, and only then is it known in the next block.
fn add_cascade(edit derivation: Derivation, count: Int, also_using: [Text]) -> List<Block> {
  var blocks = List<Block>()
  for i in 0..count {
    derivation.assumption("a{i}", "A{i}")
    derivation.step("again{i}", "S{i}", "plain", ["a{i}"])
    derivation.step("s{i + 1}", "S{i + 1}", "plain", ["again{i}"])
    derivation.step("c{i}", "C{i}", "plain", also_using + ["s{i + 1}", "a{i}"])
    blocks.push(Block { assuming: ["a{i}"], shows: "c{i}" })
  }

  blocks
}

fn cascade(count: Int) -> Derivation {
  var derivation = started()
  blocks = add_cascade(edit derivation, count, [])
  derivation.step("goal", "G", "plain", ["s0"], blocks)
  derivation
}

// The blocks are read backward, inside another. So each freed step is lifted above a block that has
// already been merged, which takes another round.
fn backward_cascade(count: Int) -> Derivation {
  var derivation = started()
  derivation.assumption("outer", "O")
  blocks = add_cascade(edit derivation, count, ["outer"])
  derivation.step("all", "L", "plain", blocks: blocks.reversed())
  derivation.step("goal", "G", "plain", ["s0"], [Block { assuming: ["outer"], shows: "all" }])
  derivation
}

// Each assumption of a wide block has a block of its own too, so none can stand for another.
fn separate_assumptions(count: Int) -> Derivation {
  var derivation = started()
  wide_one = add_wide_block(edit derivation, count)
  narrow = wide_one.assuming.map(id => Block { assuming: [id], shows: id })
  derivation.step("goal", "G", "plain", blocks: narrow + [wide_one])
  derivation
}

// One step names its premise over and over, and has to be repeated in every block.
fn repeated_premise(block_count: Int, mentions: Int) -> Derivation {
  var derivation = started()
  derivation.assumption("a", "A")
  derivation.step("x", "X", "plain", List<Text>.filled(mentions, "a"))
  for i in 0..block_count { derivation.assumption("b{i}", "B{i}") }
  blocks = List.filled_by(block_count, i => Block { assuming: ["a", "b{i}"], shows: "x" })
  derivation.step("goal", "G", "plain", blocks: blocks)
  derivation
}

// Has a step n0 that uses every assumption.
fn with_assumptions(count: Int, also_using: List<Text> = []) -> Derivation {
  var derivation = started()
  for i in 0..count { derivation.assumption("a{i}", "A{i}") }
  derivation.step("n0", "N0", "plain", also_using + List.filled_by(count, i => "a{i}"))
  derivation.step("goal", "G", "plain", ["n{count}"])
  derivation
}

fn nested(depth: Int, also_using: List<Text> = []) -> Derivation {
  var derivation = with_assumptions(depth, also_using)
  for i in 0..depth {
    block = Block { assuming: ["a{i}"], shows: "n{i}" }
    derivation.step("n{i + 1}", "N{i + 1}", "plain", blocks: [block])
  }

  derivation
}

// In the innermost block, each of `count` steps uses `count` lemmas. Each lemma depends on the odd
// or the even ones among the outermost assumptions, `used` of them in all.
fn deep_and_dense(depth: Int, count: Int, used: Int) -> Derivation {
  var derivation = nested(depth, List.filled_by(count, i => "x{i}"))
  for half in 0..2 {
    assumptions = List.filled_by(used, i => "a{depth - 1 - 2 * i - half}")
    derivation.step("h{half}", "H{half}", "plain", assumptions)
  }

  lemmas = List.filled_by(count, i => "l{i}")
  for i in 0..count {
    derivation.step("l{i}", "L{i}", "plain", ["h{i % 2}"])
    derivation.step("x{i}", "X{i}", "plain", lemmas + ["a0"])
  }

  derivation
}

// At each level, two blocks make the same assumption, and both need the level inside.
fn doubling(depth: Int) -> Derivation {
  var derivation = with_assumptions(depth)
  for i in 0..depth {
    derivation.step("m{i}", "M{i}", "plain", ["n{i}"])
    blocks = ["n{i}", "m{i}"].map(shows => Block { assuming: ["a{i}"], shows })
    derivation.step("n{i + 1}", "N{i + 1}", "plain", blocks: blocks)
  }

  derivation
}
