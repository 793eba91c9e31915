# argument

A Stet package that turns a solver's or a rule system's derivation into an argument that a person can read. It drops unused steps, derives each lemma once, folds routine steps away, indents whatever depends on an assumption, and numbers only the lines that are cited again.

Add it to your project with `stet add PATH_TO_THIS_FOLDER local/argument`.

```stet
import local/argument { Block, Derivation }

fn main() {
  var steps = Derivation()
  steps.rule("mp", "by modus ponens")
  steps.rule("if", "by conditional proof")
  steps.routine_rule("and", "by simplification")

  steps.fact("weather", "it is cold and the road is wet")
  steps.fact("law", "a wet road is icy in a frost")
  steps.assumption("frost", "there is a frost")
  steps.step("wet", "the road is wet", "and", ["weather"])
  steps.step("icy", "the road is icy", "mp", ["law", "wet", "frost"])

  block = Block { assuming: ["frost"], shows: "icy" }
  steps.step("goal", "a frost would ice the road", "if", blocks: [block])

  explanation = argument.explain(steps, "goal")
  Console.print(explanation.prose(width: 72))
  Console.print(explanation.outline())
}
```

That prints the prose:

```text
We are given that it is cold and the road is wet (1). We are also given
that a wet road is icy in a frost (2).

    Suppose that there is a frost (3). From this, (1) and (2), it
    follows that the road is icy (4), by modus ponens.

From (3-4), it follows that a frost would ice the road, by conditional
proof.
```

and then the outline:

```text
1. it is cold and the road is wet  [given]
2. a wet road is icy in a frost  [given]
3. | there is a frost  [assumed]
4. | the road is icy  [from 1, 2 and 3, by modus ponens, after 1 routine step]
   a frost would ice the road  [from 3-4, by conditional proof]
```

demo/main.stet is a larger example: a version conflict, with two cases that share a lemma.

## Calls

| Call | What it does |
|-|-|
| `rule(name, wording)` | Gives a rule a phrase that can follow a conclusion. It may be empty. |
| `routine_rule(name, wording)` | The same, for a rule whose steps can be folded away. |
| `fact(id, statement)` | Adds a starting fact. |
| `assumption(id, statement)` | Adds a temporary assumption. |
| `step(id, statement, rule, premises, blocks)` | Adds a conclusion. Each `Block` closes its assumptions, so a proof by cases has one for each case. |
| `explain(derivation, goal, options)` | Returns an `Argument`. It fails with a `Problem` if the goal's reasoning is circular, names something unknown or leaves an assumption open. |
| `prose(width)`, `outline()` | Write the argument in English. Without a width, prose isn't wrapped. |
| `lines` | Holds the argument as data (src/line.stet), for writing HTML or another language yourself. |

Steps and rules can be added in any order. **Steps with the same statement count as the same conclusion,** so don't use one text for two things. The package takes your word that each step follows from its premises.

`Options { should_fold: false }` shows the routine steps too.

## Size

A chain of a million steps, each with a new fact, takes about five seconds to explain and write both ways. But a step has to be repeated in each separate block whose assumption it depends on, so a small derivation can have an exponentially long argument. If you don't trust the input, pass `Options { max_size: 10_000 }`, and `explain` fails once it has laid out more steps and blocks than that.

## What's proved, checked and tested

**Proved,** of calls that return:
- Folding never hides a starting fact: if the goal's premises led back to a fact before folding, they still do afterward. The layout before folding, and writing the lines afterward, are only tested.
- A line is numbered exactly when it's cited from anywhere but straight below, or begins or ends a cited block. The numbers count up from 1. Printing them is only tested.

**Checked on every call:** each citation in `lines` points to an earlier line whose assumptions are still in force, or to a whole closed block. The check is proved to let no other citation through, and `explain` panics if it fails. That it never fails is only tested.

**Only tested,** on examples and on random derivations:
- A conclusion is never derived where it's already known.
- The goal comes last, every step that's shown is used, and without folding, each cites just its own premises.
- A conclusion is derived in a block only if it depends on one of that block's assumptions.
- Circular or incomplete reasoning is refused, and sound reasoning is accepted.
- An outline's citations can be read back from its text. Prose states each line once, and refers to exactly the numbers that it gives.
