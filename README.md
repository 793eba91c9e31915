# argument

A Stet package that turns a solver's or a rule system's derivation into an argument that a person can read. It drops unused steps, derives each lemma once, folds routine steps away, indents whatever depends on an assumption, and numbers only the lines that are cited again.

Add it to your project with `stet add PATH_TO_THIS_FOLDER local/argument`.

```stet
import local/argument { Block, Derivation }

fn main() {
  var steps = Derivation()
  steps.rule("mp", "by modus ponens")
  steps.rule("if", "by conditional proof")
  steps.routine_rule("and", "by simplification")

  steps.fact("weather", "it is cold and the road is wet")
  steps.fact("law", "a wet road is icy in a frost")
  steps.assumption("frost", "there is a frost")
  steps.step("wet", "the road is wet", "and", ["weather"])
  steps.step("icy", "the road is icy", "mp", ["law", "wet", "frost"])

  block = Block { assuming: ["frost"], shows: "icy" }
  steps.step("goal", "a frost would ice the road", "if", blocks: [block])

  explanation = argument.explain(steps, "goal")
  Console.print(explanation.prose(width: 72))
  Console.print(explanation.outline())
}
```

That prints the prose:

```text
We are given that it is cold and the road is wet (1). We are also given
that a wet road is icy in a frost (2).

    Suppose that there is a frost (3). From this, (1) and (2), it
    follows that the road is icy (4), by modus ponens.

From (3-4), it follows that a frost would ice the road, by conditional
proof.
```

and then the outline:

```text
1. it is cold and the road is wet  [given]
2. a wet road is icy in a frost  [given]
3. | there is a frost  [assumed]
4. | the road is icy  [from 1, 2 and 3, by modus ponens, after 1 routine step]
   a frost would ice the road  [from 3-4, by conditional proof]
```

demo/main.stet is a larger example: a version conflict, with two cases that share a lemma.

## Calls

| Call | What it does |
|-|-|
| `rule(name, wording)` | Gives a rule a phrase that can follow a conclusion. It may be empty. |
| `routine_rule(name, wording)` | The same, for a rule whose steps can be folded away. |
| `fact(id, statement)` | Adds a starting fact. |
| `assumption(id, statement)` | Adds a temporary assumption. |
| `step(id, statement, rule, premises, blocks)` | Adds a conclusion. Each `Block` closes its assumptions, so a proof by cases has one for each case. |
| `explain(derivation, goal, options)` | Returns an `Argument`. It fails with a `Problem` if the goal's reasoning is circular, names something unknown or leaves an assumption open. |
| `prose(width)`, `outline()` | Write the argument in English. Without a width, prose isn't wrapped. |
| `lines` | Holds the argument as data (src/line.stet), for writing HTML or another language yourself. |

Steps and rules can be added in any order. **Steps with the same statement count as the same conclusion,** so don't use one text for two things. They have to match exactly, even in their spaces and line breaks. The package takes your word that each step follows from its premises.

`Options { should_fold: false }` shows the routine steps too.

## Size

A chain of a million steps, each with a new fact, takes a few seconds to explain and write both ways. But some input is much slower. A step has to be repeated in each separate block whose assumption it depends on, so a small derivation can have an exponentially long argument. Blocks that are nested thousands deep can take quadratic memory: 1.4 GB at a depth of 10,000. And where one statement has different derivations, merging them can be contrived to take quadratic or even exponential time, though the argument is short.

If you don't trust the input, pass `Options { max_size: 10_000 }`. Then `explain` fails with `too_large` if it would lay out more steps and blocks than that, or if nesting, repeating and merging them takes far more work than that size should (NOTES.md has the rule). At that limit, the contrived inputs that we tried took under two seconds, or five with four million premises. The worst case still grows with the square of the limit, so keep it modest. Limit the input's own size and the length of its statements too, since `max_size` doesn't, and each line has its own copy of its statement.

## What's proved, checked and tested

The proofs and checks are about the `lines` that `explain` returns. None is about the prose or the outline, or shows that `explain` returns at all.

**Proved:**
- Folding never hides a starting fact, or adds one: the goal's citations lead back to given lines with the same statements, whether or not you ask for folding. That the unfolded argument has the derivation's facts is only tested.
- A line is numbered exactly when it's cited from anywhere but straight below, or begins or ends a cited block. A line still counts as straight below if all that's in between is facts that it cites too. The numbers count up from 1.

**Checked on every call.** `explain` panics if a check fails, and it's proved that no `Argument` gets past them with one of these rules broken. That they never fail is only tested.
- Each citation points to an earlier line whose assumptions are still in force, or to a whole closed block. Each assumption stands at the top of a block.
- No line derives or gives a statement while an earlier line with that statement is in force. Folded steps have no lines, so for them that's only tested, on the unfolded argument.
- The last line states the goal, outside every block. Its citations reach no assumption, except through the block that makes it.

**Only tested,** on examples and on random derivations:
- Each line cites just what its step and its folded steps relied on, and only the derivation's facts are given. Supplying a step twice loses no fact. A step with no premises is never folded, and a recalled line says what the line that it cites does.
- Every step that's shown is used, no block is gone through again while it can be cited, and routine steps are folded wherever they can be.
- A conclusion is derived in a block only if it depends on one of that block's assumptions.
- Circular or incomplete reasoning is refused for a true reason, and sound reasoning is accepted.
- Each line's statement, depth and citations can be read back from the outline and from the prose. Each line break in your words is written as a space, and wrapping changes only where rows end.
- If no two steps state the same thing, nothing is laid out only to be dropped. Supplying steps twice lays out no more reasoning.
- `max_size` refuses what's too large, and changes no argument that it accepts. test/large.stet tries it, and the package's speed, at 100,000 steps.
