# argument

Solvers and rule systems can say why something holds, but their raw derivations are too tangled to read. This Stet package turns a derivation into a numbered argument for a person. It drops unused steps, derives each conclusion once, folds routine steps away, indents whatever depends on an assumption, and numbers only the lines that are cited again.

## Explaining a derivation

Add the package to your project with `stet add PATH_TO_THIS_FOLDER local/argument`. Then save this program as frost.stet, and run it with `stet run frost.stet`.

```stet
import local/argument { Block, Derivation }

fn main() {
  var steps = Derivation()
  steps.rule("mp", "by modus ponens")
  steps.rule("if", "by conditional proof")
  steps.routine_rule("and", "by simplification")

  steps.fact("weather", "it is cold and the road is wet")
  steps.fact("law", "a wet road is icy in a frost")
  steps.assumption("frost", "there is a frost")
  steps.step("wet", "the road is wet", "and", ["weather"])
  steps.step("icy", "the road is icy", "mp", ["law", "wet", "frost"])

  block = Block { assuming: ["frost"], shows: "icy" }
  steps.step("goal", "a frost would ice the road", "if", blocks: [block])

  explanation = argument.explain(steps, "goal")
  Console.print(explanation.prose(width: 72))
  Console.print(explanation.outline())
}
```

That prints the prose:

```text
We are given that it is cold and the road is wet (1). We are also given
that a wet road is icy in a frost (2).

    Suppose that there is a frost (3). From this, (1) and (2), it
    follows that the road is icy (4), by modus ponens.

From (3-4), it follows that a frost would ice the road, by conditional
proof.
```

and then the outline:

```text
1. it is cold and the road is wet  [given]
2. a wet road is icy in a frost  [given]
3. | there is a frost  [assumed]
4. | the road is icy  [from 1, 2 and 3, by modus ponens, after 1 routine step]
   a frost would ice the road  [from 3-4, by conditional proof]
```

For a larger example, run `stet run demo/main.stet` in this folder. It explains a version conflict, with two cases that share a conclusion.

## Calls

You can add steps and rules to a `Derivation` in any order.

| Call | What it does |
|-|-|
| `rule(name, wording)` | Gives a rule a phrase that can follow a conclusion. If that's blank, the rule goes unmentioned. |
| `routine_rule(name, wording)` | Adds a rule whose steps can be folded away. |
| `fact(id, statement)` | Adds a starting fact. |
| `assumption(id, statement)` | Adds a temporary assumption. |
| `step(id, statement, rule, premises, blocks)` | Adds a conclusion. Each `Block` closes its assumptions, so a proof by cases has one for each case. |
| `explain(derivation, goal, options)` | Returns an `Argument`. It fails with a `Problem` if the goal's reasoning is circular, names something unknown or leaves an assumption open. |
| `prose(width)`, `outline()` | Write the argument in English. Without a width, prose isn't wrapped. |
| `lines` | Holds the argument as data (src/line.stet), with your exact words, so that you can write HTML or another language yourself. |

There are three things to watch for:
- **The package takes your word that each step follows from its premises.**
- **Steps with the same statement are the same conclusion,** so don't use one text for two things. The texts have to match exactly, even in their spaces and line breaks. If a conclusion has two derivations, one may be dropped, along with any facts that only it needed.
- **Your words aren't escaped.** In an outline, a statement that starts with `| ` looks as if it's inside a block. The prose and the outline only write each line break as a space, and drop the spaces and tabs beside it and at either end.

## Options

Pass any mix of these to `explain`, as in `argument.Options { max_citations: 4 }`. All but `should_fold` are off by default. NOTES.md has their finer rules.

| Option | What it does |
|-|-|
| `should_fold` | If it's `false`, routine steps are shown like any others. |
| `max_citations` | Shows a routine step if folding it would make a line cite more lines and blocks than this. A step with too many premises of its own may still go over, with nothing folded in. Try 4. |
| `facts_in_place` | Gives each fact straight above the first line that cites it, even inside a block, and again if it's needed after that block has closed. |
| `remind_beyond` | Has prose repeat a statement that it cites by number from more than this many lines below. Try 5. |
| `lemmas` | Opens the argument with the conclusions whose ids you list. |
| `max_size` | Refuses an argument that's too large. |

### Making a search readable

A solver's search tends to open with all of its facts, and then cite many at once, from far below. demo/talks.stet searches for a way to fit three talks into two slots. Without options, its argument opens with six facts. With `Options { max_citations: 4, facts_in_place: true, remind_beyond: 5 }`, it reads:

```text
    Suppose that A is in slot 1 (1). And since A can't share slot 1 with
    C, it follows that C is not in slot 1 (2).

        Suppose that B is in slot 2 (3). From this and (2), and since B
        can't share slot 2 with C and C needs a slot, it follows that
        the talks don't fit (4).

    From (1: A is in slot 1) and (3-4), and since A can't share slot 1
    with B and B needs a slot, it follows that the talks don't fit (5).

    Suppose that A is in slot 2 (6). And since A can't share slot 2 with
    C, it follows that C is not in slot 2 (7).

        Suppose that B is in slot 1 (8). From this and (7), and since B
        can't share slot 1 with C and C needs a slot, it follows that
        the talks don't fit (9).

    From (6: A is in slot 2) and (8-9), and since A can't share slot 2
    with B and B needs a slot, it follows that the talks don't fit (10).

From (1-5) and (6-10), and since A needs a slot, it follows that the
talks don't fit.
```

`stet run demo/talks.stet` prints that, and `stet run demo/talks.stet -- 6` does the same for six talks in five slots.

### Opening with your lemmas

A conclusion normally turns up where it's first needed. Those in `lemmas` come first, in the order listed, each straight after whatever it needs that isn't shown yet. Each has a line of its own, even if its rule is routine.

```stet
import local/argument { Derivation, Options }

fn main() {
  var steps = Derivation()
  steps.rule("so", "")
  steps.fact("last", "n ends in 4")
  steps.fact("sum", "n's digits add up to 9")
  steps.step("two", "2 divides n", "so", ["last"])
  steps.step("three", "3 divides n", "so", ["sum"])
  steps.step("six", "6 divides n", "so", ["two", "three"])

  Console.print(argument.explain(steps, "six", Options { lemmas: ["three"] }).outline())
}
```

That prints:

```text
   n's digits add up to 9  [given]
1. 3 divides n  [from the line above]
   n ends in 4  [given]
   2 divides n  [from the line above]
   6 divides n  [from 1 and the line above]
```

A lemma doesn't always come first:
- If the argument doesn't use it, it's left out, with no warning.
- If it depends on an assumption, it stays in its block, and the whole block moves forward.
- If an earlier block derives the same thing, your lemma may have to wait until after that block, so that no fact or lemma is lost. Your list is the order of priority, so another order may spare it.

Naming a step that isn't shown moves any shown step with the same statement. That goes for a dead end too, so take care with a statement such as "contradiction".

### Limiting the size

A chain of a million steps takes a few seconds to explain and write. But a step is repeated in each separate block whose assumption it depends on, so **a small derivation can have an exponentially long argument.** An ordinary search that caches its results is enough to cause that. It can also be slow to nest blocks thousands deep, to merge many derivations of the same statements, or to name many lemmas when some statement is derived both in a block and outside it.

So set a limit, such as `Options { max_size: 10_000 }`, even for input that you trust. Then `explain` fails with `too_large` if it would lay out more steps and blocks than that, or would take far more work than that size should. Keep the limit modest, since the worst case grows with its square.

If you don't trust the input, also limit its own size and the length of its statements, since `max_size` doesn't. Nor does it count what other options add. `facts_in_place` can add a line for each premise, `remind_beyond` can add a statement for each, and a high `max_citations` can take longer.

## What's proved and what's only tested

The proofs and checks are about the `lines` that `explain` returns. None is about the prose or the outline, or shows that `explain` returns at all.

**These are proved:**
- Folding never hides a starting fact, or adds one. With any mix of `should_fold`, `max_citations`, `facts_in_place` and `remind_beyond`, the goal's citations lead back to the same facts as in the plain argument, which has no folding and no lemmas.
- A line is numbered exactly when it begins or ends a cited block, or is cited from anywhere but straight below. "Straight below" skips over facts that the lower line cites too. The numbers count up from 1.
- Reasoning that's accepted without `lemmas` fails with `not_a_conclusion` exactly when one of their ids names a fact, an assumption or nothing. Otherwise it's accepted, unless you set `max_size` and it fails with `too_large`.

**These are checked on every call.** `explain` panics if a check fails, and it's proved that no `Argument` gets past them with one of these rules broken. That they never fail is only tested.
- Each citation points to an earlier line whose assumptions are still in force, or to a whole closed block. Each assumption stands at the top of a block.
- No line derives or gives a statement while an earlier line with that statement is in force.
- The last line states the goal, outside every block. Its citations reach no assumption, except through the block that makes it.
- No line that lists a folded step has more citations than `max_citations`.
- With any `lemmas`, the goal leads back to the same starting facts as with none.

**Everything else is only tested,** on examples and on random derivations. That includes these:
- The plain argument has your derivation's facts, and each line cites just what its step and its folded steps relied on.
- Every step that's shown is used, and is in a block only if it depends on one of that block's assumptions.
- Routine steps are folded wherever they can be. Each is listed by its line, and none derives what's already known.
- Circular or incomplete reasoning is refused for a true reason, and sound reasoning is accepted.
- Each line's statement, depth and citations can be read back from the outline and from the prose.
- `max_citations`, `facts_in_place` and `remind_beyond` follow their rules, and change nothing else.
- Your lemmas come in the order listed, and none is folded or lost. That one only waits when it has to is tested just on examples.
- `max_size` refuses what's too large, and changes no argument that it accepts. The scripts in test/ try it, and the package's speed and memory, on large derivations.

To check all of this, run `stet prove --thorough` and then `stet test --thorough --scripts`. To read the code, start with argument.stet and then src/arranging.stet, which runs the passes.
