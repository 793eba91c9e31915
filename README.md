# argument

A Stet package that turns a solver's or a rule system's derivation into an argument that a person can read. It drops unused steps, derives each lemma once, folds routine steps away, indents whatever depends on an assumption, and numbers only the lines that are cited again.

Add it to your project with `stet add PATH_TO_THIS_FOLDER local/argument`.

```stet
import local/argument { Block, Derivation }

fn main() {
  var steps = Derivation()
  steps.rule("mp", "by modus ponens")
  steps.rule("if", "by conditional proof")
  steps.routine_rule("and", "by simplification")

  steps.fact("weather", "it is cold and the road is wet")
  steps.fact("law", "a wet road is icy in a frost")
  steps.assumption("frost", "there is a frost")
  steps.step("wet", "the road is wet", "and", ["weather"])
  steps.step("icy", "the road is icy", "mp", ["law", "wet", "frost"])

  block = Block { assuming: ["frost"], shows: "icy" }
  steps.step("goal", "a frost would ice the road", "if", blocks: [block])

  explanation = argument.explain(steps, "goal")
  Console.print(explanation.prose(width: 72))
  Console.print(explanation.outline())
}
```

That prints the prose:

```text
We are given that it is cold and the road is wet (1). We are also given
that a wet road is icy in a frost (2).

    Suppose that there is a frost (3). From this, (1) and (2), it
    follows that the road is icy (4), by modus ponens.

From (3-4), it follows that a frost would ice the road, by conditional
proof.
```

and then the outline:

```text
1. it is cold and the road is wet  [given]
2. a wet road is icy in a frost  [given]
3. | there is a frost  [assumed]
4. | the road is icy  [from 1, 2 and 3, by modus ponens, after 1 routine step]
   a frost would ice the road  [from 3-4, by conditional proof]
```

demo/main.stet is a larger example: a version conflict, with two cases that share a lemma.

## Calls

| Call | What it does |
|-|-|
| `rule(name, wording)` | Gives a rule a phrase that can follow a conclusion. It may be empty. |
| `routine_rule(name, wording)` | The same, for a rule whose steps can be folded away. |
| `fact(id, statement)` | Adds a starting fact. |
| `assumption(id, statement)` | Adds a temporary assumption. |
| `step(id, statement, rule, premises, blocks)` | Adds a conclusion. Each `Block` closes its assumptions, so a proof by cases has one for each case. |
| `explain(derivation, goal, options)` | Returns an `Argument`. It fails with a `Problem` if the goal's reasoning is circular, names something unknown or leaves an assumption open, or if one of the `lemmas` isn't a derived step. |
| `prose(width)`, `outline()` | Write the argument in English. Without a width, prose isn't wrapped. |
| `lines` | Holds the argument as data (src/line.stet), for writing HTML or another language yourself. |

Steps and rules can be added in any order. **Steps with the same statement count as the same conclusion,** so don't use one text for two things. They have to match exactly, even in their spaces and line breaks. The package takes your word that each step follows from its premises.

The prose and the outline write each line break in your words as a space, and drop the spaces and tabs beside it and at either end. Nothing else is escaped, so in an outline, a statement that starts with `| ` looks as if it's inside a block. `lines` has your exact words.

`Options { should_fold: false }` shows the routine steps too.

## Making a search readable

A solver's search tends to open with all of its facts, and then cite many at once, from far below. Three options help with that, alone or together. They're off by default, and NOTES.md has their exact rules.

| Option | What it does | Try |
|-|-|-|
| `max_citations` | Shows a routine step if folding it would make a line cite more lines and blocks than this. A step with too many premises of its own may still go over, with nothing folded in. | 4, or 3 for shorter sentences and more of them |
| `facts_in_place` | Gives each fact straight above the first line that cites it, even inside a block, and again if it's needed after that block has closed. | `true`, if there are blocks |
| `remind_beyond` | Has prose repeat a statement that it cites by number from more than this many lines below. | 5, or 10 if your statements are long |

demo/talks.stet searches for a way to fit three talks into two slots. Without the options, its argument opens with six facts. With `Options { max_citations: 4, facts_in_place: true, remind_beyond: 5 }`, it's:

```text
    Suppose that A is in slot 1 (1). And since A can't share slot 1 with
    C, it follows that C is not in slot 1 (2).

        Suppose that B is in slot 2 (3). From this and (2), and since B
        can't share slot 2 with C and C needs a slot, it follows that
        the talks don't fit (4).

    From (1: A is in slot 1) and (3-4), and since A can't share slot 1
    with B and B needs a slot, it follows that the talks don't fit (5).

    Suppose that A is in slot 2 (6). And since A can't share slot 2 with
    C, it follows that C is not in slot 2 (7).

        Suppose that B is in slot 1 (8). From this and (7), and since B
        can't share slot 1 with C and C needs a slot, it follows that
        the talks don't fit (9).

    From (6: A is in slot 2) and (8-9), and since A can't share slot 2
    with B and B needs a slot, it follows that the talks don't fit (10).

From (1-5) and (6-10), and since A needs a slot, it follows that the
talks don't fit.
```

`stet run demo/talks.stet -- 6` does the same for six talks in five slots.

## Opening with your lemmas

A conclusion normally turns up where it's first needed. To set out your key lemmas first, list their ids in `lemmas`:

```stet
var steps = Derivation()
steps.rule("so", "")
steps.fact("last", "n ends in 4")
steps.fact("sum", "n's digits add up to 9")
steps.step("two", "2 divides n", "so", ["last"])
steps.step("three", "3 divides n", "so", ["sum"])
steps.step("six", "6 divides n", "so", ["two", "three"])

Console.print(argument.explain(steps, "six", argument.Options { lemmas: ["three"] }).outline())
```

```text
   n's digits add up to 9  [given]
1. 3 divides n  [from the line above]
   n ends in 4  [given]
   2 divides n  [from the line above]
   6 divides n  [from 1 and the line above]
```

They come in the order listed, each straight after whatever it needs that isn't shown yet. Each has a line of its own, even if its rule is routine. An id that names a fact, an assumption or nothing fails with `not_a_conclusion`.

The argument's other rules still hold, so:
- A lemma that the goal doesn't use is left out, with no warning. So is one that only serves a conclusion's second derivation, which is dropped.
- Naming a step that isn't shown moves any shown step with the same statement. That goes for a dead end too, so take care with a statement such as "contradiction".
- A lemma that depends on an assumption stays in its block. It comes first there, and the whole block moves forward. Ahead of the block come what the lemma needs, then any later lemmas that the block needs, and then the rest of what it needs.
- If several blocks derive a lemma, only the first moves forward, even if another would show it sooner. To choose another, name a step that only that block has.
- If an earlier block derives the same thing, it cites your lemma instead. But if that would lose a starting fact or any of your lemmas, yours waits until after that block, and so do its facts. A lemma counts as lost if it would only be derived under other assumptions than it had, or more of them.

Your list is the order of priority. Each move is judged after those listed before it, so adding a lemma at the end never makes an earlier one wait, unless the new one would otherwise be lost. If a lemma waits and you'd rather it didn't, try another order. NOTES.md has the exact rules.

## Size

A chain of a million steps, each with a new fact, takes a few seconds to explain and write both ways, with or without those three options or a thousand lemmas. Blocks can share their assumptions' ids freely: 200,000 steps that do take 0.25 GB. But some input is much slower:
- A step has to be repeated in each separate block whose assumption it depends on, so a small derivation can have an exponentially long argument. A search that caches its results is enough. One of 120 steps became four million lines, in 2 GB, so `max_size` is worth setting even for input that you trust.
- Blocks that are nested thousands deep can take quadratic time, and their indentation makes the text as large.
- Where one statement has different derivations, merging them can be contrived to take quadratic or even exponential time, though the argument is short.
- If any statement is derived both in a block and outside it, each lemma and each wait can take a pass over the argument. Most take far less. But a million steps took 30 s, where each of a thousand lemmas was in a block that needed the next one's.

If you don't trust the input, pass `Options { max_size: 10_000 }`. Then `explain` fails with `too_large` if it would lay out more steps and blocks than that, or if nesting, repeating and merging them takes far more work than that size should (NOTES.md has the rule). At that limit, the contrived inputs that we tried took under two seconds, or five with four million premises. The worst case still grows with the square of the limit, so keep it modest. Limit the input's own size and the length of its statements too, since `max_size` doesn't, and each line has its own copy of its statement.

`max_size` either refuses a call or changes nothing. It doesn't count what the other options add. `facts_in_place` can add a line for each premise, and `remind_beyond` a statement: 2,000 blocks that each use the same 2,000 facts fit that limit, and in place they make four million lines and take 1.5 GB. Where routine steps are shared, the time can also grow with `max_citations`, so keep that small too. If `lemmas` brings out repeats, merging them has its own allowance of work, and beyond that the call fails with `too_large`. That's the only way that another option changes what `max_size` accepts.

## What's proved, checked and tested

The proofs and checks are about the `lines` that `explain` returns. None is about the prose or the outline, or shows that `explain` returns at all.

The rules on starting facts compare an argument with the plain one, which has no folding and no lemmas. That the plain one has your derivation's facts is only tested. If a conclusion has two derivations, it may show just one, and leave out the facts that only the other needs.

**Proved:**
- Folding never hides a starting fact, or adds one. With any mix of `should_fold`, `max_citations`, `facts_in_place` and `remind_beyond`, the goal's citations lead back to the same facts.
- A line is numbered exactly when it begins or ends a cited block, or is cited from anywhere but straight below. "Straight below" skips over facts that the lower line cites too. The numbers count up from 1.
- Reasoning that's accepted without `lemmas` fails with `not_a_conclusion` exactly when one of the ids names a fact, an assumption or nothing. Otherwise it's accepted, unless you set `max_size` and it fails with `too_large`. That your lemmas are shown, and where, is only tested.

**Checked on every call.** `explain` panics if a check fails, and it's proved that no `Argument` gets past them with one of these rules broken. That they never fail is only tested.
- Each citation points to an earlier line whose assumptions are still in force, or to a whole closed block. Each assumption stands at the top of a block.
- No line derives or gives a statement while an earlier line with that statement is in force. Folded steps have no lines, so for them that's only tested, on the unfolded argument.
- The last line states the goal, outside every block. Its citations reach no assumption, except through the block that makes it.
- No line that lists a folded step has more citations than `max_citations`. That each folded step is listed is only tested.
- With any `lemmas`, the goal leads back to the same starting facts as with none.

**Only tested,** on examples and on random derivations:
- Each line cites just what its step and its folded steps relied on, and only the derivation's facts are given. Supplying a step twice loses no fact. A step with no premises is never folded, and a recalled line says what the line that it cites does.
- Every step that's shown is used, no block is gone through again while it can be cited, and routine steps are folded wherever they can be.
- `max_citations` changes no argument that's within it, and only shows a step that wouldn't fit its line, or that two lines then need. Where branches share nothing, it folds what a slow model does.
- `facts_in_place` gives each fact where NOTES.md says, and moves no conclusion. `remind_beyond` repeats just the statements that are far enough back, and changes nothing else.
- `lemmas` come in the order listed, and none is folded. Where each statement has one derivation and no lemma depends on an assumption, the lines outside blocks come in a slow model's order. With lemmas in blocks too, a line only comes before one for its sake or an earlier one's. A refusal names the first bad id, and any problem that the argument has without lemmas comes ahead of it.
- No lemma is lost. Adding one makes no earlier one wait, unless the new one would be lost, and a waiting lemma's facts wait with it. That a lemma only waits when it has to is tested just on examples.
- A conclusion is derived in a block only if it depends on one of that block's assumptions.
- Circular or incomplete reasoning is refused for a true reason, and sound reasoning is accepted.
- Each line's statement, depth and citations can be read back from the outline and from the prose. Each line break in your words is written as a space, and wrapping changes only where rows end.
- If no two steps state the same thing, nothing is laid out only to be dropped. Supplying steps twice lays out no more reasoning.
- `max_size` refuses what's too large, and changes no argument that it accepts, whatever the other options are. test/large.stet tries it, and the package's speed, at 100,000 steps, and test/memory.stet measures memory where blocks share their assumptions.
