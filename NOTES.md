# Notes

## Open questions
- **When are two steps the same conclusion?** SPEC.md doesn't say. Here it's when their statements are the same text, whatever their ids, since solvers often print a shared lemma once for each use. So one text must not mean two things. Two texts that differ only in their line breaks, or in spaces at the ends of their lines, are different conclusions, though they're printed alike and so seem to be derived twice. Comparing them as they're printed would mend that, but would confuse statements whose layout matters.
- **Are two separate blocks that make the same assumption one scope?** Here they aren't, so each derives what it needs from that assumption. Sharing it would need a block with two conclusions.
- **Which facts does a result depend on, if a conclusion has two different derivations?** Here it's those of the derivation that's shown. The other one is unused, and is dropped with any facts that only it needed.
- **What does "cited again" mean?** Here it's cited from anywhere but straight below. A conclusion needs no number to use the line above it, or the facts that it cites from straight above and the line above those.
- **Should `max_size` refuse a sound derivation that fits, but is slow to lay out?** Here it does, as `too_large`, since otherwise it wouldn't protect against untrusted input. All the rounds of merging together may lay out 16 times as many steps, blocks and premises as `max_size` plus the premises that the goal's reasoning has. They may look up assumptions 16 times as often as that, plus half the square of `max_size`. No random derivation in the tests is refused for that.

## Rules that must always hold
1. Every citation points to an earlier line whose assumptions are still in force, or to a whole closed block.
2. A conclusion that's needed twice in one scope is derived once.
3. Folding never hides a starting fact that the result depends on.
4. The argument ends with my goal, outside every assumption, and has no step that the goal doesn't use.
5. A conclusion is derived in a block only if it depends on one of that block's assumptions.
6. A line has a number exactly when the text refers to it by one, and the numbers count up from 1.
7. Reasoning that's circular, has a gap or leaves an assumption open is refused, and never shown as an argument.
8. Every assumption stands at the top of a block, and the goal depends on none of them.

## Other rules
- A repeated step id, a repeated rule name or a blank statement is refused as it's added, and changes nothing.
- Steps that the goal doesn't use aren't checked for unknown names, circles or open assumptions.
- A step's derived premises are shown first, then its facts, and then its blocks, each in the order given.
- Of two derivations of one conclusion, the one that's read first is kept. The reasons for what's already known or given aren't read. A fact that the goal uses wins over any derivation of the same statement.
- Facts are stated outside every block.
- A block closes assumptions by id, and not by statement. It shows all of them, even unused or known ones. A block that assumes nothing is a plain premise.
- If a block makes an assumption whose id is already in force where the block is shown, steps cite the outer one, and aren't kept in the inner block for its sake.
- A block whose conclusion is already known ends with a line that recalls it.
- A block is cited by the numbers of its first and last lines.
- A routine step is still shown if it's the goal, ends a block, has no premises, or is needed by two lines that are shown.
- An outline says how many steps were folded into a line, and prose doesn't.
- Line breaks in a statement or a wording are written as spaces, including Unicode's other five (VT, FF, NEL, LS and PS). Nothing else is escaped.
- Prose is only wrapped at a single space. Tabs and runs of spaces are kept as they are.
- `max_size` counts steps and blocks before repeats are merged and routine steps are folded. A repeat of what's already known counts as one, without its reasons. By default there's no limit.
- If the goal uses more steps and blocks than `max_size`, that's reported ahead of an open assumption.
