# Notes

## Rules that must always hold
These hold with any mix of options.

1. Every citation points to an earlier line whose assumptions are still in force, or to a whole closed block.
2. A conclusion that's needed twice in one scope is derived once.
3. The goal leads back to the same starting facts whatever the options are, so folding never hides one.
4. The argument ends with my goal, outside every block, and has no step that the goal doesn't use. Every assumption stands at the top of a block, and the goal depends on none of them.
5. A conclusion is derived in a block only if it depends on one of that block's assumptions.
6. A line has a number exactly when the text refers to it by one, and the numbers count up from 1.
7. Reasoning that's circular, has a gap or leaves an assumption open is refused, and never shown as an argument.
8. No line with a step folded into it cites more than my `max_citations`.
9. `max_size` either refuses the call or changes nothing.
10. My lemmas come as early as they can, taken in the order that I list them.
11. Naming lemmas never loses one that the argument derives without them.
12. Adding a lemma to the end of my list never makes an earlier one wait for a block, unless the new one would otherwise be lost.

## Other rules
These are the ones that neither SPEC.md nor README.md gives.

- A repeated step id, a repeated rule name or a blank statement is refused as it's added, and changes nothing.
- Steps that the goal doesn't use aren't checked for unknown names, circles or open assumptions, even if they're named in `lemmas`.
- A step's derived premises are shown first, then its facts, and then its blocks, each in the order given.
- Of two derivations of one conclusion, the one that's read first is kept. The reasons for what's already known or given aren't read. A fact that the goal uses wins over any derivation of the same statement.
- Without `facts_in_place`, facts are stated outside every block.
- A block closes assumptions by id, and not by statement. It shows all of them, even unused or known ones. A block that assumes nothing is a plain premise.
- Steps that give the same block share it. If they list its assumptions in different orders, it shows one of those, whatever the options are. Other blocks are separate scopes, even if they make the same assumption.
- If a block makes an assumption whose id is already in force where the block is shown, steps cite the outer one, and aren't kept in the inner block for its sake.
- A block whose conclusion is already known ends with a line that recalls it.
- A block is cited by the numbers of its first and last lines.
- A routine step is still shown if it's the goal, ends a block, has no premises, is named in `lemmas`, or is needed by two lines that are shown.
- An outline says how many steps were folded into a line, and prose doesn't.
- Line breaks include Unicode's other five (VT, FF, NEL, LS and PS).
- Prose is only wrapped at a single space, and a wide letter takes two columns. Other tabs and runs of spaces are kept as they are.

### `max_size`
- It counts steps and blocks before repeats are merged and routine steps are folded. A repeat of what's already known counts as one, without its reasons.
- If the goal uses more steps and blocks than that, it's reported ahead of an open assumption.
- All the rounds of merging together may lay out 16 times as many steps, blocks and premises as `max_size` plus the premises that the goal's reasoning has. They may look up assumptions 16 times as often as that, plus half the square of `max_size`.
- It accepts and refuses the same input whatever the other options are. The one exception is that lemmas which bring out repeats get a fresh allowance of work, and the call is refused as `too_large` if they outrun it. Lemmas that bring out no repeat never cause that.

### `max_citations`
- A line's citations are the different lines and blocks that it cites, numbered or not. A block counts as one.
- A limit of 0 folds nothing, though facts still move down to their lines as they do whenever folding is on. With folding off, the limit has no effect.
- A line that's within the limit when it's fully folded stays fully folded.
- The limit only shows a step if folding it would leave the one line that needs it over the limit. "Folding it" means that step alone, so it stays shown even if it would fit with a step that it shares with its line folded too.
- Where branches share no step or fact, as much as fits is folded, from the earliest step onward. If a step's routine premises don't all fit, the one with most citations is shown first, until the rest fit. On a tie, it's the one that comes earlier in the argument.

### `facts_in_place`
- A fact is given at the depth of the line that needs it, and later lines cite it while it's in force. Several come in the order of the line's premises, those of its earliest folded step first.
- A block whose conclusion is a fact that isn't in force ends with the given line, without a recall.
- Ahead of those rules, if an assumption in force has the fact's statement, the fact is given just before the outermost block that makes such an assumption, unless it's already in force there. Several come in the order that they're needed. Lines that need the fact cite it, and not the assumption.
- It doesn't affect which conclusions are shown, their order or their depth.

### `remind_beyond`
- The distance counts the argument's lines, and not printed rows. The repeated words are written and wrapped like any statement.
- It only affects the prose's citations of single lines, and not blocks, recalls, the outline or `lines`.

### `lemmas`
- What a lemma needs comes in the order that it would if the lemma were the goal. The other conclusions follow the lemmas in their usual order.
- A lemma that an earlier one needs comes where that one needs it. An id that's listed twice counts where it's first listed. The goal may be listed.
- Other steps may be folded into a lemma, and it's worded like any other conclusion. Numbers, folding, facts and the other options go by the new order.
- `not_a_conclusion` names the first bad id. Every other problem comes ahead of it, except having too little work to place the lemmas.
- Naming a second derivation of a conclusion doesn't choose that derivation. A lemma that only serves a dropped derivation, or that a fact gives, is accepted and left out.
- A lemma in a block comes as early as it can there. The blocks around it come forward whole, with any later lemma that they hold, after all that they need from outside. That comes in this order: what the lemma itself needs; then the later lemmas, as listed, each after what it needs; and then the rest. What's only needed by a later lemma inside the block counts as the rest.
- A lemma that's derived in several blocks has a line in each, as early as it can be there. Only the block that's first, after the moves of the earlier lemmas, comes forward, even if another would show it sooner. None does if the lemma has been shown by then, or is also derived outside that block.
- If a conclusion or a block moves above a block that derives it too, that block cites it instead. Its own derivation is dropped, and the rest is laid out as if it had always cited the other.
- A lemma is lost unless, wherever the unfolded argument without `lemmas` derives it, its statement is still derived under those assumptions, some of them or none. Assumptions go by their statements here. A step that stands in for a lemma in this way isn't folded.
- A lemma waits only if moving it, after the moves of those listed before it, would lose a starting fact or any lemma. Then the block keeps its derivation, and what would have replaced it waits until that block has closed. If any of several blocks could keep what would be lost, the first does. A lemma isn't lost if a later merge frees a step that stands in for it, though it may then come after lemmas that are listed later.
- A waiting lemma's facts wait too, unless an earlier line needs them, and so do the unnamed steps that it needs. A named step doesn't, and nor does a block that's already ahead, or a step from one.
- If a move frees a step from its block, and a later step outside derives the same thing, the freed one replaces it. But if the other is then read first, as when it's a later lemma, it's kept instead, so long as such choices change the statements of no block, or of the argument outside them.
