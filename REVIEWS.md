# Reviews

Bugs 1 to 3 below have been fixed, and so have the points on `max_size` canceling a move, on one lemma taking a minute and on quadratic memory. The owner chose to keep the other points as they are, and README.md describes them.

## 2027-01-08, at 372af0e

Two bugs, both in `lemmas`. Both need a statement that's derived more than once.

I read all the code, and ran these through a caller that isn't committed:
- About 350,000 random derivations with lemmas, compared with no lemmas, with the first lemma alone, and with that lemma as the goal. None panicked, lost a starting fact or showed an unused line.
- About 300 SAT searches, odd text (line breaks, tabs, wide letters, and words that look like citations), and each numeric option at 0, 1 and 2^56.
- A chain of a million steps, which took 5 s with a thousand named in either order, and 8 s with all of them. 100,000 named cases, and graphs of 200,000 routine steps under `max_citations`, took under 5 s.

Inputs are in the notation of src/sketching.tests. `F!` is a fact, `A?` an assumption, `X < A F` a step, and `A:X` a block. `X'` states what `X` does. The goal is G, and the other options have their defaults.

### Bug 1: a named lemma is silently dropped if some block derives the same words

`E!; F!; A?; B?; P' < B E; J < B:P'; P < F; L' < A P; K < A:L'; L < F; G < J K L`, with the lemmas P and L, gives:

```text
1. E  [given]
2. | B  [assumed]
3. | P  [from 1 and 2]
   F  [given]
4. L  [from the line above]
5. J  [from 2-3]
6. | A  [assumed]
7. | L  [recalled from 4]
   K  [from 6-7]
   G  [from 4, 5 and the line above]
```

The first lemma, that P holds outright, is gone. Line 3 is the step P', which only holds if B does. With no lemmas, or with P alone, P is derived from F outside every block.

**The right answer** has that line, ahead of L. The ticket says that a named step has a line of its own, and README.md and NOTES.md say that a lemma waits if it would otherwise lose another. If P' is given other words, P is kept.

It also happens in these:
- **With one lemma.** `A?; X < A; Y < X; P < X; Q < A:P; Y' < P; Z < Y'; X' < Q; J < A:Y; K < A:Z; G < J X' K` shows P both under A and outright. Naming P removes the outright line.
- **Between two cases.** With the lemmas L and P, `F!; A?; B?; P < A; L' < P; K < A:L'; P' < B; J < B:P'; L < F; G < K J L` loses P under A. The unrelated case B, in which nothing was named, comes forward instead.

### Bug 2: listing a second lemma pushes the first one back

`E!; F!; A?; M' < A E; L' < A E; Y < M' L'; K < A:Y; M < F; L < F; G < K M L` opens with F and M if M alone is named. With M and L, it gives:

```text
1. F  [given]
2. E  [given]
3. | A  [assumed]
4. | M  [from 2 and 3]
   | L  [from 2 and 3]
5. | Y  [from 4 and the line above]
6. M  [from 1]
7. L  [from 1]
   K  [from 3-5]
   G  [from 6, 7 and the line above]
```

**The right answer** is F, M, E, the block (citing M), L, K and G. That keeps every fact and both lemmas, and each lemma comes sooner. The ticket's first "must hold", which is rule 12, is that lemmas come as early as they can, in the order listed. README.md only warns of extra waiting where several blocks are involved, and here there's one. The last line of NOTES.md does describe this, but it contradicts rule 12.

It also happens when the two lemmas share nothing but the goal. In `D!; B?; M' < B D; N < B:M'; M < D; E!; F!; A?; L' < A; X' < L'; K < A:X'; L < F; X < E; G < N M K L X`, M is the second line if it's named alone. With M and L, it's derived under B first, and only then outright, though nothing would be lost if that block cited it.

### For the owner to decide

README.md or NOTES.md names each of these, but they could hurt a user.
- **A lemma that the goal relies on as supplied can be left out, with no warning.** `E!; F!; L < E; P < F; L' < P; G < L L'` with the lemma P shows just E, L and G, since P only serves L's second derivation. Should that be refused?
- **Naming a dead end can move another step.** In `F!; A?; W < F; X < A; K < A:X; X' < nowhere; G < W K`, naming the unused X' brings A's block to the top. Solvers often give many steps one statement, such as "contradiction".
- **One lemma can make a quick input take a minute.** The last input in tests/lemmas.tests, with 4,000 blocks in place of 100, takes 0.04 s with no lemmas and 56 s with X0. It's contrived, and no SAT search was slowed like that.
- **`max_size` can cancel a lemma's move, with no warning.** For that input at 100 blocks, X0 is the first of 305 lines at a limit of 7,000, and the 403rd of 405 at 506. Should that fail as `too_large`?
- **In an outline, a statement that starts with `| ` looks as if it's inside a block,** since nothing is escaped.

## 2027-01-08, a second review, at 574d482

One more bug, also in `lemmas`. It only affects the order, and needs no repeated statement. The code is the same as in the review above, and so is the notation.

I read all the code, added the package to a separate project as README.md says, and tried:
- Every list of up to three lemmas, on 3,000 small derivations with shared assumptions and no repeated statement. Among those 450,000 arguments, I looked for a list whose lemmas another list shows sooner. That found the bug and the first question below.
- 100,000 derivations whose statements are truth tables, with mixed options. About 6% were refused by a tight `max_size`. In the rest, each conclusion truly followed from what it cites, no line was unused, no lemma was folded, and no routine step was shown that would have fitted.
- Large input, with and without options and up to a thousand lemmas: SAT searches of 110,000 steps in four styles, 30,000 learned clauses, a grid of 360,000 routine steps, and a step with 200,000 routine premises. Each was explained in under 5 s.
- A circle of a million steps, an assumption left open under a million, and statements that are just a Unicode space or line break. Each was rightly refused.

### Bug 3: after a lemma that's inside a block, the next ones can come in the wrong order

`E!; F!; A?; P < E; Q < F; L < A; Y < L P Q; G < A:Y`, with the lemmas L, Q and P, gives:

```text
   E  [given]
1. P  [from the line above]
   F  [given]
2. Q  [from the line above]
3. | A  [assumed]
   | L  [from 3]
4. | Y  [from 1, 2 and the line above]
   G  [from 3-4]
```

P comes before Q, though Q is listed before it, and none of the three needs another.

**The right answer** is F, Q, E, P and then the block. L is still the sixth line, and Q is the second. Rule 12 says that lemmas come as early as they can, in the order listed, and the ticket's only exception is a lemma that an earlier lemma needs. NOTES.md says that a later lemma which the block needs "comes with" it, but not that it loses its place in the list. If P and Q are derived from A, they do come as listed.

Unnamed steps can get ahead in the same way. In `F!; A?; Q < F; L < A; Y < L W Q; G < A:Y`, let W end a chain of 1,000 steps. With the lemmas L and Q, Q is line 1,003. It could be line 2, and L would still be line 1,005.

### For the owner to decide

- **A lemma that two blocks derive can come far later than it has to.** NOTES.md says that only the first of those blocks comes forward, which can conflict with rule 12. In `A?; L < A; X < L W; Y < L; G < A:X A:Y`, with the same W, naming L leaves it at line 1,003, while naming Y puts L at line 2. Should the block that shows the lemmas soonest come forward?
- **Blocks that aren't nested can take quadratic memory.** README.md's section on size doesn't warn of this, though a comment in test/large.stet mentions it. Take `S0!`, then `Ai?; Fi!; Ci < Ai Fi; Li < Ai:Ci; Si < S(i-1) Li Ai` for i from 1 to n, and `G < A1,…,An:Sn`. At n = 20,000, which is 100,000 steps, it takes 3.2 GB. At 40,000, I stopped it at 9.5 GB. If each small block has its own id for Ai, the argument reads the same, and 40,000 takes 0.2 GB.
- **A search that caches its results is enough to meet the exponential case.** Take 20 two-way choices, where each subproblem depends on the last two. Its 120 steps become 4.2 million lines, in 7 s and 2.2 GB. README.md describes this growth, but only suggests `max_size` for input that you don't trust.
- **Spaces and tabs are dropped at a statement's ends and beside its line breaks.** `"a  \n\n\tb"` is written as `a b`. NOTES.md only says that line breaks become spaces, and that tabs and runs of spaces are kept. It matters if a statement quotes text.
- **`max_size` doesn't bound what `facts_in_place` adds,** as README.md says. Its example of 2,000 blocks passes a limit of 10,000, and gave four million lines in 1.4 GB.
