# Notes

## Open questions
- **When are two steps the same conclusion?** SPEC.md doesn't say. Here it's when their statements are the same text, whatever their ids, since solvers often print a shared lemma once for each use. So one text must not mean two things.
- **Which facts does a result depend on, if a conclusion has two different derivations?** Here it's those of the derivation that's shown. The other one is unused, and is dropped with any facts that only it needed.
- **What does "cited again" mean?** Here it's cited from anywhere but straight below. A conclusion needs no number to use the line above it, or the facts that are stated just for it and the line above those.

## Rules that must always hold
1. Every citation points to an earlier line whose assumptions are still in force, or to a whole closed block.
2. A conclusion that's needed twice in one scope is derived once.
3. Folding never hides a starting fact that the result depends on.
4. The argument ends with my goal, outside every assumption, and has no step that the goal doesn't use.
5. A conclusion is indented under an assumption only if it depends on it.
6. A line has a number exactly when the text refers to it by one, and the numbers count up from 1.
7. Reasoning that's circular, has a gap or leaves an assumption open is refused, and never shown as an argument.
