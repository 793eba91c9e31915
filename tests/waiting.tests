// Tries the rules on losing lemmas and waiting for blocks, using only what a caller can see.

import argument { Line, Options }
import ./samples { Sample, Shape, ids_of, sample_of }

// A derived line, with the statements of the assumptions in force there.
type Conclusion { step: Text, statement: Text, under: Set<Text> }

fn conclusions(lines: [Line]) -> List<Conclusion> {
  var found = List<Conclusion>(), assumed = List<Line>()
  for line in lines {
    outer_depth = if line.role is :assumed { line.depth - 1 } else { line.depth }
    assumed.retain(each => each.depth <= outer_depth)
    if line.role is :assumed | :also_assumed { assumed.push(line) }
    if line.role is :derived(_) {
      under = Set.of(assumed.map(each => copy each.statement))
      found.push(Conclusion { step: line.step, statement: line.statement, under })
    }
  }

  found
}

fn is_lost(lemma: Str, usual: [Conclusion], lines: [Line]) -> Bool {
  shown = conclusions(lines)
  usual.any(
    wanted => wanted.step == lemma and not shown.any(each => {
      each.statement == wanted.statement and wanted.under.has_all(each.under)
    })
  )
}

// Returns the last few steps whose statements are derived more than once.
fn contested(usual: [Conclusion]) -> List<Text> {
  repeated = usual.filter(one => usual.count(other => other.statement == one.statement) > 1)
  Set.of(repeated.map(each => copy each.step)).keys().last_items(5)
}

// Returns a random list of lemmas, and every pair of contested steps, alone and ahead of that list.
fn lists_for(sample: Sample, seed: u32) -> List<List<Text>> {
  steps = contested(conclusions(sample.unfolded()))
  drawn = ids_of(sample.lemmas(seed))
  var lists: List<List<Text>> = [drawn]
  for first in steps {
    for second in steps {
      pair: List<Text> = [first, second]
      lists.append([pair, pair + drawn])
    }
  }

  lists
}

test "naming lemmas never loses one that the argument derives without them" (seed: u32) {
  sample = sample_of(seed, each(Shape.all))
  usual = conclusions(sample.unfolded())
  for lemmas in lists_for(sample, seed) {
    lines = sample.explained(Options { lemmas, should_fold: seed % 2 == 0 }).lines
    expect not lemmas.any(lemma => is_lost(lemma, usual, lines))
  }
}

// Counts the derivations of a statement that are in blocks above the one that's outside them all.
fn waits_of(statement: Str, lines: [Line]) -> Int {
  lines.count(line => line.role is :derived(_) and line.statement == statement and line.depth > 0)
}

test "adding a lemma never makes an earlier one wait, unless the new one would be lost" (
  seed: u32,
) {
  sample = sample_of(seed, :rederived)
  usual = conclusions(sample.unfolded())
  outright = usual.filter(each => each.under.is_empty())
  for first in contested(usual) {
    for second in contested(usual) {
      listed: List<Text> = [first, second]
      before = sample.unfolded(listed)
      for added in contested(usual).filter(lemma => not is_lost(lemma, usual, before)) {
        after = sample.unfolded(listed + [added])
        for lemma in outright.filter(each => listed.has(each.step)) {
          expect waits_of(lemma.statement, after) <= waits_of(lemma.statement, before)
        }
      }
    }
  }
}
