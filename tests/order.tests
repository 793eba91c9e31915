// Tries the order that `lemmas` gives on random derivations, using only what a caller can see.

import argument { Line }
import random
import ./samples { Sample, Shape, ids_of, sample_of }

fn unnumbered(lines: [Line]) -> List<Line> { lines.map(line => Line { ..line, number: none }) }

fn outer_statements(lines: [Line]) -> List<Text> {
  lines.filter(line => line.depth == 0).map(line => copy line.statement)
}

fn derives(line: Line, statement: Str) -> Bool {
  line.role is :derived(_) and line.statement == statement
}

// Returns this line, and all that its citations lead to, with the whole of each block.
fn needed_by(lines: [Line], last: Int) -> Set<Int> {
  var needed = Set<Int>()
  needed.add(last)
  for at in reverse 0..=last {
    if not needed.has(at) { continue }
    for citation in lines[at].cites {
      match citation {
        :line(cited) => needed.put(cited)
        :block(span) => for inside in span.first..=span.last { needed.put(inside) }
      }
    }
  }

  needed
}

// Steps that give one block share it, even if they list its assumptions in different orders. This
// returns the sample with each in the order that the argument without lemmas shows.
fn with_shown_orders(take sample: Sample) -> Sample {
  lines = sample.unfolded()
  for citation in lines.flat_map(line => line.cites) {
    :block(span) = citation else continue
    others = lines[span.first + 1..].find_where(line => line.role is not :also_assumed)
    count = 1 + (others else panic("a block has a conclusion"))
    assuming = lines[span.first..span.first + count].filter_map(line => line.step.to_int())
    for edit step in sample.steps {
      for edit premise in step.premises {
        if "{premise.step}" == lines[span.last].step
            and Set.of(premise.assuming) == Set.of(assuming) {
          premise.assuming = assuming
        }
      }
    }
  }

  sample
}

test "the argument is each lemma's own in turn, and then the goal's, without what's been shown" (
  seed: u32,
) {
  sample = sample_of(seed, :all_different)
  goal = sample.goal()
  lemmas = sample.lemmas(seed).filter(at => sample.open_assumptions(at).is_empty())
  used = lemmas.filter(at => at == goal or sample.support(goal).has(at))
  model = with_shown_orders(sample)
  parts = (used + [goal]).map(at => unnumbered(model.unfolded(goal: at)))

  lines = unnumbered(sample.unfolded(ids_of(lemmas)))
  expect lines[..parts[0].size] == parts[0] and lines.size == sample.unfolded().size
  expect outer_statements(lines) == Set.of(parts.flat_map(part => outer_statements(part))).keys()

  // It makes no difference which copy is named, if each step is supplied twice.
  copies = lemmas.map(at => 2 * at + (at + seed) % 2)
  expect outer_statements(sample.doubled(seed).unfolded(ids_of(copies), 2 * goal))
    == outer_statements(lines)
}

test "only what the first lemma and its block need comes before it" (seed: u32) {
  sample = sample_of(seed, :all_different)
  usual = sample.unfolded()
  for lemma, step in sample.steps {
    usual_place = usual.find_where(line => derives(line, step.statement)) else continue
    lines = sample.unfolded(ids_of([lemma] + sample.lemmas(seed)))
    place = lines.find_where(line => derives(line, step.statement)) else panic("it's still shown")
    expect place <= usual_place

    var outer_end = place, inner_start = place
    for citation in lines.flat_map(line => line.cites) {
      if citation is :block(span) and span.first <= place <= span.last {
        outer_end = max(outer_end, span.last)
        if lines[span.first].depth == lines[place].depth { inner_start = span.first }
      }
    }

    for at in 0..place {
      expect lines[at].role is :assumed | :also_assumed
        or needed_by(lines, if at < inner_start { outer_end } else { place }).has(at)
    }
  }
}

// Returns the last line of the outermost block that holds `inner` but not `other`, or else `inner`.
fn end_apart(lines: [Line], inner: Int, other: Int) -> Int {
  var end = inner
  for citation in lines.flat_map(line => line.cites) {
    :block(span) = citation else continue
    if span.first <= inner <= span.last and not span.first <= other <= span.last {
      end = max(end, span.last)
    }
  }

  end
}

test "a line only comes before a lemma for that one's sake, or for one that's listed earlier" (
  seed: u32,
) {
  sample = sample_of(seed, each(Shape.all)).without_repeats()
  derived = sample.unfolded().filter(line => line.role is :derived(_))

  // A lemma that several blocks derive has more to wait for, which the examples cover.
  var named = derived.filter(line => derived.count(other => other.step == line.step) == 1)
  var rng = random.new(seed)
  rng.shuffle(edit named)
  named.truncate(12)
  if named.find_max_by(line => line.depth) is some(deepest) { named.swap(0, deepest) }

  lines = sample.unfolded(named.map(line => copy line.step))
  needs = List.filled_by(lines.size, at => needed_by(lines, at))
  places = named.map(lemma => {
    lines.find_where(line => derives(line, lemma.statement)) else panic("it's still shown")
  })

  for rank, place in places {
    for at in 0..place {
      if lines[at].role is :assumed | :also_assumed { continue }

      // An earlier lemma's block is no excuse if it needs this lemma too.
      expect needs[end_apart(lines, place, at)].has(at) or places[..rank].any(earlier => {
        needs[earlier].has(at) or any end in earlier..place {
          end == end_apart(lines, earlier, end + 1) and needs[end].has(at)
        }
      })
    }
  }
}

// An argument with just one lemma, where that lemma's line is, and the lines that it needs.
type NamedAlone { lines: List<Line>, place: Int, needed: Set<Int> }

// Names each conclusion that's outside every block, in turn.
fn each_named_alone(sample: Sample) -> List<NamedAlone> {
  sample.unfolded().filter(line => line.depth == 0 and line.role is not :given).map(usual => {
    lines = sample.unfolded([usual.step])
    place = lines.find_last_where(line => derives(line, usual.statement)) else panic("it's shown")
    NamedAlone { lines, place, needed: needed_by(lines, place) }
  })
}

test "a lemma outside every block only waits if a block above derives something again" (seed: u32) {
  for alone in each_named_alone(sample_of(seed, each(Shape.all))) {
    NamedAlone { lines, place, needed } = alone
    expect lines[place].depth == 0
    expect needed.size == place + 1 or needed.any(at => {
      any above in 0..at {
        not needed.has(above) and lines[above].statement == lines[at].statement
      }
    })
  }
}

test "a line only goes ahead of a waiting lemma if a block needs it, or a step from one" (
  seed: u32,
) {
  for alone in each_named_alone(sample_of(seed, :rederived)) {
    NamedAlone { lines, place, needed } = alone
    above = List.filled_by(place, at => at)
    wait_end = above.last_where(at => lines[at].depth > 0 and not needed.has(at)) else continue

    var excused = Set<Int>()
    for at, line in lines[..=wait_end] {
      if line.depth > 0 or line.cites.any(citation => citation is :block(_)) {
        excused.add_all(needed_by(lines, at))
      }
    }

    expect excused.size == wait_end + 1
  }
}

test "no lemma is folded, and naming one neither adds nor removes its statement" (seed: u32) {
  sample = sample_of(seed, each(Shape.all))
  usual = sample.unfolded()
  named = sample.lemmas(seed).map(at => copy sample.steps[at].statement)
  for options in sample.mixes(seed).filter(mix => not mix.lemmas.is_empty()) {
    lines = sample.explained(options).lines
    expect not lines.any(line => line.folded.any(id => options.lemmas.has(id)))
    for statement in named {
      expect lines.any(line => derives(line, statement))
        == usual.any(line => derives(line, statement))
    }
  }
}

test "nothing moves if the goal is listed first, or if ids are listed again" (seed: u32) {
  sample = sample_of(seed, each(Shape.all))
  goal = sample.goal()
  lemmas = ids_of(sample.lemmas(seed))
  expect sample.unfolded(lemmas + lemmas.reversed()) == sample.unfolded(lemmas)
  expect sample.steps[goal].kind is :fact
    or sample.unfolded(ids_of([goal]) + lemmas) == sample.unfolded()
}
