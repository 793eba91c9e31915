// Tries the general rules on random derivations, using only what a caller can see. The rules on
// lemmas are tried in order.tests and waiting.tests, those on the two limits in max_citations.tests
// and max_size.tests, and those on odd text in words.tests.

import argument { Argument, Citation, Line, Options, Problem, Role, Span, explain }
import ./samples { Premise, Sample, Shape, Step, sample_of }

fn arguments_of(seed: u32) -> List<Argument> {
  Shape.all.flat_map(shape => {
    sample = sample_of(seed, shape)
    sample.mixes(seed).map(options => sample.explained(options))
  })
}

type OpenBlock { first: Size, citable: List<Citation> = [] }

// Reads from the top as a person would, and returns what each line is allowed to cite.
fn citable(lines: [Line]) -> List<List<Citation>> {
  var open: List<OpenBlock> = [OpenBlock { first: 0 }], allowed = List<List<Citation>>()
  for at, line in lines {
    outer_depth = if line.role is :assumed { line.depth - 1 } else { line.depth }
    if outer_depth < open.size - 1 {
      closed = open.remove(open.size - 1)
      open[open.size - 1].citable.push(:block(Span { first: closed.first, last: at - 1 }))
    }

    if line.role is :assumed { open.push(OpenBlock { first: at }) }
    expect line.depth == open.size - 1
    allowed.push(open.flat_map(block => block.citable))
    open[line.depth].citable.push(:line(at))
  }

  allowed
}

// Returns, for each line, the facts and open assumptions that its citations lead back to.
fn grounds(lines: [Line]) -> List<Set<Int>> {
  var all = List<Set<Int>>()
  for at, line in lines {
    var found = Set<Int>()
    if line.role is :given | :assumed | :also_assumed { found.add(at) }
    for citation in line.cites {
      match citation {
        :line(cited) => found.add_all(all[cited])
        :block(span) => found.add_all(all[span.last].filter(ground => {
          ground < span.first or lines[ground].role is :given
        }))
      }
    }

    all.push(found)
  }

  all
}

// Returns each line's step, with the ids of the facts that it leads back to.
fn facts_by_line(lines: [Line]) -> List<(Text, Set<Text>)> {
  all = grounds(lines)
  List.filled_by(lines.size, at => {
    facts = all[at].filter(ground => lines[ground].role is :given)
    (copy lines[at].step, Set.of(facts.map(fact => copy lines[fact].step)))
  })
}

test "a citation is of a line that's in force, or of a whole closed block" (seed: u32) {
  for made in arguments_of(seed) {
    for at, allowed in citable(made.lines) {
      expect made.lines[at].cites.all(citation => allowed.has(citation))
    }
  }
}

test "nothing is derived or given where it's already known" (seed: u32) {
  for made in arguments_of(seed) {
    for at, allowed in citable(made.lines) {
      line = made.lines[at]
      is_known =
        allowed.any(each => each is :line(known) and made.lines[known].statement == line.statement)
      expect not (is_known and line.role is :given | :derived(_))
    }
  }
}

test "what any of the goal's facts gives is never derived" (seed: u32) {
  sample = sample_of(seed, each(Shape.all))
  given = sample.used_facts().map(at => copy sample.steps[at].statement)
  lines = sample.unfolded()
  expect not lines.any(line => line.role is :derived(_) and given.has(line.statement))
}

test "folding leaves each line resting on the same facts, and accounts for each step" (seed: u32) {
  sample = sample_of(seed, each(Shape.all))
  for options in sample.mixes(seed).filter(mix => mix.should_fold and not mix.facts_in_place) {
    folded = sample.explained(options).lines
    whole = sample.unfolded(options.lemmas)
    before = facts_by_line(whole)
    expect facts_by_line(folded).all(entry => before.has(entry))
    expect (folded.map(line => copy line.step) + folded.flat_map(line => line.folded)).sorted()
      == whole.map(line => copy line.step).sorted()
  }
}

test "the goal leads back to just the facts that it did in the derivation" (seed: u32) {
  sample = sample_of(seed, :all_different)
  facts = Set.of(sample.used_facts().map(at => "{at}"))
  expect facts_by_line(sample.explained().lines).last() == ("{sample.goal()}", facts)
}

test "the goal keeps every fact if steps are supplied twice, under different ids" (seed: u32) {
  sample = sample_of(seed, :all_different)
  lines = sample.doubled(seed).explained(Options { should_fold: each(true, false) }).lines
  expect grounds(lines)[lines.size - 1].map(at => copy lines[at].statement).sorted()
    == sample.used_facts().map(at => copy sample.steps[at].statement).sorted()
}

test "the goal is last and outside every block, and every other line is used" (seed: u32) {
  sample = sample_of(seed, each(Shape.all))
  lines = sample.explained(each(sample.mixes(seed))).lines
  last = lines.size - 1
  expect lines[last].statement == sample.steps[sample.goal()].statement and lines[last].depth == 0

  used = lines.flat_map(line => line.cites).map(citation => match citation {
    :line(at) => at
    :block(span) => span.last
  })

  for at in 0..last {
    expect used.has(at) or lines[at].role is :assumed | :also_assumed
  }
}

test "a line is only inside a block if it depends on that block's assumptions" (seed: u32) {
  sample = sample_of(seed, each(Shape.all))
  for options in sample.mixes(seed) {
    lines = sample.explained(options).lines
    for at, found in grounds(lines) {
      line = lines[at]
      if line.depth == 0 or line.role is :recalled { continue }
      if options.facts_in_place and line.role is :given { continue }
      expect found.any(
        ground => lines[ground].role is not :given and lines[ground].depth == line.depth
      )
    }
  }
}

test "the goal leads back to the same facts with any mix of options" (seed: u32) {
  sample = sample_of(seed, each(Shape.all))
  plain = facts_by_line(sample.explained().lines)
  for options in sample.mixes(seed) {
    expect facts_by_line(sample.explained(options).lines).last() == plain.last()
  }
}

// Returns the first line of the outermost block around the line `at` that assumes the statement.
fn block_assuming(lines: [Line], at: Size, statement: Str) -> Size? {
  for citation in citable(lines)[at] {
    :line(above) = citation else continue
    if lines[above].role is :assumed | :also_assumed and lines[above].statement == statement {
      return lines[..=above].find_last_where(line => line.role is :assumed)
    }
  }

  none
}

test "a fact in place ends a block, or is straight above its first use or a block that assumes it" (
  seed: u32,
) {
  options = Options { should_fold: each(true, false), facts_in_place: true }
  lines = sample_of(seed, each(Shape.all)).explained(options).lines
  citations = lines.flat_map(line => line.cites)
  for at, fact in lines[..lines.size - 1] {
    if fact.role is not :given { continue }
    if citations.any(each => each is :block(span) and span.last == at) { continue }

    user = lines.find_where(line => line.cites.has(:line(at))) else panic("every fact is used")
    block = block_assuming(lines, user, fact.statement)
    (place, depth) = match block {
      some(first) => (first, lines[first].depth - 1)
      none => (user, lines[user].depth)
    }

    expect at < place and lines[at..place].all(line => line.role is :given and line.depth == depth)
    expect block is not none or lines[user].role is not :recalled
  }
}

// What a premise supposes, and what it shows.
type Meaning = (List<Text>, Text)

fn meaning(lines: [Line], citation: Citation) -> Meaning {
  match citation {
    :line(at) => ([], lines[at].statement)
    :block(span) => {
      assumed = lines[span.first..span.last].filter(line => {
        line.role is :assumed | :also_assumed and line.depth == lines[span.first].depth
      })

      (assumed.map(line => copy line.statement).sorted(), lines[span.last].statement)
    }
  }
}

fn relied_on(sample: Sample, step: Step) -> Set<Meaning> {
  Set.of(step.premises.map(premise => {
    assumed = Set.of(premise.assuming).map(at => copy sample.steps[at].statement)
    (assumed.sorted(), copy sample.steps[premise.step].statement)
  }))
}

fn position_of(id: Str) -> Int { id.to_int() else panic("a sample's ids are numbers") }

test "unfolded, each line cites just what its step relied on" (seed: u32) {
  sample = sample_of(seed, each(Shape.all))
  lines = sample.unfolded()
  for line in lines {
    step = sample.steps[position_of(line.step)]
    cited = Set.of(line.cites.map(citation => meaning(lines, citation)))
    expect line.statement == step.statement
    if line.role is :recalled {
      expect cited.keys() == [([], line.statement)]
    } else {
      expect cited == relied_on(sample, step) and (line.role is :given) == (step.kind is :fact)
    }
  }
}

fn conclusions(lines: [Line]) -> List<(Line, List<Meaning>)> {
  lines.filter(line => line.role is not :given | :recalled).map(line => {
    (Line { ..line, cites: [], number: none }, line.cites.map(citation => meaning(lines, citation)))
  })
}

test "facts in place change no conclusion, nor its order, its depth or what it cites" (seed: u32) {
  sample = sample_of(seed, each(Shape.all))
  for options in sample.mixes(seed).filter(mix => mix.facts_in_place) {
    expect conclusions(sample.explained(options).lines)
      == conclusions(sample.explained(Options { ..options, facts_in_place: false }).lines)
  }
}

fn cited_assumptions(lines: [Line], line: Line) -> Set<Meaning> {
  cites =
    line.cites.filter(each => each is :line(at) and lines[at].role is :assumed | :also_assumed)
  Set.of(cites.map(each => meaning(lines, each)))
}

// This compares with the derivation, and not with the unfolded argument. So whichever of a
// statement's derivations is shown, no fact that it needs can be missing.
test "folded, each line cites all that its steps relied on, and gives only real facts" (seed: u32) {
  sample = sample_of(seed, each(Shape.all))
  lines = sample.explained(each(sample.mixes(seed))).lines
  facts = sample.used_facts()
  for line in lines {
    if line.role is :recalled { continue }
    expect (line.role is :given) == facts.has(position_of(line.step))
    expect line.folded.all(id => sample.steps[position_of(id)].kind is :routine)

    var needed = Set<Meaning>(), derived = Set<Meaning>()
    for id in line.folded + [line.step] {
      step = sample.steps[position_of(id)]
      needed.add_all(relied_on(sample, step).difference(derived))
      derived.put(([], copy step.statement))

      // A block may suppose what a folded step derived, and a step may name that assumption.
      needed.add_all(relied_on(sample, step).intersection(cited_assumptions(lines, line)))
    }

    expect needed == Set.of(line.cites.map(citation => meaning(lines, citation)))
  }
}

test "a block isn't gone through again while it can still be cited" (seed: u32) {
  for made in arguments_of(seed) {
    for allowed in citable(made.lines) {
      blocks = allowed.filter(each => each is :block(_)).map(each => meaning(made.lines, each))
      expect Set.of(blocks).size == blocks.size
    }
  }
}

test "a routine step is shown only for one of the reasons in NOTES.md" (seed: u32) {
  lines = sample_of(seed, each(Shape.all)).explained().lines
  citations = lines.flat_map(line => line.cites)
  for at, line in lines {
    if line.role != :derived("by routine") { continue }
    expect at == lines.size - 1
      or citations.any(each => each is :block(span) and span.last == at)
      or lines.any(each => each.role is :recalled and each.cites == [:line(at)])
      or line.cites.is_empty()
      or citations.count(each => each == :line(at)) >= 2
  }
}

test "the order that steps are added in makes no difference" (seed: u32, shuffle_seed: u32) {
  sample = sample_of(seed, each(Shape.all))
  expect explain(sample.derivation(shuffle_seed), "{sample.goal()}").lines
    == sample.explained().lines
}

test "a stray premise is refused exactly when it spoils the reasoning, and for a true reason" (
  seed: u32,
  user: u8,
  stray: u8,
) {
  var sample = sample_of(seed, each(Shape.all))
  size = sample.steps.size
  edit step = sample.steps[size - 1 - user % size]
  if step.kind is :plain | :routine { step.premises.push(Premise { step: stray % (size + 1) }) }

  _ = sample.explained() catch problem {
    expect not sample.is_sound() and is_true_of(problem, sample)
    return
  }

  expect sample.is_sound()
}

fn is_true_of(problem: Problem, sample: Sample) -> Bool {
  match problem {
    :unknown_step(mention) => relies_on(sample, mention.step, mention.name)
      and position_of(mention.name) >= sample.steps.size
    :circular(ids) => not ids.is_empty()
      and every at, id in ids { relies_on(sample, id, ids[(at + 1) % ids.size]) }
    :open_assumption(id) => sample.open_assumptions(sample.goal()).has(position_of(id))
    else => false
  }
}

fn relies_on(sample: Sample, user: Str, used: Str) -> Bool {
  sample.steps[position_of(user)].premises.any(premise => premise.step == position_of(used))
}

// Works out what each row of an outline cites from its text alone.
fn read_outline(outline: Str) -> List<Set<Citation>> {
  var rows_by_number = Map<Text, Size>(), all = List<Set<Citation>>()
  for at, row in outline.lines().filter(row => row.has('[')) {
    var cited = Set<Citation>()
    words = (row.cut('[').1 else "").words().map(word => word.trim_chars(ascii_set(",]")))
    for index, word in words {
      match words.get(index + 1) else "" {
        "routine" => {}
        "line" => cited.add(:line(at - 1))
        "lines" => for above in 1..=(word.to_int() else 0) { cited.add(:line(at - above)) }
        else => if word[0].is_digit() { cited.add(citation_of(word, rows_by_number)) }
      }
    }

    if row.cut('.') is (number, some(_)) { rows_by_number[number.trim()] = at }
    all.push(cited)
  }

  all
}

fn citation_of(reference: Str, rows: Map<Text, Size>) -> Citation {
  (first, some(last)) = reference.cut('-') else return :line(rows[reference])
  :block(Span { first: rows[first], last: rows[last] })
}

test "every citation can be read back from the outline" (seed: u32) {
  for made in arguments_of(seed) {
    expect read_outline(made.outline()) == made.lines.map(line => Set.of(line.cites))
  }
}

test "an outline's row has its line's number, depth and statement, and says what's given" (
  seed: u32,
) {
  for made in arguments_of(seed) {
    rows = made.outline().lines().filter(row => row.has('['))
    for at, line in made.lines {
      margin = if line.number is some(number) { "{number}. " } else { "" }
      expect rows[at].trim_start()
        .starts_with("{margin}{"| ".repeat(line.depth)}{line.statement}  [")
      expect rows[at].ends_with("[given]") == (line.role is :given)
      expect rows[at].ends_with("[assumed]") == (line.role is :assumed | :also_assumed)
    }
  }
}

fn is_statement(word: Str) -> Bool { word[0] is 's' | 't' and word[1..].to_int() is not none }

test "prose states each line once, and refers back to exactly the numbers that it gives" (
  seed: u32,
) {
  for made in arguments_of(seed) {
    prose = made.prose()
    words = prose.words().map(word => word.trim_chars(ascii_set(",.")))
    expect words.filter(is_statement) == made.lines.map(line => line.statement[..])

    var given = List<Text>(), referred_to = Set<Text>()
    for index, word in words {
      inside = word.strip_prefix("(")?.strip_suffix(")") else continue
      if is_statement(words[index - 1]) {
        given.push(inside)
        expect inside == "{given.size}"
      } else {
        for number in inside.split('-') {
          expect given.has(number)
          referred_to.add(number)
        }
      }
    }

    expect referred_to == Set.of(given)
  }
}

// What a reader can tell about a line.
type Reading { standing: Standing, depth: Size, cites: Set<Citation> = Set() }
type Standing = given | supposed | concluded

table standing_of(role: Role) -> Standing {
  :given                    => :given
  :assumed or :also_assumed => :supposed
  :derived(_) or :recalled  => :concluded
}

table standing_after(first_word: Str) -> Standing {
  "We"      => :given
  "Suppose" => :supposed
  else      => :concluded
}

type ProseReader { lines: List<Reading> = [], numbered: Map<Text, Size> = Map() }

// A sentence concludes its last statement, and any others are facts that it takes in.
fn ProseReader.add_sentence(edit self, sentence: Str, depth: Size) {
  words = sentence.words().map(word => word.trim_chars(ascii_set(",.")))
  last = words.find_last_where(is_statement) else panic("a sentence states something")
  var cites = Set<Citation>()
  if words[0] is "So" | "Then" | "And" or words[1] == "this" { cites.add(:line(@lines.size - 1)) }
  for index, word in words {
    if index == last {
      @lines.push(Reading { standing: standing_after(words[0]), depth, cites })
    } else if is_statement(word) {
      cites.add(:line(@lines.size))
      @lines.push(Reading { standing: :given, depth })
    } else if word.strip_prefix("(")?.strip_suffix(")") is some(inside) {
      if is_statement(words[index - 1]) {
        @numbered[inside] = @lines.size - 1
      } else {
        cites.add(citation_of(inside, @numbered))
      }
    }
  }
}

test "each line's citations, depth and standing can be read back from the prose" (seed: u32) {
  for made in arguments_of(seed) {
    var reader = ProseReader {}
    for paragraph in made.prose().split_text("\n\n") {
      depth = paragraph.skip(0, " ") / 4
      for sentence in paragraph.split_text(". ") { reader.add_sentence(sentence, depth) }
    }

    expect reader.lines == made.lines.map(line => {
      Reading { standing: standing_of(line.role), depth: line.depth, cites: Set.of(line.cites) }
    })
  }
}

test "prose keeps to its width at any depth, unless a row is just one word" (seed: u32) {
  for made in arguments_of(seed) {
    expect made.prose(30).lines().all(row => row.size <= 30 or row.words().count() == 1)
  }
}

test "reminders are of just the lines that are far enough back, and change nothing else" (
  seed: u32,
) {
  sample = sample_of(seed, each(Shape.all))
  distance = seed % 6
  for options in sample.mixes(seed) {
    plain = sample.explained(options)
    reminded = sample.explained(Options { ..options, remind_beyond: distance })
    expect reminded.lines == plain.lines and reminded.outline() == plain.outline()

    var expected = List<Text>()
    for at, line in plain.lines {
      for cited, above in plain.lines[..at] {
        if line.role is :recalled or not line.cites.has(:line(cited)) { continue }
        is_by_number = any between in cited + 1..at {
          plain.lines[between].role is not :given or not line.cites.has(:line(between))
        }

        if is_by_number and at - cited > distance and above.number is some(number) {
          expected.push("{number}: {above.statement}")
        }
      }
    }

    var prose = reminded.prose()
    expect prose.split_in(ascii_set("()")).filter(part => part.has(':')).join(", ")
      == expected.join(", ")
    for reminder in expected {
      prose = prose.replace("({reminder})", "({reminder.cut(':').0})")
    }

    expect prose == plain.prose()
  }
}
