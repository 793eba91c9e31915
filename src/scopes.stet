// The rule for citations, and a check that's proved to let no breach of it through. The check
// reads only the finished lines, so it doesn't trust the passes that made them.

import ./line { Citation, Line, Span }

// Every citation points to an earlier line whose assumptions are still in force, or to a whole
// closed block.
pub spec fn is_well_cited(lines: [Line]) -> Bool {
  every at in 0..lines.size {
    is_nested(lines, at) and is_held(lines, at) and cites_soundly(lines, at)
  }
}

// How many of the blocks around the line above are still open at this one.
spec fn still_open(line: Line) -> Int {
  if line.role is :assumed { line.depth - 1 } else { line.depth }
}

// Only an assumption opens a block.
spec fn is_nested(lines: [Line], at: Int) -> Bool {
  0 <= still_open(lines[at]) <= if at == 0 { 0 } else { lines[at - 1].depth }
}

// A further assumption comes straight after another of its block's. Anywhere else, no block would
// hold it, or a reader who cited the block wouldn't see it among those at the top.
spec fn is_held(lines: [Line], at: Int) -> Bool {
  lines[at].role is not :also_assumed
    or (at > 0
      and lines[at - 1].role is :assumed | :also_assumed
      and lines[at - 1].depth == lines[at].depth)
}

spec fn cites_soundly(lines: [Line], at: Int) -> Bool {
  every citation in lines[at].cites { may_cite(lines, at, citation) }
}

spec fn may_cite(lines: [Line], at: Int, citation: Citation) -> Bool {
  match citation {
    :line(cited) => cited < at and is_in_force(lines, cited, at)
    :block(span) => span.first <= span.last < at
      and is_whole_block(lines, span)
      and stays_open(lines, lines[span.first].depth - 1, span.last, at)
  }
}

// No block around the line `earlier` has closed by the line `at`.
pub spec fn is_in_force(lines: [Line], earlier: Int, at: Int) -> Bool {
  stays_open(lines, lines[earlier].depth, earlier, at)
}

spec fn is_whole_block(lines: [Line], span: Span) -> Bool {
  depth = lines[span.first].depth
  lines[span.first].role is :assumed
    and stays_open(lines, depth, span.first, span.last)
    and lines[span.last].depth == depth
    and still_open(lines[span.last + 1]) < depth
}

// None of the outermost `depth` blocks around the line `from` has closed by the line `to`.
spec fn stays_open(lines: [Line], depth: Int, from: Int, to: Int) -> Bool {
  every at in from + 1..to + 1 { still_open(lines[at]) >= depth }
}

// Says whether following citations from the line `at` reaches an assumption, other than through a
// block that begins by making it. This looks at no depths, so it doesn't share the rule's mistakes.
pub spec fn depends_on(lines: [Line], at: Int, assumption: Int) -> Bool {
  decreases max(at, 0)

  if not 0 <= assumption <= at < lines.size { return false }
  if at == assumption { return lines[at].role is :assumed | :also_assumed }
  any citation in lines[at].cites {
    match citation {
      :line(cited) => cited < at and depends_on(lines, cited, assumption)
      :block(span) => span.last < at
        and depends_on(lines, span.last, assumption)
        and not is_made_at(lines, span.first, assumption)
    }
  }
}

// The assumption is one of those that the block starting at `first` begins with.
spec fn is_made_at(lines: [Line], first: Int, assumption: Int) -> Bool {
  first <= assumption and every at in first + 1..assumption + 1 { lines[at].role is :also_assumed }
}

// This takes time in proportion to the number of lines and citations.
pub fn check_citations(lines: [Line]) -> Bool {
  claim if result { is_well_cited(lines) }

  // These hold the first line of each open block, and of the innermost block around each line. The
  // whole argument counts as a block, at depth 0.
  var starts: List<Size> = [0], block_of = List<Size>()
  for at, line in lines {
    invariant starts.size == 1 + if at == 0 { 0 } else { lines[at - 1].depth }
    invariant every depth, start in starts { stays_open(lines, depth, start, at - 1) }
    invariant every done, start in block_of { stays_open(lines, lines[done].depth, start, done) }

    outer_depth = if line.role is :assumed { line.depth - 1 } else { line.depth }
    if not 0 <= outer_depth < starts.size { return false }
    if line.role is :also_assumed and not follows_assumption(lines, at) { return false }
    starts.truncate(outer_depth + 1)
    if line.role is :assumed { starts.push(at) }
    block_of.push(starts[line.depth])
    if not line.cites.all(citation => is_allowed(lines, at, citation, starts, block_of)) {
      return false
    }
  }

  true
}

fn follows_assumption(lines: [Line], at: Size) -> Bool {
  above = lines.get(at - 1) else return false
  above.role is :assumed | :also_assumed and above.depth == lines[at].depth
}

fn is_allowed(
  lines: [Line],
  at: Size,
  citation: Citation,
  starts: [Size],
  block_of: [Size],
) -> Bool {
  proved require at < lines.size and block_of.size == at + 1
  proved require every depth, start in starts { stays_open(lines, depth, start, at) }
  proved require every done, start in block_of { stays_open(lines, lines[done].depth, start, done) }
  claim if result { may_cite(lines, at, citation) }

  match citation {
    :line(cited) => cited < at and starts.get(lines[cited].depth) is some(start) and start <= cited
    :block(Span { first, last }) => {
      if not first <= last < at { return false }
      depth = lines[first].depth
      next = lines[last + 1]
      is_closed = next.depth < depth or (next.depth == depth and next.role is :assumed)
      is_whole =
        lines[first].role is :assumed and lines[last].depth == depth and block_of[last] == first
      is_whole and is_closed and starts.get(depth - 1) is some(start) and start <= first
    }
  }
}

// The harm that the rule is there to prevent: a line that's stated outright, but only holds if
// something that was merely supposed is true.
pub proof fn outer_line_is_unconditional(lines: [Line], at: Int) {
  require is_well_cited(lines), 0 <= at < lines.size, lines[at].depth == 0
  claim every assumption in 0..lines.size { not depends_on(lines, at, assumption) }

  prove every assumption in 0..lines.size { not depends_on(lines, at, assumption) } by {
    dependency_is_in_force(lines, at, assumption)
    assumption_is_in_block(lines, assumption)
  }
}

proof fn dependency_is_in_force(lines: [Line], at: Int, assumption: Int) {
  require is_well_cited(lines), 0 <= at < lines.size, 0 <= assumption < lines.size
  claim if depends_on(lines, at, assumption) {
    lines[assumption].role is :assumed | :also_assumed and is_in_force(lines, assumption, at)
  }

  decreases at

  prove every above in 0..at {
    if depends_on(lines, above, assumption) {
      lines[assumption].role is :assumed | :also_assumed and is_in_force(lines, assumption, above)
    }
  } by {
    dependency_is_in_force(lines, above, assumption)
  }

  assumption_is_in_block(lines, assumption)
}

// An assumption is inside a block, and at the top of it.
proof fn assumption_is_in_block(lines: [Line], at: Int) {
  require is_well_cited(lines), 0 <= at < lines.size
  claim if lines[at].role is :assumed | :also_assumed {
    lines[at].depth > 0 and every first in 0..at + 1 {
      if stays_open(lines, lines[at].depth, first, at) { is_made_at(lines, first, at) }
    }
  }

  decreases at

  if at > 0 { assumption_is_in_block(lines, at - 1) }
}
