// The rule for citations, and a check that's proved to let no breach of it through. The check
// reads only the finished lines, so it doesn't trust the passes that made them.

import ./line { Citation, Line, Span }

// Every citation points to an earlier line whose assumptions are still in force, or to a whole
// closed block.
pub spec fn is_well_cited(lines: [Line]) -> Bool {
  every at in 0..lines.size { is_nested(lines, at) and cites_soundly(lines, at) }
}

// How many of the blocks around the line above are still open at this one.
spec fn still_open(line: Line) -> Int {
  if line.role is :assumed { line.depth - 1 } else { line.depth }
}

// Only an assumption opens a block.
spec fn is_nested(lines: [Line], at: Int) -> Bool {
  0 <= still_open(lines[at]) <= if at == 0 { 0 } else { lines[at - 1].depth }
}

spec fn cites_soundly(lines: [Line], at: Int) -> Bool {
  every citation in lines[at].cites { may_cite(lines, at, citation) }
}

spec fn may_cite(lines: [Line], at: Int, citation: Citation) -> Bool {
  match citation {
    :line(cited) => cited < at and stays_open(lines, lines[cited].depth, cited, at)
    :block(span) => span.first <= span.last < at
      and is_whole_block(lines, span)
      and stays_open(lines, lines[span.first].depth - 1, span.last, at)
  }
}

spec fn is_whole_block(lines: [Line], span: Span) -> Bool {
  depth = lines[span.first].depth
  lines[span.first].role is :assumed
    and stays_open(lines, depth, span.first, span.last)
    and lines[span.last].depth == depth
    and still_open(lines[span.last + 1]) < depth
}

// None of the outermost `depth` blocks around the line `from` has closed by the line `to`.
spec fn stays_open(lines: [Line], depth: Int, from: Int, to: Int) -> Bool {
  every at in from + 1..to + 1 { still_open(lines[at]) >= depth }
}

// This takes time in proportion to the number of lines and citations.
pub fn check_citations(lines: [Line]) -> Bool {
  claim if result { is_well_cited(lines) }

  // These hold the first line of each open block, and of the innermost block around each line. The
  // whole argument counts as a block, at depth 0.
  var starts: List<Size> = [0], block_of = List<Size>()
  for at, line in lines {
    invariant starts.size == 1 + if at == 0 { 0 } else { lines[at - 1].depth }
    invariant every depth, start in starts { stays_open(lines, depth, start, at - 1) }
    invariant every done, start in block_of { stays_open(lines, lines[done].depth, start, done) }

    outer_depth = if line.role is :assumed { line.depth - 1 } else { line.depth }
    if not 0 <= outer_depth < starts.size { return false }
    starts.truncate(outer_depth + 1)
    if line.role is :assumed { starts.push(at) }
    block_of.push(starts[line.depth])
    if not line.cites.all(citation => is_allowed(lines, at, citation, starts, block_of)) {
      return false
    }
  }

  true
}

fn is_allowed(
  lines: [Line],
  at: Size,
  citation: Citation,
  starts: [Size],
  block_of: [Size],
) -> Bool {
  proved require at < lines.size and block_of.size == at + 1
  proved require every depth, start in starts { stays_open(lines, depth, start, at) }
  proved require every done, start in block_of { stays_open(lines, lines[done].depth, start, done) }
  claim if result { may_cite(lines, at, citation) }

  match citation {
    :line(cited) => cited < at and starts.get(lines[cited].depth) is some(start) and start <= cited
    :block(Span { first, last }) => {
      if not first <= last < at { return false }
      depth = lines[first].depth
      next = lines[last + 1]
      is_closed = next.depth < depth or (next.depth == depth and next.role is :assumed)
      is_whole =
        lines[first].role is :assumed and lines[last].depth == depth and block_of[last] == first
      is_whole and is_closed and starts.get(depth - 1) is some(start) and start <= first
    }
  }
}
