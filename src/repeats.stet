// The rule that a conclusion is derived once in a scope, and a check that's proved to match it.
// Like the check of citations, it reads only the finished lines.

import ./line { Line }
import ./scopes { is_in_force, is_well_cited }

// Nothing is derived or given while a line that states it is in force. A block may still suppose or
// recall what's known.
pub spec fn is_derived_once(lines: [Line]) -> Bool {
  every at in 0..lines.size { not is_repeat(lines, at) }
}

spec fn is_repeat(lines: [Line], at: Int) -> Bool {
  lines[at].role is :given | :derived(_) and any earlier in 0..at {
    lines[earlier].statement == lines[at].statement and is_in_force(lines, earlier, at)
  }
}

// This takes time in proportion to the length of the statements.
pub fn check_derived_once(lines: [Line]) -> Bool {
  proved require is_well_cited(lines)
  claim result == is_derived_once(lines)

  // These hold the first line of each open block, and a line for each statement. If any line that
  // states it is in force, it's the first of those, which is the last to lapse.
  var starts: List<Size> = [0], stated_at = Map<Str, Size>()
  stated_at.reserve(lines.size)
  for at, line in lines {
    invariant are_starts(lines, starts, at) and has_statements(lines, stated_at, at)
    invariant every done in 0..at { not is_repeat(lines, done) }

    starts.truncate(if line.role is :assumed { line.depth } else { line.depth + 1 })
    if line.role is :assumed { starts.push(at) }

    edit first = stated_at.get_or_insert(line.statement, at)
    is_known = first < at and starts.get(lines[first].depth) is some(start) and start <= first
    if is_known and line.role is :given | :derived(_) { return false }
    if not is_known { first = at }
  }

  true
}

// After `count` lines, a line is in force just if the open block at its depth had started by then.
spec fn are_starts(lines: [Line], starts: [Size], count: Int) -> Bool {
  starts.size == 1 + (if count == 0 { 0 } else { lines[count - 1].depth })
    and every start in starts { start <= count }
    and every earlier in 0..count {
      is_in_force(lines, earlier, count - 1)
        == (starts.get(lines[earlier].depth) is some(start) and start <= earlier)
    }
}

// After `count` lines, each statement that's in force has a line that's in force, and no later.
spec fn has_statements(lines: [Line], stated_at: Map<Str, Size>, count: Int) -> Bool {
  every statement, first in stated_at { first < count and lines[first].statement == statement }
    and every earlier in 0..count {
      not is_in_force(lines, earlier, count - 1)
        or (stated_at.get(lines[earlier].statement) is some(first)
          and first <= earlier
          and is_in_force(lines, first, count - 1))
    }
}
