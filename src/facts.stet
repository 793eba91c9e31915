// What it means for a result to rest on a starting fact, both in a layout and in the finished
// lines. A fact goes by its statement here, since that's what the reader sees.

import ./derivation { Derivation }
import ./line { Citation, Line }
import ./node { Node, rests_on }

// The argument gives the fact, and a reader can follow citations back to it from the last line.
pub spec fn shows_fact(lines: [Line], fact: Str) -> Bool { leads_to(lines, lines.size - 1, fact) }

pub spec fn leads_to(lines: [Line], at: Int, fact: Str) -> Bool {
  decreases max(at, 0)

  if not 0 <= at < lines.size { return false }
  if lines[at].role is :given { return lines[at].statement == fact }
  any citation in lines[at].cites {
    last_line(citation) < at and leads_to(lines, last_line(citation), fact)
  }
}

pub spec fn last_line(citation: Citation) -> Int {
  match citation {
    :line(at) => at
    :block(span) => span.last
  }
}

// Following premises from the node `at` reaches a fact that states this.
pub spec fn uses_fact(derivation: Derivation, nodes: [Node], at: Int, fact: Str) -> Bool {
  any step in 0..derivation.steps.size {
    derivation.steps.value_at(step).statement == fact and rests_on(nodes, at, step)
  }
}

pub proof fn numbering_keeps_fact(before: [Line], after: [Line], at: Int, fact: Str) {
  require after.size == before.size
  require every each, line in after { line == Line { ..before[each], number: line.number } }
  claim leads_to(after, at, fact) == leads_to(before, at, fact)
  decreases max(at, 0)

  prove every above in 0..at {
    leads_to(after, above, fact) == leads_to(before, above, fact)
  } by {
    numbering_keeps_fact(before, after, above, fact)
  }
}
