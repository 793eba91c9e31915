// What it means for a result to rest on a starting fact, both in a layout and in the finished
// lines. A fact goes by its statement here, since that's what the reader sees.

import ./derivation { Derivation }
import ./line { Citation, Line }
import ./node { Node, rests_on }

// The argument gives the fact, and a reader can follow citations back to it from the last line.
pub spec fn shows_fact(lines: [Line], fact: Str) -> Bool { leads_to(lines, lines.size - 1, fact) }

pub spec fn leads_to(lines: [Line], at: Int, fact: Str) -> Bool {
  decreases max(at, 0)

  if not 0 <= at < lines.size { return false }
  if lines[at].role is :given { return lines[at].statement == fact }
  any citation in lines[at].cites {
    last_line(citation) < at and leads_to(lines, last_line(citation), fact)
  }
}

pub spec fn last_line(citation: Citation) -> Int {
  match citation {
    :line(at) => at
    :block(span) => span.last
  }
}

// Following premises from the node `at` reaches a fact that states this.
pub spec fn uses_fact(derivation: Derivation, nodes: [Node], at: Int, fact: Str) -> Bool {
  any step in 0..derivation.steps.size {
    derivation.steps.value_at(step).statement == fact and rests_on(nodes, at, step)
  }
}

// Says whether the goals of two layouts rest on the same facts.
pub fn check_same_facts(one: [Node], other: [Node]) -> Bool {
  claim if result {
    every fact: Size {
      rests_on(one, one.size - 1, fact) == rests_on(other, other.size - 1, fact)
    }
  }

  facts_used(one) == facts_used(other)
}

fn facts_used(nodes: [Node]) -> Set<Size> {
  claim every fact: Size { result.has(fact) == rests_on(nodes, nodes.size - 1, fact) }

  var facts = Set<Size>(), is_used = List.filled_by(nodes.size, at => at == nodes.size - 1)
  for at, node in reverse nodes {
    invariant every fact: Size {
      rests_on(nodes, nodes.size - 1, fact)
        == (facts.has(fact) or is_ahead(nodes, is_used, at, fact))
    }

    if not is_used[at] { continue }
    if node.kind is :fact { facts.add(node.step) } else { mark_all(edit is_used, node.premises) }
  }

  facts
}

fn mark_all(edit marks: [Bool], positions: [Size]) {
  claim every at, is_marked in marks { is_marked == ((old marks)[at] or positions.has(at)) }

  for at in positions { marks[at] = true }
}

// One of the first `count` nodes is used, and rests on the fact.
spec fn is_ahead(nodes: [Node], is_used: [Bool], count: Int, fact: Int) -> Bool {
  any at in 0..count { is_used[at] and rests_on(nodes, at, fact) }
}

pub proof fn numbering_keeps_fact(before: [Line], after: [Line], at: Int, fact: Str) {
  require after.size == before.size
  require every each, line in after { line == Line { ..before[each], number: line.number } }
  claim leads_to(after, at, fact) == leads_to(before, at, fact)
  decreases max(at, 0)

  prove every above in 0..at {
    leads_to(after, above, fact) == leads_to(before, above, fact)
  } by {
    numbering_keeps_fact(before, after, above, fact)
  }
}
