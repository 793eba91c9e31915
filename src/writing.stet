// Turns laid-out nodes into lines, in the caller's words.

import ./derivation { Derivation }
import ./facts { last_line, leads_to, shows_fact, uses_fact }
import ./line { Citation, Line, Role, Span }
import ./node { Node, block_openers }

pub fn write_lines(derivation: Derivation, layout: [Node]) -> List<Line> {
  claim every fact: Text {
    shows_fact(result, fact) == uses_fact(derivation, layout, layout.size - 1, fact)
  }

  opens_block = block_openers(layout)

  // For each node, these hold how to cite it and how many lines came before it.
  var citations = List<Citation>(), positions = List<Size>()
  var lines = List<Line>(), depth: Size = 0
  for at, node in layout {
    invariant citations.size == at and is_written(derivation, layout, citations, lines)
    invariant lines.size == if at == 0 { 0 } else { last_line(citations[at - 1]) + 1 }

    step = derivation.steps.key_at(node.step)
    statement = derivation.steps.value_at(node.step).statement
    cites = Set.of(node.premises).map(premise => citations[premise])
    positions.push(lines.size)
    if opens_block[at] { depth += 1 }

    if node.kind is :block(assumed) {
      has_own_conclusion = node.premises is [conclusion]
        and conclusion == at - 1
        and layout[at - 1].kind is :fact | :inference | :routine
      if not has_own_conclusion {
        lines.push(Line { step, statement, role: :recalled, depth, cites })
      }

      citations.push(:block(Span { first: positions[assumed[0]], last: lines.size - 1 }))
      depth -= 1
    } else {
      role = role_of(derivation, node, opens_block[at])
      citations.push(:line(lines.size))
      folded = node.folded.map(each => copy derivation.steps.key_at(each))
      lines.push(Line { step, statement, role, depth, cites, folded })
    }
  }

  prove every fact: Text {
    shows_fact(lines, fact) == uses_fact(derivation, layout, layout.size - 1, fact)
  } by {
    if layout.size > 0 {
      writing_keeps_fact(derivation, layout, citations, lines, layout.size - 1, fact)
    }
  }

  lines
}

fn role_of(derivation: Derivation, node: Node, opens_block: Bool) -> Role {
  claim (result is :given) == (node.kind is :fact)

  if node.kind is :fact { return :given }
  if node.kind is :assumption {
    return if opens_block { :assumed } else { :also_assumed }
  }

  :inference(inference) =
    derivation.steps.value_at(node.step).basis else panic("a node has its step's kind")
  :derived(derivation.rules[inference.rule].wording)
}

// Each node that has a citation has a line that stands for it.
spec fn is_written(
  derivation: Derivation,
  layout: [Node],
  citations: [Citation],
  lines: [Line],
) -> Bool {
  citations.size <= layout.size and every at, citation in citations {
    lines.get(last_line(citation)) is some(line)
      and (shares_line(layout[at], citations, at)
        or (states(derivation, layout[at], line)
          and cites_premises(layout[at], citations, at, line)))
  }
}

// A block needs no line of its own if it has just derived or given its conclusion.
spec fn shares_line(node: Node, citations: [Citation], at: Int) -> Bool {
  node.kind is :block(_)
    and node.premises is [conclusion]
    and conclusion < at
    and last_line(citations[conclusion]) == last_line(citations[at])
}

spec fn states(derivation: Derivation, node: Node, line: Line) -> Bool {
  node.step < derivation.steps.size
    and line.statement == derivation.steps.value_at(node.step).statement
    and (line.role is :given) == (node.kind is :fact)
}

// The line cites all of the node's premises, which are above it, and nothing else.
spec fn cites_premises(node: Node, citations: [Citation], at: Int, line: Line) -> Bool {
  every premise in node.premises {
    premise < at
      and last_line(citations[premise]) < last_line(citations[at])
      and line.cites.has(citations[premise])
  }
    and every citation in line.cites {
      any premise in node.premises { citation == citations[premise] }
    }
}

proof fn writing_keeps_fact(
  derivation: Derivation,
  layout: [Node],
  citations: [Citation],
  lines: [Line],
  at: Int,
  fact: Str,
) {
  require is_written(derivation, layout, citations, lines), 0 <= at < citations.size
  claim leads_to(lines, last_line(citations[at]), fact) == uses_fact(derivation, layout, at, fact)
  decreases at

  prove every premise in layout[at].premises {
    leads_to(lines, last_line(citations[premise]), fact)
      == uses_fact(derivation, layout, premise, fact)
  } by {
    writing_keeps_fact(derivation, layout, citations, lines, premise, fact)
  }
}
