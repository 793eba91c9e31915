// Turns laid-out nodes into lines, in the caller's words.

import ./derivation { Derivation }
import ./line { Citation, Line, Role, Span }
import ./node { Node, block_openers }

pub fn write_lines(derivation: Derivation, layout: [Node]) -> List<Line> {
  opens_block = block_openers(layout)

  // For each node, these hold how to cite it and how many lines came before it.
  var citations = List<Citation>(), positions = List<Size>()
  var lines = List<Line>(), depth: Size = 0
  for at, node in layout {
    step = derivation.steps.key_at(node.step)
    statement = derivation.steps.value_at(node.step).statement
    cites = Set.of(node.premises).map(premise => citations[premise])
    positions.push(lines.size)
    if opens_block[at] { depth += 1 }

    if node.kind is :block(assumed) {
      has_own_conclusion =
        node.premises[0] == at - 1 and layout[at - 1].kind is :inference | :routine
      if not has_own_conclusion {
        lines.push(Line { step, statement, role: :recalled, depth, cites })
      }

      citations.push(:block(Span { first: positions[assumed[0]], last: lines.size - 1 }))
      depth -= 1
    } else {
      role = role_of(derivation, node.step, opens_block[at])
      citations.push(:line(lines.size))
      folded = node.folded.map(each => copy derivation.steps.key_at(each))
      lines.push(Line { step, statement, role, depth, cites, folded })
    }
  }

  lines
}

fn role_of(derivation: Derivation, step: Size, opens_block: Bool) -> Role {
  match derivation.steps.value_at(step).basis {
    :fact => :given
    :assumption => if opens_block { :assumed } else { :also_assumed }
    :inference(inference) => :derived(derivation.rules[inference.rule].wording)
  }
}
