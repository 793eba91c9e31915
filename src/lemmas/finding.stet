// Finds the nodes that the caller's lemmas name.

import ../derivation { Derivation }
import ../node { Node }
import ../problem { Problem }

// This holds its positions in a layout, of which it has several if separate blocks each derive it.
pub data Lemma { nodes: List<Size> }

pub spec fn is_conclusion(derivation: Derivation, id: Str) -> Bool {
  derivation.steps.get(id) is some(step) and step.basis is not :fact | :assumption
}

pub fn check_lemmas(derivation: Derivation, ids: [Text]) fails Problem {
  claim succeeds == every id in ids { is_conclusion(derivation, id) }
  claim every at, id in ids {
    if not is_conclusion(derivation, id)
        and every earlier in ids[..at] { is_conclusion(derivation, earlier) } {
      fails :not_a_conclusion(id)
    }
  }

  for id in ids {
    if derivation.steps.get(id)?.basis is not some(:inference(_)) { fail :not_a_conclusion(id) }
  }
}

// Returns the lemmas that the layout derives, in the order that they're first listed. A step that
// isn't there stands for those that derive its statement, since it may have been merged into one.
pub fn find_lemmas(derivation: Derivation, ids: [Text], layout: [Node]) -> List<Lemma> {
  if ids.is_empty() { return [] }

  var by_id = Map<Text, List<Size>>(), by_statement = Map<Text, List<Size>>()
  for id in ids {
    by_id[id] = []
    by_statement[derivation.steps[id].statement] = []
  }

  for at, node in layout {
    if node.kind is not :inference | :routine { continue }
    statement = derivation.steps.value_at(node.step).statement
    if edit by_id.get(derivation.steps.key_at(node.step)) is some(found) { found.push(at) }
    if edit by_statement.get(statement) is some(found) { found.push(at) }
  }

  var lemmas = List<Lemma>()
  for id, own in by_id {
    if not own.is_empty() {
      lemmas.push(Lemma { nodes: own })
    } else if by_statement.swap_remove(derivation.steps[id].statement) is some(nodes)
        and not nodes.is_empty() {
      lemmas.push(Lemma { nodes })
    }
  }

  lemmas
}
