// A short notation for the passes' tests.

import ./derivation { Block, Derivation }
import ./node { Node }

// Reads steps such as "F!; A?; B < A F; G < A:B", which are a fact, an assumption, a step from
// those two, and a step from the block that assumes A and shows B. A step's statement is its id
// without any trailing quotes, so B' states what B does. A routine step has ~ in place of <.
pub fn derivation_of(sketch: Str, is_worded: Bool = true) -> Derivation {
  var derivation = Derivation()
  derivation.rule("<", if is_worded { "by rule" } else { "" })
  derivation.routine_rule("~", if is_worded { "by routine" } else { "" })
  for step in sketch.split(';') {
    words = step.words().list()
    id = words[0].trim_suffix("!").trim_suffix("?")
    statement = id.trim_chars("'")
    if words[0].ends_with("!") {
      derivation.fact(id, statement)
    } else if words[0].ends_with("?") {
      derivation.assumption(id, statement)
    } else {
      premises = words[2..].filter(word => not word.has(':')).map(word => copy word)
      derivation.step(id, statement, words[1], premises, words[2..].filter_map(block_of))
    }
  }

  derivation
}

fn block_of(word: Str) -> Block? {
  (assuming, shows) = word.cut(':')
  Block { assuming: assuming.split(',').map(id => copy id), shows: try shows }
}

// Writes a layout as "F [ A B(A F) :B] G(:B)", with each node's premises after it.
pub fn sketch_of(derivation: Derivation, layout: [Node]) -> Text {
  names = layout.map(node => {
    id = derivation.steps.key_at(node.step)
    if node.kind is :block(_) { ":{id}" } else { copy id }
  })

  var words = copy names
  for at, node in layout {
    match node.kind {
      :fact | :assumption | :repeat => {}
      :inference | :routine => words[at].add("({node.premises.map(each => names[each]).join(" ")})")
      :block(assumed) => {
        words[assumed[0]].insert(0, "[ ")
        words[at].add("]")
      }
    }
  }

  words.join(" ")
}
