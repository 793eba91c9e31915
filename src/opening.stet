// Opens a layout with the caller's lemmas.
//
// A conclusion that moves above a block is known inside it, so any derivation of it there has to
// go. That may be the goal's only use of some fact, and then the conclusion has to wait instead.

import ./advancing { Advancer }
import ./budget { Budget }
import ./derivation { Derivation }
import ./draft { Draft }
import ./layout { Refusal }
import ./lemmas { Lemma, find_lemmas, stand_ins }
import ./merging { lay_out_merged, merge_repeats }
import ./node { Node, homes_of, reordered }

pub fn open_with_lemmas(
  derivation: Derivation,
  ids: [Text],
  layout: [Node],
  max_size: Size?,
) -> List<Node> fails Refusal {
  // The first try may drop any derivation, and the second keeps those that lead to what was lost.
  var kept_steps = Set<Size>()
  for _ in 0..2 {
    opened = advance_and_merge(derivation, ids, layout, kept_steps, max_size)
    if opened.size == layout.size { return opened }
    lost = lost_statements(derivation, ids, layout, opened)
    if lost.is_empty() { return opened }
    kept_steps = steps_leading_to(layout, lost)
  }

  advance_lemmas(layout, find_lemmas(derivation, ids, layout), _ => true)
}

// A merge can free a step from its block, and so bring out another repeat. Each round has fewer
// nodes than the last.
fn advance_and_merge(
  derivation: Derivation,
  ids: [Text],
  layout: [Node],
  kept_steps: Set<Size>,
  max_size: Size?,
) -> List<Node> fails Refusal {
  var budget = Budget(layout, max_size), nodes = copy layout
  loop {
    lemmas = find_lemmas(derivation, ids, nodes)
    advanced = advance_lemmas(nodes, lemmas, node => kept_steps.has(node.step))
    merged = merge_repeats(advanced) else return advanced
    nodes = lay_out_merged(merged, edit budget)
  }
}

// A node that moves above a block makes a repeat of any node inside that derives the same thing. If
// that one `must_stay`, the node waits for the block instead.
fn advance_lemmas(layout: [Node], lemmas: [Lemma], must_stay: fn(Node) -> Bool) -> List<Node> {
  // The goal stands for the whole argument.
  homes = homes_of(layout).map(home => Size(min(home, layout.size - 1)))
  waits = blocks_to_wait_for(layout, homes, must_stay)

  var draft = Draft(layout), advancer = Advancer()
  for lemma in lemmas {
    for move in advancer.moves_for(edit draft, lemma.nodes) {
      advancer.make(edit draft, move, waits)
    }
  }

  advancer.make(edit draft, :rest, waits)
  reordered(layout, draft.reading_order())
}

// Returns, by node, the earlier blocks beside it that hold a derivation of it which must stay.
fn blocks_to_wait_for(
  layout: [Node],
  homes: [Size],
  must_stay: fn(Node) -> Bool,
) -> Map<Size, List<Size>> {
  // By statement, `derived` holds the nodes inside blocks that nothing waits for yet.
  var waits_for = Map<Size, List<Size>>(), derived = Map<Size, List<Size>>()
  for at, node in layout {
    if node.kind is :fact | :assumption { continue }

    start = if layout[homes[at]].kind is :block(assumed) { assumed[0] } else { 0 }
    if edit derived.get(node.statement) is some(earlier) {
      for inner in earlier.split_off(earlier.partition_point(each => each < start)) {
        var block = inner
        while homes[block] != homes[at] { block = homes[block] }
        waits_for.get_or_insert(at, []).push(block)
      }
    }

    if homes[at] != layout.size - 1 and must_stay(node) {
      derived.get_or_insert(node.statement, []).push(at)
    }
  }

  waits_for
}

// Returns the statements of the facts and lemmas that `opened` has lost.
fn lost_statements(
  derivation: Derivation,
  ids: [Text],
  layout: [Node],
  opened: [Node],
) -> Set<Size> {
  var lost = facts_of(layout).difference(facts_of(opened))
  for at, stand_in in stand_ins(find_lemmas(derivation, ids, layout), layout, opened) {
    if stand_in is none { lost.add(layout[at].statement) }
  }

  lost
}

fn facts_of(layout: [Node]) -> Set<Size> {
  Set.of(layout.filter(node => node.kind is :fact).map(node => node.statement))
}

// Returns the steps that give or derive one of these statements, or rely on one that does.
fn steps_leading_to(layout: [Node], statements: Set<Size>) -> Set<Size> {
  var leads_there = List<Bool>(), steps = Set<Size>()
  for at, node in layout {
    is_there = node.kind is not :assumption and statements.has(node.statement)
    leads_there.push(is_there or node.premises.any(premise => leads_there[premise]))
    if leads_there[at] { steps.add(node.step) }
  }

  steps
}
