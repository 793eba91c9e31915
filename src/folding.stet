// Folds routine steps into the conclusion that they lead to, which takes over their premises.

import ./node { Node, reordered }

// Conclusions keep their order and their blocks, so folding can't bring out a new repeat.
pub fn fold_routine(layout: [Node]) -> List<Node> {
  hosts = find_hosts(layout)
  nodes = absorb(layout, hosts)
  reordered(nodes, shown_order(nodes, hosts))
}

// Returns each node's host: the node that it's folded into, or itself if it's shown. A routine step
// that two hosts need is shown, since otherwise each would derive it in passing.
fn find_hosts(layout: [Node]) -> List<Size> {
  var hosts = List<Size>.filled_by(layout.size, at => at)
  var is_used = List.filled(layout.size, false)
  for at, node in reverse layout {
    for premise in node.premises {
      is_shared = is_used[premise] and hosts[premise] != hosts[at]
      hosts[premise] = if can_fold(layout[premise], node) and not is_shared {
        hosts[at]
      } else {
        premise
      }

      is_used[premise] = true
    }
  }

  hosts
}

// A step with no premises is a starting point, as a fact is. A block has to show its conclusion.
fn can_fold(premise: Node, user: Node) -> Bool {
  premise.kind is :routine and not premise.premises.is_empty() and user.kind is not :block(_)
}

// Has each host cite what its folded steps cited. Those are left in place, with no premises.
fn absorb(layout: [Node], hosts: [Size]) -> List<Node> {
  var nodes = layout.map(node => Node { ..node, premises: [] })
  for at, node in layout {
    edit host = nodes[hosts[at]]
    host.premises.append(node.premises.filter(premise => hosts[premise] == premise))
    if hosts[at] != at { host.folded.push(node.step) }
  }

  nodes
}

// Lists the nodes that are shown. A fact that was stated for a folded step moves down to the line
// that now cites it, but not past the start of a block.
fn shown_order(nodes: [Node], hosts: [Size]) -> List<Size> {
  var order = List<Size>(), waiting_facts = Set<Size>()
  for at, node in nodes {
    if hosts[at] != at { continue }
    if node.kind is :fact and at != nodes.size - 1 {
      waiting_facts.add(at)
      continue
    }

    due = if node.kind is :assumption { waiting_facts.keys().sorted() } else { node.premises }
    for fact in due {
      if waiting_facts.swap_remove(fact) { order.push(fact) }
    }

    order.push(at)
  }

  order
}
