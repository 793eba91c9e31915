// Folds routine steps into the conclusion that they lead to, which takes over their premises.

import ./limiting { crowded_out }
import ./node {
  Node, is_same_step, is_valid_order, is_well_founded, reordered, reordering_keeps_fact, rests_on,
}

// Conclusions keep their order and their blocks, so folding can't bring out a new repeat. The
// nodes at the positions in `named` are never folded.
pub fn fold_routine(layout: [Node], named: [Size], max_citations: Size?) -> List<Node> {
  require not layout.is_empty()
  require every at, node in layout {
    every premise in node.premises { premise < at and node.kind is not :fact }
  }

  // Folding never hides a starting fact that the goal depends on, and never adds one.
  claim every fact: Size {
    rests_on(layout, layout.size - 1, fact) == rests_on(result, result.size - 1, fact)
  }

  hosts = find_hosts(layout, shown_for_options(layout, named, max_citations))
  nodes = absorb(layout, hosts)
  order = shown_order(nodes, hosts)
  shown = reordered(nodes, order)
  prove every fact: Size {
    rests_on(layout, layout.size - 1, fact) == rests_on(shown, shown.size - 1, fact)
  } by {
    absorbing_keeps_fact(layout, hosts, nodes, layout.size - 1, fact)
    absorbing_adds_no_fact(layout, hosts, nodes, layout.size - 1, fact)
    reordering_keeps_fact(nodes, order, shown, order.size - 1, fact)
  }

  shown
}

// Says of each node whether lemmas or max_citations stops it from being folded.
fn shown_for_options(layout: [Node], named: [Size], max_citations: Size?) -> List<Bool> {
  proved require is_well_founded(layout)

  var is_named = List.filled(layout.size, false)
  for at in named { is_named[at] = true }

  limit = max_citations else return is_named
  hosts = find_hosts(layout, is_named)
  is_crowded_out = crowded_out(layout, hosts, absorb(layout, hosts), limit)
  List.filled_by(layout.size, at => is_named[at] or is_crowded_out[at])
}

// Returns each node's host: the node that it's folded into, or itself if it's shown. A routine step
// that two hosts need is shown, since otherwise each would derive it in passing.
fn find_hosts(layout: [Node], must_show: [Bool]) -> List<Size> {
  proved require is_well_founded(layout)
  claim are_hosts(layout, result) and is_used_by_hosts(layout, result, 0)
  claim every at, node in layout {
    every premise in node.premises { is_kept(result, premise, at) }
  }

  var hosts = List<Size>.filled_by(layout.size, at => at)
  var is_used = List.filled(layout.size, false)
  for at, node in reverse layout {
    invariant every done in at..layout.size {
      every premise in layout[done].premises { is_used[premise] and is_kept(hosts, premise, done) }
    }

    for index, premise in node.premises {
      invariant is_used_by_hosts(layout, hosts, at)
      invariant every each in node.premises[..index] { is_used[each] and is_kept(hosts, each, at) }

      is_shared = is_used[premise] and hosts[premise] != hosts[at]
      hosts[premise] = if can_fold(layout[premise], node)
          and not is_shared
          and not must_show[premise] {
        hosts[at]
      } else {
        premise
      }

      is_used[premise] = true
    }
  }

  hosts
}

// A step with no premises is a starting point, as a fact is. A block has to show its conclusion.
fn can_fold(premise: Node, user: Node) -> Bool {
  premise.kind is :routine and not premise.premises.is_empty() and user.kind is not :block(_)
}

// Has each host cite what its folded steps cited. Those are left in place, with no premises.
fn absorb(layout: [Node], hosts: [Size]) -> List<Node> {
  proved require is_well_founded(layout) and are_hosts(layout, hosts)
  claim has_absorbed(layout, hosts, result, layout.size)
  claim has_only_absorbed(layout, hosts, result)
  claim is_well_founded(result) and cites_only_shown(result, hosts)

  var nodes = layout.map(node => Node { ..node, premises: [] })
  for at, node in layout {
    invariant has_absorbed(layout, hosts, nodes, at) and has_only_absorbed(layout, hosts, nodes)

    edit host = nodes[hosts[at]]
    host.premises.append(node.premises.filter(premise => hosts[premise] == premise))
    if hosts[at] != at { host.folded.push(node.step) }
  }

  nodes
}

// Lists the nodes that are shown. A fact that was stated for a folded step moves down to the line
// that now cites it, but not past the start of a block.
fn shown_order(nodes: [Node], hosts: [Size]) -> List<Size> {
  proved require hosts.size == nodes.size and hosts.last() == nodes.size - 1
  proved require is_well_founded(nodes) and cites_only_shown(nodes, hosts)
  claim is_valid_order(nodes, result) and result.last() == nodes.size - 1

  var order = List<Size>(), waiting_facts = Set<Size>()
  for at, node in nodes {
    invariant is_valid_order(nodes, order) and is_sorted_out(nodes, hosts, order, waiting_facts, at)
    invariant at < nodes.size or order.last() == at - 1

    if hosts[at] != at { continue }
    if node.kind is :fact and at != nodes.size - 1 {
      waiting_facts.add(at)
      continue
    }

    due = if node.kind is :assumption { waiting_facts.keys().sorted() } else { node.premises }
    for index, fact in due {
      invariant is_valid_order(nodes, order)
        and is_sorted_out(nodes, hosts, order, waiting_facts, at)
      invariant every done in due[..index] { not waiting_facts.has(done) }
      invariant every premise in node.premises { due.has(premise) or order.has(premise) }

      if waiting_facts.swap_remove(fact) { order.push(fact) }
    }

    order.push(at)
  }

  order
}

// Only routine steps are folded, and each into a later conclusion that's shown.
spec fn are_hosts(layout: [Node], hosts: [Size]) -> Bool {
  hosts.size == layout.size and every at, host in hosts {
    host == at
      or (at < host < hosts.size
        and hosts[host] == host
        and layout[at].kind is :routine
        and layout[host].kind is not :fact)
  }
}

// The premise is either shown, or folded into the same host as its user.
spec fn is_kept(hosts: [Size], premise: Int, user: Int) -> Bool {
  hosts[premise] == premise or hosts[premise] == hosts[user]
}

// The first `count` nodes have handed their shown premises to their hosts.
spec fn has_absorbed(layout: [Node], hosts: [Size], nodes: [Node], count: Int) -> Bool {
  nodes.size == layout.size
    and every at, node in nodes { is_same_step(node, layout[at]) }
    and every at in 0..count {
      every premise in layout[at].premises {
        hosts[premise] != premise or nodes[hosts[at]].premises.has(premise)
      }
    }
}

// Each premise of a host came from the host itself, or from a step that's folded into it.
spec fn has_only_absorbed(layout: [Node], hosts: [Size], nodes: [Node]) -> Bool {
  every at, node in nodes {
    every premise in node.premises {
      any user in 0..layout.size { hosts[user] == at and layout[user].premises.has(premise) }
    }
  }
}

// Each folded step is a premise of its host, or of another step that's folded into that host.
spec fn is_used_by_hosts(layout: [Node], hosts: [Size], from: Int) -> Bool {
  every at, host in hosts {
    host == at
      or any user in from..layout.size { hosts[user] == host and layout[user].premises.has(at) }
  }
}

spec fn cites_only_shown(nodes: [Node], hosts: [Size]) -> Bool {
  every node in nodes {
    every premise in node.premises { hosts[premise] == premise }
  }
}

// Each shown node before `end` is either in the order, or is a fact that's waiting to join it.
spec fn is_sorted_out(
  nodes: [Node],
  hosts: [Size],
  order: [Size],
  waiting: Set<Size>,
  end: Int,
) -> Bool {
  every at in order { at < end and not waiting.has(at) }
    and every at in waiting { at < end and nodes[at].kind is :fact }
    and every at in 0..end { hosts[at] != at or order.has(at) or waiting.has(at) }
}

proof fn absorbing_keeps_fact(layout: [Node], hosts: [Size], nodes: [Node], at: Int, fact: Int) {
  require 0 <= at < layout.size, is_well_founded(layout), is_well_founded(nodes)
  require are_hosts(layout, hosts), has_absorbed(layout, hosts, nodes, layout.size)
  require every user, node in layout {
    every premise in node.premises { is_kept(hosts, premise, user) }
  }

  claim if rests_on(layout, at, fact) { rests_on(nodes, hosts[at], fact) }
  decreases at

  prove every premise in layout[at].premises {
    if rests_on(layout, premise, fact) { rests_on(nodes, hosts[premise], fact) }
  } by {
    absorbing_keeps_fact(layout, hosts, nodes, premise, fact)
  }
}

proof fn absorbing_adds_no_fact(layout: [Node], hosts: [Size], nodes: [Node], at: Int, fact: Int) {
  require 0 <= at < layout.size, is_well_founded(layout), is_well_founded(nodes)
  require are_hosts(layout, hosts), is_used_by_hosts(layout, hosts, 0)
  require has_absorbed(layout, hosts, nodes, layout.size), has_only_absorbed(layout, hosts, nodes)
  claim if rests_on(nodes, at, fact) { rests_on(layout, at, fact) }
  decreases at

  prove every premise in nodes[at].premises {
    if rests_on(nodes, premise, fact) { rests_on(layout, premise, fact) }
  } by {
    absorbing_adds_no_fact(layout, hosts, nodes, premise, fact)
  }

  prove every user in 0..layout.size {
    if rests_on(layout, user, fact) { rests_on(layout, hosts[user], fact) }
  } by {
    host_rests_on_fact(layout, hosts, user, fact)
  }
}

proof fn host_rests_on_fact(layout: [Node], hosts: [Size], at: Int, fact: Int) {
  require 0 <= at < layout.size, is_well_founded(layout)
  require are_hosts(layout, hosts), is_used_by_hosts(layout, hosts, 0)
  claim if rests_on(layout, at, fact) { rests_on(layout, hosts[at], fact) }
  decreases layout.size - at

  prove every user in at + 1..layout.size {
    if rests_on(layout, user, fact) { rests_on(layout, hosts[user], fact) }
  } by {
    host_rests_on_fact(layout, hosts, user, fact)
  }
}
