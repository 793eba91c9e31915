// Moves lemmas forward in a layout. Every node stays in its block, and keeps its premises.

import ./layout { reading_rank }
import ./lemmas { Lemma }
import ./node { Node, homes_of, reordered }

// A node that moves above a block makes a repeat of any node inside that derives the same thing. If
// that one `must_stay`, the node waits for the block instead.
pub fn advance_lemmas(layout: [Node], lemmas: [Lemma], must_stay: fn(Node) -> Bool) -> List<Node> {
  goal = layout.size - 1

  // The goal stands for the whole argument.
  homes = homes_of(layout).map(home => Size(min(home, goal)))
  var advancer = Advancer {
    layout,
    lemmas,
    waits_for: blocks_to_wait_for(layout, homes, must_stay),
    homes,
    is_visited: List.filled(layout.size, false),
    tasks: [:visit(Visit { node: goal, rank: lemmas.size })],
  }

  for rank in 0..lemmas.size { advancer.add_leads(rank) }
  advancer.plan_leads(goal, lemmas.size)
  while advancer.tasks.pop() is some(task) { advancer.run(task) }
  reordered(layout, flattened(layout, advancer.contents))
}

// A lemma's rank is its position in the list. A visit has the lowest rank of the lemmas that it's
// for, and only lemmas that are listed before that one may change the order of what it needs.
type Visit { node: Size, rank: Size }

// A node that comes early in its home: a lemma, or a block with that lemma inside.
type Lead { node: Size, lemma: Size }

type Task = visit(Visit) | visit_unless_shown((Visit, Size)) | place(Size)

type Advancer {
  layout: [Node],
  lemmas: [Lemma],
  waits_for: Map<Size, List<Size>>,
  homes: List<Size>,
  is_visited: List<Bool>,
  tasks: List<Task>,
  ranks: Map<Size, Size> = Map(),           // By node, for those that are lemmas.
  leads: Map<Size, List<Lead>> = Map(),     // By home.
  contents: Map<Size, List<Size>> = Map(),  // By home, in the new order.
}

fn Advancer.add_leads(edit self, lemma: Size) {
  lemmas = @lemmas
  nodes = lemmas[lemma].nodes
  for node in nodes {
    _ = @ranks.get_or_insert(node, lemma)
    @leads.get_or_insert(@homes[node], []).push(Lead { node, lemma })
  }

  goal = @layout.size - 1
  var node = nodes.first_where(at => @homes[at] == goal) else nodes[0]
  while @homes[node] != goal {
    node = @homes[node]
    @leads.get_or_insert(@homes[node], []).push(Lead { node, lemma })
  }
}

fn Advancer.plan_leads(edit self, home: Size, rank: Size) {
  leads = @leads.swap_remove(home) else return
  for lead in reverse leads {
    if lead.lemma >= rank { continue }
    visit = Visit { node: lead.node, rank }
    is_block = @layout[lead.node].kind is :block(_)
    @tasks.push(if is_block { :visit_unless_shown((visit, lead.lemma)) } else { :visit(visit) })
  }
}

fn Advancer.run(edit self, task: Task) {
  match task {
    :visit(visit) => @visit(visit)
    :visit_unless_shown((visit, lemma)) => {
      if not @lemmas[lemma].nodes.any(at => @is_visited[at]) { @visit(visit) }
    }
    :place(at) => @contents.get_or_insert(@homes[at], []).push(at)
  }
}

// Plans to place a node after all that it needs. The tasks are a stack, so they go on backward.
fn Advancer.visit(edit self, visit: Visit) {
  at = visit.node
  if replace(edit @is_visited[at], true) { return }

  layout = @layout
  rank = min(visit.rank, @ranks.get(at) else visit.rank)
  var needs = layout[at].premises.sorted_by(premise => reading_rank(layout[premise].kind))
  if @waits_for.get(at) is some(blocks) { needs.extend(blocks) }

  @tasks.push(:place(at))
  for node in reverse needs { @tasks.push(:visit(Visit { node, rank })) }
  if layout[at].kind is :block(assumed) {
    @plan_leads(at, rank)
    for node in reverse assumed { @tasks.push(:visit(Visit { node, rank })) }
  }
}

// Returns, by node, the earlier blocks beside it that hold a derivation of it which must stay.
fn blocks_to_wait_for(
  layout: [Node],
  homes: [Size],
  must_stay: fn(Node) -> Bool,
) -> Map<Size, List<Size>> {
  // By statement, `derived` holds the nodes inside blocks that nothing waits for yet.
  var waits_for = Map<Size, List<Size>>(), derived = Map<Size, List<Size>>()
  for at, node in layout {
    if node.kind is :fact | :assumption { continue }

    start = if layout[homes[at]].kind is :block(assumed) { assumed[0] } else { 0 }
    if edit derived.get(node.statement) is some(earlier) {
      for inner in earlier.split_off(earlier.partition_point(each => each < start)) {
        var block = inner
        while homes[block] != homes[at] { block = homes[block] }
        waits_for.get_or_insert(at, []).push(block)
      }
    }

    if homes[at] != layout.size - 1 and must_stay(node) {
      derived.get_or_insert(node.statement, []).push(at)
    }
  }

  waits_for
}

// Lists the nodes in reading order, in which a block's contents come straight before its own node.
fn flattened(layout: [Node], contents: Map<Size, List<Size>>) -> List<Size> {
  var backward = List<Size>(), pending = copy contents[layout.size - 1]
  while pending.pop() is some(at) {
    backward.push(at)
    if layout[at].kind is :block(_) { pending.extend(contents[at]) }
  }

  backward.reversed()
}
