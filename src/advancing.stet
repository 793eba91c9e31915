// Moves lemmas forward in a layout. Every node stays in its block, and keeps its premises.

import ./layout { reading_rank }
import ./lemmas { Lemma }
import ./node { Node, block_openers, reordered }

// A node doesn't move above a block that derives the same thing, which would then be a repeat.
pub fn advance_lemmas(layout: [Node], lemmas: [Lemma]) -> List<Node> {
  goal = layout.size - 1
  homes = homes_of(layout)
  waits_for = blocks_to_wait_for(layout, homes)

  var tasks: List<Task> = [:visit(goal)]
  for lemma in reverse lemmas {
    if lemma.nodes.first_where(at => homes[at] == goal) is some(at) { tasks.push(:visit(at)) }
  }

  var is_visited = List.filled(layout.size, false), contents = Map<Size, List<Size>>()
  while tasks.pop() is some(task) {
    match task {
      :place(at) => contents.get_or_insert(homes[at], []).push(at)
      :visit(at) => {
        if replace(edit is_visited[at], true) { continue }
        tasks.push(:place(at))
        for need in reverse needs(layout, waits_for, at) { tasks.push(:visit(need)) }
        if layout[at].kind is :block(assumed) {
          for assumption in reverse assumed { tasks.push(:visit(assumption)) }
        }
      }
    }
  }

  reordered(layout, flattened(layout, contents))
}

type Task = visit(Size) | place(Size)

// Returns the block that each node is directly inside. The goal stands for the whole argument.
fn homes_of(layout: [Node]) -> List<Size> {
  opens_block = block_openers(layout)
  var homes = List<Size>.filled(layout.size, 0), home: Size = layout.size - 1
  for at, node in reverse layout {
    homes[at] = home
    if node.kind is :block(_) { home = at }
    if opens_block[at] { home = homes[home] }
  }

  homes
}

// Returns, by node, the earlier blocks beside it that derive what it does, however deep inside.
fn blocks_to_wait_for(layout: [Node], homes: [Size]) -> Map<Size, List<Size>> {
  // By statement, `derived` holds the nodes inside blocks that nothing waits for yet.
  var waits_for = Map<Size, List<Size>>(), derived = Map<Size, List<Size>>()
  for at, node in layout {
    if node.kind is :fact | :assumption { continue }

    start = if layout[homes[at]].kind is :block(assumed) { assumed[0] } else { 0 }
    if edit derived.get(node.statement) is some(earlier) {
      for inner in earlier.split_off(earlier.partition_point(each => each < start)) {
        var block = inner
        while homes[block] != homes[at] { block = homes[block] }
        waits_for.get_or_insert(at, []).push(block)
      }
    }

    if homes[at] != layout.size - 1 { derived.get_or_insert(node.statement, []).push(at) }
  }

  waits_for
}

// Returns what has to come before a node, in reading order.
fn needs(layout: [Node], waits_for: Map<Size, List<Size>>, at: Size) -> List<Size> {
  var found = layout[at].premises.sorted_by(premise => reading_rank(layout[premise].kind))
  if waits_for.get(at) is some(blocks) { found.extend(blocks) }
  found
}

// Lists the nodes in reading order, in which a block's contents come straight before its own node.
fn flattened(layout: [Node], contents: Map<Size, List<Size>>) -> List<Size> {
  var backward = List<Size>(), pending = copy contents[layout.size - 1]
  while pending.pop() is some(at) {
    backward.push(at)
    if layout[at].kind is :block(_) { pending.extend(contents[at]) }
  }

  backward.reversed()
}
