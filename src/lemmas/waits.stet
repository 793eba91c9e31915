// Records which nodes have to stay below a block, because the block has to keep its own derivation
// of what they derive.

import ./draft { Draft }

// By node, the blocks beside it that it waits for.
pub type Waits { blocks: Map<Size, List<Size>> }

pub fn Waits.new() -> Waits { Waits { blocks: Map() } }

pub fn Waits.add(edit self, node: Size, block: Size) { @blocks.get_or_insert(node, []).push(block) }

pub fn Waits.add_all(edit self, other: Waits) {
  for node, blocks in other.blocks { @blocks.get_or_insert(node, []).extend(blocks) }
}

pub fn Waits.blocks_for(self, node: Size) -> [Size] {
  if @blocks.get(node) is some(blocks) { blocks } else { [] }
}

pub fn Waits.awaited_blocks(self) -> Set<Size> {
  Set.of(@blocks.values().flat_map(blocks => blocks))
}

// Leaves out the waits that later moves and merges have ended.
pub fn Waits.standing(self, draft: Draft) -> Waits {
  var standing = copy @blocks
  for node, edit blocks in standing {
    blocks.retain(block => {
      draft.is_shown(node)
        and draft.is_shown(block)
        and draft.home(block) == draft.home(node)
        and draft.is_before(block, node)
    })
  }

  Waits { blocks: standing }
}
