// The reply to a fetch: the blocks that someone lacks on the way to those that it wants.
import ./inventory { Inventory }
import ./tree { Block, BlockId, Tree }

// The block is among these, or else already known.
pub spec fn is_supplied(id: BlockId, blocks: [Block], known: Inventory) -> Bool {
  known.has(id) or any block in blocks { block.id == id }
}

// The blocks are the tree's, oldest first, and leave no gap from any wanted block that it has back
// to a known one. None of them is known.
pub spec fn is_ancestry(tree: Tree, blocks: [Block], wanted: [BlockId], known: Inventory) -> Bool {
  every at, block in blocks {
    tree.parent(block.id) == block.parent
      and not known.has(block.id)
      and is_supplied(block.parent, blocks, known)
      and every later in at..blocks.size { blocks[later].id >= block.id }
  }
    and every tip in wanted {
      if tree.has(tip) { is_supplied(tip, blocks, known) }
    }
}

// The wanted blocks and their ancestors, oldest first, for someone who already has the known ones.
// Wanted blocks that the tree doesn't have are left out.
pub fn ancestry(tree: Tree, wanted: [BlockId], known: Inventory) -> List<Block> {
  claim is_ancestry(tree, result, wanted, known)

  var found = Set<Block>()
  for at, tip in wanted {
    invariant every block in found {
      tree.parent(block.id) == block.parent
        and not known.has(block.id)
        and is_supplied(block.parent, found.keys(), known)
    }

    invariant every each in wanted[..at] {
      if tree.has(each) { is_supplied(each, found.keys(), known) }
    }

    var id = tip
    while tree.parent(id) is some(parent) {
      invariant tree.has(id) or id == tip
      invariant every block in found {
        tree.parent(block.id) == block.parent
          and not known.has(block.id)
          and (block.parent == id or is_supplied(block.parent, found.keys(), known))
      }

      invariant every each in wanted[..at] {
        if tree.has(each) { is_supplied(each, found.keys(), known) }
      }

      invariant id == tip or is_supplied(tip, found.keys(), known)

      if known.has(id) or not found.add(Block { id, parent }) { break }
      id = parent
    }
  }

  found.keys().sorted_by(block => block.id)
}
