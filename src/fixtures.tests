// Trees and votes that several modules' tests share.
import ./tree { Block, BlockId, Tree, genesis }

// Block n has the parent `parents[n - 1]`.
pub fn tree_of(parents: [BlockId]) -> Tree {
  var tree = Tree()
  for at, parent in parents { tree.add(Block { id: at + 1, parent }) }
  tree
}

// 0 - 1 - 2 - 3 - 6
//      \
//       4 - 5
pub const forked: List<BlockId> = [0, 1, 2, 1, 4, 3]

// Turns any bytes into parents for `tree_of`. Small bytes give long branches.
pub fn parents_from(shape: [u8]) -> List<BlockId> {
  List.filled_by(shape.size, at => at - Int(shape[at]) % (at + 1))
}

// A block and its ancestors, worked out with no help from a Tree.
pub fn path_to(parents: [BlockId], id: BlockId) -> List<BlockId> {
  if id == genesis { [genesis] } else { path_to(parents, parents[id - 1]) + [id] }
}
