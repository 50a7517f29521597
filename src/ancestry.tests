import ./fixtures { forked, inventory_of, parents_from, path_to, tree_of }
import ./tree { genesis }

test "an ancestry has just what the asker lacks, oldest first" {
  tree = tree_of(forked)
  expect ancestry(tree, [6, 5, 3], inventory_of([1, 2])).map(block => block.id) == [3, 4, 5, 6]
  expect ancestry(tree, [5, 99], inventory_of([98])).map(block => block.id) == [1, 4, 5]
  expect ancestry(tree, [2], inventory_of([1, 2, 3, 6])) == []
}

test "an ancestry matches the difference of two lists of paths" (
  shape: List<u8>,
  picks: List<u8>,
  known_picks: List<u8>,
) {
  parents = parents_from(shape)
  wanted: List<BlockId> = picks.map(each => Int(each) % (parents.size + 1))
  known = known_picks.flat_map(each => path_to(parents, Int(each) % (parents.size + 1)))
  lacking =
    Set.of(wanted.flat_map(id => path_to(parents, id))).difference(Set.of(known + [genesis]))
  expect ancestry(tree_of(parents), wanted, inventory_of(known))
    == lacking.keys().sorted().map(id => Block { id, parent: parents[id - 1] })
}
