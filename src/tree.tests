import ./fixtures { forked, parents_from, path_to, tree_of }

test "a block is only added after its parent" {
  var tree = Tree()
  tree.add(Block { id: 2, parent: 1 })
  expect not tree.has(2)

  tree.add(Block { id: 1, parent: genesis })
  tree.add(Block { id: 2, parent: 1 })
  expect tree.parent(2) == 1
}

test "a known block keeps its parent" {
  var tree = tree_of(forked)
  tree.add(Block { id: 5, parent: 2 })
  expect tree.parent(5) == 4 and tree.children_of(2) == [3]
}

test "the best tip ends the longest branch through the base, and the older one wins a tie" {
  expect tree_of(forked).best_tip(genesis) == 6
  expect tree_of(forked).best_tip(4) == 5
  expect tree_of([0, 0, 2, 1]).best_tip(genesis) == 3
}

test "ancestry and best tips match a list of paths" (shape: List<u8>, pick: u8) {
  parents = parents_from(shape)
  tree = tree_of(parents)
  base = Int(pick) % (parents.size + 1)
  var best = base
  for id in 0..=parents.size {
    path = path_to(parents, id)
    expect tree.is_descendant(id, base) == path.has(base)
    if path.has(base) and path.size > path_to(parents, best).size { best = id }
  }

  expect tree.best_tip(base) == best
}

test "searches for an ancestor match a list of paths" (shape: List<u8>, pick: u8) {
  // Long branches have long shortcuts.
  parents = parents_from(shape.map(byte => byte % 3))
  tree = tree_of(parents)
  tip = Int(pick) % (parents.size + 1)
  path = path_to(parents, tip)
  for id in 0..=parents.size {
    own_path = path_to(parents, id)
    expect tree.rewind(id, pick) == own_path.last_where(block => block <= pick)
    expect tree.deepest_where(id, block => path.has(block))
      == own_path.last_where(block => path.has(block))
    expect tree.deepest_where(id, _ => false) == genesis
    expect tree.common_ancestor(id, tip) == own_path.last_where(block => path.has(block))
  }
}

test "a search of a long branch tests few of its blocks" {
  tree = tree_of(List.filled_by(10_000, at => at))
  limit = each(0, 1, 4095, 5000, 9999)
  var count = 0
  found = tree.deepest_where(10_000, block => {
    count += 1
    block <= limit
  })

  expect found == limit and count <= 80
}
