test "an inventory has genesis and just what was added, on any page" {
  ids: List<BlockId> = [1, page_size - 1, page_size, 3 * page_size + 2, Int.max_value()]
  var inventory = Inventory()
  for id in ids { inventory.add(id) }
  expect inventory.has(genesis) and ids.all(id => inventory.has(id))
  expect not inventory.has(each(2, page_size + 1, 2 * page_size, Int.max_value() - 1))
}

test "a copy that was sent doesn't gain later blocks" {
  later = each(2, page_size + 1)
  var inventory = Inventory()
  inventory.add(1)
  sent = inventory
  inventory.add(later)
  expect inventory.has(later) and sent.has(1) and not sent.has(later)
}
