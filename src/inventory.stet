// Which blocks a node has, as it tells a peer in every fetch. It has a bit for each block, in pages
// that its copies share, so sending it doesn't get slower as the history grows.
import bitset { BitSet }
import ./tree { BlockId, Tree, genesis }

const page_size = 16_384

pub type Inventory { pages: Frozen<Map<Int, Frozen<BitSet>>> }

pub fn Inventory.new() -> Inventory {
  claim every id: BlockId { result.has(id) == (id == genesis) }

  Inventory { pages: Frozen.of(Map()) }
}

pub fn Inventory.has(self, id: BlockId) -> Bool {
  id == genesis
    or (@pages.value.get(id / page_size) is some(page) and page.value.has(id % page_size))
}

pub spec fn Inventory.lists(self, tree: Tree) -> Bool {
  every id: BlockId { @has(id) == tree.has(id) }
}

pub fn Inventory.add(edit self, id: BlockId) {
  claim every each: BlockId { @has(each) == (each == id or old @has(each)) }

  // An edit copies a page that's shared.
  if @has(id) { return }
  @pages.edit_value(pages => {
    edit page = pages.get_or_insert_by(id / page_size, () => Frozen.of(BitSet()))
    _ = page.edit_value(bits => bits.add(id % page_size))
  })
}
