// The blocks that someone knows. A block can only be added after its parent, so the whole ancestry
// of a known block is known too.
part tree/ancestors, tree/tips, tree/lemmas

// Blocks are numbered in the order that they were written. The number stands in for a hash.
pub type BlockId = Int where it >= 0

pub const genesis: BlockId = 0

pub data Block { id: BlockId, parent: BlockId } where parent < id

pub Block is Ordered

// A block's parent, and an ancestor that's `length` blocks up. Searches take those shortcuts to
// cross a long branch in about log n steps. `depth` is the block's own.
data Link { parent: BlockId, shortcut: BlockId, length: Int, depth: Size }

pub type Tree {
  links: Map<BlockId, Link> = Map(),
  children: Map<BlockId, List<BlockId>> = Map(),
  levels: List<List<BlockId>> = [[genesis]],  // The blocks of each depth.
}
  claim every id, link in @links {
    link.parent < id and (link.parent == genesis or @links.has(link.parent))
  }
  claim every parent, ids in @children {
    every id in ids { @links.get(id) is some(link) and link.parent == parent }
  }
  claim every id, link in @links { @children.get(link.parent) is some(ids) and ids.has(id) }
  claim every id, link in @links {
    1 <= link.length <= id - link.shortcut
      and (link.shortcut == link.parent or joins_two(@links, link))
  }
  claim every _, link in @links {
    link.depth == depth_in(@links, link.parent) + 1
      and (link.shortcut == genesis or @links.has(link.shortcut))
      and link.depth == depth_in(@links, link.shortcut) + link.length
  }
  claim @levels.size >= 1 and @levels[0].has(genesis)
  claim every id, link in @links { link.depth < @levels.size and @levels[link.depth].has(id) }
  claim every depth, level in @levels {
    every id in level {
      (id == genesis or @links.has(id)) and depth_in(@links, id) == depth
    }
  }

// It's 0 for genesis, and for an unknown block.
fn depth_in(links: Map<BlockId, Link>, id: BlockId) -> Size { links.get(id)?.depth else 0 }

spec fn joins_two(links: Map<BlockId, Link>, link: Link) -> Bool {
  links.get(link.parent) is some(first)
    and links.get(first.shortcut) is some(second)
    and second.shortcut == link.shortcut
}

pub fn Tree.new() -> Tree {
  claim every id: BlockId { result.parent(id) is none }

  Tree {}
}

// Returns none for genesis, and for an unknown block.
pub fn Tree.parent(self, id: BlockId) -> BlockId? {
  claim if result is some(parent) { parent < id and @has(parent) }

  @links.get(id)?.parent
}

pub fn Tree.has(self, id: BlockId) -> Bool { id == genesis or @links.has(id) }

// Every block but genesis.
pub fn Tree.blocks(self) -> List<Block> {
  claim every block: Block { result.has(block) == (@parent(block.id) == block.parent) }

  @links.map((id, link) => Block { id, parent: link.parent })
}

pub fn Tree.children_of(self, id: BlockId) -> [BlockId] {
  claim every child in result { @parent(child) == id }
  claim every child: BlockId {
    if @parent(child) == id { result.has(child) }
  }

  @children.get(id) else []
}

// The block doesn't contradict this tree: it's already here, or it has no parent here to join.
pub fn Tree.admits(self, block: Block) -> Bool {
  @parent(block.id) == block.parent or not @has(block.parent)
}

pub fn Tree.can_add(self, block: Block) -> Bool { not @has(block.id) and @has(block.parent) }

// Adds the block if it's new and its parent is known.
pub fn Tree.add(edit self, block: Block) {
  claim every id: BlockId {
    @parent(id)
      == if id == block.id and old @can_add(block) { block.parent } else { old @parent(id) }
  }

  if not @can_add(block) { return }
  link = @link_for(block)
  @links[block.id] = link
  if link.depth == @levels.size { @levels.push([]) }
  @levels[link.depth].push(block.id)
  @children.get_or_insert(block.parent, []).push(block.id)
}

// Two shortcuts of one length join to make the next, as in Myers's random-access stack.
fn Tree.link_for(self, block: Block) -> Link {
  parent = block.parent
  depth = depth_in(@links, parent) + 1
  if @links.get(parent) is some(first)
      and @links.get(first.shortcut) is some(second)
      and first.length == second.length {
    Link { parent, shortcut: second.shortcut, length: 2 * first.length + 1, depth }
  } else {
    Link { parent, shortcut: parent, length: 1, depth }
  }
}

// Whether `ancestor` is on the path from genesis to `id`. A block descends from itself.
pub spec fn Tree.descends(self, id: BlockId, ancestor: BlockId) -> Bool {
  decreases id
  claim if result { ancestor <= id }

  id == ancestor or (@parent(id) is some(parent) and @descends(parent, ancestor))
}

pub spec fn Tree.on_one_path(self, a: BlockId, b: BlockId) -> Bool {
  @descends(a, b) or @descends(b, a)
}

// The block is on the path to one of the tips.
pub spec fn Tree.leads_to(self, tips: [BlockId], id: BlockId) -> Bool {
  any tip in tips { @descends(tip, id) }
}

// How many ancestors the block has, which is the length of the branch that it ends.
pub spec fn Tree.depth(self, id: BlockId) -> Int {
  decreases id

  if @parent(id) is some(parent) { @depth(parent) + 1 } else { 0 }
}

pub spec fn Tree.includes(self, part: Tree) -> Bool {
  every id: BlockId {
    if part.parent(id) is some(parent) { @parent(id) == parent }
  }
}
