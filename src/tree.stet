// The blocks that someone knows. A block can only be added after its parent, so the whole ancestry
// of a known block is known too.

// Blocks are numbered in the order that they were written. The number stands in for a hash.
pub type BlockId = Int where it >= 0

pub const genesis: BlockId = 0

pub data Block { id: BlockId, parent: BlockId } where parent < id

pub Block is Ordered

// A block's parent, and an ancestor that's `length` blocks up. Searches take those shortcuts to
// cross a long branch in about log n steps. `depth` is the block's own.
data Link { parent: BlockId, shortcut: BlockId, length: Int, depth: Size }

pub type Tree {
  links: Map<BlockId, Link> = Map(),
  children: Map<BlockId, List<BlockId>> = Map(),
  levels: List<List<BlockId>> = [[genesis]],  // The blocks of each depth.
}
  claim every id, link in @links {
    link.parent < id and (link.parent == genesis or @links.has(link.parent))
  }
  claim every parent, ids in @children {
    every id in ids { @links.get(id) is some(link) and link.parent == parent }
  }
  claim every id, link in @links { @children.get(link.parent) is some(ids) and ids.has(id) }
  claim every id, link in @links {
    1 <= link.length <= id - link.shortcut
      and (link.shortcut == link.parent or joins_two(@links, link))
  }
  claim every _, link in @links {
    link.depth == depth_in(@links, link.parent) + 1
      and (link.shortcut == genesis or @links.has(link.shortcut))
      and link.depth == depth_in(@links, link.shortcut) + link.length
  }
  claim @levels.size >= 1 and @levels[0].has(genesis)
  claim every id, link in @links { link.depth < @levels.size and @levels[link.depth].has(id) }
  claim every depth, level in @levels {
    every id in level {
      (id == genesis or @links.has(id)) and depth_in(@links, id) == depth
    }
  }

// It's 0 for genesis, and for an unknown block.
fn depth_in(links: Map<BlockId, Link>, id: BlockId) -> Size { links.get(id)?.depth else 0 }

spec fn joins_two(links: Map<BlockId, Link>, link: Link) -> Bool {
  links.get(link.parent) is some(first)
    and links.get(first.shortcut) is some(second)
    and second.shortcut == link.shortcut
}

pub fn Tree.new() -> Tree {
  claim every id: BlockId { result.parent(id) is none }

  Tree {}
}

// Returns none for genesis, and for an unknown block.
pub fn Tree.parent(self, id: BlockId) -> BlockId? {
  claim if result is some(parent) { parent < id and @has(parent) }

  @links.get(id)?.parent
}

pub fn Tree.has(self, id: BlockId) -> Bool { id == genesis or @links.has(id) }

// Every block but genesis.
pub fn Tree.blocks(self) -> List<Block> {
  claim every block: Block { result.has(block) == (@parent(block.id) == block.parent) }

  @links.map((id, link) => Block { id, parent: link.parent })
}

pub fn Tree.children_of(self, id: BlockId) -> [BlockId] {
  claim every child in result { @parent(child) == id }
  claim every child: BlockId {
    if @parent(child) == id { result.has(child) }
  }

  @children.get(id) else []
}

// The blocks that have no children, oldest first.
pub fn Tree.leaves(self) -> List<BlockId> {
  claim @are_leaves(result)

  ids = [genesis] + @links.keys().sorted()
  leaves = ids.filter(id => @children_of(id).is_empty())
  prove every id: BlockId {
    if @has(id) { @leads_to(leaves, id) }
  } by {
    @every_branch_ends(leaves, id)
  }

  leaves
}

// The block is on the path to one of the tips.
pub spec fn Tree.leads_to(self, tips: [BlockId], id: BlockId) -> Bool {
  any tip in tips { @descends(tip, id) }
}

// The tips are known, and their paths have every known block.
pub spec fn Tree.are_leaves(self, tips: [BlockId]) -> Bool {
  every tip in tips { @has(tip) } and every id: BlockId {
    if @has(id) { @leads_to(tips, id) }
  }
}

proof fn Tree.every_branch_ends(self, leaves: [BlockId], id: BlockId) {
  require @has(id),
    every each: BlockId {
      if @has(each) and @children_of(each).is_empty() { leaves.has(each) }
    }

  decreases Int.max_value() - id
  claim @leads_to(leaves, id)

  if @children_of(id).first() is some(child) {
    @every_branch_ends(leaves, child)
    prove every tip in leaves {
      if @descends(tip, child) { @descends(tip, id) }
    } by {
      @descent_is_transitive(tip, child, id)
    }
  }
}

// Whether `ancestor` is on the path from genesis to `id`. A block descends from itself.
pub spec fn Tree.descends(self, id: BlockId, ancestor: BlockId) -> Bool {
  decreases id
  claim if result { ancestor <= id }

  id == ancestor or (@parent(id) is some(parent) and @descends(parent, ancestor))
}

pub spec fn Tree.on_one_path(self, a: BlockId, b: BlockId) -> Bool {
  @descends(a, b) or @descends(b, a)
}

pub spec fn Tree.includes(self, part: Tree) -> Bool {
  every id: BlockId {
    if part.parent(id) is some(parent) { @parent(id) == parent }
  }
}

// The block doesn't contradict this tree: it's already here, or it has no parent here to join.
pub fn Tree.admits(self, block: Block) -> Bool {
  @parent(block.id) == block.parent or not @has(block.parent)
}

pub fn Tree.can_add(self, block: Block) -> Bool { not @has(block.id) and @has(block.parent) }

// Adds the block if it's new and its parent is known.
pub fn Tree.add(edit self, block: Block) {
  claim every id: BlockId {
    @parent(id)
      == if id == block.id and old @can_add(block) { block.parent } else { old @parent(id) }
  }

  if not @can_add(block) { return }
  link = @link_for(block)
  @links[block.id] = link
  if link.depth == @levels.size { @levels.push([]) }
  @levels[link.depth].push(block.id)
  @children.get_or_insert(block.parent, []).push(block.id)
}

// Two shortcuts of one length join to make the next, as in Myers's random-access stack.
fn Tree.link_for(self, block: Block) -> Link {
  parent = block.parent
  depth = depth_in(@links, parent) + 1
  if @links.get(parent) is some(first)
      and @links.get(first.shortcut) is some(second)
      and first.length == second.length {
    Link { parent, shortcut: second.shortcut, length: 2 * first.length + 1, depth }
  } else {
    Link { parent, shortcut: parent, length: 1, depth }
  }
}

// Walks from `id` toward genesis, and stops at the first block that's no newer than `limit`.
pub fn Tree.rewind(self, id: BlockId, limit: BlockId) -> BlockId {
  claim @descends(id, result)
  claim if @has(id) { @has(result) and result <= limit }
  claim every ancestor in 0..=limit { @descends(result, ancestor) == @descends(id, ancestor) }

  var at = id
  while at > limit and @links.get(at) is some(link) {
    proof @shortcut_is_an_ancestor(at)
    proof @descent_is_transitive(id, at, link.shortcut)
    proof @descent_is_transitive(id, at, link.parent)
    prove every ancestor in 0..=link.shortcut {
      @descends(link.shortcut, ancestor) == @descends(at, ancestor)
    } by {
      @descent_is_transitive(at, link.shortcut, ancestor)
      @ancestors_line_up(at, link.shortcut, ancestor)
    }

    at = if link.shortcut >= limit { link.shortcut } else { link.parent }
  }

  at
}

// The deepest block on the path to `id` that passes a test, or else genesis. If a block passes, all
// its ancestors have to.
pub fn Tree.deepest_where(self, id: BlockId, passes: fn(BlockId) -> Bool) -> BlockId {
  proved require @has(id)
  claim @descends(id, result) and @has(result) and (result == genesis or passes(result))

  // If it passes, the next block toward `id` doesn't.
  claim result == id or not passes(result) or any child: BlockId {
    @parent(child) == result and @descends(id, child) and not passes(child)
  }

  if passes(id) { return id }
  var at = id
  while @parent(at) is some(parent) {
    invariant @descends(id, at) and @has(at) and not passes(at)

    shortcut = @links[at].shortcut
    proof @shortcut_is_an_ancestor(at)
    proof @descent_is_transitive(id, at, shortcut)
    proof @descent_is_transitive(id, at, parent)
    if shortcut != parent and not passes(shortcut) {
      at = shortcut
    } else if passes(parent) {
      return parent
    } else {
      at = parent
    }
  }

  at
}

pub fn Tree.is_descendant(self, id: BlockId, ancestor: BlockId) -> Bool {
  claim result == @descends(id, ancestor)

  @rewind(id, ancestor) == ancestor
}

// How many ancestors the block has, which is the length of the branch that it ends.
pub spec fn Tree.depth(self, id: BlockId) -> Int {
  decreases id

  if @parent(id) is some(parent) { @depth(parent) + 1 } else { 0 }
}

// The deepest block that's on the paths to both.
pub fn Tree.common_ancestor(self, first: BlockId, second: BlockId) -> BlockId {
  proved require @has(first), @has(second)
  claim @has(result) and @descends(first, result) and @descends(second, result)
  claim every block: BlockId {
    if @descends(first, block) and @descends(second, block) { @descends(result, block) }
  }

  prove every id: BlockId { @depth(id) == depth_in(@links, id) } by { @depth_is_recorded(id) }
  depth = min(depth_in(@links, first), depth_in(@links, second))
  var a = @ancestor_at(first, depth), b = @ancestor_at(second, depth)
  prove every block: BlockId {
    if @descends(first, block) and @descends(second, block) {
      @descends(a, block) and @descends(b, block)
    }
  } by {
    @descendants_are_deeper(first, block)
    @descendants_are_deeper(second, block)
    @deeper_ancestor_descends(first, a, block)
    @deeper_ancestor_descends(second, b, block)
  }

  // The two move back in step, by their shortcuts unless those would take them past their meeting.
  while a != b {
    decreases a
    invariant @has(a) and @has(b) and depth_in(@links, a) == depth_in(@links, b)
    invariant @descends(first, a) and @descends(second, b)
    invariant every block: BlockId {
      if @descends(first, block) and @descends(second, block) {
        @descends(a, block) and @descends(b, block)
      }
    }

    left = @links[a]
    right = @links[b]
    skips = left.length == right.length and left.shortcut != right.shortcut
    (next_a, next_b) = if skips {
      (left.shortcut, right.shortcut)
    } else {
      (left.parent, right.parent)
    }

    proof @shortcut_is_an_ancestor(a)
    proof @shortcut_is_an_ancestor(b)
    proof @descent_is_transitive(first, a, next_a)
    proof @descent_is_transitive(second, b, next_b)
    prove every block: BlockId {
      if @descends(a, block) and @descends(b, block) {
        @descends(next_a, block) and @descends(next_b, block)
      }
    } by {
      if skips {
        @meet_before_they_differ(a, b, next_a, next_b, block)
      } else {
        @meet_before_they_differ(a, b, a, b, block)
      }
    }

    a = next_a
    b = next_b
  }

  a
}

// If two paths have different blocks at some depth, all that they share comes before those.
proof fn Tree.meet_before_they_differ(
  self,
  a: BlockId,
  b: BlockId,
  on_a: BlockId,
  on_b: BlockId,
  shared: BlockId,
) {
  require @descends(a, on_a), @descends(b, on_b), on_a != on_b, @depth(on_a) == @depth(on_b)
  require @descends(a, shared), @descends(b, shared)
  claim @descends(on_a, shared) and @descends(on_b, shared) and shared != on_a and shared != on_b

  @deeper_ancestor_descends(a, on_a, shared)
  @deeper_ancestor_descends(b, on_b, shared)
  @deeper_ancestor_descends(a, shared, on_a)
  @deeper_ancestor_descends(b, shared, on_b)
  @deeper_ancestor_descends(shared, on_a, on_b)
  @descendants_are_deeper(on_a, on_b)
}

fn Tree.ancestor_at(self, id: BlockId, depth: Size) -> BlockId {
  proved require @has(id), depth <= depth_in(@links, id)
  claim @has(result) and @descends(id, result) and depth_in(@links, result) == depth

  var at = id
  while @links.get(at) is some(link) and link.depth > depth {
    invariant @has(at) and @descends(id, at) and depth_in(@links, at) >= depth

    proof @shortcut_is_an_ancestor(at)
    proof @descent_is_transitive(id, at, link.shortcut)
    proof @descent_is_transitive(id, at, link.parent)
    at = if link.depth - link.length >= depth { link.shortcut } else { link.parent }
  }

  at
}

// The branch to `tip` is longer than the one to `other`, or else as long and written no later.
pub spec fn Tree.is_as_good_as(self, tip: BlockId, other: BlockId) -> Bool {
  @depth(tip) > @depth(other) or (@depth(tip) == @depth(other) and tip <= other)
}

// The tip of the longest branch through `base`. Of several, it's the one that was written first.
pub fn Tree.best_tip(self, base: BlockId) -> BlockId {
  claim @descends(result, base)
  claim if @has(base) { @has(result) }
  claim every id: BlockId {
    if @descends(id, base) { @is_as_good_as(result, id) }
  }

  prove every id: BlockId { @depth(id) == depth_in(@links, id) } by { @depth_is_recorded(id) }

  // Usually the longest branch of all goes through `base`.
  if @oldest_descendant(@levels[@levels.size - 1], base) is some(tip) { return tip }

  // The branches through `base` skip no level, so the last one that they reach can be bisected.
  start = depth_in(@links, base) + 1
  end = start
    + @levels[start..].partition_point(level => @oldest_descendant(level, base) is not none)
  prove every id: BlockId {
    if @descends(id, base) and id != base { @depth(id) >= start and @levels[@depth(id)].has(id) }
  } by {
    @descendants_are_deeper(id, base)
  }

  prove end == @levels.size or @oldest_descendant(@levels[end], base) is none
  prove every id: BlockId {
    if @descends(id, base) { @depth(id) < end }
  } by {
    @no_branch_skips_a_depth(id, base, end)
  }

  if end == start { return base }
  @oldest_descendant(@levels[end - 1], base) else panic("the search found one")
}

fn Tree.oldest_descendant(self, ids: [BlockId], base: BlockId) -> BlockId? {
  claim never panics
  claim terminates
  claim if result is some(oldest) { ids.has(oldest) and @descends(oldest, base) }
  claim every id in ids {
    if @descends(id, base) { result is some(oldest) and oldest <= id }
  }

  ids.filter(id => @is_descendant(id, base)).min()
}

proof fn Tree.depth_is_recorded(self, id: BlockId) {
  decreases id
  claim @depth(id) == depth_in(@links, id)

  if @parent(id) is some(parent) { @depth_is_recorded(parent) }
}

proof fn Tree.descendants_are_deeper(self, id: BlockId, base: BlockId) {
  claim if @descends(id, base) and id != base { @depth(id) > @depth(base) }
}

proof fn Tree.deeper_ancestor_descends(self, id: BlockId, a: BlockId, b: BlockId) {
  claim if @descends(id, a) and @descends(id, b) and @depth(a) >= @depth(b) { @descends(a, b) }
}

proof fn Tree.no_branch_skips_a_depth(self, id: BlockId, base: BlockId, depth: Int) {
  require depth >= @depth(base)
  require every each: BlockId { not (@descends(each, base) and @depth(each) == depth) }
  decreases id
  claim if @descends(id, base) { @depth(id) < depth }

  if @parent(id) is some(parent) { @no_branch_skips_a_depth(parent, base, depth) }
}

proof fn Tree.shortcut_is_an_ancestor(self, id: BlockId) {
  decreases id
  claim if @links.get(id) is some(link) { @descends(id, link.shortcut) and @has(link.shortcut) }

  if @parent(id) is some(parent) and @links.get(parent) is some(first) {
    @shortcut_is_an_ancestor(parent)
    @shortcut_is_an_ancestor(first.shortcut)
    @descent_is_transitive(parent, first.shortcut, @links[id].shortcut)
  }
}

// On one path, every block that's past the child's parent descends from the child.
pub proof fn Tree.passes_through_child(self, id: BlockId, child: BlockId, block: BlockId) {
  require @descends(id, child), @descends(id, block)
  claim if @parent(child) is some(parent) and block > parent { @descends(block, child) }
}

pub proof fn Tree.descent_is_transitive(self, a: BlockId, b: BlockId, c: BlockId) {
  claim if @descends(a, b) and @descends(b, c) { @descends(a, c) }
}

// Of two ancestors of one block, the newer descends from the older.
pub proof fn Tree.ancestors_line_up(self, id: BlockId, a: BlockId, b: BlockId) {
  claim if @descends(id, a) and @descends(id, b) { @on_one_path(a, b) }
}

pub proof fn Tree.is_rooted(self, id: BlockId) {
  claim if @has(id) { @descends(id, genesis) }
}

pub proof fn Tree.ancestors_are_known(self, id: BlockId, ancestor: BlockId) {
  claim if @has(id) and @descends(id, ancestor) { @has(ancestor) }
}

pub proof fn Tree.agrees_on_ancestry(self, part: Tree, id: BlockId, ancestor: BlockId) {
  require @includes(part), part.has(id)
  decreases id
  claim @has(id) and @descends(id, ancestor) == part.descends(id, ancestor)

  if part.parent(id) is some(parent) { @agrees_on_ancestry(part, parent, ancestor) }
}
