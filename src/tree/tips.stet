// Where the branches end, and which of them is best.
part of tree

// The branch to `tip` is longer than the one to `other`, or else as long and written no later.
pub spec fn Tree.is_as_good_as(self, tip: BlockId, other: BlockId) -> Bool {
  @depth(tip) > @depth(other) or (@depth(tip) == @depth(other) and tip <= other)
}

// The tip of the longest branch through `base`. Of several, it's the one that was written first.
pub fn Tree.best_tip(self, base: BlockId) -> BlockId {
  claim @descends(result, base)
  claim if @has(base) { @has(result) }
  claim every id: BlockId {
    if @descends(id, base) { @is_as_good_as(result, id) }
  }

  prove every id: BlockId { @depth(id) == depth_in(@links, id) } by { @depth_is_recorded(id) }

  // Usually the longest branch of all goes through `base`.
  if @oldest_descendant(@levels[@levels.size - 1], base) is some(tip) { return tip }

  // The branches through `base` skip no level, so the last one that they reach can be bisected.
  start = depth_in(@links, base) + 1
  end = start
    + @levels[start..].partition_point(level => @oldest_descendant(level, base) is not none)
  prove every id: BlockId {
    if @descends(id, base) and id != base { @depth(id) >= start and @levels[@depth(id)].has(id) }
  } by {
    @descendants_are_deeper(id, base)
  }

  prove end == @levels.size or @oldest_descendant(@levels[end], base) is none
  prove every id: BlockId {
    if @descends(id, base) { @depth(id) < end }
  } by {
    @no_branch_skips_a_depth(id, base, end)
  }

  if end == start { return base }
  @oldest_descendant(@levels[end - 1], base) else panic("the search found one")
}

fn Tree.oldest_descendant(self, ids: [BlockId], base: BlockId) -> BlockId? {
  claim never panics
  claim terminates
  claim if result is some(oldest) { ids.has(oldest) and @descends(oldest, base) }
  claim every id in ids {
    if @descends(id, base) { result is some(oldest) and oldest <= id }
  }

  ids.filter(id => @is_descendant(id, base)).min()
}

// The tips are known, and their paths have every known block.
pub spec fn Tree.are_leaves(self, tips: [BlockId]) -> Bool {
  every tip in tips { @has(tip) } and every id: BlockId {
    if @has(id) { @leads_to(tips, id) }
  }
}

// The blocks that have no children, oldest first.
pub fn Tree.leaves(self) -> List<BlockId> {
  claim @are_leaves(result)

  ids = [genesis] + @links.keys().sorted()
  leaves = ids.filter(id => @children_of(id).is_empty())
  prove every id: BlockId {
    if @has(id) { @leads_to(leaves, id) }
  } by {
    @every_branch_ends(leaves, id)
  }

  leaves
}
