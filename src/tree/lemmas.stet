// Facts about any tree. Nothing here runs.
part of tree

pub proof fn Tree.descent_is_transitive(self, a: BlockId, b: BlockId, c: BlockId) {
  claim if @descends(a, b) and @descends(b, c) { @descends(a, c) }
}

// Of two ancestors of one block, the newer descends from the older.
pub proof fn Tree.ancestors_line_up(self, id: BlockId, a: BlockId, b: BlockId) {
  claim if @descends(id, a) and @descends(id, b) { @on_one_path(a, b) }
}

// On one path, every block that's past the child's parent descends from the child.
pub proof fn Tree.passes_through_child(self, id: BlockId, child: BlockId, block: BlockId) {
  require @descends(id, child), @descends(id, block)
  claim if @parent(child) is some(parent) and block > parent { @descends(block, child) }
}

pub proof fn Tree.is_rooted(self, id: BlockId) {
  claim if @has(id) { @descends(id, genesis) }
}

pub proof fn Tree.ancestors_are_known(self, id: BlockId, ancestor: BlockId) {
  claim if @has(id) and @descends(id, ancestor) { @has(ancestor) }
}

pub proof fn Tree.agrees_on_ancestry(self, part: Tree, id: BlockId, ancestor: BlockId) {
  require @includes(part), part.has(id)
  decreases id
  claim @has(id) and @descends(id, ancestor) == part.descends(id, ancestor)

  if part.parent(id) is some(parent) { @agrees_on_ancestry(part, parent, ancestor) }
}

proof fn Tree.shortcut_is_an_ancestor(self, id: BlockId) {
  decreases id
  claim if @links.get(id) is some(link) { @descends(id, link.shortcut) and @has(link.shortcut) }

  if @parent(id) is some(parent) and @links.get(parent) is some(first) {
    @shortcut_is_an_ancestor(parent)
    @shortcut_is_an_ancestor(first.shortcut)
    @descent_is_transitive(parent, first.shortcut, @links[id].shortcut)
  }
}

proof fn Tree.depth_is_recorded(self, id: BlockId) {
  decreases id
  claim @depth(id) == depth_in(@links, id)

  if @parent(id) is some(parent) { @depth_is_recorded(parent) }
}

proof fn Tree.descendants_are_deeper(self, id: BlockId, base: BlockId) {
  claim if @descends(id, base) and id != base { @depth(id) > @depth(base) }
}

proof fn Tree.deeper_ancestor_descends(self, id: BlockId, a: BlockId, b: BlockId) {
  claim if @descends(id, a) and @descends(id, b) and @depth(a) >= @depth(b) { @descends(a, b) }
}

// If two paths have different blocks at some depth, all that they share comes before those.
proof fn Tree.meet_before_they_differ(
  self,
  a: BlockId,
  b: BlockId,
  on_a: BlockId,
  on_b: BlockId,
  shared: BlockId,
) {
  require @descends(a, on_a), @descends(b, on_b), on_a != on_b, @depth(on_a) == @depth(on_b)
  require @descends(a, shared), @descends(b, shared)
  claim @descends(on_a, shared) and @descends(on_b, shared) and shared != on_a and shared != on_b

  @deeper_ancestor_descends(a, on_a, shared)
  @deeper_ancestor_descends(b, on_b, shared)
  @deeper_ancestor_descends(a, shared, on_a)
  @deeper_ancestor_descends(b, shared, on_b)
  @deeper_ancestor_descends(shared, on_a, on_b)
  @descendants_are_deeper(on_a, on_b)
}

proof fn Tree.no_branch_skips_a_depth(self, id: BlockId, base: BlockId, depth: Int) {
  require depth >= @depth(base)
  require every each: BlockId { not (@descends(each, base) and @depth(each) == depth) }
  decreases id
  claim if @descends(id, base) { @depth(id) < depth }

  if @parent(id) is some(parent) { @no_branch_skips_a_depth(parent, base, depth) }
}

proof fn Tree.every_branch_ends(self, leaves: [BlockId], id: BlockId) {
  require @has(id),
    every each: BlockId {
      if @has(each) and @children_of(each).is_empty() { leaves.has(each) }
    }

  decreases Int.max_value() - id
  claim @leads_to(leaves, id)

  if @children_of(id).first() is some(child) {
    @every_branch_ends(leaves, child)
    prove every tip in leaves {
      if @descends(tip, child) { @descends(tip, id) }
    } by {
      @descent_is_transitive(tip, child, id)
    }
  }
}
