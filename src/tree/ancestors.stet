// Searches among a block's ancestors. They use the links' shortcuts to stay quick on a long branch.
part of tree

pub fn Tree.is_descendant(self, id: BlockId, ancestor: BlockId) -> Bool {
  claim result == @descends(id, ancestor)

  @rewind(id, ancestor) == ancestor
}

// Walks from `id` toward genesis, and stops at the first block that's no newer than `limit`.
pub fn Tree.rewind(self, id: BlockId, limit: BlockId) -> BlockId {
  claim @descends(id, result)
  claim if @has(id) { @has(result) and result <= limit }
  claim every ancestor in 0..=limit { @descends(result, ancestor) == @descends(id, ancestor) }

  var at = id
  while at > limit and @links.get(at) is some(link) {
    proof @shortcut_is_an_ancestor(at)
    proof @descent_is_transitive(id, at, link.shortcut)
    proof @descent_is_transitive(id, at, link.parent)
    prove every ancestor in 0..=link.shortcut {
      @descends(link.shortcut, ancestor) == @descends(at, ancestor)
    } by {
      @descent_is_transitive(at, link.shortcut, ancestor)
      @ancestors_line_up(at, link.shortcut, ancestor)
    }

    at = if link.shortcut >= limit { link.shortcut } else { link.parent }
  }

  at
}

// The deepest block on the path to `id` that passes a test, or else genesis. If a block passes, all
// its ancestors have to.
pub fn Tree.deepest_where(self, id: BlockId, passes: fn(BlockId) -> Bool) -> BlockId {
  proved require @has(id)
  claim @descends(id, result) and @has(result) and (result == genesis or passes(result))

  // If it passes, the next block toward `id` doesn't.
  claim result == id or not passes(result) or any child: BlockId {
    @parent(child) == result and @descends(id, child) and not passes(child)
  }

  if passes(id) { return id }
  var at = id
  while @parent(at) is some(parent) {
    invariant @descends(id, at) and @has(at) and not passes(at)

    shortcut = @links[at].shortcut
    proof @shortcut_is_an_ancestor(at)
    proof @descent_is_transitive(id, at, shortcut)
    proof @descent_is_transitive(id, at, parent)
    if shortcut != parent and not passes(shortcut) {
      at = shortcut
    } else if passes(parent) {
      return parent
    } else {
      at = parent
    }
  }

  at
}

// The deepest block that's on the paths to both.
pub fn Tree.common_ancestor(self, first: BlockId, second: BlockId) -> BlockId {
  proved require @has(first), @has(second)
  claim @has(result) and @descends(first, result) and @descends(second, result)
  claim every block: BlockId {
    if @descends(first, block) and @descends(second, block) { @descends(result, block) }
  }

  prove every id: BlockId { @depth(id) == depth_in(@links, id) } by { @depth_is_recorded(id) }
  depth = min(depth_in(@links, first), depth_in(@links, second))
  var a = @ancestor_at(first, depth), b = @ancestor_at(second, depth)
  prove every block: BlockId {
    if @descends(first, block) and @descends(second, block) {
      @descends(a, block) and @descends(b, block)
    }
  } by {
    @descendants_are_deeper(first, block)
    @descendants_are_deeper(second, block)
    @deeper_ancestor_descends(first, a, block)
    @deeper_ancestor_descends(second, b, block)
  }

  // The two move back in step, by their shortcuts unless those would take them past their meeting.
  while a != b {
    decreases a
    invariant @has(a) and @has(b) and depth_in(@links, a) == depth_in(@links, b)
    invariant @descends(first, a) and @descends(second, b)
    invariant every block: BlockId {
      if @descends(first, block) and @descends(second, block) {
        @descends(a, block) and @descends(b, block)
      }
    }

    left = @links[a]
    right = @links[b]
    skips = left.length == right.length and left.shortcut != right.shortcut
    (next_a, next_b) = if skips {
      (left.shortcut, right.shortcut)
    } else {
      (left.parent, right.parent)
    }

    proof @shortcut_is_an_ancestor(a)
    proof @shortcut_is_an_ancestor(b)
    proof @descent_is_transitive(first, a, next_a)
    proof @descent_is_transitive(second, b, next_b)
    prove every block: BlockId {
      if @descends(a, block) and @descends(b, block) {
        @descends(next_a, block) and @descends(next_b, block)
      }
    } by {
      if skips {
        @meet_before_they_differ(a, b, next_a, next_b, block)
      } else {
        @meet_before_they_differ(a, b, a, b, block)
      }
    }

    a = next_a
    b = next_b
  }

  a
}

fn Tree.ancestor_at(self, id: BlockId, depth: Size) -> BlockId {
  proved require @has(id), depth <= depth_in(@links, id)
  claim @has(result) and @descends(id, result) and depth_in(@links, result) == depth

  var at = id
  while @links.get(at) is some(link) and link.depth > depth {
    invariant @has(at) and @descends(id, at) and depth_in(@links, at) >= depth

    proof @shortcut_is_an_ancestor(at)
    proof @descent_is_transitive(id, at, link.shortcut)
    proof @descent_is_transitive(id, at, link.parent)
    at = if link.depth - link.length >= depth { link.shortcut } else { link.parent }
  }

  at
}
