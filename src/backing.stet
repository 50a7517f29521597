// All the blocks that a poll backs. A node only needs the deepest one, but an audit can't assume
// that they lie on one path.
import ./deepest { double_weight, is_voted_for }
import ./tree { BlockId, genesis }
import ./view { Poll, View }

pub type Backing =
  | every_block              // The double voters are enough by themselves.
  | paths_to(List<BlockId>)  // These blocks and their ancestors.

pub fn is_backed(view: View, poll: Poll, block: BlockId) -> Bool {
  claim result == view.backs(poll, block)

  view.has_enough(poll, tip => view.tree.is_descendant(tip, block))
}

pub fn backing_of(view: View, poll: Poll) -> Backing {
  claim match result {
    :every_block => every block: BlockId { view.backs(poll, block) }
    :paths_to(tips) => are_backed_tips(view, poll, tips)
  }

  ballots = view.ballots(poll)
  doubles = view.committee.weigh(voter => ballots[voter] is :double(_, _))
  prove doubles == double_weight(view, poll)
  if doubles >= view.committee.threshold() {
    prove every block: BlockId { view.backs(poll, block) }

    return :every_block
  }

  prove every block: BlockId {
    if view.backs(poll, block) {
      is_voted_for(view, poll, block) and view.backs(poll, genesis)
    }
  } by {
    backing_takes_a_single_vote(view, poll, block)
  }

  if not is_backed(view, poll, genesis) { return :paths_to([]) }

  // Any backed block is on the path to a single vote. Newest first, few paths need a search.
  tips = ballots.filter_map(ballot => if ballot is :single(tip) { tip } else { none }).sorted()
  prove every tip in tips { view.tree.has(tip) }
  prove every block: BlockId {
    if view.backs(poll, block) { view.tree.leads_to(tips, block) }
  }

  var searched = List<BlockId>(), found = List<BlockId>()
  for at, tip in reverse tips {
    invariant every each in found { view.tree.has(each) and view.backs(poll, each) }
    invariant every each in searched { is_searched(view, poll, found, each) }
    invariant every each in tips[at..] { is_searched(view, poll, found, each) }

    if searched.first_where(other => view.tree.is_descendant(other, tip)) is some(other) {
      prove every block: BlockId {
        if view.tree.descends(tip, block) { view.tree.descends(other, block) }
      }

      continue
    }

    searched.push(tip)
    found.push_unique(deepest_backed_ancestor(view, poll, tip))
  }

  :paths_to(found)
}

// The tips are known and backed, and their paths have every backed block.
pub spec fn are_backed_tips(view: View, poll: Poll, tips: [BlockId]) -> Bool {
  every tip in tips { view.tree.has(tip) and view.backs(poll, tip) } and every block: BlockId {
    if view.backs(poll, block) { view.tree.leads_to(tips, block) }
  }
}

// Each backed block on the path to `tip` is on the path to one that was found.
spec fn is_searched(view: View, poll: Poll, found: [BlockId], tip: BlockId) -> Bool {
  every block: BlockId {
    if view.tree.descends(tip, block) and view.backs(poll, block) {
      view.tree.leads_to(found, block)
    }
  }
}

fn deepest_backed_ancestor(view: View, poll: Poll, tip: BlockId) -> BlockId {
  proved require view.tree.has(tip), view.backs(poll, genesis)
  claim view.tree.has(result) and view.backs(poll, result)
  claim every block: BlockId {
    if view.tree.descends(tip, block) and view.backs(poll, block) {
      view.tree.descends(result, block)
    }
  }

  found = view.tree.deepest_where(tip, block => is_backed(view, poll, block))
  prove every block: BlockId {
    if view.tree.descends(tip, block) and view.backs(poll, block) {
      view.tree.descends(found, block)
    }
  } by {
    view.tree.ancestors_line_up(tip, found, block)
    prove every child: BlockId {
      if view.tree.parent(child) == found and view.tree.descends(tip, child) and block > found {
        view.backs(poll, child)
      }
    } by {
      view.tree.passes_through_child(tip, child, block)
      view.ancestors_have_the_support(poll, block, child)
    }
  }

  found
}

proof fn backing_takes_a_single_vote(view: View, poll: Poll, block: BlockId) {
  require view.backs(poll, block), not view.committee.is_supermajority(double_weight(view, poll))
  claim is_voted_for(view, poll, block) and view.backs(poll, genesis)

  if not is_voted_for(view, poll, block) {
    view.committee.more_voters_weigh_more(
      voter => view.ballot(poll, voter).supports(view.tree, block),
      voter => view.ballot(poll, voter) is :double(_, _),
    )
  }

  prove every tip: BlockId {
    if view.tree.has(tip) and view.tree.descends(tip, block) { view.tree.has(block) }
  } by {
    view.tree.ancestors_are_known(tip, block)
  }

  view.tree.is_rooted(block)
  view.ancestors_have_the_support(poll, block, genesis)
}
