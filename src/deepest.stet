// The search for the deepest block that a poll backs.
//
// It slides ballots toward genesis, moving only the newest ones, and lets them leap over blocks
// that can't be backed. That's quick enough for a node to do on every tick, but it never learns
// those blocks' support, which is why tallying.stet moves ballots in a way of its own.
import ./committee { Voter }
import ./tree { BlockId, Tree, genesis }
import ./view { Ballot, Poll, View, is_sound }

pub spec fn double_weight(view: View, poll: Poll) -> Int {
  view.committee.weight_of(voter => view.ballot(poll, voter) is :double(_, _))
}

// The block is on the path to some vote that isn't a double vote.
pub spec fn is_voted_for(view: View, poll: Poll, block: BlockId) -> Bool {
  any voter in 0..view.committee.weights.size {
    view.ballot(poll, voter) is :single(tip) and view.tree.descends(tip, block)
  }
}

// Looking for where votes meet costs about as much as moving them back this many blocks.
const steps_between_leaps = 16

// The deepest block that a supermajority supports, which GRANDPA calls the GHOST.
pub fn deepest_backed(view: View, poll: Poll) -> BlockId? {
  claim never panics
  claim terminates
  claim (result is none) == not view.backs(poll, genesis)
  claim if result is some(block) { view.tree.has(block) and view.backs(poll, block) }

  // No newer block has enough support, unless double voters alone are enough for any block at all.
  claim if result is some(block)
      and not view.committee.is_supermajority(double_weight(view, poll)) {
    every newer: BlockId {
      if newer > block { not view.backs(poll, newer) }
    }
  }

  // Even then, it's the newest backed block that someone voted for.
  claim if result is some(block) {
    (block == genesis or is_voted_for(view, poll, block)) and every newer: BlockId {
      if newer > block {
        not (view.backs(poll, newer) and is_voted_for(view, poll, newer))
      }
    }
  }

  var slid = view.ballots(poll)
  proof everyone_supports_genesis(view, poll)
  turnout = view.committee.weigh(voter => slid[voter] is not :absent)
  prove turnout == view.support(poll, genesis)
  if turnout < view.committee.threshold() { return none }

  // The newest votes slide toward genesis, until enough of them meet. Now and then they leap to the
  // next block where they can meet others, since their branch may have split off long ago.
  var steps = 0, top = newest_tip(slid)
  loop {
    decreases top
    invariant 0 <= steps < steps_between_leaps
    invariant have_slid(view, poll, slid) and is_newest_tip(slid, top)

    if have_enough_met(view, proof_only(poll), slid, top) {
      prove every newer: BlockId {
        if newer > top and view.backs(poll, newer) {
          view.committee.is_supermajority(double_weight(view, poll))
        }
      } by {
        view.committee.more_voters_weigh_more(
          voter => view.ballot(poll, voter).supports(view.tree, newer),
          voter => view.ballot(poll, voter) is :double(_, _),
        )
      }

      return top
    }

    steps = (steps + 1) % steps_between_leaps
    next = if steps == 0 {
      next_meeting(view.tree, slid, top)
    } else {
      view.tree.rewind(top, top - 1)
    }

    spec before = slid
    for edit ballot in slid {
      if ballot == :single(top) { ballot = :single(next) }
    }

    proof nothing_backed_is_passed(view, poll, before, slid, top, next)
    top = newest_tip(slid)
  }
}

// These are a poll's ballots, each moved back along its path, but not past a backed block.
spec fn have_slid(view: View, poll: Poll, slid: [Ballot]) -> Bool {
  slid.size == view.committee.weights.size and every voter, ballot in slid {
    if view.ballot(poll, voter) is :single(from) {
      ballot is :single(to)
        and view.tree.has(to)
        and view.tree.descends(from, to)
        and every block: BlockId {
          if view.tree.descends(from, block) and view.backs(poll, block) {
            view.tree.descends(to, block)
          }
        }
    } else {
      ballot == view.ballot(poll, voter)
    }
  }
}

spec fn is_newest_tip(slid: [Ballot], top: BlockId) -> Bool {
  (top == genesis or slid.has(:single(top))) and every ballot in slid {
    if ballot is :single(block) { block <= top }
  }
}

fn newest_tip(slid: [Ballot]) -> BlockId {
  claim is_newest_tip(slid, result)

  var newest = genesis
  for ballot in slid {
    if ballot is :single(block) { newest = max(newest, block) }
  }

  newest
}

fn have_enough_met(view: View, poll: ProofOnly<Poll>, slid: [Ballot], top: BlockId) -> Bool {
  proved require have_slid(view, poll, slid), is_newest_tip(slid, top)
  claim result == view.backs(poll, top)

  support = view.committee.weigh(voter => slid[voter].covers(top))
  prove support <= view.support(poll, top)
  support >= view.committee.threshold()
}

// No other ballot's block descends from a block on the path to `top` that's past `next`.
spec fn is_alone_until(tree: Tree, slid: [Ballot], top: BlockId, next: BlockId) -> Bool {
  tree.has(next) and next < top and tree.descends(top, next) and every ballot in slid {
    if ballot is :single(other) and other != top {
      every block: BlockId {
        if tree.descends(top, block) and tree.descends(other, block) { block <= next }
      }
    }
  }
}

// The deepest block that the path to `top` shares with another ballot's, or else genesis.
fn next_meeting(tree: Tree, slid: [Ballot], top: BlockId) -> BlockId {
  proved require top != genesis,
    is_newest_tip(slid, top),
    every ballot in slid { is_sound(ballot, tree) }
  claim is_alone_until(tree, slid, top, result)

  var meeting = genesis
  proof tree.is_rooted(top)
  for ballot in slid {
    if ballot is :single(other) and meeting < other < top {
      meeting = max(meeting, tree.common_ancestor(top, other))
    }
  }

  meeting
}

proof fn everyone_supports_genesis(view: View, poll: Poll) {
  claim view.support(poll, genesis)
    == view.committee.weight_of(voter => view.ballot(poll, voter) is not :absent)

  prove every id: BlockId {
    if view.tree.has(id) { view.tree.descends(id, genesis) }
  } by {
    view.tree.is_rooted(id)
  }
}

proof fn nothing_backed_is_passed(
  view: View,
  poll: Poll,
  before: [Ballot],
  after: [Ballot],
  top: BlockId,
  next: BlockId,
) {
  require have_slid(view, poll, before),
    not view.backs(poll, top),
    is_alone_until(view.tree, before, top, next)
  require after.size == before.size,
    every voter, ballot in before {
      after[voter] == if ballot == :single(top) { :single(next) } else { ballot }
    }

  claim have_slid(view, poll, after)

  prove every block: BlockId {
    if view.tree.descends(top, block) and view.backs(poll, block) {
      view.tree.descends(next, block)
    }
  } by {
    view.tree.ancestors_line_up(top, next, block)
    if block > next {
      view.committee.more_voters_weigh_more(
        voter => view.ballot(poll, voter).supports(view.tree, block),
        voter => view.ballot(poll, voter).supports(view.tree, top),
      )
    }
  }

  prove every from: BlockId {
    if view.tree.descends(from, top) { view.tree.descends(from, next) }
  } by {
    view.tree.descent_is_transitive(from, top, next)
  }
}

// Only a vote in a poll can change its deepest backed block. New blocks and other polls can't.
pub proof fn deepest_follows_the_ballots(after: View, before: View, poll: Poll) {
  require after.committee == before.committee, after.tree.includes(before.tree)
  require every voter: Voter { after.ballot(poll, voter) == before.ballot(poll, voter) }
  claim deepest_backed(after, poll) == deepest_backed(before, poll)

  same_ballots_agree(after, before, poll, genesis)
  if deepest_backed(after, poll) is some(block) { same_ballots_agree(after, before, poll, block) }
  if deepest_backed(before, poll) is some(block) { same_ballots_agree(after, before, poll, block) }
}

proof fn same_ballots_agree(after: View, before: View, poll: Poll, block: BlockId) {
  require after.committee == before.committee, after.tree.includes(before.tree)
  require every voter: Voter { after.ballot(poll, voter) == before.ballot(poll, voter) }
  claim after.backs(poll, block) == before.backs(poll, block)
  claim is_voted_for(after, poll, block) == is_voted_for(before, poll, block)

  prove every tip: BlockId {
    if before.tree.has(tip) {
      after.tree.descends(tip, block) == before.tree.descends(tip, block)
    }
  } by {
    after.tree.agrees_on_ancestry(before.tree, tip, block)
  }
}
