// What the votes in a view say about a round.
import ./committee { Voter }
import ./tree { BlockId, Tree, genesis }
import ./view { Ballot, Poll, Round, View, is_sound }

pub spec fn double_weight(view: View, poll: Poll) -> Int {
  view.committee.weight_of(voter => view.ballot(poll, voter) is :double(_, _))
}

// The block is on the path to some vote that isn't a double vote.
pub spec fn is_voted_for(view: View, poll: Poll, block: BlockId) -> Bool {
  any voter in 0..view.committee.weights.size {
    view.ballot(poll, voter) is :single(tip) and view.tree.descends(tip, block)
  }
}

// Looking for where votes meet costs about as much as moving them back this many blocks.
const steps_between_leaps = 16

// The deepest block that a supermajority supports, which GRANDPA calls the GHOST.
pub fn deepest_backed(view: View, poll: Poll) -> BlockId? {
  claim never panics
  claim terminates
  claim (result is none) == not view.backs(poll, genesis)
  claim if result is some(block) { view.tree.has(block) and view.backs(poll, block) }

  // No newer block has enough support, unless double voters alone are enough for any block at all.
  claim if result is some(block)
      and not view.committee.is_supermajority(double_weight(view, poll)) {
    every newer: BlockId {
      if newer > block { not view.backs(poll, newer) }
    }
  }

  // Even then, it's the newest backed block that someone voted for.
  claim if result is some(block) {
    (block == genesis or is_voted_for(view, poll, block)) and every newer: BlockId {
      if newer > block {
        not (view.backs(poll, newer) and is_voted_for(view, poll, newer))
      }
    }
  }

  var tips = view.ballots(poll)
  proof everyone_supports_genesis(view, poll)
  turnout = view.committee.weigh(voter => tips[voter] is not :absent)
  prove turnout == view.support(poll, genesis)
  if turnout < view.committee.threshold() { return none }

  // The newest votes slide toward genesis, until enough of them meet. Now and then they leap to the
  // next block where they can meet others, since their branch may have split off long ago.
  var steps = 0, top = newest_tip(tips)
  loop {
    decreases top
    invariant 0 <= steps < steps_between_leaps
    invariant have_slid(view, poll, tips) and is_newest_tip(tips, top)

    if have_enough_met(view, proof_only(poll), tips, top) {
      prove every newer: BlockId {
        if newer > top and view.backs(poll, newer) {
          view.committee.is_supermajority(double_weight(view, poll))
        }
      } by {
        view.committee.more_voters_weigh_more(
          voter => view.ballot(poll, voter).supports(view.tree, newer),
          voter => view.ballot(poll, voter) is :double(_, _),
        )
      }

      return top
    }

    steps = (steps + 1) % steps_between_leaps
    next = if steps == 0 {
      next_meeting(view.tree, tips, top)
    } else {
      view.tree.rewind(top, top - 1)
    }

    spec before = tips
    for edit tip in tips {
      if tip == :single(top) { tip = :single(next) }
    }

    proof nothing_backed_is_passed(view, poll, before, tips, top, next)
    top = newest_tip(tips)
  }
}

// The tips are a poll's ballots, each moved back along its path, but not past a backed block.
spec fn have_slid(view: View, poll: Poll, tips: [Ballot]) -> Bool {
  tips.size == view.committee.weights.size and every voter, tip in tips {
    if view.ballot(poll, voter) is :single(from) {
      tip is :single(to)
        and view.tree.has(to)
        and view.tree.descends(from, to)
        and every block: BlockId {
          if view.tree.descends(from, block) and view.backs(poll, block) {
            view.tree.descends(to, block)
          }
        }
    } else {
      tip == view.ballot(poll, voter)
    }
  }
}

// No other tip descends from a block on the path to `top` that's past `next`.
spec fn is_alone_until(tree: Tree, tips: [Ballot], top: BlockId, next: BlockId) -> Bool {
  tree.has(next) and next < top and tree.descends(top, next) and every tip in tips {
    if tip is :single(other) and other != top {
      every block: BlockId {
        if tree.descends(top, block) and tree.descends(other, block) { block <= next }
      }
    }
  }
}

// The deepest block that the path to `top` shares with another tip's, or else genesis.
fn next_meeting(tree: Tree, tips: [Ballot], top: BlockId) -> BlockId {
  proved require top != genesis, is_newest_tip(tips, top), every tip in tips { is_sound(tip, tree) }
  claim is_alone_until(tree, tips, top, result)

  var meeting = genesis
  proof tree.is_rooted(top)
  for tip in tips {
    if tip is :single(other) and meeting < other < top {
      meeting = max(meeting, tree.common_ancestor(top, other))
    }
  }

  meeting
}

fn have_enough_met(view: View, poll: ProofOnly<Poll>, tips: [Ballot], top: BlockId) -> Bool {
  proved require have_slid(view, poll, tips), is_newest_tip(tips, top)
  claim result == view.backs(poll, top)

  support = view.committee.weigh(voter => tips[voter].covers(top))
  prove support <= view.support(poll, top)
  support >= view.committee.threshold()
}

proof fn nothing_backed_is_passed(
  view: View,
  poll: Poll,
  before: [Ballot],
  after: [Ballot],
  top: BlockId,
  next: BlockId,
) {
  require have_slid(view, poll, before),
    not view.backs(poll, top),
    is_alone_until(view.tree, before, top, next)
  require after.size == before.size,
    every voter, tip in before {
      after[voter] == if tip == :single(top) { :single(next) } else { tip }
    }

  claim have_slid(view, poll, after)

  prove every block: BlockId {
    if view.tree.descends(top, block) and view.backs(poll, block) {
      view.tree.descends(next, block)
    }
  } by {
    view.tree.ancestors_line_up(top, next, block)
    if block > next {
      view.committee.more_voters_weigh_more(
        voter => view.ballot(poll, voter).supports(view.tree, block),
        voter => view.ballot(poll, voter).supports(view.tree, top),
      )
    }
  }

  prove every from: BlockId {
    if view.tree.descends(from, top) { view.tree.descends(from, next) }
  } by {
    view.tree.descent_is_transitive(from, top, next)
  }
}

// Only a vote in a poll can change its deepest backed block. New blocks and other polls can't.
pub proof fn deepest_follows_the_ballots(after: View, before: View, poll: Poll) {
  require after.committee == before.committee, after.tree.includes(before.tree)
  require every voter: Voter { after.ballot(poll, voter) == before.ballot(poll, voter) }
  claim deepest_backed(after, poll) == deepest_backed(before, poll)

  same_ballots_agree(after, before, poll, genesis)
  if deepest_backed(after, poll) is some(block) { same_ballots_agree(after, before, poll, block) }
  if deepest_backed(before, poll) is some(block) { same_ballots_agree(after, before, poll, block) }
}

proof fn same_ballots_agree(after: View, before: View, poll: Poll, block: BlockId) {
  require after.committee == before.committee, after.tree.includes(before.tree)
  require every voter: Voter { after.ballot(poll, voter) == before.ballot(poll, voter) }
  claim after.backs(poll, block) == before.backs(poll, block)
  claim is_voted_for(after, poll, block) == is_voted_for(before, poll, block)

  prove every tip: BlockId {
    if before.tree.has(tip) {
      after.tree.descends(tip, block) == before.tree.descends(tip, block)
    }
  } by {
    after.tree.agrees_on_ancestry(before.tree, tip, block)
  }
}

// The support for each of the blocks, which go from oldest to newest.
pub fn tallies(view: View, poll: Poll, blocks: [BlockId]) -> List<Int> {
  require blocks.is_sorted()
  claim result.size == blocks.size
  claim every at, block in blocks {
    result[at] == view.support(poll, block) and result[at] <= view.committee.total
  }

  var weights = List.filled(blocks.size, 0), tips = view.ballots(poll)
  for at, block in reverse blocks {
    invariant are_rewound(
      view,
      poll,
      tips,
      if at < blocks.size { blocks[at] } else { Int.max_value() },
    )

    tips = rewound(view.tree, tips, block)
    weights[at] = support_at(view, proof_only(poll), tips, block)
  }

  weights
}

// What a complete round leaves to the next one.
pub data Outcome {
  prevoted: BlockId,  // The deepest block that the prevotes back.
  estimate: BlockId,  // Its deepest ancestor that the precommits haven't ruled out.
}

// A double voter opposes every block, for the same reason that it supports them all.
pub spec fn opposes(ballot: Ballot, tree: Tree, block: BlockId) -> Bool {
  ballot is :double(_, _) or (ballot is :single(tip) and not tree.descends(tip, block))
}

// A block that a supermajority opposes can't be backed too, unless over a third vote twice.
pub spec fn rules_out(view: View, poll: Poll, block: BlockId) -> Bool {
  view.committee.is_supermajority(
    view.committee.weight_of(voter => opposes(view.ballot(poll, voter), view.tree, block))
  )
}

pub spec fn goes_no_further(ballot: Ballot, tree: Tree, block: BlockId) -> Bool {
  ballot == :single(block) or opposes(ballot, tree, block)
}

// Every block after this one is ruled out, even those that the view doesn't know.
pub spec fn stops_at(view: View, poll: Poll, block: BlockId) -> Bool {
  view.committee.is_supermajority(
    view.committee.weight_of(voter => goes_no_further(view.ballot(poll, voter), view.tree, block))
  )
}

pub fn is_stopped_at(view: View, poll: Poll, block: BlockId) -> Bool {
  claim result == stops_at(view, poll, block)

  ballots = view.ballots(poll)
  weight = view.committee.weigh(voter => match ballots[voter] {
    :absent => false
    :single(tip) => tip == block or not view.tree.is_descendant(tip, block)
    :double(_, _) => true
  })

  weight >= view.committee.threshold()
}

// The view shows that the round can finalize nothing but the estimate and its ancestors.
pub spec fn concludes(view: View, round: Round, outcome: Outcome) -> Bool {
  precommits = Poll { round, step: :precommit }
  view.tree.has(outcome.prevoted)
    and view.backs(Poll { round, step: :prevote }, outcome.prevoted)
    and stops_at(view, precommits, outcome.prevoted)
    and every block: BlockId {
      if block > outcome.estimate and view.tree.descends(outcome.prevoted, block) {
        rules_out(view, precommits, block)
      }
    }
    and view.tree.descends(outcome.prevoted, outcome.estimate)
}

// Returns none until the round is complete, which is when its precommits can't go past the block
// that its prevotes back.
pub fn outcome_of(view: View, round: Round) -> Outcome? {
  claim never panics
  claim terminates

  spec prevoted_now = deepest_backed(view, Poll { round, step: :prevote })
  claim (result is not none)
    == (prevoted_now is some(block) and stops_at(view, Poll { round, step: :precommit }, block))
  claim if result is some(outcome) {
    concludes(view, round, outcome)
      and view.tree.has(outcome.estimate)
      and outcome.prevoted == prevoted_now
  }

  // The estimate is never a block that's ruled out.
  claim if result is some(outcome) and outcome.estimate != genesis {
    not rules_out(view, Poll { round, step: :precommit }, outcome.estimate)
  }

  precommits = Poll { round, step: :precommit }
  prevoted = try deepest_backed(view, Poll { round, step: :prevote })
  if not is_stopped_at(view, precommits, prevoted) { return none }
  Outcome { prevoted, estimate: deepest_possible(view, precommits, prevoted) }
}

// The deepest ancestor of `start` that the poll hasn't ruled out, or else genesis.
pub fn deepest_possible(view: View, poll: Poll, start: BlockId) -> BlockId {
  proved require view.tree.has(start)
  claim view.tree.descends(start, result) and view.tree.has(result)
  claim result == genesis or not rules_out(view, poll, result)
  claim every block: BlockId {
    if block > result and view.tree.descends(start, block) { rules_out(view, poll, block) }
  }

  found = view.tree.deepest_where(start, block => not is_ruled_out(view, poll, block))
  prove every block: BlockId {
    if block > found and view.tree.descends(start, block) { rules_out(view, poll, block) }
  } by {
    view.tree.ancestors_line_up(start, block, genesis)
    if rules_out(view, poll, found) { descendants_are_ruled_out(view, poll, found, block) }
    prove every child: BlockId {
      if view.tree.parent(child) == found
          and view.tree.descends(start, child)
          and rules_out(view, poll, child) {
        rules_out(view, poll, block)
      }
    } by {
      view.tree.passes_through_child(start, child, block)
    }
  }

  found
}

proof fn descendants_are_ruled_out(view: View, poll: Poll, block: BlockId, descendant: BlockId) {
  require view.tree.descends(descendant, block)
  claim if rules_out(view, poll, block) { rules_out(view, poll, descendant) }

  prove every tip: BlockId {
    if view.tree.descends(tip, descendant) { view.tree.descends(tip, block) }
  } by {
    view.tree.descent_is_transitive(tip, descendant, block)
  }
}

// The tips are a poll's ballots, each moved back to its first ancestor that's no newer than
// `limit`.
spec fn are_rewound(view: View, poll: Poll, tips: [Ballot], limit: BlockId) -> Bool {
  tips.size == view.committee.weights.size
    and every voter, tip in tips { is_rewound(view.tree, view.ballot(poll, voter), tip, limit) }
}

spec fn is_rewound(tree: Tree, ballot: Ballot, tip: Ballot, limit: BlockId) -> Bool {
  if ballot is :single(from) {
    tip is :single(to)
      and to <= limit
      and tree.has(to)
      and every block in 0..=limit { tree.descends(to, block) == tree.descends(from, block) }
  } else {
    tip == ballot
  }
}

fn rewound(tree: Tree, tips: [Ballot], limit: BlockId) -> List<Ballot> {
  claim result.size == tips.size
  claim every voter, tip in tips {
    if is_sound(tip, tree) { is_rewound(tree, tip, result[voter], limit) }
  }

  tips.map(tip => if tip is :single(block) { :single(tree.rewind(block, limit)) } else { tip })
}

spec fn is_newest_tip(tips: [Ballot], top: BlockId) -> Bool {
  (top == genesis or tips.has(:single(top))) and every tip in tips {
    if tip is :single(block) { block <= top }
  }
}

fn newest_tip(tips: [Ballot]) -> BlockId {
  claim is_newest_tip(tips, result)

  var newest = genesis
  for tip in tips {
    if tip is :single(block) { newest = max(newest, block) }
  }

  newest
}

fn support_at(view: View, poll: ProofOnly<Poll>, tips: [Ballot], block: BlockId) -> Int {
  proved require are_rewound(view, poll, tips, block)
  claim result == view.support(poll, block) and result <= view.committee.total

  view.committee.weigh(voter => tips[voter].covers(block))
}

fn is_ruled_out(view: View, poll: Poll, block: BlockId) -> Bool {
  claim result == rules_out(view, poll, block)

  ballots = view.ballots(poll)
  against = view.committee.weigh(voter => match ballots[voter] {
    :absent => false
    :single(tip) => not view.tree.is_descendant(tip, block)
    :double(_, _) => true
  })

  against >= view.committee.threshold()
}

proof fn everyone_supports_genesis(view: View, poll: Poll) {
  claim view.support(poll, genesis)
    == view.committee.weight_of(voter => view.ballot(poll, voter) is not :absent)

  prove every id: BlockId {
    if view.tree.has(id) { view.tree.descends(id, genesis) }
  } by {
    view.tree.is_rooted(id)
  }
}
