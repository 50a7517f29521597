// Why all finalized blocks lie on one path. Nothing here runs.
//
// `world` is a view of every block and vote that exists. Two supermajorities always share an honest
// voter. So once a round's precommits back a block, no view can rule that block out, every estimate
// includes it, and every honest vote in a later round descends from it.
import ./committee { Committee, Voter }
import ./deepest { deepest_backed }
import ./growth { stays_concluded, tallies_only_grow }
import ./rounds { Outcome, concludes, goes_no_further, opposes, outcome_of, rules_out }
import ./tree { BlockId }
import ./validity { Finality, builds_on_round, is_final, is_justified }
import ./view { Poll, Round, View, Vote }

pub spec fn is_under_a_third(committee: Committee, dishonest: [Voter]) -> Bool {
  3 * committee.weight_of(voter => dishonest.has(voter)) < committee.total
}

// Each honest voter has at most one vote in a poll, and that vote is justified.
pub spec fn is_lawful(world: View, dishonest: [Voter]) -> Bool {
  every poll: Poll, voter: Voter {
    dishonest.has(voter) or match world.ballot(poll, voter) {
      :absent => true
      :single(block) => is_justified(world, Vote { poll, voter, block })
      :double(_, _) => false
    }
  }
}

spec fn is_safe_world(world: View, dishonest: [Voter]) -> Bool {
  is_under_a_third(world.committee, dishonest) and is_lawful(world, dishonest)
}

pub proof fn final_blocks_line_up(world: View, dishonest: [Voter], a: Finality, b: Finality) {
  require is_under_a_third(world.committee, dishonest), is_lawful(world, dishonest)
  require is_final(world, a), is_final(world, b)
  claim world.tree.on_one_path(a.block, b.block)

  // The earlier block is still locked in the later one's round, whose prevotes backed the later
  // one.
  (earlier, later) = if a.round <= b.round { (a, b) } else { (b, a) }
  stays_locked(world, dishonest, earlier, later.round)
  precommitted_was_prevoted(world, dishonest, later.round, later.block)
}

// However little of the world a node had seen, its estimate for a round includes every block that
// this round or an earlier one ever finalizes.
pub proof fn estimate_has_every_final_block(
  world: View,
  dishonest: [Voter],
  view: View,
  round: Round,
  finality: Finality,
) {
  require is_under_a_third(world.committee, dishonest), is_lawful(world, dishonest)
  require world.includes(view), is_final(world, finality), finality.round <= round
  claim if outcome_of(view, round) is some(outcome) {
    world.tree.descends(outcome.estimate, finality.block)
  }

  if outcome_of(view, round) is some(outcome) {
    stays_concluded(world, view, round, outcome)
    stays_locked(world, dishonest, finality, round)
    estimate_includes_locked(world, round, finality.block, outcome)
  }
}

// In any part of the world, the search for the deepest block ends on one that descends from all the
// blocks that are backed there.
pub proof fn deepest_has_every_backed_block(
  world: View,
  dishonest: [Voter],
  view: View,
  poll: Poll,
  block: BlockId,
) {
  require is_under_a_third(world.committee, dishonest), is_lawful(world, dishonest)
  require world.includes(view), view.backs(poll, block)
  claim if deepest_backed(view, poll) is some(deepest) { view.tree.descends(deepest, block) }

  // Only dishonest voters vote twice, so the double votes alone back nothing.
  world.committee.more_voters_weigh_more(
    voter => view.ballot(poll, voter) is :double(_, _),
    voter => dishonest.has(voter),
  )

  if deepest_backed(view, poll) is some(deepest) {
    tallies_only_grow(world, view, poll, block)
    tallies_only_grow(world, view, poll, deepest)
    backed_blocks_line_up(world, dishonest, poll, deepest, block)
    world.tree.agrees_on_ancestry(view.tree, deepest, block)
  }
}

// The round can't rule the block out, and its prevotes can't back another branch.
spec fn is_locked(world: View, round: Round, block: BlockId) -> Bool {
  not rules_out(world, Poll { round, step: :precommit }, block) and every other: BlockId {
    if world.backs(Poll { round, step: :prevote }, other) { world.tree.on_one_path(block, other) }
  }
}

proof fn stays_locked(world: View, dishonest: [Voter], finality: Finality, round: Round) {
  require is_safe_world(world, dishonest), is_final(world, finality), finality.round <= round
  decreases round
  claim is_locked(world, round, finality.block)

  if round == finality.round {
    finality_locks(world, dishonest, round, finality.block)
  } else {
    stays_locked(world, dishonest, finality, round - 1)
    lock_carries_over(world, dishonest, round, finality.block)
  }
}

proof fn finality_locks(world: View, dishonest: [Voter], round: Round, block: BlockId) {
  require is_safe_world(world, dishonest), world.backs(Poll { round, step: :precommit }, block)
  claim is_locked(world, round, block)

  prevotes = Poll { round, step: :prevote }
  precommits = Poll { round, step: :precommit }
  backed_is_not_ruled_out(world, dishonest, precommits, block)
  precommitted_was_prevoted(world, dishonest, round, block)
  prove every other: BlockId {
    if world.backs(prevotes, other) { world.tree.on_one_path(block, other) }
  } by {
    backed_blocks_line_up(world, dishonest, prevotes, block, other)
  }
}

proof fn lock_carries_over(world: View, dishonest: [Voter], round: Round, block: BlockId) {
  require is_safe_world(world, dishonest), round > 1, is_locked(world, round - 1, block)
  claim is_locked(world, round, block)

  prevotes = Poll { round, step: :prevote }
  precommits = Poll { round, step: :precommit }
  prove every tip: BlockId {
    if builds_on_round(world, round - 1, tip) { world.tree.descends(tip, block) }
  } by {
    locked_is_built_on(world, round - 1, block, tip)
  }

  // To rule the block out, an honest precommit would have to oppose it.
  if rules_out(world, precommits, block) {
    share_an_honest_voter(
      world.committee,
      dishonest,
      voter => opposes(world.ballot(precommits, voter), world.tree, block),
      voter => opposes(world.ballot(precommits, voter), world.tree, block),
    )
  }

  prove every other: BlockId {
    if world.backs(prevotes, other) { world.tree.on_one_path(block, other) }
  } by {
    // An honest prevote supports the other block, and it descends from the locked one too.
    has_an_honest_vote(world, dishonest, prevotes, other, other)
    prove every tip: BlockId {
      if world.tree.descends(tip, block) and world.tree.descends(tip, other) {
        world.tree.on_one_path(block, other)
      }
    } by {
      world.tree.ancestors_line_up(tip, block, other)
    }
  }
}

proof fn locked_is_built_on(world: View, round: Round, block: BlockId, tip: BlockId) {
  require is_locked(world, round, block), builds_on_round(world, round, tip)
  claim world.tree.descends(tip, block)

  prove every outcome: Outcome {
    if concludes(world, round, outcome) and world.tree.descends(tip, outcome.estimate) {
      world.tree.descends(tip, block)
    }
  } by {
    estimate_includes_locked(world, round, block, outcome)
  }
}

proof fn estimate_includes_locked(world: View, round: Round, block: BlockId, outcome: Outcome) {
  require is_locked(world, round, block), concludes(world, round, outcome)
  claim world.tree.descends(outcome.estimate, block)

  precommits = Poll { round, step: :precommit }
  if world.tree.descends(outcome.prevoted, block) {
    world.tree.ancestors_line_up(outcome.prevoted, outcome.estimate, block)
  } else {
    // The block would be past the point where the precommits stop, and so ruled out.
    prove every tip: BlockId {
      if world.tree.descends(tip, block) { world.tree.descends(tip, outcome.prevoted) }
    } by {
      world.tree.descent_is_transitive(tip, block, outcome.prevoted)
    }

    world.committee.more_voters_weigh_more(
      voter => goes_no_further(world.ballot(precommits, voter), world.tree, outcome.prevoted),
      voter => opposes(world.ballot(precommits, voter), world.tree, block),
    )
  }
}

proof fn precommitted_was_prevoted(world: View, dishonest: [Voter], round: Round, block: BlockId) {
  require is_safe_world(world, dishonest), world.backs(Poll { round, step: :precommit }, block)
  claim world.backs(Poll { round, step: :prevote }, block)

  prevotes = Poll { round, step: :prevote }
  has_an_honest_vote(world, dishonest, Poll { round, step: :precommit }, block, block)
  prove every tip: BlockId {
    if world.backs(prevotes, tip) and world.tree.descends(tip, block) {
      world.backs(prevotes, block)
    }
  } by {
    world.ancestors_have_the_support(prevotes, tip, block)
  }
}

// Within one poll, the deepest backed block descends from all the others.
proof fn backed_blocks_line_up(
  world: View,
  dishonest: [Voter],
  poll: Poll,
  a: BlockId,
  b: BlockId,
) {
  require is_safe_world(world, dishonest), world.backs(poll, a), world.backs(poll, b)
  claim world.tree.on_one_path(a, b)

  has_an_honest_vote(world, dishonest, poll, a, b)
  prove every tip: BlockId {
    if world.tree.descends(tip, a) and world.tree.descends(tip, b) { world.tree.on_one_path(a, b) }
  } by {
    world.tree.ancestors_line_up(tip, a, b)
  }
}

proof fn backed_is_not_ruled_out(world: View, dishonest: [Voter], poll: Poll, block: BlockId) {
  require is_safe_world(world, dishonest), world.backs(poll, block)
  claim not rules_out(world, poll, block)

  if rules_out(world, poll, block) {
    share_an_honest_voter(
      world.committee,
      dishonest,
      voter => world.ballot(poll, voter).supports(world.tree, block),
      voter => opposes(world.ballot(poll, voter), world.tree, block),
    )
  }
}

// Some justified vote supports both of two backed blocks.
proof fn has_an_honest_vote(world: View, dishonest: [Voter], poll: Poll, a: BlockId, b: BlockId) {
  require is_safe_world(world, dishonest), world.backs(poll, a), world.backs(poll, b)
  claim any vote: Vote {
    vote.poll == poll
      and is_justified(world, vote)
      and world.tree.descends(vote.block, a)
      and world.tree.descends(vote.block, b)
  }

  share_an_honest_voter(
    world.committee,
    dishonest,
    voter => world.ballot(poll, voter).supports(world.tree, a),
    voter => world.ballot(poll, voter).supports(world.tree, b),
  )
}

proof fn share_an_honest_voter(
  committee: Committee,
  dishonest: [Voter],
  first: fn(Int) -> Bool,
  second: fn(Int) -> Bool,
) {
  require is_under_a_third(committee, dishonest)
  require committee.is_supermajority(committee.weight_of(first)),
    committee.is_supermajority(committee.weight_of(second))
  claim any voter in 0..committee.weights.size {
    first(voter) and second(voter) and not dishonest.has(voter)
  }

  committee.overlap_weighs_the_excess(first, second, voter => dishonest.has(voter))
}
