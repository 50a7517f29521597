// Which voters broke the rules, going by the votes in a view.
import ./backing { backing_of, is_backed }
import ./committee { Voter }
import ./rounds {
  Outcome, concludes, deepest_possible, goes_no_further, is_stopped_at, opposes, rules_out,
  stops_at,
}
import ./tree { BlockId, genesis }
import ./validity { builds_on_round, is_justified }
import ./view { Poll, Round, Step, View, Vote }

pub type Offense = double(Poll, BlockId, BlockId) | unfounded(Poll, BlockId)

// What the voter did wrong in the poll. A vote is founded just when it's justified, which is the
// rule that the nodes are proved to follow.
pub spec fn offense_in(view: View, poll: Poll, voter: Voter) -> Offense? {
  match view.ballot(poll, voter) {
    :absent => none
    :single(block) => if is_justified(view, Vote { poll, voter, block }) {
      none
    } else {
      :unfounded(poll, block)
    }
    :double(first, second) => :double(poll, first, second)
  }
}

pub spec fn is_clean_since(view: View, voter: Voter, since: Round) -> Bool {
  every poll: Poll { poll.round < since or offense_in(view, poll, voter) is none }
}

// The offense is the voter's earliest double vote from round `since` on, or else its earliest
// unfounded one.
pub spec fn is_first_offense(view: View, voter: Voter, since: Round, offense: Offense?) -> Bool {
  match offense {
    none => is_clean_since(view, voter, since)
    some(:double(first, _, _)) => first.round >= since
      and offense_in(view, first, voter) == offense
      and every poll: Poll {
        if poll.round >= since and poll.is_before(first) {
          view.ballot(poll, voter) is not :double(_, _)
        }
      }
    some(:unfounded(first, _)) => first.round >= since
      and offense_in(view, first, voter) == offense
      and every poll: Poll {
        if poll.round >= since {
          view.ballot(poll, voter) is not :double(_, _)
            and (offense_in(view, poll, voter) is none or not poll.is_before(first))
        }
      }
  }
}

// Votes before round `since` aren't judged, but they still found later ones.
pub fn find_offenses(view: View, since: Round = 1) -> List<Offense?> {
  claim result.size == view.committee.weights.size
  claim every voter, offense in result { is_first_offense(view, voter, since, offense) }

  polls = view.ordered_polls().filter(poll => poll.round >= since)
  var offenses = List<Offense?>.filled(view.committee.voter_count(), none)
  for at, poll in polls {
    invariant every voter, offense in offenses {
      if offense is none {
        every each in polls[..at] { view.ballot(each, voter) is not :double(_, _) }
      } else {
        is_first_offense(view, voter, since, offense)
      }
    }

    blame_double_votes(edit offenses, view, poll)
  }

  leaves = view.tree.leaves()
  for at, poll in polls {
    invariant every voter, offense in offenses {
      if offense is none {
        every each: Poll {
          each.round < since or view.ballot(each, voter) is not :double(_, _)
        } and every each in polls[..at] { offense_in(view, each, voter) is none }
      } else {
        is_first_offense(view, voter, since, offense)
      }
    }

    blame_unfounded_votes(edit offenses, view, leaves, poll)
  }

  offenses
}

fn blame_double_votes(edit offenses: List<Offense?>, view: View, poll: Poll) {
  proved require offenses.size == view.committee.weights.size
  claim offenses.size == old offenses.size
  claim every voter, earlier in old offenses {
    offenses[voter]
      == if earlier is none and view.ballot(poll, voter) is :double(_, _) {
        offense_in(view, poll, voter)
      } else {
        earlier
      }
  }

  for voter, ballot in view.ballots(poll) {
    if offenses[voter] is none and ballot is :double(first, second) {
      offenses[voter] = :double(poll, first, second)
    }
  }
}

fn blame_unfounded_votes(edit offenses: List<Offense?>, view: View, leaves: [BlockId], poll: Poll) {
  proved require view.tree.are_leaves(leaves), offenses.size == view.committee.weights.size
  claim offenses.size == old offenses.size
  claim every voter, earlier in old offenses {
    offenses[voter]
      == if earlier is none and view.ballot(poll, voter) is :single(_) {
        offense_in(view, poll, voter)
      } else {
        earlier
      }
  }

  // An unfounded vote can take a long search, so a voter who's already blamed is left out.
  ballots = view.ballots(poll)
  var blocks = Set<BlockId>()
  for voter, ballot in ballots {
    invariant every each in 0..voter {
      if offenses[each] is none and ballots[each] is :single(block) { blocks.has(block) }
    }

    if offenses[voter] is none and ballot is :single(block) { blocks.add(block) }
  }

  unfounded = unfounded_among(view, leaves, poll, blocks)
  for voter, ballot in ballots {
    invariant offenses.size == old offenses.size and every each, earlier in old offenses {
      offenses[each]
        == if each < voter and earlier is none and ballots[each] is :single(_) {
          offense_in(view, poll, each)
        } else {
          earlier
        }
    }

    if offenses[voter] is none and ballot is :single(block) and unfounded.has(block) {
      offenses[voter] = :unfounded(poll, block)
    }
  }
}

// Those of the blocks that a vote in this poll would be unfounded for.
fn unfounded_among(
  view: View,
  leaves: [BlockId],
  poll: Poll,
  blocks: Set<BlockId>,
) -> Set<BlockId> {
  proved require view.tree.are_leaves(leaves)
  claim every block in blocks {
    result.has(block)
      == not ((poll.round == 1 or builds_on_round(view, poll.round - 1, block))
        and (poll.step is :prevote
          or view.backs(Poll { round: poll.round, step: :prevote }, block)))
  }

  var unfounded = if poll.round == 1 {
    Set<BlockId>()
  } else {
    not_building_on(view, leaves, poll.round - 1, blocks)
  }

  if poll.step is :precommit {
    prevotes = Poll { round: poll.round, step: :prevote }
    for block in blocks {
      if not is_backed(view, prevotes, block) { unfounded.add(block) }
    }
  }

  unfounded
}

// Those of the blocks that descend from none of the estimates that the round allows.
fn not_building_on(
  view: View,
  leaves: [BlockId],
  round: Round,
  take blocks: Set<BlockId>,
) -> Set<BlockId> {
  proved require view.tree.are_leaves(leaves)
  claim every block: BlockId {
    result.has(block) == ((old blocks).has(block) and not builds_on_round(view, round, block))
  }

  // If the precommits stop at a block, they stop at its descendants too, and those give the same
  // estimate. So of each backed branch, only the tip has to be tried.
  backing = backing_of(view, Poll { round, step: :prevote })
  tips = if backing is :paths_to(some_tips) { some_tips[..] } else { leaves }
  precommits = Poll { round, step: :precommit }
  spec prevotes = Poll { round, step: :prevote }
  prove every tip in tips { view.tree.has(tip) and view.backs(prevotes, tip) }
  prove every block: BlockId {
    if view.tree.has(block) and view.backs(prevotes, block) { view.tree.leads_to(tips, block) }
  }

  for at, prevoted in tips {
    invariant every block in blocks { (old blocks).has(block) }
    invariant every block in old blocks { blocks.has(block) or builds_on_round(view, round, block) }
    invariant every block in blocks {
      every tip in tips[..at] { not is_founded_by(view, precommits, tip, block) }
    }

    if blocks.is_empty() { break }
    if not is_stopped_at(view, precommits, prevoted) { continue }
    estimate = deepest_possible(view, precommits, prevoted)
    prove concludes(view, round, Outcome { prevoted, estimate })
    proof view.tree.is_rooted(prevoted)
    prove every block: BlockId {
      if is_founded_by(view, precommits, prevoted, block) { view.tree.descends(block, estimate) }
    } by {
      view.tree.is_rooted(block)
    }

    blocks.retain(block => not view.tree.is_descendant(block, estimate))
  }

  prove every block in blocks {
    every outcome: Outcome {
      not (concludes(view, round, outcome) and view.tree.descends(block, outcome.estimate))
    }
  } by {
    if concludes(view, round, outcome)
        and view.tree.descends(block, outcome.estimate)
        and tips.first_where(each => view.tree.descends(each, outcome.prevoted)) is some(tip) {
      deeper_tip_founds_it_too(view, round, outcome, block, tip)
    }
  }

  blocks
}

// The precommits stop at `prevoted`, and rule out each block on its path that the vote leaves out.
spec fn is_founded_by(view: View, precommits: Poll, prevoted: BlockId, vote: BlockId) -> Bool {
  view.tree.descends(vote, genesis)
    and stops_at(view, precommits, prevoted)
    and every block: BlockId {
      if view.tree.descends(prevoted, block) and not view.tree.descends(vote, block) {
        rules_out(view, precommits, block)
      }
    }
}

proof fn deeper_tip_founds_it_too(
  view: View,
  round: Round,
  outcome: Outcome,
  vote: BlockId,
  tip: BlockId,
) {
  require concludes(view, round, outcome), view.tree.descends(vote, outcome.estimate)
  require view.tree.descends(tip, outcome.prevoted)
  claim is_founded_by(view, Poll { round, step: :precommit }, tip, vote)

  precommits = Poll { round, step: :precommit }
  view.tree.is_rooted(outcome.estimate)
  view.tree.descent_is_transitive(vote, outcome.estimate, genesis)
  if tip != outcome.prevoted {
    all_past_a_stop_is_ruled_out(view, precommits, outcome.prevoted, tip)
  }

  prove every block: BlockId {
    if view.tree.descends(tip, block) and not view.tree.descends(vote, block) {
      rules_out(view, precommits, block)
    }
  } by {
    view.tree.ancestors_line_up(tip, outcome.prevoted, block)
    if view.tree.descends(outcome.prevoted, block) {
      view.tree.ancestors_line_up(outcome.prevoted, outcome.estimate, block)
    }
  }
}

proof fn all_past_a_stop_is_ruled_out(view: View, poll: Poll, stop: BlockId, block: BlockId) {
  require stops_at(view, poll, stop), view.tree.descends(block, stop), block != stop
  claim rules_out(view, poll, block) and stops_at(view, poll, block)

  prove every tip: BlockId {
    if view.tree.descends(tip, block) { view.tree.descends(tip, stop) }
  } by {
    view.tree.descent_is_transitive(tip, block, stop)
  }

  view.committee.more_voters_weigh_more(
    voter => goes_no_further(view.ballot(poll, voter), view.tree, stop),
    voter => opposes(view.ballot(poll, voter), view.tree, block),
  )
}
