// Which voters broke the rules, going by the votes in a view.
import ./backing { backing_of, is_backed }
import ./rounds { deepest_possible, is_stopped_at }
import ./tree { BlockId }
import ./view { Poll, Round, Step, View }

pub type Offense = double(Poll, BlockId, BlockId) | unfounded(Poll, BlockId)

// For each voter, its earliest double vote, or else its earliest unfounded one.
pub fn find_offenses(view: View) -> List<Offense?> {
  polls = view.rounds().flat_map(round => Step.all.map(step => Poll { round, step }))
  var offenses = List<Offense?>.filled(view.committee.voter_count(), none)
  for poll in polls { blame_double_votes(edit offenses, view, poll) }

  leaves = view.tree.leaves()
  for poll in polls { blame_unfounded_votes(edit offenses, view, leaves, poll) }
  offenses
}

fn blame_double_votes(edit offenses: List<Offense?>, view: View, poll: Poll) {
  for voter, ballot in view.ballots(poll) {
    if offenses[voter] is none and ballot is :double(first, second) {
      offenses[voter] = :double(poll, first, second)
    }
  }
}

fn blame_unfounded_votes(edit offenses: List<Offense?>, view: View, leaves: [BlockId], poll: Poll) {
  proved require view.tree.are_leaves(leaves)

  // An unfounded vote can take a long search, so a voter who's already blamed is left out.
  ballots = view.ballots(poll)
  var blocks = Set<BlockId>()
  for voter, ballot in ballots {
    if offenses[voter] is none and ballot is :single(block) { blocks.add(block) }
  }

  unfounded = unfounded_among(view, leaves, poll, blocks)
  for voter, ballot in ballots {
    if offenses[voter] is none and ballot is :single(block) and unfounded.has(block) {
      offenses[voter] = :unfounded(poll, block)
    }
  }
}

// Those of the blocks that a vote in this poll would be unfounded for.
fn unfounded_among(
  view: View,
  leaves: [BlockId],
  poll: Poll,
  blocks: Set<BlockId>,
) -> Set<BlockId> {
  proved require view.tree.are_leaves(leaves)

  var unfounded = if poll.round == 1 {
    Set<BlockId>()
  } else {
    not_building_on(view, leaves, poll.round - 1, blocks)
  }

  if poll.step is :precommit {
    prevotes = Poll { round: poll.round, step: :prevote }
    for block in blocks {
      if not is_backed(view, prevotes, block) { unfounded.add(block) }
    }
  }

  unfounded
}

// Those of the blocks that descend from none of the estimates that the round allows.
fn not_building_on(
  view: View,
  leaves: [BlockId],
  round: Round,
  take blocks: Set<BlockId>,
) -> Set<BlockId> {
  proved require view.tree.are_leaves(leaves)

  // If the precommits stop at a block, they stop at its descendants too, and those give the same
  // estimate. So of each backed branch, only the tip has to be tried.
  backing = backing_of(view, Poll { round, step: :prevote })
  tips = if backing is :paths_to(some_tips) { some_tips[..] } else { leaves }
  precommits = Poll { round, step: :precommit }
  for prevoted in tips {
    if blocks.is_empty() { break }
    if not is_stopped_at(view, precommits, prevoted) { continue }
    estimate = deepest_possible(view, precommits, prevoted)
    blocks.retain(block => not view.tree.is_descendant(block, estimate))
  }

  blocks
}
