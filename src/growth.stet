// Whatever a node concludes from its own view is still true in any view that includes it. Nothing
// here runs.
import ./rounds { Outcome, concludes, goes_no_further, opposes, rules_out, stops_at }
import ./tree { BlockId }
import ./validity { Finality, builds_on_round, is_final, is_justified }
import ./view { Poll, Round, View, Vote }

pub proof fn conclusions_survive(whole: View, part: View) {
  require whole.includes(part)
  claim every view: View {
    if part.includes(view) { whole.includes(view) }
  }

  claim every vote: Vote {
    if part.covers(vote) { whole.covers(vote) }
  }

  claim every vote: Vote {
    if is_justified(part, vote) { is_justified(whole, vote) }
  } by {
    stays_justified(whole, part, vote)
  }

  claim every finality: Finality {
    if is_final(part, finality) { is_final(whole, finality) }
  } by {
    stays_final(whole, part, finality)
  }
}

proof fn stays_justified(whole: View, part: View, vote: Vote) {
  require whole.includes(part), is_justified(part, vote)
  claim is_justified(whole, vote)

  round = vote.poll.round
  tallies_only_grow(whole, part, Poll { round, step: :prevote }, vote.block)
  if round > 1 { stays_built_on(whole, part, round - 1, vote.block) }
}

proof fn stays_final(whole: View, part: View, finality: Finality) {
  require whole.includes(part), is_final(part, finality)
  claim is_final(whole, finality)

  tallies_only_grow(whole, part, Poll { round: finality.round, step: :precommit }, finality.block)
}

proof fn stays_built_on(whole: View, part: View, round: Round, block: BlockId) {
  require whole.includes(part), part.tree.has(block), builds_on_round(part, round, block)
  claim builds_on_round(whole, round, block)

  prove every outcome: Outcome {
    if concludes(part, round, outcome) and part.tree.descends(block, outcome.estimate) {
      concludes(whole, round, outcome) and whole.tree.descends(block, outcome.estimate)
    }
  } by {
    stays_concluded(whole, part, round, outcome)
    whole.tree.agrees_on_ancestry(part.tree, block, outcome.estimate)
  }
}

pub proof fn stays_concluded(whole: View, part: View, round: Round, outcome: Outcome) {
  require whole.includes(part), concludes(part, round, outcome)
  claim concludes(whole, round, outcome)

  precommits = Poll { round, step: :precommit }
  tallies_only_grow(whole, part, Poll { round, step: :prevote }, outcome.prevoted)
  tallies_only_grow(whole, part, precommits, outcome.prevoted)
  whole.tree.agrees_on_ancestry(part.tree, outcome.prevoted, outcome.estimate)
  prove every block: BlockId {
    if block > outcome.estimate and whole.tree.descends(outcome.prevoted, block) {
      rules_out(whole, precommits, block)
    }
  } by {
    tallies_only_grow(whole, part, precommits, block)
  }
}

// This is why a double voter counts both for and against every block.
pub proof fn tallies_only_grow(whole: View, part: View, poll: Poll, block: BlockId) {
  require whole.includes(part)
  claim if part.backs(poll, block) { whole.backs(poll, block) }
  claim if rules_out(part, poll, block) { rules_out(whole, poll, block) }
  claim if stops_at(part, poll, block) { stops_at(whole, poll, block) }

  prove every tip: BlockId {
    if part.tree.has(tip) {
      whole.tree.descends(tip, block) == part.tree.descends(tip, block)
    }
  } by {
    whole.tree.agrees_on_ancestry(part.tree, tip, block)
  }

  whole.committee.more_voters_weigh_more(
    voter => part.ballot(poll, voter).supports(part.tree, block),
    voter => whole.ballot(poll, voter).supports(whole.tree, block),
  )
  whole.committee.more_voters_weigh_more(
    voter => opposes(part.ballot(poll, voter), part.tree, block),
    voter => opposes(whole.ballot(poll, voter), whole.tree, block),
  )
  whole.committee.more_voters_weigh_more(
    voter => goes_no_further(part.ballot(poll, voter), part.tree, block),
    voter => goes_no_further(whole.ballot(poll, voter), whole.tree, block),
  )
}
