// What makes a vote valid and a block final. These speak only of a view, so a node, an audit and
// the safety proof all go by them.
import ./rounds { Outcome, concludes }
import ./tree { BlockId }
import ./view { Poll, Round, View, Vote }

// The block's branch has everything that the round could have finalized.
pub spec fn builds_on_round(view: View, round: Round, block: BlockId) -> Bool {
  any outcome: Outcome {
    concludes(view, round, outcome) and view.tree.descends(block, outcome.estimate)
  }
}

// Every vote builds on the round before it, and a precommit is for a block that the prevotes back.
pub spec fn is_justified(view: View, vote: Vote) -> Bool {
  round = vote.poll.round
  view.tree.has(vote.block)
    and (round == 1 or builds_on_round(view, round - 1, vote.block))
    and (vote.poll.step is :prevote or view.backs(Poll { round, step: :prevote }, vote.block))
}

pub data Finality { block: BlockId, round: Round }

pub spec fn is_final(view: View, finality: Finality) -> Bool {
  view.tree.has(finality.block)
    and view.backs(Poll { round: finality.round, step: :precommit }, finality.block)
}
