// What a log shows: which blocks are finalized, whether they conflict, and who is to blame.
import ./backing { backing_of }
import ./blame { Offense, find_offenses }
import ./tree { BlockId, genesis }
import ./view { Poll, Round, View }
import ./vote_log { VoteLog }

pub type Audit {
  pub readonly view: View,
  pub readonly finalized: Map<BlockId, Round>,  // The earliest round for each, without genesis.
  pub readonly offenses: List<Offense?>,        // In the committee's order.
  pub readonly waiting_count: Size,
  pub readonly missing: List<BlockId>,
}

pub fn Audit.of(log: VoteLog) -> Audit {
  view = log.view()
  finalized = find_finalized(view)
  offenses = find_offenses(view)
  waiting_count = log.votes.count(vote => not view.tree.has(vote.block))
  Audit { view, finalized, offenses, waiting_count, missing: log.missing_blocks() }
}

fn find_finalized(view: View) -> Map<BlockId, Round> {
  var finalized = Map<BlockId, Round>()
  for round in view.rounds() {
    match backing_of(view, Poll { round, step: :precommit }) {
      :paths_to(tips) => for tip in tips { finalize_path(edit finalized, view, tip, round) }
      :every_block => {
        for block in view.tree.blocks() { finalize_path(edit finalized, view, block.id, round) }
        break
      }
    }
  }

  finalized
}

fn finalize_path(edit finalized: Map<BlockId, Round>, view: View, tip: BlockId, round: Round) {
  var at = tip
  while view.tree.parent(at) is some(parent) and not finalized.has(at) {
    finalized[at] = round
    at = parent
  }
}

pub fn Audit.blamed_weight(self) -> Int {
  @view.committee.weigh(voter => @offenses[voter] is not none)
}

// The two lowest finalized children at the first fork among the finalized blocks.
pub fn Audit.conflict(self) -> (BlockId, BlockId)? {
  var at = genesis
  loop {
    match @view.tree.children_of(at).filter(child => @finalized.has(child)).sorted() {
      [] => return none
      [only] => at = only
      [first, second, ..] => return (first, second)
    }
  }
}
