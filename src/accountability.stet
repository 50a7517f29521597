// Why an audit can be trusted. Nothing here runs.
import ./audit { Audit }
import ./blame { offense_in }
import ./cluster { Cluster }
import ./committee { Committee, Voter }
import ./growth { conclusions_survive }
import ./safety { final_blocks_line_up, is_lawful }
import ./tree { Block, BlockId, genesis }
import ./validity { Finality, is_final }
import ./view { Poll, Round, View, Vote }
import ./vote_log { VoteLog, same_lines_make_one_log }

// This holds for every cluster, however many of its voters are dishonest. `VoteLog.of` and
// `Audit.of` claim what it requires of the log and the audit.
pub proof fn recorded_runs_are_audited_fairly(
  cluster: Cluster,
  log: VoteLog,
  audit: Audit,
  voter: Voter,
) {
  require log.is_record_of(cluster.world), log.is_shown_by(audit.view), cluster.nodes.has(voter)
  claim audit.offenses[voter] is none
  claim every block: BlockId {
    if block != genesis and cluster.world.tree.descends(cluster.nodes[voter].finalized(), block) {
      audit.finalized.has(block)
    }
  }

  world = cluster.world
  nothing_is_lost(world, log, audit.view)
  conclusions_survive(audit.view, world)
  prove every poll: Poll { offense_in(audit.view, poll, voter) is none } by {
    same_ballot(world, log, audit.view, poll, voter)
  }

  if cluster.nodes[voter].finality is some(finality) {
    prove every block: BlockId {
      if world.tree.descends(finality.block, block) {
        is_final(world, Finality { block, round: finality.round })
      }
    } by {
      world.tree.ancestors_are_known(finality.block, block)
      world.ancestors_have_the_support(
        Poll { round: finality.round, step: :precommit },
        finality.block,
        block,
      )
    }
  }
}

proof fn nothing_is_lost(world: View, log: VoteLog, view: View) {
  require log.is_record_of(world), log.is_shown_by(view)
  claim view.includes(world)

  prove every id: BlockId { view.tree.parent(id) == world.tree.parent(id) } by {
    same_parent(world, log, view, id)
  }

  prove every poll: Poll, voter: Voter {
    view.ballot(poll, voter).includes(world.ballot(poll, voter))
  } by {
    same_ballot(world, log, view, poll, voter)
  }
}

proof fn same_parent(world: View, log: VoteLog, view: View, id: BlockId) {
  require log.is_record_of(world), log.is_shown_by(view)
  decreases id
  claim view.tree.parent(id) == world.tree.parent(id)

  if world.tree.parent(id) is some(parent) {
    same_parent(world, log, view, parent)
    prove log.blocks.has(Block { id, parent })
  }

  if view.tree.parent(id) is some(parent) { prove log.blocks.has(Block { id, parent }) }
}

// Only the order of a double vote's two blocks can differ.
proof fn same_ballot(world: View, log: VoteLog, view: View, poll: Poll, voter: Voter) {
  require log.is_record_of(world), log.is_shown_by(view)
  claim view.ballot(poll, voter).includes(world.ballot(poll, voter))
  claim world.ballot(poll, voter).includes(view.ballot(poll, voter))

  prove every block: BlockId {
    if world.has_counted(Vote { poll, voter, block }) { view.ballot(poll, voter).covers(block) }
  } by {
    same_parent(world, log, view, block)
  }

  match view.ballot(poll, voter) {
    :absent => {}
    :single(block) => prove view.has_counted(Vote { poll, voter, block })
    :double(first, second) => {
      prove view.has_counted(Vote { poll, voter, block: first })
      prove view.has_counted(Vote { poll, voter, block: second })
    }
  }
}

// The voters who aren't blamed kept the rules that safety rests on. So if they had over two thirds
// of the weight, there would be no conflict.
pub proof fn a_conflict_blames_a_third(audit: Audit) {
  claim if audit.conflict is not none { 3 * audit.blamed_weight() >= audit.view.committee.total }

  view = audit.view
  blamed = blamed_voters(audit, audit.offenses.size)

  if audit.conflict is none { return }

  // The log is a lawful world if the blamed voters are taken as the dishonest ones.
  prove is_lawful(view, blamed)

  if audit.conflict is some((a, b)) and 3 * audit.blamed_weight() < view.committee.total {
    final_blocks_line_up(
      view,
      blamed,
      Finality { block: a, round: audit.finalized[a] },
      Finality { block: b, round: audit.finalized[b] },
    )
  }
}

// Those among the first `count` voters.
spec fn blamed_voters(audit: Audit, count: Size) -> [Voter] {
  require count <= audit.offenses.size
  decreases count
  claim every voter: Voter {
    result.has(voter) == (voter < count and audit.offenses[voter] is not none)
  }

  if count == 0 { return [] }
  earlier = blamed_voters(audit, count - 1)
  if audit.offenses[count - 1] is none { earlier } else { earlier + [count - 1] }
}

pub proof fn order_and_repeats_change_nothing(
  committee: Committee,
  blocks: List<Block>,
  votes: List<Vote>,
  other_blocks: List<Block>,
  other_votes: List<Vote>,
  since: Round?,
) {
  require every vote in votes { vote.voter < committee.weights.size }
  require every block: Block { blocks.has(block) == other_blocks.has(block) }
  require every vote: Vote { votes.has(vote) == other_votes.has(vote) }

  spec log = VoteLog(committee, blocks, votes)
  spec other = VoteLog(committee, other_blocks, other_votes)
  claim identical(Audit.of(log, since), Audit.of(other, since))

  same_lines_make_one_log(log, other)
}

pub proof fn excuses_blame_nobody_new(log: VoteLog, since: Round?, voter: Voter) {
  require voter < log.committee.weights.size
  claim if Audit.of(log, since).offenses[voter] is not none {
    Audit.of(log).offenses[voter] is not none
  }
}

// Whoever caused a conflict is still named, however much the newer offenders weigh.
pub proof fn a_conflict_excuses_nobody(log: VoteLog, since: Round?, voter: Voter) {
  require voter < log.committee.weights.size

  spec audit = Audit.of(log, since)
  claim if audit.conflict is not none {
    (audit.offenses[voter] is none) == (Audit.of(log).offenses[voter] is none)
  }
}

// Whatever the voter did earlier, and whether or not there's a conflict.
pub proof fn no_later_offense_is_hidden(audit: Audit, voter: Voter, poll: Poll) {
  require poll.round >= audit.excuse.since(), offense_in(audit.view, poll, voter) is not none
  claim audit.offenses[voter] is some(:double(named, _, _) | :unfounded(named, _))
    and named.round >= audit.excuse.since()
}

pub proof fn excuses_only_change_the_blame(log: VoteLog, since: Round?) {
  spec audit = Audit.of(log, since)
  spec full = Audit.of(log)
  claim identical(audit.view, full.view) and identical(audit.finalized, full.finalized)
  claim audit.waiting_count == full.waiting_count and audit.missing == full.missing
  claim audit.conflict == full.conflict
}
