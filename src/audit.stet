// What a log shows: which blocks are finalized, whether they conflict, and who is to blame.
import ./backing { backing_of }
import ./blame { Offense, find_offenses, is_clean_since, is_first_offense }
import ./tree { BlockId, Tree, genesis }
import ./validity { Finality, is_final }
import ./view { Poll, Round, View }
import ./vote_log { VoteLog }

// What came of asking to excuse the offenses before some round.
pub type Excuse =
  | not_asked
  | granted(since: Round)
  | denied(since: Round)  // Finalized blocks conflict, and the voters behind that have to be named.

// The offenses from this round on are shown ahead of older ones, even if those aren't excused.
pub fn Excuse.since(self) -> Round {
  match self {
    :not_asked => 1
    :granted(since) | :denied(since) => since
  }
}

pub type Audit {
  pub readonly view: View,
  pub readonly finalized: Map<BlockId, Round>,  // The earliest round for each, without genesis.
  pub readonly conflict: (BlockId, BlockId)?,
  pub readonly excuse: Excuse,
  pub readonly offenses: List<Offense?>,  // In the committee's order.
  pub readonly waiting_count: Size,
  pub readonly missing: List<BlockId>,
}
  claim @offenses.size == @view.committee.weights.size
  claim if @conflict is some((a, b)) {
    @finalized.has(a) and @finalized.has(b) and not @view.tree.on_one_path(a, b)
  } else {
    is_one_path(@view.tree, @finalized)
  }

  claim @excuse is :not_asked or (@excuse is :granted(_)) == is_one_path(@view.tree, @finalized)

  // Even in a conflict, an old offense doesn't hide a new one.
  claim every voter, offense in @offenses {
    if not is_one_path(@view.tree, @finalized) and is_clean_since(@view, voter, @excuse.since()) {
      is_first_offense(@view, voter, 1, offense)
    } else {
      is_first_offense(@view, voter, @excuse.since(), offense)
    }
  }

  claim has_only_final_blocks(@view, @finalized) and has_parents(@view.tree, @finalized)
  claim every round: Round { has_taken_round(@view, @finalized, round) }

spec fn is_one_path(tree: Tree, finalized: Map<BlockId, Round>) -> Bool {
  every a, _ in finalized {
    every b, _ in finalized { tree.on_one_path(a, b) }
  }
}

spec fn has_only_final_blocks(view: View, finalized: Map<BlockId, Round>) -> Bool {
  every block, round in finalized {
    block != genesis and is_final(view, Finality { block, round })
  }
}

// Each block that the round finalizes is listed, with that round or an earlier one.
spec fn has_taken_round(view: View, finalized: Map<BlockId, Round>, round: Round) -> Bool {
  every block: BlockId {
    if block != genesis and is_final(view, Finality { block, round }) {
      finalized.get(block) is some(earliest) and earliest <= round
    }
  }
}

spec fn has_parents(tree: Tree, finalized: Map<BlockId, Round>) -> Bool {
  every block, _ in finalized {
    tree.parent(block) is some(parent) and (parent == genesis or finalized.has(parent))
  }
}

pub fn Audit.of(log: VoteLog, since: Round? = none) -> Audit {
  claim log.is_shown_by(result.view)
  claim (result.excuse is :not_asked) == (since is none) and result.excuse.since() == (since else 1)

  // Every vote for an unknown block is waiting, whichever round it's in.
  claim result.waiting_count == log.votes.count(vote => not result.view.tree.has(vote.block))

  // None of these depends on `since`.
  claim identical(result.view, log.view())
    and identical(result.finalized, find_finalized(log.view()))
  claim result.conflict == find_conflict(result.view.tree, result.finalized)
    and result.missing == log.missing_blocks()

  view = log.view()
  finalized = find_finalized(view)
  conflict = find_conflict(view.tree, finalized)
  excuse: Excuse = match since {
    none => :not_asked
    some(round) => if conflict is none { :granted(round) } else { :denied(round) }
  }

  offenses = offenses_to_show(view, excuse)
  waiting_count = count_waiting(log, view)
  missing = log.missing_blocks()
  Audit { view, finalized, conflict, excuse, offenses, waiting_count, missing }
}

fn offenses_to_show(view: View, excuse: Excuse) -> List<Offense?> {
  var offenses = find_offenses(view, excuse.since())

  // No round comes before round 1, so from there a second search would only repeat the first.
  if excuse is :denied(since) and since > 1 {
    for voter, earliest in find_offenses(view) {
      if offenses[voter] is none { offenses[voter] = earliest }
    }
  }

  offenses
}

fn count_waiting(log: VoteLog, view: View) -> Size {
  log.votes.count(vote => not view.tree.has(vote.block))
}

fn find_finalized(view: View) -> Map<BlockId, Round> {
  claim has_only_final_blocks(view, result) and has_parents(view.tree, result)
  claim every round: Round { has_taken_round(view, result, round) }

  var finalized = Map<BlockId, Round>()
  rounds = view.rounds()
  prove every round: Round, block: BlockId {
    if not rounds.has(round) { not view.backs(Poll { round, step: :precommit }, block) }
  } by {
    view.committee.more_voters_weigh_more(
      voter => view.ballot(Poll { round, step: :precommit }, voter).supports(view.tree, block),
      _ => false,
    )
  }

  for at, round in rounds {
    invariant has_only_final_blocks(view, finalized) and has_parents(view.tree, finalized)
    invariant every _, earliest in finalized { rounds[..at].has(earliest) }
    invariant every each in rounds[..at] { has_taken_round(view, finalized, each) }

    precommits = Poll { round, step: :precommit }
    match backing_of(view, precommits) {
      :paths_to(tips) => finalize_paths(edit finalized, view, tips, round)
      :every_block => {
        finalize_paths(edit finalized, view, view.tree.leaves(), round)
        break
      }
    }
  }

  finalized
}

fn finalize_paths(edit finalized: Map<BlockId, Round>, view: View, tips: [BlockId], round: Round) {
  proved require has_only_final_blocks(view, finalized), has_parents(view.tree, finalized)
  proved require every block in tips { is_final(view, Finality { block, round }) }
  claim has_only_final_blocks(view, finalized) and has_parents(view.tree, finalized)
  claim every block: BlockId {
    finalized.get(block)
      == if block != genesis and view.tree.leads_to(tips, block) {
        (old finalized).get(block) else round
      } else {
        (old finalized).get(block)
      }
  }

  for done, tip in tips {
    invariant every block: BlockId {
      finalized.get(block)
        == if block != genesis and view.tree.leads_to(tips[..done], block) {
          (old finalized).get(block) else round
        } else {
          (old finalized).get(block)
        }
    }

    prove every block: BlockId {
      if view.tree.descends(tip, block) { is_final(view, Finality { block, round }) }
    } by {
      view.tree.ancestors_are_known(tip, block)
      view.ancestors_have_the_support(Poll { round, step: :precommit }, tip, block)
    }

    finalize_path(edit finalized, view.tree, tip, round)
  }
}

fn finalize_path(edit finalized: Map<BlockId, Round>, tree: Tree, tip: BlockId, round: Round) {
  proved require has_parents(tree, finalized), tree.has(tip)
  claim has_parents(tree, finalized)
  claim every block: BlockId {
    finalized.get(block)
      == if block != genesis and tree.descends(tip, block) {
        (old finalized).get(block) else round
      } else {
        (old finalized).get(block)
      }
  }

  var at = tip
  while tree.parent(at) is some(parent) and not finalized.has(at) {
    invariant tree.has(at)
      and every block in 0..=at { tree.descends(tip, block) == tree.descends(at, block) }
    invariant every block: BlockId {
      finalized.get(block)
        == if block > at and tree.descends(tip, block) {
          (old finalized).get(block) else round
        } else {
          (old finalized).get(block)
        }
    }

    invariant every block, _ in finalized {
      tree.parent(block) is some(above)
        and (above == genesis or above == at or finalized.has(above))
    }

    finalized[at] = round
    at = parent
  }

  prove every block: BlockId {
    if block != genesis and tree.descends(at, block) { (old finalized).has(block) }
  } by {
    ancestors_are_listed(tree, old finalized, at, block)
  }
}

proof fn ancestors_are_listed(
  tree: Tree,
  finalized: Map<BlockId, Round>,
  id: BlockId,
  ancestor: BlockId,
) {
  require has_parents(tree, finalized)
  decreases id
  claim if finalized.has(id) and tree.descends(id, ancestor) {
    ancestor == genesis or finalized.has(ancestor)
  }

  if tree.parent(id) is some(parent) { ancestors_are_listed(tree, finalized, parent, ancestor) }
}

pub fn Audit.blamed_weight(self) -> Int {
  claim result == @view.committee.weight_of(voter => @offenses.get(voter) is some(some(_)))

  @view.committee.weigh(voter => @offenses[voter] is not none)
}

// The two lowest finalized children at the first fork among the finalized blocks.
fn find_conflict(tree: Tree, finalized: Map<BlockId, Round>) -> (BlockId, BlockId)? {
  proved require has_parents(tree, finalized)
  claim if result is some((a, b)) {
    finalized.has(a) and finalized.has(b) and not tree.on_one_path(a, b)
  } else {
    is_one_path(tree, finalized)
  }

  var at = genesis
  prove every id, _ in finalized { tree.descends(id, genesis) } by { tree.is_rooted(id) }
  loop {
    invariant every id, _ in finalized { tree.on_one_path(id, at) }

    children = tree.children_of(at).filter(child => finalized.has(child))
    prove every id, _ in finalized {
      if id != at and tree.descends(id, at) {
        any child in children { tree.descends(id, child) }
      }
    } by {
      leaves_by_a_listed_child(tree, finalized, id, at)
    }

    first = children.min() else {
      prove every a, _ in finalized {
        every b, _ in finalized { tree.on_one_path(a, b) }
      } by {
        tree.ancestors_line_up(at, a, b)
      }

      return none
    }

    if children.filter(child => child != first).min() is some(second) { return (first, second) }
    at = first
  }
}

proof fn leaves_by_a_listed_child(
  tree: Tree,
  finalized: Map<BlockId, Round>,
  id: BlockId,
  ancestor: BlockId,
) {
  require has_parents(tree, finalized),
    finalized.has(id),
    id != ancestor,
    tree.descends(id, ancestor)
  decreases id
  claim any child: BlockId {
    tree.parent(child) == ancestor and finalized.has(child) and tree.descends(id, child)
  }

  if tree.parent(id) is some(parent) and parent != ancestor {
    leaves_by_a_listed_child(tree, finalized, parent, ancestor)
  }
}
