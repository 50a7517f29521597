// A committee's blocks and votes, as an audit is given them. Unlike a view, a log keeps every vote,
// and blocks that don't lead back to genesis.
import ./committee { Committee, Voter }
import ./tree { Block, BlockId, Tree, genesis }
import ./view { Poll, View, Vote }

// The lists are sorted and have no repeats, so nothing that reads a log can depend on the order of
// its lines.
pub type VoteLog {
  pub readonly committee: Committee,
  pub readonly blocks: List<Block>,
  pub readonly votes: List<Vote>,
}
  claim every vote in @votes { vote.voter < @committee.weights.size }
  claim @blocks.strictly_sorted((a, b) => a < b)
  claim @votes.strictly_sorted((a, b) => sort_key(a) < sort_key(b))

fn sort_key(vote: Vote) -> (Int, Bool, Int, Int) {
  (vote.poll.round, vote.poll.step is :precommit, vote.voter, vote.block)
}

pub fn VoteLog.new(
  take committee: Committee,
  take blocks: List<Block>,
  take votes: List<Vote>,
) -> VoteLog {
  require every vote in votes { vote.voter < committee.voter_count() }
  claim result.committee == old committee
  claim every block: Block { result.blocks.has(block) == (old blocks).has(block) }
  claim every vote: Vote { result.votes.has(vote) == (old votes).has(vote) }

  blocks.sort()
  blocks.dedup()
  votes.sort_by(vote => sort_key(vote))
  votes.dedup()
  VoteLog { committee, blocks, votes }
}

pub spec fn VoteLog.is_record_of(self, view: View) -> Bool {
  @committee == view.committee
    and every block: Block {
      @blocks.has(block) == (view.tree.parent(block.id) == block.parent)
    }
    and every vote: Vote { @votes.has(vote) == view.has_counted(vote) }
}

pub fn VoteLog.of(view: View) -> VoteLog {
  claim result.is_record_of(view)

  VoteLog(view.committee, view.tree.blocks(), view.rounds().flat_map(round => view.votes_in(round)))
}

// The tree has just the blocks that the log links to genesis.
pub spec fn VoteLog.is_linked_in(self, tree: Tree) -> Bool {
  every block: Block {
    if tree.parent(block.id) == block.parent { @blocks.has(block) }
  }
    and every block in @blocks {
      if tree.has(block.parent) { tree.has(block.id) }
    }
}

// The view has the log's known blocks and the votes for them, and nothing else.
pub spec fn VoteLog.is_shown_by(self, view: View) -> Bool {
  view.committee == @committee
    and @is_linked_in(view.tree)
    and every vote in @votes {
      if view.tree.has(vote.block) { view.covers(vote) }
    }
    and every vote: Vote {
      if view.has_counted(vote) { @votes.has(vote) }
    }
}

// The votes are counted in order, so a double vote has its voter's two lowest blocks.
pub fn VoteLog.view(self) -> View {
  claim @is_shown_by(result)

  var view = View(@committee)
  for at, block in @blocks {
    invariant view.committee == @committee
    invariant every poll: Poll, voter: Voter { view.ballot(poll, voter) is :absent }
    invariant every each: Block {
      if view.tree.parent(each.id) == each.parent { @blocks.has(each) }
    }

    invariant every each in @blocks[..at] {
      if view.tree.has(each.parent) { view.tree.has(each.id) }
    }

    prove every each in @blocks[..at] { each.id <= block.id }
    view.add_block(block)
  }

  for at, vote in @votes {
    invariant view.committee == @committee and @is_linked_in(view.tree)
    invariant every each in @votes[..at] {
      if view.tree.has(each.block) { view.covers(each) }
    }

    invariant every each: Vote {
      if view.has_counted(each) { @votes.has(each) }
    }

    if view.tree.has(vote.block) { view.count(vote) }
  }

  view
}

// The blocks that a line names but no line gives, lowest first.
pub fn VoteLog.missing_blocks(self) -> List<BlockId> {
  var given = Set.of(@blocks.map(block => block.id))
  given.add(genesis)
  named = @blocks.map(block => block.parent) + @votes.map(vote => vote.block)
  Set.of(named.filter(id => not given.has(id))).keys().sorted()
}

// However their lines were ordered or repeated, two logs with the same ones can't be told apart.
pub proof fn same_lines_make_one_log(a: VoteLog, b: VoteLog) {
  require a.committee == b.committee
  require every block: Block { a.blocks.has(block) == b.blocks.has(block) }
  require every vote: Vote { a.votes.has(vote) == b.votes.has(vote) }
  claim identical(a, b)

  same_members_sorted(a.blocks, b.blocks, (x, y) => x < y)
  same_members_sorted(a.votes, b.votes, (x, y) => sort_key(x) < sort_key(y))
}
