// A committee's blocks and votes, as an audit is given them. Unlike a view, a log keeps every vote,
// and blocks that don't lead back to genesis.
import ./committee { Committee }
import ./tree { Block, BlockId, genesis }
import ./view { View, Vote }

// The lists are sorted and have no repeats, so nothing that reads a log can depend on the order of
// its lines.
pub type VoteLog {
  pub readonly committee: Committee,
  pub readonly blocks: List<Block>,
  pub readonly votes: List<Vote>,
}

fn sort_key(vote: Vote) -> (Int, Bool, Int, Int) {
  (vote.poll.round, vote.poll.step is :precommit, vote.voter, vote.block)
}

pub fn VoteLog.new(
  take committee: Committee,
  take blocks: List<Block>,
  take votes: List<Vote>,
) -> VoteLog {
  require every vote in votes { vote.voter < committee.voter_count() }

  blocks.sort()
  blocks.dedup()
  votes.sort_by(vote => sort_key(vote))
  votes.dedup()
  VoteLog { committee, blocks, votes }
}

pub fn VoteLog.of(view: View) -> VoteLog {
  VoteLog(view.committee, view.tree.blocks(), view.rounds().flat_map(round => view.votes_in(round)))
}

// The blocks that the log links to genesis, and the votes for them.
pub fn VoteLog.view(self) -> View {
  var view = View(@committee)
  for block in @blocks { view.add_block(block) }
  for vote in @votes {
    if view.tree.has(vote.block) { view.count(vote) }
  }

  view
}

// The blocks that a line names but no line gives, lowest first.
pub fn VoteLog.missing_blocks(self) -> List<BlockId> {
  var given = Set.of(@blocks.map(block => block.id))
  given.add(genesis)
  named = @blocks.map(block => block.parent) + @votes.map(vote => vote.block)
  Set.of(named.filter(id => not given.has(id))).keys().sorted()
}
