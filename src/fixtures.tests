// Trees, votes, logs and scenarios that several modules' tests share.
import ./committee { Committee, Voter, Weight }
import ./inventory { Inventory }
import ./log_format { LogParser }
import ./network { Conditions, Partition }
import ./node { Tick }
import ./simulation { Scenario, Tactic }
import ./tallying { tallies }
import ./tree { Block, BlockId, Tree, genesis }
import ./view { Poll, View, Vote }
import ./vote_log { VoteLog }
import ./waiting { Waiting }

// Block n has the parent `parents[n - 1]`.
pub fn blocks_of(parents: [BlockId]) -> List<Block> {
  List.filled_by(parents.size, at => Block { id: at + 1, parent: parents[at] })
}

pub fn tree_of(parents: [BlockId]) -> Tree {
  var tree = Tree()
  for block in blocks_of(parents) { tree.add(block) }
  tree
}

// 0 - 1 - 2 - 3 - 6
//      \
//       4 - 5
pub const forked: List<BlockId> = [0, 1, 2, 1, 4, 3]

// Turns any bytes into parents for `blocks_of`. Small bytes give long branches.
pub fn parents_from(shape: [u8]) -> List<BlockId> {
  List.filled_by(shape.size, at => at - Int(shape[at]) % (at + 1))
}

// A block and its ancestors, worked out with no help from a Tree.
pub fn path_to(parents: [BlockId], id: BlockId) -> List<BlockId> {
  if id == genesis { [genesis] } else { path_to(parents, parents[id - 1]) + [id] }
}

// Voters 0 and 1 may vote twice. They hold under a third of the weight.
pub const uneven: List<Weight> = [1, 2, 2, 3, 3]

pub fn committee_of(weights: [Weight]) -> Committee {
  Committee.of(weights) else panic("a test's weights are small")
}

pub fn view_of(weights: [Weight], parents: [BlockId]) -> View {
  var view = View(committee_of(weights))
  for block in blocks_of(parents) { view.add_block(block) }
  view
}

// Voter n votes for `blocks[n]`.
pub fn count_all(edit view: View, poll: Poll, blocks: [BlockId]) {
  for voter, block in blocks { view.count(Vote { poll, voter, block }) }
}

pub fn waiting_of(votes: [Vote]) -> Waiting {
  var waiting = Waiting()
  for vote in votes { waiting.add(vote) }
  waiting
}

pub fn inventory_of(ids: [BlockId]) -> Inventory {
  var inventory = Inventory()
  for id in ids { inventory.add(id) }
  inventory
}

pub fn tally(view: View, poll: Poll, block: BlockId) -> Int { tallies(view, poll, [block])[0] }

// Turns any bytes into votes by five voters for known blocks.
pub fn votes_from(picks: [(u8, u8)], poll: Poll, parents: [BlockId]) -> List<Vote> {
  picks.map(((who, what)) => Vote {
    poll,
    voter: Int(who) % 5,
    block: Int(what) % (parents.size + 1),
  })
}

// The support for a block, worked out from a plain list of one poll's votes.
pub fn plain_support(weights: [Weight], parents: [BlockId], votes: [Vote], block: BlockId) -> Int {
  var sum = 0
  for voter, weight in weights {
    tips = Set.of(votes.filter(vote => vote.voter == voter).map(vote => vote.block))
    if tips.size > 1 or tips.any(tip => path_to(parents, tip).has(block)) { sum += weight }
  }

  sum
}

pub fn parse_log(text: [u8]) -> VoteLog {
  var parser = LogParser()
  parser.add(text)
  parser.finish()
}

// Writes a log from entries such as "block 1 0; prevote 1 0 1".
pub fn log_of(weights: Str, entries: Str) -> VoteLog {
  parse_log("weights {weights}\n{entries.replace(";", "\n")}\n")
}

pub fn calm(weights: [Weight], ticks: Tick, seed: Int = 1) -> Scenario {
  Scenario {
    committee: committee_of(weights),
    conditions: Conditions { max_delay: 4 },
    ticks,
    block_interval: 3,
    forks: 40,
    seed,
  }
}

pub fn split(begins: Tick, heals: Tick, one: [Voter], other: [Voter]) -> Partition {
  Partition { begins, heals, groups: [Set.of(one), Set.of(other)] }
}

// Voters 0 and 2 are cut off from 1 and 3 from tick 20 until `heals`. The three heaviest voters can
// reach both sides, so they can split the history if they lie.
pub fn partitioned(
  double_voters: [Voter],
  tactic: Tactic,
  heals: Tick,
  ticks: Tick,
  seed: Int,
) -> Scenario {
  Scenario {
    ..calm([1, 1, 1, 1, 2, 2, 3], ticks, seed),
    conditions: Conditions { max_delay: 3, partitions: [split(20, heals, [0, 2], [1, 3])] },
    forks: 50,
    double_voters,
    tactic,
  }
}
