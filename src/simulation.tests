import ./committee { Weight }
import ./fixtures { committee_of }
import ./network { Partition }
import ./view { Poll }

fn calm(weights: [Weight], ticks: Tick, seed: Int = 1) -> Scenario {
  Scenario {
    committee: committee_of(weights),
    conditions: Conditions { max_delay: 4 },
    ticks,
    block_interval: 3,
    forks: 40,
    seed,
  }
}

fn split(begins: Tick, heals: Tick, one: [Voter], other: [Voter]) -> Partition {
  Partition { begins, heals, groups: [Set.of(one), Set.of(other)] }
}

// A run of the same scenario that stops early plays out the same way up to there.
fn newest_block_at(scenario: Scenario, ticks: Tick) -> BlockId {
  run(Scenario { ..scenario, ticks }).cluster.newest_block
}

fn Simulation.has_everyone_passed(self, block: BlockId) -> Bool {
  @cluster.nodes.all((_, node) => node.finalized() > block)
}

test "a calm cluster keeps up with its writers, several blocks at a time" (seed: Int) {
  committees: List<List<Weight>> = [[1], [1, 1], [1, 1, 1, 1], [9, 1, 1]]
  for weights in committees {
    scenario = calm(weights, 120, seed)
    simulation = run(scenario)
    expect simulation.cluster.conflict() is none
    expect simulation.has_everyone_passed(newest_block_at(scenario, 40))
    expect simulation.settled.any((_, settlement) => settlement.block_count > 1)
  }
}

test "an even split finalizes nothing, and one branch is settled at once after it heals" {
  var scenario = calm([1, 1, 1, 1], 200)
  scenario.conditions.partitions = [split(0, 200, [0, 1], [2, 3])]
  expect run(scenario).settled.is_empty()

  healed = run(Scenario { ..scenario, ticks: 280 })
  expect healed.cluster.conflict() is none
  expect healed.has_everyone_passed(newest_block_at(scenario, 200))
  expect healed.settled.any((_, settlement) => settlement.block_count >= 25)
}

test "a supermajority carries on alone, and the rest catch up later" {
  var scenario = calm([5, 2, 1, 1], 200)
  scenario.conditions.partitions = [split(0, 200, [0, 1], [2, 3])]
  apart = run(scenario).cluster
  expect apart.nodes[0].finalized() > newest_block_at(scenario, 150)
  expect apart.nodes[2].finalized() == genesis

  healed = run(Scenario { ..scenario, ticks: 260 })
  expect healed.cluster.conflict() is none and healed.has_everyone_passed(apart.newest_block)
}

test "nothing is finalized if every message is lost" {
  var scenario = calm([1, 1, 1, 1], 100)
  scenario.conditions.loss = 100
  expect run(scenario).settled.is_empty()
}

// The double voter, who is last, can reach both sides.
fn split_with_a_double_voter(weights: [Weight], seed: Int) -> Scenario {
  var scenario = Scenario { ..calm(weights, 150, seed), double_voters: [2] }
  scenario.conditions.partitions = [split(0, 150, [0], [1])]
  scenario
}

test "a double voter can only split the history with over a third of the weight" {
  seed = each(0..5)
  expect run(split_with_a_double_voter([33, 33, 34], seed)).cluster.conflict() is not none

  below = run(split_with_a_double_voter([34, 33, 33], seed)).cluster
  expect below.conflict() is none and below.nodes[0].finalized() > genesis
}

test "the nodes catch a double voter once they're in touch again" {
  scenario = Scenario { ..split_with_a_double_voter([34, 33, 33], 1), ticks: 250 }
  node = run(scenario).cluster.nodes[1]
  expect node.view.ballots(Poll { round: 1, step: :prevote })[2] is :double(_, _)
}

test "a silent third stops finality" {
  scenario = Scenario { ..calm([1, 1, 1], 100), double_voters: [2], tactic: :silent }
  expect run(scenario).settled.is_empty()
}

type SmallWeight = Int where 1 <= it <= 5
type Side = left | right | both
data Member { weight: SmallWeight, would_lie: Bool, sides: [Side; 2] }

// Two partitions, which may overlap, are over by tick 130. The members who would lie do so as long
// as that leaves them under a third of the weight.
fn stormy(
  members: [Member],
  starts: [u8; 2],
  tactic: Tactic,
  loss: Percent,
  seed: Int,
) -> Scenario {
  var scenario = Scenario { ..calm(members.map(member => member.weight), 130, seed), tactic }
  var lying_weight = 0
  for voter, member in members {
    if member.would_lie and 3 * (lying_weight + member.weight) < scenario.committee.total {
      scenario.double_voters.push(voter)
      lying_weight += member.weight
    }
  }

  voters: List<Voter> = List.filled_by(members.size, voter => voter)
  for at, start in starts {
    left = voters.filter(voter => members[voter].sides[at] == :left)
    right = voters.filter(voter => members[voter].sides[at] == :right)
    scenario.conditions.partitions.push(split(start % 80, start % 80 + 50, left, right))
  }

  scenario.conditions.loss = loss
  scenario
}

test "after any storm, there's one path, and every node finalizes new blocks" (
  members: [Member; 6],
  starts: [u8; 2],
  tactic: Tactic,
  is_lossy: Bool,
  seed: Int,
) {
  set_time_limit(120s)
  scenario = stormy(members, starts, tactic, if is_lossy { 20 } else { 0 }, seed)
  after = run(Scenario { ..scenario, ticks: 500 })
  expect after.has_everyone_passed(newest_block_at(scenario, 130))

  // Every block that any node ever finalized is on the path to the newest of them.
  var path = List<BlockId>(), at = after.settled.keys().max() else genesis
  while after.cluster.world.tree.parent(at) is some(parent) {
    path.push(at)
    at = parent
  }

  expect path.sorted() == after.settled.keys().sorted()
}
