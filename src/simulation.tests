import ./committee { Weight }
import ./fixtures { committee_of }
import ./network { Partition }

fn calm(weights: [Weight], ticks: Tick, seed: Int = 1) -> Scenario {
  Scenario {
    committee: committee_of(weights),
    conditions: Conditions { max_delay: 4 },
    ticks,
    block_interval: 3,
    forks: 40,
    seed,
  }
}

fn split(begins: Tick, heals: Tick, one: [Voter], other: [Voter]) -> Partition {
  Partition { begins, heals, groups: [Set.of(one), Set.of(other)] }
}

// A run of the same scenario that stops early plays out the same way up to there.
fn newest_block_at(scenario: Scenario, ticks: Tick) -> BlockId {
  run(Scenario { ..scenario, ticks }).cluster.newest_block
}

fn Simulation.has_everyone_passed(self, block: BlockId) -> Bool {
  @cluster.nodes.all((_, node) => node.finalized() > block)
}

test "a calm cluster keeps up with its writers, several blocks at a time" (seed: Int) {
  committees: List<List<Weight>> = [[1], [1, 1], [1, 1, 1, 1], [9, 1, 1]]
  for weights in committees {
    scenario = calm(weights, 120, seed)
    simulation = run(scenario)
    expect simulation.cluster.conflict() is none
    expect simulation.has_everyone_passed(newest_block_at(scenario, 40))
    expect simulation.settled.any((_, settlement) => settlement.block_count > 1)
  }
}

test "an even split finalizes nothing, and one branch is settled at once after it heals" {
  var scenario = calm([1, 1, 1, 1], 200)
  scenario.conditions.partitions = [split(0, 200, [0, 1], [2, 3])]
  expect run(scenario).settled.is_empty()

  healed = run(Scenario { ..scenario, ticks: 280 })
  expect healed.cluster.conflict() is none
  expect healed.has_everyone_passed(newest_block_at(scenario, 200))
  expect healed.settled.any((_, settlement) => settlement.block_count >= 25)
}

test "a supermajority carries on alone, and the rest catch up later" {
  var scenario = calm([5, 2, 1, 1], 200)
  scenario.conditions.partitions = [split(0, 200, [0, 1], [2, 3])]
  apart = run(scenario).cluster
  expect apart.nodes[0].finalized() > newest_block_at(scenario, 150)
  expect apart.nodes[2].finalized() == genesis

  healed = run(Scenario { ..scenario, ticks: 260 })
  expect healed.cluster.conflict() is none and healed.has_everyone_passed(apart.newest_block)
}

test "nothing is finalized if every message is lost" {
  var scenario = calm([1, 1, 1, 1], 100)
  scenario.conditions.loss = 100
  expect run(scenario).settled.is_empty()
}
