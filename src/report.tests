import ./fixtures { committee_of }
import ./network { Conditions, Partition }
import ./simulation { Tactic, run }

test "however many voters lie, a conflict is reported just when the finalized blocks fork" (
  lies: [Bool; 5],
  tactic: Tactic,
  heals: u8,
  seed: Int,
) {
  liars: List<Voter> = [2, 3, 4, 5, 6]
  partition = Partition { begins: 20, heals, groups: [Set.of([0, 2]), Set.of([1, 3])] }
  simulation = run(Scenario {
    committee: committee_of([1, 1, 1, 1, 2, 2, 3]),
    conditions: Conditions { max_delay: 3, partitions: [partition] },
    ticks: 120,
    block_interval: 3,
    forks: 50,
    seed,
    double_voters: liars.filter(voter => lies[voter - 2]),
    tactic,
  })

  parents = simulation.settled.map((block, _) => simulation.cluster.world.tree.parent(block))
  has_fork = Set.of(parents).size < parents.size
  expect describe(simulation, none).contains("CONFLICT") == has_fork
  expect not has_fork or 3 * simulation.cluster.dishonest_weight() > 11
}
