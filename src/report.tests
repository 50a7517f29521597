import ./fixtures { partitioned }
import ./simulation { Tactic, run }

test "however many voters lie, a conflict is reported just when the finalized blocks fork" (
  lies: [Bool; 5],
  tactic: Tactic,
  heals: u8,
  seed: Int,
) {
  liars: List<Voter> = [2, 3, 4, 5, 6]
  simulation = run(partitioned(liars.filter(voter => lies[voter - 2]), tactic, heals, 120, seed))

  parents = simulation.settled.map((block, _) => simulation.cluster.world.tree.parent(block))
  has_fork = Set.of(parents).size < parents.size
  expect describe(simulation, none).contains("CONFLICT") == has_fork
  expect not has_fork or 3 * simulation.cluster.dishonest_weight() > 11
}
