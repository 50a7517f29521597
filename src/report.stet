// What the command prints: the scenario, the tree, where each voter ended up, and the verdict.
import unicode
import ./cluster { Cluster }
import ./committee { Voter }
import ./drawing { draw_tree }
import ./simulation { Scenario, Simulation }
import ./view { Poll, Round, Step }

const legend = """
  ● finalized  ○ not finalized  ✓ enough weight
  A tally counts every vote that was cast, even one that no node has received.
  A double vote counts once, for every block.

  """

pub fn describe(simulation: Simulation, only_round: Round?) -> Text {
  [
    describe_scenario(simulation.scenario),
    draw_tree(simulation, only_round),
    legend,
    describe_voters(simulation.cluster),
    describe_ending(simulation),
  ].join("\n")
}

fn describe_scenario(scenario: Scenario) -> Text {
  committee = scenario.committee
  voters = committee.voter_count().with_noun("voter", "voters")
  var text =
    "With {voters}, a block needs a weight of {committee.threshold()} out of {committee.total}.\n"
  for partition in scenario.conditions.partitions {
    groups = partition.groups.map(group => group.keys().sorted().map(voter => "{voter}").join(","))
    text += "Partition from tick {partition.begins} to {partition.heals}: {groups.join(" / ")}\n"
  }

  text
}

fn describe_voters(cluster: Cluster) -> Text {
  var rows: List<List<Text>> = [["voter", "weight"]]
  for voter, weight in cluster.world.committee.weights {
    state = if cluster.nodes.get(voter) is some(node) {
      "finalized #{node.finalized()}, and is in round {node.round}"
    } else {
      count = double_vote_count(cluster, voter)
      "is dishonest, and cast {count.with_noun("double vote", "double votes")}"
    }

    rows.push(["{voter}", "{weight}", state])
  }

  unicode.format_table(rows, [:right, :right])
}

fn double_vote_count(cluster: Cluster, voter: Voter) -> Int {
  var count = 0
  for round in 1..=cluster.latest_round() {
    count += Step.all.count(
      step => cluster.world.ballots(Poll { round, step })[voter] is :double(_, _)
    )
  }

  count
}

fn describe_ending(simulation: Simulation) -> Text {
  cluster = simulation.cluster
  dishonest = cluster.dishonest_weight()
  total = cluster.world.committee.total
  share = if 3 * i128(dishonest) < total { "under a third" } else { "a third or more" }
  verdict = if cluster.conflict() is some((a, b)) {
    "CONFLICT: voters {min(a, b)} and {max(a, b)} finalized blocks on different branches."
  } else {
    "All finalized blocks lie on one path."
  }

  """
    Blocks: {cluster.newest_block} written, {simulation.settled.size} finalized.
    Messages: {simulation.network.sent} sent, {simulation.network.lost} lost.
    Dishonest weight: {dishonest} of {total}, which is {share}.
    {verdict}

    """
}
