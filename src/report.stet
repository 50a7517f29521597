// What the command prints: the committee, the tree, a line about each voter, and the verdict.
import unicode
import ./audit { Audit }
import ./blame { Offense }
import ./cluster { Cluster }
import ./committee { Committee, Voter }
import ./drawing { draw_audited_tree, draw_tree }
import ./simulation { Scenario, Simulation }
import ./view { Poll, Round, Step }

const marks = "● finalized  ○ not finalized  ✓ enough weight\n"

const unseen_votes =
  "A tally counts every vote that was cast, even one that no node has received.\n"

const double_votes = "A double vote counts once, for every block.\n"
const no_conflict = "All finalized blocks lie on one path."

pub fn describe(simulation: Simulation, only_round: Round?) -> Text {
  [
    describe_scenario(simulation.scenario),
    draw_tree(simulation, only_round),
    marks + unseen_votes + double_votes,
    describe_voters(simulation.cluster),
    describe_ending(simulation),
  ].join("\n")
}

fn describe_committee(committee: Committee) -> Text {
  voters = committee.voter_count().with_noun("voter", "voters")
  "With {voters}, a block needs a weight of {committee.threshold()} out of {committee.total}.\n"
}

fn describe_share(committee: Committee, weight: Int) -> Text {
  share = if 3 * i128(weight) < committee.total { "under a third" } else { "a third or more" }
  "{weight} of {committee.total}, which is {share}"
}

fn voter_table(committee: Committee, describe_voter: fn(Voter) -> Text) -> Text {
  var rows: List<List<Text>> = [["voter", "weight"]]
  for voter, weight in committee.weights {
    rows.push(["{voter}", "{weight}", describe_voter(voter)])
  }

  unicode.format_table(rows, [:right, :right])
}

fn describe_scenario(scenario: Scenario) -> Text {
  var text = describe_committee(scenario.committee)
  for partition in scenario.conditions.partitions {
    groups = partition.groups.map(group => group.keys().sorted().map(voter => "{voter}").join(","))
    text += "Partition from tick {partition.begins} to {partition.heals}: {groups.join(" / ")}\n"
  }

  text
}

fn describe_voters(cluster: Cluster) -> Text {
  voter_table(cluster.world.committee, voter => {
    if cluster.nodes.get(voter) is some(node) {
      "finalized #{node.finalized()}, and is in round {node.round}"
    } else {
      count = double_vote_count(cluster, voter)
      "is dishonest, and cast {count.with_noun("double vote", "double votes")}"
    }
  })
}

fn double_vote_count(cluster: Cluster, voter: Voter) -> Int {
  var count = 0
  for round in 1..=cluster.latest_round() {
    count += Step.all.count(
      step => cluster.world.ballots(Poll { round, step })[voter] is :double(_, _)
    )
  }

  count
}

fn describe_ending(simulation: Simulation) -> Text {
  cluster = simulation.cluster
  verdict = if cluster.conflict() is some((a, b)) {
    "CONFLICT: voters {min(a, b)} and {max(a, b)} finalized blocks on different branches."
  } else {
    no_conflict
  }

  """
    Blocks: {cluster.newest_block} written, {simulation.settled.size} finalized.
    Messages: {simulation.network.sent} sent, {simulation.network.lost} lost.
    Dishonest weight: {describe_share(cluster.world.committee, cluster.dishonest_weight())}.
    {verdict}

    """
}

pub fn describe_audit(audit: Audit, only_round: Round?) -> Text {
  committee = audit.view.committee
  [
    describe_committee(committee),
    draw_audited_tree(audit, only_round),
    marks + double_votes,
    voter_table(committee, voter => describe_offense(audit.offenses[voter])),
    describe_findings(audit),
  ].join("\n")
}

fn describe_offense(offense: Offense?) -> Text {
  match offense {
    none => "is not blamed"
    some(:double(poll, first, second)) =>
      "cast a double {poll.step.name} in round {poll.round}: #{first} and #{second}"
    some(:unfounded(poll, block)) =>
      "cast an unfounded {poll.step.name} in round {poll.round}: #{block}"
  }
}

fn describe_blamed_weight(audit: Audit) -> Text {
  share = describe_share(audit.view.committee, audit.blamed_weight())
  match audit.excuse {
    :not_asked => "Blamed weight: {share}."
    :granted(since) => "Blamed weight since round {since}: {share}."
    :denied(_) => """
      Nobody is excused, because finalized blocks conflict.
      Blamed weight since round 1: {share}.
      """
  }
}

fn describe_findings(audit: Audit) -> Text {
  missing = if audit.missing.is_empty() {
    "none"
  } else {
    audit.missing.map(id => "#{id}").join(", ")
  }

  verdict = if audit.conflict is some((a, b)) {
    "CONFLICT: #{a} and #{b} are both finalized."
  } else {
    no_conflict
  }

  """
    Blocks: {audit.view.tree.blocks().size} known, {audit.finalized.size} finalized.
    Waiting votes: {audit.waiting_count}.
    Missing blocks: {missing}.
    {describe_blamed_weight(audit)}
    {verdict}

    """
}
