import random
import ./committee { Voter, Weight }
import ./fixtures { committee_of, log_of, parse_log, partitioned }
import ./log_format { format_log }
import ./network { Conditions }
import ./plain_audit { PlainLog, random_log }
import ./report { describe_audit }
import ./simulation { Scenario, Tactic, run }

fn audit_of(weights: Str, entries: Str, since: Round? = none) -> Audit {
  Audit.of(log_of(weights, entries), since)
}

test "a block is finalized by the earliest round that has enough precommits for it" {
  audit = audit_of(
    "1,1,1",
    "block 10 0; block 20 10; block 30 20;"
      + "precommit 9 0 20; precommit 9 1 30; precommit 9 2 30;"
      + "precommit 4 0 10; precommit 4 1 30; precommit 4 2 20",
  )

  expect audit.finalized == Map.of_pairs([(10, 4), (20, 9)]) and audit.conflict is none
}

test "prevotes, precommits of different rounds, and exactly two thirds finalize nothing" {
  votes = each("prevote 1 0 1; prevote 1 1 1", "precommit 1 0 1; precommit 2 1 1")
  expect audit_of("2,1", "block 1 0; {votes}").finalized.is_empty()
}

test "votes for blocks that aren't linked to genesis wait, and count for nothing" {
  audit = audit_of(
    "1",
    "block 1 0; block 2 0; block 8 7; block 9 8; block 6 5;"
      + "precommit 1 0 1; precommit 1 0 9; precommit 1 0 9; precommit 1 0 3; precommit 2 0 7",
  )

  expect audit.finalized.keys() == [1] and audit.view.rounds() == [1]
  expect audit.waiting_count == 3 and audit.missing == [3, 5, 7]
}

test "a vote for an unknown block waits in any round" {
  round = each(1, 999, 1000, Int.max_value())
  expect audit_of("1", "prevote {round} 0 7; precommit {round} 0 7").waiting_count == 2
}

test "enough double voters finalize every known block" {
  audit = audit_of(
    "3,1",
    "block 1 0; block 2 1; block 3 1; block 9 8; precommit 1 0 1; precommit 2 0 0; precommit 2 0 1",
  )

  expect audit.finalized == Map.of_pairs([(1, 1), (2, 2), (3, 2)])
}

test "a conflict names the two lowest finalized children at the first fork" {
  audit = audit_of(
    "1",
    "block 1 0; block 2 1; block 3 1; block 4 3; block 5 3; block 6 1; block 7 1;"
      + "precommit 1 0 7; precommit 2 0 5; precommit 3 0 4; precommit 4 0 6",
  )

  expect audit.conflict == (3, 6)
}

// Voters 0 and 1 finalize both blocks by double precommits in round 1. Voters 1 and 2 cast
// unfounded prevotes in round 5.
const old_conflict = "block 1 0; block 2 0;"
  + "precommit 1 0 1; precommit 1 0 2; precommit 1 1 1; precommit 1 1 2;"
  + "prevote 5 1 1; prevote 5 2 2"

const late_prevotes = Poll { round: 5, step: :prevote }

test "nobody is excused in a conflict, whatever the new offenders weigh, but new offenses show" {
  audit = audit_of(each("7,1,2", "6,1,2", "1,8,2"), old_conflict, since: 2)
  expect audit.conflict == (1, 2)
  expect audit.offenses == [
    :double(Poll { round: 1, step: :precommit }, 1, 2),
    :unfounded(late_prevotes, 1),
    :unfounded(late_prevotes, 2),
  ]
}

fn PlainLog.vote_log(self) -> VoteLog { VoteLog(committee_of(@weights), @blocks, @votes) }

test "an audit matches a plain reading of the rules" {
  set_time_limit(120s)
  var conflict_count = 0, unfounded_count = 0, innocent_count = 0
  for seed in 0..5000 {
    plain = random_log(seed)
    audit = Audit.of(plain.vote_log())
    expect audit.finalized == plain.finalized()
    expect audit.offenses == List.filled_by(plain.weights.size, voter => plain.offense(voter))

    parents = audit.finalized.map((id, _) => audit.view.tree.parent(id))
    expect (audit.conflict is not none) == (Set.of(parents).size < parents.size)
    if audit.conflict is not none {
      expect 3 * audit.blamed_weight() >= plain.weights.sum()
      conflict_count += 1
    }

    unfounded_count += audit.offenses.count(offense => offense is some(:unfounded(_, _)))
    innocent_count += audit.offenses.count(offense => offense is none)
  }

  expect conflict_count > 500 and unfounded_count > 500 and innocent_count > 500
}

test "an audit since any round matches a plain reading too, and only changes the blame" {
  set_time_limit(120s)
  var conflict_count = 0, excused_count = 0, uncovered_count = 0
  for seed in 0..2000 {
    plain = random_log(seed)
    log = plain.vote_log()
    full = Audit.of(log)
    for since in 2..=5 {
      audit = Audit.of(log, since)
      expect audit.view == full.view and audit.finalized == full.finalized
      expect audit.waiting_count == full.waiting_count and audit.missing == full.missing

      voters = List.filled_by(plain.weights.size, voter => voter)
      recent = voters.map(voter => plain.offense(voter, since))
      has_conflict = full.conflict is not none
      expect audit.excuse == if has_conflict { :denied(since) } else { :granted(since) }
      expect audit.conflict is none or 3 * audit.blamed_weight() >= plain.weights.sum()
      if has_conflict { conflict_count += 1 }

      for voter, offense in audit.offenses {
        earliest = full.offenses[voter]
        expect offense
          == if has_conflict and recent[voter] is none { earliest } else { recent[voter] }
        expect offense is none or earliest is not none
        expect audit.conflict is none or (offense is none) == (earliest is none)
        if offense is none and earliest is not none { excused_count += 1 }
        if offense is not none and offense != earliest { uncovered_count += 1 }
      }
    }
  }

  expect conflict_count > 200 and excused_count > 500 and uncovered_count > 500
}

test "reordering or repeating a log's lines doesn't change its audit" (seed: Int) {
  text = format_log(random_log(seed).vote_log())
  lines = text.lines()
  var rng = random.new(seed)
  var entries = lines[1..].flat_map(line => List.filled(rng.between(1, 3), line))
  rng.shuffle(edit entries)
  expect describe_audit(Audit.of(parse_log("{lines[0]}\n{entries.join("\n")}\n")), none)
    == describe_audit(Audit.of(parse_log(text)), none)
}

test "the audit of a recorded run blames only liars, and finalizes all that the run did" (
  lies: [Bool; 6],
  tactic: Tactic,
  heals: u8,
  is_lossy: Bool,
  seed: Int,
) {
  set_time_limit(120s)
  liars: List<Voter> = [1, 2, 3, 4, 5, 6]
  var scenario = partitioned(liars.filter(voter => lies[voter - 1]), tactic, heals, 200, seed)
  if is_lossy { scenario.conditions.loss = 20 }
  simulation = run(scenario)

  cluster = simulation.cluster
  audit = Audit.of(parse_log(format_log(VoteLog.of(cluster.world))))
  expect cluster.nodes.all((voter, _) => audit.offenses[voter] is none)
  expect simulation.settled.all((id, _) => audit.finalized.has(id))
  expect audit.conflict is not none or cluster.conflict() is none
  expect audit.view.tree == cluster.world.tree
  expect audit.waiting_count == 0 and audit.missing.is_empty()
}

test "a recorded log that's cut at any byte is refused, or else blames no honest voter" {
  set_time_limit(120s)
  weights: List<Weight> = each([10, 1, 1], [1, 1, 1], [1, 1, 10])
  simulation = run(Scenario {
    committee: committee_of(weights),
    conditions: Conditions { max_delay: 3, loss: each(0, 20) },
    ticks: 50,
    block_interval: 2,
    forks: 50,
    seed: each(0..3),
    double_voters: each([], [2]),
    tactic: each(Tactic.echo, :scatter),
  })

  text = format_log(VoteLog.of(simulation.cluster.world))
  for size in 1..=text.size {
    cut = text.first_bytes(size)
    log = parse_log(cut) catch _ {
      expect not cut.ends_with("\n")
      continue
    }

    for voter, offense in Audit.of(log).offenses {
      expect offense is none or not simulation.cluster.is_honest(voter)
    }

    // Nothing is read that wasn't written.
    expect format_log(log) == cut
  }
}
