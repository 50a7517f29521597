// Which offenses --since excuses.
import server/scenarios { CommandResult, run_command, write_file }
import ../main { readme_log, with_tool }

// Voter 3 casts a double prevote in round 1, and behaves in round 2.
const failover_log = """
  weights 1,1,1,1
  block 1 0
  block 2 0
  block 3 1
  block 4 3
  prevote 1 0 1
  prevote 1 1 1
  prevote 1 2 1
  prevote 1 3 1
  precommit 1 0 1
  precommit 1 1 1
  precommit 1 2 1
  precommit 1 3 1
  prevote 1 3 2
  prevote 2 0 3
  prevote 2 1 3
  prevote 2 2 3
  prevote 2 3 3
  precommit 2 0 3
  precommit 2 1 3
  precommit 2 2 3
  precommit 2 3 3

  """

// The whole audit of that log. Only two of its lines depend on --since.
fn failover_audit(voter_3: Str, blamed_weight: Str) -> CommandResult {
  stdout = """
    With 4 voters, a block needs a weight of 3 out of 4.

    block   round  prevotes        precommits
    ● #0
    ├─○ #2      1  ██········ 1    ·········· 0
    ● #1        1  ██████████ 4 ✓  ██████████ 4 ✓
    ● #3        2  ██████████ 4 ✓  ██████████ 4 ✓
    ○ #4        2  ·········· 0    ·········· 0

    ● finalized  ○ not finalized  ✓ enough weight
    A double vote counts once, for every block.

    voter  weight
        0       1  is not blamed
        1       1  is not blamed
        2       1  is not blamed
        3       1  {voter_3}

    Blocks: 4 known, 2 finalized.
    Waiting votes: 0.
    Missing blocks: none.
    Blamed weight since {blamed_weight}, which is under a third.
    All finalized blocks lie on one path.

    """

  CommandResult { stdout }
}

test "--since excuses an earlier double vote" with scenarios {
  with_tool(() => {
    write_file("votes.log", failover_log)
    expect run_command("--audit votes.log --since 2")
      == failover_audit("is not blamed", "round 2: 0 of 4")
  })
}

test "--since 1 excuses nothing, but names its round" with scenarios {
  with_tool(() => {
    write_file("votes.log", failover_log)
    expect run_command("--audit votes.log --since 1")
      == failover_audit("cast a double prevote in round 1: #1 and #2", "round 1: 1 of 4")
  })
}

test "--since takes a round that fits in 63 bits" with scenarios {
  round = each("0", "-1", "9223372036854775808", "1.5", "two", "")
  with_tool(() => {
    write_file("votes.log", failover_log)
    result = run_command("--audit votes.log --since {round}")
    expect result.exit_code == 2 and result.stdout == "" and result.stderr.contains("--since")
  })
}

// Voters 2 and 3 both offend in round 1, and voter 3 does again in round 3.
const relapse_log = """
  weights 3,3,1,1
  block 1 0
  block 2 0
  block 3 1
  block 4 3
  block 5 4
  prevote 1 0 1
  prevote 1 1 1
  prevote 1 2 1
  prevote 1 3 1
  prevote 1 3 2
  precommit 1 0 1
  precommit 1 1 1
  precommit 1 2 2
  precommit 1 3 1
  prevote 2 0 3
  prevote 2 1 3
  prevote 2 2 3
  prevote 2 3 3
  precommit 2 0 3
  precommit 2 1 3
  precommit 2 2 3
  precommit 2 3 3
  prevote 3 0 4
  prevote 3 1 4
  prevote 3 2 4
  prevote 3 3 4
  precommit 3 0 4
  precommit 3 1 4
  precommit 3 2 4
  precommit 3 3 5

  """

// The whole audit of that log. Only two of its lines depend on --since.
fn relapse_audit(voter_3: Str, blamed_weight: Str) -> CommandResult {
  stdout = """
    With 4 voters, a block needs a weight of 6 out of 8.

    block   round  prevotes        precommits
    ● #0
    ├─○ #2      1  █········· 1    █········· 1
    ● #1        1  ██████████ 8 ✓  ████████·· 7 ✓
    ● #3        2  ██████████ 8 ✓  ██████████ 8 ✓
    ● #4        3  ██████████ 8 ✓  ██████████ 8 ✓
    ○ #5        3  ·········· 0    █········· 1

    ● finalized  ○ not finalized  ✓ enough weight
    A double vote counts once, for every block.

    voter  weight
        0       3  is not blamed
        1       3  is not blamed
        2       1  is not blamed
        3       1  {voter_3}

    Blocks: 5 known, 3 finalized.
    Waiting votes: 0.
    Missing blocks: none.
    Blamed weight since {blamed_weight}, which is under a third.
    All finalized blocks lie on one path.

    """

  CommandResult { stdout }
}

test "--since shows the unfounded vote that an earlier double vote hid" with scenarios {
  with_tool(() => {
    expect run_command("--audit - --since 2", input: relapse_log)
      == relapse_audit("cast an unfounded precommit in round 3: #5", "round 2: 1 of 8")
  })
}

test "--since may be far beyond a log's last round" with scenarios {
  with_tool(() => {
    write_file("votes.log", relapse_log)
    expect run_command("--audit votes.log --since 9223372036854775807")
      == relapse_audit("is not blamed", "round 9223372036854775807: 0 of 8")
  })
}

test "an excused double vote still counts for every block, and --round may go with --since"
    with scenarios {
  log = """
    weights 1,1,1,1
    block 1 0
    block 2 0
    block 3 1
    block 4 3
    prevote 1 0 1
    prevote 1 1 1
    prevote 1 3 1
    precommit 1 0 1
    precommit 1 1 1
    precommit 1 3 0
    precommit 1 3 2
    prevote 2 0 3
    prevote 2 1 3
    prevote 2 2 2
    prevote 2 3 3

    """

  with_tool(() => {
    write_file("votes.log", log)
    result = run_command("--audit votes.log --since 2 --round 1")
    expect result.exit_code == 0 and result.stdout == """
      With 4 voters, a block needs a weight of 3 out of 4.

      block   round  prevotes        precommits
      ● #0
      ├─○ #2      1  ·········· 0    ██········ 1
      ● #1        1  ███████··· 3 ✓  ███████··· 3 ✓
      ○ #3        1  ·········· 0    ██········ 1
      ○ #4        1  ·········· 0    ██········ 1

      ● finalized  ○ not finalized  ✓ enough weight
      A double vote counts once, for every block.

      voter  weight
          0       1  is not blamed
          1       1  is not blamed
          2       1  cast an unfounded prevote in round 2: #2
          3       1  is not blamed

      Blocks: 4 known, 1 finalized.
      Waiting votes: 0.
      Missing blocks: none.
      Blamed weight since round 2: 1 of 4, which is under a third.
      All finalized blocks lie on one path.

      """
  })
}

test "--since shows a later double vote ahead of an unfounded one" with scenarios {
  log = """
    weights 1,1,1,1
    block 1 0
    block 2 0
    block 3 1
    block 4 3
    prevote 1 0 1
    prevote 1 1 1
    prevote 1 2 1
    prevote 1 3 1
    precommit 1 0 1
    precommit 1 1 1
    precommit 1 2 1
    precommit 1 3 1
    precommit 1 3 0
    prevote 2 0 3
    prevote 2 1 3
    prevote 2 2 3
    prevote 2 3 2
    precommit 2 0 3
    precommit 2 1 3
    precommit 2 2 3
    prevote 3 0 4
    prevote 3 1 4
    prevote 3 2 4
    prevote 3 3 4
    precommit 3 0 4
    precommit 3 1 4
    precommit 3 2 4
    precommit 3 3 4
    precommit 3 3 3
    prevote 3 2 9

    """

  with_tool(() => {
    write_file("votes.log", log)
    result = run_command("--audit votes.log --since 2")
    expect result.exit_code == 0 and result.stdout == """
      With 4 voters, a block needs a weight of 3 out of 4.

      block   round  prevotes        precommits
      ● #0
      ├─○ #2      1  ·········· 0    ██········ 1
      ● #1        1  ██████████ 4 ✓  ██████████ 4 ✓
      ● #3        2  ███████··· 3 ✓  ███████··· 3 ✓
      ● #4        3  ██████████ 4 ✓  ██████████ 4 ✓

      ● finalized  ○ not finalized  ✓ enough weight
      A double vote counts once, for every block.

      voter  weight
          0       1  is not blamed
          1       1  is not blamed
          2       1  is not blamed
          3       1  cast a double precommit in round 3: #3 and #4

      Blocks: 4 known, 3 finalized.
      Waiting votes: 1.
      Missing blocks: #9.
      Blamed weight since round 2: 1 of 4, which is under a third.
      All finalized blocks lie on one path.

      """
  })
}

// The audit of README.md's run.log ends like this, whatever round --since is given.
fn conflict_ending(blamed_weight: Int) -> Text {
  """

    Blocks: 5 known, 3 finalized.
    Waiting votes: 0.
    Missing blocks: none.
    Nobody is excused, because finalized blocks conflict.
    Blamed weight since round 1: {blamed_weight} of 4, which is a third or more.
    CONFLICT: #1 and #2 are both finalized.

    """
}

test "--since can't excuse the voters behind a conflict" with scenarios {
  (since, offense) =
    each((1, "round 1: #0 and #1"), (2, "round 2: #1 and #3"), (3, "round 1: #0 and #1"))

  with_tool(() => {
    write_file("run.log", readme_log)
    tree = run_command("--audit run.log").stdout.cut_text("voter  weight").0
    result = run_command("--audit run.log --since {since}")
    expect result.exit_code == 1 and result.stdout == tree + """
      voter  weight
          0       1  is not blamed
          1       1  is not blamed
          2       1  cast a double prevote in {offense}
          3       1  cast a double prevote in {offense}
      {conflict_ending(2)}
      """
  })
}

test "newer offenders don't clear the voters behind a conflict" with scenarios {
  with_tool(() => {
    write_file("run.log", readme_log + "prevote 9 0 1\nprevote 9 1 1\n")
    result = run_command("--audit run.log --since 3")
    expect result.exit_code == 1 and result.stdout == """
      With 4 voters, a block needs a weight of 3 out of 4.

      block   round  prevotes        precommits
      ● #0
      ├─● #1      1  ███████··· 3 ✓  ███████··· 3 ✓
      ● #2        2  ███████··· 3 ✓  ███████··· 3 ✓
      ● #3        2  ███████··· 3 ✓  ███████··· 3 ✓
      ○ #4        9  ·········· 0    ·········· 0
      ○ #5        9  ·········· 0    ·········· 0

      ● finalized  ○ not finalized  ✓ enough weight
      A double vote counts once, for every block.

      voter  weight
          0       1  cast an unfounded prevote in round 9: #1
          1       1  cast an unfounded prevote in round 9: #1
          2       1  cast a double prevote in round 1: #0 and #1
          3       1  cast a double prevote in round 1: #0 and #1
      {conflict_ending(4)}
      """
  })
}
