// These tests run the real main on a simulated machine.
import server/scenarios { CommandResult, read_file, run_command, write_file }

fn with_tool(scene: fn()) { scenarios.run(main, autostart: false, scene) }

test "a run depends on its seed, and on nothing else" with scenarios {
  with_tool(() => {
    first = run_command("--loss 10")
    expect first.exit_code == 0
      and first.stderr == ""
      and first.stdout.contains("finalized at tick")
    expect run_command("--loss 10 --seed 1") == first
    expect run_command("--loss 10 --seed 2") != first
  })
}

test "conflicting finalized blocks give exit code 1" with scenarios {
  with_tool(() => {
    expect run_command("--double-voters 5-6 --partition 0-100:0-2/3-4").exit_code == 0
    expect run_command("--double-voters 4-6 --partition 0-100:0-1/2-3").exit_code == 1
  })
}

table Refusal | arguments: Str                    | message: Str {
  both        | "--voters 2 --weights 1,1"        | "give either --voters or --weights"
  weightless  | "--weights 1,0"                   | "--weights takes whole numbers from 1 up, as in 3,2,2,1"
  heavy       | "--weights 9223372036854775807,1" | "the weights have to add up to less than 2^63"
  stranger    | "--double-voters 7"               | "a list names a voter who doesn't exist (the first voter is 0)"
  all_liars   | "--voters 2 --double-voters 0-1"  | "at least one voter has to be honest"
  backward    | "--partition 9-1:0/1"             | "a partition has to heal after it begins"
  no_voters   | "--voters 0"                      | "--voters must be at least 1"
  no_delay    | "--delay 0"                       | "--delay must be at least 1"
  over_100    | "--loss 101"                      | "--loss must be 0 to 100"
}

test "a mistake in the options gives exit code 2, and says what's wrong" with scenarios {
  refusal = each(Refusal.all)
  with_tool(() => {
    expect run_command(refusal.arguments)
      == CommandResult { exit_code: 2, stderr: "finality: {refusal.message} (see --help)\n" }
  })
}

const too_many_voters = "finality: a run can have at most 1000 voters (see --help)\n"

fn equal_weights(count: Size) -> Text { "--weights 1{",1".repeat(count - 1)}" }

test "over 1000 voters are refused, however they're given" with scenarios {
  voters = each(
    "--voters 1001",
    "--voters 10000",
    "--voters 4294967295",
    "--voters 4294967296",
    "--voters 99999999999999999999",
    equal_weights(1001),
  )

  with_tool(() => {
    expect run_command("{voters} --ticks 0")
      == CommandResult { exit_code: 2, stderr: too_many_voters }
  })
}

test "exactly 1000 voters run" with scenarios {
  voters = each("--voters 1000", equal_weights(1000))
  with_tool(() => {
    result = run_command("{voters} --ticks 0")
    expect result.exit_code == 0 and result.stdout.starts_with("With 1,000 voters,")
  })
}

test "--help gives the limit for both options" with scenarios {
  option = each("--voters", "--weights")
  with_tool(() => {
    lines = run_command("--help").stdout.lines()
    expect lines.any(line => line.words().first() == option and line.contains("1000"))
  })
}

test "the limit is on the number of voters, and not on their weights" with scenarios {
  with_tool(() => {
    result = run_command("--weights 5000,3000,1001 --ticks 0")
    expect result.exit_code == 0
      and result.stdout.starts_with("With 3 voters, a block needs a weight of 6001 out of 9001.\n")
  })
}

test "extreme numbers overflow nothing" with scenarios {
  arguments = each(
    "--weights 9223372036854775806,1",
    "--delay 4294967295 --block-interval 4294967295",
    "--round 9223372036854775807 --seed -9223372036854775808",
    "--partition 0-9223372036854775807:0/1",
    "--voters 1 --delay 1 --block-interval 1 --forks 100",
  )

  with_tool(() => { expect run_command(arguments).exit_code == 0 })
}

test "the whole report of a conflict" with scenarios {
  with_tool(() => {
    expect run_command("--voters 4 --double-voters 2,3 --partition 0-100:0/1 --ticks 20").stdout
      == """
        With 4 voters, a block needs a weight of 3 out of 4.
        Partition from tick 0 to 100: 0 / 1

        block   round  prevotes        precommits
        ● #0
        ├─○ #2      1  █████····· 2    █████····· 2
        ├─● #3      1  ███████··· 3 ✓  ███████··· 3 ✓  ← 1 block finalized at tick 17
        │ ○ #5      1  █████····· 2    █████····· 2
        │ ○ #7      1  █████····· 2    █████····· 2
        ● #1        1  ███████··· 3 ✓  ███████··· 3 ✓  ← 1 block finalized at tick 18
        ○ #4        1  █████····· 2    █████····· 2
        ○ #6        1  █████····· 2    █████····· 2
        ├─○ #9      1  █████····· 2    █████····· 2
        ○ #8        1  █████····· 2    █████····· 2

        ● finalized  ○ not finalized  ✓ enough weight
        A tally counts every vote that was cast, even one that no node has received.
        A double vote counts once, for every block.

        voter  weight
            0       1  finalized #3, and is in round 2
            1       1  finalized #1, and is in round 2
            2       1  is dishonest, and cast 2 double votes
            3       1  is dishonest, and cast 2 double votes

        Blocks: 9 written, 2 finalized.
        Messages: 29 sent, 16 lost.
        Dishonest weight: 2 of 4, which is a third or more.
        CONFLICT: voters 0 and 1 finalized blocks on different branches.

        """
  })
}

test "a voter that missed 70 rounds stands in for one that leaves" with scenarios {
  partitions = "--partition 0-290:0-2/3 --partition 350-700:0/1-3"
  with_tool(() => {
    result =
      run_command("--voters 4 --delay 1 --forks 0 --block-interval 100 {partitions} --ticks 650")
    expect result.exit_code == 0 and result.stdout == """
      With 4 voters, a block needs a weight of 3 out of 4.
      Partition from tick 0 to 290: 0,1,2 / 3
      Partition from tick 350 to 700: 0 / 1,2,3

      block  round  prevotes        precommits
      ● #0
      ● #1      26  ██████████ 4 ✓  ██████████ 4 ✓  ← 1 block finalized at tick 104
      ● #2      51  ██████████ 4 ✓  ██████████ 4 ✓  ← 1 block finalized at tick 204
      ● #3      76  ██████████ 4 ✓  ██████████ 4 ✓  ← 1 block finalized at tick 304
      ● #4     101  ███████··· 3 ✓  ███████··· 3 ✓  ← 1 block finalized at tick 404
      ● #5     126  ███████··· 3 ✓  ███████··· 3 ✓  ← 1 block finalized at tick 504
      ● #6     151  ███████··· 3 ✓  ███████··· 3 ✓  ← 1 block finalized at tick 604

      ● finalized  ○ not finalized  ✓ enough weight
      A tally counts every vote that was cast, even one that no node has received.
      A double vote counts once, for every block.

      voter  weight
          0       1  finalized #3, and is in round 88
          1       1  finalized #6, and is in round 163
          2       1  finalized #6, and is in round 163
          3       1  finalized #6, and is in round 163

      Blocks: 6 written, 6 finalized.
      Messages: 7533 sent, 2047 lost.
      Dishonest weight: 0 of 4, which is under a third.
      All finalized blocks lie on one path.

      """
  })
}

test "the first block is finalized in round 40 if that's when it's written" with scenarios {
  with_tool(() => {
    result = run_command("--voters 1 --delay 1 --forks 0 --block-interval 80 --ticks 80")
    expect result.exit_code == 0 and result.stdout == """
      With 1 voter, a block needs a weight of 1 out of 1.

      block  round  prevotes        precommits
      ● #0
      ● #1      40  ██████████ 1 ✓  ██████████ 1 ✓  ← 1 block finalized at tick 80

      ● finalized  ○ not finalized  ✓ enough weight
      A tally counts every vote that was cast, even one that no node has received.
      A double vote counts once, for every block.

      voter  weight
          0       1  finalized #1, and is in round 41

      Blocks: 1 written, 1 finalized.
      Messages: 0 sent, 0 lost.
      Dishonest weight: 0 of 1, which is under a third.
      All finalized blocks lie on one path.

      """
  })
}

const readme_example =
  "--voters 4 --double-voters 3 --partition 15-40:0,1/2 --ticks 55 --block-interval 6 --seed 3"

test "the example in README.md" with scenarios {
  with_tool(() => {
    expect run_command(readme_example).stdout.contains("""
      block   round  prevotes        precommits
      ● #0
      ● #1        1  ███████··· 3 ✓  ███████··· 3 ✓  ← 1 block finalized at tick 19
      ├─○ #2      2  █████····· 2    ·········· 0
      │ ○ #4      2  █████····· 2    ·········· 0
      │ ○ #6      2  █████····· 2    ·········· 0
      │ ○ #8      2  █████····· 2    ·········· 0
      ● #3        2  ███████··· 3 ✓  ██████████ 4 ✓
      ● #5        2  ███████··· 3 ✓  ██████████ 4 ✓  ← 2 blocks finalized at tick 35
      ○ #7        3  ███████··· 3 ✓  █████····· 2
      ○ #9        3  ███████··· 3 ✓  █████····· 2
      ○ #10       3  █████····· 2    ·········· 0
      ○ #11       3  ██········ 1    ·········· 0

      """)
  })
}

test "--round draws that round for every block" with scenarios {
  with_tool(() => {
    blocks = run_command("{readme_example} --round 1").stdout.lines()[5..16]
    expect blocks.all(line => line.cut('#').1?.words().get(1) == "1")
  })
}

test "the report says whether the dishonest weight is under a third" with scenarios {
  with_tool(() => {
    expect run_command("--weights 33,67 --double-voters 0").stdout.ends_with(
      "Dishonest weight: 33 of 100, which is under a third.\nAll finalized blocks lie on one path.\n"
    )
    expect run_command("--weights 33,66 --double-voters 0").stdout
      .contains("33 of 99, which is a third or more")
  })
}

const split_run =
  "--voters 4 --double-voters 2,3 --partition 0-100:0/1 --block-interval 8 --forks 0"

test "--record replaces a file with the run's log, and leaves the report as it was" with scenarios {
  arguments = "{split_run} --seed 3 --ticks 16"
  with_tool(() => {
    write_file("run.log", "an older and longer file\n".repeat(100))
    expect run_command("{arguments} --record run.log") == run_command(arguments)
    expect read_file("run.log") == """
      weights 1,1,1,1
      block 1 0
      block 2 0
      prevote 1 0 1
      prevote 1 1 0
      prevote 1 2 0
      prevote 1 2 1
      prevote 1 3 0
      prevote 1 3 1
      precommit 1 0 1
      precommit 1 1 0
      precommit 1 2 0
      precommit 1 2 1
      precommit 1 3 0
      precommit 1 3 1

      """
  })
}

test "a log that can't be written gives the report, a message and exit code 3" with scenarios {
  arguments = each("--ticks 45", "{split_run} --seed 3 --ticks 45")
  with_tool(() => {
    result = run_command("{arguments} --record missing/run.log")
    expect result.exit_code == 3 and result.stdout == run_command(arguments).stdout
    expect result.stderr
      == "finality: the log wasn't written: \"missing/run.log\": no such file or folder\n"
  })
}

test "an audit of a log that's out of order, in which a voter leaves a block that's ruled out"
    with scenarios {
  log = """
    # Voter 2 precommits #20, and may then leave it, since round 1 rules it out.
    weights 3,2,2,1

    precommit 2 0 30
    precommit 2 1 30
    precommit 2 2 30
    prevote 3 0 40
    block 40 30
    block 30 21
    block 21 10
    block 20 10
    block 10 0
    prevote 1 0 20
    prevote 1 1 20
    prevote 1 2 20
    prevote 1 3 21
    precommit 1 0 10
    precommit 1 1 10
    precommit 1 2 20
    precommit 1 2 20
    precommit 1 3 10
    block 20 10
    prevote 2 0 30
    prevote 2 1 30
    prevote 2 2 30
    prevote 2 3 30

    """

  with_tool(() => {
    write_file("votes.log", log)
    result = run_command("--audit votes.log")
    expect result.exit_code == 0 and result.stdout == """
      With 4 voters, a block needs a weight of 6 out of 8.

      block    round  prevotes        precommits
      ● #0
      ● #10        1  ██████████ 8 ✓  ██████████ 8 ✓
      ├─○ #20      2  ·········· 0    ·········· 0
      ● #21        2  ██████████ 8 ✓  ████████·· 7 ✓
      ● #30        2  ██████████ 8 ✓  ████████·· 7 ✓
      ○ #40        3  ███······· 3    ·········· 0

      ● finalized  ○ not finalized  ✓ enough weight
      A double vote counts once, for every block.

      voter  weight
          0       3  is not blamed
          1       2  is not blamed
          2       2  is not blamed
          3       1  is not blamed

      Blocks: 5 known, 3 finalized.
      Waiting votes: 0.
      Missing blocks: none.
      Blamed weight: 0 of 8, which is under a third.
      All finalized blocks lie on one path.

      """
  })
}

test "an audit names the double voters behind a conflict" with scenarios {
  log = """
    weights 1,1,1,1
    block 2 0
    block 1 0
    block 3 1
    block 4 2
    prevote 1 0 1
    prevote 1 1 2
    prevote 1 2 2
    prevote 1 2 1
    prevote 1 3 4
    prevote 1 3 3
    prevote 1 3 1
    precommit 1 0 1
    precommit 1 1 2
    precommit 1 2 1
    precommit 1 2 2
    precommit 1 3 1
    precommit 1 3 2
    prevote 2 0 3
    prevote 2 1 4

    """

  with_tool(() => {
    write_file("votes.log", log)
    result = run_command("--audit votes.log --round 1")
    expect result.exit_code == 1 and result.stdout == """
      With 4 voters, a block needs a weight of 3 out of 4.

      block   round  prevotes        precommits
      ● #0
      ├─● #2      1  ███████··· 3 ✓  ███████··· 3 ✓
      │ ○ #4      1  █████····· 2    █████····· 2
      ● #1        1  ███████··· 3 ✓  ███████··· 3 ✓
      ○ #3        1  █████····· 2    █████····· 2

      ● finalized  ○ not finalized  ✓ enough weight
      A double vote counts once, for every block.

      voter  weight
          0       1  is not blamed
          1       1  is not blamed
          2       1  cast a double prevote in round 1: #1 and #2
          3       1  cast a double prevote in round 1: #1 and #3

      Blocks: 4 known, 2 finalized.
      Waiting votes: 0.
      Missing blocks: none.
      Blamed weight: 2 of 4, which is a third or more.
      CONFLICT: #1 and #2 are both finalized.

      """
  })
}

test "an audit of standard input names the unfounded votes behind a conflict" with scenarios {
  log = """
    weights 1,1,1,1
    block 1 0
    block 2 1
    block 3 1
    block 4 3
    prevote 1 0 2
    prevote 1 1 2
    prevote 1 2 2
    precommit 1 0 2
    precommit 1 1 2
    precommit 1 2 2
    prevote 2 0 2
    prevote 2 1 4
    prevote 2 2 4
    prevote 2 3 4
    precommit 2 1 4
    precommit 2 2 4
    precommit 2 3 4

    """

  with_tool(() => {
    result = run_command("--audit -", input: log)
    expect result.exit_code == 1 and result.stdout == """
      With 4 voters, a block needs a weight of 3 out of 4.

      block   round  prevotes        precommits
      ● #0
      ● #1        1  ███████··· 3 ✓  ███████··· 3 ✓
      ├─● #2      1  ███████··· 3 ✓  ███████··· 3 ✓
      ● #3        2  ███████··· 3 ✓  ███████··· 3 ✓
      ● #4        2  ███████··· 3 ✓  ███████··· 3 ✓

      ● finalized  ○ not finalized  ✓ enough weight
      A double vote counts once, for every block.

      voter  weight
          0       1  is not blamed
          1       1  cast an unfounded prevote in round 2: #4
          2       1  cast an unfounded prevote in round 2: #4
          3       1  cast an unfounded prevote in round 2: #4

      Blocks: 4 known, 4 finalized.
      Waiting votes: 0.
      Missing blocks: none.
      Blamed weight: 3 of 4, which is a third or more.
      CONFLICT: #2 and #3 are both finalized.

      """
  })
}

test "an audit counts waiting votes, and lists the missing blocks" with scenarios {
  log = """
    weights 3,3,3,1,1
    block 1 0
    block 2 0
    block 7 5
    prevote 1 0 1
    prevote 1 1 1
    prevote 1 1 9
    prevote 1 1 9
    prevote 1 2 1
    precommit 1 0 1
    precommit 1 1 1
    precommit 1 2 7
    precommit 1 3 2
    precommit 1 4 2
    precommit 9000000000000000000 4 2
    precommit 9000000000000000000 4 1

    """

  with_tool(() => {
    write_file("votes.log", log)
    result = run_command("--audit votes.log --round 1")
    expect result.exit_code == 0 and result.stdout == """
      With 5 voters, a block needs a weight of 8 out of 11.

      block   round  prevotes         precommits
      ● #0
      ├─○ #2      1  ··········  0    █·········  2
      ○ #1        1  ████████··  9 ✓  █████·····  6

      ● finalized  ○ not finalized  ✓ enough weight
      A double vote counts once, for every block.

      voter  weight
          0       3  is not blamed
          1       3  is not blamed
          2       3  is not blamed
          3       1  cast an unfounded precommit in round 1: #2
          4       1  cast a double precommit in round 9000000000000000000: #1 and #2

      Blocks: 2 known, 0 finalized.
      Waiting votes: 2.
      Missing blocks: #5, #9.
      Blamed weight: 2 of 11, which is under a third.
      All finalized blocks lie on one path.

      """
  })
}

test "a conflict that's recorded can be audited" with scenarios {
  with_tool(() => {
    recorded = run_command("{split_run} --seed 3 --ticks 45 --record run.log")
    expect recorded.exit_code == 1 and recorded.stdout == """
      With 4 voters, a block needs a weight of 3 out of 4.
      Partition from tick 0 to 100: 0 / 1

      block   round  prevotes        precommits
      ● #0
      ├─● #1      1  ███████··· 3 ✓  ███████··· 3 ✓  ← 1 block finalized at tick 20
      ● #2        2  ███████··· 3 ✓  ███████··· 3 ✓
      ● #3        2  ███████··· 3 ✓  ███████··· 3 ✓  ← 2 blocks finalized at tick 36
      ○ #4        2  █████····· 2    █████····· 2
      ○ #5        2  █████····· 2    █████····· 2

      ● finalized  ○ not finalized  ✓ enough weight
      A tally counts every vote that was cast, even one that no node has received.
      A double vote counts once, for every block.

      voter  weight
          0       1  finalized #1, and is in round 3
          1       1  finalized #3, and is in round 3
          2       1  is dishonest, and cast 4 double votes
          3       1  is dishonest, and cast 4 double votes

      Blocks: 5 written, 3 finalized.
      Messages: 47 sent, 16 lost.
      Dishonest weight: 2 of 4, which is a third or more.
      CONFLICT: voters 0 and 1 finalized blocks on different branches.

      """

    audited = run_command("--audit run.log")
    expect audited.exit_code == 1 and audited.stdout == """
      With 4 voters, a block needs a weight of 3 out of 4.

      block   round  prevotes        precommits
      ● #0
      ├─● #1      1  ███████··· 3 ✓  ███████··· 3 ✓
      ● #2        2  ███████··· 3 ✓  ███████··· 3 ✓
      ● #3        2  ███████··· 3 ✓  ███████··· 3 ✓
      ○ #4        2  █████····· 2    █████····· 2
      ○ #5        2  █████····· 2    █████····· 2

      ● finalized  ○ not finalized  ✓ enough weight
      A double vote counts once, for every block.

      voter  weight
          0       1  is not blamed
          1       1  is not blamed
          2       1  cast a double prevote in round 1: #0 and #1
          3       1  cast a double prevote in round 1: #0 and #1

      Blocks: 5 known, 3 finalized.
      Waiting votes: 0.
      Missing blocks: none.
      Blamed weight: 2 of 4, which is a third or more.
      CONFLICT: #1 and #2 are both finalized.

      """
  })
}

fn refusal_of(message: Str) -> CommandResult {
  CommandResult { exit_code: 2, stderr: "finality: {message} (see --help)\n" }
}

test "a log that's wrong or can't be read is refused like a wrong option" with scenarios {
  with_tool(() => {
    write_file(
      "votes.log",
      "# two parents\nweights 1,1,1\n\nblock 1 0\nblock 2 1\nblock 2 0\nprevote 1 3 1\n",
    )
    expect run_command("--audit votes.log")
      == refusal_of("line 6: this block already has another parent")
    expect run_command("--audit -") == refusal_of("the log has no weights")
    expect run_command("--audit other.log")
      == refusal_of("the log can't be read: \"other.log\": no such file or folder")
  })
}

// Its last vote is for #30, and #3 is on another branch.
const whole_log = """
  weights 10,1,1
  block 3 0
  block 4 0
  block 30 4
  prevote 1 0 4
  precommit 1 0 4
  prevote 2 0 30
  precommit 2 0 30

  """

test "a log that's cut inside its last line is refused, from a file or standard input"
    with scenarios {
  cut = whole_log.first_bytes(whole_log.size - each(1, 2, 12))
  refusal = refusal_of("line 8: it doesn't end with a newline, so the log may have been cut short")
  with_tool(() => {
    write_file("votes.log", cut)
    expect run_command("--audit votes.log") == refusal
    expect run_command("--audit -", input: cut) == refusal
  })
}

test "an earlier bad line is refused ahead of a missing newline" with scenarios {
  with_tool(() => {
    write_file("votes.log", "weights 1,1,1\nblock 1 0\nprevote 1 3 1\nprevote 1 0 1")
    expect run_command("--audit votes.log")
      == refusal_of("line 3: this voter doesn't exist (the first voter is 0)")
  })
}

test "a log may end in a comment with no newline" with scenarios {
  log = whole_log.replace("\n", "\r\n") + "# more to co"
  with_tool(() => {
    result = run_command("--audit -", input: log)
    expect result.exit_code == 0 and result.stdout == """
      With 3 voters, a block needs a weight of 9 out of 12.

      block   round  prevotes         precommits
      ● #0
      ├─○ #3      1  ··········  0    ··········  0
      ● #4        1  ████████·· 10 ✓  ████████·· 10 ✓
      ● #30       2  ████████·· 10 ✓  ████████·· 10 ✓

      ● finalized  ○ not finalized  ✓ enough weight
      A double vote counts once, for every block.

      voter  weight
          0      10  is not blamed
          1       1  is not blamed
          2       1  is not blamed

      Blocks: 3 known, 2 finalized.
      Waiting votes: 0.
      Missing blocks: none.
      Blamed weight: 0 of 12, which is under a third.
      All finalized blocks lie on one path.

      """
  })
}

test "a run's options can't go with --audit, even if they have their defaults" with scenarios {
  other = each(
    "--voters 7",
    "--weights 1",
    "--ticks 100",
    "--seed 1",
    "--delay 5",
    "--loss 0",
    "--block-interval 4",
    "--forks 30",
    "--partition 1-2:0/1",
    "--double-voters 0",
    "--tactic echo",
    "--record run.log",
  )

  with_tool(() => {
    write_file("votes.log", "weights 1\n")
    expect run_command("--audit votes.log {other}")
      == refusal_of("only --round and --since may go with --audit")
    expect run_command("--audit votes.log --since 2 {other}")
      == refusal_of("only --round and --since may go with --audit")
    expect run_command("--round=2 --audit=votes.log").exit_code == 0
    expect run_command("--since=2 --round=2 --audit=votes.log").exit_code == 0
  })
}

test "the refusal names just the options in --help that may go with --audit" with scenarios {
  with_tool(() => {
    write_file("votes.log", "weights 1\n")
    refusal = run_command("--audit votes.log --seed 1").stderr
    options = run_command("--help").stdout.lines().filter_map(line => line.words().first())
    others = options.filter(option => option.starts_with("--") and option != "--audit")
    expect others.has("--since") and others.has("--seed")
    for option in others {
      value = if option == "--tactic" { "echo" } else { "1" }
      result = run_command("--audit votes.log {option} {value}")
      expect if refusal.words().has(option) {
        result.exit_code == 0
      } else {
        result.stderr == refusal
      }
    }
  })
}

test "--help describes --record, --audit and --since" with scenarios {
  option = each("--record FILE", "--audit FILE", "--since R")
  with_tool(() => {
    expect run_command("--help").stdout
      .lines()
      .any(line => line.contains(option) and line.contains("log"))
  })
}

// Voter 3 casts a double prevote in round 1, and behaves in round 2.
const failover_log = """
  weights 1,1,1,1
  block 1 0
  block 2 0
  block 3 1
  block 4 3
  prevote 1 0 1
  prevote 1 1 1
  prevote 1 2 1
  prevote 1 3 1
  precommit 1 0 1
  precommit 1 1 1
  precommit 1 2 1
  precommit 1 3 1
  prevote 1 3 2
  prevote 2 0 3
  prevote 2 1 3
  prevote 2 2 3
  prevote 2 3 3
  precommit 2 0 3
  precommit 2 1 3
  precommit 2 2 3
  precommit 2 3 3

  """

test "--since excuses an earlier double vote" with scenarios {
  with_tool(() => {
    write_file("votes.log", failover_log)
    result = run_command("--audit votes.log --since 2")
    expect result.exit_code == 0 and result.stdout == """
      With 4 voters, a block needs a weight of 3 out of 4.

      block   round  prevotes        precommits
      ● #0
      ├─○ #2      1  ██········ 1    ·········· 0
      ● #1        1  ██████████ 4 ✓  ██████████ 4 ✓
      ● #3        2  ██████████ 4 ✓  ██████████ 4 ✓
      ○ #4        2  ·········· 0    ·········· 0

      ● finalized  ○ not finalized  ✓ enough weight
      A double vote counts once, for every block.

      voter  weight
          0       1  is not blamed
          1       1  is not blamed
          2       1  is not blamed
          3       1  is not blamed

      Blocks: 4 known, 2 finalized.
      Waiting votes: 0.
      Missing blocks: none.
      Blamed weight since round 2: 0 of 4, which is under a third.
      All finalized blocks lie on one path.

      """
  })
}

test "--since 1 excuses nothing, but names its round" with scenarios {
  with_tool(() => {
    write_file("votes.log", failover_log)
    result = run_command("--audit votes.log --since 1")
    expect result.exit_code == 0 and result.stdout == """
      With 4 voters, a block needs a weight of 3 out of 4.

      block   round  prevotes        precommits
      ● #0
      ├─○ #2      1  ██········ 1    ·········· 0
      ● #1        1  ██████████ 4 ✓  ██████████ 4 ✓
      ● #3        2  ██████████ 4 ✓  ██████████ 4 ✓
      ○ #4        2  ·········· 0    ·········· 0

      ● finalized  ○ not finalized  ✓ enough weight
      A double vote counts once, for every block.

      voter  weight
          0       1  is not blamed
          1       1  is not blamed
          2       1  is not blamed
          3       1  cast a double prevote in round 1: #1 and #2

      Blocks: 4 known, 2 finalized.
      Waiting votes: 0.
      Missing blocks: none.
      Blamed weight since round 1: 1 of 4, which is under a third.
      All finalized blocks lie on one path.

      """
  })
}

test "--since takes a round that fits in 63 bits" with scenarios {
  round = each("0", "-1", "9223372036854775808", "1.5", "two", "")
  with_tool(() => {
    write_file("votes.log", failover_log)
    result = run_command("--audit votes.log --since {round}")
    expect result.exit_code == 2 and result.stdout == "" and result.stderr.contains("--since")
  })
}

test "--since without --audit is refused before anything runs" with scenarios {
  arguments = each("--ticks 10 --since 2", "--since 1 --record run.log")
  with_tool(() => {
    expect run_command(arguments) == refusal_of("--since only goes with --audit")
    expect read_file("run.log") is none
  })
}

// The audit of README.md's run.log ends like this, whatever round --since is given.
fn conflict_ending(blamed_weight: Int) -> Text {
  """

    Blocks: 5 known, 3 finalized.
    Waiting votes: 0.
    Missing blocks: none.
    Nobody is excused, because finalized blocks conflict.
    Blamed weight since round 1: {blamed_weight} of 4, which is a third or more.
    CONFLICT: #1 and #2 are both finalized.

    """
}

test "--since can't excuse the voters behind a conflict" with scenarios {
  (since, offense) =
    each((1, "round 1: #0 and #1"), (2, "round 2: #1 and #3"), (3, "round 1: #0 and #1"))

  with_tool(() => {
    _ = run_command("{split_run} --seed 3 --ticks 45 --record run.log")
    tree = run_command("--audit run.log").stdout.cut_text("voter  weight").0
    result = run_command("--audit run.log --since {since}")
    expect result.exit_code == 1 and result.stdout == tree + """
      voter  weight
          0       1  is not blamed
          1       1  is not blamed
          2       1  cast a double prevote in {offense}
          3       1  cast a double prevote in {offense}
      {conflict_ending(2)}
      """
  })
}

test "newer offenders don't clear the voters behind a conflict" with scenarios {
  with_tool(() => {
    _ = run_command("{split_run} --seed 3 --ticks 45 --record run.log")
    log = read_file("run.log") else panic("the run was recorded")
    write_file("run.log", log + "prevote 9 0 1\nprevote 9 1 1\n")
    result = run_command("--audit run.log --since 3")
    expect result.exit_code == 1 and result.stdout == """
      With 4 voters, a block needs a weight of 3 out of 4.

      block   round  prevotes        precommits
      ● #0
      ├─● #1      1  ███████··· 3 ✓  ███████··· 3 ✓
      ● #2        2  ███████··· 3 ✓  ███████··· 3 ✓
      ● #3        2  ███████··· 3 ✓  ███████··· 3 ✓
      ○ #4        9  ·········· 0    ·········· 0
      ○ #5        9  ·········· 0    ·········· 0

      ● finalized  ○ not finalized  ✓ enough weight
      A double vote counts once, for every block.

      voter  weight
          0       1  cast an unfounded prevote in round 9: #1
          1       1  cast an unfounded prevote in round 9: #1
          2       1  cast a double prevote in round 1: #0 and #1
          3       1  cast a double prevote in round 1: #0 and #1
      {conflict_ending(4)}
      """
  })
}

// Voters 2 and 3 both offend in round 1, and voter 3 does again in round 3.
const relapse_log = """
  weights 3,3,1,1
  block 1 0
  block 2 0
  block 3 1
  block 4 3
  block 5 4
  prevote 1 0 1
  prevote 1 1 1
  prevote 1 2 1
  prevote 1 3 1
  prevote 1 3 2
  precommit 1 0 1
  precommit 1 1 1
  precommit 1 2 2
  precommit 1 3 1
  prevote 2 0 3
  prevote 2 1 3
  prevote 2 2 3
  prevote 2 3 3
  precommit 2 0 3
  precommit 2 1 3
  precommit 2 2 3
  precommit 2 3 3
  prevote 3 0 4
  prevote 3 1 4
  prevote 3 2 4
  prevote 3 3 4
  precommit 3 0 4
  precommit 3 1 4
  precommit 3 2 4
  precommit 3 3 5

  """

test "--since shows the unfounded vote that an earlier double vote hid" with scenarios {
  with_tool(() => {
    result = run_command("--audit - --since 2", input: relapse_log)
    expect result.exit_code == 0 and result.stdout == """
      With 4 voters, a block needs a weight of 6 out of 8.

      block   round  prevotes        precommits
      ● #0
      ├─○ #2      1  █········· 1    █········· 1
      ● #1        1  ██████████ 8 ✓  ████████·· 7 ✓
      ● #3        2  ██████████ 8 ✓  ██████████ 8 ✓
      ● #4        3  ██████████ 8 ✓  ██████████ 8 ✓
      ○ #5        3  ·········· 0    █········· 1

      ● finalized  ○ not finalized  ✓ enough weight
      A double vote counts once, for every block.

      voter  weight
          0       3  is not blamed
          1       3  is not blamed
          2       1  is not blamed
          3       1  cast an unfounded precommit in round 3: #5

      Blocks: 5 known, 3 finalized.
      Waiting votes: 0.
      Missing blocks: none.
      Blamed weight since round 2: 1 of 8, which is under a third.
      All finalized blocks lie on one path.

      """
  })
}

test "--since may be far beyond a log's last round" with scenarios {
  with_tool(() => {
    write_file("votes.log", relapse_log)
    result = run_command("--audit votes.log --since 9223372036854775807")
    expect result.exit_code == 0 and result.stdout == """
      With 4 voters, a block needs a weight of 6 out of 8.

      block   round  prevotes        precommits
      ● #0
      ├─○ #2      1  █········· 1    █········· 1
      ● #1        1  ██████████ 8 ✓  ████████·· 7 ✓
      ● #3        2  ██████████ 8 ✓  ██████████ 8 ✓
      ● #4        3  ██████████ 8 ✓  ██████████ 8 ✓
      ○ #5        3  ·········· 0    █········· 1

      ● finalized  ○ not finalized  ✓ enough weight
      A double vote counts once, for every block.

      voter  weight
          0       3  is not blamed
          1       3  is not blamed
          2       1  is not blamed
          3       1  is not blamed

      Blocks: 5 known, 3 finalized.
      Waiting votes: 0.
      Missing blocks: none.
      Blamed weight since round 9223372036854775807: 0 of 8, which is under a third.
      All finalized blocks lie on one path.

      """
  })
}

test "an excused double vote still counts for every block, and --round may go with --since"
    with scenarios {
  log = """
    weights 1,1,1,1
    block 1 0
    block 2 0
    block 3 1
    block 4 3
    prevote 1 0 1
    prevote 1 1 1
    prevote 1 3 1
    precommit 1 0 1
    precommit 1 1 1
    precommit 1 3 0
    precommit 1 3 2
    prevote 2 0 3
    prevote 2 1 3
    prevote 2 2 2
    prevote 2 3 3

    """

  with_tool(() => {
    write_file("votes.log", log)
    result = run_command("--audit votes.log --since 2 --round 1")
    expect result.exit_code == 0 and result.stdout == """
      With 4 voters, a block needs a weight of 3 out of 4.

      block   round  prevotes        precommits
      ● #0
      ├─○ #2      1  ·········· 0    ██········ 1
      ● #1        1  ███████··· 3 ✓  ███████··· 3 ✓
      ○ #3        1  ·········· 0    ██········ 1
      ○ #4        1  ·········· 0    ██········ 1

      ● finalized  ○ not finalized  ✓ enough weight
      A double vote counts once, for every block.

      voter  weight
          0       1  is not blamed
          1       1  is not blamed
          2       1  cast an unfounded prevote in round 2: #2
          3       1  is not blamed

      Blocks: 4 known, 1 finalized.
      Waiting votes: 0.
      Missing blocks: none.
      Blamed weight since round 2: 1 of 4, which is under a third.
      All finalized blocks lie on one path.

      """
  })
}

test "--since shows a later double vote ahead of an unfounded one" with scenarios {
  log = """
    weights 1,1,1,1
    block 1 0
    block 2 0
    block 3 1
    block 4 3
    prevote 1 0 1
    prevote 1 1 1
    prevote 1 2 1
    prevote 1 3 1
    precommit 1 0 1
    precommit 1 1 1
    precommit 1 2 1
    precommit 1 3 1
    precommit 1 3 0
    prevote 2 0 3
    prevote 2 1 3
    prevote 2 2 3
    prevote 2 3 2
    precommit 2 0 3
    precommit 2 1 3
    precommit 2 2 3
    prevote 3 0 4
    prevote 3 1 4
    prevote 3 2 4
    prevote 3 3 4
    precommit 3 0 4
    precommit 3 1 4
    precommit 3 2 4
    precommit 3 3 4
    precommit 3 3 3
    prevote 3 2 9

    """

  with_tool(() => {
    write_file("votes.log", log)
    result = run_command("--audit votes.log --since 2")
    expect result.exit_code == 0 and result.stdout == """
      With 4 voters, a block needs a weight of 3 out of 4.

      block   round  prevotes        precommits
      ● #0
      ├─○ #2      1  ·········· 0    ██········ 1
      ● #1        1  ██████████ 4 ✓  ██████████ 4 ✓
      ● #3        2  ███████··· 3 ✓  ███████··· 3 ✓
      ● #4        3  ██████████ 4 ✓  ██████████ 4 ✓

      ● finalized  ○ not finalized  ✓ enough weight
      A double vote counts once, for every block.

      voter  weight
          0       1  is not blamed
          1       1  is not blamed
          2       1  is not blamed
          3       1  cast a double precommit in round 3: #3 and #4

      Blocks: 4 known, 3 finalized.
      Waiting votes: 1.
      Missing blocks: #9.
      Blamed weight since round 2: 1 of 4, which is under a third.
      All finalized blocks lie on one path.

      """
  })
}
