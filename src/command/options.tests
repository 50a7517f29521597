// How a command line is read, which ones are refused, and what --help says.
import server/scenarios { read_file, run_command, write_file }
import ../main { refusal_of, with_tool }

test "a mistake in the options gives exit code 2, and says what's wrong" with scenarios {
  (arguments, message) = each(
    ("--voters 2 --weights 1,1", "give either --voters or --weights"),
    ("--weights 1,0", "--weights takes whole numbers from 1 up, as in 3,2,2,1"),
    ("--weights 9223372036854775807,1", "the weights have to add up to less than 2^63"),
    ("--double-voters 7", "a list names a voter who doesn't exist (the first voter is 0)"),
    ("--voters 2 --double-voters 0-1", "at least one voter has to be honest"),
    ("--partition 9-1:0/1", "a partition has to heal after it begins"),
    ("--voters 0", "--voters must be at least 1"),
    ("--delay 0", "--delay must be at least 1"),
    ("--loss 101", "--loss must be 0 to 100"),
  )

  with_tool(() => { expect run_command(arguments) == refusal_of(message) })
}

fn equal_weights(count: Size) -> Text { "--weights 1{",1".repeat(count - 1)}" }

test "over 1000 voters are refused, however they're given" with scenarios {
  voters = each(
    "--voters 1001",
    "--voters 10000",
    "--voters 4294967295",
    "--voters 4294967296",
    "--voters 99999999999999999999",
    equal_weights(1001),
  )

  with_tool(() => {
    expect run_command("{voters} --ticks 0") == refusal_of("a run can have at most 1000 voters")
  })
}

test "exactly 1000 voters run" with scenarios {
  voters = each("--voters 1000", equal_weights(1000))
  with_tool(() => {
    result = run_command("{voters} --ticks 0")
    expect result.exit_code == 0 and result.stdout.starts_with("With 1,000 voters,")
  })
}

test "--help gives the limit for both options" with scenarios {
  option = each("--voters", "--weights")
  with_tool(() => {
    lines = run_command("--help").stdout.lines()
    expect lines.any(line => line.words().first() == option and line.contains("1000"))
  })
}

test "the limit is on the number of voters, and not on their weights" with scenarios {
  with_tool(() => {
    result = run_command("--weights 5000,3000,1001 --ticks 0")
    expect result.exit_code == 0
      and result.stdout.starts_with("With 3 voters, a block needs a weight of 6001 out of 9001.\n")
  })
}

test "extreme numbers overflow nothing" with scenarios {
  arguments = each(
    "--weights 9223372036854775806,1",
    "--delay 4294967295 --block-interval 4294967295",
    "--round 9223372036854775807 --seed -9223372036854775808",
    "--partition 0-9223372036854775807:0/1",
    "--voters 1 --delay 1 --block-interval 1 --forks 100",
  )

  with_tool(() => { expect run_command(arguments).exit_code == 0 })
}

test "the last of a repeated option wins, but partitions add up" with scenarios {
  arguments = "--voters 4 --double-voters 0,1 --double-voters 3 --ticks 9 --ticks 60"
    + " --block-interval 10 --partition 0-15:0/1 --partition 10-25:0/2 --round 2"
  with_tool(() => {
    result = run_command(arguments)
    expect result.exit_code == 0 and result.stdout == """
      With 4 voters, a block needs a weight of 3 out of 4.
      Partition from tick 0 to 15: 0 / 1
      Partition from tick 10 to 25: 0 / 2

      block   round  prevotes        precommits
      ● #0
      ├─○ #2      2  ██········ 1    ·········· 0
      ├─○ #3      2  ██········ 1    ·········· 0
      ● #1        2  ██████████ 4 ✓  ██████████ 4 ✓
      ● #4        2  ██████████ 4 ✓  ██████████ 4 ✓  ← 2 blocks finalized at tick 42
      ├─○ #6      2  ██········ 1    ·········· 0
      ○ #5        2  █████····· 2    ·········· 0
      ○ #7        2  ██········ 1    ·········· 0
      ○ #8        2  ██········ 1    ·········· 0

      ● finalized  ○ not finalized  ✓ enough weight
      A tally counts every vote that was cast, even one that no node has received.
      A double vote counts once, for every block.

      voter  weight
          0       1  finalized #4, and is in round 3
          1       1  finalized #4, and is in round 3
          2       1  finalized #4, and is in round 3
          3       1  is dishonest, and cast 3 double votes

      Blocks: 8 written, 2 finalized.
      Messages: 127 sent, 13 lost.
      Dishonest weight: 1 of 4, which is under a third.
      All finalized blocks lie on one path.

      """
  })
}

test "a run's options can't go with --audit, even if they have their defaults" with scenarios {
  other = each(
    "--voters 7",
    "--weights 1",
    "--ticks 100",
    "--seed 1",
    "--delay 5",
    "--loss 0",
    "--block-interval 4",
    "--forks 30",
    "--partition 1-2:0/1",
    "--double-voters 0",
    "--tactic echo",
    "--record run.log",
  )

  with_tool(() => {
    write_file("votes.log", "weights 1\n")
    expect run_command("--audit votes.log {other}")
      == refusal_of("only --round and --since may go with --audit")
    expect run_command("--audit votes.log --since 2 {other}")
      == refusal_of("only --round and --since may go with --audit")
    expect run_command("--round=2 --audit=votes.log").exit_code == 0
    expect run_command("--since=2 --round=2 --audit=votes.log").exit_code == 0
  })
}

test "the refusal names just the options in --help that may go with --audit" with scenarios {
  with_tool(() => {
    write_file("votes.log", "weights 1\n")
    refusal = run_command("--audit votes.log --seed 1").stderr
    options = run_command("--help").stdout.lines().filter_map(line => line.words().first())
    others = options.filter(option => option.starts_with("--") and option != "--audit")
    expect others.has("--since") and others.has("--seed")
    for option in others {
      value = if option == "--tactic" { "echo" } else { "1" }
      result = run_command("--audit votes.log {option} {value}")
      expect if refusal.words().has(option) {
        result.exit_code == 0
      } else {
        result.stderr == refusal
      }
    }
  })
}

test "--since without --audit is refused before anything runs" with scenarios {
  arguments = each("--ticks 10 --since 2", "--since 1 --record run.log")
  with_tool(() => {
    expect run_command(arguments) == refusal_of("--since only goes with --audit")
    expect read_file("run.log") is none
  })
}

test "options that don't go together are refused ahead of a wrong value" with scenarios {
  (other, message) = each(
    ("", "give either --voters or --weights"),
    ("--since 1", "--since only goes with --audit"),
    ("--audit votes.log", "only --round and --since may go with --audit"),
  )

  with_tool(() => {
    expect run_command("--voters 0 --weights 0 {other}") == refusal_of(message)
  })
}

test "--help describes --record, --audit and --since" with scenarios {
  option = each("--record FILE", "--audit FILE", "--since R")
  with_tool(() => {
    expect run_command("--help").stdout
      .lines()
      .any(line => line.contains(option) and line.contains("log"))
  })
}
