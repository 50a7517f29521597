// The log that --record writes.
import server/scenarios { read_file, run_command, write_file }
import ../main { readme_log, with_tool }

const split_run =
  "--voters 4 --double-voters 2,3 --partition 0-100:0/1 --block-interval 8 --forks 0 --seed 3"

test "--record replaces a file with the run's log, and leaves the report as it was" with scenarios {
  arguments = "{split_run} --ticks 16"
  with_tool(() => {
    write_file("run.log", "an older and longer file\n".repeat(100))
    expect run_command("{arguments} --record run.log") == run_command(arguments)
    expect read_file("run.log") == """
      weights 1,1,1,1
      block 1 0
      block 2 0
      prevote 1 0 1
      prevote 1 1 0
      prevote 1 2 0
      prevote 1 2 1
      prevote 1 3 0
      prevote 1 3 1
      precommit 1 0 1
      precommit 1 1 0
      precommit 1 2 0
      precommit 1 2 1
      precommit 1 3 0
      precommit 1 3 1

      """
  })
}

test "a log that can't be written gives the report, a message and exit code 3" with scenarios {
  arguments = each("--ticks 45", "{split_run} --ticks 45")
  with_tool(() => {
    result = run_command("{arguments} --record missing/run.log")
    expect result.exit_code == 3 and result.stdout == run_command(arguments).stdout
    expect result.stderr
      == "finality: the log wasn't written: \"missing/run.log\": no such file or folder\n"
  })
}

test "the report of a lone voter is whole, though its log can't be written" with scenarios {
  arguments = "--voters 1 --ticks 12 --forks 0 --record missing/run.log"
  with_tool(() => {
    result = run_command(arguments)
    expect result.stderr.contains("the log wasn't written")
    expect result.exit_code == 3 and result.stdout == """
      With 1 voter, a block needs a weight of 1 out of 1.

      block  round  prevotes        precommits
      ● #0
      ● #1       1  ██████████ 1 ✓  ██████████ 1 ✓
      ● #2       1  ██████████ 1 ✓  ██████████ 1 ✓  ← 2 blocks finalized at tick 10
      ○ #3       1  ·········· 0    ·········· 0

      ● finalized  ○ not finalized  ✓ enough weight
      A tally counts every vote that was cast, even one that no node has received.
      A double vote counts once, for every block.

      voter  weight
          0       1  finalized #2, and is in round 2

      Blocks: 3 written, 2 finalized.
      Messages: 0 sent, 0 lost.
      Dishonest weight: 0 of 1, which is under a third.
      All finalized blocks lie on one path.

      """
  })
}

test "the conflict in README.md is recorded, and can be audited" with scenarios {
  with_tool(() => {
    recorded = run_command("{split_run} --ticks 45 --record run.log")
    expect recorded.exit_code == 1 and recorded.stdout == """
      With 4 voters, a block needs a weight of 3 out of 4.
      Partition from tick 0 to 100: 0 / 1

      block   round  prevotes        precommits
      ● #0
      ├─● #1      1  ███████··· 3 ✓  ███████··· 3 ✓  ← 1 block finalized at tick 20
      ● #2        2  ███████··· 3 ✓  ███████··· 3 ✓
      ● #3        2  ███████··· 3 ✓  ███████··· 3 ✓  ← 2 blocks finalized at tick 36
      ○ #4        2  █████····· 2    █████····· 2
      ○ #5        2  █████····· 2    █████····· 2

      ● finalized  ○ not finalized  ✓ enough weight
      A tally counts every vote that was cast, even one that no node has received.
      A double vote counts once, for every block.

      voter  weight
          0       1  finalized #1, and is in round 3
          1       1  finalized #3, and is in round 3
          2       1  is dishonest, and cast 4 double votes
          3       1  is dishonest, and cast 4 double votes

      Blocks: 5 written, 3 finalized.
      Messages: 47 sent, 16 lost.
      Dishonest weight: 2 of 4, which is a third or more.
      CONFLICT: voters 0 and 1 finalized blocks on different branches.

      """

    expect read_file("run.log") == readme_log

    audited = run_command("--audit run.log")
    expect audited.exit_code == 1 and audited.stdout == """
      With 4 voters, a block needs a weight of 3 out of 4.

      block   round  prevotes        precommits
      ● #0
      ├─● #1      1  ███████··· 3 ✓  ███████··· 3 ✓
      ● #2        2  ███████··· 3 ✓  ███████··· 3 ✓
      ● #3        2  ███████··· 3 ✓  ███████··· 3 ✓
      ○ #4        2  █████····· 2    █████····· 2
      ○ #5        2  █████····· 2    █████····· 2

      ● finalized  ○ not finalized  ✓ enough weight
      A double vote counts once, for every block.

      voter  weight
          0       1  is not blamed
          1       1  is not blamed
          2       1  cast a double prevote in round 1: #0 and #1
          3       1  cast a double prevote in round 1: #0 and #1

      Blocks: 5 known, 3 finalized.
      Waiting votes: 0.
      Missing blocks: none.
      Blamed weight: 2 of 4, which is a third or more.
      CONFLICT: #1 and #2 are both finalized.

      """
  })
}
