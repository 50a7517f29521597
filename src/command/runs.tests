// What a run prints, and its exit code.
import server/scenarios { run_command }
import ../main { with_tool }

const readme_example =
  "--voters 4 --double-voters 3 --partition 15-40:0,1/2 --ticks 55 --block-interval 6 --seed 3"

test "the example in README.md" with scenarios {
  with_tool(() => {
    expect run_command(readme_example).stdout.contains("""
      block   round  prevotes        precommits
      ● #0
      ● #1        1  ███████··· 3 ✓  ███████··· 3 ✓  ← 1 block finalized at tick 19
      ├─○ #2      2  █████····· 2    ·········· 0
      │ ○ #4      2  █████····· 2    ·········· 0
      │ ○ #6      2  █████····· 2    ·········· 0
      │ ○ #8      2  █████····· 2    ·········· 0
      ● #3        2  ███████··· 3 ✓  ██████████ 4 ✓
      ● #5        2  ███████··· 3 ✓  ██████████ 4 ✓  ← 2 blocks finalized at tick 35
      ○ #7        3  ███████··· 3 ✓  █████····· 2
      ○ #9        3  ███████··· 3 ✓  █████····· 2
      ○ #10       3  █████····· 2    ·········· 0
      ○ #11       3  ██········ 1    ·········· 0

      """)
  })
}

test "--round draws that round for every block" with scenarios {
  with_tool(() => {
    blocks = run_command("{readme_example} --round 1").stdout.lines()[5..16]
    expect blocks.all(line => line.cut('#').1?.words().get(1) == "1")
  })
}

test "a run depends on its seed, and on nothing else" with scenarios {
  with_tool(() => {
    first = run_command("--loss 10")
    expect first.exit_code == 0
      and first.stderr == ""
      and first.stdout.contains("finalized at tick")
    expect run_command("--loss 10 --seed 1") == first
    expect run_command("--loss 10 --seed 2") != first
  })
}

test "conflicting finalized blocks give exit code 1" with scenarios {
  with_tool(() => {
    expect run_command("--double-voters 5-6 --partition 0-100:0-2/3-4").exit_code == 0
    expect run_command("--double-voters 4-6 --partition 0-100:0-1/2-3").exit_code == 1
  })
}

test "the whole report of a conflict" with scenarios {
  with_tool(() => {
    expect run_command("--voters 4 --double-voters 2,3 --partition 0-100:0/1 --ticks 20").stdout
      == """
        With 4 voters, a block needs a weight of 3 out of 4.
        Partition from tick 0 to 100: 0 / 1

        block   round  prevotes        precommits
        ● #0
        ├─○ #2      1  █████····· 2    █████····· 2
        ├─● #3      1  ███████··· 3 ✓  ███████··· 3 ✓  ← 1 block finalized at tick 17
        │ ○ #5      1  █████····· 2    █████····· 2
        │ ○ #7      1  █████····· 2    █████····· 2
        ● #1        1  ███████··· 3 ✓  ███████··· 3 ✓  ← 1 block finalized at tick 18
        ○ #4        1  █████····· 2    █████····· 2
        ○ #6        1  █████····· 2    █████····· 2
        ├─○ #9      1  █████····· 2    █████····· 2
        ○ #8        1  █████····· 2    █████····· 2

        ● finalized  ○ not finalized  ✓ enough weight
        A tally counts every vote that was cast, even one that no node has received.
        A double vote counts once, for every block.

        voter  weight
            0       1  finalized #3, and is in round 2
            1       1  finalized #1, and is in round 2
            2       1  is dishonest, and cast 2 double votes
            3       1  is dishonest, and cast 2 double votes

        Blocks: 9 written, 2 finalized.
        Messages: 29 sent, 16 lost.
        Dishonest weight: 2 of 4, which is a third or more.
        CONFLICT: voters 0 and 1 finalized blocks on different branches.

        """
  })
}

test "the report says whether the dishonest weight is under a third" with scenarios {
  with_tool(() => {
    expect run_command("--weights 33,67 --double-voters 0").stdout.ends_with(
      "Dishonest weight: 33 of 100, which is under a third.\nAll finalized blocks lie on one path.\n"
    )
    expect run_command("--weights 33,66 --double-voters 0").stdout
      .contains("33 of 99, which is a third or more")
  })
}

test "a voter that missed 70 rounds stands in for one that leaves" with scenarios {
  partitions = "--partition 0-290:0-2/3 --partition 350-700:0/1-3"
  with_tool(() => {
    result =
      run_command("--voters 4 --delay 1 --forks 0 --block-interval 100 {partitions} --ticks 650")
    expect result.exit_code == 0 and result.stdout == """
      With 4 voters, a block needs a weight of 3 out of 4.
      Partition from tick 0 to 290: 0,1,2 / 3
      Partition from tick 350 to 700: 0 / 1,2,3

      block  round  prevotes        precommits
      ● #0
      ● #1      26  ██████████ 4 ✓  ██████████ 4 ✓  ← 1 block finalized at tick 104
      ● #2      51  ██████████ 4 ✓  ██████████ 4 ✓  ← 1 block finalized at tick 204
      ● #3      76  ██████████ 4 ✓  ██████████ 4 ✓  ← 1 block finalized at tick 304
      ● #4     101  ███████··· 3 ✓  ███████··· 3 ✓  ← 1 block finalized at tick 404
      ● #5     126  ███████··· 3 ✓  ███████··· 3 ✓  ← 1 block finalized at tick 504
      ● #6     151  ███████··· 3 ✓  ███████··· 3 ✓  ← 1 block finalized at tick 604

      ● finalized  ○ not finalized  ✓ enough weight
      A tally counts every vote that was cast, even one that no node has received.
      A double vote counts once, for every block.

      voter  weight
          0       1  finalized #3, and is in round 88
          1       1  finalized #6, and is in round 163
          2       1  finalized #6, and is in round 163
          3       1  finalized #6, and is in round 163

      Blocks: 6 written, 6 finalized.
      Messages: 7533 sent, 2047 lost.
      Dishonest weight: 0 of 4, which is under a third.
      All finalized blocks lie on one path.

      """
  })
}

test "the first block is finalized in round 40 if that's when it's written" with scenarios {
  with_tool(() => {
    result = run_command("--voters 1 --delay 1 --forks 0 --block-interval 80 --ticks 80")
    expect result.exit_code == 0 and result.stdout == """
      With 1 voter, a block needs a weight of 1 out of 1.

      block  round  prevotes        precommits
      ● #0
      ● #1      40  ██████████ 1 ✓  ██████████ 1 ✓  ← 1 block finalized at tick 80

      ● finalized  ○ not finalized  ✓ enough weight
      A tally counts every vote that was cast, even one that no node has received.
      A double vote counts once, for every block.

      voter  weight
          0       1  finalized #1, and is in round 41

      Blocks: 1 written, 1 finalized.
      Messages: 0 sent, 0 lost.
      Dishonest weight: 0 of 1, which is under a third.
      All finalized blocks lie on one path.

      """
  })
}
