// What a run prints, and its exit code.
import server/scenarios { run_command }
import ../main { with_tool }

const readme_example =
  "--voters 4 --double-voters 3 --partition 15-40:0,1/2 --ticks 55 --block-interval 6 --seed 3"

test "the example in README.md" with scenarios {
  with_tool(() => {
    result = run_command(readme_example)
    expect result.exit_code == 0 and result.stdout == """
      With 4 voters, a block needs a weight of 3 out of 4.
      Partition from tick 15 to 40: 0,1 / 2

      block   round  prevotes        precommits
      ● #0
      ● #1        1  ███████··· 3 ✓  ███████··· 3 ✓  ← 1 block finalized at tick 19
      ├─○ #2      2  █████····· 2    ·········· 0
      │ ○ #4      2  █████····· 2    ·········· 0
      │ ○ #6      2  █████····· 2    ·········· 0
      │ ○ #8      2  █████····· 2    ·········· 0
      ● #3        2  ███████··· 3 ✓  ██████████ 4 ✓
      ● #5        2  ███████··· 3 ✓  ██████████ 4 ✓  ← 2 blocks finalized at tick 35
      ○ #7        3  ███████··· 3 ✓  █████····· 2
      ○ #9        3  ███████··· 3 ✓  █████····· 2
      ○ #10       3  █████····· 2    ·········· 0
      ○ #11       3  ██········ 1    ·········· 0

      ● finalized  ○ not finalized  ✓ enough weight
      A tally counts every vote that was cast, even one that no node has received.
      A double vote counts once, for every block.

      voter  weight
          0       1  finalized #5, and is in round 3
          1       1  finalized #5, and is in round 3
          2       1  finalized #5, and is in round 3
          3       1  is dishonest, and cast 4 double votes

      Blocks: 11 written, 3 finalized.
      Messages: 125 sent, 29 lost.
      Dishonest weight: 1 of 4, which is under a third.
      All finalized blocks lie on one path.

      """
  })
}

test "--round draws that round for every block" with scenarios {
  with_tool(() => {
    blocks = run_command("{readme_example} --round 1").stdout.lines()[5..16]
    expect blocks.all(line => line.cut('#').1?.words().get(1) == "1")
  })
}

test "a run depends on its seed, and on nothing else" with scenarios {
  with_tool(() => {
    first = run_command("--loss 10")
    expect first.exit_code == 0
      and first.stderr == ""
      and first.stdout.contains("finalized at tick")
    expect run_command("--loss 10 --seed 1") == first
    expect run_command("--loss 10 --seed 2") != first
  })
}

test "conflicting finalized blocks give exit code 1" with scenarios {
  with_tool(() => {
    expect run_command("--double-voters 5-6 --partition 0-100:0-2/3-4").exit_code == 0
    expect run_command("--double-voters 4-6 --partition 0-100:0-1/2-3").exit_code == 1
  })
}

test "the whole report of a conflict" with scenarios {
  with_tool(() => {
    expect run_command("--voters 4 --double-voters 2,3 --partition 0-100:0/1 --ticks 20").stdout
      == """
        With 4 voters, a block needs a weight of 3 out of 4.
        Partition from tick 0 to 100: 0 / 1

        block   round  prevotes        precommits
        ● #0
        ├─○ #2      1  █████····· 2    █████····· 2
        ├─● #3      1  ███████··· 3 ✓  ███████··· 3 ✓  ← 1 block finalized at tick 17
        │ ○ #5      1  █████····· 2    █████····· 2
        │ ○ #7      1  █████····· 2    █████····· 2
        ● #1        1  ███████··· 3 ✓  ███████··· 3 ✓  ← 1 block finalized at tick 18
        ○ #4        1  █████····· 2    █████····· 2
        ○ #6        1  █████····· 2    █████····· 2
        ├─○ #9      1  █████····· 2    █████····· 2
        ○ #8        1  █████····· 2    █████····· 2

        ● finalized  ○ not finalized  ✓ enough weight
        A tally counts every vote that was cast, even one that no node has received.
        A double vote counts once, for every block.

        voter  weight
            0       1  finalized #3, and is in round 2
            1       1  finalized #1, and is in round 2
            2       1  is dishonest, and cast 2 double votes
            3       1  is dishonest, and cast 2 double votes

        Blocks: 9 written, 2 finalized.
        Messages: 29 sent, 16 lost.
        Dishonest weight: 2 of 4, which is a third or more.
        CONFLICT: voters 0 and 1 finalized blocks on different branches.

        """
  })
}

test "the report says whether the dishonest weight is under a third" with scenarios {
  with_tool(() => {
    expect run_command("--weights 33,67 --double-voters 0").stdout.ends_with(
      "Dishonest weight: 33 of 100, which is under a third.\nAll finalized blocks lie on one path.\n"
    )
    expect run_command("--weights 33,66 --double-voters 0").stdout
      .contains("33 of 99, which is a third or more")
  })
}

test "a voter that missed 70 rounds stands in for one that leaves" with scenarios {
  partitions = "--partition 0-290:0-2/3 --partition 350-700:0/1-3"
  with_tool(() => {
    result =
      run_command("--voters 4 --delay 1 --forks 0 --block-interval 100 {partitions} --ticks 650")
    expect result.exit_code == 0 and result.stdout == """
      With 4 voters, a block needs a weight of 3 out of 4.
      Partition from tick 0 to 290: 0,1,2 / 3
      Partition from tick 350 to 700: 0 / 1,2,3

      block  round  prevotes        precommits
      ● #0
      ● #1      26  ██████████ 4 ✓  ██████████ 4 ✓  ← 1 block finalized at tick 104
      ● #2      51  ██████████ 4 ✓  ██████████ 4 ✓  ← 1 block finalized at tick 204
      ● #3      76  ██████████ 4 ✓  ██████████ 4 ✓  ← 1 block finalized at tick 304
      ● #4     101  ███████··· 3 ✓  ███████··· 3 ✓  ← 1 block finalized at tick 404
      ● #5     126  ███████··· 3 ✓  ███████··· 3 ✓  ← 1 block finalized at tick 504
      ● #6     151  ███████··· 3 ✓  ███████··· 3 ✓  ← 1 block finalized at tick 604

      ● finalized  ○ not finalized  ✓ enough weight
      A tally counts every vote that was cast, even one that no node has received.
      A double vote counts once, for every block.

      voter  weight
          0       1  finalized #3, and is in round 88
          1       1  finalized #6, and is in round 163
          2       1  finalized #6, and is in round 163
          3       1  finalized #6, and is in round 163

      Blocks: 6 written, 6 finalized.
      Messages: 7533 sent, 2047 lost.
      Dishonest weight: 0 of 4, which is under a third.
      All finalized blocks lie on one path.

      """
  })
}

test "the first block is finalized in round 40 if that's when it's written" with scenarios {
  with_tool(() => {
    result = run_command("--voters 1 --delay 1 --forks 0 --block-interval 80 --ticks 80")
    expect result.exit_code == 0 and result.stdout == """
      With 1 voter, a block needs a weight of 1 out of 1.

      block  round  prevotes        precommits
      ● #0
      ● #1      40  ██████████ 1 ✓  ██████████ 1 ✓  ← 1 block finalized at tick 80

      ● finalized  ○ not finalized  ✓ enough weight
      A tally counts every vote that was cast, even one that no node has received.
      A double vote counts once, for every block.

      voter  weight
          0       1  finalized #1, and is in round 41

      Blocks: 1 written, 1 finalized.
      Messages: 0 sent, 0 lost.
      Dishonest weight: 0 of 1, which is under a third.
      All finalized blocks lie on one path.

      """
  })
}

test "uneven weights keep finalizing, though liars scatter votes and messages are lost"
    with scenarios {
  arguments = "--weights 5,3,3,2,1 --double-voters 1,4 --tactic scatter --loss 20"
    + " --ticks 90 --block-interval 8"
  with_tool(() => {
    result = run_command(arguments)
    expect result.exit_code == 0 and result.stdout == """
      With 5 voters, a block needs a weight of 10 out of 14.

      block    round  prevotes         precommits
      ● #0
      ├─○ #2       2  ██········  4    ██········  4
      ● #1         2  ██████████ 14 ✓  ██████████ 14 ✓
      ● #3         2  ██████████ 14 ✓  ██████████ 14 ✓
      ● #4         2  ██████████ 14 ✓  ██████████ 14 ✓  ← 3 blocks finalized at tick 48
      ├─○ #7       3  ██········  4    ██········  4
      ● #5         3  ██████████ 14 ✓  ██████████ 14 ✓  ← 1 block finalized at tick 79
      ● #6         3  ██████████ 14 ✓  ██████████ 14 ✓
      ● #8         3  ██████████ 14 ✓  ██████████ 14 ✓  ← 2 blocks finalized at tick 84
      ○ #9         4  █████·····  7    ··········  0
      ├─○ #11      4  ██········  4    ··········  0
      │ ○ #13      4  ██········  3    ··········  0
      ○ #10        4  ██········  3    ··········  0
      ○ #12        4  ██········  3    ··········  0
      ○ #14        4  ··········  0    ··········  0

      ● finalized  ○ not finalized  ✓ enough weight
      A tally counts every vote that was cast, even one that no node has received.
      A double vote counts once, for every block.

      voter  weight
          0       5  finalized #8, and is in round 3
          1       3  is dishonest, and cast 6 double votes
          2       3  finalized #8, and is in round 4
          3       2  finalized #8, and is in round 4
          4       1  is dishonest, and cast 6 double votes

      Blocks: 14 written, 6 finalized.
      Messages: 209 sent, 41 lost.
      Dishonest weight: 4 of 14, which is under a third.
      All finalized blocks lie on one path.

      """
  })
}

test "a silent third casts no double votes, and nothing is finalized" with scenarios {
  arguments =
    "--voters 3 --double-voters 2 --tactic silent --ticks 30 --block-interval 10 --forks 0"
  with_tool(() => {
    result = run_command(arguments)
    expect result.exit_code == 0 and result.stdout == """
      With 3 voters, a block needs a weight of 3 out of 3.

      block  round  prevotes      precommits
      ● #0
      ○ #1       1  ███······· 1  ·········· 0
      ○ #2       1  ·········· 0  ·········· 0
      ○ #3       1  ·········· 0  ·········· 0

      ● finalized  ○ not finalized  ✓ enough weight
      A tally counts every vote that was cast, even one that no node has received.
      A double vote counts once, for every block.

      voter  weight
          0       1  finalized #0, and is in round 1
          1       1  finalized #0, and is in round 1
          2       1  is dishonest, and cast 0 double votes

      Blocks: 3 written, 0 finalized.
      Messages: 22 sent, 0 lost.
      Dishonest weight: 1 of 3, which is a third or more.
      All finalized blocks lie on one path.

      """
  })
}

test "an even split stalls, and then one round settles a long branch" with scenarios {
  arguments =
    "--voters 4 --forks 0 --block-interval 2 --partition 0-90:0,1/2,3 --ticks 130 --delay 2"
  with_tool(() => {
    result = run_command(arguments)
    expect result.exit_code == 0 and result.stdout == """
      With 4 voters, a block needs a weight of 3 out of 4.
      Partition from tick 0 to 90: 0,1 / 2,3

      block    round  prevotes        precommits
      ● #0
      ├─○ #3       2  ·········· 0    ·········· 0
      │ ○ #6       2  ·········· 0    ·········· 0
      │ ○ #9       2  ·········· 0    ·········· 0
      │ ○ #10      2  ·········· 0    ·········· 0
      │ ○ #11      2  ·········· 0    ·········· 0
      │ ○ #16      2  ·········· 0    ·········· 0
      │ ○ #17      2  ·········· 0    ·········· 0
      │ ○ #18      2  ·········· 0    ·········· 0
      │ ○ #20      2  ·········· 0    ·········· 0
      │ ○ #22      2  ·········· 0    ·········· 0
      │ ○ #24      2  ·········· 0    ·········· 0
      │ ○ #27      2  ·········· 0    ·········· 0
      │ ○ #31      2  ·········· 0    ·········· 0
      │ ○ #32      2  ·········· 0    ·········· 0
      │ ○ #34      2  ·········· 0    ·········· 0
      │ ○ #35      2  ·········· 0    ·········· 0
      │ ○ #37      2  ·········· 0    ·········· 0
      │ ○ #38      2  ·········· 0    ·········· 0
      │ ○ #40      2  ·········· 0    ·········· 0
      │ ○ #42      2  ·········· 0    ·········· 0
      │ ○ #43      2  ·········· 0    ·········· 0
      │ ○ #44      2  ·········· 0    ·········· 0
      │ ○ #46      2  ·········· 0    ·········· 0
      ● #1         2  ██████████ 4 ✓  ██████████ 4 ✓
      ● #2         2  ██████████ 4 ✓  ██████████ 4 ✓
      ● #4         2  ██████████ 4 ✓  ██████████ 4 ✓
      ● #5         2  ██████████ 4 ✓  ██████████ 4 ✓
      ● #7         2  ██████████ 4 ✓  ██████████ 4 ✓
      ● #8         2  ██████████ 4 ✓  ██████████ 4 ✓
      ● #12        2  ██████████ 4 ✓  ██████████ 4 ✓
      ● #13        2  ██████████ 4 ✓  ██████████ 4 ✓
      ● #14        2  ██████████ 4 ✓  ██████████ 4 ✓
      ● #15        2  ██████████ 4 ✓  ██████████ 4 ✓
      ● #19        2  ██████████ 4 ✓  ██████████ 4 ✓
      ● #21        2  ██████████ 4 ✓  ██████████ 4 ✓
      ● #23        2  ██████████ 4 ✓  ██████████ 4 ✓
      ● #25        2  ██████████ 4 ✓  ██████████ 4 ✓
      ● #26        2  ██████████ 4 ✓  ██████████ 4 ✓
      ● #28        2  ██████████ 4 ✓  ██████████ 4 ✓
      ● #29        2  ██████████ 4 ✓  ██████████ 4 ✓
      ● #30        2  ██████████ 4 ✓  ██████████ 4 ✓
      ● #33        2  ██████████ 4 ✓  ██████████ 4 ✓
      ● #36        2  ██████████ 4 ✓  ██████████ 4 ✓
      ● #39        2  ██████████ 4 ✓  ██████████ 4 ✓
      ● #41        2  ██████████ 4 ✓  ██████████ 4 ✓
      ● #45        2  ██████████ 4 ✓  ██████████ 4 ✓
      ● #47        2  ██████████ 4 ✓  ██████████ 4 ✓
      ● #48        2  ██████████ 4 ✓  ██████████ 4 ✓  ← 25 blocks finalized at tick 104
      ● #49        3  ██████████ 4 ✓  ██████████ 4 ✓
      ● #50        3  ██████████ 4 ✓  ██████████ 4 ✓
      ● #51        3  ██████████ 4 ✓  ██████████ 4 ✓
      ● #52        3  ██████████ 4 ✓  ██████████ 4 ✓
      ● #53        3  ██████████ 4 ✓  ██████████ 4 ✓  ← 5 blocks finalized at tick 113
      ● #54        4  ██████████ 4 ✓  ██████████ 4 ✓
      ● #55        4  ██████████ 4 ✓  ██████████ 4 ✓
      ● #56        4  ██████████ 4 ✓  ██████████ 4 ✓
      ● #57        4  ██████████ 4 ✓  ██████████ 4 ✓
      ● #58        4  ███████··· 3 ✓  ██████████ 4 ✓  ← 5 blocks finalized at tick 121
      ● #59        5  ██████████ 4 ✓  ██████████ 4 ✓
      ● #60        5  ██████████ 4 ✓  ██████████ 4 ✓
      ● #61        5  ██████████ 4 ✓  ██████████ 4 ✓
      ● #62        5  ██████████ 4 ✓  ██████████ 4 ✓  ← 4 blocks finalized at tick 128
      ○ #63        5  ██········ 1    ·········· 0
      ○ #64        5  ·········· 0    ·········· 0
      ○ #65        5  ·········· 0    ·········· 0

      ● finalized  ○ not finalized  ✓ enough weight
      A tally counts every vote that was cast, even one that no node has received.
      A double vote counts once, for every block.

      voter  weight
          0       1  finalized #62, and is in round 6
          1       1  finalized #62, and is in round 6
          2       1  finalized #62, and is in round 6
          3       1  finalized #62, and is in round 6

      Blocks: 65 written, 39 finalized.
      Messages: 738 sent, 205 lost.
      Dishonest weight: 0 of 4, which is under a third.
      All finalized blocks lie on one path.

      """
  })
}
