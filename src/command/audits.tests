// What --audit prints, and which logs it refuses.
import server/scenarios { run_command, write_file }
import ../main { refusal_of, with_tool }

test "an audit of a log that's out of order, in which a voter leaves a block that's ruled out"
    with scenarios {
  log = """
    # Voter 2 precommits #20, and may then leave it, since round 1 rules it out.
    weights 3,2,2,1

    precommit 2 0 30
    precommit 2 1 30
    precommit 2 2 30
    prevote 3 0 40
    block 40 30
    block 30 21
    block 21 10
    block 20 10
    block 10 0
    prevote 1 0 20
    prevote 1 1 20
    prevote 1 2 20
    prevote 1 3 21
    precommit 1 0 10
    precommit 1 1 10
    precommit 1 2 20
    precommit 1 2 20
    precommit 1 3 10
    block 20 10
    prevote 2 0 30
    prevote 2 1 30
    prevote 2 2 30
    prevote 2 3 30

    """

  with_tool(() => {
    write_file("votes.log", log)
    result = run_command("--audit votes.log")
    expect result.exit_code == 0 and result.stdout == """
      With 4 voters, a block needs a weight of 6 out of 8.

      block    round  prevotes        precommits
      ● #0
      ● #10        1  ██████████ 8 ✓  ██████████ 8 ✓
      ├─○ #20      2  ·········· 0    ·········· 0
      ● #21        2  ██████████ 8 ✓  ████████·· 7 ✓
      ● #30        2  ██████████ 8 ✓  ████████·· 7 ✓
      ○ #40        3  ███······· 3    ·········· 0

      ● finalized  ○ not finalized  ✓ enough weight
      A double vote counts once, for every block.

      voter  weight
          0       3  is not blamed
          1       2  is not blamed
          2       2  is not blamed
          3       1  is not blamed

      Blocks: 5 known, 3 finalized.
      Waiting votes: 0.
      Missing blocks: none.
      Blamed weight: 0 of 8, which is under a third.
      All finalized blocks lie on one path.

      """
  })
}

test "an audit names the double voters behind a conflict" with scenarios {
  log = """
    weights 1,1,1,1
    block 2 0
    block 1 0
    block 3 1
    block 4 2
    prevote 1 0 1
    prevote 1 1 2
    prevote 1 2 2
    prevote 1 2 1
    prevote 1 3 4
    prevote 1 3 3
    prevote 1 3 1
    precommit 1 0 1
    precommit 1 1 2
    precommit 1 2 1
    precommit 1 2 2
    precommit 1 3 1
    precommit 1 3 2
    prevote 2 0 3
    prevote 2 1 4

    """

  with_tool(() => {
    write_file("votes.log", log)
    result = run_command("--audit votes.log --round 1")
    expect result.exit_code == 1 and result.stdout == """
      With 4 voters, a block needs a weight of 3 out of 4.

      block   round  prevotes        precommits
      ● #0
      ├─● #2      1  ███████··· 3 ✓  ███████··· 3 ✓
      │ ○ #4      1  █████····· 2    █████····· 2
      ● #1        1  ███████··· 3 ✓  ███████··· 3 ✓
      ○ #3        1  █████····· 2    █████····· 2

      ● finalized  ○ not finalized  ✓ enough weight
      A double vote counts once, for every block.

      voter  weight
          0       1  is not blamed
          1       1  is not blamed
          2       1  cast a double prevote in round 1: #1 and #2
          3       1  cast a double prevote in round 1: #1 and #3

      Blocks: 4 known, 2 finalized.
      Waiting votes: 0.
      Missing blocks: none.
      Blamed weight: 2 of 4, which is a third or more.
      CONFLICT: #1 and #2 are both finalized.

      """
  })
}

test "an audit of standard input names the unfounded votes behind a conflict" with scenarios {
  log = """
    weights 1,1,1,1
    block 1 0
    block 2 1
    block 3 1
    block 4 3
    prevote 1 0 2
    prevote 1 1 2
    prevote 1 2 2
    precommit 1 0 2
    precommit 1 1 2
    precommit 1 2 2
    prevote 2 0 2
    prevote 2 1 4
    prevote 2 2 4
    prevote 2 3 4
    precommit 2 1 4
    precommit 2 2 4
    precommit 2 3 4

    """

  with_tool(() => {
    result = run_command("--audit -", input: log)
    expect result.exit_code == 1 and result.stdout == """
      With 4 voters, a block needs a weight of 3 out of 4.

      block   round  prevotes        precommits
      ● #0
      ● #1        1  ███████··· 3 ✓  ███████··· 3 ✓
      ├─● #2      1  ███████··· 3 ✓  ███████··· 3 ✓
      ● #3        2  ███████··· 3 ✓  ███████··· 3 ✓
      ● #4        2  ███████··· 3 ✓  ███████··· 3 ✓

      ● finalized  ○ not finalized  ✓ enough weight
      A double vote counts once, for every block.

      voter  weight
          0       1  is not blamed
          1       1  cast an unfounded prevote in round 2: #4
          2       1  cast an unfounded prevote in round 2: #4
          3       1  cast an unfounded prevote in round 2: #4

      Blocks: 4 known, 4 finalized.
      Waiting votes: 0.
      Missing blocks: none.
      Blamed weight: 3 of 4, which is a third or more.
      CONFLICT: #2 and #3 are both finalized.

      """
  })
}

test "an audit counts waiting votes, and lists the missing blocks" with scenarios {
  log = """
    weights 3,3,3,1,1
    block 1 0
    block 2 0
    block 7 5
    prevote 1 0 1
    prevote 1 1 1
    prevote 1 1 9
    prevote 1 1 9
    prevote 1 2 1
    precommit 1 0 1
    precommit 1 1 1
    precommit 1 2 7
    precommit 1 3 2
    precommit 1 4 2
    precommit 9000000000000000000 4 2
    precommit 9000000000000000000 4 1

    """

  with_tool(() => {
    write_file("votes.log", log)
    result = run_command("--audit votes.log --round 1")
    expect result.exit_code == 0 and result.stdout == """
      With 5 voters, a block needs a weight of 8 out of 11.

      block   round  prevotes         precommits
      ● #0
      ├─○ #2      1  ··········  0    █·········  2
      ○ #1        1  ████████··  9 ✓  █████·····  6

      ● finalized  ○ not finalized  ✓ enough weight
      A double vote counts once, for every block.

      voter  weight
          0       3  is not blamed
          1       3  is not blamed
          2       3  is not blamed
          3       1  cast an unfounded precommit in round 1: #2
          4       1  cast a double precommit in round 9000000000000000000: #1 and #2

      Blocks: 2 known, 0 finalized.
      Waiting votes: 2.
      Missing blocks: #5, #9.
      Blamed weight: 2 of 11, which is under a third.
      All finalized blocks lie on one path.

      """
  })
}

test "waiting votes are counted in any round, in a log with odd spacing and leading zeros"
    with scenarios {
  log = "\u{feff}weights\t2,1,1\n  # An indented comment.\nblock 01 00\n\tblock\u{c}2 1\n"
    + "prevote 1 0 002 \nprevote 1 1 2\nprecommit 1 0 2\nprecommit 1 1 1\n"
    + "prevote 999 2 7\nprevote 1000 2 7\nprecommit 1000 2 7\n"
    + "precommit 9223372036854775807 0 8\nblock 8 6\n"

  with_tool(() => {
    write_file("votes.log", log)
    result = run_command("--audit votes.log")
    expect result.exit_code == 0 and result.stdout == """
      With 3 voters, a block needs a weight of 3 out of 4.

      block  round  prevotes        precommits
      ● #0
      ● #1       1  ███████··· 3 ✓  ███████··· 3 ✓
      ○ #2       1  ███████··· 3 ✓  █████····· 2

      ● finalized  ○ not finalized  ✓ enough weight
      A double vote counts once, for every block.

      voter  weight
          0       2  is not blamed
          1       1  is not blamed
          2       1  is not blamed

      Blocks: 2 known, 1 finalized.
      Waiting votes: 4.
      Missing blocks: #6, #7.
      Blamed weight: 0 of 4, which is under a third.
      All finalized blocks lie on one path.

      """
  })
}

test "a double precommit with enough weight finalizes every known block" with scenarios {
  log = """
    weights 3,1
    block 1 0
    block 2 1
    block 3 1
    block 4 3
    block 9 8
    prevote 1 0 1
    prevote 1 1 1
    precommit 1 0 1
    precommit 1 1 1
    precommit 2 0 1
    precommit 2 0 2

    """

  with_tool(() => {
    result = run_command("--audit -", input: log)
    expect result.exit_code == 1 and result.stdout == """
      With 2 voters, a block needs a weight of 3 out of 4.

      block   round  prevotes        precommits
      ● #0
      ● #1        1  ██████████ 4 ✓  ██████████ 4 ✓
      ├─● #2      2  ·········· 0    ███████··· 3 ✓
      ● #3        2  ·········· 0    ███████··· 3 ✓
      ● #4        2  ·········· 0    ███████··· 3 ✓

      ● finalized  ○ not finalized  ✓ enough weight
      A double vote counts once, for every block.

      voter  weight
          0       3  cast a double precommit in round 2: #1 and #2
          1       1  is not blamed

      Blocks: 4 known, 4 finalized.
      Waiting votes: 0.
      Missing blocks: #8.
      Blamed weight: 3 of 4, which is a third or more.
      CONFLICT: #2 and #3 are both finalized.

      """
  })
}

test "a log that's wrong or can't be read is refused like a wrong option" with scenarios {
  with_tool(() => {
    write_file(
      "votes.log",
      "# two parents\nweights 1,1,1\n\nblock 1 0\nblock 2 1\nblock 2 0\nprevote 1 3 1\n",
    )
    expect run_command("--audit votes.log")
      == refusal_of("line 6: this block already has another parent")
    expect run_command("--audit -") == refusal_of("the log has no weights")
    expect run_command("--audit other.log")
      == refusal_of("the log can't be read: \"other.log\": no such file or folder")
  })
}

test "a vertical tab doesn't separate a log's words" with scenarios {
  with_tool(() => {
    expect run_command("--audit -", input: "weights 1\nblock\u{b}1 0\n")
      == refusal_of("line 2: a line has to begin with weights, block, prevote or precommit")
  })
}

// Its last vote is for #30, and #3 is on another branch.
const whole_log = """
  weights 10,1,1
  block 3 0
  block 4 0
  block 30 4
  prevote 1 0 4
  precommit 1 0 4
  prevote 2 0 30
  precommit 2 0 30

  """

test "a log that's cut inside its last line is refused, from a file or standard input"
    with scenarios {
  cut = whole_log.first_bytes(whole_log.size - each(1, 2, 12))
  refusal = refusal_of("line 8: it doesn't end with a newline, so the log may have been cut short")
  with_tool(() => {
    write_file("votes.log", cut)
    expect run_command("--audit votes.log") == refusal
    expect run_command("--audit -", input: cut) == refusal
  })
}

test "an earlier bad line is refused ahead of a missing newline" with scenarios {
  with_tool(() => {
    write_file("votes.log", "weights 1,1,1\nblock 1 0\nprevote 1 3 1\nprevote 1 0 1")
    expect run_command("--audit votes.log")
      == refusal_of("line 3: this voter doesn't exist (the first voter is 0)")
  })
}

test "a log may end in a comment with no newline" with scenarios {
  log = whole_log.replace("\n", "\r\n") + "# more to co"
  with_tool(() => {
    result = run_command("--audit -", input: log)
    expect result.exit_code == 0 and result.stdout == """
      With 3 voters, a block needs a weight of 9 out of 12.

      block   round  prevotes         precommits
      ● #0
      ├─○ #3      1  ··········  0    ··········  0
      ● #4        1  ████████·· 10 ✓  ████████·· 10 ✓
      ● #30       2  ████████·· 10 ✓  ████████·· 10 ✓

      ● finalized  ○ not finalized  ✓ enough weight
      A double vote counts once, for every block.

      voter  weight
          0      10  is not blamed
          1       1  is not blamed
          2       1  is not blamed

      Blocks: 3 known, 2 finalized.
      Waiting votes: 0.
      Missing blocks: none.
      Blamed weight: 0 of 12, which is under a third.
      All finalized blocks lie on one path.

      """
  })
}
