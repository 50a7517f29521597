import ./fixtures { log_of }

fn audit_of(weights: Str, entries: Str) -> Audit { Audit.of(log_of(weights, entries)) }

test "a block is finalized by the earliest round that has enough precommits for it" {
  audit = audit_of(
    "1,1,1",
    "block 10 0; block 20 10; block 30 20;"
      + "precommit 9 0 20; precommit 9 1 30; precommit 9 2 30;"
      + "precommit 4 0 10; precommit 4 1 30; precommit 4 2 20",
  )

  expect audit.finalized == Map.of_pairs([(10, 4), (20, 9)]) and audit.conflict() is none
}

test "prevotes, precommits of different rounds, and exactly two thirds finalize nothing" {
  votes = each("prevote 1 0 1; prevote 1 1 1", "precommit 1 0 1; precommit 2 1 1")
  expect audit_of("2,1", "block 1 0; {votes}").finalized.is_empty()
}

test "votes for blocks that aren't linked to genesis wait, and count for nothing" {
  audit = audit_of(
    "1",
    "block 1 0; block 2 0; block 8 7; block 9 8; block 6 5;"
      + "precommit 1 0 1; precommit 1 0 9; precommit 1 0 9; precommit 1 0 3; precommit 2 0 7",
  )

  expect audit.finalized.keys() == [1] and audit.view.rounds() == [1]
  expect audit.waiting_count == 3 and audit.missing == [3, 5, 7]
}

test "enough double voters finalize every known block" {
  audit = audit_of(
    "3,1",
    "block 1 0; block 2 1; block 3 1; block 9 8; precommit 1 0 1; precommit 2 0 0; precommit 2 0 1",
  )

  expect audit.finalized == Map.of_pairs([(1, 1), (2, 2), (3, 2)])
}

test "a conflict names the two lowest finalized children at the first fork" {
  audit = audit_of(
    "1",
    "block 1 0; block 2 1; block 3 1; block 4 3; block 5 3; block 6 1; block 7 1;"
      + "precommit 1 0 7; precommit 2 0 5; precommit 3 0 4; precommit 4 0 6",
  )

  expect audit.conflict() == (3, 6)
}
