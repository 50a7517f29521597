import ./fixtures { log_of }

// 0 - 1 - 2
//      \
//       3 - 4
const blocks = "block 1 0; block 2 1; block 3 1; block 4 3"

// Voter 0 has enough weight by itself, and voter 1 has next to none. Returns voter 1's offense.
fn offense_of(votes: Str, since: Round = 1) -> Offense? {
  find_offenses(log_of("9,1", "{blocks}; {votes}").view(), since)[1]
}

fn prevote(round: Round) -> Poll { Poll { round, step: :prevote } }
fn precommit(round: Round) -> Poll { Poll { round, step: :precommit } }

test "the earliest double vote is named, with its two lowest blocks, before any unfounded one" {
  later = "precommit 1 1 2; prevote 5 1 0; prevote 5 1 1; precommit 3 1 4; precommit 3 1 1"
  expect offense_of("{later}; precommit 3 1 3") == :double(precommit(3), 1, 3)
  expect offense_of("{later}; prevote 3 1 4; prevote 3 1 2") == :double(prevote(3), 2, 4)
}

test "the earliest unfounded vote is named" {
  expect offense_of("prevote 7 1 1; precommit 5 1 2") == :unfounded(precommit(5), 2)
  expect offense_of("precommit 5 1 2; prevote 5 1 3") == :unfounded(prevote(5), 3)
}

test "a waiting vote gets nobody blamed" {
  expect offense_of("prevote 1 1 2; prevote 1 1 9; precommit 4 1 9; precommit 4 1 8") is none
}

test "a precommit needs enough prevotes for its block or a descendant" {
  expect offense_of("prevote 1 0 3; precommit 1 1 {each(0, 1, 3)}") is none
  block = each(2, 4)
  expect offense_of("prevote 1 0 3; precommit 1 1 {block}") == :unfounded(precommit(1), block)
}

test "a later vote needs the round before to have prevotes, and precommits that stop at them" {
  last = each("prevote 1 0 3", "precommit 1 0 3", "prevote 1 0 3; precommit 1 0 4")
  expect offense_of("{last}; prevote 2 1 4") == :unfounded(prevote(2), 4)
  expect offense_of("prevote 1 0 3; precommit 1 0 3; prevote 2 1 4") is none
  expect offense_of("prevote 1 0 3; precommit 1 0 3; prevote 3 1 4") == :unfounded(prevote(3), 4)
}

test "a vote can only leave out blocks that are ruled out" {
  expect offense_of("prevote 1 0 4; precommit 1 0 1; prevote 2 1 {each(1, 2, 3, 4)}") is none
  block = each(0, 1, 2)
  expect offense_of("prevote 1 0 4; precommit 1 0 3; prevote 2 1 {block}")
    == :unfounded(prevote(2), block)
}

test "a precommit that the prevotes back still has to build on the round before" {
  expect offense_of("prevote 1 0 3; precommit 1 0 3; prevote 2 0 2; precommit 2 1 2")
    == :unfounded(precommit(2), 2)
}

test "any backed block can found a vote, and not just the deepest" {
  // Voter 0's double prevote backs both branches, and the precommits only rule out the shorter.
  last =
    "prevote 1 0 2; prevote 1 0 4; prevote 1 1 2; prevote 1 2 4; precommit 1 0 4; precommit 1 2 4"
  log = log_of("{each("3,1,1", "9,1,1")}", "{blocks}; {last}; prevote 2 1 2; prevote 2 2 0")
  expect find_offenses(log.view())[1..] == [none, :unfounded(prevote(2), 0)]
}

test "an excused offense doesn't hide a later one" {
  votes = "prevote 1 1 2; prevote 1 1 3; precommit 2 1 2; precommit 3 1 2; precommit 3 1 4;"
    + "prevote 4 1 1; precommit 6 1 3"
  expect offense_of(votes, since: 1) == :double(prevote(1), 2, 3)
  expect offense_of(votes, since: each(2, 3)) == :double(precommit(3), 2, 4)
  expect offense_of(votes, since: 4) == :unfounded(prevote(4), 1)
  expect offense_of(votes, since: each(5, 6)) == :unfounded(precommit(6), 3)
  expect offense_of(votes, since: each(7, Int.max_value())) is none
}

test "votes in excused rounds still found later ones" {
  last = "prevote 1 0 3; precommit 1 0 3"
  expect offense_of("{last}; prevote 2 1 4", since: 2) is none
  expect offense_of("{last}; prevote 2 1 2", since: 2) == :unfounded(prevote(2), 2)

  // A second prevote makes voter 0 count for every block, so #2 is backed too.
  expect offense_of("{last}; prevote 1 0 0; prevote 2 1 2", since: 2) is none
}
