import ./fixtures { committee_of, parse_log }

test "lines may come in any order and repeat, among comments and blank lines" {
  log = parse_log(concat([
    "# A comment\n\n \t\nweights 3,2\r\nprecommit 2 1 9\n  #block 9 1\n#",
    [0xff],
    "\nblock 9 4\nprevote 2 1 9\n  block\t04  0 \nblock 9 4\nprecommit 2 1 9",
  ]))

  expect format_log(log) == "weights 3,2\nblock 4 0\nblock 9 4\nprevote 2 1 9\nprecommit 2 1 9\n"
}

test "numbers may use all 63 bits" {
  most = Int.max_value()
  text = "weights {most}\nblock {most} {most - 1}\nprevote {most} 0 {most}\n"
  expect format_log(parse_log(text)) == text
}

test "a log needs weights, which come first" {
  expect parse_log(each("", "\n", "# weights 1\n")) fails :no_weights
  expect parse_log(
    "\n{each("block 1 0", "prevote 1 0 0", "precommit 1 0 0")}\nweights 1"
  ) fails :bad_line(2, :weights_too_late)
}

test "the weights have the limits of --weights" {
  expect parse_log("weights 1{",1".repeat(999)}").committee.voter_count() == 1000
  expect parse_log("weights 1{",1".repeat(1000)}") fails :bad_line(1, :too_many_voters)
  expect parse_log("weights 9223372036854775807,1") fails :bad_line(1, :too_heavy)
  expect parse_log(
    "weights {each("", "0", "1,", "1,,1", "1, 1", "-1", "9223372036854775808")}"
  ) fails :bad_line(1, :bad_weights)
}

test "the first line that breaks a rule is refused, with its number" {
  (line, problem) = each(
    ("vote 1 0 1", Problem.unknown_kind),
    ("Block 3 1", :unknown_kind),
    ("weights 1,1", :second_weights),
    ("block 3", :bad_block),
    ("block 3 2 1", :bad_block),
    ("prevote 1 0", :bad_vote),
    ("precommit 1 0 1 1", :bad_vote),
    ("block 3 1 # why", :bad_number),
    ("block 3 -1", :bad_number),
    ("prevote +1 0 1", :bad_number),
    ("prevote 1 0 9223372036854775808", :bad_number),
    ("block 0 0", :below_parent),
    ("block 3 4", :below_parent),
    ("block 7 0", :second_parent),
    ("prevote 0 0 1", :round_zero),
    ("precommit 1 2 1", :unknown_voter),
    ("prevote 1 9223372036854775807 99", :unknown_voter),
  )

  expect parse_log(
    "# Skipped lines count.\nweights 1,1\n\nblock 7 5\n{line}\nnonsense"
  ) fails :bad_line(5, found) and found == problem
}

test "any bytes are a log or an error" (bytes: List<u8>) {
  start = each("", "weights ", "weights 1\n", "weights 1\nblock ", "weights 1\nprevote 1 ")
  _ = parse_log(concat([start, bytes])) catch _ {}
}

test "a log reads back as it was written" (blocks: List<Block>, votes: List<Vote>) {
  log = VoteLog(
    committee_of([3, 1, 2]),
    Map.of(blocks, block => (block.id, block)).values(),
    votes.map(vote => Vote { ..vote, voter: vote.voter % 3 }),
  )

  expect parse_log(format_log(log)) == log
}
