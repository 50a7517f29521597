import ./fixtures { committee_of, parse_log }

test "lines may come in any order and repeat, among comments and blank lines" {
  log = parse_log(concat([
    "# A comment\n\n \t\nweights 3,2\r\nprecommit 2 1 9\n  #block 9 1\n#",
    [0xff],
    "\nblock 9 4\nprevote 2 1 9\n  block\t04  0 \nblock 9 4\nprecommit 2 1 9\n",
  ]))

  expect format_log(log) == "weights 3,2\nblock 4 0\nblock 9 4\nprevote 2 1 9\nprecommit 2 1 9\n"
}

test "numbers may use all 63 bits" {
  most = Int.max_value()
  text = "weights {most}\nblock {most} {most - 1}\nprevote {most} 0 {most}\n"
  expect format_log(parse_log(text)) == text
}

test "a log needs weights, which come first" {
  expect parse_log(each("", "\n", "# weights 1\n")) fails :no_weights
  expect parse_log(
    "\n{each("block 1 0", "prevote 1 0 0", "precommit 1 0 0")}\nweights 1"
  ) fails :bad_line(2, :weights_too_late)
}

test "the weights have the limits of --weights" {
  expect parse_log("weights 1{",1".repeat(999)}\n").committee.voter_count() == 1000
  expect parse_log("weights 1{",1".repeat(1000)}\n") fails :bad_line(1, :too_many_voters)
  expect parse_log("weights 9223372036854775807,1\n") fails :bad_line(1, :too_heavy)
  expect parse_log(
    "weights {each("", "0", "1,", "1,,1", "1, 1", "-1", "9223372036854775808")}\n"
  ) fails :bad_line(1, :bad_weights)
}

test "the first line that breaks a rule is refused, with its number" {
  (line, problem) = each(
    ("vote 1 0 1", Problem.unknown_kind),
    ("Block 3 1", :unknown_kind),
    ("weights 1,1", :second_weights),
    ("block 3", :bad_block),
    ("block 3 2 1", :bad_block),
    ("prevote 1 0", :bad_vote),
    ("precommit 1 0 1 1", :bad_vote),
    ("block 3 1 # why", :bad_number),
    ("block 3 -1", :bad_number),
    ("prevote +1 0 1", :bad_number),
    ("prevote 1 0 9223372036854775808", :bad_number),
    ("block 0 0", :below_parent),
    ("block 3 4", :below_parent),
    ("block 7 0", :second_parent),
    ("prevote 0 0 1", :round_zero),
    ("precommit 1 2 1", :unknown_voter),
    ("prevote 1 9223372036854775807 99", :unknown_voter),
  )

  expect parse_log(
    "# Skipped lines count.\nweights 1,1\n\nblock 7 5\n{line}\nnonsense"
  ) fails :bad_line(5, found) and found == problem
}

test "a last line with no newline is refused for that, whatever else is wrong with it" {
  line = each("block 1 0", "block 1 0 ", "block 1 0\r", "block 0 1", "weights 1", "preco")
  expect parse_log("weights 1\n\n{line}") fails :bad_line(3, :no_newline)
  expect parse_log(line) fails :bad_line(1, :no_newline)
}

test "a blank line or a comment needs no newline" {
  line = each(" \t", "\r", "#", "  # block 1")
  expect format_log(parse_log("weights 1\n{line}")) == "weights 1\n"
  expect parse_log(line) fails :no_weights
}

test "a byte order mark is only skipped at the very start" {
  expect format_log(parse_log("\u{feff}weights 1\n")) == "weights 1\n"
  expect parse_log(each("\u{feff}", "\u{feff}# more to co")) fails :no_weights
  expect parse_log("\n\u{feff}weights 1\n") fails :bad_line(2, :unknown_kind)
}

test "a log may come in pieces of any size" {
  text = "\u{feff}weights 3,2\r\n\n# A comment\nblock 40 0\nprevote 2 1 40\n"
  var parser = LogParser()
  for piece in text.bytes.chunks(each(1..=text.size)) { parser.add(piece) }
  expect parser.line_count == 5
  expect format_log(parser.finish()) == "weights 3,2\nblock 40 0\nprevote 2 1 40\n"
}

test "any bytes are a log or an error" (bytes: List<u8>) {
  start = each("", "weights ", "weights 1\n", "weights 1\nblock ", "weights 1\nprevote 1 ")
  _ = parse_log(concat([start, bytes, each("", "\n")])) catch _ {}
}

test "a log reads back as it was written" (blocks: List<Block>, votes: List<Vote>) {
  log = VoteLog(
    committee_of([3, 1, 2]),
    Map.of(blocks, block => (block.id, block)).values(),
    votes.map(vote => Vote { ..vote, voter: vote.voter % 3 }),
  )

  expect parse_log(format_log(log)) == log
}
