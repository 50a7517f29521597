import ./fixtures { committee_of }

test "a count of voters is from 1 to 1000" {
  expect parse_voter_count("1") == 1 and parse_voter_count("1000") == 1000
  expect parse_voter_count(each("+7", "007")) == 7
  expect parse_voter_count(each("", "seven", "1.5", "99999999999999999999x")) fails :bad_count
  expect parse_voter_count(each("0", "-1", "-99999999999999999999")) fails :no_voters
}

test "a list of voters has single voters and ranges" {
  expect parse_voters("0,2,4-6,5", 7) == Set.of([0, 2, 4, 5, 6])
  expect parse_voters(each("", "1,", "-1", "3-2", "1-2-3", "a"), 7) fails :bad_list
  expect parse_voters(each("7", "0-9223372036854775807"), 7) fails :unknown_voter
}

test "a partition has its ticks, and groups that don't overlap" {
  expect parse_partition("20-80:0-1/2/4", 5)
    == Partition { begins: 20, heals: 80, groups: [Set.of([0, 1]), Set.of([2]), Set.of([4])] }
  expect parse_partition(
    each("20-80", "20:0/1", "a-80:0/1", "20-:0/1", "20-80:0,1"),
    5,
  ) fails :bad_partition
  expect parse_partition("20-20:0/1", 5) fails :backward_ticks
  expect parse_partition("20-80:0-2/2-4", 5) fails :in_two_groups
}

test "any text is a partition or a mistake" (text: Text) {
  _ = parse_partition(text, 5) catch _ {}
}

test "each option goes to its own part of the scenario" {
  options = Options {
    voters: none,
    weights: "3,2,1",
    ticks: 11,
    seed: 12,
    delay: 13,
    loss: 14,
    block_interval: 15,
    forks: 16,
    partitions: ["1-2:0/1", "3-4:1/2"],
    double_voters: "2,0",
    tactic: :scatter,
    round: none,
    record: none,
    audit: none,
    since: none,
  }

  partitions: List<Partition> = [
    Partition { begins: 1, heals: 2, groups: [Set.of([0]), Set.of([1])] },
    Partition { begins: 3, heals: 4, groups: [Set.of([1]), Set.of([2])] },
  ]

  expect options.scenario() == Scenario {
    committee: committee_of([3, 2, 1]),
    conditions: Conditions { max_delay: 13, loss: 14, partitions },
    ticks: 11,
    block_interval: 15,
    forks: 16,
    seed: 12,
    double_voters: [0, 2],
    tactic: :scatter,
  }
}
