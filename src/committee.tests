fn threshold_of(weights: [Weight]) -> Int? { (try Committee.of(weights)).threshold() }

test "a supermajority is more than two thirds of the weight" {
  expect threshold_of([1]) == 1
  expect threshold_of([1, 1, 1]) == 3
  expect threshold_of([1, 1, 1, 1]) == 3
  expect threshold_of([50, 30, 19]) == 67
  expect threshold_of([Int.max_value()]) == 6_148_914_691_236_517_205
}

test "a committee needs a voter, and a total that fits" {
  expect Committee.of([]) is none
  expect Committee.of([Int.max_value(), 1]) is none
}

test "a list of weights is refused for a bad one first, then for its length, then for its total" {
  most = Int.max_value()
  expect parse_committee("3,2,01") == Committee.of([3, 2, 1])
  expect parse_committee("{most}{",1".repeat(1000)},0") fails :malformed
  expect parse_committee("{most}{",1".repeat(1000)}") fails :too_many_voters
  expect parse_committee("{most}{",1".repeat(999)}") fails :too_heavy
}
