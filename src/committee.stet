// The voters and their weights, and how much weight is enough.

// A voter's position in the committee.
pub type Voter = Size

pub type Weight = Int where it >= 1

pub const max_voter_count = 1000

pub type Committee { pub readonly weights: List<Weight>, pub readonly total: Int }
  claim not @weights.is_empty() and @total == @weights.sum() and @total >= 1

// Returns none if there are no voters, or if their total weight doesn't fit in an Int.
pub fn Committee.of(weights: [Weight]) -> Committee? {
  claim (result is none) == (weights.is_empty() or weights.sum() > Int.max_value())
  claim if result is some(committee) { committee.weights == weights }

  if weights.is_empty() { return none }
  var total = 0
  for weight in weights { total = try total.checked_add(weight) }
  Committee { weights, total }
}

// Each voter has a weight of 1.
pub fn Committee.of_equals(voter_count: Size) -> Committee {
  proved require voter_count >= 1

  Committee { weights: List.filled(voter_count, 1), total: voter_count }
}

pub type WeightsError = malformed | too_many_voters | too_heavy

// Reads a list of weights such as 3,2,2,1, from an option or from a log.
pub fn parse_committee(list: [u8]) -> Committee {
  claim if succeeds { result.voter_count() <= max_voter_count }

  weights = list.split(',').map(word => parse_weight(word) else fail WeightsError.malformed)
  if weights.size > max_voter_count { fail WeightsError.too_many_voters }
  Committee.of(weights) else fail WeightsError.too_heavy
}

fn parse_weight(text: [u8]) -> Weight? { Weight.of(try text.parse_digits(10)) }

pub fn Committee.voter_count(self) -> Size { @weights.size }

// The least weight that's a supermajority.
pub fn Committee.threshold(self) -> Int {
  claim 3 * result > 2 * @total and 3 * (result - 1) <= 2 * @total

  @total - (@total - 1) / 3
}

// The weight of the voters who pass a test, with each of them counted once.
pub spec fn Committee.weight_of(self, passes: fn(Int) -> Bool) -> Int {
  range_list(0, @weights.size).sum(voter => if passes(voter) { Int(@weights[voter]) } else { 0 })
}

pub spec fn Committee.is_supermajority(self, weight: Int) -> Bool { 3 * weight > 2 * @total }

pub fn Committee.weigh(self, passes: fn(Voter) -> Bool) -> Int {
  claim result == @weight_of(voter => passes(voter))
  claim 0 <= result <= @total

  var sum = 0
  for voter, weight in @weights {
    invariant 0 <= sum <= @weights[..voter].sum()

    if passes(voter) { sum += weight }
  }

  sum
}

pub proof fn Committee.more_voters_weigh_more(self, few: fn(Int) -> Bool, many: fn(Int) -> Bool) {
  require every voter in 0..@weights.size {
    if few(voter) { many(voter) }
  }

  claim @weight_of(few) <= @weight_of(many)
}

// Two groups can only outweigh the whole committee by the weight that they have in common.
pub proof fn Committee.overlap_weighs_the_excess(
  self,
  first: fn(Int) -> Bool,
  second: fn(Int) -> Bool,
  common: fn(Int) -> Bool,
) {
  claim if every voter in 0..@weights.size {
    if first(voter) and second(voter) { common(voter) }
  } {
    @weight_of(first) + @weight_of(second) <= @total + @weight_of(common)
  }
}

pub proof fn Committee.one_voter_differs(
  self,
  odd: Voter,
  first: fn(Int) -> Bool,
  second: fn(Int) -> Bool,
) {
  require odd < @weights.size,
    every voter in 0..@weights.size { voter == odd or first(voter) == second(voter) }
  claim @weight_of(first) - @weight_of(second)
    == (if first(odd) { Int(@weights[odd]) } else { 0 })
      - (if second(odd) { Int(@weights[odd]) } else { 0 })
}
