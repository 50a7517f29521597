import ./committee { Weight }
import ./fixtures { count_all, forked, parents_from, plain_support, tally, view_of, votes_from }
import ./tallying

const poll = Poll { round: 1, step: :prevote }

fn tallies(view: View) -> List<Int> { tallying.tallies(view, poll, [0, 1, 2, 3, 4, 5, 6]) }

test "a vote supports its block and every ancestor" {
  var view = view_of([1, 10, 100], forked)
  count_all(edit view, poll, [6, 2, 5])
  expect tallies(view) == [111, 111, 11, 1, 100, 100, 1]
  expect tally(view, Poll { round: 1, step: :precommit }, 1) == 0
  expect tally(view, Poll { round: 2, step: :prevote }, 1) == 0
}

test "a repeated vote counts once, and isn't a double vote" {
  var view = view_of([7, 1], forked)
  for _ in 0..3 { view.count(Vote { poll, voter: 0, block: 4 }) }
  expect tallies(view) == [7, 7, 0, 0, 7, 0, 0]
}

test "a double voter counts once for each block, however often it votes" {
  var view = view_of([7, 1], forked)
  for block in [6, 5, 3, 6] { view.count(Vote { poll, voter: 0, block }) }
  expect tallies(view) == [7, 7, 7, 7, 7, 7, 7]
  expect view.ballots(poll) == [:double(6, 5), :absent]
}

test "tallies match a plain list of votes" (shape: List<u8>, picks: List<(u8, u8)>) {
  weights: List<Weight> = [1, 2, 4, 8, 16]
  parents = parents_from(shape)
  votes = votes_from(picks, poll, parents)
  var view = view_of(weights, parents)
  for vote in votes { view.count(vote) }
  for block in 0..=parents.size {
    expect tally(view, poll, block) == plain_support(weights, parents, votes, block)
  }
}
