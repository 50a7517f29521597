import random
import ./committee { Weight }
import ./fixtures {
  count_all, forked, parents_from, path_to, plain_support, uneven, view_of, votes_from,
}
import ./view { Vote }

const prevotes = Poll { round: 1, step: :prevote }

fn deepest_of(weights: [Weight], blocks: [BlockId]) -> BlockId? {
  var view = view_of(weights, forked)
  count_all(edit view, prevotes, blocks)
  deepest_backed(view, prevotes)
}

test "votes for competing tips back their deepest common ancestor" {
  expect deepest_of([1, 1, 1, 1], [6, 6, 6, 5]) == 6
  expect deepest_of([1, 1, 1, 1], [6, 3, 2, 5]) == 2
  expect deepest_of([1, 1, 1, 1], [6, 6, 5, 5]) == 1
  expect deepest_of([1, 1, 1, 7], [6, 6, 6, 5]) == 5
}

test "exactly two thirds of the weight backs nothing" {
  expect deepest_of([1, 1, 1], []) is none
  expect deepest_of([1, 1, 1], [6, 6]) is none
  expect deepest_of([1, 1, 1], [6, 6, 0]) == genesis
}

test "a double vote never lowers the deepest backed block" {
  var view = view_of([1, 1, 1, 1], forked)
  count_all(edit view, prevotes, [6, 6, 6])
  view.count(Vote { poll: prevotes, voter: 0, block: 5 })
  expect deepest_backed(view, prevotes) == 6
}

fn with_two_double_voters(votes: [Vote]) -> List<Vote> {
  var kept = List<Vote>()
  for vote in votes {
    if vote.voter < 2 or not kept.any(earlier => earlier.voter == vote.voter) { kept.push(vote) }
  }

  kept
}

fn plain_deepest(parents: [BlockId], votes: [Vote]) -> BlockId? {
  blocks = List.filled_by(parents.size + 1, id => id)
  backed = blocks.filter(id => 3 * plain_support(uneven, parents, votes, id) > 2 * uneven.sum())
  backed.max_by(id => path_to(parents, id).size)
}

test "the deepest backed block matches a search of every block" (
  shape: List<u8>,
  picks: List<(u8, u8)>,
) {
  parents = parents_from(shape)
  votes = with_two_double_voters(votes_from(picks, prevotes, parents))
  var view = view_of(uneven, parents)
  for vote in votes { view.count(vote) }
  expect deepest_backed(view, prevotes) == plain_deepest(parents, votes)
}

test "the deepest backed block matches that search on long branches too" (seed: Int) {
  var rng = random.new(seed)
  branch_count = rng.between(2, 4)
  parents: List<BlockId> = List.filled_by(120, at => {
    if rng.below(40) == 0 { rng.between(0, at) } else { max(at + 1 - branch_count, 0) }
  })

  picks = List.filled_by(10, _ => (u8(rng.below(5)), u8(rng.between(40, 120))))
  votes = with_two_double_voters(votes_from(picks, prevotes, parents))
  var view = view_of(uneven, parents)
  for vote in votes { view.count(vote) }
  expect deepest_backed(view, prevotes) == plain_deepest(parents, votes)
}
