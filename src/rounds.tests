import ./fixtures { count_all, forked, parents_from, path_to, uneven, view_of }
import ./view { Vote }

const prevotes = Poll { round: 1, step: :prevote }
const precommits = Poll { round: 1, step: :precommit }

fn outcome_after(prevoted: [BlockId], precommitted: [BlockId]) -> Outcome? {
  var view = view_of([1, 1, 1, 1], forked)
  count_all(edit view, prevotes, prevoted)
  count_all(edit view, precommits, precommitted)
  outcome_of(view, 1)
}

test "a round isn't complete without enough votes in both steps" {
  expect outcome_after([6, 6], [6, 6, 6]) is none
  expect outcome_after([6, 6, 6], [6, 6]) is none
}

test "a round isn't complete while its precommits could pass the prevoted block" {
  expect outcome_after([2, 2, 2], [3, 2, 2]) is none
  expect outcome_after([2, 2, 2], [3, 2, 2, 5]) == Outcome { prevoted: 2, estimate: 2 }
}

test "the estimate is the deepest block that could still be finalized" {
  expect outcome_after([6, 6, 6], [6, 6, 6]) == Outcome { prevoted: 6, estimate: 6 }

  // The missing voter and one double vote could still make three for block 6.
  expect outcome_after([6, 6, 6], [6, 2, 2]) == Outcome { prevoted: 6, estimate: 6 }
  expect outcome_after([6, 6, 6], [3, 2, 2]) == Outcome { prevoted: 6, estimate: 3 }
  expect outcome_after([6, 6, 6], [6, 5, 5, 1]) == Outcome { prevoted: 6, estimate: 1 }
}

test "a block stays in the estimate until over two thirds oppose it, though it can't be finalized" {
  var view = view_of([1, 1, 1], forked)
  count_all(edit view, prevotes, [6, 6, 6])
  count_all(edit view, precommits, [6, 2, 2])
  expect outcome_of(view, 1) == Outcome { prevoted: 6, estimate: 6 }
}

test "whatever part of a round is seen, its estimate includes what the whole round finalizes" (
  shape: List<u8>,
  picks: [(u8, Bool); 5],
  lies: List<(Bool, u8)>,
) {
  parents = parents_from(shape)
  var whole = view_of(uneven, parents), part = view_of(uneven, parents)
  tip = whole.tree.best_tip(genesis)
  path = path_to(parents, tip)

  // Everyone prevotes the tip. Honest voters precommit a block that's backed, so one on its path.
  count_all(edit part, prevotes, [tip; 5])
  for voter, (precommit, is_seen) in picks {
    vote = Vote { poll: precommits, voter, block: path[Int(precommit) % path.size] }
    whole.count(vote)
    if voter >= 2 or is_seen { part.count(vote) }
  }

  for (is_first, pick) in lies {
    part.count(Vote {
      poll: precommits,
      voter: Int(is_first),
      block: Int(pick) % (parents.size + 1),
    })
  }

  finalized = deepest_backed(whole, precommits) else panic("everyone has precommitted")
  outcome = outcome_of(part, 1) else panic("all of the honest votes were seen")
  expect path_to(parents, outcome.estimate).has(finalized)
}
