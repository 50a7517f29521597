// The support for each block that a report shows.
//
// It rewinds every ballot to each of the blocks in turn, since it needs the exact support even of a
// block that isn't backed. deepest.stet's sliding skips such blocks, but it can find one that it
// wasn't given, without visiting all the blocks on the way.
import ./tree { BlockId, Tree }
import ./view { Ballot, Poll, View, is_sound }

// The support for each of the blocks, which go from oldest to newest.
pub fn tallies(view: View, poll: Poll, blocks: [BlockId]) -> List<Int> {
  require blocks.is_sorted()
  claim result.size == blocks.size
  claim every at, block in blocks {
    result[at] == view.support(poll, block) and result[at] <= view.committee.total
  }

  var weights = List.filled(blocks.size, 0), rewound = view.ballots(poll)
  for at, block in reverse blocks {
    invariant are_rewound(
      view,
      poll,
      rewound,
      if at < blocks.size { blocks[at] } else { Int.max_value() },
    )

    rewound = rewind_all(view.tree, rewound, block)
    weights[at] = support_at(view, proof_only(poll), rewound, block)
  }

  weights
}

// These are a poll's ballots, each moved back to its first ancestor that's no newer than `limit`.
spec fn are_rewound(view: View, poll: Poll, rewound: [Ballot], limit: BlockId) -> Bool {
  rewound.size == view.committee.weights.size and every voter, moved in rewound {
    is_rewound(view.tree, view.ballot(poll, voter), moved, limit)
  }
}

spec fn is_rewound(tree: Tree, ballot: Ballot, moved: Ballot, limit: BlockId) -> Bool {
  if ballot is :single(from) {
    moved is :single(to)
      and to <= limit
      and tree.has(to)
      and every block in 0..=limit { tree.descends(to, block) == tree.descends(from, block) }
  } else {
    moved == ballot
  }
}

fn rewind_all(tree: Tree, ballots: [Ballot], limit: BlockId) -> List<Ballot> {
  claim result.size == ballots.size
  claim every voter, ballot in ballots {
    if is_sound(ballot, tree) { is_rewound(tree, ballot, result[voter], limit) }
  }

  ballots.map(ballot => if ballot is :single(block) {
    :single(tree.rewind(block, limit))
  } else {
    ballot
  })
}

fn support_at(view: View, poll: ProofOnly<Poll>, rewound: [Ballot], block: BlockId) -> Int {
  proved require are_rewound(view, poll, rewound, block)
  claim result == view.support(poll, block) and result <= view.committee.total

  view.committee.weigh(voter => rewound[voter].covers(block))
}
