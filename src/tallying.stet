// The support for each block that a report shows.
import ./tree { BlockId, Tree }
import ./view { Ballot, Poll, View, is_sound }

// The support for each of the blocks, which go from oldest to newest.
pub fn tallies(view: View, poll: Poll, blocks: [BlockId]) -> List<Int> {
  require blocks.is_sorted()
  claim result.size == blocks.size
  claim every at, block in blocks {
    result[at] == view.support(poll, block) and result[at] <= view.committee.total
  }

  var weights = List.filled(blocks.size, 0), tips = view.ballots(poll)
  for at, block in reverse blocks {
    invariant are_rewound(
      view,
      poll,
      tips,
      if at < blocks.size { blocks[at] } else { Int.max_value() },
    )

    tips = rewound(view.tree, tips, block)
    weights[at] = support_at(view, proof_only(poll), tips, block)
  }

  weights
}

// The tips are a poll's ballots, each moved back to its first ancestor that's no newer than
// `limit`.
spec fn are_rewound(view: View, poll: Poll, tips: [Ballot], limit: BlockId) -> Bool {
  tips.size == view.committee.weights.size
    and every voter, tip in tips { is_rewound(view.tree, view.ballot(poll, voter), tip, limit) }
}

spec fn is_rewound(tree: Tree, ballot: Ballot, tip: Ballot, limit: BlockId) -> Bool {
  if ballot is :single(from) {
    tip is :single(to)
      and to <= limit
      and tree.has(to)
      and every block in 0..=limit { tree.descends(to, block) == tree.descends(from, block) }
  } else {
    tip == ballot
  }
}

fn rewound(tree: Tree, tips: [Ballot], limit: BlockId) -> List<Ballot> {
  claim result.size == tips.size
  claim every voter, tip in tips {
    if is_sound(tip, tree) { is_rewound(tree, tip, result[voter], limit) }
  }

  tips.map(tip => if tip is :single(block) { :single(tree.rewind(block, limit)) } else { tip })
}

fn support_at(view: View, poll: ProofOnly<Poll>, tips: [Ballot], block: BlockId) -> Int {
  proved require are_rewound(view, poll, tips, block)
  claim result == view.support(poll, block) and result <= view.committee.total

  view.committee.weigh(voter => tips[voter].covers(block))
}
