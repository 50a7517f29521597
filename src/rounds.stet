// What the votes in a view say about a round.
import ./tree { BlockId, Tree, genesis }
import ./view { Ballot, Poll, View, is_sound }

pub spec fn double_weight(view: View, poll: Poll) -> Int {
  view.committee.weight_of(voter => view.ballot(poll, voter) is :double(_, _))
}

// The deepest block that a supermajority supports, which GRANDPA calls the GHOST.
pub fn deepest_backed(view: View, poll: Poll) -> BlockId? {
  claim (result is none) == not view.backs(poll, genesis)
  claim if result is some(block) { view.tree.has(block) and view.backs(poll, block) }

  // No newer block has enough support, unless double voters alone are enough for any block at all.
  claim if result is some(block)
      and not view.committee.is_supermajority(double_weight(view, poll)) {
    every newer: BlockId {
      if newer > block { not view.backs(poll, newer) }
    }
  }

  threshold = view.committee.threshold()
  var tips = view.ballots(poll)
  proof everyone_supports_genesis(view, poll)
  turnout = view.committee.weigh(voter => tips[voter] is not :absent)
  prove turnout == view.support(poll, genesis)
  if turnout < threshold { return none }

  // The votes slide toward genesis, newest first, until enough of them meet.
  spec var limit: BlockId = Int.max_value()
  loop {
    invariant are_rewound(view, poll, tips, limit)
    invariant if not view.committee.is_supermajority(double_weight(view, poll)) {
      every newer: BlockId {
        if newer > limit { not view.backs(poll, newer) }
      }
    }

    top = newest_tip(tips)
    prove every newer: BlockId {
      if top < newer <= limit { view.support(poll, newer) <= double_weight(view, poll) }
    } by {
      view.committee.more_voters_weigh_more(
        voter => view.ballot(poll, voter).supports(view.tree, newer),
        voter => view.ballot(poll, voter) is :double(_, _),
      )
    }

    if support_at(view, proof_only(poll), tips, top) >= threshold { return top }
    spec limit = top - 1
    tips = rewound(view.tree, tips, top - 1)
  }
}

// The tips are a poll's ballots, each moved back to its first ancestor that's no newer than
// `limit`.
spec fn are_rewound(view: View, poll: Poll, tips: [Ballot], limit: BlockId) -> Bool {
  tips.size == view.committee.weights.size
    and every voter, tip in tips { is_rewound(view.tree, view.ballot(poll, voter), tip, limit) }
}

spec fn is_rewound(tree: Tree, ballot: Ballot, tip: Ballot, limit: BlockId) -> Bool {
  if ballot is :single(from) {
    tip is :single(to)
      and to <= limit
      and tree.has(to)
      and every block in 0..=limit { tree.descends(to, block) == tree.descends(from, block) }
  } else {
    tip == ballot
  }
}

fn rewound(tree: Tree, tips: [Ballot], limit: BlockId) -> List<Ballot> {
  claim result.size == tips.size
  claim every voter, tip in tips {
    if is_sound(tip, tree) { is_rewound(tree, tip, result[voter], limit) }
  }

  tips.map(tip => if tip is :single(block) { :single(tree.rewind(block, limit)) } else { tip })
}

fn newest_tip(tips: [Ballot]) -> BlockId {
  claim every tip in tips {
    if tip is :single(block) { block <= result }
  }

  claim result == genesis or tips.has(:single(result))

  var newest = genesis
  for tip in tips {
    if tip is :single(block) { newest = max(newest, block) }
  }

  newest
}

fn support_at(view: View, poll: ProofOnly<Poll>, tips: [Ballot], block: BlockId) -> Int {
  proved require are_rewound(view, poll, tips, block)
  claim result == view.support(poll, block)

  view.committee.weigh(voter => tips[voter] is :double(_, _) or tips[voter] == :single(block))
}

proof fn everyone_supports_genesis(view: View, poll: Poll) {
  claim view.support(poll, genesis)
    == view.committee.weight_of(voter => view.ballot(poll, voter) is not :absent)

  prove every id: BlockId {
    if view.tree.has(id) { view.tree.descends(id, genesis) }
  } by {
    view.tree.is_rooted(id)
  }
}
