// The blocks and votes that someone has seen, and the support that they add up to.
import ./committee { Committee, Voter }
import ./tree { Block, BlockId, Tree }

pub type Round = Int where it >= 1
pub type Step = prevote | precommit

// One of a round's two votes.
pub data Poll { round: Round, step: Step }

pub spec fn Poll.is_before(self, other: Poll) -> Bool {
  @round < other.round or (@round == other.round and @step is :prevote and other.step is :precommit)
}

pub data Vote { poll: Poll, voter: Voter, block: BlockId }

// What one voter was seen to do in one poll. Two votes prove that it's dishonest, and a third would
// add nothing.
pub type Ballot = absent | single(BlockId) | double(BlockId, BlockId)

// Whether the ballot already tells us all that a vote for this block would.
pub fn Ballot.covers(self, block: BlockId) -> Bool {
  self is :double(_, _) or self == :single(block)
}

pub spec fn Ballot.includes(self, part: Ballot) -> Bool {
  part is :absent or self is :double(_, _) or self == part
}

pub fn Ballot.with_vote(self, block: BlockId) -> Ballot {
  match self {
    :absent => :single(block)
    :single(first) if first != block => :double(first, block)
    :single(_) | :double(_, _) => self
  }
}

// A double voter supports every block, since someone else may have seen it vote for any of them.
pub spec fn Ballot.supports(self, tree: Tree, block: BlockId) -> Bool {
  match self {
    :absent => false
    :single(tip) => tree.descends(tip, block)
    :double(_, _) => true
  }
}

pub type View {
  pub readonly committee: Committee,
  pub readonly tree: Tree,
  polls: Map<Poll, List<Ballot>>,
}
  claim every _, ballots in @polls { ballots.size == @committee.weights.size }

  // No vote is counted until its block's ancestry is known.
  claim every _, ballots in @polls {
    every ballot in ballots { is_sound(ballot, @tree) }
  }

pub spec fn is_sound(ballot: Ballot, tree: Tree) -> Bool {
  match ballot {
    :absent => true
    :single(tip) => tree.has(tip)
    :double(first, second) => first != second and tree.has(first) and tree.has(second)
  }
}

pub fn View.new(take committee: Committee) -> View {
  claim result.committee == old committee
  claim every id: BlockId { result.tree.parent(id) is none }
  claim every poll: Poll, voter: Voter { result.ballot(poll, voter) is :absent }

  View { committee, tree: Tree(), polls: Map() }
}

pub spec fn View.ballot(self, poll: Poll, voter: Int) -> Ballot {
  claim is_sound(result, @tree)

  if @polls.get(poll) is some(ballots) and 0 <= voter < ballots.size {
    ballots[voter]
  } else {
    :absent
  }
}

// Each voter's ballot, in the committee's order.
pub fn View.ballots(self, poll: Poll) -> List<Ballot> {
  claim result.size == @committee.weights.size
  claim every voter, ballot in result { ballot == @ballot(poll, voter) }

  @polls.get(poll) else List.filled(@committee.voter_count(), Ballot.absent)
}

// The vote is its voter's only one in the poll, or else one half of a double vote.
pub spec fn View.has_counted(self, vote: Vote) -> Bool {
  match @ballot(vote.poll, vote.voter) {
    :absent => false
    :single(only) => vote.block == only
    :double(first, second) => vote.block == first or vote.block == second
  }
}

// The rounds that have a counted vote, earliest first.
pub fn View.rounds(self) -> List<Round> {
  claim every at in 0..result.size {
    every later in at + 1..result.size { result[at] < result[later] }
  }

  claim every poll: Poll, voter: Voter { @ballot(poll, voter) is :absent or result.has(poll.round) }

  var rounds = @polls.map((poll, _) => poll.round).sorted()
  rounds.dedup()
  rounds
}

// Both polls of each of those rounds, earliest first.
pub fn View.ordered_polls(self) -> List<Poll> {
  claim every at in 0..result.size {
    every later in at + 1..result.size { result[at].is_before(result[later]) }
  }

  claim every poll: Poll, voter: Voter { @ballot(poll, voter) is :absent or result.has(poll) }

  var polls = List<Poll>()
  rounds = @rounds()
  for done, round in rounds {
    invariant every poll: Poll { polls.has(poll) == rounds[..done].has(poll.round) }

    polls.push(Poll { round, step: :prevote })
    polls.push(Poll { round, step: :precommit })
  }

  polls
}

pub fn View.votes_in(self, round: Round) -> List<Vote> {
  claim every vote: Vote {
    result.has(vote) == (vote.poll.round == round and @has_counted(vote))
  }

  var votes = List<Vote>()
  for step in Step.all {
    poll = Poll { round, step }
    spec earlier = votes
    for voter, ballot in @ballots(poll) {
      invariant every vote: Vote {
        votes.has(vote)
          == (earlier.has(vote)
            or (vote.poll == poll and @has_counted(vote) and vote.voter < voter))
      }

      match ballot {
        :absent => {}
        :single(block) => votes.push(Vote { poll, voter, block })
        :double(first, second) => {
          votes.push(Vote { poll, voter, block: first })
          votes.push(Vote { poll, voter, block: second })
        }
      }
    }
  }

  votes
}

pub fn View.covers(self, vote: Vote) -> Bool {
  claim result == @ballot(vote.poll, vote.voter).covers(vote.block)

  @polls.get(vote.poll) is some(ballots)
    and vote.voter < ballots.size
    and ballots[vote.voter].covers(vote.block)
}

// This view has seen all that `part` has, and perhaps more.
pub spec fn View.includes(self, part: View) -> Bool {
  @committee == part.committee
    and @tree.includes(part.tree)
    and every poll: Poll, voter: Voter { @ballot(poll, voter).includes(part.ballot(poll, voter)) }
}

pub fn View.add_block(edit self, block: Block) {
  claim @committee == old @committee
  claim every poll: Poll, voter: Voter { @ballot(poll, voter) == (old self).ballot(poll, voter) }
  claim every id: BlockId {
    @tree.parent(id)
      == if id == block.id and old @tree.can_add(block) {
        block.parent
      } else {
        old @tree.parent(id)
      }
  }

  @tree.add(block)
}

pub fn View.count(edit self, vote: Vote) {
  require vote.voter < @committee.voter_count(), @tree.has(vote.block)
  claim @committee == old @committee and identical(@tree, old @tree)
  claim every poll: Poll, voter: Voter {
    @ballot(poll, voter)
      == if poll == vote.poll and voter == vote.voter {
        (old self).ballot(poll, voter).with_vote(vote.block)
      } else {
        (old self).ballot(poll, voter)
      }
  }

  // The vote supports its block and every ancestor.
  claim every ancestor: BlockId {
    if @tree.descends(vote.block, ancestor) {
      @ballot(vote.poll, vote.voter).supports(@tree, ancestor)
    }
  }

  // However often a voter votes, its weight is added to a block once, when it first supports it.
  claim every block: BlockId {
    supported = (old self).ballot(vote.poll, vote.voter).supports(@tree, block)
    supports = @ballot(vote.poll, vote.voter).supports(@tree, block)
    gain = @support(vote.poll, block) - old @support(vote.poll, block)
    (supports or not supported)
      and gain == if supports and not supported { Int(@committee.weights[vote.voter]) } else { 0 }
  } by {
    @committee.one_voter_differs(
      vote.voter,
      voter => @ballot(vote.poll, voter).supports(@tree, block),
      voter => (old self).ballot(vote.poll, voter).supports(@tree, block),
    )
  }

  voter_count = @committee.voter_count()
  edit ballots = @polls.get_or_insert_by(vote.poll, () => List.filled(voter_count, Ballot.absent))
  ballots[vote.voter] = ballots[vote.voter].with_vote(vote.block)
}

// The weight that has voted for this block or for any of its descendants.
pub spec fn View.support(self, poll: Poll, block: BlockId) -> Int {
  @committee.weight_of(voter => @ballot(poll, voter).supports(@tree, block))
}

pub spec fn View.backs(self, poll: Poll, block: BlockId) -> Bool {
  @committee.is_supermajority(@support(poll, block))
}

// Whether a supermajority has voted for blocks that pass a test. A double voter always counts.
pub fn View.has_enough(self, poll: Poll, passes: fn(BlockId) -> Bool) -> Bool {
  ballots = @ballots(poll)
  weight = @committee.weigh(voter => match ballots[voter] {
    :absent => false
    :single(tip) => passes(tip)
    :double(_, _) => true
  })

  weight >= @committee.threshold()
}

// A vote for a block also supports all its ancestors.
pub proof fn View.ancestors_have_the_support(self, poll: Poll, block: BlockId, ancestor: BlockId) {
  require @tree.descends(block, ancestor)
  claim @support(poll, ancestor) >= @support(poll, block)

  prove every tip: BlockId {
    if @tree.descends(tip, block) { @tree.descends(tip, ancestor) }
  } by {
    @tree.descent_is_transitive(tip, block, ancestor)
  }
}
