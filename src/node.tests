import ./fixtures { blocks_of, committee_of, forked, inventory_of, tally, waiting_of }
import ./view { Step }

// Voter 0 of four equal voters, who expects a message to take at most 10 ticks.
fn node_knowing(parents: [BlockId], me: Voter = 0) -> Node {
  var node = Node(committee_of([1, 1, 1, 1]), me, 10)
  node.receive(1, :blocks(blocks_of(parents)))
  node
}

fn vote_of(voter: Voter, round: Round, step: Step, block: BlockId) -> Vote {
  Vote { poll: Poll { round, step }, voter, block }
}

// The other voters, in order, vote for these blocks.
fn Node.hear(edit self, round: Round, step: Step, blocks: [BlockId]) {
  for at, block in blocks {
    voter = if at < @me { at } else { at + 1 }
    @receive(voter, :votes([vote_of(voter, round, step, block)]))
  }
}

fn Node.actions_at(edit self, now: Tick) -> List<Action> {
  var actions = List<Action>()
  while @act(now) is some(action) { actions.push(action) }
  actions
}

test "one round finalizes a whole branch" {
  var node = node_knowing(forked)
  expect node.actions_at(19) == []
  expect node.actions_at(20) == [:vote(vote_of(0, 1, :prevote, 6))]

  node.hear(1, :prevote, [6, 6])
  expect node.actions_at(25) == [:vote(vote_of(0, 1, :precommit, 6))]

  node.hear(1, :precommit, [6])
  expect node.actions_at(28) == []

  node.hear(1, :precommit, [6, 6])
  expect node.actions_at(30) == [:finalize(Finality { block: 6, round: 1 }), :begin_round(2, none)]
  expect node.actions_at(49) == []
  expect node.actions_at(50) == [:vote(vote_of(0, 2, :prevote, 6))]
}

test "a precommit waits while the prevotes could still go deeper" {
  var node = node_knowing(forked)
  _ = node.actions_at(20)
  node.hear(1, :prevote, [6, 2])
  expect node.actions_at(39) == []
  expect node.actions_at(40) == [:vote(vote_of(0, 1, :precommit, 2))]
}

test "a node that's behind doesn't wait in a round that's complete" {
  var node = node_knowing(forked)
  node.hear(1, :prevote, [5, 5, 5])
  node.hear(1, :precommit, [5, 5, 5])
  expect node.actions_at(0) == [
    :finalize(Finality { block: 5, round: 1 }),
    :vote(vote_of(0, 1, :prevote, 6)),
    :vote(vote_of(0, 1, :precommit, 5)),
    :begin_round(2, none),
  ]
}

// Round 1 prevotes block 5, on the shorter branch. The node precommits it, and two others only
// precommit block 1, so it has begun round 2 with the estimate 5.
fn node_in_round_two(me: Voter = 0) -> Node {
  var node = node_knowing(forked, me)
  node.hear(1, :prevote, [5, 5, 5])
  _ = node.actions_at(20)
  node.hear(1, :precommit, [1, 1])
  expect node.actions_at(30).last() == :begin_round(2, if me == 1 { 5 } else { none })
  expect node.finalized() == 1
  node
}

test "the next prevote stays on a branch that might have been finalized" {
  var node = node_in_round_two(each(0, 1))
  expect node.actions_at(50) == [:vote(vote_of(node.me, 2, :prevote, 5))]
}

test "in every round, the prevote is for the tip of the longest branch" {
  var node = node_knowing([]), tip = genesis
  for round in 1..=500 {
    // The last round's block gains a short branch, and then a longer one.
    id = 3 * round
    node.receive(1, :blocks([
      Block { id: id - 2, parent: tip },
      Block { id: id - 1, parent: tip },
      Block { id, parent: id - 1 },
    ]))
    tip = id
    expect node.actions_at(20 * round) == [:vote(vote_of(0, round, :prevote, tip))]

    for step in Step.all { node.hear(round, step, [tip; 3]) }
    _ = node.actions_at(20 * round)
  }
}

test "a late precommit that rules a branch out frees the next prevote" {
  var node = node_in_round_two()
  node.hear(1, :precommit, [1, 1, 1])
  expect node.actions_at(50) == [:vote(vote_of(0, 2, :prevote, 6))]
}

test "a primary follows its own proposal, even after a late precommit rules the branch out" {
  var primary = node_in_round_two(1)
  primary.hear(1, :precommit, [1, 1, 1])
  expect primary.actions_at(50) == [:vote(vote_of(1, 2, :prevote, 5))]
}

test "the voters take turns to propose an estimate that they haven't finalized" {
  is_finalized = each(false, true)
  var node = node_knowing(forked, each(0..4)), proposed_in = List<Round>()
  for round in 1..=8 {
    node.hear(round, :prevote, [5, 5, 5])
    node.hear(round, :precommit, if is_finalized { [5, 5] } else { [1, 1] })
    for action in node.actions_at(100 * round) {
      if action is :begin_round(next, some(5)) { proposed_in.push(next) }
    }
  }

  turns: List<List<Round>> = [[5, 9], [2, 6], [3, 7], [4, 8]]
  expect node.round == 9 and proposed_in == if is_finalized { [] } else { turns[node.me] }
}

test "late precommits for the round before still finalize its block" {
  var node = node_knowing(forked)
  node.hear(1, :prevote, [5, 5, 5])
  _ = node.actions_at(20)
  node.hear(1, :precommit, [5, 1])
  expect node.actions_at(30) == [:finalize(Finality { block: 1, round: 1 }), :begin_round(2, none)]

  node.hear(1, :precommit, [5, 1, 5])
  expect node.actions_at(31) == [:finalize(Finality { block: 5, round: 1 })]
}

test "a late precommit finalizes its block, though a later round has finalized less" {
  var node = node_knowing(forked)
  for (round, lie) in [(1, 1), (2, 4)] {
    node.hear(round, :prevote, [5, 5, 5])
    node.hear(round, :precommit, [5, lie])
    _ = node.actions_at(20 * round)
  }

  expect node.round == 3 and node.finality == Finality { block: 4, round: 2 }

  node.receive(3, :votes([vote_of(3, 1, :precommit, 5)]))
  expect node.actions_at(41) == [:finalize(Finality { block: 5, round: 1 })]
}

test "enough precommits finalize a block, even in a round that the node hasn't reached" {
  var node = node_knowing([0])
  node.hear(3, :precommit, [2, 2, 2])
  expect node.actions_at(0) == []

  node.receive(1, :blocks([Block { id: 2, parent: 1 }]))
  expect node.actions_at(0) == [:finalize(Finality { block: 2, round: 3 })]
}

test "a precommit waits for prevotes that include the estimate" {
  var node = node_in_round_two()
  _ = node.actions_at(50)
  node.hear(2, :prevote, [6, 6, 6])
  expect node.actions_at(999) == []

  node.hear(1, :precommit, [1, 1, 1])
  expect node.actions_at(999) == [:vote(vote_of(0, 2, :precommit, 6))]
}

fn prevote_after_proposal(sender: Voter, proposal: BlockId) -> BlockId? {
  var node = node_knowing(forked + [1])
  node.hear(1, :prevote, [4, 4, 4])
  node.hear(1, :precommit, [1, 1, 1])
  _ = node.actions_at(0)
  node.receive(sender, :proposal(2, proposal))
  if node.act(20) is some(:vote(vote)) { vote.block } else { none }
}

test "only the primary's proposal is followed, and only up to the last prevoted block" {
  expect prevote_after_proposal(1, 4) == 5
  expect prevote_after_proposal(2, 4) == 6
  expect prevote_after_proposal(1, each(0, 5, 7, 99)) == 6
}

test "a proposal is kept for its own round, and has no say in any other" {
  (round, prevote) = each((2, 5), (6, 6))  // Voter 1 is the primary of both.
  var node = node_knowing(forked)
  node.receive(1, :proposal(round, 4))
  node.hear(1, :prevote, [4, 4, 4])
  node.hear(1, :precommit, [1, 1, 1])
  _ = node.actions_at(0)
  expect node.actions_at(20) == [:vote(vote_of(0, 2, :prevote, prevote))]
}

test "a proposal can't lead a node away from its estimate" {
  var node = node_in_round_two()
  node.receive(1, :proposal(2, each(0..=7)))
  expect node.actions_at(50) == [:vote(vote_of(0, 2, :prevote, 5))]
}

test "a finalized block is kept, even if everyone else turns to another branch" {
  var node = node_knowing(forked)
  for (round, block) in [(1, 5), (2, 6)] {
    node.hear(round, :prevote, [block; 3])
    node.hear(round, :precommit, [block; 3])
  }

  _ = node.actions_at(999)
  expect node.finalized() == 5
}

test "a vote from outside the committee is ignored" {
  var node = node_knowing(forked)
  node.receive(1, :votes([vote_of(4, 1, :prevote, 6)]))
  expect tally(node.view, Poll { round: 1, step: :prevote }, genesis) == 0
}

test "votes for an unknown block wait until its whole ancestry has been fetched" {
  precommits = Poll { round: 1, step: :precommit }
  var node = node_knowing([0])
  node.hear(1, :precommit, [6, 6])
  request = node.receive(3, :votes([vote_of(3, 1, :precommit, 6)])) else panic("it should fetch")
  expect request == :fetch([6], inventory_of([1]))

  // The block alone isn't enough, and nor is the block with a part of its ancestry.
  expect node.receive(3, :blocks([Block { id: 6, parent: 3 }])) == :fetch([6], inventory_of([1]))
  node.receive(3, :blocks([Block { id: 3, parent: 2 }, Block { id: 6, parent: 3 }]))
  expect tally(node.view, precommits, genesis) == 0 and node.actions_at(0) == []

  var peer = node_knowing(forked, 3)
  reply = peer.receive(0, request) else panic("the peer has the block")
  expect node.receive(3, reply) is none
  expect node.waiting == Waiting() and tally(node.view, precommits, 6) == 3
  expect node.actions_at(0) == [:finalize(Finality { block: 6, round: 1 })]
}

test "a vote goes on waiting while rounds pass, and is counted in its own round" {
  early = vote_of(3, each(1, 2, 9), each(Step.all), 7)
  var node = node_knowing(forked)
  node.receive(3, :votes([early]))
  for round in 1..=3 {
    node.hear(round, :prevote, [6, 6])
    node.hear(round, :precommit, [6, 6])
    _ = node.actions_at(20 * round)
    expect node.round == round + 1 and node.waiting == waiting_of([early])
  }

  expect node.requests() == [:catch_up(4), :fetch([7], inventory_of([1, 2, 3, 4, 5, 6]))]
  node.receive(3, :blocks([Block { id: 7, parent: 6 }]))
  expect node.waiting == Waiting() and node.view.ballots(early.poll)[3] == :single(7)
}

test "a waiting vote doesn't make its voter a double voter until its block arrives" {
  prevotes = Poll { round: 1, step: :prevote }
  var node = node_knowing([0])
  node.hear(1, :prevote, [1])
  node.hear(1, :prevote, [2])
  expect node.view.ballots(prevotes)[1] == :single(1)

  node.receive(1, :blocks([Block { id: 2, parent: genesis }]))
  expect node.view.ballots(prevotes)[1] == :double(1, 2)
}

test "a node doesn't answer a fetch for blocks that it lacks" {
  var node = node_knowing([0])
  expect node.receive(1, :fetch([2], Inventory())) is none
}

test "a reply has just the missing blocks, wherever the asker's finalized block is" {
  // The peer is on another branch, and lacks block 5.
  var node = node_knowing(forked[..5]), peer = node_knowing(forked[..4], 3)
  peer.receive(1, :blocks([Block { id: 6, parent: 3 }]))
  node.hear(1, :precommit, [each(1, 4, 5); 3])
  _ = node.actions_at(0)
  request = node.receive(3, :votes([vote_of(3, 2, :prevote, 6)])) else panic("it should fetch")
  expect peer.receive(0, request) == :blocks([Block { id: 6, parent: 3 }])
}

// Sends the node's requests to a peer, and passes replies back and forth until they stop.
fn Node.ask(edit self, edit peer: Node) {
  for request in @requests() {
    var next: Message? = request
    while next is some(question) and peer.receive(@me, question) is some(answer) {
      next = @receive(peer.me, answer)
    }
  }
}

test "a node that missed everything catches up from one peer" {
  var peer = node_knowing(forked, 3), node = node_knowing([])
  for (round, block) in [(1, 1), (2, 2), (3, 6)] {
    for voter in [1, 2, 3] {
      peer.receive(voter, :votes(Step.all.map(step => vote_of(voter, round, step, block))))
    }
  }

  _ = peer.actions_at(0)
  node.ask(edit peer)
  _ = node.actions_at(0)
  expect node.round == 4 and node.finalized() == 6
}

test "a node votes in every round that it missed, without waiting, however many there were" {
  missed = each(1, 51, 2000)
  var peer = node_knowing(forked, 3), node = node_knowing([])
  for round in 1..=missed {
    for voter in [1, 2, 3] {
      peer.receive(voter, :votes(Step.all.map(step => vote_of(voter, round, step, 6))))
    }
  }

  _ = peer.actions_at(0)
  node.ask(edit peer)
  expect node.actions_at(0).count(action => action is :vote(_)) == 2 * missed
  expect node.actions_at(20) == [:vote(vote_of(0, missed + 1, :prevote, 6))]
}

test "asking a peer uncovers a double vote" {
  var peer = node_knowing(forked, 3), node = node_knowing(forked)
  peer.receive(1, :votes([vote_of(1, 1, :prevote, 5)]))
  node.receive(1, :votes([vote_of(1, 1, :prevote, 6)]))
  node.ask(edit peer)
  expect node.view.ballots(Poll { round: 1, step: :prevote })[1] == :double(6, 5)
}

test "a peer passes on both halves of a double vote" {
  lies = [vote_of(1, 1, :prevote, 5), vote_of(1, 1, :prevote, 6)]
  var peer = node_knowing(forked, 3)
  peer.receive(1, :votes(lies))
  expect peer.receive(0, :catch_up(1)) == :votes(lies)
}

test "a peer sends the votes from the round before the asker's, up to its own round" {
  var peer = node_knowing(forked, 3)
  for round in 1..=3 {
    for step in Step.all { peer.hear(round, step, [6, 6, 6]) }
  }

  _ = peer.actions_at(99)
  peer.hear(4, :prevote, [6])
  some(:votes(votes)) = peer.receive(0, :catch_up(3)) else panic("the peer has votes to send")
  expect Set.of(votes.map(vote => vote.poll.round)) == Set.of([2, 3, 4])
  expect peer.receive(0, :catch_up(each(6, Int.max_value()))) is none
}

test "a fetch that went unanswered is tried again" {
  var peer = node_knowing(forked, 3), node = node_knowing([])
  node.hear(1, :prevote, [5])
  node.ask(edit peer)
  expect tally(node.view, Poll { round: 1, step: :prevote }, 4) == 1
  expect node.requests() == [:catch_up(1)]
}

// A test is stopped after a fixed number of steps, so this one fails if the work is squared.
test "votes that are waiting for other blocks don't slow a new block down" {
  var node = node_knowing([])
  for round in 1..=30_000 {
    node.receive(3, :votes([vote_of(3, round, :prevote, 1_000_000 + round)]))
  }

  for id in 1..=30_000 { node.receive(1, :blocks([Block { id, parent: id - 1 }])) }
  expect node.best_tip() == 30_000
}

// Blocks 1 and 2 are children of genesis. After them, the blocks take turns to lengthen `count`
// branches from block 1, and one from block 2, which ends up the longest.
fn long_branches(count: Size, length: Size) -> List<BlockId> {
  width = count + 1
  var parents: List<BlockId> = [genesis, genesis] + List.filled(count, 1) + [2]
  while parents.size < 2 + width * length { parents.push(parents.size + 1 - width) }
  parents + [parents.size]
}

// This one runs out of time if a node walks the branches in every round.
test "a round takes no longer for the length of the branches that its votes are split between" {
  count = each(2, 3)
  parents = long_branches(count, 10_000)
  longest: BlockId = parents.size
  tips: List<BlockId> = List.filled_by(count, at => longest - 1 - count + at)

  // With a vote for the longest branch, the others only meet it at genesis.
  (prevotes, meeting, next_prevote) = each(
    ([tips[0], tips[1], tips[count - 1]], 1, tips[0]),
    ([tips[1], longest, tips[count - 1]], genesis, longest),
  )

  var node = node_knowing(parents)
  for round in 1..=2000 {
    node.hear(round, :prevote, prevotes)
    node.hear(round, :precommit, [meeting; 3])
    votes = node.actions_at(0).filter(action => action is :vote(_))
    expect votes == [
      :vote(vote_of(0, round, :prevote, if round == 1 { longest } else { next_prevote })),
      :vote(vote_of(0, round, :precommit, meeting)),
    ]
  }
}

// What a liar can make a node keep.
type Hoard = many_unknown_blocks | one_unknown_block | later_rounds | proposals

test "no hoard of lies slows down the messages that have nothing to do with it" {
  hoard = each(Hoard.all)
  unknown = 1_000_000
  var node = node_knowing([])
  for round in 2..30_000 {
    node.receive(3, match hoard {
      :many_unknown_blocks => :votes([vote_of(3, round, :precommit, unknown + round)])
      :one_unknown_block => :votes([vote_of(3, round, :precommit, unknown)])
      :later_rounds => :votes([vote_of(3, round, :precommit, genesis)])
      :proposals => :proposal(4 * round, unknown)
    })
  }

  for id in 1..=30_000 {
    node.receive(1, :blocks([Block { id, parent: id - 1 }]))
    node.receive(3, :blocks([Block { id: unknown, parent: unknown - 1 }]))
    node.receive(1, :votes([vote_of(1, 1, :precommit, genesis)]))
    expect node.receive(1, :catch_up(1)) is some(:votes(_)) and node.act(0) is none

    // A request has to name each missing block, but it needn't look at each vote.
    if hoard != :many_unknown_blocks { expect node.requests().first() == :catch_up(1) }
  }

  expect node.best_tip() == 30_000
}
