import ./committee { Weight }
import ./fixtures { committee_of, forked, inventory_of, waiting_of }
import ./view { Poll, Step }

// Voters 0 and 1 never hear each other, and each knows a different child of genesis. Voter 2 is
// dishonest, and backs each one's block.
fn split_by_a_double_voter(weights: [Weight]) -> Cluster {
  var cluster = Cluster(committee_of(weights), [2], 1)
  for voter in [0, 1] {
    block = cluster.write_block(genesis)
    cluster.deliver(2, voter, :blocks([block]))
    for step in Step.all {
      vote = Vote { poll: Poll { round: 1, step }, voter: 2, block: block.id }
      cluster.sign(vote)
      cluster.deliver(2, voter, :votes([vote]))
    }

    while cluster.act(voter, 100) is not none {}
  }

  cluster
}

fn finalized_blocks(cluster: Cluster) -> List<BlockId> {
  cluster.nodes.map((_, node) => node.finalized())
}

test "a double voter with under a third of the weight can only finalize one side" {
  cluster = split_by_a_double_voter([34, 33, 33])
  expect cluster.dishonest_weight() == 33
  expect finalized_blocks(cluster) == [1, genesis] and cluster.conflict() is none
}

test "a double voter with over a third of the weight can finalize both" {
  cluster = split_by_a_double_voter([33, 33, 34])
  expect finalized_blocks(cluster) == [1, 2] and cluster.conflict() == (0, 1)
}

test "a forged vote or parent isn't genuine" {
  cluster = split_by_a_double_voter([34, 33, 33])
  poll = Poll { round: 1, step: :prevote }
  expect cluster.is_genuine(:blocks([Block { id: 2, parent: genesis }]))
  expect not cluster.is_genuine(:blocks([Block { id: each(2, 3), parent: 1 }]))
  expect cluster.is_genuine(:votes([Vote { poll, voter: 0, block: 1 }]))
  expect not cluster.is_genuine(:votes([Vote { poll, voter: 0, block: 2 }]))
}

test "outsiders' votes, and blocks that lead back to nothing, are delivered and ignored" {
  var cluster = Cluster(committee_of([1, 1]), [], 1)
  cluster.deliver(1, 0, :blocks([cluster.write_block(genesis)]))
  before = cluster.nodes[0]

  poll = Poll { round: 1, step: :precommit }
  cluster.deliver(2, 0, :votes([Vote { poll, voter: 2, block: each(1, 9) }]))
  cluster.deliver(2, 0, :blocks([Block { id: 8, parent: 7 }, Block { id: 9, parent: 8 }]))
  expect cluster.nodes[0] == before
}

test "a vote for a block that was never written is delivered, and counts for nothing" {
  var cluster = Cluster(committee_of([1, 9]), [1], 1)
  lies = Step.all.map(step => Vote { poll: Poll { round: 1, step }, voter: 1, block: 2 })
  expect not cluster.is_genuine(:votes(lies))
  for lie in lies { cluster.sign(lie) }
  expect cluster.deliver(1, 0, :votes(lies)) == :fetch([2], inventory_of([]))

  // Nobody can sign it in an honest voter's name.
  expect not cluster.is_genuine(:votes([Vote { ..lies[0], voter: 0 }]))

  cluster.deliver(1, 0, :blocks([cluster.write_block(genesis)]))
  while cluster.act(0, 100) is not none {}
  expect cluster.nodes[0].waiting == waiting_of(lies) and finalized_blocks(cluster) == [genesis]
  expect lies.all(lie => cluster.world.ballots(lie.poll)[1] is :absent)
}

test "a vote that's signed before its block is written counts once the block arrives" {
  var cluster = Cluster(committee_of([1, 9]), [1], 1)
  early = Vote { poll: Poll { round: 1, step: :precommit }, voter: 1, block: 1 }
  cluster.sign(early)
  cluster.deliver(1, 0, :votes([early]))

  block = cluster.write_block(genesis)
  expect cluster.world.ballots(early.poll)[1] == :single(1) and cluster.is_genuine(:votes([early]))
  expect cluster.act(0, 0) is none

  cluster.deliver(1, 0, :blocks([block]))
  expect cluster.act(0, 0) == :finalize(Finality { block: 1, round: 1 })
}

fn Cluster.tell_everyone(edit self, sender: Voter, message: Message) {
  for receiver in @nodes.keys() { @deliver(sender, receiver, message) }
}

// Lets the nodes act, and hear each other's votes, until none has more to do. Returns the prevotes.
fn Cluster.settle(edit self, now: Tick) -> List<BlockId> {
  var prevoted = List<BlockId>(), is_busy = true
  while is_busy {
    is_busy = false
    for voter in @nodes.keys() {
      action = @act(voter, now) else continue
      is_busy = true
      :vote(vote) = action else continue
      if vote.poll.step is :prevote { prevoted.push(vote.block) }
      @tell_everyone(voter, :votes([vote]))
    }
  }

  prevoted
}

test "a primary that proposes different blocks to different nodes only wastes its own round" {
  var cluster = Cluster(committee_of([1, 1, 1, 1]), [1], 10)
  blocks = forked.map(parent => cluster.write_block(parent))

  // In round 1, two nodes only know the shorter branch, so all three precommit block 1.
  cluster.tell_everyone(1, :blocks([blocks[0], blocks[3], blocks[4]]))
  cluster.deliver(1, 3, :blocks(blocks))
  expect cluster.settle(20) == [5, 5, 6]
  cluster.tell_everyone(1, :blocks(blocks))
  _ = cluster.settle(40)

  // Round 2's primary adds a late prevote, which gives it any block from 1 to 5 to propose.
  late = Vote { poll: Poll { round: 1, step: :prevote }, voter: 1, block: 5 }
  cluster.sign(late)
  cluster.tell_everyone(1, :votes([late]))
  for (voter, block) in [(0, 4), (2, 5), (3, 1)] { cluster.deliver(1, voter, :proposal(2, block)) }
  expect cluster.settle(60) == [5, 5, 6]
  expect cluster.settle(80) == [] and finalized_blocks(cluster) == [1, 1, 1]

  // It has no say in round 3.
  cluster.deliver(1, 0, :proposal(3, 5))
  expect cluster.settle(100) == [6, 6, 6] and finalized_blocks(cluster) == [6, 6, 6]
}

test "a writer who keeps the nodes on different branches holds finality up until it stops" {
  var cluster = Cluster(committee_of([1, 1, 1, 1]), [], 10)
  var blocks = List<Block>(), tips = [genesis, genesis]

  // Each round, the writer lengthens two branches, and shows each new block to half of the nodes.
  for round in 1..=12 {
    news = [cluster.write_block(tips[0]), cluster.write_block(tips[1])]
    tips = [news[0].id, news[1].id]
    for voter in 0..4 {
      cluster.deliver(0, voter, :blocks(blocks + [news[voter % 2]]))
    }

    expect cluster.settle(40 * round - 20) == [tips[0], tips[1], tips[0], tips[1]]

    // Every message gets through, and every node is honest.
    blocks.extend(news)
    cluster.tell_everyone(0, :blocks(blocks))
    _ = cluster.settle(40 * round)
    expect cluster.latest_round() == round and finalized_blocks(cluster) == [genesis; 4]
  }

  _ = cluster.settle(500)
  expect finalized_blocks(cluster) == [tips[0]; 4]
}
