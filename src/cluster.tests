import ./committee { Weight }
import ./fixtures { committee_of }
import ./view { Poll, Step }

// Voters 0 and 1 never hear each other, and each knows a different child of genesis. Voter 2 is
// dishonest, and backs each one's block.
fn split_by_a_double_voter(weights: [Weight]) -> Cluster {
  var cluster = Cluster(committee_of(weights), [2], 1)
  for voter in [0, 1] {
    block = cluster.write_block(genesis)
    cluster.deliver(2, voter, :blocks([block]))
    for step in Step.all {
      vote = Vote { poll: Poll { round: 1, step }, voter: 2, block: block.id }
      cluster.sign(vote)
      cluster.deliver(2, voter, :votes([vote]))
    }

    while cluster.act(voter, 100) is not none {}
  }

  cluster
}

fn finalized_blocks(cluster: Cluster) -> List<BlockId> {
  cluster.nodes.map((_, node) => node.finalized())
}

test "a double voter with under a third of the weight can only finalize one side" {
  cluster = split_by_a_double_voter([34, 33, 33])
  expect cluster.dishonest_weight() == 33
  expect finalized_blocks(cluster) == [1, genesis] and cluster.conflict() is none
}

test "a double voter with over a third of the weight can finalize both" {
  cluster = split_by_a_double_voter([33, 33, 34])
  expect finalized_blocks(cluster) == [1, 2] and cluster.conflict() == (0, 1)
}

test "only what was written or signed is genuine" {
  cluster = split_by_a_double_voter([34, 33, 33])
  poll = Poll { round: 1, step: :prevote }
  expect cluster.is_genuine(:blocks([Block { id: 2, parent: genesis }]))
  expect not cluster.is_genuine(:blocks([Block { id: each(2, 3), parent: 1 }]))
  expect cluster.is_genuine(:votes([Vote { poll, voter: 0, block: 1 }]))
  expect not cluster.is_genuine(:votes([Vote { poll, voter: each(0, 3), block: 2 }]))
}
