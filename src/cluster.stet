// The honest nodes, and a record of everything that anyone has written or signed. Whoever drives a
// cluster plays the network, the clock, the writers and the dishonest voters.
import ./committee { Committee, Voter }
import ./deepest { deepest_backed }
import ./growth { conclusions_survive }
import ./node { Action, Delay, Message, Node, Tick, accounts_for }
import ./safety {
  deepest_has_every_backed_block, final_blocks_line_up, is_lawful, is_under_a_third,
}
import ./tree { Block, BlockId, genesis }
import ./validity { Finality, is_final }
import ./view { Poll, Round, View, Vote }

pub type Cluster {
  pub readonly dishonest: List<Voter>,
  pub readonly nodes: Map<Voter, Node>,  // One for each of the other voters.
  pub readonly world: View,              // No node can see this.
  pub readonly newest_block: BlockId = genesis,
  premature: Set<Vote> = Set(),  // Signed for blocks that haven't been written, and may never be.
}
  claim every voter, node in @nodes { node.me == voter and is_in_step(node, @world, @premature) }
  claim every vote in @premature {
    is_by_a_liar(vote, @world, @dishonest) and not @world.tree.has(vote.block)
  }
  claim every voter in @dishonest { not @nodes.has(voter) }
  claim is_lawful(@world, @dishonest)

  // No block is ever taken back, so the path through the latest ones has all that were finalized.
  claim every method {
    @dishonest == old @dishonest
      and @world.includes(old @world)
      and every voter, earlier in old @nodes {
        @nodes.get(voter) is some(node)
          and node.view.tree.descends(node.finalized(), earlier.finalized())
      }
  }

spec fn is_by_a_liar(vote: Vote, world: View, dishonest: [Voter]) -> Bool {
  vote.voter < world.committee.weights.size and dishonest.has(vote.voter)
}

// The record has all that the node has, and no vote of the node's that it has yet to cast.
spec fn is_in_step(node: Node, world: View, premature: Set<Vote>) -> Bool {
  world.includes(node.view)
    and every vote: Vote {
      if node.waiting.has(vote) { world.covers(vote) or premature.has(vote) }
    }
    and (node.finality is none or (node.finality is some(finality) and is_final(world, finality)))
    and every poll: Poll {
      node.has_voted(poll) or world.ballot(poll, node.me) is :absent
    }
}

// This holds for every cluster, and so after any calls of its methods in any order.
pub proof fn finalized_blocks_lie_on_one_path(cluster: Cluster, a: Voter, b: Voter) {
  require is_under_a_third(cluster.world.committee, cluster.dishonest)
  require cluster.nodes.has(a), cluster.nodes.has(b)
  claim cluster.world.tree.on_one_path(cluster.nodes[a].finalized(), cluster.nodes[b].finalized())

  cluster.world.tree.is_rooted(cluster.nodes[a].finalized())
  cluster.world.tree.is_rooted(cluster.nodes[b].finalized())
  if cluster.nodes[a].finality is some(first) and cluster.nodes[b].finality is some(second) {
    final_blocks_line_up(cluster.world, cluster.dishonest, first, second)
  }
}

// Once a node has nothing left to finalize, its path has every block that it has seen enough
// precommits for, in any round.
pub proof fn no_backed_block_is_left_out(cluster: Cluster, voter: Voter, backed: Finality) {
  require is_under_a_third(cluster.world.committee, cluster.dishonest), cluster.nodes.has(voter)

  spec node = cluster.nodes[voter]
  spec precommits = Poll { round: backed.round, step: :precommit }
  claim if not node.can_finalize() and is_final(node.view, backed) {
    cluster.world.tree.descends(node.finalized(), backed.block)
  }

  if not is_final(node.view, backed) { return }
  node.view.tree.is_rooted(backed.block)
  node.view.ancestors_have_the_support(precommits, backed.block, genesis)
  if deepest_backed(node.view, precommits) is some(block) {
    deepest = Finality { block, round: backed.round }
    conclusions_survive(cluster.world, node.view)
    deepest_has_every_backed_block(
      cluster.world, cluster.dishonest, node.view, precommits, backed.block,
    )
    if node.finality is some(finality) {
      final_blocks_line_up(cluster.world, cluster.dishonest, finality, deepest)
    }

    cluster.world.tree.agrees_on_ancestry(node.view.tree, block, node.finalized())
    cluster.world.tree.descent_is_transitive(node.finalized(), block, backed.block)
  }
}

pub fn Cluster.new(committee: Committee, dishonest: [Voter], max_delay: Delay) -> Cluster {
  claim result.world.committee == committee and result.dishonest == dishonest
  claim every voter in 0..committee.weights.size {
    result.nodes.has(voter) == not dishonest.has(voter)
  }

  var nodes = Map<Voter, Node>()
  for voter in 0..committee.voter_count() {
    if not dishonest.has(voter) { nodes[voter] = Node(committee, voter, max_delay) }
  }

  Cluster { dishonest, nodes, world: View(committee) }
}

pub fn Cluster.is_honest(self, voter: Voter) -> Bool { @nodes.has(voter) }

pub fn Cluster.dishonest_weight(self) -> Int {
  @world.committee.weigh(voter => @dishonest.has(voter))
}

// The latest round in which a node has voted, or else round 1.
pub fn Cluster.latest_round(self) -> Round {
  var latest: Round = 1
  for _, node in @nodes {
    latest = max(latest, if node.stage is :prevoting { node.round - 1 } else { node.round })
  }

  latest
}

// No node knows the block until it's delivered.
pub fn Cluster.write_block(edit self, parent: BlockId) -> Block {
  require @world.tree.has(parent)

  @newest_block += 1
  block = Block { id: @newest_block, parent }
  spec before = @world
  @world.add_block(block)
  count_known(edit @world, @premature.keys())
  @premature.retain(vote => vote.block != block.id)
  proof conclusions_survive(@world, before)
  prove @world.tree.has(block.id)
  prove every vote in old @premature { accounts_for(@world, vote) }
  prove every vote in old @premature { @world.covers(vote) or @premature.has(vote) }
  block
}

// Counts those of the votes whose blocks have been written.
fn count_known(edit world: View, votes: [Vote]) {
  proved require every vote in votes { vote.voter < world.committee.weights.size }
  claim world.includes(old world) and identical(world.tree, old world.tree)
  claim every vote in votes { accounts_for(world, vote) }
  claim every poll: Poll, voter: Voter {
    world.ballot(poll, voter) == (old world).ballot(poll, voter)
      or any vote in votes { vote.voter == voter }
  }

  for at, vote in votes {
    invariant world.includes(old world) and identical(world.tree, old world.tree)
    invariant every each in votes[..at] { accounts_for(world, each) }
    invariant every poll: Poll, voter: Voter {
      world.ballot(poll, voter) == (old world).ballot(poll, voter)
        or any each in votes { each.voter == voter }
    }

    if world.tree.has(vote.block) { world.count(vote) }
  }
}

// A dishonest voter can sign any vote, as often as it likes, and the block needn't exist.
pub fn Cluster.sign(edit self, vote: Vote) {
  require vote.voter < @world.committee.voter_count() and @dishonest.has(vote.voter)
  claim @is_signed(vote)

  spec before = @world
  if @world.tree.has(vote.block) { @world.count(vote) } else { @premature.add(vote) }
  proof conclusions_survive(@world, before)
}

fn Cluster.is_signed(self, vote: Vote) -> Bool { @world.covers(vote) or @premature.has(vote) }

// This stands in for hashes and signatures: nobody can vote in a member's name, or attach a block
// to the written history where it wasn't written.
pub fn Cluster.is_genuine(self, message: Message) -> Bool {
  // It lets through all else, so the proof leaves no other lie out.
  claim result == match message {
    :blocks(blocks) => every block in blocks {
      if @world.tree.has(block.parent) { @world.tree.parent(block.id) == block.parent }
    }
    :votes(votes) => every vote in votes {
      if vote.voter < @world.committee.weights.size { @is_signed(vote) }
    }
    else => true
  }

  voter_count = @world.committee.voter_count()
  match message {
    :blocks(blocks) => blocks.all(block => @world.tree.admits(block))
    :votes(votes) => votes.all(vote => vote.voter >= voter_count or @is_signed(vote))
    :proposal(_, _) | :fetch(_, _) | :catch_up(_) => true
  }
}

// Returns the receiver's reply.
pub fn Cluster.deliver(
  edit self,
  sender: Voter,
  receiver: Voter,
  message: Message,
) -> ignorable Message? {
  require @is_honest(receiver), @is_genuine(message)

  prove @nodes[receiver].is_within(@world) and message.is_within(@world)
  reply = @nodes[receiver].receive(sender, message)
  prove @nodes[receiver].is_within(@world)
  prove every vote: Vote {
    if @nodes[receiver].waiting.has(vote) { @world.covers(vote) or @premature.has(vote) }
  }

  reply
}

pub fn Cluster.act(edit self, voter: Voter, now: Tick) -> Action? {
  require @is_honest(voter)

  spec before = @world
  action = @nodes[voter].act(now)
  if action is some(:vote(vote)) {
    @world.count(vote)
    proof conclusions_survive(@world, before)
    prove @world.covers(vote)
  }

  prove (old @nodes)[voter].is_within(@world)
  prove @nodes[voter].is_within(@world)
  proof conclusions_survive(@world, @nodes[voter].view)
  action
}

// Two honest voters whose finalized blocks aren't on one path.
pub fn Cluster.conflict(self) -> (Voter, Voter)? {
  claim (result is none) == every a, _ in @nodes {
    every b, _ in @nodes {
      @world.tree.on_one_path(@nodes[a].finalized(), @nodes[b].finalized())
    }
  }

  furthest = try @nodes.keys().max_by(voter => @nodes[voter].finalized())
  for voter, node in @nodes {
    if not @world.tree.is_descendant(@nodes[furthest].finalized(), node.finalized()) {
      return (voter, furthest)
    }
  }

  none
}
