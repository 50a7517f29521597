// The honest nodes, and a record of everything that anyone has written or signed. Whoever drives a
// cluster plays the network, the clock, the writers and the dishonest voters.
import ./committee { Committee, Voter }
import ./node { Action, Delay, Message, Node, Tick }
import ./tree { Block, BlockId, genesis }
import ./view { View, Vote }

pub type Cluster {
  pub readonly nodes: Map<Voter, Node>,  // A dishonest voter has no node.
  pub readonly world: View,              // No node can see this.
  pub readonly newest_block: BlockId = genesis,
}

pub fn Cluster.new(committee: Committee, dishonest: [Voter], max_delay: Delay) -> Cluster {
  var nodes = Map<Voter, Node>()
  for voter in 0..committee.voter_count() {
    if not dishonest.has(voter) { nodes[voter] = Node(committee, voter, max_delay) }
  }

  Cluster { nodes, world: View(committee) }
}

pub fn Cluster.is_honest(self, voter: Voter) -> Bool { @nodes.has(voter) }

pub fn Cluster.dishonest_weight(self) -> Int {
  @world.committee.weigh(voter => not @is_honest(voter))
}

// No node knows the block until it's delivered.
pub fn Cluster.write_block(edit self, parent: BlockId) -> Block {
  require @world.tree.has(parent)

  @newest_block += 1
  block = Block { id: @newest_block, parent }
  @world.add_block(block)
  block
}

// A dishonest voter can sign a vote for any block, as often as it likes.
pub fn Cluster.sign(edit self, vote: Vote) {
  require vote.voter < @world.committee.voter_count() and not @is_honest(vote.voter)
  require @world.tree.has(vote.block)

  @world.count(vote)
}

// This stands in for hashes and signatures: nobody can give a block another parent, or vote in an
// honest voter's name.
pub fn Cluster.is_genuine(self, message: Message) -> Bool { message.is_within(@world) }

// Returns the receiver's reply.
pub fn Cluster.deliver(
  edit self,
  sender: Voter,
  receiver: Voter,
  message: Message,
) -> ignorable Message? {
  require @is_honest(receiver), @is_genuine(message)

  @nodes[receiver].receive(sender, message)
}

pub fn Cluster.act(edit self, voter: Voter, now: Tick) -> Action? {
  require @is_honest(voter)

  action = try @nodes[voter].act(now)
  if action is :vote(vote) { @world.count(vote) }
  action
}

// Two honest voters whose finalized blocks aren't on one path.
pub fn Cluster.conflict(self) -> (Voter, Voter)? {
  furthest = try @nodes.keys().max_by(voter => @nodes[voter].finalized())
  for voter, node in @nodes {
    if not @world.tree.is_descendant(@nodes[furthest].finalized(), node.finalized()) {
      return (voter, furthest)
    }
  }

  none
}
