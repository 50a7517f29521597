// Drives a cluster over a simulated network, one tick at a time. A scenario always plays out the
// same way.
import random
import ./cluster { Cluster }
import ./committee { Committee, Voter }
import ./network { Conditions, Envelope, Network, Percent }
import ./node { Delay, Message, Tick }
import ./tree { BlockId, genesis }
import ./validity { Finality }
import ./view { Vote }

// The double voters see each honest vote as it's cast, and send that voter a vote of their own in
// the same poll. They never answer a request.
pub type Tactic =
  | echo     // vote for whatever each node voted for
  | scatter  // vote for a different random block to each node
  | silent   // don't vote at all

pub data Scenario {
  committee: Committee,
  conditions: Conditions,
  ticks: Tick,
  block_interval: Delay,
  forks: Percent,  // How often two writers write in the same tick.
  seed: Int,
  double_voters: List<Voter> = [],
  tactic: Tactic = :echo,
}

// A node finalized `block_count` blocks that no node had finalized before.
pub data Settlement { finality: Finality, tick: Tick, block_count: Int }

pub type Simulation {
  pub readonly scenario: Scenario,
  pub readonly cluster: Cluster,
  pub readonly network: Network,
  pub readonly settled: Map<BlockId, Settlement> = Map(),  // Every finalized block but genesis.
  rng: random.Rng,
  now: Tick = 0,
}

pub fn run(scenario: Scenario) -> Simulation {
  require any voter in 0..scenario.committee.voter_count() { not scenario.double_voters.has(voter) }

  // Memory grows with the square of this number.
  proved require scenario.committee.voter_count() <= 1000

  var simulation = Simulation {
    scenario,
    cluster: Cluster(scenario.committee, scenario.double_voters, scenario.conditions.max_delay),
    network: Network(scenario.conditions, random.stream(scenario.seed, 0)),
    rng: random.stream(scenario.seed, 1),
  }

  for _ in 0..scenario.ticks { simulation.tick() }
  simulation
}

fn Simulation.tick(edit self) {
  @now += 1
  for envelope in @network.arrivals(@now) { @deliver(envelope) }
  if @now % @scenario.block_interval == 0 { @write_blocks() }
  for voter in @cluster.nodes.keys() {
    @let_act(voter)
    if @now % @scenario.conditions.max_delay == 0 { @ask_a_peer(voter) }
  }
}

fn Simulation.deliver(edit self, envelope: Envelope) {
  if not @cluster.is_honest(envelope.receiver) { return }

  // allow(slow-guard): checking the message stands in for checking its signatures.
  if @cluster.deliver(envelope.sender, envelope.receiver, envelope.message) is some(reply) {
    @send(envelope.receiver, envelope.sender, reply)
  }
}

fn Simulation.send(edit self, sender: Voter, receiver: Voter, take message: Message) {
  @network.send(@now, Envelope { sender, receiver, message })
}

fn Simulation.broadcast(edit self, sender: Voter, message: Message) {
  for receiver in @cluster.nodes.keys() {
    if receiver != sender { @send(sender, receiver, message) }
  }
}

// Each writer sits at a random node, and extends the best branch that this node knows.
fn Simulation.write_blocks(edit self) {
  voters = @cluster.nodes.keys()
  writer_count = if @rng.below(100) < @scenario.forks { 2 } else { 1 }
  writers = List.filled_by(writer_count, _ => voters[@rng.below(voters.size)])
  tips = writers.map(writer => @cluster.nodes[writer].best_tip())
  for at, writer in writers {
    news = Message.blocks([@cluster.write_block(tips[at])])
    @cluster.deliver(writer, writer, news)  // allow(slow-guard): it's one block.
    @broadcast(writer, news)
  }
}

fn Simulation.let_act(edit self, voter: Voter) {
  while @cluster.act(voter, @now) is some(action) {
    match action {
      :vote(vote) => {
        @broadcast(voter, :votes([vote]))
        for liar in copy @cluster.dishonest { @mislead(liar, vote) }
      }
      :finalize(finality) => @record(finality)
      :begin_round(round, some(block)) => @broadcast(voter, :proposal(round, block))
      :begin_round(_, none) => {}
    }
  }
}

fn Simulation.mislead(edit self, liar: Voter, heard: Vote) {
  block = match @scenario.tactic {
    :echo => heard.block
    :scatter => @rng.between(@cluster.nodes[heard.voter].finalized(), @cluster.newest_block)
    :silent => return
  }

  lie = Vote { poll: heard.poll, voter: liar, block }
  @cluster.sign(lie)  // allow(slow-guard): it only searches the list of double voters.
  @send(liar, heard.voter, :votes([lie]))
}

fn Simulation.ask_a_peer(edit self, voter: Voter) {
  peer_count = @scenario.committee.voter_count() - 1
  if peer_count == 0 { return }
  pick = @rng.below(peer_count)
  peer = if pick < voter { pick } else { pick + 1 }
  for request in @cluster.nodes[voter].requests() { @send(voter, peer, request) }
}

// Whether any node has finalized the block.
pub fn Simulation.is_final(self, block: BlockId) -> Bool { block == genesis or @settled.has(block) }

fn Simulation.record(edit self, finality: Finality) {
  var blocks = List<BlockId>(), at = finality.block
  while not @is_final(at) {
    blocks.push(at)
    at = @cluster.world.tree.parent(at) else panic("a finalized block descends from genesis")
  }

  for block in blocks {
    @settled[block] = Settlement { finality, tick: @now, block_count: blocks.size }
  }
}
