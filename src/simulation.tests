import ./committee { Weight }
import ./fixtures { calm, split }
import ./rounds { outcome_of }
import ./tree { Block }
import ./view { Poll, Round, Step }

// A run of the same scenario that stops early plays out the same way up to there.
fn newest_block_at(scenario: Scenario, ticks: Tick) -> BlockId {
  run(Scenario { ..scenario, ticks }).cluster.newest_block
}

fn Simulation.has_everyone_passed(self, block: BlockId) -> Bool {
  @cluster.nodes.all((_, node) => node.finalized() > block)
}

test "a calm cluster keeps up with its writers, several blocks at a time" (seed: Int) {
  committees: List<List<Weight>> = [[1], [1, 1], [1, 1, 1, 1], [9, 1, 1]]
  for weights in committees {
    scenario = calm(weights, 120, seed)
    simulation = run(scenario)
    expect simulation.cluster.conflict() is none
    expect simulation.has_everyone_passed(newest_block_at(scenario, 40))
    expect simulation.settled.any((_, settlement) => settlement.block_count > 1)
  }
}

test "an even split finalizes nothing, and one branch is settled at once after it heals" {
  var scenario = calm([1, 1, 1, 1], 200)
  scenario.conditions.partitions = [split(0, 200, [0, 1], [2, 3])]
  expect run(scenario).settled.is_empty()

  healed = run(Scenario { ..scenario, ticks: 280 })
  expect healed.cluster.conflict() is none
  expect healed.has_everyone_passed(newest_block_at(scenario, 200))
  expect healed.settled.any((_, settlement) => settlement.block_count >= 25)
}

test "a supermajority carries on alone, and the rest catch up later" {
  var scenario = calm([5, 2, 1, 1], 200)
  scenario.conditions.partitions = [split(0, 200, [0, 1], [2, 3])]
  apart = run(scenario).cluster
  expect apart.nodes[0].finalized() > newest_block_at(scenario, 150)
  expect apart.nodes[2].finalized() == genesis

  healed = run(Scenario { ..scenario, ticks: 260 })
  expect healed.cluster.conflict() is none and healed.has_everyone_passed(apart.newest_block)
}

type Absence = Int where 1 <= it <= 1500

// A node finalizes by the others' precommits even if it's stuck, so this makes them need its vote.
test "after any absence, a node votes again, and the others can rely on its weight" (
  absence: Absence,
  pick: u8,
  is_lossy: Bool,
  seed: Int,
) {
  set_time_limit(120s)
  voters: List<Voter> = List.filled_by(4, at => (at + pick) % 4)
  returns_at = 20 + absence
  var scenario = Scenario { ..calm([1; 4], returns_at + 200, seed), block_interval: 20 }

  // The first voter comes back just as the last one leaves for good.
  scenario.conditions = Conditions {
    max_delay: 1,
    loss: if is_lossy { 20 } else { 0 },
    partitions: [
      split(20, returns_at, voters[..1], voters[1..]),
      split(returns_at, Int.max_value(), voters[..3], voters[3..]),
    ],
  }

  after = run(scenario).cluster
  newest = newest_block_at(scenario, returns_at)
  expect voters[..3].all(voter => after.nodes[voter].finalized() > newest)
}

test "nothing is finalized if every message is lost" {
  var scenario = calm([1, 1, 1, 1], 100)
  scenario.conditions.loss = 100
  expect run(scenario).settled.is_empty()
}

// The double voter, who is last, can reach both sides.
fn split_with_a_double_voter(weights: [Weight], seed: Int) -> Scenario {
  var scenario = Scenario { ..calm(weights, 150, seed), double_voters: [2] }
  scenario.conditions.partitions = [split(0, 150, [0], [1])]
  scenario
}

test "a double voter can only split the history with over a third of the weight" {
  seed = each(0..5)
  expect run(split_with_a_double_voter([33, 33, 34], seed)).cluster.conflict() is not none

  below = run(split_with_a_double_voter([34, 33, 33], seed)).cluster
  expect below.conflict() is none and below.nodes[0].finalized() > genesis
}

test "the nodes catch a double voter once they're in touch again" {
  scenario = Scenario { ..split_with_a_double_voter([34, 33, 33], 1), ticks: 250 }
  node = run(scenario).cluster.nodes[1]
  expect node.view.ballots(Poll { round: 1, step: :prevote })[2] is :double(_, _)
}

test "a silent third stops finality" {
  scenario = Scenario { ..calm([1, 1, 1], 100), double_voters: [2], tactic: :silent }
  expect run(scenario).settled.is_empty()
}

// One tick of a run, seen from outside.
data Scene { now: Tick, before: Cluster, after: Cluster, sent: List<Envelope> }

// What's due to arrive in each of the ticks after `now`.
fn on_its_way(take network: Network, now: Tick, max_delay: Delay) -> List<List<Envelope>> {
  List.filled_by(max_delay, at => network.arrivals(now + 1 + at))
}

// Only shows all that's sent if the scenario loses nothing.
fn watch(scenario: Scenario, look: fn(Scene)) {
  max_delay = scenario.conditions.max_delay
  var simulation = run(Scenario { ..scenario, ticks: 0 })
  for now in 1..=scenario.ticks {
    before = simulation.cluster
    earlier = on_its_way(simulation.network, now, max_delay)
    simulation.tick()
    var sent = List<Envelope>()
    for at, due in on_its_way(simulation.network, now, max_delay) {
      sent.extend(due[earlier[at].size..])
    }

    sent.sort_by(envelope => (envelope.sender, envelope.receiver))
    look(Scene { now, before, after: simulation.cluster, sent })
  }
}

fn Scene.honest_votes(self) -> List<Vote> {
  rounds: List<Int> = List.filled_by(@after.latest_round(), at => at + 1)
  rounds
    .flat_map(round => @after.world.votes_in(round))
    .filter(vote => @after.is_honest(vote.voter) and not @before.world.covers(vote))
}

fn Scene.to_every_other_node(self, sender: Voter, message: Message) -> List<Envelope> {
  @after.nodes.keys()
    .filter(receiver => receiver != sender)
    .map(receiver => Envelope { sender, receiver, message })
}

fn with_two_liars(tactic: Tactic, ticks: Tick) -> Scenario {
  Scenario { ..calm([1; 7], ticks), double_voters: [2, 5], tactic }
}

test "a node sends each of its votes to every other node at once" {
  var count = 0
  watch(
    with_two_liars(:echo, 100),
    scene => for vote in scene.honest_votes() {
      count += 1
      expect scene.to_every_other_node(vote.voter, :votes([vote])).all(each => scene.sent.has(each))
    },
  )

  expect count >= 50
}

test "a primary that hasn't finalized its estimate proposes it to every other node" {
  var count = 0
  for seed in 0..4 {
    watch(Scenario { ..with_two_liars(:scatter, 150), seed }, scene => {
      var expected = List<Envelope>()
      for voter, node in scene.after.nodes {
        if node.round == scene.before.nodes[voter].round or (node.round - 1) % 7 != voter {
          continue
        }

        last = outcome_of(node.view, node.round - 1) else panic("the last round is complete")
        if last.estimate > node.finalized() {
          count += 1
          expected.append(scene.to_every_other_node(voter, :proposal(node.round, last.estimate)))
        }
      }

      expect scene.sent.filter(envelope => envelope.message is :proposal(_, _)) == expected
    })
  }

  expect count >= 3
}

data Lie { heard: BlockId, told: BlockId, finalized: BlockId, newest: BlockId }

// Expects each double voter to answer each honest vote in the same poll, and to send nothing else.
fn lies_told(tactic: Tactic) -> List<Lie> {
  var lies = List<Lie>()
  watch(with_two_liars(tactic, 150), scene => {
    heard = scene.honest_votes()
    answers = scene.sent.filter(envelope => not scene.after.is_honest(envelope.sender))
    var answered = Set<(Voter, Vote)>()
    for answer in answers {
      :votes([told]) = answer.message else panic("a double voter only sends votes")
      vote = heard.first_where(each => each.voter == answer.receiver and each.poll == told.poll)
        else panic("a double voter only answers a vote")
      expect told.voter == answer.sender and answered.add((answer.sender, vote))
      lies.push(Lie {
        heard: vote.block,
        told: told.block,
        finalized: scene.before.nodes[vote.voter].finalized(),
        newest: scene.after.newest_block,
      })
    }

    expect answers.size == 2 * heard.size
  })

  lies
}

test "echo tells each node that it voted for the same block" {
  lies = lies_told(:echo)
  expect lies.size >= 100 and lies.all(lie => lie.told == lie.heard)
}

test "scatter tells each node of any block from its finalized one to the newest" {
  lies = lies_told(:scatter)
  expect lies.all(lie => lie.finalized <= lie.told <= lie.newest)
  expect 2 * lies.count(lie => lie.told != lie.heard) > lies.size
  expect lies.any(lie => lie.told == lie.finalized and genesis < lie.told < lie.heard)
  expect lies.any(lie => lie.heard < lie.told == lie.newest)
}

test "a silent voter sends nothing" {
  watch(with_two_liars(:silent, 100), scene => {
    expect scene.sent.all(envelope => scene.after.is_honest(envelope.sender))
  })
}

test "once every delay, each node asks one other voter, and in time it asks them all" {
  var pairs = Set<(Voter, Voter)>()
  watch(Scenario { ..calm([1; 4], 120), double_voters: [1] }, scene => {
    requests = scene.sent.filter(envelope => envelope.message is :catch_up(_))
    expect requests.map(request => request.sender)
      == if scene.now % 4 == 0 { [0, 2, 3] } else { [] }
    for request in requests { pairs.add((request.sender, request.receiver)) }
  })

  expect pairs == Set.of([(0, 1), (0, 2), (0, 3), (2, 0), (2, 1), (2, 3), (3, 0), (3, 1), (3, 2)])
}

test "a node that has votes waiting also asks its peer for their blocks" {
  var count = 0
  watch(with_two_liars(:scatter, 150), scene => {
    for asked in scene.sent.filter(envelope => envelope.message is :catch_up(_)) {
      for message in scene.after.nodes[asked.sender].requests() {
        if message is :fetch(_, _) { count += 1 }
        expect scene.sent.has(Envelope { ..asked, message })
      }
    }
  })

  expect count > 0
}

test "messages stay short though one voter finalizes blocks that the others lack" {
  watch(Scenario { ..calm([10, 1, 1], 600), block_interval: 1 }, scene => {
    for envelope in scene.sent {
      if envelope.message is :blocks(blocks) { expect blocks.size <= 30 }
    }
  })
}

test "the seed decides both the writers' forks and the network's delays" {
  var block_counts = Set<BlockId>(), delays = Set<List<Int>>()
  for seed in 0..5 {
    block_counts.add(run(calm([1], 100, seed)).cluster.newest_block)

    // By tick 3, all that has been sent is the first block.
    simulation = run(Scenario { ..calm([1; 7], 3, seed), forks: 0 })
    delays.add(on_its_way(simulation.network, 3, 4).map(due => due.size))
  }

  expect block_counts.size > 1 and delays.size > 1
}

test "each interval, a random node writes on its best branch, and tells every other node" {
  var writers = Set<Voter>()
  watch(Scenario { ..with_two_liars(:echo, 120), forks: 0 }, scene => {
    id = scene.after.newest_block
    expect id == scene.now / 3
    if id == scene.before.newest_block { return }
    (writer, node) = scene.after.nodes
        .map((voter, node) => (voter, node))
        .first_where(((_, node)) => node.view.tree.has(id))
      else panic("the writer has its own block")
    writers.add(writer)
    expect node.best_tip() == id

    parent = node.view.tree.parent(id) else panic("it isn't genesis")
    news = Message.blocks([Block { id, parent }])
    expect scene.to_every_other_node(writer, news).all(each => scene.sent.has(each))
  })

  expect writers == Set.of([0, 1, 3, 4, 6])
}

test "the given share of writes has two blocks, and none has if that's 0" {
  (forks, least, most) = each((0, 0, 0), (1, 10, 30), (30, 540, 660), (100, 2000, 2000))
  simulation = run(Scenario { ..calm([1], 2000), block_interval: 1, forks })
  expect least <= simulation.cluster.newest_block - 2000 <= most

  // A lone node has every block at once, so it only forks when it writes two.
  tree = simulation.cluster.world.tree
  blocks: List<BlockId> = List.filled_by(simulation.cluster.newest_block, id => id)
  expect blocks.count(id => tree.children_of(id).size > 1) == simulation.cluster.newest_block - 2000
}

type SmallWeight = Int where 1 <= it <= 5
type Side = left | right | both
data Member { weight: SmallWeight, would_lie: Bool, sides: [Side; 2] }

// Two partitions, which may overlap, are over by tick 130. The members who would lie do so as long
// as that leaves them under a third of the weight.
fn stormy(
  members: [Member],
  starts: [u8; 2],
  tactic: Tactic,
  loss: Percent,
  seed: Int,
) -> Scenario {
  var scenario = Scenario { ..calm(members.map(member => member.weight), 130, seed), tactic }
  var lying_weight = 0
  for voter, member in members {
    if member.would_lie and 3 * (lying_weight + member.weight) < scenario.committee.total {
      scenario.double_voters.push(voter)
      lying_weight += member.weight
    }
  }

  voters: List<Voter> = List.filled_by(members.size, voter => voter)
  for at, start in starts {
    left = voters.filter(voter => members[voter].sides[at] == :left)
    right = voters.filter(voter => members[voter].sides[at] == :right)
    scenario.conditions.partitions.push(split(start % 80, start % 80 + 50, left, right))
  }

  scenario.conditions.loss = loss
  scenario
}

// Every block that any node ever finalized is on the path to the newest of them.
fn Simulation.is_on_one_path(self) -> Bool {
  var path = List<BlockId>(), at = @settled.keys().max() else genesis
  while @cluster.world.tree.parent(at) is some(parent) {
    path.push(at)
    at = parent
  }

  path.sorted() == @settled.keys().sorted()
}

test "after any storm, there's one path, and every node finalizes new blocks" (
  members: [Member; 6],
  starts: [u8; 2],
  tactic: Tactic,
  is_lossy: Bool,
  seed: Int,
) {
  set_time_limit(120s)
  scenario = stormy(members, starts, tactic, if is_lossy { 20 } else { 0 }, seed)
  after = run(Scenario { ..scenario, ticks: 500 })
  expect after.has_everyone_passed(newest_block_at(scenario, 130))

  expect after.is_on_one_path()
}

test "after any storm, over two thirds of the weight finalize without the rest" (
  members: [Member; 6],
  starts: [u8; 2],
  tactic: Tactic,
  seed: Int,
) {
  set_time_limit(120s)
  var scenario = stormy(members, starts, tactic, 0, seed)

  // As many honest voters as can be spared are cut off for good, just as the storm ends.
  var weight = scenario.committee.weigh(voter => not scenario.double_voters.has(voter))
  var staying = List<Voter>(), leaving = List<Voter>()
  for voter, member in members {
    if scenario.double_voters.has(voter) { continue }
    if 3 * (weight - member.weight) > 2 * scenario.committee.total {
      weight -= member.weight
      leaving.push(voter)
    } else {
      staying.push(voter)
    }
  }

  scenario.conditions.partitions.push(split(130, 999, staying, leaving))
  after = run(Scenario { ..scenario, ticks: 500 })
  newest = newest_block_at(scenario, 130)
  expect staying.all(voter => after.cluster.nodes[voter].finalized() > newest)
  expect after.is_on_one_path()
}

// Lies that none of the command's tactics tells.
type Trick =
  | never_written    // vote for a block that will never exist
  | not_written_yet  // vote for one of the next blocks to be written
  | later_rounds     // vote in rounds that are still to come
  | split_proposals  // as primary, propose a different block to each node

fn Simulation.trick_message(edit self, trick: Trick, liar: Voter, target: Voter) -> Message {
  round = @cluster.nodes[target].round
  newest = @cluster.newest_block
  any_open_block = @rng.between(@cluster.nodes[target].finalized(), newest)
  (lie_round, block) = match trick {
    :never_written => (round, Int.max_value() - @rng.below(3))
    :not_written_yet => (round, newest + @rng.between(1, 4))
    :later_rounds => ([round + 1, round + 2, Int.max_value()][@rng.below(3)], any_open_block)
    :split_proposals => return :proposal(round, @acceptable_proposal(target) else any_open_block)
  }

  lies = Step.all.map(step => Vote { poll: Poll { round: lie_round, step }, voter: liar, block })
  for lie in lies { @cluster.sign(lie) }
  :votes(lies)
}

// A random one of the blocks that the node would follow, if its primary proposed it.
fn Simulation.acceptable_proposal(edit self, target: Voter) -> BlockId? {
  node = @cluster.nodes[target]
  last = try outcome_of(node.view, try Round.of(node.round - 1))
  node.view.tree.rewind(last.prevoted, @rng.between(last.estimate, last.prevoted))
}

test "the nodes keep finalizing one path, though the liars never stop their tricks" (
  members: [Member; 6],
  starts: [u8; 2],
  tactic: Tactic,
  seed: Int,
) {
  set_time_limit(120s)
  tricks: List<Trick> =
    each([:never_written], [:not_written_yet], [:later_rounds], [:split_proposals], Trick.all)

  // As many lie as can, so several primaries in a row may be dishonest.
  willing = members.map(member => Member { ..member, would_lie: true })
  var simulation = run(Scenario { ..stormy(willing, starts, tactic, 0, seed), ticks: 0 })
  var halfway = genesis
  for now in 1..=500 {
    simulation.tick()
    if now == 250 { halfway = simulation.cluster.newest_block }
    if now % 4 != 0 { continue }
    for liar in copy simulation.cluster.dishonest {
      for target in simulation.cluster.nodes.keys() {
        trick = tricks[simulation.rng.below(tricks.size)]
        simulation.send(liar, target, simulation.trick_message(trick, liar, target))
      }
    }
  }

  expect simulation.has_everyone_passed(halfway) and simulation.is_on_one_path()
  if tricks.has(:never_written) {
    expect simulation.cluster.nodes.all((_, node) => not node.waiting.blocks().is_empty())
  }
}
