// The rules that an honest node follows. A node has no clock or network of its own: it's given the
// time and the messages, and it returns what it wants to send.
import ./ancestry { ancestry, is_ancestry }
import ./committee { Committee, Voter }
import ./deepest { deepest_backed, deepest_follows_the_ballots }
import ./inventory { Inventory }
import ./rounds { Outcome, concludes, is_stopped_at, outcome_of }
import ./tree { Block, BlockId, Tree, genesis }
import ./validity { Finality, is_final, is_justified }
import ./view { Poll, Round, View, Vote }
import ./waiting { Waiting }

pub type Tick = Int where it >= 0
pub type Delay = u32 where it >= 1

pub type Message =
  | blocks(List<Block>)  // Parents come before their children.
  | votes(List<Vote>)
  | proposal(Round, BlockId)
  | fetch(wanted: List<BlockId>, known: Inventory)  // Asks for blocks, with their unknown ancestry.
  | catch_up(Round)  // Asks for the votes that a node in this round needs.

pub type Action =
  | vote(Vote)  // This is for everyone else to hear.
  | finalize(Finality)
  | begin_round(round: Round, proposal: BlockId?)  // So is the proposal, if there is one.

pub type Stage = prevoting | precommitting | finishing

pub type Node {
  pub readonly me: Voter,
  pub readonly view: View,
  pub readonly round: Round = 1,
  pub readonly stage: Stage = :prevoting,
  pub readonly finality: Finality? = none,
  max_delay: Delay,  // How long a message should take at most. Only progress depends on it.
  round_began: Tick = 0,
  proposals: Map<Round, BlockId> = Map(),
  pub readonly waiting: Waiting,
  inventory: Inventory = Inventory(),
  unchecked: Set<Round> = Set(),  // Rounds that have gained precommits since the node last acted.
}
  claim @me < @view.committee.weights.size
  claim @inventory.lists(@view.tree)
  claim @finality is none or (@finality is some(finality) and @view.tree.has(finality.block))
  claim every vote: Vote {
    if @waiting.has(vote) {
      vote.voter < @view.committee.weights.size and not @view.tree.has(vote.block)
    }
  }
  claim every round: Round { @unchecked.has(round) or not @can_finalize_in(round) }

  // Whatever a node does, it forgets no block and loses no vote. So a waiting vote is counted as
  // soon as its block is known.
  claim every method {
    @view.includes(old @view) and every vote: Vote {
      if old @holds(vote) { @holds(vote) }
    }
  }

pub fn Node.new(take committee: Committee, me: Voter, max_delay: Delay) -> Node {
  require me < committee.voter_count()
  claim every poll: Poll { not result.has_voted(poll) }
  claim result.round_began == 0 and result.max_delay == max_delay

  Node { me, view: View(committee), max_delay, waiting: Waiting() }
}

pub fn Node.finalized(self) -> BlockId { @finality?.block else genesis }

// Where a writer at this node would put its next block.
pub fn Node.best_tip(self) -> BlockId { @view.tree.best_tip(@finalized()) }

// The voters take turns to be a round's primary.
fn Node.primary_of(self, round: Round) -> Voter { (round - 1) % @view.committee.voter_count() }

// The world has counted the vote, unless it's an outsider's or its block hasn't been written.
pub spec fn accounts_for(world: View, vote: Vote) -> Bool {
  world.covers(vote) or not world.tree.has(vote.block) or vote.voter >= world.committee.weights.size
}

// The world has every block that the node has, and accounts for its votes, counted or waiting.
pub spec fn Node.is_within(self, world: View) -> Bool {
  world.includes(@view) and every vote: Vote {
    if @waiting.has(vote) { accounts_for(world, vote) }
  }
}

// The world accounts for every vote in the message, and no block there would contradict it.
pub spec fn Message.is_within(self, world: View) -> Bool {
  match self {
    :blocks(blocks) => every block in blocks { world.tree.admits(block) }
    :votes(votes) => every vote in votes { accounts_for(world, vote) }
    :proposal(_, _) | :fetch(_, _) | :catch_up(_) => true
  }
}

// The vote is counted if its block is known, and otherwise it's waiting.
pub spec fn Node.holds(self, vote: Vote) -> Bool {
  if @view.tree.has(vote.block) { @view.covers(vote) } else { @waiting.has(vote) }
}

// The tree has each block whose parent was known before, or came earlier in the list and was added.
pub spec fn has_taken_in(tree: Tree, before: Tree, blocks: [Block]) -> Bool {
  every at, block in blocks {
    if before.has(block.parent)
        or (tree.has(block.parent) and every later in blocks[at..] { later.id != block.parent }) {
      tree.has(block.id)
    }
  }
}

pub spec fn Node.is_as_far_as(self, other: Node) -> Bool {
  @me == other.me
    and @round == other.round
    and @stage == other.stage
    and @finality == other.finality
    and @round_began == other.round_began
    and @max_delay == other.max_delay
}

// Returns the reply to the sender, if there is one.
pub fn Node.receive(edit self, sender: Voter, message: Message) -> ignorable Message? {
  // No message can crash or hang a node.
  claim never panics
  claim terminates

  claim @is_as_far_as(old self)

  // It makes nothing up.
  claim every world: View {
    if old @is_within(world) and message.is_within(world) { @is_within(world) }
  }

  claim every vote: Vote {
    if @waiting.has(vote) {
      old @waiting.has(vote) or (message is :votes(votes) and votes.has(vote))
    }
  }

  // It takes in every member's vote, and every block whose parent it has.
  claim if message is :votes(votes) {
    every vote in votes {
      if vote.voter < @view.committee.weights.size { @holds(vote) }
    }
  }

  claim if message is :blocks(blocks) { has_taken_in(@view.tree, old @view.tree, blocks) }

  // It keeps the latest proposal from each round's primary, and nobody else's.
  claim every round: Round {
    is_primary = sender == (round - 1) % @view.committee.weights.size
    @proposals.get(round) == match message {
      :proposal(its_round, block) if its_round == round and is_primary => block
      else => old @proposals.get(round)
    }
  }

  // A fetch that it makes lists all its blocks.
  claim if result is some(:fetch(_, known)) { known.lists(@view.tree) }

  // It answers a fetch with all that it has of the missing ancestry, and sends no other blocks.
  claim if result is some(:blocks(_)) { message is :fetch(_, _) }
  claim if message is :fetch(wanted, known) {
    (result is some(:blocks(blocks)) and is_ancestry(old @view.tree, blocks, wanted, known))
      or (result is none and is_ancestry(old @view.tree, [], wanted, known))
  }

  // It sends a node that's behind every vote that it may need, however many rounds that takes.
  claim if message is :catch_up(round) {
    every vote: Vote {
      (result is some(:votes(votes)) and votes.has(vote))
        == (round - 1 <= vote.poll.round <= @round and old @view.has_counted(vote))
    }
  }

  match message {
    :blocks(blocks) => {
      @accept_blocks(blocks)
      @fetch_unknown(blocks.map(block => block.id))
    }
    :votes(votes) => {
      @accept_votes(votes)
      @fetch_unknown(votes.map(vote => vote.block))
    }
    :proposal(round, block) => {
      if sender == @primary_of(round) { @proposals[round] = block }
      none
    }
    :fetch(wanted, known) => {
      blocks = ancestry(@view.tree, wanted, known)
      if blocks.is_empty() { none } else { :blocks(blocks) }
    }
    :catch_up(round) => {
      var votes = List<Vote>()
      for each in max(round - 1, 1)..=@round { votes.append(@view.votes_in(each)) }
      if votes.is_empty() { none } else { :votes(votes) }
    }
  }
}

// What to ask some peer now and then. This repairs lost messages, and brings together the votes
// that a double voter sent to different nodes.
pub fn Node.requests(self) -> List<Message> {
  claim never panics
  claim terminates

  // It always asks to catch up from its own round, whatever it has finalized.
  claim result.first() == :catch_up(@round)

  claim if result.last() is some(:fetch(_, known)) { known.lists(@view.tree) }

  // It keeps asking for the block of every vote that's waiting.
  claim every vote: Vote {
    if @waiting.has(vote) {
      result.last() is some(:fetch(wanted, _)) and wanted.has(vote.block)
    }
  }

  var requests: List<Message> = [:catch_up(@round)]
  wanted = @waiting.blocks()
  if not wanted.is_empty() { requests.push(:fetch(wanted, @inventory)) }
  requests
}

fn Node.accept_blocks(edit self, blocks: [Block]) {
  claim @is_as_far_as(old self)
  claim every world: View {
    if old @is_within(world) and every block in blocks { world.tree.admits(block) } {
      @is_within(world)
    }
  }

  claim every vote: Vote {
    if @waiting.has(vote) { old @waiting.has(vote) }
  }

  claim @view.includes(old @view) and has_taken_in(@view.tree, old @view.tree, blocks)
  claim every vote: Vote {
    if old @holds(vote) { @holds(vote) }
  }

  for at, block in blocks {
    invariant has_taken_in(@view.tree, old @view.tree, blocks[..at])
    invariant every poll: Poll, voter: Voter {
      @view.ballot(poll, voter) == old @view.ballot(poll, voter)
    }

    invariant every world: View {
      if world.tree.includes(old @view.tree) and every each in blocks { world.tree.admits(each) } {
        world.tree.includes(@view.tree)
      }
    }

    invariant @view.tree.includes(old @view.tree)
    invariant every id: BlockId {
      if @view.tree.has(id) {
        old @view.tree.has(id) or any each in blocks[..at] { each.id == id }
      }
    }

    invariant @inventory.lists(@view.tree)

    @view.add_block(block)
    if @view.tree.has(block.id) { @inventory.add(block.id) }
  }

  prove every round: Round { @unchecked.has(round) or not @can_finalize_in(round) } by {
    stays_checked(@view, old @view, round, @finalized())
  }

  arrived = blocks.map(block => block.id).filter(id => @view.tree.has(id))
  waited = @waiting.release(arrived)
  @accept_votes(waited)
}

fn Node.accept_votes(edit self, votes: [Vote]) {
  claim @is_as_far_as(old self)
    and @view.committee == old @view.committee
    and identical(@view.tree, old @view.tree)
    and @view.includes(old @view)
  claim every world: View {
    if old @is_within(world) and every vote in votes { accounts_for(world, vote) } {
      @is_within(world)
    }
  }

  claim every vote: Vote {
    if @waiting.has(vote) { old @waiting.has(vote) or votes.has(vote) }
  }

  claim every vote: Vote {
    if old @holds(vote) or (votes.has(vote) and vote.voter < @view.committee.weights.size) {
      @holds(vote)
    }
  }

  for at, vote in votes {
    invariant @view.committee == old @view.committee and identical(@view.tree, old @view.tree)
    invariant @view.includes(old @view)
    invariant every each: Vote {
      if @waiting.has(each) { old @waiting.has(each) or votes.has(each) }
    }

    invariant every world: View {
      if old @is_within(world) and every each in votes { accounts_for(world, each) } {
        @is_within(world)
      }
    }

    invariant every each: Vote {
      if old @holds(each) or (votes[..at].has(each) and each.voter < @view.committee.weights.size) {
        @holds(each)
      }
    }

    if vote.voter >= @view.committee.voter_count() { continue }
    if @view.tree.has(vote.block) { @count(vote) } else { @waiting.add(vote) }
  }
}

fn Node.count(edit self, vote: Vote) {
  spec before = self
  @view.count(vote)
  if vote.poll.step is :precommit { @unchecked.add(vote.poll.round) }
  prove every round: Round { @unchecked.has(round) or not @can_finalize_in(round) } by {
    stays_checked(@view, before.view, round, @finalized())
  }
}

fn Node.fetch_unknown(self, ids: [BlockId]) -> Message? {
  claim every id in ids {
    @view.tree.has(id) or (result is some(:fetch(wanted, _)) and wanted.has(id))
  }

  claim result is none or (result is some(:fetch(_, known)) and known.lists(@view.tree))

  wanted = Set.of(ids.filter(id => not @view.tree.has(id))).keys()
  if wanted.is_empty() { none } else { :fetch(wanted, @inventory) }
}

pub spec fn Node.has_voted(self, poll: Poll) -> Bool {
  if poll.round != @round { return poll.round < @round }
  @stage is :finishing or (@stage is :precommitting and poll.step is :prevote)
}

// The block's branch has the last round's estimate. It has the primary's proposal too, if that lies
// between the estimate and the last prevoted block.
spec fn Node.may_prevote(self, block: BlockId) -> Bool {
  tree = @view.tree
  if @round == 1 { return tree.has(block) }
  last = outcome_of(@view, @round - 1) else return false
  if @proposals.get(@round) is some(proposal)
      and tree.descends(last.prevoted, proposal)
      and tree.descends(proposal, last.estimate)
      and not tree.descends(block, proposal) {
    return false
  }

  tree.has(block) and tree.descends(block, last.estimate)
}

pub spec fn Node.is_best_prevote(self, block: BlockId) -> Bool {
  @may_prevote(block) and every other: BlockId {
    if @may_prevote(other) { @view.tree.is_as_good_as(block, other) }
  }
}

// The deepest block that the round's precommits back goes past this one.
spec fn goes_past(view: View, round: Round, base: BlockId) -> Bool {
  deepest_backed(view, Poll { round, step: :precommit }) is some(block)
    and block != base
    and view.tree.descends(block, base)
}

pub spec fn Node.can_finalize_in(self, round: Round) -> Bool {
  goes_past(@view, round, @finalized())
}

// A round only needs another look once it has gained a precommit.
proof fn stays_checked(after: View, before: View, round: Round, finalized: BlockId) {
  require after.committee == before.committee, after.tree.includes(before.tree)

  spec poll = Poll { round, step: :precommit }
  claim if every voter: Voter { after.ballot(poll, voter) == before.ballot(poll, voter) } {
    goes_past(after, round, finalized) == goes_past(before, round, finalized)
  }

  if every voter: Voter { after.ballot(poll, voter) == before.ballot(poll, voter) } {
    deepest_follows_the_ballots(after, before, poll)
    if deepest_backed(before, poll) is some(block) {
      after.tree.agrees_on_ancestry(before.tree, block, finalized)
    }
  }
}

// Every round counts, since its precommits can arrive before the node gets there, or long after.
pub spec fn Node.can_finalize(self) -> Bool {
  any round: Round { @can_finalize_in(round) }
}

// What a node may be waiting for: its timer, or votes that it hasn't seen yet.
pub spec fn Node.has_reason_to_wait(self, now: Tick) -> Bool {
  match @stage {
    :prevoting => @is_timer_running(now, 2) or @last_outcome() is none
    :precommitting => @is_timer_running(now, 4) or not @has_block_to_precommit()
    :finishing => outcome_of(@view, @round) is none
  }
}

// A complete round has no timer. Otherwise a node that's behind might never gain on the others.
spec fn Node.is_timer_running(self, now: Tick, delays: Int) -> Bool {
  now - @round_began < delays * @max_delay and outcome_of(@view, @round) is none
}

spec fn Node.has_block_to_precommit(self) -> Bool {
  deepest_backed(@view, Poll { round: @round, step: :prevote }) is some(block)
    and @last_outcome() is some(last)
    and @view.tree.descends(block, last.estimate)
}

// Takes the next action that's due. Call it until it returns none.
pub fn Node.act(edit self, now: Tick) -> Action? {
  // No votes can crash or hang a node.
  claim never panics except [run_out_of_rounds]
  claim terminates

  // It never votes twice in one poll, or without the votes that justify it.
  claim if result is some(:vote(vote)) {
    vote.voter == @me
      and not old @has_voted(vote.poll)
      and @has_voted(vote.poll)
      and is_justified(old @view, vote)
  }

  // In every round, it prevotes for the tip of the longest branch that it may vote on.
  claim if result is some(:vote(vote)) and vote.poll.step is :prevote {
    old @is_best_prevote(vote.block)
  }

  // It forgets no poll that it has voted in, and skips none.
  claim every poll: Poll {
    @has_voted(poll)
      == (old @has_voted(poll) or (result is some(:vote(vote)) and vote.poll == poll))
  }

  // It only finalizes what the precommits back, and never takes a block back.
  claim if result is some(:finalize(finality)) {
    @finality == finality
      and @finalized() == finality.block
      and is_final(@view, finality)
      and @view.tree.descends(finality.block, old @finalized())
  } else {
    @finality == old @finality
  }

  // It finalizes as soon as it can, and in each step it picks the deepest block that's backed.
  claim (result is some(:finalize(_))) == old @can_finalize()
  claim if result is some(:finalize(finality)) {
    deepest_backed(old @view, Poll { round: finality.round, step: :precommit }) == finality.block
  }

  claim if result is some(:vote(vote)) and vote.poll.step is :precommit {
    deepest_backed(old @view, Poll { round: vote.poll.round, step: :prevote }) == vote.block
  }

  // It doesn't stall, and only a new round restarts its timer.
  claim if result is none { old @has_reason_to_wait(now) }
  claim @round_began == if result is some(:begin_round(_, _)) { now } else { old @round_began }
  claim @max_delay == old @max_delay

  // It only leaves a complete round. The next primary proposes the estimate if that's newer than
  // its finalized block, and keeps the proposal to follow it like everyone else.
  claim if result is some(:begin_round(round, proposal)) {
    round == @round
      and round == old @round + 1
      and outcome_of(old @view, old @round) is some(outcome)
      and (proposal is not none) == (@primary_of(round) == @me and outcome.estimate > @finalized())
      and (proposal is none or (proposal == outcome.estimate and @proposals.get(round) == proposal))
  }

  claim every round: Round {
    @proposals.get(round) == old @proposals.get(round)
      or (round == @round and result is some(:begin_round(_, some(_))))
  }

  // It counts its own vote, and that's all that it adds to its view.
  claim @me == old @me and identical(@waiting, old @waiting)
  claim if result is some(:vote(vote)) { @view.covers(vote) }
  claim every world: View {
    if old @is_within(world)
        and (result is not some(:vote(_)) or (result is some(:vote(vote)) and world.covers(vote))) {
      @is_within(world)
    }
  }

  if @finalize() is some(finality) { return :finalize(finality) }

  match @stage {
    :prevoting => {
      vote = try @due_prevote(now)
      @count(vote)
      @stage = :precommitting
      :vote(vote)
    }
    :precommitting => {
      vote = try @due_precommit(now)
      @count(vote)
      @stage = :finishing
      :vote(vote)
    }
    :finishing => {
      estimate = (try outcome_of(@view, @round)).estimate
      @round = @round.checked_add(1) else run_out_of_rounds()
      @stage = :prevoting
      @round_began = now
      proposes = @primary_of(@round) == @me and estimate > @finalized()
      if proposes { @proposals[@round] = estimate }
      :begin_round(@round, if proposes { estimate } else { none })
    }
  }
}

// A node goes through the rounds one at a time, so no message can bring this on early.
fn run_out_of_rounds() -> never { panic("a node has completed 2^63 - 1 rounds") }

// Finalizes the deepest block that any round's precommits back, if that's a new one.
fn Node.finalize(edit self) -> Finality? {
  claim (result is not none) == old @can_finalize()
  claim identical(self, Node { ..old self, finality: @finality, unchecked: @unchecked })
  claim if result is some(finality) {
    @finality == finality
      and deepest_backed(@view, Poll { round: finality.round, step: :precommit }) == finality.block
      and is_final(@view, finality)
      and @view.tree.descends(finality.block, old @finalized())
  } else {
    @finality == old @finality
  }

  var found: Finality? = none, deepest = @finalized()
  for round in @unchecked {
    invariant deepest == (found?.block else @finalized())
      and @view.tree.descends(deepest, @finalized())
    invariant if found is some(finality) {
      @can_finalize_in(finality.round)
        and deepest_backed(@view, Poll { round: finality.round, step: :precommit }) == deepest
    }

    invariant every each: Round { _rest.has(each) or not goes_past(@view, each, deepest) }

    block = deepest_backed(@view, Poll { round, step: :precommit }) else continue
    if block != deepest and @view.tree.is_descendant(block, deepest) {
      proof @view.tree.descent_is_transitive(block, deepest, @finalized())
      prove every id: BlockId {
        if @view.tree.descends(id, block) { @view.tree.descends(id, deepest) }
      } by {
        @view.tree.descent_is_transitive(id, block, deepest)
      }

      found = Finality { block, round }
      deepest = block
    }
  }

  @unchecked.clear()
  if found is not none { @finality = found }
  found
}

// This is worked out afresh each time, since late votes can lower the estimate.
fn Node.last_outcome(self) -> Outcome? {
  claim (result is none) == (@round > 1 and outcome_of(@view, @round - 1) is none)
  claim if result is some(outcome) {
    @view.tree.has(outcome.estimate) and (@round == 1 or concludes(@view, @round - 1, outcome))
  }

  if @round == 1 {
    Outcome { prevoted: genesis, estimate: genesis }
  } else {
    outcome_of(@view, @round - 1)
  }
}

// There's no point in waiting once the others have completed the round.
fn Node.has_waited(self, now: Tick, delays: u8) -> Bool {
  now - @round_began >= Int(delays) * @max_delay or outcome_of(@view, @round) is not none
}

fn Node.due_prevote(self, now: Tick) -> Vote? {
  claim if result is some(vote) {
    vote.voter == @me
      and vote.poll == Poll { round: @round, step: :prevote }
      and is_justified(@view, vote)
      and @is_best_prevote(vote.block)
  } else {
    @is_timer_running(now, 2) or @last_outcome() is none
  }

  if not @has_waited(now, 2) { return none }
  last = try @last_outcome()

  // Nodes can differ on the estimate. The primary's proposal lets them all pick the same branch.
  var base = last.estimate
  if @proposals.get(@round) is some(proposal)
      and @view.tree.is_descendant(last.prevoted, proposal)
      and @view.tree.is_descendant(proposal, last.estimate) {
    base = proposal
  }

  block = @view.tree.best_tip(base)
  proof @view.tree.descent_is_transitive(block, base, last.estimate)
  prove every id: BlockId {
    if @view.tree.has(id) { @view.tree.descends(id, genesis) }
  } by {
    @view.tree.is_rooted(id)
  }

  Vote { poll: Poll { round: @round, step: :prevote }, voter: @me, block }
}

fn Node.due_precommit(self, now: Tick) -> Vote? {
  claim if result is some(vote) {
    vote.voter == @me
      and vote.poll == Poll { round: @round, step: :precommit }
      and is_justified(@view, vote)
      and deepest_backed(@view, Poll { round: @round, step: :prevote }) == vote.block
  } else {
    @is_timer_running(now, 4) or not @has_block_to_precommit()
  }

  prevotes = Poll { round: @round, step: :prevote }
  block = try deepest_backed(@view, prevotes)
  if not (is_stopped_at(@view, prevotes, block) or @has_waited(now, 4)) { return none }
  last = try @last_outcome()
  if not @view.tree.is_descendant(block, last.estimate) { return none }
  Vote { poll: Poll { round: @round, step: :precommit }, voter: @me, block }
}
