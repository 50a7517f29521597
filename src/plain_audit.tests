// A slow audit that follows the rules word for word, and uses no Tree or View.
import random
import ./blame { Offense }
import ./committee { Voter, Weight }
import ./tree { Block, BlockId, genesis }
import ./view { Poll, Round, Step, Vote }

pub data PlainLog { weights: List<Weight>, blocks: List<Block>, votes: List<Vote> }

// From genesis to the block, or none if the block isn't known.
pub fn PlainLog.path(self, id: BlockId) -> List<BlockId>? {
  if id == genesis { return [genesis] }
  block = try @blocks.first_where(each => each.id == id)
  (try @path(block.parent)) + [id]
}

fn PlainLog.is_on_path(self, ancestor: BlockId, id: BlockId) -> Bool {
  @path(id) is some(path) and path.has(ancestor)
}

pub fn PlainLog.known(self) -> List<BlockId> {
  ids = Set.of([genesis] + @blocks.map(block => block.id)).keys()
  ids.filter(id => @path(id) is not none).sorted()
}

fn PlainLog.rounds(self) -> List<Round> {
  Set.of(@votes.map(vote => vote.poll.round)).keys().sorted()
}

// The known blocks that the voter voted for, lowest first.
fn PlainLog.choices(self, poll: Poll, voter: Voter) -> List<BlockId> {
  own = @votes.filter(vote => vote.poll == poll and vote.voter == voter)
  Set.of(own.map(vote => vote.block)).keys().filter(id => @path(id) is not none).sorted()
}

fn PlainLog.has_enough(self, round: Round, step: Step, counts: fn(BlockId) -> Bool) -> Bool {
  var sum = 0
  for voter, weight in @weights {
    choices = @choices(Poll { round, step }, voter)
    if choices.size > 1 or choices.any(id => counts(id)) { sum += weight }
  }

  3 * sum > 2 * @weights.sum()
}

pub fn PlainLog.finalized(self) -> Map<BlockId, Round> {
  Map.of_pairs(@known()[1..].filter_map(id => {
    (
      id,
      try @rounds()
        .first_where(round => @has_enough(round, :precommit, tip => @is_on_path(id, tip))),
    )
  }))
}

fn PlainLog.is_founded(self, poll: Poll, id: BlockId) -> Bool {
  if poll.step is :precommit
      and not @has_enough(poll.round, :prevote, tip => @is_on_path(id, tip)) {
    return false
  }

  if poll.round == 1 { return true }
  last = poll.round - 1
  @known().any(p => {
    left_out = @known().filter(each => @is_on_path(each, p) and not @is_on_path(each, id))
    @has_enough(last, :prevote, tip => @is_on_path(p, tip))
      and @has_enough(last, :precommit, tip => tip == p or not @is_on_path(p, tip))
      and left_out.all(each => @has_enough(last, :precommit, tip => not @is_on_path(each, tip)))
  })
}

pub fn PlainLog.offense(self, voter: Voter, since: Round = 1) -> Offense? {
  rounds = @rounds().filter(round => round >= since)
  polls = rounds.flat_map(round => Step.all.map(step => Poll { round, step }))
  for poll in polls {
    if @choices(poll, voter) is [first, second, ..] { return :double(poll, first, second) }
  }

  for poll in polls {
    if @choices(poll, voter) is [id] and not @is_founded(poll, id) { return :unfounded(poll, id) }
  }

  none
}

// In each round, most voters follow the crowd, so that many votes are founded. The rest stay away,
// stray or vote twice, and now and then a block's line is missing.
pub fn random_log(seed: Int) -> PlainLog {
  var rng = random.new(seed)
  weights: List<Weight> = List.filled_by(rng.between(1, 5), _ => rng.between(1, 4))
  var ids: List<BlockId> = [genesis], blocks = List<Block>(), votes = List<Vote>()
  for at in 0..rng.between(1, 8) {
    id = ids[at] + rng.between(1, 3)
    parent = ids[rng.between(max(at - 2, 0), at)]
    if rng.below(20) > 0 { blocks.push(Block { id, parent }) }
    ids.push(id)
  }

  unruliness = rng.between(0, 6)
  var favorite = genesis
  for round in 1..=rng.between(2, 4) {
    for step in Step.all {
      if rng.below(5) == 0 {
        favorite = ids[rng.below(ids.size)]
      } else if step is :prevote {
        favorite = blocks.first_where(block => block.parent == favorite)?.id else favorite
      } else if rng.below(2) == 0 {
        favorite = blocks.first_where(block => block.id == favorite)?.parent else favorite
      }

      for voter in 0..weights.size {
        is_unruly = rng.below(10) < unruliness
        for _ in 0..if is_unruly {
          rng.below(if voter % 2 == 0 { 4 } else { 2 })
        } else {
          1
        } {
          block = if is_unruly { ids[rng.below(ids.size)] } else { favorite }
          votes.push(Vote { poll: Poll { round, step }, voter, block })
        }
      }
    }
  }

  PlainLog { weights, blocks, votes }
}
