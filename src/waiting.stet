// Votes for blocks that a node doesn't know yet. They're filed by block, so that a new block costs
// nothing for the votes that are waiting for others.
import ./tree { BlockId }
import ./view { Vote }

pub type Waiting { by_block: Map<BlockId, Set<Vote>> = Map() }
  claim every block, votes in @by_block {
    every vote in votes { vote.block == block }
  }

pub fn Waiting.new() -> Waiting {
  claim every vote: Vote { not result.has(vote) }

  Waiting {}
}

pub spec fn Waiting.has(self, vote: Vote) -> Bool {
  @by_block.get(vote.block) is some(votes) and votes.has(vote)
}

// Each block that's awaited, once.
pub fn Waiting.blocks(self) -> List<BlockId> {
  claim every vote: Vote {
    if @has(vote) { result.has(vote.block) }
  }

  @by_block.keys()
}

pub fn Waiting.add(edit self, vote: Vote) {
  claim every each: Vote { @has(each) == (each == vote or old @has(each)) }

  @by_block.get_or_insert(vote.block, Set()).add(vote)
}

// Removes the votes for these blocks, and returns them.
pub fn Waiting.release(edit self, blocks: [BlockId]) -> List<Vote> {
  claim every vote: Vote {
    @has(vote) == (old @has(vote) and not blocks.has(vote.block))
  }

  claim every vote: Vote {
    result.has(vote) == (old @has(vote) and blocks.has(vote.block))
  }

  var released = List<Vote>()
  for at, block in blocks {
    invariant every vote: Vote {
      @has(vote) == (old @has(vote) and not blocks[..at].has(vote.block))
    }

    if @by_block.swap_remove(block) is some(votes) { released.append(votes.keys()) }
  }

  released
}
