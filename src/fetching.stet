// Why a node gets the votes and blocks that it missed from any peer that has them. The program
// calls nothing here.
import ./ancestry { is_ancestry, is_supplied }
import ./inventory { Inventory }
import ./node { Message, Node, has_taken_in }
import ./tree { Block, BlockId, Tree }
import ./view { Vote }

// The asker's request and the peer's reply both arrive. However far behind the asker is, it then
// holds every vote that the peer has counted, from the round before its own up to the peer's.
pub fn one_catch_up_is_enough(edit asker: Node, edit peer: Node) {
  proved require asker.view.committee == peer.view.committee
  claim every vote: Vote {
    if asker.round - 1 <= vote.poll.round <= peer.round and (old peer).view.has_counted(vote) {
      asker.holds(vote)
    }
  }

  request = asker.requests().first() else return
  if peer.receive(asker.me, request) is some(answer) { asker.receive(peer.me, answer) }
}

// The asker's request and the peer's reply both arrive. That's enough to count every waiting vote
// whose block the peer has, however much of its ancestry was missing.
pub fn one_fetch_is_enough(edit asker: Node, edit peer: Node) {
  claim every vote: Vote {
    if (old asker).waiting.has(vote) and (old peer).view.tree.has(vote.block) {
      asker.view.covers(vote)
    }
  }

  spec before = asker.view.tree
  spec source = peer.view.tree
  some(:fetch(wanted, known)) = asker.requests().last() else return
  reply = peer.receive(asker.me, :fetch(wanted, known))
  if reply is some(answer) { asker.receive(peer.me, answer) }

  spec blocks = if reply is some(:blocks(sent)) { sent } else { List<Block>() }
  prove every id in wanted {
    if source.has(id) { asker.view.tree.has(id) }
  } by {
    is_joined_on(source, before, asker.view.tree, blocks, wanted, known, id)
  }
}

// The asker makes a request, on hearing a message or else unprompted, and the peer replies. However
// their trees differ, no block is sent that the asker had, so a reply doesn't grow with the
// history.
pub fn only_missing_blocks_are_sent(
  edit asker: Node,
  edit peer: Node,
  heard: Message?,
) -> Message? {
  claim if result is some(:blocks(blocks)) {
    every block in blocks { not asker.view.tree.has(block.id) }
  }

  request = if heard is some(message) {
    asker.receive(peer.me, message)
  } else {
    asker.requests().last()
  }

  peer.receive(asker.me, try request)
}

// Each block of an ancestry comes after its parent, so the asker can add every one.
proof fn is_joined_on(
  source: Tree,
  before: Tree,
  after: Tree,
  blocks: [Block],
  wanted: [BlockId],
  known: Inventory,
  id: BlockId,
) {
  require known.lists(before)
  require is_ancestry(source, blocks, wanted, known), is_supplied(id, blocks, known)
  require after.includes(before), has_taken_in(after, before, blocks)
  decreases id
  claim after.has(id)

  if blocks.find_where(block => block.id == id) is some(at) {
    is_joined_on(source, before, after, blocks, wanted, known, blocks[at].parent)
  }
}
