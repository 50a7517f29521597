// All the blocks that a poll backs. A node only needs the deepest one, but an audit can't assume
// that they lie on one path.
import ./tree { BlockId, genesis }
import ./view { Poll, View }

pub type Backing =
  | every_block              // The double voters are enough by themselves.
  | paths_to(List<BlockId>)  // These blocks and their ancestors.

pub fn is_backed(view: View, poll: Poll, block: BlockId) -> Bool {
  ballots = view.ballots(poll)
  weight = view.committee.weigh(voter => match ballots[voter] {
    :absent => false
    :single(tip) => view.tree.is_descendant(tip, block)
    :double(_, _) => true
  })

  weight >= view.committee.threshold()
}

pub fn backing_of(view: View, poll: Poll) -> Backing {
  ballots = view.ballots(poll)
  doubles = view.committee.weigh(voter => ballots[voter] is :double(_, _))
  if doubles >= view.committee.threshold() { return :every_block }
  if not is_backed(view, poll, genesis) { return :paths_to([]) }

  // Any backed block is on the path to a single vote. Newest first, few paths need a search.
  tips = ballots.filter_map(ballot => if ballot is :single(tip) { tip } else { none }).sorted()
  var searched = List<BlockId>(), found = Set<BlockId>()
  for tip in reverse tips {
    if searched.any(other => view.tree.is_descendant(other, tip)) { continue }
    searched.push(tip)
    found.add(view.tree.deepest_where(tip, block => is_backed(view, poll, block)))
  }

  :paths_to(found.keys())
}
