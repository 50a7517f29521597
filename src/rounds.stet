// A round's outcome: when it's complete, and what it could still finalize.
import ./deepest { deepest_backed }
import ./tree { BlockId, Tree, genesis }
import ./view { Ballot, Poll, Round, View }

// What a complete round leaves to the next one.
pub data Outcome {
  prevoted: BlockId,  // The deepest block that the prevotes back.
  estimate: BlockId,  // Its deepest ancestor that the precommits haven't ruled out.
}

// A double voter opposes every block, for the same reason that it supports them all.
pub spec fn opposes(ballot: Ballot, tree: Tree, block: BlockId) -> Bool {
  ballot is :double(_, _) or (ballot is :single(tip) and not tree.descends(tip, block))
}

// A block that a supermajority opposes can't be backed too, unless over a third vote twice.
pub spec fn rules_out(view: View, poll: Poll, block: BlockId) -> Bool {
  view.committee.is_supermajority(
    view.committee.weight_of(voter => opposes(view.ballot(poll, voter), view.tree, block))
  )
}

fn is_ruled_out(view: View, poll: Poll, block: BlockId) -> Bool {
  claim result == rules_out(view, poll, block)

  view.has_enough(poll, tip => not view.tree.is_descendant(tip, block))
}

pub spec fn goes_no_further(ballot: Ballot, tree: Tree, block: BlockId) -> Bool {
  ballot == :single(block) or opposes(ballot, tree, block)
}

// Every block after this one is ruled out, even those that the view doesn't know.
pub spec fn stops_at(view: View, poll: Poll, block: BlockId) -> Bool {
  view.committee.is_supermajority(
    view.committee.weight_of(voter => goes_no_further(view.ballot(poll, voter), view.tree, block))
  )
}

pub fn is_stopped_at(view: View, poll: Poll, block: BlockId) -> Bool {
  claim result == stops_at(view, poll, block)

  view.has_enough(poll, tip => tip == block or not view.tree.is_descendant(tip, block))
}

// The view shows that the round can finalize nothing but the estimate and its ancestors.
pub spec fn concludes(view: View, round: Round, outcome: Outcome) -> Bool {
  precommits = Poll { round, step: :precommit }
  view.tree.has(outcome.prevoted)
    and view.backs(Poll { round, step: :prevote }, outcome.prevoted)
    and stops_at(view, precommits, outcome.prevoted)
    and every block: BlockId {
      if block > outcome.estimate and view.tree.descends(outcome.prevoted, block) {
        rules_out(view, precommits, block)
      }
    }
    and view.tree.descends(outcome.prevoted, outcome.estimate)
}

// Returns none until the round is complete, which is when its precommits can't go past the block
// that its prevotes back.
pub fn outcome_of(view: View, round: Round) -> Outcome? {
  claim never panics
  claim terminates

  spec prevoted_now = deepest_backed(view, Poll { round, step: :prevote })
  claim (result is not none)
    == (prevoted_now is some(block) and stops_at(view, Poll { round, step: :precommit }, block))
  claim if result is some(outcome) {
    concludes(view, round, outcome)
      and view.tree.has(outcome.estimate)
      and outcome.prevoted == prevoted_now
  }

  // The estimate is never a block that's ruled out.
  claim if result is some(outcome) and outcome.estimate != genesis {
    not rules_out(view, Poll { round, step: :precommit }, outcome.estimate)
  }

  precommits = Poll { round, step: :precommit }
  prevoted = try deepest_backed(view, Poll { round, step: :prevote })
  if not is_stopped_at(view, precommits, prevoted) { return none }
  Outcome { prevoted, estimate: deepest_possible(view, precommits, prevoted) }
}

// The deepest ancestor of `start` that the poll hasn't ruled out, or else genesis.
pub fn deepest_possible(view: View, poll: Poll, start: BlockId) -> BlockId {
  proved require view.tree.has(start)
  claim view.tree.descends(start, result) and view.tree.has(result)
  claim result == genesis or not rules_out(view, poll, result)
  claim every block: BlockId {
    if block > result and view.tree.descends(start, block) { rules_out(view, poll, block) }
  }

  found = view.tree.deepest_where(start, block => not is_ruled_out(view, poll, block))
  prove every block: BlockId {
    if block > found and view.tree.descends(start, block) { rules_out(view, poll, block) }
  } by {
    view.tree.ancestors_line_up(start, block, genesis)
    if rules_out(view, poll, found) { descendants_are_ruled_out(view, poll, found, block) }
    prove every child: BlockId {
      if view.tree.parent(child) == found
          and view.tree.descends(start, child)
          and rules_out(view, poll, child) {
        rules_out(view, poll, block)
      }
    } by {
      view.tree.passes_through_child(start, child, block)
    }
  }

  found
}

proof fn descendants_are_ruled_out(view: View, poll: Poll, block: BlockId, descendant: BlockId) {
  require view.tree.descends(descendant, block)
  claim if rules_out(view, poll, block) { rules_out(view, poll, descendant) }

  prove every tip: BlockId {
    if view.tree.descends(tip, descendant) { view.tree.descends(tip, block) }
  } by {
    view.tree.descent_is_transitive(tip, descendant, block)
  }
}
