// Draws the tree of blocks from genesis downward, with each block's tallies beside it.
import unicode
import ./audit { Audit }
import ./committee { Committee }
import ./simulation { Settlement, Simulation }
import ./tallying { tallies }
import ./tree { Block, BlockId, genesis }
import ./view { Poll, Round, View }

const bar_width = 10

// What there is to draw. Blocks' numbers may have gaps.
data Chart {
  view: read View,
  finalized: read Map<BlockId, Round>,  // Every finalized block but genesis, with its round.
  latest_round: Round,
  notes: Map<BlockId, Text> = Map(),
}

fn Chart.is_final(self, id: BlockId) -> Bool { id == genesis or @finalized.has(id) }

pub fn draw_tree(simulation: Simulation, only_round: Round?) -> Text {
  var finalized = Map<BlockId, Round>(), notes = Map<BlockId, Text>()
  for id, settlement in simulation.settled {
    finalized[id] = settlement.finality.round
    if settlement.finality.block == id { notes[id] = note(settlement) }
  }

  cluster = simulation.cluster
  draw(
    Chart { view: cluster.world, finalized, latest_round: cluster.latest_round(), notes },
    only_round,
  )
}

pub fn draw_audited_tree(audit: Audit, only_round: Round?) -> Text {
  latest_round = audit.view.rounds().last() else 1
  draw(Chart { view: audit.view, finalized: audit.finalized, latest_round }, only_round)
}

data Tally { round: Round, prevotes: Int, precommits: Int }

// Each block shows the votes of the round that decided it, unless `only_round` is given.
fn draw(chart: Chart, only_round: Round?) -> Text {
  view = chart.view
  blocks = view.tree.blocks().sorted()
  rounds = deciding_rounds(chart, blocks)
  var tallied = Map<BlockId, Tally>()
  for round, ids in rounds.keys().group_by(id => only_round else rounds[id]) {
    prevotes = tallies(view, Poll { round, step: :prevote }, ids)
    precommits = tallies(view, Poll { round, step: :precommit }, ids)
    for at, id in ids {
      tallied[id] = Tally { round, prevotes: prevotes[at], precommits: precommits[at] }
    }
  }

  var rows: List<List<Text>> = [["block", "round", "prevotes", "precommits"]]
  for line in lay_out(chart, blocks) {
    mark = if chart.is_final(line.id) { "●" } else { "○" }
    label = "{line.prefix}{mark} #{line.id}"
    var row: List<Text> = if line.id == genesis {
      [label]
    } else {
      tally = tallied[line.id]
      [
        label,
        "{tally.round}",
        bar(view.committee, tally.prevotes),
        bar(view.committee, tally.precommits),
      ]
    }

    if chart.notes.get(line.id) is some(text) { row.push(text) }
    rows.push(row)
  }

  unicode.format_table(rows, [:left, :right])
}

// For each of the blocks, which go from oldest to newest, the round that finalized it or a rival.
// If none has, it's the latest round.
fn deciding_rounds(chart: Chart, blocks: [Block]) -> Map<BlockId, Round> {
  var first_winners = Map<BlockId, Round>()  // By parent, the round of its oldest finalized child.
  for block in reverse blocks {
    if chart.finalized.get(block.id) is some(round) { first_winners[block.parent] = round }
  }

  var rounds = Map<BlockId, Round>()
  for block in blocks {
    rounds[block.id] = if chart.finalized.get(block.id) is some(round) {
      round
    } else if chart.is_final(block.parent) {
      first_winners.get(block.parent) else chart.latest_round
    } else {
      rounds[block.parent]
    }
  }

  rounds
}

// A bar is only empty for no weight, and only full for all of it.
fn bar(committee: Committee, weight: Int) -> Text {
  filled = if weight == 0 { 0 } else { max(Int(i128(weight) * bar_width / committee.total), 1) }
  number = "{weight}".pad_start("{committee.total}".size)
  check = if weight >= committee.threshold() { " ✓" } else { "" }
  "{"█".repeat(filled)}{"·".repeat(bar_width - filled)} {number}{check}"
}

fn note(settlement: Settlement) -> Text {
  "← {settlement.block_count.with_noun("block", "blocks")} finalized at tick {settlement.tick}"
}

data Line { prefix: Text, id: BlockId }
data Branch { depth: Size, is_start: Bool, id: BlockId }

// A block's main child continues its column. Its other children are indented, and come first.
fn lay_out(chart: Chart, blocks: [Block]) -> List<Line> {
  var lengths = Map<BlockId, Int>()
  for block in reverse blocks {
    length = lengths.get_or_insert(block.id, 0) + 1
    edit longest = lengths.get_or_insert(block.parent, 0)
    longest = max(longest, length)
  }

  var lines = List<Line>()
  var pending: List<Branch> = [Branch { depth: 0, is_start: false, id: genesis }]
  while pending.pop() is some(branch) {
    prefix = if branch.is_start {
      "│ ".repeat(branch.depth - 1) + "├─"
    } else {
      "│ ".repeat(branch.depth)
    }

    lines.push(Line { prefix, id: branch.id })
    children = chart.view.tree.children_of(branch.id)
    main = children.max_by(id => (chart.is_final(id), lengths[id], -id)) else continue
    pending.push(Branch { depth: branch.depth, is_start: false, id: main })
    for id in reverse children {
      if id != main {
        pending.push(Branch { depth: branch.depth + 1, is_start: true, id })
      }
    }
  }

  lines
}
