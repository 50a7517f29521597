// Draws the tree of blocks from genesis downward, with each block's tallies beside it.
import unicode
import ./committee { Committee }
import ./rounds { tallies }
import ./simulation { Simulation }
import ./tree { BlockId, genesis }
import ./view { Poll, Round }

const bar_width = 10

// Each block shows the votes of the round that decided it, unless `only_round` is given.
pub fn draw_tree(simulation: Simulation, only_round: Round?) -> Text {
  world = simulation.cluster.world
  rounds = if only_round is some(round) {
    List.filled(block_count(simulation), round)
  } else {
    deciding_rounds(simulation)
  }

  var cells = List.filled(rounds.size, List<Text>())
  ids: List<BlockId> = List.filled_by(rounds.size, id => id)
  for round, blocks in ids.group_by(id => rounds[id]) {
    prevotes = tallies(world, Poll { round, step: :prevote }, blocks)
    precommits = tallies(world, Poll { round, step: :precommit }, blocks)
    for at, id in blocks {
      cells[id] = [
        "{round}",
        bar(world.committee, prevotes[at]),
        bar(world.committee, precommits[at]),
      ]
    }
  }

  var rows: List<List<Text>> = [["block", "round", "prevotes", "precommits"]]
  for line in lay_out(simulation) {
    mark = if simulation.is_final(line.id) { "●" } else { "○" }
    label: List<Text> = ["{line.prefix}{mark} #{line.id}"]
    rows.push(
      label + if line.id == genesis { [] } else { cells[line.id] + note(simulation, line.id) }
    )
  }

  unicode.format_table(rows, [:left, :right])
}

fn block_count(simulation: Simulation) -> Size { simulation.cluster.newest_block + 1 }

// For each block, the round that finalized it or a rival. If none has, it's the latest round in
// which a node has voted.
fn deciding_rounds(simulation: Simulation) -> List<Round> {
  tree = simulation.cluster.world.tree
  var rounds = List.filled(block_count(simulation), simulation.cluster.latest_round())
  for id in 1..rounds.size {
    parent = tree.parent(id) else panic("the world has every block")
    if simulation.settled.get(id) is some(settlement) {
      rounds[id] = settlement.finality.round
    } else if not simulation.is_final(parent) {
      rounds[id] = rounds[parent]
    } else if tree.children_of(parent).first_where(rival => simulation.is_final(rival))
        is some(rival) {
      rounds[id] = simulation.settled[rival].finality.round
    }
  }

  rounds
}

// A bar is only empty for no weight, and only full for all of it.
fn bar(committee: Committee, weight: Int) -> Text {
  filled = if weight == 0 { 0 } else { max(Int(i128(weight) * bar_width / committee.total), 1) }
  number = "{weight}".pad_start("{committee.total}".size)
  check = if weight >= committee.threshold() { " ✓" } else { "" }
  "{"█".repeat(filled)}{"·".repeat(bar_width - filled)} {number}{check}"
}

fn note(simulation: Simulation, id: BlockId) -> List<Text> {
  settlement = simulation.settled.get(id) else return []
  if settlement.finality.block != id { return [] }
  ["← {settlement.block_count.with_noun("block", "blocks")} finalized at tick {settlement.tick}"]
}

data Line { prefix: Text, id: BlockId }
data Branch { depth: Size, is_start: Bool, id: BlockId }

// A block's main child continues its column. Its other children are indented, and come first.
fn lay_out(simulation: Simulation) -> List<Line> {
  tree = simulation.cluster.world.tree
  var lengths = List.filled(block_count(simulation), 0)
  for id in reverse 1..lengths.size {
    parent = tree.parent(id) else panic("the world has every block")
    lengths[parent] = max(lengths[parent], lengths[id] + 1)
  }

  var lines = List<Line>()
  var pending: List<Branch> = [Branch { depth: 0, is_start: false, id: genesis }]
  while pending.pop() is some(branch) {
    prefix = if branch.is_start {
      "│ ".repeat(branch.depth - 1) + "├─"
    } else {
      "│ ".repeat(branch.depth)
    }

    lines.push(Line { prefix, id: branch.id })
    children = tree.children_of(branch.id)
    main = children.max_by(id => (simulation.is_final(id), lengths[id], -id)) else continue
    pending.push(Branch { depth: branch.depth, is_start: false, id: main })
    for id in reverse children {
      if id != main {
        pending.push(Branch { depth: branch.depth + 1, is_start: true, id })
      }
    }
  }

  lines
}
