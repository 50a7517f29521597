import ./committee { Weight }
import ./fixtures { calm, committee_of, split }
import ./simulation { Scenario, run }

const weights: List<Weight> = [3, 2, 2, 1, 1]

test "a bar is only empty for no weight, and only full for all of it" {
  committee = committee_of([99])
  expect bar(committee, 0) == "··········  0"
  expect bar(committee, 1) == "█·········  1"
  expect bar(committee, 66) == "██████···· 66"
  expect bar(committee, 67) == "██████···· 67 ✓"
  expect bar(committee, 98) == "█████████· 98 ✓"
  expect bar(committee, 99) == "██████████ 99 ✓"
}

test "before any block is written, there's only genesis" {
  expect draw_tree(run(calm(weights, 0)), none).lines()[1..] == ["● #0"]
}

test "the drawing reads back as the tree, with its finalized path and that path's support" (
  seed: Int,
  is_split: Bool,
) {
  var scenario = calm(weights, 100, seed)
  if is_split {
    scenario.conditions.partitions.push(split(10, 60, [0, 3], [1, 2, 4]))
  }

  simulation = run(scenario)

  // This has the latest block in each column.
  var columns: List<BlockId> = [genesis], seen = Set.of([genesis])
  for line in draw_tree(simulation, none).lines()[2..] {
    (graph, some(rest)) = line.cut('#') else panic("each line has a block")
    id = rest.cut(' ').0.to_int() else panic("each block has a number")
    depth = graph.char_count() / 2 - 1
    expect seen.add(id)
    expect simulation.cluster.world.tree.parent(id)
      == columns[if graph.contains("├") { depth - 1 } else { depth }]
    columns.truncate(depth)
    columns.push(id)

    expect graph.contains("●") == simulation.is_final(id)
    expect (rest.count("✓") == 2) or not simulation.is_final(id)
    expect depth == 0 or not simulation.is_final(id)
  }

  expect seen.size == simulation.cluster.newest_block + 1
}

test "a block shows the round that decided it, or else the one that was asked for" {
  var scenario = Scenario { ..calm(weights, 33), block_interval: 4, forks: 30 }
  scenario.conditions.max_delay = 5
  simulation = run(scenario)
  expect draw_tree(simulation, none) == """
    block    round  prevotes        precommits
    ● #0
    ├─○ #2       1  ·········· 0    ·········· 0
    ● #1         1  ██████████ 9 ✓  ██████████ 9 ✓  ← 1 block finalized at tick 22
    ├─○ #4       2  ·········· 0    ·········· 0
    ○ #3         2  ████████·· 8 ✓  ·········· 0
    ├─○ #5       2  ·········· 0    ·········· 0
    │ ○ #8       2  ·········· 0    ·········· 0
    ○ #6         2  ████████·· 8 ✓  ·········· 0
    ○ #7         2  ████████·· 8 ✓  ·········· 0
    ○ #9         2  ████████·· 8 ✓  ·········· 0
    ├─○ #11      2  ·········· 0    ·········· 0
    ○ #10        2  ████████·· 8 ✓  ·········· 0
    ○ #12        2  ████████·· 8 ✓  ·········· 0
    ├─○ #14      2  ██········ 2    ·········· 0
    ○ #13        2  ███······· 3    ·········· 0

    """
  expect draw_tree(simulation, 2)
    .lines()[3]
    .starts_with("● #1         2  ████████·· 8 ✓  ·········· 0")
}
