import ./cycles
import ./nesting

// A row of three regions: node 0, a choice from node 1 to node 4, and node 5. The choice is region
// 2, and its branches are regions 3 and 4.
const sample_edges: List<(Int, Int)> = [(0, 1), (1, 2), (1, 3), (2, 4), (3, 4), (4, 5)]

fn sample() -> FlowGraph { FlowGraph.new(6, sample_edges, 0, 5) }

fn layout_of(flow: FlowGraph) -> Layout { nesting.lay_out(flow, cycles.groups(flow)) }

test "a true layout passes" { expect passes(sample(), layout_of(sample())) }

test "a layout fails once the graph has another way into or out of a region" {
  extra = each((2, 3), (0, 4), (2, 5), (5, 0))
  expect not passes(FlowGraph.new(6, sample_edges + [extra], 0, 5), layout_of(sample()))
}

test "a damaged layout fails" {
  var layout = layout_of(sample())
  match each(0..9) {
    0 => layout.regions[2].entry = :edge(1)
    1 => layout.regions[3].exit = :edge(99)
    2 => layout.regions[3].limit += 1  // It overlaps the other branch.
    3 => layout.regions[4].limit += 1  // It sticks out of the choice.
    4 => layout.regions[3].parent = 1
    5 => layout.regions[0].limit -= 1
    6 => layout.order[0] = 1
    7 => layout.owners[2] = 2
    else => layout.regions.clear()
  }

  expect not passes(sample(), layout)
}
