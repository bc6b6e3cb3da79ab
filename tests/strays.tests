import regions { FlowGraph, Strays, analyze, cycle_groups }
import ./model { Drawing, leads_to }
import ./samples { SmallNode, draw, flow_of }

test "a graph may only name its own nodes" {
  expect FlowGraph.new(0, [], 0, 0) fails :unknown_start(0)
  expect FlowGraph.new(-3, [], 0, 0) fails :unknown_start(0)
  expect FlowGraph.new(2, [], -1, 0) fails :unknown_start(-1)
  expect FlowGraph.new(2, [], 0, 2) fails :unknown_end(2)
  bad = each((0, 2), (2, 0), (-1, 0), (0, -1))
  expect FlowGraph.new(2, [(0, 1), bad], 0, 1) fails :bad_edge(1)
}

test "a graph that's too large to number is refused before any memory is taken" {
  expect FlowGraph.new(each(1 << 30, Int.max_value()), [], 0, 0) fails :too_large
}

test "unreachable nodes and dead ends are told apart" {
  // Nothing leads to c, d and e circle forever, and f is on its own.
  strays = flow_of(draw("ab cb bd de ed bg")).strays()
  expect strays == Strays { unreachable: [2, 5], dead_ends: [3, 4, 5] }
  expect "{strays}".ends_with("unreachable [2, 5], dead ends [3, 4, 5]")
}

test "a route may pass through the end or the start" {
  expect flow_of(draw("ab bc ca ab")).strays().is_empty()
}

test "one node with no edges is a route" { expect FlowGraph.new(1, [], 0, 0).strays().is_empty() }

test "grouping and building the tree report every stray, however many there are" {
  graph = FlowGraph.new(25, [], 0, 0)
  others = List.filled_by(24, at => at + 1)
  expected = Strays { unreachable: others, dead_ends: others }
  expect cycle_groups(graph) fails Strays(found) and found == expected
  expect analyze(graph) fails Strays(reported) and reported == expected
}

test "the strays are the model's" (
  edges: List<(SmallNode, SmallNode)>,
  start: SmallNode,
  end: SmallNode,
) {
  drawing = Drawing {
    node_count: 6,
    edges: edges.map(edge => (Int(edge.0), Int(edge.1))),
    start,
    end,
  }

  strays = flow_of(drawing).strays()
  expect strays.unreachable
    == drawing.nodes().filter(node => not leads_to(drawing.edges, start, node))
  expect strays.dead_ends == drawing.nodes().filter(node => not leads_to(drawing.edges, node, end))
}
