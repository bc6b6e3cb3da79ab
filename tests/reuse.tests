import regions {
  Boundary, FlowGraph, JunctionError, NamingError, SelectionError, Strays, add_junctions,
  add_or_reuse_junctions,
}
import ./samples { drawing_of, written }

// Two choices in a row, with junction 7 between them.
fn parted_choices() -> FlowGraph { written(8, "0>1 0>2 1>7 2>7 3>4 3>5 4>6 5>6 7>3", 0, 6) }

test "a junction that isn't named gets another in front of it" {
  joined = add_or_reuse_junctions(parted_choices(), [0, 1, 2], each<List<Int>>([], [4, 6]))
  expect drawing_of(joined.graph)
    == drawing_of(written(9, "0>1 0>2 1>8 2>8 3>4 3>5 4>6 5>6 7>3 8>7", 0, 6))
  expect joined.selection == [0, 1, 2, 8]
  expect drawing_of(add_junctions(parted_choices(), [0, 1, 2]).graph) == drawing_of(joined.graph)
}

test "the first bad name in the list is refused" {
  graph = parted_choices()
  node = each(8, -1, Int.max_value())
  expect add_or_reuse_junctions(graph, [0, 1, 2], [7, node, 3]) fails NamingError.not_a_node(node)
  expect add_or_reuse_junctions(graph, [0, 1, 2], [3, node]) fails NamingError.several_edges_out(3)
  expect add_or_reuse_junctions(graph, [0, 1, 2], [3, 0]) fails NamingError.several_edges_out(3)
}

test "a refused name says which and why" {
  expect "{NamingError.not_a_node(8)}" == "8 is named as a junction, but isn't a node"
  expect "{NamingError.several_edges_out(3)}"
    == "3 is named as a junction, but has more than one edge out"
}

test "parallel edges and self-loops count as edges out, even of a selected node" {
  graph = written(3, each("0>1 1>2 1>2", "0>1 1>1 1>2"), 0, 2)
  expect add_or_reuse_junctions(graph, [each(0, 1)], [1]) fails NamingError.several_edges_out(1)
}

test "the closing link doesn't count as an edge out" {
  expect add_or_reuse_junctions(written(3, "0>1 1>2 2>0", 0, 2), [1], [2]).selection == [1]
}

test "a bad name comes after strays and a bad selection, and before the ways in and out" {
  graph = parted_choices()
  expect add_or_reuse_junctions(written(3, "0>1", 0, 1), [0], [8]) fails Strays { .. }
  expect add_or_reuse_junctions(graph, [], [8]) fails SelectionError.empty
  expect add_or_reuse_junctions(graph, [9], [8]) fails SelectionError.unknown_node(9)
  expect add_or_reuse_junctions(graph, [1, 2], [8]) fails NamingError.not_a_node(8)

  boundary = Boundary { ways_in: [:edge(0), :edge(1)], ways_out: [:edge(2), :edge(3)] }
  expect add_or_reuse_junctions(graph, [1, 2], [7]) fails JunctionError.ways_dont_meet(boundary)
}
