import random
import regions {
  Boundary, FlowGraph, JunctionError, NamingError, SelectionError, Strays, add_junctions,
  add_or_reuse_junctions, analyze, put_in,
}
import ./samples {
  drawing_of, drawings, expect_joined, flow_of, parted_choices, pick, selections, written,
}

fn expect_nothing_added(graph: FlowGraph, selection: [Int], junctions: [Int], expected: [Int]) {
  expect_joined(add_or_reuse_junctions(graph, selection, junctions), graph, expected)
}

test "a named junction is taken into the selection" {
  selection = each<List<Int>>([0, 1, 2], [7, 2, 1, 0])
  expect_nothing_added(parted_choices(), selection, [7], [0, 1, 2, 7])
}

test "a junction that isn't named gets another in front of it" {
  joined = add_or_reuse_junctions(parted_choices(), [0, 1, 2], each<List<Int>>([], [4, 6]))
  expect drawing_of(joined.graph)
    == drawing_of(written(9, "0>1 0>2 1>8 2>8 3>4 3>5 4>6 5>6 7>3 8>7", 0, 6))
  expect joined.selection == [0, 1, 2, 8]
  expect drawing_of(add_junctions(parted_choices(), [0, 1, 2]).graph) == drawing_of(joined.graph)
}

test "a junction is added where none serves, and reused the next time" {
  joined = add_or_reuse_junctions(parted_choices(), [3, 4, 5], [7, 7])
  expect drawing_of(joined.graph)
    == drawing_of(written(9, "0>1 0>2 1>7 2>7 3>4 3>5 4>8 5>8 7>3 8>6", 0, 6))
  expect joined.selection == [3, 4, 5, 8]
  expect_nothing_added(joined.graph, [3, 4, 5], [8, 7], [3, 4, 5, 8])
}

test "the ways in still get a new junction when the ways out reuse one" {
  joined = add_or_reuse_junctions(written(5, "0>1 0>1 1>2 1>3 2>3 3>4", 0, 4), [1, 2], [3])
  expect drawing_of(joined.graph) == drawing_of(written(6, "0>5 0>5 1>2 1>3 2>3 3>4 5>1", 0, 4))
  expect joined.selection == [1, 2, 3]
}

test "the junction that ends a lifted piece is reused" {
  expect_nothing_added(written(4, "0>1 0>2 1>3 2>3", 0, 3), [0, 1, 2], [3], [0, 1, 2, 3])
}

test "a side with one way takes in no junction" {
  expect_nothing_added(written(3, "0>1 1>2", 0, 2), [0], [1], [0])
}

test "a junction that another branch arrives at doesn't serve" {
  joined = add_or_reuse_junctions(written(4, "0>1 1>2 1>2 0>2 2>3", 0, 3), [1], [2])
  expect drawing_of(joined.graph) == drawing_of(written(5, "0>1 1>4 1>4 0>2 2>3 4>2", 0, 3))
  expect joined.selection == [1, 4]
}

test "a junction that starts an outer loop doesn't serve" {
  joined = add_or_reuse_junctions(written(3, "0>1 1>2 2>0 2>0", 0, 1), [2], [0])
  expect drawing_of(joined.graph) == drawing_of(written(4, "0>1 1>2 2>3 2>3 3>0", 0, 1))
  expect joined.selection == [2, 3]
}

test "a junction that both finishes and leads on doesn't serve" {
  joined = add_or_reuse_junctions(written(3, "0>1 1>2 1>2 2>0", 0, 2), [1], [2])
  expect drawing_of(joined.graph) == drawing_of(written(4, "0>1 1>3 1>3 2>0 3>2", 0, 2))
  expect joined.selection == [1, 3]
}

test "a junction whose edge is one of several ways in doesn't serve" {
  joined = add_or_reuse_junctions(written(2, "0>1 0>1 1>0", 0, 1), [0], [1])
  expect drawing_of(joined.graph) == drawing_of(written(4, "0>3 0>3 1>2 2>0 3>1", 2, 1))
  expect joined.selection == [0, 3]
}

test "a loop's body doesn't take in the end that repeats it" {
  graph = written(3, "0>1 1>2 2>1 2>1", 0, 1)
  joined = add_or_reuse_junctions(graph, [2], each<List<Int>>([1], []))
  expect drawing_of(joined.graph) == drawing_of(written(4, "0>1 1>2 2>3 2>3 3>1", 0, 1))
  expect joined.selection == [2, 3]
}

test "an end with a self-loop isn't taken in" {
  joined = add_or_reuse_junctions(written(2, "0>1 0>1 1>1", 0, 1), [0], [1])
  expect drawing_of(joined.graph) == drawing_of(written(3, "0>2 0>2 1>1 2>1", 0, 1))
  expect joined.selection == [0, 2]
}

test "the first bad name in the list is refused" {
  graph = parted_choices()
  node = each(8, -1, Int.max_value())
  expect add_or_reuse_junctions(graph, [0, 1, 2], [7, node, 3]) fails NamingError.not_a_node(node)
  expect add_or_reuse_junctions(graph, [0, 1, 2], [3, node]) fails NamingError.several_edges_out(3)
  expect add_or_reuse_junctions(graph, [0, 1, 2], [3, 0]) fails NamingError.several_edges_out(3)
}

test "a refused name says which and why" {
  expect "{NamingError.not_a_node(8)}" == "8 is named as a junction, but isn't a node"
  expect "{NamingError.several_edges_out(3)}"
    == "3 is named as a junction, but has more than one edge out"
}

test "parallel edges and self-loops count as edges out, even of a selected node" {
  graph = written(3, each("0>1 1>2 1>2", "0>1 1>1 1>2"), 0, 2)
  expect add_or_reuse_junctions(graph, [each(0, 1)], [1]) fails NamingError.several_edges_out(1)
}

test "an end with two edges out can't be named" {
  graph = written(2, each("0>1 1>0 1>0", "0>1 1>0 1>1"), 0, 1)
  expect add_or_reuse_junctions(graph, [0], [1]) fails NamingError.several_edges_out(1)
}

test "a junction that's put in at a branch makes a choice, and can no longer be named" {
  piece = written(4, "0>1 0>2 1>3 2>3", 0, 3)
  placed = put_in(written(2, "0>1 0>1", 0, 1), 0, piece)
  end = placed.new_nodes[piece.end]
  selection = [each(0..5)]
  expect add_or_reuse_junctions(placed.graph, selection, [end]) fails NamingError.several_edges_out(
    end
  )
  expect add_or_reuse_junctions(placed.graph, [end], []) succeeds
}

test "the closing link doesn't count as an edge out" {
  expect add_or_reuse_junctions(written(3, "0>1 1>2 2>0", 0, 2), [1], [2]).selection == [1]
}

test "a bad name comes after strays and a bad selection, and before the ways in and out" {
  graph = parted_choices()
  expect add_or_reuse_junctions(written(3, "0>1", 0, 1), [0], [8]) fails Strays { .. }
  expect add_or_reuse_junctions(graph, [], [8]) fails SelectionError.empty
  expect add_or_reuse_junctions(graph, [9], [8]) fails SelectionError.unknown_node(9)
  expect add_or_reuse_junctions(graph, [1, 2], [8]) fails NamingError.not_a_node(8)

  boundary = Boundary { ways_in: [:edge(0), :edge(1)], ways_out: [:edge(8)] }
  expect add_or_reuse_junctions(graph, [1, 2], [7]) fails JunctionError.ways_dont_meet(boundary)
}

test "junctions are taken in, reused, added or refused as in the model" {
  var rng = random.new(1)
  for drawing in drawings(100, 8) {
    graph = flow_of(drawing)
    tree = analyze(graph)
    nameable = drawing.nameable_nodes()
    for selection in selections(drawing) {
      jumbled = selection.reversed() + selection
      for named in [nameable.reversed() + nameable, pick(nameable, rng.below(256))] {
        nodes = drawing.with_inside(selection, named)
        if drawing.with_junctions(nodes, named) is some(expected) {
          joined = add_or_reuse_junctions(graph, jumbled, named)
          expect (drawing_of(joined.graph), joined.selection) == expected
        } else {
          ways = tree.boundary(nodes)
          expect add_or_reuse_junctions(graph, jumbled, named) fails JunctionError.ways_dont_meet(
            ways
          )
        }
      }
    }
  }
}

test "naming junctions never costs more, and naming none changes nothing" {
  for drawing in drawings(100, 8) {
    graph = flow_of(drawing)
    for selection in selections(drawing) {
      plain = add_junctions(graph, selection) catch JunctionError.ways_dont_meet(ways) {
        expect add_or_reuse_junctions(graph, selection, []) fails JunctionError.ways_dont_meet(ways)
        continue
      }

      expect_joined(add_or_reuse_junctions(graph, selection, []), plain.graph, plain.selection)
      joined = add_or_reuse_junctions(graph, selection, drawing.nameable_nodes())
      expect joined.graph.node_count <= plain.graph.node_count
    }
  }
}

test "naming junctions does no harm, and asking again adds nothing" {
  for drawing in drawings(100, 8) {
    graph = flow_of(drawing)
    for selection in selections(drawing) {
      for named in [List<Int>(), drawing.nameable_nodes()] {
        joined = add_or_reuse_junctions(
          graph, selection, named,
        ) catch JunctionError.ways_dont_meet(_) {
          continue
        }

        after = drawing_of(joined.graph)
        expect after.without_nodes_from(drawing.node_count) == drawing
        expect not after.has_strays()
        expect after.has_one_way_in_and_out(joined.selection)
        for node in joined.selection.filter(node => not selection.has(node)) {
          expect named.has(node) or node >= drawing.node_count
          expect after.links().count(link => link.0 == node) == 1
        }

        added = after.nodes().filter(node => node >= drawing.node_count)
        expect_nothing_added(joined.graph, selection, named + added, joined.selection)
      }
    }
  }
}
