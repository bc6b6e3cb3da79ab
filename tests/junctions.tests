import regions {
  Boundary, FlowGraph, JunctionError, SelectionError, Strays, add_junctions, analyze, lift,
}
import ./samples { drawing_of, drawings, flow_of, selections, written }

// Two choices in a row, which share node 3.
fn two_choices() -> FlowGraph { written(7, "0>1 0>2 1>3 2>3 3>4 3>5 4>6 5>6", 0, 6) }

fn loop_at_start() -> FlowGraph { written(3, "0>1 1>0 1>2", 0, 2) }

// The ways in and out that junctions are refused with.
fn refusal(graph: FlowGraph, selection: [Int]) -> Boundary? {
  _ = add_junctions(graph, selection) catch JunctionError.ways_dont_meet(boundary) {
    return boundary
  }

  none
}

test "a junction lets the first of two choices be lifted" {
  joined = add_junctions(two_choices(), [0, 1, 2])
  expect drawing_of(joined.graph)
    == drawing_of(written(8, "0>1 0>2 1>7 2>7 3>4 3>5 4>6 5>6 7>3", 0, 6))
  expect joined.selection == [0, 1, 2, 7]

  lifted = lift(joined.graph, joined.selection)
  expect drawing_of(lifted.piece.graph) == drawing_of(written(4, "0>1 0>2 1>3 2>3", 0, 3))
  expect drawing_of(lifted.rest.graph) == drawing_of(written(5, "0>1 0>2 1>3 2>3 4>0", 4, 3))
}

test "the way in's junction comes first, and stays outside the selection" {
  joined = add_junctions(two_choices(), [3, 4, 5])
  expect drawing_of(joined.graph)
    == drawing_of(written(9, "0>1 0>2 1>7 2>7 3>4 3>5 4>8 5>8 7>3 8>6", 0, 6))
  expect joined.selection == [3, 4, 5, 8]
}

test "a side with one way gets no junction" {
  joined = add_junctions(two_choices(), [1])
  expect drawing_of(joined.graph) == drawing_of(two_choices()) and joined.selection == [1]
}

test "ways in that arrive at two nodes are refused" {
  boundary = Boundary { ways_in: [:edge(0), :edge(1)], ways_out: [:edge(2), :edge(3)] }
  expect refusal(two_choices(), [1, 2]) == boundary

  error = JunctionError.ways_dont_meet(boundary)
  expect "{error}".ends_with("ways in [edge(0), edge(1)], ways out [edge(2), edge(3)]")
}

test "a loop with a break gets one way out" {
  joined = add_junctions(written(4, "0>1 1>0 0>3 1>2 2>3", 0, 3), [0, 1, 2])
  expect drawing_of(joined.graph) == drawing_of(written(5, "0>1 1>0 0>4 1>2 2>4 4>3", 0, 3))
  expect joined.selection == [0, 1, 2, 4]
}

test "a junction that the closing link goes to is the new start" {
  joined = add_junctions(loop_at_start(), [0])
  expect drawing_of(joined.graph) == drawing_of(written(4, "0>1 1>3 1>2 3>0", 3, 2))
  expect joined.selection == [0]
}

test "finishing isn't the same as going back to the start" {
  expect refusal(loop_at_start(), [1, 2])
    == Boundary { ways_in: [:edge(0)], ways_out: [:closing, :edge(1)] }
}

test "a bad selection can't be given junctions" {
  expect add_junctions(two_choices(), []) fails SelectionError.empty
  node = each(7, -1, Int.max_value())
  expect add_junctions(two_choices(), [0, node]) fails SelectionError.unknown_node(node)
}

test "strays are reported before junctions are thought of" {
  selection = each<List<Int>>([1], [0], [], [9])
  expect add_junctions(written(4, "0>1 0>2 3>1", 0, 1), selection) fails Strays {
    unreachable: [3],
    dead_ends: [2],
  }
}

test "junctions are added or refused as in the model" {
  for drawing in drawings(100, 8) {
    graph = flow_of(drawing)
    tree = analyze(graph)
    for selection in selections(drawing) {
      jumbled = selection.reversed() + selection
      if drawing.with_junctions(selection) is some(expected) {
        joined = add_junctions(graph, jumbled)
        expect (drawing_of(joined.graph), joined.selection) == expected
      } else {
        expect refusal(graph, jumbled) == tree.boundary(selection)
      }
    }
  }
}

test "junctions change no route, make no stray, and let the selection be lifted" {
  for drawing in drawings(100, 8) {
    for selection in selections(drawing) {
      joined = add_junctions(flow_of(drawing), selection) catch JunctionError.ways_dont_meet(_) {
        continue
      }

      after = drawing_of(joined.graph)
      expect after.without_nodes_from(drawing.node_count) == drawing
      expect not after.has_strays()
      expect after.has_one_way_in_and_out(joined.selection)
    }
  }
}

// This would no longer compile if `add_junctions` gained a way to fail.
test "a caller who names no junctions can handle every failure without an else" {
  graph = two_choices()
  var reason = ""
  _ = add_junctions(graph, [1, 2]) catch error {
    reason = match error {
      Strays(_) => "strays"
      SelectionError(_) => "selection"
      JunctionError(:ways_dont_meet(_)) => "ways"
      JunctionError(:too_large) => "size"
    }
  }

  expect reason == "ways"
}
