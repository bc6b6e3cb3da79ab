import regions { Boundary, FlowGraph, LiftError, SelectionError, Strays, analyze, lift }
import ./samples { drawing_of, drawings, flow_of, larger_drawings, one_choice, selections, written }

test "a choice is lifted out, and a stand-in takes its place" {
  lifted = lift(one_choice(), [4, 2, 1, 3, 2])
  expect drawing_of(lifted.piece.graph) == drawing_of(written(4, "0>1 0>2 1>3 2>3", 0, 3))
  expect lifted.piece.old_nodes == [1, 2, 3, 4] and lifted.piece.old_edges == [1, 2, 3, 4]
  expect drawing_of(lifted.rest.graph) == drawing_of(written(3, "0>2 2>1", 0, 1))
  expect lifted.rest.old_nodes == [0, 5] and lifted.rest.old_edges == [0, 5]
  expect lifted.stand_in == 2
}

test "lifting everything leaves just the stand-in" {
  lifted = lift(one_choice(), [0, 1, 2, 3, 4, 5])
  expect drawing_of(lifted.piece.graph) == drawing_of(one_choice())
  expect drawing_of(lifted.rest.graph) == drawing_of(written(1, "", 0, 0))
}

// The ways in and out that a lift is refused with.
fn refusal(graph: FlowGraph, selection: [Int]) -> Boundary? {
  _ = lift(graph, selection) catch LiftError { boundary } { return boundary }
  none
}

test "two branches are refused, with their ways in and out" {
  boundary = Boundary { ways_in: [:edge(1), :edge(2)], ways_out: [:edge(3), :edge(4)] }
  expect refusal(one_choice(), [2, 3]) == boundary

  error = LiftError { boundary }
  expect "{error}".ends_with("ways in [edge(1), edge(2)], ways out [edge(3), edge(4)]")
}

test "a bad selection can't be lifted" {
  expect lift(one_choice(), []) fails SelectionError.empty
  node = each(6, -1, Int.max_value())
  expect lift(one_choice(), [node]) fails SelectionError.unknown_node(node)
}

test "strays are reported before the selection is looked at" {
  selection = each<List<Int>>([1], [0], [], [9])
  expect lift(written(4, "0>1 0>2 3>1", 0, 1), selection) fails Strays {
    unreachable: [3],
    dead_ends: [2],
  }
}

test "a lift succeeds just when the tree says that it can, and gives the model's graphs" {
  for drawing in drawings(100, 8) {
    graph = flow_of(drawing)
    tree = analyze(graph)
    for selection in selections(drawing) {
      jumbled = selection.reversed() + selection
      if not tree.can_lift(selection) {
        expect refusal(graph, jumbled) == tree.boundary(selection)
        continue
      }

      lifted = lift(graph, jumbled)
      expect drawing_of(lifted.piece.graph) == drawing.piece(selection)
      expect drawing_of(lifted.rest.graph) == drawing.rest(selection)
      expect lifted.stand_in == drawing.node_count - selection.size

      between = drawing.edges_between(selection)
      expect lifted.piece.old_nodes == selection and lifted.piece.old_edges == between
      expect lifted.rest.old_nodes == drawing.nodes().filter(node => not selection.has(node))
      expect lifted.rest.old_edges
        == List.filled_by(drawing.edges.size, e => e).filter(e => not between.has(e))
    }
  }
}

test "neither the piece nor the rest has a stray" {
  for drawing in drawings(100, 9) + larger_drawings(10) {
    tree = analyze(flow_of(drawing))
    for id in 0..tree.regions.size {
      lifted = lift(tree.graph, tree.nodes(id))
      expect not drawing_of(lifted.piece.graph).has_strays()
      expect not drawing_of(lifted.rest.graph).has_strays()
    }
  }
}
