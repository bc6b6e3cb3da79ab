import random
import regions { Boundary, FlowGraph, JunctionError, Joined, add_or_reuse_junctions }
import ./samples {
  drawing_of, drawings, expect_joined, flow_of, parted_choices, pick, selections, written,
}

test "a branch can be given junctions after a smaller branch within it has been" {
  inner = add_or_reuse_junctions(written(5, "0>1 0>3 1>2 1>3 2>3 3>4", 0, 4), [1, 2], [])
  expect_joined(inner, written(6, "0>1 0>3 1>2 1>5 2>5 3>4 5>3", 0, 4), [1, 2, 5])

  outer = add_or_reuse_junctions(inner.graph, [0, 1, 2], [5])
  expect_joined(outer, written(7, "0>1 0>6 1>2 1>5 2>5 3>4 5>6 6>3", 0, 4), [0, 1, 2, 5, 6])

  again = add_or_reuse_junctions(outer.graph, [0, 1, 2], [5, 6])
  expect_joined(again, outer.graph, outer.selection)
}

test "everything that's drawn can be selected, if the junctions are named" {
  graph = parted_choices()
  drawn = [0, 1, 2, 3, 4, 5, 6]
  expect_joined(add_or_reuse_junctions(graph, drawn, [7]), graph, [0, 1, 2, 3, 4, 5, 6, 7])
  expect add_or_reuse_junctions(graph, drawn, []) fails JunctionError.ways_dont_meet(_)
}

test "a junction before a loop's test is taken in, though it's entered from outside too" {
  graph = written(5, "0>4 1>2 2>4 1>3 4>1", 0, 3)
  expect_joined(add_or_reuse_junctions(graph, [1, 2], [4]), graph, [1, 2, 4])
}

test "a refusal gives the ways of the selection with its junctions" {
  ways = Boundary { ways_in: [:edge(0), :edge(1)], ways_out: [:edge(8)] }
  expect add_or_reuse_junctions(parted_choices(), [1, 2], [7]) fails JunctionError.ways_dont_meet(
    ways
  )
}

test "a junction that's shared with an unselected branch stays out" {
  graph = written(6, "0>1 0>2 1>5 1>3 2>5 3>4 5>3", 0, 4)
  ways = Boundary { ways_in: [:edge(0)], ways_out: [:edge(2), :edge(3)] }
  expect add_or_reuse_junctions(graph, [1], [5]) fails JunctionError.ways_dont_meet(ways)
}

test "a row of junctions is taken in up to the first that's shared" {
  graph = written(7, "0>1 1>2 1>3 2>3 3>4 4>5 0>5 5>6", 0, 6)
  expect_joined(add_or_reuse_junctions(graph, [1], [6, 5, 4, 3, 2]), graph, [1, 2, 3, 4])
}

test "a selection whose ways meet takes in no more than the junction that serves" {
  graph = written(4, "0>1 0>1 1>2 2>3", 0, 3)
  expect_joined(add_or_reuse_junctions(graph, [0], [1, 2, 3]), graph, [0, 1])
}

test "the start is only inside if it leads back into the selection" {
  graph = written(4, "0>1 1>2 1>3 2>0", 0, 3)
  expect_joined(add_or_reuse_junctions(graph, [1, 2], [0]), graph, [0, 1, 2])

  ways = Boundary { ways_in: [:edge(1)], ways_out: [:edge(2), :edge(3)] }
  expect add_or_reuse_junctions(
    written(4, "0>1 1>2 2>0 2>3", 0, 3),
    [2],
    [0],
  ) fails JunctionError.ways_dont_meet(ways)
}

test "an end is only inside if it has no edge out" {
  graph = written(3, "0>1 0>2 1>2", 0, 2)
  expect_joined(add_or_reuse_junctions(graph, [0], [1, 2]), graph, [0, 1, 2])

  joined = add_or_reuse_junctions(written(3, "0>1 0>2 1>2 2>2", 0, 2), [0], [1, 2])
  expect_joined(joined, written(4, "0>1 0>3 1>3 2>2 3>2", 0, 2), [0, 1, 3])
}

fn given_junctions(graph: FlowGraph, selection: [Int], named: [Int]) -> Joined? {
  add_or_reuse_junctions(graph, selection, named) catch JunctionError.ways_dont_meet(_) {
    return none
  }
}

test "junctions around any parts of a selection, in any order, never get it refused" {
  var rng = random.new(1)
  for drawing in drawings(100, 8) {
    for selection in selections(drawing) {
      var graph = flow_of(drawing), named = pick(drawing.nameable_nodes(), rng.below(256))
      if given_junctions(graph, selection, named) is none { continue }

      var parts = List.filled_by((1 << selection.size) - 1, bits => pick(selection, bits + 1))
      rng.shuffle(edit parts)
      for part in parts {
        inner = given_junctions(graph, part, named) else continue
        for node in graph.node_count..inner.graph.node_count { named.push(node) }
        graph = inner.graph
        expect add_or_reuse_junctions(graph, selection, named) succeeds
      }
    }
  }
}
