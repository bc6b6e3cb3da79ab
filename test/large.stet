// Runs graphs of half a million nodes through the built package, in the shapes that would overflow
// a stack or take quadratic time, and checks the answers that each shape is known to have.

import random
import regions { FlowGraph, Kind, Tree }

const size = 500_000
const last = size - 1
const half = size / 2

fn row() -> List<(Int, Int)> { List.filled_by(last, node => (node, node + 1)) }

fn fan() -> List<(Int, Int)> {
  List.filled_by(size - 2, at => (0, at + 1)) + List.filled_by(size - 2, at => (at + 1, last))
}

fn jumps_anywhere() -> List<(Int, Int)> {
  var rng = random.new(1)
  List.filled_by(2 * size, _ => (rng.below(size), rng.below(size)))
}

fn check(is_right: Bool, what: Str) {
  if not is_right { panic("wrong {what}") }
}

fn run(name: Str, edges: [(Int, Int)], root_kind: Kind) -> Tree {
  began = Clock.monotonic()
  tree = regions.analyze(FlowGraph.new(size, edges, 0, last))
  elapsed = Clock.monotonic() - began
  Console.print("{name}: {edges.size} edges, {tree.regions.size} regions, {elapsed.ms()} ms")

  check(tree.regions[0].kind == root_kind, "label")
  check(tree.can_lift(tree.nodes(0)), "verdict on everything")
  check(tree.enclosing([half, 0, last]) == 0, "enclosing region")
  check(tree.can_lift(tree.widen([half - 1, half + 1])), "verdict on a widened selection")
  tree
}

// Gives a selection junctions, lifts it and puts it back, and puts the whole graph inside itself.
fn run_edits(name: Str, edges: [(Int, Int)], selection: [Int], junctions: Int) {
  graph = FlowGraph.new(size, edges, 0, last)
  began = Clock.monotonic()
  joined = regions.add_junctions(graph, selection)
  lifted = regions.lift(joined.graph, joined.selection)
  back = regions.put_in(lifted.rest.graph, lifted.stand_in, lifted.piece.graph).graph
  doubled = regions.put_in(graph, 0, graph).graph
  elapsed = Clock.monotonic() - began
  Console.print("editing {name}: {edges.size} edges, {elapsed.ms()} ms")

  check(joined.graph.node_count == size + junctions, "count of junctions")
  old_nodes = lifted.rest.old_nodes + lifted.piece.old_nodes
  old_edges = lifted.rest.old_edges + lifted.piece.old_edges
  restored = back.edges.map(edge => (old_nodes[edge.0], old_nodes[edge.1]))
  check(back.edges.size == joined.graph.edges.size, "count of edges after putting back")
  check(restored == old_edges.map(e => joined.graph.edges[e]), "edges after putting back")
  check(doubled.node_count == 2 * size - 1 and doubled.strays().is_empty(), "graph inside itself")
}

// Names every node but the start, twice over, and then asks again in the graph that comes back.
fn run_reuse(name: Str, edges: [(Int, Int)], selection: [Int], new_count: Int) {
  graph = FlowGraph.new(size, edges, 0, last)
  named = List.filled_by(2 * last, at => 1 + at / 2)
  added = List.filled_by(new_count, at => size + at)
  began = Clock.monotonic()
  joined = regions.add_or_reuse_junctions(graph, selection, named)
  again = regions.add_or_reuse_junctions(joined.graph, selection, named + added)
  elapsed = Clock.monotonic() - began
  Console.print("reusing in {name}: {edges.size} edges, {elapsed.ms()} ms")

  check(joined.graph.node_count == size + new_count, "count of new junctions")
  check(joined.selection.size == selection.size + 1, "count of selected nodes")
  check(again.graph.edges == joined.graph.edges, "graph after asking again")
  check(again.selection == joined.selection, "selection after asking again")
}

// Names all but the start and the last two nodes, so that nearly every node is a junction.
fn run_inside(name: Str, edges: [(Int, Int)], selection: [Int], expected: [Int]) {
  graph = FlowGraph.new(size, edges, 0, last)
  named = List.filled_by(size - 3, at => last - 2 - at)
  began = Clock.monotonic()
  joined = regions.add_or_reuse_junctions(graph, selection, named)
  elapsed = Clock.monotonic() - began
  Console.print("taking in {name}: {edges.size} edges, {elapsed.ms()} ms")

  check(joined.graph.node_count == size + expected.count(node => node >= size), "count of nodes")
  check(joined.selection == expected, "nodes taken in")
}

fn main() {
  check(run("a row", row(), :sequence).regions.size == size + 1, "count")
  check(run("a wide choice", fan(), :choice).regions.size == size - 1, "count")

  skips = List.filled_by(half - 1, node => (node, last - node))
  check(run("nested choices", row() + skips, :choice).regions.size == half + 2, "count")

  repeats = skips.map(edge => (edge.1, edge.0))
  check(run("nested loops", row() + repeats, :loop).regions.size == half + 2, "count")

  early_ends = List.filled_by(last, node => (node, last))
  check(run("else-ifs", row() + early_ends, :choice).regions.size == 1, "count")

  retries = List.filled_by(last, node => (node + 1, 0))
  check(run("retries from the start", row() + retries, :loop).regions.size == 1, "count")

  _ = run("random jumps", row() + jumps_anywhere() + [(0, last)], :tangle)

  all_but_end = List.filled_by(last, node => last - 1 - node)
  run_edits("a row", row(), all_but_end[..half], 0)
  run_edits("a wide choice", fan(), all_but_end + all_but_end, 1)
  run_edits("the end of a wide choice", fan(), [last], 1)
  run_edits("retries from the start", row() + retries, [0], 1)
  run_edits("else-ifs with two ways in", row() + early_ends + [(0, 1)], all_but_end[..last - 1], 2)
  run_edits("random jumps", row() + jumps_anywhere(), all_but_end + [last], 0)

  run_reuse("a wide choice", fan(), all_but_end, 0)
  run_reuse("a wide choice whose end leads on", fan() + [(last, 0)], all_but_end, 2)

  rising = all_but_end.reversed()
  run_inside("a row between two nodes", row(), [0, last - 1], rising)
  run_inside("a row that ends a branch", row() + [(0, last - 1)], [0], rising[..last - 1] + [size])
  run_inside("a row that's entered all along", row() + fan()[..size - 2], [0, last - 1], rising)

  strays = FlowGraph.new(size, row(), half, half).strays()
  check(strays.unreachable.size == half and strays.dead_ends.size == half - 1, "strays")
}
