// Runs graphs of half a million nodes through the built package, in the shapes that would overflow
// a stack or take quadratic time, and checks the answers that each shape is known to have.

import random
import regions { FlowGraph, Kind, Tree }

const size = 500_000
const last = size - 1
const half = size / 2

fn row() -> List<(Int, Int)> { List.filled_by(last, node => (node, node + 1)) }

fn fan() -> List<(Int, Int)> {
  List.filled_by(size - 2, at => (0, at + 1)) + List.filled_by(size - 2, at => (at + 1, last))
}

fn jumps_anywhere() -> List<(Int, Int)> {
  var rng = random.new(1)
  List.filled_by(2 * size, _ => (rng.below(size), rng.below(size)))
}

fn check(is_right: Bool, what: Str) {
  if not is_right { panic("wrong {what}") }
}

fn run(name: Str, edges: [(Int, Int)], root_kind: Kind) -> Tree {
  began = Clock.monotonic()
  tree = regions.analyze(FlowGraph.new(size, edges, 0, last))
  elapsed = Clock.monotonic() - began
  Console.print("{name}: {edges.size} edges, {tree.regions.size} regions, {elapsed.ms()} ms")

  check(tree.regions[0].kind == root_kind, "label")
  check(tree.can_lift(tree.nodes(0)), "verdict on everything")
  check(tree.enclosing([half, 0, last]) == 0, "enclosing region")
  check(tree.can_lift(tree.widen([half - 1, half + 1])), "verdict on a widened selection")
  tree
}

fn main() {
  check(run("a row", row(), :sequence).regions.size == size + 1, "count")
  check(run("a wide choice", fan(), :choice).regions.size == size - 1, "count")

  skips = List.filled_by(half - 1, node => (node, last - node))
  check(run("nested choices", row() + skips, :choice).regions.size == half + 2, "count")

  repeats = skips.map(edge => (edge.1, edge.0))
  check(run("nested loops", row() + repeats, :loop).regions.size == half + 2, "count")

  early_ends = List.filled_by(last, node => (node, last))
  check(run("else-ifs", row() + early_ends, :choice).regions.size == 1, "count")

  retries = List.filled_by(last, node => (node + 1, 0))
  check(run("retries from the start", row() + retries, :loop).regions.size == 1, "count")

  _ = run("random jumps", row() + jumps_anywhere() + [(0, last)], :tangle)

  strays = FlowGraph.new(size, row(), half, half).strays()
  check(strays.unreachable.size == half and strays.dead_ends.size == half - 1, "strays")
}
