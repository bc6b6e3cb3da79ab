// A user's program, whose proofs rely on the package's. test/importer.sh proves it from outside.

must only panic explicitly

import regions { FlowGraph, Kind, Tree }

fn tree_of(graph: FlowGraph) -> Tree {
  claim never panics
  claim terminates
  claim succeeds == graph.is_all_on_routes()

  regions.analyze(graph)
}

// The `must` line asks for a proof that this index is in range.
fn kind_around(tree: Tree, selection: [Int]) -> Kind {
  tree.regions[tree.enclosing(selection)].kind
}

fn main() {
  tree = tree_of(FlowGraph.new(2, [(0, 1)], 0, 1))
  _ = kind_around(tree, [0])
}
