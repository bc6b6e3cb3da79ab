// Reuses a junction that a graph already has, where one serves.

part of regions

// Why a node can't be named as a junction.
pub type NamingError = not_a_node(Int) | several_edges_out(Int)

NamingError is Shown {
  fn text(self) -> Text {
    match self {
      :not_a_node(node) => "{node} is named as a junction, but isn't a node"
      :several_edges_out(node) => "{node} is named as a junction, but has more than one edge out"
    }
  }
}

// Like `add_junctions`, given the nodes that are junctions already, in any order and with any
// repeats. It's a call of its own so that callers who name none have no `NamingError` to handle.
pub fn add_or_reuse_junctions(graph: FlowGraph, selection: [Int], junctions: [Int]) -> Joined
    fails Strays | SelectionError | NamingError | JunctionError {
  strays = graph.strays()
  if not strays.is_empty() { fail strays }
  graph.check_selection(selection)
  check_names(graph, junctions)
  add_junctions(graph, selection)
}

fn check_names(graph: FlowGraph, junctions: [Int]) fails NamingError {
  for node in junctions {
    if not 0 <= node < graph.node_count { fail :not_a_node(node) }
    if graph.edges_from(node).size > 1 { fail :several_edges_out(node) }
  }
}
