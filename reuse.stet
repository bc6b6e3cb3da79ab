// Reuses a junction that a graph already has, where one serves.

part of regions

// Why a node can't be named as a junction.
pub type NamingError = not_a_node(Int) | several_edges_out(Int)

NamingError is Shown {
  fn text(self) -> Text {
    match self {
      :not_a_node(node) => "{node} is named as a junction, but isn't a node"
      :several_edges_out(node) => "{node} is named as a junction, but has more than one edge out"
    }
  }
}

// Like `add_junctions`, given the nodes that are junctions already, in any order and with any
// repeats. If one serves for the ways out, it joins the selection in place of a new one. This is a
// call of its own so that callers who name none have no `NamingError` to handle.
pub fn add_or_reuse_junctions(graph: FlowGraph, selection: [Int], junctions: [Int]) -> Joined
    fails Strays | SelectionError | NamingError | JunctionError {
  strays = graph.strays()
  if not strays.is_empty() { fail strays }
  graph.check_selection(selection)
  check_names(graph, junctions)
  match junction_to_reuse(graph, selection, junctions) {
    some(junction) => add_junctions(graph, selection + [junction])
    none => add_junctions(graph, selection)
  }
}

fn check_names(graph: FlowGraph, junctions: [Int]) fails NamingError {
  for node in junctions {
    if not 0 <= node < graph.node_count { fail :not_a_node(node) }
    if graph.edges_from(node).size > 1 { fail :several_edges_out(node) }
  }
}

fn junction_to_reuse(graph: FlowGraph, selection: [Int], junctions: [Int]) -> Int? {
  boundary = graph.boundary(selection)
  if boundary.ways_out.size <= 1 or not can_gather(graph, boundary, proof_only(selection)) {
    return none
  }

  junction = graph.target(boundary.ways_out[0])
  if not junctions.has(junction) { return none }

  // Taking it in has to leave one way out, and mustn't change what's done about the ways in. It
  // could bring ways in of its own, or hide one by leading back into the selection.
  wider = graph.boundary(selection + [junction])
  keeps_ways_in = if boundary.ways_in.size > 1 {
    Set.of(wider.ways_in) == Set.of(boundary.ways_in)
  } else {
    wider.ways_in.size == 1
  }

  if keeps_ways_in and wider.ways_out.size == 1 { junction } else { none }
}
