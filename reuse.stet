// Reuses the junctions that a graph already has.

part of regions

// Why a node can't be named as a junction.
pub type NamingError = not_a_node(Int) | several_edges_out(Int)

NamingError is Shown {
  fn text(self) -> Text {
    match self {
      :not_a_node(node) => "{node} is named as a junction, but isn't a node"
      :several_edges_out(node) => "{node} is named as a junction, but has more than one edge out"
    }
  }
}

pub spec fn has_several_edges_out(graph: FlowGraph, node: Int) -> Bool {
  opaque
  any a in 0..graph.edges.size {
    any b in 0..graph.edges.size {
      a != b and graph.edges[a].0 == node and graph.edges[b].0 == node
    }
  }
}

pub spec fn can_be_named(graph: FlowGraph, node: Int) -> Bool {
  graph.has_node(node) and not has_several_edges_out(graph, node)
}

// Whether an error gives the first node in a list that can't be named, and the reason.
pub spec fn is_first_bad_name(graph: FlowGraph, error: NamingError, junctions: [Int]) -> Bool {
  first = junctions.find_where(node => not can_be_named(graph, node)) else return false
  match error {
    :not_a_node(node) => node == junctions[first] and not graph.has_node(node)
    :several_edges_out(node) => node == junctions[first] and has_several_edges_out(graph, node)
  }
}

// Such a node chooses between finishing and going on, so it's no junction, even if it's named.
pub spec fn is_end_with_edge_out(graph: FlowGraph, node: Int) -> Bool {
  node == graph.end and any e in 0..graph.edges.size { graph.edges[e].0 == node }
}

// The named nodes that count as junctions.
pub spec fn junctions_among(graph: FlowGraph, named: [Int]) -> [Int] {
  opaque

  claim every node: Int {
    result.has(node) == (named.has(node) and not is_end_with_edge_out(graph, node))
  }

  named.filter(node => not is_end_with_edge_out(graph, node))
}

spec fn are_junctions(graph: FlowGraph, nodes: [Int]) -> Bool {
  every node in nodes {
    can_be_named(graph, node) and not is_end_with_edge_out(graph, node)
  }
}

// Whether a selection's several ways out arrive at a node that makes no choice, and with that node
// it has one way out and the same ways in.
pub spec fn serves(graph: FlowGraph, selection: [Int], node: Int) -> Bool {
  opaque
  wider = selection + [node]
  ways_meet(graph, selection)
    and has_several_ways_out(graph, selection)
    and (any link: Link { graph.leaves(link, selection) and graph.head(link) == node })
    and not is_end_with_edge_out(graph, node)
    and (any exit: Link { graph.is_only_way_out(exit, wider) })
    and every link: Link { graph.enters(link, wider) == graph.enters(link, selection) }
}

// A selection, with the named junction that serves it if there is one.
pub spec fn with_reused(graph: FlowGraph, selection: [Int], junctions: [Int]) -> [Int] {
  claim every node: Int {
    if result.has(node) and not selection.has(node) {
      junctions.has(node) and not is_end_with_edge_out(graph, node)
    }
  }

  at = junctions.find_where(node => serves(graph, selection, node)) else return selection
  selection + [junctions[at]]
}

// A selection, with all of the named junctions that it takes in.
pub spec fn with_taken_in(graph: FlowGraph, selection: [Int], junctions: [Int]) -> [Int] {
  if ways_meet(graph, selection) {
    with_reused(graph, selection, junctions)
  } else {
    with_inside(graph, selection, junctions_among(graph, junctions))
  }
}

// Like `add_junctions`, given the nodes that are junctions already, in any order and with any
// repeats. If one serves for the ways out, it joins the selection in place of a new one. If the
// ways don't meet, all of those that are inside the selection join it. This is a call of its own so
// that callers who name none have no `NamingError` to handle.
pub fn add_or_reuse_junctions(graph: FlowGraph, selection: [Int], junctions: [Int]) -> Joined
    fails Strays | SelectionError | NamingError | JunctionError {
  spec has_good_names = every node in junctions { can_be_named(graph, node) }
  spec nodes = with_taken_in(graph, selection, junctions)
  spec is_too_large =
    max(graph.node_count, graph.edges.size) + junction_count(graph, nodes) >= 1 << 30

  claim never panics except [flow.network_has_wrong_size]
  claim terminates
  claim succeeds
    == (graph.is_all_on_routes()
      and graph.is_selection(selection)
      and has_good_names
      and (ways_meet(graph, selection) or ways_meet(graph, nodes))
      and not is_too_large)
  claim (fails Strays(_)) == not graph.is_all_on_routes()
  claim if fails Strays(found) { graph.are_strays(found) }
  claim if fails SelectionError(error) { graph.is_fault_of(error, selection) }
  claim (fails NamingError(_))
    == (graph.is_all_on_routes() and graph.is_selection(selection) and not has_good_names)
  claim if fails NamingError(error) { is_first_bad_name(graph, error, junctions) }
  claim if fails JunctionError.ways_dont_meet(ways) {
    graph.is_selection(selection)
      and not ways_meet(graph, selection)
      and not ways_meet(graph, nodes)
      and graph.is_boundary(ways, nodes)
  }

  claim if fails JunctionError.too_large { is_too_large }
  claim if succeeds { result.is_made_of(graph, nodes) }

  // No route is added or lost, and `lift` takes what comes back.
  claim if succeeds {
    only_adds_junctions(result.graph, graph) and result.graph.is_all_on_routes()
  }

  claim if succeeds {
    result.graph.is_selection(result.selection) and result.graph.is_liftable(result.selection)
  }

  // The selection only gains junctions, and never the choice between finishing and going on.
  claim if succeeds {
    every node in result.selection {
      selection.has(node) or junctions.has(node) or node >= graph.node_count
    }
  }

  claim if succeeds and result.selection.has(graph.end) and not selection.has(graph.end) {
    every edge in graph.edges { edge.0 != graph.end }
  }

  strays = graph.strays()
  if not strays.is_empty() { fail strays }
  graph.check_selection(selection)
  check_names(graph, junctions)
  add_junctions(graph, take_in(graph, selection, junctions))
}

fn check_names(graph: FlowGraph, junctions: [Int]) fails NamingError {
  claim never panics
  claim succeeds == every node in junctions { can_be_named(graph, node) }
  claim if fails NamingError(error) { is_first_bad_name(graph, error, junctions) }

  for node in junctions {
    if not 0 <= node < graph.node_count { fail :not_a_node(node) }
    if graph.edges_from(node).size > 1 { fail :several_edges_out(node) }
  }
}

fn take_in(graph: FlowGraph, selection: [Int], junctions: [Int]) -> List<Int> {
  proved require graph.is_all_on_routes(), graph.is_selection(selection)
  proved require every node in junctions { can_be_named(graph, node) }
  claim never panics
  claim result == with_taken_in(graph, selection, junctions), graph.is_selection(result)
  claim if ways_meet(graph, selection) { ways_meet(graph, result) }
  claim every node in result {
    selection.has(node) or (junctions.has(node) and not is_end_with_edge_out(graph, node))
  }

  boundary = graph.boundary(selection)
  if not can_gather(graph, boundary, proof_only(selection)) {
    usable = junctions.filter(node => not chooses_to_finish(graph, node))
    proof inside_keeps_the_rules(graph, selection, usable)
    proof inside_comes_after(graph, selection, usable)
    return take_in_inside(graph, selection, usable)
  }

  junction = junction_to_reuse(graph, selection, boundary, junctions) else return selection
  selection + [junction]
}

fn junction_to_reuse(
  graph: FlowGraph,
  selection: [Int],
  boundary: Boundary,
  junctions: [Int],
) -> Int? {
  proved require graph.is_selection(selection),
    graph.is_boundary(boundary, selection),
    ways_meet(graph, selection)
  claim never panics
  claim every node: Int {
    (result == node) == (junctions.has(node) and serves(graph, selection, node))
  }

  proof boundary_says_if_several(graph, boundary, selection)
  if boundary.ways_out.size <= 1 { return none }

  junction = graph.target(boundary.ways_out[0])
  if not junctions.has(junction) or chooses_to_finish(graph, junction) { return none }

  // Taking it in has to leave one way out, and mustn't bring in ways of its own.
  wider = graph.boundary(selection + [junction])
  proof boundary_says_if_only(graph, wider, selection + [junction])
  keeps_ways_in = are_same_ways(wider.ways_in, boundary.ways_in)
  if keeps_ways_in and wider.ways_out.size == 1 { junction } else { none }
}

fn chooses_to_finish(graph: FlowGraph, node: Int) -> Bool {
  claim never panics
  claim result == is_end_with_edge_out(graph, node)

  node == graph.end and not graph.edges_from(graph.end).is_empty()
}

fn are_same_ways(one: [Link], other: [Link]) -> Bool {
  claim never panics
  claim result == every link: Link { one.has(link) == other.has(link) }

  Set.of(one) == Set.of(other)
}
