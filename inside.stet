// Finds the junctions inside a selection, which a user can't select since they aren't drawn.

part of regions

// Whether a path leads from a selected node through this one to a selected node, with only
// junctions between the two. That's true of a selected node too.
spec fn lies_between(graph: FlowGraph, selection: [Int], junctions: [Int], node: Int) -> Bool {
  graph.comes_after(node, selection, junctions) and graph.comes_before(node, selection, junctions)
}

// Whether a node isn't the start, and every edge that arrives at it comes from a set.
spec fn is_only_entered_from(graph: FlowGraph, set: NodeSet, node: Int) -> Bool {
  node != graph.start and every e in 0..graph.edges.size {
    if graph.edges[e].1 == node { set.has(graph.edges[e].0) }
  }
}

// Whether a set has a selection, and leaves out no junction that either rule would add to it.
spec fn has_all_inside(graph: FlowGraph, selection: [Int], junctions: [Int], set: NodeSet) -> Bool {
  (every node in 0..graph.node_count {
    if lies_between(graph, selection, junctions, node) { set.has(node) }
  })
    and every node in junctions {
      if is_only_entered_from(graph, set, node) { set.has(node) }
    }
}

// Whether a node is selected, or is a junction that's inside the selection.
pub spec fn is_inside(graph: FlowGraph, selection: [Int], junctions: [Int], node: Int) -> Bool {
  opaque
  every set: NodeSet {
    if has_all_inside(graph, selection, junctions, set) { set.has(node) }
  }
}

// A selection and the junctions inside it, in rising order.
pub spec fn with_inside(graph: FlowGraph, selection: [Int], junctions: [Int]) -> [Int] {
  opaque

  claim every node: Int {
    result.has(node) == (graph.has_node(node) and is_inside(graph, selection, junctions, node))
  }

  range_list(0, graph.node_count).filter(node => is_inside(graph, selection, junctions, node))
}

fn take_in_inside(graph: FlowGraph, selection: [Int], junctions: [Int]) -> List<Int> {
  proved require graph.is_all_on_routes(), graph.is_selection(selection)
  proved require are_junctions(graph, junctions)
  claim never panics
  claim result == with_inside(graph, selection, junctions)

  is_after = graph.flag_after(selection, junctions)
  is_before = graph.flag_before(selection, junctions)

  // Junctions can't form a ring, since nothing could leave it. So the second rule takes in all but
  // those that the start or an outside node leads to, by way of unselected junctions.
  (selected, named) = (Set.of(selection), Set.of(junctions))
  nodes = List.filled_by(graph.node_count, node => node)
  outside =
    nodes.filter(node => not selected.has(node) and (node == graph.start or not named.has(node)))
  hidden = junctions.filter(node => not selected.has(node))
  is_shared = graph.flag_after(outside, hidden)
  prove nodes == range_list(0, graph.node_count)
  proof searches_find_the_inside(graph, selection, junctions, outside, hidden)
  nodes.filter(node => (is_after[node] and is_before[node]) or not is_shared[node])
}
