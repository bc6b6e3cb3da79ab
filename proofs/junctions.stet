// The lemmas behind adding junctions.

part of regions

proof fn boundary_says_if_several(graph: FlowGraph, boundary: Boundary, selection: [Int]) {
  require graph.is_boundary(boundary, selection)
  claim has_several_ways_in(graph, selection) == (boundary.ways_in.size > 1)
  claim has_several_ways_out(graph, selection) == (boundary.ways_out.size > 1)
}

proof fn junctions_keep_routes(graph: FlowGraph, selection: [Int], joined: Joined) {
  require joined.is_made_of(graph, selection)
  claim only_adds_junctions(joined.graph, graph)

  prove graph.enters(:closing, selection) == selection.has(graph.start)
}

proof fn joined_has_no_strays(graph: FlowGraph, selection: [Int], joined: Joined) {
  require graph.is_all_on_routes(), ways_meet(graph, selection), joined.is_made_of(graph, selection)
  claim joined.graph.is_all_on_routes()

  junctions_keep_routes(graph, selection, joined)
  prove every set: NodeSet {
    if joined.graph.is_closed(set) { is_all_or_nothing(joined.graph, set) }
  } by {
    closed_set_is_all_or_nothing(graph, set)
    junctions_are_reached(graph, selection, joined)
  }

  flow.has_no_strays(joined.graph)
}

// Each junction is the start, or has an edge in from an old node.
proof fn junctions_are_reached(graph: FlowGraph, selection: [Int], joined: Joined) {
  require ways_meet(graph, selection), joined.is_made_of(graph, selection)
  claim every node in graph.node_count..joined.graph.node_count {
    any e in 0..graph.edges.size {
      joined.graph.edges[e].1 == node and graph.has_node(joined.graph.edges[e].0)
    }
  }
}

// With no strays, every selection has a way in and a way out.
proof fn selection_has_ways(graph: FlowGraph, selection: [Int]) {
  require graph.is_all_on_routes(), graph.is_selection(selection)
  claim any link: Link { graph.enters(link, selection) }
  claim any link: Link { graph.leaves(link, selection) }

  set = lifting.set_of(graph, selection)
  prove set.has(selection[0])
  if not graph.enters(:closing, selection)
      and every e in 0..graph.edges.size { not graph.enters(:edge(e), selection) } {
    flow.no_way_in(graph, set)
  }

  if not graph.leaves(:closing, selection)
      and every e in 0..graph.edges.size { not graph.leaves(:edge(e), selection) } {
    flow.no_way_out(graph, set)
  }
}

proof fn joined_can_be_lifted(graph: FlowGraph, selection: [Int], joined: Joined) {
  require graph.is_all_on_routes(), graph.is_selection(selection)
  require ways_meet(graph, selection), joined.is_made_of(graph, selection)
  claim joined.graph.is_selection(joined.selection), joined.graph.is_liftable(joined.selection)

  prove joined.selection.has(selection[0])

  selection_has_ways(graph, selection)
  prove every entry: Link {
    every exit: Link {
      if graph.enters(entry, selection) and graph.leaves(exit, selection) {
        joined.graph.is_liftable(joined.selection)
      }
    }
  } by {
    joined_has_one_way_in(graph, selection, joined, entry, exit)
    joined_has_one_way_out(graph, selection, joined, entry, exit)
  }
}

proof fn joined_has_one_way_in(
  graph: FlowGraph,
  selection: [Int],
  joined: Joined,
  entry: Link,
  exit: Link,
) {
  require graph.is_selection(selection), joined.is_made_of(graph, selection)
  require graph.enters(entry, selection), graph.leaves(exit, selection), ways_meet(graph, selection)
  claim any link: Link { joined.graph.is_only_way_in(link, joined.selection) }

  if has_several_ways_in(graph, selection) {
    prove joined.graph.is_only_way_in(:edge(graph.edges.size), joined.selection)
  }
}

proof fn joined_has_one_way_out(
  graph: FlowGraph,
  selection: [Int],
  joined: Joined,
  entry: Link,
  exit: Link,
) {
  require graph.is_selection(selection), joined.is_made_of(graph, selection)
  require graph.enters(entry, selection), graph.leaves(exit, selection), ways_meet(graph, selection)
  claim any link: Link { joined.graph.is_only_way_out(link, joined.selection) }

  if has_several_ways_out(graph, selection) {
    prove joined.graph.is_only_way_out(:edge(joined.graph.edges.size - 1), joined.selection)
  } else {
    prove joined.graph.is_only_way_out(exit, joined.selection)
  }
}

proof fn same_nodes_same_ways(graph: FlowGraph, one: [Int], other: [Int]) {
  require every node: Int { one.has(node) == other.has(node) }
  claim ways_meet(graph, one) == ways_meet(graph, other)
  claim has_several_ways_in(graph, one) == has_several_ways_in(graph, other)
  claim has_several_ways_out(graph, one) == has_several_ways_out(graph, other)
}

// Skipping over junctions can't part the ways of some old nodes.
proof fn ways_met_before(graph: FlowGraph, selection: [Int], later: FlowGraph) {
  require graph.is_selection(selection),
    only_adds_junctions(later, graph),
    ways_meet(later, selection)
  claim ways_meet(graph, selection)

  prove every link: Link {
    if graph.enters(link, selection) {
      any other: Link {
        later.enters(other, selection) and later.head(other) == graph.head(link)
      }
    }
  } by {
    if later.head(link) >= graph.node_count {
      onward = Link.edge(graph.edges.size + later.head(link) - graph.node_count)
      prove later.enters(onward, selection) and later.head(onward) == graph.head(link)
    } else {
      prove later.enters(link, selection) and later.head(link) == graph.head(link)
    }
  }

  prove every link: Link {
    if graph.leaves(link, selection) {
      later.leaves(link, selection)
        and past_junction(later, graph, later.head(link)) == graph.head(link)
    }
  }
}
