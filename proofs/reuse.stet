// The lemmas behind reusing junctions.

part of regions

proof fn boundary_says_if_only(graph: FlowGraph, boundary: Boundary, nodes: [Int]) {
  require graph.is_boundary(boundary, nodes)
  claim (any exit: Link { graph.is_only_way_out(exit, nodes) }) == (boundary.ways_out.size == 1)

  if boundary.ways_out.size == 1 { prove graph.is_only_way_out(boundary.ways_out[0], nodes) }
}

// An old node keeps its edges out, and a new one has just one.
proof fn names_stay_good(graph: FlowGraph, junctions: [Int], joined: Joined, named: [Int]) {
  require every node in junctions { can_be_named(graph, node) }
  require only_adds_junctions(joined.graph, graph)
  require names_new_ones_too(named, junctions, graph, joined)
  claim every node in named { can_be_named(joined.graph, node) }
}

// In the graph that came back, the same nodes reuse whichever junction they gained.
proof fn joined_needs_no_more(
  graph: FlowGraph,
  selection: [Int],
  junctions: [Int],
  joined: Joined,
  named: [Int],
) {
  require graph.is_all_on_routes(), graph.is_selection(selection), ways_meet(graph, selection)
  require joined.is_made_of(graph, with_reused(graph, selection, junctions))
  require joined.graph.is_liftable(joined.selection)
  require names_new_ones_too(named, junctions, graph, joined)

  again = with_reused(joined.graph, selection, named)
  claim ways_meet(joined.graph, selection)
  claim every node: Int { again.has(node) == joined.selection.has(node) }
  claim junction_count(joined.graph, again) == 0

  nodes = with_reused(graph, selection, junctions)
  prove has_several_ways_out(joined.graph, selection) == has_several_ways_out(graph, selection)
  if has_several_ways_out(graph, selection) {
    // The ways out all arrive at the junction that was reused, or else at the last new one.
    gained = if nodes.size > selection.size {
      nodes[selection.size]
    } else {
      joined.graph.node_count - 1
    }

    prove every node: Int {
      (selection + [gained]).has(node) == joined.selection.has(node)
    }

    prove not has_several_ways_in(joined.graph, selection)
    prove every link: Link {
      if graph.leaves(link, selection) {
        joined.graph.leaves(link, selection) and joined.graph.head(link) == gained
      }
    }

    prove serves(joined.graph, selection, gained)
  }
}
