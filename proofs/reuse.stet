// The lemmas behind reusing junctions.

part of regions

proof fn boundary_says_if_only(graph: FlowGraph, boundary: Boundary, nodes: [Int]) {
  require graph.is_boundary(boundary, nodes)
  claim (any exit: Link { graph.is_only_way_out(exit, nodes) }) == (boundary.ways_out.size == 1)
}

// An old node keeps its edges out, and a new one has just one.
proof fn names_stay_good(graph: FlowGraph, junctions: [Int], joined: Joined, named: [Int]) {
  require every node in junctions { can_be_named(graph, node) }
  require only_adds_junctions(joined.graph, graph)
  require names_new_ones_too(named, junctions, graph, joined)
  claim every node in named { can_be_named(joined.graph, node) }
}

// In the graph that came back, the same nodes reuse whichever junction they gained.
proof fn joined_needs_no_more(
  graph: FlowGraph,
  selection: [Int],
  junctions: [Int],
  joined: Joined,
  named: [Int],
) {
  require graph.is_all_on_routes(), graph.is_selection(selection), ways_meet(graph, selection)
  require joined.is_made_of(graph, with_reused(graph, selection, junctions))
  require joined.graph.is_liftable(joined.selection)
  require names_new_ones_too(named, junctions, graph, joined)

  again = with_reused(joined.graph, selection, named)
  claim ways_meet(joined.graph, selection)
  claim every node: Int { again.has(node) == joined.selection.has(node) }
  claim junction_count(joined.graph, again) == 0

  nodes = with_reused(graph, selection, junctions)
  prove has_several_ways_out(joined.graph, selection) == has_several_ways_out(graph, selection)
  if has_several_ways_out(graph, selection) {
    // The ways out all arrive at the junction that was reused, or else at the last new one.
    gained = if nodes.size > selection.size {
      nodes[selection.size]
    } else {
      joined.graph.node_count - 1
    }

    prove every node: Int {
      (selection + [gained]).has(node) == joined.selection.has(node)
    }

    prove not has_several_ways_in(joined.graph, selection)
    prove every link: Link {
      if graph.leaves(link, selection) {
        joined.graph.leaves(link, selection) and joined.graph.head(link) == gained
      }
    }

    prove serves(joined.graph, selection, gained)
  }
}

proof fn usable_names_follow(graph: FlowGraph, junctions: [Int], joined: Joined, named: [Int]) {
  require every node in junctions { can_be_named(graph, node) }
  require only_adds_junctions(joined.graph, graph)
  require names_new_ones_too(named, junctions, graph, joined)

  before = junctions_among(graph, junctions)
  after = junctions_among(joined.graph, named)
  claim are_junctions(graph, before), are_junctions(joined.graph, after)
  claim names_new_ones_too(after, before, graph, joined)

  names_stay_good(graph, junctions, joined, named)
  prove every node: Int {
    is_end_with_edge_out(joined.graph, node) == is_end_with_edge_out(graph, node)
  }
}

// Whatever a part of a selection's inside takes in is inside the whole.
proof fn part_takes_in_less(
  graph: FlowGraph,
  selection: [Int],
  junctions: [Int],
  part: [Int],
  named_for_part: [Int],
) {
  require graph.is_all_on_routes(), graph.is_selection(selection)
  require every node in junctions { can_be_named(graph, node) }
  require includes(with_inside(graph, selection, junctions_among(graph, junctions)), part)
  require includes(junctions, named_for_part)

  usable = junctions_among(graph, junctions)
  claim includes(with_inside(graph, selection, usable), with_taken_in(graph, part, named_for_part))

  inside = with_inside(graph, selection, usable)
  inside_keeps_the_rules(graph, selection, usable)
  inside_has_no_more(graph, selection, usable, part, junctions_among(graph, named_for_part))
  prove every node in named_for_part {
    if serves(graph, part, node) { inside.has(node) }
  } by {
    what_serves_is_only_entered_from(graph, part, node)
    prove is_only_entered_from(graph, lifting.set_of(graph, inside), node)
  }
}

proof fn what_serves_is_only_entered_from(graph: FlowGraph, selection: [Int], node: Int) {
  require graph.is_all_on_routes(), serves(graph, selection, node)
  require can_be_named(graph, node)
  claim is_only_entered_from(graph, lifting.set_of(graph, selection), node)

  wider = selection + [node]
  prove graph.enters(:closing, wider) == graph.enters(:closing, selection)
  prove every e in 0..graph.edges.size {
    if graph.edges[e].1 == node { selection.has(graph.edges[e].0) }
  } by {
    prove graph.enters(:edge(e), wider) == graph.enters(:edge(e), selection)
    if graph.edges[e].0 == node { junctions_make_no_ring(graph, [node], [node]) }
  }
}

// After a part of a selection is given junctions, the whole takes in enough for its ways to meet.
proof fn ways_still_meet(
  graph: FlowGraph,
  selection: [Int],
  junctions: [Int],
  part: [Int],
  named_for_part: [Int],
  inner: Joined,
  named: [Int],
) {
  require graph.is_all_on_routes(), graph.is_selection(selection)
  require every node in junctions { can_be_named(graph, node) }
  require includes(selection, part), includes(junctions, named_for_part)
  require ways_meet(graph, selection)
    or ways_meet(graph, with_taken_in(graph, selection, junctions))
  require ways_meet(graph, with_taken_in(graph, part, named_for_part))
  require inner.is_made_of(graph, with_taken_in(graph, part, named_for_part))
  require only_adds_junctions(inner.graph, graph), inner.graph.is_all_on_routes()
  require names_new_ones_too(named, junctions, graph, inner)
  claim ways_meet(inner.graph, selection)
    or ways_meet(inner.graph, with_taken_in(inner.graph, selection, named))

  usable = junctions_among(graph, junctions)
  usable_names_follow(graph, junctions, inner, named)
  inside_keeps_the_rules(graph, selection, usable)
  if ways_meet(graph, selection) { inside_still_meets(graph, selection, usable, selection) }
  part_takes_in_less(graph, selection, junctions, part, named_for_part)
  inside_meets_after_joining(
    graph,
    selection,
    usable,
    with_taken_in(graph, part, named_for_part),
    inner,
    junctions_among(inner.graph, named),
  )
}
