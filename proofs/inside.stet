// The lemmas behind taking in the junctions inside a selection.

part of regions

// Neither rule would add anything to what's inside.
proof fn inside_keeps_the_rules(graph: FlowGraph, selection: [Int], junctions: [Int]) {
  require graph.is_selection(selection), every node in junctions { graph.has_node(node) }

  inside = with_inside(graph, selection, junctions)
  claim includes(inside, selection), graph.is_selection(inside)
  claim has_all_inside(graph, selection, junctions, lifting.set_of(graph, inside))

  flow.after_goes_by_steps(graph, selection, junctions)
  flow.before_goes_by_steps(graph, selection, junctions)
}

proof fn inside_is_least(graph: FlowGraph, selection: [Int], junctions: [Int], set: NodeSet) {
  require has_all_inside(graph, selection, junctions, set)
  claim every node in with_inside(graph, selection, junctions) { set.has(node) }
}

proof fn only_the_start_lacks_an_edge_in(graph: FlowGraph, node: Int) {
  require graph.is_all_on_routes(), graph.has_node(node), node != graph.start
  claim any e in 0..graph.edges.size { graph.edges[e].1 == node }
}

proof fn junctions_have_one_way_on(graph: FlowGraph, junctions: [Int]) {
  require are_junctions(graph, junctions)
  claim every a in 0..graph.edges.size {
    every b in 0..graph.edges.size {
      if junctions.has(graph.edges[a].0) and graph.edges[a].0 == graph.edges[b].0 { a == b }
    }
  }

  claim every e in 0..graph.edges.size {
    if junctions.has(graph.edges[e].0) { graph.edges[e].0 != graph.end }
  }
}

// Only junctions are taken in, and the selection leads to each.
proof fn inside_comes_after(graph: FlowGraph, selection: [Int], junctions: [Int]) {
  require graph.is_all_on_routes(), every node in junctions { graph.has_node(node) }
  claim every node in with_inside(graph, selection, junctions) {
    graph.comes_after(node, selection, junctions)
  }

  claim every node in with_inside(graph, selection, junctions) {
    selection.has(node) or junctions.has(node)
  }

  after = nodes_where(graph.node_count, node => graph.comes_after(node, selection, junctions))
  flow.after_goes_by_steps(graph, selection, junctions)
  prove every node in junctions {
    if is_only_entered_from(graph, after, node) { after.has(node) }
  } by {
    only_the_start_lacks_an_edge_in(graph, node)
  }

  // What comes after the selection keeps both rules, so it has all that's inside.
  inside_is_least(graph, selection, junctions, after)
}

spec fn leads_into(graph: FlowGraph, node: Int, nodes: [Int]) -> Bool {
  any e in 0..graph.edges.size { graph.edges[e].0 == node and nodes.has(graph.edges[e].1) }
}

// If each of some junctions follows another of them, they'd have a ring that nothing leaves.
proof fn junctions_make_no_ring(graph: FlowGraph, junctions: [Int], nodes: [Int]) {
  require graph.is_all_on_routes(), are_junctions(graph, junctions), includes(junctions, nodes)
  require every node in nodes {
    any e in 0..graph.edges.size { graph.edges[e].1 == node and nodes.has(graph.edges[e].0) }
  }

  claim nodes.size == 0
  decreases nodes.size

  if nodes.size == 0 { return }
  junctions_have_one_way_on(graph, junctions)
  if nodes.find_where(node => not leads_into(graph, node, nodes)) is some(at) {
    others = nodes.without(at)
    prove every node in others { nodes.has(node) }
    junctions_make_no_ring(graph, junctions, others)
  } else {
    flow.no_way_out(graph, lifting.set_of(graph, nodes))
  }
}

// What `take_in_inside` finds by its three searches is what the two rules give.
proof fn searches_find_the_inside(
  graph: FlowGraph,
  selection: [Int],
  junctions: [Int],
  outside: [Int],
  hidden: [Int],
) {
  require graph.is_all_on_routes(), graph.is_selection(selection), are_junctions(graph, junctions)
  require every node: Int {
    outside.has(node)
      == (graph.has_node(node)
        and not selection.has(node)
        and (node == graph.start or not junctions.has(node)))
  }

  require every node: Int {
    hidden.has(node) == (junctions.has(node) and not selection.has(node))
  }

  claim every node in 0..graph.node_count {
    is_inside(graph, selection, junctions, node)
      == (lies_between(graph, selection, junctions, node)
        or not graph.comes_after(node, outside, hidden))
  }

  inside = with_inside(graph, selection, junctions)
  inside_keeps_the_rules(graph, selection, junctions)

  found = nodes_where(
    graph.node_count,
    node => lies_between(graph, selection, junctions, node)
      or not graph.comes_after(node, outside, hidden),
  )
  prove every node in junctions {
    if is_only_entered_from(graph, found, node) { found.has(node) }
  } by {
    if graph.comes_after(node, outside, hidden) {
      flow.after_has_a_step(graph, outside, hidden, node)
      prove every e in 0..graph.edges.size {
        if graph.edges[e].1 == node and graph.comes_after(graph.edges[e].0, outside, hidden) {
          found.has(node)
        }
      } by {
        between_goes_on(graph, selection, junctions, e)
      }
    }
  }

  // The nodes that are found keep both rules, so they have all that's inside.
  inside_is_least(graph, selection, junctions, found)

  // Any that weren't inside would each follow another.
  extra = range_list(0, graph.node_count)
    .filter(node => not inside.has(node) and not graph.comes_after(node, outside, hidden))
  prove every node: Int {
    extra.has(node)
      == (graph.has_node(node)
        and not inside.has(node)
        and not graph.comes_after(node, outside, hidden))
  }

  flow.after_goes_by_steps(graph, outside, hidden)
  prove every node in extra {
    any e in 0..graph.edges.size { graph.edges[e].1 == node and extra.has(graph.edges[e].0) }
  } by {
    prove not outside.has(node) and hidden.has(node)
  }

  junctions_make_no_ring(graph, junctions, extra)
}

// A junction has one edge out, so a path through it goes on by that edge.
proof fn between_goes_on(graph: FlowGraph, selection: [Int], junctions: [Int], e: Int) {
  require are_junctions(graph, junctions), 0 <= e < graph.edges.size
  require lies_between(graph, selection, junctions, graph.edges[e].0),
    not selection.has(graph.edges[e].0)
  require junctions.has(graph.edges[e].1)
  claim lies_between(graph, selection, junctions, graph.edges[e].1)

  flow.before_has_a_step(graph, selection, junctions, graph.edges[e].0)
  flow.after_goes_by_steps(graph, selection, junctions)
}

// What's inside any part of the inside, given some of the junctions, is there already.
proof fn inside_has_no_more(
  graph: FlowGraph,
  selection: [Int],
  junctions: [Int],
  part: [Int],
  fewer: [Int],
) {
  require graph.is_all_on_routes(), graph.is_selection(selection)
  require every node in junctions { graph.has_node(node) }
  require includes(with_inside(graph, selection, junctions), part), includes(junctions, fewer)
  claim includes(with_inside(graph, selection, junctions), with_inside(graph, part, fewer))

  inside = with_inside(graph, selection, junctions)
  inside_comes_after(graph, selection, junctions)
  flow.after_goes_by_steps(graph, selection, junctions)
  flow.before_goes_by_steps(graph, selection, junctions)
  after = nodes_where(graph.node_count, node => graph.comes_after(node, selection, junctions))
  flow.after_stays_in(graph, part, fewer, after)
  before = nodes_where(
    graph.node_count,
    node => inside.has(node) or graph.comes_before(node, selection, junctions),
  )
  prove every e in 0..graph.edges.size {
    if inside.has(graph.edges[e].1) and junctions.has(graph.edges[e].0) {
      before.has(graph.edges[e].0)
    }
  } by {
    inside_has_a_reason(graph, selection, junctions, graph.edges[e].1)
  }

  flow.before_stays_in(graph, part, fewer, before)
  inside_is_least(graph, part, fewer, lifting.set_of(graph, inside))
}

// Each node that's inside is there by one of the two rules.
proof fn inside_has_a_reason(graph: FlowGraph, selection: [Int], junctions: [Int], node: Int) {
  require graph.is_selection(selection), every junction in junctions { graph.has_node(junction) }
  require with_inside(graph, selection, junctions).has(node)

  inside = lifting.set_of(graph, with_inside(graph, selection, junctions))
  claim lies_between(graph, selection, junctions, node) or is_only_entered_from(graph, inside, node)

  inside_keeps_the_rules(graph, selection, junctions)
  if not lies_between(graph, selection, junctions, node)
      and not is_only_entered_from(graph, inside, node) {
    others = nodes_where(graph.node_count, other => other != node and inside.has(other))
    prove every other in junctions {
      if is_only_entered_from(graph, others, other) { is_only_entered_from(graph, inside, other) }
    }

    // The others would keep both rules without it.
    inside_is_least(graph, selection, junctions, others)
  }
}

// If some nodes' ways out meet, no junctions lead from there back to them, or nothing could finish.
proof fn nothing_leads_back(graph: FlowGraph, selection: [Int], junctions: [Int], nodes: [Int]) {
  require graph.is_all_on_routes(), are_junctions(graph, junctions)
  require graph.is_selection(selection), includes(nodes, selection), ways_meet(graph, nodes)
  claim every node in 0..graph.node_count {
    if lies_between(graph, selection, junctions, node) { nodes.has(node) }
  }

  flow.before_goes_by_steps(graph, selection, junctions)
  prove every e in 0..graph.edges.size {
    if graph.leaves(:edge(e), nodes) {
      not graph.comes_before(graph.edges[e].1, selection, junctions)
    }
  } by {
    way_out_does_not_lead_back(graph, selection, junctions, nodes, e)
  }

  safe = nodes_where(
    graph.node_count,
    node => nodes.has(node)
      or (junctions.has(node) and not graph.comes_before(node, selection, junctions)),
  )
  flow.after_stays_in(graph, selection, junctions, safe)
}

proof fn way_out_does_not_lead_back(
  graph: FlowGraph,
  selection: [Int],
  junctions: [Int],
  nodes: [Int],
  exit: Int,
) {
  require graph.is_all_on_routes(), are_junctions(graph, junctions)
  require includes(nodes, selection), ways_meet(graph, nodes), graph.leaves(:edge(exit), nodes)
  claim not graph.comes_before(graph.edges[exit].1, selection, junctions)

  if not graph.comes_before(graph.edges[exit].1, selection, junctions) { return }
  junctions_have_one_way_on(graph, junctions)
  trap = nodes_where(
    graph.node_count,
    node => nodes.has(node) or graph.comes_before(node, selection, junctions),
  )
  prove not graph.leaves(:closing, nodes)
  if trap.has(graph.end) {
    flow.before_has_a_step(graph, selection, junctions, graph.end)
  }

  prove every e in 0..graph.edges.size {
    if trap.has(graph.edges[e].0) { trap.has(graph.edges[e].1) }
  } by {
    if not nodes.has(graph.edges[e].0) {
      flow.before_has_a_step(graph, selection, junctions, graph.edges[e].0)
    } else if not nodes.has(graph.edges[e].1) {
      prove graph.leaves(:edge(e), nodes)
    }
  }

  flow.no_way_out(graph, trap)
}

// If the ways meet once some of the junctions inside are taken in, they do when all of them are.
proof fn inside_still_meets(graph: FlowGraph, selection: [Int], junctions: [Int], nodes: [Int]) {
  require graph.is_all_on_routes(), are_junctions(graph, junctions), graph.is_selection(selection)
  require includes(nodes, selection), includes(with_inside(graph, selection, junctions), nodes)
  require ways_meet(graph, nodes)
  claim ways_meet(graph, with_inside(graph, selection, junctions))
  decreases junctions.count(node => not nodes.has(node))

  inside = with_inside(graph, selection, junctions)
  set = lifting.set_of(graph, nodes)
  if junctions.find_where(node => not nodes.has(node) and is_only_entered_from(graph, set, node))
      is some(at) {
    junction = junctions[at]
    inside_keeps_the_rules(graph, selection, junctions)
    prove is_only_entered_from(graph, lifting.set_of(graph, inside), junction)
    one_more_still_meets(graph, junctions, nodes, junction)
    inside_still_meets(graph, selection, junctions, nodes + [junction])
  } else {
    nothing_leads_back(graph, selection, junctions, nodes)
    inside_is_least(graph, selection, junctions, set)
  }
}

proof fn one_more_still_meets(graph: FlowGraph, junctions: [Int], nodes: [Int], junction: Int) {
  require graph.is_all_on_routes(), are_junctions(graph, junctions), ways_meet(graph, nodes)
  require junctions.has(junction), not nodes.has(junction)
  require is_only_entered_from(graph, lifting.set_of(graph, nodes), junction)
  claim ways_meet(graph, nodes + [junction])

  // One way out arrives at the junction, so they all do, and only its own way on is left.
  only_the_start_lacks_an_edge_in(graph, junction)
  prove every e in 0..graph.edges.size {
    if graph.edges[e].1 == junction { graph.leaves(:edge(e), nodes) }
  }
}

// New junctions that are named too put nothing outside that was inside.
proof fn inside_stays_inside(
  graph: FlowGraph,
  selection: [Int],
  junctions: [Int],
  joined: Joined,
  named: [Int],
) {
  require graph.is_selection(selection), every node in junctions { graph.has_node(node) }
  require only_adds_junctions(joined.graph, graph),
    names_new_ones_too(named, junctions, graph, joined)
  claim includes(
    with_inside(joined.graph, selection, named),
    with_inside(graph, selection, junctions),
  )

  later = joined.graph
  inside = lifting.set_of(later, with_inside(later, selection, named))
  inside_keeps_the_rules(later, selection, named)
  between_stays_between(graph, selection, junctions, joined, named)
  prove every node in junctions {
    if is_only_entered_from(graph, inside, node) { inside.has(node) }
  } by {
    prove every e in 0..later.edges.size {
      if later.edges[e].1 == node { inside.has(later.edges[e].0) }
    } by {
      if e >= graph.edges.size {
        added = graph.node_count + e - graph.edges.size
        prove later.edges[e].0 == added and past_junction(later, graph, added) == node
        prove named.has(added)
      }
    }
  }

  // So the new inside keeps both rules in the old graph too.
  inside_is_least(graph, selection, junctions, inside)
}

proof fn between_stays_between(
  graph: FlowGraph,
  selection: [Int],
  junctions: [Int],
  joined: Joined,
  named: [Int],
) {
  require graph.is_selection(selection)
  require only_adds_junctions(joined.graph, graph),
    names_new_ones_too(named, junctions, graph, joined)
  claim every node in 0..graph.node_count {
    if lies_between(graph, selection, junctions, node) {
      lies_between(joined.graph, selection, named, node)
    }
  }

  later = joined.graph
  flow.after_goes_by_steps(later, selection, named)
  flow.before_goes_by_steps(later, selection, named)
  after = nodes_where(graph.node_count, node => later.comes_after(node, selection, named))
  before = nodes_where(graph.node_count, node => later.comes_before(node, selection, named))
  flow.after_stays_in(graph, selection, junctions, after)
  flow.before_stays_in(graph, selection, junctions, before)
}

// In the graph that came back, the same nodes take in just the selection that came back.
proof fn joined_has_the_same_inside(
  graph: FlowGraph,
  selection: [Int],
  junctions: [Int],
  joined: Joined,
  named: [Int],
) {
  require graph.is_all_on_routes(), graph.is_selection(selection), not ways_meet(graph, selection)
  require are_junctions(graph, junctions), are_junctions(joined.graph, named)
  require ways_meet(graph, with_inside(graph, selection, junctions))
  require joined.is_made_of(graph, with_inside(graph, selection, junctions))
  require only_adds_junctions(joined.graph, graph), joined.graph.is_all_on_routes()
  require joined.graph.is_liftable(joined.selection)
  require names_new_ones_too(named, junctions, graph, joined)

  again = with_inside(joined.graph, selection, named)
  claim not ways_meet(joined.graph, selection), ways_meet(joined.graph, again)
  claim every node: Int { again.has(node) == joined.selection.has(node) }
  claim junction_count(joined.graph, again) == 0

  later = joined.graph
  inside = with_inside(graph, selection, junctions)
  if ways_meet(later, selection) { ways_met_before(graph, selection, later) }
  inside_keeps_the_rules(graph, selection, junctions)
  inside_stays_inside(graph, selection, junctions, joined, named)
  joined_selection_is_inside(graph, selection, inside, joined, named)

  nothing_leads_back(later, selection, named, joined.selection)
  set = lifting.set_of(later, joined.selection)
  prove every node in named {
    if is_only_entered_from(later, set, node) { set.has(node) }
  } by {
    if not set.has(node) { still_entered_from_outside(graph, inside, joined, node) }
  }

  inside_is_least(later, selection, named, set)
  same_nodes_same_ways(later, again, joined.selection)
}

// Of the nodes that are left out of the selection that comes back, only an old one can be entered
// from it alone, and then it was before.
proof fn still_entered_from_outside(graph: FlowGraph, nodes: [Int], joined: Joined, node: Int) {
  require graph.is_selection(nodes), ways_meet(graph, nodes), joined.is_made_of(graph, nodes)
  require joined.graph.has_node(node), not joined.selection.has(node)
  require is_only_entered_from(joined.graph, lifting.set_of(joined.graph, joined.selection), node)
  claim graph.has_node(node), is_only_entered_from(graph, lifting.set_of(graph, nodes), node)
}

// If some nodes are inside a selection, so is the junction that gathers their ways out.
proof fn joined_selection_is_inside(
  graph: FlowGraph,
  selection: [Int],
  nodes: [Int],
  joined: Joined,
  named: [Int],
) {
  require graph.is_selection(selection), every node in named { joined.graph.has_node(node) }
  require every node in graph.node_count..joined.graph.node_count { named.has(node) }
  require joined.is_made_of(graph, nodes), only_adds_junctions(joined.graph, graph)
  require includes(with_inside(joined.graph, selection, named), nodes)
  claim includes(with_inside(joined.graph, selection, named), joined.selection)

  later = joined.graph
  inside_keeps_the_rules(later, selection, named)
  if has_several_ways_out(graph, nodes) {
    prove is_only_entered_from(
      later,
      lifting.set_of(later, with_inside(later, selection, named)),
      later.node_count - 1,
    )
  }
}

// If the ways of a selection's inside meet, they still do after some of it is given junctions.
proof fn inside_meets_after_joining(
  graph: FlowGraph,
  selection: [Int],
  junctions: [Int],
  part: [Int],
  joined: Joined,
  named: [Int],
) {
  require graph.is_selection(selection),
    are_junctions(graph, junctions),
    are_junctions(joined.graph, named)
  require ways_meet(graph, with_inside(graph, selection, junctions))
  require includes(with_inside(graph, selection, junctions), part), ways_meet(graph, part)
  require joined.is_made_of(graph, part)
  require only_adds_junctions(joined.graph, graph), joined.graph.is_all_on_routes()
  require names_new_ones_too(named, junctions, graph, joined)
  claim ways_meet(joined.graph, with_inside(joined.graph, selection, named))

  later = joined.graph
  inside = with_inside(graph, selection, junctions)
  inside_keeps_the_rules(graph, selection, junctions)
  inside_stays_inside(graph, selection, junctions, joined, named)
  joined_selection_is_inside(graph, selection, part, joined, named)
  wider = inside
    + joined.selection
    + (if gathers_from(graph, part, inside) { [graph.node_count] } else { [] })
  prove every e in 0..graph.edges.size {
    if has_several_ways_in(graph, part)
        and graph.enters(:edge(e), part)
        and inside.has(graph.edges[e].0) {
      with_inside(later, selection, named).has(graph.node_count)
    }
  } by {
    junction_between_is_inside(later, selection, named, e, graph.edges.size)
  }

  wider_ways_meet(graph, inside, part, joined, wider)
  inside_still_meets(later, selection, named, wider)
}

// Whether a part gets a junction for its ways in, and one of those comes from the whole.
spec fn gathers_from(graph: FlowGraph, part: [Int], whole: [Int]) -> Bool {
  has_several_ways_in(graph, part) and any e in 0..graph.edges.size {
    graph.enters(:edge(e), part) and whole.has(graph.edges[e].0)
  }
}

// A junction is inside if it has an edge from a node that's inside, and an edge to one.
proof fn junction_between_is_inside(
  graph: FlowGraph,
  selection: [Int],
  junctions: [Int],
  arriving: Int,
  leaving: Int,
) {
  require graph.is_all_on_routes(),
    graph.is_selection(selection),
    every node in junctions { graph.has_node(node) }
  require 0 <= arriving < graph.edges.size, 0 <= leaving < graph.edges.size
  require graph.edges[arriving].1 == graph.edges[leaving].0, junctions.has(graph.edges[leaving].0)
  require with_inside(graph, selection, junctions).has(graph.edges[arriving].0)
  require with_inside(graph, selection, junctions).has(graph.edges[leaving].1)
  claim with_inside(graph, selection, junctions).has(graph.edges[leaving].0)

  inside_comes_after(graph, selection, junctions)
  flow.after_goes_by_steps(graph, selection, junctions)
  flow.before_goes_by_steps(graph, selection, junctions)
  inside_has_a_reason(graph, selection, junctions, graph.edges[leaving].1)
}

// Some nodes' ways still meet after a part is given junctions, if they gain the one for its ways
// out, and the one for its ways in too if they lead to it.
proof fn wider_ways_meet(
  graph: FlowGraph,
  whole: [Int],
  part: [Int],
  joined: Joined,
  wider: [Int],
) {
  require graph.is_selection(whole), includes(whole, part)
  require ways_meet(graph, whole), ways_meet(graph, part), joined.is_made_of(graph, part)
  require only_adds_junctions(joined.graph, graph)
  require every node: Int {
    wider.has(node)
      == (whole.has(node)
        or joined.selection.has(node)
        or (node == graph.node_count and gathers_from(graph, part, whole)))
  }

  claim ways_meet(joined.graph, wider)

  later = joined.graph
  takes_in = gathers_from(graph, part, whole)
  prove every link: Link {
    if later.leaves(link, wider) {
      any old_link: Link {
        graph.leaves(old_link, whole)
          and (old_link is :closing) == (link is :closing)
          and (link is :closing or graph.head(old_link) == later.head(link))
      }
    }
  } by {
    if link is :edge(e) and e >= graph.edges.size {
      prove any way: Link { graph.leaves(way, part) }
    }
  }

  prove every link: Link {
    if later.enters(link, wider) {
      any old_link: Link {
        graph.enters(old_link, whole)
          and later.head(link)
            == if takes_in and part.has(graph.head(old_link)) {
              graph.node_count
            } else {
              graph.head(old_link)
            }
      }
    }
  } by {
    if link is :edge(e) and e >= graph.edges.size {
      prove any way: Link { graph.enters(way, part) }
    } else {
      prove graph.enters(link, whole)
    }
  }
}
