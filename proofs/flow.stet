// The lemmas behind the claims in flow.stet.

part of flow

// Whether a network holds exactly these edges, under their numbers.
spec fn indexes(network: Network, edges: [(Int, Int)]) -> Bool {
  network.edge_count == edges.size
    and network.graph.targets.size == edges.size
    and network.has_only_edges(edges, false)
    and every e in 0..edges.size { network.has_numbered_edge(edges[e].0, edges[e].1, e) }
}

spec fn turned(edges: [(Int, Int)]) -> [(Int, Int)] { edges.map(edge => (edge.1, edge.0)) }

proof fn route_leads(edges: [(Int, Int)], route: Route, origin: Int, goal: Int) {
  require is_route(edges, route.nodes, origin, goal)
  claim leads_to(edges, origin, goal)
}

proof fn routes_extend(edges: [(Int, Int)], origin: Int, node: Int, next: Int) {
  require leads_to(edges, origin, node), edges.has((node, next))
  claim leads_to(edges, origin, next)

  prove every route: Route {
    if is_route(edges, route.nodes, origin, node) { leads_to(edges, origin, next) }
  } by {
    route_leads(edges, Route { nodes: route.nodes + [next] }, origin, next)
  }
}

proof fn routes_turn(edges: [(Int, Int)], opposites: [(Int, Int)], origin: Int, goal: Int) {
  require every edge in edges { opposites.has((edge.1, edge.0)) }
  claim if leads_to(edges, origin, goal) { leads_to(opposites, goal, origin) }

  prove every route: Route {
    if is_route(edges, route.nodes, origin, goal) { leads_to(opposites, goal, origin) }
  } by {
    route_leads(opposites, Route { nodes: route.nodes.reversed() }, goal, origin)
  }
}

// If each node that a search found follows an earlier one, then the origin leads to them all.
proof fn search_finds_routes(edges: [(Int, Int)], origin: Int, found: [u32], count: Int) {
  require 0 <= count <= found.size
  require every at in 0..found.size {
    found[at] == origin or any earlier in 0..at { edges.has((Int(found[earlier]), Int(found[at]))) }
  }

  claim every at in 0..count { leads_to(edges, origin, Int(found[at])) }

  if count == 0 { return }
  search_finds_routes(edges, origin, found, count - 1)
  route_leads(edges, Route { nodes: [origin] }, origin, origin)
  node = Int(found[count - 1])
  prove every earlier in 0..count - 1 {
    if edges.has((Int(found[earlier]), node)) { leads_to(edges, origin, node) }
  } by {
    routes_extend(edges, origin, Int(found[earlier]), node)
  }
}

spec fn crosses_out(edges: [(Int, Int)], e: Int, nodes: Set<Int>) -> Bool {
  0 <= e < edges.size and nodes.has(edges[e].0) and not nodes.has(edges[e].1)
}

pub spec data NodeSet { flags: List<Bool> }

pub spec fn NodeSet.has(self, node: Int) -> Bool { 0 <= node < @flags.size and @flags[node] }

// The nodes in `0..node_count` that pass a test.
pub spec fn nodes_where(node_count: Int, test: fn(Int) -> Bool) -> NodeSet {
  opaque

  claim result.flags.size == max(node_count, 0)
  claim every node in 0..node_count { result.flags[node] == test(node) }

  NodeSet { flags: range_list(0, node_count).map(node => test(node)) }
}

// With no strays, a set that no edge enters has nothing in it, unless it has the start.
pub proof fn no_way_in(flow: FlowGraph, set: NodeSet) {
  require flow.is_all_on_routes(), not set.has(flow.start)
  require every e in 0..flow.edges.size {
    if set.has(flow.head(:edge(e))) { set.has(flow.tail(:edge(e))) }
  }

  claim every node in 0..flow.node_count { not set.has(node) }

  prove every node in 0..flow.node_count {
    every route: Route {
      if is_route(flow.edges, route.nodes, flow.start, node) {
        every at in 0..route.nodes.size { not set.has(route.nodes[at]) }
      }
    }
  }
}

// The same, of a set that no edge leaves.
pub proof fn no_way_out(flow: FlowGraph, set: NodeSet) {
  require flow.is_all_on_routes(), not set.has(flow.end)
  require every e in 0..flow.edges.size {
    if set.has(flow.tail(:edge(e))) { set.has(flow.head(:edge(e))) }
  }

  claim every node in 0..flow.node_count { not set.has(node) }

  prove every node in 0..flow.node_count {
    every route: Route {
      if set.has(node) and is_route(flow.edges, route.nodes, node, flow.end) {
        every at in 0..route.nodes.size { set.has(route.nodes[at]) }
      }
    }
  }
}

// Where a network keeps an edge.
spec fn place_of(network: Network, edges: [(Int, Int)], edge: Int) -> Int {
  opaque
  (source, _) = edges.get(edge) else return 0
  if not 0 <= source < network.graph.node_count { return 0 }
  network.graph.first_edge(source) + (network.out_edges(source).find_where(e => e == edge) else 0)
}

proof fn place_holds_edge(network: Network, edges: [(Int, Int)], edge: Int) {
  require indexes(network, edges), 0 <= edge < edges.size
  claim 0 <= place_of(network, edges, edge) < edges.size
  claim every node in 0..network.graph.node_count {
    every at in 0..network.out_edges(node).size {
      if place_of(network, edges, edge) == network.graph.first_edge(node) + at {
        network.out_edges(node)[at] == edge
      }
    }
  }
}

// A network has just as many places as there are edges, so it can't list one twice.
proof fn lists_edges_once(network: Network, edges: [(Int, Int)], node: Size, at: Int) {
  require indexes(network, edges), node < network.graph.node_count
  require 0 <= at < network.out_edges(node).size
  claim place_of(network, edges, network.out_edges(node)[at]) == network.graph.first_edge(node) + at

  prove every a in 0..edges.size {
    every b in 0..a { place_of(network, edges, a) != place_of(network, edges, b) }
  }

  pigeonhole_in_range(range_list(0, edges.size), e => place_of(network, edges, e), 0, edges.size)
  place = network.graph.first_edge(node) + at
  prove 0 <= place < edges.size
  prove every e in 0..edges.size {
    if place_of(network, edges, e) == place { network.out_edges(node)[at] == e }
  } by {
    place_holds_edge(network, edges, e)
  }
}

// Whether whatever follows a node of a set, by an edge or by the closing link, is in the set too.
internal spec fn FlowGraph.is_closed(self, set: NodeSet) -> Bool {
  (if set.has(@end) { set.has(@start) }) and every e in 0..@edges.size {
    if set.has(@edges[e].0) { set.has(@edges[e].1) }
  }
}

// A graph has no strays if each closed set has all of its nodes or none.
internal proof fn has_no_strays(flow: FlowGraph) {
  require every set: NodeSet {
    if flow.is_closed(set) {
      every node in 0..flow.node_count { set.has(node) == set.has(flow.start) }
    }
  }

  claim flow.is_all_on_routes()

  edges = flow.edges
  route_leads(edges, Route { nodes: [flow.start] }, flow.start, flow.start)
  route_leads(edges, Route { nodes: [flow.end] }, flow.end, flow.end)
  reached = nodes_where(flow.node_count, node => leads_to(edges, flow.start, node))
  prove every e in 0..edges.size {
    if reached.has(edges[e].0) { reached.has(edges[e].1) }
  } by {
    routes_extend(edges, flow.start, edges[e].0, edges[e].1)
  }

  // What the start leads to is closed and has the start, so it's everything.
  prove flow.is_closed(reached)

  dead_ends = nodes_where(flow.node_count, node => not leads_to(edges, node, flow.end))
  prove every e in 0..edges.size {
    if not dead_ends.has(edges[e].1) { not dead_ends.has(edges[e].0) }
  } by {
    routes_begin_earlier(edges, edges[e].0, edges[e].1, flow.end)
  }

  // The dead ends are closed and lack the end, so there are none.
  prove flow.is_closed(dead_ends)
}

proof fn routes_begin_earlier(edges: [(Int, Int)], earlier: Int, node: Int, goal: Int) {
  require edges.has((earlier, node)), leads_to(edges, node, goal)
  claim leads_to(edges, earlier, goal)

  prove every route: Route {
    if is_route(edges, route.nodes, node, goal) { leads_to(edges, earlier, goal) }
  } by {
    route_leads(edges, Route { nodes: [earlier] + route.nodes }, earlier, goal)
  }
}

// Whether a set has the origins, and whatever in `through` follows one of its nodes.
spec fn spreads_no_further(
  edges: [(Int, Int)],
  origins: [Int],
  through: [Int],
  set: NodeSet,
) -> Bool {
  (every node in origins { set.has(node) }) and every e in 0..edges.size {
    if set.has(edges[e].0) and through.has(edges[e].1) { set.has(edges[e].1) }
  }
}

proof fn route_leads_through(
  edges: [(Int, Int)],
  route: Route,
  origins: [Int],
  through: [Int],
  goal: Int,
) {
  require is_route_through(edges, route.nodes, origins, through, goal)
  claim leads_through(edges, origins, through, goal)
}

proof fn origins_are_reached(edges: [(Int, Int)], origins: [Int], through: [Int]) {
  claim every node in origins { leads_through(edges, origins, through, node) } by {
    route_leads_through(edges, Route { nodes: [node] }, origins, through, node)
  }
}

proof fn routes_through_extend(
  edges: [(Int, Int)],
  origins: [Int],
  through: [Int],
  node: Int,
  next: Int,
) {
  require leads_through(edges, origins, through, node), edges.has((node, next)), through.has(next)
  claim leads_through(edges, origins, through, next)

  prove every route: Route {
    if is_route_through(edges, route.nodes, origins, through, node) {
      leads_through(edges, origins, through, next)
    }
  } by {
    route_leads_through(edges, Route { nodes: route.nodes + [next] }, origins, through, next)
  }
}

proof fn route_stays_in(
  edges: [(Int, Int)],
  origins: [Int],
  through: [Int],
  set: NodeSet,
  goal: Int,
) {
  require spreads_no_further(edges, origins, through, set),
    leads_through(edges, origins, through, goal)
  claim set.has(goal)

  prove every route: Route {
    if is_route_through(edges, route.nodes, origins, through, goal) {
      every at in 0..route.nodes.size { set.has(route.nodes[at]) }
    }
  }
}

proof fn route_has_last_edge(edges: [(Int, Int)], origins: [Int], through: [Int], goal: Int) {
  require leads_through(edges, origins, through, goal), not origins.has(goal)
  claim through.has(goal)
  claim any e in 0..edges.size {
    edges[e].1 == goal and leads_through(edges, origins, through, edges[e].0)
  }

  prove every route: Route {
    if is_route_through(edges, route.nodes, origins, through, goal) {
      any e in 0..edges.size {
        edges[e].1 == goal and leads_through(edges, origins, through, edges[e].0)
      }
    }
  } by {
    count = route.nodes.size - 1
    prove count > 0 and edges.has((route.nodes[count - 1], goal))
    route_leads_through(
      edges,
      Route { nodes: route.nodes[..count] },
      origins,
      through,
      route.nodes[count - 1],
    )
  }
}

// If each node that a search found is an origin, or follows an earlier one, they all have routes.
proof fn search_keeps_to(
  edges: [(Int, Int)],
  origins: [Int],
  through: [Int],
  found: [u32],
  count: Int,
) {
  require 0 <= count <= found.size
  require every at in 0..found.size {
    origins.has(Int(found[at]))
      or (through.has(Int(found[at]))
        and any earlier in 0..at { edges.has((Int(found[earlier]), Int(found[at]))) })
  }

  claim every at in 0..count { leads_through(edges, origins, through, Int(found[at])) }

  if count == 0 { return }
  search_keeps_to(edges, origins, through, found, count - 1)
  origins_are_reached(edges, origins, through)
  node = Int(found[count - 1])
  prove every earlier in 0..count - 1 {
    if through.has(node) and edges.has((Int(found[earlier]), node)) {
      leads_through(edges, origins, through, node)
    }
  } by {
    routes_through_extend(edges, origins, through, Int(found[earlier]), node)
  }
}

// Some nodes come after themselves, and so does whatever is one step on from a node that does.
internal proof fn after_goes_by_steps(flow: FlowGraph, nodes: [Int], through: [Int]) {
  claim every node in nodes { flow.comes_after(node, nodes, through) }
  claim every e in 0..flow.edges.size {
    if flow.comes_after(flow.edges[e].0, nodes, through) and through.has(flow.edges[e].1) {
      flow.comes_after(flow.edges[e].1, nodes, through)
    }
  } by {
    routes_through_extend(flow.edges, nodes, through, flow.edges[e].0, flow.edges[e].1)
  }

  origins_are_reached(flow.edges, nodes, through)
}

internal proof fn before_goes_by_steps(flow: FlowGraph, nodes: [Int], through: [Int]) {
  claim every node in nodes { flow.comes_before(node, nodes, through) }
  claim every e in 0..flow.edges.size {
    if flow.comes_before(flow.edges[e].1, nodes, through) and through.has(flow.edges[e].0) {
      flow.comes_before(flow.edges[e].0, nodes, through)
    }
  } by {
    routes_through_extend(turned(flow.edges), nodes, through, flow.edges[e].1, flow.edges[e].0)
  }

  origins_are_reached(turned(flow.edges), nodes, through)
}

// Any other node that comes after them is one step on from another that does.
internal proof fn after_has_a_step(flow: FlowGraph, nodes: [Int], through: [Int], node: Int) {
  require flow.comes_after(node, nodes, through), not nodes.has(node)
  claim through.has(node)
  claim any e in 0..flow.edges.size {
    flow.edges[e].1 == node and flow.comes_after(flow.edges[e].0, nodes, through)
  }

  route_has_last_edge(flow.edges, nodes, through, node)
}

internal proof fn before_has_a_step(flow: FlowGraph, nodes: [Int], through: [Int], node: Int) {
  require flow.comes_before(node, nodes, through), not nodes.has(node)
  claim through.has(node)
  claim any e in 0..flow.edges.size {
    flow.edges[e].0 == node and flow.comes_before(flow.edges[e].1, nodes, through)
  }

  route_has_last_edge(turned(flow.edges), nodes, through, node)
}

// What's true of some nodes, and stays true at each step on, is true of all that comes after them.
internal proof fn after_stays_in(flow: FlowGraph, nodes: [Int], through: [Int], set: NodeSet) {
  require every node in nodes { set.has(node) }
  require every e in 0..flow.edges.size {
    if set.has(flow.edges[e].0) and through.has(flow.edges[e].1) { set.has(flow.edges[e].1) }
  }

  claim every node in 0..flow.node_count {
    if flow.comes_after(node, nodes, through) { set.has(node) }
  } by {
    route_stays_in(flow.edges, nodes, through, set, node)
  }
}

internal proof fn before_stays_in(flow: FlowGraph, nodes: [Int], through: [Int], set: NodeSet) {
  require every node in nodes { set.has(node) }
  require every e in 0..flow.edges.size {
    if set.has(flow.edges[e].1) and through.has(flow.edges[e].0) { set.has(flow.edges[e].0) }
  }

  claim every node in 0..flow.node_count {
    if flow.comes_before(node, nodes, through) { set.has(node) }
  } by {
    route_stays_in(turned(flow.edges), nodes, through, set, node)
  }
}
