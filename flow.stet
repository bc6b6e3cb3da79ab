// The graph that a user supplies, and the nodes in it that are on no route.

part proofs/flow

import graph { Network }

// The most that a Network can number, less one for the link from the end back to the start.
const max_count = (1 << 30) - 1

// A directed graph with a start and an end. Nodes are numbered from 0, and an edge's number is its
// index in `edges`. Self-loops and parallel edges are allowed, and the start may be the end.
pub type FlowGraph {
  pub readonly node_count: Size,
  pub readonly edges: List<(Int, Int)>,
  pub readonly start: Size,
  pub readonly end: Size,
  internal readonly forward: Network,
  backward: Network,
}
  where node_count <= max_count,
    edges.size <= max_count,
    start < node_count,
    end < node_count,
    forward.graph.node_count == node_count,
    backward.graph.node_count == node_count
  claim every edge in @edges { 0 <= edge.0 < @node_count and 0 <= edge.1 < @node_count }
  claim indexes(@forward, @edges), indexes(@backward, turned(@edges))

pub type GraphError = unknown_start(Int) | unknown_end(Int) | bad_edge(Int) | too_large

GraphError is Shown {
  fn text(self) -> Text {
    match self {
      :unknown_start(node) => "the start, {node}, isn't a node"
      :unknown_end(node) => "the end, {node}, isn't a node"
      :bad_edge(edge) => "edge {edge} names a node that isn't in the graph"
      :too_large => "a graph can have at most {max_count} nodes and as many edges"
    }
  }
}

// Makes a graph of the nodes `0..node_count`. Each edge is a pair, (source, target). Memory
// follows `node_count`, even if few of the nodes have edges.
pub fn FlowGraph.new(node_count: Int, edges: [(Int, Int)], start: Int, end: Int) -> FlowGraph
    fails GraphError {
  claim never panics except [network_has_wrong_size]
  claim terminates
  claim succeeds
    == (node_count <= max_count
      and edges.size <= max_count
      and 0 <= start < node_count
      and 0 <= end < node_count
      and every edge in edges { 0 <= edge.0 < node_count and 0 <= edge.1 < node_count })
  claim if succeeds {
    result.node_count == node_count
      and result.edges == edges
      and result.start == start
      and result.end == end
  }

  // An error never blames something that's right.
  claim if fails :too_large { node_count >= 1 << 30 or edges.size >= 1 << 30 }
  claim if fails :unknown_start(node) { node == start and not 0 <= node < node_count }
  claim if fails :unknown_end(node) { node == end and not 0 <= node < node_count }
  claim if fails :bad_edge(e) {
    0 <= e < edges.size and not (0 <= edges[e].0 < node_count and 0 <= edges[e].1 < node_count)
  }

  if not fits(node_count, edges.size) { fail :too_large }
  if not 0 <= start < node_count { fail :unknown_start(start) }
  if not 0 <= end < node_count { fail :unknown_end(end) }
  for edge, (source, target) in edges {
    if not (0 <= source < node_count and 0 <= target < node_count) { fail :bad_edge(edge) }
  }

  reversed = edges.map(edge => (edge.1, edge.0))
  forward = network_of(node_count, edges)
  backward = network_of(node_count, reversed)
  FlowGraph { node_count, edges, start, end, forward, backward }
}

internal fn fits(node_count: Int, edge_count: Int) -> Bool {
  node_count <= max_count and edge_count <= max_count
}

// Makes a graph from numbers that the package worked out, so that an error would be its own bug.
internal fn built(node_count: Int, edges: [(Int, Int)], start: Int, end: Int) -> FlowGraph {
  proved require node_count < 1 << 30, edges.size < 1 << 30
  proved require 0 <= start < node_count, 0 <= end < node_count
  proved require every edge in edges { 0 <= edge.0 < node_count and 0 <= edge.1 < node_count }
  claim never panics except [network_has_wrong_size]
  claim result.node_count == node_count,
    result.edges == edges,
    result.start == start,
    result.end == end

  FlowGraph.new(node_count, edges, start, end) catch _ { panic("an edit made a bad graph") }
}

// The library doesn't claim that a network lists each edge only once. That follows from its size,
// so the size is checked here.
fn network_of(node_count: Size, edges: [(Int, Int)]) -> Network {
  proved require node_count <= max_count, edges.size <= max_count
  proved require every edge in edges { 0 <= edge.0 < node_count and 0 <= edge.1 < node_count }
  claim never panics except [network_has_wrong_size]
  claim result.graph.node_count == node_count, indexes(result, edges)

  network = Network.from_edges(node_count, edges) else panic("the edges were checked")
  if network.graph.targets.size != edges.size { network_has_wrong_size() }
  network
}

internal fn network_has_wrong_size() -> never {
  panic("the network doesn't have one place for each edge")
}

// One of the graph's edges, or the closing link that joins the end back to the start. That link is
// the way in to whatever holds the start, and the way out of whatever holds the end.
pub type Link = closing | edge(Int)

// The node that a link leaves. It has to be one of this graph's links.
pub fn FlowGraph.source(self, link: Link) -> Int {
  claim result == @tail(link)

  match link {
    :closing => @end
    :edge(edge) => @edges[edge].0
  }
}

// The node that a link leads to. It has to be one of this graph's links.
pub fn FlowGraph.target(self, link: Link) -> Int {
  claim result == @head(link)

  match link {
    :closing => @start
    :edge(edge) => @edges[edge].1
  }
}

pub spec fn FlowGraph.has_node(self, node: Int) -> Bool { 0 <= node < @node_count }

pub spec fn FlowGraph.has_link(self, link: Link) -> Bool {
  link is not :edge(e) or 0 <= e < @edges.size
}

// `source` and `target` for claims, which need an answer even for a link that doesn't exist.
pub spec fn FlowGraph.tail(self, link: Link) -> Int {
  claim @has_node(result)

  if link is :edge(e) and 0 <= e < @edges.size { @edges[e].0 } else { @end }
}

pub spec fn FlowGraph.head(self, link: Link) -> Int {
  claim @has_node(result)

  if link is :edge(e) and 0 <= e < @edges.size { @edges[e].1 } else { @start }
}

// The numbers of the edges that leave a node.
internal inline fn FlowGraph.edges_from(self, node: Size) -> [u32] {
  require node < @node_count
  claim every edge in result { edge < @edges.size and @tail(:edge(edge)) == node }
  claim every edge in 0..@edges.size {
    if @tail(:edge(edge)) == node {
      any at in 0..result.size { result[at] == edge }
    }
  }

  claim every later in 0..result.size {
    every earlier in 0..later { result[earlier] != result[later] }
  }

  prove every at in 0..@forward.out_edges(node).size {
    place_of(@forward, @edges, @forward.out_edges(node)[at]) == @forward.graph.first_edge(node) + at
  } by {
    lists_edges_once(@forward, @edges, node, at)
  }

  @forward.out_edges(node)
}

pub spec data Path { links: List<Link> }

// Whether each link follows on from the one before, and no two lead to the same node.
pub spec fn FlowGraph.is_path(self, links: [Link]) -> Bool {
  (every link in links { @has_link(link) })
    and (every at in 1..links.size { @head(links[at - 1]) == @tail(links[at]) })
    and every later in 0..links.size {
      every earlier in 0..later { @head(links[earlier]) != @head(links[later]) }
    }
}

pub spec fn FlowGraph.is_cycle(self, links: [Link]) -> Bool {
  links.size > 0 and @is_path(links) and @head(links[links.size - 1]) == @tail(links[0])
}

// Whether every cycle has both links or neither. A cycle may take the closing link.
pub spec fn FlowGraph.are_on_same_cycles(self, a: Link, b: Link) -> Bool {
  opaque
  every path: Path {
    if @is_cycle(path.links) { path.links.has(a) == path.links.has(b) }
  }
}

// A selection is a list of nodes in any order, and repeats don't matter.
pub type SelectionError = empty | unknown_node(Int)

SelectionError is Shown {
  fn text(self) -> Text {
    match self {
      :empty => "nothing is selected"
      :unknown_node(node) => "the selection has {node}, which isn't a node"
    }
  }
}

pub spec fn FlowGraph.is_selection(self, nodes: [Int]) -> Bool {
  nodes.size > 0 and every node in nodes { 0 <= node < @node_count }
}

// Whether an error names something that's really wrong with a selection.
pub spec fn FlowGraph.is_fault_of(self, error: SelectionError, selection: [Int]) -> Bool {
  match error {
    :empty => selection.size == 0
    :unknown_node(node) => selection.has(node) and not @has_node(node)
  }
}

internal fn FlowGraph.check_selection(self, selection: [Int]) fails SelectionError {
  if selection.is_empty() { fail :empty }
  for node in selection {
    if not 0 <= node < @node_count { fail :unknown_node(node) }
  }
}

// The links that cross into and out of some nodes. Each list has the closing link first, if it
// crosses, and then the edges in rising order.
pub data Boundary { ways_in: List<Link>, ways_out: List<Link> }

pub spec fn FlowGraph.enters(self, link: Link, nodes: [Int]) -> Bool {
  match link {
    :closing => nodes.has(@start)
    :edge(e) => 0 <= e < @edges.size and not nodes.has(@edges[e].0) and nodes.has(@edges[e].1)
  }
}

pub spec fn FlowGraph.leaves(self, link: Link, nodes: [Int]) -> Bool {
  match link {
    :closing => nodes.has(@end)
    :edge(e) => 0 <= e < @edges.size and nodes.has(@edges[e].0) and not nodes.has(@edges[e].1)
  }
}

pub spec fn FlowGraph.is_only_way_in(self, entry: Link, nodes: [Int]) -> Bool {
  @enters(entry, nodes) and every link: Link {
    if @enters(link, nodes) { link == entry }
  }
}

pub spec fn FlowGraph.is_only_way_out(self, exit: Link, nodes: [Int]) -> Bool {
  @leaves(exit, nodes) and every link: Link {
    if @leaves(link, nodes) { link == exit }
  }
}

pub spec fn FlowGraph.is_liftable(self, nodes: [Int]) -> Bool {
  (any entry: Link { @is_only_way_in(entry, nodes) })
    and (any exit: Link { @is_only_way_out(exit, nodes) })
}

pub spec fn has_no_repeats(links: [Link]) -> Bool {
  every later in 0..links.size {
    every earlier in 0..later { links[earlier] != links[later] }
  }
}

// Whether a boundary lists just the links that cross, once each.
pub spec fn FlowGraph.is_boundary(self, boundary: Boundary, nodes: [Int]) -> Bool {
  (every link: Link { boundary.ways_in.has(link) == @enters(link, nodes) })
    and (every link: Link { boundary.ways_out.has(link) == @leaves(link, nodes) })
    and has_no_repeats(boundary.ways_in)
    and has_no_repeats(boundary.ways_out)
}

// Looks only at the edges that touch the nodes, so a small selection is quick in a large graph.
internal fn FlowGraph.boundary(self, nodes: [Int]) -> Boundary {
  proved require every node in nodes { @has_node(node) }
  claim never panics
  claim every link: Link { result.ways_in.has(link) == @enters(link, nodes) }
  claim every link: Link { result.ways_out.has(link) == @leaves(link, nodes) }
  claim has_no_repeats(result.ways_in), has_no_repeats(result.ways_out)

  selected = Set.of(nodes)
  entering = edges_leaving(@backward, selected, proof_only(turned(@edges)))
  leaving = edges_leaving(@forward, selected, proof_only(@edges))
  Boundary {
    ways_in: links_of(selected.has(@start), entering),
    ways_out: links_of(selected.has(@end), leaving),
  }
}

fn edges_leaving(
  network: Network,
  nodes: Set<Int>,
  edges: ProofOnly<List<(Int, Int)>>,
) -> Set<Int> {
  proved require indexes(network, edges)
  proved require every node in nodes { 0 <= node < network.graph.node_count }
  claim never panics
  claim every e: Int { result.has(e) == crosses_out(edges, e, nodes) }

  var found = Set<Int>()
  for node in nodes {
    invariant every e in 0..edges.size {
      if crosses_out(edges, e, nodes) and not _rest.has(edges[e].0) { found.has(e) }
    }

    targets = network.successors(node)
    numbers = network.out_edges(node)
    prove every at in 0..numbers.size { edges[numbers[at]] == (node, Int(targets[at])) }
    prove every e in 0..edges.size {
      if edges[e].0 == node {
        any at in 0..numbers.size { numbers[at] == e }
      }
    }

    spec before = found
    for at in 0..numbers.size {
      invariant every e in found { crosses_out(edges, e, nodes) }
      invariant every e in before { found.has(e) }
      invariant every done in 0..at {
        nodes.has(Int(targets[done])) or found.has(Int(numbers[done]))
      }

      if not nodes.has(targets[at]) { found.add(numbers[at]) }
    }
  }

  found
}

fn links_of(has_closing: Bool, edges: Set<Int>) -> List<Link> {
  claim every link: Link {
    result.has(link) == match link {
      :closing => has_closing
      :edge(e) => edges.has(e)
    }
  }

  claim has_no_repeats(result)

  links = edges.keys().sorted().map(edge => Link.edge(edge))
  if has_closing { [Link.closing] + links } else { links }
}

// The nodes that are on no route from the start to the end, in rising order. A node can be in both
// lists.
pub data Strays {
  unreachable: List<Int>,  // The start doesn't lead to these.
  dead_ends: List<Int>,    // These don't lead to the end.
}

pub fn Strays.is_empty(self) -> Bool { @unreachable.is_empty() and @dead_ends.is_empty() }

Strays is Shown {
  fn text(self) -> Text {
    "some nodes are on no route from the start to the end: "
      + "unreachable {@unreachable}, dead ends {@dead_ends}"
  }
}

spec data Route { nodes: List<Int> }

spec fn is_route(edges: [(Int, Int)], nodes: [Int], origin: Int, goal: Int) -> Bool {
  nodes.size > 0
    and nodes[0] == origin
    and nodes[nodes.size - 1] == goal
    and every at in 1..nodes.size { edges.has((nodes[at - 1], nodes[at])) }
}

pub spec fn leads_to(edges: [(Int, Int)], origin: Int, goal: Int) -> Bool {
  any route: Route { is_route(edges, route.nodes, origin, goal) }
}

pub spec fn FlowGraph.is_all_on_routes(self) -> Bool {
  every node in 0..@node_count {
    leads_to(@edges, @start, node) and leads_to(@edges, node, @end)
  }
}

// Whether a report lists just the nodes that are on no route.
pub spec fn FlowGraph.are_strays(self, strays: Strays) -> Bool {
  (every node: Int {
    strays.unreachable.has(node) == (@has_node(node) and not leads_to(@edges, @start, node))
  })
    and every node: Int {
      strays.dead_ends.has(node) == (@has_node(node) and not leads_to(@edges, node, @end))
    }
}

pub fn FlowGraph.strays(self) -> Strays {
  claim never panics
  claim terminates
  claim result.is_empty() == @is_all_on_routes()
  claim every node: Int {
    result.unreachable.has(node) == (0 <= node < @node_count and not leads_to(@edges, @start, node))
  }

  claim every node: Int {
    result.dead_ends.has(node) == (0 <= node < @node_count and not leads_to(@edges, node, @end))
  }

  prove every node in 0..@node_count {
    leads_to(turned(@edges), @end, node) == leads_to(@edges, node, @end)
  } by {
    routes_turn(@edges, turned(@edges), node, @end)
    routes_turn(turned(@edges), @edges, @end, node)
  }

  Strays {
    unreachable: unreached(@forward, @start, proof_only(@edges)),
    dead_ends: unreached(@backward, @end, proof_only(turned(@edges))),
  }
}

// `edges` is only there to tell the proof what the network holds.
fn unreached(network: Network, origin: Size, edges: ProofOnly<List<(Int, Int)>>) -> List<Int> {
  require origin < network.graph.node_count
  proved require indexes(network, edges)
  claim every node: Int {
    result.has(node) == (0 <= node < network.graph.node_count and not leads_to(edges, origin, node))
  }

  var is_reached = List.filled(network.graph.node_count, false)
  reached = network.graph.mark_reached(edit is_reached, [origin], (_, _) => true)

  // Each marked node was reached from an earlier one, so it has a route.
  proof search_finds_routes(edges, origin, reached, reached.size)

  // No edge leaves the marked nodes, so no route does.
  prove every node in 0..is_reached.size {
    if leads_to(edges, origin, node) { is_reached[node] }
  }

  var nodes = List<Int>()
  for node in 0..is_reached.size {
    if not is_reached[node] { nodes.push(node) }
  }

  nodes
}

// Whether a route leads from one of the origins to a goal, and keeps to `through` once it sets out.
spec fn leads_through(edges: [(Int, Int)], origins: [Int], through: [Int], goal: Int) -> Bool {
  opaque
  any route: Route { is_route_through(edges, route.nodes, origins, through, goal) }
}

spec fn is_route_through(
  edges: [(Int, Int)],
  nodes: [Int],
  origins: [Int],
  through: [Int],
  goal: Int,
) -> Bool {
  nodes.size > 0
    and origins.has(nodes[0])
    and is_route(edges, nodes, nodes[0], goal)
    and every at in 1..nodes.size { through.has(nodes[at]) }
}

// Whether a node is one of some nodes, or is among `through` and one of them leads to it by way of
// `through` alone.
pub spec fn FlowGraph.comes_after(self, node: Int, nodes: [Int], through: [Int]) -> Bool {
  leads_through(@edges, nodes, through, node)
}

// The same, of a node that leads to one of them.
pub spec fn FlowGraph.comes_before(self, node: Int, nodes: [Int], through: [Int]) -> Bool {
  leads_through(turned(@edges), nodes, through, node)
}

internal fn FlowGraph.flag_after(self, nodes: [Int], through: [Int]) -> List<Bool> {
  proved require every node in nodes { @has_node(node) }, every node in through { @has_node(node) }
  claim never panics
  claim result.size == @node_count
  claim every node in 0..@node_count { result[node] == @comes_after(node, nodes, through) }

  reached_through(@forward, nodes, through, proof_only(@edges))
}

internal fn FlowGraph.flag_before(self, nodes: [Int], through: [Int]) -> List<Bool> {
  proved require every node in nodes { @has_node(node) }, every node in through { @has_node(node) }
  claim never panics
  claim result.size == @node_count
  claim every node in 0..@node_count { result[node] == @comes_before(node, nodes, through) }

  reached_through(@backward, nodes, through, proof_only(turned(@edges)))
}

fn reached_through(
  network: Network,
  origins: [Int],
  through: [Int],
  edges: ProofOnly<List<(Int, Int)>>,
) -> List<Bool> {
  spec node_count = network.graph.node_count

  proved require indexes(network, edges)
  proved require every node in origins + through { 0 <= node < node_count }
  claim never panics
  claim result.size == node_count
  claim every node in 0..node_count { result[node] == leads_through(edges, origins, through, node) }

  // A search doesn't enter a node that's marked already.
  var is_barred = List.filled(network.graph.node_count, true)
  for node in origins + through { is_barred[node] = false }
  prove every node in 0..node_count {
    is_barred[node] == not (origins.has(node) or through.has(node))
  }

  var is_marked = copy is_barred

  // allow(slow-guard): It looks at each origin once, as the search does.
  reached = network.graph.mark_reached(edit is_marked, origins, (_, _) => true)
  is_reached = List.filled_by(is_marked.size, node => is_marked[node] and not is_barred[node])
  prove every node in 0..node_count {
    is_reached[node] == any at in 0..reached.size { reached[at] == node }
  }

  // Each node that was reached follows an earlier one, and no edge leads on from them.
  proof search_keeps_to(edges, origins, through, reached, reached.size)
  spec set = NodeSet { flags: is_reached }
  prove spreads_no_further(edges, origins, through, set)
  prove every node in 0..node_count {
    if leads_through(edges, origins, through, node) { is_reached[node] }
  } by {
    route_stays_in(edges, origins, through, set, node)
  }

  is_reached
}
