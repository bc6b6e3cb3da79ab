// Slow and obvious answers, written from the words of SPEC.md and the tickets. Nothing here calls
// the package.

pub data Drawing { node_count: Int, edges: List<(Int, Int)>, start: Int, end: Int }

pub fn leads_to(edges: [(Int, Int)], origin: Int, goal: Int) -> Bool {
  var reached: List<Int> = [origin]
  while edges.first_where(edge => reached.has(edge.0) and not reached.has(edge.1)) is some(edge) {
    reached.push(edge.1)
  }

  reached.has(goal)
}

pub fn Drawing.nodes(self) -> List<Int> { List.filled_by(@node_count, node => node) }

pub fn Drawing.has_strays(self) -> Bool {
  @nodes().any(node => not (leads_to(@edges, @start, node) and leads_to(@edges, node, @end)))
}

// The edges, and then the link from the end back to the start.
pub fn Drawing.links(self) -> List<(Int, Int)> { @edges + [(@end, @start)] }

// Every cycle that repeats no node, as indexes into `links`.
pub fn cycles(links: [(Int, Int)]) -> List<List<Int>> {
  var found = List<List<Int>>()
  var paths = List<List<Int>>.filled_by(links.size, link => [link])
  while paths.pop() is some(path) {
    tip = links[path[path.size - 1]].1
    if tip == links[path[0]].0 {
      found.push(path)
    } else if not path.any(link => links[link].0 == tip) {
      // A cycle is only found from its lowest link.
      for next in path[0] + 1..links.size {
        if links[next].0 == tip { paths.push(path + [next]) }
      }
    }
  }

  found
}

// Which nodes an origin leads to without one of the links. It's quick enough for larger graphs.
pub fn Drawing.reached_without(self, avoided: Int, origin: Int) -> List<Bool> {
  links = @links()
  var is_reached = List.filled_by(@node_count, node => node == origin), has_grown = true
  while has_grown {
    has_grown = false
    for at, (source, target) in links {
      if at != avoided and is_reached[source] and not is_reached[target] {
        is_reached[target] = true
        has_grown = true
      }
    }
  }

  is_reached
}

// The links that enter a set of nodes, as indexes into `links()`. The closing link comes from
// outside, even if the set has the end.
pub fn Drawing.ways_in(self, nodes: [Int]) -> List<Int> {
  var ways = List<Int>()
  for at, (source, target) in @edges {
    if nodes.has(target) and not nodes.has(source) { ways.push(at) }
  }

  if nodes.has(@start) { ways.push(@edges.size) }
  ways
}

pub fn Drawing.ways_out(self, nodes: [Int]) -> List<Int> {
  edges = @edges.map(edge => (edge.1, edge.0))
  Drawing { node_count: @node_count, edges, start: @end, end: @start }.ways_in(nodes)
}

pub fn Drawing.has_one_way_in_and_out(self, nodes: [Int]) -> Bool {
  @ways_in(nodes).size == 1 and @ways_out(nodes).size == 1
}

pub fn is_subset(inner: [Int], outer: [Int]) -> Bool { inner.all(node => outer.has(node)) }

// Whether the drawing shrinks to a point by undoing the steps that make a well-nested one: adding
// a self-loop, doubling an edge, putting a node on an edge, and making one node two in a row.
pub fn Drawing.is_well_nested(self) -> Bool {
  outside = -1
  var edges = @edges + [(outside, @start), (@end, outside)]
  loop {
    edges = Set.of(edges.filter(edge => edge.0 != edge.1)).keys()
    if edges.size <= 2 { return true }

    // A node on an edge merges with the node before it, and so does the second of two in a row.
    (kept, merged) = edges.first_where(((source, target)) => {
      is_only_way_in = edges.count(edge => edge.1 == target) == 1
      is_only_way_out = edges.count(edge => edge.0 == source) == 1
      has_one_way_on = edges.count(edge => edge.0 == target) == 1
      source != outside
        and target != outside
        and is_only_way_in
        and (is_only_way_out or has_one_way_on)
    }) else return false

    edges = edges.map(((source, target)) => {
      (if source == merged { kept } else { source }, if target == merged { kept } else { target })
    })
  }
}

// The one way in or out of a set, as the nodes that it leaves and arrives at.
fn Drawing.only(self, ways: [Int]) -> (Int, Int) {
  [way] = ways else panic("the nodes can't be lifted")
  @links()[way]
}

pub fn Drawing.edges_between(self, nodes: [Int]) -> List<Int> {
  List.filled_by(@edges.size, e => e).filter(e => nodes.has(@edges[e].0) and nodes.has(@edges[e].1))
}

// The selected nodes and the edges between them, from where the way in arrives to where the way out
// leaves.
pub fn Drawing.piece(self, selection: [Int]) -> Drawing {
  nodes = @nodes().filter(node => selection.has(node))
  edges = @edges_between(selection).map(e => @edges[e])
  Drawing {
    node_count: nodes.size,
    edges: edges.map(edge => (rank(nodes, edge.0), rank(nodes, edge.1))),
    start: rank(nodes, @only(@ways_in(selection)).1),
    end: rank(nodes, @only(@ways_out(selection)).0),
  }
}

// The other nodes and edges, with a last node in the selection's place.
pub fn Drawing.rest(self, selection: [Int]) -> Drawing {
  others = @nodes().filter(node => not selection.has(node))
  numbers = @nodes().map(node => if selection.has(node) { others.size } else { rank(others, node) })
  edges = @edges.filter(edge => others.has(edge.0) or others.has(edge.1))
  Drawing {
    node_count: others.size + 1,
    edges: edges.map(edge => (numbers[edge.0], numbers[edge.1])),
    start: numbers[@start],
    end: numbers[@end],
  }
}

fn rank(nodes: [Int], node: Int) -> Int { nodes.count(other => other < node) }

// The numbers that a piece's nodes get when it replaces a node.
pub fn Drawing.numbers_for(self, node: Int, piece: Drawing) -> List<Int> {
  [node] + List.filled_by(piece.node_count - 1, at => @node_count + at)
}

pub fn Drawing.with_piece(self, node: Int, piece: Drawing) -> Drawing {
  numbers = @numbers_for(node, piece)
  var whole = copy self
  for at, (source, target) in @edges {
    if target == node { whole.edges[at].1 = numbers[piece.start] }
    if source == node { whole.edges[at].0 = numbers[piece.end] }
  }

  if @start == node { whole.start = numbers[piece.start] }
  if @end == node { whole.end = numbers[piece.end] }
  whole.node_count += piece.node_count - 1
  for (source, target) in piece.edges { whole.edges.push((numbers[source], numbers[target])) }
  whole
}

// The nodes that may be named as junctions.
pub fn Drawing.nameable_nodes(self) -> List<Int> {
  @nodes().filter(node => @edges.count(edge => edge.0 == node) <= 1)
}

// The named nodes that count as junctions, which an end with an edge out doesn't.
fn Drawing.junctions_among(self, named: [Int]) -> List<Int> {
  named.filter(node => node != @end or @edges.all(edge => edge.0 != node))
}

// Whether a path leads from a selected node through a junction to a selected node, with only
// junctions between the two.
fn Drawing.lies_between(self, junction: Int, selection: [Int], junctions: [Int]) -> Bool {
  arriving = @edges.filter(edge => junctions.has(edge.1))
  leaving = @edges.filter(edge => junctions.has(edge.0))
  selection.any(node => leads_to(arriving, node, junction))
    and selection.any(node => leads_to(leaving, junction, node))
}

// A selection, with the named junctions that are inside it if its ways don't meet.
pub fn Drawing.with_inside(self, selection: [Int], named: [Int]) -> List<Int> {
  var nodes = copy selection
  if @with_junctions(selection) is not none { return nodes }

  junctions = @junctions_among(named)
  loop {
    inside = junctions.first_where(junction => {
      is_only_entered_from_inside =
        junction != @start and @edges.all(edge => edge.1 != junction or nodes.has(edge.0))
      not nodes.has(junction)
        and (@lies_between(junction, selection, junctions) or is_only_entered_from_inside)
    }) else return nodes

    nodes.push(inside)
  }
}

// The drawing with junctions around a selection, and the new selection, or none if it can't have
// them. A named junction is used for the ways out if the selection can then be lifted.
pub fn Drawing.with_junctions(self, selection: [Int], named: [Int] = []) -> (Drawing, List<Int>)? {
  closing = @edges.size
  finishing = -1
  junctions = @junctions_among(named)
  ways_in = @ways_in(selection)
  ways_out = @ways_out(selection)
  [first] = Set.of(ways_in.map(way => @links()[way].1)).keys() else return none
  [next] = Set.of(ways_out.map(way => if way == closing { finishing } else { @edges[way].1 }))
      .keys()
    else return none

  var joined = copy self, nodes = @nodes().filter(node => selection.has(node))
  for (ways, target, joins_selection) in [(ways_in, first, false), (ways_out, next, true)] {
    if ways.size == 1 { continue }
    if joins_selection
        and junctions.has(target)
        and joined.has_one_way_in_and_out(nodes + [target]) {
      return (joined, (nodes + [target]).sorted())
    }

    junction = joined.node_count
    joined.node_count += 1
    joined.edges.push((junction, target))
    for way in ways {
      if way == closing { joined.start = junction } else { joined.edges[way].1 = junction }
    }

    if joins_selection { nodes.push(junction) }
  }

  (joined, nodes)
}

// Skips over the nodes from `count` on, each of which has to have one edge out.
pub fn Drawing.without_nodes_from(self, count: Int) -> Drawing {
  onward = @nodes().map(node => {
    if node < count { return node }
    [edge] = @edges.filter(edge => edge.0 == node) else panic("a junction has one edge out")
    edge.1
  })

  edges = @edges.filter(edge => edge.0 < count).map(edge => (edge.0, onward[edge.1]))
  Drawing { node_count: count, edges, start: onward[@start], end: @end }
}
