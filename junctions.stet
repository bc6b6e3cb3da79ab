// Adds junctions around a selection, so that it can be lifted.

part of regions

// A graph with its junctions, and the selection in rising order, which can now be lifted.
pub data Joined { graph: FlowGraph, selection: List<Int> }

pub type JunctionError = ways_dont_meet(Boundary) | too_large

JunctionError is Shown {
  fn text(self) -> Text {
    match self {
      :ways_dont_meet(boundary) => "the selection's ways in or out don't all arrive at one node: "
        + "ways in {boundary.ways_in}, ways out {boundary.ways_out}"
      :too_large => "{GraphError.too_large}"
    }
  }
}

// Whether a selection's ways in all arrive at one node, and its ways out all arrive at one node or
// all finish.
pub spec fn ways_meet(graph: FlowGraph, selection: [Int]) -> Bool {
  (every a: Link {
    every b: Link {
      if graph.enters(a, selection) and graph.enters(b, selection) {
        graph.head(a) == graph.head(b)
      }
    }
  })
    and every a: Link {
      every b: Link {
        if graph.leaves(a, selection) and graph.leaves(b, selection) {
          graph.head(a) == graph.head(b) and (a is :closing) == (b is :closing)
        }
      }
    }
}

pub spec fn has_several_ways_in(graph: FlowGraph, selection: [Int]) -> Bool {
  opaque
  any a: Link {
    any b: Link {
      a != b and graph.enters(a, selection) and graph.enters(b, selection)
    }
  }
}

pub spec fn has_several_ways_out(graph: FlowGraph, selection: [Int]) -> Bool {
  opaque
  any a: Link {
    any b: Link {
      a != b and graph.leaves(a, selection) and graph.leaves(b, selection)
    }
  }
}

pub spec fn junction_count(graph: FlowGraph, selection: [Int]) -> Int {
  (if has_several_ways_in(graph, selection) { 1 } else { 0 })
    + (if has_several_ways_out(graph, selection) { 1 } else { 0 })
}

// Whether a graph is the original with a junction for each side of a selection that has several
// ways, and the selection has gained the way out's.
pub spec fn Joined.is_made_of(self, original: FlowGraph, selection: [Int]) -> Bool {
  gathers_in = has_several_ways_in(original, selection)
  gathers_out = has_several_ways_out(original, selection)
  before = original.node_count
  after = @graph.node_count - 1
  @graph.node_count == original.node_count + junction_count(original, selection)
    and @graph.edges.size == original.edges.size + junction_count(original, selection)
    and @graph.start
      == (if gathers_in and selection.has(original.start) { before } else { original.start })
    and @graph.end == original.end
    and (every e in 0..original.edges.size {
      @graph.edges[e].0 == original.edges[e].0
        and @graph.edges[e].1
          == if gathers_in and original.enters(:edge(e), selection) {
            before
          } else if gathers_out and original.leaves(:edge(e), selection) {
            after
          } else {
            original.edges[e].1
          }
    })
    and (every link: Link {
      if gathers_in and original.enters(link, selection) {
        @graph.edges[original.edges.size] == (before, original.head(link))
      }
    })
    and (every link: Link {
      if gathers_out and original.leaves(link, selection) {
        @graph.edges[@graph.edges.size - 1] == (after, original.head(link))
      }
    })
    and is_rising(@selection)
    and every node: Int {
      @selection.has(node) == (selection.has(node) or (gathers_out and node == after))
    }
}

// Whether a graph is the original once its new nodes are skipped over. Each of those has one edge
// out, which is new too and leads to an old node.
pub spec fn only_adds_junctions(graph: FlowGraph, original: FlowGraph) -> Bool {
  added = graph.node_count - original.node_count
  added >= 0
    and graph.edges.size == original.edges.size + added
    and (every at in 0..added {
      graph.edges[original.edges.size + at].0 == original.node_count + at
        and original.has_node(graph.edges[original.edges.size + at].1)
    })
    and past_junction(graph, original, graph.start) == original.start
    and graph.end == original.end
    and every e in 0..original.edges.size {
      graph.edges[e].0 == original.edges[e].0
        and past_junction(graph, original, graph.edges[e].1) == original.edges[e].1
    }
}

// Where a junction leads. An old node stands for itself.
pub spec fn past_junction(graph: FlowGraph, original: FlowGraph, node: Int) -> Int {
  e = original.edges.size + node - original.node_count
  if node >= original.node_count and e < graph.edges.size { graph.edges[e].1 } else { node }
}

// Gathers a selection's ways in at a new node outside it, and its ways out at a new node that joins
// it. A side with one way gets none. New nodes and edges follow the old ones, the way in's first.
// To use a junction that's already there, call `add_or_reuse_junctions`.
pub fn add_junctions(graph: FlowGraph, selection: [Int]) -> Joined
    fails Strays | SelectionError | JunctionError {
  spec is_too_large =
    max(graph.node_count, graph.edges.size) + junction_count(graph, selection) >= 1 << 30

  claim never panics except [flow.network_has_wrong_size]
  claim terminates
  claim succeeds
    == (graph.is_all_on_routes()
      and graph.is_selection(selection)
      and ways_meet(graph, selection)
      and not is_too_large)
  claim (fails Strays(_)) == not graph.is_all_on_routes()
  claim if fails Strays(found) { graph.are_strays(found) }
  claim if fails SelectionError(error) { graph.is_fault_of(error, selection) }
  claim if fails JunctionError.ways_dont_meet(ways) {
    graph.is_selection(selection)
      and not ways_meet(graph, selection)
      and graph.is_boundary(ways, selection)
  }

  claim if fails JunctionError.too_large { is_too_large }
  claim if succeeds { result.is_made_of(graph, selection) }

  // No route is added or lost, and `lift` takes what comes back.
  claim if succeeds {
    only_adds_junctions(result.graph, graph) and result.graph.is_all_on_routes()
  }

  claim if succeeds {
    result.graph.is_selection(result.selection) and result.graph.is_liftable(result.selection)
  }

  strays = graph.strays()
  if not strays.is_empty() { fail strays }
  graph.check_selection(selection)
  boundary = graph.boundary(selection)
  if not can_gather(graph, boundary, proof_only(selection)) {
    fail JunctionError.ways_dont_meet(boundary)
  }

  proof boundary_says_if_several(graph, boundary, selection)
  added = junctions_for(boundary.ways_in) + junctions_for(boundary.ways_out)
  if not flow.fits(graph.node_count + added, graph.edges.size + added) {
    fail JunctionError.too_large
  }

  joined = with_junctions(graph, selection, boundary, graph.node_count + added)
  proof {
    junctions_keep_routes(graph, selection, joined)
    joined_has_no_strays(graph, selection, joined)
    joined_can_be_lifted(graph, selection, joined)
  }

  joined
}

fn can_gather(graph: FlowGraph, boundary: Boundary, selection: ProofOnly<List<Int>>) -> Bool {
  proved require graph.is_boundary(boundary, selection)
  claim never panics
  claim result == ways_meet(graph, selection)

  Boundary { ways_in, ways_out } = boundary

  // As a way out, the closing link means finishing, which no edge does, even one to the start.
  if ways_out.size > 1 and ways_out.has(:closing) { return false }
  all_meet(graph, ways_in) and all_meet(graph, ways_out)
}

fn all_meet(graph: FlowGraph, ways: [Link]) -> Bool {
  proved require every way in ways { graph.has_link(way) }
  claim never panics
  claim result == every way in ways { graph.head(way) == graph.head(ways[0]) }

  ways.all(way => graph.target(way) == graph.target(ways[0]))
}

fn junctions_for(ways: [Link]) -> Int {
  if ways.size > 1 { 1 } else { 0 }
}

fn with_junctions(
  graph: FlowGraph,
  selection: [Int],
  boundary: Boundary,
  node_count: Int,
) -> Joined {
  proved require graph.is_selection(selection),
    graph.is_boundary(boundary, selection),
    ways_meet(graph, selection)
  proved require node_count == graph.node_count + junction_count(graph, selection)
  proved require max(graph.node_count, graph.edges.size) + junction_count(graph, selection)
    < 1 << 30
  claim never panics except [flow.network_has_wrong_size]
  claim result.is_made_of(graph, selection)

  proof boundary_says_if_several(graph, boundary, selection)
  Boundary { ways_in, ways_out } = boundary
  prove every way in ways_in { graph.enters(way, selection) }
  prove every way in ways_out { graph.leaves(way, selection) }
  var edges = copy graph.edges, start: Int = graph.start, nodes = in_rising_order(selection)
  if ways_in.size > 1 {
    gather(edit edges, ways_in, graph.node_count, graph.target(ways_in[0]))
    if ways_in.has(:closing) { start = graph.node_count }
  }

  if ways_out.size > 1 {
    gather(edit edges, ways_out, node_count - 1, graph.target(ways_out[0]))
    nodes.push(node_count - 1)
  }

  Joined { graph: flow.built(node_count, edges, start, graph.end), selection: nodes }
}

fn in_rising_order(selection: [Int]) -> List<Int> {
  claim never panics
  claim is_rising(result), every node: Int { result.has(node) == selection.has(node) }

  var nodes = selection.sorted()
  nodes.dedup()
  nodes
}

// Leads the edges among some ways to a junction, and the junction on to their old target.
fn gather(edit edges: List<(Int, Int)>, ways: [Link], junction: Int, target: Int) {
  proved require every way in ways { way is not :edge(e) or 0 <= e < edges.size }
  claim never panics
  claim edges.size == old edges.size + 1, edges[edges.size - 1] == (junction, target)
  claim every e in 0..edges.size - 1 {
    edges[e].0 == (old edges)[e].0
      and edges[e].1 == if ways.has(:edge(e)) { junction } else { (old edges)[e].1 }
  }

  for way in ways {
    if way is :edge(e) { edges[e].1 = junction }
  }

  edges.push((junction, target))
}
