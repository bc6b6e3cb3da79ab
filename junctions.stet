// Adds junctions around a selection, so that it can be lifted.

part of regions

// A graph with its junctions, and the selection in rising order, which can now be lifted.
pub data Joined { graph: FlowGraph, selection: List<Int> }

pub type JunctionError = ways_dont_meet(Boundary) | too_large

JunctionError is Shown {
  fn text(self) -> Text {
    match self {
      :ways_dont_meet(boundary) => "the selection's ways in or out don't all arrive at one node: "
        + "ways in {boundary.ways_in}, ways out {boundary.ways_out}"
      :too_large => "{GraphError.too_large}"
    }
  }
}

// Gathers a selection's ways in at a new node outside it, and its ways out at a new node that joins
// it. A side with one way gets none. New nodes and edges follow the old ones, the way in's first.
pub fn add_junctions(graph: FlowGraph, selection: [Int]) -> Joined
    fails Strays | SelectionError | JunctionError {
  strays = graph.strays()
  if not strays.is_empty() { fail strays }
  graph.check_selection(selection)
  boundary = graph.boundary(selection)
  Boundary { ways_in, ways_out } = boundary

  // As a way out, the closing link means finishing, which no edge does, even one to the start.
  may_finish_or_go_on = ways_out.size > 1 and ways_out.has(:closing)
  if may_finish_or_go_on or not (all_meet(graph, ways_in) and all_meet(graph, ways_out)) {
    fail JunctionError.ways_dont_meet(boundary)
  }

  added = junctions_for(ways_in) + junctions_for(ways_out)
  node_count = graph.node_count + added
  if not flow.fits(node_count, graph.edges.size + added) { fail JunctionError.too_large }

  var edges = copy graph.edges, start: Int = graph.start, nodes = selection.sorted()
  nodes.dedup()
  if ways_in.size > 1 {
    gather(edit edges, ways_in, graph.node_count, graph.target(ways_in[0]))
    if ways_in.has(:closing) { start = graph.node_count }
  }

  if ways_out.size > 1 {
    gather(edit edges, ways_out, node_count - 1, graph.target(ways_out[0]))
    nodes.push(node_count - 1)
  }

  Joined { graph: flow.built(node_count, edges, start, graph.end), selection: nodes }
}

fn all_meet(graph: FlowGraph, ways: [Link]) -> Bool {
  ways.all(way => graph.target(way) == graph.target(ways[0]))
}

fn junctions_for(ways: [Link]) -> Int {
  if ways.size > 1 { 1 } else { 0 }
}

// Leads the edges among some ways to a junction, and the junction on to their old target.
fn gather(edit edges: List<(Int, Int)>, ways: [Link], junction: Int, target: Int) {
  for way in ways {
    if way is :edge(e) { edges[e].1 = junction }
  }

  edges.push((junction, target))
}
