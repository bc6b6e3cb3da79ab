// Lifts a piece out of a graph.

part of regions

// One of the two graphs that a lift gives. Its nodes and edges are in their old order, and each
// list has their old numbers.
pub data Portion { graph: FlowGraph, old_nodes: List<Int>, old_edges: List<Int> }

// The stand-in is the last node of the rest. It's new, so it isn't in `rest.old_nodes`.
pub data Lifted { piece: Portion, rest: Portion, stand_in: Int }

// A selection has more than one way in, or more than one way out.
pub data LiftError { boundary: Boundary }

LiftError is Shown {
  fn text(self) -> Text {
    "the selection can't be lifted: ways in {@boundary.ways_in}, ways out {@boundary.ways_out}"
  }
}

// Parts a graph into a piece, which has the selected nodes and the edges between them, and the
// rest, where a stand-in takes the selection's place.
pub fn lift(graph: FlowGraph, selection: [Int]) -> Lifted
    fails Strays | SelectionError | LiftError {
  strays = graph.strays()
  if not strays.is_empty() { fail strays }
  graph.check_selection(selection)
  boundary = graph.boundary(selection)
  if boundary.ways_in.size != 1 or boundary.ways_out.size != 1 { fail LiftError { boundary } }

  var is_selected = List.filled(graph.node_count, false)
  for node in selection { is_selected[node] = true }
  (piece_nodes, rest_nodes) = split(is_selected)
  (piece_edges, rest_edges) =
    split(graph.edges.map(edge => is_selected[edge.0] and is_selected[edge.1]))

  first = graph.target(boundary.ways_in[0])
  last = graph.source(boundary.ways_out[0])
  stand_in = rest_nodes.size
  Lifted {
    piece: portion_of(graph, piece_nodes.size, piece_nodes, piece_edges, first, last),
    rest: portion_of(graph, stand_in + 1, rest_nodes, rest_edges, graph.start, graph.end),
    stand_in,
  }
}

// The indexes of the flags that are set, and of those that aren't.
fn split(flags: [Bool]) -> (List<Int>, List<Int>) {
  var set = List<Int>(), unset = List<Int>()
  for at, flag in flags {
    if flag { set.push(at) } else { unset.push(at) }
  }

  (set, unset)
}

// Copies some nodes and edges under new numbers. Every other node becomes the one after those,
// which is the stand-in if `node_count` leaves room for it.
fn portion_of(
  graph: FlowGraph,
  node_count: Int,
  take old_nodes: List<Int>,
  take old_edges: List<Int>,
  start: Int,
  end: Int,
) -> Portion {
  var numbers = List<Int>.filled(graph.node_count, old_nodes.size)
  for number, node in old_nodes { numbers[node] = number }
  edges = old_edges.map(e => (numbers[graph.edges[e].0], numbers[graph.edges[e].1]))
  Portion {
    graph: flow.built(node_count, edges, numbers[start], numbers[end]),
    old_nodes,
    old_edges,
  }
}
