// Lifts a piece out of a graph, and puts one in.

part of regions

// One of the two graphs that a lift gives. Its nodes and edges are in their old order, and each
// list has their old numbers.
pub data Portion { graph: FlowGraph, old_nodes: List<Int>, old_edges: List<Int> }

// The stand-in is the last node of the rest. It's new, so it isn't in `rest.old_nodes`.
pub data Lifted { piece: Portion, rest: Portion, stand_in: Int }

// A selection has more than one way in, or more than one way out.
pub data LiftError { boundary: Boundary }

LiftError is Shown {
  fn text(self) -> Text {
    "the selection can't be lifted: ways in {@boundary.ways_in}, ways out {@boundary.ways_out}"
  }
}

// Parts a graph into a piece, which has the selected nodes and the edges between them, and the
// rest, where a stand-in takes the selection's place.
pub fn lift(graph: FlowGraph, selection: [Int]) -> Lifted
    fails Strays | SelectionError | LiftError {
  strays = graph.strays()
  if not strays.is_empty() { fail strays }
  graph.check_selection(selection)
  boundary = graph.boundary(selection)
  if boundary.ways_in.size != 1 or boundary.ways_out.size != 1 { fail LiftError { boundary } }

  var is_selected = List.filled(graph.node_count, false)
  for node in selection { is_selected[node] = true }
  (piece_nodes, rest_nodes) = split(is_selected)
  (piece_edges, rest_edges) =
    split(graph.edges.map(edge => is_selected[edge.0] and is_selected[edge.1]))

  first = graph.target(boundary.ways_in[0])
  last = graph.source(boundary.ways_out[0])
  stand_in = rest_nodes.size
  Lifted {
    piece: portion_of(graph, piece_nodes.size, piece_nodes, piece_edges, first, last),
    rest: portion_of(graph, stand_in + 1, rest_nodes, rest_edges, graph.start, graph.end),
    stand_in,
  }
}

// The indexes of the flags that are set, and of those that aren't.
fn split(flags: [Bool]) -> (List<Int>, List<Int>) {
  var set = List<Int>(), unset = List<Int>()
  for at, flag in flags {
    if flag { set.push(at) } else { unset.push(at) }
  }

  (set, unset)
}

// Copies some nodes and edges under new numbers. Every other node becomes the one after those,
// which is the stand-in if `node_count` leaves room for it.
fn portion_of(
  graph: FlowGraph,
  node_count: Int,
  take old_nodes: List<Int>,
  take old_edges: List<Int>,
  start: Int,
  end: Int,
) -> Portion {
  var numbers = List<Int>.filled(graph.node_count, old_nodes.size)
  for number, node in old_nodes { numbers[node] = number }
  edges = old_edges.map(e => (numbers[graph.edges[e].0], numbers[graph.edges[e].1]))
  Portion {
    graph: flow.built(node_count, edges, numbers[start], numbers[end]),
    old_nodes,
    old_edges,
  }
}

// A graph with a piece put in. `new_nodes` has the new number of each of the piece's nodes.
pub data Placed { graph: FlowGraph, new_nodes: List<Int> }

pub type PutError =
  | host_has_strays(Strays)
  | piece_has_strays(Strays)
  | unknown_node(Int)
  | too_large

PutError is Shown {
  fn text(self) -> Text {
    match self {
      :host_has_strays(strays) => "in the host, {strays}"
      :piece_has_strays(strays) => "in the piece, {strays}"
      :unknown_node(node) => "the node to replace, {node}, isn't in the host"
      :too_large => "{GraphError.too_large}"
    }
  }
}

// Replaces one of the host's nodes with a piece, whose node 0 takes that node's number. Its other
// nodes and its edges follow the host's, so the host's numbers don't change.
pub fn put_in(host: FlowGraph, node: Int, piece: FlowGraph) -> Placed fails PutError {
  host_strays = host.strays()
  if not host_strays.is_empty() { fail :host_has_strays(host_strays) }
  piece_strays = piece.strays()
  if not piece_strays.is_empty() { fail :piece_has_strays(piece_strays) }
  if not 0 <= node < host.node_count { fail :unknown_node(node) }
  node_count = host.node_count + piece.node_count - 1
  if not flow.fits(node_count, host.edges.size + piece.edges.size) { fail :too_large }

  new_nodes =
    List.filled_by(piece.node_count, at => if at == 0 { node } else { host.node_count + at - 1 })
  first = new_nodes[piece.start]
  last = new_nodes[piece.end]
  outer = host.edges.map(edge => (replaced(edge.0, node, last), replaced(edge.1, node, first)))
  inner = piece.edges.map(edge => (new_nodes[edge.0], new_nodes[edge.1]))
  start = replaced(host.start, node, first)
  end = replaced(host.end, node, last)
  Placed { graph: flow.built(node_count, outer + inner, start, end), new_nodes }
}

fn replaced(node: Int, from: Int, to: Int) -> Int {
  if node == from { to } else { node }
}
