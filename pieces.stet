// Lifts a piece out of a graph, and puts one in.

part of regions

// One of the two graphs that a lift gives. Its nodes and edges are in their old order, and each
// list has their old numbers.
pub data Portion { graph: FlowGraph, old_nodes: List<Int>, old_edges: List<Int> }

// The stand-in is the last node of the rest. It's new, so it isn't in `rest.old_nodes`.
pub data Lifted { piece: Portion, rest: Portion, stand_in: Int }

pub spec fn is_rising(numbers: [Int]) -> Bool {
  every later in 0..numbers.size {
    every earlier in 0..later { numbers[earlier] < numbers[later] }
  }
}

// An old node's new number, or the stand-in's if it was left out.
pub spec fn number_among(old_nodes: [Int], node: Int) -> Int {
  old_nodes.find(node) else old_nodes.size
}

// Whether a portion has a graph's nodes and edges in their old order, as its lists say, and starts
// and ends at two of that graph's nodes.
pub spec fn Portion.is_copied_from(self, whole: FlowGraph, start: Int, end: Int) -> Bool {
  is_rising(@old_nodes)
    and is_rising(@old_edges)
    and @graph.start == number_among(@old_nodes, start)
    and @graph.end == number_among(@old_nodes, end)
    and @graph.edges.size == @old_edges.size
    and every at in 0..@old_edges.size {
      0 <= @old_edges[at] < whole.edges.size
        and @graph.edges[at].0 == number_among(@old_nodes, whole.edges[@old_edges[at]].0)
        and @graph.edges[at].1 == number_among(@old_nodes, whole.edges[@old_edges[at]].1)
    }
}

pub spec fn is_between(graph: FlowGraph, e: Int, nodes: [Int]) -> Bool {
  0 <= e < graph.edges.size and nodes.has(graph.edges[e].0) and nodes.has(graph.edges[e].1)
}

// Whether a portion is the selected nodes and the edges between them, from where the way in arrives
// to where the way out leaves.
pub spec fn Portion.is_piece_of(self, whole: FlowGraph, selection: [Int]) -> Bool {
  @graph.node_count == @old_nodes.size
    and (every node: Int { @old_nodes.has(node) == selection.has(node) })
    and (every e: Int { @old_edges.has(e) == is_between(whole, e, selection) })
    and any entry: Link {
      any exit: Link {
        whole.is_only_way_in(entry, selection)
          and whole.is_only_way_out(exit, selection)
          and @is_copied_from(whole, whole.head(entry), whole.tail(exit))
      }
    }
}

// Whether a portion is the other nodes and edges, with a last node in the selection's place.
pub spec fn Portion.is_rest_of(self, whole: FlowGraph, selection: [Int]) -> Bool {
  @graph.node_count == @old_nodes.size + 1
    and (every node: Int {
      @old_nodes.has(node) == (whole.has_node(node) and not selection.has(node))
    })
    and (every e: Int {
      @old_edges.has(e) == (0 <= e < whole.edges.size and not is_between(whole, e, selection))
    })
    and @is_copied_from(whole, whole.start, whole.end)
}

pub spec fn Lifted.adds_up_to(self, whole: FlowGraph) -> Bool {
  @rest.old_nodes.size + @piece.old_nodes.size == whole.node_count
    and @rest.old_edges.size + @piece.old_edges.size == whole.edges.size
}

// A selection has more than one way in, or more than one way out.
pub data LiftError { boundary: Boundary }

LiftError is Shown {
  fn text(self) -> Text {
    "the selection can't be lifted: ways in {@boundary.ways_in}, ways out {@boundary.ways_out}"
  }
}

// Parts a graph into a piece, which has the selected nodes and the edges between them, and the
// rest, where a stand-in takes the selection's place.
pub fn lift(graph: FlowGraph, selection: [Int]) -> Lifted
    fails Strays | SelectionError | LiftError {
  claim never panics except [flow.network_has_wrong_size]
  claim terminates
  claim succeeds
    == (graph.is_all_on_routes() and graph.is_selection(selection) and graph.is_liftable(selection))
  claim (fails Strays(_)) == not graph.is_all_on_routes()
  claim if fails Strays(found) { graph.are_strays(found) }
  claim if fails SelectionError(error) { graph.is_fault_of(error, selection) }
  claim if fails LiftError(error) {
    graph.is_selection(selection) and graph.is_boundary(error.boundary, selection)
  }

  claim if succeeds { result.adds_up_to(graph) }
  claim if succeeds { result.piece.is_piece_of(graph, selection) }
  claim if succeeds {
    result.rest.is_rest_of(graph, selection) and result.stand_in == result.rest.old_nodes.size
  }

  claim if succeeds {
    result.piece.graph.is_all_on_routes() and result.rest.graph.is_all_on_routes()
  }

  strays = graph.strays()
  if not strays.is_empty() { fail strays }
  graph.check_selection(selection)
  boundary = graph.boundary(selection)
  proof boundary_says_if_liftable(graph, boundary, selection)
  if boundary.ways_in.size != 1 or boundary.ways_out.size != 1 { fail LiftError { boundary } }

  (entry, exit) = (boundary.ways_in[0], boundary.ways_out[0])
  lifted = cut_out(graph, selection, entry, exit)
  proof piece_has_no_strays(graph, selection, lifted.piece, entry, exit)
  proof rest_has_no_strays(graph, selection, lifted.rest)
  lifted
}

fn cut_out(graph: FlowGraph, selection: [Int], entry: Link, exit: Link) -> Lifted {
  proved require graph.is_selection(selection)
  proved require graph.is_only_way_in(entry, selection), graph.is_only_way_out(exit, selection)
  claim never panics except [flow.network_has_wrong_size]
  claim result.piece.is_piece_of(graph, selection), result.rest.is_rest_of(graph, selection)
  claim result.stand_in == result.rest.old_nodes.size, result.adds_up_to(graph)

  var is_selected = List.filled(graph.node_count, false)
  for at, node in selection {
    invariant every other in 0..graph.node_count {
      is_selected[other] == selection[..at].has(other)
    }

    is_selected[node] = true
  }

  (piece_nodes, rest_nodes) = split(is_selected)
  prove every node: Int { piece_nodes.has(node) == selection.has(node) }
  prove every node: Int {
    rest_nodes.has(node) == (graph.has_node(node) and not selection.has(node))
  }

  is_inside = graph.edges.map(edge => is_selected[edge.0] and is_selected[edge.1])
  (piece_edges, rest_edges) = split(is_inside)
  prove every e: Int { piece_edges.has(e) == is_between(graph, e, selection) }
  prove every e: Int {
    rest_edges.has(e) == (0 <= e < graph.edges.size and not is_between(graph, e, selection))
  }

  first = graph.target(entry)
  last = graph.source(exit)
  stand_in = rest_nodes.size
  Lifted {
    piece: portion_of(graph, piece_nodes.size, piece_nodes, piece_edges, first, last),
    rest: portion_of(graph, stand_in + 1, rest_nodes, rest_edges, graph.start, graph.end),
    stand_in,
  }
}

// The indexes of the flags that are set, and of those that aren't.
fn split(flags: [Bool]) -> (List<Int>, List<Int>) {
  claim never panics
  claim is_rising(result.0), is_rising(result.1), result.0.size + result.1.size == flags.size
  claim every at: Int { result.0.has(at) == (0 <= at < flags.size and flags[at]) }
  claim every at: Int { result.1.has(at) == (0 <= at < flags.size and not flags[at]) }

  var set = List<Int>(), unset = List<Int>()
  for at, flag in flags {
    if flag { set.push(at) } else { unset.push(at) }
  }

  (set, unset)
}

// Copies some nodes and edges under new numbers. Every other node becomes the one after those,
// which is the stand-in if `node_count` leaves room for it.
fn portion_of(
  graph: FlowGraph,
  node_count: Int,
  take old_nodes: List<Int>,
  take old_edges: List<Int>,
  start: Int,
  end: Int,
) -> Portion {
  proved require is_rising(old_nodes), every node in old_nodes { graph.has_node(node) }
  proved require is_rising(old_edges), every e in old_edges { 0 <= e < graph.edges.size }
  proved require node_count <= graph.node_count, old_edges.size <= graph.edges.size
  proved require graph.has_node(start), graph.has_node(end)
  proved require node_count == old_nodes.size + 1
    or (node_count == old_nodes.size
      and old_nodes.has(start)
      and old_nodes.has(end)
      and every e in old_edges { is_between(graph, e, old_nodes) })
  claim never panics except [flow.network_has_wrong_size]
  claim result.graph.node_count == node_count,
    result.old_nodes == old_nodes,
    result.old_edges == old_edges
  claim result.is_copied_from(graph, start, end)

  var numbers = List<Int>.filled(graph.node_count, old_nodes.size)
  for number, node in old_nodes {
    // Each node that's done has its new number, and each that's left out keeps the stand-in's.
    invariant every done in 0..number { numbers[old_nodes[done]] == done }
    invariant every other in 0..graph.node_count {
      old_nodes.has(other) or numbers[other] == old_nodes.size
    }

    numbers[node] = number
  }

  edges = old_edges.map(e => (numbers[graph.edges[e].0], numbers[graph.edges[e].1]))
  Portion {
    graph: flow.built(node_count, edges, numbers[start], numbers[end]),
    old_nodes,
    old_edges,
  }
}

// A graph with a piece put in. `new_nodes` has the new number of each of the piece's nodes.
pub data Placed { graph: FlowGraph, new_nodes: List<Int> }

// Whether a graph is the host with a piece in place of one of its nodes.
pub spec fn Placed.is_made_of(self, host: FlowGraph, node: Int, piece: FlowGraph) -> Bool {
  if @new_nodes.size != piece.node_count { return false }
  first = @new_nodes[piece.start]
  last = @new_nodes[piece.end]
  @new_nodes[0] == node
    and (every at in 1..piece.node_count { @new_nodes[at] == host.node_count + at - 1 })
    and @graph.node_count == host.node_count + piece.node_count - 1
    and @graph.start == (if host.start == node { first } else { host.start })
    and @graph.end == (if host.end == node { last } else { host.end })
    and @graph.edges.size == host.edges.size + piece.edges.size
    and (every e in 0..host.edges.size {
      @graph.edges[e].0 == (if host.edges[e].0 == node { last } else { host.edges[e].0 })
        and @graph.edges[e].1 == (if host.edges[e].1 == node { first } else { host.edges[e].1 })
    })
    and every e in 0..piece.edges.size {
      @graph.edges[host.edges.size + e].0 == @new_nodes[piece.edges[e].0]
        and @graph.edges[host.edges.size + e].1 == @new_nodes[piece.edges[e].1]
    }
}

pub type PutError =
  | host_has_strays(Strays)
  | piece_has_strays(Strays)
  | unknown_node(Int)
  | too_large

PutError is Shown {
  fn text(self) -> Text {
    match self {
      :host_has_strays(strays) => "in the host, {strays}"
      :piece_has_strays(strays) => "in the piece, {strays}"
      :unknown_node(node) => "the node to replace, {node}, isn't in the host"
      :too_large => "{GraphError.too_large}"
    }
  }
}

// Replaces one of the host's nodes with a piece, whose node 0 takes that node's number. Its other
// nodes and its edges follow the host's, so the host's numbers don't change. If the node branches,
// the piece's end gets several edges out, so stop naming it if it was a junction.
pub fn put_in(host: FlowGraph, node: Int, piece: FlowGraph) -> Placed fails PutError {
  spec is_too_large = host.node_count + piece.node_count - 1 >= 1 << 30
    or host.edges.size + piece.edges.size >= 1 << 30

  claim never panics except [flow.network_has_wrong_size]
  claim terminates
  claim succeeds
    == (host.is_all_on_routes()
      and piece.is_all_on_routes()
      and host.has_node(node)
      and not is_too_large)
  claim (fails :host_has_strays(_)) == not host.is_all_on_routes()
  claim (fails :piece_has_strays(_)) == (host.is_all_on_routes() and not piece.is_all_on_routes())
  claim if fails :host_has_strays(found) { host.are_strays(found) }
  claim if fails :piece_has_strays(found) { piece.are_strays(found) }
  claim if fails :unknown_node(unknown) { unknown == node and not host.has_node(node) }
  claim if fails :too_large { is_too_large }
  claim if succeeds { result.is_made_of(host, node, piece) }
  claim if succeeds { result.graph.is_all_on_routes() }

  host_strays = host.strays()
  if not host_strays.is_empty() { fail :host_has_strays(host_strays) }
  piece_strays = piece.strays()
  if not piece_strays.is_empty() { fail :piece_has_strays(piece_strays) }
  if not 0 <= node < host.node_count { fail :unknown_node(node) }
  node_count = host.node_count + piece.node_count - 1
  if not flow.fits(node_count, host.edges.size + piece.edges.size) { fail :too_large }

  new_nodes =
    List.filled_by(piece.node_count, at => if at == 0 { node } else { host.node_count + at - 1 })
  first = new_nodes[piece.start]
  last = new_nodes[piece.end]
  outer = host.edges.map(edge => (replaced(edge.0, node, last), replaced(edge.1, node, first)))
  inner = piece.edges.map(edge => (new_nodes[edge.0], new_nodes[edge.1]))
  start = replaced(host.start, node, first)
  end = replaced(host.end, node, last)
  placed = Placed { graph: flow.built(node_count, outer + inner, start, end), new_nodes }
  proof placed_has_no_strays(host, node, piece, placed)
  placed
}

fn replaced(node: Int, from: Int, to: Int) -> Int {
  if node == from { to } else { node }
}
