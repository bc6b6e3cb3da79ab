// The lemmas behind lifting a piece out and putting one in.

part of regions

proof fn boundary_says_if_liftable(graph: FlowGraph, boundary: Boundary, selection: [Int]) {
  require graph.is_boundary(boundary, selection)
  claim graph.is_liftable(selection) == (boundary.ways_in.size == 1 and boundary.ways_out.size == 1)

  prove (boundary.ways_in.size == 1) == any entry: Link { graph.is_only_way_in(entry, selection) }

  prove (boundary.ways_out.size == 1)
      == any exit: Link { graph.is_only_way_out(exit, selection) } by {
    if boundary.ways_out.size > 0 { prove graph.leaves(boundary.ways_out[0], selection) }
  }
}

spec fn is_all_or_nothing(graph: FlowGraph, set: NodeSet) -> Bool {
  every node in 0..graph.node_count { set.has(node) == set.has(graph.start) }
}

proof fn closed_set_is_all_or_nothing(graph: FlowGraph, set: NodeSet) {
  require graph.is_all_on_routes(), graph.is_closed(set)
  claim is_all_or_nothing(graph, set)

  cuts.all_or_nothing(graph, set)
}

// Each of these lemmas takes a closed set of the new graph, and finds one in the old graph.
proof fn piece_has_no_strays(
  graph: FlowGraph,
  selection: [Int],
  piece: Portion,
  entry: Link,
  exit: Link,
) {
  require graph.is_all_on_routes(),
    graph.is_selection(selection),
    piece.is_piece_of(graph, selection)
  require graph.is_only_way_in(entry, selection), graph.is_only_way_out(exit, selection)
  claim piece.graph.is_all_on_routes()

  prove piece.is_copied_from(graph, graph.head(entry), graph.tail(exit))
  prove every set: NodeSet {
    if piece.graph.is_closed(set) { is_all_or_nothing(piece.graph, set) }
  } by {
    // The other nodes lead from the piece's end round to its start.
    before = nodes_where(graph.node_count, node => {
      set.has(
        if selection.has(node) { number_among(piece.old_nodes, node) } else { piece.graph.start }
      )
    })

    prove every e in 0..graph.edges.size {
      if before.has(graph.edges[e].0) { before.has(graph.edges[e].1) }
    } by {
      // An edge that crosses is the way in or the way out, and one inside is the piece's own.
      if graph.enters(:edge(e), selection) {
        prove entry == :edge(e)
      } else if graph.leaves(:edge(e), selection) {
        prove exit == :edge(e)
      } else if is_between(graph, e, selection) {
        edge_is_copied(graph, piece, graph.head(entry), graph.tail(exit), e)
      }
    }

    prove if selection.has(graph.start) { graph.enters(:closing, selection) and entry == :closing }
    prove if selection.has(graph.end) { graph.leaves(:closing, selection) and exit == :closing }
    closed_set_is_all_or_nothing(graph, before)
    numbers_are_places(piece.old_nodes)
    prove every node in 0..piece.old_nodes.size {
      set.has(node) == before.has(piece.old_nodes[node])
    }
  }

  flow.has_no_strays(piece.graph)
}

proof fn numbers_are_places(old_nodes: [Int]) {
  require is_rising(old_nodes)
  claim every at in 0..old_nodes.size { number_among(old_nodes, old_nodes[at]) == at }
}

proof fn edge_is_copied(graph: FlowGraph, portion: Portion, start: Int, end: Int, e: Int) {
  require portion.is_copied_from(graph, start, end), portion.old_edges.has(e)
  claim 0 <= e < graph.edges.size and any at in 0..portion.graph.edges.size {
    portion.graph.edges[at].0 == number_among(portion.old_nodes, graph.edges[e].0)
      and portion.graph.edges[at].1 == number_among(portion.old_nodes, graph.edges[e].1)
  }
}

proof fn rest_has_no_strays(graph: FlowGraph, selection: [Int], rest: Portion) {
  require graph.is_all_on_routes(), graph.is_selection(selection), rest.is_rest_of(graph, selection)
  claim rest.graph.is_all_on_routes()

  prove every set: NodeSet {
    if rest.graph.is_closed(set) { is_all_or_nothing(rest.graph, set) }
  } by {
    // Each selected node goes with the stand-in.
    before = nodes_where(graph.node_count, node => set.has(number_among(rest.old_nodes, node)))
    closed_set_is_all_or_nothing(graph, before)
    prove every node in 0..rest.old_nodes.size { set.has(node) == before.has(rest.old_nodes[node]) }
    prove set.has(rest.old_nodes.size) == before.has(selection[0])
  }

  flow.has_no_strays(rest.graph)
}

proof fn placed_has_no_strays(host: FlowGraph, node: Int, piece: FlowGraph, placed: Placed) {
  require host.is_all_on_routes(), piece.is_all_on_routes(), host.has_node(node)
  require placed.is_made_of(host, node, piece)
  claim placed.graph.is_all_on_routes()

  prove every set: NodeSet {
    if placed.graph.is_closed(set) { is_all_or_nothing(placed.graph, set) }
  } by {
    closed_set_of_placed(host, node, piece, placed, set)
  }

  flow.has_no_strays(placed.graph)
}

proof fn closed_set_of_placed(
  host: FlowGraph,
  node: Int,
  piece: FlowGraph,
  placed: Placed,
  set: NodeSet,
) {
  require host.is_all_on_routes(), piece.is_all_on_routes(), host.has_node(node)
  require placed.is_made_of(host, node, piece), placed.graph.is_closed(set)
  claim is_all_or_nothing(placed.graph, set)

  // If the set has the piece's start it has the whole piece, and if it has any of it, it has its
  // end.
  inner = nodes_where(piece.node_count, at => set.has(placed.new_nodes.get(at) else -1))
  if inner.has(piece.start) or not inner.has(piece.end) {
    closed_set_is_all_or_nothing(piece, inner)
  }

  // So the host has a closed set, whichever end of the piece stands for the replaced node.
  by_start = nodes_where(host.node_count, at => if at == node {
    inner.has(piece.start)
  } else {
    set.has(at)
  })

  by_end =
    nodes_where(host.node_count, at => if at == node { inner.has(piece.end) } else { set.has(at) })
  closed_set_is_all_or_nothing(host, by_start)
  closed_set_is_all_or_nothing(host, by_end)

  // The two sets agree, so the piece is all in or all out, along with the host.
  prove inner.has(piece.start) == inner.has(piece.end)
  prove every at in host.node_count..placed.graph.node_count {
    set.has(at) == inner.has(at - host.node_count + 1)
  }
}

proof fn parts_have_each_once(one: [Int], other: [Int], count: Int) {
  require is_rising(one), is_rising(other), one.size + other.size == count
  require every number: Int {
    (one.has(number) or other.has(number)) == (0 <= number < count)
  }

  require every number in one { not other.has(number) }
  claim has_each_once(one + other, count)
}

proof fn portions_make_the_whole(
  graph: FlowGraph,
  selection: [Int],
  piece: Portion,
  rest: Portion,
  placed: Placed,
  entry: Link,
  exit: Link,
) {
  require graph.is_selection(selection),
    piece.is_piece_of(graph, selection),
    rest.is_rest_of(graph, selection)
  require graph.is_only_way_in(entry, selection), graph.is_only_way_out(exit, selection)
  require rest.old_nodes.size + piece.old_nodes.size == graph.node_count
  require rest.old_edges.size + piece.old_edges.size == graph.edges.size
  require placed.is_made_of(rest.graph, rest.old_nodes.size, piece.graph)

  old_nodes = rest.old_nodes + piece.old_nodes
  old_edges = rest.old_edges + piece.old_edges
  claim is_renumbered(placed.graph, graph, old_nodes, old_edges)

  parts_have_each_once(rest.old_nodes, piece.old_nodes, graph.node_count)
  parts_have_each_once(rest.old_edges, piece.old_edges, graph.edges.size)
  prove piece.is_copied_from(graph, graph.head(entry), graph.tail(exit))

  // The stand-in is the rest's last node, so the piece's nodes follow the others in order.
  prove every at in 0..piece.graph.node_count {
    old_nodes[placed.new_nodes[at]] == piece.old_nodes[at]
  }

  prove old_nodes[placed.new_nodes[piece.graph.start]] == graph.head(entry)
  prove old_nodes[placed.new_nodes[piece.graph.end]] == graph.tail(exit)
  prove if selection.has(graph.start) { graph.enters(:closing, selection) and entry == :closing }
  prove every e in 0..placed.graph.edges.size {
    old_nodes[placed.graph.edges[e].0] == graph.tail(:edge(old_edges[e]))
      and old_nodes[placed.graph.edges[e].1] == graph.head(:edge(old_edges[e]))
  } by {
    if e < rest.old_edges.size {
      link = Link.edge(rest.old_edges[e])
      prove not is_between(graph, rest.old_edges[e], selection)
      prove if selection.has(graph.head(link)) { graph.enters(link, selection) and link == entry }
      prove if selection.has(graph.tail(link)) { graph.leaves(link, selection) and link == exit }
    } else {
      at = e - rest.old_edges.size
      prove is_between(graph, piece.old_edges[at], selection)
      prove placed.graph.edges[rest.graph.edges.size + at].0
        == placed.new_nodes[piece.graph.edges[at].0]
      prove placed.graph.edges[rest.graph.edges.size + at].1
        == placed.new_nodes[piece.graph.edges[at].1]
    }
  }
}

proof fn lifted_goes_back(graph: FlowGraph, selection: [Int], lifted: Lifted) {
  require graph.is_selection(selection),
    lifted.adds_up_to(graph),
    lifted.stand_in == lifted.rest.old_nodes.size
  require lifted.piece.is_piece_of(graph, selection), lifted.rest.is_rest_of(graph, selection)

  old_nodes = lifted.rest.old_nodes + lifted.piece.old_nodes
  old_edges = lifted.rest.old_edges + lifted.piece.old_edges
  claim lifted.rest.graph.has_node(lifted.stand_in)
  claim lifted.rest.graph.node_count + lifted.piece.graph.node_count - 1 == graph.node_count
  claim lifted.rest.graph.edges.size + lifted.piece.graph.edges.size == graph.edges.size
  claim every placed: Placed {
    if placed.is_made_of(lifted.rest.graph, lifted.stand_in, lifted.piece.graph) {
      is_renumbered(placed.graph, graph, old_nodes, old_edges)
    }
  } by {
    prove every entry: Link {
      every exit: Link {
        if graph.is_only_way_in(entry, selection) and graph.is_only_way_out(exit, selection) {
          is_renumbered(placed.graph, graph, old_nodes, old_edges)
        }
      }
    } by {
      portions_make_the_whole(graph, selection, lifted.piece, lifted.rest, placed, entry, exit)
    }
  }
}
