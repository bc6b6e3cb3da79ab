// What's true of the depth-first search and of its brackets.

part of cycles

spec fn is_below(visits: [Visit], rank: Int, top: Int) -> Bool {
  0 <= top < visits.size and top <= rank < visits[top].limit
}

// Whether the limits nest, and agree with the parents.
spec fn is_tree(visits: [Visit], node_count: Int) -> Bool {
  0 < visits.size <= node_count
    and visits[0].limit == node_count
    and visits[0].edge == no_edge
    and (every rank in 0..visits.size { rank < visits[rank].limit <= node_count })
    and (every rank in 1..visits.size { 0 <= visits[rank].parent < rank })
    and (every rank in 1..visits.size {
      every top in 0..rank {
        is_below(visits, rank, top) == is_below(visits, visits[rank].parent, top)
      }
    })
    and every rank in 0..visits.size {
      every top in 0..rank {
        if is_below(visits, rank, top) { visits[rank].limit <= visits[top].limit }
      }
    }
}

spec fn joins(edges: [(Int, Int)], edge: Int, a: Int, b: Int) -> Bool {
  0 <= edge < edges.size and (edges[edge] == (a, b) or edges[edge] == (b, a))
}

// Whether the ranks and the visits agree, and each tree edge joins a node to its parent.
spec fn is_ranked(visits: [Visit], ranks: [Int], edges: [(Int, Int)]) -> Bool {
  (every rank in 0..visits.size {
    0 <= visits[rank].node < ranks.size and ranks[visits[rank].node] == rank
  })
    and (every node in 0..ranks.size {
      ranks[node] == unvisited
        or (0 <= ranks[node] < visits.size and visits[ranks[node]].node == node)
    })
    and every rank in 1..visits.size {
      0 <= visits[rank].parent < rank
        and joins(edges, visits[rank].edge, visits[visits[rank].parent].node, visits[rank].node)
    }
}

spec fn has_ends(edges: [(Int, Int)], node_count: Int) -> Bool {
  every edge in edges { 0 <= edge.0 < node_count and 0 <= edge.1 < node_count }
}

// Whether a network holds just these edges, each in both directions.
spec fn is_undirected(network: Network, edges: [(Int, Int)]) -> Bool {
  has_ends(edges, network.graph.node_count)
    and network.has_only_edges(edges, true)
    and every e in 0..edges.size {
      network.has_numbered_edge(edges[e].0, edges[e].1, e)
        and network.has_numbered_edge(edges[e].1, edges[e].0, e)
    }
}

spec fn has_way_out(edges: [(Int, Int)], set: NodeSet) -> Bool {
  any edge in edges { set.has(edge.0) and not set.has(edge.1) }
}

// Whether every set has a way out, unless it has all of the nodes or none.
spec fn is_connected(edges: [(Int, Int)], node_count: Int, root: Int) -> Bool {
  opaque
  every set: NodeSet {
    has_way_out(edges, set) or every node in 0..node_count { set.has(node) == set.has(root) }
  }
}

proof fn closed_graph_is_connected(flow: FlowGraph, edges: [(Int, Int)]) {
  require flow.is_all_on_routes(), edges == flow.edges + [(flow.end, flow.start)]
  claim is_connected(edges, flow.node_count, flow.start)

  prove every set: NodeSet {
    if not has_way_out(edges, set) {
      every node in 0..flow.node_count { set.has(node) == set.has(flow.start) }
    }
  } by {
    cuts.all_or_nothing(flow, set)
  }
}

// Whether every neighbor of a rank's node was visited before the search left it.
spec fn is_finished(
  visits: [Visit],
  ranks: [Int],
  network: Network,
  rank: Int,
  count: Int,
) -> Bool {
  0 <= rank < visits.size
    and 0 <= visits[rank].node < network.graph.node_count
    and ranks.size == network.graph.node_count
    and 0 <= count <= network.successors(visits[rank].node).size
    and every at in 0..count {
      0 <= ranks[network.successors(visits[rank].node)[at]] < visits[rank].limit
    }
}

// Whether a search visited every node, and each edge joins a node to one that's below it.
spec fn is_search(tree: Search, edges: [(Int, Int)]) -> Bool {
  tree.visits.size == tree.ranks.size
    and has_ends(edges, tree.ranks.size)
    and is_tree(tree.visits, tree.ranks.size)
    and is_ranked(tree.visits, tree.ranks, edges)
    and (every rank in tree.ranks { 0 <= rank < tree.visits.size })
    and every edge in edges {
      tree.ranks[edge.0] < tree.visits[tree.ranks[edge.1]].limit
        and tree.ranks[edge.1] < tree.visits[tree.ranks[edge.0]].limit
    }
}

proof fn connected_graph_is_visited(edges: [(Int, Int)], ranks: [Int], root: Int) {
  require is_connected(edges, ranks.size, root), has_ends(edges, ranks.size)
  require 0 <= root < ranks.size, ranks[root] != unvisited
  require every edge in edges { ranks[edge.0] == unvisited or ranks[edge.1] != unvisited }
  claim every rank in ranks { rank != unvisited }

  visited = nodes_where(ranks.size, node => ranks.get(node) != unvisited)
  unfold is_connected(edges, ranks.size, root)
  prove not has_way_out(edges, visited)
  prove every node in 0..ranks.size { visited.has(node) }
}

// Whether a bracket spans the tree edge above a rank.
spec fn spans(visits: [Visit], bracket: Bracket, rank: Int) -> Bool {
  bracket.upper < rank and is_below(visits, bracket.lower, rank)
}

spec fn bracket_of(tree: Search, edges: [(Int, Int)], edge: Int, bracket: Bracket) -> Bool {
  0 <= edge < edges.size
    and bracket.edge == edge
    and 0 <= bracket.upper <= bracket.lower < tree.visits.size
    and joins(edges, edge, tree.visits[bracket.upper].node, tree.visits[bracket.lower].node)
}

// Whether the brackets are in order, each runs down from its upper end, and no two edges among them
// and the tree's are the same.
spec fn are_brackets(visits: [Visit], brackets: [Bracket], edge_count: Int) -> Bool {
  is_tree(visits, visits.size)
    and (every rank in 1..visits.size { 0 <= visits[rank].edge < edge_count })
    and (every rank in 0..visits.size {
      every earlier in 0..rank { visits[earlier].edge != visits[rank].edge }
    })
    and (every bracket in brackets {
      0 <= bracket.edge < edge_count
        and is_below(visits, bracket.lower, bracket.upper)
        and every visit in visits { visit.edge != bracket.edge }
    })
    and every at in 0..brackets.size {
      every earlier in 0..at {
        brackets[earlier].edge != brackets[at].edge
          and brackets[earlier].upper >= brackets[at].upper
      }
    }
}

// Whether each edge is a tree edge or a bracket, and each bracket has its edge's ends.
spec fn are_brackets_of(tree: Search, edges: [(Int, Int)], brackets: [Bracket]) -> Bool {
  is_search(tree, edges)
    and are_brackets(tree.visits, brackets, edges.size)
    and (every bracket in brackets { bracket_of(tree, edges, bracket.edge, bracket) })
    and every edge in 0..edges.size {
      tree.visits[lower_rank(tree, edges, edge)].edge == edge
        or any bracket in brackets { bracket.edge == edge }
    }
}

spec fn lower_rank(tree: Search, edges: [(Int, Int)], edge: Int) -> Int {
  (source, target) = edges.get(edge) else return 0
  max(tree.ranks.get(source) else 0, tree.ranks.get(target) else 0)
}

proof fn tree_edges_differ(tree: Search, edges: [(Int, Int)]) {
  require is_search(tree, edges)
  claim every rank in 1..tree.visits.size {
    lower_rank(tree, edges, tree.visits[rank].edge) == rank
  }
}

spec fn bracket_count(visits: [Visit], brackets: [Bracket], rank: Int) -> Int {
  brackets.count(bracket => spans(visits, bracket, rank))
}

// The number of brackets that pass from before a rank to it or beyond.
spec fn passing_count(brackets: [Bracket], rank: Int) -> Int {
  brackets.count(bracket => bracket.upper < rank <= bracket.lower)
}

proof fn spanning_from_passing(visits: [Visit], brackets: [Bracket], rank: Int) {
  require is_tree(visits, visits.size), 0 <= rank < visits.size
  require every bracket in brackets { is_below(visits, bracket.lower, bracket.upper) }
  claim bracket_count(visits, brackets, rank)
    == passing_count(brackets, rank) - passing_count(brackets, visits[rank].limit)

  if brackets.size > 0 {
    spanning_from_passing(visits, brackets[..brackets.size - 1], rank)
  }
}
