// Finds the links that lie on exactly the same cycles.
//
// With no strays, the closing link makes the graph strongly connected, and then the answer is the
// same if directions are ignored (Johnson, Pearson and Pingali, "The Program Structure Tree",
// 1994). An undirected depth-first search splits the edges into tree edges and *brackets*, each of
// which joins a node to an ancestor and spans the tree edges between them. Two tree edges are on
// the same cycles when the same brackets span them, and a bracket is on the same cycles as a tree
// edge that it alone spans.

import graph { Network }
import ./flow { FlowGraph, Link }

// The graph must have no strays.
pub fn groups(flow: FlowGraph) -> List<List<Link>> {
  closing = flow.edges.size
  edges = flow.edges + [(flow.end, flow.start)]
  network = Network.undirected(flow.node_count, edges) else panic("a FlowGraph leaves room for it")
  tree = search(network, flow.start)
  leaders = find_leaders(tree.visits, find_brackets(tree, edges), edges.size)

  // No route gets to a link without taking the earlier ones in its group, so any search from the
  // start meets them in order.
  var is_seen = List.filled(flow.node_count, false)
  nodes = flow.forward.graph.mark_reached(edit is_seen, [flow.start], (_, _) => true)

  var found: List<List<Link>> = [[:closing]]
  var group_led_by = List<Int?>.filled(edges.size, none)
  group_led_by[leaders[closing]] = 0
  for node in nodes {
    for edge in flow.forward.out_edges(node) {
      if group_led_by[leaders[edge]] is some(group) {
        found[group].push(:edge(edge))
      } else {
        group_led_by[leaders[edge]] = found.size
        found.push([:edge(edge)])
      }
    }
  }

  found
}

// A node's *rank* is the number of nodes that the search visited before it. The nodes below it in
// the search have the ranks that follow its own, up to `limit`.
data Visit {
  node: Int,
  edge: Int,    // The tree edge up to its parent. The root has none.
  parent: Int,  // A rank.
  limit: Int,
}

data Search {
  visits: List<Visit>,  // One for each rank.
  ranks: List<Int>,     // One for each node.
}

const no_edge = -1
const unvisited = -1

// Searches depth first without recursing, since a graph can be millions of nodes deep.
fn search(network: Network, root: Size) -> Search {
  node_count = network.graph.node_count
  var visits: List<Visit> = [Visit { node: root, edge: no_edge, parent: 0, limit: node_count }]
  var ranks = List.filled(node_count, unvisited), followed = List.filled(node_count, 0)
  ranks[root] = 0
  var rank = 0
  loop {
    node = visits[rank].node
    at = followed[rank]
    if at < network.successors(node).size {
      followed[rank] += 1
      next = Int(network.successors(node)[at])
      if ranks[next] != unvisited { continue }
      edge = network.out_edges(node)[at]
      visits.push(Visit { node: next, edge, parent: rank, limit: node_count })
      rank = visits.size - 1
      ranks[next] = rank
    } else if rank > 0 {
      visits[rank].limit = visits.size
      rank = visits[rank].parent
    } else {
      return Search { visits, ranks }
    }
  }
}

// An edge that isn't a tree edge, with the ranks of its ends. A self-loop is one that spans
// nothing.
data Bracket { edge: Int, lower: Int, upper: Int }

// Each bracket comes after those whose upper end is below its own.
fn find_brackets(tree: Search, edges: [(Int, Int)]) -> List<Bracket> {
  var brackets = List<Bracket>()
  for edge, (source, target) in edges {
    lower = max(tree.ranks[source], tree.ranks[target])
    upper = min(tree.ranks[source], tree.ranks[target])
    if tree.visits[lower].edge != edge { brackets.push(Bracket { edge, lower, upper }) }
  }

  brackets.sort_by_int(bracket => -bracket.upper)
  brackets
}

// The number of brackets that span the tree edge above each rank. Those are the ones that pass from
// an earlier rank to that one or a later one, less the ones that also pass its limit.
fn count_brackets(visits: [Visit], brackets: [Bracket]) -> List<Int> {
  var changes = List.filled(visits.size, 0)
  for bracket in brackets {
    changes[bracket.upper] += 1
    changes[bracket.lower] -= 1
  }

  var passing: List<Int> = [0]
  for rank, change in changes { passing.push(passing[rank] + change) }
  List.filled_by(visits.size, rank => passing[rank] - passing[visits[rank].limit])
}

// Names a leader for each edge, which it shares with just the edges that are on the same cycles.
//
// Each tree edge is taken by the first bracket that spans it, which is one whose upper end is
// lowest. If one bracket takes two tree edges, then every bracket over the lower one reaches past
// the upper one too. So the counts never fall on the way up, and equal counts mean equal brackets.
fn find_leaders(visits: [Visit], brackets: [Bracket], edge_count: Size) -> List<Int> {
  counts = count_brackets(visits, brackets)
  var leaders = List.filled_by(edge_count, edge => edge)
  var skips = List.filled_by(visits.size, rank => rank)
  for bracket in brackets {
    var leader = bracket.edge, count = 1
    var rank = first_untaken(edit skips, bracket.lower)
    while rank > bracket.upper {
      if counts[rank] != count { (leader, count) = (visits[rank].edge, counts[rank]) }
      leaders[visits[rank].edge] = leader
      skips[rank] = visits[rank].parent
      rank = first_untaken(edit skips, rank)
    }
  }

  leaders
}

// Climbs to the nearest rank whose tree edge isn't taken. It halves the path as it goes, which
// keeps the climbs short.
fn first_untaken(edit skips: [Int], lowest: Int) -> Int {
  var rank = lowest
  while skips[rank] != rank {
    skips[rank] = skips[skips[rank]]
    rank = skips[rank]
  }

  rank
}
