// Finds the links that lie on exactly the same cycles.
//
// With no strays, the closing link makes the graph strongly connected, and then the answer is the
// same if directions are ignored (Johnson, Pearson and Pingali, "The Program Structure Tree",
// 1994). An undirected depth-first search splits the edges into tree edges and *brackets*, each of
// which joins a node to an ancestor and spans the tree edges between them. Two tree edges are on
// the same cycles when the same brackets span them, and a bracket is on the same cycles as a tree
// edge that it alone spans.

import graph { Network }
import ./flow { FlowGraph, Link }

// The graph must have no strays.
pub fn groups(flow: FlowGraph) -> List<List<Link>> {
  closing = flow.edges.size
  edges = flow.edges + [(flow.end, flow.start)]
  network = Network.undirected(flow.node_count, edges) else panic("a FlowGraph leaves room for it")
  leaders = find_leaders(search(network, flow.start), edges.size)

  // No route gets to a link without taking the earlier ones in its group, so any search from the
  // start meets them in order.
  var is_seen = List.filled(flow.node_count, false)
  nodes = flow.forward.graph.mark_reached(edit is_seen, [flow.start], (_, _) => true)

  var found: List<List<Link>> = [[:closing]]
  var group_led_by = List<Int?>.filled(edges.size, none)
  group_led_by[leaders[closing]] = 0
  for node in nodes {
    for edge in flow.forward.out_edges(node) {
      if group_led_by[leaders[edge]] is some(group) {
        found[group].push(:edge(edge))
      } else {
        group_led_by[leaders[edge]] = found.size
        found.push([:edge(edge)])
      }
    }
  }

  found
}

// The edge from a node up to its parent in the search, and the number of brackets that span it.
data TreeEdge { edge: Int, parent: Int, bracket_count: Int = 0 }

data Bracket { edge: Int, lower: Int, upper: Int }

data Search {
  tree_edges: List<TreeEdge>,  // One for each node. The root's has no edge.
  depths: List<Int>,
  brackets: List<Bracket>,  // Each comes after those whose upper end is below its own.
}

const no_edge = -1
const unvisited = -1

// Searches depth first with a stack of its own, since a graph can be millions of nodes deep.
fn search(network: Network, root: Size) -> Search {
  node_count = network.graph.node_count
  var tree_edges = List.filled(node_count, TreeEdge { edge: no_edge, parent: root })
  var depths = List.filled(node_count, unvisited), brackets = List<Bracket>()
  var followed = List.filled(node_count, 0), path: List<Int> = [root]
  depths[root] = 0
  while path.last() is some(node) {
    neighbors = network.successors(node)
    edges = network.out_edges(node)
    if followed[node] < neighbors.size {
      next = Int(neighbors[followed[node]])
      if depths[next] == unvisited {
        tree_edges[next] = TreeEdge { edge: edges[followed[node]], parent: node }
        depths[next] = path.size
        path.push(next)
      }

      followed[node] += 1
      continue
    }

    // The node is finished, and its count so far is the sum of its children's.
    for at, next in neighbors {
      edge = Int(edges[at])
      if edge == tree_edges[node].edge or edge == tree_edges[next].edge { continue }
      if depths[next] < depths[node] {
        tree_edges[node].bracket_count += 1
      } else if depths[next] > depths[node] {
        tree_edges[node].bracket_count -= 1
        brackets.push(Bracket { edge, lower: next, upper: node })
      }
    }

    _ = path.pop()
    if path.last() is some(parent) {
      tree_edges[parent].bracket_count += tree_edges[node].bracket_count
    }
  }

  Search { tree_edges, depths, brackets }
}

// Names a leader for each edge, which it shares with just the edges that are on the same cycles.
//
// Each tree edge is taken by the first bracket that spans it, which is one whose upper end is
// lowest. If one bracket takes two tree edges, then every bracket over the lower one reaches past
// the upper one too. So the counts never fall on the way up, and equal counts mean equal brackets.
fn find_leaders(search: Search, edge_count: Size) -> List<Int> {
  var leaders = List.filled_by(edge_count, edge => edge)
  var skips = List.filled_by(search.depths.size, node => node)
  for bracket in search.brackets {
    var leader = bracket.edge, count = 1
    var node = first_untaken(edit skips, bracket.lower)
    while search.depths[node] > search.depths[bracket.upper] {
      above = search.tree_edges[node]
      if above.bracket_count != count { (leader, count) = (above.edge, above.bracket_count) }
      leaders[above.edge] = leader
      skips[node] = above.parent
      node = first_untaken(edit skips, node)
    }
  }

  leaders
}

// Climbs to the nearest node whose tree edge isn't taken. It halves the path as it goes, which
// keeps the climbs short.
fn first_untaken(edit skips: [Int], lowest: Int) -> Int {
  var node = lowest
  while skips[node] != node {
    skips[node] = skips[skips[node]]
    node = skips[node]
  }

  node
}
