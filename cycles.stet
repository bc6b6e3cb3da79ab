// Finds the links that lie on exactly the same cycles.
//
// With no strays, the closing link makes the graph strongly connected, and then the answer is the
// same if directions are ignored (Johnson, Pearson and Pingali, "The Program Structure Tree",
// 1994). An undirected depth-first search splits the edges into tree edges and *brackets*, each of
// which joins a node to an ancestor and spans the tree edges between them. Two tree edges are on
// the same cycles when the same brackets span them, and a bracket is on the same cycles as a tree
// edge that it alone spans.

part proofs/search, proofs/leaders, proofs/groups

import graph { Network }
import ./flow { FlowGraph, Link, NodeSet, no_way_in, nodes_where }
import ./proofs/chains { are_chains, encloses, is_chain }
import ./proofs/cuts

// If this were `pub`, each program that imports the package would have to prove its callers again.
internal fn groups(flow: FlowGraph) -> List<List<Link>> {
  proved require flow.is_all_on_routes()
  claim never panics
  claim terminates
  claim are_chains(flow, result)

  leaders = leaders_of(flow)
  var found: List<List<Link>> = [[:closing]]
  var group_led_by = List<Int?>.filled(leaders.size, none)
  group_led_by[leaders[flow.edges.size]] = 0

  // No route gets to a link without taking the earlier ones in its group, so any search from the
  // start meets them in order.
  edges = edges_from_start(flow)
  for at, edge in edges {
    invariant every group in found { group.size > 0 and is_chain(flow, group) }
    invariant found[0][0] is :closing
    invariant every led in group_led_by { led is not some(group) or 0 <= group < found.size }
    invariant every leader in 0..leaders.size {
      every other in 0..leader {
        group_led_by[leader] is none or group_led_by[leader] != group_led_by[other]
      }
    }

    invariant every g in 0..found.size {
      every link in found[g] {
        flow.has_link(link)
          and group_led_by[leaders[number_of(flow, link)]] == g
          and (link is :closing or any done in 0..at { link == :edge(edges[done]) })
      }
    }

    invariant every done in 0..at {
      any group in found { group.has(:edge(edges[done])) }
    }

    if group_led_by[leaders[edge]] is some(group) {
      prove every link in found[group] { encloses(flow, link, :edge(edge)) } by {
        earlier_link_encloses(flow, edges, link, at)
      }

      found[group].push(:edge(edge))
    } else {
      group_led_by[leaders[edge]] = found.size
      found.push([:edge(edge)])
    }
  }

  found
}

// Every edge, in the order that a search from the start meets them.
fn edges_from_start(flow: FlowGraph) -> List<Int> {
  proved require flow.is_all_on_routes()
  claim never panics
  claim terminates
  claim is_search_order(flow, result)
  claim every edge in 0..flow.edges.size { result.has(edge) }

  var is_seen = List.filled(flow.node_count, false)
  nodes = flow.forward.graph.mark_reached(edit is_seen, [flow.start], (_, _) => true)
  prove every e in 0..flow.edges.size {
    if is_seen[flow.tail(:edge(e))] { is_seen[flow.head(:edge(e))] }
  }

  proof no_way_in(flow, nodes_where(flow.node_count, node => is_seen.get(node) == false))
  prove every node in 0..flow.node_count {
    any at in 0..nodes.size { nodes[at] == node }
  }

  // Each node but the start was reached from an earlier one.
  prove every at in 0..nodes.size {
    nodes[at] == flow.start
      or any earlier in 0..at { flow.edges.has((Int(nodes[earlier]), Int(nodes[at]))) }
  }

  prove every e in 0..flow.edges.size {
    flow.edges[e] == (flow.tail(:edge(e)), flow.head(:edge(e)))
  }

  prove every at in 0..nodes.size {
    nodes[at] == flow.start or any e in 0..flow.edges.size {
      flow.head(:edge(e)) == nodes[at]
        and any earlier in 0..at { nodes[earlier] == flow.tail(:edge(e)) }
    }
  }

  var edges = List<Int>()
  for at, node in nodes {
    invariant is_search_order(flow, edges)
    invariant every edge in 0..flow.edges.size {
      edges.has(edge) == any done in 0..at { nodes[done] == flow.tail(:edge(edge)) }
    }

    prove node == flow.start or any edge in edges { flow.head(:edge(edge)) == node }
    leaving = flow.edges_from(node)
    spec before = edges
    for done, edge in leaving {
      invariant edges == before + leaving[..done].map(each => Int(each))

      edges.push(edge)
    }
  }

  edges
}

// A leader for each edge, and then one for the closing link.
fn leaders_of(flow: FlowGraph) -> List<Int> {
  proved require flow.is_all_on_routes()
  claim never panics
  claim terminates
  claim marks_cuts(flow, result)

  edges = flow.edges + [(flow.end, flow.start)]
  network = Network.undirected(flow.node_count, edges) else panic("a FlowGraph leaves room for it")
  proof closed_graph_is_connected(flow, edges)
  tree = search(network, flow.start, proof_only(edges))
  brackets = find_brackets(tree, edges)
  leaders = find_leaders(tree.visits, brackets, edges.size)
  prove every a: Link {
    every b: Link {
      if flow.has_link(a) and flow.has_link(b) {
        (leaders[number_of(flow, a)] == leaders[number_of(flow, b)]) == cuts.is_cut(flow, a, b)
      }
    }
  } by {
    leaders_follow_brackets(
      tree,
      edges,
      brackets,
      leaders,
      flow.start,
      number_of(flow, a),
      number_of(flow, b),
    )
    same_brackets_are_cuts(flow, tree, edges, brackets, a, b)
  }

  leaders
}

// A node's *rank* is the number of nodes that the search visited before it. The nodes below it in
// the search have the ranks that follow its own, up to `limit`.
data Visit {
  node: Int,
  edge: Int,    // The tree edge up to its parent. The root has none.
  parent: Int,  // A rank.
  limit: Int,
}

data Search {
  visits: List<Visit>,  // One for each rank.
  ranks: List<Int>,     // One for each node.
}

const no_edge = -1
const unvisited = -1

// Searches depth first without recursing, since a graph can be millions of nodes deep.
fn search(network: Network, root: Size, edges: ProofOnly<List<(Int, Int)>>) -> Search {
  proved require root < network.graph.node_count, is_undirected(network, edges)
  proved require is_connected(edges, network.graph.node_count, root)
  claim never panics
  claim terminates
  claim is_search(result, edges), result.ranks.size == network.graph.node_count

  node_count = network.graph.node_count
  var visits: List<Visit> = [Visit { node: root, edge: no_edge, parent: 0, limit: node_count }]
  var ranks = List.filled(node_count, unvisited), followed = List.filled(node_count, 0)
  ranks[root] = 0
  var rank = 0
  loop {
    invariant visits.size + ranks.count(each => each == unvisited) == node_count
    invariant is_tree(visits, node_count), is_ranked(visits, ranks, edges), ranks[root] == 0
    invariant every later in visits.size..node_count { followed[later] == 0 }
    invariant every done in 0..visits.size {
      is_finished(visits, ranks, network, done, followed[done])
    }

    // The search has left every node but this one and those above it.
    invariant every other in 0..visits.size {
      if is_below(visits, rank, other) {
        visits[other].limit == node_count
      } else {
        visits[other].limit <= visits.size
          and followed[other] == network.successors(visits[other].node).size
      }
    }

    decreases (
      node_count - visits.size,
      rank,
      network.successors(visits[rank].node).size - followed[rank],
    )

    node = visits[rank].node
    at = followed[rank]
    if at < network.successors(node).size {
      followed[rank] += 1
      next = Int(network.successors(node)[at])
      if ranks[next] != unvisited { continue }
      edge = network.out_edges(node)[at]
      visits.push(Visit { node: next, edge, parent: rank, limit: node_count })
      rank = visits.size - 1
      ranks[next] = rank
    } else if rank > 0 {
      visits[rank].limit = visits.size
      rank = visits[rank].parent
    } else {
      prove every edge in edges {
        if ranks[edge.0] != unvisited { 0 <= ranks[edge.1] < visits[ranks[edge.0]].limit }
      }

      prove every edge in edges {
        if ranks[edge.1] != unvisited { 0 <= ranks[edge.0] < visits[ranks[edge.1]].limit }
      }

      proof connected_graph_is_visited(edges, ranks, root)
      return Search { visits, ranks }
    }
  }
}

// An edge that isn't a tree edge, with the ranks of its ends. A self-loop is one that spans
// nothing.
data Bracket { edge: Int, lower: Size, upper: Size }

// Each bracket comes after those whose upper end is below its own.
fn find_brackets(tree: Search, edges: [(Int, Int)]) -> List<Bracket> {
  proved require is_search(tree, edges)
  claim never panics
  claim are_brackets_of(tree, edges, result)

  proof tree_edges_differ(tree, edges)
  var brackets = List<Bracket>()
  for edge, (source, target) in edges {
    invariant every bracket in brackets {
      bracket.edge < edge
        and bracket_of(tree, edges, bracket.edge, bracket)
        and is_below(tree.visits, bracket.lower, bracket.upper)
        and tree.visits[lower_rank(tree, edges, bracket.edge)].edge != bracket.edge
    }

    invariant every at in 0..brackets.size {
      every earlier in 0..at { brackets[earlier].edge != brackets[at].edge }
    }

    invariant every done in 0..edge {
      tree.visits[lower_rank(tree, edges, done)].edge == done
        or any bracket in brackets { bracket.edge == done }
    }

    lower = max(tree.ranks[source], tree.ranks[target])
    upper = min(tree.ranks[source], tree.ranks[target])
    if tree.visits[lower].edge != edge { brackets.push(Bracket { edge, lower, upper }) }
  }

  brackets.sort_by_int(bracket => -bracket.upper)
  brackets
}

// The number of brackets that span the tree edge above each rank. Those are the ones that pass from
// an earlier rank to that one or a later one, less the ones that also pass its limit.
fn count_brackets(visits: [Visit], brackets: [Bracket]) -> List<Int> {
  proved require is_tree(visits, visits.size)
  proved require every bracket in brackets { is_below(visits, bracket.lower, bracket.upper) }
  claim never panics
  claim result.size == visits.size
  claim every rank in 0..visits.size { result[rank] == bracket_count(visits, brackets, rank) }

  var changes = List.filled(visits.size, 0)
  for at, bracket in brackets {
    invariant every rank in 0..visits.size {
      changes[rank] == passing_count(brackets[..at], rank + 1) - passing_count(brackets[..at], rank)
    }

    changes[bracket.upper] += 1
    changes[bracket.lower] -= 1
  }

  var passing: List<Int> = [0]
  for rank, change in changes {
    invariant passing.size == rank + 1
    invariant every done in 0..rank + 1 { passing[done] == passing_count(brackets, done) }

    passing.push(passing[rank] + change)
  }

  prove every rank in 0..visits.size {
    passing[rank] - passing[visits[rank].limit] == bracket_count(visits, brackets, rank)
  } by {
    spanning_from_passing(visits, brackets, rank)
  }

  List.filled_by(visits.size, rank => passing[rank] - passing[visits[rank].limit])
}

// Names a leader for each edge, which it shares with just the edges that are on the same cycles.
//
// Each tree edge is taken by the first bracket that spans it, which is one whose upper end is
// lowest. If one bracket takes two tree edges, then every bracket over the lower one reaches past
// the upper one too. So the counts never fall on the way up, and equal counts mean equal brackets.
fn find_leaders(visits: [Visit], brackets: [Bracket], edge_count: Size) -> List<Int> {
  proved require are_brackets(visits, brackets, edge_count)
  claim never panics
  claim terminates
  claim result.size == edge_count, are_leaders(visits, brackets, result)

  counts = count_brackets(visits, brackets)
  var leaders = List.filled_by(edge_count, edge => edge)
  var skips = List.filled_by(visits.size, rank => rank)
  for at, bracket in brackets {
    // A rank is skipped once its tree edge has been taken, and by then it has its leader.
    invariant every other in 0..visits.size {
      (skips[other] != other) == (taker(visits, brackets, other) < at)
    }

    invariant every other in 0..visits.size {
      skips[other] == other or has_leader(visits, brackets, leaders, other)
    }

    var leader = bracket.edge, count = 1
    var rank = first_untaken(edit skips, bracket.lower, proof_only(visits))
    while rank > bracket.upper {
      invariant leaders.size == edge_count, are_skips(visits, skips)
      invariant is_below(visits, bracket.lower, rank) and skips[rank] == rank
      invariant 0 <= leader < edge_count, count >= 1, leads(visits, brackets, leader, at, count)
      invariant every each in leaders { 0 <= each < edge_count }
      invariant every each in brackets { leaders[each.edge] == each.edge }
      invariant every other in 0..visits.size {
        (skips[other] != other)
          == (taker(visits, brackets, other) < at
            or (taker(visits, brackets, other) == at and other > rank))
      }

      invariant every other in 0..visits.size {
        if taker(visits, brackets, other) == at {
          if other > rank { counts[other] <= count } else { counts[other] >= count }
        }
      }

      decreases rank

      prove taker(visits, brackets, rank) == at
      prove every higher in 0..rank {
        if taker(visits, brackets, higher) == at { counts[higher] >= counts[rank] }
      } by {
        brackets_reach_up(visits, brackets, edge_count, rank, higher)
      }

      prove counts[rank] == count or is_lowest(visits, brackets, rank, at, counts[rank])
      if counts[rank] != count { (leader, count) = (visits[rank].edge, counts[rank]) }
      prove leads(visits, brackets, leader, at, count)
      leaders[visits[rank].edge] = leader
      skips[rank] = visits[rank].parent
      rank = first_untaken(edit skips, rank, proof_only(visits))
    }
  }

  leaders
}

// Climbs to the nearest rank whose tree edge isn't taken. It halves the path as it goes, which
// keeps the climbs short.
fn first_untaken(edit skips: [Int], lowest: Int, visits: ProofOnly<List<Visit>>) -> Int {
  proved require is_tree(visits, visits.size), are_skips(visits, skips), 0 <= lowest < skips.size
  claim never panics
  claim terminates
  claim are_skips(visits, skips), is_below(visits, lowest, result), skips[result] == result
  claim every rank in 0..skips.size { (skips[rank] == rank) == ((old skips)[rank] == rank) }
  claim every passed in result + 1..lowest + 1 {
    if is_below(visits, lowest, passed) { skips[passed] != passed }
  }

  var rank = lowest
  while skips[rank] != rank {
    // A skip that's made longer still only passes ranks that are taken.
    invariant are_skips(visits, skips), is_below(visits, lowest, rank)
    decreases rank

    skips[rank] = skips[skips[rank]]
    rank = skips[rank]
  }

  rank
}
