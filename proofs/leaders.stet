// Why two edges get the same leader exactly when they're a cut.

part of cycles

// The index of the first bracket that spans the tree edge above a rank, if any does.
spec fn taker(visits: [Visit], brackets: [Bracket], rank: Int) -> Int {
  opaque

  claim 0 <= result <= brackets.size
  claim result == brackets.size or spans(visits, brackets[result], rank)
  claim every earlier in 0..result { not spans(visits, brackets[earlier], rank) }

  brackets.find_where(bracket => spans(visits, bracket, rank)) else brackets.size
}

// Whether each rank skips to one that's above it, and only passes ranks that skip too.
spec fn are_skips(visits: [Visit], skips: [Int]) -> Bool {
  skips.size == visits.size
    and (every rank in 0..skips.size { is_below(visits, rank, skips[rank]) })
    and every rank in 0..skips.size {
      every passed in skips[rank] + 1..rank {
        if is_below(visits, rank, passed) { skips[passed] != passed }
      }
    }
}

// The brackets over a tree edge all span any higher one that has the same taker.
proof fn brackets_reach_up(
  visits: [Visit],
  brackets: [Bracket],
  edge_count: Int,
  low: Int,
  high: Int,
) {
  require are_brackets(visits, brackets, edge_count), 0 <= high <= low < visits.size
  require taker(visits, brackets, low) == taker(visits, brackets, high) < brackets.size
  claim bracket_count(visits, brackets, low) <= bracket_count(visits, brackets, high)
  claim (bracket_count(visits, brackets, low) == bracket_count(visits, brackets, high))
    == every bracket in brackets { spans(visits, bracket, low) == spans(visits, bracket, high) }

  prove is_below(visits, low, high)
}

// Whether an edge is the leader of those that one bracket takes and that have this count. That's
// the bracket itself if the count is 1, and otherwise the lowest of them.
spec fn leads(visits: [Visit], brackets: [Bracket], leader: Int, at: Int, count: Int) -> Bool {
  opaque
  if count == 1 {
    return 0 <= at < brackets.size and leader == brackets[at].edge
  }

  any rank in 1..visits.size {
    visits[rank].edge == leader and is_lowest(visits, brackets, rank, at, count)
  }
}

spec fn is_lowest(visits: [Visit], brackets: [Bracket], rank: Int, at: Int, count: Int) -> Bool {
  taker(visits, brackets, rank) == at
    and bracket_count(visits, brackets, rank) == count
    and every lower in rank + 1..visits.size {
      if taker(visits, brackets, lower) == at { bracket_count(visits, brackets, lower) < count }
    }
}

spec fn has_leader(visits: [Visit], brackets: [Bracket], leaders: [Int], rank: Int) -> Bool {
  0 <= rank < visits.size
    and 0 <= visits[rank].edge < leaders.size
    and leads(
      visits,
      brackets,
      leaders[visits[rank].edge],
      taker(visits, brackets, rank),
      bracket_count(visits, brackets, rank),
    )
}

// Whether each bracket leads itself, and each tree edge that one spans has its leader.
spec fn are_leaders(visits: [Visit], brackets: [Bracket], leaders: [Int]) -> Bool {
  (every leader in leaders { 0 <= leader < leaders.size })
    and (every bracket in brackets { leaders.get(bracket.edge) == bracket.edge })
    and every rank in 1..visits.size {
      taker(visits, brackets, rank) == brackets.size or has_leader(visits, brackets, leaders, rank)
    }
}

spec fn is_tree_edge(tree: Search, edges: [(Int, Int)], edge: Int) -> Bool {
  tree.visits.get(lower_rank(tree, edges, edge)) is some(visit) and visit.edge == edge
}

// Whether an edge is on the cycle that a bracket makes with the tree edges that it spans.
spec fn is_on_cycle(tree: Search, edges: [(Int, Int)], bracket: Bracket, edge: Int) -> Bool {
  if is_tree_edge(tree, edges, edge) {
    spans(tree.visits, bracket, lower_rank(tree, edges, edge))
  } else {
    bracket.edge == edge
  }
}

spec fn have_same_brackets(
  tree: Search,
  edges: [(Int, Int)],
  brackets: [Bracket],
  a: Int,
  b: Int,
) -> Bool {
  every bracket in brackets {
    is_on_cycle(tree, edges, bracket, a) == is_on_cycle(tree, edges, bracket, b)
  }
}

// The nodes below a tree edge. A bracket has none.
spec fn hanging_from(tree: Search, edges: [(Int, Int)], edge: Int) -> NodeSet {
  nodes_where(tree.ranks.size, node => {
    is_tree_edge(tree, edges, edge)
      and is_below(tree.visits, tree.ranks.get(node) else 0, lower_rank(tree, edges, edge))
  })
}

spec fn crosses(edges: [(Int, Int)], edge: Int, set: NodeSet) -> Bool {
  0 <= edge < edges.size and set.has(edges[edge].0) != set.has(edges[edge].1)
}

// No other tree edge crosses to the nodes below one, and just the brackets that span it do.
proof fn what_crosses(tree: Search, edges: [(Int, Int)], brackets: [Bracket], edge: Int) {
  require are_brackets_of(tree, edges, brackets), 0 <= edge < edges.size
  claim every other in 0..edges.size {
    if is_tree_edge(tree, edges, other) {
      crosses(edges, other, hanging_from(tree, edges, edge)) == (other == edge)
    }
  }

  claim every bracket in brackets {
    crosses(edges, bracket.edge, hanging_from(tree, edges, edge))
      == (is_on_cycle(tree, edges, bracket, edge) != (bracket.edge == edge))
  }
}

proof fn tree_joins_all(tree: Search, edges: [(Int, Int)], set: NodeSet) {
  require is_search(tree, edges)
  require every edge in 0..edges.size {
    if is_tree_edge(tree, edges, edge) { not crosses(edges, edge, set) }
  }

  claim every edge in 0..edges.size { not crosses(edges, edge, set) }

  prove every rank in 1..tree.visits.size { not crosses(edges, tree.visits[rank].edge, set) }
  prove every rank in 0..tree.visits.size {
    set.has(tree.visits[rank].node) == set.has(tree.visits[0].node)
  }
}

spec fn separates(edges: [(Int, Int)], a: Int, b: Int, set: NodeSet) -> Bool {
  every edge in 0..edges.size { crosses(edges, edge, set) == ((edge == a) != (edge == b)) }
}

// The nodes that are below just one of two edges.
spec fn parted_by(tree: Search, edges: [(Int, Int)], a: Int, b: Int) -> NodeSet {
  nodes_where(tree.ranks.size, node => {
    hanging_from(tree, edges, a).has(node) != hanging_from(tree, edges, b).has(node)
  })
}

proof fn same_brackets_separate(
  tree: Search,
  edges: [(Int, Int)],
  brackets: [Bracket],
  a: Int,
  b: Int,
  set: NodeSet,
) {
  require are_brackets_of(tree, edges, brackets)
  require 0 <= a < edges.size, 0 <= b < edges.size
  claim if have_same_brackets(tree, edges, brackets, a, b) {
    separates(edges, a, b, parted_by(tree, edges, a, b))
  }

  claim if separates(edges, a, b, set) { have_same_brackets(tree, edges, brackets, a, b) }

  what_crosses(tree, edges, brackets, a)
  what_crosses(tree, edges, brackets, b)
  parted = parted_by(tree, edges, a, b)
  prove every edge in 0..edges.size {
    crosses(edges, edge, parted)
      == (crosses(edges, edge, hanging_from(tree, edges, a))
        != crosses(edges, edge, hanging_from(tree, edges, b)))
  }

  if separates(edges, a, b, set) {
    // The same tree edges cross to both sets, so the same brackets do.
    difference = nodes_where(tree.ranks.size, node => set.has(node) != parted.has(node))
    prove every edge in 0..edges.size {
      crosses(edges, edge, difference)
        == (crosses(edges, edge, set) != crosses(edges, edge, parted))
    }

    tree_joins_all(tree, edges, difference)
  }
}

// Some edge enters the nodes below a tree edge and another leaves them, so a bracket spans it.
proof fn tree_edge_is_taken(
  tree: Search,
  edges: [(Int, Int)],
  brackets: [Bracket],
  root: Int,
  rank: Int,
) {
  require are_brackets_of(tree, edges, brackets)
  require is_connected(edges, tree.ranks.size, root), 1 <= rank < tree.visits.size
  claim taker(tree.visits, brackets, rank) < brackets.size

  edge = tree.visits[rank].edge
  below = hanging_from(tree, edges, edge)
  rest = nodes_where(tree.ranks.size, node => not below.has(node))
  tree_edges_differ(tree, edges)
  what_crosses(tree, edges, brackets, edge)
  unfold is_connected(edges, tree.ranks.size, root)
  prove crosses(edges, edge, below)
  prove has_way_out(edges, below), has_way_out(edges, rest)
  prove any other in 0..edges.size { other != edge and crosses(edges, other, below) }
}

proof fn tree_edges_share_leaders(
  visits: [Visit],
  brackets: [Bracket],
  leaders: [Int],
  low: Int,
  high: Int,
) {
  require are_brackets(visits, brackets, leaders.size), 1 <= high <= low < visits.size
  require has_leader(visits, brackets, leaders, low), has_leader(visits, brackets, leaders, high)
  require taker(visits, brackets, low) < brackets.size
  claim (leaders[visits[low].edge] == leaders[visits[high].edge])
    == every bracket in brackets { spans(visits, bracket, low) == spans(visits, bracket, high) }

  // A leader stands for one taker and one count.
  prove (leaders[visits[low].edge] == leaders[visits[high].edge])
    == (taker(visits, brackets, low) == taker(visits, brackets, high)
      and bracket_count(visits, brackets, low) == bracket_count(visits, brackets, high))

  if taker(visits, brackets, low) == taker(visits, brackets, high) {
    brackets_reach_up(visits, brackets, leaders.size, low, high)
  }
}

proof fn bracket_leads_tree_edge(
  visits: [Visit],
  brackets: [Bracket],
  leaders: [Int],
  rank: Int,
  at: Int,
) {
  require are_brackets(visits, brackets, leaders.size),
    1 <= rank < visits.size,
    0 <= at < brackets.size
  require has_leader(visits, brackets, leaders, rank), taker(visits, brackets, rank) < brackets.size
  claim (leaders[visits[rank].edge] == brackets[at].edge)
    == every other in 0..brackets.size { spans(visits, brackets[other], rank) == (other == at) }
}

proof fn leaders_follow_brackets(
  tree: Search,
  edges: [(Int, Int)],
  brackets: [Bracket],
  leaders: [Int],
  root: Int,
  a: Int,
  b: Int,
) {
  require are_brackets_of(tree, edges, brackets)
  require is_connected(edges, tree.ranks.size, root)
  require leaders.size == edges.size, are_leaders(tree.visits, brackets, leaders)
  require 0 <= a < edges.size, 0 <= b < edges.size
  claim (leaders[a] == leaders[b]) == have_same_brackets(tree, edges, brackets, a, b)

  visits = tree.visits
  rank_a = lower_rank(tree, edges, a)
  rank_b = lower_rank(tree, edges, b)

  // Every tree edge has been given a leader.
  if is_tree_edge(tree, edges, a) { tree_edge_is_taken(tree, edges, brackets, root, rank_a) }
  if is_tree_edge(tree, edges, b) { tree_edge_is_taken(tree, edges, brackets, root, rank_b) }

  if is_tree_edge(tree, edges, a) and is_tree_edge(tree, edges, b) {
    tree_edges_share_leaders(visits, brackets, leaders, max(rank_a, rank_b), min(rank_a, rank_b))
  } else if is_tree_edge(tree, edges, a)
      and brackets.find_where(each => each.edge == b) is some(at) {
    bracket_leads_tree_edge(visits, brackets, leaders, rank_a, at)
  } else if is_tree_edge(tree, edges, b)
      and brackets.find_where(each => each.edge == a) is some(at) {
    bracket_leads_tree_edge(visits, brackets, leaders, rank_b, at)
  }
}

// The search numbers the closing link as if it were one more edge.
spec fn number_of(flow: FlowGraph, link: Link) -> Int {
  if link is :edge(edge) { edge } else { flow.edges.size }
}

proof fn numbered_cut(flow: FlowGraph, edges: [(Int, Int)], a: Link, b: Link, set: NodeSet) {
  require edges == flow.edges + [(flow.end, flow.start)], flow.has_link(a), flow.has_link(b)
  claim cuts.cuts_off(flow, a, b, set)
    == separates(edges, number_of(flow, a), number_of(flow, b), set)

  prove edges[flow.edges.size] == (flow.tail(:closing), flow.head(:closing))
  prove every edge in 0..flow.edges.size {
    edges[edge] == (flow.tail(:edge(edge)), flow.head(:edge(edge)))
  }
}

spec fn marks_cuts(flow: FlowGraph, leaders: [Int]) -> Bool {
  leaders.size == flow.edges.size + 1
    and (every leader in leaders { 0 <= leader < leaders.size })
    and every a: Link {
      every b: Link {
        if flow.has_link(a) and flow.has_link(b) {
          (leaders[number_of(flow, a)] == leaders[number_of(flow, b)]) == cuts.is_cut(flow, a, b)
        }
      }
    }
}

proof fn same_brackets_are_cuts(
  flow: FlowGraph,
  tree: Search,
  edges: [(Int, Int)],
  brackets: [Bracket],
  a: Link,
  b: Link,
) {
  require edges == flow.edges + [(flow.end, flow.start)], flow.has_link(a), flow.has_link(b)
  require are_brackets_of(tree, edges, brackets)
  claim have_same_brackets(tree, edges, brackets, number_of(flow, a), number_of(flow, b))
    == cuts.is_cut(flow, a, b)

  one = number_of(flow, a)
  other = number_of(flow, b)
  if have_same_brackets(tree, edges, brackets, one, other) {
    parted = parted_by(tree, edges, one, other)
    same_brackets_separate(tree, edges, brackets, one, other, parted)
  } else {
    prove every set: NodeSet { not cuts.cuts_off(flow, a, b, set) } by {
      numbered_cut(flow, edges, a, b, set)
      same_brackets_separate(tree, edges, brackets, one, other, set)
    }
  }
}
