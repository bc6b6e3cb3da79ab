// The lemmas behind the claims in kinds.stet.

part of kinds

// Whether `firsts` has each node's first edge, and `nexts` the one after each from the same node.
// The number of edges stands for none.
spec fn are_edge_lists(edges: [(Int, Int)], firsts: [Int], nexts: [Int], from: Int) -> Bool {
  0 <= from
    and nexts.size == edges.size
    and (every node in 0..firsts.size { is_next_from(edges, node, from, firsts[node]) })
    and every e in from..edges.size { is_next_from(edges, edges[e].0, e + 1, nexts[e]) }
}

spec fn is_next_from(edges: [(Int, Int)], node: Int, from: Int, edge: Int) -> Bool {
  0 <= from <= edge <= edges.size
    and (edge == edges.size or edges[edge].0 == node)
    and every skipped in from..edge { edges[skipped].0 != node }
}

// The number of edges that lead to a node and are still there.
spec fn edges_left(edges: [(Int, Int)], is_left: [Bool], node: Int) -> Int {
  range_list(0, edges.size).count(e => is_left_to(edges, is_left, e, node))
}

spec fn is_left_to(edges: [(Int, Int)], is_left: [Bool], e: Int, node: Int) -> Bool {
  is_left.get(e) == true and 0 <= e < edges.size and edges[e].1 == node
}

proof fn edge_is_removed(edges: [(Int, Int)], is_left: [Bool], edge: Int, node: Int) {
  require is_left.size == edges.size, 0 <= edge < edges.size, is_left[edge]
  claim edges_left(edges, is_left.with_item_at(edge, false), node)
    == edges_left(edges, is_left, node) - Int(edges[edge].1 == node)

  count_differs_at(
    range_list(0, edges.size),
    edge,
    e => is_left_to(edges, is_left, e, node),
    e => is_left_to(edges, is_left.with_item_at(edge, false), e, node),
  )
}

proof fn no_edges_left(edges: [(Int, Int)], is_left: [Bool], node: Int) {
  claim 0 <= edges_left(edges, is_left, node) <= edges.size
  claim (edges_left(edges, is_left, node) == 0)
    == every e in 0..edges.size { not is_left_to(edges, is_left, e, node) }
}

proof fn runs_forward_by(skeleton: Skeleton, order: Order) {
  require skeleton.runs_forward_in(order)
  claim not skeleton.can_repeat()
}

// If each of some nodes has an edge from another of them, none can be the first to run.
proof fn none_runs_first(skeleton: Skeleton, waiting: [Int], stuck: Int) {
  require skeleton.is_valid(),
    waiting.size == skeleton.node_count,
    0 <= stuck < waiting.size,
    waiting[stuck] != 0
  require every node in 0..waiting.size {
    if waiting[node] != 0 {
      any edge in skeleton.edges { edge.1 == node and waiting[edge.0] != 0 }
    }
  }

  claim skeleton.can_repeat()

  prove every order: Order { not skeleton.runs_forward_in(order) } by {
    none_runs_by(skeleton, waiting, order, order.turns[stuck] + 1)
  }
}

proof fn none_runs_by(skeleton: Skeleton, waiting: [Int], order: Order, turn: Int) {
  require skeleton.is_valid(), waiting.size == skeleton.node_count, skeleton.runs_forward_in(order)
  require every node in 0..waiting.size {
    if waiting[node] != 0 {
      any edge in skeleton.edges { edge.1 == node and waiting[edge.0] != 0 }
    }
  }

  claim every node in 0..waiting.size { waiting[node] == 0 or order.turns[node] >= turn }
  decreases max(turn, 0)

  if turn > 0 { none_runs_by(skeleton, waiting, order, turn - 1) }
}

const not_run = -1

// Whether each node waits for the edges to it that are left, and runs after their sources.
spec fn is_running(
  skeleton: Skeleton,
  waiting: [Int],
  ready: [Int],
  is_left: [Bool],
  turns: [Int],
  turn: Int,
) -> Bool {
  edges = skeleton.edges
  skeleton.is_valid()
    and waiting.size == skeleton.node_count
    and turns.size == skeleton.node_count
    and is_left.size == edges.size
    and turn >= 0
    and (every each in turns { not_run <= each < turn })
    and (every node in 0..waiting.size { waiting[node] == edges_left(edges, is_left, node) })
    and (every node in 0..waiting.size { turns[node] == not_run or waiting[node] == 0 })
    and (every node in 0..waiting.size {
      waiting[node] != 0 or turns[node] != not_run or ready.has(node)
    })
    and (every node in ready {
      0 <= node < waiting.size and waiting[node] == 0 and turns[node] == not_run
    })
    and (every later in 0..ready.size {
      every earlier in 0..later { ready[earlier] != ready[later] }
    })
    and every edge in edges {
      turns[edge.1] == not_run or not_run < turns[edge.0] < turns[edge.1]
    }
}

proof fn run_is_over(skeleton: Skeleton, waiting: [Int], is_left: [Bool], turns: [Int], turn: Int) {
  require is_running(skeleton, waiting, [], is_left, turns, turn)
  require every e in 0..is_left.size { is_left[e] == (turns[skeleton.edges[e].0] == not_run) }
  claim skeleton.can_repeat() == any count in waiting { count != 0 }

  if waiting.find_where(count => count != 0) is some(stuck) {
    prove every node in 0..waiting.size {
      if waiting[node] != 0 {
        any edge in skeleton.edges { edge.1 == node and waiting[edge.0] != 0 }
      }
    } by {
      no_edges_left(skeleton.edges, is_left, node)
    }

    none_runs_first(skeleton, waiting, stuck)
  } else {
    runs_forward_by(skeleton, Order { turns })
  }
}
