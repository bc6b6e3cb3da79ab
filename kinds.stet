// Labels a region by its shape. A label is about the region's own nodes, so a choice with a loop in
// one of its branches is still a choice.

part proofs/kinds, proofs/tangles

// A sequence is two or more regions in a row, or a lone node. A choice is branches that part and
// meet again, and a loop can repeat. Either may be several that are nested or in a row, if they
// share nodes. A tangle can't be drawn with nested branches and loops that are each entered at
// one node and left from one.
pub type Kind = sequence | choice | loop | tangle

// A region's own nodes, numbered from 0, with an edge in place of each child.
pub data Skeleton { node_count: Size, edges: List<(Int, Int)>, start: Int, end: Int }

pub spec fn Skeleton.is_valid(self) -> Bool {
  0 <= @start < @node_count
    and 0 <= @end < @node_count
    and @node_count <= 1 << 30
    and every edge in @edges { 0 <= edge.0 < @node_count and 0 <= edge.1 < @node_count }
}

// A turn for each node.
pub spec data Order { turns: List<Int> }

pub spec fn Skeleton.runs_forward_in(self, order: Order) -> Bool {
  @is_valid()
    and order.turns.size == @node_count
    and (every turn in order.turns { turn >= 0 })
    and every edge in @edges { order.turns[edge.0] < order.turns[edge.1] }
}

// Whether some edge goes back, however the nodes are ordered.
pub spec fn Skeleton.can_repeat(self) -> Bool {
  opaque
  not any order: Order { @runs_forward_in(order) }
}

// When a point of an undirected graph is removed, and the two neighbors that it can have by then,
// which are joined in its place. An end only counts if it's a point that's removed later.
pub spec data Bypass { turn: Int, ends: (Int, Int) }

// A way to remove all of a graph's points.
pub spec data Reduction { bypasses: List<Bypass> }

pub spec fn Reduction.is_end(self, point: Int, end: Int) -> Bool {
  0 <= point < @bypasses.size
    and 0 <= end < @bypasses.size
    and @bypasses[point].turn < @bypasses[end].turn
    and (end == @bypasses[point].ends.0 or end == @bypasses[point].ends.1)
}

pub spec fn Reduction.joins(self, a: Int, b: Int) -> Bool { @is_end(a, b) or @is_end(b, a) }

pub spec fn Reduction.joins_ends_of(self, point: Int) -> Bool {
  bypass = @bypasses.get(point) else return true
  (a, b) = bypass.ends
  if @is_end(point, a) and @is_end(point, b) { a == b or @joins(a, b) } else { true }
}

pub spec fn Reduction.is_valid(self, point_count: Int) -> Bool {
  @bypasses.size == point_count
    and every point in 0..point_count { @bypasses[point].turn >= 0 and @joins_ends_of(point) }
}

// Each node is two points, one where edges arrive and the next where they leave.
pub spec fn Skeleton.is_reduced_by(self, reduction: Reduction) -> Bool {
  reduction.is_valid(2 * @node_count)
    and (every node in 0..@node_count { reduction.joins(2 * node, 2 * node + 1) })
    and (every edge in @edges { reduction.joins(2 * edge.0 + 1, 2 * edge.1) })
    and reduction.joins(2 * @end + 1, 2 * @start)
}

// A skeleton is well nested when it's series-parallel, once its end is joined to its start and each
// node is split into a half where edges arrive and a half where they leave (Polyvyanyy, Vanhatalo
// and Völzer, "Simplified Computation and Generalization of the Refined Process Structure Tree",
// 2010). Without the split, two loops that overlap at a node would pass for two in a row.
pub spec fn Skeleton.is_well_nested(self) -> Bool {
  opaque
  any reduction: Reduction { @is_reduced_by(reduction) }
}

pub spec fn Skeleton.deserves(self, kind: Kind) -> Bool {
  match kind {
    :sequence => @edges.size == 0
    :choice => @edges.size > 0 and @is_well_nested() and not @can_repeat()
    :loop => @edges.size > 0 and @is_well_nested() and @can_repeat()
    :tangle => @edges.size > 0 and not @is_well_nested()
  }
}

internal fn Skeleton.kind(self) -> Kind {
  proved require @is_valid()
  claim never panics
  claim terminates
  claim @deserves(result)

  if @edges.is_empty() {
    :sequence
  } else if @is_tangled() {
    :tangle
  } else if @has_cycle() {
    :loop
  } else {
    :choice
  }
}

// Runs each node once all the edges to it have been followed, and sees whether any is left waiting.
fn Skeleton.has_cycle(self) -> Bool {
  proved require @is_valid()
  claim never panics
  claim terminates
  claim result == @can_repeat()

  var firsts = List.filled(@node_count, @edges.size), nexts = List.filled(@edges.size, 0)
  var waiting = List.filled(@node_count, 0)
  spec var is_left = range_list(0, @edges.size).map(_ => true)
  for edge, (source, target) in reverse @edges {
    invariant firsts.size == @node_count, are_edge_lists(@edges, firsts, nexts, edge)
    invariant waiting.size == @node_count
    invariant every node in 0..@node_count {
      waiting[node]
        == range_list(edge, @edges.size).count(e => is_left_to(@edges, is_left, e, node))
    }

    nexts[edge] = firsts[source]
    firsts[source] = edge
    waiting[target] += 1
  }

  var ready = List<Int>()
  for node in 0..@node_count {
    invariant every each in ready { 0 <= each < node and waiting[each] == 0 }
    invariant every each in 0..node { waiting[each] != 0 or ready.has(each) }
    invariant every later in 0..ready.size {
      every earlier in 0..later { ready[earlier] != ready[later] }
    }

    if waiting[node] == 0 { ready.push(node) }
  }

  spec var turns = range_list(0, @node_count).map(_ => not_run)
  spec var turn = 0
  while ready.pop() is some(node) {
    invariant is_running(self, waiting, ready, is_left, turns, turn)
    invariant every e in 0..@edges.size { is_left[e] == (turns[@edges[e].0] == not_run) }
    decreases turns.count(each => each == not_run)

    prove every e in 0..@edges.size { not is_left_to(@edges, is_left, e, node) } by {
      no_edges_left(@edges, is_left, node)
    }

    proof count_with(turns, node, turn, each => each == not_run)
    spec turns = turns.with_item_at(node, turn)
    spec turn += 1
    spec run = turns
    var edge = firsts[node]
    while edge < @edges.size {
      invariant is_running(self, waiting, ready, is_left, turns, turn), turns == run
      invariant 0 <= edge
        and (edge == @edges.size or (edge < @edges.size and @edges[edge].0 == node))
      invariant every e in 0..@edges.size {
        is_left[e] == (turns[@edges[e].0] == not_run or (@edges[e].0 == node and e >= edge))
      }

      decreases @edges.size - edge

      target = @edges[edge].1
      prove every other in 0..@node_count {
        edges_left(@edges, is_left.with_item_at(edge, false), other)
          == waiting[other] - Int(other == target)
      } by {
        edge_is_removed(@edges, is_left, edge, other)
      }

      proof no_edges_left(@edges, is_left, target)
      prove waiting[target] > 0
      spec is_left = is_left.with_item_at(edge, false)
      waiting[target] -= 1
      if waiting[target] == 0 { ready.push(target) }
      edge = nexts[edge]
    }
  }

  proof run_is_over(self, waiting, is_left, turns, turn)
  waiting.any(count => count != 0)
}

fn Skeleton.is_tangled(self) -> Bool {
  proved require @is_valid()
  claim never panics
  claim terminates
  claim result == not @is_well_nested()

  // It takes three to tangle, and most regions have fewer.
  if @node_count < 3 {
    proof two_nodes_are_well_nested(self)
    return false
  }

  var neighbors = List.filled(2 * @node_count, Set<Int>())
  for node in 0..@node_count {
    invariant neighbors.size == 2 * @node_count, has_drawn(neighbors, node, [])

    join(edit neighbors, arrival(node), departure(node))
  }

  for at, (source, target) in @edges {
    invariant neighbors.size == 2 * @node_count, has_drawn(neighbors, @node_count, @edges[..at])

    join(edit neighbors, departure(source), arrival(target))
  }

  join(edit neighbors, departure(@end), arrival(@start))
  proof split_skeleton_reduces(self, neighbors)
  not is_series_parallel(neighbors)
}

fn arrival(node: Int) -> Int { 2 * node }
fn departure(node: Int) -> Int { 2 * node + 1 }

fn join(edit neighbors: [Set<Int>], a: Int, b: Int) {
  proved require is_undirected(neighbors), a != b, 0 <= a < neighbors.size, 0 <= b < neighbors.size
  claim is_undirected(neighbors), neighbors.size == old neighbors.size
  claim every point in 0..neighbors.size {
    every other: Int {
      neighbors[point].has(other)
        == ((old neighbors)[point].has(other)
          or (point == a and other == b)
          or (point == b and other == a))
    }
  }

  neighbors[a].add(b)
  neighbors[b].add(a)
}

// Whether an undirected graph loses all of its edges when points with at most two neighbors are
// bypassed.
fn is_series_parallel(take neighbors: List<Set<Int>>) -> Bool {
  proved require is_undirected(neighbors)
  claim never panics
  claim terminates
  claim result == can_reduce(old neighbors)

  var candidates = List.filled_by(neighbors.size, point => point)
  while candidates.pop() is some(point) {
    invariant is_undirected(neighbors), can_reduce(neighbors) == can_reduce(old neighbors)
    invariant every each in candidates { 0 <= each < neighbors.size }
    invariant every each in 0..neighbors.size {
      neighbors[each].size == 0 or neighbors[each].size > 2 or candidates.has(each)
    }

    decreases (points_left(neighbors), candidates.size)

    if neighbors[point].size > 2 { continue }
    spec before = neighbors
    ends = bypass(edit neighbors, point)
    proof bypass_keeps_answer(before, neighbors, point, ends)
    candidates.extend(ends)
  }

  proof nothing_to_bypass(neighbors)
  neighbors.all(left => left.is_empty())
}

// Returns the neighbors that the point had. The sets merge any parallel edge that this makes.
fn bypass(edit neighbors: [Set<Int>], point: Int) -> List<Int> {
  proved require is_undirected(neighbors), 0 <= point < neighbors.size, neighbors[point].size <= 2
  claim never panics
  claim is_bypassed(old neighbors, neighbors, point, result)

  ends = replace(edit neighbors[point], Set<Int>()).keys()
  for done, end in ends {
    invariant every a in 0..neighbors.size {
      every b: Int {
        neighbors[a].has(b)
          == ((old neighbors)[a].has(b) and a != point and not (b == point and ends[..done].has(a)))
      }
    }

    _ = neighbors[end].swap_remove(point)
  }

  prove every a in 0..neighbors.size {
    every b: Int {
      neighbors[a].has(b) == ((old neighbors)[a].has(b) and a != point and b != point)
    }
  }

  prove is_undirected(neighbors)
  if ends is [a, b] {
    prove a != b, 0 <= a < neighbors.size, 0 <= b < neighbors.size
    join(edit neighbors, a, b)
  }

  ends
}
