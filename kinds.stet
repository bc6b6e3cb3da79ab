// Labels a region by its shape. A label is about the region's own nodes, so a choice with a loop in
// one of its branches is still a choice.

part proofs/kinds

// A sequence is two or more regions in a row, or a lone node. A choice is branches that part and
// meet again, and a loop can repeat. Either may be several that are nested or in a row, if they
// share nodes. A tangle can't be drawn with nested branches and loops that have one way out.
pub type Kind = sequence | choice | loop | tangle

// A region's own nodes, numbered from 0, with an edge in place of each child.
pub data Skeleton { node_count: Size, edges: List<(Int, Int)>, start: Int, end: Int }

pub spec fn Skeleton.is_valid(self) -> Bool {
  0 <= @start < @node_count
    and 0 <= @end < @node_count
    and @node_count <= 1 << 30
    and every edge in @edges { 0 <= edge.0 < @node_count and 0 <= edge.1 < @node_count }
}

// A turn for each node.
pub spec data Order { turns: List<Int> }

pub spec fn Skeleton.runs_forward_in(self, order: Order) -> Bool {
  @is_valid()
    and order.turns.size == @node_count
    and (every turn in order.turns { turn >= 0 })
    and every edge in @edges { order.turns[edge.0] < order.turns[edge.1] }
}

// Whether some edge goes back, however the nodes are ordered.
pub spec fn Skeleton.can_repeat(self) -> Bool {
  opaque
  not any order: Order { @runs_forward_in(order) }
}

pub fn Skeleton.kind(self) -> Kind {
  proved require @is_valid()

  if @edges.is_empty() {
    :sequence
  } else if @is_tangled() {
    :tangle
  } else if @has_cycle() {
    :loop
  } else {
    :choice
  }
}

// Runs each node once all the edges to it have been followed, and sees whether any is left waiting.
fn Skeleton.has_cycle(self) -> Bool {
  proved require @is_valid()
  claim never panics
  claim terminates
  claim result == @can_repeat()

  var firsts = List.filled(@node_count, @edges.size), nexts = List.filled(@edges.size, 0)
  var waiting = List.filled(@node_count, 0)
  spec var is_left = range_list(0, @edges.size).map(_ => true)
  for edge, (source, target) in reverse @edges {
    invariant firsts.size == @node_count, are_edge_lists(@edges, firsts, nexts, edge)
    invariant waiting.size == @node_count
    invariant every node in 0..@node_count {
      waiting[node]
        == range_list(edge, @edges.size).count(e => is_left_to(@edges, is_left, e, node))
    }

    nexts[edge] = firsts[source]
    firsts[source] = edge
    waiting[target] += 1
  }

  var ready = List<Int>()
  for node in 0..@node_count {
    invariant every each in ready { 0 <= each < node and waiting[each] == 0 }
    invariant every each in 0..node { waiting[each] != 0 or ready.has(each) }
    invariant every later in 0..ready.size {
      every earlier in 0..later { ready[earlier] != ready[later] }
    }

    if waiting[node] == 0 { ready.push(node) }
  }

  spec var turns = range_list(0, @node_count).map(_ => not_run)
  spec var turn = 0
  while ready.pop() is some(node) {
    invariant is_running(self, waiting, ready, is_left, turns, turn)
    invariant every e in 0..@edges.size { is_left[e] == (turns[@edges[e].0] == not_run) }
    decreases turns.count(each => each == not_run)

    prove every e in 0..@edges.size { not is_left_to(@edges, is_left, e, node) } by {
      no_edges_left(@edges, is_left, node)
    }

    proof count_with(turns, node, turn, each => each == not_run)
    spec turns = turns.with_item_at(node, turn)
    spec turn += 1
    spec run = turns
    var edge = firsts[node]
    while edge < @edges.size {
      invariant is_running(self, waiting, ready, is_left, turns, turn), turns == run
      invariant 0 <= edge
        and (edge == @edges.size or (edge < @edges.size and @edges[edge].0 == node))
      invariant every e in 0..@edges.size {
        is_left[e] == (turns[@edges[e].0] == not_run or (@edges[e].0 == node and e >= edge))
      }

      decreases @edges.size - edge

      target = @edges[edge].1
      prove every other in 0..@node_count {
        edges_left(@edges, is_left.with_item_at(edge, false), other)
          == waiting[other] - Int(other == target)
      } by {
        edge_is_removed(@edges, is_left, edge, other)
      }

      proof no_edges_left(@edges, is_left, target)
      prove waiting[target] > 0
      spec is_left = is_left.with_item_at(edge, false)
      waiting[target] -= 1
      if waiting[target] == 0 { ready.push(target) }
      edge = nexts[edge]
    }
  }

  proof run_is_over(self, waiting, is_left, turns, turn)
  waiting.any(count => count != 0)
}

// A skeleton is well nested when it's series-parallel, once its end is joined to its start and each
// node is split into a half where edges arrive and a half where they leave (Polyvyanyy, Vanhatalo
// and Völzer, "Simplified Computation and Generalization of the Refined Process Structure Tree",
// 2010). Without the split, two loops that overlap at a node would pass for two in a row.
fn Skeleton.is_tangled(self) -> Bool {
  if @node_count < 3 { return false }  // It takes three to tangle, and most regions have fewer.

  var neighbors = List.filled(2 * @node_count, Set<Int>())
  for node in 0..@node_count { join(edit neighbors, arrival(node), departure(node)) }
  for (source, target) in @edges { join(edit neighbors, departure(source), arrival(target)) }
  join(edit neighbors, departure(@end), arrival(@start))
  not is_series_parallel(neighbors)
}

fn arrival(node: Int) -> Int { 2 * node }
fn departure(node: Int) -> Int { 2 * node + 1 }

fn join(edit neighbors: [Set<Int>], a: Int, b: Int) {
  neighbors[a].add(b)
  neighbors[b].add(a)
}

// Whether an undirected graph loses all of its edges when nodes with at most two neighbors are
// bypassed. The sets merge any parallel edges that this makes.
fn is_series_parallel(take neighbors: List<Set<Int>>) -> Bool {
  var candidates = List.filled_by(neighbors.size, node => node)
  while candidates.pop() is some(node) {
    if neighbors[node].size > 2 { continue }
    ends = replace(edit neighbors[node], Set<Int>()).keys()
    for end in ends { _ = neighbors[end].swap_remove(node) }
    if ends is [a, b] { join(edit neighbors, a, b) }
    candidates.extend(ends)
  }

  neighbors.all(left => left.is_empty())
}
