// Labels a region by its shape. A label is about the region's own nodes, so a choice with a loop in
// one of its branches is still a choice.

import graph

// A sequence is two or more regions in a row, or a lone node. A choice is branches that part and
// meet again, and a loop can repeat. Either may be several that are nested or in a row, if they
// share nodes. A tangle can't be drawn with nested branches and loops that have one way out.
pub type Kind = sequence | choice | loop | tangle

// A region's own nodes, numbered from 0, with an edge in place of each child.
pub data Skeleton { node_count: Size, edges: List<(Int, Int)>, start: Int, end: Int }

pub fn Skeleton.kind(self) -> Kind {
  if @edges.is_empty() {
    :sequence
  } else if @is_tangled() {
    :tangle
  } else if @has_cycle() {
    :loop
  } else {
    :choice
  }
}

fn Skeleton.has_cycle(self) -> Bool {
  directed = graph.Graph.from_edges(@node_count, @edges) else panic("it's part of a FlowGraph")
  _ = directed.reverse_toposort() catch graph.Cycle(_) { return true }
  false
}

// A skeleton is well nested when it's series-parallel, once its end is joined to its start and each
// node is split into a half where edges arrive and a half where they leave (Polyvyanyy, Vanhatalo
// and Völzer, "Simplified Computation and Generalization of the Refined Process Structure Tree",
// 2010). Without the split, two loops that overlap at a node would pass for two in a row.
fn Skeleton.is_tangled(self) -> Bool {
  if @node_count < 3 { return false }  // It takes three to tangle, and most regions have fewer.

  var neighbors = List.filled(2 * @node_count, Set<Int>())
  for node in 0..@node_count { join(edit neighbors, arrival(node), departure(node)) }
  for (source, target) in @edges { join(edit neighbors, departure(source), arrival(target)) }
  join(edit neighbors, departure(@end), arrival(@start))
  not is_series_parallel(neighbors)
}

fn arrival(node: Int) -> Int { 2 * node }
fn departure(node: Int) -> Int { 2 * node + 1 }

fn join(edit neighbors: [Set<Int>], a: Int, b: Int) {
  neighbors[a].add(b)
  neighbors[b].add(a)
}

// Whether an undirected graph loses all of its edges when nodes with at most two neighbors are
// bypassed. The sets merge any parallel edges that this makes.
fn is_series_parallel(take neighbors: List<Set<Int>>) -> Bool {
  var candidates = List.filled_by(neighbors.size, node => node)
  while candidates.pop() is some(node) {
    if neighbors[node].size > 2 { continue }
    ends = replace(edit neighbors[node], Set<Int>()).keys()
    for end in ends { _ = neighbors[end].swap_remove(node) }
    if ends is [a, b] { join(edit neighbors, a, b) }
    candidates.extend(ends)
  }

  neighbors.all(left => left.is_empty())
}
