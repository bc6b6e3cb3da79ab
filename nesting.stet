// Builds the tree of regions from the groups of links that lie on the same cycles.
//
// Each group is a *chain*: a route takes its links in order, and there's a region between each link
// and the next. A chain with several regions gets one more that holds them all.

import ./flow { FlowGraph, Link }
import ./kinds { Kind, Skeleton }

// A part of the graph with one way in and one way out. `parent` and `children` are regions' ids. A
// sequence's children are in the order that they run, and others are in the order of their entries'
// edge numbers.
pub type Region {
  pub kind: Kind,
  pub entry: Link,   // The one way in.
  pub exit: Link,    // The one way out.
  pub parent: Int?,  // Only the root has none.
  pub children: List<Int>,

  // The region's nodes are `order[first..limit]`. Its own come first, and then each child's.
  internal first: Size,
  internal limit: Size,
}

internal fn Region.covers(self, position: Int) -> Bool { @first <= position < @limit }

pub data Layout {
  regions: List<Region>,  // A region's descendants come straight after it.
  order: List<Int>,       // The nodes, arranged so that each region's are together.
  positions: List<Int>,   // Where each node is in `order`.
  owners: List<Int>,      // The smallest region that holds each node.
}

// A region that's yet to be added, which runs from the first link of its chain to the last.
data Pending { chain: [Link], parent: Int? }

const no_owner = -1

pub fn lay_out(flow: FlowGraph, groups: [List<Link>]) -> Layout {
  var chain_from = List<Int?>.filled(flow.edges.size, none)
  for at, group in groups {
    if group[0] is :edge(edge) { chain_from[edge] = at }
  }

  outermost = groups[0] + [Link.closing]
  var layout = Layout {
    regions: [],
    order: [],
    positions: List.filled(flow.node_count, 0),
    owners: List.filled(flow.node_count, no_owner),
  }

  var stack: List<Pending> = [Pending { chain: outermost, parent: none }]
  while stack.pop() is some(Pending { chain, parent }) {
    id = layout.add_region(chain[0], last_link(chain), parent)

    // Children are pushed last first, so that they're numbered in order.
    if chain.size > 2 {
      for at in reverse 0..chain.size - 1 {
        stack.push(Pending { chain: chain[at..at + 2], parent: id })
      }
    } else {
      inner = layout.add_own_nodes(flow, groups, chain_from)
      layout.regions[id].kind = layout.skeleton(id, flow, groups, inner).kind()
      for _, group in reverse inner {
        if groups[group].size > 1 { stack.push(Pending { chain: groups[group], parent: id }) }
      }
    }
  }

  layout.stretch_over_children()
  layout
}

fn Layout.add_region(edit self, entry: Link, exit: Link, parent: Int?) -> Int {
  id = @regions.size
  @regions.push(Region {
    kind: :sequence,
    entry,
    exit,
    parent,
    children: [],
    first: @order.size,
    limit: @order.size,
  })

  if parent is some(outer) { @regions[outer].children.push(id) }
  id
}

// Gives the newest region the nodes that are in none of its children, by searching from its entry
// and jumping over each chain. Returns those chains' groups, in the order of their first edges.
fn Layout.add_own_nodes(
  edit self,
  flow: FlowGraph,
  groups: [List<Link>],
  chain_from: [Int?],
) -> List<Int> {
  id = @regions.size - 1
  first = @order.size
  @adopt(flow.target(@regions[id].entry), id)

  var inner = List<(Int, Int)>(), at = first
  while at < @order.size {
    for edge in flow.edges_from(@order[at]) {
      group = chain_from[edge] else continue  // Only the region's exit starts no chain.
      inner.push((edge, group))
      @adopt(flow.target(last_link(groups[group])), id)
    }

    at += 1
  }

  @order[first..].sort()
  for position in first..@order.size { @positions[@order[position]] = position }
  @regions[id].limit = @order.size
  inner.sort()
  inner.map(((_, group)) => group)
}

fn Layout.adopt(edit self, node: Int, id: Int) {
  if @owners[node] != no_owner { return }
  @owners[node] = id
  @order.push(node)
}

// The region must have just its own nodes so far, and `inner` are the groups that run between them.
fn Layout.skeleton(self, id: Int, flow: FlowGraph, groups: [List<Link>], inner: [Int]) -> Skeleton {
  Region { entry, exit, first, limit, .. } = @regions[id]
  edges = inner.map(group => {
    source = flow.source(groups[group][0])
    target = flow.target(last_link(groups[group]))
    (@positions[source] - first, @positions[target] - first)
  })

  start = @positions[flow.target(entry)] - first
  end = @positions[flow.source(exit)] - first
  Skeleton { node_count: limit - first, edges, start, end }
}

fn last_link(chain: [Link]) -> Link { chain[chain.size - 1] }

// Extends each region from its own nodes to the end of its last child's.
fn Layout.stretch_over_children(edit self) {
  for id in reverse 0..@regions.size {
    if @regions[id].children.last() is some(child) { @regions[id].limit = @regions[child].limit }
  }
}
