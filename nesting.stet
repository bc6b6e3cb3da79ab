// Builds the tree of regions from the groups of links that lie on the same cycles.
//
// Each group is a *chain*: a route takes its links in order, and there's a region between each link
// and the next. A chain with several regions gets one more that holds them all.

import ./flow { FlowGraph, Link }
import ./kinds { Kind, Skeleton }

// A part of the graph with one way in and one way out. `parent` and `children` are regions' ids. A
// sequence's children are in the order that they run, and others are in the order of their entries'
// edge numbers.
pub type Region {
  pub kind: Kind,
  pub entry: Link,   // The one way in.
  pub exit: Link,    // The one way out.
  pub parent: Int?,  // Only the root has none.
  pub children: List<Int>,

  // The region's nodes are `order[first..limit]`. Its own come first, and then each child's.
  internal first: Size,
  internal limit: Size,
}

internal fn Region.covers(self, position: Int) -> Bool { @first <= position < @limit }

pub data Layout {
  regions: List<Region>,  // A region's descendants come straight after it.
  order: List<Int>,       // The nodes, arranged so that each region's are together.
  positions: List<Int>,   // Where each node is in `order`.
  owners: List<Int>,      // The smallest region that holds each node.
}

// Links that a route takes in order. A region runs from the first to the last.
data Chain { links: [Link] }

const no_owner = -1

// The limit of a region whose descendants are still being added.
const unfinished = 1 << 31

pub fn lay_out(flow: FlowGraph, groups: [List<Link>]) -> Layout {
  group_from = groups_by_first_edge(flow, groups)
  var layout = Layout {
    regions: [],
    order: [],
    positions: List.filled(flow.node_count, 0),
    owners: List.filled(flow.node_count, no_owner),
  }

  // For each region, the chains that are to be its children.
  outermost = groups[0] + [Link.closing]
  var plans: List<List<Chain>> = [layout.add_region(flow, groups, group_from, outermost, none)]
  var id = 0
  loop {
    done = layout.regions[id].children.size
    if done < plans[id].size {
      links = plans[id][done].links
      layout.regions[id].children.push(plans.size)
      plans.push(layout.add_region(flow, groups, group_from, links, id))
      id = plans.size - 1
    } else {
      layout.regions[id].limit = layout.order.size
      id = layout.regions[id].parent else return layout
    }
  }
}

fn groups_by_first_edge(flow: FlowGraph, groups: [List<Link>]) -> List<Int?> {
  var group_from = List<Int?>.filled(flow.edges.size, none)
  for at, group in groups {
    if group[0] is :edge(edge) { group_from[edge] = at }
  }

  group_from
}

// Adds a chain's region with just its own nodes, and returns the chains of its children.
fn Layout.add_region(
  edit self,
  flow: FlowGraph,
  groups: [List<Link>],
  group_from: [Int?],
  links: [Link],
  parent: Int?,
) -> List<Chain> {
  from groups, links

  entry = links[0]
  exit = last_link(links)
  first = @order.size
  var kind = Kind.sequence, plan = List<Chain>()
  if links.size > 2 {
    plan = steps_of(links)
  } else {
    inner = @add_own_nodes(flow, groups, group_from, entry)
    kind = @skeleton(flow, groups, inner, entry, exit, first).kind()
    plan = chains_of(groups, inner)
  }

  @regions.push(Region { kind, entry, exit, parent, children: [], first, limit: unfinished })
  plan
}

fn steps_of(links: [Link]) -> List<Chain> {
  var plan = List<Chain>()
  for at in 0..links.size - 1 { plan.push(Chain { links: links[at..at + 2] }) }
  plan
}

// A group of one link has no region.
fn chains_of(groups: [List<Link>], inner: [Int]) -> List<Chain> {
  var plan = List<Chain>()
  for group in inner {
    if groups[group].size > 1 { plan.push(Chain { links: groups[group] }) }
  }

  plan
}

// Gives the next region the nodes that are in none of its children, by searching from its entry and
// jumping over each chain. Returns those chains' groups, in the order of their first edges.
fn Layout.add_own_nodes(
  edit self,
  flow: FlowGraph,
  groups: [List<Link>],
  group_from: [Int?],
  entry: Link,
) -> List<Int> {
  first = @order.size
  @adopt(flow.target(entry))

  var inner = List<(Int, Int)>(), at = first
  while at < @order.size {
    for edge in flow.edges_from(@order[at]) {
      group = group_from[edge] else continue  // Only the region's exit starts no chain.
      inner.push((edge, group))
      @adopt(flow.target(last_link(groups[group])))
    }

    at += 1
  }

  @sort_order_from(first)
  inner.sort()
  inner.map(((_, group)) => group)
}

// Gives a node to the next region, unless it has an owner already.
fn Layout.adopt(edit self, node: Int) {
  if @owners[node] != no_owner { return }
  @owners[node] = @regions.size
  @positions[node] = @order.size
  @order.push(node)
}

fn Layout.sort_order_from(edit self, first: Size) {
  @order[first..].sort()
  for position in first..@order.size { @positions[@order[position]] = position }
}

// A region's own nodes must be the last in `order`, from `first` on, and `inner` are the groups
// that run between them.
fn Layout.skeleton(
  self,
  flow: FlowGraph,
  groups: [List<Link>],
  inner: [Int],
  entry: Link,
  exit: Link,
  first: Size,
) -> Skeleton {
  edges = inner.map(group => {
    source = flow.source(groups[group][0])
    target = flow.target(last_link(groups[group]))
    (@positions[source] - first, @positions[target] - first)
  })

  start = @positions[flow.target(entry)] - first
  end = @positions[flow.source(exit)] - first
  Skeleton { node_count: @order.size - first, edges, start, end }
}

fn last_link(links: [Link]) -> Link { links[links.size - 1] }
