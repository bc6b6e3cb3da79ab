// Builds the tree of regions from the groups of links that lie on the same cycles.
//
// Each group is a *chain*: a route takes its links in order, and there's a region between each link
// and the next. A chain with several regions gets one more that holds them all.

part proofs/plans, proofs/walk, proofs/labels

import ./audit
import ./flow { FlowGraph, Link, NodeSet, nodes_where }
import ./kinds { Kind, Order, Skeleton }
import ./proofs/chains { are_chains, between, encloses }
import ./proofs/own { first_of, is_inner, is_own, last_of }
import ./proofs/steps { are_apart, is_inside, is_run, is_step, is_subset }

// A part of the graph with one way in and one way out. `parent` and `children` are regions' ids. A
// sequence's children are in the order that they run, and others are in the order of their entries'
// edge numbers.
pub type Region {
  pub kind: Kind,
  pub entry: Link,   // The one way in.
  pub exit: Link,    // The one way out.
  pub parent: Int?,  // Only the root has none.
  pub children: List<Int>,

  // The region's nodes are `order[first..limit]`. Its own come first, and then each child's.
  internal first: Size,
  internal limit: Size,
}

internal fn Region.covers(self, position: Int) -> Bool { @first <= position < @limit }

pub data Layout {
  regions: List<Region>,  // A region's descendants come straight after it.
  order: List<Int>,       // The nodes, arranged so that each region's are together.
  positions: List<Int>,   // Where each node is in `order`.
  owners: List<Int>,      // The smallest region that holds each node.
}

// Links that a route takes in order. A region runs from the first to the last.
data Chain { links: [Link] }

const no_owner = -1

// The limit of a region whose descendants are still being added.
const unfinished = 1 << 31

internal fn lay_out(flow: FlowGraph, groups: [List<Link>]) -> Layout {
  proved require are_chains(flow, groups)
  claim never panics
  claim terminates
  claim is_complete(flow, result)

  proof steps.outermost_is_run(flow, groups)
  group_from = groups_by_first_edge(flow, groups)
  var layout = Layout {
    regions: [],
    order: [],
    positions: List.filled(flow.node_count, 0),
    owners: List.filled(flow.node_count, no_owner),
  }

  // For each region, the chains that are to be its children.
  outermost = groups[0] + [Link.closing]
  spec empty = layout
  var plans: List<List<Chain>> = [layout.add_region(flow, groups, group_from, outermost, none)]
  proof walk_begins(flow, empty, layout, span_of(outermost), plans[0])
  var id = 0
  loop {
    invariant is_walking(flow, layout, plans, id)
    decreases (work_left(flow, layout, id), id)

    proof walk_is_ready(flow, layout, plans, id)
    spec before = layout
    done = layout.regions[id].children.size
    if done < plans[id].size {
      layout.regions[id].children.push(plans.size)
      spec linked = layout
      plan = layout.add_region(flow, groups, group_from, plans[id][done].links, id)
      proof walk_goes_down(flow, before, linked, layout, plans, id, plan)
      id = plans.size
      plans.push(plan)
    } else {
      layout.regions[id].limit = layout.order.size
      proof walk_goes_up(flow, before, layout, plans, id)
      id = layout.regions[id].parent else return layout
    }
  }
}

fn groups_by_first_edge(flow: FlowGraph, groups: [List<Link>]) -> List<Int?> {
  proved require are_chains(flow, groups)
  claim marks_groups(flow, groups, result)

  prove every g in 0..groups.size {
    every h in 0..g { groups[g][0] != groups[h][0] }
  }

  var group_from = List<Int?>.filled(flow.edges.size, none)
  for at, group in groups {
    if group[0] is :edge(edge) { group_from[edge] = at }
  }

  group_from
}

// Adds a chain's region with just its own nodes, and returns the chains of its children.
fn Layout.add_region(
  edit self,
  flow: FlowGraph,
  groups: [List<Link>],
  group_from: [Int?],
  links: [Link],
  parent: Int?,
) -> List<Chain> {
  from groups, links
  proved require marks_groups(flow, groups, group_from), is_run(flow, links)
  proved require is_placed(self, flow.node_count), is_unowned(flow, self, span_of(links))
  claim never panics
  claim terminates
  claim was_added(flow, old self, self, span_of(links), parent, result)

  entry = links[0]
  exit = last_link(links)
  first = @order.size
  var kind = Kind.sequence, plan = List<Chain>()
  if links.size > 2 {
    plan = steps_of(links)
    proof row_is_plan(flow, links, plan)
  } else {
    inner = @add_own_nodes(flow, groups, group_from, entry, proof_only(exit))
    skeleton = @skeleton(flow, groups, inner, entry, exit, first)
    kind = skeleton.kind()
    plan = chains_of(groups, inner)
    proof {
      step = Span { entry, exit }
      inner_groups_are_plan(flow, groups, step, inner, plan)
      skeleton_labels_step(
        flow,
        groups,
        step,
        inner,
        plan,
        Picture { skeleton, nodes: @order[first..] },
        kind,
      )
    }
  }

  @regions.push(Region { kind, entry, exit, parent, children: [], first, limit: unfinished })
  plan
}

fn steps_of(links: [Link]) -> List<Chain> {
  proved require links.size > 0
  claim result.size == links.size - 1
  claim every at in 0..result.size { result[at].links == links[at..at + 2] }

  var plan = List<Chain>()
  for at in 0..links.size - 1 { plan.push(Chain { links: links[at..at + 2] }) }
  plan
}

// A group of one link has no region.
fn chains_of(groups: [List<Link>], inner: [Int]) -> List<Chain> {
  proved require every group in inner { 0 <= group < groups.size }
  claim are_chains_of(groups, inner, result)

  var plan = List<Chain>()
  for group in inner {
    if groups[group].size > 1 { plan.push(Chain { links: groups[group] }) }
  }

  plan
}

// Gives the next region the nodes that are in none of its children, by searching from its entry and
// jumping over each chain. Returns those chains' groups, in the order of their first edges.
fn Layout.add_own_nodes(
  edit self,
  flow: FlowGraph,
  groups: [List<Link>],
  group_from: [Int?],
  entry: Link,
  exit: ProofOnly<Link>,
) -> List<Int> {
  spec step = Span { entry, exit }
  proved require marks_groups(flow, groups, group_from), is_step(flow, entry, exit)
  proved require is_placed(self, flow.node_count), is_unowned(flow, self, step)
  claim never panics
  claim terminates
  claim adopted_all(flow, old self, self, step), are_inner(flow, groups, step, result)

  first = @order.size
  proof own.ends_are_own(flow, entry, exit)
  @adopt(flow.target(entry))

  var inner = List<(Int, Int)>(), at = first
  while at < @order.size {
    invariant adopted(flow, old self, self, step), first <= at <= @order.size
    invariant @is_owned(flow.head(entry))
    invariant are_met(flow, groups, self, step, inner), has_no_repeated_group(inner)
    invariant every (_, g) in inner { @positions[flow.tail(first_of(groups, g))] < at }
    invariant has_met_before(flow, groups, self, step, inner, at)
    decreases flow.node_count - at

    node = @order[at]
    leaving = flow.edges_from(node)
    for done, edge in leaving {
      invariant adopted(flow, old self, self, step), at < @order.size, @order[at] == node
      invariant @is_owned(flow.head(entry))
      invariant are_met(flow, groups, self, step, inner), has_no_repeated_group(inner)
      invariant every (met, g) in inner {
        @positions[flow.tail(first_of(groups, g))] < at
          or any earlier in 0..done { leaving[earlier] == met }
      }

      invariant has_met_before(flow, groups, self, step, inner, at)
      invariant every earlier in 0..done {
        group_from[leaving[earlier]] is not some(g) or any pair in inner { pair.1 == g }
      }

      proof own.edge_starts_group(flow, groups, entry, exit, :edge(edge))
      group = group_from[edge] else continue  // Only the region's exit starts no chain.
      proof own.inner_group_returns(flow, groups, entry, exit, group)
      inner.push((edge, group))
      @adopt(flow.target(last_link(groups[group])))
    }

    at += 1
  }

  spec found = nodes_where(flow.node_count, node => @is_owned(node) and step.owns(flow, node))
  prove every g in 0..groups.size {
    if is_inner(flow, groups, entry, exit, g) and found.has(flow.tail(first_of(groups, g))) {
      found.has(flow.head(last_of(groups, g)))
    }
  } by {
    own.inner_group_returns(flow, groups, entry, exit, g)
  }

  proof own.search_finds_own_nodes(flow, groups, entry, exit, found)
  prove every node in 0..flow.node_count { found.has(node) == step.owns(flow, node) }
  @sort_order_from(first)
  inner.sort()
  inner.map(((_, group)) => group)
}

// Gives a node to the next region, unless it has an owner already.
fn Layout.adopt(edit self, node: Int) {
  if @owners[node] != no_owner { return }
  @owners[node] = @regions.size
  @positions[node] = @order.size
  @order.push(node)
}

fn Layout.sort_order_from(edit self, first: Size) {
  proved require is_placed(self, @owners.size), first <= @order.size
  claim never panics
  claim is_placed(self, @owners.size), @order.size == old @order.size
  claim every node in 0..@owners.size {
    if @is_owned(node) and (old @positions)[node] >= first {
      @positions[node] >= first
    } else {
      @positions[node] == (old @positions)[node]
    }
  }

  claim every later in first..@order.size {
    every earlier in first..later { @order[earlier] <= @order[later] }
  }

  @order[first..].sort()

  prove every node in 0..@owners.size {
    if @is_owned(node) and @positions[node] >= first {
      any at in first..@order.size { @order[at] == node }
    }
  }

  for position in first..@order.size { @positions[@order[position]] = position }
}

// A region's own nodes are the last in `order`, from `first` on, and `inner` are the groups that
// run between them.
fn Layout.skeleton(
  self,
  flow: FlowGraph,
  groups: [List<Link>],
  inner: [Int],
  entry: Link,
  exit: Link,
  first: Size,
) -> Skeleton {
  spec step = Span { entry, exit }
  proved require are_chains(flow, groups),
    is_step(flow, entry, exit),
    are_inner(flow, groups, step, inner)
  proved require is_placed(self, flow.node_count), first <= @order.size
  proved require every node in 0..flow.node_count {
    step.owns(flow, node) == (@is_owned(node) and @positions[node] >= first)
  }

  claim never panics
  claim result.is_valid(), is_drawn_from(flow, groups, step, inner, @order[first..], result)

  proof own.ends_are_own(flow, entry, exit)
  prove every g in inner {
    flow.has_link(first_of(groups, g))
      and flow.has_link(last_of(groups, g))
      and groups[g].size > 0
      and step.owns(flow, flow.head(last_of(groups, g)))
  } by {
    own.inner_group_returns(flow, groups, entry, exit, g)
  }

  edges = inner.map(group => {
    source = flow.source(groups[group][0])
    target = flow.target(last_link(groups[group]))
    (@positions[source] - first, @positions[target] - first)
  })

  start = @positions[flow.target(entry)] - first
  end = @positions[flow.source(exit)] - first
  Skeleton { node_count: @order.size - first, edges, start, end }
}

fn last_link(links: [Link]) -> Link { links[links.size - 1] }
