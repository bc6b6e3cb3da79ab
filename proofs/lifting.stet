// How a set of nodes with one way in and one way out sits in the tree.

import ../audit
import ../flow { FlowGraph, Link, NodeSet, no_way_in, nodes_where }
import ../nesting { Layout, Span, is_complete, misses_no_part, shares_out }
import ./chains { between, bounds, encloses }
import ./cuts { is_cut }
import ./steps { are_apart, is_inside, is_step, is_subset }
import ./tree

pub spec fn set_of(flow: FlowGraph, nodes: [Int]) -> NodeSet {
  nodes_where(flow.node_count, node => nodes.has(node))
}

pub proof fn only_ways_are_bounds(flow: FlowGraph, nodes: [Int], entry: Link, exit: Link) {
  claim (flow.is_only_way_in(entry, nodes) and flow.is_only_way_out(exit, nodes))
    == bounds(flow, entry, exit, set_of(flow, nodes))

  prove flow.enters(:closing, nodes) == set_of(flow, nodes).has(flow.start)
}

// What two links enclose is inside a step, or else has all of the step or none.
proof fn nothing_cuts_a_step(flow: FlowGraph, entry: Link, exit: Link, a: Link, b: Link) {
  require flow.is_all_on_routes(), is_step(flow, entry, exit), encloses(flow, a, b)

  step = between(flow, entry, exit)
  set = between(flow, a, b)
  claim if is_inside(flow, a, step) {
    is_subset(flow, set, step)
  } else {
    is_subset(flow, step, set) or are_apart(flow, step, set)
  }

  if is_cut(flow, entry, a) { cuts.cuts_join(flow, entry, a, b) }
  if is_inside(flow, a, step) or is_inside(flow, b, step) {
    steps.nest(flow, entry, exit, a, b)
  } else {
    no_way_in(flow, nodes_where(flow.node_count, node => {
      step.has(node) and set.has(node) != set.has(flow.head(entry))
    }))
  }
}

// The same holds for a step's parts, since what's enclosed inside a step is in just one of them.
proof fn nothing_cuts_a_part(
  flow: FlowGraph,
  step: Span,
  parts: [Span],
  part: Span,
  a: Link,
  b: Link,
) {
  require flow.is_all_on_routes(), is_step(flow, step.entry, step.exit), encloses(flow, a, b)
  require shares_out(flow, step, parts), misses_no_part(flow, step, parts), parts.has(part)

  whole = part.nodes(flow)
  set = between(flow, a, b)
  claim is_subset(flow, set, whole) or is_subset(flow, whole, set) or are_apart(flow, whole, set)

  if is_inside(flow, a, step.nodes(flow)) {
    prove any other in parts { is_subset(flow, set, other.nodes(flow)) }
    prove every other in parts { other == part or are_apart(flow, whole, other.nodes(flow)) }
  } else {
    nothing_cuts_a_step(flow, step.entry, step.exit, a, b)
  }
}

// What two links enclose is inside a region, or else has all of the region or none.
proof fn nothing_cuts_a_region(flow: FlowGraph, layout: Layout, id: Int, a: Link, b: Link) {
  require is_complete(flow, layout), 0 <= id < layout.regions.size, encloses(flow, a, b)

  whole = layout.span(id).nodes(flow)
  set = between(flow, a, b)
  claim is_subset(flow, set, whole) or is_subset(flow, whole, set) or are_apart(flow, whole, set)

  region = layout.regions[id]
  parent = region.parent else return
  outer = layout.regions[parent]
  if is_step(flow, outer.entry, outer.exit) {
    nothing_cuts_a_part(
      flow,
      layout.span(parent),
      layout.child_spans(parent),
      layout.span(id),
      a,
      b,
    )
  } else {
    // A row's children are steps.
    tree.children_make_a_row(flow, layout, parent)
    nothing_cuts_a_step(flow, region.entry, region.exit, a, b)
  }
}

pub proof fn liftable_cuts_no_region(flow: FlowGraph, layout: Layout, id: Int, nodes: [Int]) {
  require is_complete(flow, layout), 0 <= id < layout.regions.size, flow.is_liftable(nodes)

  whole = layout.span(id).nodes(flow)
  set = set_of(flow, nodes)
  claim is_subset(flow, set, whole) or is_subset(flow, whole, set) or are_apart(flow, whole, set)

  prove every a: Link {
    every b: Link {
      if flow.is_only_way_in(a, nodes) and flow.is_only_way_out(b, nodes) {
        is_subset(flow, set, whole) or is_subset(flow, whole, set) or are_apart(flow, whole, set)
      }
    }
  } by {
    only_ways_are_bounds(flow, nodes, a, b)
    chains.encloses_set(flow, a, b, set)
    nothing_cuts_a_region(flow, layout, id, a, b)
  }
}

// Some children of a row that follow one another are between the first's entry and the last's exit.
pub proof fn part_of_row(flow: FlowGraph, layout: Layout, id: Int, from: Int, to: Int) {
  require is_complete(flow, layout), 0 <= id < layout.regions.size
  require not is_step(flow, layout.regions[id].entry, layout.regions[id].exit)
  require 0 <= from <= to < layout.regions[id].children.size

  first = layout.regions[layout.regions[id].children[from]]
  last = layout.regions[layout.regions[id].children[to]]
  claim encloses(flow, first.entry, last.exit)
  claim every node in 0..flow.node_count {
    between(flow, first.entry, last.exit).has(node)
      == (first.first <= layout.positions[node] < last.limit)
  }

  decreases to

  tree.children_make_a_row(flow, layout, id)
  tree.children_are_in_order(flow, layout, id)
  nesting.range_is_between(flow, layout, layout.regions[id].children[to])
  if from < to {
    part_of_row(flow, layout, id, from, to - 1)
    steps.join_in_a_row(flow, first.entry, last.entry, last.exit)
  }
}

spec fn is_in_child(flow: FlowGraph, layout: Layout, id: Int, set: NodeSet) -> Bool {
  0 <= id < layout.regions.size and any child in layout.regions[id].children {
    is_subset(flow, set, layout.span(child).nodes(flow))
  }
}

spec fn has_child(flow: FlowGraph, layout: Layout, id: Int, at: Int, set: NodeSet) -> Bool {
  0 <= id < layout.regions.size
    and 0 <= at < layout.regions[id].children.size
    and is_subset(flow, layout.span(layout.regions[id].children[at]).nodes(flow), set)
}

proof fn nothing_cuts_a_child(flow: FlowGraph, layout: Layout, id: Int, a: Link, b: Link, at: Int) {
  require is_complete(flow, layout), 0 <= id < layout.regions.size, encloses(flow, a, b)
  require not is_step(flow, layout.regions[id].entry, layout.regions[id].exit)
  require not is_in_child(flow, layout, id, between(flow, a, b))
  require 0 <= at < layout.regions[id].children.size

  child = layout.regions[layout.regions[id].children[at]]
  set = between(flow, a, b)
  claim every node in 0..flow.node_count {
    if child.covers(layout.positions[node]) {
      set.has(node) == has_child(flow, layout, id, at, set)
    }
  }

  claim set.has(flow.head(child.entry)) == has_child(flow, layout, id, at, set)
  claim set.has(flow.tail(child.exit)) == has_child(flow, layout, id, at, set)

  nesting.range_is_between(flow, layout, layout.regions[id].children[at])
  nothing_cuts_a_step(flow, child.entry, child.exit, a, b)
}

// A set that left a row at one child and came back at a later one would have its exit come before
// its entry.
proof fn no_gap_in_row(
  flow: FlowGraph,
  layout: Layout,
  id: Int,
  a: Link,
  b: Link,
  low: Int,
  gap: Int,
  high: Int,
) {
  require is_complete(flow, layout), 0 <= id < layout.regions.size, encloses(flow, a, b)
  require not is_step(flow, layout.regions[id].entry, layout.regions[id].exit)

  set = between(flow, a, b)

  require not is_in_child(flow, layout, id, set), low <= gap <= high
  require has_child(flow, layout, id, low, set), has_child(flow, layout, id, high, set)

  claim has_child(flow, layout, id, gap, set)

  decreases high - low

  if gap == low or gap == high { return }
  if has_child(flow, layout, id, low + 1, set) {
    no_gap_in_row(flow, layout, id, a, b, low + 1, gap, high)
  } else if has_child(flow, layout, id, high - 1, set) {
    no_gap_in_row(flow, layout, id, a, b, low, gap, high - 1)
  } else {
    tree.children_make_a_row(flow, layout, id)
    nothing_cuts_a_child(flow, layout, id, a, b, low)
    nothing_cuts_a_child(flow, layout, id, a, b, low + 1)
    nothing_cuts_a_child(flow, layout, id, a, b, high - 1)
    nothing_cuts_a_child(flow, layout, id, a, b, high)
    part_of_row(flow, layout, id, low + 1, high - 1)
    children = layout.regions[id].children
    way_out = layout.regions[children[low + 1]].entry
    way_in = layout.regions[children[high - 1]].exit
    unfold encloses(flow, a, b)
    prove way_out == b, way_in == a
    steps.join_in_a_row(flow, a, b, a)
    unfold encloses(flow, a, a)
  }
}

// Whether a set has every node at some positions.
pub spec fn has_range(
  flow: FlowGraph,
  layout: Layout,
  set: NodeSet,
  first: Int,
  limit: Int,
) -> Bool {
  layout.positions.size == flow.node_count and every node in 0..flow.node_count {
    if first <= layout.positions[node] < limit { set.has(node) }
  }
}

// Whether some nodes are all in a region, and no one of its children has them all.
pub spec fn is_smallest_for(flow: FlowGraph, layout: Layout, id: Int, nodes: [Int]) -> Bool {
  0 <= id < layout.regions.size
    and layout.positions.size == flow.node_count
    and nodes.size > 0
    and (every node in nodes {
      flow.has_node(node) and layout.regions[id].covers(layout.positions[node])
    })
    and every child in layout.regions[id].children {
      0 <= child < layout.regions.size
        and any node in nodes { not layout.regions[child].covers(layout.positions[node]) }
    }
}

// Whether the part of a region from one child to another has each of some nodes, and has one at
// each end. If it has nodes of its own, it's all of the region.
pub spec fn is_span_of(
  flow: FlowGraph,
  layout: Layout,
  id: Int,
  nodes: [Int],
  first: Int,
  limit: Int,
) -> Bool {
  region = layout.regions.get(id) else return false
  if is_step(flow, region.entry, region.exit) {
    return first == region.first and limit == region.limit
  }

  any from in 0..region.children.size {
    any to in from..region.children.size {
      is_touched(layout, region.children[from], nodes)
        and is_touched(layout, region.children[to], nodes)
        and layout.regions[region.children[from]].first == first
        and layout.regions[region.children[to]].limit == limit
    }
  }
}

pub spec fn is_touched(layout: Layout, id: Int, nodes: [Int]) -> Bool {
  0 <= id < layout.regions.size and any node in nodes {
    0 <= node < layout.positions.size and layout.regions[id].covers(layout.positions[node])
  }
}

// What has one way in and one way out, and has some nodes, has all of their span too.
pub proof fn span_is_needed(
  flow: FlowGraph,
  layout: Layout,
  id: Int,
  nodes: [Int],
  first: Int,
  limit: Int,
  a: Link,
  b: Link,
) {
  require is_complete(flow, layout), is_smallest_for(flow, layout, id, nodes)
  require is_span_of(flow, layout, id, nodes, first, limit), encloses(flow, a, b)

  set = between(flow, a, b)

  require every node in nodes { set.has(node) }

  claim has_range(flow, layout, set, first, limit)

  region = layout.regions[id]
  children = region.children
  nesting.range_is_between(flow, layout, id)
  prove every child in children { not is_subset(flow, set, layout.span(child).nodes(flow)) } by {
    nesting.range_is_between(flow, layout, child)
  }

  if is_step(flow, region.entry, region.exit) {
    unfold misses_no_part(flow, layout.span(id), layout.child_spans(id))
    nothing_cuts_a_step(flow, region.entry, region.exit, a, b)
    prove set.has(nodes[0])
    return
  }

  tree.children_are_in_order(flow, layout, id)
  tree.own_nodes_come_first(flow, layout, id)
  prove every at in 0..children.size {
    if is_touched(layout, children[at], nodes) { has_child(flow, layout, id, at, set) }
  } by {
    nothing_cuts_a_child(flow, layout, id, a, b, at)
  }

  prove every from in 0..children.size {
    every to in from..children.size {
      if has_child(flow, layout, id, from, set) and has_child(flow, layout, id, to, set) {
        has_range(
          flow,
          layout,
          set,
          layout.regions[children[from]].first,
          layout.regions[children[to]].limit,
        )
      }
    }
  } by {
    prove every at in from..to + 1 {
      has_range(
        flow,
        layout,
        set,
        layout.regions[children[at]].first,
        layout.regions[children[at]].limit,
      )
    } by {
      no_gap_in_row(flow, layout, id, a, b, from, at, to)
      nothing_cuts_a_child(flow, layout, id, a, b, at)
    }

    tree.children_make_a_row(flow, layout, id)
    prove every at in from..to + 1 {
      has_range(
        flow,
        layout,
        set,
        layout.regions[children[from]].first,
        layout.regions[children[at]].limit,
      )
    }
  }
}

// A span has one way in and one way out, and anything else that does and has the nodes includes it.
pub proof fn span_is_fewest(
  flow: FlowGraph,
  layout: Layout,
  id: Int,
  nodes: [Int],
  first: Int,
  limit: Int,
) {
  require is_complete(flow, layout), is_smallest_for(flow, layout, id, nodes)
  require is_span_of(flow, layout, id, nodes, first, limit),
    0 <= first <= limit <= layout.order.size

  span = layout.order[first..limit]
  claim flow.is_liftable(span)
  claim every other: List<Int> {
    if flow.is_liftable(other) and (every node in nodes { other.has(node) }) {
      every node in span { other.has(node) }
    }
  } by {
    prove every a: Link {
      every b: Link {
        if flow.is_only_way_in(a, other) and flow.is_only_way_out(b, other) {
          every node in span { other.has(node) }
        }
      }
    } by {
      only_ways_are_bounds(flow, other, a, b)
      chains.encloses_set(flow, a, b, set_of(flow, other))
      span_is_needed(flow, layout, id, nodes, first, limit, a, b)
    }
  }

  region = layout.regions[id]
  if is_step(flow, region.entry, region.exit) {
    range_is_liftable(flow, layout, first, limit, region.entry, region.exit)
  } else {
    prove every from in 0..region.children.size {
      every to in from..region.children.size {
        if layout.regions[region.children[from]].first == first
            and layout.regions[region.children[to]].limit == limit {
          flow.is_liftable(span)
        }
      }
    } by {
      part_of_row(flow, layout, id, from, to)
      range_is_liftable(
        flow,
        layout,
        first,
        limit,
        layout.regions[region.children[from]].entry,
        layout.regions[region.children[to]].exit,
      )
    }
  }
}

proof fn range_is_liftable(
  flow: FlowGraph,
  layout: Layout,
  first: Int,
  limit: Int,
  entry: Link,
  exit: Link,
) {
  require audit.is_well_formed(layout, flow.node_count), 0 <= first <= limit <= layout.order.size
  require encloses(flow, entry, exit)
  require every node in 0..flow.node_count {
    between(flow, entry, exit).has(node) == (first <= layout.positions[node] < limit)
  }

  claim flow.is_liftable(layout.order[first..limit])

  nodes = layout.order[first..limit]
  prove every node in 0..flow.node_count {
    set_of(flow, nodes).has(node) == between(flow, entry, exit).has(node)
  }

  only_ways_are_bounds(flow, nodes, entry, exit)
}

pub spec fn set_has_region(layout: Layout, id: Int, nodes: [Int]) -> Bool {
  every node in audit.nodes_of(layout, id) { nodes.has(node) }
}

// Some nodes that can be lifted have all of their own span.
proof fn liftable_has_its_span(
  flow: FlowGraph,
  layout: Layout,
  id: Int,
  nodes: [Int],
  first: Int,
  limit: Int,
) {
  require is_complete(flow, layout),
    is_smallest_for(flow, layout, id, nodes),
    flow.is_liftable(nodes)
  require is_span_of(flow, layout, id, nodes, first, limit)
  claim has_range(flow, layout, set_of(flow, nodes), first, limit)

  prove every a: Link {
    every b: Link {
      if flow.is_only_way_in(a, nodes) and flow.is_only_way_out(b, nodes) {
        has_range(flow, layout, set_of(flow, nodes), first, limit)
      }
    }
  } by {
    only_ways_are_bounds(flow, nodes, a, b)
    chains.encloses_set(flow, a, b, set_of(flow, nodes))
    span_is_needed(flow, layout, id, nodes, first, limit, a, b)
  }
}

// What can be lifted has all of its smallest region, or else an unbroken part of a row.
pub proof fn liftable_is_in_tree(flow: FlowGraph, layout: Layout, id: Int, nodes: [Int]) {
  require is_complete(flow, layout),
    is_smallest_for(flow, layout, id, nodes),
    flow.is_liftable(nodes)

  region = layout.regions[id]
  claim if is_step(flow, region.entry, region.exit) { set_has_region(layout, id, nodes) } by {
    liftable_has_its_span(flow, layout, id, nodes, region.first, region.limit)
  }

  claim every low in 0..region.children.size {
    every high in low..region.children.size {
      if not is_step(flow, region.entry, region.exit)
          and is_touched(layout, region.children[low], nodes)
          and is_touched(layout, region.children[high], nodes) {
        every at in low..high + 1 { set_has_region(layout, region.children[at], nodes) }
      }
    }
  } by {
    first = layout.regions[region.children[low]].first
    liftable_has_its_span(
      flow,
      layout,
      id,
      nodes,
      first,
      layout.regions[region.children[high]].limit,
    )
  }

  tree.children_are_in_order(flow, layout, id)
}

pub proof fn enclosed_nodes_are_listed(flow: FlowGraph, entry: Link, exit: Link) {
  require encloses(flow, entry, exit)
  claim any nodes: List<Int> {
    flow.is_only_way_in(entry, nodes) and flow.is_only_way_out(exit, nodes)
  }

  nodes = range_list(0, flow.node_count).filter(node => between(flow, entry, exit).has(node))
  prove every node in 0..flow.node_count {
    set_of(flow, nodes).has(node) == between(flow, entry, exit).has(node)
  }

  only_ways_are_bounds(flow, nodes, entry, exit)
}
