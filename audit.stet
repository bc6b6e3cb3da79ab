// Checks a finished layout against the graph, in linear time. Every layout that the search makes is
// proved to pass, so this is a second line of defense, for when the search is being changed.

part proofs/audit

import ./flow { FlowGraph, Link }
import ./nesting { Layout, Region }

// The position of the closing link's far end, which is in no region.
const outside = -1

pub spec fn is_sound(flow: FlowGraph, layout: Layout) -> Bool {
  is_well_formed(layout, flow.node_count)
    and has_ways(flow, layout)
    and has_no_other_ways(flow, layout)
}

pub fn passes(flow: FlowGraph, layout: Layout) -> Bool {
  claim never panics
  claim terminates
  claim result == is_sound(flow, layout)

  check_order(layout, flow.node_count)
    and check_nesting(layout.regions, flow.node_count)
    and check_owners(layout, flow.node_count)
    and check_ways(flow, layout)
    and check_no_other_ways(flow, layout)
}

pub spec fn is_well_formed(layout: Layout, node_count: Int) -> Bool {
  is_in_order(layout, node_count)
    and is_nested(layout.regions, node_count)
    and has_owners(layout, node_count)
}

// Whether `order` has each node once, at its position.
spec fn is_in_order(layout: Layout, node_count: Int) -> Bool {
  layout.order.size == node_count
    and layout.positions.size == node_count
    and every at in 0..node_count {
      0 <= layout.order[at] < node_count
        and layout.positions[layout.order[at]] == at
        and 0 <= layout.positions[at] < node_count
        and layout.order[layout.positions[at]] == at
    }
}

fn check_order(layout: Layout, node_count: Int) -> Bool {
  claim result == is_in_order(layout, node_count)

  Layout { order, positions, .. } = layout
  if order.size != node_count or positions.size != node_count { return false }
  for at in 0..node_count {
    if positions.get(order[at]) != at or order.get(positions[at]) != at { return false }
  }

  true
}

// Whether the root covers everything, and each other region fits in its parent.
spec fn is_nested(regions: [Region], node_count: Int) -> Bool {
  regions.size > 0
    and regions[0].first == 0
    and regions[0].limit == node_count
    and regions[0].parent is none
    and (every region in regions { region.first <= region.limit <= node_count })
    and every id in 1..regions.size { fits_in_parent(regions, id) }
}

// Whether a region is inside its parent, and after all the regions that are listed between them.
pub spec fn fits_in_parent(regions: [Region], id: Int) -> Bool {
  0 <= id < regions.size
    and regions[id].parent is some(parent)
    and 0 <= parent < id
    and regions[parent].first <= regions[id].first
    and regions[id].limit <= regions[parent].limit
    and every between in parent + 1..id { regions[between].limit <= regions[id].first }
}

fn check_nesting(regions: [Region], node_count: Int) -> Bool {
  claim result == is_nested(regions, node_count)

  root = regions.first() else return false
  if root.first != 0 or root.limit != node_count or root.parent is not none { return false }
  if not regions.all(region => region.first <= region.limit <= node_count) { return false }
  for id in 1..regions.size {
    invariant every done in 1..id { fits_in_parent(regions, done) }

    region = regions[id]
    parent = region.parent else return false
    if not 0 <= parent < id { return false }
    if region.first < regions[parent].first or region.limit > regions[parent].limit { return false }

    // The regions that this climb skips end before the one that it skips from.
    var earlier = id - 1
    while earlier > parent {
      invariant every between in earlier + 1..id { regions[between].limit <= region.first }
      decreases earlier

      if regions[earlier].limit > region.first { return false }
      earlier = regions[earlier].parent else return false
    }
  }

  true
}

// Whether each node's owner is the last region that holds it.
spec fn has_owners(layout: Layout, node_count: Int) -> Bool {
  layout.owners.size == node_count
    and layout.positions.size == node_count
    and every node in 0..node_count {
      is_last_to_cover(layout.regions, layout.owners[node], layout.positions[node])
    }
}

fn is_last_to_cover(regions: [Region], id: Int, position: Int) -> Bool {
  0 <= id < regions.size
    and regions[id].covers(position)
    and (id + 1 == regions.size or position < regions[id + 1].first)
}

fn check_owners(layout: Layout, node_count: Int) -> Bool {
  proved require is_in_order(layout, node_count)
  claim result == has_owners(layout, node_count)

  if layout.owners.size != node_count { return false }
  for node, owner in layout.owners {
    if not is_last_to_cover(layout.regions, owner, layout.positions[node]) { return false }
  }

  true
}

type Direction = inward | outward

fn way(region: Region, direction: Direction) -> Link {
  if direction is :inward { region.entry } else { region.exit }
}

// The end of a link that's inside any region that it crosses in this direction. This and
// `outer_position` are inline so that an importer can prove that `analyze` never panics.
inline fn inner_node(flow: FlowGraph, link: Link, direction: Direction) -> Int {
  if direction is :inward { flow.target(link) } else { flow.source(link) }
}

inline fn outer_position(flow: FlowGraph, layout: Layout, link: Link, direction: Direction) -> Int {
  if link is :closing { return outside }
  layout.positions[if direction is :inward { flow.source(link) } else { flow.target(link) }]
}

fn is_link(flow: FlowGraph, link: Link) -> Bool { link is not :edge(e) or 0 <= e < flow.edges.size }

spec fn crosses(
  flow: FlowGraph,
  layout: Layout,
  link: Link,
  direction: Direction,
  region: Region,
) -> Bool {
  (inner, outer) = if direction is :inward {
    (flow.head(link), flow.tail(link))
  } else {
    (flow.tail(link), flow.head(link))
  }

  layout.positions.size == flow.node_count
    and flow.has_link(link)
    and region.covers(layout.positions[inner])
    and (link is :closing or not region.covers(layout.positions[outer]))
}

fn check_crosses(
  flow: FlowGraph,
  layout: Layout,
  link: Link,
  direction: Direction,
  region: Region,
) -> Bool {
  claim never panics
  claim result == crosses(flow, layout, link, direction, region)

  layout.positions.size == flow.node_count
    and is_link(flow, link)
    and region.covers(layout.positions[inner_node(flow, link, direction)])
    and not region.covers(outer_position(flow, layout, link, direction))
}

// Whether each region's entry does enter it, and its exit does leave it.
spec fn has_ways(flow: FlowGraph, layout: Layout) -> Bool {
  every region in layout.regions {
    crosses(flow, layout, region.entry, :inward, region)
      and crosses(flow, layout, region.exit, :outward, region)
  }
}

fn check_ways(flow: FlowGraph, layout: Layout) -> Bool {
  claim result == has_ways(flow, layout)

  layout.regions.all(region => {
    check_crosses(flow, layout, region.entry, :inward, region)
      and check_crosses(flow, layout, region.exit, :outward, region)
  })
}

// Whether every region that a link crosses names it as its entry or exit.
spec fn is_declared(flow: FlowGraph, layout: Layout, link: Link, direction: Direction) -> Bool {
  every region in layout.regions {
    if crosses(flow, layout, link, direction, region) { way(region, direction) == link }
  }
}

spec fn has_no_other_ways(flow: FlowGraph, layout: Layout) -> Bool {
  is_declared(flow, layout, :closing, :inward)
    and is_declared(flow, layout, :closing, :outward)
    and every e in 0..flow.edges.size {
      is_declared(flow, layout, :edge(e), :inward) and is_declared(flow, layout, :edge(e), :outward)
    }
}

fn check_no_other_ways(flow: FlowGraph, layout: Layout) -> Bool {
  proved require is_well_formed(layout, flow.node_count)
  claim result == has_no_other_ways(flow, layout)

  for e in 0..flow.edges.size {
    if not check_declared(flow, layout, :edge(e), :inward) { return false }
    if not check_declared(flow, layout, :edge(e), :outward) { return false }
  }

  check_declared(flow, layout, :closing, :inward)
    and check_declared(flow, layout, :closing, :outward)
}

// Climbs from the link's inner end, through the regions that it crosses. A region only names two
// links, so all the climbs together take linear time.
fn check_declared(flow: FlowGraph, layout: Layout, link: Link, direction: Direction) -> Bool {
  proved require is_well_formed(layout, flow.node_count), is_link(flow, link)
  claim result == is_declared(flow, layout, link, direction)

  regions = layout.regions
  node = inner_node(flow, link, direction)
  outer = outer_position(flow, layout, link, direction)
  spec inner = layout.positions[node]
  proof owner_is_last(layout, flow.node_count, node)

  var id = layout.owners[node]
  while not regions[id].covers(outer) {
    invariant 0 <= id < regions.size and regions[id].covers(inner)
    invariant every later in id + 1..regions.size {
      if regions[later].covers(inner) { way(regions[later], direction) == link }
    }

    decreases id

    if way(regions[id], direction) != link { return false }
    id = regions[id].parent else return true
  }

  proof earlier_regions_nest(regions, flow.node_count, id)
  true
}
