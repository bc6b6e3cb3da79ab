// The lemmas that say what follows from a layout that has passed its audit.

part of audit

// A region starts no sooner than an earlier one, and is either inside it or wholly after it.
pub proof fn earlier_regions_nest(regions: [Region], node_count: Int, id: Int) {
  require is_nested(regions, node_count), 0 <= id < regions.size
  claim every earlier in 0..id {
    regions[earlier].first <= regions[id].first
      and (regions[id].limit <= regions[earlier].limit
        or regions[earlier].limit <= regions[id].first)
  }

  decreases id

  if regions[id].parent is some(parent) { earlier_regions_nest(regions, node_count, parent) }
}

pub proof fn owner_is_last(layout: Layout, node_count: Int, node: Int) {
  require is_well_formed(layout, node_count), 0 <= node < node_count
  claim every later in layout.owners[node] + 1..layout.regions.size {
    not layout.regions[later].covers(layout.positions[node])
  }
}

pub spec fn nodes_of(layout: Layout, id: Int) -> [Int] {
  if 0 <= id < layout.regions.size
      and layout.regions[id].first <= layout.regions[id].limit <= layout.order.size {
    layout.order[layout.regions[id].first..layout.regions[id].limit]
  } else {
    []
  }
}

pub proof fn nodes_are_covered(layout: Layout, node_count: Int, id: Int) {
  require is_well_formed(layout, node_count), 0 <= id < layout.regions.size
  claim every node: Int {
    nodes_of(layout, id).has(node)
      == (0 <= node < node_count and layout.regions[id].covers(layout.positions[node]))
  }
}

pub proof fn ways_are_the_only_ones(flow: FlowGraph, layout: Layout, id: Int) {
  require is_sound(flow, layout), 0 <= id < layout.regions.size
  claim flow.is_only_way_in(layout.regions[id].entry, nodes_of(layout, id))
  claim flow.is_only_way_out(layout.regions[id].exit, nodes_of(layout, id))

  prove every link: Link {
    flow.enters(link, nodes_of(layout, id))
      == crosses(flow, layout, link, :inward, layout.regions[id])
  }
}

// The search's layouts all pass, since each region's range has just the nodes between its links.
pub proof fn complete_layout_is_sound(flow: FlowGraph, layout: Layout) {
  require nesting.is_complete(flow, layout)
  claim is_sound(flow, layout)

  prove every id in 0..layout.regions.size {
    every link: Link {
      crosses(flow, layout, link, :inward, layout.regions[id]) == (link == layout.regions[id].entry)
        and crosses(flow, layout, link, :outward, layout.regions[id])
          == (link == layout.regions[id].exit)
    }
  }
}
