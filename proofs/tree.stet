// What follows for a finished tree: where a region's own nodes and its children are in `order`.

import ../audit
import ../flow { FlowGraph, Link, NodeSet, nodes_where }
import ../nesting { Layout, is_complete, is_row, misses_no_part }
import ./chains { between, encloses }
import ./own
import ./steps { is_step }

// Where a region's own nodes end in `order`.
pub spec fn own_limit(layout: Layout, id: Int) -> Int {
  region = layout.regions.get(id) else return 0
  child = region.children.first() else return region.limit
  if layout.regions.get(child) is some(inner) { inner.first } else { 0 }
}

pub proof fn region_has_nodes(flow: FlowGraph, layout: Layout, id: Int) {
  require is_complete(flow, layout), 0 <= id < layout.regions.size
  claim layout.regions[id].first < layout.regions[id].limit

  nesting.range_is_between(flow, layout, id)
}

// The children are inside their parent, one after another.
pub proof fn children_are_in_order(flow: FlowGraph, layout: Layout, id: Int) {
  require is_complete(flow, layout), 0 <= id < layout.regions.size

  regions = layout.regions
  children = layout.regions[id].children
  claim every child in children {
    id < child < regions.size
      and regions[id].first <= regions[child].first < regions[child].limit <= regions[id].limit
  } by {
    region_has_nodes(flow, layout, child)
  }

  claim every later in 0..children.size {
    every earlier in 0..later {
      regions[children[earlier]].limit <= regions[children[later]].first
    }
  }
}

// A region's own nodes come first, in rising order, and its children have all the rest.
pub proof fn own_nodes_come_first(flow: FlowGraph, layout: Layout, id: Int) {
  require is_complete(flow, layout), 0 <= id < layout.regions.size

  region = layout.regions[id]
  limit = own_limit(layout, id)
  claim region.first <= limit <= region.limit
  claim every node in 0..flow.node_count {
    layout.span(id).owns(flow, node) == (region.first <= layout.positions[node] < limit)
  }

  claim every position in limit..region.limit {
    any child in region.children { layout.regions[child].covers(position) }
  }

  claim every later in region.first..limit {
    every earlier in region.first..later { layout.order[earlier] < layout.order[later] }
  }

  claim (region.first < limit) == is_step(flow, region.entry, region.exit)

  children_are_in_order(flow, layout, id)
  parts = layout.child_spans(id)
  prove every at in 0..parts.size {
    parts[at] == layout.span(region.children[at]) and every node in 0..flow.node_count {
      parts[at].nodes(flow).has(node)
        == layout.regions[region.children[at]].covers(layout.positions[node])
    }
  }

  prove nesting.shares_out(flow, layout.span(id), parts)
  if region.children.size > 0 {
    audit.earlier_regions_nest(layout.regions, flow.node_count, region.children[0])
  }

  prove every position in limit..region.limit {
    layout.span(id).nodes(flow).has(layout.order[position])
      and not layout.span(id).owns(flow, layout.order[position])
  }

  prove every position in region.first..limit { layout.span(id).owns(flow, layout.order[position]) }
  if is_step(flow, region.entry, region.exit) {
    own.ends_are_own(flow, region.entry, region.exit)  // So a step has at least one.
  } else if region.first < limit {
    prove layout.span(id).owns(flow, layout.order[region.first])
  }
}

pub proof fn own_nodes_are_in_no_child(flow: FlowGraph, layout: Layout, id: Int) {
  require is_complete(flow, layout), 0 <= id < layout.regions.size

  region = layout.regions[id]
  claim region.first <= own_limit(layout, id) <= layout.order.size
  claim every node: Int {
    layout.order[region.first..own_limit(layout, id)].has(node)
      == (audit.nodes_of(layout, id).has(node)
        and every child in region.children { not audit.nodes_of(layout, child).has(node) })
  } by {
    if flow.has_node(node) {
      position = layout.positions[node]
      prove every child in region.children {
        audit.nodes_of(layout, child).has(node) == layout.regions[child].covers(position)
      }
    }
  }

  own_nodes_come_first(flow, layout, id)
}

// A region with no nodes of its own is a row of its children.
pub proof fn children_make_a_row(flow: FlowGraph, layout: Layout, id: Int) {
  require is_complete(flow, layout), 0 <= id < layout.regions.size
  require not is_step(flow, layout.regions[id].entry, layout.regions[id].exit)

  regions = layout.regions
  children = layout.regions[id].children
  claim children.size >= 2, regions[id].kind is :sequence
  claim every child in children {
    id < child < regions.size and is_step(flow, regions[child].entry, regions[child].exit)
  }

  claim regions[children[0]].entry == regions[id].entry
  claim regions[children[children.size - 1]].exit == regions[id].exit
  claim every at in 1..children.size {
    regions[children[at]].entry is :edge(_)
      and regions[children[at]].entry == regions[children[at - 1]].exit
      and regions[children[at]].first == regions[children[at - 1]].limit
  }

  children_are_in_order(flow, layout, id)
  own_nodes_come_first(flow, layout, id)
  parts = layout.child_spans(id)
  unfold misses_no_part(flow, layout.span(id), parts)
  prove every at in 0..parts.size { parts[at] == layout.span(children[at]) }
  prove every at in 1..children.size {
    any child in children { regions[child].covers(regions[children[at - 1]].limit) }
  }
}

// A region is smaller than its parent, so it can't have both ends of an earlier one.
pub proof fn later_region_lacks_an_end(flow: FlowGraph, layout: Layout, earlier: Int, later: Int) {
  require is_complete(flow, layout), 0 <= earlier < later < layout.regions.size

  regions = layout.regions
  claim regions[earlier].first < regions[later].first
    or regions[later].limit < regions[earlier].limit

  parent = regions[later].parent else return
  region_has_nodes(flow, layout, earlier)
  audit.earlier_regions_nest(regions, flow.node_count, parent)
  children_are_in_order(flow, layout, parent)
  own_nodes_come_first(flow, layout, parent)
}

// A picture numbers a region's own nodes in the order that the layout has them.
pub proof fn picture_has_own_nodes(
  flow: FlowGraph,
  layout: Layout,
  id: Int,
  picture: nesting.Picture,
) {
  require is_complete(flow, layout), 0 <= id < layout.regions.size
  require nesting.depicts(flow, layout.span(id), layout.child_spans(id), picture)
  claim layout.regions[id].first <= own_limit(layout, id) <= layout.order.size
  claim picture.nodes == layout.order[layout.regions[id].first..own_limit(layout, id)]

  own_nodes_come_first(flow, layout, id)
  listed = layout.order[layout.regions[id].first..own_limit(layout, id)]

  rising_lists_agree(picture.nodes, listed)
}

spec fn is_rising(nodes: [Int]) -> Bool {
  every later in 0..nodes.size {
    every earlier in 0..later { nodes[earlier] < nodes[later] }
  }
}

pub proof fn rising_lists_agree(one: [Int], other: [Int]) {
  require is_rising(one), is_rising(other)
  require every node in one { other.has(node) }, every node in other { one.has(node) }
  claim one == other

  if one.size > 0 and other.size > 0 { rising_lists_agree(one[1..], other[1..]) }
}
