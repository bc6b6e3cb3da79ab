// What's true of the whole layout as the walk adds its regions, and once it has finished.

part of nesting

pub spec fn Layout.span(self, id: Int) -> Span {
  if not 0 <= id < @regions.size { return Span { entry: :closing, exit: :closing } }
  Span { entry: @regions[id].entry, exit: @regions[id].exit }
}

pub spec fn Layout.child_spans(self, id: Int) -> [Span] {
  if 0 <= id < @regions.size { @regions[id].children.map(child => @span(child)) } else { [] }
}

spec fn Layout.is_open(self, id: Int) -> Bool {
  0 <= id < @regions.size and @regions[id].limit == unfinished
}

// Whether each region lists just those whose parent it is, in rising order.
pub spec fn are_linked(regions: [Region]) -> Bool {
  regions.size > 0
    and regions[0].parent is none
    and (every id in 1..regions.size {
      regions[id].parent is some(parent) and 0 <= parent < id and regions[parent].children.has(id)
    })
    and (every id in 0..regions.size {
      every child in regions[id].children {
        id < child < regions.size and regions[child].parent == id
      }
    })
    and every region in regions {
      every later in 0..region.children.size {
        every earlier in 0..later { region.children[earlier] < region.children[later] }
      }
    }
}

// Whether each region's children so far are the first ones in its plan, and a finished one has all.
spec fn follows_plans(flow: FlowGraph, layout: Layout, plans: [List<Chain>]) -> Bool {
  plans.size == layout.regions.size
    and (every id in 0..plans.size {
      is_plan(flow, layout.span(id), plans[id])
        and is_labeled(flow, layout.span(id), spans_of(plans[id]), layout.regions[id].kind)
    })
    and (every id in 0..plans.size {
      layout.regions[id].children.size <= plans[id].size
        and (layout.is_open(id) or layout.regions[id].children.size == plans[id].size)
    })
    and every id in 0..plans.size {
      every at in 0..layout.regions[id].children.size {
        layout.span(layout.regions[id].children[at]) == span_of(plans[id][at].links)
      }
    }
}

// Whether the open regions are the current one and those above it, and the ranges nest.
spec fn has_path_to(layout: Layout, current: Int) -> Bool {
  regions = layout.regions
  layout.is_open(current)
    and regions[0].first == 0
    and (every id in 0..regions.size {
      regions[id].first <= layout.order.size
        and if layout.is_open(id) {
          id <= current
        } else {
          regions[id].first <= regions[id].limit <= layout.order.size
        }
    })
    and every id in 1..regions.size { audit.fits_in_parent(regions, id) }
}

// Whether a region has just the placed nodes that its range covers, and a finished one has no
// others.
spec fn covers_its_nodes(flow: FlowGraph, layout: Layout) -> Bool {
  layout.positions.size == flow.node_count and every id in 0..layout.regions.size {
    every node in 0..flow.node_count {
      if layout.is_owned(node) {
        layout.span(id).nodes(flow).has(node) == layout.regions[id].covers(layout.positions[node])
      } else {
        layout.is_open(id) or not layout.span(id).nodes(flow).has(node)
      }
    }
  }
}

// Whether each region is the owner of just its own nodes, which come first and in rising order.
spec fn owns_its_nodes(flow: FlowGraph, layout: Layout) -> Bool {
  layout.positions.size == flow.node_count
    and layout.owners.size == flow.node_count
    and (every id in 0..layout.regions.size {
      every node in 0..flow.node_count {
        layout.span(id).owns(flow, node) == (layout.owners[node] == id)
      }
    })
    and (every node in 0..flow.node_count {
      owner = layout.owners[node]
      owner == no_owner
        or (0 <= owner < layout.regions.size
          and (owner + 1 == layout.regions.size
            or layout.positions[node] < layout.regions[owner + 1].first))
    })
    and every high in 0..flow.node_count {
      every low in 0..high {
        if layout.is_owned(low) and layout.owners[low] == layout.owners[high] {
          layout.positions[low] < layout.positions[high]
        }
      }
    }
}

// Whether the children that are still to come have no node that's placed, or that's in an open
// region further down.
spec fn keeps_rest_free(flow: FlowGraph, layout: Layout, plans: [List<Chain>]) -> Bool {
  plans.size == layout.regions.size and every id in 0..plans.size {
    every at in layout.regions[id].children.size..plans[id].size {
      is_unowned(flow, layout, span_of(plans[id][at].links)) and every lower in id + 1..plans.size {
        are_apart(flow, span_of(plans[id][at].links).nodes(flow), layout.span(lower).nodes(flow))
      }
    }
  }
}

spec fn open_regions_nest(flow: FlowGraph, layout: Layout) -> Bool {
  every lower in 0..layout.regions.size {
    every upper in 0..lower {
      if layout.is_open(lower) and layout.is_open(upper) {
        is_subset(flow, layout.span(lower).nodes(flow), layout.span(upper).nodes(flow))
      }
    }
  }
}

// Whether a layout is the whole tree of a graph's regions.
pub spec fn is_complete(flow: FlowGraph, layout: Layout) -> Bool {
  flow.is_all_on_routes()
    and audit.is_well_formed(layout, flow.node_count)
    and are_linked(layout.regions)
    and covers_its_nodes(flow, layout)
    and owns_its_nodes(flow, layout)
    and every id in 0..layout.regions.size {
      shares_out(flow, layout.span(id), layout.child_spans(id))
        and misses_no_part(flow, layout.span(id), layout.child_spans(id))
        and is_labeled(flow, layout.span(id), layout.child_spans(id), layout.regions[id].kind)
    }
}

spec fn is_walking(flow: FlowGraph, layout: Layout, plans: [List<Chain>], current: Int) -> Bool {
  opaque
  flow.is_all_on_routes()
    and is_placed(layout, flow.node_count)
    and (every node in 0..flow.node_count { layout.span(0).nodes(flow).has(node) })
    and are_linked(layout.regions)
    and follows_plans(flow, layout, plans)
    and has_path_to(layout, current)
    and covers_its_nodes(flow, layout)
    and owns_its_nodes(flow, layout)
    and keeps_rest_free(flow, layout, plans)
    and open_regions_nest(flow, layout)
}

// Each region that's added has nodes of its own, or else its first child does.
spec fn work_left(flow: FlowGraph, layout: Layout, current: Int) -> Int {
  has_nodes = layout.regions.get(current) is some(region) and region.first < layout.order.size
  2 * (flow.node_count - layout.order.size) + if has_nodes { 1 } else { 0 }
}

// Whether one more region has been added, with its own nodes, and has this plan.
spec fn was_added(
  flow: FlowGraph,
  before: Layout,
  after: Layout,
  span: Span,
  parent: Int?,
  plan: [Chain],
) -> Bool {
  id = before.regions.size
  after.regions.size == id + 1
    and (every earlier in 0..id { after.regions[earlier] == before.regions[earlier] })
    and after.span(id) == span
    and after.regions[id].parent == parent
    and after.regions[id].children.is_empty()
    and after.regions[id].first == before.order.size
    and after.is_open(id)
    and adopted_all(flow, before, after, span)
    and is_plan(flow, span, plan)
    and is_labeled(flow, span, spans_of(plan), after.regions[id].kind)
}

proof fn walk_begins(
  flow: FlowGraph,
  empty: Layout,
  layout: Layout,
  span: Span,
  plan: List<Chain>,
) {
  require flow.is_all_on_routes(), empty.regions.is_empty(), empty.order.is_empty()
  require was_added(flow, empty, layout, span, none, plan)
  require every node in 0..flow.node_count { span.nodes(flow).has(node) }
  claim is_walking(flow, layout, [plan], 0)
}

// The same layout, once a region has listed the next one as its child.
spec fn with_child(layout: Layout, parent: Int, linked: Layout) -> Bool {
  0 <= parent < layout.regions.size
    and linked.regions.size == layout.regions.size
    and linked.order == layout.order
    and linked.positions == layout.positions
    and linked.owners == layout.owners
    and every id in 0..layout.regions.size {
      was = layout.regions[id]
      now = linked.regions[id]
      now == Region { ..was, children: now.children }
        and now.children
          == if id == parent { was.children + [layout.regions.size] } else { was.children }
    }
}

proof fn walk_goes_down(
  flow: FlowGraph,
  before: Layout,
  linked: Layout,
  after: Layout,
  plans: [List<Chain>],
  parent: Int,
  plan: List<Chain>,
) {
  require 0 <= parent < before.regions.size

  done = before.regions[parent].children.size

  require is_walking(flow, before, plans, parent), with_child(before, parent, linked)
  require parent < plans.size, done < plans[parent].size
  require was_added(flow, linked, after, span_of(plans[parent][done].links), parent, plan)

  claim is_walking(flow, after, plans + [plan], plans.size)
  claim 0 <= work_left(flow, after, plans.size) < work_left(flow, before, parent)

  unfold is_walking(flow, before, plans, parent)
  id = plans.size
  span = span_of(plans[parent][done].links)
  parts = spans_of(plans[parent])
  prove every at in 0..parts.size { parts[at] == span_of(plans[parent][at].links) }
  prove every at in 0..plan.size { spans_of(plan)[at] == span_of(plan[at].links) }
  prove every other in 0..id {
    after.span(other) == before.span(other) and after.is_open(other) == before.is_open(other)
  }

  prove is_unowned(flow, before, span)
  prove is_subset(flow, span.nodes(flow), before.span(parent).nodes(flow))
  prove every other in 0..id {
    if before.is_open(other) {
      is_subset(flow, span.nodes(flow), before.span(other).nodes(flow))
    } else {
      are_apart(flow, span.nodes(flow), before.span(other).nodes(flow))
    }
  }

  prove every node in 0..flow.node_count {
    after.is_owned(node) == (before.is_owned(node) or span.owns(flow, node))
  }

  prove are_linked(after.regions)
  prove follows_plans(flow, after, plans + [plan])
  prove has_path_to(after, id)
  prove covers_its_nodes(flow, after)
  prove owns_its_nodes(flow, after)
  prove every other in 0..id {
    every at in after.regions[other].children.size..plans[other].size {
      are_apart(flow, span_of(plans[other][at].links).nodes(flow), span.nodes(flow))
    }
  }

  prove keeps_rest_free(flow, after, plans + [plan])

  if is_step(flow, span.entry, span.exit) {
    own.ends_are_own(flow, span.entry, span.exit)
  } else if is_step(flow, before.span(parent).entry, before.span(parent).exit) {
    own.ends_are_own(flow, before.span(parent).entry, before.span(parent).exit)
  }
}

// What the walk needs to know to take its next step.
proof fn walk_is_ready(flow: FlowGraph, layout: Layout, plans: [List<Chain>], id: Int) {
  require is_walking(flow, layout, plans, id)
  claim 0 <= id < plans.size, plans.size == layout.regions.size, is_placed(layout, flow.node_count)
  claim every at in layout.regions[id].children.size..plans[id].size {
    is_run(flow, plans[id][at].links) and is_unowned(flow, layout, span_of(plans[id][at].links))
  }
}

// The same layout, once a region has been given its limit.
spec fn with_limit(layout: Layout, finished: Int, after: Layout) -> Bool {
  0 <= finished < layout.regions.size
    and after.regions.size == layout.regions.size
    and after.order == layout.order
    and after.positions == layout.positions
    and after.owners == layout.owners
    and every id in 0..layout.regions.size {
      was = layout.regions[id]
      now = after.regions[id]
      now == Region { ..was, limit: now.limit }
        and now.limit == if id == finished { layout.order.size } else { was.limit }
    }
}

proof fn finished_region_is_placed(flow: FlowGraph, layout: Layout, plans: [List<Chain>], id: Int) {
  require is_walking(flow, layout, plans, id), 0 <= id < plans.size, id < layout.regions.size
  require layout.regions[id].children.size >= plans[id].size
  claim every node in 0..flow.node_count {
    if layout.span(id).nodes(flow).has(node) { layout.is_owned(node) }
  }

  claim layout.regions[id].first < layout.order.size

  parts = spans_of(plans[id])
  prove every at in 0..parts.size {
    child = layout.regions[id].children[at]
    parts[at] == layout.span(child) and id < child < plans.size and not layout.is_open(child)
  }

  prove shares_out(flow, layout.span(id), parts)
}

proof fn walk_goes_up(
  flow: FlowGraph,
  before: Layout,
  after: Layout,
  plans: [List<Chain>],
  id: Int,
) {
  require is_walking(flow, before, plans, id), with_limit(before, id, after)
  require id < plans.size, before.regions[id].children.size >= plans[id].size
  claim if after.regions[id].parent is some(parent) {
    0 <= parent < id
      and is_walking(flow, after, plans, parent)
      and work_left(flow, after, parent) == work_left(flow, before, id)
  } else {
    is_complete(flow, after)
  }

  finished_region_is_placed(flow, before, plans, id)
  prove every other in 0..plans.size {
    after.span(other) == before.span(other)
      and after.is_open(other) == (before.is_open(other) and other != id)
  }

  prove are_linked(after.regions)
  prove follows_plans(flow, after, plans)
  prove every other in 1..plans.size { audit.fits_in_parent(after.regions, other) }
  prove covers_its_nodes(flow, after)
  prove owns_its_nodes(flow, after)
  if after.regions[id].parent is some(parent) {
    prove has_path_to(after, parent)
    prove keeps_rest_free(flow, after, plans)
    prove open_regions_nest(flow, after)
  } else {
    prove every node in 0..flow.node_count { after.is_owned(node) }
    prove after.order.size == flow.node_count

    prove audit.is_well_formed(after, flow.node_count)
    prove every other in 0..plans.size { after.child_spans(other) == spans_of(plans[other]) }
  }
}

pub proof fn range_is_between(flow: FlowGraph, layout: Layout, id: Int) {
  require is_complete(flow, layout), 0 <= id < layout.regions.size
  claim chains.bounds(
    flow,
    layout.regions[id].entry,
    layout.regions[id].exit,
    layout.span(id).nodes(flow),
  )
  claim every node in 0..flow.node_count {
    layout.span(id).nodes(flow).has(node) == layout.regions[id].covers(layout.positions[node])
  }
}
