// What's true of one region and of the children that are planned for it.

part of nesting

// A region as just its way in and its way out.
pub spec data Span { entry: Link, exit: Link }

pub spec fn Span.nodes(self, flow: FlowGraph) -> NodeSet { between(flow, @entry, @exit) }

pub spec fn Span.owns(self, flow: FlowGraph, node: Int) -> Bool {
  is_own(flow, @entry, @exit, node)
}

spec fn span_of(links: [Link]) -> Span {
  Span { entry: links.first() else :closing, exit: links.last() else :closing }
}

spec fn spans_of(plan: [Chain]) -> [Span] { plan.map(chain => span_of(chain.links)) }

// Whether each of a region's nodes is either its own or in just one of its parts.
pub spec fn shares_out(flow: FlowGraph, whole: Span, parts: [Span]) -> Bool {
  encloses(flow, whole.entry, whole.exit)
    and (every part in parts { is_subset(flow, part.nodes(flow), whole.nodes(flow)) })
    and (every later in 0..parts.size {
      every earlier in 0..later {
        are_apart(flow, parts[earlier].nodes(flow), parts[later].nodes(flow))
      }
    })
    and every node in 0..flow.node_count {
      if whole.nodes(flow).has(node) {
        whole.owns(flow, node) != any part in parts { part.nodes(flow).has(node) }
      }
    }
}

// Whether a region's parts are two or more steps that follow on from one another.
pub spec fn is_row(flow: FlowGraph, whole: Span, parts: [Span]) -> Bool {
  parts.size >= 2
    and parts[0].entry == whole.entry
    and parts[parts.size - 1].exit == whole.exit
    and (every part in parts { is_step(flow, part.entry, part.exit) })
    and every at in 1..parts.size {
      parts[at].entry is :edge(_) and parts[at].entry == parts[at - 1].exit
    }
}

// Whether a region is a row, or else a step whose parts have all that any links inside it enclose.
pub spec fn misses_no_part(flow: FlowGraph, whole: Span, parts: [Span]) -> Bool {
  opaque
  if not is_step(flow, whole.entry, whole.exit) { return is_row(flow, whole, parts) }
  every a: Link {
    every b: Link {
      if encloses(flow, a, b) and is_inside(flow, a, whole.nodes(flow)) {
        any part in parts { is_subset(flow, between(flow, a, b), part.nodes(flow)) }
      }
    }
  }
}

spec fn is_plan(flow: FlowGraph, whole: Span, plan: [Chain]) -> Bool {
  shares_out(flow, whole, spans_of(plan))
    and misses_no_part(flow, whole, spans_of(plan))
    and every chain in plan { is_run(flow, chain.links) }
}

proof fn row_is_plan(flow: FlowGraph, links: [Link], plan: [Chain]) {
  require flow.is_all_on_routes(), is_run(flow, links), links.size > 2, plan.size == links.size - 1
  require every at in 0..plan.size { plan[at].links == links[at..at + 2] }
  claim is_plan(flow, span_of(links), plan), not is_step(flow, links[0], links[links.size - 1])

  last = links.size - 1
  parts = spans_of(plan)
  prove every at in 0..parts.size { parts[at] == Span { entry: links[at], exit: links[at + 1] } }
  prove not is_step(flow, links[0], links[last]) by {
    steps.join_in_a_row(flow, links[0], links[1], links[last])
    chains.enclosing_links_are_a_cut(flow, links[0], links[1])
  }

  prove every at in 0..parts.size {
    is_subset(flow, parts[at].nodes(flow), between(flow, links[0], links[last]))
  } by {
    steps.run_holds_its_parts(flow, links, at, at + 1)
  }

  prove every later in 0..parts.size {
    every earlier in 0..later {
      are_apart(flow, parts[earlier].nodes(flow), parts[later].nodes(flow))
    }
  } by {
    steps.join_in_a_row(flow, links[earlier], links[later], links[later + 1])
    if earlier + 1 < later {
      steps.join_in_a_row(flow, links[earlier], links[earlier + 1], links[later])
    }
  }

  prove every node in 0..flow.node_count {
    if between(flow, links[0], links[last]).has(node) {
      any part in parts { part.nodes(flow).has(node) }
    }
  } by {
    some_step_has(flow, links, last, node)
  }
}

proof fn some_step_has(flow: FlowGraph, links: [Link], count: Int, node: Int) {
  require flow.is_all_on_routes(), is_run(flow, links), 1 <= count < links.size
  require between(flow, links[0], links[count]).has(node)
  claim any at in 0..count { between(flow, links[at], links[at + 1]).has(node) }

  if count == 1 { return }
  steps.join_in_a_row(flow, links[0], links[count - 1], links[count])
  if not between(flow, links[count - 1], links[count]).has(node) {
    some_step_has(flow, links, count - 1, node)
  }
}

// Whether a list has each of a step's inner groups once, and no others.
spec fn are_inner(flow: FlowGraph, groups: [List<Link>], step: Span, inner: [Int]) -> Bool {
  own.is_shared_out(flow, groups, step.entry, step.exit)
    and (every g in inner { is_inner(flow, groups, step.entry, step.exit, g) })
    and (every g in 0..groups.size {
      if is_inner(flow, groups, step.entry, step.exit, g) { inner.has(g) }
    })
    and every later in 0..inner.size {
      every earlier in 0..later { inner[earlier] != inner[later] }
    }
}

spec fn with_regions(groups: [List<Link>], inner: [Int]) -> [Int] {
  inner.filter(g => 0 <= g < groups.size and groups[g].size > 1)
}

// Whether a plan has the inner groups that enclose any nodes, in order.
spec fn are_chains_of(groups: [List<Link>], inner: [Int], plan: [Chain]) -> Bool {
  kept = with_regions(groups, inner)
  plan.size == kept.size and every at in 0..plan.size { groups.get(kept[at]) == plan[at].links }
}

spec fn span_of_group(groups: [List<Link>], g: Int) -> Span {
  Span { entry: first_of(groups, g), exit: last_of(groups, g) }
}

proof fn parts_are_groups(groups: [List<Link>], inner: [Int], plan: [Chain]) {
  require are_chains_of(groups, inner, plan), every g in inner { 0 <= g < groups.size }
  claim every part in spans_of(plan) {
    any g in inner { groups[g].size > 1 and part == span_of_group(groups, g) }
  }

  claim every g in inner {
    if groups[g].size > 1 { spans_of(plan).has(span_of_group(groups, g)) }
  }
}

proof fn inner_groups_are_plan(
  flow: FlowGraph,
  groups: [List<Link>],
  step: Span,
  inner: [Int],
  plan: [Chain],
) {
  require are_chains(flow, groups), is_step(flow, step.entry, step.exit)
  require are_inner(flow, groups, step, inner), are_chains_of(groups, inner, plan)
  claim is_plan(flow, step, plan)

  Span { entry, exit } = step
  kept = with_regions(groups, inner)
  parts = spans_of(plan)

  prove every g in 0..groups.size {
    if is_inner(flow, groups, entry, exit, g) and groups[g].size > 1 { kept.has(g) }
  }

  prove every g in kept {
    parts.has(Span { entry: first_of(groups, g), exit: last_of(groups, g) })
  }

  prove every at in 0..plan.size { is_run(flow, plan[at].links) } by {
    steps.group_is_run(flow, groups, kept[at])
  }

  prove every at in 0..parts.size {
    every node in 0..flow.node_count {
      if parts[at].nodes(flow).has(node) {
        step.nodes(flow).has(node) and not step.owns(flow, node)
      }
    }
  } by {
    own.inner_group_returns(flow, groups, entry, exit, kept[at])
  }

  prove every later in 0..parts.size {
    every earlier in 0..later {
      are_apart(flow, parts[earlier].nodes(flow), parts[later].nodes(flow))
    }
  } by {
    own.inner_groups_are_apart(flow, groups, entry, exit, kept[earlier], kept[later])
  }

  prove every a: Link {
    every b: Link {
      if encloses(flow, a, b) and is_inside(flow, a, step.nodes(flow)) {
        any part in parts { is_subset(flow, between(flow, a, b), part.nodes(flow)) }
      }
    }
  } by {
    own.inner_group_holds(flow, groups, entry, exit, a, b)
  }
}

// Whether each edge that's the first of a group is marked with that group, and no other is marked.
spec fn marks_groups(flow: FlowGraph, groups: [List<Link>], group_from: [Int?]) -> Bool {
  are_chains(flow, groups)
    and group_from.size == flow.edges.size
    and (every edge in 0..group_from.size {
      group_from[edge] is not some(g) or first_of(groups, g) == :edge(edge)
    })
    and every g in 0..groups.size {
      first_of(groups, g) is not :edge(edge)
        or (0 <= edge < group_from.size and group_from[edge] == g)
    }
}

spec fn Layout.is_owned(self, node: Int) -> Bool {
  0 <= node < @owners.size and @owners[node] != no_owner
}

// Whether `order` has each node that has an owner once, at its position.
spec fn is_placed(layout: Layout, node_count: Int) -> Bool {
  layout.owners.size == node_count
    and layout.positions.size == node_count
    and layout.order.size + layout.owners.count(owner => owner == no_owner) == node_count
    and (every at in 0..layout.order.size {
      layout.is_owned(layout.order[at]) and layout.positions[layout.order[at]] == at
    })
    and every node in 0..node_count {
      if layout.is_owned(node) {
        0 <= layout.positions[node] < layout.order.size
          and layout.order[layout.positions[node]] == node
      }
    }
}

spec fn is_unowned(flow: FlowGraph, layout: Layout, span: Span) -> Bool {
  every node in 0..flow.node_count { not (span.nodes(flow).has(node) and layout.is_owned(node)) }
}

// Whether the only nodes that changed are some of a region's own, which went to the end of `order`.
spec fn adopted(flow: FlowGraph, before: Layout, after: Layout, span: Span) -> Bool {
  is_placed(before, flow.node_count)
    and is_placed(after, flow.node_count)
    and before.order.size <= after.order.size
    and every node in 0..flow.node_count {
      if after.is_owned(node) and not before.is_owned(node) {
        span.owns(flow, node)
          and after.owners[node] == before.regions.size
          and after.positions[node] >= before.order.size
      } else {
        after.owners[node] == before.owners[node]
          and after.positions[node] == before.positions[node]
      }
    }
}

// The same, once all of them have been, and are in rising order.
spec fn adopted_all(flow: FlowGraph, before: Layout, after: Layout, span: Span) -> Bool {
  adopted(flow, before, after, span)
    and (every node in 0..flow.node_count {
      if span.owns(flow, node) { after.is_owned(node) and not before.is_owned(node) }
    })
    and every later in before.order.size..after.order.size {
      every earlier in before.order.size..later { after.order[earlier] <= after.order[later] }
    }
}

// Whether each pair is an inner group and its first edge, and both its ends have been adopted.
spec fn are_met(
  flow: FlowGraph,
  groups: [List<Link>],
  layout: Layout,
  step: Span,
  met: [(Int, Int)],
) -> Bool {
  every (edge, g) in met {
    is_inner(flow, groups, step.entry, step.exit, g)
      and first_of(groups, g) == :edge(edge)
      and layout.is_owned(flow.tail(first_of(groups, g)))
      and layout.is_owned(flow.head(last_of(groups, g)))
  }
}

spec fn has_no_repeated_group(met: [(Int, Int)]) -> Bool {
  every later in 0..met.size {
    every earlier in 0..later { met[earlier].1 != met[later].1 }
  }
}

// Whether the search has met each inner group that starts from a node before this position.
spec fn has_met_before(
  flow: FlowGraph,
  groups: [List<Link>],
  layout: Layout,
  step: Span,
  met: [(Int, Int)],
  position: Int,
) -> Bool {
  layout.positions.size == flow.node_count and every g in 0..groups.size {
    if is_inner(flow, groups, step.entry, step.exit, g)
        and layout.is_owned(flow.tail(first_of(groups, g)))
        and layout.positions[flow.tail(first_of(groups, g))] < position {
      any pair in met { pair.1 == g }
    }
  }
}

// Whether a skeleton numbers a step's own nodes as a list does, and has an edge for each inner
// group.
spec fn is_drawn_from(
  flow: FlowGraph,
  groups: [List<Link>],
  step: Span,
  inner: [Int],
  nodes: [Int],
  skeleton: Skeleton,
) -> Bool {
  skeleton.is_valid()
    and nodes.size == skeleton.node_count
    and nodes[skeleton.start] == flow.head(step.entry)
    and nodes[skeleton.end] == flow.tail(step.exit)
    and skeleton.edges.size == inner.size
    and every at in 0..inner.size {
      nodes[skeleton.edges[at].0] == flow.tail(first_of(groups, inner[at]))
        and nodes[skeleton.edges[at].1] == flow.head(last_of(groups, inner[at]))
    }
}
