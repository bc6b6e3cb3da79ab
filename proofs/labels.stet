// What a region's label says about the graph itself.

part of nesting

// A skeleton, and the node that each of its numbers stands for.
pub spec data Picture { skeleton: Skeleton, nodes: List<Int> }

// Whether an edge or a part leads straight from one node to another.
pub spec fn leads_straight(flow: FlowGraph, parts: [Span], from: Int, to: Int) -> Bool {
  flow.edges.has((from, to))
    or any part in parts { flow.tail(part.entry) == from and flow.head(part.exit) == to }
}

pub spec fn depicts(flow: FlowGraph, step: Span, parts: [Span], picture: Picture) -> Bool {
  Picture { skeleton, nodes } = picture
  skeleton.is_valid()
    and nodes.size == skeleton.node_count
    and (every node in nodes { step.owns(flow, node) })
    and (every node in 0..flow.node_count {
      if step.owns(flow, node) { nodes.has(node) }
    })
    and (every later in 0..nodes.size {
      every earlier in 0..later { nodes[earlier] < nodes[later] }
    })
    and nodes[skeleton.start] == flow.head(step.entry)
    and nodes[skeleton.end] == flow.tail(step.exit)
    and (every part in parts {
      encloses(flow, part.entry, part.exit)
        and part.entry is :edge(_)
        and part.exit is :edge(_)
        and step.owns(flow, flow.tail(part.entry))
        and step.owns(flow, flow.head(part.exit))
    })
    and every from in 0..nodes.size {
      every to in 0..nodes.size {
        skeleton.edges.has((from, to)) == leads_straight(flow, parts, nodes[from], nodes[to])
      }
    }
}

pub spec fn is_labeled(flow: FlowGraph, whole: Span, parts: [Span], kind: Kind) -> Bool {
  opaque
  if not is_step(flow, whole.entry, whole.exit) { return kind is :sequence }
  any picture: Picture {
    depicts(flow, whole, parts, picture) and picture.skeleton.deserves(kind)
  }
}

// The inner groups of one link are the edges between own nodes, and the others are the parts.
proof fn inner_groups_lead_straight(
  flow: FlowGraph,
  groups: [List<Link>],
  step: Span,
  inner: [Int],
  plan: [Chain],
  from: Int,
  to: Int,
) {
  require are_chains(flow, groups),
    are_inner(flow, groups, step, inner),
    are_chains_of(groups, inner, plan)
  require step.owns(flow, from), step.owns(flow, to)
  claim leads_straight(flow, spans_of(plan), from, to) == any g in inner {
    flow.tail(first_of(groups, g)) == from and flow.head(last_of(groups, g)) == to
  }

  parts_are_groups(groups, inner, plan)
  unfold is_step(flow, step.entry, step.exit)
  unfold encloses(flow, step.entry, step.exit)
  prove every g in inner { flow.has_link(first_of(groups, g)) and groups[g].size > 0 }
  prove every e in 0..flow.edges.size {
    if flow.edges[e] == (from, to) {
      any g in inner {
        first_of(groups, g) == :edge(e) and last_of(groups, g) == :edge(e)
      }
    }
  } by {
    prove flow.tail(:edge(e)) == from, flow.head(:edge(e)) == to
    own.edge_starts_group(flow, groups, step.entry, step.exit, :edge(e))
    prove every g in 0..groups.size {
      if first_of(groups, g) == :edge(e) { inner.has(g) and groups[g].size == 1 }
    } by {
      own.inner_group_returns(flow, groups, step.entry, step.exit, g)
      unfold encloses(flow, first_of(groups, g), last_of(groups, g))
      prove not own.is_in_group(flow, groups, g, to)
    }
  }
}

proof fn skeleton_labels_step(
  flow: FlowGraph,
  groups: [List<Link>],
  step: Span,
  inner: [Int],
  plan: [Chain],
  picture: Picture,
  kind: Kind,
) {
  (skeleton, nodes) = (picture.skeleton, picture.nodes)

  require are_chains(flow, groups),
    are_inner(flow, groups, step, inner),
    are_chains_of(groups, inner, plan)
  require is_drawn_from(flow, groups, step, inner, nodes, skeleton), skeleton.deserves(kind)
  require every node in nodes { step.owns(flow, node) }
  require every node in 0..flow.node_count {
    if step.owns(flow, node) { nodes.has(node) }
  }

  require every later in 0..nodes.size {
    every earlier in 0..later { nodes[earlier] < nodes[later] }
  }

  claim is_labeled(flow, step, spans_of(plan), kind)

  parts_are_groups(groups, inner, plan)
  prove every g in inner {
    step.owns(flow, flow.head(last_of(groups, g))) and last_of(groups, g) is :edge(_)
  } by {
    own.inner_group_returns(flow, groups, step.entry, step.exit, g)
  }

  prove every from in 0..nodes.size {
    every to in 0..nodes.size {
      skeleton.edges.has((from, to)) == leads_straight(flow, spans_of(plan), nodes[from], nodes[to])
    }
  } by {
    inner_groups_lead_straight(flow, groups, step, inner, plan, nodes[from], nodes[to])
  }

  prove depicts(flow, step, spans_of(plan), picture)
  prove step.owns(flow, nodes[skeleton.start])
  unfold is_labeled(flow, step, spans_of(plan), kind)
}
