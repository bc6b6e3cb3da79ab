// What a region's label says about the graph itself.

part of nesting

// A skeleton, and the node that each of its numbers stands for.
pub spec data Picture { skeleton: Skeleton, nodes: List<Int> }

// Whether an edge or a part leads straight from one node to another.
pub spec fn leads_straight(flow: FlowGraph, parts: [Span], from: Int, to: Int) -> Bool {
  flow.edges.has((from, to))
    or any part in parts { flow.tail(part.entry) == from and flow.head(part.exit) == to }
}

pub spec fn depicts(flow: FlowGraph, step: Span, parts: [Span], picture: Picture) -> Bool {
  Picture { skeleton, nodes } = picture
  skeleton.is_valid()
    and nodes.size == skeleton.node_count
    and (every node in nodes { step.owns(flow, node) })
    and (every node in 0..flow.node_count {
      if step.owns(flow, node) { nodes.has(node) }
    })
    and (every later in 0..nodes.size {
      every earlier in 0..later { nodes[earlier] < nodes[later] }
    })
    and nodes[skeleton.start] == flow.head(step.entry)
    and nodes[skeleton.end] == flow.tail(step.exit)
    and (every part in parts {
      encloses(flow, part.entry, part.exit)
        and part.entry is :edge(_)
        and part.exit is :edge(_)
        and step.owns(flow, flow.tail(part.entry))
        and step.owns(flow, flow.head(part.exit))
    })
    and every from in 0..nodes.size {
      every to in 0..nodes.size {
        skeleton.edges.has((from, to)) == leads_straight(flow, parts, nodes[from], nodes[to])
      }
    }
}

pub spec fn is_labeled(flow: FlowGraph, whole: Span, parts: [Span], kind: Kind) -> Bool {
  opaque
  if not is_step(flow, whole.entry, whole.exit) { return kind is :sequence }
  any picture: Picture {
    depicts(flow, whole, parts, picture) and picture.skeleton.deserves(kind)
  }
}

// The inner groups of one link are the edges between own nodes, and the others are the parts.
proof fn inner_groups_lead_straight(
  flow: FlowGraph,
  groups: [List<Link>],
  step: Span,
  inner: [Int],
  plan: [Chain],
  from: Int,
  to: Int,
) {
  require are_chains(flow, groups),
    are_inner(flow, groups, step, inner),
    are_chains_of(groups, inner, plan)
  require step.owns(flow, from), step.owns(flow, to)
  claim leads_straight(flow, spans_of(plan), from, to) == any g in inner {
    flow.tail(first_of(groups, g)) == from and flow.head(last_of(groups, g)) == to
  }

  parts_are_groups(groups, inner, plan)
  prove every e in 0..flow.edges.size {
    if flow.edges[e] == (from, to) {
      any g in inner {
        first_of(groups, g) == :edge(e) and last_of(groups, g) == :edge(e)
      }
    }
  } by {
    own.edge_starts_group(flow, groups, step.entry, step.exit, :edge(e))
    prove every g in 0..groups.size {
      if first_of(groups, g) == :edge(e) { inner.has(g) and groups[g].size == 1 }
    } by {
      unfold encloses(flow, first_of(groups, g), last_of(groups, g))
    }
  }
}

proof fn skeleton_labels_step(
  flow: FlowGraph,
  groups: [List<Link>],
  step: Span,
  inner: [Int],
  plan: [Chain],
  picture: Picture,
  kind: Kind,
) {
  (skeleton, nodes) = (picture.skeleton, picture.nodes)

  require are_chains(flow, groups),
    are_inner(flow, groups, step, inner),
    are_chains_of(groups, inner, plan)
  require is_drawn_from(flow, groups, step, inner, nodes, skeleton), skeleton.deserves(kind)
  require every node in nodes { step.owns(flow, node) }
  require every node in 0..flow.node_count {
    if step.owns(flow, node) { nodes.has(node) }
  }

  require every later in 0..nodes.size {
    every earlier in 0..later { nodes[earlier] < nodes[later] }
  }

  claim is_labeled(flow, step, spans_of(plan), kind)

  parts_are_groups(groups, inner, plan)

  prove every from in 0..nodes.size {
    every to in 0..nodes.size {
      skeleton.edges.has((from, to)) == leads_straight(flow, spans_of(plan), nodes[from], nodes[to])
    }
  } by {
    inner_groups_lead_straight(flow, groups, step, inner, plan, nodes[from], nodes[to])
  }
}

// The own nodes that run after a turn, and the parts that lead to them.
spec fn after_turn(
  flow: FlowGraph,
  parts: [Span],
  nodes: [Int],
  order: Order,
  turn: Int,
) -> NodeSet {
  nodes_where(flow.node_count, node => any at in 0..nodes.size {
    order.turns.get(at) is some(own_turn)
      and own_turn > turn
      and (nodes[at] == node or any part in parts {
        part.nodes(flow).has(node) and flow.head(part.exit) == nodes[at]
      })
  })
}

// Inside a step whose skeleton runs forward, each edge from an own node leads to later ones, and no
// edge leads back from those.
proof fn edges_run_forward(
  flow: FlowGraph,
  step: Span,
  parts: [Span],
  picture: Picture,
  order: Order,
  from: Int,
  link: Link,
) {
  require shares_out(flow, step, parts), depicts(flow, step, parts, picture)
  require picture.skeleton.runs_forward_in(order), 0 <= from < picture.nodes.size
  require is_inside(flow, link, step.nodes(flow))

  later = after_turn(flow, parts, picture.nodes, order, order.turns[from])
  claim not later.has(picture.nodes[from])
  claim if later.has(flow.tail(link)) or flow.tail(link) == picture.nodes[from] {
    later.has(flow.head(link))
  }

  nodes = picture.nodes
  prove every part in parts { chains.bounds(flow, part.entry, part.exit, part.nodes(flow)) }

  prove every a in 0..nodes.size {
    every b in 0..nodes.size {
      if leads_straight(flow, parts, nodes[a], nodes[b]) { order.turns[a] < order.turns[b] }
    }
  }

  if nodes.find(flow.tail(link)) is some(source) {
    if order.turns[source] < order.turns[from] { return }
    if nodes.has(flow.head(link)) { return }
    if parts.first_where(part => part.nodes(flow).has(flow.head(link))) is some(part) {
      prove part.entry == link, nodes.has(flow.head(part.exit))
      target = nodes.find(flow.head(part.exit)) else return
      prove leads_straight(flow, parts, nodes[source], nodes[target])
    }
  }
}

proof fn forward_step_has_no_cycle(
  flow: FlowGraph,
  step: Span,
  parts: [Span],
  picture: Picture,
  order: Order,
  cycle: [Link],
  at: Int,
) {
  require shares_out(flow, step, parts), depicts(flow, step, parts, picture)
  require picture.skeleton.runs_forward_in(order), flow.is_cycle(cycle), 0 <= at < cycle.size
  require every link in cycle { is_inside(flow, link, step.nodes(flow)) }
  claim not picture.nodes.has(flow.tail(cycle[at]))

  from = picture.nodes.find(flow.tail(cycle[at])) else return
  later = after_turn(flow, parts, picture.nodes, order, order.turns[from])
  edges_run_forward(flow, step, parts, picture, order, from, cycle[at])
  prove every link in cycle {
    if later.has(flow.tail(link)) { later.has(flow.head(link)) }
  } by {
    edges_run_forward(flow, step, parts, picture, order, from, link)
  }

  prove every next in at..cycle.size { later.has(flow.head(cycle[next])) }
  prove every next in 0..at + 1 { later.has(flow.tail(cycle[next])) }
}

pub proof fn label_rules_out_cycles(
  flow: FlowGraph,
  whole: Span,
  parts: [Span],
  kind: Kind,
  cycle: [Link],
  at: Int,
) {
  require shares_out(flow, whole, parts), is_labeled(flow, whole, parts, kind)
  require kind is :sequence or kind is :choice, flow.is_cycle(cycle), 0 <= at < cycle.size
  require every link in cycle { is_inside(flow, link, whole.nodes(flow)) }
  claim not whole.owns(flow, flow.tail(cycle[at]))

  prove every picture: Picture {
    if depicts(flow, whole, parts, picture) and picture.skeleton.deserves(kind) {
      not whole.owns(flow, flow.tail(cycle[at]))
    }
  } by {
    if kind is :sequence {
      forward_step_has_no_cycle(
        flow,
        whole,
        parts,
        picture,
        Order { turns: picture.nodes.map(_ => 0) },
        cycle,
        at,
      )
    } else {
      prove every order: Order { not picture.skeleton.runs_forward_in(order) } by {
        forward_step_has_no_cycle(flow, whole, parts, picture, order, cycle, at)
      }
    }
  }
}
