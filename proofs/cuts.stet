// Proves that two links lie on the same cycles exactly when they're a *cut*, which means that some
// set of nodes has no other link to the rest. The other proofs reason about cuts, and not cycles.

import ../flow { FlowGraph, Link, NodeSet, Path, no_way_in, no_way_out, nodes_where }

// Whether just `a` and `b` cross between a set and the rest. If they're the same link, none does.
pub spec fn cuts_off(flow: FlowGraph, a: Link, b: Link, set: NodeSet) -> Bool {
  every link: Link {
    if flow.has_link(link) {
      (set.has(flow.tail(link)) != set.has(flow.head(link))) == ((link == a) != (link == b))
    }
  }
}

pub spec fn is_cut(flow: FlowGraph, a: Link, b: Link) -> Bool {
  opaque
  flow.has_link(a) and flow.has_link(b) and any set: NodeSet { cuts_off(flow, a, b, set) }
}

pub proof fn is_cut_by(flow: FlowGraph, a: Link, b: Link, set: NodeSet) {
  require flow.has_link(a), flow.has_link(b), cuts_off(flow, a, b, set)
  claim is_cut(flow, a, b)
}

// With no strays, a set that no link leaves has all of the nodes or none.
pub proof fn all_or_nothing(flow: FlowGraph, set: NodeSet) {
  require flow.is_all_on_routes()
  require every link: Link {
    if flow.has_link(link) and set.has(flow.tail(link)) { set.has(flow.head(link)) }
  }

  claim every node in 0..flow.node_count { set.has(node) == set.has(flow.start) }

  prove if set.has(flow.tail(:closing)) { set.has(flow.head(:closing)) }

  if set.has(flow.start) {
    no_way_in(flow, nodes_where(flow.node_count, node => not set.has(node)))
  } else {
    no_way_out(flow, set)
  }
}

// One link of a cut goes in, and the other comes out.
pub proof fn cut_goes_both_ways(flow: FlowGraph, a: Link, b: Link, set: NodeSet) {
  require flow.is_all_on_routes(), flow.has_link(a), flow.has_link(b), a != b
  require cuts_off(flow, a, b, set)
  claim set.has(flow.head(a)) != set.has(flow.head(b))

  if set.has(flow.head(a)) == set.has(flow.head(b)) {
    all_or_nothing(
      flow,
      nodes_where(flow.node_count, node => set.has(node) == set.has(flow.head(a))),
    )
  }
}

// A cycle that goes into a set has to come out again.
proof fn cycle_comes_out(flow: FlowGraph, links: [Link], a: Link, b: Link, set: NodeSet) {
  require flow.is_all_on_routes(), flow.has_link(a), flow.has_link(b)
  require cuts_off(flow, a, b, set), flow.is_cycle(links)
  claim if links.has(a) { links.has(b) }

  if links.has(b) { return }
  entered = links.find(a) else return
  side = set.has(flow.head(a))
  prove every at in entered..links.size { set.has(flow.head(links[at])) == side }
  prove every at in 0..entered + 1 { set.has(flow.tail(links[at])) == side }
}

// Whether a path begins with `first`, ends at `goal`, and doesn't take `avoided`.
spec fn goes(flow: FlowGraph, links: [Link], first: Link, avoided: Link, goal: Int) -> Bool {
  links.size > 0
    and flow.is_path(links)
    and links[0] == first
    and flow.head(links[links.size - 1]) == goal
    and not links.has(avoided)
}

spec fn can_go(flow: FlowGraph, first: Link, avoided: Link, goal: Int) -> Bool {
  opaque
  any path: Path { goes(flow, path.links, first, avoided, goal) }
}

proof fn can_go_by(flow: FlowGraph, path: Path, first: Link, avoided: Link, goal: Int) {
  require goes(flow, path.links, first, avoided, goal)
  claim can_go(flow, first, avoided, goal)
}

proof fn can_go_on(flow: FlowGraph, first: Link, avoided: Link, next: Link) {
  require flow.has_link(next), next != avoided, can_go(flow, first, avoided, flow.tail(next))
  claim can_go(flow, first, avoided, flow.head(next))

  goal = flow.head(next)
  prove every path: Path {
    if goes(flow, path.links, first, avoided, flow.tail(next)) {
      can_go(flow, first, avoided, goal)
    }
  } by {
    if path.links.find_where(link => flow.head(link) == goal) is some(at) {
      can_go_by(flow, Path { links: path.links[..at + 1] }, first, avoided, goal)
    } else {
      can_go_by(flow, Path { links: path.links + [next] }, first, avoided, goal)
    }
  }
}

// The nodes that a path can get to from `first` without `avoided`. Only `avoided` leaves them.
spec fn beyond(flow: FlowGraph, first: Link, avoided: Link) -> NodeSet {
  nodes_where(flow.node_count, node => can_go(flow, first, avoided, node))
}

proof fn no_way_back(flow: FlowGraph, a: Link, b: Link) {
  require flow.has_link(a), a != b
  require every path: Path {
    if flow.is_cycle(path.links) and path.links.has(a) { path.links.has(b) }
  }

  claim beyond(flow, a, b).has(flow.head(a)), not beyond(flow, a, b).has(flow.tail(a))
  claim every link: Link {
    if flow.has_link(link) and link != b and beyond(flow, a, b).has(flow.tail(link)) {
      beyond(flow, a, b).has(flow.head(link))
    }
  } by {
    can_go_on(flow, a, b, link)
  }

  can_go_by(flow, Path { links: [a] }, a, b, flow.head(a))
  unfold can_go(flow, a, b, flow.tail(a))
}

pub proof fn same_cycles_are_cuts(flow: FlowGraph, a: Link, b: Link) {
  require flow.is_all_on_routes(), flow.has_link(a), flow.has_link(b)
  claim flow.are_on_same_cycles(a, b) == is_cut(flow, a, b)

  if a == b { return }
  if flow.are_on_same_cycles(a, b) {
    // What's beyond `a` and what's beyond `b` share out the nodes.
    no_way_back(flow, a, b)
    no_way_back(flow, b, a)
    one = beyond(flow, a, b)
    other = beyond(flow, b, a)
    all_or_nothing(flow, nodes_where(flow.node_count, node => one.has(node) or other.has(node)))
    all_or_nothing(flow, nodes_where(flow.node_count, node => one.has(node) and other.has(node)))
    prove every node in 0..flow.node_count { one.has(node) != other.has(node) }
  } else {
    prove every set: NodeSet {
      if cuts_off(flow, a, b, set) { flow.are_on_same_cycles(a, b) }
    } by {
      prove every path: Path {
        if flow.is_cycle(path.links) { path.links.has(a) == path.links.has(b) }
      } by {
        // A cycle that has either link has the other.
        cycle_comes_out(flow, path.links, a, b, set)
        cycle_comes_out(flow, path.links, b, a, set)
      }
    }
  }
}

pub proof fn cuts_join(flow: FlowGraph, a: Link, b: Link, c: Link) {
  require is_cut(flow, a, b)
  claim is_cut(flow, b, a)
  claim is_cut(flow, a, c) == is_cut(flow, b, c)

  unfold is_cut(flow, a, b)
  unfold is_cut(flow, b, a)
  unfold is_cut(flow, a, c)
  unfold is_cut(flow, b, c)
  prove every one: NodeSet {
    every other: NodeSet {
      if cuts_off(flow, a, b, one) and flow.has_link(c) {
        (not cuts_off(flow, a, c, other) or is_cut(flow, b, c))
          and (not cuts_off(flow, b, c, other) or is_cut(flow, a, c))
      }
    }
  } by {
    difference = nodes_where(flow.node_count, node => one.has(node) != other.has(node))
    if cuts_off(flow, a, c, other) { is_cut_by(flow, b, c, difference) }
    if cuts_off(flow, b, c, other) { is_cut_by(flow, a, c, difference) }
  }
}

// With no strays, a set that any link crosses is crossed by a second.
proof fn no_link_crosses_alone(flow: FlowGraph, lone: Link, set: NodeSet) {
  require flow.is_all_on_routes(), flow.has_link(lone)
  require every link: Link {
    if flow.has_link(link) and link != lone { set.has(flow.tail(link)) == set.has(flow.head(link)) }
  }

  claim every node in 0..flow.node_count { set.has(node) == set.has(flow.start) }

  all_or_nothing(
    flow,
    nodes_where(flow.node_count, node => set.has(node) == set.has(flow.head(lone))),
  )
}

// Both links of a cut are on the same side of any cut that's on other cycles.
pub proof fn cuts_do_not_cross(
  flow: FlowGraph,
  a: Link,
  b: Link,
  one: NodeSet,
  c: Link,
  d: Link,
  other: NodeSet,
) {
  require flow.is_all_on_routes(), [a, b, c, d].all(link => flow.has_link(link))
  require cuts_off(flow, a, b, one), cuts_off(flow, c, d, other), not is_cut(flow, a, c)
  claim a != c, a != d, b != c, b != d
  claim one.has(flow.head(c)) == one.has(flow.head(d))

  cuts_join(flow, a, b, c)
  cuts_join(flow, c, d, a)
  if one.has(flow.head(c)) == one.has(flow.head(d)) { return }

  // Of the four corners that the two sets make, this one is next to `c` and away from `a`.
  corner = nodes_where(flow.node_count, node => {
    one.has(node) == one.has(flow.head(c)) and other.has(node) != other.has(flow.head(a))
  })

  if other.has(flow.head(a)) == other.has(flow.head(b)) {
    no_link_crosses_alone(flow, c, corner)
  } else {
    is_cut_by(flow, b, c, corner)  // Then all four would be on the same cycles.
  }
}
