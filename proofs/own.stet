// A step's own nodes, and the chains that run between them.

import ../flow { FlowGraph, Link, NodeSet, no_way_in, nodes_where }
import ./chains { are_chains, between, encloses }
import ./cuts { is_cut }
import ./steps { are_apart, is_inside, is_step, is_subset }

// Whether a node is in a step, and not between any two links inside it.
pub spec fn is_own(flow: FlowGraph, entry: Link, exit: Link, node: Int) -> Bool {
  opaque

  claim if result {
    is_step(flow, entry, exit) and between(flow, entry, exit).has(node)
  }

  is_step(flow, entry, exit) and between(flow, entry, exit).has(node) and every first: Link {
    every last: Link {
      if is_inside(flow, first, between(flow, entry, exit)) and encloses(flow, first, last) {
        not between(flow, first, last).has(node)
      }
    }
  }
}

pub spec fn first_of(groups: [List<Link>], g: Int) -> Link {
  if 0 <= g < groups.size and groups[g].size > 0 { groups[g][0] } else { :closing }
}

pub spec fn last_of(groups: [List<Link>], g: Int) -> Link {
  if 0 <= g < groups.size and groups[g].size > 0 { groups[g][groups[g].size - 1] } else { :closing }
}

// Whether a node is between a group's first link and its last.
pub spec fn is_in_group(flow: FlowGraph, groups: [List<Link>], g: Int, node: Int) -> Bool {
  0 <= g < groups.size
    and groups[g].size > 1
    and between(flow, first_of(groups, g), last_of(groups, g)).has(node)
}

// Whether a group starts at one of a step's own nodes, and stays in the step.
pub spec fn is_inner(
  flow: FlowGraph,
  groups: [List<Link>],
  entry: Link,
  exit: Link,
  g: Int,
) -> Bool {
  0 < g < groups.size
    and first_of(groups, g) is :edge(_)
    and first_of(groups, g) != exit
    and is_own(flow, entry, exit, flow.tail(first_of(groups, g)))
}

pub proof fn ends_are_own(flow: FlowGraph, entry: Link, exit: Link) {
  require flow.is_all_on_routes(), is_step(flow, entry, exit)
  claim flow.has_link(entry), flow.has_link(exit)
  claim is_own(flow, entry, exit, flow.head(entry)), is_own(flow, entry, exit, flow.tail(exit))

  prove every first: Link {
    every last: Link {
      if is_inside(flow, first, between(flow, entry, exit)) and encloses(flow, first, last) {
        not between(flow, first, last).has(flow.head(entry))
          and not between(flow, first, last).has(flow.tail(exit))
      }
    }
  } by {
    steps.nest(flow, entry, exit, first, last)
  }
}

// Of the edges that leave a step's own nodes, just the exit isn't the first of its group.
pub proof fn edge_starts_group(
  flow: FlowGraph,
  groups: [List<Link>],
  entry: Link,
  exit: Link,
  link: Link,
) {
  require are_chains(flow, groups), flow.has_link(link), link is :edge(_)
  require is_own(flow, entry, exit, flow.tail(link))
  claim (link != exit) == any g in 0..groups.size { first_of(groups, g) == link }

  chains.enclosing_links_are_a_cut(flow, entry, exit)
  prove every g in 0..groups.size {
    if groups[g].has(link) { (groups[g][0] == link) == (link != exit) }
  } by {
    first = groups[g][0]
    steps.group_has_its_cuts(flow, groups, g)
    if link == exit {
      // The entry is in the same group, and can't come after the exit as well as before it.
      cuts.cuts_join(flow, entry, exit, exit)
      if first == link { steps.join_in_a_row(flow, entry, exit, entry) }
    } else if first != link {
      if not is_cut(flow, entry, first) { steps.nest(flow, entry, exit, first, link) }
    }
  }
}

// An inner group stays inside its step, has none of its own nodes, and comes back to one.
pub proof fn inner_group_returns(
  flow: FlowGraph,
  groups: [List<Link>],
  entry: Link,
  exit: Link,
  g: Int,
) {
  require are_chains(flow, groups), is_inner(flow, groups, entry, exit, g)
  claim is_inside(flow, first_of(groups, g), between(flow, entry, exit))
  claim is_inside(flow, last_of(groups, g), between(flow, entry, exit))
  claim is_own(flow, entry, exit, flow.head(last_of(groups, g)))
  claim every node in 0..flow.node_count {
    if is_in_group(flow, groups, g, node) {
      between(flow, entry, exit).has(node) and not is_own(flow, entry, exit, node)
    }
  }

  first = first_of(groups, g)
  last = last_of(groups, g)
  step = between(flow, entry, exit)
  if groups[g].size > 1 { steps.nest(flow, entry, exit, first, last) }
  prove every a: Link {
    every b: Link {
      if is_inside(flow, a, step) and encloses(flow, a, b) {
        not between(flow, a, b).has(flow.head(last))
      }
    }
  } by {
    group_ends_outside(flow, groups, g, a, b)
  }
}

// Two links that are on the same cycles enclose nodes in the order that their group has them.
proof fn group_holds_its_parts(flow: FlowGraph, groups: [List<Link>], g: Int, a: Link, b: Link) {
  require are_chains(flow, groups), 0 < g < groups.size, groups[g].has(a), encloses(flow, a, b)
  claim groups[g].size > 1
  claim is_subset(flow, between(flow, a, b), between(flow, first_of(groups, g), last_of(groups, g)))

  steps.group_has_its_cuts(flow, groups, g)
  chains.enclosing_links_are_a_cut(flow, a, b)
  from = groups[g].find(a) else return
  to = groups[g].find(b) else return
  if to < from {
    steps.join_in_a_row(flow, a, b, a)
  } else {
    steps.group_is_run(flow, groups, g)
    steps.run_holds_its_parts(flow, groups[g], from, to)
  }
}

// If a group ends between two links, then it also starts between them.
proof fn group_ends_outside(flow: FlowGraph, groups: [List<Link>], g: Int, a: Link, b: Link) {
  require are_chains(flow, groups), 0 < g < groups.size, encloses(flow, a, b)
  require between(flow, a, b).has(flow.head(last_of(groups, g)))
  claim between(flow, a, b).has(flow.tail(first_of(groups, g)))

  first = first_of(groups, g)
  last = last_of(groups, g)
  if groups[g].has(a) {
    group_holds_its_parts(flow, groups, g, a, b)
  } else if groups[g].size > 1 {
    steps.nest(flow, a, b, first, last)
  }
}

pub proof fn inner_groups_are_apart(
  flow: FlowGraph,
  groups: [List<Link>],
  entry: Link,
  exit: Link,
  g: Int,
  h: Int,
) {
  require are_chains(flow, groups), g != h
  require is_inner(flow, groups, entry, exit, g), is_inner(flow, groups, entry, exit, h)
  require groups[g].size > 1, groups[h].size > 1
  claim every node in 0..flow.node_count {
    not (is_in_group(flow, groups, g, node) and is_in_group(flow, groups, h, node))
  }

  inner_group_returns(flow, groups, entry, exit, g)
  inner_group_returns(flow, groups, entry, exit, h)
  prove first_of(groups, g) != first_of(groups, h)
  unfold encloses(flow, first_of(groups, g), last_of(groups, g))
  unfold encloses(flow, first_of(groups, h), last_of(groups, h))
  no_way_in(flow, nodes_where(flow.node_count, node => {
    is_in_group(flow, groups, g, node) and is_in_group(flow, groups, h, node)
  }))
}

spec fn is_beyond(
  flow: FlowGraph,
  groups: [List<Link>],
  entry: Link,
  exit: Link,
  found: NodeSet,
  node: Int,
) -> Bool {
  any g in 0..groups.size {
    is_inner(flow, groups, entry, exit, g)
      and found.has(flow.tail(first_of(groups, g)))
      and is_in_group(flow, groups, g, node)
  }
}

// A search from the entry that jumps over each inner group finds all of a step's own nodes, and
// every other node of the step is in one of those groups.
pub proof fn search_finds_own_nodes(
  flow: FlowGraph,
  groups: [List<Link>],
  entry: Link,
  exit: Link,
  found: NodeSet,
) {
  require are_chains(flow, groups), found.has(flow.head(entry))
  require every node in 0..flow.node_count {
    if found.has(node) { is_own(flow, entry, exit, node) }
  }

  require every g in 0..groups.size {
    if is_inner(flow, groups, entry, exit, g) and found.has(flow.tail(first_of(groups, g))) {
      found.has(flow.head(last_of(groups, g)))
    }
  }

  claim every node in 0..flow.node_count { found.has(node) == is_own(flow, entry, exit, node) }
  claim is_shared_out(flow, groups, entry, exit)

  missed = nodes_where(flow.node_count, node => {
    between(flow, entry, exit).has(node)
      and not found.has(node)
      and not is_beyond(flow, groups, entry, exit, found, node)
  })

  prove every e in 0..flow.edges.size {
    if missed.has(flow.head(:edge(e))) { missed.has(flow.tail(:edge(e))) }
  } by {
    if found.has(flow.tail(:edge(e))) { edge_starts_group(flow, groups, entry, exit, :edge(e)) }
    prove every g in 0..groups.size {
      if is_inner(flow, groups, entry, exit, g) and found.has(flow.tail(first_of(groups, g))) {
        first_of(groups, g) != :edge(e) and not is_in_group(flow, groups, g, flow.tail(:edge(e)))
      }
    } by {
      unfold encloses(flow, first_of(groups, g), last_of(groups, g))
    }
  }

  no_way_in(flow, missed)
}

// Whether each node of a step is its own, or is in an inner group.
pub spec fn is_shared_out(flow: FlowGraph, groups: [List<Link>], entry: Link, exit: Link) -> Bool {
  opaque
  every node in 0..flow.node_count {
    if between(flow, entry, exit).has(node) and not is_own(flow, entry, exit, node) {
      any g in 0..groups.size {
        is_inner(flow, groups, entry, exit, g) and is_in_group(flow, groups, g, node)
      }
    }
  }
}

// Whatever two links enclose inside a step is all in one inner group.
pub proof fn inner_group_holds(
  flow: FlowGraph,
  groups: [List<Link>],
  entry: Link,
  exit: Link,
  a: Link,
  b: Link,
) {
  require are_chains(flow, groups),
    is_step(flow, entry, exit),
    is_shared_out(flow, groups, entry, exit)
  require encloses(flow, a, b), is_inside(flow, a, between(flow, entry, exit))
  claim any g in 0..groups.size {
    is_inner(flow, groups, entry, exit, g)
      and groups[g].size > 1
      and is_subset(
        flow,
        between(flow, a, b),
        between(flow, first_of(groups, g), last_of(groups, g)),
      )
  }

  prove every g in 1..groups.size {
    if is_in_group(flow, groups, g, flow.head(a)) {
      is_subset(flow, between(flow, a, b), between(flow, first_of(groups, g), last_of(groups, g)))
    }
  } by {
    if groups[g].has(a) {
      group_holds_its_parts(flow, groups, g, a, b)
    } else {
      steps.nest(flow, first_of(groups, g), last_of(groups, g), a, b)
    }
  }
}
