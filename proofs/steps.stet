// How the nodes between one pair of links relate to those between another.

import ../flow { FlowGraph, Link, NodeSet, no_way_in, nodes_where }
import ./chains { are_chains, between, bounds, encloses, encloses_set, is_chain }
import ./cuts { cuts_off, is_cut }

pub spec fn is_inside(flow: FlowGraph, link: Link, set: NodeSet) -> Bool {
  link is :edge(_) and flow.has_link(link) and set.has(flow.tail(link)) and set.has(flow.head(link))
}

pub spec fn is_subset(flow: FlowGraph, inner: NodeSet, outer: NodeSet) -> Bool {
  every node in 0..flow.node_count {
    if inner.has(node) { outer.has(node) }
  }
}

pub spec fn are_apart(flow: FlowGraph, one: NodeSet, other: NodeSet) -> Bool {
  every node in 0..flow.node_count { not (one.has(node) and other.has(node)) }
}

// When one set's way out is another's way in, together they have one way in and one way out.
pub proof fn join_in_a_row(flow: FlowGraph, a: Link, b: Link, c: Link) {
  require flow.is_all_on_routes(), encloses(flow, a, b), encloses(flow, b, c), b is :edge(_)
  claim encloses(flow, a, c), are_apart(flow, between(flow, a, b), between(flow, b, c))
  claim every node in 0..flow.node_count {
    between(flow, a, c).has(node)
      == (between(flow, a, b).has(node) or between(flow, b, c).has(node))
  }

  one = between(flow, a, b)
  other = between(flow, b, c)
  either = nodes_where(flow.node_count, node => one.has(node) or other.has(node))
  if a is :edge(_) and other.has(flow.tail(a)) { no_way_in(flow, either) }
  no_way_in(flow, nodes_where(flow.node_count, node => one.has(node) and other.has(node)))
  encloses_set(flow, a, c, either)
}

// If a link is inside some nodes, so is all that it encloses with another, unless it's on the same
// cycles as their entry.
pub proof fn nest(flow: FlowGraph, a: Link, b: Link, c: Link, d: Link) {
  require flow.is_all_on_routes(), encloses(flow, a, b), encloses(flow, c, d)
  require not is_cut(flow, a, c)
  require is_inside(flow, c, between(flow, a, b)) or is_inside(flow, d, between(flow, a, b))
  claim is_inside(flow, c, between(flow, a, b)), is_inside(flow, d, between(flow, a, b))
  claim is_subset(flow, between(flow, c, d), between(flow, a, b))
  claim not between(flow, c, d).has(flow.head(a)), not between(flow, c, d).has(flow.tail(b))

  outer = between(flow, a, b)
  inner = between(flow, c, d)
  cuts.cuts_do_not_cross(flow, a, b, outer, c, d, inner)
  cuts.all_or_nothing(flow, nodes_where(flow.node_count, node => {
    not outer.has(node) and inner.has(node) != inner.has(flow.head(a))
  }))
}

// A *step* runs from a link to the next one on the same cycles.
pub spec fn is_step(flow: FlowGraph, entry: Link, exit: Link) -> Bool {
  opaque
  encloses(flow, entry, exit) and every link: Link {
    if is_inside(flow, link, between(flow, entry, exit)) { not is_cut(flow, entry, link) }
  }
}

// Whether a chain has at least one step, and skips no link.
pub spec fn is_run(flow: FlowGraph, chain: [Link]) -> Bool {
  chain.size >= 2
    and is_chain(flow, chain)
    and (every at in 1..chain.size - 1 { chain[at] is :edge(_) })
    and every at in 1..chain.size { is_step(flow, chain[at - 1], chain[at]) }
}

proof fn whole_chain_is_run(flow: FlowGraph, chain: [Link]) {
  require flow.is_all_on_routes(), chain.size >= 2, is_chain(flow, chain)
  require every at in 1..chain.size - 1 { chain[at] is :edge(_) }
  require every link: Link {
    every member in chain {
      if is_cut(flow, member, link) { chain.has(link) }
    }
  }

  claim is_run(flow, chain)

  prove every at in 1..chain.size {
    every other in 0..chain.size {
      not is_inside(flow, chain[other], between(flow, chain[at - 1], chain[at]))
    }
  } by {
    if other < at - 1 {
      join_in_a_row(flow, chain[other], chain[at - 1], chain[at])
    } else if other > at {
      join_in_a_row(flow, chain[at - 1], chain[at], chain[other])
    }
  }
}

pub proof fn group_has_its_cuts(flow: FlowGraph, groups: [List<Link>], g: Int) {
  require are_chains(flow, groups), 0 <= g < groups.size
  claim every link: Link {
    every member in groups[g] { is_cut(flow, member, link) == groups[g].has(link) }
  }

  claim every link in groups[g] { flow.has_link(link) }
  claim every at in 0..groups[g].size { (groups[g][at] is :closing) == (g == 0 and at == 0) }
}

pub proof fn group_is_run(flow: FlowGraph, groups: [List<Link>], g: Int) {
  require are_chains(flow, groups), 0 <= g < groups.size, groups[g].size >= 2
  claim is_run(flow, groups[g])

  whole_chain_is_run(flow, groups[g])
}

// The first group runs all the way round to the closing link, and so encloses every node.
pub proof fn outermost_is_run(flow: FlowGraph, groups: [List<Link>]) {
  require are_chains(flow, groups)
  claim is_run(flow, groups[0] + [Link.closing])
  claim every node in 0..flow.node_count { between(flow, :closing, :closing).has(node) }

  encloses_set(flow, :closing, :closing, nodes_where(flow.node_count, _ => true))
  prove every link in groups[0] { encloses(flow, link, :closing) } by {
    if link is :edge(_) { chains.cut_encloses(flow, link, :closing) }
  }

  whole_chain_is_run(flow, groups[0] + [Link.closing])
}

// A run's first and last links enclose whatever any two of its links do.
pub proof fn run_holds_its_parts(flow: FlowGraph, chain: [Link], from: Int, to: Int) {
  require flow.is_all_on_routes(), is_run(flow, chain), 0 <= from < to < chain.size
  claim is_subset(
    flow,
    between(flow, chain[from], chain[to]),
    between(flow, chain[0], chain[chain.size - 1]),
  )

  if from > 0 { join_in_a_row(flow, chain[0], chain[from], chain[to]) }
  if to < chain.size - 1 {
    join_in_a_row(flow, chain[0], chain[to], chain[chain.size - 1])
  }
}
