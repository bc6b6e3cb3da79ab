// The nodes between two links, which have the first as their only way in and the second as their
// only way out.

import ../flow { FlowGraph, Link, NodeSet, no_way_in, no_way_out, nodes_where }
import ./cuts { cuts_off, is_cut }

pub spec fn goes_in(flow: FlowGraph, link: Link, set: NodeSet) -> Bool {
  set.has(flow.head(link)) and (link is :closing or not set.has(flow.tail(link)))
}

pub spec fn comes_out(flow: FlowGraph, link: Link, set: NodeSet) -> Bool {
  set.has(flow.tail(link)) and (link is :closing or not set.has(flow.head(link)))
}

// Whether `entry` is the only way into a set, and `exit` is the only way out.
pub spec fn bounds(flow: FlowGraph, entry: Link, exit: Link, set: NodeSet) -> Bool {
  flow.has_link(entry)
    and flow.has_link(exit)
    and goes_in(flow, entry, set)
    and comes_out(flow, exit, set)
    and set.has(flow.start) == (entry is :closing)
    and set.has(flow.end) == (exit is :closing)
    and every link: Link {
      if flow.has_link(link) {
        goes_in(flow, link, set) == (link == entry) and comes_out(flow, link, set) == (link == exit)
      }
    }
}

spec fn is_between(flow: FlowGraph, entry: Link, exit: Link, node: Int) -> Bool {
  any set: NodeSet { bounds(flow, entry, exit, set) and set.has(node) }
}

pub spec fn between(flow: FlowGraph, entry: Link, exit: Link) -> NodeSet {
  opaque

  claim result.flags.size == flow.node_count

  nodes_where(flow.node_count, node => is_between(flow, entry, exit, node))
}

// Whether there are any nodes between two links.
pub spec fn encloses(flow: FlowGraph, entry: Link, exit: Link) -> Bool {
  opaque
  bounds(flow, entry, exit, between(flow, entry, exit))
}

proof fn only_one_set(flow: FlowGraph, entry: Link, exit: Link, one: NodeSet, other: NodeSet) {
  require flow.is_all_on_routes(), bounds(flow, entry, exit, one), bounds(flow, entry, exit, other)
  claim every node in 0..flow.node_count { one.has(node) == other.has(node) }

  no_way_in(flow, nodes_where(flow.node_count, node => one.has(node) != other.has(node)))
}

pub proof fn encloses_set(flow: FlowGraph, entry: Link, exit: Link, set: NodeSet) {
  require flow.is_all_on_routes(), bounds(flow, entry, exit, set)
  claim encloses(flow, entry, exit)
  claim every node in 0..flow.node_count { between(flow, entry, exit).has(node) == set.has(node) }

  prove every other: NodeSet {
    if bounds(flow, entry, exit, other) {
      every node in 0..flow.node_count { set.has(node) == other.has(node) }
    }
  } by {
    only_one_set(flow, entry, exit, set, other)
  }
}

pub proof fn enclosing_links_are_a_cut(flow: FlowGraph, entry: Link, exit: Link) {
  require encloses(flow, entry, exit)
  claim is_cut(flow, entry, exit)
}

// The links of a cut enclose some nodes in one order or the other, and in both if one is the
// closing link.
pub proof fn cut_encloses(flow: FlowGraph, a: Link, b: Link) {
  require flow.is_all_on_routes(), is_cut(flow, a, b), a != b
  claim encloses(flow, a, b) or encloses(flow, b, a)
  claim if a is :closing or b is :closing { encloses(flow, a, b) }

  prove every set: NodeSet {
    if cuts_off(flow, a, b, set) {
      encloses(flow, a, b) or (encloses(flow, b, a) and a is not :closing and b is not :closing)
    }
  } by {
    cuts.cut_goes_both_ways(flow, a, b, set)
    after_a = nodes_where(flow.node_count, node => set.has(node) == set.has(flow.head(a)))
    after_b = nodes_where(flow.node_count, node => set.has(node) == set.has(flow.head(b)))
    prove flow.head(:closing) == flow.start, flow.tail(:closing) == flow.end
    if a is :closing or b is :closing or not after_a.has(flow.start) {
      encloses_set(flow, a, b, after_a)
    } else {
      encloses_set(flow, b, a, after_b)
    }
  }
}

// Whether each group has all the links of one cut, in an order in which any two enclose some nodes.
pub spec fn are_chains(flow: FlowGraph, groups: [List<Link>]) -> Bool {
  flow.is_all_on_routes()
    and groups.size > 0
    and (every group in groups { group.size > 0 })
    and groups[0][0] is :closing
    and (every link: Link {
      flow.has_link(link) == any group in groups { group.has(link) }
    })
    and (every g in 0..groups.size {
      every h in 0..groups.size {
        every a in groups[g] {
          every b in groups[h] { is_cut(flow, a, b) == (g == h) }
        }
      }
    })
    and every group in groups {
      is_chain(flow, group) and group[1..].all(link => link is not :closing)
    }
}

pub spec fn is_chain(flow: FlowGraph, links: [Link]) -> Bool {
  every later in 0..links.size {
    every earlier in 0..later { encloses(flow, links[earlier], links[later]) }
  }
}
