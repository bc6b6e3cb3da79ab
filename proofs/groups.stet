// Why a search from the start meets each group's links in order.

part of cycles

// Whether no edge is listed twice, and each leaves the start or follows on from an earlier one.
spec fn is_search_order(flow: FlowGraph, edges: [Int]) -> Bool {
  (every edge in edges { 0 <= edge < flow.edges.size })
    and (every at in 0..edges.size {
      every earlier in 0..at { edges[earlier] != edges[at] }
    })
    and every at in 0..edges.size {
      flow.tail(:edge(edges[at])) == flow.start or any earlier in 0..at {
        flow.head(:edge(edges[earlier])) == flow.tail(:edge(edges[at]))
      }
    }
}

// The search can't meet the way out of some nodes before it has taken their only way in.
proof fn earlier_link_encloses(flow: FlowGraph, edges: [Int], link: Link, at: Int) {
  require flow.is_all_on_routes(), is_search_order(flow, edges), 0 <= at < edges.size
  require link is :closing or any earlier in 0..at { link == :edge(edges[earlier]) }
  require cuts.is_cut(flow, link, :edge(edges[at]))
  claim encloses(flow, link, :edge(edges[at]))

  later = Link.edge(edges[at])
  chains.cut_encloses(flow, link, later)
  if encloses(flow, later, link) {
    prove every earlier in 0..at {
      not chains.between(flow, later, link).has(flow.tail(:edge(edges[earlier])))
    }
  }
}
