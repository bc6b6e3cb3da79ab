// Finds the nested regions of a flow graph that have one way in and one way out.

pub module

import ./cycles
import ./flow

pub type FlowGraph = flow.FlowGraph
pub type GraphError = flow.GraphError
pub type Link = flow.Link
pub type Strays = flow.Strays

// Sorts every link into a group with those that lie on exactly the same cycles. Each group is in
// the order that a route first takes its links, and the first group begins with the closing link.
pub fn cycle_groups(graph: FlowGraph) -> List<List<Link>> fails Strays {
  strays = graph.strays()
  if not strays.is_empty() { fail strays }
  cycles.groups(graph)
}
