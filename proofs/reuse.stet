// The lemmas behind reusing junctions.

part of regions

proof fn boundary_says_if_only(graph: FlowGraph, boundary: Boundary, nodes: [Int]) {
  require graph.is_boundary(boundary, nodes)
  claim (any entry: Link { graph.is_only_way_in(entry, nodes) }) == (boundary.ways_in.size == 1)
  claim (any exit: Link { graph.is_only_way_out(exit, nodes) }) == (boundary.ways_out.size == 1)

  if boundary.ways_in.size == 1 { prove graph.is_only_way_in(boundary.ways_in[0], nodes) }
  if boundary.ways_out.size == 1 { prove graph.is_only_way_out(boundary.ways_out[0], nodes) }
}
