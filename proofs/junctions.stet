// The lemmas behind adding junctions.

part of regions

proof fn boundary_says_if_several(graph: FlowGraph, boundary: Boundary, selection: [Int]) {
  require graph.is_boundary(boundary, selection)
  claim has_several_ways_in(graph, selection) == (boundary.ways_in.size > 1)
  claim has_several_ways_out(graph, selection) == (boundary.ways_out.size > 1)

  if boundary.ways_in.size > 1 {
    prove graph.enters(boundary.ways_in[0], selection), graph.enters(boundary.ways_in[1], selection)
  }

  if boundary.ways_out.size > 1 {
    prove graph.leaves(boundary.ways_out[0], selection),
      graph.leaves(boundary.ways_out[1], selection)
  }
}
