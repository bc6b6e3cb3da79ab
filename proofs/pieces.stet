// The lemmas behind lifting a piece out and putting one in.

part of regions

proof fn boundary_says_if_liftable(graph: FlowGraph, boundary: Boundary, selection: [Int]) {
  require graph.is_boundary(boundary, selection)
  claim graph.is_liftable(selection) == (boundary.ways_in.size == 1 and boundary.ways_out.size == 1)

  prove (boundary.ways_in.size == 1)
      == any entry: Link { graph.is_only_way_in(entry, selection) } by {
    if boundary.ways_in.size > 0 { prove graph.enters(boundary.ways_in[0], selection) }
    if boundary.ways_in.size > 1 { prove graph.enters(boundary.ways_in[1], selection) }
  }

  prove (boundary.ways_out.size == 1)
      == any exit: Link { graph.is_only_way_out(exit, selection) } by {
    if boundary.ways_out.size > 0 { prove graph.leaves(boundary.ways_out[0], selection) }
    if boundary.ways_out.size > 1 { prove graph.leaves(boundary.ways_out[1], selection) }
  }
}
