import regions { FlowGraph, PutError, Strays, lift, put_in }
import ./samples { drawing_of, drawings, flow_of, one_choice, random_drawing, selections, written }

fn repeating_host() -> FlowGraph { written(2, "0>0 0>1", 0, 1) }

fn with_dead_end() -> FlowGraph { written(3, "0>1 0>2", 0, 1) }

test "a piece goes back in at its stand-in" {
  lifted = lift(one_choice(), [4, 2, 1, 3, 2])
  placed = put_in(lifted.rest.graph, 2, lifted.piece.graph)
  expect drawing_of(placed.graph) == drawing_of(written(6, "0>2 5>1 2>3 2>4 3>5 4>5", 0, 1))
  expect placed.new_nodes == [2, 3, 4, 5]
}

test "a self-loop repeats the whole piece, whose start is the new start" {
  placed = put_in(repeating_host(), 0, written(3, "2>0 0>1", 2, 1))
  expect drawing_of(placed.graph) == drawing_of(written(4, "2>3 2>1 3>0 0>2", 3, 1))
  expect placed.new_nodes == [0, 2, 3]
}

test "a graph can replace one of its own nodes" {
  host = repeating_host()
  expect drawing_of(put_in(host, 1, host).graph) == drawing_of(written(3, "0>0 0>1 1>1 1>2", 0, 2))
}

test "only a node of the host can be replaced" {
  node = each(2, -1, Int.max_value())
  expect put_in(repeating_host(), node, written(3, "2>0 0>1", 2, 1)) fails :unknown_node(node)
}

test "strays are reported first, and the host's before the piece's" {
  node = each(0, 9)
  in_piece = PutError.piece_has_strays(Strays { unreachable: [], dead_ends: [2] })
  expect put_in(repeating_host(), node, with_dead_end()) fails in_piece
  expect "{in_piece}".starts_with("in the piece, some nodes are on no route")

  in_host = PutError.host_has_strays(Strays { unreachable: [1], dead_ends: [] })
  expect put_in(written(2, "1>0", 0, 0), node, with_dead_end()) fails in_host
  expect "{in_host}".starts_with("in the host, some nodes are on no route")
}

test "putting a piece in gives the model's graph, which has no stray" {
  samples = drawings(100, 8)
  for at, host in samples {
    for node in host.nodes() {
      // Small pieces have every kind of start and end, and random ones don't start at node 0.
      for piece in [host, samples[(at + node) % 50], random_drawing(at + node, 5)] {
        placed = put_in(flow_of(host), node, flow_of(piece))
        expect drawing_of(placed.graph) == host.with_piece(node, piece)
        expect placed.new_nodes == host.numbers_for(node, piece)
        expect not drawing_of(placed.graph).has_strays()
      }
    }
  }
}

test "lifting a piece and putting it back gives the same graph, apart from numbering" {
  for drawing in drawings(100, 9) {
    for selection in selections(drawing).filter(nodes => drawing.has_one_way_in_and_out(nodes)) {
      lifted = lift(flow_of(drawing), selection)
      back = put_in(lifted.rest.graph, lifted.stand_in, lifted.piece.graph).graph
      old_nodes = lifted.rest.old_nodes + lifted.piece.old_nodes
      old_edges = lifted.rest.old_edges + lifted.piece.old_edges
      expect back.node_count == drawing.node_count and old_nodes.sorted() == drawing.nodes()
      expect old_edges.sorted() == List.filled_by(drawing.edges.size, e => e)
      expect back.edges.map(edge => (old_nodes[edge.0], old_nodes[edge.1]))
        == old_edges.map(e => drawing.edges[e])
      expect old_nodes[back.start] == drawing.start and old_nodes[back.end] == drawing.end
    }
  }
}
