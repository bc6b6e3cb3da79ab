// Finds the nested regions of a flow graph that have one way in and one way out.

pub module

part inside
part junctions
part laws
part pieces
part reuse
part proofs/inside
part proofs/junctions
part proofs/pieces
part proofs/reuse

import ./audit
import ./cycles
import ./flow { NodeSet, nodes_where }
import ./kinds
import ./nesting
import ./proofs/chains
import ./proofs/cuts
import ./proofs/lifting
import ./proofs/steps
import ./proofs/tree as shape

pub type Boundary = flow.Boundary
pub type FlowGraph = flow.FlowGraph
pub type GraphError = flow.GraphError
pub type Kind = kinds.Kind
pub type Link = flow.Link
pub type Region = nesting.Region
pub type SelectionError = flow.SelectionError
pub type Strays = flow.Strays

// Sorts every link into a group with those that lie on exactly the same cycles. Each group is in
// the order that a route first takes its links, and the first group begins with the closing link.
pub fn cycle_groups(graph: FlowGraph) -> List<List<Link>> fails Strays {
  claim never panics
  claim terminates
  claim succeeds == graph.is_all_on_routes()
  claim if fails Strays(found) { graph.are_strays(found) }

  // Each link is listed once.
  claim if succeeds {
    (every link: Link {
      graph.has_link(link) == any group in result { group.has(link) }
    }) and every group in result { group.size > 0 and flow.has_no_repeats(group) }
  }

  // Two links are in the same group exactly when they lie on the same cycles.
  claim if succeeds {
    every g in 0..result.size {
      every h in 0..result.size {
        every a in result[g] {
          every b in result[h] { graph.are_on_same_cycles(a, b) == (g == h) }
        }
      }
    }
  }

  // The same in the terms that `analyze` needs, with the order of each group.
  claim if succeeds { chains.are_chains(graph, result) }

  prove every a: Link {
    every b: Link {
      if graph.is_all_on_routes() and graph.has_link(a) and graph.has_link(b) {
        graph.are_on_same_cycles(a, b) == cuts.is_cut(graph, a, b)
      }
    }
  } by {
    cuts.same_cycles_are_cuts(graph, a, b)
  }

  strays = graph.strays()
  if not strays.is_empty() { fail strays }
  groups = cycles.groups(graph)

  // A link encloses nothing with itself, unless it's the closing link.
  prove every group in groups { flow.has_no_repeats(group) } by {
    prove every later in 1..group.size {
      every earlier in 0..later { group[earlier] != group[later] }
    } by {
      unfold chains.encloses(graph, group[earlier], group[later])
    }
  }

  groups
}

// The regions of a graph. A region's id is its index in `regions`. The root, which holds every
// node, is 0, and each region's descendants come straight after it.
pub type Tree {
  pub readonly graph: FlowGraph,
  pub readonly regions: List<Region>,
  order: List<Int>,
  positions: List<Int>,
  owners: List<Int>,
} where regions.size > 0
  claim audit.is_sound(@graph, nesting.Layout {
    regions: @regions,
    order: @order,
    positions: @positions,
    owners: @owners,
  })
  claim nesting.is_complete(@graph, nesting.Layout {
    regions: @regions,
    order: @order,
    positions: @positions,
    owners: @owners,
  })

spec fn Tree.layout(self) -> nesting.Layout {
  nesting.Layout { regions: @regions, order: @order, positions: @positions, owners: @owners }
}

// Builds the tree of a graph's regions, in close to linear time.
pub fn analyze(take graph: FlowGraph) -> Tree fails Strays {
  claim never panics
  claim terminates
  claim succeeds == graph.is_all_on_routes()
  claim if fails Strays(found) { graph.are_strays(found) }
  claim if succeeds { identical(result.graph, graph) }

  layout = nesting.lay_out(graph, cycle_groups(graph))
  proof audit.complete_layout_is_sound(graph, layout)
  if not audit.passes(graph, layout) { panic("the regions that were found failed their audit") }
  nesting.Layout { regions, order, positions, owners } = take layout
  Tree { graph, regions, order, positions, owners }
}

// All the nodes in a region: its own, and then each child's.
pub fn Tree.nodes(self, id: Int) -> [Int] {
  require 0 <= id < @regions.size
  claim never panics
  claim result.size > 0, every node in result { @graph.has_node(node) }
  claim every later in 0..result.size {
    every earlier in 0..later { result[earlier] != result[later] }
  }

  @order[@regions[id].first..@regions[id].limit]
}

// The nodes that are in a region and in none of its children, in rising order.
pub fn Tree.own_nodes(self, id: Int) -> [Int] {
  require 0 <= id < @regions.size
  claim never panics
  claim every node: Int {
    result.has(node)
      == (@nodes(id).has(node)
        and every child in @regions[id].children { not @nodes(child).has(node) })
  }

  claim every later in 0..result.size {
    every earlier in 0..later { result[earlier] < result[later] }
  }

  proof shape.own_nodes_come_first(@graph, @layout(), id)
  proof shape.own_nodes_are_in_no_child(@graph, @layout(), id)
  region = @regions[id]
  child = region.children.first() else return @nodes(id)
  @order[region.first..@regions[child].first]
}

pub spec fn Tree.is_selection(self, nodes: [Int]) -> Bool { @graph.is_selection(nodes) }

pub spec fn Tree.is_fault_of(self, error: SelectionError, selection: [Int]) -> Bool {
  @graph.is_fault_of(error, selection)
}

// The smallest region that holds all of a selection.
pub fn Tree.enclosing(self, selection: [Int]) -> Int fails SelectionError {
  claim never panics
  claim terminates
  claim succeeds == @is_selection(selection)
  claim if fails SelectionError(error) { @is_fault_of(error, selection) }

  // This stands alone, since an importer's guards can only use a short claim.
  claim if succeeds { 0 <= result < @regions.size }

  claim if succeeds { @holds_all(result, selection) }
  claim if succeeds {
    every other in 0..@regions.size {
      if @holds_all(other, selection) { @holds_all(other, @nodes(result)) }
    }
  }

  claim if succeeds {
    every later in result + 1..@regions.size { not @holds_all(later, selection) }
  }

  @graph.check_selection(selection)
  proof audit.owner_is_last(@layout(), @graph.node_count, selection[0])
  var id = @owners[selection[0]]
  for at, node in selection {
    // The climb starts from the last region that holds the first node, and skips none that does.
    invariant every later in id + 1..@regions.size { not @holds_all(later, selection) }

    while not @holds(id, node) {
      invariant 0 <= id < @regions.size
        and @holds(id, selection[0])
        and @holds_all(id, selection[..at])
      decreases id

      id = @regions[id].parent else panic("the root holds every node")
    }
  }

  proof audit.earlier_regions_nest(@regions, @graph.node_count, id)
  id
}

pub spec fn Tree.holds_all(self, id: Int, nodes: [Int]) -> Bool {
  0 <= id < @regions.size
    and every node in nodes { 0 <= node < @graph.node_count and @holds(id, node) }
}

// Whether a node is in a region, either as its own or as a descendant's.
pub fn Tree.holds(self, id: Int, node: Int) -> Bool {
  require 0 <= id < @regions.size, 0 <= node < @graph.node_count
  claim never panics
  claim result == @nodes(id).has(node)

  @regions[id].covers(@positions[node])
}

// Whether a selection can be lifted out whole, which takes exactly one way in and one way out. Any
// region can, and so can any unbroken part of a sequence.
pub fn Tree.can_lift(self, selection: [Int]) -> Bool fails SelectionError {
  claim never panics
  claim terminates
  claim succeeds == @is_selection(selection)
  claim if fails SelectionError(error) { @is_fault_of(error, selection) }
  claim if succeeds { result == @graph.is_liftable(selection) }

  boundary = @boundary(selection)
  proof boundary_says_if_liftable(@graph, boundary, selection)
  boundary.ways_in.size == 1 and boundary.ways_out.size == 1
}

// The links that would be cut if a selection were lifted out.
pub fn Tree.boundary(self, selection: [Int]) -> Boundary fails SelectionError {
  claim never panics
  claim terminates
  claim succeeds == @is_selection(selection)
  claim if fails SelectionError(error) { @is_fault_of(error, selection) }
  claim if succeeds {
    every link: Link {
      result.ways_in.has(link) == @graph.enters(link, selection)
        and result.ways_out.has(link) == @graph.leaves(link, selection)
    }
  }

  claim if succeeds {
    flow.has_no_repeats(result.ways_in) and flow.has_no_repeats(result.ways_out)
  }

  @graph.check_selection(selection)
  @graph.boundary(selection)
}

// The fewest nodes that include a selection and can be lifted out whole. They're the enclosing
// region's, or if that's a sequence, just the part of it that the selection spans.
pub fn Tree.widen(self, selection: [Int]) -> [Int] fails SelectionError {
  from self
  claim never panics
  claim terminates
  claim succeeds == @is_selection(selection)
  claim if fails SelectionError(error) { @is_fault_of(error, selection) }
  claim if succeeds { @graph.is_liftable(result) and includes(result, selection) }

  // Whatever else would do has all of these nodes, and none of them is listed twice.
  claim if succeeds {
    every other: List<Int> {
      if @graph.is_liftable(other) and includes(other, selection) { includes(other, result) }
    }
  }

  claim if succeeds {
    every later in 0..result.size {
      every earlier in 0..later { result[earlier] != result[later] }
    }
  }

  id = @enclosing(selection)
  proof last_holder_is_smallest(self, id, selection)
  proof shape.own_nodes_come_first(@graph, @layout(), id)
  (first, limit) = if @own_nodes(id).is_empty() {
    @part_of_row(id, selection)
  } else {
    (@regions[id].first, @regions[id].limit)
  }

  proof lifting.span_is_fewest(@graph, @layout(), id, selection, first, limit)
  @order[first..limit]
}

proof fn last_holder_is_smallest(tree: Tree, id: Int, selection: [Int]) {
  require tree.is_selection(selection), tree.holds_all(id, selection)
  require every later in id + 1..tree.regions.size { not tree.holds_all(later, selection) }
  claim lifting.is_smallest_for(tree.graph, tree.layout(), id, selection)

  // Each child comes after its parent.
  shape.children_are_in_order(tree.graph, tree.layout(), id)

  // So none has the whole selection. An importer that relies on `widen` needs this step.
  prove every child in tree.regions[id].children { not tree.holds_all(child, selection) }
}

pub spec fn includes(outer: [Int], inner: [Int]) -> Bool {
  every node in inner { outer.has(node) }
}

// The range in `order` of the children of a sequence that a selection spans.
fn Tree.part_of_row(self, id: Int, selection: [Int]) -> (Size, Size) {
  proved require @is_selection(selection), @holds_all(id, selection), @is_row(id)
  claim lifting.is_span_of(@graph, @layout(), id, selection, result.0, result.1)
  claim every node in selection { result.0 <= @positions[node] < result.1 }, result.1 <= @order.size

  var lowest = @positions[selection[0]], highest = lowest
  for at, node in selection {
    invariant any each in selection { @positions[each] == lowest }
    invariant any each in selection { @positions[each] == highest }
    invariant lowest <= highest,
      every each in selection[..at] { lowest <= @positions[each] <= highest }

    lowest = min(lowest, @positions[node])
    highest = max(highest, @positions[node])
  }

  proof shape.children_are_in_order(@graph, @layout(), id)
  children = @regions[id].children
  from = @child_at(id, lowest)
  to = @child_at(id, highest)
  prove lifting.is_touched(@layout(), children[from], selection),
    lifting.is_touched(@layout(), children[to], selection)
  (@regions[children[from]].first, @regions[children[to]].limit)
}

spec fn Tree.is_row(self, id: Int) -> Bool {
  0 <= id < @regions.size and not steps.is_step(@graph, @regions[id].entry, @regions[id].exit)
}

// Which of a sequence's children covers a position in `order`.
fn Tree.child_at(self, id: Int, position: Int) -> Int {
  proved require @is_row(id), @regions[id].covers(position)
  claim 0 <= result < @regions[id].children.size
  claim @regions[@regions[id].children[result]].covers(position)

  proof {
    shape.children_are_in_order(@graph, @layout(), id)
    shape.own_nodes_come_first(@graph, @layout(), id)
  }

  prove any child in @regions[id].children { @regions[child].covers(position) }
  @regions[id].children.partition_point(child => @regions[child].limit <= position)
}
