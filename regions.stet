// Finds the nested regions of a flow graph that have one way in and one way out.

pub module

import ./audit
import ./cycles
import ./flow
import ./kinds
import ./nesting
import ./proofs/chains
import ./proofs/cuts

pub type Boundary = flow.Boundary
pub type FlowGraph = flow.FlowGraph
pub type GraphError = flow.GraphError
pub type Kind = kinds.Kind
pub type Link = flow.Link
pub type Region = nesting.Region
pub type Strays = flow.Strays

// Sorts every link into a group with those that lie on exactly the same cycles. Each group is in
// the order that a route first takes its links, and the first group begins with the closing link.
pub fn cycle_groups(graph: FlowGraph) -> List<List<Link>> fails Strays {
  claim never panics
  claim terminates
  claim succeeds == graph.is_all_on_routes()

  // Each link is listed once.
  claim if succeeds {
    (every link: Link {
      graph.has_link(link) == any group in result { group.has(link) }
    }) and every group in result { group.size > 0 and flow.has_no_repeats(group) }
  }

  // Two links are in the same group exactly when they lie on the same cycles.
  claim if succeeds {
    every g in 0..result.size {
      every h in 0..result.size {
        every a in result[g] {
          every b in result[h] { graph.are_on_same_cycles(a, b) == (g == h) }
        }
      }
    }
  }

  claim if succeeds { chains.are_chains(graph, result) }

  prove every a: Link {
    every b: Link {
      if graph.is_all_on_routes() and graph.has_link(a) and graph.has_link(b) {
        graph.are_on_same_cycles(a, b) == cuts.is_cut(graph, a, b)
      }
    }
  } by {
    cuts.same_cycles_are_cuts(graph, a, b)
  }

  strays = graph.strays()
  if not strays.is_empty() { fail strays }
  cycles.groups(graph)
}

// The regions of a graph. A region's id is its index in `regions`. The root, which holds every
// node, is 0, and each region's descendants come straight after it.
pub type Tree {
  pub readonly graph: FlowGraph,
  pub readonly regions: List<Region>,
  order: List<Int>,
  positions: List<Int>,
  owners: List<Int>,
}
  claim audit.is_sound(@graph, nesting.Layout {
    regions: @regions,
    order: @order,
    positions: @positions,
    owners: @owners,
  })
  claim nesting.is_complete(@graph, nesting.Layout {
    regions: @regions,
    order: @order,
    positions: @positions,
    owners: @owners,
  })

spec fn Tree.layout(self) -> nesting.Layout {
  nesting.Layout { regions: @regions, order: @order, positions: @positions, owners: @owners }
}

// Builds the tree of a graph's regions, in close to linear time.
pub fn analyze(take graph: FlowGraph) -> Tree fails Strays {
  claim never panics
  claim terminates
  claim succeeds == graph.is_all_on_routes()
  claim if succeeds { identical(result.graph, graph) }

  layout = nesting.lay_out(graph, cycle_groups(graph))
  proof audit.complete_layout_is_sound(graph, layout)
  if not audit.passes(graph, layout) { panic("the regions that were found failed their audit") }
  nesting.Layout { regions, order, positions, owners } = take layout
  Tree { graph, regions, order, positions, owners }
}

// All the nodes in a region: its own, and then each child's.
pub fn Tree.nodes(self, id: Int) -> [Int] {
  require 0 <= id < @regions.size

  @order[@regions[id].first..@regions[id].limit]
}

// The nodes that are in a region and in none of its children, in rising order.
pub fn Tree.own_nodes(self, id: Int) -> [Int] {
  require 0 <= id < @regions.size

  region = @regions[id]
  child = region.children.first() else return @nodes(id)
  @order[region.first..@regions[child].first]
}

// A selection is a list of nodes in any order, and repeats don't matter.
pub type SelectionError = empty | unknown_node(Int)

SelectionError is Shown {
  fn text(self) -> Text {
    match self {
      :empty => "nothing is selected"
      :unknown_node(node) => "the selection has {node}, which isn't a node"
    }
  }
}

pub spec fn Tree.is_selection(self, nodes: [Int]) -> Bool {
  nodes.size > 0 and every node in nodes { 0 <= node < @graph.node_count }
}

fn Tree.check_selection(self, selection: [Int]) fails SelectionError {
  if selection.is_empty() { fail :empty }
  for node in selection {
    if not 0 <= node < @graph.node_count { fail :unknown_node(node) }
  }
}

// The smallest region that holds all of a selection.
pub fn Tree.enclosing(self, selection: [Int]) -> Int fails SelectionError {
  claim succeeds == @is_selection(selection)
  claim if succeeds {
    0 <= result < @regions.size and @holds_all(result, selection)
  }

  claim if succeeds {
    every other in 0..@regions.size {
      if @holds_all(other, selection) { @holds_all(other, @nodes(result)) }
    }
  }

  @check_selection(selection)
  proof audit.owner_is_last(@layout(), @graph.node_count, selection[0])
  var id = @owners[selection[0]]
  for at, node in selection {
    // The climb starts from the last region that holds the first node, and skips none that does.
    invariant every later in id + 1..@regions.size { not @holds_all(later, selection) }

    while not @holds(id, node) {
      invariant 0 <= id < @regions.size
        and @holds(id, selection[0])
        and @holds_all(id, selection[..at])
      decreases id

      id = @regions[id].parent else panic("the root holds every node")
    }
  }

  proof audit.earlier_regions_nest(@regions, @graph.node_count, id)
  id
}

pub spec fn Tree.holds_all(self, id: Int, nodes: [Int]) -> Bool {
  0 <= id < @regions.size
    and every node in nodes { 0 <= node < @graph.node_count and @holds(id, node) }
}

// Whether a node is in a region, either as its own or as a descendant's.
pub fn Tree.holds(self, id: Int, node: Int) -> Bool {
  require 0 <= id < @regions.size, 0 <= node < @graph.node_count
  claim result == @nodes(id).has(node)

  @regions[id].covers(@positions[node])
}

// Whether a selection can be lifted out whole, which takes exactly one way in and one way out. Any
// region can, and so can any unbroken part of a sequence.
pub fn Tree.can_lift(self, selection: [Int]) -> Bool fails SelectionError {
  claim succeeds == @is_selection(selection)
  claim if succeeds {
    result
      == ((any entry: Link { @graph.is_only_way_in(entry, selection) })
        and (any exit: Link { @graph.is_only_way_out(exit, selection) }))
  }

  boundary = @boundary(selection)
  prove if boundary.ways_in.size > 0 { @graph.enters(boundary.ways_in[0], selection) }
  prove if boundary.ways_out.size > 0 { @graph.leaves(boundary.ways_out[0], selection) }
  boundary.ways_in.size == 1 and boundary.ways_out.size == 1
}

// The links that would be cut if a selection were lifted out.
pub fn Tree.boundary(self, selection: [Int]) -> Boundary fails SelectionError {
  claim succeeds == @is_selection(selection)
  claim if succeeds {
    every link: Link {
      result.ways_in.has(link) == @graph.enters(link, selection)
        and result.ways_out.has(link) == @graph.leaves(link, selection)
    }
  }

  claim if succeeds {
    flow.has_no_repeats(result.ways_in) and flow.has_no_repeats(result.ways_out)
  }

  @check_selection(selection)
  @graph.boundary(selection)
}

// The fewest nodes that include a selection and can be lifted out whole. They're the enclosing
// region's, or if that's a sequence, just the part of it that the selection spans.
pub fn Tree.widen(self, selection: [Int]) -> [Int] fails SelectionError {
  from self

  id = @enclosing(selection)
  if not @own_nodes(id).is_empty() { return @nodes(id) }

  var lowest = @positions[selection[0]], highest = lowest
  for node in selection {
    lowest = min(lowest, @positions[node])
    highest = max(highest, @positions[node])
  }

  @order[@child_at(id, lowest).first..@child_at(id, highest).limit]
}

// The child of a sequence that covers a position in `order`.
fn Tree.child_at(self, id: Int, position: Int) -> read Region {
  children = @regions[id].children
  @regions[children[children.partition_point(child => @regions[child].limit <= position)]]
}

// These two laws hold for every Tree, since `analyze` only makes one that has passed its audit.

pub proof fn a_region_has_one_way_in_and_one_out(tree: Tree, id: Int) {
  require 0 <= id < tree.regions.size
  claim tree.graph.is_only_way_in(tree.regions[id].entry, tree.nodes(id))
  claim tree.graph.is_only_way_out(tree.regions[id].exit, tree.nodes(id))

  audit.ways_are_the_only_ones(tree.graph, tree.layout(), id)
}

pub proof fn regions_are_nested_or_disjoint(tree: Tree, earlier: Int, later: Int) {
  require 0 <= earlier < later < tree.regions.size
  claim (every node in tree.nodes(later) { tree.nodes(earlier).has(node) })
    or (every node in tree.nodes(later) { not tree.nodes(earlier).has(node) })

  audit.earlier_regions_nest(tree.regions, tree.graph.node_count, later)
}
