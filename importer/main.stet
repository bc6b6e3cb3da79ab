// A user's program, whose proofs rely on each of the package's calls and laws. test/importer.sh
// proves it from outside. Keep each law's call, even where `stet prove --prune` would remove it.

must only panic explicitly

import regions { FlowGraph, JunctionError, Kind, Link, Strays, Tree, includes }

fn pair() -> FlowGraph {
  claim succeeds and result.node_count == 2

  FlowGraph.new(2, [(0, 1)], 0, 1)
}

fn is_finished(graph: FlowGraph) -> Bool {
  claim never panics
  claim terminates
  claim result == graph.is_all_on_routes()

  graph.strays().is_empty()
}

fn first_group(graph: FlowGraph) -> List<Link>? {
  claim never panics
  claim terminates
  claim if fails Strays(found) { graph.are_strays(found) }
  claim if succeeds and result is some(group) {
    every a in group {
      every b in group { graph.are_on_same_cycles(a, b) }
    }
  }

  groups = regions.cycle_groups(graph)
  groups.first()
}

fn tree_of(graph: FlowGraph) -> Tree {
  claim never panics
  claim terminates
  claim succeeds == graph.is_all_on_routes()
  claim if fails Strays(found) { graph.are_strays(found) }

  regions.analyze(graph)
}

// The `must` line asks for a proof that this index is in range.
fn kind_around(tree: Tree, selection: [Int]) -> Kind {
  tree.regions[tree.enclosing(selection)].kind
}

// And that there's a root.
fn kind_of_whole(tree: Tree) -> Kind { tree.regions[0].kind }

fn nodes_around(tree: Tree, selection: [Int]) -> List<Int> {
  claim never panics
  claim terminates
  claim if succeeds { includes(result, selection) }

  tree.nodes(tree.enclosing(selection))
}

fn outermost_nodes(tree: Tree) -> List<Int> {
  claim never panics
  claim result.is_sorted()

  tree.own_nodes(0)
}

fn can_collapse(tree: Tree, selection: [Int]) -> Bool {
  claim never panics
  claim terminates
  claim if succeeds { result == tree.graph.is_liftable(selection) }

  tree.can_lift(selection)
}

fn ways_in(tree: Tree, selection: [Int]) -> List<Link> {
  claim never panics
  claim terminates
  claim if succeeds {
    every link in result { tree.graph.enters(link, selection) }
  }

  tree.boundary(selection).ways_in
}

fn nodes_to_collapse(tree: Tree, selection: [Int]) -> List<Int> {
  claim never panics
  claim terminates
  claim if succeeds {
    tree.graph.is_liftable(result) and includes(result, selection)
  }

  tree.widen(selection)
}

fn piece_of(graph: FlowGraph, selection: [Int]) -> FlowGraph {
  claim terminates
  claim succeeds
    == (graph.is_all_on_routes() and graph.is_selection(selection) and graph.is_liftable(selection))
  claim if succeeds { result.is_all_on_routes() }

  regions.lift(graph, selection).piece.graph
}

fn inside_itself(graph: FlowGraph) -> FlowGraph {
  claim terminates
  claim if succeeds {
    result.is_all_on_routes() and result.node_count == 2 * graph.node_count - 1
  }

  regions.put_in(graph, graph.start, graph).graph
}

// Once a selection has its junctions, the lift can't be refused.
fn piece_with_junctions(graph: FlowGraph, selection: [Int]) -> FlowGraph? {
  claim terminates
  claim succeeds

  joined = regions.add_junctions(graph, selection) catch _ { return none }
  regions.lift(joined.graph, joined.selection).piece.graph
}

fn piece_with_reuse(graph: FlowGraph, selection: [Int], junctions: [Int]) -> FlowGraph? {
  claim terminates
  claim succeeds

  joined = regions.add_or_reuse_junctions(graph, selection, junctions) catch _ { return none }
  regions.lift(joined.graph, joined.selection).piece.graph
}

pub proof fn a_region_can_be_lifted(tree: Tree, id: Int) {
  require 0 <= id < tree.regions.size
  claim tree.graph.is_liftable(tree.nodes(id))

  regions.a_region_has_one_way_in_and_one_out(tree, id)
}

pub proof fn regions_that_share_a_node_nest(tree: Tree, earlier: Int, later: Int, node: Int) {
  require 0 <= earlier < later < tree.regions.size
  require tree.nodes(earlier).has(node), tree.nodes(later).has(node)
  claim includes(tree.nodes(earlier), tree.nodes(later))

  regions.regions_are_nested_or_disjoint(tree, earlier, later)
}

pub proof fn only_the_root_has_no_parent(tree: Tree, id: Int) {
  require 0 < id < tree.regions.size
  claim tree.regions[id].parent is not none

  regions.parents_and_children_agree(tree, id)
}

pub proof fn a_row_is_a_sequence(tree: Tree, id: Int) {
  require 0 <= id < tree.regions.size, tree.own_nodes(id).is_empty()
  claim tree.regions[id].kind is :sequence

  regions.a_row_runs_in_order(tree, id)
}

pub proof fn a_region_starts_at_its_own_node(tree: Tree, id: Int) {
  require 0 <= id < tree.regions.size, not tree.own_nodes(id).is_empty()
  claim tree.own_nodes(id).has(tree.graph.head(tree.regions[id].entry))

  regions.a_label_fits_its_region(tree, id)
}

pub proof fn only_ways_share_their_cycles(graph: FlowGraph, a: Link, b: Link, nodes: List<Int>) {
  require graph.is_all_on_routes(), a != b
  require graph.is_only_way_in(a, nodes), graph.is_only_way_out(b, nodes)
  claim graph.are_on_same_cycles(a, b)

  regions.same_cycles_enclose_nodes(graph, a, b)
}

pub proof fn only_a_row_can_be_lifted_in_part(tree: Tree, selection: [Int]) {
  require selection.size <= Size.max_items()
  require tree.is_selection(selection), tree.graph.is_liftable(selection)

  id = tree.enclosing(selection)
  claim tree.own_nodes(id).is_empty() or includes(selection, tree.nodes(id))

  regions.no_region_is_missed(tree, selection)
}

pub proof fn lifting_takes_a_region_whole(tree: Tree, id: Int, selection: [Int], node: Int) {
  require 0 <= id < tree.regions.size,
    tree.is_selection(selection),
    tree.graph.is_liftable(selection)
  require selection.has(node), tree.nodes(id).has(node), not includes(tree.nodes(id), selection)
  claim includes(selection, tree.nodes(id))

  regions.nothing_liftable_cuts_a_region(tree, id, selection)
}

pub proof fn only_the_root_has_everything(tree: Tree, id: Int) {
  require 0 < id < tree.regions.size
  claim not includes(tree.nodes(id), tree.nodes(0))

  regions.no_region_is_listed_twice(tree, 0, id)
}

pub proof fn a_choice_has_no_self_loop(tree: Tree, id: Int, link: Link) {
  require 0 <= id < tree.regions.size, tree.regions[id].kind is :choice
  require link is :edge(_), tree.graph.is_cycle([link]), tree.nodes(id).has(tree.graph.tail(link))
  claim not tree.own_nodes(id).has(tree.graph.tail(link))

  regions.a_sequence_or_choice_never_repeats(tree, id, [link])
}

pub proof fn putting_back_keeps_the_start(graph: FlowGraph, selection: [Int]) {
  require graph.is_selection(selection), selection.size <= Size.max_items()
  claim if regions.lift(graph, selection) returns lifted
      and regions.put_in(lifted.rest.graph, lifted.stand_in, lifted.piece.graph) returns placed {
    (lifted.rest.old_nodes + lifted.piece.old_nodes).get(placed.graph.start) == graph.start
  }

  regions.putting_back_undoes_lifting(graph, selection)
}

pub proof fn naming_none_keeps_the_selection(graph: FlowGraph, selection: [Int]) {
  require graph.is_selection(selection), selection.size <= Size.max_items()
  claim if regions.add_junctions(graph, selection) returns plain
      and regions.add_or_reuse_junctions(graph, selection, []) returns joined {
    joined.selection == plain.selection
  }

  regions.naming_none_changes_nothing(graph, selection)
}

pub proof fn reuse_saves_a_node(graph: FlowGraph, selection: [Int], junction: Int) {
  require graph.is_selection(selection), selection.size <= Size.max_items()
  require regions.can_be_named(graph, junction), regions.serves(graph, selection, junction)
  claim if regions.add_junctions(graph, selection) returns plain
      and regions.add_or_reuse_junctions(graph, selection, [junction]) returns joined {
    joined.graph.node_count == plain.graph.node_count - 1
  }

  regions.naming_never_costs_more(graph, selection, [junction])
  regions.a_reused_junction_is_left_as_it_was(graph, selection, [junction], junction)
}

pub proof fn junctions_dont_pile_up(graph: FlowGraph, selection: [Int], named: [Int]) {
  require graph.is_selection(selection)
  require selection.size <= Size.max_items(), named.size <= Size.max_items()
  claim if regions.add_or_reuse_junctions(graph, selection, []) returns first
      and regions.names_new_ones_too(named, [], graph, first)
      and regions.add_or_reuse_junctions(first.graph, selection, named) returns again {
    again.graph.node_count == first.graph.node_count
  }

  regions.asking_again_adds_nothing(graph, selection, [], named)
}

pub proof fn an_outer_branch_keeps_working(
  graph: FlowGraph,
  outer: [Int],
  inner: [Int],
  named: [Int],
) {
  require graph.is_selection(outer), graph.is_selection(inner), includes(outer, inner)
  require outer.size <= Size.max_items(),
    inner.size <= Size.max_items(),
    named.size <= Size.max_items()
  claim if regions.add_or_reuse_junctions(graph, outer, []) returns _
      and regions.add_or_reuse_junctions(graph, inner, []) returns joined
      and regions.names_new_ones_too(named, [], graph, joined) {
    not (regions.add_or_reuse_junctions(
      joined.graph, outer, named,
    ) fails JunctionError.ways_dont_meet(_))
  }

  regions.junctions_around_a_part_do_no_harm(graph, outer, [], inner, [], named)
}

pub proof fn a_hidden_junction_may_be_selected(graph: FlowGraph, selection: [Int], junction: Int) {
  require graph.is_all_on_routes(), graph.is_selection(selection)
  require not regions.ways_meet(graph, selection), regions.can_be_named(graph, junction)

  wider = regions.with_taken_in(graph, selection, [junction])
  claim includes(wider, regions.with_taken_in(graph, wider, [junction]))

  regions.taking_in_is_like_selecting(graph, selection, [junction])
}

fn main() {
  graph = pair()
  tree = tree_of(graph)
  _ = (is_finished(graph), first_group(graph), kind_of_whole(tree), outermost_nodes(tree))
  _ = (kind_around(tree, [0]), nodes_around(tree, [0]), can_collapse(tree, [0]))
  _ = (ways_in(tree, [0]), nodes_to_collapse(tree, [0]))
  _ = (piece_of(graph, [0]), inside_itself(graph), piece_with_junctions(graph, [0]))
  _ = piece_with_reuse(graph, [0], [1])
}
