// The laws that hold for every graph and every Tree. README.md puts them into words.

part of regions

pub proof fn a_region_has_one_way_in_and_one_out(tree: Tree, id: Int) {
  require 0 <= id < tree.regions.size
  claim tree.graph.is_only_way_in(tree.regions[id].entry, tree.nodes(id))
  claim tree.graph.is_only_way_out(tree.regions[id].exit, tree.nodes(id))

  audit.ways_are_the_only_ones(tree.graph, tree.layout(), id)
}

pub proof fn regions_are_nested_or_disjoint(tree: Tree, earlier: Int, later: Int) {
  require 0 <= earlier < later < tree.regions.size
  claim (every node in tree.nodes(later) { tree.nodes(earlier).has(node) })
    or (every node in tree.nodes(later) { not tree.nodes(earlier).has(node) })

  audit.earlier_regions_nest(tree.regions, tree.graph.node_count, later)
}

// The root has every node. Each other region is inside its parent, which lists it as a child, and
// shares no node with any other of its children.
pub proof fn parents_and_children_agree(tree: Tree, id: Int) {
  require 0 <= id < tree.regions.size
  claim (tree.regions[id].parent is none) == (id == 0)
  claim every node in 0..tree.graph.node_count { tree.nodes(0).has(node) }
  claim every child: Int {
    tree.regions[id].children.has(child)
      == (0 <= child < tree.regions.size and tree.regions[child].parent == id)
  }

  claim every child in tree.regions[id].children {
    every node in tree.nodes(child) { tree.nodes(id).has(node) }
  }

  claim every later in 0..tree.regions[id].children.size {
    every earlier in 0..later {
      every node in tree.nodes(tree.regions[id].children[earlier]) {
        not tree.nodes(tree.regions[id].children[later]).has(node)
      }
    }
  }
}

// A region with no nodes of its own is a sequence, and each child leads to the next.
pub proof fn a_row_runs_in_order(tree: Tree, id: Int) {
  require 0 <= id < tree.regions.size, tree.own_nodes(id).is_empty()

  region = tree.regions[id]
  children = tree.regions[id].children
  claim region.kind is :sequence, children.size >= 2
  claim tree.regions[children[0]].entry == region.entry
  claim every at in 1..children.size {
    tree.regions[children[at]].entry == tree.regions[children[at - 1]].exit
  }

  claim tree.regions[children[children.size - 1]].exit == region.exit

  shape.own_nodes_come_first(tree.graph, tree.layout(), id)
  shape.children_make_a_row(tree.graph, tree.layout(), id)
}

// Two links lie on the same cycles exactly when they're the only ways in and out of some nodes.
pub proof fn same_cycles_enclose_nodes(graph: FlowGraph, a: Link, b: Link) {
  require graph.is_all_on_routes(), graph.has_link(a), graph.has_link(b), a != b
  claim graph.are_on_same_cycles(a, b) == any nodes: List<Int> {
    (graph.is_only_way_in(a, nodes) and graph.is_only_way_out(b, nodes))
      or (graph.is_only_way_in(b, nodes) and graph.is_only_way_out(a, nodes))
  }

  cuts.same_cycles_are_cuts(graph, a, b)
  if cuts.is_cut(graph, a, b) {
    chains.cut_encloses(graph, a, b)
    if chains.encloses(graph, a, b) {
      lifting.enclosed_nodes_are_listed(graph, a, b)
    } else {
      lifting.enclosed_nodes_are_listed(graph, b, a)
    }
  } else {
    prove every nodes: List<Int> {
      not (graph.is_only_way_in(a, nodes) and graph.is_only_way_out(b, nodes))
        and not (graph.is_only_way_in(b, nodes) and graph.is_only_way_out(a, nodes))
    } by {
      cuts.is_cut_by(graph, a, b, lifting.set_of(graph, nodes))
    }
  }
}

spec fn Tree.touches(self, id: Int, selection: [Int]) -> Bool {
  0 <= id < @regions.size and any node in selection { @nodes(id).has(node) }
}

// Whatever has one way in and one way out is a region, or is some of a sequence's children that
// follow one another.
pub proof fn no_region_is_missed(tree: Tree, selection: [Int]) {
  require tree.is_selection(selection), tree.graph.is_liftable(selection)
  require selection.size <= Size.max_items()  // As is any list that code can pass to `enclosing`.

  id = tree.enclosing(selection)
  children = tree.regions[tree.enclosing(selection)].children
  claim includes(tree.nodes(id), selection)
  claim if tree.own_nodes(id).is_empty() {
    every low in 0..children.size {
      every high in low..children.size {
        if tree.touches(children[low], selection) and tree.touches(children[high], selection) {
          every at in low..high + 1 { includes(selection, tree.nodes(children[at])) }
        }
      }
    }
  } else {
    includes(selection, tree.nodes(id))
  }

  shape.own_nodes_come_first(tree.graph, tree.layout(), id)
  shape.children_are_in_order(tree.graph, tree.layout(), id)
  last_holder_is_smallest(tree, id, selection)

  // The lemmas speak of a layout, which has the same nodes for each region.
  prove every other in 0..tree.regions.size {
    includes(selection, tree.nodes(other))
      == lifting.set_has_region(tree.layout(), other, selection)
  }

  prove every child in children {
    tree.touches(child, selection) == lifting.is_touched(tree.layout(), child, selection)
  }

  lifting.liftable_is_in_tree(tree.graph, tree.layout(), id, selection)
}

// No region is only a part of a sequence, since another part would cut across it.
pub proof fn nothing_liftable_cuts_a_region(tree: Tree, id: Int, selection: [Int]) {
  require 0 <= id < tree.regions.size
  require tree.is_selection(selection), tree.graph.is_liftable(selection)
  claim includes(tree.nodes(id), selection)
    or includes(selection, tree.nodes(id))
    or not tree.touches(id, selection)

  lifting.liftable_cuts_no_region(tree.graph, tree.layout(), id, selection)
  audit.nodes_are_covered(tree.layout(), tree.graph.node_count, id)

  // The lemma speaks of sets, which have the same nodes as the lists.
  whole = tree.layout().span(id).nodes(tree.graph)
  set = lifting.set_of(tree.graph, selection)
  prove every node: Int { tree.nodes(id).has(node) == whole.has(node) }
  prove if steps.is_subset(tree.graph, set, whole) { includes(tree.nodes(id), selection) }
  prove if steps.is_subset(tree.graph, whole, set) { includes(selection, tree.nodes(id)) }
  prove if steps.are_apart(tree.graph, whole, set) { not tree.touches(id, selection) }
}

pub proof fn no_region_is_listed_twice(tree: Tree, earlier: Int, later: Int) {
  require 0 <= earlier < later < tree.regions.size
  claim not includes(tree.nodes(later), tree.nodes(earlier))

  shape.later_region_lacks_an_end(tree.graph, tree.layout(), earlier, later)
  shape.region_has_nodes(tree.graph, tree.layout(), earlier)
  audit.nodes_are_covered(tree.layout(), tree.graph.node_count, later)
  prove tree.nodes(earlier).has(tree.order[tree.regions[earlier].first])
  prove tree.nodes(earlier).has(tree.order[tree.regions[earlier].limit - 1])
}

// Whether a skeleton has a region's own nodes, numbered in order, with just the edges between them
// and an edge in place of each child.
spec fn Tree.has_skeleton(self, id: Int, skeleton: kinds.Skeleton) -> Bool {
  if not 0 <= id < @regions.size { return false }
  own = @own_nodes(id)
  skeleton.is_valid()
    and skeleton.node_count == own.size
    and own[skeleton.start] == @graph.head(@regions[id].entry)
    and own[skeleton.end] == @graph.tail(@regions[id].exit)
    and every from in 0..own.size {
      every to in 0..own.size {
        skeleton.edges.has((from, to))
          == (@graph.edges.has((own[from], own[to])) or any child in @regions[id].children {
            @graph.tail(@regions[child].entry) == own[from]
              and @graph.head(@regions[child].exit) == own[to]
          })
      }
    }
}

// A region with nodes of its own has the label that its skeleton deserves.
pub proof fn a_label_fits_its_region(tree: Tree, id: Int) {
  require 0 <= id < tree.regions.size, not tree.own_nodes(id).is_empty()
  claim any skeleton: kinds.Skeleton {
    tree.has_skeleton(id, skeleton) and skeleton.deserves(tree.regions[id].kind)
  }

  layout = tree.layout()
  shape.own_nodes_come_first(tree.graph, layout, id)
  prove every at in 0..tree.regions[id].children.size {
    layout.child_spans(id)[at] == layout.span(tree.regions[id].children[at])
  }

  prove every picture: nesting.Picture {
    if nesting.depicts(tree.graph, layout.span(id), layout.child_spans(id), picture) {
      tree.has_skeleton(id, picture.skeleton)
    }
  } by {
    shape.picture_has_own_nodes(tree.graph, layout, id, picture)
    prove tree.own_nodes(id) == picture.nodes
  }
}

// No cycle that stays inside a sequence or a choice passes through one of its own nodes.
pub proof fn a_sequence_or_choice_never_repeats(tree: Tree, id: Int, cycle: [Link]) {
  require 0 <= id < tree.regions.size,
    tree.regions[id].kind is :sequence or tree.regions[id].kind is :choice
  require tree.graph.is_cycle(cycle)
  require every link in cycle {
    link is :edge(_) and includes(tree.nodes(id), [tree.graph.tail(link), tree.graph.head(link)])
  }

  claim every at in 0..cycle.size { not tree.own_nodes(id).has(tree.graph.tail(cycle[at])) } by {
    layout = tree.layout()
    nesting.label_rules_out_cycles(
      tree.graph,
      layout.span(id),
      layout.child_spans(id),
      tree.regions[id].kind,
      cycle,
      at,
    )
  }

  shape.own_nodes_come_first(tree.graph, tree.layout(), id)
  nesting.range_is_between(tree.graph, tree.layout(), id)
  prove every link in cycle {
    steps.is_inside(tree.graph, link, tree.layout().span(id).nodes(tree.graph))
  }
}

// Whether a list has each of the numbers `0..count` once, and nothing else.
pub spec fn has_each_once(numbers: [Int], count: Int) -> Bool {
  numbers.size == count
    and (every number: Int { numbers.has(number) == (0 <= number < count) })
    and every later in 0..numbers.size {
      every earlier in 0..later { numbers[earlier] != numbers[later] }
    }
}

// Whether a graph is the original under other numbers, given the old number of each node and edge.
pub spec fn is_renumbered(
  graph: FlowGraph,
  original: FlowGraph,
  old_nodes: [Int],
  old_edges: [Int],
) -> Bool {
  graph.node_count == original.node_count
    and graph.edges.size == original.edges.size
    and has_each_once(old_nodes, original.node_count)
    and has_each_once(old_edges, original.edges.size)
    and old_nodes[graph.start] == original.start
    and old_nodes[graph.end] == original.end
    and every e in 0..graph.edges.size {
      old_nodes[graph.edges[e].0] == original.tail(:edge(old_edges[e]))
        and old_nodes[graph.edges[e].1] == original.head(:edge(old_edges[e]))
    }
}

// A lifted piece can always be put in at its stand-in, and that gives back the graph. The rest's
// nodes and edges come first, and then the piece's.
pub proof fn putting_back_undoes_lifting(graph: FlowGraph, selection: [Int]) {
  require graph.is_selection(selection)
  require selection.size <= Size.max_items()  // As is any list that code can pass to `lift`.
  claim if lift(graph, selection) returns lifted {
    not (put_in(lifted.rest.graph, lifted.stand_in, lifted.piece.graph) fails _)
  }

  claim if lift(graph, selection) returns lifted
      and put_in(lifted.rest.graph, lifted.stand_in, lifted.piece.graph) returns placed {
    is_renumbered(
      placed.graph,
      graph,
      lifted.rest.old_nodes + lifted.piece.old_nodes,
      lifted.rest.old_edges + lifted.piece.old_edges,
    )
  }

  if lift(graph, selection) returns lifted { lifted_goes_back(graph, selection, lifted) }
}

// Whether two answers have the same graph, under the same numbers, and the same selection.
pub spec fn Joined.is_same_as(self, other: Joined) -> Bool {
  @graph.node_count == other.graph.node_count
    and @graph.edges == other.graph.edges
    and @graph.start == other.graph.start
    and @graph.end == other.graph.end
    and @selection == other.selection
}

pub proof fn naming_none_changes_nothing(graph: FlowGraph, selection: [Int]) {
  require graph.is_selection(selection)
  require selection.size <= Size.max_items()  // As is any list that code can pass.
  claim if add_junctions(graph, selection) returns _ {
    not (add_or_reuse_junctions(graph, selection, []) fails _)
  }

  claim if add_or_reuse_junctions(graph, selection, []) returns _ {
    not (add_junctions(graph, selection) fails _)
  }

  claim if add_junctions(graph, selection) returns plain
      and add_or_reuse_junctions(graph, selection, []) returns joined {
    joined.is_same_as(plain)
  }

  if graph.is_all_on_routes() {
    inside_keeps_the_rules(graph, selection, junctions_among(graph, []))
    inside_comes_after(graph, selection, junctions_among(graph, []))
    same_nodes_same_ways(graph, with_taken_in(graph, selection, []), selection)
  }
}

// Whatever could be given junctions still can, and gets no more new nodes.
pub proof fn naming_never_costs_more(graph: FlowGraph, selection: [Int], junctions: [Int]) {
  require graph.is_selection(selection), every node in junctions { can_be_named(graph, node) }
  require selection.size <= Size.max_items(), junctions.size <= Size.max_items()
  claim if add_junctions(graph, selection) returns _ {
    not (add_or_reuse_junctions(graph, selection, junctions) fails _)
  }

  claim if add_junctions(graph, selection) returns plain
      and add_or_reuse_junctions(graph, selection, junctions) returns joined {
    joined.graph.node_count <= plain.graph.node_count
  }
}

// A named junction that serves joins the selection with the edges that it had, and only the ways in
// can then need a new one.
pub proof fn a_reused_junction_is_left_as_it_was(
  graph: FlowGraph,
  selection: [Int],
  junctions: [Int],
  junction: Int,
) {
  require graph.is_selection(selection), every node in junctions { graph.has_node(node) }
  require junctions.has(junction), serves(graph, selection, junction)
  require selection.size <= Size.max_items(), junctions.size <= Size.max_items()
  claim if add_or_reuse_junctions(graph, selection, junctions) returns joined {
    joined.selection.has(junction)
      and joined.graph.node_count
        == graph.node_count + (if has_several_ways_in(graph, selection) { 1 } else { 0 })
      and every e in 0..graph.edges.size {
        if graph.edges[e].0 == junction or graph.edges[e].1 == junction {
          joined.graph.edges[e] == graph.edges[e]
        }
      }
  }

  // The selection with its junction has one way out, and the ways in that it had.
  wider = selection + [junction]
  prove ways_meet(graph, selection) and with_taken_in(graph, selection, junctions) == wider
  prove not has_several_ways_out(graph, wider)
  prove has_several_ways_in(graph, wider) == has_several_ways_in(graph, selection)
}

// Selecting the junctions inside too would take in nothing more, and so would get the same answer.
pub proof fn taking_in_is_like_selecting(graph: FlowGraph, selection: [Int], junctions: [Int]) {
  require graph.is_all_on_routes(), graph.is_selection(selection), not ways_meet(graph, selection)
  require every node in junctions { can_be_named(graph, node) }

  wider = with_taken_in(graph, selection, junctions)
  claim every node: Int {
    with_taken_in(graph, wider, junctions).has(node) == wider.has(node)
  }

  usable = junctions_among(graph, junctions)
  inside_keeps_the_rules(graph, selection, usable)
  inside_keeps_the_rules(graph, wider, usable)
  part_takes_in_less(graph, selection, junctions, wider, junctions)
}

// Whether a list has just the junctions that were named before and the ones that were then added.
pub spec fn names_new_ones_too(
  named: [Int],
  junctions: [Int],
  graph: FlowGraph,
  joined: Joined,
) -> Bool {
  includes(named, junctions)
    and (every node in graph.node_count..joined.graph.node_count { named.has(node) })
    and every node in named {
      junctions.has(node) or graph.node_count <= node < joined.graph.node_count
    }
}

// Asking for the same nodes in the graph that came back, with its new junctions named too, gives
// that answer again.
pub proof fn asking_again_adds_nothing(
  graph: FlowGraph,
  selection: [Int],
  junctions: [Int],
  named: [Int],
) {
  require graph.is_selection(selection), every node in junctions { graph.has_node(node) }
  require selection.size <= Size.max_items(),
    junctions.size <= Size.max_items(),
    named.size <= Size.max_items()
  claim if add_or_reuse_junctions(graph, selection, junctions) returns first
      and names_new_ones_too(named, junctions, graph, first) {
    not (add_or_reuse_junctions(first.graph, selection, named) fails _)
  }

  claim if add_or_reuse_junctions(graph, selection, junctions) returns first
      and names_new_ones_too(named, junctions, graph, first)
      and add_or_reuse_junctions(first.graph, selection, named) returns again {
    again.is_same_as(first)
  }

  if add_or_reuse_junctions(graph, selection, junctions) returns first
      and names_new_ones_too(named, junctions, graph, first) {
    names_stay_good(graph, junctions, first, named)
    if ways_meet(graph, selection) {
      joined_needs_no_more(graph, selection, junctions, first, named)
    } else {
      usable_names_follow(graph, junctions, first, named)
      joined_has_the_same_inside(
        graph,
        selection,
        junctions_among(graph, junctions),
        first,
        junctions_among(first.graph, named),
      )
    }

    if add_or_reuse_junctions(first.graph, selection, named) returns again {
      shape.rising_lists_agree(again.selection, first.selection)
    }
  }
}

// A selection that can be given junctions still can after a part of it has been, if the new ones
// are named too. Only the limit on a graph's size can stop it. Any of the junctions may be named
// for the part, or none, as by `add_junctions`.
pub proof fn junctions_around_a_part_do_no_harm(
  graph: FlowGraph,
  selection: [Int],
  junctions: [Int],
  part: [Int],
  named_for_part: [Int],
  named: [Int],
) {
  require graph.is_selection(selection), every node in junctions { graph.has_node(node) }
  require graph.is_selection(part), includes(selection, part), includes(junctions, named_for_part)
  require selection.size <= Size.max_items(),
    junctions.size <= Size.max_items(),
    part.size <= Size.max_items(),
    named_for_part.size <= Size.max_items(),
    named.size <= Size.max_items()
  claim if add_or_reuse_junctions(graph, selection, junctions) returns _
      and add_or_reuse_junctions(graph, part, named_for_part) returns inner
      and names_new_ones_too(named, junctions, graph, inner)
      and add_or_reuse_junctions(inner.graph, selection, named) fails error {
    error is JunctionError(:too_large)
  }

  if add_or_reuse_junctions(graph, selection, junctions) returns _
      and add_or_reuse_junctions(graph, part, named_for_part) returns inner
      and names_new_ones_too(named, junctions, graph, inner) {
    names_stay_good(graph, junctions, inner, named)
    ways_still_meet(graph, selection, junctions, part, named_for_part, inner, named)
  }
}
