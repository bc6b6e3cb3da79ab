import regions { FlowGraph, Strays, Tree, analyze }
import ./model { is_subset }
import ./samples { draw, drawings, flow_of, index_of, letters, selections }

// Writes a region as its own nodes, followed by its children in brackets.
fn outline(tree: Tree, id: Int) -> Text {
  children = tree.regions[id].children.map(child => outline(tree, child))
  letters(tree.own_nodes(id)) + if children.is_empty() { "" } else { "({children.join(" ")})" }
}

fn outline_of(text: Str) -> Text { outline(analyze(flow_of(draw(text))), 0) }

expect outline_of("ab bc") == "(a b c)"
expect outline_of("ac cb") == "(a c b)"
expect outline_of("ab ac bd cd") == "ad(b c)"
expect outline_of("ac ab bd cd") == "ad(c b)"
expect outline_of("ab bc cd db be") == "(a b((c d)) e)"
expect outline_of("ab af bc bd ce de ef") == "af(be(c d))"

// The way out of a loop is its exit, even when the body is listed after it.
expect outline_of("ab bd bc cb de") == "(a b(c) d e)"

test "one node is one region" {
  tree = analyze(FlowGraph.new(1, [], 0, 0))
  expect tree.regions.size == 1 and tree.nodes(0) == [0]
  expect tree.regions[0].entry == :closing and tree.regions[0].exit == :closing
}

test "nothing is grouped while there's a stray" {
  expect analyze(flow_of(draw("ab cb ad ab"))) fails Strays { unreachable: [2], dead_ends: [3] }
}

test "each region's entry and exit are its only ways in and out" {
  for drawing in drawings(500, 40) {
    tree = analyze(flow_of(drawing))
    for id, region in tree.regions {
      expect drawing.ways_in(tree.nodes(id)) == [index_of(drawing, region.entry)]
      expect drawing.ways_out(tree.nodes(id)) == [index_of(drawing, region.exit)]
    }
  }
}

test "a region's own nodes and its children share out its nodes" {
  for drawing in drawings(500, 40) {
    tree = analyze(flow_of(drawing))
    expect tree.nodes(0).sorted() == drawing.nodes()
    for id, region in tree.regions {
      inner = region.children.flat_map(child => copy tree.nodes(child))
      expect tree.nodes(id) == tree.own_nodes(id) + inner
      expect tree.own_nodes(id).is_sorted()
      expect region.children.all(child => tree.regions[child].parent == id)
      expect if region.parent is some(up) { tree.regions[up].children.has(id) } else { id == 0 }
    }
  }
}

fn descendants(tree: Tree, id: Int) -> List<Int> {
  tree.regions[id].children.flat_map(child => [child] + descendants(tree, child))
}

test "the regions are in outline order, and only a row's children aren't in their entries' order" {
  for drawing in drawings(500, 40) {
    tree = analyze(flow_of(drawing))
    expect [0] + descendants(tree, 0) == List.filled_by(tree.regions.size, id => id)
    for id, region in tree.regions {
      entries = region.children.map(child => index_of(drawing, tree.regions[child].entry))
      expect tree.own_nodes(id).is_empty() or entries.is_sorted()
    }
  }
}

// Two sets with one way in and out can overlap, as ab and bc do in a row of three. The tree has to
// hold exactly those that overlap no other.
test "the regions are the sets with one way in and out that no other such set cuts across" {
  for drawing in drawings(300, 9) {
    sets = selections(drawing).filter(nodes => drawing.has_one_way_in_and_out(nodes))
    expected = sets.filter(a => sets.all(b => {
      is_subset(a, b) or is_subset(b, a) or not a.any(node => b.has(node))
    }))

    tree = analyze(flow_of(drawing))
    found = List.filled_by(tree.regions.size, id => tree.nodes(id).sorted())
    expect found.sorted() == expected.sorted()
  }
}
