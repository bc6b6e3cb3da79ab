import regions { Tree, analyze }
import ./model { is_subset }
import ./samples { draw, drawings, flow_of, letters, selections }

// A row of four: a, a choice from b to e, f and g.
fn sample() -> Tree { analyze(flow_of(draw("ab bc bd ce de ef fg"))) }

fn nodes_named(names: Str) -> List<Int> { names.bytes.map(name => Int(name - 'a')) }

fn enclosing(names: Str) -> Text {
  tree = sample()
  letters(tree.nodes(tree.enclosing(nodes_named(names))).sorted())
}

expect enclosing("c") == "c"
expect enclosing("b") == "bcde"
expect enclosing("dcd") == "bcde"
expect enclosing("fc") == "abcdefg"

test "a selection has to name some of the graph's nodes" {
  expect sample().enclosing([]) fails :empty
  node = each(-1, 7, Int.max_value())
  expect sample().enclosing([0, node]) fails :unknown_node(node)
}

test "the enclosing region is the smallest that holds the selection" {
  for drawing in drawings(100, 9) {
    tree = analyze(flow_of(drawing))
    ids = List.filled_by(tree.regions.size, id => id)
    for selection in selections(drawing) {
      holders = ids.filter(id => is_subset(selection, tree.nodes(id)))
      smallest = holders.min_by(id => tree.nodes(id).size) else panic("the root holds it")
      expect tree.enclosing(selection) == smallest
      expect tree.enclosing(selection.reversed() + selection) == smallest
    }
  }
}
