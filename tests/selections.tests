import random
import regions { Boundary, Tree, analyze }
import ./model { Drawing, is_subset }
import ./samples { draw, drawings, flow_of, index_of, larger_drawings, letters, selections }

// A row of four: a, a choice from b to e, f and g.
fn sample() -> Tree { analyze(flow_of(draw("ab bc bd ce de ef fg"))) }

fn nodes_named(names: Str) -> List<Int> { names.bytes.map(name => Int(name - 'a')) }

fn enclosing(names: Str) -> Text {
  tree = sample()
  letters(tree.nodes(tree.enclosing(nodes_named(names))).sorted())
}

expect enclosing("c") == "c"
expect enclosing("b") == "bcde"
expect enclosing("dcd") == "bcde"
expect enclosing("fc") == "abcdefg"

test "a selection has to name some of the graph's nodes" {
  tree = sample()
  expect tree.enclosing([]) fails :empty
  expect tree.can_lift([]) fails :empty
  expect tree.boundary([]) fails :empty
  expect tree.widen([]) fails :empty

  node = each(-1, 7, Int.max_value())
  expect tree.enclosing([0, node]) fails :unknown_node(node)
  expect tree.can_lift([0, node]) fails :unknown_node(node)
  expect tree.boundary([0, node]) fails :unknown_node(node)
  expect tree.widen([0, node]) fails :unknown_node(node)
}

test "the enclosing region is the smallest that holds the selection" {
  for drawing in drawings(100, 9) {
    tree = analyze(flow_of(drawing))
    ids = List.filled_by(tree.regions.size, id => id)
    for selection in selections(drawing) {
      holders = ids.filter(id => is_subset(selection, tree.nodes(id)))
      smallest = holders.min_by(id => tree.nodes(id).size) else panic("the root holds it")
      expect tree.enclosing(selection) == smallest
      expect tree.enclosing(selection.reversed() + selection) == smallest
    }
  }
}

test "a region or an unbroken part of a sequence can be lifted" {
  expect sample().can_lift(nodes_named(each("c", "bcde", "abcdefg", "a", "fg", "fedcb", "cc")))
}

test "half a choice, two branches or a row with a gap can't be lifted" {
  expect not sample().can_lift(nodes_named(each("b", "bc", "cd", "bcd", "ag", "abcdeg")))
}

test "the boundary says why not" {
  expect sample().boundary(nodes_named("cba"))
    == Boundary { ways_in: [:closing], ways_out: [:edge(2), :edge(3)] }
}

test "an edge back to the start is a second way in" {
  tree = analyze(flow_of(draw("ab ba ab")))
  expect tree.boundary([0]).ways_in == [:closing, :edge(1)]
}

test "a selection is widened no further than it has to be" {
  expect letters(sample().widen(nodes_named("fc")).sorted()) == "bcdef"
  expect letters(sample().widen(nodes_named("cd")).sorted()) == "bcde"
  expect letters(sample().widen(nodes_named("gf")).sorted()) == "fg"
}

test "lifting and widening agree with a count of the edges that cross" {
  for drawing in drawings(100, 9) {
    tree = analyze(flow_of(drawing))
    liftable = selections(drawing).filter(nodes => drawing.has_one_way_in_and_out(nodes))
    for selection in selections(drawing) {
      Boundary { ways_in, ways_out } = tree.boundary(selection)
      expect ways_in.map(link => index_of(drawing, link)).sorted() == drawing.ways_in(selection)
      expect ways_out.map(link => index_of(drawing, link)).sorted() == drawing.ways_out(selection)
      expect tree.can_lift(selection) == liftable.has(selection)

      fewest = liftable.filter(nodes => is_subset(selection, nodes)).min_by(nodes => nodes.size)
      expect some(tree.widen(selection).sorted()) == fewest
    }
  }
}

// Each set with one way in and one way out is what its entry leads to without its exit.
fn liftable_sets(drawing: Drawing) -> List<List<Int>> {
  links = drawing.links()
  var sets = List<List<Int>>()
  for exit in 0..links.size {
    for entry in links {
      is_reached = drawing.reached_without(exit, entry.1)
      nodes = drawing.nodes().filter(node => is_reached[node])
      if not sets.has(nodes) and drawing.has_one_way_in_and_out(nodes) { sets.push(nodes) }
    }
  }

  sets
}

test "in a larger graph, widening gives the smallest set with one way in and out" {
  var rng = random.new(1)
  for drawing in larger_drawings(30) {
    tree = analyze(flow_of(drawing))
    sets = liftable_sets(drawing)
    for nodes in sets { expect tree.widen(nodes).sorted() == nodes }
    for _ in 0..50 {
      selection = List.filled_by(1 + rng.below(3), _ => rng.below(drawing.node_count))
      fewest = sets.filter(nodes => is_subset(selection, nodes)).min_by(nodes => nodes.size)
      expect some(tree.widen(selection).sorted()) == fewest
    }
  }
}

test "a boundary has the closing link first, and then the edges in rising order" {
  for drawing in drawings(100, 7) {
    tree = analyze(flow_of(drawing))
    for selection in selections(drawing) {
      Boundary { ways_in, ways_out } = tree.boundary(selection.reversed())
      for ways in [ways_in, ways_out] {
        expect ways.map(link => if link is :edge(edge) { edge } else { -1 }).is_sorted()
      }
    }
  }
}
