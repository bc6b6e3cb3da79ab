import regions { Kind, Tree, analyze }
import ./model { Drawing, leads_to }
import ./samples { draw, drawings, flow_of }

fn kind_of(text: Str) -> Kind { analyze(flow_of(draw(text))).regions[0].kind }

test "a row is a sequence, and so is each lone node in it" {
  expect analyze(flow_of(draw("ab bc"))).regions.all(region => region.kind == :sequence)
}

test "branches that part and meet again are a choice" {
  expect kind_of("ab ac bd cd") == :choice
  expect kind_of("ab bc ac") == :choice  // One branch is empty.
  expect kind_of("ab ab") == :choice
  expect kind_of("ab ae bc bd ce de") == :choice  // An else-if, where all the branches meet at e.
  expect kind_of("ab ab bc bc") == :choice        // Two in a row, which share b.
}

test "what repeats and has one way out is a loop" {
  expect kind_of("aa") == :loop
  expect kind_of("ab ba") == :loop  // The test comes first.
  expect kind_of("ba ab ba") == :loop
  expect kind_of("ab bc ca bc") == :loop        // The test comes last.
  expect kind_of("ab bc ca ab") == :loop        // The test is in the middle.
  expect kind_of("ab ba bc cd ca da") == :loop  // Two branches go round early.
  expect kind_of("ab bb ab") == :loop           // A choice ends at a loop's node.
}

test "a loop may have several edges in or out, if they share a node" {
  expect kind_of("ab ba bc bd ce de") == :loop  // Both bc and bd leave it.
  expect kind_of("ab ac bd cd ed de") == :loop  // Both bd and cd enter it.
}

test "a self-loop turns a choice into a loop, and leaves a tangle as it is" {
  expect kind_of("aa ab ac bd cd") == :loop
  expect kind_of("aa ab ac bc bd cd") == :tangle
}

test "anything else is a tangle" {
  expect kind_of("ab ac bc bd cd") == :tangle  // One branch jumps into the other.
  expect kind_of("ab ba ac bc") == :tangle     // A loop is left from two nodes.
  expect kind_of("ab ac cb bc") == :tangle     // A loop is entered at two nodes.
  expect kind_of("ab ba cb bc") == :tangle     // Two loops overlap.
}

test "a child's shape doesn't change its parent's label" {
  expect kind_of("ab bb bc ac") == :choice
  expect kind_of("af ab bc bd cd ce de ef") == :choice
  expect kind_of("ab bb bc") == :sequence
}

// The region's own nodes and the edges between them, with an edge in place of each child.
fn with_children_collapsed(tree: Tree, drawing: Drawing, id: Int) -> Drawing {
  region = tree.regions[id]
  own = tree.own_nodes(id)
  var edges = drawing.edges.filter(edge => own.has(edge.0) and own.has(edge.1))
  for child in region.children {
    inner = tree.regions[child]
    edges.push((tree.graph.source(inner.entry), tree.graph.target(inner.exit)))
  }

  start = tree.graph.target(region.entry)
  Drawing { ..drawing, edges, start, end: tree.graph.source(region.exit) }
}

fn expected_kind(shape: Drawing) -> Kind {
  if shape.edges.is_empty() { return :sequence }
  if not shape.is_well_nested() { return :tangle }
  if shape.edges.any(edge => leads_to(shape.edges, edge.1, edge.0)) { :loop } else { :choice }
}

test "every label is the model's" {
  var kinds_seen = Set<Kind>()
  for drawing in drawings(2000, 30) {
    tree = analyze(flow_of(drawing))
    for id, region in tree.regions {
      kinds_seen.add(region.kind)
      if tree.own_nodes(id).is_empty() {
        row = region.children.map(child => tree.regions[child])
        expect region.kind == :sequence and row.size >= 2
        expect [region.entry] + row.map(step => step.exit)
          == row.map(step => step.entry) + [region.exit]
      } else {
        expect region.kind == expected_kind(with_children_collapsed(tree, drawing, id))
      }
    }
  }

  expect kinds_seen.size == 4
}

// Unlike the model, this doesn't shrink the graph as the package does, so it can't share a mistake.
test "in a loop, the nodes that repeat together are entered at one node and left from one" {
  for drawing in drawings(500, 30) {
    tree = analyze(flow_of(drawing))
    for id, region in tree.regions {
      if region.kind != :loop { continue }
      shape = with_children_collapsed(tree, drawing, id)
      links = shape.links()
      own = tree.own_nodes(id)
      for node in own {
        together = own.filter(other => {
          leads_to(shape.edges, node, other) and leads_to(shape.edges, other, node)
        })

        expect Set.of(shape.ways_in(together).map(link => links[link].1)).size == 1
        expect Set.of(shape.ways_out(together).map(link => links[link].0)).size == 1
      }
    }
  }
}
