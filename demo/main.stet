// A program that uses the package as a workflow editor would. It outlines how a shop handles an
// order, says which selections of steps could become a workflow of their own, and reuses one.

import regions { FlowGraph, Region, Tree }

// The package knows a node by its number, which here is a step's position in this table.
table Step | title: Str {
  receive  | "receive"
  in_stock | "in stock?"
  pick     | "pick"
  reorder  | "reorder"
  wait     | "wait"
  pack     | "pack"
  charge   | "charge"
  paid     | "paid?"
  remind   | "remind"
  express  | "express?"
  courier  | "courier"
  post     | "post"
  close    | "close"
}

const arrows: List<(Step, Step)> = [
  (:receive, :in_stock),
  (:in_stock, :pick),
  (:pick, :pack),
  (:in_stock, :reorder),
  (:reorder, :wait),
  (:wait, :pack),
  (:pack, :charge),
  (:charge, :paid),
  (:paid, :remind),
  (:remind, :charge),
  (:paid, :express),
  (:express, :courier),
  (:courier, :close),
  (:express, :post),
  (:post, :close),
  (:courier, :post),  // A courier may hand a parcel over to the post.
]

fn workflow(drawn: [(Step, Step)]) -> FlowGraph {
  edges = drawn.map(((source, target)) => (Int(source), Int(target)))
  FlowGraph.new(Step.all.size, edges, Int(Step.receive), Int(Step.close))
}

const step_names: List<Text> = Step.all.map(step => "{step.title}")

fn titles(nodes: [Int], names: [Text] = step_names) -> Text {
  nodes.map(node => names[node]).join(", ")
}

fn describe(region: Region, own_titles: Str) -> Text {
  if region.kind != :sequence { return "{region.kind.name}: {own_titles}" }
  if region.children.is_empty() { own_titles } else { "sequence" }
}

// The regions are already in the order of an outline.
fn print_outline(tree: Tree, names: [Text]) {
  var depths = List<Int>()
  for id, region in tree.regions {
    depths.push(if region.parent is some(parent) { depths[parent] + 1 } else { 0 })
    Console.print("  ".repeat(depths[id]) + describe(region, titles(tree.own_nodes(id), names)))
  }
}

fn print_verdict(tree: Tree, steps: [Step]) {
  selection = steps.map(step => Int(step))
  kind = tree.regions[tree.enclosing(selection)].kind
  Console.print("\nSelected, in a {kind.name}: {titles(selection)}")
  if tree.can_lift(selection) { return Console.print("  That can be lifted out whole.") }

  boundary = tree.boundary(selection)
  ways_in = boundary.ways_in.size.with_noun("way", "ways")
  Console.print("  That has {ways_in} in and {boundary.ways_out.size} out.")
  missing = tree.widen(selection).filter(node => not selection.has(node))
  Console.print("  To lift it, also select: {titles(missing)}")
}

// Lifts out the steps that fetch an item, and uses them twice in a workflow for a gift set.
fn reuse_fetching(graph: FlowGraph) {
  // Both branches lead to `pack`, so they need a junction before they can be lifted without it.
  steps: List<Step> = [:in_stock, :pick, :reorder, :wait]
  joined = regions.add_junctions(graph, steps.map(step => Int(step)))
  var joined_names = copy step_names
  joined_names.grow_to(joined.graph.node_count, "junction")

  piece = regions.lift(joined.graph, joined.selection).piece
  Console.print("\nGiven a junction and lifted: {titles(piece.old_nodes, joined_names)}")

  var gift_set = FlowGraph.new(3, [(0, 1), (1, 2)], 0, 2)
  var names: List<Text> = ["mug", "tea", "wrap"]
  for node in [0, 1] {
    item = copy names[node]
    placed = regions.put_in(gift_set, node, piece.graph)
    names.grow_to(placed.graph.node_count, "")
    for at, number in placed.new_nodes {
      names[number] = "{joined_names[piece.old_nodes[at]]} ({item})"
    }

    gift_set = placed.graph
  }

  Console.print("\nUsed twice, for a gift set:")
  print_outline(regions.analyze(gift_set), names)
}

fn main() {
  tree = regions.analyze(workflow(arrows))
  print_outline(tree, step_names)
  print_verdict(tree, [:reorder, :wait])
  print_verdict(tree, [:charge, :paid])

  unfinished = workflow(arrows.filter(arrow => arrow != (:wait, :pack)))
  _ = regions.analyze(unfinished) catch strays {
    Console.print(
      "\nWithout the arrow from wait to pack, these are dead ends: {titles(strays.dead_ends)}"
    )
  }

  reuse_fetching(tree.graph)
}
