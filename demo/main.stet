// A program that uses the package as a workflow editor would. It outlines how a shop handles an
// order, and says which selections of steps could become a workflow of their own.

import regions { FlowGraph, Region, Tree }

// The package knows a node by its number, which here is a step's position in this table.
table Step | title: Str {
  receive  | "receive"
  in_stock | "in stock?"
  pick     | "pick"
  reorder  | "reorder"
  wait     | "wait"
  pack     | "pack"
  charge   | "charge"
  paid     | "paid?"
  remind   | "remind"
  express  | "express?"
  courier  | "courier"
  post     | "post"
  close    | "close"
}

const arrows: List<(Step, Step)> = [
  (:receive, :in_stock),
  (:in_stock, :pick),
  (:pick, :pack),
  (:in_stock, :reorder),
  (:reorder, :wait),
  (:wait, :pack),
  (:pack, :charge),
  (:charge, :paid),
  (:paid, :remind),
  (:remind, :charge),
  (:paid, :express),
  (:express, :courier),
  (:courier, :close),
  (:express, :post),
  (:post, :close),
  (:courier, :post),  // A courier may hand a parcel over to the post.
]

fn workflow(drawn: [(Step, Step)]) -> FlowGraph {
  edges = drawn.map(((source, target)) => (Int(source), Int(target)))
  FlowGraph.new(Step.all.size, edges, Int(Step.receive), Int(Step.close))
}

fn titles(nodes: [Int]) -> Text { nodes.map(node => Step.all[node].title).join(", ") }

fn describe(region: Region, own_nodes: [Int]) -> Text {
  if region.kind != :sequence { return "{region.kind.name}: {titles(own_nodes)}" }
  if region.children.is_empty() { titles(own_nodes) } else { "sequence" }
}

// The regions are already in the order of an outline.
fn print_outline(tree: Tree) {
  var depths = List<Int>()
  for id, region in tree.regions {
    depths.push(if region.parent is some(parent) { depths[parent] + 1 } else { 0 })
    Console.print("  ".repeat(depths[id]) + describe(region, tree.own_nodes(id)))
  }
}

fn print_verdict(tree: Tree, steps: [Step]) {
  selection = steps.map(step => Int(step))
  kind = tree.regions[tree.enclosing(selection)].kind
  Console.print("\nSelected, in a {kind.name}: {titles(selection)}")
  if tree.can_lift(selection) { return Console.print("  That can be lifted out whole.") }

  boundary = tree.boundary(selection)
  ways_in = boundary.ways_in.size.with_noun("way", "ways")
  Console.print("  That has {ways_in} in and {boundary.ways_out.size} out.")
  missing = tree.widen(selection).filter(node => not selection.has(node))
  Console.print("  To lift it, also select: {titles(missing)}")
}

fn main() {
  tree = regions.analyze(workflow(arrows))
  print_outline(tree)
  print_verdict(tree, [:reorder, :wait])
  print_verdict(tree, [:charge, :paid])

  unfinished = workflow(arrows.filter(arrow => arrow != (:wait, :pack)))
  _ = regions.analyze(unfinished) catch strays {
    Console.print(
      "\nWithout the arrow from wait to pack, these are dead ends: {titles(strays.dead_ends)}"
    )
  }
}
