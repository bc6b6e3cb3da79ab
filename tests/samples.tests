// Graphs for the tests to try.

import random
import regions { FlowGraph, Joined, Link }
import ./model { Drawing }

pub fn flow_of(drawing: Drawing) -> FlowGraph {
  FlowGraph.new(drawing.node_count, drawing.edges, drawing.start, drawing.end)
}

pub fn drawing_of(graph: FlowGraph) -> Drawing {
  Drawing { node_count: graph.node_count, edges: graph.edges, start: graph.start, end: graph.end }
}

pub fn expect_joined(joined: Joined, graph: FlowGraph, selection: [Int]) {
  expect drawing_of(joined.graph) == drawing_of(graph)
  expect joined.selection == selection
}

// A graph in the form that a person would write it down, with its edges as in "0>1 1>2".
pub fn written(node_count: Int, edges: Str, start: Int, end: Int) -> FlowGraph {
  pairs = edges.words().map(word => (Int(word[0] - '0'), Int(word[2] - '0')))
  FlowGraph.new(node_count, pairs, start, end)
}

pub fn one_choice() -> FlowGraph { written(6, "0>1 1>2 1>3 2>4 3>4 4>5", 0, 5) }

// Two choices in a row, with junction 7 between them.
pub fn parted_choices() -> FlowGraph { written(8, "0>1 0>2 1>7 2>7 3>4 3>5 4>6 5>6 7>3", 0, 6) }

// Reads edges such as "ab bc", where a is node 0. The first letter is the start, and the last
// letter is the end.
pub fn draw(text: Str) -> Drawing {
  edges = text.words().map(word => (Int(word[0] - 'a'), Int(word[1] - 'a')))
  highest = edges.map(edge => max(edge.0, edge.1)).max() else panic("there are no edges")
  Drawing { node_count: highest + 1, edges, start: edges[0].0, end: edges[edges.size - 1].1 }
}

pub type SmallNode = Int where 0 <= it < 6

// A link's index in `drawing.links()`.
pub fn index_of(drawing: Drawing, link: Link) -> Int {
  match link {
    :closing => drawing.edges.size
    :edge(edge) => edge
  }
}

// Every graph without strays that has up to three nodes, or four nodes and no self-loops, and no
// parallel edges. The start is node 0, and the end is that or the last node.
pub fn small_drawings() -> List<Drawing> {
  var drawings = List<Drawing>()
  for node_count in 1..=4 {
    var pairs = List.filled_by(node_count * node_count, at => (at / node_count, at % node_count))
    if node_count == 4 { pairs.retain(pair => pair.0 != pair.1) }
    for chosen in 0..1 << pairs.size {
      for end in Set.of([0, node_count - 1]) {
        drawing = Drawing { node_count, edges: pick(pairs, chosen), start: 0, end }
        if not drawing.has_strays() { drawings.push(drawing) }
      }
    }
  }

  drawings
}

// The items whose bits are set.
pub fn pick<T: Plain>(items: [T], bits: Int) -> List<T> {
  var picked = List<T>()
  for at, item in items {
    if ((bits >> at) & 1) == 1 { picked.push(item) }
  }

  picked
}

// Grows a graph without strays, with its nodes and edges in no order. Most steps put a node on an
// edge or double an edge, since edges added anywhere would soon leave no regions to find.
pub fn random_drawing(seed: Int, max_nodes: Int) -> Drawing {
  var rng = random.new(u64(seed))
  var node_count = 2, edges: List<(Int, Int)> = [(0, 1)]
  goal = 2 + rng.below(max_nodes - 1)
  while node_count < goal {
    at = rng.below(edges.size)
    (source, target) = edges[at]
    match rng.below(10) {
      0 => edges.push((rng.below(node_count), rng.below(node_count)))
      1 => edges.push((target, source))
      2 | 3 => edges.push((source, target))
      else => {
        edges[at].1 = node_count
        edges.push((node_count, target))
        node_count += 1
      }
    }
  }

  var names = List.filled_by(node_count, node => node)
  rng.shuffle(edit names)
  rng.shuffle(edit edges)
  renamed = edges.map(edge => (names[edge.0], names[edge.1]))
  Drawing { node_count, edges: renamed, start: names[0], end: names[1] }
}

// All of the small graphs, and some larger ones.
pub fn drawings(count: Int, max_nodes: Int) -> List<Drawing> {
  small_drawings() + List.filled_by(count, seed => random_drawing(seed, max_nodes))
}

// Graphs with too many cycles and selections to list them all.
pub fn larger_drawings(count: Int) -> List<Drawing> {
  List.filled_by(count, seed => random_drawing(seed, 60))
}

// Every set of a drawing's nodes but the empty one.
pub fn selections(drawing: Drawing) -> List<List<Int>> {
  nodes = drawing.nodes()
  List.filled_by((1 << nodes.size) - 1, bits => pick(nodes, bits + 1))
}

pub fn letters(nodes: [Int]) -> Text { nodes.map(node => "{Char(u8(node) + 'a')}").join("") }
