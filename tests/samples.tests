// Graphs for the tests to try.

import regions { FlowGraph }
import ./model { Drawing }

pub fn flow_of(drawing: Drawing) -> FlowGraph {
  FlowGraph.new(drawing.node_count, drawing.edges, drawing.start, drawing.end)
}

// Reads edges such as "ab bc", where a is node 0. The first letter is the start, and the last
// letter is the end.
pub fn draw(text: Str) -> Drawing {
  edges = text.words().map(word => (Int(word[0] - 'a'), Int(word[1] - 'a')))
  highest = edges.map(edge => max(edge.0, edge.1)).max() else panic("there are no edges")
  Drawing { node_count: highest + 1, edges, start: edges[0].0, end: edges[edges.size - 1].1 }
}

pub type SmallNode = Int where 0 <= it < 6
