// Slow and obvious answers, written from the words of SPEC.md. Nothing here calls the package.

pub data Drawing { node_count: Int, edges: List<(Int, Int)>, start: Int, end: Int }

pub fn leads_to(edges: [(Int, Int)], origin: Int, goal: Int) -> Bool {
  var reached: List<Int> = [origin]
  while edges.first_where(edge => reached.has(edge.0) and not reached.has(edge.1)) is some(edge) {
    reached.push(edge.1)
  }

  reached.has(goal)
}

pub fn Drawing.nodes(self) -> List<Int> { List.filled_by(@node_count, node => node) }
