// Slow and obvious answers, written from the words of SPEC.md. Nothing here calls the package.

pub data Drawing { node_count: Int, edges: List<(Int, Int)>, start: Int, end: Int }

pub fn leads_to(edges: [(Int, Int)], origin: Int, goal: Int) -> Bool {
  var reached: List<Int> = [origin]
  while edges.first_where(edge => reached.has(edge.0) and not reached.has(edge.1)) is some(edge) {
    reached.push(edge.1)
  }

  reached.has(goal)
}

pub fn Drawing.nodes(self) -> List<Int> { List.filled_by(@node_count, node => node) }

pub fn Drawing.has_strays(self) -> Bool {
  @nodes().any(node => not (leads_to(@edges, @start, node) and leads_to(@edges, node, @end)))
}

// The edges, and then the link from the end back to the start.
pub fn Drawing.links(self) -> List<(Int, Int)> { @edges + [(@end, @start)] }

// Every cycle that repeats no node, as indexes into `links`.
pub fn cycles(links: [(Int, Int)]) -> List<List<Int>> {
  var found = List<List<Int>>()
  var paths = List<List<Int>>.filled_by(links.size, link => [link])
  while paths.pop() is some(path) {
    tip = links[path[path.size - 1]].1
    if tip == links[path[0]].0 {
      found.push(path)
    } else if not path.any(link => links[link].0 == tip) {
      // A cycle is only found from its lowest link.
      for next in path[0] + 1..links.size {
        if links[next].0 == tip { paths.push(path + [next]) }
      }
    }
  }

  found
}
