// Why bypassing points in whatever order they come up finds out whether any order would do.

part of kinds

spec fn are_neighbors(neighbors: [Set<Int>], a: Int, b: Int) -> Bool {
  0 <= a < neighbors.size and neighbors[a].has(b)
}

spec fn is_undirected(neighbors: [Set<Int>]) -> Bool {
  every a in 0..neighbors.size {
    every b in neighbors[a] { b != a and are_neighbors(neighbors, b, a) }
  }
}

spec fn reduces(reduction: Reduction, neighbors: [Set<Int>]) -> Bool {
  reduction.is_valid(neighbors.size) and every a in 0..neighbors.size {
    every b in neighbors[a] { reduction.joins(a, b) }
  }
}

spec fn can_reduce(neighbors: [Set<Int>]) -> Bool {
  opaque
  any reduction: Reduction { reduces(reduction, neighbors) }
}

proof fn can_reduce_by(neighbors: [Set<Int>], reduction: Reduction) {
  require reduces(reduction, neighbors)
  claim can_reduce(neighbors)
}

// Whether a point with at most two neighbors has lost them, and they've been joined.
spec fn is_bypassed(before: [Set<Int>], after: [Set<Int>], point: Int, ends: [Int]) -> Bool {
  is_undirected(before)
    and is_undirected(after)
    and after.size == before.size
    and 0 <= point < before.size
    and (every end in ends { before[point].has(end) })
    and (every end in before[point] { ends.has(end) })
    and (ends.size < 2 or (ends.size == 2 and ends[0] != ends[1]))
    and every a in 0..before.size {
      every b in 0..before.size {
        after[a].has(b)
          == ((before[a].has(b) and a != point and b != point)
            or (ends.size == 2 and ((a, b) == (ends[0], ends[1]) or (a, b) == (ends[1], ends[0]))))
      }
    }
}

// A reduction of what's left makes one of the whole, with this point going first.
proof fn bypass_first(
  before: [Set<Int>],
  after: [Set<Int>],
  point: Int,
  ends: [Int],
  rest: Reduction,
) {
  require is_bypassed(before, after, point, ends), reduces(rest, after)
  claim can_reduce(before)

  first = Bypass { turn: 0, ends: (ends.get(0) else -1, ends.get(1) else -1) }
  later = rest.bypasses.map(each => Bypass { turn: each.turn + 1, ends: each.ends })
  whole = Reduction { bypasses: later.with_item_at(point, first) }
  prove every a in 0..before.size {
    every b in 0..before.size {
      if a != point { whole.is_end(a, b) == (b != point and rest.is_end(a, b)) }
    }
  }

  prove every b in 0..before.size { whole.is_end(point, b) == ends.has(b) }
  prove whole.is_valid(before.size)
  can_reduce_by(before, whole)
}

// What one of a point's ends becomes, once `gone` has been merged into `kept`.
spec fn merged_end(reduction: Reduction, point: Int, end: Int, gone: Int, kept: Int) -> Int {
  if not reduction.is_end(point, end) { -1 } else if end == gone { kept } else { end }
}

// Two joined points act as one, which goes when the later of them did.
spec fn merged_bypass(reduction: Reduction, point: Int, gone: Int, kept: Int) -> Bypass {
  like = if point == kept and reduction.is_end(kept, gone) { gone } else { point }
  was = reduction.bypasses.get(like) else return Bypass { turn: 0, ends: (-1, -1) }
  if point == gone { return Bypass { turn: 0, ends: (-1, -1) } }
  Bypass {
    turn: was.turn,
    ends: (
      merged_end(reduction, like, was.ends.0, gone, kept),
      merged_end(reduction, like, was.ends.1, gone, kept),
    ),
  }
}

spec fn is_merged(whole: Reduction, merged: Reduction, count: Int, gone: Int, kept: Int) -> Bool {
  whole.is_valid(count)
    and whole.joins(gone, kept)
    and merged.bypasses.size == count
    and every point in 0..count {
      merged.bypasses[point] == merged_bypass(whole, point, gone, kept)
    }
}

proof fn merging_keeps_joins(
  whole: Reduction,
  merged: Reduction,
  count: Int,
  gone: Int,
  kept: Int,
  a: Int,
  b: Int,
) {
  require is_merged(whole, merged, count, gone, kept), whole.joins(a, b)

  new_a = if a == gone { kept } else { a }
  new_b = if b == gone { kept } else { b }
  claim new_a == new_b or merged.joins(new_a, new_b)
}

proof fn merging_keeps_valid(
  whole: Reduction,
  merged: Reduction,
  count: Int,
  gone: Int,
  kept: Int,
) {
  require is_merged(whole, merged, count, gone, kept)
  claim merged.is_valid(count)

  prove every point in 0..count { merged.joins_ends_of(point) } by {
    like = if point == kept and whole.is_end(kept, gone) { gone } else { point }
    (a, b) = whole.bypasses[like].ends
    if whole.joins(a, b) { merging_keeps_joins(whole, merged, count, gone, kept, a, b) }
  }
}

// Bypassing a point between two others is the same as merging it into one of them.
proof fn bypass_any_time(
  before: [Set<Int>],
  after: [Set<Int>],
  point: Int,
  ends: [Int],
  whole: Reduction,
) {
  require is_bypassed(before, after, point, ends), reduces(whole, before)
  claim can_reduce(after)

  if ends.size < 2 {
    can_reduce_by(after, whole)
    return
  }

  count = before.size
  merged = Reduction {
    bypasses: range_list(0, count).map(each => merged_bypass(whole, each, point, ends[0])),
  }

  prove is_merged(whole, merged, count, point, ends[0])
  merging_keeps_valid(whole, merged, count, point, ends[0])
  merging_keeps_joins(whole, merged, count, point, ends[0], point, ends[1])
  prove every a in 0..count {
    every b in before[a] { a == point or b == point or merged.joins(a, b) }
  } by {
    merging_keeps_joins(whole, merged, count, point, ends[0], a, b)
  }

  can_reduce_by(after, merged)
}

spec fn points_left(neighbors: [Set<Int>]) -> Int { neighbors.count(set => set.size > 0) }

proof fn bypass_keeps_answer(before: [Set<Int>], after: [Set<Int>], point: Int, ends: [Int]) {
  require is_bypassed(before, after, point, ends)
  claim can_reduce(after) == can_reduce(before)
  claim points_left(after) + Int(ends.size > 0) <= points_left(before)
  claim every other in 0..before.size {
    other == point or ends.has(other) or after[other].size == before[other].size
  }

  claim after[point].size == 0

  prove every reduction: Reduction {
    if reduces(reduction, after) { can_reduce(before) }
  } by {
    bypass_first(before, after, point, ends, reduction)
  }

  prove every reduction: Reduction {
    if reduces(reduction, before) { can_reduce(after) }
  } by {
    bypass_any_time(before, after, point, ends, reduction)
  }

  unfold can_reduce(before)
  unfold can_reduce(after)
  prove every other in 0..before.size {
    if other != point and not ends.has(other) { after[other] == before[other] }
  }

  prove after[point].size == 0
  prove every other in 0..before.size { before[other].size > 0 or after[other].size == 0 }
  fewer_points_left(before, after, point)
}

proof fn fewer_points_left(before: [Set<Int>], after: [Set<Int>], point: Int) {
  require after.size == before.size
  require every other in 0..before.size { before[other].size > 0 or after[other].size == 0 }

  emptied = 0 <= point < before.size and before[point].size > 0 and after[point].size == 0
  claim points_left(after) + Int(emptied) <= points_left(before)

  if before.size > 0 {
    fewer_points_left(before[..before.size - 1], after[..after.size - 1], point)
  }
}

// Whichever point went first would have three neighbors or more.
proof fn none_goes_by(neighbors: [Set<Int>], reduction: Reduction, turn: Int) {
  require is_undirected(neighbors), reduces(reduction, neighbors)
  require every set in neighbors { set.size == 0 or set.size > 2 }
  claim every point in 0..neighbors.size {
    neighbors[point].size == 0 or reduction.bypasses[point].turn >= turn
  }

  decreases max(turn, 0)

  if turn <= 0 { return }
  none_goes_by(neighbors, reduction, turn - 1)
  prove every point in 0..neighbors.size {
    neighbors[point].size == 0 or reduction.bypasses[point].turn >= turn
  }
}

proof fn nothing_to_bypass(neighbors: [Set<Int>]) {
  require is_undirected(neighbors), every set in neighbors { set.size == 0 or set.size > 2 }
  claim can_reduce(neighbors) == every set in neighbors { set.size == 0 }

  if neighbors.find_where(set => set.size > 0) is some(point) {
    prove every reduction: Reduction { not reduces(reduction, neighbors) } by {
      none_goes_by(neighbors, reduction, reduction.bypasses[point].turn + 1)
    }

    unfold can_reduce(neighbors)
  } else {
    can_reduce_by(neighbors, Reduction {
      bypasses: neighbors.map(_ => Bypass { turn: 0, ends: (-1, -1) }),
    })
  }
}

// Whether one of these joins two points: the first `node_count` nodes, or the edges.
spec fn is_drawn(node_count: Int, edges: [(Int, Int)], a: Int, b: Int) -> Bool {
  (any node in 0..node_count { a == 2 * node and b == 2 * node + 1 })
    or any edge in edges { a == 2 * edge.0 + 1 and b == 2 * edge.1 }
}

spec fn has_drawn(neighbors: [Set<Int>], node_count: Int, edges: [(Int, Int)]) -> Bool {
  is_undirected(neighbors)
    and (every node in 0..node_count { are_neighbors(neighbors, 2 * node, 2 * node + 1) })
    and (every edge in edges { are_neighbors(neighbors, 2 * edge.0 + 1, 2 * edge.1) })
    and every a in 0..neighbors.size {
      every b in neighbors[a] {
        is_drawn(node_count, edges, a, b) or is_drawn(node_count, edges, b, a)
      }
    }
}

proof fn split_skeleton_reduces(skeleton: Skeleton, neighbors: [Set<Int>]) {
  require skeleton.is_valid(), neighbors.size == 2 * skeleton.node_count
  require has_drawn(
    neighbors,
    skeleton.node_count,
    skeleton.edges + [(skeleton.end, skeleton.start)],
  )
  claim skeleton.is_well_nested() == can_reduce(neighbors)

  prove every reduction: Reduction {
    skeleton.is_reduced_by(reduction) == reduces(reduction, neighbors)
  }
}

// The points where edges arrive can go first, since they have no more than two others to join.
proof fn two_nodes_are_well_nested(skeleton: Skeleton) {
  require skeleton.is_valid(), skeleton.node_count < 3
  claim skeleton.is_well_nested()

  bypasses = range_list(0, 2 * skeleton.node_count).map(point => {
    Bypass { turn: if point % 2 == 0 { 0 } else { point }, ends: (1, 3) }
  })

  prove skeleton.is_reduced_by(Reduction { bypasses })
}
