// Why two edges get the same leader exactly when they're a cut.

part of cycles

// The index of the first bracket that spans the tree edge above a rank, if any does.
spec fn taker(visits: [Visit], brackets: [Bracket], rank: Int) -> Int {
  opaque

  claim 0 <= result <= brackets.size
  claim result == brackets.size or spans(visits, brackets[result], rank)
  claim every earlier in 0..result { not spans(visits, brackets[earlier], rank) }

  brackets.find_where(bracket => spans(visits, bracket, rank)) else brackets.size
}

// Whether each rank skips to one that's above it, and only passes ranks that skip too.
spec fn are_skips(visits: [Visit], skips: [Int]) -> Bool {
  skips.size == visits.size
    and (every rank in 0..skips.size { is_below(visits, rank, skips[rank]) })
    and every rank in 0..skips.size {
      every passed in skips[rank] + 1..rank {
        if is_below(visits, rank, passed) { skips[passed] != passed }
      }
    }
}

// The brackets over a tree edge all span any higher one that has the same taker.
proof fn brackets_reach_up(
  visits: [Visit],
  brackets: [Bracket],
  edge_count: Int,
  low: Int,
  high: Int,
) {
  require are_brackets(visits, brackets, edge_count), 0 <= high <= low < visits.size
  require taker(visits, brackets, low) == taker(visits, brackets, high) < brackets.size
  claim bracket_count(visits, brackets, low) <= bracket_count(visits, brackets, high)
  claim (bracket_count(visits, brackets, low) == bracket_count(visits, brackets, high))
    == every bracket in brackets { spans(visits, bracket, low) == spans(visits, bracket, high) }

  prove is_below(visits, low, high)
  prove every bracket in brackets {
    if spans(visits, bracket, low) { spans(visits, bracket, high) }
  }

  more_brackets_count_higher(visits, brackets, low, high)
}

proof fn more_brackets_count_higher(visits: [Visit], brackets: [Bracket], low: Int, high: Int) {
  require every bracket in brackets {
    if spans(visits, bracket, low) { spans(visits, bracket, high) }
  }

  claim bracket_count(visits, brackets, low) <= bracket_count(visits, brackets, high)
  claim (bracket_count(visits, brackets, low) == bracket_count(visits, brackets, high))
    == every bracket in brackets { spans(visits, bracket, low) == spans(visits, bracket, high) }

  if brackets.size > 0 {
    more_brackets_count_higher(visits, brackets[..brackets.size - 1], low, high)
  }
}

proof fn lone_bracket(visits: [Visit], brackets: [Bracket], rank: Int, at: Int) {
  require 0 <= at < brackets.size, spans(visits, brackets[at], rank)
  claim bracket_count(visits, brackets, rank) >= 1
  claim (bracket_count(visits, brackets, rank) == 1)
    == every other in 0..brackets.size { other == at or not spans(visits, brackets[other], rank) }

  if at < brackets.size - 1 {
    lone_bracket(visits, brackets[..brackets.size - 1], rank, at)
  }
}

// Whether an edge is the leader of those that one bracket takes and that have this count. That's
// the bracket itself if the count is 1, and otherwise the lowest of them.
spec fn leads(visits: [Visit], brackets: [Bracket], leader: Int, at: Int, count: Int) -> Bool {
  opaque
  if count == 1 {
    return 0 <= at < brackets.size and leader == brackets[at].edge
  }

  any rank in 1..visits.size {
    visits[rank].edge == leader and is_lowest(visits, brackets, rank, at, count)
  }
}

spec fn is_lowest(visits: [Visit], brackets: [Bracket], rank: Int, at: Int, count: Int) -> Bool {
  taker(visits, brackets, rank) == at
    and bracket_count(visits, brackets, rank) == count
    and every lower in rank + 1..visits.size {
      if taker(visits, brackets, lower) == at { bracket_count(visits, brackets, lower) < count }
    }
}

spec fn has_leader(visits: [Visit], brackets: [Bracket], leaders: [Int], rank: Int) -> Bool {
  0 <= rank < visits.size
    and 0 <= visits[rank].edge < leaders.size
    and leads(
      visits,
      brackets,
      leaders[visits[rank].edge],
      taker(visits, brackets, rank),
      bracket_count(visits, brackets, rank),
    )
}

// Whether each bracket leads itself, and each tree edge that one spans has its leader.
spec fn are_leaders(visits: [Visit], brackets: [Bracket], leaders: [Int]) -> Bool {
  (every leader in leaders { 0 <= leader < leaders.size })
    and (every bracket in brackets { leaders.get(bracket.edge) == bracket.edge })
    and every rank in 1..visits.size {
      taker(visits, brackets, rank) == brackets.size or has_leader(visits, brackets, leaders, rank)
    }
}
