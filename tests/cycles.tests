import regions { Strays, cycle_groups }
import ./model { cycles, leads_to }
import ./samples { draw, drawings, flow_of, index_of, larger_drawings }

test "the edges before and after a choice are on the same cycles, and so are a branch's" {
  expect cycle_groups(flow_of(draw("ab bc cd bd de")))
    == [[:closing, :edge(0), :edge(4)], [:edge(1), :edge(2)], [:edge(3)]]
}

test "self-loops and parallel edges are each alone" {
  expect cycle_groups(flow_of(draw("aa aa ab ab"))).map(group => group.size) == [1, 1, 1, 1, 1]
}

test "no edges are grouped while there's a stray" {
  expect cycle_groups(flow_of(draw("ab ac"))) fails Strays { unreachable: [], dead_ends: [1] }
}

test "two links share a group exactly when they're on the same cycles" {
  for drawing in drawings(1000, 14) {
    links = drawing.links()
    all_cycles = cycles(links)
    cycles_of = List.filled_by(links.size, link => all_cycles.map(cycle => cycle.has(link)))
    groups = cycle_groups(flow_of(drawing)).map(group => group.map(link => index_of(drawing, link)))
    every_link = List.filled_by(links.size, link => link)
    expect groups.flat_map(group => group).sorted() == every_link
    for group in groups {
      expect group.sorted() == every_link.filter(link => cycles_of[link] == cycles_of[group[0]])
    }
  }
}

test "in a larger graph, links share a group exactly when neither has a way round without the other" {
  for drawing in larger_drawings(60) {
    links = drawing.links()
    goes_round = List.filled_by(links.size, link => List.filled_by(links.size, avoided => {
      link != avoided and drawing.reached_without(avoided, links[link].1)[links[link].0]
    }))

    every_link = List.filled_by(links.size, link => link)
    for group in cycle_groups(flow_of(drawing)) {
      first = index_of(drawing, group[0])
      expect group.map(link => index_of(drawing, link)).sorted()
        == every_link.filter(link => not goes_round[first][link] and not goes_round[link][first])
    }
  }
}

test "no route gets to a link without taking the one before it in its group" {
  for drawing in drawings(1000, 14) {
    groups = cycle_groups(flow_of(drawing))
    expect groups[0][0] == :closing
    for group in groups {
      for at in 1..group.size {
        :edge(later) = group[at] else panic("the closing link comes first")
        :edge(earlier) = group[at - 1] else continue
        others = drawing.edges[..earlier] + drawing.edges[earlier + 1..]
        expect not leads_to(others, drawing.start, drawing.edges[later].0)
      }
    }
  }
}
