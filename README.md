# regions

A Stet package that finds the nested parts of a flow graph that have one way in and one way out, and
says whether a selection can be lifted out whole. It's for workflow editors and compilers, which need
to know what they can collapse, move or reuse.

Add it with `stet add PATH/TO/THIS/FOLDER flow/regions`. Then:

```stet
import flow/regions { FlowGraph }

fn main() {
  // Node 0 leads to a test at 1, whose branches 2 and 3 meet at 4. Then comes 5.
  edges = [(0, 1), (1, 2), (1, 3), (2, 4), (3, 4), (4, 5)]
  tree = regions.analyze(FlowGraph.new(node_count: 6, edges: edges, start: 0, end: 5))

  id = tree.enclosing([2, 3])
  Console.print("{tree.regions[id].kind} {tree.nodes(id)}")  // choice [1, 4, 2, 3]
  Console.print("{tree.can_lift([2, 3])}")                   // false
  Console.print("{tree.can_lift([1, 2, 3, 4, 5])}")          // true
  Console.print("{tree.widen([3, 5])}")                      // [1, 4, 2, 3, 5]
}
```

[demo/main.stet](demo/main.stet) outlines a shop's workflow whose steps have names. Build it with
`stet build demo/main.stet -o tmp/demo`, and run `tmp/demo`.

## The calls

Nodes are numbered from 0, and an edge's number is its place in your list. Self-loops and parallel
edges are fine. A `Link` is an edge, `:edge(number)`, or the `:closing` link that joins the end back
to the start. That one is the way in to whatever holds the start, and the way out of whatever holds
the end.

| Call | What it gives |
|-|-|
| `FlowGraph.new(node_count, edges, start, end)` | A graph, or a `GraphError` if a number isn't a node or there are 2^30 nodes or edges, or more. |
| `graph.strays()` | The nodes on no route: those that are `unreachable`, and the `dead_ends`. |
| `graph.source(link)`, `graph.target(link)` | A link's two nodes. |
| `cycle_groups(graph)` | The links, in groups that lie on exactly the same cycles. It fails with the `Strays`, if there are any. |
| `analyze(graph)` | The `Tree` of regions. It fails in the same way. |
| `tree.regions[id]` | A region's `kind`, `entry`, `exit`, `parent` and `children`. The root is 0, and the list is in the order of an outline. |
| `tree.nodes(id)`, `tree.own_nodes(id)` | All of a region's nodes, or just those that are in none of its children. |
| `tree.holds(id, node)` | Whether a region has a node. |
| `tree.enclosing(selection)` | The smallest region that holds a selection. |
| `tree.can_lift(selection)` | Whether it has exactly one way in and one way out. Part of a sequence can, without being a region. |
| `tree.boundary(selection)` | Its `ways_in` and `ways_out`, which say where to reconnect it, or why it can't be lifted. |
| `tree.widen(selection)` | The fewest nodes that include it and can be lifted. |

A selection is a list of nodes, in any order and with any repeats. One that's empty or names an
unknown node fails with a `SelectionError`. A region's id or a link that doesn't exist is a panic,
and so is an unknown node in `holds`.

A region's label describes its own nodes, with each child taken as a plain edge.

| Kind | Shape |
|-|-|
| `:sequence` | Two or more regions in a row, or a lone node, which has no children. |
| `:choice` | Branches that part and meet again, with no way back. |
| `:loop` | Something that can repeat, where each loop has one way in and one way out. |
| `:tangle` | Anything else, such as a jump between branches, or a loop with a second way out. |

`analyze` takes close to linear time and doesn't recurse, so depth is no problem. In our runs, half a
million nodes took from under a second for a plain row to about five for a random tangle. A question
about a selection only looks at its nodes, their edges and the regions above them.

## How sure it is

**Proved,** for every graph:
- A node is reported as unreachable exactly when no route leads to it from the start, and as a dead
  end exactly when none leads from it to the end. `analyze` and `cycle_groups` fail exactly when there
  is such a node.
- `can_lift` says yes exactly when one link enters the selection and one leaves it, and `boundary`
  lists just the links that cross, once each.
- The region from `enclosing` holds the whole selection, and is inside every other region that does.

**Checked on every call** of `analyze`: each region's entry and exit are its only ways in and out, and
any two regions are nested or disjoint. It's proved that a tree that passes the check keeps both
rules. It isn't proved that the search always passes it, and `analyze` would panic if it didn't.

**Only tested,** against slow models on thousands of small graphs: that the groups of links are right,
that no region is missed, the labels, `children`, `own_nodes`, `widen` and the order of each list.
Nothing is proved about time or the absence of panics. test/large.stet runs very deep, wide and
tangled graphs through the built package.
