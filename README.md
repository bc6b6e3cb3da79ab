# regions

A Stet package that finds the nested parts of a flow graph that have one way in and one way out, and
says whether a selection can be lifted out whole. It also lifts pieces out, puts them in, and adds
or reuses the junctions that let them be lifted. It's for workflow editors and compilers, which need
to collapse, move or reuse parts of a graph.

Add it with `stet add PATH/TO/THIS/FOLDER flow/regions`. Then:

```stet
import flow/regions { FlowGraph }

fn main() {
  // Node 0 leads to a test at 1, whose branches 2 and 3 meet at 4. Then comes 5.
  edges = [(0, 1), (1, 2), (1, 3), (2, 4), (3, 4), (4, 5)]
  tree = regions.analyze(FlowGraph.new(node_count: 6, edges: edges, start: 0, end: 5))

  id = tree.enclosing([2, 3])
  Console.print("{tree.regions[id].kind} {tree.nodes(id)}")  // choice [1, 4, 2, 3]
  Console.print("{tree.can_lift([2, 3])}")                   // false
  Console.print("{tree.can_lift([1, 2, 3, 4, 5])}")          // true
  Console.print("{tree.widen([3, 5])}")                      // [1, 4, 2, 3, 5]
}
```

[demo/main.stet](demo/main.stet) outlines a shop's workflow whose steps have names, and then gives
a piece of it a junction, lifts it and uses it twice. Build it with
`stet build demo/main.stet -o tmp/demo`, and run `tmp/demo`.

## The calls

Nodes are numbered from 0, and an edge's number is its place in your list. Self-loops and parallel
edges are fine. A `Link` is an edge, `:edge(number)`, or the `:closing` link that joins the end back
to the start. That one is the way in to whatever holds the start, and the way out of whatever holds
the end.

| Call | What it gives |
|-|-|
| `FlowGraph.new(node_count, edges, start, end)` | A graph, or a `GraphError` if a number isn't a node or there are 2^30 nodes or edges, or more. |
| `graph.strays()` | The nodes on no route: those that are `unreachable`, and the `dead_ends`. |
| `graph.source(link)`, `graph.target(link)` | A link's two nodes. |
| `cycle_groups(graph)` | The links, in groups that lie on exactly the same cycles. It fails with the `Strays`, if there are any. |
| `analyze(graph)` | The `Tree` of regions. It fails in the same way. |
| `tree.regions[id]` | A region's `kind`, `entry`, `exit`, `parent` and `children`. The root is 0, and the list is in the order of an outline. |
| `tree.nodes(id)`, `tree.own_nodes(id)` | All of a region's nodes, or just those that are in none of its children. |
| `tree.holds(id, node)` | Whether a region has a node. |
| `tree.enclosing(selection)` | The smallest region that holds a selection. |
| `tree.can_lift(selection)` | Whether it has exactly one way in and one way out. Part of a sequence can, without being a region. |
| `tree.boundary(selection)` | Its `ways_in` and `ways_out`, which say where to reconnect it, or why it can't be lifted. |
| `tree.widen(selection)` | The fewest nodes that include it and can be lifted. |

A selection is a list of nodes, in any order and with any repeats. One that's empty or names an
unknown node fails with a `SelectionError`. A region's id or a link that doesn't exist is a panic,
and so is an unknown node in `holds`.

A region's label describes its own nodes, with each child taken as a plain edge.

| Kind | Shape |
|-|-|
| `:sequence` | Two or more regions in a row, or a lone node, which has no children. |
| `:choice` | Branches that part and meet again, with no way back. |
| `:loop` | Something that can repeat, where each loop is entered at one node and left from one, by any number of edges. |
| `:tangle` | Anything else, such as a jump between branches, or a loop that's left from two nodes. |

`analyze` takes close to linear time and doesn't recurse, so depth is no problem. In our runs, half a
million nodes took from under a second for a plain row to about five for a random tangle. A question
about a selection only looks at its nodes, their edges and the regions above them.

Memory follows `node_count` as well as the edges, even if most nodes have none, and a report of
strays lists them all. Twenty million nodes and one edge can take a gigabyte. So number your nodes
without gaps, and set a limit of your own on a count that you don't trust.

## Editing a graph

Each of these makes new graphs, leaves its inputs alone, and takes close to linear time. None needs a
`Tree`. In our runs, each took a fraction of a second on half a million nodes.

```stet
// Two choices in a row share node 3, so the first needs a junction before it can be lifted.
edges = [(0, 1), (0, 2), (1, 3), (2, 3), (3, 4), (3, 5), (4, 6), (5, 6)]
graph = FlowGraph.new(node_count: 7, edges: edges, start: 0, end: 6)

joined = regions.add_junctions(graph, [0, 1, 2])
lifted = regions.lift(joined.graph, joined.selection)
Console.print("{lifted.piece.old_nodes}")  // [0, 1, 2, 7]

placed = regions.put_in(lifted.rest.graph, lifted.stand_in, lifted.piece.graph)
Console.print("{placed.new_nodes}")  // [4, 5, 6, 7]
```

**`lift(graph, selection)`** gives a `piece` and the `rest`. Each has a `graph` whose nodes and edges
are numbered from 0 in their old order, and their old numbers in `old_nodes` and `old_edges`.
- The piece has the selected nodes and the edges between them. It starts where the way in arrives,
  and ends where the way out leaves.
- The rest has the other nodes and edges. Its last node, the `stand_in`, takes the selection's place
  on those edges, and as the start or the end. It's new, so it isn't in `old_nodes`.

**`put_in(host, node, piece)`** replaces a node with any graph, even the host. It gives the new
`graph`, and the new number of each of the piece's nodes in `new_nodes`.
- Edges that arrived at the node arrive at the piece's start, and those that left it leave the
  piece's end, so a self-loop repeats the whole piece. If the node was the start, the piece's start
  is now, and likewise for the end.
- The piece's node 0 takes the replaced node's number. Its other nodes and its edges follow the
  host's in order, so the host's numbers never change.
- **The piece's end may stop being a junction.** If the node branches, the piece's end gets several
  edges out. It then makes a choice, so your editor has to draw it. Stop naming that node, which is
  `new_nodes[piece.end]`, or `add_or_reuse_junctions` will refuse its name for any selection.

**`add_junctions(graph, selection)`** gives a new `graph`, and a `selection` in rising order that can
be lifted from it. A junction is a new node that does nothing, with one edge out.
- Several ways in go instead to a junction outside the selection, which leads to their old target.
  If the closing link is among them, the junction becomes the start.
- Several ways out go instead to a junction that joins the selection, and leads to their old target.
- A side with one way gets none. Old nodes and edges keep their numbers, and new ones follow, the way
  in's first.

**`add_or_reuse_junctions(graph, selection, junctions)`** does the same, and keeps junctions from
piling up when the same nodes are picked again. The package can't tell which nodes do nothing, so
name the ones that are junctions already, in any order and with any repeats. Each may have one edge
out or none.

```stet
// In the graph from above, node 7 is a junction, so nothing is added this time.
again = regions.add_or_reuse_junctions(joined.graph, [0, 1, 2], junctions: [7])
Console.print("{again.graph.node_count} {again.selection}")  // 8 [0, 1, 2, 7]
```

- If several ways out arrive at a named junction that serves, it joins the selection in place of a
  new one, and keeps its number and its edges. Where none serves, a new one is added.
- It serves if the selection with it has one way out, and the same ways in as before. So one that
  ends a wider choice, with a branch that you left out, doesn't serve, since the selection couldn't
  be lifted with it.
- The ways in are treated as by `add_junctions`, and a side with one way gets nothing. A named node
  that's selected is like any other.
- Ask again for the same nodes in the graph that you got back, with its new junctions named too, and
  nothing is added. The new ones are the nodes from the old `node_count` on.

Users can't select a junction that isn't drawn. So where a selection would be refused because its
ways don't meet, it takes in all the named junctions that are inside it. You're then answered as if
you had selected those too, even if that's still a refusal. A selection whose ways already meet
doesn't get this step. A named junction is inside if either of these is true:
- A path leads from a selected node through it to a selected node, with only named junctions between
  the two, which may be the same node.
- It isn't the start, and every edge that arrives at it comes from a selected node or from another
  junction that's inside.

```stet
// These are all the nodes that are drawn. Junction 7 is between them, so it's taken in.
all = regions.add_or_reuse_junctions(joined.graph, [0, 1, 2, 3, 4, 5, 6], junctions: [7])
Console.print("{all.selection}")  // [0, 1, 2, 3, 4, 5, 6, 7]
```

**A selection can still be refused because of a junction that isn't drawn.** One that's shared with
an unselected branch, and doesn't lead back into the selection, stays out. With the edges
0→1 0→2 1→5 1→3 2→5 3→4 5→3 and junction 5, node 1 seems to lead only to 3. But node 2 leads to 5
too, so [1] is refused.

An end that has an edge out, even a self-loop, chooses between finishing and going on. Its name
isn't refused for that one edge, but it's treated as if you hadn't named it, so it never serves and
is never inside.

A call fails with the first of these that applies.

| What's wrong | `lift` | `add_junctions`, `add_or_reuse_junctions` | `put_in`, as a `PutError` |
|-|-|-|-|
| There are strays. | `Strays` | `Strays` | `:host_has_strays(strays)`, or else `:piece_has_strays(strays)` |
| The selection is empty, or a node is unknown. | `SelectionError` | `SelectionError` | `:unknown_node(node)` |
| A named junction isn't a node, or has more than one edge out. The first in your list is reported. | | `NamingError.not_a_node(node)` or `NamingError.several_edges_out(node)`, only from `add_or_reuse_junctions` | |
| `can_lift` would say no. | `LiftError { boundary }` | | |
| The ways in arrive at more than one node, or the ways out do. Finishing counts as a node of its own, so a selection that holds the end may have no edge out. This is judged, and the `boundary` is given, after any junctions inside have been taken in. | | `JunctionError.ways_dont_meet(boundary)` | |
| The result would have 2^30 nodes or edges, or more. | | `JunctionError.too_large` | `:too_large` |

## How sure it is

**Proved,** for every graph. The claims are in regions.stet, flow.stet, pieces.stet, junctions.stet,
reuse.stet, inside.stet and laws.stet, and the lemmas behind them are in proofs/.

Strays and cycles:
- `strays` lists a node as unreachable exactly when no route leads to it from the start, and as a
  dead end exactly when none leads from it to the end.
- `analyze` and `cycle_groups` fail exactly when there's a stray. Their failure lists every stray as
  `strays` does, and no other node.
- `cycle_groups` lists each link once, and two links share a group exactly when every cycle has both
  or neither. A cycle repeats no node, and may take the closing link.

Regions:
- Each region's entry and exit are its only ways in and out, and any two regions are nested or
  disjoint.
- No region is missed. Any set of nodes with one way in and one way out is a region, or is some of a
  sequence's children that follow one another.
- No region is extra. None is empty, no two have the same nodes, and none is just a run of a longer
  sequence. If a region overlaps a set that can be lifted, one of the two holds the other.
- The root has every node. A region's `children` are just the regions that have it as their `parent`.
  They're inside it and share no node, and `own_nodes` is the rest of it, in rising order.

Labels:
- A region with no nodes of its own is a sequence of two or more children, and each one's exit is the
  next one's entry.
- Any other region is labeled by its own nodes, with each child taken as an edge. It's a sequence if
  that leaves no edges. Otherwise it's a tangle if it fails the test for being well nested, a loop
  if it passes and has a way back, and a choice if it passes and has none. That the test (being
  series-parallel, as kinds.stet defines it) matches the table of labels is only tested.
- No cycle of edges inside a sequence or a choice passes through one of its own nodes.

Selections:
- `can_lift` says yes exactly when one link enters the selection and one leaves it, and `boundary`
  lists just the links that cross, once each.
- The region from `enclosing` holds the whole selection, and is inside every other region that does.
- What `widen` returns includes the selection, can be lifted and has no node twice. Any other set
  that includes the selection and can be lifted has all of its nodes.
- These four calls fail exactly when the selection is empty or names an unknown node.

Edits:
- When an edit succeeds, every node, edge, start, end and list of numbers is as "Editing a graph"
  says, and no graph that it gives has a stray.
- An edit fails exactly when a row in the table of failures applies. It reports the first such row,
  though it isn't proved or tested that "too large" comes last.
- Its error lists the right strays or the right ways in and out, or gives the first bad name.
- A lifted piece is never refused at its stand-in, and putting it there gives back the graph. Each
  node and edge is there once, those of the rest first and then those of the piece.
- Each new junction has one edge out, and skipping over them gives the old graph. The selection that
  comes back can be lifted, whether or not a junction was reused.
- That selection only has your nodes, junctions that you named and new junctions. An end that has an
  edge out is only there if you selected it.
- A selection whose ways don't meet takes in just the named junctions that are inside it, by the two
  rules. Selecting those too would take in nothing more.
- If a selection can be given junctions, it still can after any part of it has been, with the new
  ones named too, unless the result would be too large. The same then holds for the next part.
- With no junctions named, `add_or_reuse_junctions` succeeds exactly when `add_junctions` does, with
  the same graph and selection.
- Unless a name is refused, it succeeds whenever `add_junctions` does, and adds no more nodes than
  that would.
- Asking again for the same nodes in the graph that came back, with the new junctions named too,
  gives the same graph and selection.

Errors and panics:
- A `GraphError`, a `SelectionError` or an edit's error names something that really is wrong with
  what you gave.
- `strays`, `cycle_groups`, `analyze` and the four calls about a selection always end, and never
  panic. `nodes`, `own_nodes` and `holds` never panic when they're given a region and a node that
  exist.
- `FlowGraph.new` and the four edits always end, and can only panic if the count of edges that's
  checked below is wrong.

The proofs rely on the claims of std and of the `graph` library, which are proved separately, and
suppose that memory and time don't run out. `stet add` still warns of this package's guards, loops
and `panic` calls, because it doesn't read the claims that rule them out.

**Checked on every call** that makes a graph: that the `graph` library stored as many edges as it was
given, since it doesn't claim so. `analyze` also checks each tree's nesting and its ways in and out,
but it's proved that every tree passes.

**Only tested:**
- That the test for being well nested passes just what nested branches and one-exit loops can draw.
  It's compared with a slow model on thousands of graphs of up to 30 nodes.
- That a named junction at the ways out is only passed over if it's an end with an edge out, or the
  selection couldn't be lifted with it once the ways in have been treated as usual. That's compared
  with a slow model too.
- The order of the links in a group or a boundary, of the strays, of `regions`, of `nodes`, and of
  the children of anything but a sequence.

Nothing is proved about time or memory. test/large.stet runs very deep, wide and tangled graphs
through the built package, and test/importer.sh proves a program that adds it and relies on its
claims.
