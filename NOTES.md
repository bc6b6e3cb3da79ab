# Notes

## Open questions
None.

## Rules that must always hold
1. Each region has exactly one edge in and one edge out.
2. Any two regions are either nested or disjoint.
3. Every node that's on no route from the start to the end is reported, no other node is, and
   nothing is grouped, lifted, put in or given junctions while there is one.
4. I'm told that my selection can be lifted out exactly when one edge enters it and one leaves it,
   and that's exactly when lifting it succeeds.
5. The region that I'm given for a selection holds all of it, and no smaller region does.
6. Two edges are paired exactly when they lie on the same cycles, so no region is missed.
7. Nothing that's labeled a sequence or a choice can repeat its own nodes without being left, and no
   tangle passes for anything else.
8. Lifting a piece and putting it in at its stand-in gives back my graph, every node and edge, apart
   from numbering.
9. Junctions never add or lose a route: skip over them and it's my old graph. The selection that I
   get back can always be lifted.
10. No graph that I get from lifting, putting in or adding junctions has a stray.
11. With no junctions named, every answer is the one that `add_junctions` gives.
12. Unless a name is refused, naming junctions never stops a selection from being given them, and
    never gives it more new nodes.
13. If I ask again for the same nodes in the graph that I got back, and name its new junctions too,
    nothing is added.
14. Only my nodes, junctions that I named and new junctions are in the selection that I get back. An
    end that has an edge out is there only if I selected it.
15. If a selection can be given junctions, it still can after I've added junctions around any parts
    of it, so long as I name the new ones too.

## Other rules
- A choice or a loop is only what nested branches and one-exit loops can draw. So a loop that's left
  from two nodes (a `break`) is a tangle, and so is `if a and b … else …`, drawn as two tests that
  share the `else`.
- A lone node is a sequence of one, with no children.
- A choice and a loop that share a node, so that no edge parts them, are one region, and it's a loop.
  So a loop may have several edges out, if they leave one node.
- A route may repeat nodes, the start may have edges in, and the end may have edges out.
- A graph whose start is its end is allowed, and one node with no edges is one region.
- Two parallel edges are two ways, so the nodes at their ends can't be lifted apart until they're
  given a junction.
- A self-loop never crosses a boundary. It makes its node's region a loop, unless that's a tangle.
- A stray can be both unreachable and a dead end, and is then in both lists.
- The report of strays lists them all, however many there are.
- When several things are wrong with an edit, I'm told the first of these: strays (the host's before
  the piece's), a bad selection or node, the first bad name in my list of junctions, the ways in and
  out, and a result that's too large.
- Junctions can be added exactly when a selection's ways in all arrive at one node, and so do its
  ways out, once it has taken in any junctions inside it. Finishing is a destination of its own,
  even beside an edge that leads to the start.
- A path that puts a junction inside a selection only takes edges, and never the closing link.
- A named junction serves exactly when the selection's several ways out arrive at it, it isn't an
  end with an edge out (rule 14), and the selection can be lifted with it once the ways in have been
  treated as usual (rule 9).
- A named node's edges out include self-loops and each parallel edge, but not the closing link.
