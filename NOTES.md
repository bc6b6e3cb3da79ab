# Notes

## Open questions
SPEC.md names the four labels and doesn't define them. These readings are ours.
- **Is a loop that's left from two nodes (a `break`) a loop or a tangle?** It's a tangle. A choice or
  a loop is only what nested branches and one-exit loops can draw, so `if a and b … else …`, drawn as
  two tests that share the `else`, is a tangle too.
- **What is a lone node?** It's a sequence of one, with no children, so that there's no fifth label.
- **What if a choice and a loop share a node,** so that no edge parts them? They're one region, and
  it's a loop, since it can repeat. So a loop may have several edges out, if they leave one node.
- **May a route go through the end and come back to it?** Yes. A route may repeat nodes, the start
  may have edges in, and the end may have edges out.

## Rules that must always hold
1. Each region has exactly one edge in and one edge out.
2. Any two regions are either nested or disjoint.
3. Every node that's on no route from the start to the end is reported, no other node is, and
   nothing is grouped while there is one.
4. I'm told that my selection can be lifted out exactly when one edge enters it and one leaves it.
5. The region that I'm given for a selection holds all of it, and no smaller region does.
6. Two edges are paired exactly when they lie on the same cycles, so no region is missed.
7. Nothing that's labeled a sequence or a choice can repeat its own nodes without being left, and no
   tangle passes for anything else.

## Other rules
- A graph whose start is its end is allowed, and one node with no edges is one region.
- Two parallel edges are two ways, so the nodes at their ends can't be lifted apart.
- A self-loop never crosses a boundary. It makes its node's region a loop, unless that's a tangle.
- A stray can be both unreachable and a dead end, and is then in both lists.
