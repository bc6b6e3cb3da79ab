# Reviews

## 2027-01-09, at 9fcbd42: no bug found

Tried, from programs that add the package as a user would:
- Every call on 120,000 random graphs of up to about ten nodes, against a brute-force model written
  for this review. They had self-loops, parallel edges, strays, starts that are the end, and bad or
  repeated selections and names. Every answer, order and error message matched. The labels were
  checked by undoing `if`, `while` and `do … while`, and not by the package's method.
- 17 shapes of up to half a million nodes and 1.5 million edges, each also reversed and shuffled.
  `analyze` took 2 s at most, and nothing looked quadratic.
- 1,500 editing sessions of 300 random requests, with every junction named. Junctions stopped being
  added in all of them, after four at most.
- The README's examples and the demo, which print what they should. Twenty million nodes with one
  edge took 650 MB, which is within the README's warning. The limit of 2^30 wasn't reached.

### For the owner to decide
Each of these is what the tickets or README.md ask for, but could hurt an editor's users.

1. **A named junction in the middle of a selection gets it refused.** Users can't select junctions,
   and only one at the ways out is taken in. In 0→1 1→2 1→2 0→2 2→3 (start 0, end 3), junctions
   around [0, 1] add node 4. Around [1], naming [4], they add 5. Now [0, 1], naming [4, 5], fails
   with `ways_dont_meet`, though it worked before and the user sees the same picture. In the
   ticket's graph C, even selecting every visible node, 0 to 6, fails when 7 is named. Should named
   junctions inside a selection join it, or should README.md tell editors to add them?
2. **`put_in` can turn a junction into a node that can't be named.** Put the piece 0→1 0→2 1→3 2→3
   (start 0, end 3, where 3 is a junction) in at node 0 of 0→1 0→1 (start 0, end 1). The junction
   becomes node 4 and gets both edges out. Any call that names it now fails with
   `several_edges_out(4)`, wherever the selection is, so an editor that names all its junctions is
   stuck until it drops that one. Should it be passed over, or should README.md warn of it?
3. **Reusing a junction that's the end can take in a whole loop.** In 0→1 1→2 2→1 2→1 (start 0,
   end 1), junctions around the body [2], naming [1], give the selection [1, 2]. That piece starts
   and ends at the junction, so it can skip the body or repeat it. Naming none gives just the body
   and a new junction. The open question in NOTES.md is the same case with several ways in, and
   there the junction isn't taken. Should the two agree?
