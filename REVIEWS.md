# Reviews

## 2027-01-09, at 9fcbd42: no bug found

Tried, from programs that add the package as a user would:
- Every call on 120,000 random graphs of up to about ten nodes, against a brute-force model written
  for this review. They had self-loops, parallel edges, strays, starts that are the end, and bad or
  repeated selections and names. Every answer, order and error message matched. The labels were
  checked by undoing `if`, `while` and `do … while`, and not by the package's method.
- 17 shapes of up to half a million nodes and 1.5 million edges, each also reversed and shuffled.
  `analyze` took 2 s at most, and nothing looked quadratic.
- 1,500 editing sessions of 300 random requests, with every junction named. Junctions stopped being
  added in all of them, after four at most.
- The README's examples and the demo, which print what they should. Twenty million nodes with one
  edge took 650 MB, which is within the README's warning. The limit of 2^30 wasn't reached.

### For the owner to decide
Each of these is what the tickets or README.md ask for, but could hurt an editor's users.

1. **A named junction in the middle of a selection gets it refused.** Users can't select junctions,
   and only one at the ways out is taken in. In 0→1 1→2 1→2 0→2 2→3 (start 0, end 3), junctions
   around [0, 1] add node 4. Around [1], naming [4], they add 5. Now [0, 1], naming [4, 5], fails
   with `ways_dont_meet`, though it worked before and the user sees the same picture. In the
   ticket's graph C, even selecting every visible node, 0 to 6, fails when 7 is named. Should named
   junctions inside a selection join it, or should README.md tell editors to add them?
2. **`put_in` can turn a junction into a node that can't be named.** Put the piece 0→1 0→2 1→3 2→3
   (start 0, end 3, where 3 is a junction) in at node 0 of 0→1 0→1 (start 0, end 1). The junction
   becomes node 4 and gets both edges out. Any call that names it now fails with
   `several_edges_out(4)`, wherever the selection is, so an editor that names all its junctions is
   stuck until it drops that one. Should it be passed over, or should README.md warn of it?
3. **Reusing a junction that's the end can take in a whole loop.** In 0→1 1→2 2→1 2→1 (start 0,
   end 1), junctions around the body [2], naming [1], give the selection [1, 2]. That piece starts
   and ends at the junction, so it can skip the body or repeat it. Naming none gives just the body
   and a new junction. The open question in NOTES.md is the same case with several ways in, and
   there the junction isn't taken. Should the two agree?

## 2027-01-09, at e7bbdf4: no bug found

A second review, of what the first didn't try. Again from programs that add the package:
- **Graphs built from a known answer.** 3,500 structured programs of up to 1,700 nodes, shuffled, and
  half of them reversed. Some had nodes merged, jumps added, or the start and end moved. Groups,
  regions, labels, the orders of `regions`, `nodes` and children, selections and putting back all
  matched a separate model. No program without a jump or a moved start had a tangle.
- **Labels across edits.** In 234,000 small cases, adding or reusing junctions, lifting and putting
  in never changed whether there was a tangle.
- **Many questions of one tree.** On nine shapes of half a million nodes, 100,000 rounds of
  `enclosing`, `widen` and `can_lift` on neighboring nodes took under 0.2 s. Hubs, half a million
  parallel edges or self-loops, and evenly spaced or repeated selections weren't slow. At ten million
  nodes, `analyze` took about 5 s at most.
- **Other builds.** Development, JavaScript and Wasm builds gave the same checksums on those shapes,
  and none overflowed its stack. JavaScript was the slowest, with `analyze` at under 5 s. The
  package's `stet release` passes, and so do an importer's release and its `stet prove deps`.
- **Bad numbers and misuse.** In a release, -1, one past the last, 2^32 + 1 and the extremes of Int
  each gave the error or the panic that README.md promises, as a node, a link or a region's id. An
  importer can't change a graph or a tree through its fields or the slices that it lends.
- **The size limit.** `FlowGraph.new` takes 2^30 - 1 nodes and refuses 2^30. The edits can't reach
  that in this machine's memory, so I lowered the limit to 4 in a scratch copy. There "too large"
  came after every other error, and reusing a junction worked where a new one wouldn't fit.

There's nothing new for the owner to decide. The three questions above are still open.

The owner has since answered all three, and README.md has the answers under "Editing a graph".
