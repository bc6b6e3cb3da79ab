# regions

Finds the nested regions of a flow graph that have one way in and one way out.
