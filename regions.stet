// Finds the nested regions of a flow graph that have one way in and one way out.

pub module

import ./flow

pub type FlowGraph = flow.FlowGraph
pub type GraphError = flow.GraphError
pub type Strays = flow.Strays
