// Gives each node of a labeled graph a type, from rules about its surroundings.

pub module

import ./src/graphs

pub type Graph = graphs.Graph
pub type GraphError = graphs.GraphError
pub type Link = graphs.Link
pub type Node = graphs.Node
