// Finds the strongly connected groups of a huge directed graph, on all cores.

pub module

import ./core/digraph
import ./core/groups
import ./core/plan

pub type Node = digraph.Node
pub type Link = digraph.Link
pub type Graph = digraph.Graph
pub type GraphError = digraph.GraphError
pub type UnknownNode = digraph.UnknownNode
pub type Groups = groups.Groups
pub type Plan = plan.Plan
pub type UnknownChange = plan.UnknownChange
pub type UnknownSlowNode = plan.UnknownSlowNode
pub type Walk = digraph.Walk

pub const max_nodes = digraph.max_nodes
