// Lets other modules' tests measure a graph's memory without a clock or a limit.
pub fn node_count(graph: Graph) -> Int { graph.nodes.size }
