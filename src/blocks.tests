import random { Rng }

// Sparse enough to have dead ends, loops that share just a node, and parts that aren't joined.
fn random_edges(edit rng: Rng, size: Int) -> List<(Int, Int)> {
  density = 3.0 * rng.float() / F64(size)
  var edges = List<(Int, Int)>()
  for b in 0..size {
    for a in 0..b {
      if rng.chance(density) { edges.push((a, b)) }
    }
  }

  rng.shuffle(edit edges)
  edges
}

// The nodes of each loop that begins with this path, whether or not it has an edge across it.
fn loops_from(graph: Graph, path: [Node]) -> List<List<Node>> {
  graph.links_of(path[path.size - 1]).flat_map(link => {
    if link.to == path[0] and path.size >= 3 { return [copy path] }
    if path.has(link.to) { [] } else { loops_from(graph, path + [link.to]) }
  })
}

test "an edge's block has just the nodes of the loops that run along it" (seed: u64) {
  var rng = random.new(seed)
  size = rng.between(1, 12)
  edges = random_edges(edit rng, size)
  graph = Graph.of(List<Str>.filled(size, ""), edges)
  blocks = Blocks.of(graph)
  for node in 0..size {
    expect blocks.is_on_loop(node) == (loops_from(graph, [Node(node)]).size > 0)
  }

  for (a, b) in edges {
    on_loops = Set.of(loops_from(graph, [Node(a), Node(b)]).flat_map(nodes => nodes))
    block = blocks.of_edge(a, b)
    expect blocks.of_edge(b, a) == block
    for node in 0..size {
      expect (block is some(number) and blocks.has(number, node)) == on_loops.has(node)
    }
  }
}
