// Networks of any size, for the scripts here and for the tests in src/ and tests/.
import graph { UnionFind }
import nodetypes { Graph }
import random { Rng }

pub type Edges = List<(Int, Int)>

// Each node is a `pipe`, apart from those that are listed.
pub fn pipes(size: Size, edges: [(Int, Int)], others: [(Int, Str)] = []) -> Graph {
  var labels = List<Str>.filled(size, "pipe")
  for (node, label) in others { labels[node] = label }
  Graph.of(labels, edges)
}

pub fn chain(size: Size) -> Edges {
  if size == 0 { return [] }
  List.filled_by(size - 1, node => (node, node + 1))
}

// A chain whose last node is joined back to its first.
pub fn ring_main(size: Size) -> Edges { chain(size) + [(size - 1, 0)] }

// A node's number is its row times `side`, plus its column.
pub fn grid(side: Size) -> Edges {
  var edges = Edges()
  for node in 0..side * side {
    if node % side > 0 { edges.push((node - 1, node)) }
    if node >= side { edges.push((node - side, node)) }
  }

  edges
}

// Splits a grid's edges into those of a random tree that reaches every node, and the rest.
pub fn branching(edit rng: Rng, side: Size) -> (Edges, Edges) {
  var edges = grid(side), parts = UnionFind.new(), kept = Edges(), spare = Edges()
  rng.shuffle(edit edges)
  for (a, b) in edges {
    if parts.union(a, b) { kept.push((a, b)) } else { spare.push((a, b)) }
  }

  (kept, spare)
}

// Marks the nodes that are left once dead ends have been cut back as far as they go.
pub fn without_dead_ends(network: Graph) -> List<Bool> {
  var degrees = List.filled_by(network.node_count(), node => Int(network.links_of(node).size))
  var ends = List.filled_by(degrees.size, node => node).filter(node => degrees[node] == 1)
  while ends.pop() is some(end) {
    for link in network.links_of(end) {
      degrees[link.to] -= 1
      if degrees[link.to] == 1 { ends.push(link.to) }
    }
  }

  degrees.map(degree => degree >= 2)
}

// A network, with how many loops each node is on, and whether it has an edge that's on none.
pub data Grown { edges: Edges, loop_counts: List<Int>, has_link: List<Bool> }

// Grows a network a piece at a time. Each is one edge or a small loop, and hangs from one of the
// `recent` last nodes. With few of those the network is long and thin, and with many it's bushy.
pub fn grown(edit rng: Rng, size: Int, recent: Int, loop_chance: F64) -> Grown {
  var network = Grown { edges: [], loop_counts: [0], has_link: [false] }
  while network.has_link.size < size {
    first = network.has_link.size
    base = rng.between(max(first - recent, 0), first - 1)
    is_loop = rng.chance(loop_chance)
    added = if is_loop { rng.between(2, 12) } else { 1 }
    for node in first..first + added {
      network.edges.push((if node == first { base } else { node - 1 }, node))
      network.loop_counts.push(if is_loop { 1 } else { 0 })
      network.has_link.push(not is_loop)
    }

    if is_loop {
      network.edges.push((first + added - 1, base))
      network.loop_counts[base] += 1
    } else {
      network.has_link[base] = true
    }
  }

  rng.shuffle(edit network.edges)
  network
}
