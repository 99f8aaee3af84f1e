// Lets the nodes and edges along a run share one search for a long ring. A run is a stretch of a
// loop from which no other loop turns off, so all of it is on the same rings.
import ./blocks { Blocks }
import ./graphs { Graph, Node }

// `ring_of` has a position in `rings` for each node inside a run whose ring has been found.
pub type Runs { rings: List<List<Node>>, ring_of: Map<Node, Size> }

// A ring up to this size is found again in about the time that it would take to keep it.
const short_ring = 32

pub fn Runs.new() -> Runs { Runs { rings: [], ring_of: Map() } }

// The ring that's kept for an edge on a loop, beginning with `from` and `to`.
pub fn Runs.ring_along(self, from: Node, to: Node) -> List<Node>? {
  ring = @rings[try (@ring_of.get(from) else @ring_of.get(to))]
  at = ring.find(from) else panic("a run's ring goes through both of its ends")
  others = ring[at + 1..] + ring[..at]
  [from] + if others[0] == to { others } else { others.reversed() }
}

// Keeps a ring for the run that it begins in.
pub fn Runs.keep(edit self, graph: Graph, blocks: Blocks, ring: [Node]) {
  if ring.size <= short_ring { return }
  onward = ring[1..] + [ring[0]]
  ahead = onward.find_where(node => is_fork(graph, blocks, node)) else onward.size
  behind = onward.find_last_where(node => is_fork(graph, blocks, node)) else onward.size - 1
  run = onward[..ahead] + onward[behind + 1..]
  for node in run { @ring_of[node] = @rings.size }
  if not run.is_empty() { @rings.push(onward) }
}

fn is_fork(graph: Graph, blocks: Blocks, node: Node) -> Bool {
  graph.links_of(node).count(link => blocks.of_edge(node, link.to) is not none) > 2
}
