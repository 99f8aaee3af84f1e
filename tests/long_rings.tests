// A ring is found however long it is. No model can afford graphs of this size, so these are built
// to have answers that are known.
import nodetypes { Finding, Graph, Node }
import random { Rng }
import /test/networks { pipes, ring_main }
import ./support { assign_one, nodes_in, passing }

test "a ring of 300 is in just the ranges that have 300" {
  graph = pipes(300, ring_main(300))
  for test in ["ring 3 to 1000", "ring 3 to 300", "ring 300"] {
    expect passing(test, graph) == nodes_in(0, 299)
  }

  for test in ["ring 3 to 299", "ring 301 to 1000"] { expect passing(test, graph).is_empty() }
}

test "an edge across a ring of 300 leaves rings of 101 and 201" {
  var graph = pipes(300, ring_main(300))
  graph.connect(0, 100)
  expect passing("ring 101", graph) == nodes_in(0, 100)
  expect passing("ring 201", graph) == [0] + nodes_in(100, 299)
  expect passing("ring 300", graph).is_empty()
}

// From 1 to 512, with as many short ones as long.
fn random_length(edit rng: Rng) -> Int { rng.between(1, 1 << rng.between(1, 9)) }

// Joins nodes 0 and 1 by a pipe of each length, which counts the nodes between them. The node
// that's labeled "here" is somewhere along the first.
fn parallel_pipes(edit rng: Rng, lengths: [Int]) -> Graph {
  here = rng.below(lengths[0])
  var graph = Graph.of(["x", "x"], [])
  for pipe, length in lengths {
    var end: Node = 0
    for at in 0..length {
      next = graph.add_node(if pipe == 0 and at == here { "here" } else { "x" })
      graph.connect(replace(edit end, next), next)
    }

    graph.connect(end, 1)
  }

  graph
}

// To find any but the shortest of these rings, the search has to go past a shorter way to close it.
test "a node is on a ring with each pipe that runs beside its own, and on no other" (seed: u64) {
  var rng = random.new(seed)
  lengths = List.filled_by(rng.between(2, 4), _ => random_length(edit rng))
  graph = parallel_pipes(edit rng, lengths)
  sizes = lengths[1..].map(length => lengths[0] + length + 2)
  size = sizes[rng.below(sizes.size)]
  for (least, most) in [(size, size), (3, size - 1), (size + 1, size + random_length(edit rng))] {
    is_found = not passing("here and ring {least} to {most}", graph).is_empty()
    expect is_found == sizes.any(each => least <= each <= most)
  }
}

// The ring in a node's evidence, or in that of its branch's edge.
fn ring_in(finding: Finding) -> List<Node> {
  [:ring(nodes)] = (finding.facts + finding.edge_facts) else panic("the evidence has one ring")
  nodes
}

test "each node of a long loop shows it from itself, by its first edge" {
  reports = assign_one("ring 3+", pipes(40, ring_main(40))).reports
  expect reports[0].verdict is :typed(found)
    and ring_in(found.evidence[0]).map(node => Int(node)) == nodes_in(0, 39)
  expect reports[7].verdict is :typed(found)
    and ring_in(found.evidence[0]).map(node => Int(node))
      == nodes_in(0, 7).reversed() + nodes_in(8, 39).reversed()
}

fn shown_rings(test: Str, graph: Graph) -> List<List<Node>> {
  assign_one("{test} with (via ({test}) any, via ({test}) any)", graph).reports.flat_map(report => {
    if report.verdict is :typed(found) { found.evidence.map(each => ring_in(each)) } else { [] }
  })
}

// A long ring is shared along a run, but `ring 3 to 5000` has each node search for its own.
test "the ring that a node or an edge shows is a shortest one, from it and by the same way" (
  seed: u64,
) {
  var rng = random.new(seed)
  lengths = List.filled_by(rng.between(2, 4), _ => rng.between(1, 40))
  var graph = parallel_pipes(edit rng, lengths)
  for _ in 0..10 {
    base = rng.below(graph.node_count())
    graph.connect(base, graph.add_node("spur"))
  }

  (shared, own) = (shown_rings("ring 3+", graph), shown_rings("ring 3 to 5000", graph))
  expect shared.map(ring => (ring[0], ring[1], ring.size))
    == own.map(ring => (ring[0], ring[1], ring.size))
  for ring in shared {
    expect Set.of(ring).size == ring.size
    for at, node in ring { expect graph.are_joined(node, ring[(at + 1) % ring.size]) }
  }
}
