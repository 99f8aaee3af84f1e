// Looks for rings in street maps, which are too large for the model and have far too many paths to
// try them all. A search that does try them runs out of time here.
import random { Rng }
import /src/graphs { Graph, Node }
import /src/rings { find_ring }

// A grid with some of its streets missing, and a few that cut across a block. Some junctions are
// shut, and can't be on a ring.
fn random_map(edit rng: Rng, side: Int) -> Graph {
  density = 0.55 + 0.4 * rng.float()
  var streets = Graph.new()
  for _ in 0..side * side {
    node = streets.add_node(if rng.chance(0.05) { "shut" } else { "open" })
    (has_left, has_above) = (node % side > 0, node >= side)
    if has_left and rng.chance(density) { streets.connect(node, node - 1) }
    if has_above and rng.chance(density) { streets.connect(node, node - side) }
    if has_left and has_above and rng.chance(0.1) { streets.connect(node, node - side - 1) }
  }

  streets
}

fn is_open(streets: Graph, node: Node) -> Bool { streets.labels[node] == "open" }

// The sizes of the rings of up to `most` nodes that begin with this path, by trying every way on.
fn ring_sizes(streets: Graph, path: [Node], most: Int) -> List<Int> {
  last = path[path.size - 1]
  if path.size > most or not is_open(streets, last) { return [] }
  if path.size >= 3 {
    if path[1..path.size - 2].any(node => streets.are_joined(node, last)) { return [] }
    if streets.are_joined(path[0], last) { return [path.size] }
  }

  streets.links_of(last)
    .filter(link => not path.has(link.to))
    .flat_map(link => ring_sizes(streets, path + [link.to], most))
}

// Whether a ring is found. One that is has to be real.
fn finds_ring(streets: Graph, start: Node, least: Size, most: Size) -> Bool {
  ring = find_ring(streets, start, least, most, node => is_open(streets, node)) else return false
  expect ring[0] == start and least <= ring.size <= most and Set.of(ring).size == ring.size
  for j, node in ring {
    expect is_open(streets, node)
    for i in 0..j {
      expect streets.are_joined(ring[i], node) == (j - i == 1 or j - i == ring.size - 1)
    }
  }

  true
}

test "a ring of up to 10 junctions is found exactly where there is one" (seed: u64) {
  var rng = random.new(seed)
  streets = random_map(edit rng, 8)
  for node in 0..streets.node_count() {
    sizes = ring_sizes(streets, [node], 10)
    least = rng.between(3, 10)
    most = rng.between(least, 10)
    expect finds_ring(streets, node, least, most) == sizes.any(size => least <= size <= most)
  }
}

test "a range with no real upper end is answered for every junction of a town" (seed: u64) {
  var rng = random.new(seed)
  streets = random_map(edit rng, 30)
  for node in 0..streets.node_count() {
    least = rng.between(3, 8)
    has_close_ring = finds_ring(streets, node, least, least + 4)
    expect finds_ring(streets, node, least, 1_000_000) or not has_close_ring
  }
}
