// Looks for rings in street maps, which are too large for the model and have far too many paths to
// try them all. A search that does try them runs out of time here.
import random { Rng }
import /src/blocks { Blocks }
import /src/graphs { Graph, Node }
import /src/rings { Candidate, Wanted, rings_along, rings_through }

// A grid with some of its streets missing, and a few that cut across a block. Some junctions are
// shut, and can't be on a ring.
fn random_map(edit rng: Rng, side: Int) -> Graph {
  density = 0.55 + 0.4 * rng.float()
  var streets = Graph.new()
  for _ in 0..side * side {
    node = streets.add_node(if rng.chance(0.05) { "shut" } else { "open" })
    (has_left, has_above) = (node % side > 0, node >= side)
    if has_left and rng.chance(density) { streets.connect(node, node - 1) }
    if has_above and rng.chance(density) { streets.connect(node, node - side) }
    if has_left and has_above and rng.chance(0.1) { streets.connect(node, node - side - 1) }
  }

  streets
}

fn is_open(streets: Graph, node: Node) -> Bool { streets.labels[node] == "open" }

fn allows(streets: Graph, candidate: Candidate) -> Bool {
  if candidate is :member(node) { is_open(streets, node) } else { true }
}

// The rings of up to `most` nodes that begin with this path, by trying every way on.
fn rings_from(streets: Graph, path: [Node], most: Int) -> List<List<Node>> {
  last = path[path.size - 1]
  if path.size > most or not is_open(streets, last) { return [] }
  if path.size >= 3 {
    if path[1..path.size - 2].any(node => streets.are_joined(node, last)) { return [] }
    if streets.are_joined(path[0], last) { return [copy path] }
  }

  streets.links_of(last)
    .filter(link => not path.has(link.to))
    .flat_map(link => rings_from(streets, path + [link.to], most))
}

// The sorted nodes of each ring that's found. They have to be real, and all different.
fn found_rings(streets: Graph, blocks: Blocks, start: Node, wanted: Wanted) -> Set<List<Node>> {
  var found = Set<List<Node>>()
  for ring in rings_through(streets, blocks, start, wanted, each => allows(streets, each)) {
    expect ring[0] == start and wanted.least <= ring.size <= wanted.most
    expect Set.of(ring).size == ring.size
    for j, node in ring {
      expect is_open(streets, node)
      for i in 0..j {
        expect streets.are_joined(ring[i], node) == (j - i == 1 or j - i == ring.size - 1)
      }
    }

    expect found.add(ring.sorted())
  }

  found
}

fn finds_ring(streets: Graph, blocks: Blocks, start: Node, least: Size, most: Size) -> Bool {
  not found_rings(streets, blocks, start, Wanted { least, most, enough: 1 }).is_empty()
}

test "a ring of up to 10 junctions is found exactly where there is one" (seed: u64) {
  var rng = random.new(seed)
  streets = random_map(edit rng, 8)
  blocks = Blocks.of(streets)
  for node in 0..streets.node_count() {
    sizes = rings_from(streets, [node], 10).map(ring => ring.size)
    least = rng.between(3, 10)
    most = rng.between(least, 10)
    expect finds_ring(streets, blocks, node, least, most)
      == sizes.any(size => least <= size <= most)
  }
}

test "a range with no real upper end is answered for every junction of a town" (seed: u64) {
  var rng = random.new(seed)
  streets = random_map(edit rng, 30)
  blocks = Blocks.of(streets)
  for node in 0..streets.node_count() {
    least = rng.between(3, 8)
    has_close_ring = finds_ring(streets, blocks, node, least, least + 4)
    expect finds_ring(streets, blocks, node, least, 1_000_000) or not has_close_ring
  }
}

test "each ring of up to 12 junctions is listed once, until there are enough" (seed: u64) {
  var rng = random.new(seed)
  streets = random_map(edit rng, 6)
  blocks = Blocks.of(streets)
  for node in 0..streets.node_count() {
    least = rng.between(3, 8)
    most = rng.between(least, 12)
    rings = rings_from(streets, [node], most).filter(ring => ring.size >= least)
    all = Set.of(rings.map(ring => ring.sorted()))
    expect found_rings(streets, blocks, node, Wanted { least, most, enough: all.size + 1 }) == all
    enough = rng.below(all.size + 1)
    expect found_rings(streets, blocks, node, Wanted { least, most, enough }).size == enough
  }
}

test "a few rings of any size are found or ruled out for every junction of a town" (seed: u64) {
  var rng = random.new(seed)
  streets = random_map(edit rng, 20)
  blocks = Blocks.of(streets)
  for node in 0..streets.node_count() {
    enough = rng.between(2, 4)
    expect found_rings(streets, blocks, node, Wanted { least: 3, most: 1_000_000, enough }).size
      >= found_rings(streets, blocks, node, Wanted { least: 3, most: 10, enough }).size
  }
}

test "each ring along a street is listed once, from either end" (seed: u64) {
  var rng = random.new(seed)
  streets = random_map(edit rng, 6)
  blocks = Blocks.of(streets)
  wanted = Wanted { least: rng.between(3, 8), most: 10, enough: 1_000_000 }
  for from in 0..streets.node_count() {
    all = rings_from(streets, [from], wanted.most).filter(ring => ring.size >= wanted.least)
    for link in streets.links_of(from) {
      found = rings_along(streets, blocks, from, link.to, wanted, each => allows(streets, each))
      expect found.sorted() == all.filter(ring => ring[1] == link.to).sorted()
    }
  }
}
