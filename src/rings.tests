import /test/networks { grid, pipes, ring_main }

fn find_ring(
  graph: Graph,
  start: Node,
  least: Size,
  most: Size,
  is_member: fn(Node) -> Bool,
) -> List<Node>? {
  wanted = Wanted { least, most, enough: 1 }
  rings = rings_through(graph, Blocks.of(graph), start, wanted, candidate => {
    if candidate is :member(node) { is_member(node) } else { true }
  })

  expect rings.size <= 1
  copy try rings.first()
}

fn ring_sizes(graph: Graph, node: Node) -> List<Int> {
  List.filled_by(8, i => i + 3).filter(size => {
    find_ring(graph, node, Size(size), Size(size), _ => true) is not none
  })
}

test "the outline of two fused rings is no ring, and nor is a tail" {
  // A triangle and a square share the edge from 1 to 2, and 5 hangs from the square.
  house = pipes(6, [(0, 1), (0, 2), (1, 2), (1, 3), (3, 4), (4, 2), (4, 5)])
  expect ring_sizes(house, 0) == [3] and ring_sizes(house, 1) == [3, 4]
  expect ring_sizes(house, 3) == [4] and ring_sizes(house, 5).is_empty()
  expect find_ring(house, 3, 3, 9, _ => true) == [3, 1, 2, 4]
}

test "all three rings of a bridged pair count" {
  norbornane = pipes(7, ring_main(6) + [(0, 6), (6, 3)])
  expect ring_sizes(norbornane, each(0..6)) == [5, 6] and ring_sizes(norbornane, 6) == [5]
}

test "every node of the ring has to be a member" {
  square = pipes(4, ring_main(4))
  outsider = each(0..4)
  expect find_ring(square, 0, 4, 4, node => node != outsider) is none
}

test "an edge across a ring counts, even if there's no other use for it" {
  diamond = pipes(4, ring_main(4) + [(1, 3)])
  expect ring_sizes(diamond, each(0..4)) == [3]
}

test "a wide range of sizes is quick on a grid, and on a road that leads out of it" {
  var streets = pipes(200 * 200, grid(200))
  blocks = Blocks.of(streets)
  wanted = Wanted { least: 3, most: 1000, enough: 1 }
  for node in 0..streets.node_count() {
    expect rings_through(streets, blocks, node, wanted, _ => true) is [ring] and ring.size == 4
  }

  road = streets.add_node("")
  streets.connect(465, road)
  streets.connect(road, streets.add_node(""))
  expect find_ring(streets, road, 3, 1000, _ => true) is none
}

test "a search that has cut off its own way back doesn't wander over the map" {
  // Two more corners make a square with the edge from 465 to 466, and that's their only ring.
  var streets = pipes(30 * 30, grid(30))
  (left, right) = (streets.add_node(""), streets.add_node(""))
  for (a, b) in [(left, right), (left, 465), (right, 466)] { streets.connect(a, b) }
  expect find_ring(streets, each(left, right), 5, 60, _ => true) is none
}

test "a ring that's not there is soon ruled out between a supply and a return" {
  // Each branch has a valve and a radiator, so any two of them make a ring of 6.
  var heating = pipes(2, [])
  for _ in 0..5000 {
    (valve, radiator) = (heating.add_node(""), heating.add_node(""))
    for (a, b) in [(0, valve), (valve, radiator), (radiator, 1)] { heating.connect(a, b) }
  }

  expect find_ring(heating, 2, 7, 8, _ => true) is none
  expect find_ring(heating, 2, 6, 8, _ => true) is some(ring) and ring.size == 6
}

// The model can only afford graphs of eight nodes, so these two have answers that are known.
test "an edge across a long ring splits it in two, wherever the search starts" {
  for size in 4..=16 {
    for far in 2..size - 1 {
      graph = pipes(size, ring_main(size) + [(0, far)])
      for node in 0..size {
        for wanted in 3..=size {
          is_on_one = (node <= far and wanted == far + 1)
            or ((node == 0 or node >= far) and wanted == size - far + 1)
          expect (find_ring(graph, node, wanted, wanted, _ => true) is not none) == is_on_one
        }
      }
    }
  }
}

test "a ring is found between any two of a hub's spokes" {
  // Spoke n leads on to node n + 12, so that none is a dead end.
  spokes = List.filled_by(12, at => at + 1).flat_map(spoke => [(0, spoke), (spoke, spoke + 12)])
  for second in 2..=12 {
    for first in 1..second {
      hub = pipes(25, spokes + [(first + 12, second + 12)])
      expect find_ring(hub, 0, 3, 9, _ => true) == [0, first, first + 12, second + 12, second]
    }
  }
}

fn any_rings(graph: Graph, start: Node, wanted: Wanted) -> List<List<Node>> {
  rings_through(graph, Blocks.of(graph), start, wanted, _ => true)
}

test "every ring of a complete graph is a triangle, and each is listed once" {
  var edges = List<(Int, Int)>()
  for b in 0..5 { edges += List.filled_by(b, a => (a, b)) }
  rings = any_rings(pipes(5, edges), 0, Wanted { least: 3, most: 5, enough: 99 })
  expect rings.sorted() == [[0, 1, 2], [0, 1, 3], [0, 1, 4], [0, 2, 3], [0, 2, 4], [0, 3, 4]]
}

test "a second ring that's not there is soon ruled out beside a grid" {
  // A new square shares just its corner 465 with the grid.
  var streets = pipes(30 * 30, grid(30))
  (a, b, c) = (streets.add_node(""), streets.add_node(""), streets.add_node(""))
  for (from, to) in [(465, a), (a, b), (b, c), (c, 465)] { streets.connect(from, to) }
  expect any_rings(streets, each(a, b, c), Wanted { least: 3, most: 999, enough: 2 }).size == 1
}

test "a second ring is soon ruled out on a long main with a spur at each node" {
  size = 20_000
  edges = ring_main(size).flat_map(((node, next)) => {
    [(node, next), (node, node + size), (node + size, node + 2 * size)]
  })

  wanted = Wanted { least: 3, most: 3 * size, enough: 2 }
  expect any_rings(pipes(3 * size, edges), 0, wanted).map(ring => ring.size) == [size]
}
