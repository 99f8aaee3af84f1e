fn unlabeled(node_count: Size, edges: [(Int, Int)]) -> Graph {
  Graph.of(List<Str>.filled(node_count, ""), edges)
}

fn ring_sizes(graph: Graph, node: Node) -> List<Int> {
  List.filled_by(8, i => i + 3).filter(size => {
    find_ring(graph, node, Size(size), Size(size), _ => true) is not none
  })
}

test "the outline of two fused rings is no ring, and nor is a tail" {
  // A triangle and a square share the edge from 1 to 2, and 5 hangs from the square.
  house = unlabeled(6, [(0, 1), (0, 2), (1, 2), (1, 3), (3, 4), (4, 2), (4, 5)])
  expect ring_sizes(house, 0) == [3] and ring_sizes(house, 1) == [3, 4]
  expect ring_sizes(house, 3) == [4] and ring_sizes(house, 5).is_empty()
  expect find_ring(house, 3, 3, 9, _ => true) == [3, 1, 2, 4]
}

test "all three rings of a bridged pair count" {
  norbornane = unlabeled(7, [(0, 1), (1, 2), (2, 3), (3, 4), (4, 5), (5, 0), (0, 6), (6, 3)])
  expect ring_sizes(norbornane, each(0..6)) == [5, 6] and ring_sizes(norbornane, 6) == [5]
}

test "every node of the ring has to be a member" {
  square = unlabeled(4, [(0, 1), (1, 2), (2, 3), (3, 0)])
  outsider = each(0..4)
  expect find_ring(square, 0, 4, 4, node => node != outsider) is none
}

test "an edge across a ring counts, even if there's no other use for it" {
  diamond = unlabeled(4, [(0, 1), (1, 2), (2, 3), (3, 0), (1, 3)])
  expect ring_sizes(diamond, each(0..4)) == [3]
}

test "a wide range of sizes is quick on a grid, and on a road that leads out of it" {
  var grid = unlabeled(902, [(465, 900), (900, 901)])
  for node in 0..900 {
    if node % 30 > 0 { grid.connect(node, node - 1) }
    if node >= 30 { grid.connect(node, node - 30) }
  }

  expect find_ring(grid, 465, 3, 1000, _ => true) is some(ring) and ring.size == 4
  expect find_ring(grid, 900, 3, 1000, _ => true) is none
}

// The model can only afford graphs of eight nodes, so these two have answers that are known.
test "an edge across a long ring splits it in two, wherever the search starts" {
  for size in 4..=16 {
    for far in 2..size - 1 {
      graph = unlabeled(size, List.filled_by(size, node => (node, (node + 1) % size)) + [(0, far)])
      for node in 0..size {
        for wanted in 3..=size {
          is_on_one = (node <= far and wanted == far + 1)
            or ((node == 0 or node >= far) and wanted == size - far + 1)
          expect (find_ring(graph, node, wanted, wanted, _ => true) is not none) == is_on_one
        }
      }
    }
  }
}

test "a ring is found between any two of a hub's spokes" {
  // Spoke n leads on to node n + 12, so that none is a dead end.
  spokes = List.filled_by(12, at => at + 1).flat_map(spoke => [(0, spoke), (spoke, spoke + 12)])
  for second in 2..=12 {
    for first in 1..second {
      hub = unlabeled(25, spokes + [(first + 12, second + 12)])
      expect find_ring(hub, 0, 3, 9, _ => true) == [0, first, first + 12, second + 12, second]
    }
  }
}
