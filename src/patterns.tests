import ./blocks { Blocks }
import ./evidence { Match }
import ./reading { read_rules }

// No rule has matched any node.
fn fitted(pattern: Str, graph: Graph, root: Node = 0) -> List<Node>? {
  layout = Layout.of(read_rules("rule a = {pattern}")[0].patterns[0], Set())
  found = graph.labels.map(_ => List<Match>())
  blocks = Blocks.of(graph)
  var answers = Answers.new()
  layout.fit(Surroundings { graph, blocks, rules: [], found }, root, edit answers)
}

test "one neighbor can't serve two branches" {
  graph = Graph.of(["C", "H", "O"], [(0, 1), (0, 2)])
  expect fitted("C with (H, H)", graph) is none
  expect fitted("C with (any, any, any)", graph) is none
}

test "a loose branch leaves a neighbor for a strict one" {
  expect fitted("C with (any, H)", Graph.of(["C", "H", "O"], [(0, 1), (0, 2)])) == [0, 2, 1]
}

test "a branch can't turn back, or come around a ring" {
  pair = Graph.of(["O", "C", "N"], [(0, 1), (1, 2)])
  expect fitted("O with (C with (O))", pair) is none
  expect fitted("O with (C with (N with (C)))", pair) is none
  epoxide = Graph.of(["O", "C", "C"], [(0, 1), (1, 2), (2, 0)])
  expect fitted("O with (C with (C with (O)))", epoxide) is none
}

test "two branches can't meet on the far side of a ring" {
  var oxetane = Graph.of(["C", "C", "O", "C"], [(0, 1), (1, 2), (2, 3), (3, 0)])
  pattern = "C with (C with (O), C with (O))"
  expect fitted(pattern, oxetane) is none
  oxetane.connect(1, oxetane.add_node("O"))
  expect fitted(pattern, oxetane) is some([0, a, b, c, d])
    and [(a, b), (c, d)].sorted() == [(1, 4), (3, 2)]
}

test "a branch can ask for an edge's label" {
  var acid = Graph.of(["C", "O", "O"], [(0, 1)])
  acid.connect(0, 2, "double")
  expect fitted("C with (via double O, O)", acid) == [0, 2, 1]
  expect fitted(`C with (O, via "" O)`, acid) == [0, 2, 1]
  expect fitted("C with (via double O, via double O)", acid) is none
}

// A hub with 2,000 spokes, each of which leads to all of the shared ends.
fn hub(shared_ends: Size) -> Graph {
  var graph = Graph.of(["hub"] + List<Str>.filled(shared_ends, "end"), [])
  for _ in 0..2000 {
    spoke = graph.add_node("spoke")
    for other in 0..=shared_ends { graph.connect(spoke, other) }
  }

  graph
}

test "a near miss at a hub doesn't try every combination of its neighbors" {
  pattern = "hub with ({"spoke with (end), ".repeat(5)} spoke with (end))"
  expect fitted(pattern, hub(5)) is none
  expect fitted(pattern, hub(6)) is not none
  expect fitted("hub with ({"spoke, ".repeat(12)} end)", hub(1)) is none
}

// A manifold, and loops that leave it through a valve and come back through a radiator.
fn manifold(loops: Size) -> Graph {
  var graph = Graph.of(["manifold"], [])
  for _ in 0..loops {
    (valve, radiator) = (graph.add_node("valve"), graph.add_node("radiator"))
    for (a, b) in [(0, valve), (valve, radiator), (radiator, 0)] { graph.connect(a, b) }
  }

  graph
}

test "a branch that would have to come back through a hub isn't tried on each loop in turn" {
  pattern = each(
    "valve with (manifold with (any with (any with (any))))",
    "valve with (any with (any with (any with (any with (any)))))",
  )

  expect fitted(pattern, manifold(10_000), root: 1) is none
}
