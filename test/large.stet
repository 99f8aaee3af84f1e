// Types large and awkward graphs, checks the answers and prints the times.
import nodetypes { Graph, RuleSet, assign }
import ./networks { chain, grid, pipes, ring_main }

data WrongCount { title: Text, name: Text, found: Int }

fn check(title: Str, graph: Graph, rules: Str, expected: [(Str, Int)]) {
  start = Clock.monotonic()
  typing = assign(RuleSet.parse(rules), graph)
  Console.print("{title}: {graph.node_count()} nodes in {Clock.monotonic() - start}")
  var counts = Map<Text, Int>()
  for node in 0..graph.node_count() { counts.increment(typing.type_of(node) else "-") }
  for (name, count) in expected {
    found = counts.get(name) else 0
    if found != count { fail WrongCount { title, name, found } }
  }
}

fn check_polystyrene(units: Int) {
  var graph = Graph.new()
  for unit in 0..units {
    first = graph.node_count()
    for atom in 0..16 {
      _ = graph.add_node(if atom < 8 { "C" } else { "H" })
    }

    for carbon in 0..7 { graph.connect(first + carbon, first + carbon + 1) }
    graph.connect(first + 7, first + 2)
    for at, carbon in [0, 0, 1, 3, 4, 5, 6, 7] { graph.connect(first + carbon, first + 8 + at) }
    if unit > 0 { graph.connect(first, first - 15) }
  }

  rules = """
    rule chain = C and not matches aromatic
    rule aromatic = C and ring 6 (C and 3 neighbors)
    rule ipso overrides aromatic = matches aromatic with (type chain)
    rule ortho_h overrides aromatic_h = H with (type aromatic with (type ipso with (C with (H))))
    rule aromatic_h = H with (type aromatic)
    rule chain_h = H with (type chain)
    """

  expected: List<(Str, Int)> = [("ipso", units), ("ortho_h", 2 * units), ("-", 0)]
  check("polystyrene", graph, rules, expected)

  fallbacks = """
    fallback atom = any
    fallback carbon overrides atom = C
    rule aromatic = C and ring 6 (C and 3 neighbors)
    """

  left_over: List<(Str, Int)> = [("carbon", 2 * units), ("atom", 8 * units), ("-", 0)]
  check("polystyrene, with fallbacks", graph, fallbacks, left_over)
}

fn check_streets(side: Int) {
  graph = pipes(side * side, grid(side))
  rules = """
    rule block = ring 4 and not ring 5 to 6
    rule inner overrides block = ring 8 (4 neighbors)
    """

  check("street grid", graph, rules, [("inner", (side - 2).pow(2)), ("-", 0)])
  check("junctions on two loops", graph, "rule a = 2+ rings 3+", [("a", side * side)])
  check("junctions of four blocks", graph, "rule a = 4 rings 4", [("a", (side - 2).pow(2))])

  // Only the streets around the border are beside just one block.
  rules_of_edges = """
    rule border = any with (via (1 ring 4) any, via (1 ring 4) any)
    rule inside = 4 rings 4 having (0 to 1 nodes(2 neighbors), 2+ edges(2 rings 4)) and 4 neighbors
    rule wrong = any with (via (not ring 3+) any)
    """

  expected: List<(Str, Int)> = [("border", 4 * (side - 1)), ("inside", (side - 2).pow(2))]
  check("streets by their blocks", graph, rules_of_edges, expected)
}

// The type has to spread one node at a time, from the far end.
fn check_pipeline(length: Int) {
  graph = pipes(length, chain(length), [(length - 1, "source")])
  check("pipeline", graph, "rule wet = source | pipe with (type wet)", [("wet", length)])

  // Only the node at the near end has a rule of its own.
  rules = "fallback wet = source | pipe with (type wet)  rule tap = pipe and 1 neighbor"
  check("pipeline, by a fallback", graph, rules, [("wet", length - 1), ("tap", 1)])
}

// Only one node asks, since each that did would get the whole ring as its evidence.
fn check_ring_main(size: Int) {
  graph = pipes(size, ring_main(size), [(0, "pump")])
  rules = """
    rule looped = pump and ring 3 to {size} and ring {size} to {size * 1000}
    rule wrong = pump and ring 3 to {size - 1}
    """

  check("ring main", graph, rules, [("looped", 1)])
  counted = "rule a = pump and 1 ring 3+ having ({size} edges(any)) with (via (1 ring 3+) pipe)"
  check("ring main, counted", graph, counted, [("a", 1)])
}

fn check_hub(spokes: Int) {
  var graph = Graph.of(["hub"], [])
  for _ in 0..spokes {
    spoke = graph.add_node("spoke")
    graph.connect(0, spoke)
    graph.connect(spoke, graph.add_node("end"))
  }

  rules = """
    rule center = hub with (spoke with (end), spoke with (end), spoke with (end))
    rule wrong = hub with (spoke with (end with (spoke))) | hub and ring 3 to 6
    rule arm = spoke with (type center, end)
    """

  check("hub", graph, rules, [("center", 1), ("arm", spokes)])
}

fn main() {
  check_polystyrene(62_500)
  check_streets(300)
  check_pipeline(1_000_000)
  check_ring_main(1_000_000)
  check_hub(10_000)
}
