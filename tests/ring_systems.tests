// Counts of rings, what rings hold and which edges are on them, in graphs whose answers are known.
import nodetypes { Fact, Finding, Graph, ParseError, RuleSet, assign }
import /test/networks { pipes }
import ./support { assign_one, nodes_in, passing, refusal }

// A graph with edges along each path. Nodes are labeled C and edges aren't, unless they're listed.
fn graph_of(paths: [List<Int>], labels: [(Int, Str)] = [], doubles: [(Int, Int)] = []) -> Graph {
  var names = List<Str>.filled((paths.join([]).max() else 0) + 1, "C")
  for (node, label) in labels { names[node] = label }
  var graph = Graph.of(names, [])
  for path in paths {
    for at in 1..path.size {
      (a, b) = (path[at - 1], path[at])
      graph.connect(a, b, if doubles.has((a, b)) { "double" } else { "" })
    }
  }

  graph
}

fn naphthalene(labels: [(Int, Str)] = []) -> Graph {
  graph_of([[0, 1, 2, 3, 4, 5, 0], [0, 6, 7, 8, 9, 1]], labels)
}

fn biphenyl() -> Graph { graph_of([[0, 1, 2, 3, 4, 5, 0, 6, 7, 8, 9, 10, 11, 6]]) }

// A ladder of three squares, and one pipe from it to another square.
fn network() -> Graph {
  graph_of([[0, 1, 2, 3, 7, 6, 5, 4, 0], [1, 5], [2, 6], [7, 8, 9, 10, 11, 8]], [(0, "source")])
}

// Node 0's evidence in words, with a line for each place of the pattern.
fn reasons(pattern: Str, graph: Graph) -> List<Text> {
  assign_one(pattern, graph).explain(0).lines()[2..].map(line => Text(line.trim()))
}

fn evidence(pattern: Str, graph: Graph) -> List<Finding> {
  verdict = assign_one(pattern, graph).reports[0].verdict
  :typed(found) = verdict else panic("node 0 should pass")
  found.evidence
}

const own_absence = "a rule depends on its own absence: a needs the absence of a"

test "only the atoms where rings fuse are on two of them" {
  expect passing("2 rings 6", naphthalene()) == [0, 1]
  expect passing("1 ring 3+", naphthalene()) == nodes_in(2, 9)
  expect passing("2+ rings 3+", biphenyl()).is_empty()
}

test "every ring counts, and not just a smallest set" {
  norbornane = graph_of([[0, 1, 2, 3], [0, 4, 5, 3], [0, 6, 3]])
  expect passing("3 rings 3+", norbornane) == [0, 3]
  expect passing("2 rings 5", norbornane) == [0, 3, 6]
  expect passing("0 rings 6", norbornane) == [6]
  cube = graph_of([[0, 1, 2, 3, 0, 4, 5, 6, 7, 4], [1, 5], [2, 6], [3, 7]])
  expect passing(each("3 rings 4", "3 rings 6", "6 rings 3+"), cube) == nodes_in(0, 7)
}

test "two hubs with six shared neighbors are on a ring with each pair of those" {
  graph = pipes(8, nodes_in(2, 7).flat_map(node => [(0, node), (1, node)]))
  expect passing("15 rings 4", graph) == [0, 1]
  expect passing("9 to 14 rings 4", graph).is_empty()
}

test "the evidence lists the counted rings, and just states a maximum" {
  facts: List<Fact> = [:ring([0, 1, 2, 3, 4, 5]), :ring([0, 1, 9, 8, 7, 6])]
  expect evidence("2 rings 6", naphthalene()) == [Finding { node: 0, facts }]
  expect reasons("1 to 5 rings 6", naphthalene())
    == ["node 0: ring [0, 1, 2, 3, 4, 5], ring [0, 1, 9, 8, 7, 6]"]
  expect reasons("1+ rings 6", naphthalene()) == ["node 0: ring [0, 1, 2, 3, 4, 5]"]
  expect reasons("0 to 2 rings 6 and 0 rings 7+", naphthalene())
    == ["node 0: 0 to 2 rings 6, 0 rings 7+"]
}

// A search that kept strictly to the rings would list these two the other way around.
test "two rings of one size keep their order in a report, with side groups beside them" {
  graph = graph_of([[0, 1, 2, 3, 4, 5], [1, 9, 8, 7, 6, 0, 5], [1, 10], [0, 11]])
  expect reasons("2 rings 6", graph) == ["node 0: ring [0, 1, 9, 8, 7, 6], ring [0, 1, 2, 3, 4, 5]"]
}

test "a maximum on a count of rings asks for an absence, and one on their size doesn't" {
  expect passing("source | 0 rings 4 (not matches a)", network()) == [0, 4]
  expect refusal(each("rule a = 1 ring 6 (matches a)", "rule a = 0 rings 6 (type a)"))
    == own_absence
  expect refusal("rule a = 2+ rings 3 to 6 (matches a)") == "accepted"
}

fn quinoline() -> Graph { naphthalene([(6, "N")]) }

test "all the counts in having have to be true of the same ring" {
  expect passing("ring 6 having (1 node(N))", quinoline()) == [0, 1, 6, 7, 8, 9]
  expect passing("ring 6 having (0 nodes(N))", quinoline()) == nodes_in(0, 5)
  expect passing("ring 6 having (1 node(N), 6 nodes(C))", quinoline()).is_empty()
}

test "one node may serve several counts, and a ring uses up none of a pattern's nodes" {
  pattern = "ring 6 having (1 node(N), 6 nodes(C or N)) with (N)"
  expect passing(pattern, quinoline()) == [0, 7]
}

test "a type spreads through what a ring holds, and a maximum there asks for an absence" {
  expect passing("source | ring 4 having (1+ nodes(matches a))", network()) == nodes_in(0, 7)
  expect passing("source | ring 4 having (2+ nodes(matches a))", network()) == [0]
  expect refusal("rule a = ring 6 having (0 to 2 nodes(matches a))") == own_absence
  expect refusal("rule a = 0 rings 6 having (0 to 2 nodes(matches a))") == "accepted"
}

fn benzoquinone() -> Graph {
  paths: List<List<Int>> = [[0, 1, 2, 3, 4, 5, 0], [0, 6], [3, 7]]
  graph_of(paths, [(6, "O"), (7, "O")], [(1, 2), (4, 5), (0, 6), (3, 7)])
}

test "only the edges around a ring are counted" {
  expect passing(`ring 6 (C) having (2 edges(double), 4 edges(""))`, benzoquinone())
    == nodes_in(0, 5)
  expect passing("ring 6 having (3+ edges(double))", benzoquinone()).is_empty()
  expect passing("ring 6 having (1 edge(2 rings 6), 1 node(N))", quinoline()) == [0, 1, 6, 7, 8, 9]
}

test "a count of neighbors may test the edges to them" {
  expect passing("2 neighbors(via (ring 6) any)", biphenyl()) == nodes_in(0, 11)
  expect reasons(
    "2 neighbors(via (ring 6) any) and 0 to 1 neighbors(via (0 rings 6) C)",
    biphenyl(),
  )
    == [
      "node 0: neighbors [1, 5] pass (via (ring 6) any), neighbors [1, 5] fail (via (0 rings 6) C)",
    ]
}

test "a branch may test its edge" {
  expect passing("any with (via (2 rings 6) any)", naphthalene()) == [0, 1]
  expect passing("any with (via (not ring 3+) any)", biphenyl()) == [0, 6]
  expect passing("ring 6 (C) with (via (ring 6 having (1 node(N))) any)", quinoline()) == [0, 1]
  expect passing("C with (via (double and not ring 3+) O)", benzoquinone()) == [0, 3]
}

test "a branch's evidence has the rings by which its edge passed" {
  pattern = "any with (via (2 rings 6) any)"
  edge_facts: List<Fact> = [:ring([0, 1, 2, 3, 4, 5]), :ring([0, 1, 9, 8, 7, 6])]
  expect evidence(pattern, naphthalene())[1]
    == Finding { node: 1, facts: [], beside: 0, edge_facts }
  expect reasons(pattern, naphthalene())
    == ["node 0", "node 1 beside 0 via (ring [0, 1, 2, 3, 4, 5], ring [0, 1, 9, 8, 7, 6])"]
  expect reasons("C with (via (double and not ring 3+) O)", benzoquinone())
    == ["node 0: C", "node 6 beside 0 via (double, not ring 3+): O"]
}

test "a type spreads along tested edges, and not in an edge test asks for an absence" {
  expect passing("source | any with (via (ring 3+) matches a)", network()) == nodes_in(0, 7)
  expect refusal("rule a = any with (via (not ring 6 (matches a)) any)") == own_absence
  expect refusal("rule a = any with (via (ring 6 (matches a)) any)") == "accepted"
}

test "an edge test can't ask about a node" {
  test = each("matches a", "2 neighbors")
  expect RuleSet.parse("rule a = any with (via ({test}) any)") fails ParseError { column: 25, .. }
}

test "the evidence in README.md is as it's shown" {
  rings = "ring [0, 1, 2, 3, 4, 5], ring [0, 1, 9, 8, 7, 6]"
  expect reasons("2 rings 6 and 0 rings 5 with (via (2 rings 6) C)", naphthalene())
    == ["node 0: {rings}, 0 rings 5", "node 1 beside 0 via ({rings}): C"]
}

test "rings, having, nodes and edges need no quotes as labels or names" {
  rules = RuleSet.parse("rule rings = having or edges  rule nodes = node or edge and not ring 3")
  typing = assign(rules, Graph.of(["having", "edge"], []))
  expect typing.type_of(0) == "rings" and typing.type_of(1) == "nodes"
  expect typing.explain(0) == "node 0 has type rings\n  rings matches\n    node 0: having"
}
