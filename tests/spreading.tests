// A rule that depends on itself spreads from the nodes that have another reason to match.
import nodetypes { Finding, Graph, Neighbors, Node, RuleSet, assign }
import ./support { row, types }

test "a type may spread by depending on itself, but never appears from nothing" {
  text = "rule wet = source | pipe with (type wet)"
  expect types(text, row("pipe pipe source pipe shut pipe pipe")) == "wet wet wet wet - - -"
  in_turn = "rule even = source | pipe with (type odd)  rule odd = pipe with (type even)"
  expect types(in_turn, row("source pipe pipe pipe")) == "even odd even odd"
}

test "a type spreads across the whole of a pattern or a ring" {
  expect types("rule a = s | x with (o with (type a))", row("x o x o s")) == "a - a - a"
  var hexagon = row("s o o x o o")
  hexagon.connect(0, 5)
  expect types("rule a = s | x and ring 6 (not s or type a)", hexagon) == "a - - a - -"
}

test "a type spreads across the largest ring that a range allows" {
  var octagon = row("z x x x y x x x")
  octagon.connect(0, 7)
  octagon.connect(4, octagon.add_node("s"))
  text = "rule a = s | y with (matches a) | z and ring 3 to 8 (not y or matches a)"
  expect types(text, octagon) == "a - - - a - - - a"
}

test "a rule may need a type to be gone, and take it away itself" {
  text = """
    rule dry = pipe or shut
    rule wet overrides dry = source | pipe with (not type dry)
    """

  expect types(text, row("source pipe pipe pipe shut pipe pipe")) == "wet wet wet wet dry dry dry"
}

test "dead ends are found from their tips inward, and the evidence stays true" {
  // A triangle, with a road of three more nodes that leads nowhere.
  var town = row("x x x x x x")
  town.connect(0, 2)
  text = "rule dead_end = 0 to 1 neighbors(not type dead_end)"
  expect types(text, town) == "- - - dead_end dead_end dead_end"
  beyond = Neighbors { nodes: [5], test: Frozen.of(:unless(:has_type("dead_end"))), via: none }
  expect assign(RuleSet.parse(text), town).reports[4].verdict is :typed(found)
    and found.evidence == [Finding { node: 4, facts: [:uncounted(beyond)] }]
}

// After its first round, the package only tries a rule again near the nodes that got a new match.
// Random graphs are too small to show whether it looks far enough. So the rest of these tests build
// a rule that asks about a distant node, and a graph in which no shorter way leads to that node.

// A way for a rule to ask about a node that's farther off.
type Hop = branch | minimum | maximum | ring(Int, Int) | holding(Int) | edge(Int) | open(Int)

const hops: List<Hop> = [
  :branch,
  :minimum,
  :maximum,
  :ring(3, 3),
  :ring(3, 4),
  :ring(5, 5),
  :ring(3, 8),
  :ring(4, 9),
  :holding(6),
  :edge(6),
  :open(7),
]

// A pattern that takes the hops in turn, and then asks `question`. The node that it has got to
// after n hops is labeled pn.
fn pattern_text(route: [Hop], question: Str, done: Int = 0) -> Text {
  hop = route.get(done) else return question
  rest = pattern_text(route, question, done + 1)
  next = "p{done + 1}"
  match hop {
    :branch => "p{done} with ({rest})"
    :minimum => "1+ neighbors({next} and {rest})"
    :maximum => "0 neighbors({next} and not {rest})"
    :ring(least, most) => "ring {least} to {most} (p{done} or filler or {next} and {rest})"
    :holding(size) => "ring {size} having (1+ nodes({next} and {rest}))"
    :open(_) => "ring 3+ having (1+ nodes({next} and {rest}))"
    :edge(size) => "1+ neighbors(via (ring {size} having (1+ nodes({next} and {rest}))) any)"
  }
}

fn add_neighbor(edit graph: Graph, node: Node, label: Str) -> Node {
  neighbor = graph.add_node(label)
  graph.connect(node, neighbor)
  neighbor
}

// Takes each hop as far as it can go, from node 0 to a node that has a source beside it.
fn graph_along(route: [Hop], source: Str) -> Graph {
  var graph = Graph.new()
  var here = graph.add_node("p0")
  for done, hop in route {
    next = "p{done + 1}"
    if hop is :ring(_, size) | :holding(size) | :edge(size) | :open(size) {
      var ring: List<Node> = [here]
      for at in 1..size {
        ring.push(
          add_neighbor(edit graph, ring[at - 1], if at == size / 2 { next } else { "filler" })
        )
      }

      graph.connect(ring[size - 1], here)
      here = ring[size / 2]
    } else {
      here = add_neighbor(edit graph, here, next)
    }
  }

  _ = add_neighbor(edit graph, here, source)
  graph
}

// Every way to take up to three hops. A test can't have branches, so those come first.
fn routes() -> List<List<Hop>> {
  var all: List<List<Hop>> = [[]]
  for _ in 0..3 {
    all = [[]] + all.flat_map(route => hops.map(hop => route + [hop]))
  }

  all.filter(route => {
    not route.is_empty()
      and every at in 1..route.size { route[at] != :branch or route[at - 1] == :branch }
  })
}

// The far node gets its match a round after the source does, and so after node 0 was first tried.
fn expect_spread(route: [Hop], rules_text: Str) {
  rules = RuleSet.parse(rules_text)
  expect assign(rules, graph_along(route, "source")).type_of(0) == "a"
  expect assign(rules, graph_along(route, "dry")).type_of(0) is none
}

test "a type spreads as far as its rule can see" {
  for route in routes() {
    far = pattern_text(route, "matches a")
    expect_spread(route, "rule a = source | p{route.size} with (matches a) | p0 and {far}")
  }
}

test "a type spreads from the far side of a long ring" {
  route: List<Hop> = [:ring(3, 10_000)]
  far = pattern_text(route, "matches a")
  expect_spread(route, "rule a = source | p1 with (matches a) | p0 and {far}")
}

test "a type spreads from the far side of a ring whose size is open" {
  far = "ring 3+ (p0 or filler or p1 and matches a)"
  expect_spread([:ring(3, 10_000)], "rule a = source | p1 with (matches a) | p0 and {far}")
}

test "a type spreads from the far side of the ring that a branch's edge is on" {
  far = "any with (via (ring 8 having (1+ nodes(p1 and matches a))) any)"
  expect_spread([:ring(8, 8)], "rule a = source | p1 with (matches a) | p0 and {far}")
  farther = "any with (p1 with (via (ring 8 having (1+ nodes(p2 and matches a))) any))"
  expect_spread([:branch, :ring(8, 8)], "rule a = source | p2 with (matches a) | p0 and {farther}")
}

test "a type spreads from a ring that's fused to the far side of another" {
  var graph = graph_along([:ring(6, 6)], "dry")
  var end: Node = 3
  for _ in 0..4 { end = add_neighbor(edit graph, end, "filler") }
  graph.connect(end, 4)
  _ = add_neighbor(edit graph, end - 2, "source")
  far = "ring 6 having (1+ edges(ring 6 having (1+ nodes(filler and matches a))))"
  rules = RuleSet.parse("rule a = source | filler with (matches a and source) | p0 and {far}")
  expect assign(rules, graph).type_of(0) == "a"
}

test "the rule that sees farthest decides, wherever it is in a circle of rules" {
  is_far_first = each(true, false)
  for route in routes() {
    far = "rule a = p0 and {pattern_text(route, "type b")}"
    near = "rule b = source | p{route.size} with (matches b) | unused and matches a"
    expect_spread(route, if is_far_first { "{far}  {near}" } else { "{near}  {far}" })
  }
}

test "a type spreads by either of two routes, whichever hops each has" {
  two_hops = routes().filter(route => route.size <= 2)
  for route in two_hops {
    for other in two_hops.filter(each => each.all(hop => hop is :branch | :ring(3, 3) | :open(_))) {
      unused = "unused and {pattern_text(other, "matches a")}"
      far = "p0 and {pattern_text(route, "matches a")}"
      expect_spread(route, "rule a = source | p{route.size} with (matches a) | {far} | {unused}")
    }
  }
}
