// Runs rules that a plain search would take minutes over, and checks each answer and its time.
import nodetypes { Graph, Node, RuleSet, Typing, assign }
import random
import ./networks { Edges, branching, chain, grid, grown, pipes, ring_main, without_dead_ends }

const time_limit = 10s

data TooSlow { title: Text }
data WrongNode { title: Text, node: Int }

fn timed(title: Str, graph: Graph, rules: Str) -> Typing {
  start = Clock.monotonic()
  typing = assign(RuleSet.parse(rules), graph)
  time = Clock.monotonic() - start
  Console.print("{title}: {graph.node_count()} nodes in {time}")
  if time > time_limit { fail TooSlow { title } }
  typing
}

fn check(title: Str, graph: Graph, rule: Str, has_type: fn(Node) -> Bool) {
  check_types(title, timed(title, graph, rule), has_type)
}

fn check_types(title: Str, typing: Typing, has_type: fn(Node) -> Bool) {
  for node in 0..typing.reports.size {
    if (typing.type_of(node) is not none) != has_type(node) { fail WrongNode { title, node } }
  }
}

fn check_branching_pipes(side: Size) {
  var rng = random.new(1)
  (edges, in_order) = branching(edit rng, side)

  // The edges that were passed over first would all make tiny loops.
  var spare = copy in_order
  rng.shuffle(edit spare)
  tree = pipes(side * side, edges)
  link = "rule link = any with (via (not ring 3+) any)"
  on_loop = "rule a = ring 3+"
  near_loop = "rule a = any with (via (not ring 3+) any with (via (ring 3+) any))"
  check("links of branching pipes", tree, link, _ => true)
  check("loops of branching pipes", tree, on_loop, _ => false)
  check("links to loops of branching pipes", tree, near_loop, _ => false)

  one_loop = pipes(side * side, edges + in_order[in_order.size - 1..])
  is_on_loop = without_dead_ends(one_loop)
  check("pipes with one loop", one_loop, on_loop, node => is_on_loop[node])

  // An edge to a node in a dead end is a link, and no such node is on a loop.
  looped = pipes(side * side, edges + spare[..400])
  is_left = without_dead_ends(looped)
  links = timed("links of pipes with 400 loops", looped, link)
  loops = timed("pipes with 400 loops", looped, on_loop)
  for node in 0..looped.node_count() {
    is_right = if is_left[node] {
      links.type_of(node) is not none or loops.type_of(node) is not none
    } else {
      links.type_of(node) is not none and loops.type_of(node) is none
    }

    if not is_right { fail WrongNode { title: "pipes with 400 loops", node } }
  }
}

// A ring main with a spur at every other node. No report lists the main, so no rule need follow it.
fn check_spurs(size: Size) {
  spurs: Edges = List.filled_by(size / 2, at => (2 * at, size + at))
  graph = pipes(size + spurs.size, ring_main(size) + spurs)
  link = "rule link = any with (via (not ring 3+) any)"
  check("links of a ring main", graph, link, node => node >= size or node % 2 == 0)
  check("spurs of a ring main", graph, "rule a = 0 rings 3+", node => node >= size)
}

// Each spoke asks about the hub.
fn check_star(size: Size) {
  star = pipes(size, List.filled_by(size - 1, at => (0, at + 1)))
  check("star", star, "rule a = any with (via (not ring 3+) not ring 3+)", _ => true)
}

fn check_chains() {
  check("chain", pipes(90_000, chain(90_000)), "rule a = ring 3+", _ => false)
  shortcuts: Edges = List.filled_by(20_000, at => (4 * at, 4 * at + 2))
  triangles = pipes(80_000, chain(80_000) + shortcuts)
  check("chain of triangles", triangles, "rule a = ring 3+", node => node % 4 != 3)
}

// However the rest of a network is shaped, it's no part of the search for a loop.
fn check_any_shape(size: Int) {
  var rng = random.new(2)
  for recent in [1, 30, size] {
    for loop_chance in [0.0, 0.01, 0.3, 1.0] {
      network = grown(edit rng, size, recent, loop_chance)
      graph = pipes(network.has_link.size, network.edges)
      ring = ["ring 3+", "ring 3 to 50000"][rng.below(2)]
      shape = "grown from {recent} with loops at {loop_chance}"
      check("{shape}, loops", graph, "rule a = {ring}", node => network.loop_counts[node] > 0)
      check("{shape}, one loop", graph, "rule a = 1 {ring}", node => network.loop_counts[node] == 1)
      link = "rule a = any with (via (not {ring}) any)"
      check("{shape}, links", graph, link, node => network.has_link[node])
    }
  }
}

fn check_nested_rings(size: Size) {
  main = ring_main(size)
  lone_loop = "rule a = ring 3+ (1 ring 3+)"
  check("a loop that touches no other", pipes(size, main), lone_loop, _ => true)
  touched = pipes(size + 2, main + [(0, size), (size, size + 1), (size + 1, 0)])
  check("two loops that touch", touched, lone_loop, _ => false)
}

fn check_nested_counts() {
  var test = "source"
  for _ in 0..10 { test = "source or 1+ neighbors({test})" }
  streets = pipes(10_000, grid(100), [(5050, "source")])
  check("within ten steps", streets, "rule a = {test}", node => {
    (node / 100 - 50).abs() + (node % 100 - 50).abs() <= 10
  })
}

// Each way for a test to hold another, which stands for T.
const nestings: List<Text> = [
  "source or 1+ neighbors(T)",
  "not 0 to 1 neighbors(source or T)",
  "not ring 4 (not (T))",
  "ring 4 having (1+ nodes(T))",
  "ring 4 having (2+ edges(ring 4 having (1+ nodes(T))))",
  "1+ neighbors(via (not ring 4 (not (T))) any)",
]

// Wherever a deep test is in a rule, it's quick, and it passes the nodes that helpers would.
fn check_any_nesting(depth: Int) {
  var rng = random.new(3)
  streets = pipes(900, grid(30), [(465, "source"), (467, "source"), (496, "source")])
  for use in [
    "T",
    "any with (pipe with (T))",
    "any with (via (ring 4 (T)) any)",
    "source | T with (matches a)",
  ] {
    for seed in ["source", "source or matches a"] {
      var nested = Text(seed), helpers = "helper h0 = {seed}"
      for level in 1..=depth {
        nesting = nestings[rng.below(nestings.size)]
        nested = nesting.replace("T", nested)
        helpers.add(" helper h{level} = {nesting.replace("T", "matches h{level - 1}")}")
      }

      title = "{use}, from {seed}"
      helped = "{helpers} rule a = {use.replace("T", "matches h{depth}")}"
      expected = timed("{title}, with helpers", streets, helped)
      check("{title}, nested", streets, "rule a = {use.replace("T", nested)}", node => {
        expected.type_of(node) is not none
      })
    }
  }
}

// An inner test is only worked out where it's asked, and only again if its answer could change.
fn check_nested_work() {
  size = 200_000
  spurred = pipes(size + 2, ring_main(size) + [(0, size), (size, size + 1)], [(size, "pump")])
  rule = "rule a = pump and 1+ neighbors(1 ring 3+) | any with (pump, 1+ neighbors(1 ring 3+))"
  check("a slow test beside one pump", spurred, rule, node => node == size or node == 0)

  rules = """
    helper open = not shut
    rule wet = source | 1+ neighbors(matches wet) and ring 3+ (1 ring 3+ (matches open))
    """

  main = pipes(1000, ring_main(1000), [(0, "source")])
  check("spreading around a loop that touches no other", main, rules, _ => true)
}

// README.md's remedy for `having`. It takes seconds at best, so a busy machine could miss a limit.
fn check_loops_with_valve() {
  rules = RuleSet.parse("rule a = ring 3 to 12 having (1+ nodes(valve))")
  typing = assign(rules, pipes(10_000, grid(100), [(0, "valve")]))
  check_types("small loops with a valve", typing, node => {
    (row, column) = (node / 100, node % 100)
    row <= 4 and column <= 4 and row + column <= 6
  })
}

fn check_spreading(size: Size) {
  rule = "rule wet = source | any with (matches wet) | any with (ring 3+ (matches wet))"
  check("spreading along a chain", pipes(size, chain(size), [(0, "source")]), rule, _ => true)

  // Twelve tanks make a loop with the chain's end, and twelve more hang from them in another.
  edges = chain(size + 24) + [(size - 1, size + 11), (size + 12, size + 23)]
  tanks: List<(Int, Str)> = List.filled_by(24, at => (size + at, "tank"))
  by_loop =
    "rule wet = source | pipe with (matches wet) | tank and ring 3+ having (1+ nodes(matches wet))"
  check(
    "spreading to tanks",
    pipes(size + 24, edges, tanks + [(0, "source")]),
    by_loop,
    node => node < size + 12,
  )
}

// Where loops are small, no way of asking about large rings slows a type that has far to spread.
fn check_any_spreading(size: Int) {
  var rng = random.new(4)
  for by_loop in [
    "ring 3+ having (1+ nodes(matches a))",
    "ring 3 to 50000 having (1+ nodes(matches a))",
    "any with (via (ring 3+ having (1+ nodes(matches a))) any)",
    "ring 3+ having (1+ edges(ring 3+ having (1+ nodes(matches a))))",
    "not 0 rings 3+ (ring 3+ having (1+ nodes(matches a)))",
  ] {
    for loop_chance in [0.0, 0.3, 1.0] {
      network = grown(edit rng, size, rng.between(1, 5), loop_chance)
      graph = pipes(network.has_link.size, network.edges, [(0, "source")])

      // The first pattern only crosses links, so each loop has to be crossed by the second.
      rule = "rule a = source | any with (via (not ring 3+) matches a) | {by_loop}"
      check("{by_loop}, with loops at {loop_chance}", graph, rule, _ => true)
    }
  }
}

fn main() {
  check_any_shape(50_000)
  check_branching_pipes(600)
  check_spurs(30_000)
  check_star(200_000)
  check_chains()
  check_nested_rings(1000)
  check_nested_counts()
  check_any_nesting(12)
  check_nested_work()
  check_loops_with_valve()
  check_spreading(30_000)
  check_any_spreading(20_000)
}
