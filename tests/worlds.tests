// Small random graphs and rules, with few labels and names so that they often meet.
import nodetypes {
  Branch, Count, Graph, Holding, NeighborCount, Pattern, Ring, Rule, RuleSet, Test,
}
import random { Rng }
import ./faults { are_sound }

pub data Edge { a: Int, b: Int, label: Text }

// A graph as plain lists, which a model can read without the package's help.
pub data World { labels: List<Text>, edges: List<Edge> }

pub fn World.graph(self) -> Graph {
  var graph = Graph.new()
  for label in @labels { _ = graph.add_node(label) }
  for edge in @edges { graph.connect(edge.a, edge.b, edge.label) }
  graph
}

fn either(edit rng: Rng, common: Str, rare: Str) -> Text {
  if rng.chance(0.7) { common } else { rare }
}

pub fn random_world(edit rng: Rng) -> World {
  size = rng.between(3, 8)
  density = 0.2 + 0.4 * rng.float()
  var edges = List<Edge>()
  for b in 0..size {
    for a in 0..b {
      if rng.chance(density) {
        edges.push(Edge { a, b, label: either(edit rng, "", "thick") })
      }
    }
  }

  rng.shuffle(edit edges)
  World { labels: List.filled_by(size, _ => either(edit rng, "x", "y")), edges }
}

// Too large for the model. Most edges join nodes with close numbers, which makes small rings and
// long ways to spread.
pub fn random_large_world(edit rng: Rng) -> World {
  size = rng.between(20, 60)
  var edges = List<Edge>()
  for b in 0..size {
    for a in 0..b {
      if rng.chance(if b - a <= 4 { 0.35 } else { 0.005 }) {
        edges.push(Edge { a, b, label: either(edit rng, "", "thick") })
      }
    }
  }

  World { labels: List.filled_by(size, _ => if rng.chance(0.1) { "y" } else { "x" }), edges }
}

// Draws rules until they have no fault, and then the package has to accept them. Half of the sets
// have a type that spreads.
pub fn random_rules(edit rng: Rng) -> RuleSet {
  should_spread = rng.chance(0.5)
  for _ in 0..10_000 {
    rules = draft_rules(edit rng, should_spread)
    if are_sound(rules) { return RuleSet.new(rules) }
  }

  panic("nearly all rules have a fault")
}

// Rules that may well have a fault.
pub fn draft_rules(edit rng: Rng, should_spread: Bool) -> List<Rule> {
  names = List.filled_by(rng.between(1, 4), position => "r{position}")
  var rules = names.map(name => Rule {
    name,
    patterns: List.filled_by(rng.between(1, 2), _ => random_pattern(edit rng, names, 2)),
    overrides: names.filter(other => other != name and rng.chance(0.25)),
    is_helper: rng.chance(0.1),
  })

  if should_spread {
    rules[0].patterns = [Pattern { test: :label("y") }, spreading_pattern(edit rng, names[0])]
  }

  rules
}

// Sound rules, and then fallbacks and helpers that may ask about them and each other, in any order.
// In half of the sets, a fallback spreads.
pub fn random_rules_with_fallbacks(edit rng: Rng) -> RuleSet {
  ordinary = random_rules(edit rng).rules
  should_spread = rng.chance(0.5)
  for _ in 0..10_000 {
    var rules = ordinary + draft_fallbacks(edit rng, ordinary, should_spread)
    rng.shuffle(edit rules)
    if are_sound(rules) { return RuleSet.new(rules) }
  }

  panic("nearly all fallbacks have a fault")
}

fn draft_fallbacks(edit rng: Rng, others: [Rule], should_spread: Bool) -> List<Rule> {
  names = List.filled_by(rng.between(1, 3), position => "f{position}")
  all_names = names + others.map(other => other.name)
  var rules = names.map(name => {
    is_helper = name != names[0] and rng.chance(0.2)
    Rule {
      name,
      patterns: List.filled_by(rng.between(1, 2), _ => random_pattern(edit rng, all_names, 1)),
      overrides: names.filter(other => other != name and rng.chance(0.25)),
      is_helper,
      is_fallback: not is_helper,
    }
  })

  if should_spread {
    seed = Pattern { test: random_test(edit rng, [], 1) }
    rules[0].patterns = [seed, spreading_pattern(edit rng, names[0])]
  }

  rules
}

// Asks about a rule's matches some way from the node.
fn spreading_pattern(edit rng: Rng, name: Str) -> Pattern {
  var test: Test = :matches(name)
  for _ in 0..rng.below(3) {
    test = match rng.below(4) {
      0 => :neighbors(NeighborCount { least: rng.between(1, 2), most: none, test })
      1 => :neighbors(NeighborCount { least: 0, most: rng.below(2), test: :unless(test) })
      2 => :ring(Ring { least: 3, most: 5, having: [:nodes(Count { least: 1, most: none }, test)] })
      else => {
        is_plain = Test.neighbors(NeighborCount { least: 2, most: 2 })
        :ring(Ring { least: 3, most: rng.between(3, 5), test: :any_of([is_plain, test]) })
      }
    }
  }

  var pattern = Pattern { test }
  if rng.chance(0.2) {
    edge =
      Test.ring(Ring { least: 3, most: 4, having: [:nodes(Count { least: 1, most: none }, test)] })
    pattern = Pattern {
      test: :anything,
      branches: [Branch { pattern: Pattern { test: :anything }, edge }],
    }
  }

  for _ in 0..rng.below(3) {
    pattern = Pattern { test: :anything, branches: [Branch { pattern, via: random_via(edit rng) }] }
  }

  pattern
}

// A tree of several places with easy tests, so that it's the need for separate nodes that decides.
pub fn random_tree(edit rng: Rng, places: Int) -> Pattern {
  var branches = List<Branch>(), left = places - 1
  while left > 0 {
    size = rng.between(1, left)
    pattern = random_tree(edit rng, size)
    branches.push(Branch { pattern, via: random_via(edit rng), edge: random_edge(edit rng, [], 0) })
    left -= size
  }

  Pattern { test: if rng.chance(0.7) { :anything } else { random_label(edit rng) }, branches }
}

fn random_pattern(edit rng: Rng, names: [Text], depth: Int) -> Pattern {
  branch_count = if depth > 0 and rng.chance(0.5) { rng.between(1, 2) } else { 0 }
  Pattern {
    test: random_test(edit rng, names, 2),
    branches: List.filled_by(branch_count, _ => {
      pattern = random_pattern(edit rng, names, depth - 1)
      Branch { pattern, via: random_via(edit rng), edge: random_edge(edit rng, names, 0) }
    }),
  }
}

pub fn random_test(edit rng: Rng, names: [Text], depth: Int) -> Test {
  match rng.below(if depth > 0 { 11 } else { 5 }) {
    0 | 1 => :anything
    2 => random_label(edit rng)
    3 | 4 if names.is_empty() => random_label(edit rng)
    3 => :has_type(names[rng.below(names.size)])
    4 => :matches(names[rng.below(names.size)])
    5 | 6 => {
      least = rng.below(3)
      most: Size? = if rng.chance(0.5) { least + rng.below(3) } else { none }
      test = random_test(edit rng, names, depth - 1)
      edge = random_edge(edit rng, names, depth - 1)
      :neighbors(NeighborCount { least, most, test, via: random_via(edit rng), edge })
    }
    7 => :ring(random_ring(edit rng, names, depth - 1))
    8 => :unless(random_test(edit rng, names, depth - 1))
    9 => :all_of(List.filled_by(2, _ => random_test(edit rng, names, depth - 1)))
    else => :any_of(List.filled_by(2, _ => random_test(edit rng, names, depth - 1)))
  }
}

// `having` may be slow with an open size, which the large worlds can't afford. So that pair has a
// test of its own, in small ones.
fn random_ring(edit rng: Rng, names: [Text], depth: Int) -> Ring {
  least = rng.between(3, 5)
  having = List.filled_by(if rng.chance(0.6) { 0 } else { rng.between(1, 2) }, _ => {
    random_holding(edit rng, names, depth)
  })

  Ring {
    least,
    most: if having.is_empty() and rng.chance(0.3) { none } else { least + rng.below(3) },
    test: random_test(edit rng, names, depth),
    count: if rng.chance(0.5) { Count { least: 1, most: none } } else { random_count(edit rng) },
    having,
  }
}

pub fn random_holding(edit rng: Rng, names: [Text], depth: Int) -> Holding {
  count = random_count(edit rng)
  if rng.chance(0.5) { return :nodes(count, random_test(edit rng, names, depth)) }
  :edges(count, random_edge_test(edit rng, names, depth))
}

// Most edges aren't tested.
fn random_edge(edit rng: Rng, names: [Text], depth: Int) -> Test {
  if rng.chance(0.25) { random_edge_test(edit rng, names, depth + 1) } else { :anything }
}

pub fn random_edge_test(edit rng: Rng, names: [Text], depth: Int) -> Test {
  match rng.below(if depth > 0 { 9 } else { 3 }) {
    0 => :anything
    1 => :label(either(edit rng, "", "thick"))
    2 => :ring(Ring { least: 3, most: rng.between(3, 5) })
    3..=5 => :ring(random_ring(edit rng, names, depth - 1))
    6 => :unless(random_edge_test(edit rng, names, depth - 1))
    7 => :all_of(List.filled_by(2, _ => random_edge_test(edit rng, names, depth - 1)))
    else => :any_of(List.filled_by(2, _ => random_edge_test(edit rng, names, depth - 1)))
  }
}

pub fn random_count(edit rng: Rng) -> Count {
  least = rng.below(3)
  Count { least, most: if rng.chance(0.5) { least + rng.below(3) } else { none } }
}

fn random_label(edit rng: Rng) -> Test { :label(either(edit rng, "x", "y")) }

fn random_via(edit rng: Rng) -> Text? {
  if rng.chance(0.2) { either(edit rng, "", "thick") } else { none }
}
