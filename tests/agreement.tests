// Compares the package with the model, on random graphs and rules.
import nodetypes { Count, Match, NeighborCount, Pattern, Report, Ring, Rule, RuleSet, assign }
import random
import ./model { View, all_matches, rings_of }
import ./worlds {
  World, random_count, random_edge_test, random_holding, random_rules, random_rules_with_fallbacks,
  random_tree, random_world,
}

pub fn survivors(report: Report) -> List<Match> {
  match report.verdict {
    :typed(found) => [found]
    :ambiguous(rivals) => {
      expect rivals.size >= 2
      rivals
    }
    :untyped => []
  }
}

pub fn expect_agreement(world: World, rule_set: RuleSet) {
  rules = rule_set.rules
  matches = all_matches(world, rules)
  all_rings = rings_of(world)
  view = View { world, all_rings, rules, known: matches, possible: matches }
  reports = assign(rule_set, world.graph()).reports
  expect reports.size == world.labels.size
  for node, report in reports {
    matched = rules.filter(rule => matches.has((rule.name, node)))
    helpers = matched.filter(rule => rule.is_helper).map(rule => rule.name)
    types = matched.filter(rule => not rule.is_helper).map(rule => rule.name)
    expect survivors(report).is_empty() == types.is_empty()  // Overrides never take every type.
    expect report.helpers.map(found => found.name) == helpers
    expect survivors(report).map(found => found.name)
      == types.filter(name => view.passes(:has_type(name), node))
    expect report.overridden.map(each => each.loser.name)
      == types.filter(name => not view.passes(:has_type(name), node))
    for each in report.overridden {
      expect each.winners
        == matched.filter(rule => rule.overrides.has(each.loser.name)).map(rule => rule.name)
    }
  }
}

pub fn only(pattern: Pattern) -> RuleSet {
  RuleSet.new([Rule { name: "only", patterns: [pattern] }])
}

test "any sound rules give the model's types" (seed: u64) {
  var rng = random.new(seed)
  for _ in 0..10 {
    expect_agreement(random_world(edit rng), random_rules(edit rng))
  }
}

test "rules with fallbacks give the model's types" (seed: u64) {
  var rng = random.new(seed)
  for _ in 0..10 {
    expect_agreement(random_world(edit rng), random_rules_with_fallbacks(edit rng))
  }
}

test "a large pattern is found exactly where the model finds it" (seed: u64) {
  var rng = random.new(seed)
  for places in 3..=8 {
    expect_agreement(random_world(edit rng), only(random_tree(edit rng, places)))
  }
}

test "a ring is found exactly where the model finds it" (seed: u64) {
  var rng = random.new(seed)
  world = random_world(edit rng)
  for least in 3..=7 {
    ring = Ring { least, most: least + rng.below(2) }
    expect_agreement(world, only(Pattern { test: :ring(ring) }))
  }
}

test "a node has just as many rings as the model counts" (seed: u64) {
  var rng = random.new(seed)
  world = random_world(edit rng)
  least = rng.between(3, 5)
  most: Size? = if rng.chance(0.5) { least + rng.below(2) } else { none }
  for number in 0..8 {
    ring = Ring { least, most, count: Count { least: number, most: number } }
    expect_agreement(world, only(Pattern { test: :ring(ring) }))
  }
}

test "rings of any size hold just what the model says" (seed: u64) {
  var rng = random.new(seed)
  world = random_world(edit rng)
  for _ in 0..10 {
    having = List.filled_by(rng.between(1, 2), _ => random_holding(edit rng, [], 1))
    ring = Ring { least: 3, most: none, count: random_count(edit rng), having }
    expect_agreement(world, only(Pattern { test: :ring(ring) }))
  }
}

test "just the edges that the model says pass a test, from either end" (seed: u64) {
  var rng = random.new(seed)
  world = random_world(edit rng)
  edge = random_edge_test(edit rng, [], 2)
  for number in 0..8 {
    count = NeighborCount { least: number, most: number, edge }
    expect_agreement(world, only(Pattern { test: :neighbors(count) }))
  }
}
