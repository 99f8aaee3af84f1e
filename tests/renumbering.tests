import nodetypes { Report, RuleSet, assign }
import random { Rng }
import ./support { survivors }
import ./worlds {
  Edge, World, random_large_world, random_rules, random_rules_with_fallbacks, random_world,
}

fn sorted_names(report: Report) -> [List<Text>; 3] {
  [
    survivors(report).map(found => found.name).sorted(),
    report.overridden.map(each => each.loser.name).sorted(),
    report.helpers.map(found => found.name).sorted(),
  ]
}

fn expect_order_is_ignored(edit rng: Rng, world: World, rule_set: RuleSet) {
  var numbers = List.filled_by(world.labels.size, node => node)
  rng.shuffle(edit numbers)
  var labels = copy world.labels
  for node, number in numbers { labels[number] = world.labels[node] }
  var edges = world.edges.map(edge => Edge { ..edge, a: numbers[edge.b], b: numbers[edge.a] })
  rng.shuffle(edit edges)
  var rules = copy rule_set.rules
  rng.shuffle(edit rules)

  before = assign(rule_set, world.graph()).reports
  after = assign(RuleSet.new(rules), World { labels, edges }.graph()).reports
  for node, number in numbers {
    expect sorted_names(after[number]) == sorted_names(before[node])
  }
}

test "the order of nodes, edges and rules never changes a type" (seed: u64) {
  var rng = random.new(seed)
  for _ in 0..20 {
    world = random_world(edit rng)
    rule_set = random_rules(edit rng)
    expect_order_is_ignored(edit rng, world, rule_set)
  }
}

test "order changes no type in a graph of dozens of nodes" (seed: u64) {
  var rng = random.new(seed)
  for _ in 0..4 {
    world = random_large_world(edit rng)
    rule_set = random_rules(edit rng)
    expect_order_is_ignored(edit rng, world, rule_set)
  }
}

test "order changes no type that a fallback gives" (seed: u64) {
  var rng = random.new(seed)
  for world in [random_world(edit rng), random_large_world(edit rng)] {
    rule_set = random_rules_with_fallbacks(edit rng)
    expect_order_is_ignored(edit rng, world, rule_set)
  }
}
