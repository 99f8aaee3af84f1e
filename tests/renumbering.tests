import nodetypes { Report, RuleSet, assign }
import random
import ./agreement { survivors }
import ./worlds { Edge, World, random_rules, random_world }

fn outcome(report: Report) -> (List<Text>, List<Text>) {
  kept = survivors(report).map(found => found.name)
  (kept.sorted(), report.overridden.map(each => each.loser.name).sorted())
}

test "the order of nodes, edges and rules never changes a type" (seed: u64) {
  var rng = random.new(seed)
  for _ in 0..20 {
    world = random_world(edit rng)
    rule_set = random_rules(edit rng)
    var numbers = List.filled_by(world.labels.size, node => node)
    rng.shuffle(edit numbers)
    var labels = copy world.labels
    for node, number in numbers { labels[number] = world.labels[node] }
    var edges = world.edges.map(edge => Edge { ..edge, a: numbers[edge.b], b: numbers[edge.a] })
    rng.shuffle(edit edges)
    var rules = copy rule_set.rules
    rng.shuffle(edit rules)

    before = assign(rule_set, world.graph()).reports
    after = assign(RuleSet.new(rules), World { labels, edges }.graph()).reports
    for node, number in numbers { expect outcome(after[number]) == outcome(before[node]) }
  }
}
