// Compares the package's reports with the model's matches, on one graph.
import nodetypes { RuleSet, assign }
import ./model { View, all_matches, rings_of }
import ./support { survivors }
import ./worlds { World }

pub fn expect_agreement(world: World, rule_set: RuleSet) {
  rules = rule_set.rules
  matches = all_matches(world, rules)
  all_rings = rings_of(world)
  view = View { world, all_rings, rules, known: matches, possible: matches }
  reports = assign(rule_set, world.graph()).reports
  expect reports.size == world.labels.size
  for node, report in reports {
    matched = rules.filter(rule => matches.has((rule.name, node)))
    helpers = matched.filter(rule => rule.is_helper).map(rule => rule.name)
    types = matched.filter(rule => not rule.is_helper).map(rule => rule.name)
    expect survivors(report).is_empty() == types.is_empty()  // Overrides never take every type.
    expect report.helpers.map(found => found.name) == helpers
    expect survivors(report).map(found => found.name)
      == types.filter(name => view.passes(:has_type(name), node))
    expect report.overridden.map(each => each.loser.name)
      == types.filter(name => not view.passes(:has_type(name), node))
    for each in report.overridden {
      expect each.winners
        == matched.filter(rule => rule.overrides.has(each.loser.name)).map(rule => rule.name)
    }
  }
}
