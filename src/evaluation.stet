// Applies rules to a graph.
import ./evidence { Finding, Match }
import ./graphs { Graph, Node }
import ./rule_sets { RuleSet }
import ./surroundings { Surroundings }
import ./verdicts { Report, report_on }

pub fn reports(rules: RuleSet, graph: Graph) -> List<Report> {
  around = Surroundings { graph }
  List.filled_by(graph.node_count(), node => {
    var matches = List<Match>()
    for position in 0..rules.rules.size {
      if try_rule(rules, position, around, node) is some(found) { matches.push(found) }
    }

    report_on(rules.rules, matches)
  })
}

fn try_rule(rules: RuleSet, position: Size, around: Surroundings, node: Node) -> Match? {
  rule = rules.rules[position]
  for index, pattern in rule.patterns {
    if around.passes(node, pattern.test) {
      finding = Finding { node, facts: around.facts(node, pattern.test) }
      return Match { name: rule.name, rule: position, pattern: index, evidence: [finding] }
    }
  }

  none
}
