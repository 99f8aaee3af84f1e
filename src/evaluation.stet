// Applies rules to a graph.
import ./evidence { Finding, Match }
import ./graphs { Graph, Node }
import ./patterns { Layout }
import ./rule_sets { RuleSet }
import ./surroundings { Surroundings }
import ./verdicts { Report, report_on }

pub fn reports(rules: RuleSet, graph: Graph) -> List<Report> {
  around = Surroundings { graph }
  List.filled_by(graph.node_count(), node => {
    var matches = List<Match>()
    for position in 0..rules.rules.size {
      if try_rule(rules, position, around, node) is some(found) { matches.push(found) }
    }

    report_on(rules.rules, matches)
  })
}

fn try_rule(rules: RuleSet, rule: Size, around: Surroundings, node: Node) -> Match? {
  for pattern, layout in rules.layouts[rule] {
    nodes =
      layout.fit(around.graph, node, (other, test) => around.passes(other, test)) else continue
    evidence = findings(layout, nodes, around)
    return Match { name: rules.rules[rule].name, rule, pattern, evidence }
  }

  none
}

fn findings(layout: Layout, nodes: [Node], around: Surroundings) -> List<Finding> {
  List.filled_by(nodes.size, at => {
    place = layout.places[at]
    Finding {
      node: nodes[at],
      facts: around.facts(nodes[at], place.test),
      beside: place.parent.map(tie => nodes[tie.place]),
      via: place.parent?.via,
    }
  })
}
