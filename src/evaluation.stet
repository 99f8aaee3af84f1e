// Applies rules to a graph.
import ./evidence { Finding, Match }
import ./graphs { Graph, Node }
import ./patterns { Layout }
import ./rule_sets { RuleSet, Stage }
import ./surroundings { Surroundings }
import ./verdicts { Report, report_on }

pub fn reports(rules: RuleSet, graph: Graph) -> List<Report> {
  everywhere = List.filled_by(graph.node_count(), node => Node(node))
  var found = List.filled(graph.node_count(), List<Match>())
  for stage in rules.stages {
    var changed = run_round(rules, stage, graph, everywhere, edit found)
    reach = stage.reach else continue
    while not changed.is_empty() {
      changed = run_round(rules, stage, graph, nodes_near(graph, changed, reach), edit found)
    }
  }

  var all = List<Report>()
  for matches in take found {
    all.push(report_on(rules.rules, matches.sorted_by(each => each.rule)))
  }

  all
}

// Tries a stage's rules on some nodes, and returns those that got a new match. The round sees only
// the matches from before it, so the order of the nodes can't matter, and evidence can't be
// circular.
fn run_round(
  rules: RuleSet,
  stage: Stage,
  graph: Graph,
  nodes: [Node],
  edit found: List<List<Match>>,
) -> List<Node> {
  around = Surroundings { graph, rules: rules.rules, found }
  var fresh = List<(Node, Match)>()
  for rule in stage.rules {
    for node in nodes {
      if found[node].any(earlier => earlier.rule == rule) { continue }
      if try_rule(rules, rule, around, node) is some(new) { fresh.push((node, new)) }
    }
  }

  changed = fresh.map(((node, _)) => node)
  for (node, new) in take fresh { found[node].push(new) }
  changed
}

// The nodes that are at most `reach` edges from one of the centers.
fn nodes_near(graph: Graph, centers: [Node], reach: Int) -> List<Node> {
  var near = Set.of(centers), done = 0, distance = 0
  while distance < reach and done < near.size {
    for at in replace(edit done, near.size)..near.size {
      for link in graph.links_of(near.key_at(at)) { near.add(link.to) }
    }

    distance += 1
  }

  near.into_list()
}

fn try_rule(rules: RuleSet, rule: Size, around: Surroundings, node: Node) -> Match? {
  for pattern, layout in rules.layouts[rule] {
    nodes =
      layout.fit(around.graph, node, (other, test) => around.passes(other, test)) else continue
    evidence = findings(layout, nodes, around)
    return Match.new(rules.rules[rule].name, rule, pattern, evidence)
  }

  none
}

fn findings(layout: Layout, nodes: [Node], around: Surroundings) -> List<Finding> {
  claim result.size == nodes.size and every at, node in nodes { result[at].node == node }

  List.filled_by(nodes.size, at => {
    place = layout.places[at]
    Finding {
      node: nodes[at],
      facts: around.facts(nodes[at], place.test),
      beside: place.parent.map(tie => nodes[tie.place]),
      via: place.parent?.via,
    }
  })
}
