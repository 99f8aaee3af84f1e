// Applies rules to a graph.
import ./answers { Answers }
import ./blocks { Blocks }
import ./distinct { are_distinct }
import ./evidence { Finding, Match, follows }
import ./facts { FactFinder }
import ./graphs { Graph, Node }
import ./needs { stands_back_for }
import ./patterns { Layout, is_laid_out }
import ./reach { nodes_near }
import ./rule_sets { RuleSet }
import ./rules { Pattern, Rule }
import ./snapshots { Snapshot }
import ./stages { Stage }
import ./surroundings { Surroundings }
import ./verdicts { Report, report_on, survives }

part proofs/evaluation

// Turns each node's matches into its report.
pub fn reports(rules: RuleSet, take found: List<List<Match>>) -> List<Report> {
  claim result.size == old found.size
  claim every node, report in result { report.is_on((old found)[node], rules.rules) }

  var all = List<Report>()
  for matches in take found { all.push(report_on(rules.rules, matches)) }
  all
}

// Returns each node's matches, in the order of the rules.
pub fn find_matches(rules: RuleSet, graph: Graph) -> List<List<Match>> {
  claim result.size == graph.node_count() and are_rooted(result, rules, graph)
  claim have_no_rule_twice(result) and have_fallbacks_apart(result, rules.rules)

  blocks = Blocks.of(graph)
  everywhere = List.filled_by(graph.node_count(), node => Node(node))
  var found = List.filled(graph.node_count(), List<Match>())
  var finder = FactFinder.new()
  for done, stage in rules.stages {
    // Every ordinary rule's stage is over before a fallback's begins, so none can join one later.
    invariant are_before_stage(found, rules, done) and have_fallbacks_apart(found, rules.rules)

    // Each pattern of each of the stage's rules keeps its own answers.
    var answers = stage.rules.map(rule => rules.layouts[rule].map(_ => Answers.new()))
    var changed =
      run_round(rules, stage, graph, blocks, everywhere, edit answers, edit finder, edit found)
    reach = stage.reach else continue
    while not changed.is_empty() {
      invariant are_before_stage(found, rules, done + 1)
        and have_fallbacks_apart(found, rules.rules)

      near = nodes_near(graph, blocks, changed, reach)
      changed = run_round(rules, stage, graph, blocks, near, edit answers, edit finder, edit found)
    }
  }

  for edit matches in found { matches.sort_by(each => each.rule) }
  found
}

pub spec fn are_rooted(found: [List<Match>], rules: RuleSet, graph: Graph) -> Bool {
  every node, matches in found {
    every each in matches { each.is_rooted_at(node, rules.rules, graph) }
  }
}

pub spec fn have_no_rule_twice(found: [List<Match>]) -> Bool {
  every matches in found {
    every j in 0..matches.size {
      every i in 0..j { matches[i].rule != matches[j].rule }
    }
  }
}

// Whether no node is matched by both a fallback and an ordinary rule.
pub spec fn have_fallbacks_apart(found: [List<Match>], rules: [Rule]) -> Bool {
  every matches in found {
    every each in matches { not is_kept_out(rules, each.rule, matches) }
  }
}

// Tries a stage's rules on some nodes, and returns those that got a new match. The round sees only
// the matches from before it, so the order of the nodes can't matter, and evidence can't be
// circular.
fn run_round(
  rules: RuleSet,
  stage: Stage,
  graph: Graph,
  blocks: Blocks,
  nodes: [Node],
  edit answers: List<List<Answers>>,
  edit finder: FactFinder,
  edit found: List<List<Match>>,
) -> List<Node> {
  proved require are_rooted(found, rules, graph)
  proved require have_no_rule_twice(found) and are_distinct(nodes) and are_distinct(stage.rules)
  claim found.size == old found.size and are_rooted(found, rules, graph)
  claim have_no_rule_twice(found)
  claim are_grown_from(found, old found, rules.rules, stage)

  around = Surroundings { graph, blocks, rules: rules.rules, found }
  var fresh = List<(Node, Match)>()
  for rules_done, rule in stage.rules {
    invariant every (at, new) in fresh { not is_kept_out(rules.rules, new.rule, found[at]) }

    for nodes_done, node in nodes {
      invariant every (at, new) in fresh { new.is_rooted_at(at, rules.rules, graph) }
      invariant are_new(fresh, found)
      invariant every (at, new) in fresh {
        stage.rules[..rules_done].has(new.rule) or new.rule == rule and nodes[..nodes_done].has(at)
      }

      if found[node].any(earlier => earlier.rule == rule) { continue }
      if gives_way(rules.rules, rule, found[node]) { continue }
      fit = first_fit(rules.layouts[rule], around, node, edit answers[rules_done]) else continue
      new = match_of(rules, rule, fit, around, edit answers[rules_done][fit.pattern], edit finder)
      fresh.push((node, new))
    }

    for edit each in answers[rules_done] { each.forget_changing() }
  }

  changed = fresh.map(((node, _)) => node)
  spec all_fresh = fresh
  for done, (node, new) in take fresh {
    invariant have_no_rule_twice(found) and are_new(all_fresh[done..], found)

    found[node].push(new)
  }

  changed
}

// Whether a rule is a fallback, and one of a node's matches keeps it from that node.
fn gives_way(rules: [Rule], rule: Size, matches: [Match]) -> Bool {
  claim result == is_kept_out(rules, rule, matches)

  rules[rule].is_fallback and matches.any(each => rules[each.rule].is_ordinary())
}

// Which of a rule's patterns fitted, and the node in each of its places.
data Fit { pattern: Size, nodes: List<Node> }

// Tries one rule on one node. `layouts` and `answers` each have one for each of its patterns.
fn first_fit(layouts: [Layout], around: Surroundings, node: Node, edit answers: [Answers]) -> Fit? {
  require answers.size == layouts.size

  // Each node of a fit passes the test of its place, and each edge passes that of its branch.
  claim if result is some(fit) {
    layouts.get(fit.pattern) is some(layout)
      and layout.is_fit_at(node, Snapshot { around, answers: answers[fit.pattern] }, fit.nodes)
  }

  // It only gives up if there's no way to fit any of the rule's patterns.
  claim if result is none {
    every pattern, layout in layouts {
      every nodes: List<Node> {
        not layout.is_fit_at(node, Snapshot { around, answers: answers[pattern] }, nodes)
      }
    }
  }

  for pattern, layout in layouts {
    // Each pattern has its own answers, so those by which an earlier one didn't fit don't change.
    invariant every earlier in 0..pattern {
      every nodes: List<Node> {
        not layouts[earlier].is_fit_at(node, Snapshot { around, answers: answers[earlier] }, nodes)
      }
    }

    if layout.fit(around, node, edit answers[pattern]) is some(nodes) {
      return Fit { pattern, nodes }
    }
  }

  none
}

// Finds the evidence for a fit. `answers` has those of the pattern that fitted.
fn match_of(
  rules: RuleSet,
  rule: Size,
  fit: Fit,
  around: Surroundings,
  edit answers: Answers,
  edit finder: FactFinder,
) -> Match {
  spec snapshot = Snapshot { around, answers: old answers }

  // A match is only made of nodes and edges that pass the pattern's tests.
  proved require rule < rules.layouts.size
    and rules.layouts[rule].get(fit.pattern) is some(own)
    and fit.nodes.size > 0
    and own.is_fit_at(fit.nodes[0], Snapshot { around, answers }, fit.nodes)
  claim result.rule == rule and result.pattern == fit.pattern
  claim are_findings_of(result.evidence, rules.layouts[rule][fit.pattern], fit.nodes)
  claim result.is_rooted_at(fit.nodes[0], rules.rules, around.graph)

  layout = rules.layouts[rule][fit.pattern]
  evidence = findings(layout, fit.nodes, around, edit answers, edit finder)
  spec pattern = rules.rules[rule].patterns[fit.pattern]
  proof follows_layout(evidence, 0, pattern, layout, fit.nodes, snapshot)
  Match.new(rules.rules, rule, fit.pattern, evidence)
}

fn findings(
  layout: Layout,
  nodes: [Node],
  around: Surroundings,
  edit answers: Answers,
  edit finder: FactFinder,
) -> List<Finding> {
  claim are_findings_of(result, layout, nodes)

  List.filled_by(nodes.size, at => {
    place = layout.places[at]
    Finding {
      node: nodes[at],
      facts: finder.facts(around, :node(nodes[at]), place.question, edit answers),
      beside: place.parent.map(tie => nodes[tie.place]),
      via: place.parent?.via,
      edge_facts: match place.parent {
        some(tie) =>
          finder.facts(around, :edge(nodes[tie.place], nodes[at]), tie.edge, edit answers)
        none => []
      },
    }
  })
}
