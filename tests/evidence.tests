// Has the model check the package's evidence.
import nodetypes { Fact, Finding, Match, Pattern, Report, assign }
import random
import ./agreement { survivors }
import ./model { Matches, View, all_matches, is_ring, neighbors }
import ./worlds { random_rules, random_world }

fn is_true(view: View, node: Int, fact: Fact) -> Bool {
  match fact {
    :label(label) => view.passes(:label(label), node)
    :has_type(name) => view.passes(:has_type(name), node)
    :matches(name) => view.passes(:matches(name), node)
    :unmet(test) => view.passes(:unless(test), node)
    :degree(count) => neighbors(view.world, node).size == count
    :counted(each) => each.nodes.all(other => {
      neighbors(view.world, node, each.via).has(other) and view.passes(each.test, other)
    })
    :uncounted(each) => each.nodes.all(other => {
      is_via = neighbors(view.world, node, each.via).has(other)
      neighbors(view.world, node).has(other)
        and (not is_via or view.passes(:unless(each.test), other))
    })
    :ring(nodes) => nodes[0] == node
      and is_ring(view.world, nodes.map(member => Int(member)))
      and every at in 1..nodes.size { neighbors(view.world, nodes[at - 1]).has(nodes[at]) }
  }
}

// Whether the next findings show that the pattern fits. It uses them up.
fn shows(view: View, pattern: Pattern, edit findings: List<Finding>) -> Bool {
  here = findings.remove(0)
  view.passes(pattern.test, here.node)
    and here.facts.all(fact => is_true(view, here.node, fact))
    and pattern.branches.all(branch => {
      findings[0].beside == here.node
        and findings[0].via == branch.via
        and neighbors(view.world, here.node, branch.via).has(findings[0].node)
        and shows(view, branch.pattern, edit findings)
    })
}

fn is_convincing(view: View, node: Int, found: Match) -> Bool {
  var findings = copy found.evidence
  view.rules[found.rule].name == found.name
    and findings[0].node == node
    and Set.of(findings.map(finding => finding.node)).size == findings.size
    and shows(view, view.rules[found.rule].patterns[found.pattern], edit findings)
    and findings.is_empty()
}

fn matches_in(report: Report) -> List<Match> {
  survivors(report) + report.overridden.map(each => each.loser) + report.helpers
}

test "evidence is true, uses separate nodes, and rests only on earlier evidence" (seed: u64) {
  var rng = random.new(seed)
  for _ in 0..10 {
    world = random_world(edit rng)
    rule_set = random_rules(edit rng)
    reports = assign(rule_set, world.graph()).reports
    possible = all_matches(world, rule_set.rules)

    // A match is believed once its evidence needs only matches that are believed already.
    var believed = Matches()
    while believed != possible {
      known = copy believed
      view = View { world, rules: rule_set.rules, known, possible }
      for node, report in reports {
        for found in matches_in(report) {
          if is_convincing(view, node, found) { believed.add((found.name, node)) }
        }
      }

      expect believed.size > known.size
    }
  }
}
