// Terms and lemmas for the proofs about the matches that are found.
part of evaluation

// Whether these matches would give no node a rule twice.
spec fn are_new(fresh: [(Node, Match)], found: [List<Match>]) -> Bool {
  (every (node, new) in fresh {
    node < found.size and every each in found[node] { each.rule != new.rule }
  })
    and every j in 0..fresh.size {
      every i in 0..j {
        fresh[i].0 != fresh[j].0 or fresh[i].1.rule != fresh[j].1.rule
      }
    }
}

// Whether the rule is a fallback, and one of these matches is an ordinary rule's.
spec fn is_kept_out(rules: [Rule], rule: Int, matches: [Match]) -> Bool {
  rules.get(rule) is some(own) and any each in matches {
    rules.get(each.rule) is some(other) and stands_back_for(own, other)
  }
}

spec fn are_before_stage(found: [List<Match>], rules: RuleSet, stage: Int) -> Bool {
  every matches in found {
    every each in matches { rules.stage_of(each.rule) < stage }
  }
}

// Whether each new match is of one of the stage's rules, which the old matches didn't keep out.
spec fn are_grown_from(
  found: [List<Match>],
  before: [List<Match>],
  rules: [Rule],
  stage: Stage,
) -> Bool {
  found.size == before.size and every node, matches in found {
    every each in matches {
      before[node].has(each)
        or stage.rules.has(each.rule) and not is_kept_out(rules, each.rule, before[node])
    }
  }
}

spec fn are_findings_of(evidence: [Finding], layout: Layout, nodes: [Node]) -> Bool {
  evidence.size == nodes.size and every at, finding in evidence {
    finding.node == nodes[at] and at < layout.places.size and match layout.places[at].parent {
      some(tie) =>
        tie.place < nodes.size and finding.beside == nodes[tie.place] and finding.via == tie.via
      none => finding.beside is none
    }
  }
}

proof fn follows_layout(
  evidence: [Finding],
  here: Int,
  pattern: Pattern,
  layout: Layout,
  nodes: [Node],
  snapshot: Snapshot,
) {
  require is_laid_out(pattern, layout.places, here), layout.is_fitted(snapshot, nodes)
  require are_findings_of(evidence, layout, nodes)
  claim follows(evidence, here, pattern, snapshot.around.graph)

  prove every i, branch in pattern.branches {
    follows(evidence, here + pattern.places_before(i), branch.pattern, snapshot.around.graph)
  } by {
    follows_layout(
      evidence,
      here + pattern.places_before(i),
      branch.pattern,
      layout,
      nodes,
      snapshot,
    )
  }
}

// If a rule that gives a type matches a node, one that survives does too. Each step goes to a match
// that overrides the last, and so has a higher rank.
proof fn one_survives(rules: RuleSet, matches: [Match], start: Match) {
  require every each in matches {
    rules.rules.get(each.rule) is some(rule) and rule.name == each.name
  }

  require matches.has(start), not rules.rules[start.rule].is_helper
  decreases rules.top_rank() - rules.rank_of(start.rule)
  claim any each in matches { survives(rules.rules, matches, each) }

  if matches.first_where(other => rules.rules[other.rule].overrides.has(start.name))
      is some(winner) {
    one_survives(rules, matches, winner)
  }
}

pub proof fn untyped_has_only_helpers(
  rules: RuleSet,
  graph: Graph,
  node: Int,
  matches: [Match],
  report: Report,
) {
  require report.is_on(matches, rules.rules)
  require every each in matches { each.is_rooted_at(node, rules.rules, graph) }
  claim report.keeps_a_type(rules.rules)

  if matches.first_where(each => not rules.rules[each.rule].is_helper) is some(start) {
    one_survives(rules, matches, start)
  }
}
