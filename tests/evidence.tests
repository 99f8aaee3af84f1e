// Has the model check the package's evidence.
import nodetypes {
  Branch, Count, Fact, Finding, Match, NeighborCount, Neighbors, Pattern, Report, Ring, RuleSet,
  Test, assign,
}
import random
import ./model { Matches, View, all_matches, is_ring, neighbors, rings_of }
import ./support { only, survivors }
import ./worlds { World, random_edge_test, random_rules, random_rules_with_fallbacks, random_world }

fn is_true(view: View, node: Int, fact: Fact) -> Bool {
  match fact {
    :label(label) => view.passes(:label(label), node)
    :has_type(name) => view.passes(:has_type(name), node)
    :matches(name) => view.passes(:matches(name), node)
    :unmet(test) => view.passes(:unless(test), node)
    :few_rings(ring) => view.passes(:ring(ring), node)
    :degree(count) => neighbors(view.world, node).size == count
    :counted(each) => each.nodes.all(other => {
      neighbors(view.world, node, each.via).has(other) and is_counted(view, node, other, each)
    })
    :uncounted(each) => each.nodes.all(other => {
      is_via = neighbors(view.world, node, each.via).has(other)
      neighbors(view.world, node).has(other)
        and not (is_via and is_counted(view.opposite(), node, other, each))
    })
    :ring(nodes) => nodes[0] == node
      and is_ring(view.world, nodes.map(member => Int(member)))
      and every at in 1..nodes.size { neighbors(view.world, nodes[at - 1]).has(nodes[at]) }
  }
}

fn is_counted(view: View, node: Int, other: Int, asked: Neighbors) -> Bool {
  view.passes(asked.test, other) and view.edge_passes(asked.edge, node, other)
}

fn has_no_repeats(nodes: [Size]) -> Bool { Set.of(nodes).size == nodes.size }

// Whether a fact, if it's true, puts the number of neighbors in the count's range.
fn settles_count(view: View, node: Int, count: NeighborCount, fact: Fact) -> Bool {
  around = neighbors(view.world, node)
  most = count.most else around.size
  if fact is :degree(degree) {
    return (count.test, count.via, count.edge) is (:anything, none, :anything)
      and count.least <= degree <= most
  }

  :counted(listed) | :uncounted(listed) = fact else return false
  if (listed.test.value, listed.via, listed.edge.value) != (count.test, count.via, count.edge)
      or not has_no_repeats(listed.nodes) {
    return false
  }

  if fact is :uncounted(_) {
    return count.least == 0 and around.size - listed.nodes.size <= most
  }

  // Under a maximum, the list is only enough if it leaves none out.
  unlisted =
    neighbors(view.world, node, count.via).filter(other => not listed.nodes.has(Size(other)))
  count.least <= listed.nodes.size <= most
    and (count.most is none
      or not unlisted.any(other => is_counted(view.opposite(), node, other, listed)))
}

// Whether the facts list enough different rings that fit, and under a maximum, all that could.
fn settles_rings(view: View, through: [Int], ring: Ring, facts: [Fact]) -> Bool {
  Count { least, most } = ring.count
  if least == 0 and most is not none { return facts == [Fact.few_rings(Frozen.of(ring))] }
  fitting = view.rings(ring, through)
  var listed = Set<List<Int>>()
  for fact in facts {
    :ring(members) = fact else return false
    nodes = members.map(member => Int(member)).sorted()
    if not (fitting.has(nodes) and listed.add(nodes)) { return false }
  }

  limit = most else return listed.size == least
  least <= listed.size <= limit and listed.size == view.opposite().rings(ring, through).size
}

// Whether these facts, if they're true, show that the node passes the test, with none to spare.
fn are_enough(view: View, node: Int, test: Test, facts: [Fact]) -> Bool {
  match test {
    :anything | :all_of([]) => facts.is_empty()
    :label(label) => facts == [Fact.label(label)]
    :has_type(name) => facts == [Fact.has_type(name)]
    :matches(name) => facts == [Fact.matches(name)]
    :unless(inner) => facts == [Fact.unmet(Frozen.of(inner))]
    :neighbors(count) => facts is [fact] and settles_count(view, node, count, fact)
    :ring(ring) => settles_rings(view, [node], ring, facts)
    :any_of(tests) => tests.any(inner => are_enough(view, node, inner, facts))
    :all_of(tests) => any split in 0..=facts.size {
      are_enough(view, node, tests[0], facts[..split])
        and are_enough(view, node, :all_of(tests[1..]), facts[split..])
    }
  }
}

// Whether these facts are true of the edge, and show that it passes the test with none to spare.
fn show_edge(view: View, from: Int, to: Int, test: Test, facts: [Fact]) -> Bool {
  view.edge_passes(test, from, to) and match test {
    :ring(ring) => settles_rings(view, [from, to], ring, facts) and facts.all(fact => {
      if fact is :ring(nodes) { is_true(view, from, fact) and nodes[1] == to } else { true }
    })
    :any_of(tests) => tests.any(inner => show_edge(view, from, to, inner, facts))
    :all_of(tests) if not tests.is_empty() => any split in 0..=facts.size {
      show_edge(view, from, to, tests[0], facts[..split])
        and show_edge(view, from, to, :all_of(tests[1..]), facts[split..])
    }
    else => are_enough(view, from, test, facts)
  }
}

// Whether the next findings show that the pattern fits. It uses them up.
fn shows(view: View, pattern: Pattern, edit findings: List<Finding>) -> Bool {
  here = findings.remove(0)
  view.passes(pattern.test, here.node)
    and here.facts.all(fact => is_true(view, here.node, fact))
    and are_enough(view, here.node, pattern.test, here.facts)
    and pattern.branches.all(branch => {
      findings[0].beside == here.node
        and findings[0].via == branch.via
        and neighbors(view.world, here.node, branch.via).has(findings[0].node)
        and show_edge(view, here.node, findings[0].node, branch.edge, findings[0].edge_facts)
        and shows(view, branch.pattern, edit findings)
    })
}

fn is_convincing(view: View, node: Int, found: Match) -> Bool {
  var findings = copy found.evidence
  view.rules[found.rule].name == found.name
    and view.rules[found.rule].is_fallback == found.is_fallback
    and (not found.is_fallback or view.is_left_over(node))
    and findings[0].node == node
    and Set.of(findings.map(finding => finding.node)).size == findings.size
    and shows(view, view.rules[found.rule].patterns[found.pattern], edit findings)
    and findings.is_empty()
}

fn matches_in(report: Report) -> List<Match> {
  survivors(report) + report.overridden.map(each => each.loser) + report.helpers
}

fn expect_convincing_evidence(world: World, rule_set: RuleSet) {
  reports = assign(rule_set, world.graph()).reports
  possible = all_matches(world, rule_set.rules)
  all_rings = rings_of(world)

  // A match is believed once its evidence needs only matches that are believed already.
  var believed = Matches()
  while believed != possible {
    known = copy believed
    view = View { world, all_rings, rules: rule_set.rules, known, possible }
    for node, report in reports {
      for found in matches_in(report) {
        if is_convincing(view, node, found) { believed.add((found.name, node)) }
      }
    }

    expect believed.size > known.size
  }
}

test "evidence is true and enough, uses separate nodes, and rests only on earlier evidence" (
  seed: u64,
) {
  var rng = random.new(seed)
  for _ in 0..10 {
    expect_convincing_evidence(random_world(edit rng), random_rules(edit rng))
  }
}

test "a fallback's evidence is as good as any rule's" (seed: u64) {
  var rng = random.new(seed)
  for _ in 0..10 {
    expect_convincing_evidence(random_world(edit rng), random_rules_with_fallbacks(edit rng))
  }
}

// Random rules seldom have a choice of rings, a high count, or several facts inside an `or`.
test "the evidence for a ring, a count or an alternative is enough" (seed: u64) {
  var rng = random.new(seed)
  world = random_world(edit rng)
  x = Test.label("x")
  for least in 0..4 {
    ring = Test.ring(Ring { least: 3 + least, most: 3 + least + rng.below(3), test: x })
    counts: List<Test> = [
      :neighbors(NeighborCount { least, most: none, test: x }),
      :neighbors(NeighborCount { least, most: least + 1, via: "" }),
      :neighbors(NeighborCount { least: 0, most: least, test: :label("y") }),
      :neighbors(NeighborCount { least: 0, most: least, test: x, via: "thick" }),
    ]

    alternatives = Test.any_of(
      counts.map(count => Test.all_of([x, count])) + [Test.all_of([:unless(x), counts[0]])]
    )
    for test in counts + [ring, alternatives] {
      expect_convincing_evidence(world, only(Pattern { test }))
    }
  }
}

test "the evidence for a count of rings has each that was counted" (seed: u64) {
  var rng = random.new(seed)
  world = random_world(edit rng)
  for least in 0..4 {
    maximums: List<Size?> = [none, least, least + 3]
    for most in maximums {
      ring = Ring { least: 3, most: none, count: Count { least, most } }
      expect_convincing_evidence(world, only(Pattern { test: :ring(ring) }))
    }
  }
}

test "a branch's evidence shows that its edge passes" (seed: u64) {
  var rng = random.new(seed)
  world = random_world(edit rng)
  for _ in 0..10 {
    branch = Branch {
      pattern: Pattern { test: :anything },
      edge: random_edge_test(edit rng, [], 2),
    }

    expect_convincing_evidence(world, only(Pattern { test: :anything, branches: [branch] }))
  }
}
