// The package has to refuse the rules that have a fault, and accept all the others.
import nodetypes { Branch, Count, Need, NeighborCount, Pattern, Ring, Rule, RuleSet, Test }
import random { Rng }
import ./comparison { expect_agreement }
import ./faults { are_sound, have_fault }
import ./support { refusal, rule }
import ./worlds { draft_rules, random_world }

expect RuleSet.new([rule("a", :anything), rule("a", :label("C"))]) fails :repeated_name("a")
expect refusal("rule a = C  helper a = N") == "two rules are named a"
expect refusal("rule a = C with (type b)") == "a mentions b, but no rule has that name"

test "overrides have to name rules, and can't go in a circle" {
  expect refusal("rule a overrides b = C") == "a mentions b, but no rule has that name"
  expect refusal("rule a overrides a = C") == "these rules would cancel each other: a overrides a"
  expect refusal("rule a overrides b = C  rule b overrides c = C  rule c overrides a = C")
    == "these rules would cancel each other: a overrides b overrides c overrides a"
}

test "a helper can't be used as a type" {
  expect refusal(each("helper h = C  rule a = type h", "helper h = C  rule a overrides h = C"))
    == "a uses the helper h as a type, but it only has matches"
  expect refusal("rule a = C  helper h overrides a = C")
    == "h is a helper, so it can't override a type"
}

test "rules that depend on their own absence are refused" {
  expect refusal(
    each(
      "rule a = not type a",
      "rule a = C with (not matches a)",
      "rule a = 0 neighbors(type a)",
      "rule a = 2 neighbors(type a)",
      "rule a = not 2 neighbors(type a)",
      "rule a = not ring 3 (type a)",
    )
  ) == "a rule depends on its own absence: a needs the absence of a"
  expect refusal("rule a = not type b  rule b = C with (type a)")
    == "a rule depends on its own absence: a needs the absence of b; b needs a"
}

test "two absences in one test cancel out" {
  expect refusal(
    each(
      "rule a = s | not not matches a",
      "rule a = s | not ring 3 (not matches a)",
      "rule a = s | not 0 to 1 neighbors(matches a)",
      "rule a = s | 0 neighbors(not type a)",
    )
  ) == "accepted"
}

test "a rule can't need a type that it would override" {
  expect RuleSet.parse("rule a = C  rule b overrides a = type a") fails :own_absence([
    Need { rule: "b", on: "b", kind: :overriding("a") },
  ])
  expect refusal("rule a = C  rule b overrides a = type c  rule c = H with (type a)")
    == "a rule depends on its own absence: c asks for type a, which b overrides "
      + "(to ignore overrides, write: matches a); b needs c"
}

test "rules with several faults are refused for the kind that's looked for first" {
  faults: List<(Str, Str)> = [
    ("rule a = not matches a", "a rule depends on its own absence: a needs the absence of a"),
    ("rule b = matches lost", "b mentions lost, but no rule has that name"),
    ("rule c overrides c = C", "these rules would cancel each other: c overrides c"),
    ("fallback d overrides b = C", "d can't override b, since only one of them is a fallback"),
    ("rule e = type gone", "e mentions gone, but no rule has that name"),
    ("rule e = C", "two rules are named e"),
  ]

  var text = ""
  for (line, expected) in faults {
    text.add("{line}\n")
    expect refusal(text) == expected
  }
}

test "of the faults in how types are named, the one that's written first is refused" {
  faulty: List<Text> = ["helper g overrides a = C", "rule b = type h", "rule c = type gone"]
  start = "rule a = C  helper h = C  {faulty[each(0..3)]}"
  for later in faulty.filter(line => not start.ends_with(line)) {
    expect refusal("{start} {later}") == refusal(start) and refusal(start) != "accepted"
  }
}

// Returns the rule set, if it was accepted.
fn expect_fair_hearing(rules: [Rule]) -> RuleSet? {
  rule_set = RuleSet.new(rules) catch error {
    expect not are_sound(rules) and have_fault(rules, error)
    return none
  }

  expect are_sound(rules)
  rule_set
}

test "random rules are refused exactly if they have a fault, and for one that they have" (
  seed: u64,
) {
  var rng = random.new(seed)
  for _ in 0..100 {
    var rules = draft_rules(edit rng, should_spread: rng.chance(0.5))

    // A new name may be another rule's, and may leave the old one unknown.
    if rng.chance(0.2) { rules[rng.below(rules.size)].name = "r{rng.below(5)}" }
    _ = expect_fair_hearing(rules)
  }
}

test "rules with fallbacks are refused exactly if they have a fault, or else have one meaning" (
  seed: u64,
) {
  var rng = random.new(seed)
  world = random_world(edit rng)
  for _ in 0..50 {
    var rules = draft_rules(edit rng, should_spread: rng.chance(0.5))
    for edit draft in rules {
      draft.is_fallback = rng.chance(0.5)

      // Or else nearly all would be refused for an override.
      if rng.chance(0.7) { draft.overrides.clear() }
    }

    if expect_fair_hearing(rules) is some(rule_set) { expect_agreement(world, rule_set) }
  }
}

const few = Count { least: 0, most: 1 }

// Each way to put a test inside another.
fn around(test: Test) -> List<Test> {
  [
    :unless(test),
    :all_of([:label("x"), test]),
    :any_of([test, :label("y")]),
    :ring(Ring { least: 3, most: 4, test }),
    :ring(Ring { least: 3, most: none, test, count: few }),
    :ring(Ring { least: 3, most: 4, test, count: Count { least: 1, most: 2 } }),
    :ring(Ring { least: 3, most: 4, having: [:nodes(Count { least: 1, most: none }, test)] }),
    :ring(Ring { least: 3, most: 4, having: [:nodes(Count { least: 1, most: 2 }, test)] }),
    :ring(Ring { least: 3, most: 4, having: [:nodes(few, test)] }),
    :ring(Ring { least: 3, most: 4, having: [:nodes(few, test)], count: few }),
    :neighbors(NeighborCount { least: 0, most: none, test }),
    :neighbors(NeighborCount { least: 1, most: none, test }),
    :neighbors(NeighborCount { least: 0, most: 1, test }),
    :neighbors(NeighborCount { least: 1, most: 2, test }),
  ]
}

// Each way to ask a test of the nodes on an edge's rings.
fn around_an_edge(test: Test) -> List<Test> {
  on_ring = Test.ring(Ring { least: 3, most: 4, test })
  [on_ring, :unless(on_ring)].flat_map(edge => [
    Test.ring(Ring { least: 3, most: 4, having: [:edges(Count { least: 1, most: none }, edge)] }),
    Test.ring(Ring { least: 3, most: 4, having: [:edges(few, edge)] }),
    Test.neighbors(NeighborCount { least: 1, most: none, edge }),
    Test.neighbors(NeighborCount { least: 0, most: 1, edge }),
    Test.neighbors(NeighborCount { least: 1, most: 2, edge }),
  ])
}

const questions: List<Test> = [:matches("a"), :has_type("a"), :matches("loser"), :has_type("loser")]

// The model fails if rules leave a match open, so this checks what `are_sound` lets through too.
fn try_as_own_pattern(edit rng: Rng, pattern: Pattern) {
  rules: List<Rule> = [
    Rule { name: "a", patterns: [Pattern { test: :label("y") }, pattern], overrides: ["loser"] },
    Rule { name: "loser", patterns: [Pattern { test: :anything }] },
  ]

  if expect_fair_hearing(rules) is some(rule_set) {
    expect_agreement(random_world(edit rng), rule_set)
  }
}

test "a rule may ask about itself, up to three tests deep, unless it needs its own absence" {
  question = questions[each(0..questions.size)]

  // There are thousands of these, so each run takes those with one innermost test.
  innermost = each(0..around(question).size)
  var rng = random.new(u64(innermost))
  var tests = copy around(question)[innermost..innermost + 1]
  for _ in 0..2 {
    tests = tests.first_items(1) + tests.flat_map(test => around(test))
  }

  for test in [question] + tests { try_as_own_pattern(edit rng, Pattern { test }) }
}

test "a rule may ask about itself through an edge test, unless it needs its own absence" {
  var rng = random.new(1)
  question = questions[each(0..questions.size)]
  tests = around_an_edge(question)
    + around_an_edge(question).flat_map(test => around(test))
    + around(question).flat_map(test => around_an_edge(test))
  for test in tests { try_as_own_pattern(edit rng, Pattern { test }) }
  for test in [question] + around(question) {
    on_ring = Test.ring(Ring { least: 3, most: 4, test })
    for edge in [on_ring, :unless(on_ring), :unless(:unless(on_ring))] {
      branch = Branch { pattern: Pattern { test: :anything }, edge }
      try_as_own_pattern(edit rng, Pattern { test: :anything, branches: [branch] })
    }
  }
}
