// Checks a list of rules once, so that it can be used on any number of graphs.
import scan { ParseError }
import ./dependencies { Dependency, covers_needs, dependencies_of }
import ./distinct { are_distinct }
import ./names {
  check_fallbacks, check_matched_names, check_type_names, have_no_mixed_override, positions_by_name,
}
import ./needs { needs }
import ./ordering { stage_numbers }
import ./overrides { is_precedence, overriders_of, precedence_of, rank_of }
import ./patterns { Layout }
import ./reach { Route, either_route }
import ./reading { read_rules }
import ./references { references_of }
import ./rule_errors { RuleError }
import ./rules { Rule, Test }

part proofs/rule_sets

pub type RuleSet {
  pub readonly rules: List<Rule>,
  internal readonly layouts: List<List<Layout>>,  // For each rule, one for each of its patterns.
  internal readonly stages: List<Stage>,          // In dependency order.
  precedence: ProofOnly<List<u32>>,               // Each rule comes after those that it overrides.
}
  // Each pattern has its own layout.
  claim @layouts.size == @rules.size and every at, rule in @rules {
    @layouts[at].size == rule.patterns.size
      and every i, pattern in rule.patterns { @layouts[at][i].is_of(pattern) }
  }
  // Each rule is in one stage, which comes late enough for all that it needs.
  claim are_partition(@stages, @rules.size)
  claim are_in_order(@stages, @rules)
  // Overrides never go in a circle, and no helper has any.
  claim is_precedence(@precedence, @rules)
  claim every rule in @rules {
    if rule.is_helper { rule.overrides.is_empty() }
  }
  // No override is between a fallback and a rule that isn't one.
  claim have_no_mixed_override(@rules)

// Rules that are evaluated together. If they depend on themselves, `reach` leads wherever they ask
// about each other.
internal data Stage { rules: List<Size> = [], reach: Route? = none }

pub spec fn RuleSet.stage_of(self, rule: Int) -> Int { stage_of(@stages, rule) }

spec fn stage_of(stages: [Stage], rule: Int) -> Int {
  stages.find_where(stage => stage.rules.any(each => each == rule)) else stages.size
}

// No rule comes before one that it needs, and each comes after those whose absence it needs.
spec fn are_in_order(stages: [Stage], rules: [Rule]) -> Bool {
  every at, rule in rules {
    every on, other in rules {
      (if needs(rule, other, false) { stage_of(stages, on) <= stage_of(stages, at) })
        and if needs(rule, other, true) { stage_of(stages, on) < stage_of(stages, at) }
    }
  }
}

spec fn are_partition(stages: [Stage], rule_count: Int) -> Bool {
  (every rule in 0..rule_count { stage_of(stages, rule) < stages.size })
    and every at, stage in stages {
      are_distinct(stage.rules) and every rule in stage.rules { stage_of(stages, rule) == at }
    }
}

// A rule's rank is above those of the rules that it overrides, and no higher than `top_rank`.
pub spec fn RuleSet.rank_of(self, rule: Int) -> Int { rank_of(@precedence, rule) }

pub spec fn RuleSet.top_rank(self) -> Int { @precedence.size }

pub fn RuleSet.new(take rules: List<Rule>) -> RuleSet fails RuleError {
  claim if succeeds { result.rules == old rules }

  references = rules.map(rule => references_of(rule))

  // Rules with several faults are refused for the first that's found, so callers see this order.
  positions = positions_by_name(rules)  // 1. A name that two rules have.
  check_type_names(rules, references, positions)  // 2. An unknown type, or a helper used as one.
  check_fallbacks(rules, positions)  // 3. A fallback that's a helper, or in a mixed override.
  overriders = overriders_of(rules, positions)
  precedence = precedence_of(rules, overriders)      // 4. Overrides that go in a circle.
  check_matched_names(rules, references, positions)  // 5. An unknown name after `matches`.
  dependencies = dependencies_of(rules, references, positions, overriders)
  stages = stages_of(rules, dependencies)  // 6. A rule that depends on its own absence.

  layouts = layouts_of(rules, stages)
  RuleSet { rules, layouts, stages, precedence: proof_only(precedence) }
}

// Reads and checks rules that are written in the language that README.md describes.
pub fn RuleSet.parse(text: Str) -> RuleSet fails ParseError | RuleError {
  RuleSet.new(read_rules(text))
}

// Returns as many stages as there are rules, so some may be empty.
fn stages_of(rules: [Rule], dependencies: [Dependency]) -> List<Stage> fails RuleError {
  proved require covers_needs(dependencies, rules, rules.size)
  claim if succeeds {
    are_partition(result, rules.size) and are_in_order(result, rules)
  }

  numbers = stage_numbers(rules.size, dependencies) catch paradox {
    fail :own_absence(paradox.circle.map(at => dependencies[at].need(rules)))
  }

  var stages = List.filled(rules.size, Stage {})
  for position, number in numbers {
    invariant are_grouped(stages, numbers[..position])

    stages[number].rules.push(position)
  }

  for each in dependencies {
    invariant are_grouped(stages, numbers)

    if numbers[each.on] == numbers[each.rule] {
      edit stage = stages[numbers[each.rule]]
      stage.reach = either_route(stage.reach else [], each.route)
    }
  }

  prove every rule, number in numbers { stage_of(stages, rule) == number }
  prove every each in dependencies {
    stage_of(stages, each.on) <= stage_of(stages, each.rule)
      and if each.is_on_absence() { stage_of(stages, each.on) < stage_of(stages, each.rule) }
  }

  stages
}

fn layouts_of(rules: [Rule], stages: [Stage]) -> List<List<Layout>> {
  proved require are_partition(stages, rules.size)
  claim result.size == rules.size and every at, rule in rules { are_layouts_of(result[at], rule) }

  var layouts = List.filled(rules.size, List<Layout>())
  for done, stage in stages {
    changing = Set.of(stage.rules.flat_map(at => tests_changed_by(rules[at])))
    for rules_done, at in stage.rules {
      invariant layouts.size == rules.size and every other, rule in rules {
        if stage_of(stages, other) < done or stage.rules[..rules_done].has(other) {
          are_layouts_of(layouts[other], rule)
        }
      }

      layouts[at] = rules[at].patterns.map(pattern => Layout.of(pattern, changing))
    }
  }

  layouts
}

// The tests that may get a new answer at a node when the rule matches it.
fn tests_changed_by(rule: Rule) -> List<Test> {
  [Test.matches(rule.name), :has_type(rule.name)] + rule.overrides.map(name => Test.has_type(name))
}
