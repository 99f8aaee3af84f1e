// Checks a list of rules once, so that it can be used on any number of graphs.
import scan { ParseError }
import ./dependencies { dependencies_of }
import ./layouts { are_layouts_of, layouts_of }
import ./names {
  check_fallbacks, check_matched_names, check_type_names, have_no_mixed_override, positions_by_name,
}
import ./overrides { is_precedence, overriders_of, precedence_of, rank_of }
import ./patterns { Layout }
import ./reading { read_rules }
import ./references { references_of }
import ./rule_errors { RuleError }
import ./rules { Rule }
import ./stages { Stage, are_in_order, are_partition, stage_of, stages_of }

pub type RuleSet {
  pub readonly rules: List<Rule>,
  internal readonly layouts: List<List<Layout>>,  // For each rule, one for each of its patterns.
  internal readonly stages: List<Stage>,          // In dependency order.
  precedence: ProofOnly<List<u32>>,               // Each rule comes after those that it overrides.
}
  // Each pattern has its own layout.
  claim @layouts.size == @rules.size
    and every at, rule in @rules { are_layouts_of(@layouts[at], rule) }
  // Each rule is in one stage, which comes late enough for all that it needs.
  claim are_partition(@stages, @rules.size)
  claim are_in_order(@stages, @rules)
  // Overrides never go in a circle, and no helper has any.
  claim is_precedence(@precedence, @rules)
  claim every rule in @rules {
    if rule.is_helper { rule.overrides.is_empty() }
  }
  // No override is between a fallback and a rule that isn't one.
  claim have_no_mixed_override(@rules)

pub spec fn RuleSet.stage_of(self, rule: Int) -> Int { stage_of(@stages, rule) }

// A rule's rank is above those of the rules that it overrides, and no higher than `top_rank`.
pub spec fn RuleSet.rank_of(self, rule: Int) -> Int { rank_of(@precedence, rule) }

pub spec fn RuleSet.top_rank(self) -> Int { @precedence.size }

pub fn RuleSet.new(take rules: List<Rule>) -> RuleSet fails RuleError {
  claim if succeeds { result.rules == old rules }

  references = rules.map(rule => references_of(rule))

  // Rules with several faults are refused for the first that's found, so callers see this order.
  // 1. Two rules have one name.
  positions = positions_by_name(rules)

  // 2. A helper overrides a type, or a name after `overrides` or `type` is a helper's or no rule's.
  check_type_names(rules, references, positions)

  // 3. A helper is a fallback, or an override is between a fallback and a `rule`.
  check_fallbacks(rules, positions)

  // 4. Overrides go in a circle.
  overriders = overriders_of(rules, positions)
  precedence = precedence_of(rules, overriders)

  // 5. A name after `matches` is no rule's.
  check_matched_names(rules, references, positions)

  // 6. A rule depends on its own absence.
  stages = stages_of(rules, dependencies_of(rules, references, positions, overriders))

  layouts = layouts_of(rules, stages)
  RuleSet { rules, layouts, stages, precedence: proof_only(precedence) }
}

// Reads and checks rules that are written in the language that README.md describes.
pub fn RuleSet.parse(text: Str) -> RuleSet fails ParseError | RuleError {
  RuleSet.new(read_rules(text))
}
