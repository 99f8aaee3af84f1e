// Checks that each name belongs to one rule, and to one of the right kind for where it's used.
import ./references { Reference }
import ./rule_errors { Mention, RuleError }
import ./rules { Rule }

// Where each name's rule is in the list.
pub type Positions = Map<Text, Size>

pub spec fn are_positions(positions: Positions, rules: [Rule]) -> Bool {
  (every at, rule in rules { positions.get(rule.name) == at })
    and every name, at in positions { at < rules.size and rules[at].name == name }
}

pub fn positions_by_name(rules: [Rule]) -> Positions fails RuleError {
  claim if succeeds { are_positions(result, rules) }

  var positions = Positions()
  for position, rule in rules {
    if positions.has(rule.name) { fail :repeated_name(rule.name) }
    positions[rule.name] = position
  }

  positions
}

// Only for a name that one of the checks below has passed.
pub fn position_of(name: Str, positions: Positions) -> Size {
  positions.get(name) else panic("unknown names have been refused")
}

fn check_known(name: Str, user: Rule, positions: Positions) fails RuleError {
  if not positions.has(name) { fail :unknown_name(Mention { rule: user.name, name }) }
}

// A name after `overrides` or `type` has to be known, and can't be a helper's. Nor can a helper
// override anything. `references` has those of each rule.
pub fn check_type_names(rules: [Rule], references: [List<Reference>], positions: Positions)
    fails RuleError {
  claim if succeeds {
    every rule in rules {
      if rule.is_helper { rule.overrides.is_empty() }
    }
  }

  for at, rule in rules {
    if rule.is_helper and not rule.overrides.is_empty() { fail :helper_overrides(rule.name) }
    asked = references[at].filter(each => each.is_to_type).map(each => each.name)
    for name in rule.overrides + asked {
      check_known(name, rule, positions)
      if rules[position_of(name, positions)].is_helper {
        fail :helper_as_type(Mention { rule: rule.name, name })
      }
    }
  }
}

// A name after `matches` only has to be known.
pub fn check_matched_names(rules: [Rule], references: [List<Reference>], positions: Positions)
    fails RuleError {
  for at, rule in rules {
    for reference in references[at] {
      if not reference.is_to_type { check_known(reference.name, rule, positions) }
    }
  }
}

// A helper can't be a fallback, and no override can be between a fallback and a `rule`.
pub fn check_fallbacks(rules: [Rule], positions: Positions) fails RuleError {
  proved require are_positions(positions, rules)
  claim if succeeds { have_no_mixed_override(rules) }

  for rule in rules {
    if rule.is_fallback and rule.is_helper { fail :helper_as_fallback(rule.name) }
    for name in rule.overrides {
      if rules[position_of(name, positions)].is_fallback != rule.is_fallback {
        fail :mixed_override(Mention { rule: rule.name, name })
      }
    }
  }
}

pub spec fn have_no_mixed_override(rules: [Rule]) -> Bool {
  every rule in rules {
    every other in rules {
      if rule.overrides.has(other.name) { rule.is_fallback == other.is_fallback }
    }
  }
}
