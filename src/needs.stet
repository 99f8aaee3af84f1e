// What it means for a rule to depend on another, or on its absence. This is only for claims, and
// references.stet and dependencies.stet have the code that they check.
import ./rules { Branch, Holding, Pattern, Rule, Test }

// Whether a rule could match because `other` matches some node, or with `is_absent`, because it
// doesn't.
pub spec fn needs(rule: Rule, other: Rule, is_absent: Bool) -> Bool {
  patterns_need(rule, other, is_absent) or (is_absent and stands_back_for(rule, other))
}

// Whether one is a fallback, and the other is written with `rule`.
pub spec fn stands_back_for(rule: Rule, other: Rule) -> Bool {
  rule.is_fallback and not other.is_fallback and not other.is_helper
}

pub spec fn patterns_need(rule: Rule, other: Rule, is_absent: Bool) -> Bool {
  any pattern in rule.patterns { pattern_needs(pattern, other, is_absent) }
}

pub spec fn pattern_needs(pattern: Pattern, other: Rule, is_absent: Bool) -> Bool {
  test_needs(pattern.test, other, is_absent)
    or any branch in pattern.branches { branch_needs(branch, other, is_absent) }
}

pub spec fn branch_needs(branch: Branch, other: Rule, is_absent: Bool) -> Bool {
  test_needs(branch.edge, other, is_absent) or pattern_needs(branch.pattern, other, is_absent)
}

pub spec fn test_needs(test: Test, other: Rule, is_absent: Bool) -> Bool {
  match test {
    :anything | :label(_) => false
    :matches(name) => not is_absent and other.name == name
    :has_type(name) => if is_absent { other.overrides.has(name) } else { other.name == name }
    :unless(inner) => test_needs(inner, other, not is_absent)
    :all_of(tests) | :any_of(tests) => any inner in tests { test_needs(inner, other, is_absent) }
    :ring(ring) => any is_gone: Bool {
      count_needs(ring.count.least, ring.count.most, is_absent, is_gone)
        and (test_needs(ring.test, other, is_gone)
          or any holding in ring.having { holding_needs(holding, other, is_gone) })
    }
    :neighbors(count) => any is_gone: Bool {
      count_needs(count.least, count.most, is_absent, is_gone)
        and (test_needs(count.test, other, is_gone) or test_needs(count.edge, other, is_gone))
    }
  }
}

pub spec fn holding_needs(holding: Holding, other: Rule, is_absent: Bool) -> Bool {
  any is_gone: Bool {
    match holding {
      :nodes(count, test) => count_needs(count.least, count.most, is_absent, is_gone)
        and test_needs(test, other, is_gone)
      :edges(count, test) => count_needs(count.least, count.most, is_absent, is_gone)
        and test_needs(test, other, is_gone)
    }
  }
}

// A minimum needs what the things that it counts need, and a maximum needs the opposite.
pub spec fn count_needs(least: Size, most: Size?, is_absent: Bool, is_gone: Bool) -> Bool {
  has_maximum = most is not none
  has_minimum = least > 0 or not has_maximum
  if is_gone == is_absent { has_minimum } else { has_maximum }
}
