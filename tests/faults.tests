// Which sets of rules are to be refused, going by README.md and NOTES.md. It takes only data types
// from the package.
import nodetypes { Holding, Mention, Need, NeedKind, Pattern, Rule, RuleError, Test }

// A `type` or a `matches` in a rule, and an answer to it that could help the rule to match.
data Wish { name: Text, is_for_type: Bool, answer: Bool }

fn wishes_of_test(test: Test, answer: Bool) -> List<Wish> {
  match test {
    :anything | :label(_) => []
    :has_type(name) => [Wish { name, is_for_type: true, answer }]
    :matches(name) => [Wish { name, is_for_type: false, answer }]
    :unless(inner) => wishes_of_test(inner, not answer)
    :all_of(tests) | :any_of(tests) => tests.flat_map(inner => wishes_of_test(inner, answer))
    :ring(ring) => answers(ring.count.least, ring.count.most, answer).flat_map(fits => {
      wishes_of_test(ring.test, fits) + ring.having.flat_map(each => wishes_of_holding(each, fits))
    })
    :neighbors(count) => {
      answers(count.least, count.most, answer)
        .flat_map(counts => wishes_of_test(count.test, counts) + wishes_of_test(count.edge, counts))
    }
  }
}

fn wishes_of_holding(holding: Holding, answer: Bool) -> List<Wish> {
  (count, test) = match holding {
    :nodes(count, test) => (count, test)
    :edges(count, test) => (count, test)
  }

  answers(count.least, count.most, answer).flat_map(counts => wishes_of_test(test, counts))
}

// Whether it could help a count to give this answer if a thing is counted, if it isn't, or both.
fn answers(least: Size, most: Size?, answer: Bool) -> List<Bool> {
  var helpful = List<Bool>()
  if least > 0 or most is none { helpful.push(answer) }
  if most is not none { helpful.push(not answer) }
  helpful
}

fn wishes_of_pattern(pattern: Pattern) -> List<Wish> {
  wishes_of_test(pattern.test, true) + pattern.branches.flat_map(
    branch => wishes_of_test(branch.edge, true) + wishes_of_pattern(branch.pattern)
  )
}

fn wishes_of(rule: Rule) -> List<Wish> {
  rule.patterns.flat_map(pattern => wishes_of_pattern(pattern))
}

fn all_needs(rules: [Rule]) -> List<Need> {
  var needs = List<Need>()
  for rule in rules {
    for wish in wishes_of(rule) {
      needs.push(Need {
        rule: rule.name,
        on: wish.name,
        kind: if wish.answer { :presence } else { :absence },
      })

      for other in rules.filter(other => wish.is_for_type and other.overrides.has(wish.name)) {
        kind: NeedKind = if wish.answer { :overriding(wish.name) } else { :presence }
        needs.push(Need { rule: rule.name, on: other.name, kind })
      }
    }

    for other in rules {
      if rule.is_fallback and not (other.is_helper or other.is_fallback) {
        needs.push(Need { rule: rule.name, on: other.name, kind: :fallback })
      }
    }
  }

  needs
}

// Whether some of the arrows, or none, lead from one name to the other.
fn leads_to(arrows: [(Text, Text)], start: Str, goal: Str) -> Bool {
  var reached: List<Text> = [start]
  for _ in arrows {
    for (from, to) in arrows {
      if reached.has(from) { reached.push_unique(to) }
    }
  }

  reached.has(goal)
}

fn needs_own_absence(rules: [Rule]) -> Bool {
  needs = all_needs(rules)
  arrows = needs.map(need => (need.rule, need.on))
  needs.any(need => need.kind is not :presence and leads_to(arrows, need.on, need.rule))
}

fn all_overrides(rules: [Rule]) -> List<(Text, Text)> {
  rules.flat_map(rule => rule.overrides.map(name => (rule.name, name)))
}

// The faults that aren't circles.
fn slips(rules: [Rule]) -> List<RuleError> {
  var found = List<RuleError>()
  for rule in rules {
    if rules.count(other => other.name == rule.name) > 1 { found.push(:repeated_name(rule.name)) }
    if rule.is_helper and not rule.overrides.is_empty() { found.push(:helper_overrides(rule.name)) }
    if rule.is_helper and rule.is_fallback { found.push(:helper_as_fallback(rule.name)) }
    wishes = wishes_of(rule)
    for name in rule.overrides + wishes.map(wish => wish.name) {
      mention = Mention { rule: rule.name, name }
      is_type =
        rule.overrides.has(name) or wishes.any(wish => wish.name == name and wish.is_for_type)
      named = rules.filter(other => other.name == name)
      if named.is_empty() { found.push(:unknown_name(mention)) }
      if is_type and named.any(other => other.is_helper) { found.push(:helper_as_type(mention)) }
      if rule.overrides.has(name) and named.any(other => other.is_fallback != rule.is_fallback) {
        found.push(:mixed_override(mention))
      }
    }
  }

  found
}

pub fn are_sound(rules: [Rule]) -> Bool {
  overrides = all_overrides(rules)
  slips(rules).is_empty()
    and not overrides.any(((winner, loser)) => leads_to(overrides, loser, winner))
    and not needs_own_absence(rules)
}

// Whether the rules really have the fault that an error describes.
pub fn have_fault(rules: [Rule], error: RuleError) -> Bool {
  match error {
    :override_cycle(names) => not names.is_empty() and every at, name in names {
      all_overrides(rules).has((name, names[(at + 1) % names.size]))
    }
    :own_absence(circle) => circle.any(need => need.kind is not :presence)
      and every at, need in circle {
        all_needs(rules).has(need) and need.on == circle[(at + 1) % circle.size].rule
      }
    else => slips(rules).has(error)
  }
}
