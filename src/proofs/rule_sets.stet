// What each step of checking the rules hands on to the next.
part of rule_sets

// Whether each rule is in the stage that has its number, once, and in no other.
spec fn are_grouped(stages: [Stage], numbers: [Size]) -> Bool {
  (every rule, number in numbers {
    number < stages.size and stages[number].rules.has(Size(rule))
  })
    and every at, stage in stages {
      are_distinct(stage.rules) and every rule in stage.rules { numbers.get(rule) == at }
    }
}

spec fn are_layouts_of(layouts: [Layout], rule: Rule) -> Bool {
  layouts.size == rule.patterns.size
    and every i, pattern in rule.patterns { layouts[i].is_of(pattern) }
}
