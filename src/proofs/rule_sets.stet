// What each step of checking the rules hands on to the next.
part of rule_sets

// Whether each of the first `count` rules is listed under all those that it overrides.
spec fn has_overriders(overriders: [List<Size>], rules: [Rule], count: Int) -> Bool {
  overriders.size == rules.size and every winner, rule in rules {
    every loser, other in rules {
      if winner < count and rule.overrides.has(other.name) { overriders[loser].has(Size(winner)) }
    }
  }
}

// Whether these uses make one rule wait for another, and with `is_absent`, until it's finished.
spec fn has_use(all_uses: [Use], rule: Int, on: Int, is_absent: Bool) -> Bool {
  any use in all_uses {
    use.rule == rule and use.on == on and if is_absent { use.kind is not :presence }
  }
}

spec fn covers_needs(all_uses: [Use], rules: [Rule], count: Int) -> Bool {
  every at, rule in rules {
    every on, other in rules {
      every is_absent: Bool {
        if at < count and needs(rule, other, is_absent) { has_use(all_uses, at, on, is_absent) }
      }
    }
  }
}

// Whether each rule is in the stage that has its number, once, and in no other.
spec fn are_grouped(stages: [Stage], numbers: [Size]) -> Bool {
  (every rule, number in numbers {
    number < stages.size and stages[number].rules.has(Size(rule))
  })
    and every at, stage in stages {
      are_distinct(stage.rules) and every rule in stage.rules { numbers.get(rule) == at }
    }
}

spec fn are_layouts_of(layouts: [Layout], rule: Rule) -> Bool {
  layouts.size == rule.patterns.size
    and every i, pattern in rule.patterns { layouts[i].is_of(pattern) }
}
