// Groups rules into stages, each of which is finished before the next begins.
import ./dependencies { Dependency, covers_needs }
import ./distinct { are_distinct }
import ./needs { needs }
import ./ordering { stage_numbers }
import ./reach { Route, either_route }
import ./rule_errors { RuleError }
import ./rules { Rule }

// Rules that are evaluated together. If they depend on themselves, `reach` leads wherever they ask
// about each other.
internal data Stage { rules: List<Size> = [], reach: Route? = none }

// Returns as many stages as there are rules, so some may be empty.
internal fn stages_of(rules: [Rule], dependencies: [Dependency]) -> List<Stage> fails RuleError {
  proved require covers_needs(dependencies, rules, rules.size)
  claim if succeeds {
    are_partition(result, rules.size) and are_in_order(result, rules)
  }

  numbers = stage_numbers(rules.size, dependencies) catch paradox {
    fail :own_absence(paradox.circle.map(at => dependencies[at].need(rules)))
  }

  var stages = List.filled(rules.size, Stage {})
  for position, number in numbers {
    invariant are_grouped(stages, numbers[..position])

    stages[number].rules.push(position)
  }

  for each in dependencies {
    invariant are_grouped(stages, numbers)

    if numbers[each.on] == numbers[each.rule] {
      edit stage = stages[numbers[each.rule]]
      stage.reach = either_route(stage.reach else [], each.route)
    }
  }

  prove every rule, number in numbers { stage_of(stages, rule) == number }
  prove every each in dependencies {
    stage_of(stages, each.on) <= stage_of(stages, each.rule)
      and if each.is_on_absence() { stage_of(stages, each.on) < stage_of(stages, each.rule) }
  }

  stages
}

internal spec fn stage_of(stages: [Stage], rule: Int) -> Int {
  stages.find_where(stage => stage.rules.any(each => each == rule)) else stages.size
}

// No rule comes before one that it needs, and each comes after those whose absence it needs.
internal spec fn are_in_order(stages: [Stage], rules: [Rule]) -> Bool {
  every at, rule in rules {
    every on, other in rules {
      (if needs(rule, other, false) { stage_of(stages, on) <= stage_of(stages, at) })
        and if needs(rule, other, true) { stage_of(stages, on) < stage_of(stages, at) }
    }
  }
}

internal spec fn are_partition(stages: [Stage], rule_count: Int) -> Bool {
  (every rule in 0..rule_count { stage_of(stages, rule) < stages.size })
    and every at, stage in stages {
      are_distinct(stage.rules) and every rule in stage.rules { stage_of(stages, rule) == at }
    }
}

// Whether each rule is in the stage that has its number, once, and in no other.
spec fn are_grouped(stages: [Stage], numbers: [Size]) -> Bool {
  (every rule, number in numbers {
    number < stages.size and stages[number].rules.has(Size(rule))
  })
    and every at, stage in stages {
      are_distinct(stage.rules) and every rule in stage.rules { numbers.get(rule) == at }
    }
}
