// Checks a list of rules once, so that it can be used on any number of graphs.
import graph
import scan { ParseError }
import ./distinct { are_distinct }
import ./ordering { Dependency, stage_numbers }
import ./patterns { Layout }
import ./reading { read_rules }
import ./references { references_of }
import ./rule_errors { Mention, Need, NeedKind, RuleError }
import ./rules { Rule }

pub type RuleSet {
  pub readonly rules: List<Rule>,
  internal readonly layouts: List<List<Layout>>,  // For each rule, one for each of its patterns.
  internal readonly stages: List<Stage>,          // In dependency order.
}
  claim @layouts.size == @rules.size and every at, rule in @rules {
    @layouts[at].size == rule.patterns.size
      and every i, pattern in rule.patterns { @layouts[at][i].is_of(pattern) }
  }
  claim every stage in @stages { are_distinct(stage.rules) }

// Rules that are evaluated together. If they depend on themselves, `reach` is how many edges away a
// new match can lead to another.
internal data Stage { rules: List<Size> = [], reach: Int? = none }

// A dependency, with what's needed to explain it and to follow it through a graph.
data Use { rule: Size, on: Size, kind: NeedKind, distance: Int }

pub fn RuleSet.new(take rules: List<Rule>) -> RuleSet fails RuleError {
  positions = positions_by_name(rules)
  check_helpers(rules, positions)
  overriders = overriders_of(rules, positions)
  stages = stages_of(rules, uses_of(rules, positions, overriders))
  layouts = rules.map(rule => rule.patterns.map(pattern => Layout.of(pattern)))
  RuleSet { rules, layouts, stages }
}

// Reads and checks rules that are written in the language that README.md describes.
pub fn RuleSet.parse(text: Str) -> RuleSet fails ParseError | RuleError {
  RuleSet.new(read_rules(text))
}

fn positions_by_name(rules: [Rule]) -> Map<Text, Size> fails RuleError {
  var positions = Map<Text, Size>()
  for position, rule in rules {
    if positions.has(rule.name) { fail :repeated_name(rule.name) }
    positions[rule.name] = position
  }

  positions
}

fn position_of(name: Str, user: Rule, positions: Map<Text, Size>) -> Size fails RuleError {
  positions.get(name) else fail :unknown_name(Mention { rule: user.name, name })
}

fn check_helpers(rules: [Rule], positions: Map<Text, Size>) fails RuleError {
  for rule in rules {
    if rule.is_helper and not rule.overrides.is_empty() { fail :helper_overrides(rule.name) }
    asked = references_of(rule).filter(each => each.is_to_type).map(each => each.name)
    for name in rule.overrides + asked {
      if rules[position_of(name, rule, positions)].is_helper {
        fail :helper_as_type(Mention { rule: rule.name, name })
      }
    }
  }
}

// For each rule, those that override it.
fn overriders_of(rules: [Rule], positions: Map<Text, Size>) -> List<List<Int>> fails RuleError {
  losers = rules.map(rule => rule.overrides.map(name => Int(position_of(name, rule, positions))))
  overrides = graph.Graph.of_lists(losers)

  // Overrides that went in a circle could leave a node with none of the types that it matched.
  _ = overrides.reverse_toposort() catch cycle {
    fail :override_cycle(cycle.nodes.map(position => rules[position].name))
  }

  overrides.reversed().to_lists()
}

fn uses_of(rules: [Rule], positions: Map<Text, Size>, overriders: [List<Int>]) -> List<Use>
    fails RuleError {
  var found = List<Use>()
  for position, rule in rules {
    for reference in references_of(rule) {
      on = position_of(reference.name, rule, positions)
      kind: NeedKind = if reference.effect is :helps { :presence } else { :absence }
      direct = Use { rule: position, on, kind, distance: reference.distance }
      found.push(direct)

      // A type survives only in the absence of every rule that overrides it. So a rule that wants
      // the type gone is helped by their presence.
      if reference.is_to_type {
        overriding: NeedKind = if reference.effect is :hinders {
          :presence
        } else {
          :overriding(reference.name)
        }

        for overrider in overriders[on] {
          found.push(Use { ..direct, on: Size(overrider), kind: overriding })
        }
      }
    }
  }

  found
}

fn stages_of(rules: [Rule], all_uses: [Use]) -> List<Stage> fails RuleError {
  claim if succeeds {
    every stage in result { are_distinct(stage.rules) }
  }

  dependencies = all_uses.map(use => {
    Dependency { rule: use.rule, on: use.on, is_on_absence: use.kind is not :presence }
  })

  numbers = stage_numbers(rules.size, dependencies) catch paradox {
    fail :own_absence(paradox.circle.map(at => all_uses[at].need(rules)))
  }

  var stages = List.filled(rules.size, Stage {})
  for position, number in numbers {
    invariant every stage in stages {
      are_distinct(stage.rules) and every rule in stage.rules { rule < position }
    }

    stages[number].rules.push(position)
  }

  for use in all_uses {
    invariant every stage in stages { are_distinct(stage.rules) }

    if numbers[use.on] == numbers[use.rule] {
      edit stage = stages[numbers[use.rule]]
      stage.reach = max(stage.reach else 0, use.distance)
    }
  }

  stages.retain(stage => not stage.rules.is_empty())
  stages
}

fn Use.need(self, rules: [Rule]) -> Need {
  Need { rule: rules[@rule].name, on: rules[@on].name, kind: @kind }
}
