// Checks a list of rules once, so that it can be used on any number of graphs.
import graph
import scan { ParseError }
import ./distinct { are_distinct }
import ./names {
  Positions, are_positions, check_fallbacks, check_matched_names, check_type_names,
  have_no_mixed_override, position_of, positions_by_name,
}
import ./needs { needs }
import ./ordering { Dependency, stage_numbers }
import ./patterns { Layout }
import ./reach { Route, either_route }
import ./reading { read_rules }
import ./references { Reference, are_references_of, references_of }
import ./rule_errors { Need, NeedKind, RuleError }
import ./rules { Rule, Test }

part proofs/rule_sets

pub type RuleSet {
  pub readonly rules: List<Rule>,
  internal readonly layouts: List<List<Layout>>,  // For each rule, one for each of its patterns.
  internal readonly stages: List<Stage>,          // In dependency order.
  precedence: ProofOnly<List<u32>>,               // Each rule comes after those that it overrides.
}
  // Each pattern has its own layout.
  claim @layouts.size == @rules.size and every at, rule in @rules {
    @layouts[at].size == rule.patterns.size
      and every i, pattern in rule.patterns { @layouts[at][i].is_of(pattern) }
  }
  // Each rule is in one stage, which comes late enough for all that it needs.
  claim are_partition(@stages, @rules.size)
  claim are_in_order(@stages, @rules)
  // Overrides never go in a circle, and no helper has any.
  claim is_precedence(@precedence, @rules)
  claim every rule in @rules {
    if rule.is_helper { rule.overrides.is_empty() }
  }
  // No override is between a fallback and a rule that isn't one.
  claim have_no_mixed_override(@rules)

// Rules that are evaluated together. If they depend on themselves, `reach` leads wherever they ask
// about each other.
internal data Stage { rules: List<Size> = [], reach: Route? = none }

pub spec fn RuleSet.stage_of(self, rule: Int) -> Int { stage_of(@stages, rule) }

spec fn stage_of(stages: [Stage], rule: Int) -> Int {
  stages.find_where(stage => stage.rules.any(each => each == rule)) else stages.size
}

// No rule comes before one that it needs, and each comes after those whose absence it needs.
spec fn are_in_order(stages: [Stage], rules: [Rule]) -> Bool {
  every at, rule in rules {
    every on, other in rules {
      (if needs(rule, other, false) { stage_of(stages, on) <= stage_of(stages, at) })
        and if needs(rule, other, true) { stage_of(stages, on) < stage_of(stages, at) }
    }
  }
}

spec fn are_partition(stages: [Stage], rule_count: Int) -> Bool {
  (every rule in 0..rule_count { stage_of(stages, rule) < stages.size })
    and every at, stage in stages {
      are_distinct(stage.rules) and every rule in stage.rules { stage_of(stages, rule) == at }
    }
}

// A rule's rank is above those of the rules that it overrides, and no higher than `top_rank`.
pub spec fn RuleSet.rank_of(self, rule: Int) -> Int { rank_of(@precedence, rule) }

pub spec fn RuleSet.top_rank(self) -> Int { @precedence.size }

spec fn rank_of(precedence: [u32], rule: Int) -> Int {
  precedence.find_where(each => each == rule) else precedence.size
}

spec fn is_precedence(precedence: [u32], rules: [Rule]) -> Bool {
  every winner, rule in rules {
    every loser, other in rules {
      if rule.overrides.has(other.name) { rank_of(precedence, loser) < rank_of(precedence, winner) }
    }
  }
}

// A dependency, with what's needed to explain it and to follow it through a graph.
data Use { rule: Size, on: Size, kind: NeedKind, route: Route }

pub fn RuleSet.new(take rules: List<Rule>) -> RuleSet fails RuleError {
  claim if succeeds { result.rules == old rules }

  references = rules.map(rule => references_of(rule))

  // Rules with several faults are refused for the first that's found, so callers see this order.
  positions = positions_by_name(rules)  // 1. A name that two rules have.
  check_type_names(rules, references, positions)  // 2. An unknown type, or a helper used as one.
  check_fallbacks(rules, positions)  // 3. A fallback that's a helper, or in a mixed override.
  overriders = overriders_of(rules, positions)
  precedence = precedence_of(rules, overriders)      // 4. Overrides that go in a circle.
  check_matched_names(rules, references, positions)  // 5. An unknown name after `matches`.
  dependencies = uses_of(rules, references, positions, overriders)
  stages = stages_of(rules, dependencies)  // 6. A rule that depends on its own absence.

  layouts = layouts_of(rules, stages)
  RuleSet { rules, layouts, stages, precedence: proof_only(precedence) }
}

// Reads and checks rules that are written in the language that README.md describes.
pub fn RuleSet.parse(text: Str) -> RuleSet fails ParseError | RuleError {
  RuleSet.new(read_rules(text))
}

// Puts each rule after those that it overrides. Overrides that went in a circle could leave a node
// with none of the types that it matched.
fn precedence_of(rules: [Rule], overriders: [List<Size>]) -> List<u32> fails RuleError {
  proved require has_overriders(overriders, rules, rules.size)
  claim if succeeds { is_precedence(result, rules) }

  var edges = List<(Int, Int)>()
  for loser, winners in overriders {
    invariant every at in 0..loser {
      every winner in overriders[at] { edges.has((winner, at)) }
    }

    edges += winners.map(winner => (Int(winner), loser))
  }

  overrides = graph.Graph.from_edges(rules.size, edges) else panic("each override is between rules")
  order = overrides.reverse_toposort() catch cycle {
    fail :override_cycle(cycle.nodes.map(position => rules[position].name))
  }

  prove every winner in 0..rules.size {
    rank_of(order, winner) < order.size and order[rank_of(order, winner)] == winner
  }

  prove every edge in edges { rank_of(order, edge.1) < rank_of(order, edge.0) }
  order
}

// For each rule, those that override it.
fn overriders_of(rules: [Rule], positions: Positions) -> List<List<Size>> {
  proved require are_positions(positions, rules)
  claim has_overriders(result, rules, rules.size)

  var overriders = List.filled(rules.size, List<Size>())
  for position, rule in rules {
    for done, name in rule.overrides {
      invariant every loser, other in rules {
        if rule.overrides[..done].has(other.name) { overriders[loser].has(position) }
      }

      overriders[position_of(name, positions)].push(position)
    }
  }

  overriders
}

fn uses_of(
  rules: [Rule],
  references: [List<Reference>],
  positions: Positions,
  overriders: [List<Size>],
) -> List<Use> {
  proved require are_references_of(references, rules)
  proved require are_positions(positions, rules) and has_overriders(overriders, rules, rules.size)
  claim covers_needs(result, rules, rules.size)

  var found = List<Use>()
  for position, rule in rules {
    own = references[position]
    for done, reference in own {
      invariant covers_needs(found, rules, position)
      invariant every on, other in rules {
        every is_absent: Bool {
          every i in 0..done {
            if own[i].leads_to(other, is_absent) { has_use(found, position, on, is_absent) }
          }
        }
      }

      found += uses_by(reference, position, position_of(reference.name, positions), overriders)
    }

    if rule.is_fallback { found += uses_by_fallback(position, rules) }
  }

  found
}

// The dependencies that come from one rule's reference to another.
fn uses_by(reference: Reference, rule: Size, on: Size, overriders: [List<Size>]) -> List<Use> {
  claim has_use(result, rule, on, reference.effect is not :helps)
  claim if reference.is_to_type {
    on < overriders.size and every overrider in overriders[on] {
      has_use(result, rule, overrider, reference.effect is not :hinders)
    }
  }

  kind: NeedKind = if reference.effect is :helps { :presence } else { :absence }
  direct = Use { rule, on, kind, route: reference.route }
  if not reference.is_to_type { return [direct] }

  // A type survives only in the absence of every rule that overrides it. So a rule that wants the
  // type gone is helped by their presence.
  overriding: NeedKind = if reference.effect is :hinders {
    :presence
  } else {
    :overriding(reference.name)
  }

  [direct] + overriders[on].map(overrider => Use { ..direct, on: overrider, kind: overriding })
}

// A fallback has to wait until it's known which nodes the ordinary rules leave.
fn uses_by_fallback(fallback: Size, rules: [Rule]) -> List<Use> {
  claim every on, other in rules {
    if not other.is_fallback and not other.is_helper { has_use(result, fallback, on, true) }
  }

  var found = List<Use>()
  for on, other in rules {
    if other.is_ordinary() {
      found.push(Use { rule: fallback, on, kind: :fallback, route: [] })
    }
  }

  found
}

// Returns as many stages as there are rules, so some may be empty.
fn stages_of(rules: [Rule], all_uses: [Use]) -> List<Stage> fails RuleError {
  proved require covers_needs(all_uses, rules, rules.size)
  claim if succeeds {
    are_partition(result, rules.size) and are_in_order(result, rules)
  }

  dependencies = all_uses.map(use => {
    Dependency { rule: use.rule, on: use.on, is_on_absence: use.kind is not :presence }
  })

  numbers = stage_numbers(rules.size, dependencies) catch paradox {
    fail :own_absence(paradox.circle.map(at => all_uses[at].need(rules)))
  }

  var stages = List.filled(rules.size, Stage {})
  for position, number in numbers {
    invariant are_grouped(stages, numbers[..position])

    stages[number].rules.push(position)
  }

  for use in all_uses {
    invariant are_grouped(stages, numbers)

    if numbers[use.on] == numbers[use.rule] {
      edit stage = stages[numbers[use.rule]]
      stage.reach = either_route(stage.reach else [], use.route)
    }
  }

  prove every rule, number in numbers { stage_of(stages, rule) == number }
  prove every use in all_uses {
    stage_of(stages, use.on) <= stage_of(stages, use.rule)
      and if use.kind is not :presence { stage_of(stages, use.on) < stage_of(stages, use.rule) }
  }

  stages
}

fn layouts_of(rules: [Rule], stages: [Stage]) -> List<List<Layout>> {
  proved require are_partition(stages, rules.size)
  claim result.size == rules.size and every at, rule in rules { are_layouts_of(result[at], rule) }

  var layouts = List.filled(rules.size, List<Layout>())
  for done, stage in stages {
    changing = Set.of(stage.rules.flat_map(at => tests_changed_by(rules[at])))
    for rules_done, at in stage.rules {
      invariant layouts.size == rules.size and every other, rule in rules {
        if stage_of(stages, other) < done or stage.rules[..rules_done].has(other) {
          are_layouts_of(layouts[other], rule)
        }
      }

      layouts[at] = rules[at].patterns.map(pattern => Layout.of(pattern, changing))
    }
  }

  layouts
}

// The tests that may get a new answer at a node when the rule matches it.
fn tests_changed_by(rule: Rule) -> List<Test> {
  [Test.matches(rule.name), :has_type(rule.name)] + rule.overrides.map(name => Test.has_type(name))
}

fn Use.need(self, rules: [Rule]) -> Need {
  Need { rule: rules[@rule].name, on: rules[@on].name, kind: @kind }
}
