// Finds where a rule asks about other rules.
import ./needs { branch_needs, holding_needs, pattern_needs, patterns_need, test_needs }
import ./reach { Hop, Route, across_edge, around_ring }
import ./rules { Count, Holding, Pattern, Ring, Rule, Test }

pub data Reference {
  name: Text,
  is_to_type: Bool,  // It asks whether the type survives, and not just whether its rule matches.
  effect: Effect,    // What a yes does for the asking rule.
  route: Route,      // How it gets to the nodes that it asks about.
}

// Whether a node that passes a test thereby helps the rule to match, hinders it, or could do both.
pub type Effect = helps | hinders | both

table opposite(effect: Effect) -> Effect {
  :helps   => :hinders
  :hinders => :helps
  :both    => :both
}

// Whether the reference makes its rule depend on `other`, or with `is_absent`, on its absence.
pub spec fn Reference.leads_to(self, other: Rule, is_absent: Bool) -> Bool {
  (other.name == @name and @effect != if is_absent { :helps } else { :hinders })
    or (@is_to_type
      and other.overrides.has(@name)
      and @effect != if is_absent { :hinders } else { :helps })
}

pub spec fn any_leads_to(references: [Reference], other: Rule, is_absent: Bool) -> Bool {
  any each in references { each.leads_to(other, is_absent) }
}

// Whether each rule has a list of references that leaves out nothing that its patterns need.
pub spec fn are_references_of(references: [List<Reference>], rules: [Rule]) -> Bool {
  references.size == rules.size and every at, rule in rules {
    every other: Rule, is_absent: Bool {
      if patterns_need(rule, other, is_absent) { any_leads_to(references[at], other, is_absent) }
    }
  }
}

pub fn references_of(rule: Rule) -> List<Reference> {
  claim every other: Rule, is_absent: Bool {
    if patterns_need(rule, other, is_absent) { any_leads_to(result, other, is_absent) }
  }

  rule.patterns.flat_map(pattern => in_pattern(pattern, []))
}

fn in_pattern(pattern: Pattern, route: [Hop]) -> List<Reference> {
  claim every other: Rule, is_absent: Bool {
    if pattern_needs(pattern, other, is_absent) { any_leads_to(result, other, is_absent) }
  }

  var found = in_test(pattern.test, :helps, route)
  for done, branch in pattern.branches {
    invariant every other: Rule, is_absent: Bool {
      if test_needs(pattern.test, other, is_absent)
          or any i in 0..done { branch_needs(pattern.branches[i], other, is_absent) } {
        any_leads_to(found, other, is_absent)
      }
    }

    found += in_test(branch.edge, :helps, route) + in_pattern(branch.pattern, route + [across_edge])
  }

  found
}

// What `test_needs` says of a test that has this effect on its rule.
spec fn needs_with(effect: Effect, test: Test, other: Rule, is_absent: Bool) -> Bool {
  (effect is not :hinders and test_needs(test, other, is_absent))
    or (effect is not :helps and test_needs(test, other, not is_absent))
}

fn in_test(test: Test, effect: Effect, route: [Hop]) -> List<Reference> {
  claim every other: Rule, is_absent: Bool {
    if needs_with(effect, test, other, is_absent) { any_leads_to(result, other, is_absent) }
  }

  match test {
    :anything | :label(_) => []
    :has_type(name) => [Reference { name, is_to_type: true, effect, route: copy route }]
    :matches(name) => [Reference { name, is_to_type: false, effect, route: copy route }]
    :neighbors(count) => {
      // An edge's rings all go through its near end.
      each_neighbor = counted_effect(count.range(), effect)
      in_test(count.test, each_neighbor, route + [across_edge])
        + in_test(count.edge, each_neighbor, route)
    }
    :ring(ring) => in_ring(ring, counted_effect(ring.count, effect), route)
    :unless(inner) => in_test(inner, opposite(effect), route)
    :all_of(tests) | :any_of(tests) => {
      var found = List<Reference>()
      for done, inner in tests {
        invariant every other: Rule, is_absent: Bool {
          every i in 0..done {
            if needs_with(effect, tests[i], other, is_absent) {
              any_leads_to(found, other, is_absent)
            }
          }
        }

        found += in_test(inner, effect, route)
      }

      found
    }
  }
}

// The effect is that of one more ring that fits.
fn in_ring(ring: Ring, effect: Effect, route: [Hop]) -> List<Reference> {
  claim every other: Rule, is_absent: Bool {
    if needs_with(effect, ring.test, other, is_absent)
        or any holding in ring.having { holding_needs_with(effect, holding, other, is_absent) } {
      any_leads_to(result, other, is_absent)
    }
  }

  onward = route + [around_ring(ring.most)]
  in_test(ring.test, effect, onward)
    + ring.having.flat_map(holding => in_holding(holding, effect, onward))
}

spec fn holding_needs_with(effect: Effect, holding: Holding, other: Rule, is_absent: Bool) -> Bool {
  (effect is not :hinders and holding_needs(holding, other, is_absent))
    or (effect is not :helps and holding_needs(holding, other, not is_absent))
}

fn in_holding(holding: Holding, effect: Effect, route: [Hop]) -> List<Reference> {
  claim every other: Rule, is_absent: Bool {
    if holding_needs_with(effect, holding, other, is_absent) {
      any_leads_to(result, other, is_absent)
    }
  }

  match holding {
    :nodes(count, test) => in_test(test, counted_effect(count, effect), route)
    :edges(count, test) => in_test(test, counted_effect(count, effect), route)
  }
}

// One more of what's counted helps to reach a minimum, and hinders staying under a maximum.
fn counted_effect(count: Count, effect: Effect) -> Effect {
  if count.most is none { effect } else if count.least == 0 { opposite(effect) } else { :both }
}
