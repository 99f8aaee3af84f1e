// Works out which rules each rule depends on. Here a rule is its position in the list.
import ./names { Positions, are_positions, position_of }
import ./needs { needs }
import ./overrides { has_overriders }
import ./reach { Route }
import ./references { Reference, are_references_of }
import ./rule_errors { Need, NeedKind }
import ./rules { Rule }

// `route` leads from the node that `rule` is tried on to those where it asks about `on`.
pub data Dependency { rule: Size, on: Size, kind: NeedKind, route: Route = [] }

pub fn Dependency.is_on_absence(self) -> Bool { @kind is not :presence }

// The same with names, as a refusal gives it.
pub fn Dependency.need(self, rules: [Rule]) -> Need {
  Need { rule: rules[@rule].name, on: rules[@on].name, kind: @kind }
}

pub fn dependencies_of(
  rules: [Rule],
  references: [List<Reference>],
  positions: Positions,
  overriders: [List<Size>],
) -> List<Dependency> {
  proved require are_references_of(references, rules)
  proved require are_positions(positions, rules) and has_overriders(overriders, rules, rules.size)
  claim covers_needs(result, rules, rules.size)

  var found = List<Dependency>()
  for position, rule in rules {
    own = references[position]
    for done, reference in own {
      invariant covers_needs(found, rules, position)
      invariant every on, other in rules {
        every is_absent: Bool {
          every i in 0..done {
            if own[i].leads_to(other, is_absent) { has_dependency(found, position, on, is_absent) }
          }
        }
      }

      found += from_reference(
        reference,
        position,
        position_of(reference.name, positions),
        overriders,
      )
    }

    if rule.is_fallback { found += from_fallback(position, rules) }
  }

  found
}

// The dependencies that come from one rule's reference to another.
fn from_reference(
  reference: Reference,
  rule: Size,
  on: Size,
  overriders: [List<Size>],
) -> List<Dependency> {
  claim has_dependency(result, rule, on, reference.effect is not :helps)
  claim if reference.is_to_type {
    on < overriders.size and every overrider in overriders[on] {
      has_dependency(result, rule, overrider, reference.effect is not :hinders)
    }
  }

  kind: NeedKind = if reference.effect is :helps { :presence } else { :absence }
  direct = Dependency { rule, on, kind, route: reference.route }
  if not reference.is_to_type { return [direct] }

  // A type survives only in the absence of every rule that overrides it. So a rule that wants the
  // type gone is helped by their presence.
  overriding: NeedKind = if reference.effect is :hinders {
    :presence
  } else {
    :overriding(reference.name)
  }

  [direct]
    + overriders[on].map(overrider => Dependency { ..direct, on: overrider, kind: overriding })
}

// A fallback has to wait until it's known which nodes the ordinary rules leave.
fn from_fallback(fallback: Size, rules: [Rule]) -> List<Dependency> {
  claim every on, other in rules {
    if not other.is_fallback and not other.is_helper { has_dependency(result, fallback, on, true) }
  }

  var found = List<Dependency>()
  for on, other in rules {
    if other.is_ordinary() {
      found.push(Dependency { rule: fallback, on, kind: :fallback })
    }
  }

  found
}

pub spec fn covers_needs(dependencies: [Dependency], rules: [Rule], count: Int) -> Bool {
  every at, rule in rules {
    every on, other in rules {
      every is_absent: Bool {
        if at < count and needs(rule, other, is_absent) {
          has_dependency(dependencies, at, on, is_absent)
        }
      }
    }
  }
}

// Whether the dependencies make a rule wait for another, and with `is_absent`, until it's over.
spec fn has_dependency(dependencies: [Dependency], rule: Int, on: Int, is_absent: Bool) -> Bool {
  any each in dependencies {
    each.rule == rule and each.on == on and if is_absent { each.is_on_absence() }
  }
}
