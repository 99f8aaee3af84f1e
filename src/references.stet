// Finds where a rule asks about other rules.
import ./rules { NeighborCount, Pattern, Rule, Test }

pub data Reference {
  name: Text,
  is_to_type: Bool,  // It asks whether the type survives, and not just whether its rule matches.
  effect: Effect,    // What a yes does for the asking rule.
  distance: Int,     // It asks about nodes at most this many edges from the one that's being typed.
}

// Whether a node that passes a test thereby helps the rule to match, hinders it, or could do both.
pub type Effect = helps | hinders | both

table opposite(effect: Effect) -> Effect {
  :helps   => :hinders
  :hinders => :helps
  :both    => :both
}

pub fn references_of(rule: Rule) -> List<Reference> {
  rule.patterns.flat_map(pattern => in_pattern(pattern, 0))
}

fn in_pattern(pattern: Pattern, distance: Int) -> List<Reference> {
  in_test(pattern.test, :helps, distance)
    + pattern.branches.flat_map(branch => in_pattern(branch.pattern, distance + 1))
}

fn in_test(test: Test, effect: Effect, distance: Int) -> List<Reference> {
  match test {
    :anything | :label(_) => []
    :has_type(name) => [Reference { name, is_to_type: true, effect, distance }]
    :matches(name) => [Reference { name, is_to_type: false, effect, distance }]
    :neighbors(count) => in_test(count.test, counted_effect(count, effect), distance + 1)
    :ring(ring) => in_test(ring.test, effect, distance + ring.most / 2)
    :unless(inner) => in_test(inner, opposite(effect), distance)
    :all_of(tests) | :any_of(tests) => tests.flat_map(inner => in_test(inner, effect, distance))
  }
}

// One more neighbor helps to reach a minimum, and hinders staying under a maximum.
fn counted_effect(count: NeighborCount, effect: Effect) -> Effect {
  if count.most is none { effect } else if count.least == 0 { opposite(effect) } else { :both }
}
