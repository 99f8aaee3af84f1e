// Adding fallbacks must never disturb what the other rules say.
import nodetypes { RuleSet, assign }
import random
import ./support { survivors }
import ./worlds { random_large_world, random_rules_with_fallbacks, random_world }

test "a node that the rules type has the same type or rivals once fallbacks are added" (seed: u64) {
  var rng = random.new(seed)
  for world in [random_world(edit rng), random_large_world(edit rng)] {
    all = random_rules_with_fallbacks(edit rng)

    // These names are those of the rules that were drawn before any fallback.
    without = RuleSet.new(all.rules.filter(rule => rule.name.starts_with("r")))
    after = assign(all, world.graph()).reports
    for node, before in assign(without, world.graph()).reports {
      if before.verdict is :untyped {
        expect survivors(after[node]).all(found => found.is_fallback)
      } else {
        expect survivors(after[node]).map(found => (found.name, found.evidence))
          == survivors(before).map(found => (found.name, found.evidence))
        expect after[node].overridden.map(each => each.loser.name)
          == before.overridden.map(each => each.loser.name)
      }
    }
  }
}
