// Lays out each rule's patterns, which have to know whose matches may change during their stage.
import ./patterns { Layout }
import ./rules { Rule, Test }
import ./stages { Stage, are_partition, stage_of }

// For each rule, a layout for each of its patterns.
internal fn layouts_of(rules: [Rule], stages: [Stage]) -> List<List<Layout>> {
  proved require are_partition(stages, rules.size)
  claim result.size == rules.size and every at, rule in rules { are_layouts_of(result[at], rule) }

  var layouts = List.filled(rules.size, List<Layout>())
  for done, stage in stages {
    changing = Set.of(stage.rules.flat_map(at => tests_changed_by(rules[at])))
    for rules_done, at in stage.rules {
      invariant layouts.size == rules.size and every other, rule in rules {
        if stage_of(stages, other) < done or stage.rules[..rules_done].has(other) {
          are_layouts_of(layouts[other], rule)
        }
      }

      layouts[at] = rules[at].patterns.map(pattern => Layout.of(pattern, changing))
    }
  }

  layouts
}

// The tests that may get a new answer at a node when the rule matches it.
fn tests_changed_by(rule: Rule) -> List<Test> {
  [Test.matches(rule.name), :has_type(rule.name)] + rule.overrides.map(name => Test.has_type(name))
}

internal spec fn are_layouts_of(layouts: [Layout], rule: Rule) -> Bool {
  layouts.size == rule.patterns.size
    and every i, pattern in rule.patterns { layouts[i].is_of(pattern) }
}
