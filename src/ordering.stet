// Puts rules in dependency order. Here a rule is just its position.
import graph
import ./dependencies { Dependency }

// A circle of dependencies, by their positions in the list that was given. The first is on an
// absence.
pub data Paradox { circle: List<Size> }

// Returns each rule's stage, which is below `rule_count`. Rules share a stage only if they depend
// on each other, and otherwise come after all that they depend on.
pub fn stage_numbers(rule_count: Size, dependencies: [Dependency]) -> List<Size> fails Paradox {
  claim if succeeds {
    result.size == rule_count and every each in dependencies { is_respected(result, each) }
  }

  edges = dependencies.map(each => (Int(each.rule), Int(each.on)))
  needs = graph.Graph.from_edges(rule_count, edges) else panic("each dependency is between rules")
  stages = needs.strongly_connected_components().labels.map(stage => Size(stage))
  for at, each in dependencies {
    if stages[each.on] > stages[each.rule] { panic("components come in dependency order") }
    if each.is_on_absence() and stages[each.rule] == stages[each.on] {
      fail Paradox { circle: [at] + way_back(needs, dependencies, each) }
    }
  }

  stages
}

// The fewest dependencies that lead from what `first` depends on back to its rule.
fn way_back(needs: graph.Graph, dependencies: [Dependency], first: Dependency) -> List<Size> {
  if first.on == first.rule { return [] }
  path = needs.shortest_path(first.on, rule => rule == first.rule) else panic("they share a stage")
  List.filled_by(path.size - 1, step => {
    dependencies.find_where(each => each.rule == path[step] and each.on == path[step + 1])
      else panic("each edge came from a dependency")
  })
}

pub spec fn is_respected(stages: [Size], each: Dependency) -> Bool {
  each.on < stages.size
    and each.rule < stages.size
    and stages[each.on] <= stages[each.rule]
    and if each.is_on_absence() { stages[each.on] < stages[each.rule] }
}
