// Finds which rules override which, and ranks them by that.
import graph
import ./names { Positions, are_positions, position_of }
import ./rule_errors { RuleError }
import ./rules { Rule }

// For each rule, those that override it.
pub fn overriders_of(rules: [Rule], positions: Positions) -> List<List<Size>> {
  proved require are_positions(positions, rules)
  claim has_overriders(result, rules, rules.size)

  var overriders = List.filled(rules.size, List<Size>())
  for position, rule in rules {
    for done, name in rule.overrides {
      invariant every loser, other in rules {
        if rule.overrides[..done].has(other.name) { overriders[loser].has(position) }
      }

      overriders[position_of(name, positions)].push(position)
    }
  }

  overriders
}

// Whether each of the first `count` rules is listed under all those that it overrides.
pub spec fn has_overriders(overriders: [List<Size>], rules: [Rule], count: Int) -> Bool {
  overriders.size == rules.size and every winner, rule in rules {
    every loser, other in rules {
      if winner < count and rule.overrides.has(other.name) { overriders[loser].has(Size(winner)) }
    }
  }
}

// Puts each rule after those that it overrides. Overrides that went in a circle could leave a node
// with none of the types that it matched.
pub fn precedence_of(rules: [Rule], overriders: [List<Size>]) -> List<u32> fails RuleError {
  proved require has_overriders(overriders, rules, rules.size)
  claim if succeeds { is_precedence(result, rules) }

  var edges = List<(Int, Int)>()
  for loser, winners in overriders {
    invariant every at in 0..loser {
      every winner in overriders[at] { edges.has((winner, at)) }
    }

    edges += winners.map(winner => (Int(winner), loser))
  }

  overrides = graph.Graph.from_edges(rules.size, edges) else panic("each override is between rules")
  order = overrides.reverse_toposort() catch cycle {
    fail :override_cycle(cycle.nodes.map(position => rules[position].name))
  }

  prove every winner in 0..rules.size {
    rank_of(order, winner) < order.size and order[rank_of(order, winner)] == winner
  }

  prove every edge in edges { rank_of(order, edge.1) < rank_of(order, edge.0) }
  order
}

pub spec fn is_precedence(precedence: [u32], rules: [Rule]) -> Bool {
  every winner, rule in rules {
    every loser, other in rules {
      if rule.overrides.has(other.name) { rank_of(precedence, loser) < rank_of(precedence, winner) }
    }
  }
}

pub spec fn rank_of(precedence: [u32], rule: Int) -> Int {
  precedence.find_where(each => each == rule) else precedence.size
}
