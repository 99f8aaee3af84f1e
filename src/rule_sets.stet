// Checks a list of rules once, so that it can be used on any number of graphs.
import graph
import scan { ParseError }
import ./patterns { Layout }
import ./reading { read_rules }
import ./rules { Rule }

pub type RuleSet {
  pub readonly rules: List<Rule>,
  internal readonly layouts: List<List<Layout>>,  // For each rule, one for each of its patterns.
}

pub type RuleError =
  | repeated_name(Text)
  | unknown_name(Mention)
  | override_cycle(List<Text>)  // Each rule overrides the next, and the last overrides the first.

// A name, and the rule that uses it.
pub data Mention { rule: Text, name: Text }

RuleError is Shown {
  fn text(self) -> Text {
    match self {
      :repeated_name(name) => "two rules are named {name}"
      :unknown_name(mention) => "{mention.rule} mentions {mention.name}, but no rule has that name"
      :override_cycle(names) => {
        circle = names + names.first_items(1)
        "these rules would cancel each other: {circle.join(" overrides ")}"
      }
    }
  }
}

pub fn RuleSet.new(take rules: List<Rule>) -> RuleSet fails RuleError {
  positions = positions_by_name(rules)
  check_overrides(rules, positions)
  layouts = rules.map(rule => rule.patterns.map(pattern => Layout.of(pattern)))
  RuleSet { rules, layouts }
}

// Reads and checks rules that are written in the language that README.md describes.
pub fn RuleSet.parse(text: Str) -> RuleSet fails ParseError | RuleError {
  RuleSet.new(read_rules(text))
}

fn positions_by_name(rules: [Rule]) -> Map<Text, Size> fails RuleError {
  var positions = Map<Text, Size>()
  for position, rule in rules {
    if positions.has(rule.name) { fail :repeated_name(rule.name) }
    positions[rule.name] = position
  }

  positions
}

fn position_of(name: Str, user: Rule, positions: Map<Text, Size>) -> Size fails RuleError {
  positions.get(name) else fail :unknown_name(Mention { rule: user.name, name })
}

// Overrides that went in a circle could leave a node with none of the types that it matched.
fn check_overrides(rules: [Rule], positions: Map<Text, Size>) fails RuleError {
  losers = rules.map(rule => rule.overrides.map(name => Int(position_of(name, rule, positions))))
  _ = graph.Graph.of_lists(losers).reverse_toposort() catch cycle {
    fail :override_cycle(cycle.nodes.map(position => rules[position].name))
  }
}
