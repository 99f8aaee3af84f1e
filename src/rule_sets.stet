// Checks a list of rules once, so that it can be used on any number of graphs.
import scan { ParseError }
import ./reading { read_rules }
import ./rules { Rule }

pub type RuleSet { pub readonly rules: List<Rule> }

pub type RuleError = repeated_name(Text)

RuleError is Shown {
  fn text(self) -> Text {
    match self {
      :repeated_name(name) => "two rules are named {name}"
    }
  }
}

pub fn RuleSet.new(take rules: List<Rule>) -> RuleSet fails RuleError {
  _ = positions_by_name(rules)
  RuleSet { rules }
}

// Reads and checks rules that are written in the language that README.md describes.
pub fn RuleSet.parse(text: Str) -> RuleSet fails ParseError | RuleError {
  RuleSet.new(read_rules(text))
}

fn positions_by_name(rules: [Rule]) -> Map<Text, Size> fails RuleError {
  var positions = Map<Text, Size>()
  for position, rule in rules {
    if positions.has(rule.name) { fail :repeated_name(rule.name) }
    positions[rule.name] = position
  }

  positions
}
