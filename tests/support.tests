// Helpers that several files of tests share. test/networks.stet has the graphs of any size, and
// worlds.tests has the random ones.
import nodetypes {
  Graph, Match, ParseError, Pattern, Report, Rule, RuleError, RuleSet, Test, Typing, assign,
}
import /src/reading { read_rules }
import /test/networks { chain }

// Formaldehyde, and a stray argon atom.
pub fn sample() -> Graph {
  var graph = Graph.of(["C", "H", "H", "O", "Ar"], [(0, 1), (0, 2)])
  graph.connect(0, 3, "double")
  graph
}

// A row of nodes, with a label for each word.
pub fn row(words: Str) -> Graph {
  labels = words.words().list()
  Graph.of(labels, chain(labels.size))
}

pub fn nodes_in(from: Int, to: Int) -> List<Int> { List.filled_by(to - from + 1, at => from + at) }

pub fn rule(name: Str, test: Test) -> Rule { Rule { name, patterns: [Pattern { test }] } }

pub fn only(pattern: Pattern) -> RuleSet {
  RuleSet.new([Rule { name: "only", patterns: [pattern] }])
}

// The test that's written in this text.
pub fn parsed(text: Str) -> Test { read_rules("rule a = {text}")[0].patterns[0].test }

// A label or a name in quotes, whether or not it needs them.
pub fn quoted(word: Str) -> Text { "\"{word.replace(`\`, `\\`).replace(`"`, `\"`)}\"" }

pub type Outcome = accepted(List<Rule>) | refused(RuleError) | unreadable(ParseError)

pub fn outcome(text: Str) -> Outcome {
  rule_set = RuleSet.parse(text) catch e {
    return match e {
      RuleError(error) => :refused(error)
      ParseError(error) => :unreadable(error)
    }
  }

  :accepted(rule_set.rules)
}

// Why rules are refused, in words.
pub fn refusal(rules_text: Str) -> Text {
  match outcome(rules_text) {
    :accepted(_) => "accepted"
    :refused(error) => "{error}"
    :unreadable(error) => "{error}"
  }
}

// A node's type or its rivals.
pub fn survivors(report: Report) -> List<Match> {
  match report.verdict {
    :typed(found) => [found]
    :ambiguous(rivals) => {
      expect rivals.size >= 2
      rivals
    }
    :untyped => []
  }
}

// Each node's type, or its rivals with slashes between them, or a dash.
pub fn types(rules_text: Str, graph: Graph) -> Text {
  assign(RuleSet.parse(rules_text), graph).reports
    .map(report => match report.verdict {
      :typed(found) => found.name
      :ambiguous(rivals) => rivals.map(rival => rival.name).join("/")
      :untyped => "-"
    })
    .join(" ")
}

// Applies one rule, which is named a.
pub fn assign_one(patterns: Str, graph: Graph) -> Typing {
  assign(RuleSet.parse("rule a = {patterns}"), graph)
}

// The nodes that such a rule matches.
pub fn passing(patterns: Str, graph: Graph) -> List<Int> {
  typing = assign_one(patterns, graph)
  nodes_in(0, graph.node_count() - 1).filter(node => typing.type_of(node) == "a")
}
