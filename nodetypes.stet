// Gives each node of a labeled graph a type, from rules about its surroundings.

pub module

import scan
import ./src/evaluation
import ./src/evidence
import ./src/graphs
import ./src/rule_sets
import ./src/rules
import ./src/typings
import ./src/verdicts

pub type Mention = rule_sets.Mention

// The graph.
pub type Graph = graphs.Graph
pub type GraphError = graphs.GraphError
pub type Link = graphs.Link
pub type Node = graphs.Node

// The rules.
pub type RuleSet = rule_sets.RuleSet
pub type RuleError = rule_sets.RuleError
pub type ParseError = scan.ParseError
pub type Rule = rules.Rule
pub type Pattern = rules.Pattern
pub type Branch = rules.Branch
pub type Test = rules.Test
pub type Ring = rules.Ring
pub type NeighborCount = rules.NeighborCount

// The answers.
pub type Typing = typings.Typing
pub type Report = verdicts.Report
pub type Verdict = verdicts.Verdict
pub type Overridden = verdicts.Overridden
pub type Match = evidence.Match
pub type Finding = evidence.Finding
pub type Fact = evidence.Fact
pub type Counted = evidence.Counted

// Returns each node's type with its evidence, or its unresolved rivals.
pub fn assign(rule_set: RuleSet, graph: Graph) -> Typing {
  Typing { reports: evaluation.reports(rule_set, graph) }
}
