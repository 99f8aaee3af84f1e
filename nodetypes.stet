// Gives each node of a labeled graph a type, from rules about its surroundings.

pub module

import scan
import ./src/evaluation
import ./src/evidence
import ./src/graphs
import ./src/rule_errors
import ./src/rule_sets
import ./src/rules
import ./src/typings
import ./src/verdicts

// The graph.
pub type Graph = graphs.Graph
pub type GraphError = graphs.GraphError
pub type Link = graphs.Link
pub type Node = graphs.Node

// The rules.
pub type RuleSet = rule_sets.RuleSet
pub type Rule = rules.Rule
pub type Pattern = rules.Pattern
pub type Branch = rules.Branch
pub type Test = rules.Test
pub type EdgeTest = rules.EdgeTest
pub type Ring = rules.Ring
pub type Holding = rules.Holding
pub type Count = rules.Count
pub type NeighborCount = rules.NeighborCount

// Why rules are refused.
pub type ParseError = scan.ParseError
pub type RuleError = rule_errors.RuleError
pub type Mention = rule_errors.Mention
pub type Need = rule_errors.Need
pub type NeedKind = rule_errors.NeedKind

// The answers.
pub type Typing = typings.Typing
pub type Report = verdicts.Report
pub type Verdict = verdicts.Verdict
pub type Overridden = verdicts.Overridden
pub type Match = evidence.Match
pub type Finding = evidence.Finding
pub type Fact = evidence.Fact
pub type Neighbors = evidence.Neighbors

// Returns each node's type with its evidence, or its unresolved rivals.
pub fn assign(rule_set: RuleSet, graph: Graph) -> Typing {
  spec found = evaluation.find_matches(rule_set, graph)
  claim result.reports.size == graph.node_count()

  // A node's report has the matches that were found for it, and its verdict has those that survive.
  claim every node, report in result.reports { report.is_on(found[node], rule_set.rules) }

  // A match starts from its own node, and its nodes are joined as its pattern says.
  claim every node, report in result.reports {
    every each: Match {
      if report.has(each) { each.is_rooted_at(node, rule_set.rules, graph) }
    }
  }

  // A node is only called ambiguous between different types.
  claim every report in result.reports {
    if report.verdict is :ambiguous(rivals) {
      rivals.size >= 2 and every j in 0..rivals.size {
        every i in 0..j { rivals[i].rule != rivals[j].rule }
      }
    }
  }

  // Overrides never take all of a node's types away.
  claim every node, report in result.reports { report.keeps_a_type(rule_set.rules) } by {
    evaluation.untyped_has_only_helpers(rule_set, graph, node, found[node], report)
  }

  // A report that has a fallback's match has none but those of fallbacks and helpers.
  claim every report in result.reports {
    every one: Match, other: Match {
      if report.has(one) and report.has(other) and one.is_fallback {
        other.is_fallback or rule_set.rules[other.rule].is_helper
      }
    }
  }

  Typing { reports: evaluation.reports(rule_set, evaluation.find_matches(rule_set, graph)) }
}
