// Puts reports into words. Tests are written as they would be in a rule.
import ./evidence { Fact, Finding, Match, Neighbors }
import ./graphs { Node }
import ./rules { Count, EdgeTest, Holding, NeighborCount, Ring, Test, one_or_more }
import ./verdicts { Report }
import ./words { written }

// A line with the verdict, and then the evidence for each rule that matched.
pub fn report_text(node: Node, report: Report) -> Text {
  var lines: List<Text> = match report.verdict {
    :typed(found) => ["node {node} has type {written(found.name)}", survivor_text(found)]
    :ambiguous(rivals) => {
      names = listed(rivals.map(rival => rival.name), " or ")
      ["node {node} is ambiguous: {names}"] + rivals.map(rival => survivor_text(rival))
    }
    :untyped => ["node {node} has no type"]
  }

  for each in report.overridden {
    lines.push(match_text(each.loser, "is overridden by {listed(each.winners, ", ")}"))
  }

  for helper in report.helpers { lines.push(match_text(helper, "matches as a helper")) }
  lines.join("\n")
}

fn listed(names: [Text], separator: Str) -> Text {
  names.map(name => written(name)).join(separator)
}

fn survivor_text(found: Match) -> Text {
  match_text(found, if found.is_fallback { "matches as a fallback" } else { "matches" })
}

fn match_text(found: Match, outcome: Str) -> Text {
  findings = found.evidence.map(finding => "\n    {finding_text(finding)}")
  "  {written(found.name)} {outcome}{findings.join("")}"
}

fn finding_text(finding: Finding) -> Text {
  var text = "node {finding.node}"
  if finding.beside is some(parent) { text.add(" beside {parent}") }
  if finding.via is some(label) { text.add(" via {written(label)}") }
  if not finding.edge_facts.is_empty() { text.add(" via ({facts_text(finding.edge_facts)})") }
  if not finding.facts.is_empty() { text.add(": {facts_text(finding.facts)}") }
  text
}

fn facts_text(facts: [Fact]) -> Text { facts.map(fact => fact_text(fact)).join(", ") }

fn fact_text(fact: Fact) -> Text {
  match fact {
    :label(label) => written(label)
    :degree(count) => count.with_noun("neighbor", "neighbors")
    :counted(some_of) =>
      "neighbors {some_of.nodes} pass {filter_text(some_of.via, some_of.edge, some_of.test)}"
    :uncounted(some_of) =>
      "neighbors {some_of.nodes} fail {filter_text(some_of.via, some_of.edge, some_of.test)}"
    :ring(nodes) => "ring {nodes}"
    :few_rings(ring) => ring_text(ring)
    :has_type(name) => test_text(:has_type(name))
    :matches(name) => test_text(:matches(name))
    :unmet(test) => "not {term_text(test)}"
  }
}

pub fn test_text(test: Test) -> Text {
  match test {
    :anything | :all_of([]) => "any"
    :any_of([]) => "not any"
    :label(label) => written(label)
    // allow(may-not-terminate): Each call writes a smaller part of the test.
    :neighbors(count) => neighbors_text(count)
    :ring(ring) => ring_text(ring)
    :has_type(name) => "type {written(name)}"
    :matches(name) => "matches {written(name)}"
    :unless(inner) => "not {term_text(inner)}"
    :all_of(tests) => tests.map(inner => term_text(inner)).join(" and ")
    :any_of(tests) => tests.map(inner => term_text(inner)).join(" or ")
  }
}

fn term_text(test: Test) -> Text {
  if test is :all_of(_) | :any_of(_) { "({test_text(test)})" } else { test_text(test) }
}

fn neighbors_text(count: NeighborCount) -> Text {
  counted = count_text(count.range(), "neighbor")
  if count.counts_all() {
    counted
  } else {
    "{counted}{filter_text(count.via, count.edge, count.test)}"
  }
}

fn ring_text(ring: Ring) -> Text {
  var text = if ring.count == one_or_more { "ring" } else { count_text(ring.count, "ring") }
  text.add(" {range_text(ring.least, ring.most)}")
  if ring.test is not :anything { text.add(" ({test_text(ring.test)})") }
  if not ring.having.is_empty() {
    text.add(" having ({ring.having.map(holding => holding_text(holding)).join(", ")})")
  }

  text
}

fn holding_text(holding: Holding) -> Text {
  match holding {
    :nodes(count, test) => "{count_text(count, "node")}({test_text(test)})"
    :edges(count, test) => "{count_text(count, "edge")}({test_text(test)})"
  }
}

fn count_text(count: Count, singular: Str) -> Text {
  range = range_text(count.least, count.most)
  if range == "1" { "1 {singular}" } else { "{range} {singular}s" }
}

fn range_text(least: Size, most: Size?) -> Text {
  upper = most else return "{least}+"
  if least == upper { "{least}" } else { "{least} to {upper}" }
}

fn filter_text(via: Str?, edge: EdgeTest, test: Test) -> Text {
  "({via_text(via, edge)}{test_text(test)})"
}

// Only a rule that was built as data can have both a label and an edge test.
fn via_text(via: Str?, edge: EdgeTest) -> Text {
  if via is some(label) {
    if edge is :anything { return "via {written(label)} " }
    return "via ({written(label)} and {term_text(edge)}) "
  }

  if edge is :anything { "" } else { "via ({test_text(edge)}) " }
}
