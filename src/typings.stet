// The result of applying rules to a graph.
import ./graphs { Node }
import ./verdicts { Report }
import ./writing { report_text }

// There is a report for each node, in the order of the nodes.
pub data Typing { reports: List<Report> }

// Returns none if the node is ambiguous or untyped. Its report says which.
pub fn Typing.type_of(self, node: Node) -> Str? {
  require node < @reports.size
  claim match @reports[node].verdict {
    :typed(winner) => result == winner.name
    :ambiguous(_) | :untyped => result is none
  }

  if @reports[node].verdict is :typed(found) { found.name } else { none }
}

// A node's report in words, on several lines.
pub fn Typing.explain(self, node: Node) -> Text {
  require node < @reports.size

  report_text(node, @reports[node])
}

pub fn Typing.ambiguous_nodes(self) -> List<Node> {
  claim every node: Node {
    result.has(node) == (node < @reports.size and @reports[node].verdict is :ambiguous(_))
  }

  @nodes_where(report => report.verdict is :ambiguous(_))
}

pub fn Typing.untyped_nodes(self) -> List<Node> {
  claim every node: Node {
    result.has(node) == (node < @reports.size and @reports[node].verdict is :untyped)
  }

  @nodes_where(report => report.verdict is :untyped)
}

fn Typing.nodes_where(self, is_wanted: fn(Report) -> Bool) -> List<Node> {
  var nodes = List<Node>()
  for node, report in @reports {
    if is_wanted(report) { nodes.push(node) }
  }

  nodes
}
