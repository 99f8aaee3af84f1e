// Why a rule matched a node.
import ./graphs { Graph, Node }
import ./rules { EdgeTest, Pattern, Ring, Rule, Test }

// `rule` is the rule's position in its set, and `pattern` the position in that rule of the pattern
// that fitted. The evidence follows that pattern as it's written, so the matched node comes first.
pub type Match {
  pub readonly name: Text,
  pub readonly is_fallback: Bool,
  pub readonly rule: Size,
  pub readonly pattern: Size,
  pub readonly evidence: List<Finding>,
}
  claim uses_no_node_twice(@evidence)

internal fn Match.new(
  rules: [Rule],
  rule: Size,
  pattern: Size,
  take evidence: List<Finding>,
) -> Match {
  proved require uses_no_node_twice(evidence)

  Match { name: rules[rule].name, is_fallback: rules[rule].is_fallback, rule, pattern, evidence }
}

spec fn uses_no_node_twice(evidence: [Finding]) -> Bool {
  every j in 0..evidence.size {
    every i in 0..j { evidence[i].node != evidence[j].node }
  }
}

// Whether the match is of one of these rules, and its evidence has the shape of that rule's
// pattern, starting from `node`.
pub spec fn Match.is_rooted_at(self, node: Int, rules: [Rule], graph: Graph) -> Bool {
  opaque

  rules.get(@rule) is some(rule)
    and rule.name == @name
    and rule.is_fallback == @is_fallback
    and rule.patterns.get(@pattern) is some(pattern)
    and @evidence.size == pattern.place_count()
    and @evidence[0].node == node
    and @evidence[0].beside is none
    and follows(@evidence, 0, pattern, graph)
}

// Whether the findings from `here` on have a neighbor for each branch of the pattern, at any depth,
// by an edge that the graph has and the branch allows.
pub spec fn follows(evidence: [Finding], here: Int, pattern: Pattern, graph: Graph) -> Bool {
  0 <= here < evidence.size and every i, branch in pattern.branches {
    start = here + pattern.places_before(i)
    start < evidence.size
      and graph.joins(evidence[here].node, evidence[start].node, branch.via)
      and evidence[start].beside == evidence[here].node
      and evidence[start].via == branch.via
      and follows(evidence, start, branch.pattern, graph)
  }
}

// A node that took a place in the pattern, and the facts by which it passed that place's test. Its
// branch starts from the node `beside`, by an edge that had to be labeled `via` if that's given,
// and that passed the branch's edge test by `edge_facts`.
pub data Finding {
  node: Node,
  facts: List<Fact>,
  beside: Node? = none,
  via: Text? = none,
  edge_facts: List<Fact> = [],
}

// Something about a node or an edge. An edge's ring starts at `beside`, and then goes along it. A
// test that's stated is Frozen, so that all the nodes whose evidence has it share one copy.
pub type Fact =
  | label(Text)
  | degree(Size)  // How many neighbors the node has in all.
  | counted(Neighbors)  // These neighbors pass a count's test. If it has a maximum, no others do.
  | uncounted(Neighbors)  // These don't, and so a count that has only a maximum stays under it.
  | ring(List<Node>)  // In order around the ring, from the node itself. One for each counted.
  | few_rings(Frozen<Ring>)  // A count of rings that has only a maximum stays under it.
  | has_type(Text)  // For this and the next, the node's own report has the evidence.
  | matches(Text)
  | unmet(Frozen<Test>)

// Some of a node's neighbors, and what a count asked of them.
pub data Neighbors {
  nodes: List<Node>,
  test: Frozen<Test>,
  via: Text?,
  edge: Frozen<EdgeTest> = Frozen.of(:anything),
}
