// Why a rule matched a node.
import ./graphs { Node }
import ./rules { Test }

// `rule` is the rule's position in its set, and `pattern` the position in that rule of the pattern
// that fitted. The evidence follows that pattern as it's written, so the matched node comes first.
pub type Match {
  pub readonly name: Text,
  pub readonly rule: Size,
  pub readonly pattern: Size,
  pub readonly evidence: List<Finding>,
}
  claim uses_no_node_twice(@evidence)

internal fn Match.new(name: Str, rule: Size, pattern: Size, take evidence: List<Finding>) -> Match {
  proved require uses_no_node_twice(evidence)

  Match { name, rule, pattern, evidence }
}

spec fn uses_no_node_twice(evidence: [Finding]) -> Bool {
  every j in 0..evidence.size {
    every i in 0..j { evidence[i].node != evidence[j].node }
  }
}

// A node that took a place in the pattern, and the facts by which it passed that place's test. Its
// branch starts from the node `beside`, by an edge that had to be labeled `via` if that's given.
pub data Finding { node: Node, facts: List<Fact>, beside: Node? = none, via: Text? = none }

pub type Fact =
  | label(Text)
  | degree(Size)          // How many neighbors the node has in all.
  | counted(Neighbors)    // These neighbors pass a count's test. If it has a maximum, no others do.
  | uncounted(Neighbors)  // These don't, and so a count that has only a maximum stays under it.
  | ring(List<Node>)      // In order around the ring, from the node itself.
  | has_type(Text)        // For this and the next, the node's own report has the evidence.
  | matches(Text)
  | unmet(Test)

// Some of a node's neighbors, and what a count asked of them.
pub data Neighbors { nodes: List<Node>, test: Test, via: Text? }
