// The labeled, undirected graphs whose nodes get types.

// Nodes are numbered from 0, in the order that they were added.
pub type Node = Size

// An edge as seen from one of its ends.
pub data Link { to: Node, label: Text }

pub type Graph { pub readonly labels: List<Text>, links: List<List<Link>> }
  where labels.size == links.size
  // An edge leads to another node, which has the same edge back.
  claim every node, links in @links {
    every link in links {
      link.to < @links.size
        and link.to != node
        and @links[link.to].has(Link { to: node, label: link.label })
    }
  }

  // No neighbor is listed twice, so counting edges counts neighbors.
  claim every links in @links {
    every j in 0..links.size {
      every i in 0..j { links[i].to != links[j].to }
    }
  }

// A loop or a second edge between two nodes is refused because it would give a count of neighbors
// two meanings, and because an edge that's listed twice is usually a mistake.
pub type GraphError = no_such_node(Int) | self_loop(Int) | repeated_edge(Int, Int)

GraphError is Shown {
  fn text(self) -> Text {
    match self {
      :no_such_node(node) => "there is no node {node}"
      :self_loop(node) => "node {node} can't be joined to itself"
      :repeated_edge(a, b) => "nodes {a} and {b} are already joined"
    }
  }
}

// Whether an edge joins two nodes, and has the label `via` if that's given.
pub spec fn Graph.joins(self, a: Int, b: Int, via: Str?) -> Bool {
  0 <= a < @links.size
    and any link in @links[a] { link.to == b and (via is none or via == link.label) }
}

pub fn Graph.new() -> Graph { Graph { labels: [], links: [] } }

// Builds a graph with a node for each label, and edges that have no labels.
pub fn Graph.of(labels: [Str], edges: [(Int, Int)]) -> Graph fails GraphError {
  claim if succeeds {
    result.labels.size == labels.size
      and every node, label in labels { result.labels[node] == label }
  }

  claim if succeeds {
    every a: Int, b: Int, via: Text? {
      spec is_listed = edges.has((a, b)) or edges.has((b, a))
      result.joins(a, b, via) == (is_listed and (via is none or via == ""))
    }
  }

  var graph = Graph.new()
  for label in labels { _ = graph.add_node(label) }
  for (a, b) in edges { graph.connect(a, b) }
  graph
}

pub fn Graph.node_count(self) -> Size { @labels.size }

// Adds a node, and returns its number.
pub fn Graph.add_node(edit self, label: Str) -> Node {
  claim result == old @labels.size and @labels == old @labels + [label]
  claim @links == old @links + [[]]

  node = @labels.size
  @labels.push(label)
  @links.push([])
  node
}

// Joins two nodes by an edge. If that's refused, the graph stays as it was.
pub fn Graph.connect(edit self, a: Int, b: Int, label: Str = "") fails GraphError {
  spec are_nodes = 0 <= a < old @labels.size and 0 <= b < old @labels.size
  claim succeeds == (are_nodes and a != b and not (old self).joins(a, b, none))
  claim @labels == old @labels and if fails { @links == old @links }

  // The graph gains that edge, and no other edge changes.
  claim if succeeds {
    every from: Int, to: Int, via: Text? {
      spec is_new =
        (from == a and to == b or from == b and to == a) and (via is none or via == label)
      @joins(from, to, via) == (is_new or (old self).joins(from, to, via))
    }
  }

  if not (0 <= a < @labels.size) { fail :no_such_node(a) }
  if not (0 <= b < @labels.size) { fail :no_such_node(b) }
  if a == b { fail :self_loop(a) }
  if @are_joined(a, b) { fail :repeated_edge(a, b) }

  @links[a].push(Link { to: b, label })
  @links[b].push(Link { to: a, label })
}

// A node's edges, in the order that they were added.
pub fn Graph.links_of(self, node: Node) -> [Link] {
  require node < @labels.size

  @links[node]
}

// Whether there is an edge between two nodes. Given a label, the edge has to have it.
pub fn Graph.are_joined(self, a: Node, b: Node, via: Str? = none) -> Bool {
  require a < @labels.size, b < @labels.size
  claim result == @joins(a, b, via) and result == @joins(b, a, via)

  // Searching from the end with fewer edges keeps this quick beside a hub.
  (from, to) = if @links[a].size <= @links[b].size { (a, b) } else { (b, a) }
  @links[from].any(link => link.to == to and link.is_via(via))
}

// Whether the edge has this label. Every edge passes if none is asked for.
pub fn Link.is_via(self, label: Str?) -> Bool { label is none or label == @label }
