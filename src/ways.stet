// Finds the shortest way between two nodes. The search spreads from both, and always from the side
// that has less to look at. So it's soon over if the two are close, or if either one is shut in.
import ./graphs { Graph, Node }

// Returns the nodes that lie between `from` and `to`, in order. There are 1 to `most` of them, so
// an edge that joins the two directly doesn't count.
pub fn shortest_way(
  graph: Graph,
  from: Node,
  to: Node,
  most: Int,
  may_enter: fn(Node) -> Bool,
) -> List<Node>? {
  if most < 1 { return none }
  var near = Flood.new(graph, from), far = Flood.new(graph, to)

  // Each pass allows for one more node on the way, starting from none.
  for length in 0..=most {
    if far.edges_ahead < near.edges_ahead { swap(edit near, edit far) }
    if near.edges_ahead == 0 { return none }

    // The last pass only has to meet the other flood, and needn't reach any more nodes.
    way = near.spread(graph, far, length < most, may_enter) else continue
    return if near.nodes.key_at(0) == from { way } else { way.reversed() }
  }

  none
}

// The nodes that have been reached from an origin, which is the first of them.
type Flood {
  nodes: Set<Node>,
  previous: List<Int>,  // For each node, the position of the one that it was reached from.
  done: Int,            // The nodes from this position on have yet to be spread from.
  edges_ahead: Int,     // How many edges those have.
}

fn Flood.new(graph: Graph, origin: Node) -> Flood {
  edges_ahead = graph.links_of(origin).size
  Flood { nodes: Set.of([origin]), previous: [0], done: 0, edges_ahead }
}

// Goes one edge farther. If that meets the other flood, returns the nodes between their origins.
fn Flood.spread(
  edit self,
  graph: Graph,
  other: Flood,
  may_grow: Bool,
  may_enter: fn(Node) -> Bool,
) -> List<Node>? {
  @edges_ahead = 0
  for at in replace(edit @done, @nodes.size)..@nodes.size {
    for link in graph.links_of(@nodes.key_at(at)) {
      if other.nodes.position(link.to) is some(met) {
        if at > 0 or met > 0 { return @way_back(at).reversed() + other.way_back(met) }
      } else if may_grow and not @nodes.has(link.to) and may_enter(link.to) {
        @nodes.add(link.to)
        @previous.push(at)
        @edges_ahead += graph.links_of(link.to).size
      }
    }
  }

  none
}

// The nodes from the one at this position back to the origin, which is left out.
fn Flood.way_back(self, position: Int) -> List<Node> {
  var way = List<Node>(), at = position
  while at > 0 {
    way.push(@nodes.key_at(at))
    at = @previous[at]
  }

  way
}
