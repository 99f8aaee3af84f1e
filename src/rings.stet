// Finds a ring through a node. A ring is a closed path with no edge across it, which unlike a
// "smallest set of rings" doesn't depend on how the nodes are numbered.
import ./graphs { Graph, Node }

// Returns the nodes of a ring, in order from `start`. It has `least` to `most` nodes, and all of
// them pass `is_member`.
pub fn find_ring(
  graph: Graph,
  start: Node,
  least: Size,
  most: Size,
  is_member: fn(Node) -> Bool,
) -> List<Node>? {
  if not is_member(start) { return none }
  exits = graph.links_of(start)
    .map(link => link.to)
    .filter(node => graph.links_of(node).size >= 2 and is_member(node))

  // A ring leaves by one exit and returns by another, and it's enough to try each pair one way.
  for at in 1..exits.size {
    barred = Set.of([start] + exits[..at])
    way_back =
      distances(graph, exits[at..], most - 2, node => { not barred.has(node) and is_member(node) })

    if close_ring(graph, [start, exits[at - 1]], least, most, way_back) is some(ring) {
      return ring
    }
  }

  none
}

// How many edges it takes to get back to the ring's start, from each node that needs no more than
// `reach`. The `entrances` are next to the start.
fn distances(
  graph: Graph,
  entrances: [Node],
  reach: Int,
  may_enter: fn(Node) -> Bool,
) -> Map<Node, Int> {
  var way_back = Map.of(entrances, node => (node, 1)), frontier = copy entrances, distance = 1
  while distance < reach and not frontier.is_empty() {
    distance += 1
    for node in replace(edit frontier, []) {
      for link in graph.links_of(node) {
        if not way_back.has(link.to) and may_enter(link.to) {
          way_back[link.to] = distance
          frontier.push(link.to)
        }
      }
    }
  }

  way_back
}

// A node that the search has yet to try, as the one that follows the path's first `after` nodes.
data Step { node: Node, after: Size, distance: Int }

// Extends a path depth first, until it's a ring of the right size.
fn close_ring(
  graph: Graph,
  take path: List<Node>,
  least: Size,
  most: Size,
  way_back: Map<Node, Int>,
) -> List<Node>? {
  var pending = next_steps(graph, path, most, way_back)
  while pending.pop() is some(step) {
    path.truncate(step.after)
    path.push(step.node)

    // A path that's next to its start has to end, or that edge would run across the ring.
    if step.distance > 1 {
      pending.append(next_steps(graph, path, most, way_back))
    } else if path.size >= least {
      return path
    }
  }

  none
}

// The ways to go on that make no shortcut and can still get back in time, with the nearest last.
fn next_steps(graph: Graph, path: [Node], most: Size, way_back: Map<Node, Int>) -> List<Step> {
  behind = path[1..path.size - 1]
  var steps = graph.links_of(path[path.size - 1]).filter_map(link => {
    distance = try way_back.get(link.to)
    if path.size + distance > most { return none }
    if behind.any(node => node == link.to or graph.are_joined(node, link.to)) { return none }
    Step { node: link.to, after: path.size, distance }
  })

  steps.sort_by(step => -step.distance)
  steps
}
