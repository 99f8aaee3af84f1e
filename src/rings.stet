// Finds a ring through a node. A ring is a closed path with no edge across it, which unlike a
// "smallest set of rings" doesn't depend on how the nodes are numbered.
import ./graphs { Graph, Node }
import ./ways { shortest_way }

// Returns the nodes of a ring, in order from `start`. It has `least` to `most` nodes, and all of
// them pass `is_member`.
pub fn find_ring(
  graph: Graph,
  start: Node,
  least: Size,
  most: Size,
  is_member: fn(Node) -> Bool,
) -> List<Node>? {
  if not is_member(start) { return none }
  exits = graph.links_of(start)
    .map(link => link.to)
    .filter(node => graph.links_of(node).size >= 2 and is_member(node))

  // A ring leaves by one exit and returns by another, and it's enough to try each pair one way.
  for at in 1..exits.size {
    barred = Set.of([start] + exits[..at])
    if close_ring(graph, [start, exits[at - 1]], least, most, barred, is_member) is some(ring) {
      first = ring.find(start) else panic("a ring has the path that it grew from")
      return ring[first..] + ring[..first]
    }
  }

  none
}

// A path that the search has yet to try, and how many nodes were barred when it was made.
data Attempt { path: List<Node>, barred_count: Size }

// Makes a path into a ring of the right size, with no new node that's `barred`. Those include the
// path's own nodes, and the neighbors of all but its ends.
//
// The shortest way to close a path has no edge across it. So paths only have to be tried one by one
// while that gives too small a ring, and the work is exponential in `least` but not in `most`.
fn close_ring(
  graph: Graph,
  take opening: List<Node>,
  least: Size,
  most: Size,
  take barred: Set<Node>,
  is_member: fn(Node) -> Bool,
) -> List<Node>? {
  var pending: List<Attempt> = [Attempt { path: opening, barred_count: barred.size }]
  while pending.pop() is some(Attempt { path, barred_count }) {
    while barred.size > barred_count { barred.swap_remove(barred.key_at(barred.size - 1)) }
    (first, last) = (path[0], path[path.size - 1])
    way = shortest_way(graph, last, first, most - path.size, node => {
      not barred.has(node) and is_member(node)
    }) else continue

    if path.size + way.size >= least { return path + way }

    // The path grows at the end that has fewer edges, which puts off a hub for as long as it can.
    grows_at_first = graph.links_of(first).size < graph.links_of(last).size
    (tip, other_end) = if grows_at_first { (first, last) } else { (last, first) }
    onward = graph.links_of(tip).map(link => link.to).filter(node => not barred.has(node))
    barred.extend(onward)
    for node in reverse onward {
      // A node that's next to both ends would close a ring that's too small.
      if graph.are_joined(node, other_end) or not is_member(node) { continue }
      longer = if grows_at_first { [node] + path } else { path + [node] }
      pending.push(Attempt { path: longer, barred_count: barred.size })
    }
  }

  none
}
