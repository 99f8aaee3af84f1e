// Finds where a rule has to be tried again, once some nodes have new matches.
import ./blocks { Block, Blocks }
import ./distinct { are_distinct }
import ./graphs { Graph, Node }

// The hops by which a rule gets from the node that's being typed to those that it asks about.
pub type Route = List<Hop>

// A hop may stay where it is, cross one edge, or go up to `ring_radius` edges around a ring.
pub data Hop { crosses_edge: Bool = false, ring_radius: Size = 0 }

pub const across_edge = Hop { crosses_edge: true }

// `most` is the ring's largest size. Without one, the radius is more than any graph can have.
pub fn around_ring(most: Size?) -> Hop { Hop { ring_radius: (most else Size.largest()) / 2 } }

// A route that leads wherever either of these does.
pub fn either_route(one: [Hop], other: [Hop]) -> Route {
  List.filled_by(max(one.size, other.size), at => {
    (a, b) = (one.get(at) else Hop {}, other.get(at) else Hop {})
    Hop {
      crosses_edge: a.crosses_edge or b.crosses_edge,
      ring_radius: max(a.ring_radius, b.ring_radius),
    }
  })
}

// The nodes from which the route could lead to one that has changed.
pub fn nodes_near(graph: Graph, blocks: Blocks, changed: [Node], route: [Hop]) -> List<Node> {
  claim are_distinct(result)

  var near = Set.of(changed), crossed_from = 0
  for hop in reverse route {
    starts = near.size
    if hop.ring_radius > 0 { add_ring_mates(graph, blocks, hop.ring_radius, edit near) }
    if hop.crosses_edge {
      for at in replace(edit crossed_from, starts)..starts {
        for link in graph.links_of(near.key_at(at)) { near.add(link.to) }
      }
    }
  }

  near.into_list()
}

// Adds the nodes up to `radius` edges away, but only within the blocks that these nodes are in.
fn add_ring_mates(graph: Graph, blocks: Blocks, radius: Size, edit near: Set<Node>) {
  var own_blocks = Set<Block>(), done = 0, distance = 0
  while distance < radius and done < near.size {
    for at in replace(edit done, near.size)..near.size {
      node = near.key_at(at)
      for link in graph.links_of(node) {
        block = blocks.of_edge(node, link.to) else continue
        if distance == 0 { own_blocks.add(block) }
        if own_blocks.has(block) { near.add(link.to) }
      }
    }

    distance += 1
  }
}
