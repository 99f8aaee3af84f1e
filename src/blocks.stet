// Splits a graph into its blocks. Two edges are in the same block if one loop runs along both, and
// an edge that's on no loop is in none. So each ring lies within one block, and two blocks share at
// most one node.
import ./graphs { Graph, Node }

// Blocks are numbered from 0.
pub type Block = Size

// A block's head is the node by which a walk over the graph came to it, and may be in other blocks
// too. The block is the home of all its other nodes.
pub type Blocks { heads: List<Node>, homes: List<Block?>, is_head: List<Bool> }

// A node on the walk's path. `lowest` is the least depth that an edge leads to, from this node or
// from any that the walk has reached through it.
data Visit { node: Node, depth: Size, lowest: Size, links_done: Size = 0 }

// Hopcroft and Tarjan's depth-first walk. It doesn't recurse, since it may go millions deep.
type Walk {
  path: List<Visit> = [],
  unplaced: List<Node> = [],  // A node's depth is the position that it was given here.
  depths: List<Size?>,
}

pub fn Blocks.of(graph: Graph) -> Blocks {
  var blocks = Blocks {
    heads: [],
    homes: List<Block?>.filled(graph.node_count(), none),
    is_head: List.filled(graph.node_count(), false),
  }

  var walk = Walk { depths: List<Size?>.filled(graph.node_count(), none) }
  for root in 0..graph.node_count() {
    if walk.depths[root] is none { walk.enter(root) }
    while walk.finish_node(graph) is some(finished) {
      edit parent = walk.path.last() else break
      parent.lowest = min(parent.lowest, finished.lowest)

      // No edge leads from here to a node above the parent, so no loop does.
      if finished.lowest >= parent.depth {
        blocks.add(parent.node, walk.unplaced[finished.depth..])
        walk.unplaced.truncate(finished.depth)
      }
    }
  }

  blocks
}

fn Walk.enter(edit self, node: Node) {
  depth = @unplaced.size
  @depths[node] = depth
  @unplaced.push(node)
  @path.push(Visit { node, depth, lowest: depth })
}

// Walks on until it's at a node that has no edge left to follow, and takes that off the path.
fn Walk.finish_node(edit self, graph: Graph) -> Visit? {
  loop {
    edit visit = try @path.last()
    link = graph.links_of(visit.node).get(visit.links_done) else return @path.pop()
    visit.links_done += 1
    match @depths[link.to] {
      some(depth) => visit.lowest = min(visit.lowest, depth)
      none => @enter(link.to)
    }
  }
}

fn Blocks.add(edit self, head: Node, others: [Node]) {
  if others.size == 1 { return }  // That's a lone edge, and no loop.
  for node in others { @homes[node] = @heads.size }
  @heads.push(head)
  @is_head[head] = true
}

pub fn Blocks.has(self, block: Block, node: Node) -> Bool {
  @homes[node] == block or @heads[block] == node
}

// The block of the edge between two neighbors, or none if it's on no loop.
pub fn Blocks.of_edge(self, a: Node, b: Node) -> Block? {
  if @homes[a] is some(block) and @has(block, b) { return block }
  if @homes[b] is some(block) and @has(block, a) { return block }
  none
}

pub fn Blocks.is_on_loop(self, node: Node) -> Bool { @homes[node] is not none or @is_head[node] }
