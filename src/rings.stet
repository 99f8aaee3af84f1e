// Finds the rings through a node or along an edge. A ring is a closed path with no edge across it,
// which unlike a "smallest set of rings" doesn't depend on how the nodes are numbered.
import ./blocks { Block, Blocks }
import ./graphs { Graph, Node }
import ./ways { shortest_way }

// Asks for rings of `least` to `most` nodes. The search stops once it has `enough` of them.
pub data Wanted { least: Size, most: Size, enough: Int }

// What a search asks its caller to allow.
pub type Candidate = member(Node) | ring([Node])

// Returns different rings, each in order from `start`. Each is allowed, and so are all its members.
pub fn rings_through(
  graph: Graph,
  blocks: Blocks,
  start: Node,
  wanted: Wanted,
  allows: fn(Candidate) -> Bool,
) -> List<List<Node>> {
  if not blocks.is_on_loop(start) or not allows(:member(start)) { return [] }
  exits = graph.links_of(start)
    .map(link => link.to)
    .filter(node => graph.links_of(node).size >= 2 and allows(:member(node)))

  // A ring leaves by one exit and returns by another. Only a later exit is left open to return by,
  // so that no ring is found in both directions.
  var found = List<List<Node>>()
  for at in 1..exits.size {
    if found.size >= wanted.enough { break }
    block = blocks.of_edge(start, exits[at - 1]) else continue
    search = Search.new(blocks, block, start, exits[at - 1], exits[..at - 1])
    search.add_rings(graph, wanted, allows, edit found)
  }

  found
}

// The same for the rings that run along an edge. Each begins with `from` and `to`.
pub fn rings_along(
  graph: Graph,
  blocks: Blocks,
  from: Node,
  to: Node,
  wanted: Wanted,
  allows: fn(Candidate) -> Bool,
) -> List<List<Node>> {
  block = blocks.of_edge(from, to) else return []
  var found = List<List<Node>>()
  if allows(:member(from)) and allows(:member(to)) {
    search = Search.new(blocks, block, from, to, [])
    search.add_rings(graph, wanted, allows, edit found)
  }

  found
}

// Grows a path from one edge, at either end, in each way that leads to a ring.
type Search {
  blocks: read Blocks,
  block: Block,           // That edge's block, which has all of its rings.
  arms: [List<Node>; 2],  // The path, as it goes outward from each end of that edge.
  barred: Set<Node>,      // These include the path's nodes, and the neighbors of all but its ends.
  pending: List<Attempt>,
}

// A node to try at the end of one arm, and how far the search had got when it was put off.
data Attempt { arm: Int, node: Node, closes_path: Bool, arm_sizes: [Size; 2], barred_count: Size }

fn Search.new(blocks: Blocks, block: Block, start: Node, next: Node, avoided: [Node]) -> Search {
  Search {
    blocks,
    block,
    arms: [[start], [next]],
    barred: Set.of([start, next] + avoided),
    pending: [],
  }
}

// The shortest way to close a path has no edge across it, and a path that has none is dropped. So
// paths are only tried in vain while that gives too small a ring, and the work for each ring is
// exponential in `least` but not in `most`.
fn Search.add_rings(
  take self,
  graph: Graph,
  wanted: Wanted,
  allows: fn(Candidate) -> Bool,
  edit found: List<List<Node>>,
) {
  var is_closed = false
  while found.size < wanted.enough {
    // allow(may-not-terminate): `allows` only searches again for a smaller test.
    way: List<Node>? = if is_closed { [] } else { @way_to_close(graph, wanted.most, allows) }
    if way is some(rest) {
      if @size() + rest.size < wanted.least {
        @fork(graph, @narrow_arm(graph), none, wanted.least, allows)
      } else {
        ring = [@arms[0][0]] + @arms[1] + rest + @arms[0][1..].reversed()
        if allows(:ring(ring)) { found.push(ring) }
        if found.size < wanted.enough { @fork_along(graph, rest, wanted.least, allows) }
      }
    }

    attempt = @pending.pop() else return
    @resume(attempt)
    is_closed = attempt.closes_path
  }
}

fn Search.size(self) -> Int { @arms[0].size + @arms[1].size }

fn Search.tip(self, arm: Int) -> Node { @arms[arm][@arms[arm].size - 1] }

// The path grows at the end that has fewer edges, which puts off a hub for as long as it can.
fn Search.narrow_arm(self, graph: Graph) -> Int {
  if graph.links_of(@tip(0)).size < graph.links_of(@tip(1)).size { 0 } else { 1 }
}

// How many edges outside its block a search for a way may look at. It finds no way there, but what
// it sees decides which of two equally short ways comes first. Allowing a little keeps the order in
// which reports have always listed small rings.
const max_stray = 256

// The way goes from the tip of the second arm to that of the first.
fn Search.way_to_close(
  self,
  graph: Graph,
  most: Size,
  allows: fn(Candidate) -> Bool,
) -> List<Node>? {
  var strayed = 0
  shortest_way(graph, @tip(1), @tip(0), most - @size(), node => {
    if @barred.has(node) { return false }
    if @blocks.has(@block, node) { return allows(:member(node)) }
    strayed += graph.links_of(node).size
    strayed <= max_stray and allows(:member(node))
  })
}

// Puts off an attempt for each node that could come next on an arm, apart from one that's `taken`.
// A ring can have only one of those nodes, so no two attempts lead to the same ring.
fn Search.fork(
  edit self,
  graph: Graph,
  arm: Int,
  taken: Node?,
  least: Size,
  allows: fn(Candidate) -> Bool,
) {
  onward = graph.links_of(@tip(arm)).map(link => link.to).filter(node => not @barred.has(node))
  @barred.extend(onward)
  arm_sizes: [Size; 2] = [@arms[0].size, @arms[1].size]
  for node in reverse onward {
    if node == taken or not @blocks.has(@block, node) { continue }
    closes_path = graph.are_joined(node, @tip(1 - arm))
    if (closes_path and @size() + 1 < least) or not allows(:member(node)) { continue }
    @pending.push(Attempt { arm, node, closes_path, arm_sizes, barred_count: @barred.size })
  }
}

// Follows a way that has given a ring. Every other ring on this path turns off it somewhere.
fn Search.fork_along(
  edit self,
  graph: Graph,
  way: [Node],
  least: Size,
  allows: fn(Candidate) -> Bool,
) {
  var rest = way
  while not rest.is_empty() {
    arm = @narrow_arm(graph)
    next = if arm == 1 { rest[0] } else { rest[rest.size - 1] }
    rest = if arm == 1 { rest[1..] } else { rest[..rest.size - 1] }
    @fork(graph, arm, next, least, allows)
    @arms[arm].push(next)
  }
}

// Goes back to where the attempt was put off, and takes its step.
fn Search.resume(edit self, attempt: Attempt) {
  while @barred.size > attempt.barred_count {
    @barred.swap_remove(@barred.key_at(@barred.size - 1))
  }

  for arm, size in attempt.arm_sizes { @arms[arm].truncate(size) }
  @arms[attempt.arm].push(attempt.node)
}
