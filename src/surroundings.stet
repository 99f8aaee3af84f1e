// Answers tests about single nodes and edges.
import ./blocks { Blocks }
import ./evidence { Fact, Match, Neighbors }
import ./graphs { Graph, Link, Node }
import ./rings { Wanted, rings_along, rings_through }
import ./rules { Count, EdgeTest, Holding, NeighborCount, Ring, Rule, Test }
import ./verdicts { is_overridden }

// All that a test can see. `found` has each node's matches so far.
pub data Surroundings {
  graph: read Graph,
  blocks: read Blocks,
  rules: [Rule],
  found: [List<Match>],
}

pub fn Surroundings.passes(self, node: Node, test: Test) -> Bool {
  match test {
    :anything => true
    :label(label) => @graph.labels[node] == label
    :neighbors(count) => count.range().allows(@tally(node, count))
    :ring(ring) if asks_for_any_loop(ring) =>
      ring.count.allows(if @blocks.is_on_loop(@graph, node) { 1 } else { 0 })
    :ring(ring) => ring.count.allows(@counted_rings(node, ring).size)
    :has_type(name) => @has_match(node, name) and not is_overridden(@rules, @found[node], name)
    :matches(name) => @has_match(node, name)
    :unless(inner) => not @passes(node, inner)
    :all_of(tests) => tests.all(inner => @passes(node, inner))
    :any_of(tests) => tests.any(inner => @passes(node, inner))
  }
}

// Returns the reasons that a node passes a test. It has to pass.
pub fn Surroundings.facts(self, node: Node, test: Test) -> List<Fact> {
  match test {
    :anything => []
    :label(label) => [:label(label)]
    :neighbors(count) => [@count_fact(node, count)]
    :ring(ring) => ring_facts(ring, () => @counted_rings(node, ring))
    :has_type(name) => [:has_type(name)]
    :matches(name) => [:matches(name)]
    :unless(inner) => [:unmet(inner)]
    :all_of(tests) => tests.flat_map(inner => @facts(node, inner))
    :any_of(tests) => {
      passed = tests.first_where(inner => @passes(node, inner)) else panic("the node passed one")
      @facts(node, passed)
    }
  }
}

// Whether the edge between two neighbors passes a test. It's always asked from the same end.
pub fn Surroundings.edge_passes(self, a: Node, b: Node, test: EdgeTest) -> Bool {
  test is :anything or @passes_along(min(a, b), max(a, b), test)
}

fn Surroundings.passes_along(self, from: Node, to: Node, test: Test) -> Bool {
  match test {
    :anything => true
    :label(label) => @graph.are_joined(from, to, label)
    :ring(ring) if asks_for_any_loop(ring) =>
      ring.count.allows(if @blocks.of_edge(from, to) is not none { 1 } else { 0 })
    :ring(ring) => ring.count.allows(@counted_rings_along(from, to, ring).size)
    :unless(inner) => not @passes_along(from, to, inner)
    :all_of(tests) => tests.all(inner => @passes_along(from, to, inner))
    :any_of(tests) => tests.any(inner => @passes_along(from, to, inner))
    :neighbors(_) | :has_type(_) | :matches(_) => panic("an edge test doesn't ask about a node")
  }
}

// Returns the reasons that an edge passes a test. It has to pass.
pub fn Surroundings.edge_facts(self, from: Node, to: Node, test: Test) -> List<Fact> {
  match test {
    :anything => []
    :label(label) => [:label(label)]
    :ring(ring) => ring_facts(ring, () => @counted_rings_along(from, to, ring))
    :unless(inner) => [:unmet(inner)]
    :all_of(tests) => tests.flat_map(inner => @edge_facts(from, to, inner))
    :any_of(tests) => {
      passed =
        tests.first_where(inner => @passes_along(from, to, inner)) else panic("it passed one")
      @edge_facts(from, to, passed)
    }
    :neighbors(_) | :has_type(_) | :matches(_) => panic("an edge test doesn't ask about a node")
  }
}

// Whether any one ring settles the test. That needs no search, since the shortest loop through a
// node or along an edge has no edge across it.
fn asks_for_any_loop(ring: Ring) -> Bool {
  ring is Ring { least: 3, most: none, test: :anything, having: [], .. }
    and enough_for(ring.count) == 1
}

fn ring_facts(ring: Ring, counted: fn() -> List<List<Node>>) -> List<Fact> {
  if ring.count.is_only_maximum() { return [:few_rings(ring)] }
  counted().map(nodes => Fact.ring(nodes))
}

fn Surroundings.has_match(self, node: Node, name: Str) -> Bool {
  @found[node].any(found => found.name == name)
}

fn Surroundings.counted_rings(self, node: Node, ring: Ring) -> List<List<Node>> {
  rings_through(
    @graph,
    @blocks,
    node,
    @wanted(ring),
    member => @passes(member, ring.test),
    nodes => @holds_all(nodes, ring.having),
  )
}

fn Surroundings.counted_rings_along(self, from: Node, to: Node, ring: Ring) -> List<List<Node>> {
  rings_along(
    @graph,
    @blocks,
    from,
    to,
    @wanted(ring),
    member => @passes(member, ring.test),
    nodes => @holds_all(nodes, ring.having),
  )
}

fn Surroundings.holds_all(self, ring: [Node], having: [Holding]) -> Bool {
  having.all(holding => match holding {
    :nodes(count, test) => count.allows(ring.count(node => @passes(node, test)))
    :edges(count, test) => {
      edges = List.filled_by(ring.size, at => (ring[at], ring[(at + 1) % ring.size]))
      count.allows(edges.count(((a, b)) => @edge_passes(a, b, test)))
    }
  })
}

fn Surroundings.wanted(self, ring: Ring) -> Wanted {
  Wanted {
    least: ring.least,
    most: ring.most else @graph.node_count(),
    enough: enough_for(ring.count),
  }
}

// There may be far too many rings to list, so a search is for just enough to settle the count.
fn enough_for(count: Count) -> Int {
  if count.most is some(most) { most + 1 } else { count.least }
}

fn Surroundings.tally(self, node: Node, count: NeighborCount) -> Size {
  links = @graph.links_of(node)
  if count.counts_all() { links.size } else { links.count(link => @counts(node, link, count)) }
}

fn Surroundings.count_fact(self, node: Node, count: NeighborCount) -> Fact {
  links = @graph.links_of(node)
  if count.counts_all() { return :degree(links.size) }

  // Under a maximum, a neighbor that counts now may stop counting as a type spreads. Those that
  // don't count never start to, so they're the evidence that stays true.
  is_maximum = count.range().is_only_maximum()
  nodes =
    links.filter_map(link => if @counts(node, link, count) != is_maximum { link.to } else { none })
  neighbors = Neighbors { nodes, test: count.test, via: count.via, edge: count.edge }
  if is_maximum { :uncounted(neighbors) } else { :counted(neighbors) }
}

fn Surroundings.counts(self, node: Node, link: Link, count: NeighborCount) -> Bool {
  link.is_via(count.via)
    and @passes(link.to, count.test)
    and @edge_passes(node, link.to, count.edge)
}
