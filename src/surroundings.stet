// Answers tests about single nodes and edges.
import ./answers { Answers, Subject }
import ./blocks { Blocks }
import ./evidence { Match }
import ./graphs { Graph, Link, Node }
import ./questions { HoldingQuestion, NeighborQuestion, Question, RingQuestion, Slot }
import ./rings { Candidate, Wanted, rings_along, rings_through }
import ./rules { Count, Rule }
import ./verdicts { is_overridden }

// All that a test can see. `found` has each node's matches so far.
pub data Surroundings {
  graph: read Graph,
  blocks: read Blocks,
  rules: [Rule],
  found: [List<Match>],
}

// An edge is always asked about from the same end.
pub fn edge_between(a: Node, b: Node) -> Subject { :edge(min(a, b), max(a, b)) }

// Whether a node or an edge passes a test.
pub fn Surroundings.ask(self, subject: Subject, question: Question, edit answers: Answers) -> Bool {
  match question {
    :anything => true
    :label(label) => match subject {
      :node(node) => @graph.labels[node] == label
      :edge(from, to) => @graph.are_joined(from, to, label)
    }
    :neighbors(neighbors) =>
      neighbors.count.allows(@tally(subject.as_node(), neighbors, edit answers))
    :ring(ring) if asks_for_any_loop(ring) =>
      ring.count.allows(if @is_on_loop(subject) { 1 } else { 0 })
    :ring(ring) => ring.count.allows(@counted_rings(subject, ring, edit answers).size)
    :has_type(name) => {
      node = subject.as_node()
      @has_match(node, name) and not is_overridden(@rules, @found[node], name)
    }
    :matches(name) => @has_match(subject.as_node(), name)
    :unless(inner) => not @ask(subject, inner, edit answers)
    :all_of(questions) => questions.all(inner => @ask(subject, inner, edit answers))
    :any_of(questions) => questions.any(inner => @ask(subject, inner, edit answers))
    :kept(slot, inner) => @recall(subject, slot, inner, edit answers)
  }
}

fn Surroundings.recall(
  self,
  subject: Subject,
  slot: Slot,
  question: Question,
  edit answers: Answers,
) -> Bool {
  if answers.get(slot, subject) is some(kept) { return kept }
  passes = @ask(subject, question, edit answers)
  answers.add(slot, subject, passes)
  passes
}

fn Surroundings.has_match(self, node: Node, name: Str) -> Bool {
  @found[node].any(found => found.name == name)
}

// Whether any one ring settles the test. That needs no search, since the shortest loop through a
// node or along an edge has no edge across it.
pub fn asks_for_any_loop(ring: RingQuestion) -> Bool {
  ring is RingQuestion { least: 3, most: none, member: :anything, having: [], .. }
    and enough_for(ring.count) == 1
}

fn Surroundings.is_on_loop(self, subject: Subject) -> Bool {
  match subject {
    :node(node) => @blocks.is_on_loop(node)
    :edge(from, to) => @blocks.of_edge(from, to) is not none
  }
}

// The rings that fit, but only as many as it takes to settle their count.
pub fn Surroundings.counted_rings(
  self,
  subject: Subject,
  ring: RingQuestion,
  edit answers: Answers,
) -> List<List<Node>> {
  match subject {
    :node(node) => rings_through(@graph, @blocks, node, @wanted(ring), candidate => {
      @allows(candidate, ring, edit answers)
    })
    :edge(from, to) => rings_along(@graph, @blocks, from, to, @wanted(ring), candidate => {
      @allows(candidate, ring, edit answers)
    })
  }
}

fn Surroundings.allows(
  self,
  candidate: Candidate,
  ring: RingQuestion,
  edit answers: Answers,
) -> Bool {
  match candidate {
    :member(node) => @ask(:node(node), ring.member, edit answers)
    :ring(nodes) => @holds_all(nodes, ring.having, edit answers)
  }
}

fn Surroundings.holds_all(
  self,
  ring: [Node],
  having: [HoldingQuestion],
  edit answers: Answers,
) -> Bool {
  for holding in having {
    holds = match holding {
      :nodes(count, question) =>
        count.allows(ring.count(node => @ask(:node(node), question, edit answers)))
      :edges(count, question) => {
        edges = List.filled_by(ring.size, i => edge_between(ring[i], ring[(i + 1) % ring.size]))
        count.allows(edges.count(edge => @ask(edge, question, edit answers)))
      }
    }

    if not holds { return false }
  }

  true
}

fn Surroundings.wanted(self, ring: RingQuestion) -> Wanted {
  Wanted {
    least: ring.least,
    most: ring.most else @graph.node_count(),
    enough: enough_for(ring.count),
  }
}

// There may be far too many rings to list, so a search is for just enough to settle the count.
fn enough_for(count: Count) -> Int {
  if count.most is some(most) { most + 1 } else { count.least }
}

fn Surroundings.tally(
  self,
  node: Node,
  neighbors: NeighborQuestion,
  edit answers: Answers,
) -> Size {
  links = @graph.links_of(node)
  if neighbors.counts_all() { return links.size }
  links.count(link => @counts(node, link, neighbors, edit answers))
}

// Whether a count includes the neighbor that this edge leads to.
pub fn Surroundings.counts(
  self,
  node: Node,
  link: Link,
  neighbors: NeighborQuestion,
  edit answers: Answers,
) -> Bool {
  link.is_via(neighbors.via)
    and @ask(:node(link.to), neighbors.neighbor, edit answers)
    and @ask(edge_between(node, link.to), neighbors.edge, edit answers)
}
