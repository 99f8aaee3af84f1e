// Finds the facts by which a node or an edge passed a test, for a match's evidence.
import ./answers { Answers, Subject }
import ./evidence { Fact, Neighbors }
import ./graphs { Node }
import ./questions { NeighborQuestion, Question, RingQuestion }
import ./runs { Runs }
import ./stated_tests { StatedTests }
import ./surroundings { Surroundings, asks_for_any_loop }

// One serves a whole graph, so that its nodes can share the tests that are stated, and the search
// for a long ring.
pub type FactFinder { stated: StatedTests, runs: Runs }

pub fn FactFinder.new() -> FactFinder { FactFinder { stated: StatedTests.new(), runs: Runs.new() } }

// Returns the reasons that a node or an edge passes a test. It has to pass.
pub fn FactFinder.facts(
  edit self,
  around: Surroundings,
  subject: Subject,
  question: Question,
  edit answers: Answers,
) -> List<Fact> {
  match question {
    :anything => []
    :label(label) => [:label(label)]
    :neighbors(neighbors) => [@count_fact(around, subject.as_node(), neighbors, edit answers)]
    :ring(ring) if ring.count.is_only_maximum() => [:few_rings(@stated.ring_test(ring))]
    :ring(ring) if asks_for_any_loop(ring) => [
      :ring(@any_ring(around, subject, ring, edit answers)),
    ]
    :ring(ring) => around.counted_rings(subject, ring, edit answers).map(nodes => Fact.ring(nodes))
    :has_type(name) => [:has_type(name)]
    :matches(name) => [:matches(name)]
    :unless(inner) => [:unmet(@stated.test(inner))]
    :all_of(questions) => questions.flat_map(inner => @facts(around, subject, inner, edit answers))
    :any_of(questions) => {
      passed = questions.first_where(inner => around.ask(subject, inner, edit answers))
        else panic("it passed one")
      @facts(around, subject, passed, edit answers)
    }
    :kept(_, inner) => @facts(around, subject, inner, edit answers)
  }
}

fn FactFinder.count_fact(
  edit self,
  around: Surroundings,
  node: Node,
  neighbors: NeighborQuestion,
  edit answers: Answers,
) -> Fact {
  links = around.graph.links_of(node)
  if neighbors.counts_all() { return :degree(links.size) }

  // Under a maximum, a neighbor that counts now may stop counting as a type spreads. Those that
  // don't count never start to, so they're the evidence that stays true.
  is_maximum = neighbors.count.is_only_maximum()
  nodes = links.filter_map(link => {
    if around.counts(node, link, neighbors, edit answers) != is_maximum { link.to } else { none }
  })

  listed = Neighbors {
    nodes,
    test: @stated.test(neighbors.neighbor),
    via: neighbors.via,
    edge: @stated.edge_test(neighbors.edge),
  }

  if is_maximum { :uncounted(listed) } else { :counted(listed) }
}

// The evidence for a test that asks for any loop. A node's ring leaves by its first edge that's on
// one.
fn FactFinder.any_ring(
  edit self,
  around: Surroundings,
  subject: Subject,
  ring: RingQuestion,
  edit answers: Answers,
) -> List<Node> {
  Surroundings { graph, blocks, .. } = around
  (from, to) = match subject {
    :edge(from, to) => (from, to)
    :node(node) => {
      exit = graph.links_of(node).first_where(link => blocks.of_edge(node, link.to) is not none)
      (node, exit?.to else panic("the node is on a loop"))
    }
  }

  if @runs.ring_along(from, to) is some(kept) { return kept }
  var rings = around.counted_rings(subject, ring, edit answers)
  found = rings.pop() else panic("a loop has a ring")
  @runs.keep(graph, blocks, found)
  found
}
