// Keeps what evidence has stated, for other nodes' evidence to share. That's one copy of each test,
// and some long rings. A rule set can't keep the tests, since then it couldn't be a constant.
import ./questions { Question, RingQuestion }
import ./rules { EdgeTest, Ring, Test }
import ./runs { Runs }

pub type Statements {
  tests: Map<Question, Frozen<Test>>,
  edge_tests: Map<Question, Frozen<EdgeTest>>,
  rings: Map<RingQuestion, Frozen<Ring>>,
  pub runs: Runs,
}

pub fn Statements.new() -> Statements {
  Statements { tests: Map(), edge_tests: Map(), rings: Map(), runs: Runs.new() }
}

pub fn Statements.of_test(edit self, question: Question) -> Frozen<Test> {
  @tests.get_or_insert_by(question, () => Frozen.of(question.test()))
}

pub fn Statements.of_edge_test(edit self, question: Question) -> Frozen<EdgeTest> {
  @edge_tests.get_or_insert_by(question, () => Frozen.of(question.edge_test()))
}

pub fn Statements.of_ring(edit self, ring: RingQuestion) -> Frozen<Ring> {
  @rings.get_or_insert_by(ring, () => Frozen.of(ring.test()))
}
