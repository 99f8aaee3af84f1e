// Keeps one copy of each test that evidence has stated, for other nodes' evidence to share. A rule
// set can't keep them, since then it couldn't be a constant.
import ./questions { Question, RingQuestion }
import ./rules { EdgeTest, Ring, Test }

pub type StatedTests {
  tests: Map<Question, Frozen<Test>>,
  edge_tests: Map<Question, Frozen<EdgeTest>>,
  ring_tests: Map<RingQuestion, Frozen<Ring>>,
}

pub fn StatedTests.new() -> StatedTests {
  StatedTests { tests: Map(), edge_tests: Map(), ring_tests: Map() }
}

pub fn StatedTests.test(edit self, question: Question) -> Frozen<Test> {
  @tests.get_or_insert_by(question, () => Frozen.of(question.test()))
}

pub fn StatedTests.edge_test(edit self, question: Question) -> Frozen<EdgeTest> {
  @edge_tests.get_or_insert_by(question, () => Frozen.of(question.edge_test()))
}

pub fn StatedTests.ring_test(edit self, ring: RingQuestion) -> Frozen<Ring> {
  @ring_tests.get_or_insert_by(ring, () => Frozen.of(ring.test()))
}
