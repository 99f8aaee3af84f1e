// Keeps what evidence has stated, for other nodes' evidence to share. That's one copy of each test,
// and some long rings. A rule set can't keep the tests, since then it couldn't be a constant.
import ./rules { EdgeTest, Ring, Test }
import ./runs { Runs }

pub type Statements {
  tests: Map<Test, Frozen<Test>>,
  edge_tests: Map<EdgeTest, Frozen<EdgeTest>>,
  rings: Map<Ring, Frozen<Ring>>,
  pub runs: Runs,
}

pub fn Statements.new() -> Statements {
  Statements { tests: Map(), edge_tests: Map(), rings: Map(), runs: Runs.new() }
}

pub fn Statements.of_test(edit self, test: Test) -> Frozen<Test> {
  @tests.get_or_insert_by(test, () => Frozen.of(copy test))
}

pub fn Statements.of_edge_test(edit self, test: EdgeTest) -> Frozen<EdgeTest> {
  @edge_tests.get_or_insert_by(test, () => Frozen.of(copy test))
}

pub fn Statements.of_ring(edit self, ring: Ring) -> Frozen<Ring> {
  @rings.get_or_insert_by(ring, () => Frozen.of(copy ring))
}
