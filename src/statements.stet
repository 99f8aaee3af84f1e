// Keeps one copy of each test that evidence states, for all of its nodes to share. A rule set can't
// keep them, since then it couldn't be a constant.
import ./rules { EdgeTest, Ring, Test }

pub type Statements {
  tests: Map<Test, Frozen<Test>>,
  edge_tests: Map<EdgeTest, Frozen<EdgeTest>>,
  rings: Map<Ring, Frozen<Ring>>,
}

pub fn Statements.new() -> Statements {
  Statements { tests: Map(), edge_tests: Map(), rings: Map() }
}

pub fn Statements.of_test(edit self, test: Test) -> Frozen<Test> {
  @tests.get_or_insert_by(test, () => Frozen.of(copy test))
}

pub fn Statements.of_edge_test(edit self, test: EdgeTest) -> Frozen<EdgeTest> {
  @edge_tests.get_or_insert_by(test, () => Frozen.of(copy test))
}

pub fn Statements.of_ring(edit self, ring: Ring) -> Frozen<Ring> {
  @rings.get_or_insert_by(ring, () => Frozen.of(copy ring))
}
