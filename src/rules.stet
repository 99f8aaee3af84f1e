// What a rule can say.

// Gives the type `name` to each node that fits one of the patterns, and takes away from those
// nodes the types in `overrides`. A helper gives no type, and is only there for other rules to ask
// whether it matches. A fallback only matches nodes that no ordinary rule does.
pub data Rule {
  name: Text,
  patterns: List<Pattern>,
  overrides: List<Text> = [],
  is_helper: Bool = false,
  is_fallback: Bool = false,
}

// Whether it would be written with `rule`.
pub fn Rule.is_ordinary(self) -> Bool { not @is_helper and not @is_fallback }

// Fits a node that passes the test and has a neighbor that fits each branch. No node is used twice
// in one pattern, however deep its branches go.
pub data Pattern { test: Test, branches: List<Branch> = [] }

// A pattern has a place for its own node, and then those of each branch in turn.
pub spec fn Pattern.place_count(self) -> Int {
  claim result >= 1

  1 + @branches.sum(branch => branch.pattern.place_count())
}

// How many of the pattern's places come before those of one of its branches.
pub spec fn Pattern.places_before(self, branch: Int) -> Int {
  require 0 <= branch <= @branches.size
  claim result >= 1

  1 + @branches[..branch].sum(earlier => earlier.pattern.place_count())
}

// The edge to the neighbor has to pass `edge`, and have the label `via` if that's given.
pub data Branch { pattern: Pattern, via: Text? = none, edge: EdgeTest = :anything }

// A question about one node. Its answer is the same wherever in a pattern the node is.
pub type Test =
  | anything
  | label(Text)
  | neighbors(NeighborCount)
  | ring(Ring)
  | has_type(Text)  // That rule matches the node, and none that overrides it does.
  | matches(Text)   // That rule matches the node, whether or not it's overridden there.
  | unless(Test)
  | all_of(List<Test>)
  | any_of(List<Test>)

// A question about an edge, where a label is the edge's, and a ring has to run along it.
pub type EdgeTest = Test where suits_an_edge(it)

pub fn suits_an_edge(test: Test) -> Bool {
  match test {
    :anything | :label(_) | :ring(_) => true
    :neighbors(_) | :has_type(_) | :matches(_) => false
    :unless(inner) => suits_an_edge(inner)
    :all_of(tests) | :any_of(tests) => tests.all(inner => suits_an_edge(inner))
  }
}

// How many of a node's neighbors pass a test. The edge to each has to pass `edge`, and have the
// label `via` if that's given.
pub data NeighborCount {
  least: Size,
  most: Size?,
  test: Test = :anything,
  via: Text? = none,
  edge: EdgeTest = :anything,
} where least <= (most else least)

pub fn NeighborCount.counts_all(self) -> Bool {
  @test is :anything and @via is none and @edge is :anything
}

pub fn NeighborCount.range(self) -> Count { Count { least: @least, most: @most } }

// How many of something there have to be.
pub data Count { least: Size, most: Size? } where least <= (most else least)

pub fn Count.allows(self, number: Size) -> Bool { @least <= number <= (@most else number) }

pub fn Count.is_only_maximum(self) -> Bool { @least == 0 and @most is not none }

pub const one_or_more = Count { least: 1, most: none }

// How many rings go through a node, or along an edge. A ring is a closed path with no edge across
// it. It's counted if it has `least` to `most` nodes, all of them pass the test, and it holds all
// that's in `having`.
pub data Ring {
  least: Size,
  most: Size?,
  test: Test = :anything,
  count: Count = one_or_more,
  having: List<Holding> = [],
} where 3 <= least <= (most else least)

// How many of a ring's nodes, or of the edges around it, pass a test.
pub type Holding = nodes(Count, Test) | edges(Count, EdgeTest)
