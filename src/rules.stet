// What a rule can say.

// Gives the type `name` to each node that fits one of the patterns, and takes away from those
// nodes the types in `overrides`.
pub data Rule { name: Text, patterns: List<Pattern>, overrides: List<Text> = [] }

// Fits a node that passes the test.
pub data Pattern { test: Test }

// A question about one node.
pub type Test =
  | anything
  | label(Text)
  | neighbors(NeighborCount)
  | ring(Ring)
  | unless(Test)
  | all_of(List<Test>)
  | any_of(List<Test>)

// How many of a node's neighbors pass a test, counting only edges labeled `via` if that's given.
pub data NeighborCount { least: Size, most: Size?, test: Test = :anything, via: Text? = none }
  where least <= (most else least)

pub fn NeighborCount.allows(self, count: Size) -> Bool { @least <= count <= (@most else count) }

// A closed path through the node, with no edge across it. It has `least` to `most` nodes, and all
// of them pass the test.
pub data Ring { least: Size, most: Size, test: Test = :anything } where 3 <= least <= most
