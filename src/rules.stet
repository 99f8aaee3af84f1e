// What a rule can say.

// Gives the type `name` to each node that fits one of the patterns, and takes away from those
// nodes the types in `overrides`.
pub data Rule { name: Text, patterns: List<Pattern>, overrides: List<Text> = [] }

// Fits a node that passes the test.
pub data Pattern { test: Test }

// A question about one node.
pub type Test =
  | anything
  | label(Text)
  | neighbors(NeighborCount)
  | unless(Test)
  | all_of(List<Test>)
  | any_of(List<Test>)

// How many of a node's neighbors pass a test, counting only edges labeled `via` if that's given.
pub data NeighborCount { least: Size, most: Size?, test: Test = :anything, via: Text? = none }
  where least <= (most else least)

pub fn NeighborCount.allows(self, count: Size) -> Bool { @least <= count <= (@most else count) }
