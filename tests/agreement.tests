// Compares the package with the model, on random graphs and rules.
import nodetypes { Count, NeighborCount, Pattern, Ring }
import random
import ./comparison { expect_agreement }
import ./support { only }
import ./worlds {
  random_count, random_edge_test, random_holding, random_rules, random_rules_with_fallbacks,
  random_tree, random_world,
}

test "any sound rules give the model's types" (seed: u64) {
  var rng = random.new(seed)
  for _ in 0..10 {
    expect_agreement(random_world(edit rng), random_rules(edit rng))
  }
}

test "rules with fallbacks give the model's types" (seed: u64) {
  var rng = random.new(seed)
  for _ in 0..10 {
    expect_agreement(random_world(edit rng), random_rules_with_fallbacks(edit rng))
  }
}

test "a large pattern is found exactly where the model finds it" (seed: u64) {
  var rng = random.new(seed)
  for places in 3..=8 {
    expect_agreement(random_world(edit rng), only(random_tree(edit rng, places)))
  }
}

test "a ring is found exactly where the model finds it" (seed: u64) {
  var rng = random.new(seed)
  world = random_world(edit rng)
  for least in 3..=7 {
    ring = Ring { least, most: least + rng.below(2) }
    expect_agreement(world, only(Pattern { test: :ring(ring) }))
  }
}

test "a node has just as many rings as the model counts" (seed: u64) {
  var rng = random.new(seed)
  world = random_world(edit rng)
  least = rng.between(3, 5)
  most: Size? = if rng.chance(0.5) { least + rng.below(2) } else { none }
  for number in 0..8 {
    ring = Ring { least, most, count: Count { least: number, most: number } }
    expect_agreement(world, only(Pattern { test: :ring(ring) }))
  }
}

test "rings of any size hold just what the model says" (seed: u64) {
  var rng = random.new(seed)
  world = random_world(edit rng)
  for _ in 0..10 {
    having = List.filled_by(rng.between(1, 2), _ => random_holding(edit rng, [], 1))
    ring = Ring { least: 3, most: none, count: random_count(edit rng), having }
    expect_agreement(world, only(Pattern { test: :ring(ring) }))
  }
}

test "just the edges that the model says pass a test, from either end" (seed: u64) {
  var rng = random.new(seed)
  world = random_world(edit rng)
  edge = random_edge_test(edit rng, [], 2)
  for number in 0..8 {
    count = NeighborCount { least: number, most: number, edge }
    expect_agreement(world, only(Pattern { test: :neighbors(count) }))
  }
}
