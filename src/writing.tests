import random { Rng }
import /tests/support { parsed }
import /tests/worlds { random_count }

test "a test is written as it was read" {
  text = each(
    `not (C or "not") and (type a or not matches "b c")`,
    "1 neighbor or 2+ neighbors(H or F) or 0 to 1 neighbors(via double any)",
    "ring 3 and ring 5 to 6 (C and 3 neighbors)",
    "ring 3+ or 1 ring 6 or 2+ rings 3+ (C) or 0 to 1 rings 5 to 6",
    "ring 6 (C or N) having (1 node(N), 0 to 2 nodes(not type a))",
    `ring 6 having (2 edges(double or ""), 1 edge(not 2 rings 6 (matches a)))`,
    "2 neighbors(via (double and not ring 3+) any) or 1 neighbor(via (double) O)",
  )

  expect test_text(parsed(text)) == text
}

test "any label reads back the same" (label: Text) {
  expect parsed(test_text(:label(label))) == :label(label)
}

const awkward_words: List<Text> = ["C", "not", "via", "3-way", "", "a b", `"\`, "#", "Straße"]

fn random_word(edit rng: Rng) -> Text { awkward_words[rng.below(awkward_words.size)] }

fn random_holding(edit rng: Rng, depth: Int) -> Holding {
  count = random_count(edit rng)
  if rng.chance(0.5) { return :nodes(count, random_test(edit rng, depth)) }
  :edges(count, random_edge_test(edit rng, depth))
}

fn random_edge_test(edit rng: Rng, depth: Int) -> EdgeTest {
  EdgeTest.of(random_test(edit rng, depth)) else random_edge_test(edit rng, depth)
}

// An `and` or an `or` has at least two parts, as one that's read does.
fn random_test(edit rng: Rng, depth: Int) -> Test {
  least = rng.below(12)
  match rng.below(if depth > 0 { 9 } else { 4 }) {
    0 => :anything
    1 => :label(random_word(edit rng))
    2 => :has_type(random_word(edit rng))
    3 => :matches(random_word(edit rng))
    4 => {
      has_label = rng.chance(0.5)
      :neighbors(NeighborCount {
        least,
        most: if rng.chance(0.7) { least + rng.below(3) } else { none },
        test: random_test(edit rng, depth - 1),
        via: if has_label { random_word(edit rng) } else { none },
        edge: if has_label { :anything } else { random_edge_test(edit rng, depth - 1) },
      })
    }
    5 => :ring(Ring {
      least: least + 3,
      most: if rng.chance(0.7) { least + rng.between(3, 5) } else { none },
      test: random_test(edit rng, depth - 1),
      count: random_count(edit rng),
      having: List.filled_by(rng.below(3), _ => random_holding(edit rng, depth - 1)),
    })
    6 => :unless(random_test(edit rng, depth - 1))
    7 => :all_of(List.filled_by(rng.between(2, 5), _ => random_test(edit rng, depth - 1)))
    else => :any_of(List.filled_by(rng.between(2, 5), _ => random_test(edit rng, depth - 1)))
  }
}

test "any test reads back the same" (seed: u64) {
  var rng = random.new(seed)
  for _ in 0..10 {
    test = random_test(edit rng, 3)
    expect parsed(test_text(test)) == test
  }
}

expect fact_text(:ring([3, 2, 1])) == "ring [3, 2, 1]"
expect test_text(:all_of([])) == "any" and test_text(:any_of([])) == "not any"

expect test_text(:neighbors(NeighborCount { least: 1, most: 1, via: "a", edge: parsed("b or c") }))
  == "1 neighbor(via (a and (b or c)) any)"
