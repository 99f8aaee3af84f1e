import random
import /tests/worlds { random_test }

test "a question gives back the test that it was made from" (seed: u64) {
  var rng = random.new(seed)
  changing = Set.of([Test.matches("a")])
  var planner = Planner.new(changing)
  for _ in 0..20 {
    test = random_test(edit rng, ["a", "b"], 4)
    expect planner.question(test).test() == test
  }
}
