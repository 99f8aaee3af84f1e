import ./reading { read_rules }

fn read_back(text: Str) -> Test { read_rules("rule a = {text}")[0].patterns[0].test }

test "a test is written as it was read" {
  text = each(
    `not (C or "not") and (type a or not matches "b c")`,
    "1 neighbor or 2+ neighbors(H or F) or 0 to 1 neighbors(via double any)",
    "ring 3 and ring 5 to 6 (C and 3 neighbors)",
  )

  expect test_text(read_back(text)) == text
}

test "any label reads back the same" (label: Text) {
  expect read_back(test_text(:label(label))) == :label(label)
}

expect fact_text(:ring([3, 2, 1])) == "ring [3, 2, 1]"
expect test_text(:all_of([])) == "any" and test_text(:any_of([])) == "not any"
