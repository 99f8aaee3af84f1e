import /tests/support { parsed }

fn complaint(text: Str) -> Text {
  _ = read_rules(text) catch e { return "{e.line}:{e.column} {e.message}" }
  "accepted"
}

test "rules have names and alternatives, and may be laid out freely" {
  text = """
    # Halogens.
    rule light = F
               | Cl  # The two lightest.
    rule "any other"=any
    """

  light: List<Pattern> = [Pattern { test: :label("F") }, Pattern { test: :label("Cl") }]
  expect read_rules(text) == [
    Rule { name: "light", patterns: light },
    Rule { name: "any other", patterns: [Pattern { test: :anything }] },
  ]

  expect read_rules(" # Nothing.").is_empty()
}

test "not binds tightest, then and, then or" {
  expect parsed("a or not b and c") == parsed("a or ((not b) and c)")
  expect parsed("not a and (b or c)")
    == :all_of([:unless(:label("a")), :any_of([:label("b"), :label("c")])])
}

test "a count is a number, a range or a minimum" {
  expect parsed("1 neighbor") == :neighbors(NeighborCount { least: 1, most: 1 })
  expect parsed("2 to 3 neighbors") == :neighbors(NeighborCount { least: 2, most: 3 })
  expect parsed("2+ neighbors(via double O)")
    == :neighbors(NeighborCount { least: 2, most: none, test: :label("O"), via: "double" })
}

test "a ring has a size or a range, and may have a test for its nodes" {
  expect parsed("ring 3") == :ring(Ring { least: 3, most: 3 })
  expect parsed("ring 5 to 6 (C)") == :ring(Ring { least: 5, most: 6, test: :label("C") })
  expect complaint("rule a = ring 2 to 6") == "1:15 a ring has at least 3 nodes"
}

test "rings may be counted, and their size may be open" {
  expect parsed("ring 6") == parsed("1+ rings 6") and parsed("2 ring 6") == parsed("2 rings 6")
  expect parsed("1 to 2 rings 3+ (C)")
    == :ring(Ring { least: 3, most: none, test: :label("C"), count: Count { least: 1, most: 2 } })
  expect complaint("rule a = 2 rings") == "1:17 expected a number"
  expect complaint("rule a = 2 rings 2") == "1:18 a ring has at least 3 nodes"
  expect complaint("rule a = 3 to 2 rings 6") == "1:15 no number is in the range 3 to 2"
  expect complaint("rule a = rings 6") == `1:16 expected "rule", "helper" or "fallback"`
}

test "having takes one or more counts, each with a test" {
  having: List<Holding> = [
    :nodes(Count { least: 1, most: 1 }, :label("N")),
    :nodes(Count { least: 2, most: none }, :anything),
  ]

  expect parsed("ring 6 having (1 nodes(N), 2+ node(any))")
    == :ring(Ring { least: 6, most: 6, having })
  expect complaint("rule a = ring 6 having ()") == "1:25 expected a number"
  expect complaint("rule a = ring 6 having (2 nodes)").starts_with("1:32 expected")
  expect complaint("rule a = ring 6 having (2 neighbors(C))").starts_with(`1:27 expected "nodes"`)
  expect complaint("rule a = 2 nodes(C)").starts_with(`1:12 expected "neighbors" or "rings"`)
}

test "an edge test can only ask about nodes inside a ring" {
  edge: EdgeTest = :all_of([:label("double"), :unless(parsed("ring 3+ (type a or 2 neighbors)"))])
  expect parsed("1 neighbor(via (double and not ring 3+ (type a or 2 neighbors)) O)")
    == :neighbors(NeighborCount { least: 1, most: 1, test: :label("O"), edge })
  question = each("matches a", "type a", "2 neighbors")
  message = "this asks about a node, and an edge only has a label and rings"
  expect complaint("rule a = 1 neighbor(via ({question}) any)") == "1:26 {message}"
  expect complaint("rule a = ring 6 having (1 edge(x or not ({question})))") == "1:42 {message}"
  expect EdgeTest.of(parsed("x or not {question}")) is none
}

test "branches belong to the whole test before them" {
  oxygen = Branch { pattern: Pattern { test: :label("O") }, via: "double" }
  expect read_rules("rule a = C or S with (via double O)")[0].patterns
    == [Pattern { test: parsed("C or S"), branches: [oxygen] }]
  expect complaint("rule a = C with (H) or N").starts_with(`1:21 tests go before "with"`)
}

test "any text can be a label" {
  expect parsed("nothing") == :label("nothing") and parsed(`"not"`) == :label("not")
  expect parsed(`"3\" # Straße\\"`) == :label(`3" # Straße\`)
}

test "an error says where and why" {
  expect complaint("a = C") == `1:1 expected "rule", "helper" or "fallback"`
  expect complaint("rule a = C N") == `1:12 expected "rule", "helper" or "fallback"`
  expect complaint("rule a =\n  C and") == "2:8 expected a label or a test"
  expect complaint("rule ring = C")
    == `1:6 expected a name, and "ring" is only one if it's in quotes`
  expect complaint("rule a = 3 to 2 neighbors") == "1:15 no number is in the range 3 to 2"
  expect complaint("rule a = 3 to neighbors") == "1:15 expected a number"
  expect complaint("rule a = 99999999999999999 neighbors") == "1:10 this number is too large"
  expect complaint("rule a = 13C").starts_with(`1:12 expected "neighbors"`)
  expect complaint(`rule a = "C`) == "1:10 this quote is never closed"
  expect complaint(`rule a = "\n"`) == "1:12 expected a quote or a backslash after the backslash"
}

test "deep nesting is refused before it can overflow the stack" {
  opener = each(
    "(",
    "not ",
    "1 neighbor(",
    "ring 3 (",
    "ring 3 having (1 node(",
    "ring 3 having (1 edge(",
    "C with (",
  )
  expect complaint("rule a = {opener.repeat(100_000)}").ends_with("nested more than 100 deep")
  expect parsed("{"(".repeat(100)}C{")".repeat(100)}") == :label("C")
}
