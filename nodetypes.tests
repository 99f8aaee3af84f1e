// The basics of the package, by example. tests/ has a file for each larger topic.
import ./tests/support { row, rule, sample, types }

test "a node is typed, ambiguous or untyped" {
  typing = assign(
    RuleSet.new([
      rule("carbon", :label("C")),
      rule("end", :neighbors(NeighborCount { least: 1, most: 1 })),
      rule("oxygen", :label("O")),
    ]),
    sample(),
  )

  expect typing.type_of(0) == "carbon" and typing.type_of(1) == "end"
  expect typing.type_of(3) is none and typing.type_of(4) is none
  expect typing.ambiguous_nodes() == [3] and typing.untyped_nodes() == [4]
  expect typing.reports[3].verdict is :ambiguous(rivals)
    and rivals.map(rival => rival.name) == ["end", "oxygen"]
}

test "a graph may be empty, and so may the rules" {
  expect assign(RuleSet.new([rule("all", :anything)]), Graph.new()).reports.is_empty()
  expect assign(RuleSet.new([]), sample()).untyped_nodes() == [0, 1, 2, 3, 4]
}

test "a rule with no patterns matches no node" {
  rules = RuleSet.new([Rule { name: "a", patterns: [] }, rule("b", :unless(:matches("a")))])
  expect assign(rules, row("C")).type_of(0) == "b"
}

test "rules can be written as text" {
  text = """
    rule carbonyl = C and 1 neighbor(via double O) and 0 to 2 neighbors(H)
    rule end = H | not C and 1+ neighbors
    """

  expect types(text, sample()) == "carbonyl end end end -"
}

test "a label or a name has to be exactly the one that's asked for" {
  expect types("rule a = C", row("C Cl c CC")) == "a - - -"
  expect types("rule a = Cl", row("C Cl CL")) == "- a -"
  text = "rule c = x  rule cl = y  rule C = z  rule d = matches c  rule e = type cl"
  expect types(text, row("x y z")) == "c/d cl/e C"
  var pair = Graph.of(["x", "x"], [])
  pair.connect(0, 1, "double")
  via = each("d", "Double", "doubled", `""`)
  expect types("rule a = x with (via {via} x) | 1 neighbor(via {via} x)", pair) == "- -"
}

test "a rule sees the finished answers of rules that are written after it" {
  text = """
    rule far = any and not matches near and not matches pump
    rule near = any with (type pump)
    rule pump = P
    """

  expect types(text, row("P x x x P")) == "pump near far near pump"
}

test "an ambiguous node has each of its rivals, for the rules that ask" {
  expect types("rule a = x  rule b = x  rule c = y with (type a and type b)", row("x y")) == "a/b c"
}

test "a helper names a pattern for other rules, and is nobody's rival" {
  text = """
    helper beside_oxygen = C with (O)
    rule carbon = C
    rule plain_h = H with (not matches beside_oxygen)
    """

  graph = row("H C O C C H")
  expect types(text, graph) == "- carbon - carbon carbon plain_h"
  expect assign(RuleSet.parse(text), graph).reports[1].helpers.map(found => found.name)
    == ["beside_oxygen"]
}

const fixed_rules: RuleSet = RuleSet.parse("rule a = not H") catch _ { panic("the rule is sound") }

test "a rule set can be a constant" {
  expect assign(fixed_rules, sample()).untyped_nodes() == [1, 2]
}
