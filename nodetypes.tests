import ./tests/support { row, rule, sample, types }

test "a node is typed, ambiguous or untyped" {
  typing = assign(
    RuleSet.new([
      rule("carbon", :label("C")),
      rule("end", :neighbors(NeighborCount { least: 1, most: 1 })),
      rule("oxygen", :label("O")),
    ]),
    sample(),
  )

  expect typing.type_of(0) == "carbon" and typing.type_of(1) == "end"
  expect typing.type_of(3) is none and typing.type_of(4) is none
  expect typing.ambiguous_nodes() == [3] and typing.untyped_nodes() == [4]
  expect typing.reports[3].verdict is :ambiguous(rivals)
    and rivals.map(rival => rival.name) == ["end", "oxygen"]
}

test "the evidence has a fact for each part of the test that was needed" {
  hydrogens = NeighborCount { least: 2, most: none, test: :label("H") }
  double_bonds = NeighborCount { least: 1, most: 1, via: "double" }
  carbonyl = rule("carbonyl", :all_of([
    :any_of([:label("Si"), :label("C")]),
    :neighbors(NeighborCount { least: 0, most: 3 }),
    :neighbors(hydrogens),
    :neighbors(double_bonds),
    :unless(:label("N")),
  ]))

  facts: List<Fact> = [
    :label("C"),
    :degree(3),
    :counted(Neighbors { nodes: [1, 2], test: Frozen.of(:label("H")), via: none }),
    :counted(Neighbors { nodes: [3], test: Frozen.of(:anything), via: "double" }),
    :unmet(Frozen.of(:label("N"))),
  ]

  typing = assign(RuleSet.new([carbonyl]), sample())
  expect typing.reports[0].verdict is :typed(found)
    and found.evidence == [Finding { node: 0, facts }]
}

test "a graph may be empty, and so may the rules" {
  expect assign(RuleSet.new([rule("all", :anything)]), Graph.new()).reports.is_empty()
  expect assign(RuleSet.new([]), sample()).untyped_nodes() == [0, 1, 2, 3, 4]
}

test "rules can be written as text" {
  text = """
    rule carbonyl = C and 1 neighbor(via double O) and 0 to 2 neighbors(H)
    rule end = H | not C and 1+ neighbors
    """

  expect types(text, sample()) == "carbonyl end end end -"
}

test "an override applies only where its rule matches, and is reported" {
  text = """
    rule atom = any
    rule carbon overrides atom = C
    rule center overrides atom, carbon = 2+ neighbors
    rule oxygen overrides atom = O
    """

  expect types(text, sample()) == "center atom atom oxygen atom"
  overridden = assign(RuleSet.parse(text), sample()).reports[0].overridden
  expect overridden.map(each => "{each.loser.name}<{each.winners.join(",")}")
    == ["atom<carbon,center", "carbon<center"]
}

test "overrides don't chain, but an overridden rule still overrides" {
  text = """
    rule a overrides b = all or ends
    rule b overrides c = all
    rule c = any
    """

  expect types(text, Graph.of(["all", "ends"], [])) == "a a/c"
}

test "a ring is its own evidence" {
  // Two triangles meet at node 2, and one of them has an oxygen.
  bow = Graph.of(["C", "C", "C", "C", "O"], [(0, 1), (1, 2), (2, 0), (2, 3), (3, 4), (4, 2)])
  text = "rule plain overrides other = ring 3 (C)  rule other = ring 3 to 6"
  expect types(text, bow) == "plain plain plain other other"
  expect assign(RuleSet.parse(text), bow).reports[4].verdict is :typed(found)
    and found.evidence == [Finding { node: 4, facts: [:ring([4, 3, 2])] }]
}

test "the evidence says which pattern fitted, and which node took each place" {
  text = "rule aldehyde_h = N | H with (C with (via double O, any))"
  expect types(text, sample()) == "- aldehyde_h aldehyde_h - -"
  evidence: List<Finding> = [
    Finding { node: 2, facts: [:label("H")] },
    Finding { node: 0, facts: [:label("C")], beside: 2 },
    Finding { node: 3, facts: [:label("O")], beside: 0, via: "double" },
    Finding { node: 1, facts: [], beside: 0 },
  ]

  expect assign(RuleSet.parse(text), sample()).reports[2].verdict is :typed(found)
    and (found.name, found.rule, found.pattern) == ("aldehyde_h", 0, 1)
    and found.evidence == evidence
}

test "a label or a name has to be exactly the one that's asked for" {
  expect types("rule a = C", row("C Cl c CC")) == "a - - -"
  expect types("rule a = Cl", row("C Cl CL")) == "- a -"
  text = "rule c = x  rule cl = y  rule C = z  rule d = matches c  rule e = type cl"
  expect types(text, row("x y z")) == "c/d cl/e C"
  var pair = Graph.of(["x", "x"], [])
  pair.connect(0, 1, "double")
  via = each("d", "Double", "doubled", `""`)
  expect types("rule a = x with (via {via} x) | 1 neighbor(via {via} x)", pair) == "- -"
}

test "a rule sees the finished answers of rules that are written after it" {
  text = """
    rule far = any and not matches near and not matches pump
    rule near = any with (type pump)
    rule pump = P
    """

  expect types(text, row("P x x x P")) == "pump near far near pump"
}

test "type asks what survives, and matches asks what matched" {
  text = """
    rule by_type = x with (type valve)
    rule by_match = y with (matches valve)
    rule valve = V
    rule end_valve overrides valve = matches valve and 1 neighbor
    """

  expect types(text, row("V x y V")) == "end_valve - by_match end_valve"
  expect types(text, row("x V y")) == "by_type valve by_match"
}

test "an ambiguous node has each of its rivals, for the rules that ask" {
  expect types("rule a = x  rule b = x  rule c = y with (type a and type b)", row("x y")) == "a/b c"
}

test "a type may spread by depending on itself, but never appears from nothing" {
  text = "rule wet = source | pipe with (type wet)"
  expect types(text, row("pipe pipe source pipe shut pipe pipe")) == "wet wet wet wet - - -"
  in_turn = "rule even = source | pipe with (type odd)  rule odd = pipe with (type even)"
  expect types(in_turn, row("source pipe pipe pipe")) == "even odd even odd"
}

test "a type spreads across the whole of a pattern or a ring" {
  expect types("rule a = s | x with (o with (type a))", row("x o x o s")) == "a - a - a"
  var hexagon = row("s o o x o o")
  hexagon.connect(0, 5)
  expect types("rule a = s | x and ring 6 (not s or type a)", hexagon) == "a - - a - -"
}

test "a type spreads across the largest ring that a range allows" {
  var octagon = row("z x x x y x x x")
  octagon.connect(0, 7)
  octagon.connect(4, octagon.add_node("s"))
  text = "rule a = s | y with (matches a) | z and ring 3 to 8 (not y or matches a)"
  expect types(text, octagon) == "a - - - a - - - a"
}

test "a rule may need a type to be gone, and take it away itself" {
  text = """
    rule dry = pipe or shut
    rule wet overrides dry = source | pipe with (not type dry)
    """

  expect types(text, row("source pipe pipe pipe shut pipe pipe")) == "wet wet wet wet dry dry dry"
}

test "dead ends are found from their tips inward, and the evidence stays true" {
  // A triangle, with a road of three more nodes that leads nowhere.
  var town = row("x x x x x x")
  town.connect(0, 2)
  text = "rule dead_end = 0 to 1 neighbors(not type dead_end)"
  expect types(text, town) == "- - - dead_end dead_end dead_end"
  beyond = Neighbors { nodes: [5], test: Frozen.of(:unless(:has_type("dead_end"))), via: none }
  expect assign(RuleSet.parse(text), town).reports[4].verdict is :typed(found)
    and found.evidence == [Finding { node: 4, facts: [:uncounted(beyond)] }]
}

test "a helper names a pattern for other rules, and is nobody's rival" {
  text = """
    helper beside_oxygen = C with (O)
    rule carbon = C
    rule plain_h = H with (not matches beside_oxygen)
    """

  graph = row("H C O C C H")
  expect types(text, graph) == "- carbon - carbon carbon plain_h"
  expect assign(RuleSet.parse(text), graph).reports[1].helpers.map(found => found.name)
    == ["beside_oxygen"]
}

test "a report can be put into words" {
  text = """
    helper light = H or C
    rule atom = 1+ neighbors
    rule carbonyl overrides atom = matches light and 2 neighbors(H) with (via double O, any)
    rule bare overrides atom = O and not ring 3 to 6 and 0 neighbors(H)
    rule "=O" overrides atom = O with (type carbonyl)
    """

  typing = assign(RuleSet.parse(text), sample())
  expect typing.explain(0) == """
    node 0 has type carbonyl
      carbonyl matches
        node 0: matches light, neighbors [1, 2] pass (H)
        node 3 beside 0 via double: O
        node 1 beside 0
      atom is overridden by carbonyl
        node 0: 3 neighbors
      light matches as a helper
        node 0: C
    """

  expect typing.explain(3) == """
    node 3 is ambiguous: bare or "=O"
      bare matches
        node 3: O, not ring 3 to 6, neighbors [0] fail (H)
      "=O" matches
        node 3: O
        node 0 beside 3: type carbonyl
      atom is overridden by bare, "=O"
        node 3: 1 neighbor
    """

  expect typing.explain(4) == "node 4 has no type"
}

test "a long list is stated in full, in words and as data" {
  metals = List.filled_by(70, at => "M{at}")
  list = metals.join(" or ")
  typing = assign(RuleSet.parse("rule a = not ({list})"), Graph.of(["pipe", "M69"], [(0, 1)]))
  expect typing.untyped_nodes() == [1]
  expect typing.explain(0) == "node 0 has type a\n  a matches\n    node 0: not ({list})"
  expect typing.reports[0].verdict is :typed(found)
    and found.evidence[0].facts is [:unmet(stated)]
    and stated.value == :any_of(metals.map(metal => Test.label(metal)))
}

const fixed_rules: RuleSet = RuleSet.parse("rule a = not H") catch _ { panic("the rule is sound") }

test "a rule set can be a constant" {
  expect assign(fixed_rules, sample()).untyped_nodes() == [1, 2]
}
