// What a report says, as data and in words. evidence.tests has the model check random evidence.
import nodetypes { Fact, Finding, Graph, NeighborCount, Neighbors, RuleSet, Test, assign }
import ./support { rule, sample, types }

test "the evidence has a fact for each part of the test that was needed" {
  hydrogens = NeighborCount { least: 2, most: none, test: :label("H") }
  double_bonds = NeighborCount { least: 1, most: 1, via: "double" }
  carbonyl = rule("carbonyl", :all_of([
    :any_of([:label("Si"), :label("C")]),
    :neighbors(NeighborCount { least: 0, most: 3 }),
    :neighbors(hydrogens),
    :neighbors(double_bonds),
    :unless(:label("N")),
  ]))

  facts: List<Fact> = [
    :label("C"),
    :degree(3),
    :counted(Neighbors { nodes: [1, 2], test: Frozen.of(:label("H")), via: none }),
    :counted(Neighbors { nodes: [3], test: Frozen.of(:anything), via: "double" }),
    :unmet(Frozen.of(:label("N"))),
  ]

  typing = assign(RuleSet.new([carbonyl]), sample())
  expect typing.reports[0].verdict is :typed(found)
    and found.evidence == [Finding { node: 0, facts }]
}

test "a ring is its own evidence" {
  // Two triangles meet at node 2, and one of them has an oxygen.
  bow = Graph.of(["C", "C", "C", "C", "O"], [(0, 1), (1, 2), (2, 0), (2, 3), (3, 4), (4, 2)])
  text = "rule plain overrides other = ring 3 (C)  rule other = ring 3 to 6"
  expect types(text, bow) == "plain plain plain other other"
  expect assign(RuleSet.parse(text), bow).reports[4].verdict is :typed(found)
    and found.evidence == [Finding { node: 4, facts: [:ring([4, 3, 2])] }]
}

test "the evidence says which pattern fitted, and which node took each place" {
  text = "rule aldehyde_h = N | H with (C with (via double O, any))"
  expect types(text, sample()) == "- aldehyde_h aldehyde_h - -"
  evidence: List<Finding> = [
    Finding { node: 2, facts: [:label("H")] },
    Finding { node: 0, facts: [:label("C")], beside: 2 },
    Finding { node: 3, facts: [:label("O")], beside: 0, via: "double" },
    Finding { node: 1, facts: [], beside: 0 },
  ]

  expect assign(RuleSet.parse(text), sample()).reports[2].verdict is :typed(found)
    and (found.name, found.rule, found.pattern) == ("aldehyde_h", 0, 1)
    and found.evidence == evidence
}

test "a report can be put into words" {
  text = """
    helper light = H or C
    rule atom = 1+ neighbors
    rule carbonyl overrides atom = matches light and 2 neighbors(H) with (via double O, any)
    rule bare overrides atom = O and not ring 3 to 6 and 0 neighbors(H)
    rule "=O" overrides atom = O with (type carbonyl)
    """

  typing = assign(RuleSet.parse(text), sample())
  expect typing.explain(0) == """
    node 0 has type carbonyl
      carbonyl matches
        node 0: matches light, neighbors [1, 2] pass (H)
        node 3 beside 0 via double: O
        node 1 beside 0
      atom is overridden by carbonyl
        node 0: 3 neighbors
      light matches as a helper
        node 0: C
    """

  expect typing.explain(3) == """
    node 3 is ambiguous: bare or "=O"
      bare matches
        node 3: O, not ring 3 to 6, neighbors [0] fail (H)
      "=O" matches
        node 3: O
        node 0 beside 3: type carbonyl
      atom is overridden by bare, "=O"
        node 3: 1 neighbor
    """

  expect typing.explain(4) == "node 4 has no type"
}

test "a long list is stated in full, in words and as data" {
  metals = List.filled_by(70, at => "M{at}")
  list = metals.join(" or ")
  typing = assign(RuleSet.parse("rule a = not ({list})"), Graph.of(["pipe", "M69"], [(0, 1)]))
  expect typing.untyped_nodes() == [1]
  expect typing.explain(0) == "node 0 has type a\n  a matches\n    node 0: not ({list})"
  expect typing.reports[0].verdict is :typed(found)
    and found.evidence[0].facts is [:unmet(stated)]
    and stated.value == :any_of(metals.map(metal => Test.label(metal)))
}
