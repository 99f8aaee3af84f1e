// A test that's inside another means what it would in a helper, but its report shows no helper.
import nodetypes { RuleSet, assign }
import /test/networks { chain, pipes, ring_main }
import ./support { nodes_in }

test "a count inside a count is stated as it was written" {
  rules = RuleSet.parse("rule near = source or 1+ neighbors(source or 1+ neighbors(source))")
  typing = assign(rules, pipes(4, chain(4), [(0, "source")]))
  expect typing.untyped_nodes() == [3]
  expect typing.explain(2) == """
    node 2 has type near
      near matches
        node 2: neighbors [1] pass (source or 1+ neighbors(source))
    """
}

test "a ring inside a ring adds no helper to a report" {
  typing = assign(RuleSet.parse("rule a = ring 3+ (1 ring 3+)"), pipes(4, ring_main(4)))
  expect typing.explain(0) == "node 0 has type a\n  a matches\n    node 0: ring [0, 1, 2, 3]"
}

test "a type spreads through a count inside a count" {
  rules = RuleSet.parse("rule wet = source | pipe and 1+ neighbors(1+ neighbors(matches wet))")
  expect assign(rules, pipes(7, chain(7), [(0, "source")])).untyped_nodes() == [1, 3, 5]
}

// An inner test's answers are kept, and each of these changes one after it was first asked.
test "an inner test sees each way that a spreading type can change its answer" {
  inner = each("matches wet", "type wet", "not type dry", "matches damp")
  rules = RuleSet.parse("""
    rule dry = pipe or source
    helper damp = matches wet
    rule wet overrides dry = source | 1+ neighbors(1+ neighbors({inner}))
    """)

  typing = assign(rules, pipes(7, chain(7), [(0, "source")]))
  for node in 0..7 {
    expect typing.type_of(node) == if node % 2 == 0 { "wet" } else { "dry" }
  }
}

test "no answer is kept from one graph for the next" {
  rules = RuleSet.parse("rule near = source or 1+ neighbors(source or 1+ neighbors(source))")
  for source in [70, 130, 70] {
    typing = assign(rules, pipes(200, chain(200), [(source, "source")]))
    expect nodes_in(0, 199).filter(node => typing.type_of(node) == "near")
      == nodes_in(source - 2, source + 2)
  }
}
