// Which types an override takes away, and what other rules see of that.
import nodetypes { Graph, Node, RuleSet, assign }
import ./support { row, sample, types }

// Each type that a node lost, and the rules that took it.
fn overridden_at(node: Node, rules_text: Str, graph: Graph) -> List<Text> {
  overridden = assign(RuleSet.parse(rules_text), graph).reports[node].overridden
  overridden.map(each => "{each.loser.name}<{each.winners.join(",")}")
}

test "an override applies only where its rule matches, and is reported" {
  text = """
    rule atom = any
    rule carbon overrides atom = C
    rule center overrides atom, carbon = 2+ neighbors
    rule oxygen overrides atom = O
    """

  expect types(text, sample()) == "center atom atom oxygen atom"
  expect overridden_at(0, text, sample()) == ["atom<carbon,center", "carbon<center"]
}

test "overrides don't chain, but an overridden rule still overrides" {
  text = """
    rule a overrides b = all or ends
    rule b overrides c = all
    rule c = any
    """

  expect types(text, Graph.of(["all", "ends"], [])) == "a a/c"
}

test "type asks what survives, and matches asks what matched" {
  text = """
    rule by_type = x with (type valve)
    rule by_match = y with (matches valve)
    rule valve = V
    rule end_valve overrides valve = matches valve and 1 neighbor
    """

  expect types(text, row("V x y V")) == "end_valve - by_match end_valve"
  expect types(text, row("x V y")) == "by_type valve by_match"
}

test "a rule that names a type twice overrides it once" {
  typing = assign(RuleSet.parse("rule a overrides b, b = C  rule b = C"), row("C"))
  expect typing.explain(0) == """
    node 0 has type a
      a matches
        node 0: C
      b is overridden by a
        node 0: C
    """
}

test "one more override settles the plumbing in README.md" {
  text = """
    helper wet = source | not shut with (matches wet)

    rule supply = source
    rule valve = open or shut
    rule run = fitting and 2 neighbors
    rule tee = fitting and 3 neighbors
    rule tap = fitting and 1 neighbor
    rule dry_tap overrides tap = matches tap and not matches wet
    rule loop_run overrides run = matches run and ring 3 to 6
    rule valve_run overrides run, loop_run = matches run with (type valve)
    """

  pipes = Graph.of(
    ["source", "fitting", "fitting", "fitting", "shut", "fitting", "fitting"],
    [(0, 1), (1, 2), (2, 3), (3, 4), (4, 1), (4, 5), (2, 6)],
  )

  expect types(text, pipes) == "supply tee tee valve_run valve dry_tap tap"
  expect overridden_at(3, text, pipes) == ["run<loop_run,valve_run", "loop_run<valve_run"]
}
