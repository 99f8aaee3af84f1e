// Which types an override takes away, and what other rules see of that.
import nodetypes { Graph, RuleSet, assign }
import ./support { row, sample, types }

test "an override applies only where its rule matches, and is reported" {
  text = """
    rule atom = any
    rule carbon overrides atom = C
    rule center overrides atom, carbon = 2+ neighbors
    rule oxygen overrides atom = O
    """

  expect types(text, sample()) == "center atom atom oxygen atom"
  overridden = assign(RuleSet.parse(text), sample()).reports[0].overridden
  expect overridden.map(each => "{each.loser.name}<{each.winners.join(",")}")
    == ["atom<carbon,center", "carbon<center"]
}

test "overrides don't chain, but an overridden rule still overrides" {
  text = """
    rule a overrides b = all or ends
    rule b overrides c = all
    rule c = any
    """

  expect types(text, Graph.of(["all", "ends"], [])) == "a a/c"
}

test "type asks what survives, and matches asks what matched" {
  text = """
    rule by_type = x with (type valve)
    rule by_match = y with (matches valve)
    rule valve = V
    rule end_valve overrides valve = matches valve and 1 neighbor
    """

  expect types(text, row("V x y V")) == "end_valve - by_match end_valve"
  expect types(text, row("x V y")) == "by_type valve by_match"
}
