// A fallback types the nodes that the other rules leave, and never disturbs what those say.
import nodetypes { Graph, Mention, ParseError, Rule, RuleError, RuleSet, assign }
import random
import ./support { refusal, row, rule, survivors, types }
import ./worlds { random_large_world, random_rules_with_fallbacks, random_world }

const with_carbon = """
  fallback carbon = C
  rule end_c = C and 1 neighbor
  rule o = O
  """

fn molecule() -> Graph { row("C C O S") }

test "a fallback types just the nodes that no rule matches, wherever it's written" {
  expect types(with_carbon, molecule()) == "end_c carbon o -"
  expect types(with_carbon.lines().reversed().join("\n"), molecule()) == "end_c carbon o -"
  expect not assign(RuleSet.parse(with_carbon), molecule()).explain(0).contains("carbon")
  expect types("fallback a = C", molecule()) == "a a - -"
}

test "a helper doesn't stand in a fallback's way" {
  text = "{with_carbon} helper organic = C"
  expect types(text, molecule()) == "end_c carbon o -"
  for report in assign(RuleSet.parse(text), molecule()).reports[..2] {
    expect report.helpers.map(found => found.name) == ["organic"]
  }
}

test "a fallback is no rival on a node that's ambiguous between rules" {
  expect types("{with_carbon} rule tip = 1 neighbor", molecule()) == "end_c/tip carbon o tip"
}

test "two fallbacks are rivals, unless one overrides the other" {
  text = "{with_carbon} fallback unknown = any"
  expect types(text, molecule()) == "end_c carbon/unknown o unknown"
  settled = text.replace("fallback carbon", "fallback carbon overrides unknown")
  expect types(settled, molecule()) == "end_c carbon o unknown"
  before = assign(RuleSet.parse(with_carbon), molecule())
  after = assign(RuleSet.parse(each(text, settled)), molecule())
  expect after.explain(0) == before.explain(0) and after.explain(2) == before.explain(2)
}

test "a fallback or a helper may ask about a fallback" {
  expect types("{with_carbon} fallback thio = S with (type o with (type carbon))", molecule())
    == "end_c carbon o thio"
  typing = assign(RuleSet.parse("{with_carbon} helper generic = matches carbon"), molecule())
  expect typing.reports.map(report => report.helpers.size) == [0, 1, 0, 0]
}

test "a fallback doesn't spread through a node that a rule matches" {
  text = "rule valve = valve  fallback fed = source | any with (matches fed)"
  expect types(text, row("source pipe pipe valve pipe")) == "fed fed fed valve -"
}

test "a fallback waits for a rule that spreads" {
  text = "fallback dry = pipe  rule wet = source | pipe with (type wet)"
  expect types(text, row("source pipe pipe pipe shut pipe")) == "wet wet wet wet - dry"
}

test "a rule that asks about a fallback depends on its own absence" {
  start = "a rule depends on its own absence: carbon is a fallback, so it needs the absence of h; "
  expect refusal("{with_carbon} rule h = H with (type carbon)") == "{start}h needs carbon"
  expect refusal("{with_carbon} rule h = not matches carbon")
    == "{start}h needs the absence of carbon"
  expect refusal("{with_carbon} helper near = any with (matches carbon)  rule h = matches near")
    == "{start}h needs near; near needs carbon"
}

expect refusal("{with_carbon} fallback o = S") == "two rules are named o"

test "fallback is only a keyword where a rule begins" {
  expect types(each("rule fallback = fallback", "fallback fallback = fallback"), row("fallback C"))
    == "fallback -"
  expect types("rule a = C fallback b = any", molecule()) == "a a b b"
  expect RuleSet.parse("fallback = C") fails ParseError {
    message: "expected a name",
    offset: 9,
    ..,
  }

  expect RuleSet.parse("helper fallback a = C") fails ParseError { offset: 16, .. }
}

test "a rule that's built as data can be a fallback" {
  rules = [Rule { ..rule("b", :anything), is_fallback: true }, rule("a", :label("C"))]
  expect RuleSet.parse("fallback b = any  rule a = C").rules == rules[..]
  typing = assign(RuleSet.new(rules), molecule())
  expect typing.type_of(1) == "a" and typing.type_of(2) == "b"
}

test "an override between a fallback and a rule is refused, in either direction" {
  expect refusal(with_carbon.replace("rule o", "rule o overrides carbon"))
    == "o can't override carbon, since only one of them is a fallback"
  expect RuleSet.parse(
    with_carbon.replace("fallback carbon", "fallback carbon overrides o")
  ) fails :mixed_override(Mention { rule: "carbon", name: "o" })
}

test "a fallback's overrides are checked as any rule's are" {
  expect refusal("helper h = C  fallback a overrides h = C")
    == "a uses the helper h as a type, but it only has matches"
  expect refusal("fallback a overrides b = C  fallback b overrides a = C")
    == "these rules would cancel each other: a overrides b overrides a"
}

test "a helper can't be a fallback" {
  both = Rule { ..rule("a b", :anything), is_helper: true, is_fallback: true }
  expect RuleSet.new([both]) fails :helper_as_fallback("a b")
  expect "{RuleError.helper_as_fallback("a b")}" == `"a b" is a helper, so it can't be a fallback`
}

test "a fallback's match says that it's one, as data and in words" {
  typing = assign(RuleSet.parse(with_carbon), molecule())
  expect typing.reports[0].verdict is :typed(found) and not found.is_fallback
  expect typing.reports[1].verdict is :typed(found) and found.is_fallback
  expect typing.explain(1) == """
    node 1 has type carbon
      carbon matches as a fallback
        node 1: C
    """
}

test "rival fallbacks are each headed as one, and one that's overridden is reported as any rule is" {
  text = "{with_carbon} fallback unknown = any"
  expect assign(RuleSet.parse(text), molecule()).explain(1) == """
    node 1 is ambiguous: carbon or unknown
      carbon matches as a fallback
        node 1: C
      unknown matches as a fallback
        node 1
    """

  settled = text.replace("fallback carbon", "fallback carbon overrides unknown")
  typing = assign(RuleSet.parse(settled), molecule())
  expect typing.reports[1].overridden is [only] and only.loser.is_fallback
  expect typing.explain(1) == """
    node 1 has type carbon
      carbon matches as a fallback
        node 1: C
      unknown is overridden by carbon
        node 1
    """
}

test "a node that the rules type has the same type or rivals once fallbacks are added" (seed: u64) {
  var rng = random.new(seed)
  for world in [random_world(edit rng), random_large_world(edit rng)] {
    all = random_rules_with_fallbacks(edit rng)

    // These names are those of the rules that were drawn before any fallback.
    without = RuleSet.new(all.rules.filter(each => each.name.starts_with("r")))
    after = assign(all, world.graph()).reports
    for node, before in assign(without, world.graph()).reports {
      if before.verdict is :untyped {
        expect survivors(after[node]).all(found => found.is_fallback)
      } else {
        expect survivors(after[node]).map(found => (found.name, found.evidence))
          == survivors(before).map(found => (found.name, found.evidence))
        expect after[node].overridden.map(each => each.loser.name)
          == before.overridden.map(each => each.loser.name)
      }
    }
  }
}
