// A name that's copied from a refusal into a rule has to read back as that name. So whatever the
// names are, a refusal spells them as the rules did, if those only used quotes where they had to.
import nodetypes { Mention, RuleError, RuleSet }
import random { Rng }
import ./support { outcome, quoted, refusal, row, types }

test "a refusal's advice can be followed as it's written" {
  start = "rule \"C.3\" = C\nrule \"C.ar\" overrides \"C.3\" ="
  expect refusal("{start} type \"C.3\" and ring 6")
    == `a rule depends on its own absence: "C.ar" asks for type "C.3", which "C.ar" overrides `
      + `(to ignore overrides, write: matches "C.3")`
  expect types("{start} matches \"C.3\" and ring 6", row("C O")) == "C.3 -"
}

test "a refusal quotes the names that need it, but not in its data" {
  misspelled = "rule tap = C\nrule b = type \"tap \""
  expect refusal(misspelled) == `b mentions "tap ", but no rule has that name`
  expect RuleSet.parse(misspelled) fails :unknown_name(Mention { rule: "b", name: "tap " })
  expect refusal("rule \"ring\" = C\nrule \"ring\" = O") == `two rules are named "ring"`
  expect refusal(`rule "3\"" overrides "3\"" = C`)
    == `these rules would cancel each other: "3\"" overrides "3\""`
}

// Rules for each kind of refusal that text can get, and for each kind of need in a circle.
const faulty_rules: List<Text> = [
  "rule NAME0 = C  rule NAME0 = O",
  "rule NAME0 = type NAME1",
  "helper NAME0 = C  rule NAME1 = type NAME0",
  "rule NAME0 = C  helper NAME1 overrides NAME0 = C",
  "rule NAME0 overrides NAME1 = C  rule NAME1 overrides NAME2 = C  rule NAME2 overrides NAME0 = C",
  "rule NAME0 = not matches NAME1  rule NAME1 = matches NAME0",
  "rule NAME0 = C  rule NAME1 overrides NAME0 = type NAME2  rule NAME2 = H with (type NAME0)",
  "fallback NAME0 = C  rule NAME1 overrides NAME0 = C",
  "fallback NAME0 = C  rule NAME1 = H with (type NAME0)",
]

// Puts words in place of NAME0, NAME1 and NAME2.
fn filled_in(template: Str, words: [Text]) -> Text {
  parts = template.split_text("NAME")
  parts[0] + parts[1..].map(part => "{words[Int(part[0] - '0')]}{part[1..]}").join("")
}

const pieces: List<Text> = [
  "C",
  "_",
  "3",
  ".",
  " ",
  "\"",
  "\\",
  "#",
  "\r",
  "\n",
  "\u{feff}",
  "é",
  "ring",
  "matches",
  "fallback",
]

// Three different names, some of which may be empty or plain.
fn random_names(edit rng: Rng, other_piece: Str) -> List<Text> {
  choices = pieces + [other_piece]
  var names = List<Text>()
  while names.size < 3 {
    names.push_unique(List.filled_by(rng.below(4), _ => choices[rng.below(choices.size)]).join(""))
  }

  names
}

// It's the reader that decides whether a name needs quotes.
fn spelling(name: Str) -> Text {
  rule_set = RuleSet.parse("rule {name} = C") catch _ { return quoted(name) }
  if rule_set.rules[0].name == name { name } else { quoted(name) }
}

// A new kind of refusal has to be added here, and then needs a line in `faulty_rules` too.
fn names_in(error: RuleError) -> List<Text> {
  match error {
    :repeated_name(name) | :helper_overrides(name) | :helper_as_fallback(name) => [name]
    :unknown_name(mention) | :helper_as_type(mention) | :mixed_override(mention) => [
      mention.rule,
      mention.name,
    ]
    :override_cycle(names) => names
    :own_absence(needs) => needs.flat_map(need => match need.kind {
      :presence | :absence | :fallback => [need.rule, need.on]
      :overriding(name) => [need.rule, need.on, name]
    })
  }
}

test "a refusal's text spells each name as a rule would, and its data has the name itself" (
  seed: u64,
  other_piece: Text,
) {
  var rng = random.new(seed)
  for template in faulty_rules {
    names = random_names(edit rng, other_piece)
    spellings = names.map(name => spelling(name))
    :refused(plain) = outcome(template) else panic("these rules have a fault")
    :refused(error) = outcome(filled_in(template, spellings)) else panic("so have these")
    expect names_in(error) == names_in(plain).map(name => filled_in(name, names))
    expect "{error}" == filled_in("{plain}", spellings)
  }
}
