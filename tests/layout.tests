// How rules are laid out on lines never changes what they say, and nor does a byte order mark
// before them.
import nodetypes { Graph, ParseError, RuleSet }
import random { Rng }
import ./support { Outcome, outcome, quoted, row, types }

test "a comment ends with its line, however that ends" {
  (first, second) = (each("\r", "\n", "\r\n"), each("\r", "\n", "\r\n"))
  text = "rule c = C # carbon{first}rule co overrides c = C with (O){second}rule o = O"
  expect types(text, row("C O")) == "co o"
}

test "each kind of line ending counts as one line in an error" {
  message = "expected a label or a test"
  expect RuleSet.parse("rule c = C\rrule o = O\r\nrule x = =") fails ParseError {
    message,
    line: 3,
    column: 10,
    offset: 32,
  }

  expect RuleSet.parse("rule c = C\n\rrule x = =") fails ParseError {
    message,
    line: 3,
    column: 10,
    offset: 21,
  }
}

test "a byte order mark at the very start is ignored, and takes up no column" {
  expect types("\u{feff}# atoms\r\nrule c = C", row("C O")) == "c -"
  expect RuleSet.parse("\u{feff}").rules.is_empty()
  expect RuleSet.parse("\u{feff}rule x = =") fails ParseError {
    line: 1,
    column: 10,
    offset: 12,
    ..,
  }
}

test "a byte order mark anywhere else is an ordinary character" {
  message = `expected "rule", "helper" or "fallback"`
  expect RuleSet.parse("rule c = C\n\u{feff}rule o = O") fails ParseError {
    message,
    line: 2,
    column: 1,
    offset: 11,
  }

  expect RuleSet.parse("\u{feff}\u{feff}rule c = C") fails ParseError {
    message,
    line: 1,
    column: 1,
    offset: 3,
  }

  expect RuleSet.parse(" \u{feff}rule c = C") fails ParseError {
    message,
    line: 1,
    column: 2,
    offset: 1,
  }
}

test "a line ending or a byte order mark in quotes is part of the label" {
  graph = Graph.of(["x\ry", "x\ny", "\u{feff}z", "z"], [])
  expect types("rule a = \"x\ry\" or \"\u{feff}z\"", graph) == "a - a -"
}

// The rest of these tests take some tokens, and compare what's read from any layout of them with
// what's read when they're on one line.

const mark = "\u{feff}"

// Between them, these have every part of the language.
const sample_rules: List<Text> = [
  "helper h = s | not t with ( matches h )",
  "rule a = any and 2 + neighbors ( via e C or N ) or 1 to 2 neighbors or 1 neighbor",
  "rule b overrides a , \"c\r\" = ring 3 to 6 ( type d ) with ( via \"#\" ( O ) , H )",
  "rule \"c\r\" = \"{mark}é\r\n\\\"\n\r\" or ring 5",
  "rule d = C",
  "fallback g = fallback | type d",
  "rule e = 2 + rings 3 + or 0 to 1 ring 5 ( C ) having ( 1 node ( N ) , 2 + nodes ( C ) )",
  "rule f = 1 neighbor ( via ( e or not ring 3 having ( 2 edges ( e ) ) ) any ) with ( via ( e ) C )",
]

// Any of these may take a token's place, which leads to all sorts of errors and refusals.
const slips: List<Text> = [
  "=",
  ")",
  "and",
  "rule",
  "fallback",
  "a",
  "b",
  "h",
  "0",
  "13C",
  "99999999999999999",
  "é",
  mark,
  "\"\r\\\r\n\"",
]

const endings: List<Text> = ["\n", "\r\n", "\r"]
const blanks: List<Text> = [" ", "\t"]
const comments: List<Text> = ["#", "# rule z = C", "# 3\" é{mark} # \\"]

fn one_of(edit rng: Rng, choices: [Text]) -> Text { choices[rng.below(choices.size)] }

fn random_tokens(edit rng: Rng) -> List<Text> {
  var tokens = sample_rules.flat_map(rule => rule.split(' ').map(token => Text(token)))
  if rng.chance(0.7) { tokens[rng.below(tokens.size)] = one_of(edit rng, slips) }
  if rng.chance(0.2) { tokens.truncate(rng.below(tokens.size)) }
  tokens
}

// Some blanks, line endings and comments, or none if `least` is 0.
fn random_gap(edit rng: Rng, least: Int) -> Text {
  List
    .filled_by(rng.between(least, 3), _ => match rng.below(3) {
      0 => one_of(edit rng, blanks)
      1 => one_of(edit rng, endings)
      else => one_of(edit rng, comments) + one_of(edit rng, endings)
    })
    .join("")
}

// `starts` has the offset of each token, and then that of the end.
data Page { text: Text, starts: List<Size> }

// There is a gap before each token, and one after the last.
fn lay_out(tokens: [Text], gaps: [Text]) -> Page {
  var text = "", starts = List<Size>()
  for at, gap in gaps {
    text.add(gap)
    starts.push(text.size)
    if at < tokens.size { text.add(tokens[at]) }
  }

  Page { text, starts }
}

// The error that comes right after this text, with its line and column as an editor counts them.
fn error_after(before: Str, message: Str) -> ParseError {
  var line = 1, column = 1, is_after_cr = false
  for char in before.trim_prefix(mark).chars {
    if char == '\r' or (char == '\n' and not is_after_cr) { line += 1 }
    column = if char is '\r' | '\n' { 1 } else { column + 1 }
    is_after_cr = char == '\r'
  }

  ParseError { message, offset: before.size, line, column }
}

// The same as on one line, except that a syntax error moves with its token.
fn expected_outcome(tokens: [Text], page: Page) -> Outcome {
  plain = lay_out(tokens, List.filled(tokens.size + 1, " "))
  plain_outcome = outcome(plain.text)
  :unreadable(error) = plain_outcome else return plain_outcome
  token = plain.starts.count(start => start <= error.offset) - 1
  offset = page.starts[token] + error.offset - plain.starts[token]
  :unreadable(error_after(page.text[..offset], error.message))
}

expect outcome(sample_rules.join(" ")) is :accepted(rules) and rules.size == sample_rules.size

test "any layout gives the same rules, the same refusal, or an error at the same token" (
  seed: u64,
) {
  var rng = random.new(seed)
  for _ in 0..20 {
    tokens = random_tokens(edit rng)
    var gaps = [random_gap(edit rng, 0)] + tokens.map(_ => random_gap(edit rng, 1))
    if rng.chance(0.3) { gaps[tokens.size].add(one_of(edit rng, comments)) }

    // A slip that's a mark is only out of place if it doesn't begin the text.
    if rng.chance(0.5) or tokens.first() == mark { gaps[0] = mark + gaps[0] }
    page = lay_out(tokens, gaps)
    expect outcome(page.text) == expected_outcome(tokens, page)
  }
}

test "whatever could lie between tokens is kept exactly in quotes" (seed: u64) {
  var rng = random.new(seed)
  word = random_gap(edit rng, 1) + random_gap(edit rng, 1)
  rule = RuleSet.parse("rule {quoted(word)} = {quoted(word)}").rules[0]
  expect rule.name == word and rule.patterns[0].test == :label(word)
}

// A random layout has little on its first line, which is where a mark could shift the columns.
test "an error on the first line has the same column after a byte order mark" (seed: u64) {
  var rng = random.new(seed)
  for _ in 0..20 {
    tokens = random_tokens(edit rng)
    page = lay_out(tokens, [Text(mark)] + tokens.map(_ => one_of(edit rng, blanks)))
    expect outcome(page.text) == expected_outcome(tokens, page)
  }
}

// No slip of one token leads to either of these.
test "an open quote and deep nesting are reported on the right line" {
  ending = endings[each(0..endings.size)]
  start = "# A comment.{ending}rule a ={ending}  "
  expect outcome("{start}\"C{ending}")
    == :unreadable(error_after(start, "this quote is never closed"))
  nest = start + "{ending}(".repeat(101)
  expect outcome("{nest}C") == :unreadable(error_after(nest, "this is nested more than 100 deep"))
}
