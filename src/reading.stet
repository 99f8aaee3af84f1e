// Reads rules from text. README.md has the grammar.
import scan { ParseError, Scanner }
import ./rules {
  Branch, Count, EdgeTest, Holding, NeighborCount, Pattern, Ring, Rule, Test, one_or_more,
  suits_an_edge,
}
import ./words { digits, is_bare, word_bytes }

// Keeps hostile text from overflowing the stack.
const max_nesting = 100

const line_ends = ascii_set("\r\n")
const byte_order_mark = "\u{feff}"

// An edge test is written like a node's, but can ask less.
type TestKind = node | edge

pub fn read_rules(text: Str) -> List<Rule> fails ParseError {
  var input = scan.new(text)
  _ = input.eat(byte_order_mark)
  read_to_end(edit input) catch error { fail with_position(error, text) }
}

// Works out an error's line and column again, since the scanner doesn't end a line at a lone CR,
// and gives a column to the byte order mark.
fn with_position(error: ParseError, text: Str) -> ParseError {
  before =
    text[..error.offset].trim_prefix(byte_order_mark).replace("\r\n", "\n").replace("\r", "\n")
  position = scan.position(before, before.size)
  ParseError { ..error, line: position.line, column: position.column }
}

fn read_to_end(edit input: Scanner) -> List<Rule> {
  var rules = List<Rule>()
  while skip_to_token(edit input) is not none {
    rule = read_rule(edit input) catch TooDeep(_) {
      fail input.error("this is nested more than {max_nesting} deep")
    }

    rules.push(rule)
  }

  rules
}

fn read_rule(edit input: Scanner) -> Rule {
  is_helper = eat_keyword(edit input, "helper")
  is_fallback = not is_helper and eat_keyword(edit input, "fallback")
  if not (is_helper or is_fallback or eat_keyword(edit input, "rule")) {
    fail input.error("expected \"rule\", \"helper\" or \"fallback\"")
  }

  name = read_word(edit input, "a name")
  overrides = read_overrides(edit input)
  expect_token(edit input, "=")
  var patterns: List<Pattern> = [read_pattern(edit input)]
  while eat_token(edit input, "|") { patterns.push(read_pattern(edit input)) }
  Rule { name, patterns, overrides, is_helper, is_fallback }
}

fn read_overrides(edit input: Scanner) -> List<Text> {
  if not eat_keyword(edit input, "overrides") { return [] }
  var names: List<Text> = [read_word(edit input, "a name")]
  while eat_token(edit input, ",") { names.push(read_word(edit input, "a name")) }
  names
}

fn read_pattern(edit input: Scanner) -> Pattern {
  max_depth max_nesting + 1

  test = read_test(edit input, :node)
  if not eat_keyword(edit input, "with") { return Pattern { test } }
  expect_token(edit input, "(")
  var branches: List<Branch> = [read_branch(edit input)]
  while eat_token(edit input, ",") { branches.push(read_branch(edit input)) }
  expect_token(edit input, ")")

  // These are easy slips, for which "expected )" would be no help.
  after = token_start(edit input)
  if eat_keyword(edit input, "and") or eat_keyword(edit input, "or") {
    fail input.error_at(after, "tests go before \"with\", and | goes between a rule's patterns")
  }

  Pattern { test, branches }
}

fn read_branch(edit input: Scanner) -> Branch {
  Via { via, edge } = read_via(edit input)
  Branch { pattern: read_pattern(edit input), via, edge }
}

fn read_test(edit input: Scanner, kind: TestKind) -> Test {
  first = read_conjunction(edit input, kind)
  if not eat_keyword(edit input, "or") { return first }
  var tests: List<Test> = [first, read_conjunction(edit input, kind)]
  while eat_keyword(edit input, "or") { tests.push(read_conjunction(edit input, kind)) }
  :any_of(tests)
}

fn read_conjunction(edit input: Scanner, kind: TestKind) -> Test {
  first = read_term(edit input, kind)
  if not eat_keyword(edit input, "and") { return first }
  var tests: List<Test> = [first, read_term(edit input, kind)]
  while eat_keyword(edit input, "and") { tests.push(read_term(edit input, kind)) }
  :all_of(tests)
}

fn read_term(edit input: Scanner, kind: TestKind) -> Test {
  max_depth max_nesting + 1

  start = token_start(edit input)
  if eat_keyword(edit input, "any") { return :anything }
  if eat_keyword(edit input, "not") { return :unless(read_term(edit input, kind)) }
  if skip_to_token(edit input) == '(' { return read_enclosed(edit input, kind) }
  test = read_basic_test(edit input)
  if kind is :edge and not suits_an_edge(test) {
    fail input.error_at(start, "this asks about a node, and an edge only has a label and rings")
  }

  test
}

// Reads a label, a count, a ring, a `type` or a `matches`.
fn read_basic_test(edit input: Scanner) -> Test {
  if eat_keyword(edit input, "type") { return :has_type(read_word(edit input, "a name")) }
  if eat_keyword(edit input, "matches") { return :matches(read_word(edit input, "a name")) }
  if eat_keyword(edit input, "ring") { return :ring(read_ring(edit input, one_or_more)) }
  if skip_to_token(edit input) is some(next) and next.is_digit() {
    count = read_count(edit input)
    if eat_noun(edit input, "neighbor") { return :neighbors(read_neighbors(edit input, count)) }
    if eat_noun(edit input, "ring") { return :ring(read_ring(edit input, count)) }
    fail input.error(
      "expected \"neighbors\" or \"rings\" (a label that starts with a digit needs quotes)"
    )
  }

  :label(read_word(edit input, "a label or a test"))
}

fn read_enclosed(edit input: Scanner, kind: TestKind) -> Test {
  expect_token(edit input, "(")
  test = read_test(edit input, kind)
  expect_token(edit input, ")")
  test
}

fn read_neighbors(edit input: Scanner, count: Count) -> NeighborCount {
  Count { least, most } = count
  if not eat_token(edit input, "(") { return NeighborCount { least, most } }
  Via { via, edge } = read_via(edit input)
  test = read_test(edit input, :node)
  expect_token(edit input, ")")
  NeighborCount { least, most, test, via, edge }
}

fn read_ring(edit input: Scanner, count: Count) -> Ring {
  start = token_start(edit input)
  least = read_number(edit input)
  if least < 3 { fail input.error_at(start, "a ring has at least 3 nodes") }
  most = read_upper_end(edit input, least)
  test: Test = if skip_to_token(edit input) == '(' {
    read_enclosed(edit input, :node)
  } else {
    :anything
  }

  Ring { least, most, test, count, having: read_having(edit input) }
}

fn read_having(edit input: Scanner) -> List<Holding> {
  if not eat_keyword(edit input, "having") { return [] }
  expect_token(edit input, "(")
  var having: List<Holding> = [read_holding(edit input)]
  while eat_token(edit input, ",") { having.push(read_holding(edit input)) }
  expect_token(edit input, ")")
  having
}

fn read_holding(edit input: Scanner) -> Holding {
  count = read_count(edit input)
  if eat_noun(edit input, "node") { return :nodes(count, read_enclosed(edit input, :node)) }
  if eat_noun(edit input, "edge") { return :edges(count, read_edge_test(edit input)) }
  fail input.error("expected \"nodes\" or \"edges\"")
}

fn read_count(edit input: Scanner) -> Count {
  least = read_number(edit input)
  Count { least, most: read_upper_end(edit input, least) }
}

// Reads the "to 6" of "5 to 6", or the "+" of "5+". Without either, the range is of one number.
fn read_upper_end(edit input: Scanner, least: Size) -> Size? {
  claim if succeeds { (result else least) >= least }

  if eat_token(edit input, "+") { return none }
  if not eat_keyword(edit input, "to") { return least }
  start = token_start(edit input)
  most = read_number(edit input)
  if most < least {
    fail input.error_at(start, "no number is in the range {least} to {most}")
  }

  most
}

// What `via` asks of an edge, which in text is either a label or a test.
data Via { via: Text? = none, edge: EdgeTest = :anything }

fn read_via(edit input: Scanner) -> Via {
  if not eat_keyword(edit input, "via") { return Via {} }
  if skip_to_token(edit input) == '(' { return Via { edge: read_edge_test(edit input) } }
  Via { via: read_word(edit input, "an edge's label") }
}

fn read_edge_test(edit input: Scanner) -> EdgeTest {
  EdgeTest.of(read_enclosed(edit input, :edge)) else panic("each of its terms suited an edge")
}

fn read_number(edit input: Scanner) -> Size {
  start = token_start(edit input)
  numeral = input.eat_while(digits)
  if numeral.is_empty() { fail input.error("expected a number") }
  if numeral.to_int() is some(number) and Size.of(number) is some(size) { return size }
  fail input.error_at(start, "this number is too large")
}

// Reads a label or a name, which `what` describes for the error.
fn read_word(edit input: Scanner, what: Str) -> Text {
  start = token_start(edit input)
  if input.peek_byte() == '"' { return read_quoted(edit input) }
  word = input.eat_while(word_bytes)
  if word.is_empty() { fail input.error("expected {what}") }
  if not is_bare(word) {
    fail input.error_at(start, "expected {what}, and \"{word}\" is only one if it's in quotes")
  }

  word
}

fn read_quoted(edit input: Scanner) -> Text {
  start = input.offset()
  expect_token(edit input, "\"")
  var word = ""
  while not input.eat("\"") {
    if input.eat("\\") and input.peek_byte() is not some('"' | '\\') {
      fail input.error("expected a quote or a backslash after the backslash")
    }

    word.push_char(input.next() else fail input.error_at(start, "this quote is never closed"))
  }

  word
}

// Skips blanks and comments, and returns the next byte. The scanner isn't told about comments, as
// it would run one past a lone CR. So read each token by these functions, and not by its methods.
fn skip_to_token(edit input: Scanner) -> u8? {
  while input.skip_to_token() == '#' { _ = input.eat_until_one_of(line_ends) }
  input.peek_byte()
}

fn eat_token(edit input: Scanner, token: Str) -> Bool {
  _ = skip_to_token(edit input)
  input.eat_token(token)
}

fn expect_token(edit input: Scanner, token: Str) {
  _ = skip_to_token(edit input)
  input.expect_token(token)
}

fn eat_keyword(edit input: Scanner, keyword: Str) -> Bool {
  _ = skip_to_token(edit input)
  input.eat_keyword(keyword, word_bytes)
}

// What's counted may be singular or plural, whatever the count.
fn eat_noun(edit input: Scanner, singular: Str) -> Bool {
  eat_keyword(edit input, singular) or eat_keyword(edit input, "{singular}s")
}

fn token_start(edit input: Scanner) -> Size {
  _ = skip_to_token(edit input)
  input.offset()
}
