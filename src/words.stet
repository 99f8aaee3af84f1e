// The words of the rule language, which reading and writing have to agree on.

pub const digits = ascii_set("0123456789")
pub const word_bytes = ascii_set_where(c => c is 'a'..='z' | 'A'..='Z' | '0'..='9' | '_')

// The words that only have a meaning after a count or a ring, such as "rings", aren't reserved.
// Nor is "fallback", which only has one where a rule begins.
const keywords: List<Text> = [
  "and", "any", "helper", "matches", "neighbor", "neighbors", "not", "or", "overrides", "ring",
  "rule", "to", "type", "via", "with",
]

// Whether a label or a name can be written without quotes.
pub fn is_bare(word: Str) -> Bool {
  first = word.get(0) else return false
  not first.is_digit() and word.bytes.all(byte => word_bytes.has(byte)) and not keywords.has(word)
}

// Writes a label or a name, in quotes if it needs them.
pub fn written(word: Str) -> Text {
  if is_bare(word) { return word }
  escaped = word.replace("\\", "\\\\").replace("\"", "\\\"")
  "\"{escaped}\""
}
