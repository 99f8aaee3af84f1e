// Why a list of rules can be refused.
import ./words { written }

pub type RuleError =
  | repeated_name(Text)
  | unknown_name(Mention)
  | helper_as_type(Mention)  // The rule overrides a helper, or asks for its type.
  | helper_overrides(Text)
  | helper_as_fallback(Text)  // Only a rule that was built as data can say that it's both.
  | mixed_override(Mention)  // The rule overrides another, and just one of the two is a fallback.
  | override_cycle(List<Text>)  // Each rule overrides the next, and the last overrides the first.
  | own_absence(List<Need>)  // Each need is on the next one's rule, and the last on the first's.

// A name, and the rule that uses it.
pub data Mention { rule: Text, name: Text }

// How one rule depends on another.
pub data Need { rule: Text, on: Text, kind: NeedKind }

// With `overriding`, the rule asks about that type, which the other rule would take away. With
// `fallback`, it needs the other's absence just because it's a fallback.
pub type NeedKind = presence | absence | overriding(Text) | fallback

// Names are written as in a rule, so that they can be copied into one.
RuleError is Shown {
  fn text(self) -> Text {
    match self {
      :repeated_name(name) => "two rules are named {written(name)}"
      :unknown_name(Mention { rule, name }) =>
        "{written(rule)} mentions {written(name)}, but no rule has that name"
      :helper_as_type(Mention { rule, name }) =>
        "{written(rule)} uses the helper {written(name)} as a type, but it only has matches"
      :helper_overrides(name) => "{written(name)} is a helper, so it can't override a type"
      :helper_as_fallback(name) => "{written(name)} is a helper, so it can't be a fallback"
      :mixed_override(Mention { rule, name }) =>
        "{written(rule)} can't override {written(name)}, since only one of them is a fallback"
      :override_cycle(names) => {
        circle = (names + names.first_items(1)).map(name => written(name))
        "these rules would cancel each other: {circle.join(" overrides ")}"
      }
      :own_absence(needs) =>
        "a rule depends on its own absence: {needs.map(need => need.sentence()).join("; ")}"
    }
  }
}

fn Need.sentence(self) -> Text {
  (rule, on) = (written(@rule), written(@on))
  match @kind {
    :presence => "{rule} needs {on}"
    :absence => "{rule} needs the absence of {on}"
    :overriding(name) => {
      advice = "to ignore overrides, write: matches {written(name)}"
      "{rule} asks for type {written(name)}, which {on} overrides ({advice})"
    }
    :fallback => "{rule} is a fallback, so it needs the absence of {on}"
  }
}
