# Notes

## Open questions about the spec
None.

## What must always hold
1. Renumbering my nodes, or reordering my edges or rules, never changes a node's type or its rivals. An edge test gives the same answer from either end of the edge.
2. Separate branches of a pattern are always matched by separate nodes, and if there is a way to match them, it's found.
3. A node with two surviving types is reported as ambiguous, with all of its rivals. No winner is picked for me.
4. A node loses a type only to a rule that matches it and says that it overrides that type, and it never loses them all.
5. Rules that depend on their own absence are refused, even through a count of rings, what a ring holds, an edge test or a fallback, and rules with no fault are accepted. Each rule sees the finished answers of those that it depends on.
6. The evidence for a type is true of my graph, is enough to show that the rule matches, and never goes in a circle. So nodes that only have each other as a reason for a type don't get it.
7. Outside quotes, which line endings my rules have, and whether they begin with a byte order mark, never changes a type, a refusal, or an error's line and column.
8. A name that I copy from a refusal into a rule reads back as that same name.
9. Each ring whose size is in the range that I asked for is found and counted exactly once, however long it is, and even while a type is spreading.
10. A fallback never gives its type to a node that a `rule` matches.

## Other rules
- A rule that is itself overridden still overrides. If a overrides b and b overrides c, a node that matches all three gets a, and one that matches just a and c is ambiguous.
- Rules with several faults are refused for the first of these that they have:
  1. Two rules have one name.
  2. A helper overrides a type, or a name after `overrides` or `type` is a helper's or no rule's.
  3. A rule that's built as data is both a helper and a fallback, or an override is between a fallback and a `rule`.
  4. Overrides go in a circle.
  5. A name after `matches` is no rule's.
  6. A rule depends on its own absence.
- A refusal for depending on an absence goes by the rules alone, and not by whether some graph would show the trouble. Two absences in a circle don't cancel out. A rule that overrides `a` may ask `not type a`, which needs its own presence.
- A syntax error gives its line and column, and its offset in the bytes of the text as it was given. A line ending in quotes counts as a line there, like any other.
- These are syntax errors: a range such as `3 to 2`, `nodes` or `edges` with no test in `having` (`any` counts them all), and a byte order mark that isn't at the very start, in quotes or in a comment.
- In rules that are built as data, an edge has to have the `via` label and pass the `edge` test, if both are given.
- The evidence for a plain count is the number of neighbors. For a count with a test or a `via`, and both a minimum and a maximum, it lists every neighbor that passes. With only a minimum, it lists enough that pass, and with only a maximum, enough that don't. It states the count's edge test, and lists no rings for it.
- A ring in the evidence is in order around it from the node. For a branch's edge, it starts at the parent's node, and goes next to the branch's. A count with both a minimum and a maximum lists all the rings that fit, and one with only a minimum lists just that many.
- Which of several possible pieces of evidence is given may depend on how the nodes are numbered.
