# Notes

## Open questions about the spec
None.

## What must always hold
1. Renumbering my nodes, or reordering my edges or rules, never changes a node's type or its rivals.
2. Separate branches of a pattern are always matched by separate nodes, and if there is a way to match them, it's found.
3. A node with two surviving types is reported as ambiguous, with all of its rivals. No winner is picked for me.
4. A node loses a type only to a rule that matches it and says that it overrides that type, and it never loses them all.
5. Rules that depend on their own absence are refused, even through a count of rings, what a ring holds, an edge test or a fallback, and rules with no fault are accepted. Each rule sees the finished answers of those that it depends on.
6. The evidence for a type is true of my graph, is enough to show that the rule matches, and never goes in a circle.
7. Outside quotes, which line endings my rules have, and whether they begin with a byte order mark, never changes a type, a refusal, or an error's line and column.
8. A name that I copy from a refusal into a rule reads back as that same name.
9. A ring whose size is in the range that I asked for is found, however long it is, and even while a type is spreading.
10. Each ring is counted exactly once, however my nodes are numbered or my edges ordered. Two rings are the same if they have the same nodes.
11. An edge test gives the same answer from either end of the edge.
12. A fallback never gives its type to a node that a `rule` matches.
13. Rules with no fallback keep the meaning and reports that they had before there were fallbacks.

## Other rules
- A rule that is itself overridden still overrides. If a overrides b and b overrides c, a node that matches all three gets a, and one that matches just a and c is ambiguous.
- A fallback matches a node that fits one of its patterns and that no `rule` matches. Elsewhere it isn't in the report, and `matches` says no. Helpers and other fallbacks don't stand in its way.
- A `rule` can't ask about a fallback, even through a helper. Only fallbacks, and helpers that no `rule` depends on, can.
- An override between a fallback and a `rule`, in either direction, is refused, and the refusal names both.
- A rule that's built as data is refused if it's both a helper and a fallback.
- For the rules that ask, an ambiguous node has each of its rivals as a type.
- A type that depends on its own presence never appears from nothing. Nodes that only have each other as a reason don't get it.
- It's accepted that a type may spread slowly through rings of any size within one large mesh, and that `having` with rings of any size may stall on a small map.
- A node may have any number of neighbors. It's accepted that a hub with hundreds or thousands can be slow.
- A syntax error gives its line and column, and its offset in the bytes of the text as it was given. A line ending in quotes counts as a line there, like any other.
- Anywhere but at the very start, a byte order mark is an ordinary character, and so a syntax error outside quotes and comments.
- In text, branches or tests that are nested more than 100 deep are refused, and so is a range such as `3 to 2`.
- Each rule gives the one type that it's named for. Two rules with one name, or a name that no rule has, are refused.
- A refusal for depending on an absence goes by the rules alone, and not by whether some graph would show the trouble. Two absences in a circle don't cancel out, though two in one test do. So a rule that overrides `a` may ask `not type a`, which needs its own presence.
- The evidence for a plain count is the number of neighbors. For a count with a test or a `via`, and both a minimum and a maximum, it lists every neighbor that passes. With only a minimum, it lists enough that pass, and with only a maximum, enough that don't.
- The evidence for a count of rings lists each counted ring once, in order around it from the node. With both a minimum and a maximum it has all that fit, and with only a minimum, just that many. A maximum alone, such as `0 to 1 rings 6`, is stated as it's written.
- A branch's evidence gives the facts by which its edge passed. Each of those rings starts at the parent's node, and goes next to the branch's. A count of neighbors states its edge test, and lists no rings.
- In `having`, `nodes` and `edges` always need a test. `any` counts them all.
- In rules that are built as data, an edge has to have the `via` label and pass the `edge` test, if both are given.
- A report shows only the helpers that I wrote.
- Each fact in the evidence takes memory at its node. So `not (A or B)`, which is one fact however long it is, takes less than `not A and not B`, which is two.
- Which of several possible pieces of evidence is given may depend on how the nodes are numbered.
