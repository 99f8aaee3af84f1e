# Notes

## Open questions about the spec
SPEC.md is a short brief. These are the places where it could be read another way, and what the package does.
- **Do overrides chain?** No, since the spec calls them explicit. If a overrides b and b overrides c, a node that matches just a and c is ambiguous. A rule that is itself overridden still overrides, so a node that matches all three gets a.
- **How separate are branches?** Entirely. No node is used twice anywhere in one pattern, so two branches can't meet again around a ring, and none can turn back.
- **What is a ring?** A closed path with no edge across it. Two squares that share a side are two rings of 4, and not a ring of 6 as well.
- **Does an ambiguous node have a type, for the rules that ask?** It has each of its rivals. Otherwise every rule that asked about a type would depend on the absence of all the others, and of itself.
- **May rules depend on their own presence?** Yes. A type then spreads from the nodes that have another reason for it, and never appears from nothing.
- **May two edges join the same nodes, or one join a node to itself?** No, both are refused, since "2 neighbors" would then have two meanings. Give one edge a label such as "twin", or put a node along the way.
- **How many neighbors may a node have?** Any number, but the spec's examples have few, and the package isn't built for thousands. A rule that counts a hub's neighbors from each of its 30,000 spokes takes over 20 seconds, and so does a pattern that nearly fits a triangle on each of 500. Supporting those would mean remembering answers from one node to the next.

## What must always hold
1. Renumbering my nodes, or reordering my edges or rules, never changes a node's type or its rivals.
2. Separate branches of a pattern are always matched by separate nodes, and if there is a way to match them, it's found.
3. A node with two surviving types is reported as ambiguous, with all of its rivals. No winner is picked for me.
4. A node loses a type only to a rule that matches it and says that it overrides that type, and it never loses them all.
5. Rules that depend on their own absence are refused, and rules with no fault are accepted. Each rule sees the finished answers of those that it depends on.
6. The evidence for a type is true of my graph, is enough to show that the rule matches, and never goes in a circle.
7. Outside quotes, which line endings my rules have, and whether they begin with a byte order mark, never changes a type, a refusal, or an error's line and column.
8. A name that I copy from a refusal into a rule reads back as that same name.
9. A ring whose size is in the range that I asked for is found, however long it is.

## Other rules
- A syntax error gives its line and column, and its offset in the bytes of the text as it was given. A line ending in quotes counts as a line there, like any other.
- Anywhere but at the very start, a byte order mark is an ordinary character, and so a syntax error outside quotes and comments.
- In text, branches or tests that are nested more than 100 deep are refused, and so is a range such as `3 to 2`.
- Each rule gives the one type that it's named for. Two rules with one name, or a name that no rule has, are refused.
- A refusal for depending on an absence goes by the rules alone, and not by whether some graph would show the trouble. Two absences in a circle don't cancel out, though two in one test do. So a rule that overrides `a` may ask `not type a`, which needs its own presence.
- The evidence for a plain count is the number of neighbors. For a count with a test or a `via`, and both a minimum and a maximum, it lists every neighbor that passes. With only a minimum, it lists enough that pass, and with only a maximum, enough that don't.
- Which of several possible pieces of evidence is given may depend on how the nodes are numbered.
