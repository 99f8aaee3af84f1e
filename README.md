# nodetypes

This Stet package gives each node of a graph a type, from rules about its neighbors, its rings and the types of other nodes. It suits atoms in a molecule, junctions on a map and fittings in a pipe network. Each node comes back with its type and the evidence, or with the rivals that your rules left unresolved.

Below are [an example](#example), the [rules](#rules) that you can write, the [calls](#calls), the [limits](#limits), and [what's proved](#whats-proved) and [what's only tested](#whats-only-tested).

## Example
Add the package to your project with `stet add PATH_TO_THIS_FOLDER local/nodetypes`. Then save this as src/main.stet, and run it with `stet run`. It types the seven nodes of a small pipe network.

```stet
import local/nodetypes { Graph, RuleSet, assign }

const plumbing = """
  helper wet = source | not shut with (matches wet)

  rule supply = source
  rule valve = open or shut
  rule run = fitting and 2 neighbors
  rule tee = fitting and 3 neighbors
  rule tap = fitting and 1 neighbor
  rule dry_tap overrides tap = matches tap and not matches wet
  rule loop_run overrides run = matches run and ring 3 to 6
  rule valve_run overrides run = matches run with (type valve)
  """

fn main() {
  pipes = Graph.of(
    ["source", "fitting", "fitting", "fitting", "shut", "fitting", "fitting"],
    [(0, 1), (1, 2), (2, 3), (3, 4), (4, 1), (4, 5), (2, 6)],
  )

  typing = assign(RuleSet.parse(plumbing), pipes)
  for node in 0..pipes.node_count() { Console.print("{node} {typing.type_of(node) else "?"}") }
  for node in typing.ambiguous_nodes() + typing.untyped_nodes() {
    Console.print(typing.explain(node))
  }
}
```
It prints each node's type, and then explains the one that the rules leave open:
```text
0 supply
1 tee
2 tee
3 ?
4 valve
5 dry_tap
6 tap
node 3 is ambiguous: loop_run or valve_run
  loop_run matches
    node 3: matches run, ring [3, 2, 1, 4]
  valve_run matches
    node 3: matches run
    node 4 beside 3: type valve
  run is overridden by loop_run, valve_run
    node 3: fitting, 2 neighbors
  wet matches as a helper
    node 3: not shut
    node 2 beside 3: matches wet
```
Writing `valve_run overrides run, loop_run` settles node 3. [demo/](demo/main.stet) does the same for molecules, with labeled edges.

## Rules
```text
rule NAME overrides NAME, NAME = PATTERN | PATTERN   # The overrides and the second pattern are optional.
helper NAME = PATTERN                                # Gives no type. It's for other rules to ask about.
fallback NAME overrides NAME = PATTERN | PATTERN     # Only matches nodes that no `rule` does.
```
A rule gives the type that it's named for to each node that fits one of its patterns. It takes the types that it overrides away from those nodes. Overrides don't chain, so list each one. The order of the rules doesn't matter, and nor do line breaks.

A comment runs from `#` to the end of its line. LF, CR LF and a lone CR each end one line, in any mix. In quotes, they're part of the label or name, exactly as written. One byte order mark at the very start of the text is ignored, and takes up no column.

A pattern is a test, and may go on `with` some branches. Each branch is a pattern for a neighbor, and may begin with `via` and the label of the edge to it, or an [edge test](#edge-tests):
```text
C and 3 neighbors with (via double O, O with (H))
```
No node is used twice in a pattern, so `O with (C with (O))` needs a second O. The node may have more neighbors than the pattern has branches.

| Test | A node passes if |
|-|-|
| `C`, `"3-way"` | It has that label. Quote a label or name that is a keyword, starts with a digit, or has anything but ASCII letters, digits and `_`. In quotes, write `\"` and `\\`. |
| `any` | Always. |
| `3 neighbors`, `1 to 2 neighbors`, `2+ neighbors` | It has that many neighbors. |
| `0 neighbors(H)`, `1 neighbor(via double O or S)` | That many of its neighbors pass the test. All are counted, including any that the pattern uses. |
| `ring 6`, `ring 3 to 5`, `ring 3+`, `ring 6 (C or N)` | It's on a closed path of that many nodes with no edge across it, and they all pass the test. |
| `2 rings 6`, `0 to 1 rings 5`, `2+ rings 3+ (C)` | It's on that many such rings. `ring 6` means `1+ rings 6`. |
| `ring 6 having (1 node(N), 3 edges(double))` | It's on a ring of which all those counts are true. |
| `matches tap` | That rule or helper matches it, even if it's overridden there. |
| `type tap` | That rule matches it, and none that overrides `tap` does. It may have rivals. |
| `not`, `and`, `or`, `( )` | `not` binds tightest, then `and`, then `or`. `with` applies to the whole test before it. |

To say that a pattern is absent, name it in a helper and ask `not matches` that helper.

A rule may depend on itself, as `wet` does above, and then spreads from the nodes that have another reason to match. It may not depend on its own absence, even through other rules. `not` in a test of a node or an edge, a maximum on any count, and the rules that override a `type` all ask for an absence, and two of those in one test cancel out. A maximum on a ring's size doesn't ask for one. So to refine a type that you override, ask `matches tap` and not `type tap`.

### Fallbacks
```text
fallback carbon = C
rule end_c = C and 1 neighbor
rule o = O
```
A fallback matches a node that fits one of its patterns and that no `rule` matches. Helpers and other fallbacks don't stand in its way. Where a `rule` matches, the fallback isn't in the report at all. So in the chain C, C, O, S, node 0 is just `end_c`, and:
```text
node 1 has type carbon
  carbon matches as a fallback
    node 1: C
```
Two fallbacks that match one node are rivals, unless one overrides the other. An override between a fallback and a `rule` is refused, in either direction. `fallback` needs no quotes as a label or a name.

Fallbacks and helpers can ask about a fallback, and one may spread as any rule does. **A `rule` can't ask about a fallback,** even through a helper. The fallback needs that rule's absence, so the rule would depend on its own. Write the rule as a fallback too, or put the pattern that they share in a helper.

As data, a `Rule` and a `Match` each have `is_fallback`:
```stet
carbon = Rule { name: "carbon", patterns: [Pattern { test: :label("C") }], is_fallback: true }
typing = assign(RuleSet.new(other_rules + [carbon]), graph)
for node, report in typing.reports {
  if report.verdict is :typed(found) and found.is_fallback {
    Console.print("node {node} still needs a rule of its own")
  }
}
```

### Rings
```text
COUNT rings SIZE (TEST) having (COUNT nodes(TEST), COUNT edges(EDGE TEST), ...)

rule fusion = C and 2 rings 6
rule pyridine = ring 6 (C or N) having (1 node(N), 3 edges(double))
```
The count, `(TEST)` and `having` are each optional. After a count, `ring`, `node` and `edge` may be singular or plural. `rings`, `having`, `node`, `nodes`, `edge` and `edges` need no quotes as labels or names.

Every ring counts, and not just a smallest set, so each corner of a cube is on three rings of 4 and three of 6. Two rings are the same if they have the same nodes. A ring uses up none of a pattern's nodes.

`having` takes one or more counts, in any order, and all must be true of the same ring. `nodes` includes the node that's being asked about, and `edges` counts only those around the ring. One node or edge may serve several counts.

### Edge tests
```text
rule link = any with (via (not ring 3+) any)      # It has an edge that's on no loop.
rule exo = C with (via (double and not ring 3+) O)
rule on_one = 2 neighbors(via (ring 6) any)
```
Wherever `via LABEL` is allowed, so is `via (EDGE TEST)`. An edge test is made of edge labels, `any` and ring tests, with `not`, `and`, `or` and parentheses. An edge with no label passes `""`, and a ring test counts the rings that run along the edge. Counts of neighbors, `type` and `matches` ask about nodes, so here they're syntax errors, except within a ring's tests of its nodes.

The evidence lists each ring that was counted, and a branch's has those by which its edge passed. A count that has only a maximum is just stated. In naphthalene, `2 rings 6 and 0 rings 5 with (via (2 rings 6) C)` gives:
```text
node 0: ring [0, 1, 2, 3, 4, 5], ring [0, 1, 9, 8, 7, 6], 0 rings 5
node 1 beside 0 via (ring [0, 1, 2, 3, 4, 5], ring [0, 1, 9, 8, 7, 6]): C
```

## Calls
| Call | What it does |
|-|-|
| `Graph.of(labels, edges)` | Builds a graph whose nodes are numbered from 0. |
| `Graph.new()`, `add_node(label)`, `connect(a, b, label)` | These build one a step at a time. An edge's label is optional. Edges have no direction. A missing node, a loop or a second edge between two nodes fails with `GraphError`. |
| `RuleSet.parse(text)` | Reads and checks rules, for use on any number of graphs. It fails with `ParseError`, or with a `RuleError` that names the rules at fault. Its text writes each name as a rule would, in quotes if it needs them, and its data has the names unquoted. |
| `RuleSet.new(rules)` | The same, for `Rule` values that your program builds ([src/rules.stet](src/rules.stet)). A `Ring` has a `count` and `having`, and a `Branch` or a `NeighborCount` has an `edge` test. Building an `EdgeTest` that asks about a node panics, and `EdgeTest.of(test)` returns none for one. |
| `assign(rules, graph)` | Returns a `Typing`. |
| `type_of(node)` | The node's type, or none if it's ambiguous or untyped. |
| `ambiguous_nodes()`, `untyped_nodes()` | The nodes that your rules didn't settle. |
| `explain(node)` | The node's report in words. |
| `reports[node]` | The same as data: a `verdict` of `:typed(match)`, `:ambiguous(matches)` or `:untyped`, what was `overridden`, and the `helpers` that matched. Each `Match` has its `evidence` ([src/evidence.stet](src/evidence.stet)). |

Where a fact states a test, all the nodes share one copy of it, so a long list of labels takes no more memory for each node than a short one. That copy is `Frozen`. It's what `:unmet` and `:few_rings` hold, and so are the `test` and `edge` of `Neighbors`. You can match one, read its fields or pass it on as if it were the test itself. To compare it with `==`, use `.value`, and to build such a fact, use `Frozen.of(test)`:
```stet
for fact in found.evidence[0].facts {
  if fact is :unmet(test) and test.value == metals { Console.print("not a metal") }
}
```

## Limits
With six rules, a molecule of a million atoms takes about 1.5 seconds and 1 GB. The cases below can cost much more, or aren't allowed. In them, a *mesh* is a set of loops that are joined by sharing edges, so a long ladder is one, and so is a single long loop.

### Patterns and nested tests
- **Time can grow exponentially with the size of a pattern,** so keep patterns small.
- **In text, branches or tests that are nested more than 100 deep are refused.**
- A test inside a count or a ring takes about as long as it would in a helper, however deep it is, and it adds no helper to a report. It's worked out only where it's asked, and its answers are kept until a spreading type could change them.

### Ring sizes
- **Time can grow exponentially with the lower end of a ring's range,** so keep that small.
- The upper end costs much less, so `ring 3+` is a fair way to ask whether a node or an edge is on a loop. That takes 0.3 seconds on a street map of 90,000 junctions, and under a second on branching pipes of 360,000 with 400 loops. Finding that a node or an edge is on no loop is quick on a network of any shape.
- **One long loop takes time and memory by the square of its length,** since each node's evidence lists its whole ring.
- **A test that asks more of a node or an edge on a loop may search its whole mesh.** `ring 5+` and `ring 3+ (not shut)` are two such tests. The time can then grow with the square of the mesh's size, and an upper size helps.

### Counts of rings, and `having`
A count looks for only as many rings as it takes to settle it, so `2+ rings 3+` takes about a second on a street map of 90,000 junctions. A large count, or `having`, goes through the rings one by one, and a map can have far too many. **For `having` with rings of any size, a grid of 8 by 8 is already too large.** The remedy is an upper size, and as small a one as will do. These times are for a square grid with one `valve`, at a corner:

| Test | Nodes | Time |
|-|-|-|
| `ring 3+ having (1+ nodes(valve))` | 49 | 0.5 seconds |
| | 64 | 14 seconds |
| | 81 | 10 minutes |
| `ring 3 to 12 having (1+ nodes(valve))` | 81 | 0.02 seconds |
| | 10,000 | 6 seconds |
| `ring 3 to 8 having (1+ nodes(valve))` | 10,000 | 0.4 seconds |
| `ring 3 to 16 having (1+ nodes(valve))` | 10,000 | 2 minutes |

### Types that spread
A rule that spreads through rings of any size is quick where loops are small or there are none, and takes under 0.1 seconds on a chain of 30,000. **It's slow within one large mesh,** since it's tried on all of the mesh again after each step there. That includes a long ladder or a single long loop, and an upper size helps there too.

### Hubs
A node may have any number of neighbors, but **a hub with hundreds or thousands can be slow.** Beside one, time usually grows with the square of that number. It can grow faster if a pattern passes through the hub and then nearly fits around a small ring on each spoke, or if a ring that isn't there could pass through several hubs.

### Many fallbacks
A fallback costs about what a rule does on a graph. **Checking the rules takes time and memory for each pair of a fallback and a `rule`,** which comes to 0.15 seconds for a thousand of each.

### Evidence
- **Each fact in the evidence takes memory at its node.** So `not (A or B)`, which is one fact however long it is, takes less than `not A and not B`, which is two.
- **A `Typing` whose evidence states a test can't be a constant,** since a constant can't hold a `Frozen`. A `RuleSet` can be one.

## What's proved
**It isn't proved that the right rules match a node.** These steps are only tested, and the proofs below take their results as they come:
- reading your rules from text
- answering each test, such as a count of neighbors or rings, and keeping the answers of those that are inside others
- trying each rule on every node where it could match, once the rules that it needs have finished

**Of what `assign` returns,** for any graph and any rule set:
- A node's report has all the matches that were found for it, and no others.
- Its type or rivals are exactly those matches that aren't helpers, and that no other match overrides. It's ambiguous exactly if two or more different rules are left. `type_of`, `ambiguous_nodes` and `untyped_nodes` agree with the reports.
- A node only loses a type to a matching rule that says it overrides that type, and it never loses them all.
- No node's report has both a fallback's match and a `rule`'s. A match's `is_fallback` is that of its rule.
- A match's evidence starts at its own node, and uses no node twice. Each branch has a neighbor of its parent's node, by an edge with the right label if it says `via LABEL`. The facts that are given about those nodes and edges are only tested.

**Of trying one rule on one node:**
- If separate nodes can fit one of its patterns, passing all its tests of nodes and edges, the rule matches. Otherwise it doesn't.
- An edge test gives the same answer from either end, since it's always asked from the lower-numbered one.

**Of a graph:**
- It has exactly the labels and edges that you gave it, and each edge is the same from both ends.
- No node is its own neighbor, or has a neighbor twice. `connect` refuses just those edges, and ones to a missing node.

**Of rules that are accepted,** by `RuleSet.new` or `RuleSet.parse`:
- No rule depends on its own absence, however long the circle, and whether through neighbors, rings, what they hold, edge tests or fallbacks ([proved.stet](proved.stet)). [src/needs.stet](src/needs.stet) says what counts as depending.
- No overrides go in a circle, and none is between a fallback and a `rule`.
- No rule is put before one that it depends on, and each is put after those whose absence it needs. Stet's graph package finds that order, and it's **checked on every call** of `new` or `parse`. It's proved that the check misses no dependency.

That rules with no fault are accepted is only tested.

The proofs are about calls that return. They don't rule out a panic or a search that never ends, and they take the claims of Stet's own packages as given.

## What's only tested
These are tested on random graphs and rules:
- Counts, rings, what they hold, edge tests, fallbacks and types that spread match exactly where a brute-force model says, on graphs of up to 8 nodes. Rings of up to 10 nodes are also compared on street maps of 64.
- Each ring is counted exactly once. On street maps of 36, those of up to 12 nodes through a node, and up to 10 along an edge from either end, are compared with a list of all that there are.
- The nodes and edges that are on loops, and which loops share edges, are as a list of all the loops says, on graphs of up to 12 nodes.
- Renumbering the nodes, or reordering the edges or rules, changes no type, on graphs of up to 60 nodes.
- Adding fallbacks changes neither the type nor the rivals of a node that a `rule` matches, on graphs of up to 60 nodes.
- The facts in the evidence are true, are enough to show that the rule matches, and are never circular.
- Rules are refused exactly if a separate model finds a fault in them, and the error names a fault that they have. That's also tried on every way to nest up to three tests of nodes around a rule's own name, and on edge tests with one more test inside or outside them.
- A test that's written in a report reads back as the same test, and a name in a refusal as the same name.
- Blanks, comments and line endings between tokens, and a byte order mark before them all, never change the rules that are read, or why they're refused. A syntax error stays at its token, with the right line, column and offset.

These are tested on graphs that are built for the purpose:
- A type spreads across up to three branches, counts or rings in a row, and across a ring of 10,000.
- Rings of up to about 1,000 nodes are found in just the ranges that have their size, even beside shorter ones.
- Patterns of up to 6 nodes are quick beside a hub of 5,000 loops.

Three scripts try the package at full size:
- [test/large.stet](test/large.stet) types graphs of a million nodes, one of which is a single ring.
- [test/costs.stet](test/costs.stet) checks the answers and times of loop tests and spreading on networks of many shapes. It also compares tests that are nested twelve deep with the same in helpers.
- [test/memory.stet](test/memory.stet) checks that a long test in the evidence takes no more memory than a short one.

The rest of the rule language, the wording of reports and refusals, and which of several faults is refused, are tested by examples.

To run the proofs, use `stet prove`. To run the tests and the scripts, use `stet test --scripts`.
