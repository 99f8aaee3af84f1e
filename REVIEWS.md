# Reviews

## 2027-01-09, at 5cba65c
I found no wrong answer, wrong refusal or panic, and one bug of speed. Times are of a built caller, with up to three runs sharing four cores.

### Bug: a ring test inside a ring test takes minutes where a second would do
**Input.** A ring main of 1,000 nodes, with an edge from each node `i` to `(i + 1) % 1000`, and a rule for the loops that touch no other loop:
```text
rule lone_loop = ring 3+ (1 ring 3+)
```
**The right answer** is `lone_loop` for every node, in about a second. These rules mean the same, and take 0.3 seconds:
```text
helper once = 1 ring 3+
rule lone_loop = ring 3+ (matches once)
```
README.md's warnings don't cover it. The pattern has one node, the counts are 1, the lower ends are 3, nothing spreads, and there's no hub, `having` or run without loops.

**What it did.** `assign` typed every node, after 172 seconds.

| Graph | Rule | As written | With the inner test in a helper |
|-|-|-|-|
| A loop of 500 | `ring 3+ (1 ring 3+)` | 26 s | not run |
| A loop of 1,000 | the same | 172 s | 0.3 s |
| A loop of 2,000 | the same | stopped after 570 s | 1.2 s |
| 20 by 20 junctions, with 25 nodes along each street (19,400 in all) | `ring 3+ (ring 3+)` | 261 s | 1.6 s |

### For the owner to decide
1. **A `rule` can't ask about a fallback.** This is NOTES.md's open question. `rule carbon = C` with `rule h = H with (type carbon)` is accepted, but once `carbon` becomes a fallback, the rules are refused, though no node can be both C and H. The ticket says that `type` and `matches` can ask about a fallback, and typing a hydrogen by its carbon is a likely use. Making `h` a fallback works, but then its nodes look as if they still need a rule of their own.
2. **`ring 3+` takes minutes on a long run with no loops,** as README.md warns. A chain of 90,000 took 245 seconds, and 4 with `ring 3 to 1000`. README.md doesn't say that a long run of small loops is as bad. On a ladder of 30,000 rungs, `ring 5+` took 329 seconds, and `ring 5 to 20` took 0.4.
3. **A long loop takes memory by the square of its length,** since each node's evidence lists the whole ring. `rule a = ring 3+` on a loop of 20,000 took 25 seconds and 3 GB, which would make about 75 GB for 100,000. README.md doesn't warn of that. It mentions a test on a ring of a million, but there only one node asks about the ring.

### What I tried
- 40,000 random rule sets on graphs of 4 to 22 nodes, against a brute-force model of my own. They mixed fallbacks, helpers, overrides, spreading, branches, counts, rings, `having` and edge tests, with the rules and edges shuffled. Every type, rival, override and helper agreed, as did some 3,000 refusals, and each of 52,000 rings in the evidence was a real one.
- Odd text: empty rules and names, `fallback` and `having` as names, byte order marks, lone CRs, non-ASCII text, huge numbers, and nesting of 100, 101 and 100,000.
- From another package: README.md's first example, rules built as data with empty lists or with both `via` and `edge`, an empty graph, and bad edges.
- Size: fallbacks that spread through a million nodes (about a second), ring tests on street maps and meshes of up to 90,000 nodes (under a second), and a chain of 10,000 rules (1.4 seconds). A chain of 100,000 rules that all match the same nodes was stopped after 40 seconds, which I don't count as real input.

## 2027-01-09, at 24fbdfa
This review looked where the one above didn't, and the code is the same. Again I found no wrong answer, wrong refusal or panic, and one bug of speed. Times are of a built caller, with up to four runs sharing four cores.

### Bug: asking what's on a loop takes minutes on a branching network
**Input.** Pipes that are laid under a street grid of 600 by 600 junctions. Shuffle the grid's edges, and keep each one that joins two parts that aren't joined yet. The rule is README.md's own:
```text
rule link = any with (via (not ring 3+) any)
```
**The right answer** is `link` for every node, in a few seconds. The whole grid takes 1 second, with twice as many edges. README.md calls `ring 3+` a fair way to ask this, and warns only of a long run with no loops, at about a second for 10,000. Here no run between forks has more than 14 edges, and the longest path of all has 5,570.

**What it did.** `assign` typed every node, after 118 seconds. `rule a = ring 3+` took 123. This is akin to the first review's item 2, but it needs no chain or ladder, just the usual shape of a pipe network.

| Junctions | All the streets | Branching pipes |
|-|-|-|
| 300 by 300 | not run | 9 s |
| 600 by 600 | 1 s | 118 s, or 92 s with 400 more edges to make loops |
| 1,000 by 1,000 | 3 s | stopped after 520 s |

README.md's remedy, `ring 3 to 1000`, still takes 32 seconds on 600 by 600. With a second edge test, 300 by 300 is enough: `any with (via (not ring 3+) any with (via (ring 3+) any))` took 72 seconds.

### For the owner to decide
1. **`having` with `ring 3+` is out of reach on even a tiny map.** README.md says that it "may be slow", but not how soon. On a square grid with one `valve`, at a corner, `rule a = ring 3+ having (1+ nodes(valve))` took 0.3 seconds for 49 nodes, 8 for 64, and 257 for 81. "Is it on a loop with a valve?" is a natural thing to ask, and the call gives no sign that it won't finish.
2. **A count inside a count takes time that's exponential in the depth.** To ask "within 10 steps of a source", I nested `source or 1+ neighbors(…)` ten deep. On a grid of 100 by 100 that took 82 seconds, and 0.005 with a helper for each step. Six deep took 0.3. README.md's warning about the size of a pattern may be meant to cover this, but the pattern has one node.
3. **One pattern with a ring of any size slows all of a rule's spreading,** as README.md warns, even on a graph with no ring. On a chain of 30,000 with a `source` at one end, `rule wet = source | any with (matches wet) | any with (ring 3+ (matches wet))` took 86 seconds.
4. **A long list under `not` takes memory at every node that passes.** On a million nodes, `rule a = not (M0 or M1 or … or M69)`, as for "not a metal", took 3.9 GB. With the list in a helper, it took 0.6 GB. `0 neighbors(…)` of such a list is much the same, and README.md doesn't warn of either.

### What I tried
- 4,000 random sets of spreading rules, on sparse graphs of 60 to 250 nodes, where a type has far to go through rings, `having`, counts and edge tests. Every report was the same, word for word, when I forced the rules to be tried everywhere after each step, and when I ran them on the package as it was before fallbacks (47edcdd). With each `rule` made a `fallback`, only the headings changed. Renumbering the graph and mixing it with another changed no type or rival.
- Graphs with many ties: C60 (rings of up to 20), the dodecahedron, the Heawood and Tutte-Coxeter graphs, a 5-cube, complete and complete bipartite graphs, and a grid. The evidence had exactly the rings that a separate search lists, each once, and each in order from the right node or edge. That's about a million rings in all.
- From another package: one rule set shared by 200 tasks, rules nested 100 deep parsed in 50 tasks, a graph changed after `assign` and after a refused edge, parsed rules given back to `RuleSet.new`, and 1,000 rules reused on 10,000 graphs (2 seconds). Quoted names stay as they're written when a refusal ends `main`.
- Times of nine ring, edge and branch rules on broken street maps, meshes, lattices, bushy trees and random graphs of up to 40,000 nodes. Most took under 3 seconds, and the worst 15. Rings that aren't there were quick among several hubs, and so was a pattern of 100 nodes on a chain.
- A test built as data, with each `or` wrapped around the last, takes time by the square of its depth: 2.5 ms a node at 1,000 deep, and I stopped it at 100,000 deep. `:any_of` takes a list, so I don't count that as real input.
