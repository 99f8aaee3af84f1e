# Reviews

## 2027-01-09, at 5cba65c
I found no wrong answer, wrong refusal or panic, and one bug of speed. Times are of a built caller, with up to three runs sharing four cores.

### Bug: a ring test inside a ring test takes minutes where a second would do
**Input.** A ring main of 1,000 nodes, with an edge from each node `i` to `(i + 1) % 1000`, and a rule for the loops that touch no other loop:
```text
rule lone_loop = ring 3+ (1 ring 3+)
```
**The right answer** is `lone_loop` for every node, in about a second. These rules mean the same, and take 0.3 seconds:
```text
helper once = 1 ring 3+
rule lone_loop = ring 3+ (matches once)
```
README.md's warnings don't cover it. The pattern has one node, the counts are 1, the lower ends are 3, nothing spreads, and there's no hub, `having` or run without loops.

**What it did.** `assign` typed every node, after 172 seconds.

| Graph | Rule | As written | With the inner test in a helper |
|-|-|-|-|
| A loop of 500 | `ring 3+ (1 ring 3+)` | 26 s | not run |
| A loop of 1,000 | the same | 172 s | 0.3 s |
| A loop of 2,000 | the same | stopped after 570 s | 1.2 s |
| 20 by 20 junctions, with 25 nodes along each street (19,400 in all) | `ring 3+ (ring 3+)` | 261 s | 1.6 s |

### For the owner to decide
1. **A `rule` can't ask about a fallback.** This is NOTES.md's open question. `rule carbon = C` with `rule h = H with (type carbon)` is accepted, but once `carbon` becomes a fallback, the rules are refused, though no node can be both C and H. The ticket says that `type` and `matches` can ask about a fallback, and typing a hydrogen by its carbon is a likely use. Making `h` a fallback works, but then its nodes look as if they still need a rule of their own.
2. **`ring 3+` takes minutes on a long run with no loops,** as README.md warns. A chain of 90,000 took 245 seconds, and 4 with `ring 3 to 1000`. README.md doesn't say that a long run of small loops is as bad. On a ladder of 30,000 rungs, `ring 5+` took 329 seconds, and `ring 5 to 20` took 0.4.
3. **A long loop takes memory by the square of its length,** since each node's evidence lists the whole ring. `rule a = ring 3+` on a loop of 20,000 took 25 seconds and 3 GB, which would make about 75 GB for 100,000. README.md doesn't warn of that. It mentions a test on a ring of a million, but there only one node asks about the ring.

### What I tried
- 40,000 random rule sets on graphs of 4 to 22 nodes, against a brute-force model of my own. They mixed fallbacks, helpers, overrides, spreading, branches, counts, rings, `having` and edge tests, with the rules and edges shuffled. Every type, rival, override and helper agreed, as did some 3,000 refusals, and each of 52,000 rings in the evidence was a real one.
- Odd text: empty rules and names, `fallback` and `having` as names, byte order marks, lone CRs, non-ASCII text, huge numbers, and nesting of 100, 101 and 100,000.
- From another package: README.md's first example, rules built as data with empty lists or with both `via` and `edge`, an empty graph, and bad edges.
- Size: fallbacks that spread through a million nodes (about a second), ring tests on street maps and meshes of up to 90,000 nodes (under a second), and a chain of 10,000 rules (1.4 seconds). A chain of 100,000 rules that all match the same nodes was stopped after 40 seconds, which I don't count as real input.
