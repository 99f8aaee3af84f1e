// Terms and lemmas for the proofs about laying a pattern out and fitting it.
part of patterns

// Whether each place from `first` on comes after its parent and before its children, which are
// different places that have the same edge back.
spec fn are_tied(places: [Place], first: Int) -> Bool {
  every at, place in places {
    if at >= first {
      (if place.parent is some(tie) { tie.place < at })
        and (every tie in place.children {
          at < tie.place < places.size
            and places[tie.place].parent is some(back)
            and back.place == at
            and back.via == tie.via
            and back.edge == tie.edge
        })
        and every j in 0..place.children.size {
          every i in 0..j { place.children[i].place != place.children[j].place }
        }
    }
  }
}

proof fn stays_laid_out(pattern: Pattern, before: [Place], after: [Place], here: Int) {
  require is_laid_out(pattern, before, here), before.size <= after.size
  require every at in here..before.size { after[at] == before[at] }
  claim is_laid_out(pattern, after, here)

  prove every i, branch in pattern.branches {
    is_laid_out(branch.pattern, after, here + pattern.places_before(i))
  } by {
    stays_laid_out(branch.pattern, before, after, here + pattern.places_before(i))
  }
}

// Whether the nodes fit the layout, and each is a candidate for its place.
spec fn Layout.is_way(self, snapshot: Snapshot, nodes: [Node], candidates: [List<Node>]) -> Bool {
  @is_fitted(snapshot, nodes) and is_choice(nodes, candidates)
}

spec fn Layout.keeps_ways(
  self,
  snapshot: Snapshot,
  fewer: [List<Node>],
  more: [List<Node>],
) -> Bool {
  every nodes: List<Node> {
    if @is_way(snapshot, nodes, more) { @is_way(snapshot, nodes, fewer) }
  }
}

// Whether no place has gained a candidate.
spec fn are_within(fewer: [List<Node>], more: [List<Node>]) -> Bool {
  fewer.size == more.size and every at, nodes in fewer {
    every node in nodes { more[at].has(node) }
  }
}

// Whether `nodes` has a separate neighbor of `node` for each tie, from its place's candidates.
spec fn serves(
  nodes: [Node],
  snapshot: Snapshot,
  node: Node,
  ties: [Tie],
  candidates: [List<Node>],
) -> Bool {
  are_distinct(nodes)
    and are_among(nodes, candidates)
    and (every j in 0..ties.size {
      every i in 0..j { ties[i].place != ties[j].place }
    })
    and every tie in ties {
      tie.place < nodes.size and tie.joins(snapshot, node, nodes[tie.place])
    }
}

spec fn is_increasing(nodes: [Node]) -> Bool {
  every j in 0..nodes.size {
    every i in 0..j { nodes[i] < nodes[j] }
  }
}

spec fn are_increasing(candidates: [List<Node>]) -> Bool {
  every nodes in candidates { is_increasing(nodes) }
}
