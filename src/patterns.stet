// Fits a branching pattern to a graph, with a different node in each of its places.
import ./answers { Answers }
import ./distinct { are_among, are_distinct, choose_distinct, is_choice }
import ./graphs { Graph, Node }
import ./questions { Planner, Question }
import ./rules { Pattern, Test }
import ./snapshots { Snapshot }
import ./surroundings { Surroundings, edge_between }

part proofs/patterns

// A pattern as a list of places, in the order that they're written. The first is for the node
// that's being typed.
pub type Layout { pub readonly places: List<Place>, pub readonly keeps_answers: Bool }
  claim are_tied(@places, 0)

pub data Place { question: Question, parent: Tie?, children: List<Tie> }

// An edge of the pattern, as seen from one of its ends.
pub data Tie { place: Size, via: Text?, edge: Question }

// Whether the graph has such an edge between two nodes.
pub spec fn Tie.joins(self, snapshot: Snapshot, a: Node, b: Node) -> Bool {
  snapshot.around.graph.joins(a, b, @via) and snapshot.edge_passes(a, b, @edge)
}

fn Tie.allows(self, snapshot: Snapshot, a: Node, b: Node) -> Bool {
  claim result == @joins(snapshot, a, b) and result == @joins(snapshot, b, a)

  snapshot.around.graph.are_joined(a, b, @via) and snapshot.edge_passes(a, b, @edge)
}

// `changing` has each `matches` and `type` whose answer may change while the pattern is being
// tried.
pub fn Layout.of(pattern: Pattern, changing: Set<Test>) -> Layout {
  claim result.is_of(pattern)

  var places = List<Place>(), planner = Planner.new(changing)
  lay_out(pattern, none, edit planner, edit places)
  Layout { places, keeps_answers: planner.slot_count > 0 }
}

fn lay_out(pattern: Pattern, parent: Tie?, edit planner: Planner, edit places: List<Place>) {
  proved require if parent is some(tie) { tie.place < places.size }
  claim places.size == old places.size + pattern.place_count() and are_tied(places, old places.size)
  claim every at in 0..old places.size { places[at] == (old places)[at] }
  claim places[old places.size].parent == parent and is_laid_out(pattern, places, old places.size)

  here = places.size
  places.push(Place { question: planner.question(pattern.test), parent, children: [] })
  for done, branch in pattern.branches {
    invariant places.size == here + pattern.places_before(done) and are_tied(places, here)
    invariant every i in 0..done {
      spec start = here + pattern.places_before(i)
      start < places.size
        and places[start].parent is some(tie)
        and tie.place == here
        and tie.via == pattern.branches[i].via
        and tie.edge.asks(pattern.branches[i].edge)
        and is_laid_out(pattern.branches[i].pattern, places, start)
    }

    spec before = places
    edge = planner.question(branch.edge)
    child = Tie { place: places.size, via: branch.via, edge }
    places[here].children.push(child)
    lay_out(branch.pattern, Tie { place: here, via: branch.via, edge }, edit planner, edit places)
    prove every i in 0..done {
      is_laid_out(pattern.branches[i].pattern, places, here + pattern.places_before(i))
    } by {
      stays_laid_out(pattern.branches[i].pattern, before, places, here + pattern.places_before(i))
    }
  }
}

pub spec fn Layout.is_of(self, pattern: Pattern) -> Bool {
  @places.size == pattern.place_count()
    and is_laid_out(pattern, @places, 0)
    and @places[0].parent is none
}

// Whether the places from `here` on have the pattern's tests and edges.
pub spec fn is_laid_out(pattern: Pattern, places: [Place], here: Int) -> Bool {
  0 <= here < places.size
    and places[here].question.asks(pattern.test)
    and every i, branch in pattern.branches {
      start = here + pattern.places_before(i)
      start < places.size
        and places[start].parent is some(tie)
        and tie.place == here
        and tie.via == branch.via
        and tie.edge.asks(branch.edge)
        and is_laid_out(branch.pattern, places, start)
    }
}

// Returns a node for each place, starting with `root`, or none if the pattern can't be fitted.
pub fn Layout.fit(self, around: Surroundings, root: Node, edit answers: Answers) -> List<Node>? {
  claim if result is some(nodes) { @is_fit_at(root, Snapshot { around, answers }, nodes) }
  claim if result is none {
    every nodes: List<Node> { not @is_fit_at(root, Snapshot { around, answers }, nodes) }
  }

  if @keeps_answers { @ask_ahead(around, root, edit answers) }
  snapshot = Snapshot { around, answers }
  candidates =
    try @candidates(around.graph, root, (node, question) => snapshot.passes(node, question))
  @search(snapshot, candidates)
}

// Asks what the rest of `fit` will, since that can't keep an answer (answers.stet says why). It
// asks no more, since a test that's only needed in one part of a graph may be slow in another.
fn Layout.ask_ahead(self, around: Surroundings, root: Node, edit answers: Answers) {
  candidates = @candidates(around.graph, root, (node, question) => {
    around.ask(:node(node), question, edit answers)
  }) else return

  if @places.any(place => place.parent?.edge is some(:kept(_, _))) {
    @ask_edges_ahead(around, candidates, edit answers)
  }
}

// The search asks about the edges of its first guess, and only about the others if one fails.
fn Layout.ask_edges_ahead(
  self,
  around: Surroundings,
  candidates: [List<Node>],
  edit answers: Answers,
) {
  guess = choose_distinct(candidates) else return
  var is_fit = true
  for at, place in @places {
    tie = place.parent else continue
    is_fit = is_fit
      and around.graph.are_joined(guess[tie.place], guess[at], tie.via)
      and around.ask(edge_between(guess[tie.place], guess[at]), tie.edge, edit answers)
  }

  if is_fit { return }
  for at, place in @places {
    tie = place.parent else continue
    if tie.edge is not :kept(_, _) { continue }
    for parent in candidates[tie.place] {
      for link in around.graph.links_of(parent) {
        if link.is_via(tie.via) and is_listed(link.to, candidates[at]) {
          _ = around.ask(edge_between(parent, link.to), tie.edge, edit answers)
        }
      }
    }
  }
}

// For each place, the nodes that might take it, in increasing order. An edge test may be slow, so
// those are left to the search, which only asks them between candidates.
fn Layout.candidates(
  self,
  graph: Graph,
  root: Node,
  passes: fn(Node, Question) -> Bool,
) -> List<List<Node>>? {
  claim if result is some(candidates) {
    candidates.size == @places.size and candidates[0] == [root] and are_increasing(candidates)
  }

  claim if result is some(candidates) {
    every at, nodes in candidates {
      every node in nodes { passes(node, @places[at].question) }
    }
  }

  claim every nodes: List<Node>, snapshot: Snapshot {
    if snapshot.around.graph == graph
        and @is_fitted(snapshot, nodes)
        and nodes[0] == root
        and every at, place in @places { passes(nodes[at], place.question) } {
      result is some(candidates) and are_among(nodes, candidates)
    }
  }

  if not passes(root, @places[0].question) { return none }

  var candidates: List<List<Node>> = [[root]]
  for done, place in @places[1..] {
    invariant candidates.size == done + 1 and candidates[0] == [root] and are_increasing(candidates)
    invariant every at, nodes in candidates {
      every node in nodes { passes(node, @places[at].question) }
    }

    invariant every nodes: List<Node>, snapshot: Snapshot {
      if snapshot.around.graph == graph
          and @is_fitted(snapshot, nodes)
          and nodes[0] == root
          and every at, each in @places { passes(nodes[at], each.question) } {
        every at, wanted in candidates { wanted.has(nodes[at]) }
      }
    }

    parent = place.parent else panic("only the first place has no parent")
    var nodes = neighbors_of(graph, candidates[parent.place], parent.via)
    nodes.retain(node => node != root and passes(node, place.question))
    if nodes.is_empty() { return none }
    candidates.push(nodes)
  }

  candidates
}

// Whether the nodes fit the layout, starting with `root`, and each passes the test of its place.
pub spec fn Layout.is_fit_at(self, root: Node, snapshot: Snapshot, nodes: [Node]) -> Bool {
  @is_fitted(snapshot, nodes)
    and nodes[0] == root
    and every at, place in @places { snapshot.passes(nodes[at], place.question) }
}

// Whether each place has a node of its own, which is joined to its parent's as the pattern says.
pub spec fn Layout.is_fitted(self, snapshot: Snapshot, nodes: [Node]) -> Bool {
  nodes.size == @places.size
    and nodes.size > 0
    and are_distinct(nodes)
    and @has_edges(snapshot, nodes)
}

spec fn Layout.has_edges(self, snapshot: Snapshot, nodes: [Node]) -> Bool {
  every at, place in @places {
    if place.parent is some(tie) {
      at < nodes.size
        and tie.place < nodes.size
        and tie.joins(snapshot, nodes[tie.place], nodes[at])
    }
  }
}

fn neighbors_of(graph: Graph, nodes: [Node], via: Str?) -> List<Node> {
  claim is_increasing(result)
  claim every node in nodes {
    every other: Node {
      if graph.joins(node, other, via) { result.has(other) }
    }
  }

  var neighbors = List<Node>()
  for node in nodes {
    for link in graph.links_of(node) {
      if link.is_via(via) { neighbors.push(link.to) }
    }
  }

  neighbors.sort()
  neighbors.dedup()
  neighbors
}

// Guesses separate nodes for all the places at once, without regard to edges. While the guess lacks
// an edge, it drops candidates that can't work, and only branches when there are none to drop.
fn Layout.search(self, snapshot: Snapshot, take candidates: List<List<Node>>) -> List<Node>? {
  proved require candidates.size == @places.size and candidates.size > 0
  proved require are_increasing(candidates)
  claim if result is some(nodes) {
    @is_fitted(snapshot, nodes) and are_among(nodes, old candidates)
  }

  claim if result is none {
    every nodes: List<Node> { not @is_way(snapshot, nodes, old candidates) }
  }

  loop {
    invariant are_within(candidates, old candidates) and are_increasing(candidates)
    invariant @keeps_ways(snapshot, candidates, old candidates)

    guess = try choose_distinct(candidates)
    loose = @parent_of_missing_edge(snapshot, guess) else return guess
    if @narrow(snapshot, edit candidates) { continue }

    // `loose` has several candidates, or narrowing would have left its children only neighbors.
    fork = @first_open_place(loose, candidates)
    for done, node in candidates[fork] {
      invariant every nodes: List<Node> {
        if @is_way(snapshot, nodes, candidates) {
          every i in 0..done { nodes[fork] != candidates[fork][i] }
        }
      }

      // allow(may-not-terminate): Each call leaves one more place with a single candidate.
      if @search(snapshot, pinned(candidates, fork, node)) is some(nodes) { return nodes }
    }

    return none
  }
}

fn Layout.parent_of_missing_edge(self, snapshot: Snapshot, nodes: [Node]) -> Size? {
  claim if result is none { @has_edges(snapshot, nodes) }

  for at, place in @places {
    if place.parent is some(tie) and not tie.allows(snapshot, nodes[at], nodes[tie.place]) {
      return tie.place
    }
  }

  none
}

// The first place that has several candidates, on the way from the root to `last`, which has. It's
// best settled first, since it may take a hub, and each place beyond a hub has many more.
fn Layout.first_open_place(self, last: Size, candidates: [List<Node>]) -> Size {
  var first = last, at = last
  while @places[at].parent is some(tie) {
    at = tie.place
    if candidates[at].size > 1 { first = at }
  }

  first
}

// Drops each candidate that another place needs, or that lacks separate neighbors for the places
// around its own, and returns whether there were any.
fn Layout.narrow(self, snapshot: Snapshot, edit candidates: List<List<Node>>) -> Bool {
  proved require candidates.size == @places.size and are_increasing(candidates)
  claim are_within(candidates, old candidates) and are_increasing(candidates)
  claim @keeps_ways(snapshot, candidates, old candidates)

  var has_dropped = false
  for at in reverse 0..@places.size {
    ties = @ties_of(at)
    kept = candidates[at].filter(node => {
      not is_needed_elsewhere(node, at, candidates)
        and has_neighbors_for(snapshot, node, ties, candidates)
    })

    // A node that has this place in some fit is kept, since that fit has the neighbors for it.
    prove every nodes: List<Node> {
      if @is_way(snapshot, nodes, candidates) { kept.has(nodes[at]) }
    } by {
      prove serves(nodes, snapshot, nodes[at], ties, candidates)
    }

    if kept.size < candidates[at].size { has_dropped = true }
    candidates[at] = kept
  }

  has_dropped
}

// Whether a node is the only candidate for some other place.
fn is_needed_elsewhere(node: Node, place: Size, candidates: [List<Node>]) -> Bool {
  for other, nodes in candidates {
    if other != place and nodes == [node] { return true }
  }

  false
}

fn Layout.ties_of(self, at: Size) -> List<Tie> {
  claim every j in 0..result.size {
    every i in 0..j { result[i].place != result[j].place }
  }

  claim every nodes: List<Node>, snapshot: Snapshot {
    if @is_fitted(snapshot, nodes) {
      at < nodes.size and every tie in result {
        tie.place < nodes.size and tie.joins(snapshot, nodes[at], nodes[tie.place])
      }
    }
  }

  var ties = copy @places[at].children
  if @places[at].parent is some(parent) { ties.push(parent) }
  ties
}

fn has_neighbors_for(
  snapshot: Snapshot,
  node: Node,
  ties: [Tie],
  candidates: [List<Node>],
) -> Bool {
  claim if are_increasing(candidates) and not result {
    every nodes: List<Node> { not serves(nodes, snapshot, node, ties, candidates) }
  }

  options = ties.map(tie => neighbors_among(snapshot, node, tie, candidates[tie.place]))
  prove every nodes: List<Node> {
    if are_increasing(candidates) and serves(nodes, snapshot, node, ties, candidates) {
      is_choice(ties.map(tie => nodes.get(tie.place) else 0), options)
    }
  }

  choose_distinct(options) is not none
}

// Goes through the shorter of the node's edges and the sorted list.
fn neighbors_among(snapshot: Snapshot, node: Node, tie: Tie, sorted: [Node]) -> List<Node> {
  claim if is_increasing(sorted) {
    every other in sorted {
      if tie.joins(snapshot, node, other) { result.has(other) }
    }
  }

  links = snapshot.around.graph.links_of(node)
  if sorted.size < links.size {
    return sorted.filter(other => tie.allows(snapshot, node, other))
  }

  links.filter_map(link => {
    is_wanted = is_listed(link.to, sorted)
      and link.is_via(tie.via)
      and snapshot.edge_passes(node, link.to, tie.edge)
    if is_wanted { link.to } else { none }
  })
}

fn is_listed(node: Node, sorted: [Node]) -> Bool {
  sorted.get(sorted.partition_point(other => other < node)) == node
}

// The candidates that are left once a node has been given to a place.
fn pinned(candidates: [List<Node>], place: Size, node: Node) -> List<List<Node>> {
  claim if place < candidates.size and candidates[place].has(node) {
    are_within(result, candidates)
  }

  claim if are_increasing(candidates) { are_increasing(result) }
  claim every nodes: List<Node> {
    if is_choice(nodes, candidates) and nodes.get(place) == node { is_choice(nodes, result) }
  }

  var rest = candidates.map(nodes => nodes.filter(other => other != node))
  rest[place] = [node]
  rest
}
