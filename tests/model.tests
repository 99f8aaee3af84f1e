// What the rules mean, worked out by brute force. It takes only data types from the package, and
// knows nothing of dependency order.
import nodetypes { Branch, Holding, Pattern, Ring, Rule, Test }
import ./worlds { World }

// Which rules match which nodes.
pub type Matches = Set<(Text, Int)>

// A test passes on the strength of `known` matches, and the absence of any that aren't `possible`.
pub data View {
  world: read World,
  all_rings: [List<Int>],
  rules: [Rule],
  known: read Matches,
  possible: read Matches,
}

// Closes in from both sides on the matches that the rules force, and checks that none is left open.
pub fn all_matches(world: World, rules: [Rule]) -> Matches {
  all_rings = rings_of(world)
  var known = Matches()
  loop {
    possible = derive(world, all_rings, rules, known)
    next = derive(world, all_rings, rules, possible)
    if next == known {
      expect possible == known
      return known
    }

    known = next
  }
}

fn derive(world: World, all_rings: [List<Int>], rules: [Rule], possible: Matches) -> Matches {
  var known = Matches()
  loop {
    view = View { world, all_rings, rules, known, possible }
    var next = Matches()
    for rule in rules {
      for node in 0..world.labels.size {
        if rule.is_fallback and not view.is_left_over(node) { continue }
        if rule.patterns.any(pattern => view.fits(pattern, node, [], [])) {
          next.add((rule.name, node))
        }
      }
    }

    if next == known { return next }
    known = next
  }
}

pub fn View.opposite(self) -> View { View { ..self, known: @possible, possible: @known } }

// Whether nothing that's written with `rule` could match the node.
pub fn View.is_left_over(self, node: Int) -> Bool {
  @rules.all(rule => rule.is_helper or rule.is_fallback or not @possible.has((rule.name, node)))
}

pub fn View.passes(self, test: Test, node: Int) -> Bool {
  match test {
    :anything => true
    :label(label) => @world.labels[node] == label
    :neighbors(count) => @is_in_range(count.least, count.most, view => {
      neighbors(@world, node, count.via).count(other => {
        view.passes(count.test, other) and view.edge_passes(count.edge, node, other)
      })
    })
    :ring(ring) =>
      @is_in_range(ring.count.least, ring.count.most, view => { view.rings(ring, [node]).size })
    :matches(name) => @known.has((name, node))
    :has_type(name) => @known.has((name, node))
      and not @rules.any(rule => rule.overrides.has(name) and @possible.has((rule.name, node)))
    :unless(inner) => not @opposite().passes(inner, node)
    :all_of(tests) => tests.all(inner => @passes(inner, node))
    :any_of(tests) => tests.any(inner => @passes(inner, node))
  }
}

pub fn View.edge_passes(self, test: Test, a: Int, b: Int) -> Bool {
  match test {
    :anything => true
    :label(label) => neighbors(@world, a, label).has(b)

    // No edge goes across a ring, so one that has both ends runs along it.
    :ring(ring) =>
      @is_in_range(ring.count.least, ring.count.most, view => { view.rings(ring, [a, b]).size })
    :unless(inner) => not @opposite().edge_passes(inner, a, b)
    :all_of(tests) => tests.all(inner => @edge_passes(inner, a, b))
    :any_of(tests) => tests.any(inner => @edge_passes(inner, a, b))
    :neighbors(_) | :has_type(_) | :matches(_) => panic("this is no test of an edge")
  }
}

// A minimum has to be met by what's known, and a maximum by all that's possible.
fn View.is_in_range(self, least: Size, most: Size?, tally: fn(View) -> Int) -> Bool {
  tally(self) >= least and (most is none or most is some(limit) and tally(@opposite()) <= limit)
}

// The sorted nodes of each ring that has these nodes and fits the test, whatever its count.
pub fn View.rings(self, ring: Ring, through: [Int]) -> List<List<Int>> {
  @all_rings.filter(nodes => {
    through.all(node => nodes.has(node))
      and ring.least <= nodes.size <= (ring.most else nodes.size)
      and nodes.all(member => @passes(ring.test, member))
      and ring.having.all(holding => @holds(holding, nodes))
  })
}

fn View.holds(self, holding: Holding, nodes: [Int]) -> Bool {
  match holding {
    :nodes(count, test) => @is_in_range(count.least, count.most, view => {
      nodes.count(node => view.passes(test, node))
    })
    :edges(count, test) => @is_in_range(count.least, count.most, view => {
      @world.edges.count(edge => {
        nodes.has(edge.a) and nodes.has(edge.b) and view.edge_passes(test, edge.a, edge.b)
      })
    })
  }
}

// Tries every way to place the pattern at the node, and then the branches that are still waiting.
fn View.fits(self, pattern: Pattern, node: Int, used: [Int], waiting: [(Int, Branch)]) -> Bool {
  if used.has(node) or not @passes(pattern.test, node) { return false }
  left = pattern.branches.map(branch => (node, branch)) + waiting
  (parent, branch) = left.first() else return true
  neighbors(@world, parent, branch.via).any(next => {
    @edge_passes(branch.edge, parent, next)
      and @fits(branch.pattern, next, used + [node], left[1..])
  })
}

pub fn neighbors(world: World, node: Int, via: Str? = none) -> List<Int> {
  world.edges
    .filter(edge => (edge.a == node or edge.b == node) and (via is none or via == edge.label))
    .map(edge => edge.a + edge.b - node)
}

// The sorted nodes of each ring.
pub fn rings_of(world: World) -> List<List<Int>> {
  subsets(world.labels.size).filter(nodes => nodes.size >= 3 and is_ring(world, nodes))
}

fn subsets(size: Int) -> List<List<Int>> {
  if size == 0 { return [[]] }
  subsets(size - 1).flat_map(nodes => [nodes, nodes + [size - 1]])
}

// The nodes of a ring hang together, and each has exactly two neighbors among them.
pub fn is_ring(world: World, nodes: [Int]) -> Bool {
  if nodes.any(node => neighbors(world, node).count(other => nodes.has(other)) != 2) {
    return false
  }

  var reached = copy nodes[..1]
  for _ in nodes {
    reached = nodes.filter(node => {
      reached.has(node) or neighbors(world, node).any(other => reached.has(other))
    })
  }

  reached.size == nodes.size
}
