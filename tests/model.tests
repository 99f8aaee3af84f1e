// What the rules mean, worked out by brute force. It takes only data types from the package, and
// knows nothing of dependency order.
import nodetypes { Branch, Pattern, Rule, Test }
import ./worlds { World }

// Which rules match which nodes.
pub type Matches = Set<(Text, Int)>

// A test passes on the strength of `known` matches, and the absence of any that aren't `possible`.
pub data View { world: read World, rules: [Rule], known: read Matches, possible: read Matches }

// Closes in from both sides on the matches that the rules force, and checks that none is left open.
pub fn all_matches(world: World, rules: [Rule]) -> Matches {
  var known = Matches()
  loop {
    possible = derive(world, rules, known)
    next = derive(world, rules, possible)
    if next == known {
      expect possible == known
      return known
    }

    known = next
  }
}

fn derive(world: World, rules: [Rule], possible: Matches) -> Matches {
  var known = Matches()
  loop {
    view = View { world, rules, known, possible }
    var next = Matches()
    for rule in rules {
      for node in 0..world.labels.size {
        if rule.patterns.any(pattern => view.fits(pattern, node, [], [])) {
          next.add((rule.name, node))
        }
      }
    }

    if next == known { return next }
    known = next
  }
}

pub fn View.opposite(self) -> View { View { ..self, known: @possible, possible: @known } }

pub fn View.passes(self, test: Test, node: Int) -> Bool {
  match test {
    :anything => true
    :label(label) => @world.labels[node] == label
    :neighbors(count) => {
      around = neighbors(@world, node, count.via)
      at_most = around.count(other => @opposite().passes(count.test, other))
      around.count(other => @passes(count.test, other)) >= count.least
        and (count.most is none or count.most is some(most) and at_most <= most)
    }
    :ring(ring) => subsets(@world.labels.size).any(nodes => {
      nodes.has(node)
        and ring.least <= nodes.size <= ring.most
        and is_ring(@world, nodes)
        and nodes.all(member => @passes(ring.test, member))
    })
    :matches(name) => @known.has((name, node))
    :has_type(name) => @known.has((name, node))
      and not @rules.any(rule => rule.overrides.has(name) and @possible.has((rule.name, node)))
    :unless(inner) => not @opposite().passes(inner, node)
    :all_of(tests) => tests.all(inner => @passes(inner, node))
    :any_of(tests) => tests.any(inner => @passes(inner, node))
  }
}

// Tries every way to place the pattern at the node, and then the branches that are still waiting.
fn View.fits(self, pattern: Pattern, node: Int, used: [Int], waiting: [(Int, Branch)]) -> Bool {
  if used.has(node) or not @passes(pattern.test, node) { return false }
  left = pattern.branches.map(branch => (node, branch)) + waiting
  (parent, branch) = left.first() else return true
  neighbors(@world, parent, branch.via)
    .any(next => { @fits(branch.pattern, next, used + [node], left[1..]) })
}

pub fn neighbors(world: World, node: Int, via: Str? = none) -> List<Int> {
  world.edges
    .filter(edge => (edge.a == node or edge.b == node) and (via is none or via == edge.label))
    .map(edge => edge.a + edge.b - node)
}

fn subsets(size: Int) -> List<List<Int>> {
  if size == 0 { return [[]] }
  subsets(size - 1).flat_map(nodes => [nodes, nodes + [size - 1]])
}

// The nodes of a ring hang together, and each has exactly two neighbors among them.
pub fn is_ring(world: World, nodes: [Int]) -> Bool {
  if nodes.any(node => neighbors(world, node).count(other => nodes.has(other)) != 2) {
    return false
  }

  var reached = copy nodes[..1]
  for _ in nodes {
    reached = nodes.filter(node => {
      reached.has(node) or neighbors(world, node).any(other => reached.has(other))
    })
  }

  reached.size == nodes.size
}
