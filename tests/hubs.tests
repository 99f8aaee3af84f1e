// Fits every small shape of pattern beside a hub that has thousands of branches. A search that goes
// over the hub again for each branch runs out of time here.
import /src/answers { Answers }
import /src/blocks { Blocks }
import /src/graphs { Graph }
import /src/patterns { Layout }
import /src/rules { Branch, Pattern }
import /src/surroundings { Surroundings }

// Every way to arrange this many places, with tests that any node passes.
fn shapes(places: Int) -> List<Pattern> {
  if places == 1 { return [Pattern { test: :anything }] }
  var all = List<Pattern>()
  for in_last_branch in 1..places {
    for rest in shapes(places - in_last_branch) {
      for pattern in shapes(in_last_branch) {
        all.push(Pattern { ..rest, branches: rest.branches + [Branch { pattern }] })
      }
    }
  }

  all
}

// Rows of nodes that lead from node 0 to `far_end`, which is 0 again or a second hub, node 1. The
// first row starts at node 2.
fn rows(count: Int, length: Int, far_end: Int) -> Graph {
  var graph = Graph.of(["hub", "hub"], [])
  for _ in 0..count {
    var last: Int = 0
    for _ in 0..length {
      node = graph.add_node("fitting")
      graph.connect(last, node)
      last = node
    }

    graph.connect(last, far_end)
  }

  graph
}

fn fits(layout: Layout, graph: Graph) -> Bool {
  blocks = Blocks.of(graph)
  var answers = Answers.new()
  layout.fit(Surroundings { graph, blocks, rules: [], found: [] }, 2, edit answers) is not none
}

test "a small pattern fits among thousands of rows just if it does among a few" {
  (length, far_end) = each((2, 0), (3, 0), (1, 1), (2, 1), (3, 1))

  // A pattern can't reach more rows than it has places.
  (few, many) = (rows(6, length, far_end), rows(5000, length, far_end))
  for places in 1..=6 {
    for layout in shapes(places).map(pattern => Layout.of(pattern, Set())) {
      expect fits(layout, many) == fits(layout, few)
    }
  }
}
