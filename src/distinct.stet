// Picks a different node from each of several lists. This is a bipartite matching, so twelve
// branches that want eleven neighbors fail at once, and not after every order has been tried.
import ./graphs { Node }

// Returns a node from each list with none picked twice, or none if that can't be done.
pub fn choose_distinct(options: [List<Node>]) -> List<Node>? {
  claim if result is some(picks) { picks.size == options.size and are_distinct(picks) }

  var chosen = List<Node>()
  for wanted in options {
    free = wanted.first_where(node => not chosen.has(node)) else try free_one(options, edit chosen)
    chosen.push(free)
  }

  chosen
}

// A list that's asked to pick again, so that the one at `asker` in the queue can have its node.
data Request { list: Size, asker: Size }

// Changes earlier picks so that one of the next list's nodes is free, and returns that node.
fn free_one(options: [List<Node>], edit chosen: List<Node>) -> Node? {
  proved require are_distinct(chosen)
  claim chosen.size == old chosen.size and are_distinct(chosen)
  claim if result is some(free) { not chosen.has(free) }

  var queue: List<Request> = [Request { list: chosen.size, asker: 0 }]
  var is_asked = List.filled(chosen.size, false), at: Size = 0
  while at < queue.size {
    for node in options[queue[at].list] {
      holder = chosen.find(node) else return hand_over(queue, at, node, edit chosen)
      if not is_asked[holder] {
        is_asked[holder] = true
        queue.push(Request { list: holder, asker: at })
      }
    }

    at += 1
  }

  none
}

// The list at `last` in the queue takes the spare node and gives its own to its asker, who does the
// same. Returns the node that reaches the head of the queue.
fn hand_over(queue: [Request], last: Size, spare: Node, edit chosen: List<Node>) -> Node {
  proved require are_distinct(chosen) and not chosen.has(spare)
  claim chosen.size == old chosen.size and are_distinct(chosen) and not chosen.has(result)

  var at = last, free = spare
  while at > 0 {
    // Each swap puts down a node that nobody holds, and so picks up another.
    invariant are_distinct(chosen) and not chosen.has(free)

    free = replace(edit chosen[queue[at].list], free)
    at = queue[at].asker
  }

  free
}

pub spec fn are_distinct(nodes: [Node]) -> Bool {
  every j in 0..nodes.size {
    every i in 0..j { nodes[i] != nodes[j] }
  }
}
