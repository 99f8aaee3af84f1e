// Picks a different node from each of several lists. This is a bipartite matching, so twelve
// branches that want eleven neighbors fail at once, and not after every order has been tried.
import ./graphs { Node }

part proofs/distinct

// Returns a node from each list with none picked twice, or none if that can't be done.
pub fn choose_distinct(options: [List<Node>]) -> List<Node>? {
  claim if result is some(picks) { picks.size == options.size and are_distinct(picks) }
  claim if result is some(picks) { are_among(picks, options) }
  claim if result is none {
    every picks: List<Node> { not is_choice(picks, options) }
  }

  var chosen = List<Node>()
  for done, wanted in options {
    invariant chosen.size == done and are_distinct(chosen) and are_among(chosen, options)

    free = wanted.first_where(node => not chosen.has(node)) else try free_one(options, edit chosen)
    chosen.push(free)
  }

  chosen
}

// A list that's asked to pick again, so that the one at `asker` in the queue can have its node.
data Request { list: Size, asker: Size }

// Changes earlier picks so that one of the next list's nodes is free, and returns that node.
fn free_one(options: [List<Node>], edit chosen: List<Node>) -> Node? {
  proved require chosen.size < options.size and are_distinct(chosen) and are_among(chosen, options)
  claim chosen.size == old chosen.size and are_distinct(chosen) and are_among(chosen, options)
  claim if result is some(free) { not chosen.has(free) and options[chosen.size].has(free) }
  claim if result is none {
    every picks: List<Node> { not is_choice(picks, options) }
  }

  var queue: List<Request> = [Request { list: chosen.size, asker: 0 }]
  var is_asked = List.filled(chosen.size, false), at: Size = 0
  while at < queue.size {
    invariant every k in 0..at { are_held(options[queue[k].list], chosen, is_asked) }

    list = queue[at].list
    for done, node in options[list] {
      invariant are_asked(is_asked, queue) and queue[at].list == list
      invariant are_held(options[list][..done], chosen, is_asked)

      holder = chosen.find(node) else return hand_over(options, queue, at, node, edit chosen)
      if not is_asked[holder] {
        is_asked[holder] = true
        queue.push(Request { list: holder, asker: at })
      }
    }

    at += 1
  }

  // The lists in the queue want only nodes that they already hold, and there's one too few.
  prove every picks: List<Node> { not is_choice(picks, options) } by {
    too_few_nodes(picks, options, queue, chosen, is_asked)
  }

  none
}

// The list at `last` in the queue takes the spare node and gives its own to its asker, who does the
// same. Returns the node that reaches the head of the queue.
fn hand_over(
  options: [List<Node>],
  queue: [Request],
  last: Size,
  spare: Node,
  edit chosen: List<Node>,
) -> Node {
  proved require are_distinct(chosen) and not chosen.has(spare)
  proved require are_among(chosen, options) and are_requests(queue, options, chosen)
  proved require last < queue.size and options[queue[last].list].has(spare)
  claim chosen.size == old chosen.size and are_distinct(chosen) and not chosen.has(result)
  claim are_among(chosen, options) and options[chosen.size].has(result)

  var at = last, free = spare
  while at > 0 {
    // Each swap puts down a node that nobody holds, and so picks up another.
    invariant are_distinct(chosen) and not chosen.has(free)

    // The node in hand is always one that the list at `at` wants.
    invariant at < queue.size and are_among(chosen, options) and options[queue[at].list].has(free)
    invariant every k in 1..=at { chosen[queue[k].list] == (old chosen)[queue[k].list] }

    free = replace(edit chosen[queue[at].list], free)
    at = queue[at].asker
  }

  free
}

pub spec fn are_distinct(nodes: [Node]) -> Bool {
  every j in 0..nodes.size {
    every i in 0..j { nodes[i] != nodes[j] }
  }
}

// Whether each pick is from the list in the same position.
pub spec fn are_among(picks: [Node], options: [List<Node>]) -> Bool {
  picks.size <= options.size and every at, pick in picks { options[at].has(pick) }
}

// Whether there's a different pick from each list.
pub spec fn is_choice(picks: [Node], options: [List<Node>]) -> Bool {
  picks.size == options.size and are_distinct(picks) and are_among(picks, options)
}
