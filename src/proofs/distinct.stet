// Why the search for a free node keeps each pick in its list, and only gives up when it has to.
part of distinct

// The queue starts with the next list to pick. Each of the others is in it once, and holds a node
// that an earlier one wants.
spec fn are_requests(queue: [Request], options: [List<Node>], chosen: [Node]) -> Bool {
  queue.size > 0
    and queue[0].list == chosen.size
    and chosen.size < options.size
    and (every k in 1..queue.size { queue[k].list < chosen.size and queue[k].asker < k })
    and (every k in 1..queue.size {
      options[queue[queue[k].asker].list].has(chosen[queue[k].list])
    })
    and every k in 1..queue.size {
      every j in 1..k { queue[j].list != queue[k].list }
    }
}

spec fn are_asked(is_asked: [Bool], queue: [Request]) -> Bool {
  (every k in 1..queue.size { is_asked.get(queue[k].list) == true })
    and every list, flag in is_asked {
      if flag {
        any k in 1..queue.size { queue[k].list == list }
      }
    }
}

// Whether each of the nodes is held by a list that has been asked.
spec fn are_held(nodes: [Node], chosen: [Node], is_asked: [Bool]) -> Bool {
  every node in nodes {
    chosen.find(node) is some(holder) and is_asked.get(holder) == true
  }
}

proof fn too_few_nodes(
  picks: [Node],
  options: [List<Node>],
  queue: [Request],
  chosen: [Node],
  is_asked: [Bool],
) {
  require are_requests(queue, options, chosen), are_asked(is_asked, queue)
  require every each in queue { are_held(options[each.list], chosen, is_asked) }
  claim not is_choice(picks, options)

  if is_choice(picks, options) {
    held = queue[1..].map(each => chosen.get(each.list) else 0)
    prove every k in 1..queue.size { held[k - 1] == chosen[queue[k].list] }
    pigeonhole(queue, each => picks.get(each.list) else 0, held)
  }
}
