expect choose_distinct([]) is some([])
expect choose_distinct([[1], []]) is none

test "earlier picks move along to make room" {
  expect choose_distinct([[0, 1], [1, 2], [2, 3], [0]]) == [1, 2, 3, 0]
}

test "too many lists for the nodes fail quickly" {
  nodes = List.filled_by(99, node => Node(node))
  expect choose_distinct(List.filled(100, nodes)) is none
}

fn can_choose(options: [List<Node>], taken: [Node]) -> Bool {
  [first, ..] = options else return true
  first.any(node => not taken.has(node) and can_choose(options[1..], taken + [node]))
}

test "every four lists of four nodes get a choice exactly if there is one" {
  nodes: List<Node> = [0, 1, 2, 3]
  for bits in 0..1 << 16 {
    options = List.filled_by(4, list => nodes.filter(node => (bits >> (4 * list + node)) & 1 == 1))
    if choose_distinct(options) is some(chosen) {
      expect chosen.size == 4 and Set.of(chosen).size == 4
      for list, node in chosen { expect options[list].has(node) }
    } else {
      expect not can_choose(options, [])
    }
  }
}
