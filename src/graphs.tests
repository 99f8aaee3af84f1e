test "an edge can be seen from both ends, with its label" {
  var graph = Graph.new()
  carbon = graph.add_node("C")
  oxygen = graph.add_node("O")
  graph.connect(carbon, oxygen, "double")
  expect graph.labels == ["C", "O"]
  expect graph.links_of(carbon) == [Link { to: oxygen, label: "double" }]
  expect graph.links_of(oxygen) == [Link { to: carbon, label: "double" }]
  expect graph.are_joined(oxygen, carbon) and graph.are_joined(carbon, oxygen, "double")
  expect not graph.are_joined(carbon, oxygen, "single")
}

test "a bad edge is refused, and changes nothing" {
  var graph = Graph.of(["a", "b", "c"], [(0, 1), (0, 2)])
  before = copy graph
  expect graph.connect(-1, 0) fails :no_such_node(-1)
  expect graph.connect(0, 3) fails :no_such_node(3)
  expect graph.connect(2, 2) fails :self_loop(2)
  expect graph.connect(0, 1) fails :repeated_edge(0, 1)
  expect graph.connect(1, 0, "twin") fails :repeated_edge(1, 0)
  expect graph == before
}

expect "{GraphError.no_such_node(7)}" == "there is no node 7"
expect "{GraphError.self_loop(2)}" == "node 2 can't be joined to itself"
expect "{GraphError.repeated_edge(1, 0)}" == "nodes 1 and 0 are already joined"
