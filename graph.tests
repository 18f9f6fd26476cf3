import random

fn graph_with_nodes(count: Int) -> Graph<F64> {
  var graph = Graph<F64>.new()
  for position in 0..count { _ = graph.add_node(Position(position)) }
  graph
}

test "parallel links are merged by adding their slopes" {
  var graph = graph_with_nodes(2)
  expect graph.add_link(0, 1, 2.0)
  expect not graph.add_link(0, 1, 3.0)
  expect graph.link_count == 1 and not graph.has_link(1, 0)
  expect graph.neighbors(1, :sources).list() == [Neighbor { node: 0, slope: 5.0 }]
  expect graph.neighbors(0, :users).list() == [Neighbor { node: 1, slope: 5.0 }]
}

test "a removed link's memory is used again" {
  var graph = graph_with_nodes(3)
  for _ in 0..100 {
    graph.add_link(0, 1, 1.0)
    graph.add_link(1, 2, 1.0)
    graph.isolate(1)
  }

  expect graph.links.size == 2
}

// There are enough nodes and links here that some nodes become hubs, and others don't.
test "a graph agrees with a Map of its links" (seed: u32) {
  size = hub_degree + 12
  var rng = random.new(seed), graph = graph_with_nodes(size), model = Map<(Node, Node), F64>()
  for _ in 0..900 {
    user = Node(1 + rng.below(size - 1))
    source = Node(rng.below(user))
    if rng.below(90) == 0 {
      graph.isolate(source)
      model.retain((ends, _) => ends.0 != source and ends.1 != source)
    } else {
      slope = F64(rng.below(100))
      expect graph.add_link(source, user, slope) == not model.has((source, user))
      model.get_or_insert((source, user), 0.0) += slope
    }
  }

  expect graph.link_count == model.size
  var inward = Map<(Node, Node), F64>(), outward = Map<(Node, Node), F64>()
  for node in Node(0)..Node(size) {
    for source in graph.neighbors(node, :sources) { inward[(source.node, node)] = source.slope }
    for user in graph.neighbors(node, :users) { outward[(node, user.node)] = user.slope }
    for side in Side.all {
      expect graph.degree(node, side) == graph.neighbors(node, side).count()
    }

    for user in Node(0)..Node(size) { expect graph.has_link(node, user) == model.has((node, user)) }
  }

  expect inward == model and outward == model
}
