import random

type Links = Set<(Node, Node)>

fn graph_of(order: [Node], links: Links) -> Graph<F64> {
  var graph = Graph<F64>.new()
  for node in Node(0)..Node(order.size) {
    _ = graph.add_node(u32(order.find(node) else panic("every node is in the order")))
  }

  for (source, user) in links { graph.add_link(source, user, 1.0) }
  graph
}

// A fold, in SPEC.md's words, without the slopes.
fn links_after_folding(links: Links, node: Node) -> Links {
  var after = links.filter(link => link.0 != node and link.1 != node)
  for inward in links.filter(link => link.1 == node) {
    for outward in links.filter(link => link.0 == node) { after.add((inward.0, outward.1)) }
  }

  after
}

// Links nodes that are close together in `order`, some seeds densely and others sparsely.
fn random_links(edit rng: random.Rng, order: [Node]) -> Links {
  var links = Links()
  reach = 3 + rng.below(8)
  percent = 30 + rng.below(60)
  for i, source in order {
    for user in order[i + 1..].first_items(reach) {
      if rng.below(100) < percent { links.add((source, user)) }
    }
  }

  links
}

test "a node may be folded exactly when that doesn't increase the links" (seed: u32) {
  var rng = random.new(seed)
  order = List.filled_by(20, i => Node(i))
  links = random_links(edit rng, order)
  graph = graph_of(order, links)
  for node in order {
    expect test_fold(graph, node).0 == (links_after_folding(links, node).size <= links.size)
  }
}

test "folding goes on until no unnamed node may be folded" (seed: u32) {
  var rng = random.new(seed), order = List.filled_by(40, i => Node(i))
  rng.shuffle(edit order)
  named = rng.below(20)
  var graph = graph_of(order, random_links(edit rng, order))
  expect not fold_all(edit graph, edit order, named, is_limited: false)
  expect order.count(node => node < named) == named
  expect order.all(node => node < named or not test_fold(graph, node).0)
}

// Nodes 0 to 2 are inputs, 3 to 6 are results, and 7 and 8 are unnamed. Node 7 always has three
// links in and three out.
fn is_crossing_folded(more: [(Node, Node)]) -> Bool {
  var links: Links = Set.of([(0, 7), (1, 7), (2, 7), (7, 3), (7, 4), (7, 5)])
  links.extend(more)
  var order: List<Node> = [0, 1, 2, 8, 7, 3, 4, 5, 6], graph = graph_of(order, links)
  _ = fold_all(edit graph, edit order, 7, is_limited: true)
  not order.has(7)
}

test "three links in and three out are folded only if three of the nine would merge" {
  expect not is_crossing_folded([])
  expect not is_crossing_folded([(0, 3), (1, 4)])
  expect is_crossing_folded([(0, 3), (1, 4), (2, 5)])
}

test "a stuck node is folded once a fold beside it has made the links that it needs" {
  // Node 8 has the same rank as node 7 and is queued first, so it's tested second. The two aren't
  // linked.
  expect is_crossing_folded([(0, 8), (1, 8), (8, 3), (8, 4), (8, 5), (8, 6), (0, 6), (1, 6)])
}

test "the copies of long lists stay true to the graph, whatever is folded" (seed: u32) {
  var rng = random.new(seed), order = List.filled_by(40, i => Node(i)), links = Links()
  for user in order {
    for source in order[..user] {
      if rng.below(100) < 85 { links.add((source, user)) }
    }
  }

  var graph = graph_of(order, links), crossing = Crossing<F64> {}
  var folder = Folder<F64> {
    states: List.filled(40, State.stuck),
    budget: Budget.new(graph, false),
  }

  for _ in 0..20 {
    // The first and the last node stay, so folding the ones beside them makes new links.
    foldable = order[1..order.size - 1].filter(node => test_fold(graph, node).0)
    folded = rng.choice(foldable) else panic("the second node has at most one source")
    folder.stuck_count = order.size
    folder.fold(edit graph, folded, edit crossing)
    order.retain(node => node != folded)
    folder.queue = Queue {}
    for node in order { folder.states[node] = :stuck }
    for node in order {
      for side in Side.all {
        listed = graph.neighbors(node, side).map(neighbor => neighbor.node)
        expect folder.stuck_neighbors(graph, node, side) == listed
      }
    }
  }
}
