// What a fold does to a graph's links.

part of folding

spec fn unlinked<N: Scalar>(graph: Graph<N>, source: Node, users: [Neighbor<N>]) -> Int {
  users.count(user => not graph.is_linked(source, user.node))
}

spec fn unlinked_pairs<N: Scalar>(
  graph: Graph<N>,
  sources: [Neighbor<N>],
  users: [Neighbor<N>],
) -> Int {
  claim result >= 0

  sources.sum(source => unlinked(graph, source.node, users))
}

proof fn pairs_are_bounded<N: Scalar>(
  graph: Graph<N>,
  sources: [Neighbor<N>],
  users: [Neighbor<N>],
) {
  claim unlinked_pairs(graph, sources, users) <= sources.size * users.size

  sum_bounds(sources, source => unlinked(graph, source.node, users), 0, users.size)
}

// The link from `a` to `b` after a fold, if `is_joined` says whether it has gained the path through
// the node.
spec fn is_folded_at<N: Scalar>(
  before: Graph<N>,
  after: Graph<N>,
  node: Node,
  a: Node,
  b: Node,
  is_joined: Bool,
) -> Bool {
  if a == node or b == node {
    not after.is_linked(a, b)
  } else if is_joined {
    congruent(after.slope(a, b), before.slope(a, b) + path_slope(before, a, node, b))
  } else {
    after.agrees_with(before, a, b)
  }
}

spec fn path_slope<N: Scalar>(graph: Graph<N>, a: Node, node: Node, b: Node) -> Int {
  opaque

  graph.slope(node, b) * graph.slope(a, node)
}

spec fn is_folded<N: Scalar>(before: Graph<N>, after: Graph<N>, node: Node) -> Bool {
  opaque

  every a: Node {
    every b: Node {
      is_folded_at(
        before,
        after,
        node,
        a,
        b,
        before.is_linked(a, node) and before.is_linked(node, b),
      )
    }
  }
}

// The node's first i sources have been joined to all its users, and the next to the first j.
spec fn is_joined_yet<N: Scalar>(
  graph: Graph<N>,
  node: Node,
  a: Node,
  b: Node,
  i: Int,
  j: Int,
) -> Bool {
  row = graph.place(node, :sources, a)
  graph.is_linked(a, node)
    and graph.is_linked(node, b)
    and (row < i or (row == i and graph.place(node, :users, b) < j))
}

spec fn is_part_folded<N: Scalar>(
  before: Graph<N>,
  after: Graph<N>,
  node: Node,
  i: Int,
  j: Int,
) -> Bool {
  opaque

  every a: Node {
    every b: Node {
      is_folded_at(before, after, node, a, b, is_joined_yet(before, node, a, b, i, j))
    }
  }
}

proof fn folding_starts<N: Scalar>(before: Graph<N>, after: Graph<N>, node: Node) {
  require every a: Node {
    every b: Node { is_folded_at(before, after, node, a, b, false) }
  }

  claim is_part_folded(before, after, node, 0, 0)

  before.lists_its_links(node, :sources)
  before.lists_its_links(node, :users)
}

proof fn next_pair_is_untouched<N: Scalar>(
  before: Graph<N>,
  after: Graph<N>,
  node: Node,
  i: Int,
  j: Int,
) {
  require 0 <= i < before.listed(node, :sources).size, 0 <= j < before.listed(node, :users).size
  require is_part_folded(before, after, node, i, j)

  spec a = before.listed(node, :sources)[i].node
  spec b = before.listed(node, :users)[j].node
  claim before.is_linked(a, node) and before.is_linked(node, b) and after.agrees_with(before, a, b)

  before.lists_its_links(node, :sources)
  before.lists_its_links(node, :users)
  prove is_folded_at(before, after, node, a, b, is_joined_yet(before, node, a, b, i, j))
}

proof fn folds_next_pair<N: Scalar>(
  before: Graph<N>,
  so_far: Graph<N>,
  after: Graph<N>,
  node: Node,
  i: Int,
  j: Int,
) {
  require 0 <= i < before.listed(node, :sources).size, 0 <= j < before.listed(node, :users).size

  spec source = before.listed(node, :sources)[i]
  spec user = before.listed(node, :users)[j]

  require is_part_folded(before, so_far, node, i, j)
  require congruent(
    after.slope(source.node, user.node),
    before.slope(source.node, user.node) + user.slope.exact() * source.slope.exact(),
  )
  require every a: Node {
    every b: Node {
      (a == source.node and b == user.node) or after.agrees_with(so_far, a, b)
    }
  }

  claim is_part_folded(before, after, node, i, j + 1)

  before.lists_its_links(node, :sources)
  before.lists_its_links(node, :users)
  prove path_slope(before, source.node, node, user.node)
    == user.slope.exact() * source.slope.exact()
  prove every a: Node {
    every b: Node {
      is_folded_at(before, after, node, a, b, is_joined_yet(before, node, a, b, i, j + 1))
    }
  } by {
    prove is_folded_at(before, so_far, node, a, b, is_joined_yet(before, node, a, b, i, j))
    cases a == source.node and b == user.node
  }
}

proof fn folds_next_source<N: Scalar>(before: Graph<N>, after: Graph<N>, node: Node, i: Int) {
  require is_part_folded(before, after, node, i, before.listed(node, :users).size)
  claim is_part_folded(before, after, node, i + 1, 0)

  before.lists_its_links(node, :users)
}

proof fn folding_ends<N: Scalar>(before: Graph<N>, after: Graph<N>, node: Node) {
  require is_part_folded(before, after, node, before.listed(node, :sources).size, 0)
  claim is_folded(before, after, node)

  before.lists_its_links(node, :sources)
}
