// What a fold does to a graph's links.

part of folding

spec fn unlinked<N: Scalar>(graph: Graph<N>, source: Node, users: [Neighbor<N>]) -> Int {
  users.count(user => not graph.is_linked(source, user.node))
}

spec fn unlinked_pairs<N: Scalar>(
  graph: Graph<N>,
  sources: [Neighbor<N>],
  users: [Neighbor<N>],
) -> Int {
  claim result >= 0

  sources.sum(source => unlinked(graph, source.node, users))
}

proof fn pairs_are_bounded<N: Scalar>(
  graph: Graph<N>,
  sources: [Neighbor<N>],
  users: [Neighbor<N>],
) {
  claim unlinked_pairs(graph, sources, users) <= sources.size * users.size
}

// The link from `a` to `b` after a fold, if `is_joined` says whether it has gained the path through
// the node.
spec fn is_folded_at<N: Scalar>(
  before: Graph<N>,
  after: Graph<N>,
  node: Node,
  a: Node,
  b: Node,
  is_joined: Bool,
) -> Bool {
  if a == node or b == node {
    not after.is_linked(a, b)
  } else if is_joined {
    congruent(after.slope(a, b), before.slope(a, b) + path_slope(before, a, node, b))
  } else {
    after.agrees_with(before, a, b)
  }
}

spec fn path_slope<N: Scalar>(graph: Graph<N>, a: Node, node: Node, b: Node) -> Int {
  opaque

  graph.slope(node, b) * graph.slope(a, node)
}

spec fn is_folded<N: Scalar>(before: Graph<N>, after: Graph<N>, node: Node) -> Bool {
  opaque

  every a: Node {
    every b: Node {
      is_folded_at(
        before,
        after,
        node,
        a,
        b,
        before.is_linked(a, node) and before.is_linked(node, b),
      )
    }
  }
}

// The node's first i sources have been joined to all its users, and the next to the first j.
spec fn is_joined_yet<N: Scalar>(
  graph: Graph<N>,
  node: Node,
  a: Node,
  b: Node,
  i: Int,
  j: Int,
) -> Bool {
  row = graph.place(node, :sources, a)
  graph.is_linked(a, node)
    and graph.is_linked(node, b)
    and (row < i or (row == i and graph.place(node, :users, b) < j))
}

spec fn is_part_folded<N: Scalar>(
  before: Graph<N>,
  after: Graph<N>,
  node: Node,
  i: Int,
  j: Int,
) -> Bool {
  opaque

  every a: Node {
    every b: Node {
      is_folded_at(before, after, node, a, b, is_joined_yet(before, node, a, b, i, j))
    }
  }
}

proof fn folding_starts<N: Scalar>(before: Graph<N>, after: Graph<N>, node: Node) {
  require every a: Node {
    every b: Node { is_folded_at(before, after, node, a, b, false) }
  }

  claim is_part_folded(before, after, node, 0, 0)
}

proof fn next_pair_is_untouched<N: Scalar>(
  before: Graph<N>,
  after: Graph<N>,
  node: Node,
  i: Int,
  j: Int,
) {
  require 0 <= i < before.listed(node, :sources).size, 0 <= j < before.listed(node, :users).size
  require is_part_folded(before, after, node, i, j)

  spec a = before.listed(node, :sources)[i].node
  spec b = before.listed(node, :users)[j].node
  claim before.is_linked(a, node) and before.is_linked(node, b) and after.agrees_with(before, a, b)

  before.lists_its_links(node, :sources)
  before.lists_its_links(node, :users)
}

proof fn folds_next_pair<N: Scalar>(
  before: Graph<N>,
  so_far: Graph<N>,
  after: Graph<N>,
  node: Node,
  i: Int,
  j: Int,
) {
  require 0 <= i < before.listed(node, :sources).size, 0 <= j < before.listed(node, :users).size

  spec source = before.listed(node, :sources)[i]
  spec user = before.listed(node, :users)[j]

  require is_part_folded(before, so_far, node, i, j)
  require congruent(
    after.slope(source.node, user.node),
    before.slope(source.node, user.node) + user.slope.exact() * source.slope.exact(),
  )
  require every a: Node {
    every b: Node {
      (a == source.node and b == user.node) or after.agrees_with(so_far, a, b)
    }
  }

  claim is_part_folded(before, after, node, i, j + 1)

  before.lists_its_links(node, :sources)
  before.lists_its_links(node, :users)
  prove every a: Node {
    every b: Node {
      is_folded_at(before, after, node, a, b, is_joined_yet(before, node, a, b, i, j + 1))
    }
  }
}

proof fn folds_next_source<N: Scalar>(before: Graph<N>, after: Graph<N>, node: Node, i: Int) {
  require is_part_folded(before, after, node, i, before.listed(node, :users).size)
  claim is_part_folded(before, after, node, i + 1, 0)

  before.lists_its_links(node, :users)
}

proof fn folding_ends<N: Scalar>(before: Graph<N>, after: Graph<N>, node: Node) {
  require is_part_folded(before, after, node, before.listed(node, :sources).size, 0)
  claim is_folded(before, after, node)

  before.lists_its_links(node, :sources)
}

proof fn fold_moves_inflow<N: Scalar>(
  before: Graph<N>,
  after: Graph<N>,
  node: Node,
  user: Node,
  values: Values,
  count: Int,
) {
  require is_folded(before, after, node), after.positions == before.positions, user != node
  require 0 <= count <= no_node

  spec slope = before.slope(node, user)
  claim congruent(
    after.inflow_from(count, user, values),
    before.inflow_from(count, user, values)
      + slope * before.inflow_from(count, node, values)
      - if node < count { slope * before.value(node, values) } else { 0 },
  )

  if count > 0 {
    source = Node(count - 1)
    fold_moves_inflow(before, after, node, user, values, count - 1)
    prove is_folded_at(
      before,
      after,
      node,
      source,
      user,
      before.is_linked(source, node) and before.is_linked(node, user),
    )
  }
}

// Folding a balanced node changes nothing that flows into another.
proof fn fold_keeps_inflow<N: Scalar>(
  before: Graph<N>,
  after: Graph<N>,
  node: Node,
  user: Node,
  values: Values,
) {
  require is_folded(before, after, node), after.positions == before.positions, user != node
  require before.is_balanced(node, values), node < no_node
  claim congruent(after.inflow(user, values), before.inflow(user, values))

  fold_moves_inflow(before, after, node, user, values, no_node)
}

// Nodes have only been queued or found to be stuck.
spec fn has_same_fates(before: [State], after: [State]) -> Bool {
  after.size == before.size and every node, state in before {
    (after[node] == :named) == (state == :named) and (after[node] == :folded) == (state == :folded)
  }
}

spec fn are_gone(states: [State]) -> [Bool] { states.map(state => state == :folded) }

// What's true between two folds. `gone` says of each node whether it has been folded.
spec fn has_folded<N: Scalar>(
  before: Graph<N>,
  all: [Node],
  first_unnamed: Int,
  graph: Graph<N>,
  gone: [Bool],
) -> Bool {
  opaque

  gone.size == graph.positions.size
    and graph.positions == before.positions
    and (every node: Node {
      if gone.get(node) == true {
        node >= first_unnamed and all.has(node) and is_unused(graph, node)
      }
    })
    and every values: Values {
      every node: Node {
        if are_balanced(before, all, first_unnamed, values) and gone.get(node) != true {
          congruent(graph.inflow(node, values), before.inflow(node, values))
        }
      }
    }
}

proof fn folds_one_more<N: Scalar>(
  before: Graph<N>,
  all: [Node],
  first_unnamed: Int,
  so_far: Graph<N>,
  old_gone: [Bool],
  node: Node,
  graph: Graph<N>,
  gone: [Bool],
) {
  require has_folded(before, all, first_unnamed, so_far, old_gone),
    node < old_gone.size,
    not old_gone[node]
  require node >= first_unnamed, all.has(node)
  require gone == old_gone.with_item_at(node, true)
  require is_folded(so_far, graph, node), graph.positions == so_far.positions
  claim has_folded(before, all, first_unnamed, graph, gone)

  prove every values: Values {
    every user: Node {
      if are_balanced(before, all, first_unnamed, values) and gone.get(user) != true {
        congruent(graph.inflow(user, values), before.inflow(user, values))
      }
    }
  } by {
    fold_keeps_inflow(so_far, graph, node, user, values)
  }
}
