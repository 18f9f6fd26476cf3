// Why the record that's written back gives the same derivatives as the one that was traced.

part of collector

// How many links `fold_singly` would leave. A claim can't call that itself, since it edits.
pub fn links_left_singly<N: Scalar>(
  original: Steps<N>,
  old_named: [Position],
  first_changed: Size,
  is_limited: Bool,
) -> Int {
  require every position in old_named { position < original.ends.size }

  var steps = copy original, named = copy old_named
  _ = fold_singly(edit steps, edit named, first_changed, is_limited)
  steps.link_count()
}

// Where the step that's written back at a position used to be.
spec fn origin<N: Scalar>(traced: Traced<N>, cut: Int, position: Int) -> Int {
  if traced.order.get(position - cut) is some(node) and node < traced.graph.positions.size {
    traced.graph.positions[node]
  } else {
    position
  }
}

// The order has each node from the cut on that has a name or a user.
spec fn is_ready<N: Scalar>(traced: Traced<N>, named: [Position], cut: Int) -> Bool {
  graph = traced.graph
  traced.has_names(named, cut)
    and graph.is_ascending(traced.order)
    and (every node in traced.order { graph.positions[node] >= cut })
    and every node: Node {
      if graph.positions.get(node) is some(position) and position >= cut {
        traced.order.has(node) or (node >= traced.named_count and folding.is_unused(graph, node))
      }
    }
}

// These terms are the links from these neighbors, with their sources renumbered.
spec fn are_written<N: Scalar>(
  traced: Traced<N>,
  cut: Int,
  sources: [Neighbor<N>],
  terms: [Term],
) -> Bool {
  terms.size == sources.size and every i, source in sources {
    terms[i].slope == source.slope.exact()
      and source.node < traced.graph.positions.size
      and origin(traced, cut, terms[i].source) == traced.graph.positions[source.node]
  }
}

// The steps before the cut are as they were, and the first `count` nodes come after them.
spec fn is_written<N: Scalar>(
  traced: Traced<N>,
  cut: Int,
  before: Steps<N>,
  after: Steps<N>,
  count: Int,
) -> Bool {
  0 <= count <= traced.order.size
    and after.ends.size == cut + count
    and after.starts_like(before, cut)
    and every i in 0..count {
      are_written(traced, cut, traced.graph.listed(traced.order[i], :sources), after.terms(cut + i))
    }
}

// Each node has its old position, except that the first `count` in the order have their new ones.
spec fn are_moved<N: Scalar>(
  traced: Traced<N>,
  cut: Int,
  positions: [Position],
  count: Int,
) -> Bool {
  positions.size == traced.graph.positions.size
    and 0 <= count <= traced.order.size
    and (every i in 0..count {
      traced.order[i] < positions.size and positions[traced.order[i]] == cut + i
    })
    and every node, position in traced.graph.positions {
      position >= cut or positions[node] == position
    }
}

// A node's sources are before the cut, or have been written before it.
proof fn source_has_moved<N: Scalar>(
  traced: Traced<N>,
  named: [Position],
  cut: Int,
  positions: [Position],
  count: Int,
  source: Node,
) {
  require is_ready(traced, named, cut),
    are_moved(traced, cut, positions, count),
    count < traced.order.size
  require traced.graph.is_linked(source, traced.order[count])
  claim source < positions.size and positions[source] < cut + count
  claim origin(traced, cut, positions[source]) == traced.graph.positions[source]
}

// Everything that's known of a record, the graph that was folded from it, and what's written back.
spec fn is_compacted<N: Scalar>(
  traced: Traced<N>,
  named: [Position],
  cut: Int,
  before: Steps<N>,
  after: Steps<N>,
) -> Bool {
  0 <= cut <= before.ends.size
    and traced.graph.is_ascending(traced.order)
    and (every node in traced.order { cut <= traced.graph.positions[node] < before.ends.size })
    and traced.has_derivatives(before, named)
    and is_written(traced, cut, before, after, traced.order.size)
}

proof fn sums_agree<A: Exact, B: Exact>(xs: [A], f: fn(A) -> Int, ys: [B], g: fn(B) -> Int) {
  require xs.size == ys.size, every i in 0..xs.size { congruent(f(xs[i]), g(ys[i])) }
  claim congruent(xs.sum(f), ys.sum(g))

  if xs.size > 0 { sums_agree(xs[..xs.size - 1], f, ys[..ys.size - 1], g) }
}

// If the steps before it have kept their derivatives, so has the step at `position`.
proof fn keeps_next_derivative<N: Scalar>(
  traced: Traced<N>,
  named: [Position],
  cut: Int,
  before: Steps<N>,
  after: Steps<N>,
  by: Int,
  old_by: Position,
  position: Int,
) {
  require N.is_exact(), is_compacted(traced, named, cut, before, after), named.has(old_by)
  require 0 <= by < after.ends.size,
    origin(traced, cut, by) == old_by,
    0 <= position < after.ends.size

  spec values = after.derivatives_by(by)
  spec old_values = before.derivatives_by(old_by)

  require every earlier in 0..position {
    congruent(values.at(earlier), old_values.at(origin(traced, cut, earlier)))
  }

  claim congruent(values.at(position), old_values.at(origin(traced, cut, position)))

  old_position = origin(traced, cut, position)
  terms = after.terms(position)
  after.chain_rule(position, by)
  before.chain_rule(old_position, old_by)

  if position < cut {
    sums_agree(
      terms,
      term => term.slope * values.at(term.source),
      terms,
      term => term.slope * old_values.at(term.source),
    )
  } else {
    graph = traced.graph
    node = traced.order[position - cut]
    sources = graph.listed(node, :sources)
    prove are_written(traced, cut, sources, terms) and has_inflow(graph, before, node, old_by)

    sums_agree(
      terms,
      term => term.slope * values.at(term.source),
      sources,
      source => source.slope.exact() * graph.value(source.node, old_values),
    )
    graph.inflow_is_listed(node, old_values)
  }
}

proof fn keeps_derivatives<N: Scalar>(
  traced: Traced<N>,
  named: [Position],
  cut: Int,
  before: Steps<N>,
  after: Steps<N>,
  by: Int,
  old_by: Position,
  count: Int,
) {
  require N.is_exact(), is_compacted(traced, named, cut, before, after), named.has(old_by)
  require 0 <= by < after.ends.size,
    origin(traced, cut, by) == old_by,
    0 <= count <= after.ends.size
  claim every position in 0..count {
    congruent(
      after.derivative(position, by),
      before.derivative(origin(traced, cut, position), old_by),
    )
  }

  if count > 0 {
    keeps_derivatives(traced, named, cut, before, after, by, old_by, count - 1)
    keeps_next_derivative(traced, named, cut, before, after, by, old_by, count - 1)
  }
}

proof fn compaction_keeps_names<N: Scalar>(
  traced: Traced<N>,
  cut: Int,
  before: Steps<N>,
  old_named: [Position],
  after: Steps<N>,
  named: [Position],
) {
  require is_compacted(traced, old_named, cut, before, after), named.size == old_named.size
  require every i, position in named {
    position < after.ends.size and origin(traced, cut, position) == old_named[i]
  }

  claim keeps_names(before, old_named, after, named)

  prove every i in 0..named.size {
    every j in 0..named.size {
      keeps_pair(before, old_named[i], old_named[j], after, named[i], named[j])
    }
  } by {
    if N.is_exact() {
      keeps_derivatives(
        traced,
        old_named,
        cut,
        before,
        after,
        named[j],
        old_named[j],
        after.ends.size,
      )
    }
  }
}

// A node without a name has a derivative that's just what flows into it.
proof fn unnamed_are_balanced<N: Scalar>(
  traced: Traced<N>,
  steps: Steps<N>,
  named: [Position],
  cut: Int,
  by: Position,
) {
  require N.is_exact(), named.has(by), traced.has_names(named, cut)
  require traced.has_steps(cut, steps.ends.size), traced.has_derivatives(steps, named)
  claim folding.are_balanced(
    traced.graph,
    traced.order,
    traced.named_count,
    steps.derivatives_by(by),
  )

  graph = traced.graph
  prove every node in traced.order {
    node < traced.named_count or graph.is_balanced(node, steps.derivatives_by(by))
  } by {
    steps.chain_rule(graph.positions[node], by)
  }
}
