// Compacts a record, keeping the steps that have names and the derivatives between them.
//
// Nothing here decides anything from a slope. So a calculation is folded in the same way whatever
// its numbers are, which is what lets exact mode vouch for floats.

part proofs/collector

import ./folding
import ./graph { Graph, Neighbor, Node }
import ./parts { narrow_parts }
import ./proofs/linear { Term, congruent, inflow }
import ./scalar { Scalar }
import ./steps { Position, Steps }
import ./stretches { stretches }
import ./tracing { Traced, has_inflow, trace_back }

// The steps before `cut` weren't looked at. If `has_left_folds` is false, no fold of a single step
// was left unmade to save time.
pub data Compacted { dropped: Size, cut: Size, has_left_folds: Bool }

// All the unnamed steps from `start` on, except for the bystanders.
pub data Group { start: Size, bystanders: List<Position> }

// Compacts the record, and updates `named` to where those steps are now. With a width, it also
// folds groups, which it searches the whole record for.
pub fn compact<N: Scalar>(
  edit steps: Steps<N>,
  edit named: [Position],
  first_changed: Size,
  is_limited: Bool,
  width: Int,
) -> Compacted {
  proved require every position in named { position < steps.ends.size }
  claim keeps_names(old steps, old named, steps, named)
  claim steps.sources.size <= old steps.sources.size and steps.ends.size <= old steps.ends.size

  // A width never leaves more links than none.
  claim steps.sources.size <= links_left_singly(old steps, old named, first_changed, is_limited)
  claim width != 0
    or steps.sources.size == links_left_singly(old steps, old named, first_changed, is_limited)

  if width == 0 {
    fold_singly(edit steps, edit named, first_changed, is_limited)
  } else {
    fold_with_groups(edit steps, edit named, first_changed, is_limited, width)
  }
}

fn fold_with_groups<N: Scalar>(
  edit steps: Steps<N>,
  edit named: [Position],
  first_changed: Size,
  is_limited: Bool,
  width: Int,
) -> Compacted {
  proved require every position in named { position < steps.ends.size }
  claim keeps_names(old steps, old named, steps, named)

  // Single folds blur the narrow places between a loop's rounds, so its stretches have to be folded
  // before them. That's done on a copy, which is only kept if it ends up with fewer links.
  rival = fold_stretches(steps, named, first_changed, is_limited, width)
  var compacted = fold_singly(edit steps, edit named, first_changed, is_limited)
  if take rival is some(better) and better.steps.link_count() < steps.link_count() {
    named.copy_from(better.named)
    compacted.has_left_folds = better.has_left_folds
    steps = take better.steps
  }

  // This comes last, since other folds can split a part or make it smaller. Folding one part whole
  // changes nothing in any other.
  if narrow_parts(steps, named, width) is some(group) {
    _ = fold_group(edit steps, edit named, group)
  }

  Compacted { ..compacted, cut: 0 }
}

type Rival<N: Scalar> { steps: Steps<N>, named: List<Position>, has_left_folds: Bool }

// Compacts a copy of the record, starting with its stretches. Returns none if it has none to fold.
fn fold_stretches<N: Scalar>(
  original: Steps<N>,
  old_named: [Position],
  first_changed: Size,
  is_limited: Bool,
  width: Int,
) -> Rival<N>? {
  proved require every position in old_named { position < original.ends.size }
  claim if result is some(rival) {
    keeps_names(original, old_named, rival.steps, rival.named)
      and rival.steps.ends.size <= original.ends.size
      and rival.steps.capacity == original.capacity
  }

  group = try stretches(original, old_named, width)
  var steps = copy original, named = copy old_named
  disturbed = fold_group(edit steps, edit named, group) else first_changed
  compacted = fold_singly(edit steps, edit named, min(first_changed, disturbed), is_limited)
  Rival { steps, named, has_left_folds: compacted.has_left_folds }
}

// Drops the abandoned steps, and folds unnamed ones one at a time.
//
// The last compaction left the steps before `first_changed`. Since then, none of them has lost its
// name, and only named ones have gained users. So they're only looked at if a removal disturbs
// them, and a long tape that can't be folded isn't copied into a graph again and again.
//
// If it's limited, its work stays about in proportion to what it goes over, and it may leave costly
// folds unmade.
fn fold_singly<N: Scalar>(
  edit steps: Steps<N>,
  edit named: [Position],
  first_changed: Size,
  is_limited: Bool,
) -> Compacted {
  proved require every position in named { position < steps.ends.size }
  claim keeps_names(old steps, old named, steps, named)
  claim steps.sources.size <= old steps.sources.size and steps.ends.size <= old steps.ends.size

  var cut = first_changed, dropped = 0, has_left_folds = false
  loop {
    // Each pass keeps the names and their derivatives, so any number of passes does.
    invariant keeps_names(old steps, old named, steps, named)
    invariant steps.sources.size <= old steps.sources.size
      and steps.ends.size <= old steps.ends.size

    // A link across the cut costs a hash lookup, so it isn't worth leaving out just a few steps.
    if 8 * steps.size_from(cut) >= 7 * steps.size_from(0) { cut = 0 }
    spec (so_far, names) = (steps, named)
    pass = trace_and_fold(steps, named, cut, :singly(is_limited))
    traced = pass.traced
    has_left_folds = has_left_folds or pass.has_left_folds
    dropped += traced.dropped
    disturbed = first_disturbed(steps, named, cut, first_removed(traced, cut))
    write_back(traced, edit steps, edit named, cut)
    proof compaction_keeps_names(traced, cut, so_far, names, steps, named)

    // Each pass goes at least twice as far back as the last, so there are few of them. One that
    // ran out of budget would do so again, so then the next also covers at least twice the size.
    position = disturbed else return Compacted { dropped, cut, has_left_folds }
    further = max(first_changed - cut, if pass.has_left_folds { steps.size_from(cut) } else { 0 })
    cut = max(0, min(Int(position), cut - further))
  }
}

// Folds a group of unnamed steps together, and drops the abandoned steps from its first one on.
//
// Returns the first step that has changed, or may have become abandoned or foldable. If the fold
// would add links, it does nothing and returns none.
fn fold_group<N: Scalar>(edit steps: Steps<N>, edit named: [Position], group: Group) -> Size? {
  proved require every position in named { position < steps.ends.size }
  claim keeps_names(old steps, old named, steps, named)
  claim steps.sources.size <= old steps.sources.size and steps.ends.size <= old steps.ends.size

  var staying = named + group.bystanders
  spec old_staying = staying
  Pass { traced, .. } = trace_and_fold(steps, staying, group.start, :together)

  // The abandoned steps would go anyway, so their links don't pay for any of the group's.
  links_left = steps.start(group.start) + traced.graph.link_count
  if links_left > steps.link_count() - traced.dropped_links { return none }
  disturbed = first_disturbed(steps, named, group.start, group.start)
  write_back(traced, edit steps, edit staying, group.start)
  proof compaction_keeps_names(traced, group.start, old steps, old_staying, steps, staying)
  named.copy_from(staying[..named.size])
  if disturbed is some(position) { position } else { group.start }
}

// Each name still has a step, and each two of those are to each other as they were.
pub spec fn keeps_names<N: Scalar>(
  before: Steps<N>,
  old_named: [Position],
  after: Steps<N>,
  named: [Position],
) -> Bool {
  named.size == old_named.size
    and (every position in named { position < after.ends.size })
    and every i in 0..named.size {
      every j in 0..named.size {
        keeps_pair(before, old_named[i], old_named[j], after, named[i], named[j])
      }
    }
}

// Two steps are in the order that they were, and in exact mode have the same derivative.
pub spec fn keeps_pair<N: Scalar>(
  before: Steps<N>,
  old_of: Int,
  old_by: Int,
  after: Steps<N>,
  of: Int,
  by: Int,
) -> Bool {
  (of < by) == (old_of < old_by)
    and (not N.is_exact() or congruent(after.derivative(of, by), before.derivative(old_of, old_by)))
}

// Whether unnamed steps are judged one at a time, or are all folded, even if that adds links.
type Strategy = singly(is_limited: Bool) | together

type Pass<N: Scalar> { traced: Traced<N>, has_left_folds: Bool }

// Works out what would be left of the steps from the cut on, without changing the record.
fn trace_and_fold<N: Scalar>(
  steps: Steps<N>,
  named: [Position],
  cut: Size,
  strategy: Strategy,
) -> Pass<N> {
  require cut <= steps.count()
  claim is_ready(result.traced, named, cut) and result.traced.has_derivatives(steps, named)
  claim every node in result.traced.order { result.traced.graph.positions[node] < steps.ends.size }
  claim strategy == :together
    or steps.first_link(cut) + result.traced.graph.link_count <= steps.sources.size
  claim cut + result.traced.order.size <= steps.ends.size

  var traced = trace_back(steps, named, cut)
  spec unfolded = traced
  has_left_folds = match strategy {
    :singly(is_limited) =>
      folding.fold_all(edit traced.graph, edit traced.order, traced.named_count, is_limited)
    :together => {
      folding.fold_together(edit traced.graph, edit traced.order, traced.named_count)
      false
    }
  }

  prove every by in named {
    every node in traced.order {
      if N.is_exact() { has_inflow(traced.graph, steps, node, by) }
    }
  } by {
    unnamed_are_balanced(unfolded, steps, named, cut, by)
  }

  Pass { traced, has_left_folds }
}

// Returns the position of the first step that was dropped or folded, or else the record's size.
fn first_removed<N: Scalar>(traced: Traced<N>, cut: Size) -> Size {
  var position = cut
  for node in traced.order {
    if traced.graph.positions[node] != position { break }
    position += 1
  }

  position
}

// Returns the first step before the cut that may have become abandoned or foldable. That depends
// only on its users and their links, and a step's links change only if it or an earlier one goes.
fn first_disturbed<N: Scalar>(
  steps: Steps<N>,
  named: [Position],
  cut: Size,
  removed_from: Size,
) -> Position? {
  if cut == 0 { return none }
  var disturbed = Set<Position>()
  for source in steps.sources[steps.start(removed_from)..] {
    if source < cut { disturbed.add(source) }
  }

  for position in named { disturbed.swap_remove(position) }
  disturbed.keys().min()
}

// Replaces the steps from the cut on with the nodes, in their old order.
fn write_back<N: Scalar>(
  traced: Traced<N>,
  edit steps: Steps<N>,
  edit named: [Position],
  cut: Size,
) {
  spec graph = traced.graph
  proved require is_ready(traced, named, cut)
  claim is_written(traced, cut, old steps, steps, traced.order.size)
  claim steps.sources.size <= (old steps).first_link(cut) + graph.link_count
  claim named.size == old named.size
  claim every i, position in named {
    position < steps.ends.size and origin(traced, cut, position) == (old named)[i]
  }

  var positions = copy traced.graph.positions
  steps.truncate(cut)
  for done, node in traced.order {
    invariant is_written(traced, cut, old steps, steps, done)
      and are_moved(traced, cut, positions, done)
    invariant steps.unfinished().is_empty()
    invariant steps.sources.size
      == (old steps).first_link(cut) + graph.links_into(traced.order[..done])

    proof graph.lists_its_links(node, :sources)
    prove every source in graph.listed(node, :sources) {
      source.node < positions.size
        and positions[source.node] < cut + done
        and origin(traced, cut, positions[source.node]) == graph.positions[source.node]
    } by {
      source_has_moved(traced, named, cut, positions, done, source.node)
    }

    positions[node] = write_step(edit steps, traced.graph, node, positions)
    prove are_written(traced, cut, graph.listed(node, :sources), steps.terms(cut + done))
  }

  proof graph.counts_links(traced.order)
  for i, node in traced.named_nodes {
    invariant named.size == old named.size
    invariant every j, position in named {
      if j < i {
        position < steps.ends.size and origin(traced, cut, position) == (old named)[j]
      } else {
        position == (old named)[j]
      }
    }

    prove if named[i] >= cut { traced.order.has(node) }
    if named[i] >= cut { named[i] = positions[node] }
  }
}

inline fn write_step<N: Scalar>(
  edit steps: Steps<N>,
  graph: Graph<N>,
  node: Node,
  positions: [Position],
) -> Position {
  spec sources = graph.listed(node, :sources)
  proved require steps.unfinished().is_empty()
  proved require every source in sources {
    source.node < positions.size and positions[source.node] < steps.ends.size
  }

  claim result == old steps.ends.size
    and steps.ends.size == Int(result) + 1
    and steps.unfinished().is_empty()
  claim steps.sources.size == old steps.sources.size + sources.size
    and steps.terms(result).size == sources.size
  claim steps.starts_like(old steps, result)
  claim every i, source in sources {
    source.node < positions.size
      and steps.terms(result)[i]
        == Term { source: positions[source.node], slope: source.slope.exact() }
  }

  for source in graph.neighbors(node, :sources) {
    spec done = steps.unfinished().size

    invariant done <= sources.size and identical(_rest.remaining(), sources[done..])

    steps.add_link(positions[source.node], source.slope)
  }

  steps.finish_step()
}
