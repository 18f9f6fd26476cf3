// Compacts a record, keeping the steps that have names and the derivatives between them.
//
// Nothing here decides anything from a slope. So a calculation is folded in the same way whatever
// its numbers are, which is what lets exact mode vouch for floats.

import ./folding
import ./scalar { Scalar }
import ./steps { Position, Steps }
import ./tracing { Traced, trace_back }

// The steps before `cut` were left as they were.
pub data Compacted { dropped: Size, cut: Size }

// Compacts the record, and updates `named` to where those steps are now.
//
// The last compaction left the steps before `first_changed`. Since then, none of them has lost its
// name, and only named ones have gained users. So they're only looked at if a removal disturbs
// them, and a long tape that can't be folded isn't copied into a graph again and again.
pub fn compact<N: Scalar>(
  edit steps: Steps<N>,
  edit named: [Position],
  first_changed: Size,
) -> Compacted {
  var cut = first_changed, dropped = 0
  loop {
    // A link across the cut costs a hash lookup, so it isn't worth leaving out just a few steps.
    if 8 * steps.size_from(cut) >= 7 * steps.size_from(0) { cut = 0 }
    var traced = trace_back(steps, named, cut)
    folding.fold_all(edit traced.graph, edit traced.order, traced.named_count)
    dropped += traced.dropped
    disturbed = first_disturbed(steps, named, cut, first_removed(traced, cut))
    write_back(traced, edit steps, edit named, cut)

    // Each pass goes at least twice as far back as the last, so there are few of them.
    position = disturbed else return Compacted { dropped, cut }
    cut = max(0, min(Int(position), cut - (first_changed - cut)))
  }
}

// Returns the position of the first step that was dropped or folded, or else the record's size.
fn first_removed<N: Scalar>(traced: Traced<N>, cut: Size) -> Size {
  var position = cut
  for node in traced.order {
    if traced.graph.positions[node] != position { break }
    position += 1
  }

  position
}

// Returns the first step before the cut that may have become abandoned or foldable. That depends
// only on its users and their links, and a step's links change only if it or an earlier one goes.
fn first_disturbed<N: Scalar>(
  steps: Steps<N>,
  named: [Position],
  cut: Size,
  removed_from: Size,
) -> Position? {
  if cut == 0 { return none }
  var disturbed = Set<Position>()
  for source in steps.sources[steps.start(removed_from)..] {
    if source < cut { disturbed.add(source) }
  }

  for position in named { disturbed.swap_remove(position) }
  disturbed.keys().min()
}

// Replaces the steps from the cut on with the nodes, in their old order.
fn write_back<N: Scalar>(
  traced: Traced<N>,
  edit steps: Steps<N>,
  edit named: [Position],
  cut: Size,
) {
  var positions = copy traced.graph.positions
  steps.truncate(cut)
  for node in traced.order {
    for source in traced.graph.neighbors(node, :sources) {
      steps.add_link(positions[source.node], source.slope)
    }

    positions[node] = steps.finish_step()
  }

  for i, node in traced.named_nodes {
    if named[i] >= cut { named[i] = positions[node] }
  }
}
