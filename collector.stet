// Compacts a record, keeping the steps that have names and the derivatives between them.
//
// Nothing here decides anything from a slope. So a calculation is folded in the same way whatever
// its numbers are, which is what lets exact mode vouch for floats.

import ./folding
import ./graph { Graph, Node, no_node }
import ./scalar { Scalar }
import ./steps { Position, Steps }

// The steps before `cut` were left as they were.
pub data Compacted { dropped: Size, cut: Size }

// The steps from some cut on that are left after tracing, and the earlier ones that they link to.
type Traced<N: Scalar> {
  graph: Graph<N> = Graph.new(),
  // The nodes from the cut on, in their order in the record.
  order: List<Node> = [],
  // The named steps from the cut on are the first nodes.
  named_count: Size = 0,
  dropped: Size = 0,
}

// What the trace knows of a step. `user` is the last node that was found to depend on it, and
// `slope` is the derivative between them that isn't in the graph yet. The step only gets a `node`
// of its own if it's named, or a second user turns up.
type Mark<N: Scalar> { node: Node, user: Node, slope: N }

// Compacts the record, and updates `named`, which mustn't have any position twice.
//
// The last compaction left the steps before `first_changed`. Since then, none of them has lost its
// name, and only named ones have gained users. So they're only looked at if a removal disturbs
// them, and a long tape that can't be folded isn't copied into a graph again and again.
pub fn compact<N: Scalar>(
  edit steps: Steps<N>,
  edit named: [Position],
  first_changed: Size,
) -> Compacted {
  var cut = first_changed, dropped = 0
  loop {
    // A link across the cut costs a hash lookup, so it isn't worth leaving out just a few steps.
    if 8 * steps.size_from(cut) >= 7 * steps.size_from(0) { cut = 0 }
    var traced = trace_back(steps, named, cut)
    folding.fold_all(edit traced.graph, edit traced.order, traced.named_count)
    dropped += traced.dropped
    disturbed = first_disturbed(steps, named, cut, traced.first_removed(cut))
    traced.write_back(edit steps, edit named, cut)

    // Each pass goes at least twice as far back as the last, so there are few of them.
    position = disturbed else return Compacted { dropped, cut }
    cut = max(0, min(Int(position), cut - (first_changed - cut)))
  }
}

// Goes back through the record once, as far as the cut. A step that nothing has reached is dropped.
// An unnamed step with just one user is folded into it, which always saves a link. Most steps go
// one of these two ways, at about the cost of a gradient, and never enter the graph.
fn trace_back<N: Scalar>(steps: Steps<N>, named: [Position], cut: Size) -> Traced<N> {
  unreached = Mark { node: no_node, user: no_node, slope: N.from_int(0) }
  var traced = Traced<N> {}, marks = List.filled(steps.count() - cut, unreached)
  var before_cut = Map<Position, Mark<N>>()
  for position in named {
    if position >= cut { marks[position - cut].node = traced.graph.add_node(position) }
  }

  traced.named_count = traced.graph.node_count()
  for position in reverse cut..steps.count() {
    mark = marks[position - cut]
    var user = mark.user, slope = mark.slope
    if mark.node != no_node {
      if user != no_node { traced.graph.add_link(mark.node, user, slope) }
      traced.order.push(mark.node)
      (user, slope) = (mark.node, N.from_int(1))
    } else if user == no_node {
      traced.dropped += 1
      continue
    }

    for link in steps.start(position)..steps.ends[position] {
      source = steps.sources[link]
      edit reached = if source >= cut {
        marks[source - cut]
      } else {
        before_cut.get_or_insert(source, unreached)
      }

      traced.add_path(edit reached, source, user, slope.times(steps.slopes[link]))
    }
  }

  for position, edit mark in before_cut { traced.flush(edit mark, position) }
  traced.order.reverse()
  traced
}

// Notes a path from the step at `position` to a user.
inline fn Traced.add_path(edit self, edit mark: Mark<N>, position: Position, user: Node, slope: N) {
  if mark.user == user {
    mark.slope = mark.slope.plus(slope)
    return
  }

  if mark.user != no_node { @flush(edit mark, position) }
  mark.user = user
  mark.slope = slope
}

// Puts a mark's link in the graph.
fn Traced.flush(edit self, edit mark: Mark<N>, position: Position) {
  if mark.node == no_node { mark.node = @graph.add_node(position) }
  @graph.add_link(mark.node, mark.user, mark.slope)
}

// Returns the position of the first step that was dropped or folded, or else the record's size.
fn Traced.first_removed(self, cut: Size) -> Size {
  var position = cut
  for node in @order {
    if @graph.positions[node] != position { break }
    position += 1
  }

  position
}

// Returns the first step before the cut that may have become abandoned or foldable. That depends
// only on its users and their links, and a step's links change only if it or an earlier one goes.
fn first_disturbed<N: Scalar>(
  steps: Steps<N>,
  named: [Position],
  cut: Size,
  first_removed: Size,
) -> Position? {
  if cut == 0 { return none }
  var disturbed = Set<Position>()
  for source in steps.sources[steps.start(first_removed)..] {
    if source < cut { disturbed.add(source) }
  }

  for position in named { disturbed.swap_remove(position) }
  disturbed.keys().min()
}

// Replaces the steps from the cut on with the nodes, in their old order.
fn Traced.write_back(self, edit steps: Steps<N>, edit named: [Position], cut: Size) {
  var positions = copy @graph.positions
  steps.truncate(cut)
  for node in @order {
    for source in @graph.neighbors(node, :sources) {
      steps.add_link(positions[source.node], source.slope)
    }

    positions[node] = steps.finish_step()
  }

  var node = 0
  for edit position in named {
    if position < cut { continue }
    position = positions[node]
    node += 1
  }
}
