// Compacts a record, keeping the steps that have names and the derivatives between them.
//
// Nothing here decides anything from a slope. So a calculation is folded in the same way whatever
// its numbers are, which is what lets exact mode vouch for floats.

import ./folding
import ./graph { Graph, Node }
import ./scalar { Scalar }
import ./steps { Position, Steps }

// `named` has the new position of each named step.
pub data Compacted<N: Scalar> { steps: Steps<N>, named: List<Position>, dropped: Size }

// The steps that are left after tracing. Node i is the ith named step, and the unnamed ones follow.
// `order` has the nodes in their order on the tape.
type Traced<N: Scalar> { graph: Graph<N>, order: List<Node>, dropped: Size }

const no_node: Node = 0xffff_ffff

// What the trace knows of a step. `user` is the last node that was found to depend on it, and
// `slope` is the derivative between them that isn't in the graph yet. The step only gets a `node`
// of its own if it's named, or a second user turns up.
type Mark<N: Scalar> { node: Node, user: Node, slope: N }

// `named` mustn't have any position twice.
pub fn compact<N: Scalar>(steps: Steps<N>, named: [Position]) -> Compacted<N> {
  var traced = trace_back(steps, named)
  folding.fold_all(edit traced.graph, edit traced.order, named.size)
  write_back(traced, named.size)
}

// Goes through the record once, from its end. A step that nothing has reached is dropped. An
// unnamed step with just one user is folded into it, which always saves a link. Most steps go one
// of these two ways, at about the cost of a gradient, and never enter the graph.
fn trace_back<N: Scalar>(steps: Steps<N>, named: [Position]) -> Traced<N> {
  var graph = Graph<N>.new(), order = List<Node>(), dropped = 0
  var marks =
    List.filled(steps.count(), Mark { node: no_node, user: no_node, slope: N.from_int(0) })
  for position in named { marks[position].node = graph.add_node() }

  for position in reverse 0..steps.count() {
    mark = marks[position]
    var user = mark.user, slope = mark.slope
    if mark.node != no_node {
      if user != no_node { graph.add_link(mark.node, user, slope) }
      order.push(mark.node)
      (user, slope) = (mark.node, N.from_int(1))
    } else if user == no_node {
      dropped += 1
      continue
    }

    for link in steps.start(position)..steps.ends[position] {
      reach(edit marks[steps.sources[link]], user, slope.times(steps.slopes[link]), edit graph)
    }
  }

  order.reverse()
  Traced { graph, order, dropped }
}

// Notes a path from a step to a user.
fn reach<N: Scalar>(edit mark: Mark<N>, user: Node, slope: N, edit graph: Graph<N>) {
  if mark.user == user {
    mark.slope = mark.slope.plus(slope)
    return
  }

  if mark.user != no_node {
    if mark.node == no_node { mark.node = graph.add_node() }
    graph.add_link(mark.node, mark.user, mark.slope)
  }

  mark.user = user
  mark.slope = slope
}

// Makes a record of the nodes, in their old order.
fn write_back<N: Scalar>(traced: Traced<N>, named_count: Size) -> Compacted<N> {
  // A node that's not written yet has a position that `add_link` would refuse.
  var steps = Steps<N>.new()
  var positions = List.filled(traced.graph.node_count(), Position.max_value())
  for node in traced.order {
    for source in traced.graph.neighbors(node, :sources) {
      steps.add_link(positions[source.node], source.slope)
    }

    positions[node] = steps.finish_step()
  }

  positions.truncate(named_count)
  Compacted { steps, named: positions, dropped: traced.dropped }
}
