// Goes back through a record once, as far as a cut. A step that nothing has reached is dropped. An
// unnamed step with just one user is folded into it, which always saves a link. Most steps go one
// of these two ways, at about the cost of a gradient, and never enter the graph.

part proofs/tracing

import ./graph { Graph, Node, no_node }
import ./proofs/linear { Term, Values, congruent, inflow }
import ./scalar { Scalar }
import ./steps { Position, Steps }

// The steps from the cut on that are left after tracing, and the earlier ones that they link to.
pub data Traced<N: Scalar> {
  graph: Graph<N> = Graph.new(),
  // The nodes from the cut on, in their order in the record.
  order: List<Node> = [],
  // The node for each name, or `no_node` if its step is before the cut.
  named_nodes: List<Node> = [],
  // The named steps from the cut on are the first nodes.
  named_count: Size = 0,
  // The abandoned steps, and the links that they had.
  dropped: Size = 0,
  dropped_links: Size = 0,
}

// What the trace knows of a step. `user` is the last node that was found to depend on it, and
// `slope` is the derivative between them that isn't in the graph yet. The step only gets a `node`
// of its own if it's named, or a second user turns up.
type Note<N: Scalar> { node: Node, user: Node, slope: N }

// The notes on the steps that haven't been visited.
type Notes<N: Scalar> { cut: Size, from_cut: List<Note<N>>, before_cut: Map<Position, Note<N>> }

// Until the trace is finished, its order is backward.
type Tracer<N: Scalar> { traced: Traced<N>, notes: Notes<N>, step_count: Size }
  claim @notes.end() <= @step_count <= 1 << 32
    and @traced.named_count <= @traced.graph.positions.size
  claim every position, _ in @notes.before_cut { position < @notes.cut }
  claim every position: Position { is_valid(@traced.graph, @notes.at(position), position) }
  // A node's step either has it in its note, or has been visited.
  claim every node, position in @traced.graph.positions {
    position < @step_count
      and if position < @notes.end() {
        @notes.at(position).node == node
      } else {
        any visited in @traced.order { visited == node }
      }
  }

  claim every node in @traced.order {
    node < @traced.graph.positions.size and @traced.graph.positions[node] >= @notes.end()
  }

  claim every j in 0..@traced.order.size {
    every i in 0..j {
      @traced.graph.positions[@traced.order[i]] > @traced.graph.positions[@traced.order[j]]
    }
  }

pub fn trace_back<N: Scalar>(steps: Steps<N>, named: [Position], cut: Size) -> Traced<N> {
  require cut <= steps.count()
  claim result.has_names(named, cut) and result.has_steps(cut, steps.ends.size)
  claim result.has_derivatives(steps, named)

  // Each step that's folded saves a link.
  spec folded = steps.ends.size - cut - result.dropped - result.order.size
  claim folded >= 0
  claim result.graph.link_count + folded
    <= steps.first_link(steps.ends.size) - steps.first_link(cut)

  var tracer = Tracer.new(steps, named, cut)
  spec start = tracer
  while not tracer.notes.from_cut.is_empty() {
    // Each visit keeps the derivatives.
    invariant tracer.continues(start) and tracer.is_traced(steps, no_node, 0, [])

    // No more steps are dropped or left than have been visited.
    invariant tracer.folded() >= 0

    // Each of the others was folded, and has saved a link.
    invariant tracer.link_count(steps) + tracer.folded() <= steps.first_link(steps.ends.size)

    tracer.visit(steps)
  }

  tracer.flush_before_cut(steps)
  proof tracer.trace_ends(steps, named)
  var traced = take tracer.traced
  traced.order.reverse()
  traced
}

// A name's step is before the cut, or else it has one of the first nodes.
pub spec fn Traced.has_names(self, named: [Position], cut: Int) -> Bool {
  @named_nodes.size == named.size
    and @named_count <= @graph.positions.size
    and every i, position in named {
      position < cut
        or (@named_nodes[i] < @named_count and @graph.positions[@named_nodes[i]] == position)
    }
}

// The order has just the nodes from the cut on, and they're all steps of the record.
pub spec fn Traced.has_steps(self, cut: Int, step_count: Int) -> Bool {
  @graph.is_ascending(@order)
    and (every node in @order { cut <= @graph.positions[node] < step_count })
    and every node, position in @graph.positions {
      position < cut or any other in @order { other == node }
    }
}

// By any named step, the chain rule gives a node the same derivative in the graph as in the record.
pub spec fn Traced.has_derivatives(self, steps: Steps<N>, named: [Position]) -> Bool {
  every by in named {
    every node in @order {
      if N.is_exact() { has_inflow(@graph, steps, node, by) }
    }
  }
}

pub spec fn has_inflow<N: Scalar>(
  graph: Graph<N>,
  steps: Steps<N>,
  node: Node,
  by: Position,
) -> Bool {
  values = steps.derivatives_by(by)
  node < graph.positions.size
    and congruent(graph.inflow(node, values), inflow(steps.terms(graph.positions[node]), values))
}

fn unreached<N: Scalar>() -> Note<N> { Note { node: no_node, user: no_node, slope: N.from_int(0) } }

fn Tracer.new(steps: Steps<N>, named: [Position], cut: Size) -> Tracer<N> {
  proved require cut <= steps.ends.size
  claim result.notes.cut == cut and result.notes.end() == result.step_count == steps.ends.size
  claim result.traced.has_names(named, cut) and result.is_traced(steps, no_node, 0, [])
  claim result.folded() == 0 and result.link_count(steps) == steps.first_link(steps.ends.size)

  var graph = Graph<N>.new(), named_nodes = List<Node>()
  var notes = List.filled(steps.count() - cut, unreached<N>())
  for position in named {
    if position < cut {
      named_nodes.push(no_node)
      continue
    }

    edit note = notes[position - cut]
    if note.node == no_node { note.node = graph.add_node(position) }
    named_nodes.push(note.node)
  }

  named_count = graph.node_count()
  tracer = Tracer {
    traced: Traced { graph, named_nodes, named_count },
    notes: Notes { cut, from_cut: notes, before_cut: Map() },
    step_count: steps.count(),
  }

  proof tracer.trace_starts(steps)
  tracer
}

// Deals with the last step that hasn't been visited.
inline fn Tracer.visit(edit self, steps: Steps<N>) {
  spec before = old self
  proved require @is_traced(steps, no_node, 0, []) and not @notes.from_cut.is_empty()
  claim @continues(before) and @is_traced(steps, no_node, 0, [])

  // Folding a step into its one user loses a link, and nothing else here adds one.
  claim @folded() >= before.folded()
  claim @link_count(steps) + @folded() <= before.link_count(steps) + before.folded()

  (user, slope) = @take_note(steps)
  position = @notes.cut + @notes.from_cut.size
  spec terms = steps.terms(position)
  spec taken = self
  if user == no_node {
    proof @passes_over(steps, user, slope.exact(), terms)
    return
  }

  for link in steps.start(position)..steps.ends[position] {
    spec done = link - steps.first_link(position)

    invariant @continues(taken) and @notes.end() == position and @folded() == taken.folded()

    // The links that haven't been followed yet are still owed to the user.
    invariant @is_traced(steps, user, slope.exact(), terms[done..])
    invariant @link_count(steps) <= taken.link_count(steps) + done

    spec so_far = self
    path_slope = slope.times(steps.slopes[link])
    @follow(steps.sources[link], user, path_slope)
    proof @follows_link(
      so_far,
      steps,
      user,
      slope.exact(),
      terms[link - steps.first_link(position)..],
      path_slope.exact(),
    )
  }
}

// Returns the node that the step's links should lead to, and the slope on the way there. That's the
// step's own node, or its one user's, or `no_node` if it's dropped.
inline fn Tracer.take_note(edit self, steps: Steps<N>) -> (Node, N) {
  spec before = old self
  spec at = before.notes.end() - 1
  proved require @is_traced(steps, no_node, 0, []) and not @notes.from_cut.is_empty()
  claim @continues(before) and @notes.end() == at and @folded() >= before.folded()
  claim @is_traced(steps, result.0, result.1.exact(), steps.terms(at))
  claim result.0 == no_node
    or (result.0 < @traced.graph.positions.size and @traced.graph.positions[result.0] >= at)
  claim @link_count(steps) + @folded()
    <= before.link_count(steps) + before.folded() - steps.terms(at).size

  var note = @notes.from_cut.pop() else panic("a step is left")
  position = Position(@notes.cut + @notes.from_cut.size)
  proof pending_changes(before.notes, @notes, position, 1 << 32)
  if note.node != no_node {
    if note.user != no_node { flush(edit @traced.graph, edit note, position) }
    @traced.order.push(note.node)
    one = N.from_int(1)
    proof @keeps_step(before, steps, one.exact())
    return (note.node, one)
  }

  if note.user == no_node {
    @traced.dropped += 1
    @traced.dropped_links += steps.sources_of(position).size
  }

  proof @removes_step(before, steps, note.slope.exact())
  (note.user, note.slope)
}

// Notes a path from a step that hasn't been visited to a user.
inline fn Tracer.follow(edit self, source: Position, user: Node, slope: N) {
  spec before = old self
  proved require source < @notes.end()
  proved require user < @traced.graph.positions.size and @traced.graph.positions[user] > source
  claim @has_added(before, source, user, slope.exact())
  claim @open_links() <= before.open_links() + 1

  if source >= @notes.cut {
    add_path(edit @traced.graph, edit @notes.from_cut[source - @notes.cut], source, user, slope)
  } else {
    edit note = @notes.before_cut.get_or_insert(source, unreached())
    add_path(edit @traced.graph, edit note, source, user, slope)
  }

  prove @notes.differs_at(before.notes, source)
  prove is_noted_again(
    before.traced.graph,
    before.notes.at(source),
    @traced.graph,
    @notes.at(source),
    source,
    user,
    slope.exact(),
  )
  proof @notes_again(before, source, user, slope.exact())
}

fn Tracer.flush_before_cut(edit self, steps: Steps<N>) {
  spec before = old self
  proved require @is_traced(steps, no_node, 0, []) and @notes.from_cut.is_empty()
  claim @continues(before) and @is_traced(steps, no_node, 0, []) and @notes.from_cut.is_empty()
  claim @open_links() <= before.open_links() and @folded() == before.folded()
  claim every position: Position { @notes.at(position).user == no_node }

  for index in 0..@notes.before_cut.size {
    invariant every i in 0..index { @notes.before_cut.entry_list()[i].value.user == no_node }

    @flush_at(index)
  }
}

inline fn Tracer.flush_at(edit self, index: Size) {
  spec before = old self
  proved require index < @notes.before_cut.size
  claim @has_added(before, before.notes.before_cut.entry_list()[index].key, no_node, 0)
  claim @open_links() <= before.open_links()
  claim @notes.before_cut.size == before.notes.before_cut.size
  claim every i, entry in @notes.before_cut.entry_list() {
    if i == index {
      entry.value.user == no_node
    } else {
      identical(entry, before.notes.before_cut.entry_list()[i])
    }
  }

  position = @notes.before_cut.key_at(index)
  prove @notes.at(position) == @notes.before_cut.entry_list()[index].value.seen()
  edit note = @notes.before_cut.value_at(index)
  if note.user != no_node { flush(edit @traced.graph, edit note, position) }
  proof @notes_again(before, position, no_node, 0)
}

inline fn add_path<N: Scalar>(
  edit graph: Graph<N>,
  edit note: Note<N>,
  position: Position,
  user: Node,
  slope: N,
) {
  proved require is_valid(graph, note.seen(), position)
  proved require user < graph.positions.size and graph.positions[user] > position
  claim is_noted_again(
    old graph,
    (old note).seen(),
    graph,
    note.seen(),
    position,
    user,
    slope.exact(),
  )

  if note.user == user {
    note.slope = note.slope.plus(slope)
    return
  }

  if note.user != no_node { flush(edit graph, edit note, position) }
  note.user = user
  note.slope = slope
}

// Moves a note's link into the graph.
fn flush<N: Scalar>(edit graph: Graph<N>, edit note: Note<N>, position: Position) {
  proved require is_valid(graph, note.seen(), position) and note.user != no_node
  claim is_noted_again(old graph, (old note).seen(), graph, note.seen(), position, no_node, 0)
  claim note.user == no_node and (old note.node == no_node or note.node == old note.node)

  if note.node == no_node { note.node = graph.add_node(position) }
  spec grown = graph
  graph.add_link(note.node, note.user, note.slope)
  prove every values: Values {
    every user: Node {
      congruent(
        graph.inflow(user, values),
        (old graph).inflow(user, values) + note.seen().owed(user, values.at(position)),
      )
    }
  } by {
    grown.inflow_stays(old graph, user, values)
    graph.inflow_grows(
      grown,
      note.node,
      user,
      if user == note.user { note.slope.exact() } else { 0 },
      values,
    )
  }

  note.user = no_node
}
