// Why a trace keeps the derivatives. What flows into a visited node is always the same as in the
// record, counting both its links in the graph and those that are still in notes.

part of tracing

// A note, as proofs see it.
spec data Seen { node: Node = no_node, user: Node = no_node, slope: Int = 0 }

spec fn Note.seen(self) -> Seen {
  Seen { node: @node, user: @user, slope: if @user == no_node { 0 } else { @slope.exact() } }
}

// What a note's link brings to a user, if its step has this value.
spec fn Seen.owed(self, user: Node, value: Int) -> Int {
  if @user == user { value * @slope } else { 0 }
}

// The first step that has been visited.
spec fn Notes.end(self) -> Int { @cut + @from_cut.size }

spec fn Notes.at(self, position: Int) -> Seen {
  if not 0 <= position < 1 << 32 {
    Seen {}
  } else if position < @cut {
    if @before_cut.get(Position(position)) is some(note) { note.seen() } else { Seen {} }
  } else {
    if position < @end() { @from_cut[position - @cut].seen() } else { Seen {} }
  }
}

spec fn Notes.differs_at(self, before: Notes<N>, position: Position) -> Bool {
  every other: Position { other == position or @at(other) == before.at(other) }
}

spec fn is_valid<N: Scalar>(graph: Graph<N>, note: Seen, position: Int) -> Bool {
  (note.node == no_node
      or (note.node < graph.positions.size and graph.positions[note.node] == position))
    and (note.user == no_node
      or (note.user < graph.positions.size and graph.positions[note.user] > position))
}

// How many of the first `count` notes have a link.
spec fn Notes.pending(self, count: Int) -> Int {
  decreases count
  claim result >= 0

  if count <= 0 { 0 } else { @pending(count - 1) + Int(@at(count - 1).user != no_node) }
}

spec fn Notes.owed(self, count: Int, user: Node, values: Values) -> Int {
  decreases count

  if count <= 0 { return 0 }
  @owed(count - 1, user, values) + @at(count - 1).owed(user, values.at(count - 1))
}

spec fn Tracer.open_links(self) -> Int { @traced.graph.link_count + @notes.pending(1 << 32) }

// The links in the graph, in notes, and in the steps that haven't been visited.
spec fn Tracer.link_count(self, steps: Steps<N>) -> Int {
  @open_links() + steps.first_link(@notes.end())
}

spec fn Tracer.folded(self) -> Int {
  @step_count - @notes.end() - @traced.dropped - @traced.order.size
}

spec fn Tracer.total(self, user: Node, values: Values) -> Int {
  opaque

  @traced.graph.inflow(user, values) + @notes.owed(1 << 32, user, values)
}

spec fn Tracer.continues(self, before: Tracer<N>) -> Bool {
  @notes.cut == before.notes.cut
    and @step_count == before.step_count
    and @traced.named_count == before.traced.named_count
    and @traced.named_nodes == before.traced.named_nodes
    and @traced.graph.positions.size >= before.traced.graph.positions.size
    and every node, position in before.traced.graph.positions {
      @traced.graph.positions[node] == position
    }
}

// No step before the cut is removed, so any of them may have a name.
spec fn Tracer.may_be_named(self, position: Position) -> Bool {
  position < @notes.cut
    or any node in 0..@traced.named_count { @traced.graph.positions[node] == position }
}

// What flows into a node in the record, or nothing if it hasn't been visited.
spec fn Tracer.expected(self, steps: Steps<N>, node: Node, values: Values) -> Int {
  if @traced.graph.positions.get(node) is some(position) and position >= @notes.end() {
    inflow(steps.terms(position), values)
  } else {
    0
  }
}

// A node has what it's expected to, once `user` has got `factor` times what flows along `rest`.
spec fn Tracer.is_traced_at(
  self,
  steps: Steps<N>,
  user: Node,
  factor: Int,
  rest: [Term],
  by: Position,
  node: Node,
) -> Bool {
  values = steps.derivatives_by(by)
  coming = if node == user { factor * inflow(rest, values) } else { 0 }
  if N.is_exact() and @may_be_named(by) and node != no_node {
    congruent(@total(node, values) + coming, @expected(steps, node, values))
  } else {
    true
  }
}

spec fn Tracer.is_traced(self, steps: Steps<N>, user: Node, factor: Int, rest: [Term]) -> Bool {
  opaque

  claim if result { @step_count == steps.ends.size }

  @step_count == steps.ends.size and every by: Position {
    every node: Node { @is_traced_at(steps, user, factor, rest, by, node) }
  }
}

// A note and the graph have together gained a path from the note's step to `user`, if it's a node.
spec fn is_noted_again<N: Scalar>(
  old_graph: Graph<N>,
  old_note: Seen,
  graph: Graph<N>,
  note: Seen,
  position: Position,
  user: Node,
  slope: Int,
) -> Bool {
  is_valid(graph, note, position)
    and (if note.node == old_note.node {
      graph.positions == old_graph.positions
    } else {
      old_note.node == no_node
        and note.node == old_graph.positions.size
        and graph.positions == old_graph.positions + [position]
    })
    and graph.link_count + Int(note.user != no_node)
      <= old_graph.link_count + Int(old_note.user != no_node) + Int(user != no_node)
    and every values: Values {
      every node: Node {
        value = values.at(position)
        node == no_node
          or congruent(
            graph.inflow(node, values) + note.owed(node, value),
            old_graph.inflow(node, values)
              + old_note.owed(node, value)
              + Seen { user, slope }.owed(node, value),
          )
      }
    }
}

// The same of the whole trace.
spec fn Tracer.has_added(
  self,
  before: Tracer<N>,
  position: Position,
  user: Node,
  slope: Int,
) -> Bool {
  @continues(before)
    and @notes.end() == before.notes.end()
    and @folded() == before.folded()
    and (every node in before.traced.graph.positions.size..@traced.graph.positions.size {
      @traced.graph.positions[node] < @notes.end()
    })
    and every values: Values {
      every node: Node {
        node == no_node
          or congruent(
            @total(node, values),
            before.total(node, values) + Seen { user, slope }.owed(node, values.at(position)),
          )
      }
    }
}

proof fn pending_changes<N: Scalar>(
  before: Notes<N>,
  after: Notes<N>,
  position: Position,
  count: Int,
) {
  require after.differs_at(before, position), count <= 1 << 32

  spec change = Int(after.at(position).user != no_node) - Int(before.at(position).user != no_node)
  claim after.pending(count) == before.pending(count) + if position < count { change } else { 0 }

  if count > 0 { pending_changes(before, after, position, count - 1) }
}

proof fn nothing_is_owed<N: Scalar>(notes: Notes<N>, count: Int, user: Node, values: Values) {
  require count <= 1 << 32, every position: Position { notes.at(position).user == no_node }
  claim notes.pending(count) == 0 and (user == no_node or notes.owed(count, user, values) == 0)

  if count > 0 { nothing_is_owed(notes, count - 1, user, values) }
}

proof fn Tracer.total_changes(
  self,
  before: Tracer<N>,
  position: Position,
  node: Node,
  values: Values,
) {
  require @notes.differs_at(before.notes, position)

  spec value = values.at(position)
  claim @total(node, values)
      - @traced.graph.inflow(node, values)
      - @notes.at(position).owed(node, value)
    == before.total(node, values)
      - before.traced.graph.inflow(node, values)
      - before.notes.at(position).owed(node, value)
}

proof fn Tracer.notes_again(self, before: Tracer<N>, position: Position, user: Node, slope: Int) {
  require @notes.differs_at(before.notes, position), @continues(before)
  require position < @notes.end() == before.notes.end(), @folded() == before.folded()
  require is_noted_again(
    before.traced.graph,
    before.notes.at(position),
    @traced.graph,
    @notes.at(position),
    position,
    user,
    slope,
  )
  claim @has_added(before, position, user, slope)
  claim @open_links() <= before.open_links() + Int(user != no_node)

  pending_changes(before.notes, @notes, position, 1 << 32)
}

proof fn Tracer.trace_starts(self, steps: Steps<N>) {
  require @notes.end() == @step_count == steps.ends.size
  require every position: Position { @notes.at(position).user == no_node }
  require every a: Node {
    every b: Node { not @traced.graph.is_linked(a, b) }
  }

  claim @is_traced(steps, no_node, 0, []) and @notes.pending(1 << 32) == 0

  prove every by: Position {
    every node: Node { @is_traced_at(steps, no_node, 0, [], by, node) }
  } by {
    @traced.graph.inflow_is_zero(node, steps.derivatives_by(by))
  }
}

// The last step that hadn't been visited has a node, whose link to its last user is in the graph.
proof fn Tracer.keeps_step(self, before: Tracer<N>, steps: Steps<N>, one: Int) {
  require @notes.end() + 1 == before.notes.end(), @continues(before)

  spec position = Position(@notes.end())
  spec note = before.notes.at(position)

  require before.is_traced(steps, no_node, 0, []), @notes.differs_at(before.notes, position)
  require note.node != no_node, if N.is_exact() { congruent(one, 1) }
  require is_noted_again(
    before.traced.graph,
    note,
    @traced.graph,
    Seen { node: note.node },
    position,
    no_node,
    0,
  )

  claim @is_traced(steps, note.node, one, steps.terms(position))

  prove every by: Position {
    every node: Node {
      @is_traced_at(steps, note.node, one, steps.terms(position), by, node)
    }
  } by {
    values = steps.derivatives_by(by)
    prove before.is_traced_at(steps, no_node, 0, [], by, node) and before.may_be_named(by)
    @total_changes(before, position, node, values)
    prove congruent(@total(node, values), before.total(node, values))
  }
}

// It has no node. So it has no name either, and its value is just what flows into it.
proof fn Tracer.removes_step(self, before: Tracer<N>, steps: Steps<N>, slope: Int) {
  require @notes.end() + 1 == before.notes.end(), @continues(before)

  spec position = Position(@notes.end())
  spec note = before.notes.at(position)

  require before.is_traced(steps, no_node, 0, []), @notes.differs_at(before.notes, position)
  require note.node == no_node, identical(@traced.graph, before.traced.graph)
  require note.user == no_node or slope == note.slope

  claim @is_traced(steps, note.user, slope, steps.terms(position))

  prove every by: Position {
    every node: Node {
      @is_traced_at(steps, note.user, slope, steps.terms(position), by, node)
    }
  } by {
    values = steps.derivatives_by(by)
    prove before.is_traced_at(steps, no_node, 0, [], by, node)
      and before.may_be_named(by)
      and by != position
    @total_changes(before, position, node, values)
    steps.chain_rule(position, by)
  }
}

proof fn Tracer.follows_link(
  self,
  before: Tracer<N>,
  steps: Steps<N>,
  user: Node,
  factor: Int,
  rest: [Term],
  slope: Int,
) {
  require not rest.is_empty(),
    0 <= rest[0].source < 1 << 32,
    before.is_traced(steps, user, factor, rest)
  require congruent(slope, factor * rest[0].slope),
    @has_added(before, Position(rest[0].source), user, slope)
  claim @is_traced(steps, user, factor, rest[1..])

  prove every by: Position {
    every node: Node { @is_traced_at(steps, user, factor, rest[1..], by, node) }
  } by {
    prove before.is_traced_at(steps, user, factor, rest, by, node) and before.may_be_named(by)
  }
}

proof fn Tracer.passes_over(self, steps: Steps<N>, user: Node, factor: Int, rest: [Term]) {
  require @is_traced(steps, user, factor, rest), user == no_node or rest.is_empty()
  claim @is_traced(steps, no_node, 0, [])
}

proof fn Tracer.trace_ends(self, steps: Steps<N>, named: [Position]) {
  require @is_traced(steps, no_node, 0, []), @traced.has_names(named, @notes.cut)
  require every position: Position { @notes.at(position).user == no_node }
  claim @traced.has_derivatives(steps, named)

  prove every by in named {
    every node in @traced.order {
      if N.is_exact() { has_inflow(@traced.graph, steps, node, by) }
    }
  } by {
    prove @is_traced_at(steps, no_node, 0, [], by, node) and @may_be_named(by)
    nothing_is_owed(@notes, 1 << 32, node, steps.derivatives_by(by))
  }
}
