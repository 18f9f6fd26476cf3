// The chain rule on a graph. A node has the value of the step at its position.

part of graph

pub spec fn Graph.value(self, node: Int, values: Values) -> Int {
  if 0 <= node < @positions.size { values.at(@positions[node]) } else { 0 }
}

// What flows into a node from the first `count` nodes.
pub spec fn Graph.inflow_from(self, count: Int, user: Node, values: Values) -> Int {
  decreases count

  if not 0 < count <= no_node { return 0 }
  @inflow_from(count - 1, user, values) + @slope(Node(count - 1), user) * @value(count - 1, values)
}

pub spec fn Graph.inflow(self, user: Node, values: Values) -> Int {
  opaque

  @inflow_from(no_node, user, values)
}

// The node's value is just what flows into it, so folding it loses nothing.
pub spec fn Graph.is_balanced(self, node: Node, values: Values) -> Bool {
  congruent(@value(node, values), @inflow(node, values))
}

proof fn Graph.inflow_differs(
  self,
  before: Graph<N>,
  source: Node,
  user: Node,
  values: Values,
  count: Int,
) {
  require before.positions.is_prefix_of(@positions), 0 <= count <= no_node
  require every other: Node { other == source or @agrees_with(before, other, user) }

  spec change = @value(source, values) * (@slope(source, user) - before.slope(source, user))
  claim @inflow_from(count, user, values)
    == before.inflow_from(count, user, values) + if source < count { change } else { 0 }

  if count > 0 {
    last = Node(count - 1)
    @inflow_differs(before, source, user, values, count - 1)
    prove last == source or @agrees_with(before, last, user)
  }
}

// Adding nodes, or changing other nodes' links, changes nothing that flows into this one.
pub proof fn Graph.inflow_stays(self, before: Graph<N>, user: Node, values: Values) {
  require before.positions.is_prefix_of(@positions)
  require every source: Node { @agrees_with(before, source, user) }
  claim @inflow(user, values) == before.inflow(user, values)
}

pub proof fn Graph.inflow_grows(
  self,
  before: Graph<N>,
  source: Node,
  user: Node,
  slope: Int,
  values: Values,
) {
  require @positions == before.positions, source < @positions.size
  require every other: Node { other == source or @agrees_with(before, other, user) }
  require congruent(@slope(source, user), before.slope(source, user) + slope)
  claim congruent(
    @inflow(user, values),
    before.inflow(user, values) + @value(source, values) * slope,
  )

  @inflow_differs(before, source, user, values, no_node)
}

pub proof fn Graph.inflow_is_zero(self, user: Node, values: Values) {
  require every source: Node { not @is_linked(source, user) }
  claim @inflow(user, values) == 0
}

pub spec fn Graph.listed_inflow(self, user: Node, values: Values) -> Int {
  @listed(user, :sources).sum(source => source.slope.exact() * @value(source.node, values))
}

proof fn Graph.inflow_from_is_listed(self, user: Node, values: Values, count: Int) {
  require 0 <= count <= no_node

  spec listed = @listed(user, :sources)
  claim @inflow_from(count, user, values)
    == listed.sum(source => @flow_before(count, source, values))

  if count == 0 { return }

  last = Node(count - 1)
  @inflow_from_is_listed(user, values, count - 1)
  @lists_its_links(user, :sources)
  if @is_linked(last, user) {
    at = @place(user, :sources, last)
    prove listed[at].node == last and listed[at].slope.exact() == @slope(last, user)
  }
}

spec fn Graph.flow_before(self, count: Int, source: Neighbor<N>, values: Values) -> Int {
  if source.node < count { source.slope.exact() * @value(source.node, values) } else { 0 }
}

pub proof fn Graph.inflow_is_listed(self, user: Node, values: Values) {
  claim @inflow(user, values) == @listed_inflow(user, values)

  @inflow_from_is_listed(user, values, no_node)
}
