// The chain rule on a graph. A node has the value of the step at its position.

part of graph

pub spec fn Graph.value(self, node: Int, values: Values) -> Int {
  if 0 <= node < @positions.size { values.at(@positions[node]) } else { 0 }
}

// What flows into a node from the first `count` nodes.
pub spec fn Graph.inflow_from(self, count: Int, user: Node, values: Values) -> Int {
  decreases count

  if not 0 < count <= no_node { return 0 }
  @inflow_from(count - 1, user, values) + @slope(Node(count - 1), user) * @value(count - 1, values)
}

pub spec fn Graph.inflow(self, user: Node, values: Values) -> Int {
  opaque

  @inflow_from(no_node, user, values)
}

// The node's value is just what flows into it, so folding it loses nothing.
pub spec fn Graph.is_balanced(self, node: Node, values: Values) -> Bool {
  congruent(@value(node, values), @inflow(node, values))
}
