// Keeps copies of the long lists of neighbors that have been searched, since following a list in
// the graph can miss the cache at each link. It has to be told of each new link and each fold.

import ./graph { Graph, Node, Side }
import ./scalar { Scalar }

// A list of at most this many neighbors isn't worth copying.
const short_list = 16

// A copy is backward, so that a new link goes at its end. A folded node stays in its neighbors'
// copies for a while, since taking it out at once would need a search of each.
pub type LongLists { copies: Map<(Node, Side), List<Node>> = Map() }

pub fn LongLists.new() -> LongLists { LongLists {} }

pub inline fn LongLists.note_new_link(edit self, source: Node, user: Node) {
  if edit @copies.get((source, :users)) is some(users) { users.push(user) }
  if edit @copies.get((user, :sources)) is some(sources) { sources.push(source) }
}

pub inline fn LongLists.note_fold(edit self, node: Node) {
  for side in Side.all { @copies.swap_remove((node, side)) }
}

// Visits a node's neighbors in the graph's order. It may also visit former ones that were folded.
pub fn LongLists.visit_neighbors<N: Scalar>(
  edit self,
  graph: Graph<N>,
  node: Node,
  side: Side,
  visit: fn(Node),
) {
  if graph.degree(node, side) <= short_list {
    for neighbor in graph.neighbors(node, side) { visit(neighbor.node) }
    return
  }

  edit neighbors = @copies.get_or_insert_by(
    (node, side),
    () => graph.neighbors(node, side).map(neighbor => neighbor.node).reversed(),
  )
  if neighbors.size > 2 * graph.degree(node, side) {
    neighbors.retain(neighbor => not is_folded(graph, neighbor))
  }

  for neighbor in reverse neighbors { visit(neighbor) }
}

// A fold takes all of a node's links, and any other node in a copy is still linked to its owner.
fn is_folded<N: Scalar>(graph: Graph<N>, neighbor: Node) -> Bool {
  graph.degree(neighbor, :sources) + graph.degree(neighbor, :users) == 0
}
