// Folds the steps that have several users, until none is left that may be folded.

import ./graph { Graph, Neighbor, Node, Side }
import ./scalar { Scalar }

// A stuck node was tested and couldn't be folded, and nothing that the test read has changed since.
type State = named | queued | stuck | folded

type Folder<N: Scalar> {
  states: List<State>,
  queue: Queue = Queue {},
  stuck_count: Size = 0,
  // The neighbors of the node that's being folded. They're here so that their memory is reused.
  sources: List<Neighbor<N>> = [],
  users: List<Neighbor<N>> = [],
}

// Folds what it can of the nodes from `first_unnamed` on, and removes those from `order`, which has
// every node in dependency order.
pub fn fold_all<N: Scalar>(edit graph: Graph<N>, edit order: List<Node>, first_unnamed: Size) {
  var folder = Folder<N> { states: List.filled(graph.node_count(), State.named) }
  for node in order {
    if node >= first_unnamed { folder.enqueue(graph, node) }
  }

  while folder.queue.pop() is some((node, queued_rank)) {
    if rank(graph, node) > queued_rank {
      folder.enqueue(graph, node)
    } else if may_fold(graph, node) {
      folder.fold(edit graph, node)
    } else {
      folder.states[node] = :stuck
      folder.stuck_count += 1
    }
  }

  order.retain(node => folder.states[node] != :folded)
}

// A fold removes the node's own links, and links each of its sources to each of its users. A pair
// that's linked already costs nothing, since the two links merge.
fn may_fold<N: Scalar>(graph: Graph<N>, node: Node) -> Bool {
  var spare = graph.degree(node, :sources) + graph.degree(node, :users)
  if paths_through(graph, node) <= spare { return true }
  for source in graph.neighbors(node, :sources) {
    for user in graph.neighbors(node, :users) {
      if not graph.has_link(source.node, user.node) { spare -= 1 }
      if spare < 0 { return false }
    }
  }

  true
}

fn Folder.fold(edit self, edit graph: Graph<N>, node: Node) {
  links_before = graph.link_count
  @sources.clear()
  @users.clear()
  for source in graph.neighbors(node, :sources) { @sources.push(source) }
  for user in graph.neighbors(node, :users) { @users.push(user) }
  graph.isolate(node)
  @states[node] = :folded

  for i in 0..@sources.size {
    source = @sources[i]
    for j in 0..@users.size {
      user = @users[j]
      is_new = graph.add_link(source.node, user.node, user.slope.times(source.slope))
      if is_new and @stuck_count > 0 { @wake_between(graph, source.node, user.node) }
    }
  }

  if graph.link_count > links_before { panic("a fold increased the number of links") }
  for i in 0..@sources.size { @wake(graph, @sources[i].node) }
  for j in 0..@users.size { @wake(graph, @users[j].node) }
}

// A new link makes it cheaper to fold any other node that lies between its two ends.
fn Folder.wake_between(edit self, graph: Graph<N>, source: Node, user: Node) {
  if graph.degree(source, :users) <= graph.degree(user, :sources) {
    for between in graph.neighbors(source, :users) {
      if @states[between.node] == :stuck and graph.has_link(between.node, user) {
        @wake(graph, between.node)
      }
    }
  } else {
    for between in graph.neighbors(user, :sources) {
      if @states[between.node] == :stuck and graph.has_link(source, between.node) {
        @wake(graph, between.node)
      }
    }
  }
}

fn Folder.wake(edit self, graph: Graph<N>, node: Node) {
  if @states[node] != :stuck { return }
  @stuck_count -= 1
  @enqueue(graph, node)
}

fn Folder.enqueue(edit self, graph: Graph<N>, node: Node) {
  @states[node] = :queued
  @queue.push(node, rank(graph, node))
}

fn paths_through<N: Scalar>(graph: Graph<N>, node: Node) -> Int {
  graph.degree(node, :sources) * graph.degree(node, :users)
}

// Cheap folds go first. In tape order, a running total would hand all of its links on to the next
// one, again and again, and that takes quadratic time.
fn rank<N: Scalar>(graph: Graph<N>, node: Node) -> Rank { paths_through(graph, node).bit_width() }

type Rank = Int where 0 <= it < 64

// Gives out the lowest rank first, and the newest node within it. Bit r of `occupied` says whether
// rank r has any.
type Queue { ranks: List<List<Node>> = List.filled(64, []), occupied: u64 = 0 }

fn Queue.push(edit self, node: Node, rank: Rank) {
  @ranks[rank].push(node)
  @occupied |= u64(1) << rank
}

fn Queue.pop(edit self) -> (Node, Rank)? {
  if @occupied == 0 { return none }
  lowest = @occupied.trailing_zeros()
  node = @ranks[lowest].pop() else panic("an occupied rank has a node")
  if @ranks[lowest].is_empty() { @occupied &= @occupied - 1 }
  (node, lowest)
}
