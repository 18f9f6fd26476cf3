// Folds the steps that have several users, until none is left that may be folded and that the
// budget can pay for. It can also fold a whole group, without judging its steps one at a time.

part proofs/folding

import ./budget { Budget }
import ./graph { Graph, Neighbor, Node, Side, no_node }
import ./long_lists { LongLists }
import ./proofs/linear { Values, congruent }
import ./scalar { Scalar }

// A stuck node was tested and couldn't be folded, or its test couldn't be paid for. Nothing that
// the test reads is known to have changed since.
type State = named | queued | stuck | folded

type Folder<N: Scalar> {
  states: List<State>,
  budget: Budget,
  queue: Queue = Queue {},
  stuck_count: Size = 0,
  long_lists: LongLists = LongLists.new(),
  // The unnamed neighbors of the node that's being folded.
  heirs: List<Node> = [],
}
  claim every node: Node { @queue.times(node) <= Int(@states.get(node) == :queued) }

// The neighbors of the node that's being folded. They're here so that their memory is reused.
type Crossing<N: Scalar> { sources: List<Neighbor<N>> = [], users: List<Neighbor<N>> = [] }

// Folds what it can of the nodes from `first_unnamed` on, and removes those from `order`, which has
// every node in dependency order. Returns true if it may have left folds unmade to save time, which
// it only does if it's limited.
pub fn fold_all<N: Scalar>(
  edit graph: Graph<N>,
  edit order: List<Node>,
  first_unnamed: Size,
  is_limited: Bool,
) -> Bool {
  spec before = old graph
  spec all = old order
  proved require graph.is_ascending(order)
  claim graph.link_count <= before.link_count and graph.positions == before.positions
  claim order.size <= all.size
    and graph.is_ascending(order)
    and every node in order { all.has(node) }

  // A named node stays, and nothing uses one that goes.
  claim every node in all {
    order.has(node) or (node >= first_unnamed and is_unused(graph, node))
  }

  // The nodes that stay get what they did from the others.
  claim every values: Values {
    if are_balanced(before, all, first_unnamed, values) {
      every node in order {
        congruent(graph.inflow(node, values), before.inflow(node, values))
      }
    }
  }

  var crossing = Crossing<N> {}
  var folder = Folder<N> {
    states: List.filled(graph.node_count(), State.named),
    budget: Budget.new(graph, is_limited),
  }

  for done, node in order {
    invariant every other, state in folder.states {
      state == :named
        or (state == :queued and other >= first_unnamed and any i in 0..done { order[i] == other })
    }

    if node >= first_unnamed { folder.enqueue(graph, node) }
  }

  while folder.queue.pop() is some((node, queued_rank)) {
    invariant has_folded(before, all, first_unnamed, graph, are_gone(folder.states))
    invariant every other, state in folder.states {
      state == :named or (other >= first_unnamed and any listed in all { listed == other })
    }

    spec (so_far, old_gone) = (graph, are_gone(folder.states))
    if rank(graph, node) > queued_rank {
      folder.enqueue(graph, node)
    } else if pay_for_fold(edit folder.budget, graph, node) {
      folder.fold(edit graph, node, edit crossing)
      spec gone = are_gone(folder.states)
      proof folds_one_more(before, all, first_unnamed, so_far, old_gone, node, graph, gone)
    } else {
      folder.states[node] = :stuck
      folder.stuck_count += 1
    }
  }

  order.retain(node => folder.states[node] != :folded)
  folder.budget.has_left_folds
}

// Folds every node from `first_unnamed` on, whatever that does to the number of links, and removes
// them from `order`.
pub fn fold_together<N: Scalar>(edit graph: Graph<N>, edit order: List<Node>, first_unnamed: Size) {
  spec before = old graph
  spec all = old order
  proved require graph.is_ascending(order)
  claim graph.positions == before.positions
  claim order.size <= all.size
    and graph.is_ascending(order)
    and every node in order { all.has(node) }
  claim every node in all {
    order.has(node) or (node >= first_unnamed and is_unused(graph, node))
  }

  claim every values: Values {
    if are_balanced(before, all, first_unnamed, values) {
      every node in order {
        congruent(graph.inflow(node, values), before.inflow(node, values))
      }
    }
  }

  var crossing = Crossing<N> {}
  spec var gone = graph.positions.map(_ => false)

  // Going backward, a node's users are all named when its turn comes, and it has gained no sources.
  // So the work is at most the links times the named nodes that they lead to.
  for at, node in reverse order {
    // The nodes that are left still get what they did, whatever the number of links is by now.
    invariant has_folded(before, all, first_unnamed, graph, gone)
    invariant every i, other in order { gone.get(other) == (i >= at and other >= first_unnamed) }

    if node < first_unnamed { continue }
    spec (so_far, old_gone) = (graph, gone)
    crossing.bypass(edit graph, node, (_, _, _) => {})
    spec gone = gone.with_item_at(node, true)
    proof folds_one_more(before, all, first_unnamed, so_far, old_gone, node, graph, gone)
  }

  order.retain(node => node < first_unnamed)
}

pub spec fn is_unused<N: Scalar>(graph: Graph<N>, node: Node) -> Bool {
  every user: Node { not graph.is_linked(node, user) }
}

pub spec fn are_balanced<N: Scalar>(
  graph: Graph<N>,
  nodes: [Node],
  first_unnamed: Int,
  values: Values,
) -> Bool {
  every node in nodes { node < first_unnamed or graph.is_balanced(node, values) }
}

// A fold removes the node's own links, and links each of its sources to each of its users. A pair
// that's linked already costs nothing, since the two links merge.
spec fn links_gained<N: Scalar>(graph: Graph<N>, node: Node) -> Int {
  sources = graph.listed(node, :sources)
  users = graph.listed(node, :users)
  unlinked_pairs(graph, sources, users) - sources.size - users.size
}

// Says whether to fold a node now, and pays for the test, or for the fold.
fn pay_for_fold<N: Scalar>(edit budget: Budget, graph: Graph<N>, node: Node) -> Bool {
  claim if result { links_gained(graph, node) <= 0 }

  paths = paths_through(graph, node)
  if not budget.approves(node, paths) { return false }
  (may_fold, pairs_tested) = test_fold(graph, node)
  budget.spend(node, if may_fold { paths } else { pairs_tested })
  may_fold
}

// Says whether a node may be folded, and how many pairs of its neighbors it took to find out.
fn test_fold<N: Scalar>(graph: Graph<N>, node: Node) -> (Bool, Int) {
  claim result.0 == (links_gained(graph, node) <= 0)

  var spare = graph.degree(node, :sources) + graph.degree(node, :users), pairs = 0
  proof pairs_are_bounded(graph, graph.listed(node, :sources), graph.listed(node, :users))
  if paths_through(graph, node) <= spare { return (true, pairs) }

  // The links to the users lie far apart in memory, so they're only followed once.
  var users = List<Neighbor<N>>()
  copy_neighbors(graph, node, :users, edit users)
  for source in graph.neighbors(node, :sources) {
    invariant 0
      <= spare
      == unlinked_pairs(graph, _rest.remaining(), users) - links_gained(graph, node)

    spec after_source = spare - unlinked(graph, source.node, users)
    prove after_source >= -links_gained(graph, node)
    for done, user in users {
      invariant 0 <= spare == after_source + unlinked(graph, source.node, users[done..])

      pairs += 1
      if not graph.has_link(source.node, user.node) { spare -= 1 }
      if spare < 0 { return (false, pairs) }
    }
  }

  (true, pairs)
}

fn Folder.fold(edit self, edit graph: Graph<N>, node: Node, edit crossing: Crossing<N>) {
  spec before = old graph
  proved require links_gained(before, node) <= 0 and @queue.times(node) == 0
  proved require node < @states.size

  // No fold increases the number of links.
  claim graph.link_count <= before.link_count
  claim graph.link_count == before.link_count + links_gained(before, node)
  claim graph.positions == before.positions and is_folded(before, graph, node)
  claim has_same_fates((old @states).with_item_at(node, :folded), @states)

  @states[node] = :folded
  spec states = @states
  crossing.bypass(edit graph, node, (so_far, source, user) => {
    invariant has_same_fates(states, @states)

    @long_lists.note_new_link(source, user)
    if @stuck_count > 0 { @wake_between(so_far, source, user) }
  })

  @long_lists.note_fold(node)
  @heirs.clear()
  for source in crossing.sources { @add_heir(source.node) }
  for user in crossing.users { @add_heir(user.node) }

  // The node's links have gone to its neighbors, whose own folds may now cost more.
  @budget.pass_on(node, @heirs)
  for i in 0..@heirs.size { @wake(graph, @heirs[i]) }
}

// Removes a node's links, and links each of its sources to each of its users.
fn Crossing.bypass(
  edit self,
  edit graph: Graph<N>,
  node: Node,
  on_new_link: fn(Graph<N>, Node, Node),
) {
  spec before = old graph
  claim graph.link_count == before.link_count + links_gained(before, node)
  claim graph.positions == before.positions and is_folded(before, graph, node)

  copy_neighbors(graph, node, :sources, edit @sources)
  copy_neighbors(graph, node, :users, edit @users)
  graph.isolate(node)

  spec sources = before.listed(node, :sources)
  spec users = before.listed(node, :users)
  spec isolated = graph.link_count
  proof folding_starts(before, graph, node)
  for i in 0..@sources.size {
    invariant graph.link_count == isolated + unlinked_pairs(before, sources[..i], users)

    source = @sources[i]
    spec linked = graph.link_count
    for j in 0..@users.size {
      // Each pair so far has gained the path through the node, and the others are as they were.
      invariant is_part_folded(before, graph, node, i, j)
      invariant graph.link_count == linked + unlinked(before, source.node, users[..j])

      user = @users[j]
      spec so_far = graph
      proof next_pair_is_untouched(before, graph, node, i, j)
      is_new = graph.add_link(source.node, user.node, user.slope.times(source.slope))
      proof folds_next_pair(before, so_far, graph, node, i, j)
      if is_new { on_new_link(graph, source.node, user.node) }
    }

    proof folds_next_source(before, graph, node, i)
  }

  proof folding_ends(before, graph, node)
}

inline fn Folder.add_heir(edit self, node: Node) {
  if @states[node] != :named { @heirs.push(node) }
}

inline fn copy_neighbors<N: Scalar>(
  graph: Graph<N>,
  node: Node,
  side: Side,
  edit into: List<Neighbor<N>>,
) {
  claim identical(into, graph.listed(node, side))

  into.clear()
  for neighbor in graph.neighbors(node, side) { into.push(neighbor) }
}

// A new link makes it cheaper to fold any other node that lies between its two ends.
fn Folder.wake_between(edit self, graph: Graph<N>, source: Node, user: Node) {
  claim has_same_fates(old @states, @states)

  // Such a node is in a list at each end, so the shorter one will do.
  if graph.degree(source, :users) <= graph.degree(user, :sources) {
    @wake_neighbors(graph, source, :users, between => graph.has_link(between, user))
  } else {
    @wake_neighbors(graph, user, :sources, between => graph.has_link(source, between))
  }
}

// Wakes some of a node's stuck neighbors, if it can pay for the search.
inline fn Folder.wake_neighbors(
  edit self,
  graph: Graph<N>,
  node: Node,
  side: Side,
  should_wake: pure fn(Node) -> Bool,
) {
  claim has_same_fates(old @states, @states)

  work = graph.degree(node, side)
  if not @budget.approves(node, work) { return }
  @budget.spend(node, work)
  for neighbor in @stuck_neighbors(graph, node, side) {
    if should_wake(neighbor) { @wake(graph, neighbor) }
  }
}

// Returns them in the graph's order, however long the list is. The order that nodes are woken in
// decides which is folded first, and so which folds are made, and how floats are rounded.
fn Folder.stuck_neighbors(edit self, graph: Graph<N>, node: Node, side: Side) -> List<Node> {
  claim identical(self, Folder { ..old self, long_lists: @long_lists })

  var stuck = List<Node>()
  @long_lists.visit_neighbors(graph, node, side, neighbor => {
    if @states[neighbor] == :stuck { stuck.push(neighbor) }
  })

  stuck
}

fn Folder.wake(edit self, graph: Graph<N>, node: Node) {
  claim has_same_fates(old @states, @states)

  if @states[node] != :stuck { return }
  @stuck_count -= 1
  @enqueue(graph, node)
}

fn Folder.enqueue(edit self, graph: Graph<N>, node: Node) {
  proved require @queue.times(node) == 0
  claim node < @states.size and @states == (old @states).with_item_at(node, :queued)

  @states[node] = :queued
  @queue.push(node, rank(graph, node))
}

fn paths_through<N: Scalar>(graph: Graph<N>, node: Node) -> Int {
  graph.degree(node, :sources) * graph.degree(node, :users)
}

// Cheap folds go first. In tape order, a running total would hand all of its links on to the next
// one, again and again, and that takes quadratic time.
fn rank<N: Scalar>(graph: Graph<N>, node: Node) -> Rank { paths_through(graph, node).bit_width() }

type Rank = Int where 0 <= it < 64

// Gives out the lowest rank first, and the newest node within it. Bit r of `occupied` says whether
// rank r has any.
type Queue { ranks: List<List<Node>> = List.filled(64, []), occupied: u64 = 0 }

spec fn Queue.times(self, node: Node) -> Int {
  claim result >= 0

  @ranks.sum(nodes => nodes.count(other => other == node))
}

fn Queue.push(edit self, node: Node, rank: Rank) {
  claim every other: Node {
    @times(other) == (old self).times(other) + Int(other == node)
  }

  @ranks[rank].push(node)
  @occupied |= u64(1) << rank
}

fn Queue.pop(edit self) -> (Node, Rank)? {
  claim every other: Node {
    @times(other) == (old self).times(other) - Int(result is some((node, _)) and other == node)
  }

  if @occupied == 0 { return none }
  lowest = @occupied.trailing_zeros()
  node = @ranks[lowest].pop() else panic("an occupied rank has a node")
  if @ranks[lowest].is_empty() { @occupied &= @occupied - 1 }
  (node, lowest)
}
