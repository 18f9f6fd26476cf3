// The steps that a collection is working on, in a form whose links are quick to find, add and
// remove. Two nodes never have more than one link between them, since parallel links are merged.

part proofs/graph, proofs/inflow

import ./index { Index }
import ./proofs/linear { Values, congruent }
import ./scalar { Scalar }
import ./steps { Position }

pub type Node = u32

pub type LinkId = u32

// A graph is no larger than the record that it came from, so no node or link gets these ids.
pub const no_node: Node = 0xffff_ffff
const no_link: LinkId = 0xffff_ffff

// A node becomes a hub, for good, once it has more links than this.
const hub_degree = 24

// A node's links lead in from its sources, and out to its users.
pub type Side = sources | users

// These arrays are indexed by Side.
type Lists {
  first: [LinkId; 2] = [no_link; 2],
  size: [u32; 2] = [0; 2],
  is_hub: Bool = false,
  chains: ProofOnly<Chains> = proof_only(Chains {}),
}

// A link is in two doubly linked lists: its user's sources, and its source's users. `far` has the
// node that it leads to from each.
type Link<N: Scalar> { far: [Node; 2], next: [LinkId; 2], previous: [LinkId; 2], slope: N }

pub type Graph<N: Scalar> {
  nodes: List<Lists> = [],
  // Each node's position in the record.
  pub readonly positions: List<Position> = [],
  links: List<Link<N>> = [],
  // Removed links are chained through `next[0]`, so folding never makes `links` longer.
  first_free: LinkId = no_link,
  // Any other link is found by searching the short list at one of its ends.
  between_hubs: Index = Index.new(),
  pub readonly link_count: Size = 0,
  // For proofs, the link between each two nodes, and the removed links.
  ids: ProofOnly<Ids> = proof_only(SpecMap<(Node, Node), LinkId>()),
  free: ProofOnly<List<LinkId>> = proof_only([]),
}
  claim @positions.size == @nodes.size <= no_node
  claim @link_count == inward_total(@nodes)
  claim is_threaded(@nodes, @links)
  claim is_indexed(@nodes, @links, @ids)
  claim is_free_list(@links, @ids, @first_free, @free)
  claim has_hub_links(@nodes, @ids, @between_hubs)
  claim is_in_order(@positions, @ids)

pub spec fn Graph.is_linked(self, source: Node, user: Node) -> Bool {
  opaque

  claim if result {
    max(source, user) < @positions.size and @positions[source] < @positions[user]
  }

  @ids.has((source, user))
}

pub spec fn Graph.slope(self, source: Node, user: Node) -> Int {
  opaque

  claim @is_linked(source, user) or result == 0

  if @ids.get((source, user)) is some(id) and id < @links.size {
    @links[id].slope.exact()
  } else {
    0
  }
}

// These are nodes of the graph, in the order of their steps.
pub spec fn Graph.is_ascending(self, order: [Node]) -> Bool {
  (every node in order { node < @positions.size }) and every j in 0..order.size {
    every i in 0..j { @positions[order[i]] < @positions[order[j]] }
  }
}

// What `neighbors` goes through.
pub spec fn Graph.listed(self, node: Node, side: Side) -> [Neighbor<N>] {
  opaque

  neighbors_along(@links, side, chain(@nodes, node, side))
}

// The index of a neighbor in `listed`, or that list's size if it isn't one.
pub spec fn Graph.place(self, node: Node, side: Side, other: Node) -> Int {
  opaque

  listed = @listed(node, side)
  listed.find_where(neighbor => neighbor.node == other) else listed.size
}

// A node's list has each of its links on that side just once, with its slope.
pub proof fn Graph.lists_its_links(self, node: Node, side: Side) {
  spec listed = @listed(node, side)
  claim every i, neighbor in listed {
    (source, user) = ends(node, side, neighbor.node)
    @place(node, side, neighbor.node) == i
      and @is_linked(source, user)
      and @slope(source, user) == neighbor.slope.exact()
  }

  claim every other: Node {
    (source, user) = ends(node, side, other)
    i = @place(node, side, other)
    if @is_linked(source, user) {
      0 <= i < listed.size and listed[i].node == other
    } else {
      i == listed.size
    }
  }

  @lists_no_other_links(node, side)
  prove every other: Node {
    if @ids.has(ends(node, side, other)) {
      any neighbor in listed { neighbor.node == other }
    }
  } by {
    if @ids.get(ends(node, side, other)) is some(id) {
      prove chain(@nodes, node, side).has(id)
        and id < @links.size
        and @links[id].far[Int(side)] == other
    }
  }
}

pub data Neighbor<N: Scalar> { node: Node, slope: N }

pub type Neighbors<N: Scalar> {
  links: [Link<N>],
  side: Side,
  id: LinkId,
  rest: ProofOnly<List<LinkId>>,
}
  claim @id == id_at(@rest, 0) and leads_on(@links, @side, @rest)

pub spec fn Neighbors.remaining(self) -> [Neighbor<N>] { neighbors_along(@links, @side, @rest) }

pub Neighbors<N: Scalar> is Iterator {
  fn next(edit self) -> Neighbor<N>? {
    claim if result is some(neighbor) {
      identical((old self).remaining(), [neighbor] + @remaining())
    } else {
      (old self).remaining().is_empty() and @remaining().is_empty()
    }

    if @id == no_link { return none }
    link = @links[@id]
    @id = link.next[Int(@side)]
    @rest = proof_only(@rest[1..])
    Neighbor { node: link.far[Int(@side)], slope: link.slope }
  }
}

pub fn Graph.new() -> Graph<N> {
  claim result.positions.is_empty() and result.link_count == 0
  claim every source: Node {
    every user: Node { not result.is_linked(source, user) }
  }

  Graph {}
}

pub fn Graph.node_count(self) -> Size {
  claim result == @positions.size

  @nodes.size
}

pub fn Graph.add_node(edit self, position: Position) -> Node {
  require @positions.size < no_node
  claim result == old @positions.size and @positions == old @positions + [position]
  claim @link_count == old @link_count
  claim every source: Node {
    every user: Node { @agrees_with(old self, source, user) }
  }

  @nodes.push(Lists {})
  @positions.push(position)
  Node(@nodes.size - 1)
}

// Two graphs have the same link between these nodes, or neither has one.
pub spec fn Graph.agrees_with(self, other: Graph<N>, source: Node, user: Node) -> Bool {
  @is_linked(source, user) == other.is_linked(source, user)
    and @slope(source, user) == other.slope(source, user)
}

pub fn Graph.degree(self, node: Node, side: Side) -> Int {
  claim result == @listed(node, side).size

  @nodes[node].size[Int(side)]
}

pub fn Graph.neighbors(self, node: Node, side: Side) -> Neighbors<N> {
  claim identical(result.remaining(), @listed(node, side))

  id = @nodes[node].first[Int(side)]
  Neighbors { links: @links, side, id, rest: proof_only(chain(@nodes, node, side)) }
}

pub fn Graph.has_link(self, source: Node, user: Node) -> Bool {
  claim result == @is_linked(source, user)

  @find(source, user) is not none
}

// Links two nodes and returns true, or adds to the slope of the link that they have already.
pub fn Graph.add_link(edit self, source: Node, user: Node, slope: N) -> ignorable Bool {
  proved require max(source, user) < @positions.size and @positions[source] < @positions[user]
  claim result == not (old self).is_linked(source, user) and @is_linked(source, user)
  claim congruent(@slope(source, user), (old self).slope(source, user) + slope.exact())
  claim @link_count == old @link_count + Int(result) and @positions == old @positions
  claim every a: Node {
    every b: Node { (a == source and b == user) or @agrees_with(old self, a, b) }
  }

  if @find(source, user) is some(id) {
    @add_slope(id, slope)
    return false
  }

  @insert(source, user, slope)
  for node in [source, user] {
    if not @nodes[node].is_hub and @degree(node, :sources) + @degree(node, :users) > hub_degree {
      @make_hub(node)
    }
  }

  true
}

// Removes all of a node's links.
pub fn Graph.isolate(edit self, node: Node) {
  claim @positions == old @positions
  claim @link_count
    == old @link_count
      - (old self).listed(node, :sources).size
      - (old self).listed(node, :users).size
  claim every a: Node {
    every b: Node {
      if a == node or b == node { not @is_linked(a, b) } else { @agrees_with(old self, a, b) }
    }
  }

  @remove_all(node, :sources)
  @remove_all(node, :users)
  prove every other: Node { not @is_linked(other, node) and not @is_linked(node, other) } by {
    unfold is_indexed(@nodes, @links, @ids)
  }
}

fn are_hubs(nodes: [Lists], a: Node, b: Node) -> Bool { nodes[a].is_hub and nodes[b].is_hub }

inline fn Graph.find(self, source: Node, user: Node) -> LinkId? {
  claim result == @ids.get((source, user))

  if are_hubs(@nodes, source, user) {
    @between_hubs.get(source, user)
  } else if @degree(user, :sources) <= @degree(source, :users) {
    @search(user, :sources, source)
  } else {
    @search(source, :users, user)
  }
}

fn Graph.search(self, node: Node, side: Side, wanted: Node) -> LinkId? {
  claim result == @ids.get(ends(node, side, wanted))

  var id = @nodes[node].first[Int(side)]
  spec ids = chain(@nodes, node, side)
  spec var passed = 0
  prove is_chain(@nodes, @links, node, side)
  while id != no_link {
    invariant 0 <= passed <= ids.size and id == id_at(ids, passed)
    invariant every i in 0..passed { @links[ids[i]].far[Int(side)] != wanted }

    if @links[id].far[Int(side)] == wanted { return id }
    id = @links[id].next[Int(side)]
    spec passed += 1
  }

  none
}

fn Graph.add_slope(edit self, id: LinkId, slope: N) {
  claim identical(self, Graph { ..old self, links: @links }) and @links.size == old @links.size
  claim every other, link in old @links {
    if other == id {
      congruent(@links[id].slope.exact(), link.slope.exact() + slope.exact())
    } else {
      identical(@links[other], link)
    }
  }

  @links[id].slope = @links[id].slope.plus(slope)
}

fn Graph.make_hub(edit self, node: Node) {
  claim identical(@links, old @links) and identical(@ids, old @ids)
  claim @positions == old @positions and @link_count == old @link_count

  @nodes[node].is_hub = true
  proof stays_threaded(old @nodes, @links, @nodes, @links)
  prove is_indexed(@nodes, @links, @ids)
  index_hub_links(@nodes, @links, edit @between_hubs, node, :sources)
  spec half_done = @between_hubs
  index_hub_links(@nodes, @links, edit @between_hubs, node, :users)
  prove every a: Node {
    every b: Node {
      @between_hubs.get(a, b) == if joins_hubs(@nodes, a, b) { @ids.get((a, b)) } else { none }
    }
  } by {
    if @ids.get((a, b)) is some(id) and joins_hubs(@nodes, a, b) {
      prove if b == node { half_done.get(a, b) is not none }
      prove if a == node { @between_hubs.get(a, b) is not none }
    }
  }
}

fn index_hub_links<N: Scalar>(
  nodes: [Lists],
  links: [Link<N>],
  edit between_hubs: Index,
  node: Node,
  side: Side,
) {
  spec ids = chain(nodes, node, side)
  proved require is_threaded(nodes, links)
  claim has_added_hub_links(nodes, links, old between_hubs, between_hubs, ids)

  var id = nodes[node].first[Int(side)]
  spec var passed = 0
  while id != no_link {
    invariant 0 <= passed <= ids.size and id == id_at(ids, passed)
    invariant has_added_hub_links(nodes, links, old between_hubs, between_hubs, ids[..passed])

    far = links[id].far
    if are_hubs(nodes, far[0], far[1]) { between_hubs.put(far[0], far[1], id) }
    id = links[id].next[Int(side)]
    spec passed += 1
  }
}

fn Graph.insert(edit self, source: Node, user: Node, slope: N) {
  proved require max(source, user) < @positions.size and @positions[source] < @positions[user]
  proved require not @ids.has((source, user))
  claim @is_linked(source, user) and @slope(source, user) == slope.exact()
  claim @link_count == old @link_count + 1 and @positions == old @positions
  claim every a: Node {
    every b: Node { (a == source and b == user) or @agrees_with(old self, a, b) }
  }

  link = Link { far: [source, user], next: [no_link; 2], previous: [no_link; 2], slope }
  var id = @first_free
  if id == no_link {
    if @links.size >= no_link { panic("a graph has no more links than its record") }
    id = LinkId(@links.size)
    @links.push(link)
  } else {
    @first_free = @links[id].next[0]
    @free = proof_only(@free[1..])
    @links[id] = link
  }

  proof stays_threaded(@nodes, old @links, @nodes, @links)
  attach(edit @nodes, edit @links, id, user, :sources)
  attach(edit @nodes, edit @links, id, source, :users)
  if are_hubs(@nodes, source, user) { @between_hubs.put(source, user, id) }
  @ids = proof_only(@ids.with_entry((source, user), id))
  @link_count += 1
  proof index_changes(old @nodes, old @links, old @ids, @nodes, @links, id, true)
}

fn Graph.remove_all(edit self, node: Node, side: Side) {
  claim @positions == old @positions and chain(@nodes, node, side).is_empty()
  claim @link_count == old @link_count - chain(old @nodes, node, side).size
  claim every other: Side {
    other == side or chain(@nodes, node, other) == chain(old @nodes, node, other)
  }

  claim @has_only_lost(old self, node)

  while @nodes[node].first[Int(side)] != no_link {
    invariant @positions == old @positions and @has_only_lost(old self, node)
    invariant @link_count - chain(@nodes, node, side).size
      == old @link_count - chain(old @nodes, node, side).size
    invariant every other: Side {
      other == side or chain(@nodes, node, other) == chain(old @nodes, node, other)
    }

    prove is_chain(@nodes, @links, node, side)
    @remove(@nodes[node].first[Int(side)])
  }

  prove is_chain(@nodes, @links, node, side)
}

fn Graph.remove(edit self, id: LinkId) {
  proved require id < @links.size and @ids.get(@links[id].ends()) == id
  spec removed = (old @links)[id].ends()
  claim @link_count == old @link_count - 1 and @positions == old @positions
  claim every a: Node {
    every b: Node {
      if (a, b) == removed { not @is_linked(a, b) } else { @agrees_with(old self, a, b) }
    }
  }

  claim every node: Node {
    every side: Side {
      if node == (old @links)[id].far[1 - Int(side)] {
        chain(@nodes, node, side).size == chain(old @nodes, node, side).size - 1
      } else {
        chain(@nodes, node, side) == chain(old @nodes, node, side)
      }
    }
  }

  [source, user] = @links[id].far
  if are_hubs(@nodes, source, user) { @between_hubs.remove(source, user) }
  detach(edit @nodes, edit @links, id, user, :sources)
  detach(edit @nodes, edit @links, id, source, :users)
  spec detached = @links
  prove every other in @free {
    other != id
      and other < @links.size
      and has_same_place(@links[other], (old @links)[other], :sources)
  }

  @links[id].next[0] = @first_free
  @first_free = id
  @link_count -= 1
  @ids = proof_only(@ids.without((source, user)))
  @free = proof_only([id] + @free)
  proof stays_threaded(@nodes, detached, @nodes, @links)
  proof index_changes(old @nodes, old @links, old @ids, @nodes, @links, id, false)
  proof free_list_grows(old @links, old @ids, old @first_free, old @free, @links, id)
}

fn attach<N: Scalar>(
  edit nodes: [Lists],
  edit links: [Link<N>],
  id: LinkId,
  node: Node,
  side: Side,
) {
  spec before = chain(old nodes, node, side)
  proved require is_threaded(nodes, links) and id != no_link and not before.has(id)
  proved require node < nodes.size and id < links.size and links[id].far[1 - Int(side)] == node
  proved require links[id].previous[Int(side)] == no_link
  claim is_threaded(nodes, links) and chain(nodes, node, side) == [id] + before
  claim inward_total(nodes) == inward_total(old nodes) + Int(side == :sources)
  claim changes_one_chain(old nodes, old links, nodes, links, node, side)

  prove is_chain(nodes, links, node, side)
  list = Int(side)
  next = replace(edit nodes[node].first[list], id)
  links[id].next[list] = next
  if next != no_link { links[next].previous[list] = id }
  nodes[node].size[list] += 1
  nodes[node].chains = proof_only(nodes[node].chains.with_chain(side, [id] + before))
  proof other_chains_stay(old nodes, old links, nodes, links, node, side)
}

fn detach<N: Scalar>(
  edit nodes: [Lists],
  edit links: [Link<N>],
  id: LinkId,
  node: Node,
  side: Side,
) {
  spec before = chain(old nodes, node, side)
  proved require is_threaded(nodes, links) and before.has(id)
  claim is_threaded(nodes, links) and chain(nodes, node, side).size == before.size - 1
  claim every other: LinkId {
    chain(nodes, node, side).has(other) == (before.has(other) and other != id)
  }

  claim inward_total(nodes) == inward_total(old nodes) - Int(side == :sources)
  claim changes_one_chain(old nodes, old links, nodes, links, node, side)

  prove is_chain(nodes, links, node, side)
  spec at = before.find(id) else 0
  list = Int(side)
  next = links[id].next[list]
  previous = links[id].previous[list]
  if previous == no_link {
    nodes[node].first[list] = next
  } else {
    links[previous].next[list] = next
  }

  if next != no_link { links[next].previous[list] = previous }
  nodes[node].size[list] -= 1
  nodes[node].chains = proof_only(nodes[node].chains.with_chain(side, before.without(at)))
  prove is_chain(nodes, links, node, side)
  proof other_chains_stay(old nodes, old links, nodes, links, node, side)
}
