// The steps that a collection is working on, in a form whose links are quick to find, add and
// remove. Two nodes never have more than one link between them, since parallel links are merged.

import ./scalar { Scalar }

pub type Node = u32

type LinkId = u32

// The end of a list. A graph is no larger than the record that it came from, so no id gets here.
const no_link: LinkId = 0xffff_ffff

// A node becomes a hub, for good, once it has more links than this.
const hub_degree = 24

// A node's links lead in from its sources, and out to its users.
pub type Side = sources | users

// These arrays are indexed by Side.
type Lists { first: [LinkId; 2] = [no_link; 2], size: [u32; 2] = [0; 2], is_hub: Bool = false }

// A link is in two doubly linked lists: its user's sources, and its source's users. `far` has the
// node that it leads to from each.
type Link<N: Scalar> { far: [Node; 2], next: [LinkId; 2], previous: [LinkId; 2], slope: N }

pub type Graph<N: Scalar> {
  nodes: List<Lists> = [],
  links: List<Link<N>> = [],
  // Removed links are chained through `next[0]`, so folding never makes `links` longer.
  first_free: LinkId = no_link,
  // Any other link is found by searching the short list at one of its ends.
  between_hubs: Map<[Node; 2], LinkId> = Map(),
  pub readonly link_count: Size = 0,
}

pub data Neighbor<N: Scalar> { node: Node, slope: N }

pub type Neighbors<N: Scalar> { links: [Link<N>], side: Side, id: LinkId }

pub Neighbors<N: Scalar> is Iterator {
  fn next(edit self) -> Neighbor<N>? {
    if @id == no_link { return none }
    link = @links[@id]
    @id = link.next[Int(@side)]
    Neighbor { node: link.far[Int(@side)], slope: link.slope }
  }
}

pub fn Graph.new() -> Graph<N> { Graph {} }

pub fn Graph.node_count(self) -> Size { @nodes.size }

pub fn Graph.add_node(edit self) -> Node {
  @nodes.push(Lists {})
  Node(@nodes.size - 1)
}

pub fn Graph.degree(self, node: Node, side: Side) -> Int { @nodes[node].size[Int(side)] }

pub fn Graph.neighbors(self, node: Node, side: Side) -> Neighbors<N> {
  Neighbors { links: @links, side, id: @nodes[node].first[Int(side)] }
}

pub fn Graph.has_link(self, source: Node, user: Node) -> Bool { @find(source, user) is not none }

// Links two nodes and returns true, or adds to the slope of the link that they have already.
pub fn Graph.add_link(edit self, source: Node, user: Node, slope: N) -> ignorable Bool {
  if @find(source, user) is some(id) {
    @links[id].slope = @links[id].slope.plus(slope)
    return false
  }

  id = @allocate(Link { far: [source, user], next: [no_link; 2], previous: [no_link; 2], slope })
  @attach(id, user, :sources)
  @attach(id, source, :users)
  if @are_hubs(source, user) { @between_hubs[[source, user]] = id }
  for node in [source, user] {
    if not @nodes[node].is_hub and @degree(node, :sources) + @degree(node, :users) > hub_degree {
      @make_hub(node)
    }
  }

  true
}

// Removes all of a node's links.
pub fn Graph.isolate(edit self, node: Node) {
  for side in Side.all {
    while @nodes[node].first[Int(side)] != no_link { @remove(@nodes[node].first[Int(side)]) }
  }
}

fn Graph.are_hubs(self, a: Node, b: Node) -> Bool { @nodes[a].is_hub and @nodes[b].is_hub }

fn Graph.find(self, source: Node, user: Node) -> LinkId? {
  if @are_hubs(source, user) {
    @between_hubs.get([source, user])
  } else if @degree(user, :sources) <= @degree(source, :users) {
    @search(user, :sources, source)
  } else {
    @search(source, :users, user)
  }
}

fn Graph.search(self, node: Node, side: Side, wanted: Node) -> LinkId? {
  var id = @nodes[node].first[Int(side)]
  while id != no_link {
    if @links[id].far[Int(side)] == wanted { return id }
    id = @links[id].next[Int(side)]
  }

  none
}

fn Graph.make_hub(edit self, node: Node) {
  @nodes[node].is_hub = true
  for side in Side.all {
    var id = @nodes[node].first[Int(side)]
    while id != no_link {
      far = @links[id].far
      if @are_hubs(far[0], far[1]) { @between_hubs[far] = id }
      id = @links[id].next[Int(side)]
    }
  }
}

fn Graph.allocate(edit self, link: Link<N>) -> LinkId {
  @link_count += 1
  id = @first_free
  if id == no_link {
    @links.push(link)
    return LinkId(@links.size - 1)
  }

  @first_free = @links[id].next[0]
  @links[id] = link
  id
}

fn Graph.remove(edit self, id: LinkId) {
  [source, user] = @links[id].far
  if @are_hubs(source, user) { @between_hubs.swap_remove([source, user]) }
  @detach(id, user, :sources)
  @detach(id, source, :users)
  @links[id].next[0] = @first_free
  @first_free = id
  @link_count -= 1
}

fn Graph.attach(edit self, id: LinkId, node: Node, side: Side) {
  list = Int(side)
  next = replace(edit @nodes[node].first[list], id)
  @links[id].next[list] = next
  if next != no_link { @links[next].previous[list] = id }
  @nodes[node].size[list] += 1
}

fn Graph.detach(edit self, id: LinkId, node: Node, side: Side) {
  list = Int(side)
  next = @links[id].next[list]
  previous = @links[id].previous[list]
  if previous == no_link {
    @nodes[node].first[list] = next
  } else {
    @links[previous].next[list] = next
  }

  if next != no_link { @links[next].previous[list] = previous }
  @nodes[node].size[list] -= 1
}
