// What a graph's linked lists and indexes have to say, for it to be a table of links.

part of graph

type Ids = SpecMap<(Node, Node), LinkId>

// The links in each of a node's two lists, in order.
spec data Chains { sources: List<LinkId> = [], users: List<LinkId> = [] }

spec fn Chains.with_chain(self, side: Side, ids: [LinkId]) -> Chains {
  if side == :sources { Chains { ..self, sources: ids } } else { Chains { ..self, users: ids } }
}

spec fn chain(nodes: [Lists], node: Int, side: Side) -> [LinkId] {
  if not 0 <= node < nodes.size { return [] }
  if side == :sources { nodes[node].chains.sources } else { nodes[node].chains.users }
}

spec fn id_at(ids: [LinkId], index: Int) -> LinkId {
  if 0 <= index < ids.size { ids[index] } else { no_link }
}

// The source and the user of a link between a node and a neighbor on one side of it.
pub spec fn ends(node: Node, side: Side, neighbor: Node) -> (Node, Node) {
  if side == :sources { (neighbor, node) } else { (node, neighbor) }
}

spec fn Link.ends(self) -> (Node, Node) { (@far[0], @far[1]) }

spec fn neighbors_along<N: Scalar>(links: [Link<N>], side: Side, ids: [LinkId]) -> [Neighbor<N>] {
  require every id in ids { id < links.size }

  ids.map(id => Neighbor { node: links[id].far[Int(side)], slope: links[id].slope })
}

spec fn inward_total(nodes: [Lists]) -> Int { nodes.sum(lists => lists.size[0]) }

spec fn leads_on<N: Scalar>(links: [Link<N>], side: Side, ids: [LinkId]) -> Bool {
  every i, id in ids {
    id < links.size and id != no_link and links[id].next[Int(side)] == id_at(ids, i + 1)
  }
}

// One list's real fields agree with its chain.
spec fn is_chain<N: Scalar>(nodes: [Lists], links: [Link<N>], node: Int, side: Side) -> Bool {
  ids = chain(nodes, node, side)
  list = Int(side)
  0 <= node < nodes.size
    and nodes[node].size[list] == ids.size
    and nodes[node].first[list] == id_at(ids, 0)
    and leads_on(links, side, ids)
    and (every i, id in ids {
      links[id].far[1 - list] == node and links[id].previous[list] == id_at(ids, i - 1)
    })
    and every j in 0..ids.size {
      every i in 0..j { ids[i] != ids[j] }
    }
}

spec fn is_threaded<N: Scalar>(nodes: [Lists], links: [Link<N>]) -> Bool {
  opaque

  every node in 0..nodes.size {
    is_chain(nodes, links, node, :sources) and is_chain(nodes, links, node, :users)
  }
}

// The chains hold just the links in `ids`.
spec fn is_indexed<N: Scalar>(nodes: [Lists], links: [Link<N>], ids: Ids) -> Bool {
  opaque

  (every source: Node {
    every user: Node {
      if ids.get((source, user)) is some(id) {
        id < links.size
          and links[id].ends() == (source, user)
          and chain(nodes, user, :sources).has(id)
          and chain(nodes, source, :users).has(id)
      }
    }
  })
    and every node in 0..nodes.size {
      every side: Side {
        every id in chain(nodes, node, side) {
          id < links.size
            and links[id].far[1 - Int(side)] == node
            and ids.get(links[id].ends()) == id
        }
      }
    }
}

spec fn is_free_list<N: Scalar>(links: [Link<N>], ids: Ids, first: LinkId, free: [LinkId]) -> Bool {
  opaque

  first == id_at(free, 0)
    and leads_on(links, :sources, free)
    and (every id in free { ids.get(links[id].ends()) != id })
    and every j in 0..free.size {
      every i in 0..j { free[i] != free[j] }
    }
}

spec fn joins_hubs(nodes: [Lists], a: Node, b: Node) -> Bool {
  max(a, b) < nodes.size and nodes[a].is_hub and nodes[b].is_hub
}

spec fn has_hub_links(nodes: [Lists], ids: Ids, between_hubs: Index) -> Bool {
  opaque

  every a: Node {
    every b: Node {
      between_hubs.get(a, b) == if joins_hubs(nodes, a, b) { ids.get((a, b)) } else { none }
    }
  }
}

spec fn is_in_order(positions: [Position], ids: Ids) -> Bool {
  opaque

  every source: Node {
    every user: Node {
      if ids.has((source, user)) {
        max(source, user) < positions.size and positions[source] < positions[user]
      }
    }
  }
}

// The index has gained those of `ids` that join two hubs, and nothing else has changed in it.
spec fn has_added_hub_links<N: Scalar>(
  nodes: [Lists],
  links: [Link<N>],
  before: Index,
  after: Index,
  ids: [LinkId],
) -> Bool {
  (every id in ids {
    id < links.size
      and if joins_hubs(nodes, links[id].far[0], links[id].far[1]) {
        after.get(links[id].far[0], links[id].far[1]) is not none
      }
  })
    and every a: Node {
      every b: Node {
        after.get(a, b) == before.get(a, b)
          or (after.get(a, b) is some(id)
            and ids.has(id)
            and links[id].ends() == (a, b)
            and joins_hubs(nodes, a, b))
      }
    }
}

// The graph has lost some of a node's links, and is otherwise as it was.
spec fn Graph.has_only_lost(self, before: Graph<N>, node: Node) -> Bool {
  every a: Node {
    every b: Node {
      @agrees_with(before, a, b) or ((a == node or b == node) and not @is_linked(a, b))
    }
  }
}

spec fn has_same_place<N: Scalar>(a: Link<N>, b: Link<N>, side: Side) -> Bool {
  a.far == b.far
    and a.next[Int(side)] == b.next[Int(side)]
    and a.previous[Int(side)] == b.previous[Int(side)]
}

spec fn has_same_list(before: [Lists], after: [Lists], node: Int, side: Side) -> Bool {
  require 0 <= node < before.size, after.size == before.size

  chain(after, node, side) == chain(before, node, side)
    and after[node].first[Int(side)] == before[node].first[Int(side)]
    and after[node].size[Int(side)] == before[node].size[Int(side)]
}

// Nothing has changed but one list, and the pointers on that side of the links in it.
spec fn changes_one_chain<N: Scalar>(
  old_nodes: [Lists],
  old_links: [Link<N>],
  nodes: [Lists],
  links: [Link<N>],
  node: Node,
  side: Side,
) -> Bool {
  other_side: Side = if side == :sources { :users } else { :sources }
  nodes.size == old_nodes.size
    and links.size == old_links.size
    and (every other in 0..nodes.size {
      nodes[other].is_hub == old_nodes[other].is_hub
        and has_same_list(old_nodes, nodes, other, other_side)
        and (other == node or has_same_list(old_nodes, nodes, other, side))
    })
    and every id, link in old_links {
      identical(links[id].slope, link.slope)
        and has_same_place(links[id], link, other_side)
        and (has_same_place(links[id], link, side)
          or chain(nodes, node, side).has(LinkId.wrap(id)) and id < no_link)
    }
}

proof fn stays_threaded<N: Scalar>(
  old_nodes: [Lists],
  old_links: [Link<N>],
  nodes: [Lists],
  links: [Link<N>],
) {
  require is_threaded(old_nodes, old_links),
    nodes.size == old_nodes.size,
    links.size >= old_links.size
  require every node in 0..nodes.size {
    every side: Side {
      has_same_list(old_nodes, nodes, node, side) and every id in chain(nodes, node, side) {
        id >= old_links.size or has_same_place(links[id], old_links[id], side)
      }
    }
  }

  claim is_threaded(nodes, links)
}

proof fn other_chains_stay<N: Scalar>(
  old_nodes: [Lists],
  old_links: [Link<N>],
  nodes: [Lists],
  links: [Link<N>],
  node: Node,
  side: Side,
) {
  require is_threaded(old_nodes, old_links), is_chain(nodes, links, node, side)
  require changes_one_chain(old_nodes, old_links, nodes, links, node, side)
  claim is_threaded(nodes, links)
}

proof fn free_list_grows<N: Scalar>(
  old_links: [Link<N>],
  ids: Ids,
  first: LinkId,
  free: [LinkId],
  links: [Link<N>],
  id: LinkId,
) {
  require is_free_list(old_links, ids, first, free), links.size == old_links.size
  require id < links.size, id != no_link, links[id].next[0] == first
  require every other in free {
    other != id and other < links.size and has_same_place(links[other], old_links[other], :sources)
  }

  claim is_free_list(links, ids.without(links[id].ends()), id, [id] + free)
}

// One link has been added to its two chains, or taken out of them.
proof fn index_changes<N: Scalar>(
  old_nodes: [Lists],
  old_links: [Link<N>],
  ids: Ids,
  nodes: [Lists],
  links: [Link<N>],
  id: LinkId,
  is_added: Bool,
) {
  require is_indexed(old_nodes, old_links, ids), id < links.size, links.size >= old_links.size

  spec changed = links[id].ends()

  require ids.get(changed) == if is_added { none } else { some(id) }
  require if is_added and id < old_links.size { ids.get(old_links[id].ends()) != id }
  require every other, link in old_links {
    (is_added and other == id) or links[other].far == link.far
  }

  require every node: Node {
    every side: Side {
      every other: LinkId {
        chain(nodes, node, side).has(other)
          == if other == id and node == links[id].far[1 - Int(side)] {
            is_added
          } else {
            chain(old_nodes, node, side).has(other)
          }
      }
    }
  }

  require nodes.size <= no_node

  spec after = if is_added { ids.with_entry(changed, id) } else { ids.without(changed) }
  claim is_indexed(nodes, links, after)
}

proof fn Graph.lists_no_other_links(self, node: Node, side: Side) {
  spec listed = @listed(node, side)
  spec ids = chain(@nodes, node, side)
  claim listed.size == ids.size and every i, neighbor in listed {
    (source, user) = ends(node, side, neighbor.node)
    @ids.get((source, user)) == ids[i]
      and @is_linked(source, user)
      and @slope(source, user) == neighbor.slope.exact()
  }

  claim every j in 0..listed.size {
    every i in 0..j { listed[i].node != listed[j].node }
  }

  prove listed.size == ids.size
    and every i, neighbor in listed { @ids.get(ends(node, side, neighbor.node)) == ids[i] }
}

spec fn Graph.inward_before(self, count: Int, node: Node) -> Int {
  if node < count { @listed(node, :sources).size } else { 0 }
}

proof fn Graph.counts_links_before(self, order: [Node], count: Int) {
  require @is_ascending(order), 0 <= count <= @nodes.size
  claim order.sum(node => @inward_before(count, node)) <= inward_total(@nodes[..count])

  if count == 0 { return }

  last = Node(count - 1)
  @counts_links_before(order, count - 1)
  if order.find(last) is some(at) {
    sum_differs_at(
      order,
      at,
      node => @inward_before(count, node),
      node => @inward_before(count - 1, node),
    )
  }
}

pub spec fn Graph.links_into(self, nodes: [Node]) -> Int {
  nodes.sum(node => @listed(node, :sources).size)
}

// `link_count` leaves no link out.
pub proof fn Graph.counts_links(self, order: [Node]) {
  require @is_ascending(order)
  claim @links_into(order) <= @link_count

  @counts_links_before(order, @nodes.size)
}
