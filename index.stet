// Finds the link between two nodes, in a graph that may be far larger than the cache.
//
// A fold looks up each of its users for one source after another, and steps that are used together
// tend to have nodes that are numbered together. So each source has a row of its own, in which a
// user's number picks its slot. One hash table of all the links would miss the cache on each pair.

import ./graph { LinkId, Node, no_node }

const min_slots = 8

data Slot { user: Node = no_node, id: LinkId = 0 }

// The number of slots is a power of two. `others` has the users whose slot was taken.
type Row { slots: List<Slot>, others: Map<Node, LinkId> = Map(), count: Int = 0 }
  claim not @slots.is_empty() and not @others.has(no_node)
  claim every at, slot in @slots {
    slot.user == no_node or (place(slot.user, @slots.size) == at and not @others.has(slot.user))
  }

pub type Index { rows: List<Box<Row>?> = [] }

pub fn Index.new() -> Index {
  claim every source: Node {
    every user: Node { result.get(source, user) is none }
  }

  Index {}
}

pub inline fn Index.get(self, source: Node, user: Node) -> LinkId? {
  if source < @rows.size and @rows[source] is some(row) { row.get(user) } else { none }
}

pub fn Index.put(edit self, source: Node, user: Node, id: LinkId) {
  require user != no_node
  claim @has_changed(old self, source, user, id)

  while @rows.size <= source { @rows.push(none) }
  if @rows[source] is none { @rows[source] = Box.of(Row.new(min_slots)) }
  edit row = @rows[source] else panic("the source has a row")
  if row.count >= row.slots.size { row = Box.of(row.resized(2 * row.slots.size)) }
  row.put(user, id)
}

pub fn Index.remove(edit self, source: Node, user: Node) {
  claim @has_changed(old self, source, user, none)

  if source >= @rows.size { return }
  edit row = @rows[source] else return
  row.remove(user)

  // Otherwise links that are handed on from fold to fold would leave a large row behind each time.
  if row.slots.size > max(min_slots, 8 * row.count) {
    row = Box.of(row.resized(max(min_slots, row.slots.size / 4)))
  }
}

// Two nodes now have this link, or none, and any other two have what they had.
pub spec fn Index.has_changed(self, before: Index, source: Node, user: Node, id: LinkId?) -> Bool {
  every a: Node {
    every b: Node {
      @get(a, b) == if a == source and b == user { id } else { before.get(a, b) }
    }
  }
}

fn place(user: Node, slot_count: Size) -> Int { Int(user) & (slot_count - 1) }

fn Row.new(slot_count: Size) -> Row {
  require slot_count > 0

  Row { slots: List.filled(slot_count, Slot {}) }
}

inline fn Row.get(self, user: Node) -> LinkId? {
  slot = @slots[place(user, @slots.size)]
  if slot.user == user and user != no_node { slot.id } else { @others.get(user) }
}

fn Row.put(edit self, user: Node, id: LinkId) {
  proved require user != no_node
  claim every other: Node {
    @get(other) == if other == user { some(id) } else { (old self).get(other) }
  }

  is_new = @get(user) is none
  edit slot = @slots[place(user, @slots.size)]
  if slot.user == user or (is_new and slot.user == no_node) {
    slot = Slot { user, id }
  } else {
    @others[user] = id
  }

  @count += Int(is_new)
}

fn Row.remove(edit self, user: Node) {
  claim every other: Node {
    @get(other) == if other == user { none } else { (old self).get(other) }
  }

  if @get(user) is none { return }
  edit slot = @slots[place(user, @slots.size)]
  if slot.user == user { slot = Slot {} } else { @others.swap_remove(user) }
  @count -= 1
}

fn Row.resized(self, slot_count: Size) -> Row {
  claim every user: Node { result.get(user) == @get(user) }

  var row = Row.new(slot_count)
  for done, slot in @slots {
    invariant every user: Node {
      row.get(user)
        == if place(user, @slots.size) < done and not @others.has(user) { @get(user) } else { none }
    }

    if slot.user != no_node { row.put(slot.user, slot.id) }
  }

  for user, id in @others {
    invariant every other: Node {
      row.get(other) == if _rest.has(other) { none } else { @get(other) }
    }

    row.put(user, id)
  }

  row
}
