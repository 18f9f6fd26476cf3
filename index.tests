import random

// Users that are a large power of two apart all want the same slot.
test "an index agrees with a Map, as its rows grow and shrink" (seed: u32) {
  var rng = random.new(seed), index = Index.new(), model = Map<(Node, Node), LinkId>()
  spacing = [1, 3, 16, 1 << 20][rng.below(4)]
  users = List.filled_by(80, i => Node(i * spacing))
  for percent_added in [90, 2, 60] {
    for id in LinkId(0)..600 {
      (source, user) = (Node(2 * rng.below(2)), users[rng.below(users.size)])
      if rng.below(100) < percent_added {
        index.put(source, user, id)
        model[(source, user)] = id
      } else {
        index.remove(source, user)
        model.swap_remove((source, user))
      }
    }

    for source in Node(0)..4 {
      for user in users + [no_node] { expect index.get(source, user) == model.get((source, user)) }
    }
  }
}

test "users that are numbered together each get a slot, and their memory goes when they do" {
  var index = Index.new()
  for user in Node(5000)..6000 { index.put(0, user, 1) }
  expect index.rows[0] is some(full) and full.slots.size == 1024 and full.others.is_empty()

  for user in Node(5000)..6000 { index.remove(0, user) }
  expect index.rows[0] is some(empty) and empty.slots.size == min_slots
}
