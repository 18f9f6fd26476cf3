import random

// A record with three inputs, in which each step uses a few of those just before it.
fn random_record(edit rng: random.Rng) -> (Steps<F64>, List<Position>) {
  var steps = Steps<F64>.new(), named = List.filled_by(3, _ => steps.finish_step())
  (reach, naming) = (2 + rng.below(8), 2 + rng.below(12))
  for position in 3..60 {
    var sources = Set<Position>()
    for _ in 0..=rng.below(reach) {
      sources.add(Position(max(0, position - 1 - rng.below(reach))))
    }

    for source in sources { steps.add_link(source, 1.0) }
    step = steps.finish_step()
    if rng.below(naming) == 0 { named.push(step) }
  }

  (steps, named)
}

// Counts the links that a group's fold leaves, apart from those of abandoned steps.
fn links_left(steps: Steps<F64>, parts: Parts, group: [Int]) -> Int {
  var sources = List<Set<Position>>(), total = 0
  for step in 0..steps.count() {
    var own = Set<Position>()
    for source in steps.sources_of(step) {
      if group.has(source) { own.add_all(sources[source]) } else { own.add(source) }
    }

    if not group.has(step) and parts.roles[step] != :abandoned { total += own.size }
    sources.push(own)
  }

  total
}

test "a stretch's group adds no links, and no other start would leave fewer" (seed: u32) {
  var rng = random.new(seed)
  (steps, named) = random_record(edit rng)
  parts = Parts.new(steps, named)
  necks = find_necks(steps, parts, 1 + rng.below(4))
  var trimmed = copy necks, members = List.filled(steps.count(), List<Int>())
  trim(edit trimmed, parts, links_gained(steps, parts, necks.is_member))
  for position, id in reverse parts.ids {
    if necks.is_member[position] { members[id].push(position) }
    if not necks.is_first[position] { continue }
    stretch = members[id].take()
    chosen = links_left(steps, parts, stretch.filter(step => trimmed.is_member[step]))
    for size in 0..=stretch.size { expect chosen <= links_left(steps, parts, stretch[..size]) }
  }

  expect members.all(rest => rest.is_empty())
}
