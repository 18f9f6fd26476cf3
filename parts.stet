// Divides a record into parts, and finds those that can be folded whole. A part is all the
// calculated steps that links join without going through an input.
//
// This only chooses a group, and never looks at a slope. No gradient depends on its being right.

import graph { UnionFind }  // This is Stet's library, and not our ./graph.

import ./collector { Group }
import ./scalar { Scalar }
import ./steps { Position, Steps }

// The collector's named steps are of two kinds here: the inputs, and the kept steps, which are the
// calculated ones that are held or in `keep`.
pub type Role = input | abandoned | unnamed | kept

pub data Parts {
  roles: List<Role>,
  // The part of each step that's kept or unnamed.
  ids: List<u32>,
  // How many kept steps each part has.
  widths: List<Int>,
}

pub fn Parts.new<N: Scalar>(steps: Steps<N>, named: [Position]) -> Parts {
  // Only an input has no links.
  var roles = List.filled_by(steps.count(), position => {
    if steps.sources_of(position).is_empty() { Role.input } else { Role.abandoned }
  })

  // Each kept step starts a set of its own, and two sets merge where they reach the same step.
  var ids = List.filled(steps.count(), u32(0)), sets = UnionFind.new(), kept_count = 0
  for position in named {
    if roles[position] != :abandoned { continue }
    roles[position] = :kept
    ids[position] = u32(kept_count)
    kept_count += 1
  }

  for position in reverse 0..steps.count() {
    if roles[position] == :abandoned { continue }
    for source in steps.sources_of(position) {
      if roles[source] == :abandoned {
        roles[source] = :unnamed
        ids[source] = ids[position]
      } else if roles[source] != :input and ids[source] != ids[position] {
        _ = sets.union(ids[source], ids[position])
      }
    }
  }

  labels = sets.labels(kept_count)
  var widths = List.filled(kept_count, 0)
  for label in labels { widths[label] += 1 }
  for position, role in roles {
    if role is :kept | :unnamed { ids[position] = u32(labels[ids[position]]) }
  }

  Parts { roles, ids, widths }
}

// Returns none if there are no members.
pub fn Parts.group_of(self, is_member: [Bool]) -> Group? {
  start = try is_member.find(true)
  var bystanders = List<Position>()
  for position in start..@roles.size {
    if @roles[position] == :unnamed and not is_member[position] {
      bystanders.push(Position(position))
    }
  }

  Group { start, bystanders }
}

// Returns the unnamed steps of each part that has at most `width` kept ones, unless folding them
// would add links to that part. The record mustn't have abandoned steps.
pub fn narrow_parts<N: Scalar>(steps: Steps<N>, named: [Position], width: Int) -> Group? {
  parts = Parts.new(steps, named)
  var is_member = List.filled_by(steps.count(), position => {
    parts.roles[position] == :unnamed and parts.widths[parts.ids[position]] <= width
  })

  // The links that each part has, less those that it would be left with.
  var savings = List.filled(parts.widths.size, 0), walk = Walk.new(steps.count())
  for position, role in parts.roles {
    if role != :input {
      savings[parts.ids[position]] += steps.sources_of(position).size
    }
  }

  for position, role in parts.roles {
    if role != :kept or savings[parts.ids[position]] < 0 { continue }
    walk.go_back(steps, Position(position), is_member)
    savings[parts.ids[position]] -= walk.reached.count(step => not is_member[step])
  }

  for position, id in parts.ids {
    if is_member[position] and savings[id] < 0 { is_member[position] = false }
  }

  parts.group_of(is_member)
}

// Finds the steps that one step is calculated from, directly or through the members of a group.
// Those that aren't members are its sources once the group is folded.
pub type Walk {
  pub readonly reached: List<Position> = [],
  // The last user through which each step was reached, or else 0, which is never a user.
  pub readonly last_users: List<Position>,
}

pub fn Walk.new(step_count: Size) -> Walk {
  Walk { last_users: List.filled(step_count, Position(0)) }
}

pub fn Walk.go_back<N: Scalar>(edit self, steps: Steps<N>, from: Position, is_member: [Bool]) {
  for step in @reached { @last_users[step] = 0 }
  @reached.clear()
  @follow_links(steps, from)
  var done = 0
  while done < @reached.size {
    step = @reached[done]
    if is_member[step] { @follow_links(steps, step) }
    done += 1
  }
}

inline fn Walk.follow_links<N: Scalar>(edit self, steps: Steps<N>, user: Position) {
  for source in steps.sources_of(user) {
    if @last_users[source] == 0 { @reached.push(source) }
    @last_users[source] = max(@last_users[source], user)
  }
}
