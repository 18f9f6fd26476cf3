// Finds the groups that stop a loop from growing when values are held on the way. Those make its
// part too wide to fold whole, and doing so would link each of them to all the earlier ones.
//
// So each part is divided into stretches at its necks. A neck is a place where few unnamed steps
// are still in use, such as between two rounds. Those steps stay, and what lies between two necks
// is a group.
//
// This only chooses a group, and never looks at a slope. No gradient depends on its being right.

import ./collector { Group }
import ./parts { Parts, Walk }
import ./scalar { Scalar }
import ./steps { Position, Steps }

// A stretch may have this many times the width in outputs. Between two rounds it has fewer than
// twice what the loop carries, or that would be a neck, and the rest is for one round's readings.
const outputs_per_width = 3

// The stretch that a part has reached, going backward.
type Stretch {
  // The position of the neck that it comes just before.
  end: Size,
  // Its steps that stay, which are the kept ones and those that are used after its end.
  outputs: Int = 0,
  // The unnamed steps that have yet to be visited, and have a user that has been.
  in_use: Int = 0,
}

// Which steps could be folded with their stretch, and which have a neck just before them.
type Necks { is_member: List<Bool>, is_first: List<Bool> }

// Returns the steps to fold. Those of any one stretch add no links.
pub fn stretches<N: Scalar>(steps: Steps<N>, named: [Position], width: Int) -> Group? {
  parts = Parts.new(steps, named)
  var necks = find_necks(steps, parts, width)
  trim(edit necks, parts, links_gained(steps, parts, necks.is_member))
  parts.group_of(necks.is_member)
}

fn find_necks<N: Scalar>(steps: Steps<N>, parts: Parts, width: Int) -> Necks {
  count = steps.count()
  var necks = Necks { is_member: List.filled(count, false), is_first: List.filled(count, false) }
  var current = List.filled(parts.widths.size, Stretch { end: count })
  var last_users = List.filled(count, Position(0))
  for position, role in reverse parts.roles {
    if role is :input | :abandoned { continue }
    edit stretch = current[parts.ids[position]]
    if role == :kept {
      stretch.outputs += 1
    } else {
      stretch.in_use -= 1
      is_affordable = stretch.outputs.ceil_div(outputs_per_width) <= width
      necks.is_member[position] = is_affordable and last_users[position] < stretch.end
    }

    for source in steps.sources_of(position) {
      if parts.roles[source] == :unnamed and last_users[source] == 0 {
        last_users[source] = Position(position)
        stretch.in_use += 1
      }
    }

    // A neck has to halve the outputs, so there are only a few for each kept step. The width has no
    // say in this, so one that's far too large finds the same necks.
    if 2 * stretch.in_use <= stretch.outputs {
      necks.is_first[position] = true
      stretch.end = position
      stretch.outputs = stretch.in_use
    }
  }

  necks
}

// Returns the links that folding each member adds, once the later ones have been folded. It doesn't
// count what an output saves by merging its own parallel links.
fn links_gained<N: Scalar>(steps: Steps<N>, parts: Parts, is_member: [Bool]) -> List<Int> {
  var gains = List.filled_by(steps.count(), position => -steps.sources_of(position).size)
  var walk = Walk.new(steps.count())
  for position, role in parts.roles {
    if role is :input | :abandoned or is_member[position] { continue }
    walk.go_back(steps, Position(position), is_member)

    // A step is linked to this output when the last user on the way is folded, and until it's
    // folded itself.
    for step in walk.reached {
      gains[walk.last_users[step]] += 1
      gains[step] -= 1
    }
  }

  gains
}

// Starts each stretch's group at the member that leaves the fewest links. Otherwise what a long
// stretch saves could pay for copying the links of a wide step before it, for each held value.
fn trim(edit necks: Necks, parts: Parts, gains: [Int]) {
  // First this marks each start that's as good as any later one in its stretch.
  var is_start = List.filled(gains.size, false), since_best = List.filled(parts.widths.size, 0)
  for position, id in reverse parts.ids {
    if necks.is_member[position] {
      since_best[id] += gains[position]
      is_start[position] = since_best[id] <= 0
    }

    if is_start[position] or necks.is_first[position] { since_best[id] = 0 }
  }

  var has_started = List.filled(parts.widths.size, false)
  for position, id in parts.ids {
    if is_start[position] or necks.is_first[position] { has_started[id] = is_start[position] }
    if necks.is_member[position] { necks.is_member[position] = has_started[id] }
  }
}
