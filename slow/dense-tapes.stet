// Collects densely linked tapes that are drawn at random, in exact mode. Each has to take a time in
// proportion to its size, and keep its gradient. They're far too large for the cache, since that's
// where the same work can take many times as long.

import random
import tapes { Residue, Tape }

import /test/support/checks { Outcome, is_exact_in_time }
import /test/support/shapes { new_inputs, random_weighted_sum, total_size }

// The time that's allowed for each step and link, to record it and to collect it.
const time_per_item = 4us

// A tape is recorded until it has this many links.
const links = 4_000_000

// A recurrence on many of its earlier values.
data Dense {
  inputs: Int,
  // Each value uses this share of the last `reach` values.
  reach: Int,
  percent: Int,
  // Whether it lists them in any order.
  is_shuffled: Bool,
  makes_inputs: Bool,
  kept: Int,
  // Whether the tape also has many steps that can't be folded.
  has_stuck_part: Bool,
}

fn draw_dense(edit rng: random.Rng, has_stuck_part: Bool) -> Dense {
  Dense {
    inputs: 1 << rng.below(9),
    reach: [500, links, links, links][rng.below(4)],
    percent: [10, 90, 100, 100][rng.below(4)],
    is_shuffled: rng.below(2) == 0,
    makes_inputs: rng.below(4) == 0,
    kept: 2 << rng.below(9),
    has_stuck_part,
  }
}

// The gradient is that of a sum of the kept values.
fn run(plan: Dense, is_collected: Bool) -> Outcome {
  var tape = Tape<Residue>.new(), rng = random.new(0)
  var values = new_inputs(edit tape, plan.inputs)
  while tape.link_count() < links {
    var operands = values.last_items(plan.reach).filter(_ => rng.below(100) < plan.percent)
    if operands.is_empty() { operands.push(values[values.size - 1]) }
    if plan.makes_inputs { operands.push(tape.input(Residue(1))) }
    if plan.is_shuffled { rng.shuffle(edit operands) }
    values.push(random_weighted_sum(edit tape, edit rng, operands))
  }

  if plan.has_stuck_part {
    var three = new_inputs(edit tape, 3)
    for _ in 0..10_000 {
      three = List.filled_by(3, _ => random_weighted_sum(edit tape, edit rng, three))
    }

    for value in three { tape.hold(value) }
  }

  kept = values.last_items(plan.kept)
  if is_collected { tape.collect(kept) }
  size = total_size(tape)
  sum = random_weighted_sum(edit tape, edit rng, kept)
  Outcome { gradient: tape.gradient(sum), size }
}

fn passes(plan: Dense) -> Bool {
  uncollected = run(plan, is_collected: false)
  limit = time_per_item * uncollected.size
  is_exact_in_time("{plan}", uncollected, limit, () => run(plan, is_collected: true))
}

fn main() -> u8 {
  var rng = random.new(0)
  plans = List.filled_by(16, i => draw_dense(edit rng, has_stuck_part: i % 2 == 1))
  failures = plans.count(plan => not passes(plan))
  Console.print("{failures} of {plans.size} tapes failed.")
  if failures == 0 { 0 } else { 1 }
}
