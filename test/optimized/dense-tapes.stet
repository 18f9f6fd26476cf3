// Collects densely linked tapes that are drawn at random, in exact mode. Each has to take a time in
// proportion to its size, and keep its gradient. They're far too large for the cache, since that's
// where the same work can take many times as long.

import random
import tapes { Residue, Tape, Value }
import tasks

type Number = Value<Residue>

// The time that's allowed for each step and link, to record it and to collect it.
const time_per_item = 4us

// A tape is recorded until it has this many links.
const links = 4_000_000

// A recurrence on many of its earlier values.
data Dense {
  inputs: Int,
  // Each value uses this share of the last `reach` values.
  reach: Int,
  percent: Int,
  // Whether it lists them in any order.
  is_shuffled: Bool,
  makes_inputs: Bool,
  kept: Int,
  // Whether the tape also has many steps that can't be folded.
  has_stuck_part: Bool,
}

fn draw_dense(edit rng: random.Rng, has_stuck_part: Bool) -> Dense {
  Dense {
    inputs: 1 << rng.below(9),
    reach: [500, links, links, links][rng.below(4)],
    percent: [10, 90, 100, 100][rng.below(4)],
    is_shuffled: rng.below(2) == 0,
    makes_inputs: rng.below(4) == 0,
    kept: 2 << rng.below(9),
    has_stuck_part,
  }
}

fn mix(edit tape: Tape<Residue>, edit rng: random.Rng, operands: [Number]) -> Number {
  tape.record(Residue(1), operands.map(operand => (operand, Residue(rng.below(tapes.prime)))))
}

// Returns the gradient of a sum of the kept values, and the size that the tape ends at.
fn run(plan: Dense, is_collected: Bool) -> (List<Residue>, Int) {
  var tape = Tape<Residue>.new(), rng = random.new(0)
  var values = List.filled_by(plan.inputs, _ => tape.input(Residue(1)))
  while tape.link_count() < links {
    var operands = values.last_items(plan.reach).filter(_ => rng.below(100) < plan.percent)
    if operands.is_empty() { operands.push(values[values.size - 1]) }
    if plan.makes_inputs { operands.push(tape.input(Residue(1))) }
    if plan.is_shuffled { rng.shuffle(edit operands) }
    values.push(mix(edit tape, edit rng, operands))
  }

  if plan.has_stuck_part {
    var three = List.filled_by(3, _ => tape.input(Residue(1)))
    for _ in 0..10_000 {
      three = List.filled_by(3, _ => mix(edit tape, edit rng, three))
    }

    for value in three { tape.hold(value) }
  }

  kept = values.last_items(plan.kept)
  if is_collected { tape.collect(kept) }
  size = tape.step_count() + tape.link_count()
  sum = mix(edit tape, edit rng, kept)
  (tape.gradient(sum), size)
}

fn passes(plan: Dense) -> Bool {
  (expected, size) = run(plan, is_collected: false)
  start = Clock.monotonic()
  limits = tasks.Limits { cpu: :total(time_per_item * size) }
  (gradient, size_left) = tasks.isolated(
    limits: limits,
    () => run(plan, is_collected: true),
  ) catch tasks.StopReport(_) {
    Console.print("{plan}: stopped")
    return false
  }

  time = (Clock.monotonic() - start).ms()
  Console.print("{plan}: {size} to {size_left} in {time} ms, exact={gradient == expected}")
  gradient == expected
}

fn main() -> u8 {
  var rng = random.new(0)
  plans = List.filled_by(16, i => draw_dense(edit rng, has_stuck_part: i % 2 == 1))
  failures = plans.count(plan => not passes(plan))
  Console.print("{failures} of {plans.size} tapes failed.")
  if failures == 0 { 0 } else { 1 }
}
