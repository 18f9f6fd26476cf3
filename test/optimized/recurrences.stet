// Collects long recurrences, in which each fold makes just the next one possible, or each value
// uses all the earlier ones. Only a built program shows how long that takes.

import tapes { Collection, Residue, Scalar, Tape, Value }

import ../support/checks { are_near, check, run_timed }
import ../support/shapes { filter_round, new_inputs, steps_and_links }

const tolerance = 1e-9

// Starts from constants, and has a new input in each round.
fn run_filter(edit tape: Tape<F64>) -> [Value<F64>; 3] {
  var last = [tape.constant(0.0); 3]
  for _ in 0..200_000 {
    last = filter_round(edit tape, last, tape.input(1.0), [0.25, 0.25, 0.5, 1.0])
    tape.collect_if_due(last)
  }

  tape.collect(last)
  last
}

// Starts from inputs, and holds a reading from each round.
fn run_readings<N: Scalar>(edit tape: Tape<N>, weights: [N; 4]) -> List<Value<N>> {
  (zero, one) = (tape.constant(N.from_int(0)), N.from_int(1))
  var last = [tape.input(one), tape.input(one), tape.input(one)], readings = List<Value<N>>()
  for _ in 0..200_000 {
    last = filter_round(edit tape, last, zero, weights)
    reading = tape.mul(tape.constant(N.from_int(2)), last[2])
    tape.hold(reading)
    readings.push(reading)
    tape.collect_if_due(last)
  }

  tape.collect()
  readings
}

fn negate_a_million_times(edit tape: Tape<F64>, start: Value<F64>) -> Value<F64> {
  var x = start
  for _ in 0..1_000_000 {
    x = tape.neg(x)
    tape.collect_if_due([x])
  }

  tape.collect([x])
  x
}

fn filter() {
  var tape = Tape<F64>.new()
  gradient = tape.gradient(run_filter(edit tape)[2])
  check("4/7 by the first input", are_near(gradient[..1], [4.0 / 7.0], tolerance))
  check(
    "0.5, 0.5 and 1 by the last three",
    are_near(gradient.last_items(3), [0.5, 0.5, 1.0], tolerance),
  )
  check("no growth", tape.step_count() <= 400_000 and tape.link_count() <= 799_994)
}

fn readings() {
  var tape = Tape<F64>.new(), exact = Tape<Residue>.new()
  held = run_readings(edit tape, [0.25, 0.25, 0.5, 1.0])
  check(
    "the first reading's gradient",
    are_near(tape.gradient(held[0]), [0.5, 0.5, 1.0], tolerance),
  )
  last = tape.gradient(held[held.size - 1])
  check("the last reading's gradient", are_near(last, [2.0 / 7.0, 4.0 / 7.0, 8.0 / 7.0], tolerance))
  _ = run_readings(edit exact, [Residue(1), Residue(1), Residue(2), Residue(1)])
  check("the same size in exact mode", steps_and_links(exact) == steps_and_links(tape))
}

fn chain_after_filter() {
  var tape = Tape<F64>.new()
  for value in run_filter(edit tape) { tape.hold(value) }
  steps = tape.step_count()
  input = tape.input(1.0)
  x = negate_a_million_times(edit tape, input)
  check("at most 2 more steps", tape.step_count() <= steps + 2)
  check("a derivative of 1", tape.derivative(x, input) == 1.0)
}

fn ten_inputs_in_turn() {
  var tape = Tape<F64>.new(), last = [tape.constant(0.0); 3]
  inputs = new_inputs(edit tape, 10)
  for round in 0..1_000_000 {
    last = filter_round(edit tape, last, inputs[round % 10], [0.125, 0.125, 0.25, 1.0])
    tape.collect_if_due(last)
  }

  tape.collect(last)
  check("13 steps and 33 links", steps_and_links(tape) == (13, 33))
  check("a gradient that adds up to 2", are_near([tape.gradient(last[2]).sum()], [2.0], tolerance))
}

fn chain_after_wide_sum() {
  var tape = Tape<F64>.new()
  sum = tape.record(100_000.0, List.filled_by(100_000, _ => (tape.input(1.0), 1.0)))
  x = negate_a_million_times(edit tape, sum)
  check("100,001 steps and 100,000 links", steps_and_links(tape) == (100_001, 100_000))
  check("a gradient of ones", tape.gradient(x).all(part => part == 1.0))
}

// Each value is the sum of the input and all the values so far, times a weight for their count.
fn run_dense<N: Scalar>(edit tape: Tape<N>, weight: fn(Int) -> N) -> List<Value<N>> {
  var values: List<Value<N>> = [tape.input(N.from_int(1))], sum = N.from_int(1)
  for _ in 0..3000 {
    slope = weight(values.size)
    next = tape.record(sum.times(slope), values.map(value => (value, slope)))
    sum = sum.plus(next.number)
    values.push(next)
  }

  values
}

fn two_means(width: Int) {
  var tape = Tape<F64>.new()
  kept = run_dense(edit tape, count => 1.0 / F64(count)).last_items(2)
  expected = Collection { dropped: 0, folded: 2998, links_removed: 4_501_497 }
  check("the counts", tape.collect(kept, width) == expected)
  check("3 steps and 3 links", steps_and_links(tape) == (3, 3))
  check("gradients of 1", kept.all(value => are_near(tape.gradient(value), [1.0], tolerance)))
}

fn twenty_means() {
  var tape = Tape<F64>.new()
  kept = run_dense(edit tape, count => 1.0 / F64(count)).last_items(20)
  tape.collect(kept)
  check("21 steps and 210 links", steps_and_links(tape) == (21, 210))
}

fn two_exact_sums() {
  var tape = Tape<Residue>.new()
  kept = run_dense(edit tape, _ => Residue(1)).last_items(2)
  tape.collect(kept)
  check("3 steps and 3 links", steps_and_links(tape) == (3, 3))
  check(
    "512 and 1,024",
    kept.flat_map(value => tape.gradient(value)) == [Residue(512), Residue(1024)],
  )
}

table Case             | limit: Duration {
  filter               | 10s
  readings             | 10s
  chain_after_filter   | 10s
  ten_inputs_in_turn   | 10s
  chain_after_wide_sum | 10s
  two_means            | 10s
  two_means_with_width | 20s
  twenty_means         | 10s
  two_exact_sums       | 10s
}

fn main() {
  for case in Case.all {
    run_timed(case.name, case.limit, () => match case {
      :filter => filter()
      :readings => readings()
      :chain_after_filter => chain_after_filter()
      :ten_inputs_in_turn => ten_inputs_in_turn()
      :chain_after_wide_sum => chain_after_wide_sum()
      :two_means => two_means(0)
      :two_means_with_width => two_means(2)
      :twenty_means => twenty_means()
      :two_exact_sums => two_exact_sums()
    })
  }
}
