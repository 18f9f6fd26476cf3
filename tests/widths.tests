// Which groups a collection folds when it's given a width. test/systems.stet has the long runs.

import tapes { Collection, Residue, Tape, Value }

import /test/support/shapes { new_inputs, steps_and_links, weighted_sum_by }

type Number = Value<Residue>

// In each round, every value depends on all of the last round's.
fn couple(edit tape: Tape<Residue>, start: [Number], rounds: Int) -> List<Number> {
  var xs = copy start
  for _ in 0..rounds {
    xs = List.filled_by(xs.size, k => weighted_sum_by(edit tape, xs, i => Residue(1 + i * k)))
  }

  xs
}

// Four results that depend on the inputs through two steps.
fn bottleneck(edit tape: Tape<Residue>, input_count: Int) -> List<Number> {
  xs = new_inputs(edit tape, input_count)
  middle = [
    weighted_sum_by(edit tape, xs, _ => Residue(1)),
    weighted_sum_by(edit tape, xs, i => Residue(i + 1)),
  ]
  List.filled_by(4, k => weighted_sum_by(edit tape, middle, i => Residue([1, k + 1][i])))
}

test "a group is folded on a tie, if the width covers its part" {
  var tape = Tape<Residue>.new()
  kept = bottleneck(edit tape, 4)
  width = each(0, 4, Int.max_value())
  tape.collect(kept, width)
  expect steps_and_links(tape) == if width == 0 { (10, 16) } else { (8, 16) }
  expect tape.gradient(kept[3]) == [5, 9, 13, 17].map(n => Residue(n))
}

test "a value counts once toward the width, and inputs and constants don't count" {
  var tape = Tape<Residue>.new()
  kept = bottleneck(edit tape, 4)
  tape.hold(kept[0])
  tape.collect(kept + kept + [tape.input(Residue(1)), tape.constant(Residue(1))], width: 4)
  expect steps_and_links(tape) == (9, 16)
}

test "a group that would add links is left, whatever another part saves" {
  var tape = Tape<Residue>.new()
  kept = bottleneck(edit tape, 5)
  width = each(0, 1, 3, 4, 5, 1_000_000_000)
  tape.collect(kept, width)
  expect steps_and_links(tape) == (11, 18)

  tape.collect(kept + couple(edit tape, new_inputs(edit tape, 3), 20), max(width, 3))
  expect steps_and_links(tape) == (11 + 6, 18 + 9)
}

test "a part that would gain just one link is left, and doesn't stop another from being folded" {
  var tape = Tape<F64>.new(), kept = List<Value<F64>>()
  for (input_count, result_count) in [(7, 3), (4, 4)] {
    var layer = new_inputs(edit tape, input_count)
    for size in [2, result_count] {
      sum = layer.sum(value => value.number)
      layer = List.filled_by(size, _ => tape.record(sum, layer.map(value => (value, 1.0))))
    }

    kept.append(layer)
  }

  expect tape.collect(kept, width: 4) == Collection { dropped: 0, folded: 2, links_removed: 0 }
  expect steps_and_links(tape) == (20, 36)
  expect tape.gradient(kept[0]) == List.filled(7, 2.0) + List.filled(4, 0.0)
}

test "a width doesn't spend the links that single folds would save" {
  var tape = Tape<Residue>.new(), sum = tape.input(Residue(1))
  for input in new_inputs(edit tape, 49) { sum = tape.add(sum, input) }
  for _ in 0..100 { sum = tape.neg(sum) }
  kept = [2, 3, 4].map(n => tape.mul(tape.constant(Residue(n)), sum))
  expect tape.link_count() == 201
  tape.collect(kept, each(0, 1, 2, 3, 4, 1_000_000_000))
  expect tape.link_count() == 53
}

test "a width folds what earlier collections left, though nothing has changed since" {
  var tape = Tape<Residue>.new()
  kept = couple(edit tape, new_inputs(edit tape, 4), 100)
  expect tape.collect(kept, each(0, 1)).folded == 0
  expect tape.collect(kept, width: 4) == Collection { dropped: 0, folded: 396, links_removed: 1584 }
}

test "a part is folded once it's no longer joined to a wide one" {
  var tape = Tape<Residue>.new()
  shared = new_inputs(edit tape, 20)
  kept = couple(edit tape, shared[..3], 50) + couple(edit tape, shared, 3)
  tape.collect(kept + [tape.add(kept[0], kept[3])])
  expect tape.collect(kept, width: 3) == Collection { dropped: 1, folded: 147, links_removed: 443 }
}

test "with a width, a collected value is refused, and the call changes nothing" {
  var tape = Tape<Residue>.new()
  gone = couple(edit tape, new_inputs(edit tape, 3), 5)
  kept = couple(edit tape, gone, 5)
  tape.collect(kept, width: 3)
  later = couple(edit tape, kept, 5)
  expect tape.gradient(gone[0]) fails :not_on_tape
  expect tape.collect(later + gone, width: 3) fails :not_on_tape
  expect tape.collect_if_due(later + gone, width: 3, min_size: 0) fails :not_on_tape
  expect steps_and_links(tape) == (21, 54)
}

test "a tape with nothing calculated can be collected with a width" {
  var tape = Tape<Residue>.new()
  kept = new_inputs(edit tape, each(0, 2))
  expect tape.collect(kept, width: 3) == Collection { dropped: 0, folded: 0, links_removed: 0 }
}

test "a group leaves a link wherever it had a path, even if the slopes are zero" {
  var tape = Tape<Residue>.new(), xs = new_inputs(edit tape, 3)
  for _ in 0..5 {
    xs = List.filled_by(3, _ => weighted_sum_by(edit tape, xs, _ => Residue(0)))
  }

  tape.collect(xs, width: 3)
  expect steps_and_links(tape) == (6, 9)
}

test "an infinite or NaN slope in a group only reaches the derivatives with a path through it" {
  var tape = Tape<F64>.new(), xs = new_inputs(edit tape, 3)
  (extra, slope) = (tape.input(1.0), each(F64.infinity(), 0.0 / 0.0))
  var total = tape.constant(0.0)
  for _ in 0..5 {
    xs = List.filled_by(3, _ => tape.record(1.0, xs.map(x => (x, 1.0))))
    total = tape.record(1.0, [(total, 1.0), (xs[0], 1.0), (tape.neg(extra), slope)])
  }

  tape.collect(xs + [total], width: 4)
  expect tape.step_count() == 8 and tape.link_count() == 14
  expect tape.gradient(xs[0]) == [81.0, 81.0, 81.0, 0.0]
  expect tape.gradient(total)[..3] == [121.0, 121.0, 121.0]
  expect not tape.derivative(total, extra).is_finite()
}

test "a loop grows with the values that are held on the way, and not with the rounds between them" {
  (rounds, width, min_size) = (each(5, 100), each(3, 1000), each(0, 300, 100_000))
  var tape = Tape<Residue>.new(), xs = new_inputs(edit tape, 3)
  for _ in 0..40 {
    for _ in 0..rounds {
      xs = couple(edit tape, xs, 1)
      tape.collect_if_due(xs, width, min_size)
    }

    tape.hold(xs[0])
  }

  tape.collect(xs, width)
  expect tape.step_count() <= 40 * 4 and tape.link_count() <= 40 * 12
}

// Returns the negations of a long chain after which a call collects.
fn due_at(
  collect_if_due: fn(edit Tape<Residue>, Number) -> Collection? fails tapes.Problem,
) -> List<Int> {
  var tape = Tape<Residue>.new(), x = tape.input(Residue(1)), counts = List<Int>()
  for count in 1..=10_000 {
    x = tape.neg(x)
    if collect_if_due(edit tape, x) is not none { counts.push(count) }
  }

  counts
}

test "a bare number after the list is the width, and min_size comes after that" {
  expect due_at((edit tape, x) => tape.collect_if_due([x], 3)) == [4096, 8192]
  expect due_at((edit tape, x) => tape.collect_if_due([x], width: 3)) == [4096, 8192]

  sooner: List<Int> = [2500, 5000, 7500, 10_000]
  expect due_at((edit tape, x) => tape.collect_if_due([x], min_size: 5000)) == sooner
  expect due_at((edit tape, x) => tape.collect_if_due([x], 3, 5000)) == sooner
}
