import tapes { Collection, Tape, Value }

import /test/support/shapes { filter_round, new_inputs, total_size, weighted_sum_by }

test "abandoned steps are dropped, and a chain is folded into one link" {
  var tape = Tape<F64>.new()
  x = tape.input(3.0)
  square = tape.mul(x, x)
  _ = tape.sqrt(tape.sub(square, square))  // Its slope is infinite.
  y = tape.neg(tape.mul(square, x))
  expect tape.gradient(y) == [-27.0]
  expect tape.collect([y]) == Collection { dropped: 2, folded: 2, links_removed: 7 }
  expect tape.step_count() == 2 and tape.link_count() == 1
  expect tape.gradient(y) == [-27.0]
}

test "an empty tape can be collected" {
  var tape = Tape<F64>.new()
  expect tape.collect() == Collection { dropped: 0, folded: 0, links_removed: 0 }
}

test "inputs stay, even if nothing uses them or they were added late" {
  var tape = Tape<F64>.new()
  early = tape.input(2.0)
  _ = tape.neg(early)
  late = tape.input(5.0)
  tape.collect()
  expect tape.step_count() == 2
  expect tape.gradient(tape.mul(early, late)) == [5.0, 2.0]
}

test "a held value in the middle of a chain isn't folded" {
  var tape = Tape<F64>.new()
  x = tape.input(3.0)
  middle = tape.mul(x, x)
  end = tape.mul(middle, middle)
  tape.hold(middle)
  tape.collect([end, end, middle, x, tape.constant(1.0)])
  expect tape.step_count() == 3
  expect tape.gradient(middle) == [6.0] and tape.gradient(end) == [108.0]
}

test "a value stays until it's released as often as it was held" {
  var tape = Tape<F64>.new()
  y = tape.neg(tape.input(1.0))
  tape.hold(y)
  tape.hold(y)
  tape.release(y)
  tape.collect()
  tape.release(y)
  expect tape.gradient(y) == [-1.0]
  expect tape.release(y) fails :not_held
  tape.collect()
  expect tape.gradient(y) fails :not_on_tape
}

test "a collected value isn't mistaken for the step that takes its place" {
  var tape = Tape<F64>.new()
  x = tape.input(3.0)
  gone = tape.neg(x)
  tape.collect()
  fresh = tape.mul(x, x)
  expect tape.gradient(gone) fails :not_on_tape
  expect tape.add(fresh, gone) fails :not_on_tape
  expect tape.hold(gone) fails :not_on_tape
  expect tape.collect([gone]) fails :not_on_tape
  expect tape.gradient(fresh) == [6.0] and tape.link_count() == 2
}

test "a long iteration never gets min_size past its compact form" {
  var tape = Tape<F64>.new(), x = tape.input(0.0)
  step = tape.input(1.0)
  for _ in 0..1000 {
    x = tape.add(x, step)
    tape.collect_if_due([x], min_size: 50)
    expect total_size(tape) < 5 + 50  // That has three steps and two links.
  }

  expect tape.gradient(x) == [1.0, 1000.0]
}

test "a tape that can't shrink is collected less and less often" {
  var tape = Tape<F64>.new(), x = tape.input(1.0), due_at = List<Int>()
  for count in 1..=100 {
    x = tape.neg(x)
    tape.hold(x)
    if tape.collect_if_due(min_size: 10) is not none { due_at.push(count) }
  }

  // A round records a step and a link, and each wait is as long as there are names to go over.
  expect due_at == [5, 11, 17, 26, 40, 61, 92]
}

// What an entry of a list to keep may be, besides the loop's own value.
type Entry = repeat | input | constant | new_value

fn list_of(edit tape: Tape<F64>, entries: [Entry]) -> List<Value<F64>> {
  input = tape.input(1.0)
  repeated = tape.neg(input)
  entries.map(entry => match entry {
    :repeat => repeated
    :input => input
    :constant => tape.constant(1.0)
    :new_value => tape.neg(input)
  })
}

test "a loop goes through no more entries than it records, and its tape fits its list" (
  entries: List<Entry>,
  min_size: u8,
) {
  var tape = Tape<F64>.new(), keep = list_of(edit tape, entries) + [tape.input(1.0)]
  var recorded = total_size(tape), gone_through = 0
  limit = recorded + 2 + max(Int(min_size), 3 * keep.size + 3)
  for _ in 0..300 {
    keep[entries.size] = tape.neg(keep[entries.size])
    recorded += 2
    if tape.collect_if_due(keep, min_size: min_size) is not none { gone_through += keep.size }
    expect gone_through <= recorded
    expect total_size(tape) <= limit
  }
}

test "only a list that's longer than min_size puts a collection off" {
  var tape = Tape<F64>.new(), x = tape.input(1.0), due_at = List<Int>()
  length = each(1, 20, 21)
  tape.collect(List.filled(1000, x))  // An earlier list has no say.
  for count in 1..=35 {
    x = tape.neg(x)
    if tape.collect_if_due(List.filled(length, x), min_size: 20) is not none { due_at.push(count) }
  }

  expect due_at == if length <= 20 { [10, 20, 30] } else { [11, 22, 33] }
}

test "a value that isn't on the tape is only refused once a collection is due" {
  var tape = Tape<F64>.new(), other = Tape<F64>.new(), x = tape.input(1.0)
  collected = tape.neg(x)
  tape.collect()
  unusable = each(collected, other.input(1.0))
  for _ in 0..4 {
    x = tape.neg(x)
    expect tape.collect_if_due([x, unusable], min_size: 10) is none
  }

  x = tape.neg(x)
  expect tape.collect_if_due([x, unusable], min_size: 10) fails :not_on_tape
  expect tape.step_count() == 6 and tape.link_count() == 5

  report = tape.collect_if_due([x], min_size: 10)
  expect report == Collection { dropped: 0, folded: 4, links_removed: 4 }
  expect tape.gradient(x) == [-1.0]
}

test "trials that were taken back don't bring a collection forward, even with a long list" {
  var tape = Tape<F64>.new(), x = tape.input(1.0), due_at = List<Int>()
  for round in 1..=50 {
    mark = tape.mark()
    for _ in 0..100 { _ = tape.neg(x) }
    tape.rewind(mark)
    x = tape.neg(x)
    report = tape.collect_if_due(List.filled(30, x), width: 1, min_size: 10)
    if report is not none { due_at.push(round) }
  }

  expect due_at == [15, 30, 45]
  expect tape.step_count() == 7 and tape.link_count() == 6
  expect tape.gradient(x) == [1.0]
}

// Each of three values depends on all three of the last round's, so folding one would add links.
fn coupled_round(edit tape: Tape<F64>, xs: [Value<F64>]) -> List<Value<F64>> {
  List.filled_by(3, _ => weighted_sum_by(edit tape, xs, i => [0.5, 0.25, 0.25][i]))
}

test "steps that earlier collections couldn't fold go once they can" {
  var tape = Tape<F64>.new(), xs = new_inputs(edit tape, 3)
  for _ in 0..40 {
    xs = coupled_round(edit tape, xs)
    expect tape.collect(xs).folded == 0
  }

  // With one value left, each step has just one user in its turn, all the way back to the inputs.
  expect tape.collect([xs[0]]) == Collection { dropped: 2, folded: 117, links_removed: 357 }
  expect tape.gradient(xs[0]) == [0.5, 0.25, 0.25]
}

test "steps that earlier collections kept are dropped once they're abandoned" {
  var tape = Tape<F64>.new(), xs = new_inputs(edit tape, 3)
  for _ in 0..40 {
    xs = coupled_round(edit tape, xs)
    tape.collect(xs)
  }

  expect tape.collect() == Collection { dropped: 120, folded: 0, links_removed: 360 }
}

test "each fold of a recurrence makes the next possible, until a round whose values are held" {
  var tape = Tape<F64>.new(), xs = [tape.constant(0.0); 3]
  is_held = each(false, true)
  for round in 1..=100 {
    xs = filter_round(edit tape, xs, tape.input(1.0), [0.25, 0.25, 0.25, 1.0])
    if is_held and round == 10 {
      for x in xs { tape.hold(x) }
    }
  }

  // Only the earliest unnamed step can ever be folded, and it has a link from each input so far.
  expect tape.collect(xs).folded == if is_held { 7 } else { 97 }
}

test "keeping a copy's later value doesn't disturb the input that has its place on the original" {
  var tape = Tape<F64>.new(), other = copy tape
  foreign = other.neg(other.neg(other.input(1.0)))
  early = tape.input(2.0)
  _ = tape.neg(early)
  late = tape.input(5.0)
  tape.collect([foreign])
  expect tape.step_count() == 2
  expect tape.gradient(tape.mul(early, late)) == [5.0, 2.0]
}
