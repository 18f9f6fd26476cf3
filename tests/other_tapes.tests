import tapes { Residue, Tape, Value }

import /test/support/shapes { total_size }

test "another tape's input and step are refused, and leave this tape as it was" {
  var a = Tape<F64>.new(), b = Tape<F64>.new()
  x = a.input(3.0)
  square = a.mul(x, x)
  t = b.input(10.0)
  sine = b.sin(t)
  b.hold(sine)

  expect b.gradient(square) fails :not_on_tape
  expect b.gradient(x) fails :not_on_tape
  expect b.derivative(sine, x) fails :not_on_tape
  expect b.add(sine, square) fails :not_on_tape
  expect b.sin(x) fails :not_on_tape
  expect b.hold(square) fails :not_on_tape
  expect b.hold(x) fails :not_on_tape
  expect b.release(square) fails :not_on_tape
  expect b.release(x) fails :not_on_tape
  expect b.collect([square]) fails :not_on_tape
  expect b.folds_exactly([x]) fails :not_on_tape
  expect b.step_count() == 2 and b.link_count() == 1

  b.collect()
  expect b.gradient(sine) == [t.number.cos()]
  expect b.gradient(b.mul(t, a.constant(2.0))) == [2.0]
}

test "tapes that recorded just the same are told apart, and a copy knows its original's values" {
  runs = List.filled_by(2, _ => {
    var tape = Tape<Residue>.new()
    x = tape.input(Residue(3))
    square = tape.mul(x, x)
    (tape, square)
  })

  for i, (tape, square) in runs {
    expect tape.gradient(square) == [Residue(6)]
    expect tape.gradient(runs[1 - i].1) fails :not_on_tape
  }

  duplicate = copy runs[0].0
  expect duplicate.gradient(runs[0].1) == [Residue(6)]
  expect duplicate.gradient(runs[1].1) fails :not_on_tape
}

// What a tape has been through.
type Event = input | negation | hold | collection

// Returns a tape with this history, and all that it made, including what has been collected.
fn tape_after(history: [Event]) -> (Tape<F64>, List<Value<F64>>) {
  var tape = Tape<F64>.new(), made: List<Value<F64>> = [tape.input(1.0)]
  for event in history {
    last = made[made.size - 1]
    match event {
      :input => made.push(tape.input(1.0))
      :negation => made.push(tape.neg(last))
      :hold => tape.hold(last)
      :collection => tape.collect([last])
    }
  }

  (tape, made)
}

// Every call that takes a value, with `other` in each place where one goes.
fn expect_refused(edit tape: Tape<F64>, own: Value<F64>, other: Value<F64>) {
  for (a, b) in [(own, other), (other, own), (tape.constant(2.0), other)] {
    expect tape.add(a, b) fails :not_on_tape
    expect tape.sub(a, b) fails :not_on_tape
    expect tape.mul(a, b) fails :not_on_tape
    expect tape.div(a, b) fails :not_on_tape
    expect tape.record(1.0, [(a, 1.0), (b, 1.0)]) fails :not_on_tape
    expect tape.collect([a, b]) fails :not_on_tape
    expect tape.folds_exactly([a, b]) fails :not_on_tape
  }

  expect tape.neg(other) fails :not_on_tape
  expect tape.sqrt(other) fails :not_on_tape
  expect tape.pow(other, 0.0) fails :not_on_tape
  expect tape.exp(other) fails :not_on_tape
  expect tape.ln(other) fails :not_on_tape
  expect tape.sin(other) fails :not_on_tape
  expect tape.cos(other) fails :not_on_tape
  expect tape.gradient(other) fails :not_on_tape
  expect tape.derivative(other, own) fails :not_on_tape
  expect tape.derivative(own, other) fails :not_on_tape
  expect tape.hold(other) fails :not_on_tape
  expect tape.release(other) fails :not_on_tape
  expect tape.collect_if_due([other], min_size: 0) fails :not_on_tape
}

test "every call refuses all of another tape's values, whatever the two have been through" (
  history: List<Event>,
  other_history: List<Event>,
) {
  var (tape, made) = tape_after(history)

  // After one collection, doubling the tape is enough to make the next due.
  if history.has(:collection) {
    _ = tape.record(1.0, List.filled(total_size(tape), (made[0], 1.0)))
  }

  before = copy tape
  for other in tape_after(history).1 + tape_after(other_history).1 {
    expect_refused(edit tape, made[0], other)
    expect tape == before
  }
}
