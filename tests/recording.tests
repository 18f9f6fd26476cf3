import tapes { Residue, Tape }

test "the four operations have their usual derivatives" {
  var tape = Tape<F64>.new()
  x = tape.input(6.0)
  y = tape.input(2.0)
  for (value, number, gradient) in [
    (tape.add(x, y), 8.0, [1.0, 1.0]),
    (tape.sub(x, y), 4.0, [1.0, -1.0]),
    (tape.mul(x, y), 12.0, [2.0, 6.0]),
    (tape.div(x, y), 3.0, [0.5, -1.5]),
    (tape.mul(x, tape.neg(x)), -36.0, [-12.0, 0.0]),
  ] {
    expect value.number == number and tape.gradient(value) == gradient
    expect tape.derivative(value, y) == gradient[1]
  }
}

test "constants take no room, and have a gradient of zero" {
  var tape = Tape<F64>.new()
  x = tape.input(5.0)
  six = tape.mul(tape.constant(2.0), tape.constant(3.0))
  expect six.number == 6.0 and tape.gradient(six) == [0.0]
  expect tape.gradient(tape.mul(six, x)) == [6.0]
  expect tape.step_count() == 2 and tape.link_count() == 1
}

test "an operation of the caller's own can have any number of operands" {
  var tape = Tape<F64>.new()
  xs = [1.0, 2.0, 3.0].map(number => tape.input(number))
  product = tape.record(6.0, [(xs[0], 6.0), (xs[1], 3.0), (xs[2], 2.0)])
  expect tape.gradient(product) == [6.0, 3.0, 2.0]
}

test "division by zero fails in exact mode, and is infinite with floats" {
  var exact = Tape<Residue>.new()
  zero = exact.input(Residue(0))
  expect exact.div(zero, zero) fails :division_by_zero
  expect exact.step_count() == 1

  var floats = Tape<F64>.new()
  expect floats.div(floats.input(1.0), floats.constant(0.0)).number == F64.infinity()
}

test "only an input can be differentiated by" {
  var tape = Tape<F64>.new()
  y = tape.neg(tape.input(1.0))
  expect tape.derivative(y, y) fails :not_an_input
  expect tape.derivative(y, tape.constant(1.0)) fails :not_an_input
}

test "a value that the tape never had is refused, and leaves no half step" {
  var other = Tape<F64>.new(), tape = Tape<F64>.new()
  far_input = [1.0, 2.0].map(number => other.input(number))[1]
  far_step = other.neg(far_input)
  x = tape.input(1.0)
  expect tape.add(x, each(far_input, far_step)) fails :not_on_tape
  expect tape.derivative(x, far_input) fails :not_on_tape
  expect tape.step_count() == 1 and tape.link_count() == 0
}
