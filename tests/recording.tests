import tapes { Residue, Tape, Value }

test "the four operations have their usual derivatives" {
  var tape = Tape<F64>.new()
  x = tape.input(6.0)
  y = tape.input(2.0)
  for (value, number, gradient) in [
    (tape.add(x, y), 8.0, [1.0, 1.0]),
    (tape.sub(x, y), 4.0, [1.0, -1.0]),
    (tape.mul(x, y), 12.0, [2.0, 6.0]),
    (tape.div(x, y), 3.0, [0.5, -1.5]),
    (tape.mul(x, tape.neg(x)), -36.0, [-12.0, 0.0]),
  ] {
    expect value.number == number and tape.gradient(value) == gradient
    expect tape.derivative(value, y) == gradient[1]
  }
}

test "constants take no room, and have a gradient of zero" {
  var tape = Tape<F64>.new()
  x = tape.input(5.0)
  six = tape.mul(tape.constant(2.0), tape.constant(3.0))
  expect six.number == 6.0 and tape.gradient(six) == [0.0]
  expect tape.gradient(tape.mul(six, x)) == [6.0]
  expect tape.step_count() == 2 and tape.link_count() == 1
}

test "an operation of the caller's own can have any number of operands" {
  var tape = Tape<F64>.new()
  xs = [1.0, 2.0, 3.0].map(number => tape.input(number))
  product = tape.record(6.0, [(xs[0], 6.0), (xs[1], 3.0), (xs[2], 2.0)])
  expect tape.gradient(product) == [6.0, 3.0, 2.0]
}

test "division by zero fails in exact mode, and is infinite with floats" {
  var exact = Tape<Residue>.new()
  zero = exact.input(Residue(0))
  expect exact.div(zero, zero) fails :division_by_zero
  expect exact.step_count() == 1

  var floats = Tape<F64>.new()
  expect floats.div(floats.input(1.0), floats.constant(0.0)).number == F64.infinity()
}

test "only an input can be differentiated by" {
  var tape = Tape<F64>.new()
  y = tape.neg(tape.input(1.0))
  expect tape.derivative(y, y) fails :not_an_input
  expect tape.derivative(y, tape.constant(1.0)) fails :not_an_input
}

test "a value that the tape never had is refused, and leaves no half step" {
  var tape = Tape<F64>.new(), other = if each(false, true) { copy tape } else { Tape<F64>.new() }
  far_input = [1.0, 2.0].map(number => other.input(number))[1]
  far_step = other.neg(far_input)
  x = tape.input(1.0)
  expect tape.add(x, each(far_input, far_step)) fails :not_on_tape
  expect tape.derivative(x, far_input) fails :not_on_tape
  expect tape.step_count() == 1 and tape.link_count() == 0
}

type Function = sqrt | pow | exp | ln | sin | cos

fn apply(edit tape: Tape<F64>, function: Function, x: Value<F64>) -> Value<F64> {
  match function {
    :sqrt => tape.sqrt(x)
    :pow => tape.pow(x, 2.5)
    :exp => tape.exp(x)
    :ln => tape.ln(x)
    :sin => tape.sin(x)
    :cos => tape.cos(x)
  }
}

test "each function of floats has the slope that a finite difference gives" {
  var tape = Tape<F64>.new()
  function = each(Function.all)
  at = each(0.25, 1.0, 3.0)
  above = apply(edit tape, function, tape.constant(at + 1e-6)).number
  below = apply(edit tape, function, tape.constant(at - 1e-6)).number
  x = tape.input(at)
  y = apply(edit tape, function, x)
  expect (tape.derivative(y, x) - (above - below) / 2e-6).abs() < 1e-7
}

test "each function of floats gives its own result" {
  var tape = Tape<F64>.new()
  x = tape.input(4.0)
  four = x.number
  results = Function.all.map(function => apply(edit tape, function, x).number)
  expect results == [2.0, 32.0, four.exp(), four.ln(), four.sin(), four.cos()]
}

test "a huge angle has a sine and a cosine, and so do their slopes" {
  var tape = Tape<F64>.new()
  x = tape.input(1e22)
  (sine, cosine) = (-0.8522008497671888, 0.5232147853951389)
  expect tape.sin(x).number.is_near(sine, 1e-15) and tape.cos(x).number.is_near(cosine, 1e-15)
  expect tape.derivative(tape.sin(x), x).is_near(cosine, 1e-15)
  expect tape.derivative(tape.cos(x), x).is_near(-sine, 1e-15)
}

test "a logarithm has a slope below zero, and the infinite slopes at -0.0 are negative" {
  var tape = Tape<F64>.new()
  (negative, zero) = (tape.input(-2.0), tape.input(-0.0))
  values = [tape.ln(negative), tape.ln(zero), tape.sqrt(zero)]
  expect values[0].number.is_nan()
  if each(false, true) { tape.collect(values) }
  expect tape.gradient(values[0]) == [-0.5, 0.0]
  for value in values[1..] { expect tape.gradient(value) == [0.0, -F64.infinity()] }
}

test "a power of zero is flat, even at zero" {
  var tape = Tape<F64>.new()
  one = tape.pow(tape.input(0.0), 0.0)
  expect one.number == 1.0 and tape.gradient(one) == [0.0]
}

test "a power has the slope that a finite difference gives, whatever its exponent" {
  var tape = Tape<F64>.new()
  exponent = each(-3.0, -2.5, -1.0, -0.5, 0.0, 0.5, 1.0, 2.0, 3.0)
  at = each(0.5, 1.0, 3.0)
  x = tape.input(at)
  y = tape.pow(x, exponent)
  difference = (at + 1e-6).pow(exponent) - (at - 1e-6).pow(exponent)
  expect y.number == at.pow(exponent)
  expect (tape.derivative(y, x) - difference / 2e-6).abs() < 1e-7
}

test "a whole power of zero or a negative number has its usual slope" {
  var tape = Tape<F64>.new()
  for (at, exponent, number, slope) in [
    (-2.0, -2.0, 0.25, 0.25),
    (-2.0, -1.0, -0.5, -0.25),
    (-2.0, 3.0, -8.0, 12.0),
    (0.0, -1.0, F64.infinity(), -F64.infinity()),
    (0.0, 1.0, 0.0, 1.0),
    (0.0, 2.0, 0.0, 0.0),
  ] {
    x = tape.input(at)
    y = tape.pow(x, exponent)
    expect y.number == number and tape.derivative(y, x) == slope
  }
}

test "a tiny divisor or base has a finite slope, if that fits in a float" {
  var tape = Tape<F64>.new()
  x = tape.input(1e-310)
  expect tape.derivative(tape.div(tape.constant(0.0), x), x) == 0.0
  expect tape.derivative(tape.div(tape.constant(1e-313), x), x).is_near(-1e307, 1e298)
  expect tape.derivative(tape.pow(x, 0.001), x).is_near(4.897788193684e306, 1e297)
}

test "a huge even power falls where its base is negative" {
  var tape = Tape<F64>.new()
  x = tape.input(-1.0)
  expect tape.derivative(tape.pow(x, 1e16), x) == -1e16
}
