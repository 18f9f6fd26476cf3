// Tries the operations on floats of every size. The expected slopes are worked out as logarithms,
// which can't overflow.

import tapes { Tape, Value }

// These are closest together around 1, and where floats underflow and overflow.
fn floats() -> List<F64> {
  var sizes: List<F64> = [1.0, 1.0 + F64.epsilon(), 2.0, 3.0, 9_007_199_254_740_992.0]
  for power in -1073..=1023 {
    spacing = if power.abs() > 1000 { 8 } else if power.abs() > 12 { 128 } else { 3 }
    if power % spacing == 0 { sizes.push(1.3.ldexp(power)) }
  }

  sizes + sizes.map(size => -size)
}

fn log_of(number: F64) -> F64 { number.abs().ln() }

// If a float can hold both the result and its slope, then the slope has to be right.
fn expect_slope(tape: Tape<F64>, y: Value<F64>, x: Value<F64>, sign: F64, log: F64) {
  if not (-708.0 < log_of(y.number) < 709.0 and -708.0 < log < 709.0) { return }
  slope = tape.derivative(y, x)
  expect slope.sign() == sign and log_of(slope).is_near(log, 1e-11)
}

test "a product or a quotient has its slopes, whatever the sizes of its operands" {
  for a in floats() {
    for b in floats() {
      var tape = Tape<F64>.new()
      (x, y) = (tape.input(a), tape.input(b))
      (product, quotient) = (tape.mul(x, y), tape.div(x, y))
      expect_slope(tape, product, x, b.sign(), log_of(b))
      expect_slope(tape, product, y, a.sign(), log_of(a))
      expect_slope(tape, quotient, x, b.sign(), -log_of(b))
      expect_slope(tape, quotient, y, -a.sign(), log_of(a) - 2.0 * log_of(b))
    }
  }
}

test "a power has its slope, whatever the sizes of its base and exponent" {
  for base in floats() {
    for exponent in floats() {
      var tape = Tape<F64>.new()
      x = tape.input(base)
      y = tape.pow(x, exponent)
      sign = exponent.sign() * y.number.sign() * base.sign()
      expect_slope(tape, y, x, sign, log_of(exponent) + (exponent - 1.0) * log_of(base))
    }
  }
}

test "the other functions have their slopes, whatever the size of their argument" {
  for at in floats() {
    var tape = Tape<F64>.new()
    x = tape.input(at)
    (root, log, power) = (tape.sqrt(x), tape.ln(x), tape.exp(x))
    expect_slope(tape, root, x, 1.0, log_of(0.5) - log_of(at) / 2.0)
    expect_slope(tape, log, x, 1.0, -log_of(at))
    expect_slope(tape, power, x, 1.0, at)

    (sine, cosine) = (tape.sin(x), tape.cos(x))
    expect sine.number.hypot(cosine.number).is_near(1.0, 1e-15)
    expect tape.gradient(sine) == [cosine.number] and tape.gradient(cosine) == [-sine.number]
  }
}
