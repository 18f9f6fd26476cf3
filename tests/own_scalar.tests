// A program that imports the package can bring numbers of its own.

import tapes { Collection, Scalar, Tape }

data Modulo7 { value: Int }

fn Modulo7.new(n: Int) -> Modulo7 { Modulo7 { value: n.floor_mod(7) } }

Modulo7 is Scalar {
  fn from_int(n: Int) -> Modulo7 { Modulo7(n) }
  fn plus(self, other: Modulo7) -> Modulo7 { Modulo7(@value + other.value) }
  fn times(self, other: Modulo7) -> Modulo7 { Modulo7(@value * other.value) }
  fn negated(self) -> Modulo7 { Modulo7(-@value) }

  // The sixth power of any number but zero is 1, so its fifth is its inverse.
  fn over(self, divisor: Modulo7) -> Modulo7? {
    if divisor.value == 0 { none } else { Modulo7(@value * divisor.value.pow(5)) }
  }
}

test "integers modulo 7 are differentiated and collected, and can't be divided by zero" {
  var tape = Tape<Modulo7>.new()
  (x, y) = (tape.input(Modulo7(3)), tape.input(Modulo7(5)))
  quotient = tape.div(tape.mul(x, x), y)
  expect quotient.number == Modulo7(6)
  expect tape.gradient(quotient) == [Modulo7(4), Modulo7(3)]

  expect tape.collect([quotient]) == Collection { dropped: 0, folded: 1, links_removed: 2 }
  expect tape.gradient(quotient) == [Modulo7(4), Modulo7(3)]
  expect tape.div(x, tape.constant(Modulo7(7))) fails :division_by_zero
}
