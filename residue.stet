// The numbers of exact mode, which are the integers modulo a prime.

part proofs/residue

import ./scalar { Scalar }

// 2^61 is 1 modulo this prime, so a product is reduced by adding its high bits to its low ones.
pub const prime = (1 << 61) - 1

type Reduced = Int where 0 <= it < prime

pub data Residue { value: Reduced }

// Returns the remainder of any integer, including a negative one.
pub fn Residue.new(n: Int) -> Residue { Residue.from_int(n) }

Residue is Shown {
  fn text(self) -> Text { "{@value}" }
}

pub Residue is Scalar {
  spec fn is_exact() -> Bool { true }
  spec fn exact(self) -> Int { @value }

  fn from_int(n: Int) -> Residue {
    claim (n - result.value) % prime == 0

    Residue { value: n.floor_mod(prime) }
  }

  fn plus(self, other: Residue) -> Residue {
    claim result.value == (@value + other.value) % prime

    reduce_once(@value + other.value)
  }

  fn times(self, other: Residue) -> Residue {
    claim result.value == @value * other.value % prime

    multiply(self, other)
  }

  fn negated(self) -> Residue {
    claim (@value + result.value) % prime == 0

    reduce_once(prime - @value)
  }

  fn over(self, divisor: Residue) -> Residue? {
    claim (result is none) == (divisor.value == 0)
    claim if result is some(quotient) { quotient.value * divisor.value % prime == @value }

    if divisor.value == 0 { none } else { multiply(self, inverse(divisor)) }
  }
}

fn reduce_once(n: Int) -> Residue {
  require 0 <= n < 2 * prime

  Residue { value: if n >= prime { n - prime } else { n } }
}

fn multiply(a: Residue, b: Residue) -> Residue {
  claim result.value == a.value * b.value % prime

  product = i128(a.value) * i128(b.value)
  reduce_once(Int(product >> 61) + Int(product & prime))
}

// By Fermat's little theorem, this is n to the power of prime - 2.
fn inverse(n: Residue) -> Residue {
  claim if n.value != 0 { result.value * n.value % prime == 1 }

  proof if n.value != 0 { fermat(n.value) }

  raise(n, prime - 2)
}

spec fn power_mod(base: Int, exponent: Int) -> Int {
  opaque

  claim if base >= 0 { 0 <= result < prime }
  claim if exponent == 0 { result == 1 }

  base.power(exponent) % prime
}

fn raise(n: Residue, exponent: Reduced) -> Residue {
  claim result.value == power_mod(n.value, exponent)

  var power = Residue { value: 1 }, square = n, left: Int = exponent
  while left > 0 {
    invariant power.value * power_mod(square.value, left) % prime == power_mod(n.value, exponent)

    proof squaring(power.value, square.value, left)
    if left % 2 == 1 { power = multiply(power, square) }
    square = multiply(square, square)
    left /= 2
  }

  power
}

// These are the laws by which a fold regroups derivatives. Floats obey them only approximately.
pub proof fn regrouping_is_exact(a: Residue, b: Residue, c: Residue) {
  claim a.plus(b) == b.plus(a) and a.plus(b).plus(c) == a.plus(b.plus(c))
  claim a.times(b) == b.times(a) and a.times(b).times(c) == a.times(b.times(c))
  claim a.times(b.plus(c)) == a.times(b).plus(a.times(c))
}
