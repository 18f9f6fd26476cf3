// The arithmetic that a tape needs from its numbers.

import ./proofs/linear { congruent }

// Folding regroups sums and products, so it's exact only where they associate and distribute.
pub trait Scalar: Plain {
  // Proofs see a number of exact mode as an integer modulo the prime. They see any other as zero,
  // so they say nothing about its arithmetic.
  spec is_exact() -> Bool { false }
  spec exact(self) -> Int { 0 }

  from_int(n: Int) -> Self uses nothing
    claim if Self.is_exact() { congruent(result.exact(), n) }

  plus(self, other: Self) -> Self uses nothing
    claim congruent(result.exact(), @exact() + other.exact())

  times(self, other: Self) -> Self uses nothing
    claim congruent(result.exact(), @exact() * other.exact())

  negated(self) -> Self uses nothing

  // Returns none if the type has no number for the quotient.
  over(self, divisor: Self) -> Self? uses nothing
}

// The floats, which also have roots, logarithms and sines.
pub trait Real: Scalar + Float + Ordered {}

pub F64 is Real

pub F64 is Scalar {
  fn from_int(n: Int) -> F64 { F64(n) }
  fn plus(self, other: F64) -> F64 { self + other }
  fn times(self, other: F64) -> F64 { self * other }
  fn negated(self) -> F64 { -self }
  fn over(self, divisor: F64) -> F64? { self / divisor }
}
