// The arithmetic that a tape needs from its numbers.

// Folding regroups sums and products, so it's exact only where they associate and distribute.
pub trait Scalar: Plain {
  from_int(n: Int) -> Self uses nothing
  plus(self, other: Self) -> Self uses nothing
  times(self, other: Self) -> Self uses nothing
  negated(self) -> Self uses nothing

  // Returns none if the type has no number for the quotient.
  over(self, divisor: Self) -> Self? uses nothing
}

// The floats, which also have roots, logarithms and sines.
pub trait Real: Scalar + Float + Ordered {}

pub F64 is Real

pub F64 is Scalar {
  fn from_int(n: Int) -> F64 { F64(n) }
  fn plus(self, other: F64) -> F64 { self + other }
  fn times(self, other: F64) -> F64 { self * other }
  fn negated(self) -> F64 { -self }
  fn over(self, divisor: F64) -> F64? { self / divisor }
}
