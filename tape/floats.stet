// Records the functions that only floats have.

part of tapes

pub fn Tape.sqrt<N: Real>(edit self, x: Value<N>) -> Value<N> fails Problem {
  root = x.number.sqrt()
  @record_one(root, x, 0.5 / root)
}

pub fn Tape.pow<N: Real>(edit self, x: Value<N>, exponent: N) -> Value<N> fails Problem {
  power = x.number.pow(exponent)
  @record_one(power, x, N(power_slope(F64(x.number), F64(exponent), F64(power))))
}

// Returns the derivative of `power`, which is `base` to the `exponent`.
fn power_slope(base: F64, exponent: F64, power: F64) -> F64 {
  // The usual formula would give NaN for the slope of x^0 at 0.
  if exponent == 0.0 { return 0.0 }

  // It also goes wrong if only its power overflows, or if the exponent is too large to lower by 1.
  usual = exponent * base.pow(exponent - 1.0)
  is_sound = usual.is_finite() and exponent.abs() < F64(1 << 53)
  if is_sound or base == 0.0 or not power.is_finite() { usual } else { exponent * power / base }
}

pub fn Tape.exp<N: Real>(edit self, x: Value<N>) -> Value<N> fails Problem {
  power = x.number.exp()
  @record_one(power, x, power)
}

pub fn Tape.ln<N: Real>(edit self, x: Value<N>) -> Value<N> fails Problem {
  @record_one(x.number.ln(), x, 1.0 / x.number)
}

pub fn Tape.sin<N: Real>(edit self, x: Value<N>) -> Value<N> fails Problem {
  @record_one(sine(x.number), x, cosine(x.number))
}

pub fn Tape.cos<N: Real>(edit self, x: Value<N>) -> Value<N> fails Problem {
  @record_one(cosine(x.number), x, -sine(x.number))
}

// A float's plain `sin` and `cos` give NaN past 2^53.
fn sine<N: Real>(angle: N) -> N { N(F64(angle).sin_full_range()) }
fn cosine<N: Real>(angle: N) -> N { N(F64(angle).cos_full_range()) }
