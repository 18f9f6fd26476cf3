// Differentiates a long run of the logistic map, x -> rate * x * (1 - x), with respect to its rate.
// For a rate of 5/2, x settles at 1 - 1/rate, so the derivative should come to 1/rate^2, or 0.16.

import tapes { Residue, Scalar, Tape, Value }

fn next<N: Scalar>(edit tape: Tape<N>, rate: Value<N>, x: Value<N>) -> Value<N> {
  one = tape.constant(N.from_int(1))
  tape.mul(tape.mul(rate, x), tape.sub(one, x))
}

fn with_floats(rounds: Int) {
  var tape = Tape<F64>.new()
  rate = tape.input(2.5)
  var x = tape.input(0.3), peak = 0
  for _ in 0..rounds {
    x = next(edit tape, rate, x)
    peak = max(peak, tape.step_count())

    // x is the only calculated value that's still needed.
    tape.collect_if_due([x])
  }

  slope = tape.derivative(x, rate)
  Console.print(
    "After {rounds} rounds, x = {x.number.to_fixed(6)} and dx/drate = {slope.to_fixed(6)}."
  )
  Console.print("The tape never had more than {peak} steps.")
}

fn exactly(rounds: Int) {
  var tape = Tape<Residue>.new()
  rate = tape.input(Residue(5))
  var x = tape.input(Residue(3))
  for _ in 0..rounds { x = next(edit tape, rate, x) }
  _ = tape.mul(x, x)  // This is abandoned.

  Console.print("In exact mode, {tape.step_count()} steps give the gradient {tape.gradient(x)}.")
  report = tape.collect([x])
  Console.print("A collection drops {report.dropped} and folds {report.folded}.")
  Console.print("The {tape.step_count()} that are left give the gradient {tape.gradient(x)}.")
}

fn main() {
  with_floats(100_000)
  exactly(1000)
}
