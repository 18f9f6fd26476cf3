// Collects long runs of systems of several variables, with a width. Only a built program shows how
// long that takes.

import tapes { Collection, Residue, Scalar, Tape, Value }

import ../support/checks { are_near, check, run_timed }
import ../support/shapes { steps_and_links, total_size }

type Number = Value<F64>

const tolerance = 1e-8

fn fraction<N: Scalar>(edit tape: Tape<N>, top: Int, bottom: Int = 1) -> Value<N> {
  tape.div(tape.constant(N.from_int(top)), tape.constant(N.from_int(bottom)))
}

type Lorenz<N: Scalar> { state: [Value<N>; 3], rho: Value<N>, constants: [Value<N>; 3] }

fn Lorenz.new(edit tape: Tape<N>) -> Lorenz<N> {
  one = N.from_int(1)
  Lorenz {
    state: [tape.input(one), tape.input(one), tape.input(one)],
    rho: tape.input(N.from_int(10)),
    constants: [fraction(edit tape, 10), fraction(edit tape, 8, 3), fraction(edit tape, 1, 1000)],
  }
}

fn Lorenz.advance(edit self, edit tape: Tape<N>) {
  [x, y, z] = @state
  [sigma, beta, dt] = @constants
  dx = tape.mul(sigma, tape.sub(y, x))
  dy = tape.sub(tape.mul(x, tape.sub(@rho, z)), y)
  dz = tape.sub(tape.mul(x, y), tape.mul(beta, z))
  @state = [
    tape.add(x, tape.mul(dt, dx)),
    tape.add(y, tape.mul(dt, dy)),
    tape.add(z, tape.mul(dt, dz)),
  ]
}

// Returns the most steps and links that the tape had.
fn Lorenz.run(edit self, edit tape: Tape<N>, rounds: Int, carried: Int) -> ignorable Int {
  var peak = 0
  for _ in 0..rounds {
    @advance(edit tape)
    peak = max(peak, total_size(tape))
    tape.collect_if_due(@state, carried)  // A bare number is the width.
  }

  peak
}

fn lorenz(width: Int) {
  var tape = Tape<F64>.new(), system = Lorenz.new(edit tape)
  check("at most 20,000 steps and links", system.run(edit tape, 1_000_000, width) <= 20_000)
  tape.collect(system.state, width)
  check("7 steps and 12 links", steps_and_links(tape) == (7, 12))
  check(
    "x's derivative",
    are_near([tape.derivative(system.state[0], system.rho)], [0.272165527], tolerance),
  )
}

fn late_width<N: Scalar>(passes_check: fn(Tape<N>, [Value<N>]) -> Bool fails tapes.Problem) {
  var tape = Tape<N>.new(), system = Lorenz.new(edit tape)
  system.run(edit tape, 100_000, 0)
  tape.collect(system.state)
  check("300,004 steps and 900,000 links", steps_and_links(tape) == (300_004, 900_000))
  check("exact folds", passes_check(tape, system.state))
  expected = Collection { dropped: 0, folded: 299_997, links_removed: 899_988 }
  check("the counts", tape.collect(system.state, width: 3) == expected)
}

fn keeps_gradients(tape: Tape<Residue>, state: [Value<Residue>]) -> Bool {
  var collected = copy tape
  collected.collect(state, width: 3)
  state.map(value => collected.gradient(value)) == state.map(value => tape.gradient(value))
}

fn readings(width: Int) {
  var tape = Tape<F64>.new(), system = Lorenz.new(edit tape), held = List<Number>()
  for _ in 0..1000 {
    system.run(edit tape, 1000, width)
    tape.hold(system.state[0])
    held.push(system.state[0])
  }

  tape.collect(system.state, width)
  check("a bounded size", tape.step_count() <= 10_000 and tape.link_count() <= 50_000)
  expected = [-0.239877746, -0.430308885, 0.310778751, -0.475060011]
  check("the first reading's gradient", are_near(tape.gradient(held[0]), expected, tolerance))
}

fn orbit_rates(edit tape: Tape<F64>, state: [Number], mu: Number) -> List<Number> {
  (x, y) = (state[0], state[1])
  r = tape.sqrt(tape.add(tape.mul(x, x), tape.mul(y, y)))
  pull = tape.div(tape.neg(mu), tape.pow(r, 3.0))
  [state[2], state[3], tape.mul(pull, x), tape.mul(pull, y)]
}

fn moved(edit tape: Tape<F64>, state: [Number], rates: [Number], time: F64) -> List<Number> {
  List.filled_by(state.size, i => tape.add(state[i], tape.mul(tape.constant(time), rates[i])))
}

fn orbit() {
  var tape = Tape<F64>.new(), state = [1.0, 0.0, 0.0, 1.0].map(number => tape.input(number))
  (mu, dt) = (tape.input(1.0), 0.001)
  for _ in 0..10_000 {
    k1 = orbit_rates(edit tape, state, mu)
    k2 = orbit_rates(edit tape, moved(edit tape, state, k1, dt / 2.0), mu)
    k3 = orbit_rates(edit tape, moved(edit tape, state, k2, dt / 2.0), mu)
    k4 = orbit_rates(edit tape, moved(edit tape, state, k3, dt), mu)
    for (rates, divisor) in [(k1, 6.0), (k2, 3.0), (k3, 3.0), (k4, 6.0)] {
      state = moved(edit tape, state, rates, dt / divisor)
    }

    tape.collect_if_due(state, width: 4)
  }

  tape.collect(state, width: 4)
  check("9 steps and 20 links", steps_and_links(tape) == (9, 20))
  expected = [-19.294735354, -1.000493736, -1.544514847, -20.590694323, 13.015452716]
  check("x's gradient", are_near(tape.gradient(state[0]), expected, tolerance))
}

fn sums(width: Int) {
  var tape = Tape<F64>.new(), totals = [tape.constant(0.0); 3]
  (a, b, c) = (tape.input(1.0), tape.input(2.0), tape.input(3.0))
  for i in 0..100_000 {
    t = tape.constant(F64(i % 10))
    r = tape.add(tape.add(a, tape.mul(t, b)), tape.mul(tape.mul(t, t), c))
    for k, term in [r, tape.mul(r, r), tape.mul(t, r)] { totals[k] = tape.add(totals[k], term) }
    tape.collect_if_due(totals, width: width)
  }

  tape.collect(totals, width)
  check(
    "the size",
    if width == 0 { tape.step_count() == 100_006 } else { steps_and_links(tape) == (6, 9) },
  )
  check(
    "the gradient",
    are_near(tape.gradient(totals[2]), [450_000.0, 2_850_000.0, 20_250_000.0], tolerance),
  )
}

fn spread(edit tape: Tape<F64>, cells: [Number], divisor: Number) -> List<Number> {
  List.filled_by(100, i => {
    tape.div(tape.add(tape.add(cells[(i + 99) % 100], cells[i]), cells[(i + 1) % 100]), divisor)
  })
}

fn ring(rounds: Int) {
  var tape = Tape<F64>.new(), cells = List.filled_by(100, i => tape.input(F64(i)))
  cells[0] = tape.sqrt(cells[0])
  for _ in 0..rounds {
    cells = spread(edit tape, cells, tape.constant(3.0))
    tape.collect_if_due(cells, width: 100)
  }

  tape.collect(cells, width: 100)
  check("the size", steps_and_links(tape) == (200, if rounds == 10 { 2100 } else { 10_000 }))
  if rounds == 10 {
    gradient = tape.gradient(cells[50])
    found = [gradient[0], gradient[50], gradient.sum()]
    check("cell 50's gradient", are_near(found, [0.0, 8953.0 / 59049.0, 1.0], tolerance))
  }
}

fn lorenz_beside_ring() {
  var tape = Tape<F64>.new(), system = Lorenz.new(edit tape)
  var cells = List.filled_by(100, i => tape.input(F64(i)))
  for _ in 0..1000 {
    system.advance(edit tape)
    cells = spread(edit tape, cells, system.rho)
    tape.collect_if_due(cells[..] + system.state, width: 3)
  }

  tape.collect(cells + system.state, width: 3)
  check("just 3 steps dropped", tape.collect(cells).dropped == 3)
}

type Case =
  | lorenz(Int)
  | late_width
  | late_width_exactly
  | readings(Int)
  | orbit
  | sums(Int)
  | ring(Int)
  | lorenz_beside_ring

const cases: List<Case> = [
  :lorenz(3),
  :lorenz(1_000_000_000),
  :late_width,
  :late_width_exactly,
  :readings(3),
  :readings(1_000_000_000),
  :orbit,
  :sums(0),
  :sums(3),
  :ring(10),
  :ring(1000),
  :lorenz_beside_ring,
]

fn main() {
  for case in cases {
    run_timed("{case}", 10s, () => match case {
      :lorenz(width) => lorenz(width)
      :late_width => late_width<F64>((tape, state) => tape.folds_exactly(state, width: 3))
      :late_width_exactly => late_width<Residue>(keeps_gradients)
      :readings(width) => readings(width)
      :orbit => orbit()
      :sums(width) => sums(width)
      :ring(rounds) => ring(rounds)
      :lorenz_beside_ring => lorenz_beside_ring()
    })
  }
}
