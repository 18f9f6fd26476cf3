// Runs long loops that keep a large table, of which they only change a few cells. Only a built
// program shows how long that takes.

import tapes { Tape }

import ../support/checks { are_near, check, run_timed }
import ../support/shapes { total_size }

const tolerance = 1e-8

// What the cells start as, and what's left at the end. `by_s` is the last cell's derivative.
table Start  | steps: Int | links: Int | by_s: F64 {
  calculated | 103        | 201        | 1.0
  input      | 102        | 200        | 1.0
  constant   | 102        | 100        | 0.0
}

fn run(start: Start) {
  var tape = Tape<F64>.new(), peak = 0
  (r, s) = (tape.input(0.5), tape.input(0.0))
  first = match start {
    :calculated => tape.exp(s)
    :input => s
    :constant => tape.constant(0.0)
  }

  var cells = List.filled(1_000_000, first)
  for round in 0..20_000_000 {
    at = round % 100
    cells[at] = tape.add(tape.mul(r, cells[at]), r)
    peak = max(peak, total_size(tape))
    tape.collect_if_due(cells)
  }

  tape.collect(cells)
  check("at most 5 million steps and links", peak <= 5_000_000)
  check("the size", tape.step_count() == start.steps and tape.link_count() == start.links)
  check("the first cell's gradient", are_near(tape.gradient(cells[0]), [4.0, 0.0], tolerance))
  check(
    "the last cell's gradient",
    are_near(tape.gradient(cells[999_999]), [0.0, start.by_s], tolerance),
  )
}

fn main() {
  for start in Start.all { run_timed(start.name, 10s, () => run(start)) }
}
