// How the scripts check their answers and their times. Each gives its own tolerance and limit.

import tapes { Residue }
import tasks

pub data Unmet { expectation: Text }

pub fn check(expectation: Str, is_met: Bool) {
  if not is_met { fail Unmet { expectation } }
}

pub fn are_near(numbers: [F64], expected: [F64], tolerance: F64) -> Bool {
  if numbers.size != expected.size { return false }
  List.filled_by(numbers.size, i => numbers[i] - expected[i]).all(gap => gap.abs() <= tolerance)
}

// Runs a case and prints how long it took. Fails if it needs more processor time than the limit.
pub fn run_timed<E: Copy>(name: Str, limit: Duration, run: concurrent fn() fails E) {
  start = Clock.monotonic()
  tasks.isolated(limits: tasks.Limits { cpu: :total(limit) }, () => run())
  Console.print("{name}: {(Clock.monotonic() - start).ms()} ms")
}

// A run's gradient in exact mode, and the steps and links that its tape ended with.
pub data Outcome { gradient: List<Residue>, size: Int }

// Says whether a run that collects finishes within a limit, with the gradient of one that didn't.
pub fn is_exact_in_time(
  name: Str,
  uncollected: Outcome,
  limit: Duration,
  run: concurrent fn() -> Outcome fails tapes.Problem,
) -> Bool {
  start = Clock.monotonic()
  limits = tasks.Limits { cpu: :total(limit) }
  collected = tasks.isolated(limits: limits, () => run()) catch tasks.StopReport(_) {
    Console.print("{name}: stopped")
    return false
  }

  time = (Clock.monotonic() - start).ms()
  is_exact = collected.gradient == uncollected.gradient
  Console.print("{name}: {uncollected.size} to {collected.size} in {time} ms, exact={is_exact}")
  is_exact
}
