// Measures the memory that a tape really holds, which only a built program shows.

import runtime
import tapes { Tape, Value }
import tasks

const megabyte = 1 << 20

// A compact tape and the room that it keeps for new steps come to well under this.
const small = 8 * megabyte

// A million uncollected rounds take more than this, which shows that the measurement works.
const large = 40 * megabyte

data WrongSize { situation: Text, bytes: Int }

// Leaves out what has been freed, and that the runtime hasn't yet returned to the system.
fn bytes_in_use() -> Int {
  _ = tasks.sleep(50ms)  // The runtime takes a sample every 10 ms or so.
  runtime.read(:memory) else panic("the runtime measures its memory")
}

fn expect_growth(situation: Str, start: Int, is_expected: fn(Int) -> Bool) {
  bytes = bytes_in_use() - start
  Console.print("{situation}: {bytes / 1024} KB")
  if not is_expected(bytes) { fail WrongSize { situation, bytes } }
}

fn logistic(edit tape: Tape<F64>, rate: Value<F64>, x: Value<F64>) -> Value<F64> {
  tape.mul(tape.mul(rate, x), tape.sub(tape.constant(1.0), x))
}

// Holds a million values, and then releases a third of what's left before each collection.
fn hold_and_let_go(edit tape: Tape<F64>, x: Value<F64>) {
  var held = List.filled_by(1_000_000, _ => tape.neg(x))
  for value in held { tape.hold(value) }
  while not held.is_empty() {
    for value in held.split_off(held.size * 2 / 3) { tape.release(value) }
    tape.collect([x])
  }
}

// Records a trial of some rounds, and takes it back.
fn reject(edit tape: Tape<F64>, rate: Value<F64>, x: Value<F64>, rounds: Int) {
  mark = tape.mark()
  var trial = x
  for _ in 0..rounds { trial = logistic(edit tape, rate, trial) }
  tape.rewind(mark)
}

fn main() {
  start = bytes_in_use()
  var tape = Tape<F64>.new()
  rate = tape.input(2.5)
  var x = tape.input(0.3)
  for _ in 0..5 {
    for _ in 0..1_000_000 {
      x = logistic(edit tape, rate, x)
      tape.collect_if_due([x])
    }

    expect_growth("collected as it goes", start, bytes => bytes < small)
  }

  for _ in 0..1_000_000 { x = logistic(edit tape, rate, x) }
  expect_growth("not collected", start, bytes => bytes > large)
  tape.collect([x])
  expect_growth("collected at once", start, bytes => bytes < small)
  hold_and_let_go(edit tape, x)
  expect_growth("collected a little at a time", start, bytes => bytes < small)

  for _ in 0..10_000_000 { reject(edit tape, rate, x, 1) }
  expect_growth("small trials taken back", start, bytes => bytes < small)
  for _ in 0..5_000_000 {
    reject(edit tape, rate, x, 1)
    x = logistic(edit tape, rate, x)
    tape.collect_if_due([x])
  }

  expect_growth("a trial taken back in each round", start, bytes => bytes < small)
  reject(edit tape, rate, x, 1_000_000)
  tape.collect([x])
  expect_growth("collected after a large trial", start, bytes => bytes < small)

  // This also keeps the tape alive until the last measurement.
  Console.print("dx/drate = {tape.derivative(x, rate).to_fixed(4)}")
}
