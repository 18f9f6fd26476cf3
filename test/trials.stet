// Takes back a million trials on tapes of several shapes. Only a built program shows how long that
// takes.

import tapes { Tape, Value }

import ./support/checks { check, run_timed }
import ./support/shapes { steps_and_links, total_size }

const million = 1_000_000

type Number = Value<F64>

// Records a * b + c, and takes it back.
fn reject(edit tape: Tape<F64>, a: Number, b: Number, c: Number) {
  mark = tape.mark()
  _ = tape.add(tape.mul(a, b), c)
  tape.rewind(mark)
}

fn after_a_chain(is_held: Bool) {
  var tape = Tape<F64>.new()
  x = tape.input(3.0)
  first = tape.neg(x)
  var y = first
  for _ in 1..million {
    y = tape.neg(y)
    if is_held { tape.hold(y) }
  }

  for _ in 0..million { reject(edit tape, y, x, y) }
  check("the chain's size", steps_and_links(tape) == (million + 1, million))
  check("its gradients", tape.gradient(first) == [-1.0] and tape.gradient(y) == [1.0])
}

fn between_collections() {
  var tape = Tape<F64>.new()
  rate = tape.input(2.5)
  var x = tape.input(0.3)
  for _ in 0..million {
    reject(edit tape, x, x, rate)
    x = tape.mul(tape.mul(rate, x), tape.sub(tape.constant(1.0), x))
    check("at most 20,000 steps and links", total_size(tape) <= 20_000)
    tape.collect_if_due([x])
  }

  check("x's derivative", (tape.derivative(x, rate) - 0.16).abs() <= 1e-8)
}

// Every step of a chain follows a rewind, and the trials use steps from all along it. Then the
// chain is itself taken back, a step at a time.
fn all_along_a_chain() {
  var tape = Tape<F64>.new(), chain: List<Number> = [tape.input(3.0)]
  marks = List.filled_by(million, i => {
    mark = tape.mark()
    reject(edit tape, chain[i / 2], chain[i / 3], chain[i])
    chain.push(tape.neg(chain[i]))
    mark
  })

  check("the chain's size", steps_and_links(tape) == (million + 1, million))
  check("its gradient", tape.gradient(chain[million]) == [1.0])
  for mark in reverse marks { tape.rewind(mark) }
  check("just the input", steps_and_links(tape) == (1, 0))
}

// The newest step is always held, so each rewind to the one mark is refused.
fn refused() {
  var tape = Tape<F64>.new(), y = tape.input(3.0), refusals = 0
  mark = tape.mark()
  for _ in 0..million {
    tape.release(y)
    y = tape.neg(y)
    tape.hold(y)
    tape.rewind(mark) catch :in_use { refusals += 1 }
  }

  check("a refusal in each round", refusals == million)
}

type Case = after_a_chain | after_a_held_chain | between_collections | all_along_a_chain | refused

fn main() {
  for case in Case.all {
    run_timed("{case}", 10s, () => match case {
      :after_a_chain => after_a_chain(false)
      :after_a_held_chain => after_a_chain(true)
      :between_collections => between_collections()
      :all_along_a_chain => all_along_a_chain()
      :refused => refused()
    })
  }
}
