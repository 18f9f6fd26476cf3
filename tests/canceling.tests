// What a collection does to a small derivative that's the difference of two large ones. README.md
// shows this example, and gives this advice.

import tapes { Residue, Scalar, Tape, Value }

fn amount<N: Scalar>(edit tape: Tape<N>, rate: N, x: Value<N>, y: Value<N>) -> Value<N> {
  tape.sub(tape.mul(tape.constant(rate), tape.mul(x, y)), x)
}

// Two chaotic variables trade an amount in each round, so their total never changes.
fn trade<N: Scalar>(
  edit tape: Tape<N>,
  rate: N,
  start: (N, N),
  rounds: Int,
) -> (Value<N>, Value<N>) {
  var x = tape.input(start.0), y = tape.input(start.1)
  for _ in 0..rounds {
    f = amount(edit tape, rate, x, y)
    x = tape.add(x, f)
    y = tape.sub(y, f)
  }

  (x, y)
}

test "a collection keeps the large derivatives, and the exact check misses the loss of a small one" {
  (rounds, lost) = each((80, [0.0, 0.0]), (100, [524_288.0, 131_072.0]))
  var tape = Tape<F64>.new()
  (x, y) = trade(edit tape, 3.9, (0.3, 0.7), rounds)
  total = tape.add(x, y)
  expect tape.gradient(total) == [1.0, 1.0]

  expect tape.folds_exactly([x, y])
  tape.collect([x, y])
  if rounds == 80 {
    expect (tape.gradient(x)[0] / 1e17 + 1.17754757023).abs() < 5e-12
  }

  later_total = tape.add(x, y)
  expect tape.gradient(later_total) == lost
}

test "exact mode loses nothing" {
  var tape = Tape<Residue>.new()
  (x, y) = trade(edit tape, Residue(4), (Residue(3), Residue(7)), 80)
  tape.collect([x, y])
  total = tape.add(x, y)
  expect tape.gradient(total) == [Residue(1), Residue(1)]
}

test "a total that's recorded first keeps its gradient, unless its terms are kept too" {
  var tape = Tape<F64>.new()
  (x, y) = trade(edit tape, 3.9, (0.3, 0.7), 80)
  total = tape.add(x, y)
  keeps_terms = each(false, true)
  tape.collect([total, x, y].first_items(if keeps_terms { 3 } else { 1 }))
  expect tape.gradient(total) == if keeps_terms { [0.0, 0.0] } else { [1.0, 1.0] }
}

test "a total that's carried as a variable keeps its gradient, however often the loop collects" {
  var tape = Tape<F64>.new(), x = tape.input(0.3)
  total = tape.add(x, tape.input(0.7))
  for _ in 0..100 {
    y = tape.sub(total, x)
    x = tape.add(x, amount(edit tape, 3.9, x, y))
    tape.collect([x, total])
  }

  expect tape.gradient(total) == [1.0, 1.0]
}
