import tapes { Residue, Tape }

test "another tape's input and step are refused, and leave this tape as it was" {
  var a = Tape<F64>.new(), b = Tape<F64>.new()
  x = a.input(3.0)
  square = a.mul(x, x)
  t = b.input(10.0)
  sine = b.sin(t)
  b.hold(sine)

  expect b.gradient(square) fails :not_on_tape
  expect b.gradient(x) fails :not_on_tape
  expect b.derivative(sine, x) fails :not_on_tape
  expect b.add(sine, square) fails :not_on_tape
  expect b.sin(x) fails :not_on_tape
  expect b.hold(square) fails :not_on_tape
  expect b.hold(x) fails :not_on_tape
  expect b.release(square) fails :not_on_tape
  expect b.release(x) fails :not_on_tape
  expect b.collect([square]) fails :not_on_tape
  expect b.folds_exactly([x]) fails :not_on_tape
  expect b.step_count() == 2 and b.link_count() == 1

  b.collect()
  expect b.gradient(sine) == [t.number.cos()]
  expect b.gradient(b.mul(t, a.constant(2.0))) == [2.0]
}

test "tapes that recorded just the same are told apart, and a copy knows its original's values" {
  runs = List.filled_by(2, _ => {
    var tape = Tape<Residue>.new()
    x = tape.input(Residue(3))
    square = tape.mul(x, x)
    (tape, square)
  })

  for i, (tape, square) in runs {
    expect tape.gradient(square) == [Residue(6)]
    expect tape.gradient(runs[1 - i].1) fails :not_on_tape
  }

  duplicate = copy runs[0].0
  expect duplicate.gradient(runs[0].1) == [Residue(6)]
  expect duplicate.gradient(runs[1].1) fails :not_on_tape
}
