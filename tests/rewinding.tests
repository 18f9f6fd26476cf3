import tapes { Collection, Residue, Tape }

import /test/support/shapes { steps_and_links }

test "a rewind removes a trial, whose values aren't mistaken for the steps in their places" {
  var tape = Tape<F64>.new()
  x = tape.input(3.0)
  y = tape.mul(x, x)
  mark = tape.mark()
  z = tape.mul(y, x)
  w = tape.add(z, y)
  expect steps_and_links(tape) == (4, 6)
  tape.rewind(mark)
  expect steps_and_links(tape) == (2, 2) and tape.gradient(y) == [6.0]

  u = tape.add(y, x)
  v = tape.neg(u)
  expect steps_and_links(tape) == (4, 5)
  expect tape.gradient(u) == [7.0] and tape.gradient(v) == [-7.0]
  expect tape.gradient(z) fails :not_on_tape
  expect tape.add(w, x) fails :not_on_tape
  expect tape.hold(z) fails :not_on_tape
  expect tape.release(z) fails :not_held
  expect tape.collect([z]) fails :not_on_tape
  expect tape.folds_exactly([z]) fails :not_on_tape
  for _ in 0..2 {
    tape.rewind(mark)
    expect steps_and_links(tape) == (2, 2)
  }
}

test "marks nest, and one goes stale when a step from before it is removed" {
  var tape = Tape<F64>.new()
  x = tape.input(2.0)
  first = tape.mark()
  a = tape.mul(x, x)
  second = tape.mark()
  _ = tape.mul(a, x)
  tape.rewind(second)
  expect tape.step_count() == 2 and tape.gradient(a) == [4.0]
  tape.rewind(first)
  expect tape.step_count() == 1
  expect tape.rewind(second) fails :stale_mark

  _ = tape.neg(tape.neg(tape.neg(x)))
  expect tape.rewind(second) fails :stale_mark
  expect steps_and_links(tape) == (4, 3)
  tape.rewind(first)
  expect steps_and_links(tape) == (1, 0)
}

test "a rewind to an older mark at the same place leaves a newer one usable" {
  var tape = Tape<F64>.new()
  x = tape.input(2.0)
  older = tape.mark()
  _ = tape.neg(x)
  tape.rewind(older)
  newer = tape.mark()
  for mark in [older, newer, older] {
    _ = tape.neg(x)
    tape.rewind(mark)
    expect steps_and_links(tape) == (1, 0)
  }
}

test "only a collection that runs makes a mark stale, and another tape refuses the mark" {
  var tape = Tape<F64>.new(), other = Tape<F64>.new()
  x = tape.input(3.0)
  y = tape.mul(x, x)
  other_x = other.input(3.0)
  _ = other.mul(other_x, other_x)

  mark = tape.mark()
  _ = tape.neg(y)
  expect tape.collect_if_due([y]) is none
  expect tape.collect([other_x]) fails :not_on_tape
  expect tape.folds_exactly([y])
  tape.rewind(mark)
  expect steps_and_links(tape) == (2, 2)
  expect other.rewind(mark) fails :stale_mark

  tape.collect([y])
  _ = tape.neg(y)
  expect tape.rewind(mark) fails :stale_mark
  expect steps_and_links(tape) == (3, 2)
}

test "an empty tape can be rewound, until a collection that removes nothing" {
  var tape = Tape<F64>.new()
  mark = tape.mark()
  tape.rewind(mark)
  tape.rewind(mark)
  tape.collect()
  expect tape.rewind(mark) fails :stale_mark
}

test "a collection doesn't report a trial that was taken back" {
  var tape = Tape<Residue>.new()
  a = tape.input(Residue(2))
  p = tape.mul(a, tape.input(Residue(5)))
  mark = tape.mark()
  _ = tape.mul(p, p)
  tape.rewind(mark)
  q = tape.add(p, a)
  expect tape.collect([q], each(0, 1)) == Collection { dropped: 0, folded: 1, links_removed: 2 }
  expect tape.gradient(q) == [Residue(6), Residue(2)]
}

test "the exact check passes after a rewind" {
  var tape = Tape<F64>.new()
  a = tape.input(2.0)
  p = tape.mul(a, tape.input(5.0))
  mark = tape.mark()
  _ = tape.mul(p, p)
  tape.rewind(mark)
  q = tape.add(p, a)
  width = each(0, 1)
  expect tape.folds_exactly([q], width) and tape.folds_exactly([p, q], width)
}

test "a rewind never removes an input" {
  var tape = Tape<F64>.new()
  x = tape.input(2.0)
  mark = tape.mark()
  product = tape.mul(x, tape.input(5.0))
  before = copy tape
  expect tape.rewind(mark) fails :in_use
  expect tape == before and tape.gradient(product) == [5.0, 2.0]
}

test "a rewind removes a held value only once it's released, however many others are held" {
  var tape = Tape<F64>.new()
  x = tape.input(2.0)
  earlier = each(0, 1, 5)
  for _ in 0..earlier { tape.hold(tape.neg(x)) }
  mark = tape.mark()
  held = List.filled_by(3, _ => tape.neg(x))[each(0..3)]
  tape.hold(held)
  tape.hold(held)
  for _ in 0..2 {
    before = copy tape
    expect tape.rewind(mark) fails :in_use
    expect tape == before
    tape.release(held)
  }

  tape.rewind(mark)
  expect steps_and_links(tape) == (1 + earlier, earlier)
}

test "a rewind doesn't undo a hold or a release of an earlier value" {
  var tape = Tape<F64>.new()
  x = tape.input(3.0)
  (held, released) = (tape.mul(x, x), tape.neg(x))
  tape.hold(released)
  mark = tape.mark()
  tape.hold(held)
  tape.release(released)
  tape.rewind(mark)
  expect tape.gradient(released) == [-1.0]
  tape.collect()
  expect tape.gradient(held) == [6.0]
  expect tape.gradient(released) fails :not_on_tape
}

test "a copy's mark can't remove a step that the original's collection kept" {
  var tape = Tape<F64>.new()
  x = tape.input(3.0)
  var other = copy tape
  other.collect()
  tape.collect([tape.neg(x)])
  expect tape.rewind(other.mark()) fails :stale_mark
}
