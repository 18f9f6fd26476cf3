// Fills tapes that have room for just a few steps, which only the package itself can make.

fn tape_with_room(capacity: u32) -> Tape<F64> { Tape { id: 0, steps: Steps.new(capacity) } }

// Each call that records a step, and how many links it needs.
table Call    | links: Int {
  input       | 0
  neg         | 1
  sin         | 1
  scale       | 1
  record_one  | 1
  add         | 2
  div         | 2
  record_many | 3
}

fn make(edit tape: Tape<F64>, call: Call, x: Value<F64>) -> Value<F64> {
  match call {
    :input => tape.input(1.0)
    :neg => tape.neg(x)
    :sin => tape.sin(x)
    :scale => tape.mul(tape.constant(2.0), x)
    :record_one => tape.record(1.0, [(tape.constant(2.0), 1.0), (x, 1.0)])
    :add => tape.add(x, x)
    :div => tape.div(x, x)
    :record_many => tape.record(1.0, [(x, 1.0), (x, 2.0), (x, 3.0)])
  }
}

test "a call fails with full just when its step or its links don't fit, and changes nothing" {
  var tape = tape_with_room(6)
  x = tape.input(3.0)
  (spare_steps, spare_links) = (each(0..3), each(0..4))
  y = tape.record(3.0, List.filled(6 - spare_links, (x, 1.0)))
  while tape.step_count() < 6 - spare_steps { _ = tape.input(0.0) }

  call = each(Call.all)
  before = copy tape
  if spare_steps > 0 and call.links <= spare_links {
    _ = make(edit tape, call, y)
    expect tape.step_count() == before.step_count() + 1
    expect tape.link_count() == before.link_count() + call.links
  } else {
    expect make(edit tape, call, y) fails :full
    expect tape == before
  }
}

test "a full tape still takes constants, and has room again after a collection" {
  var tape = tape_with_room(4)
  x = tape.input(2.0)
  cube = tape.mul(tape.mul(x, x), x)
  expect tape.mul(cube, x) fails :full
  expect tape.neg(tape.constant(1.0)).number == -1.0
  tape.collect([cube])
  expect tape.gradient(tape.mul(cube, x)) == [32.0]
}

test "a full tape has room again after a rewind, however many steps it has ever had" {
  var tape = tape_with_room(4)
  x = tape.input(2.0)
  mark = tape.mark()
  for _ in 0..5 {
    cube = tape.mul(tape.mul(x, x), x)
    expect tape.mul(cube, x) fails :full
    expect tape.gradient(cube) == [12.0]
    tape.rewind(mark)
  }
}

test "a tape has room for as many steps and links as 32 bits can count" {
  expect Tape<F64>.new().steps.capacity == 4_294_967_295
}
