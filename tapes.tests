// Runs random calculations on an exact tape, and beside it in forward mode, which needs no tape.

import random

const modulus = 2_305_843_009_213_693_951

fn reduced(n: i128) -> Int { Int((n % modulus + modulus) % modulus) }

fn product(a: Int, b: Int) -> Int { reduced(i128(a) * b) }

fn power(base: Int, exponent: Int) -> Int {
  if exponent == 0 { return 1 }
  half = power(product(base, base), exponent / 2)
  if exponent % 2 == 1 { product(half, base) } else { half }
}

const max_inputs = 6

// A value, with the number and gradient that forward mode found for it.
type Known { value: Value<Residue>, number: Int, gradient: [Int; max_inputs], holds: Int = 0 }

type Run { rng: random.Rng, tape: Tape<Residue>, inputs: Int = 0, known: List<Known> = [] }

fn Run.add_input(edit self) {
  number = @rng.below(modulus)
  var gradient = [0; max_inputs]
  gradient[@inputs] = 1
  @inputs += 1
  @known.push(Known { value: @tape.input(Residue(number)), number, gradient })
}

fn Run.add_constant(edit self) {
  number = @rng.below(3)
  @known.push(Known { value: @tape.constant(Residue(number)), number, gradient: [0; max_inputs] })
}

// Picks one of the last few values. A small window makes deep tapes, and a large one wide tapes.
fn Run.pick(edit self, window: Int) -> Int {
  @known.size - 1 - @rng.below(min(window, @known.size))
}

fn Run.calculate(edit self, window: Int) {
  a = @known[@pick(window)]
  b = @known[@pick(window)]
  (value, number, by_a, by_b) = match @rng.below(9) {
    0 | 1 => (@tape.add(a.value, b.value), reduced(a.number + b.number), 1, 1)
    2 | 3 => (@tape.sub(a.value, b.value), reduced(a.number - b.number), 1, -1)
    4 => (@tape.neg(a.value), reduced(-a.number), -1, 0)
    5 if b.number != 0 => {
      inverse = power(b.number, modulus - 2)
      by_b = -product(a.number, product(inverse, inverse))
      (@tape.div(a.value, b.value), product(a.number, inverse), inverse, by_b)
    }
    else => (@tape.mul(a.value, b.value), product(a.number, b.number), b.number, a.number)
  }

  var gradient = [0; max_inputs]
  for i in 0..max_inputs {
    gradient[i] = reduced(product(by_a, a.gradient[i]) + product(by_b, b.gradient[i]))
  }

  @known.push(Known { value, number, gradient })
}

// Records a weighted sum of most of the last few values. Such steps are often too costly to fold.
fn Run.mix(edit self, window: Int) {
  var operands = List<(Value<Residue>, Residue)>(), gradient = [0; max_inputs]
  for known in @known.last_items(window) {
    if @rng.below(5) == 0 { continue }
    slope = @rng.below(modulus)
    operands.push((known.value, Residue(slope)))
    for i in 0..max_inputs {
      gradient[i] = reduced(gradient[i] + product(slope, known.gradient[i]))
    }
  }

  @known.push(Known { value: @tape.record(Residue(7), operands), number: 7, gradient })
}

fn Run.hold_or_release(edit self) {
  edit known = @known[@pick(@known.size)]
  if known.holds > 0 and @rng.below(3) > 0 {
    @tape.release(known.value)
    known.holds -= 1
  } else {
    @tape.hold(known.value)
    known.holds += 1
  }
}

fn Run.expect_gradients(self) {
  for known in @known {
    expect known.value.number.value == known.number
    expect @tape.gradient(known.value).map(d => Int(d.value)) == known.gradient[..@inputs]
  }
}

// Collects, keeping the last few values as well as those that are held.
fn Run.collect(edit self, kept: Int, width: Width = 0) {
  first_kept = @known.size - min(kept, @known.size)
  steps_before = @tape.step_count()
  links_before = @tape.link_count()
  keep = @known[first_kept..].map(known => known.value)
  var without_width = copy @tape
  report = @tape.collect(keep, width)
  expect report.dropped == without_width.collect(keep).dropped
  expect @tape.link_count() <= without_width.link_count()
  expect @tape.step_count() == steps_before - report.dropped - report.folded
  expect @tape.link_count() == links_before - report.links_removed

  for index, known in @known.take() {
    if known.holds > 0 or index >= first_kept or known.value.origin is not :step(_, _) {
      @known.push(known)
    } else {
      expect @tape.gradient(known.value) fails :not_on_tape
    }
  }

  @expect_gradients()
  named = @known.filter_map(known => @tape.position(known.value))
  expect_compact(@tape.steps, named)
  if width > 0 { expect_narrow_parts_folded(@tape, named, width) }
}

type Links = Set<(Position, Position)>

fn links_of(steps: Steps<Residue>) -> Links {
  var links = Links()
  for user in 0..steps.count() {
    for link in steps.start(user)..steps.ends[user] {
      links.add((steps.sources[link], Position(user)))
    }
  }

  links
}

// All the calculated steps that links join to this one without going through an input.
fn part_of(step: Position, links: Links, inputs: [Position]) -> Set<Position> {
  var part = Set.of([step]), size = 0
  while part.size > size {
    size = part.size
    for (source, user) in links {
      if not inputs.has(source) and (part.has(source) or part.has(user)) {
        part.extend([source, user])
      }
    }
  }

  part
}

fn links_after_folding(links: Links, step: Position) -> Links {
  var after = links.filter(link => link.0 != step and link.1 != step)
  outward = links.filter(link => link.0 == step)
  for (source, _) in links.filter(link => link.1 == step) {
    for (_, user) in outward { after.add((source, user)) }
  }

  after
}

fn expect_narrow_parts_folded(tape: Tape<Residue>, named: [Position], width: Int) {
  links = links_of(tape.steps)
  var seen = Set.of(named)
  for step in Position(0)..Position(tape.step_count()) {
    if seen.has(step) { continue }
    part = part_of(step, links, tape.inputs)
    seen.add_all(part)
    if part.count(other => named.has(other)) > width { continue }
    var if_folded = copy links
    for other in part {
      if not named.has(other) { if_folded = links_after_folding(if_folded, other) }
    }

    expect if_folded.size > links.size
  }
}

fn expect_compact(steps: Steps<Residue>, named: [Position]) {
  var links = Set<(Int, Int)>()
  for user in 0..steps.count() {
    for link in steps.start(user)..steps.ends[user] {
      expect steps.sources[link] < user
      links.add((steps.sources[link], user))
    }
  }

  expect links.size == steps.link_count()  // None are parallel.
  for step in 0..steps.count() {
    if named.has(Position(step)) { continue }
    sources = links.filter_map(link => if link.1 == step { link.0 } else { none })
    users = links.filter_map(link => if link.0 == step { link.1 } else { none })
    expect not users.is_empty()  // It isn't abandoned.

    var if_folded = links.filter(link => link.0 != step and link.1 != step)
    for source in sources {
      for user in users { if_folded.add((source, user)) }
    }

    expect if_folded.size > links.size
  }
}

test "gradients agree with forward mode, before and after each collection" (seed: u32) {
  var run = Run { rng: random.new(seed), tape: Tape.new() }
  window = 2 + run.rng.below(12)
  run.add_input()
  for _ in 0..3 {
    for _ in 0..run.rng.below(120) {
      match run.rng.below(20) {
        0 if run.inputs < max_inputs => run.add_input()
        1 => run.add_constant()
        2 => run.hold_or_release()
        3 => run.calculate(run.known.size)
        else => run.calculate(window)
      }
    }

    run.expect_gradients()
    run.collect(1 + run.rng.below(4))
  }
}

test "the same holds of frequent collections, on a tape that mostly can't be folded" (seed: u32) {
  var run = Run { rng: random.new(seed), tape: Tape.new() }
  window = 4 + run.rng.below(4)
  for _ in 0..4 { run.add_input() }
  for _ in 0..12 {
    for _ in 0..run.rng.below(8) {
      match run.rng.below(20) {
        0 => run.hold_or_release()
        1 => run.calculate(run.known.size)
        else => run.mix(window)
      }
    }

    run.collect(if run.rng.below(5) == 0 { 1 + run.rng.below(window) } else { window })
  }
}

test "the same holds with any widths, which fold the parts that they cover" (seed: u32) {
  var run = Run { rng: random.new(seed), tape: Tape.new() }
  window = 3 + run.rng.below(5)
  for _ in 0..3 { run.add_input() }
  for _ in 0..8 {
    for _ in 0..run.rng.below(20) {
      match run.rng.below(20) {
        0 if run.inputs < max_inputs => run.add_input()
        1 => run.hold_or_release()
        2 => run.calculate(run.known.size)
        3..=6 => run.calculate(window)
        // What comes next starts from the inputs again, and so is a new part.
        7 => run.known.extend(List.filled_by(window, i => Known { ..run.known[i % 3], holds: 0 }))
        else => run.mix(window)
      }
    }

    run.collect(1 + run.rng.below(window), width: run.rng.below(10))
  }
}

// A mark, with how many values were known at it and the tape's size then.
type Marked { mark: Mark, known: Size, size: (Int, Int), is_stale: Bool = false }

fn Run.size(self) -> (Int, Int) { (@tape.step_count(), @tape.link_count()) }

// Tries a rewind, and returns the values that it removed. The run must have no constants.
fn Run.rewind(edit self, to: Marked) -> List<Known> {
  is_in_use = not to.is_stale
    and @known[to.known..].any(known => known.holds > 0 or known.value.origin is :input(_, _))
  if to.is_stale or is_in_use {
    before = copy @tape
    if is_in_use {
      expect @tape.rewind(to.mark) fails :in_use
    } else {
      expect @tape.rewind(to.mark) fails :stale_mark
    }

    expect @tape == before
    return []
  }

  @tape.rewind(to.mark)
  expect @size() == to.size
  @known.split_off(to.known)
}

test "the same holds with any marks and rewinds, and a removed value never comes back" (seed: u32) {
  var run = Run { rng: random.new(seed), tape: Tape.new() }
  var marks = List<Marked>(), removed = List<Known>()
  for _ in 0..2 { run.add_input() }
  for _ in 0..4 {
    for _ in 0..run.rng.below(100) {
      match run.rng.below(30) {
        0 if run.inputs < max_inputs => run.add_input()
        1..=3 => run.hold_or_release()
        4..=9 =>
          marks.push(Marked { mark: run.tape.mark(), known: run.known.size, size: run.size() })
        10..=15 => {
          to = run.rng.choice(marks.last_items(1 << run.rng.below(6))) else continue
          removed.append(run.rewind(to))
          for edit marked in marks {
            if marked.known > run.known.size { marked.is_stale = true }
          }
        }
        else => run.calculate(1 + run.rng.below(run.known.size))
      }
    }

    run.expect_gradients()
    for gone in removed { expect run.tape.gradient(gone.value) fails :not_on_tape }
    run.collect(1 + run.rng.below(6), width: run.rng.below(3))
    for edit marked in marks { marked.is_stale = true }
  }
}

test "trials that are taken back change no float gradient, and no collection" (seed: u32) {
  var rng = random.new(seed), tape = Tape<F64>.new(), untried = Tape<F64>.new()
  var xs = List.filled_by(4, i => tape.input(F64(i)))
  var plain_xs = List.filled_by(4, i => untried.input(F64(i)))
  for _ in 0..60 {
    (to, a, b, width) = (rng.below(4), rng.below(4), rng.below(4), rng.below(3))
    mark = tape.mark()
    for _ in 0..rng.below(3) { _ = tape.sqrt(tape.sub(xs[a], xs[a])) }  // Its slope is infinite.
    tape.rewind(mark)
    expect xs.map(x => tape.gradient(x)) == plain_xs.map(x => untried.gradient(x))

    xs[to] = tape.sin(tape.sub(xs[a], xs[b]))
    plain_xs[to] = untried.sin(untried.sub(plain_xs[a], plain_xs[b]))
    expect tape.collect_if_due(xs, width, 30) == untried.collect_if_due(plain_xs, width, 30)
    expect tape.steps == untried.steps
  }
}

test "derivatives along a direction are the gradients, weighted by it" (seed: u32) {
  var run = Run { rng: random.new(seed), tape: Tape.new() }
  run.add_constant()
  for _ in 0..max_inputs {
    run.add_input()
    for _ in 0..run.rng.below(10) { run.calculate(5) }
  }

  weights = List.filled_by(max_inputs, _ => run.rng.below(modulus))
  values = run.known.map(known => known.value)
  for i, rate in run.tape.derivatives_along(weights.map(weight => Residue(weight)), values) {
    var expected = 0
    for j, part in run.known[i].gradient {
      expected = reduced(expected + product(weights[j], part))
    }

    expect rate.value == expected
  }
}

fn tape_with_room(capacity: u32) -> Tape<F64> { Tape { id: 0, steps: Steps.new(capacity) } }

// Each call that records a step, and how many links it needs.
table Call    | links: Int {
  input       | 0
  neg         | 1
  sin         | 1
  scale       | 1
  record_one  | 1
  add         | 2
  div         | 2
  record_many | 3
}

fn make(edit tape: Tape<F64>, call: Call, x: Value<F64>) -> Value<F64> {
  match call {
    :input => tape.input(1.0)
    :neg => tape.neg(x)
    :sin => tape.sin(x)
    :scale => tape.mul(tape.constant(2.0), x)
    :record_one => tape.record(1.0, [(tape.constant(2.0), 1.0), (x, 1.0)])
    :add => tape.add(x, x)
    :div => tape.div(x, x)
    :record_many => tape.record(1.0, [(x, 1.0), (x, 2.0), (x, 3.0)])
  }
}

test "a call fails with full just when its step or its links don't fit, and changes nothing" {
  var tape = tape_with_room(6)
  x = tape.input(3.0)
  (spare_steps, spare_links) = (each(0..3), each(0..4))
  y = tape.record(3.0, List.filled(6 - spare_links, (x, 1.0)))
  while tape.step_count() < 6 - spare_steps { _ = tape.input(0.0) }

  call = each(Call.all)
  before = copy tape
  if spare_steps > 0 and call.links <= spare_links {
    _ = make(edit tape, call, y)
    expect tape.step_count() == before.step_count() + 1
    expect tape.link_count() == before.link_count() + call.links
  } else {
    expect make(edit tape, call, y) fails :full
    expect tape == before
  }
}

test "a full tape still takes constants, and has room again after a collection" {
  var tape = tape_with_room(4)
  x = tape.input(2.0)
  cube = tape.mul(tape.mul(x, x), x)
  expect tape.mul(cube, x) fails :full
  expect tape.neg(tape.constant(1.0)).number == -1.0
  tape.collect([cube])
  expect tape.gradient(tape.mul(cube, x)) == [32.0]
}

test "a full tape has room again after a rewind, however many steps it has ever had" {
  var tape = tape_with_room(4)
  x = tape.input(2.0)
  mark = tape.mark()
  for _ in 0..5 {
    cube = tape.mul(tape.mul(x, x), x)
    expect tape.mul(cube, x) fails :full
    expect tape.gradient(cube) == [12.0]
    tape.rewind(mark)
  }
}

test "a tape has room for as many steps and links as 32 bits can count" {
  expect Tape<F64>.new().steps.capacity == 4_294_967_295
}

// What a tape has been through.
type Event = input | negation | hold | collection

// Returns a tape with this history, and all that it made, including what has been collected.
fn tape_after(history: [Event]) -> (Tape<F64>, List<Value<F64>>) {
  var tape = Tape<F64>.new(), made: List<Value<F64>> = [tape.input(1.0)]
  for event in history {
    last = made[made.size - 1]
    match event {
      :input => made.push(tape.input(1.0))
      :negation => made.push(tape.neg(last))
      :hold => tape.hold(last)
      :collection => tape.collect([last])
    }
  }

  (tape, made)
}

// Every call that takes a value, with `other` in each place where one goes.
fn expect_refused(edit tape: Tape<F64>, own: Value<F64>, other: Value<F64>) {
  for (a, b) in [(own, other), (other, own), (tape.constant(2.0), other)] {
    expect tape.add(a, b) fails :not_on_tape
    expect tape.sub(a, b) fails :not_on_tape
    expect tape.mul(a, b) fails :not_on_tape
    expect tape.div(a, b) fails :not_on_tape
    expect tape.record(1.0, [(a, 1.0), (b, 1.0)]) fails :not_on_tape
    expect tape.collect([a, b]) fails :not_on_tape
    expect tape.folds_exactly([a, b]) fails :not_on_tape
  }

  expect tape.neg(other) fails :not_on_tape
  expect tape.sqrt(other) fails :not_on_tape
  expect tape.pow(other, 0.0) fails :not_on_tape
  expect tape.exp(other) fails :not_on_tape
  expect tape.ln(other) fails :not_on_tape
  expect tape.sin(other) fails :not_on_tape
  expect tape.cos(other) fails :not_on_tape
  expect tape.gradient(other) fails :not_on_tape
  expect tape.derivative(other, own) fails :not_on_tape
  expect tape.derivative(own, other) fails :not_on_tape
  expect tape.hold(other) fails :not_on_tape
  expect tape.release(other) fails :not_on_tape
  expect tape.collect_if_due([other], min_size: 0) fails :not_on_tape
}

test "every call refuses all of another tape's values, whatever the two have been through" (
  history: List<Event>,
  other_history: List<Event>,
) {
  var (tape, made) = tape_after(history)

  // This is enough to make a collection due.
  _ = tape.record(1.0, List.filled(tape.revisited, (made[0], 1.0)))
  before = copy tape
  for other in tape_after(history).1 + tape_after(other_history).1 {
    expect_refused(edit tape, made[0], other)
    expect tape == before
  }
}
