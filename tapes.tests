// Runs random calculations on an exact tape, and beside it in forward mode, which needs no tape.
// After each collection, a slow model of folding also checks that nothing is left to remove.

import random

import /test/support/shapes { steps_and_links }

const modulus = 2_305_843_009_213_693_951

fn reduced(n: i128) -> Int { Int((n % modulus + modulus) % modulus) }

fn product(a: Int, b: Int) -> Int { reduced(i128(a) * b) }

fn power(base: Int, exponent: Int) -> Int {
  if exponent == 0 { return 1 }
  half = power(product(base, base), exponent / 2)
  if exponent % 2 == 1 { product(half, base) } else { half }
}

const max_inputs = 6

// A value, with the number and gradient that forward mode found for it.
type Known { value: Value<Residue>, number: Int, gradient: [Int; max_inputs], holds: Int = 0 }

type Run { rng: random.Rng, tape: Tape<Residue>, inputs: Int = 0, known: List<Known> = [] }

fn Run.add_input(edit self) {
  number = @rng.below(modulus)
  var gradient = [0; max_inputs]
  gradient[@inputs] = 1
  @inputs += 1
  @known.push(Known { value: @tape.input(Residue(number)), number, gradient })
}

fn Run.add_constant(edit self) {
  number = @rng.below(3)
  @known.push(Known { value: @tape.constant(Residue(number)), number, gradient: [0; max_inputs] })
}

// Picks one of the last few values. A small window makes deep tapes, and a large one wide tapes.
fn Run.pick(edit self, window: Int) -> Int {
  @known.size - 1 - @rng.below(min(window, @known.size))
}

fn Run.calculate(edit self, window: Int) {
  a = @known[@pick(window)]
  b = @known[@pick(window)]
  (value, number, by_a, by_b) = match @rng.below(9) {
    0 | 1 => (@tape.add(a.value, b.value), reduced(a.number + b.number), 1, 1)
    2 | 3 => (@tape.sub(a.value, b.value), reduced(a.number - b.number), 1, -1)
    4 => (@tape.neg(a.value), reduced(-a.number), -1, 0)
    5 if b.number != 0 => {
      inverse = power(b.number, modulus - 2)
      by_b = -product(a.number, product(inverse, inverse))
      (@tape.div(a.value, b.value), product(a.number, inverse), inverse, by_b)
    }
    else => (@tape.mul(a.value, b.value), product(a.number, b.number), b.number, a.number)
  }

  var gradient = [0; max_inputs]
  for i in 0..max_inputs {
    gradient[i] = reduced(product(by_a, a.gradient[i]) + product(by_b, b.gradient[i]))
  }

  @known.push(Known { value, number, gradient })
}

// Records a weighted sum of most of the last few values. Such steps are often too costly to fold.
fn Run.add_weighted_sum(edit self, window: Int) {
  var operands = List<(Value<Residue>, Residue)>(), gradient = [0; max_inputs]
  for known in @known.last_items(window) {
    if @rng.below(5) == 0 { continue }
    slope = @rng.below(modulus)
    operands.push((known.value, Residue(slope)))
    for i in 0..max_inputs {
      gradient[i] = reduced(gradient[i] + product(slope, known.gradient[i]))
    }
  }

  @known.push(Known { value: @tape.record(Residue(7), operands), number: 7, gradient })
}

fn Run.hold_or_release(edit self) {
  edit known = @known[@pick(@known.size)]
  if known.holds > 0 and @rng.below(3) > 0 {
    @tape.release(known.value)
    known.holds -= 1
  } else {
    @tape.hold(known.value)
    known.holds += 1
  }
}

fn Run.expect_gradients(self) {
  for known in @known {
    expect known.value.number.value == known.number
    expect @tape.gradient(known.value).map(d => Int(d.value)) == known.gradient[..@inputs]
  }
}

// Collects, keeping the last few values as well as those that are held.
fn Run.collect(edit self, kept: Int, width: Width = 0) {
  first_kept = @known.size - min(kept, @known.size)
  steps_before = @tape.step_count()
  links_before = @tape.link_count()
  keep = @known[first_kept..].map(known => known.value)
  var without_width = copy @tape
  report = @tape.collect(keep, width)
  expect report.dropped == without_width.collect(keep).dropped
  expect @tape.link_count() <= without_width.link_count()
  expect @tape.step_count() == steps_before - report.dropped - report.folded
  expect @tape.link_count() == links_before - report.links_removed

  for index, known in @known.take() {
    if known.holds > 0 or index >= first_kept or known.value.origin is not :step(_, _) {
      @known.push(known)
    } else {
      expect @tape.gradient(known.value) fails :not_on_tape
    }
  }

  @expect_gradients()
  named = @known.filter_map(known => @tape.position(known.value))
  expect_compact(@tape.steps, named)
  if width > 0 { expect_narrow_parts_folded(@tape, named, width) }
}

type Links = Set<(Position, Position)>

fn links_of(steps: Steps<Residue>) -> Links {
  var links = Links()
  for user in 0..steps.count() {
    for link in steps.start(user)..steps.ends[user] {
      links.add((steps.sources[link], Position(user)))
    }
  }

  links
}

// All the calculated steps that links join to this one without going through an input.
fn part_of(step: Position, links: Links, inputs: [Position]) -> Set<Position> {
  var part = Set.of([step]), size = 0
  while part.size > size {
    size = part.size
    for (source, user) in links {
      if not inputs.has(source) and (part.has(source) or part.has(user)) {
        part.extend([source, user])
      }
    }
  }

  part
}

fn links_after_folding(links: Links, step: Position) -> Links {
  var after = links.filter(link => link.0 != step and link.1 != step)
  outward = links.filter(link => link.0 == step)
  for (source, _) in links.filter(link => link.1 == step) {
    for (_, user) in outward { after.add((source, user)) }
  }

  after
}

fn expect_narrow_parts_folded(tape: Tape<Residue>, named: [Position], width: Int) {
  links = links_of(tape.steps)
  var seen = Set.of(named)
  for step in Position(0)..Position(tape.step_count()) {
    if seen.has(step) { continue }
    part = part_of(step, links, tape.inputs)
    seen.add_all(part)
    if part.count(other => named.has(other)) > width { continue }
    var if_folded = copy links
    for other in part {
      if not named.has(other) { if_folded = links_after_folding(if_folded, other) }
    }

    expect if_folded.size > links.size
  }
}

fn expect_compact(steps: Steps<Residue>, named: [Position]) {
  links = links_of(steps)
  expect links.all(link => link.0 < link.1)  // They're in dependency order.
  expect links.size == steps.link_count()    // None are parallel.
  for step in Position(0)..Position(steps.count()) {
    if named.has(step) { continue }
    expect links.any(link => link.0 == step)  // It isn't abandoned.
    expect links_after_folding(links, step).size > links.size
  }
}

test "gradients agree with forward mode, before and after each collection" (seed: u32) {
  var run = Run { rng: random.new(seed), tape: Tape.new() }
  window = 2 + run.rng.below(12)
  run.add_input()
  for _ in 0..3 {
    for _ in 0..run.rng.below(120) {
      match run.rng.below(20) {
        0 if run.inputs < max_inputs => run.add_input()
        1 => run.add_constant()
        2 => run.hold_or_release()
        3 => run.calculate(run.known.size)
        else => run.calculate(window)
      }
    }

    run.expect_gradients()
    run.collect(1 + run.rng.below(4))
  }
}

test "gradients survive frequent collections of a tape that mostly can't be folded" (seed: u32) {
  var run = Run { rng: random.new(seed), tape: Tape.new() }
  window = 4 + run.rng.below(4)
  for _ in 0..4 { run.add_input() }
  for _ in 0..12 {
    for _ in 0..run.rng.below(8) {
      match run.rng.below(20) {
        0 => run.hold_or_release()
        1 => run.calculate(run.known.size)
        else => run.add_weighted_sum(window)
      }
    }

    run.collect(if run.rng.below(5) == 0 { 1 + run.rng.below(window) } else { window })
  }
}

test "gradients survive any widths, which fold the parts that they cover" (seed: u32) {
  var run = Run { rng: random.new(seed), tape: Tape.new() }
  window = 3 + run.rng.below(5)
  for _ in 0..3 { run.add_input() }
  for _ in 0..8 {
    for _ in 0..run.rng.below(20) {
      match run.rng.below(20) {
        0 if run.inputs < max_inputs => run.add_input()
        1 => run.hold_or_release()
        2 => run.calculate(run.known.size)
        3..=6 => run.calculate(window)
        // What comes next starts from the inputs again, and so is a new part.
        7 => run.known.extend(List.filled_by(window, i => Known { ..run.known[i % 3], holds: 0 }))
        else => run.add_weighted_sum(window)
      }
    }

    run.collect(1 + run.rng.below(window), width: run.rng.below(10))
  }
}

// A mark, with how many values were known at it and the tape's size then.
type Marked { mark: Mark, known: Size, size: (Int, Int), is_stale: Bool = false }

// Tries a rewind, and returns the values that it removed. The run must have no constants.
fn Run.rewind(edit self, to: Marked) -> List<Known> {
  is_in_use = not to.is_stale
    and @known[to.known..].any(known => known.holds > 0 or known.value.origin is :input(_, _))
  if to.is_stale or is_in_use {
    before = copy @tape
    if is_in_use {
      expect @tape.rewind(to.mark) fails :in_use
    } else {
      expect @tape.rewind(to.mark) fails :stale_mark
    }

    expect @tape == before
    return []
  }

  @tape.rewind(to.mark)
  expect steps_and_links(@tape) == to.size
  @known.split_off(to.known)
}

test "gradients survive any rewinds, and a removed value never comes back" (seed: u32) {
  var run = Run { rng: random.new(seed), tape: Tape.new() }
  var marks = List<Marked>(), removed = List<Known>()
  for _ in 0..2 { run.add_input() }
  for _ in 0..4 {
    for _ in 0..run.rng.below(100) {
      match run.rng.below(30) {
        0 if run.inputs < max_inputs => run.add_input()
        1..=3 => run.hold_or_release()
        4..=9 => marks.push(Marked {
          mark: run.tape.mark(),
          known: run.known.size,
          size: steps_and_links(run.tape),
        })
        10..=15 => {
          to = run.rng.choice(marks.last_items(1 << run.rng.below(6))) else continue
          removed.append(run.rewind(to))
          for edit marked in marks {
            if marked.known > run.known.size { marked.is_stale = true }
          }
        }
        else => run.calculate(1 + run.rng.below(run.known.size))
      }
    }

    run.expect_gradients()
    for gone in removed { expect run.tape.gradient(gone.value) fails :not_on_tape }
    run.collect(1 + run.rng.below(6), width: run.rng.below(3))
    for edit marked in marks { marked.is_stale = true }
  }
}

test "derivatives along a direction are the gradients, weighted by it" (seed: u32) {
  var run = Run { rng: random.new(seed), tape: Tape.new() }
  run.add_constant()
  for _ in 0..max_inputs {
    run.add_input()
    for _ in 0..run.rng.below(10) { run.calculate(5) }
  }

  weights = List.filled_by(max_inputs, _ => run.rng.below(modulus))
  values = run.known.map(known => known.value)
  for i, rate in run.tape.derivatives_along(weights.map(weight => Residue(weight)), values) {
    var expected = 0
    for j, part in run.known[i].gradient {
      expected = reduced(expected + product(weights[j], part))
    }

    expect rate.value == expected
  }
}
