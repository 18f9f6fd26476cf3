// Collects tapes of many shapes in exact mode. Each has to take a time in proportion to its size,
// and keep its gradient. Loops are drawn at random, and the other shapes each aim at one kind of
// work that a collection does. Each is collected with no width, and with one.

import random
import tapes { Residue, Tape, Value }

import ./support/checks { Outcome, is_exact_in_time }
import ./support/shapes { new_inputs, random_weighted_sum, total_size }

type Number = Value<Residue>

// The time that's allowed for each step and link that's recorded.
const time_per_item = 20us

// A run that doesn't collect gives the size and the gradient to compare with.
type Run { tape: Tape<Residue>, rng: random.Rng = random.new(0), is_collected: Bool, width: Int }

fn Run.weighted_sum(edit self, operands: [Number]) -> Number {
  random_weighted_sum(edit @tape, edit @rng, operands)
}

fn Run.hold(edit self, operands: [Number]) -> Number {
  value = @weighted_sum(operands)
  @tape.hold(value)
  value
}

fn Run.collect(edit self, keep: [Number]) {
  if @is_collected { @tape.collect(keep, @width) }
}

// What's done with each round's value.
type Reading = ignored | held | summed

// A recurrence on its last `terms` values.
data Loop {
  terms: Int,
  // It starts from sums of this many inputs.
  start_width: Int,
  // Each round uses the next of this many other inputs, if there are any.
  inputs_in_turn: Int,
  reading: Reading,
  is_collected_as_it_goes: Bool,
  keeps_last_terms: Bool,
}

const rounds = 30_000

fn draw_loop(edit rng: random.Rng) -> Loop {
  Loop {
    terms: 2 + rng.below(3),
    start_width: draw_count(edit rng),
    inputs_in_turn: draw_count(edit rng),
    reading: Reading.all[rng.below(3)],
    is_collected_as_it_goes: rng.below(2) == 0,
    keeps_last_terms: rng.below(2) == 0,
  }
}

// Returns zero, or a power of two up to about the number of rounds.
fn draw_count(edit rng: random.Rng) -> Int {
  if rng.below(4) == 0 { 0 } else { 1 << rng.below(16) }
}

fn Run.iterate(edit self, plan: Loop) -> List<Number> {
  start = new_inputs(edit @tape, plan.start_width)
  inputs = new_inputs(edit @tape, plan.inputs_in_turn)
  var live = List.filled(plan.terms, @weighted_sum(start)), result = @tape.constant(Residue(0))
  for round in 0..rounds {
    if not inputs.is_empty() { live.push(inputs[round % inputs.size]) }
    next = @weighted_sum(live)
    live = live[1..plan.terms] + [next]
    result = match plan.reading {
      :ignored => next
      :held => @hold([next])
      :summed => @weighted_sum([result, next])
    }

    if @is_collected and plan.is_collected_as_it_goes {
      @tape.collect_if_due(live[..] + [result], width: @width)
    }
  }

  if plan.keeps_last_terms { live + [result] } else { [result] }
}

// Every middle step lies between every input and every result, and those are linked already. So
// each may be folded, which visits all the pairs. If the links from three inputs are missing, none
// may be, and a test can visit nearly all the pairs before it finds that out.
fn Run.crossings(edit self, width: Int, is_stuck: Bool) -> List<Number> {
  inputs = new_inputs(edit @tape, width)
  middle = List.filled_by(width, _ => @weighted_sum(inputs))
  operands = middle + inputs[if is_stuck { 3 } else { 0 }..]
  List.filled_by(width, _ => @weighted_sum(operands))
}

// Each fold links much-used inputs to wide results, and a stuck step might lie between any two.
fn Run.hubs(edit self) -> List<Number> {
  inputs = new_inputs(edit @tape, 1600)
  var results = List<Number>()
  for _ in 0..inputs.size / 8 {
    copies = inputs.map(input => @weighted_sum([input]))
    for _ in 0..8 { results.push(@weighted_sum(copies)) }
  }

  stuck = @weighted_sum(inputs[..3])
  for _ in 0..3 { results.push(@weighted_sum([stuck])) }
  results
}

// An old part of the tape unravels a little further with each pass, and a costly part follows it.
fn Run.unraveling(edit self) -> List<Number> {
  var three = new_inputs(edit @tape, 3)
  for _ in 0..rounds { three = List.filled_by(3, _ => @weighted_sum(three)) }
  @collect(three)
  @crossings(600, is_stuck: false) + [three[0]]
}

type Shape = iteration(Loop) | crossings | stuck_crossings | hubs | unraveling

// The gradient is that of a sum of the shape's results.
fn run(shape: Shape, is_collected: Bool, width: Int = 0) -> Outcome {
  var recording = Run { tape: Tape.new(), is_collected, width }
  results = match shape {
    :iteration(plan) => recording.iterate(plan)
    :crossings => recording.crossings(700, is_stuck: false)
    :stuck_crossings => recording.crossings(700, is_stuck: true)
    :hubs => recording.hubs()
    :unraveling => recording.unraveling()
  }

  recording.collect(results)
  size = total_size(recording.tape)
  sum = recording.weighted_sum(results)
  Outcome { gradient: recording.tape.gradient(sum), size }
}

// Says whether a shape is collected in time, and keeps its gradient.
fn passes(shape: Shape, width: Int) -> Bool {
  uncollected = run(shape, is_collected: false)
  limit = max(time_per_item * uncollected.size * max(1, width), 1s)
  name = "{shape}, width {width}"
  is_exact_in_time(name, uncollected, limit, () => run(shape, is_collected: true, width: width))
}

fn main() -> u8 {
  var rng = random.new(0), shapes = List.filled_by(100, _ => Shape.iteration(draw_loop(edit rng)))
  shapes.extend([:crossings, :stuck_crossings, :hubs, :unraveling])
  failures = shapes.count(shape => not passes(shape, 0) or not passes(shape, 4))
  Console.print("{failures} of {shapes.size} shapes failed.")
  if failures == 0 { 0 } else { 1 }
}
