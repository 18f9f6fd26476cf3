// Runs random loops in exact mode, with a width that covers what they carry. A loop's tape may grow
// with the values that it holds and the inputs that it makes, but not with the rounds between them.

import random
import tapes { Residue, Tape, Value }

import ./support/shapes { new_inputs, random_weighted_sum }

type Number = Value<Residue>

// How a round calculates one of the values that it passes on.
type Update = mixed | summed | delayed | seldom

// What's held when a round takes a reading.
type Reading = nothing | one_value | every_value | side_value | temporary | every_temporary

data Loop {
  updates: List<Update>,
  // The sizes of the layers of temporaries in a round.
  layers: List<Int>,
  // How likely a step is to use each value of the layer before it.
  percent: Int,
  // Whether each round is wired differently.
  varies: Bool,
  reading: Reading,
  makes_inputs: Bool,
  starts_from_wide_part: Bool,
  spare_width: Int,
  min_size: Int,
  seed: Int,
}

fn draw_loop(edit rng: random.Rng) -> Loop {
  Loop {
    updates: List.filled_by(1 + rng.below(6), _ => Update.all[max(0, rng.below(6) - 2)]),
    layers: List.filled_by(rng.below(3), _ => 1 + rng.below(12)),
    percent: 10 + rng.below(90),
    varies: rng.below(3) == 0,
    reading: Reading.all[rng.below(Reading.all.size)],
    makes_inputs: rng.below(2) == 0,
    starts_from_wide_part: rng.below(3) == 0,
    spare_width: [0, 0, 1, 1_000_000_000][rng.below(4)],
    min_size: [0, 500, 8192, 100_000][rng.below(4)],
    seed: rng.below(1 << 32),
  }
}

type Run { plan: Loop, tape: Tape<Residue>, wiring: random.Rng, slopes: random.Rng = random.new(0) }

fn Run.weighted_sum(edit self, operands: [Number]) -> Number {
  random_weighted_sum(edit @tape, edit @slopes, operands)
}

fn Run.weighted_sum_of_some(edit self, layer: [Number]) -> Number {
  var operands = layer.filter(_ => @wiring.below(100) < @plan.percent)
  if operands.is_empty() { operands.push(layer[@wiring.below(layer.size)]) }
  @weighted_sum(operands)
}

fn Run.hold(edit self, values: [Number]) {
  for value in values { @tape.hold(value) }
}

fn Run.start(edit self) -> List<Number> {
  var cells = new_inputs(edit @tape, 20)
  if @plan.starts_from_wide_part {
    for _ in 0..3 {
      cells = List.filled_by(cells.size, _ => @weighted_sum(cells))
    }

    @hold(cells)
  }

  cells[..@plan.updates.size]
}

fn Run.advance(edit self, edit state: List<Number>, round: Int, is_read: Bool) {
  if not @plan.varies { @wiring = random.new(@plan.seed) }
  var layer = copy state
  for size in copy @plan.layers {
    layer = List.filled_by(size, _ => @weighted_sum_of_some(layer))
  }

  for i, update in copy @plan.updates {
    term = @weighted_sum_of_some(layer)
    state[i] = match update {
      :mixed => term
      :summed => @weighted_sum([state[i], term])
      :delayed => state[(i + 1) % state.size]
      :seldom => if round % 37 == 0 { term } else { state[i] }
    }
  }

  if not is_read { return }
  match @plan.reading {
    :nothing => {}
    :one_value => @hold(state[..1])
    :every_value => @hold(state)
    :side_value => @hold([@weighted_sum(state)])
    :temporary => @hold(layer[..1])
    :every_temporary => @hold(layer)
  }

  if @plan.makes_inputs {
    state[0] = @weighted_sum([state[0], @tape.input(Residue(1))])
  }
}

type Outcome { links_at_start: Int, links: Int, gradient: List<Residue> }

// The gradient is that of a sum of the loop's results.
fn run(plan: Loop, readings: Int, gap: Int, is_collected: Bool) -> Outcome {
  var recording = Run { plan, tape: Tape.new(), wiring: random.new(plan.seed) }
  var state = recording.start()
  (links_at_start, width) = (recording.tape.link_count(), state.size + plan.spare_width)
  for round in 0..readings * gap {
    recording.advance(edit state, round, round % gap == 0)
    if is_collected { recording.tape.collect_if_due(state, width, plan.min_size) }
  }

  if is_collected { recording.tape.collect(state, width) }
  links = recording.tape.link_count()
  sum = recording.weighted_sum(state)
  Outcome { links_at_start, links, gradient: recording.tape.gradient(sum) }
}

// A reading may cost one whole round, and two layers of what's carried, with a new input.
fn Loop.links_per_reading(self) -> Int {
  carried = @updates.size
  var round = carried, last = carried
  for size in @layers + [carried] { round += replace(edit last, size) * size }
  round + 2 * (carried + 1) * (carried + 1)
}

fn passes(plan: Loop, readings: Int, gap: Int) -> Bool {
  outcome = run(plan, readings, gap, is_collected: true)
  limit = outcome.links_at_start + (readings + 1) * plan.links_per_reading()
  is_exact = outcome.gradient == run(plan, readings, gap, is_collected: false).gradient
  if is_exact and outcome.links <= limit { return true }
  Console.print("{plan}, {readings} readings: {outcome.links} links of {limit}, exact={is_exact}")
  false
}

fn main() -> u8 {
  var rng = random.new(0)
  plans = List.filled_by(100, _ => draw_loop(edit rng))
  failures = plans.count(plan => not passes(plan, 2, 5000) or not passes(plan, 200, 60))
  Console.print("{failures} of {plans.size} loops failed.")
  if failures == 0 { 0 } else { 1 }
}
