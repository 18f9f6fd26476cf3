// Reverse-mode automatic differentiation, on a tape that can be collected.
//
// A `Tape<F64>` differentiates in floating point, and a `Tape<Residue>` does so exactly, modulo a
// prime. A call that fails leaves its tape as it was.

pub module

import ./collector { Compacted }
import ./residue
import ./scalar
import ./steps { Position, Steps }

// The numbers of exact mode. `Residue(n)` is n modulo `prime`, and `.value` is that as an Int.
pub type Residue = residue.Residue

pub const prime = residue.prime

// F64 or Residue. Write a calculation for any `N: Scalar` to run it in both modes.
pub trait Scalar = scalar.Scalar

// F64, which also has roots, logarithms and sines.
pub trait Real = scalar.Real

pub type Problem = not_on_tape | not_held | not_an_input | division_by_zero | full

Problem is Shown {
  fn text(self) -> Text {
    match self {
      :not_on_tape => "the value wasn't held during a collection, or is from another tape"
      :not_held => "the value was released more often than it was held"
      :not_an_input => "a derivative can only be taken with respect to an input"
      :division_by_zero => "division by zero in exact mode"
      :full => "the tape has reached 2^32 steps or links"
    }
  }
}

// A number, and where it is on a tape. Use it only with the tape that it came from.
pub type Value<N: Scalar> { pub readonly number: N, origin: Origin }

// An input has its index in the gradient.
type Origin = constant | input(Size) | step(Serial)

// Counts the steps that were recorded before this one. Unlike a position, it never changes, and
// never comes to mean another step.
type Serial = Int

// A tape may keep the memory for twice its steps and links, and for this many more.
const spare_room = 1 << 16

pub type Tape<N: Scalar> {
  steps: Steps<N> = Steps.new(),
  inputs: List<Position> = [],
  // How many times each held step is held.
  holds: Map<Serial, Int> = Map(),
  // Where the last collection left the steps that were held or kept.
  survivors: Map<Serial, Position> = Map(),
  // The steps from this position on were recorded since the last collection.
  first_fresh: Size = 0,
  // How many steps have been collected, which is a fresh step's serial minus its position.
  removed: Int = 0,
  // How much the last collection went over without removing it, in names or in steps and links.
  revisited: Int = 0,
  // The most steps and links that a collection has begun with, since memory was last given back.
  peak_size: Int = 0,
}

// What a collection did. The first two are counts of steps.
pub data Collection { dropped: Size, folded: Size, links_removed: Size }

pub fn Tape.new() -> Tape<N> { Tape {} }

// The number of steps on the tape, including its inputs.
pub fn Tape.step_count(self) -> Size { @steps.count() }

pub fn Tape.link_count(self) -> Size { @steps.link_count() }

// Adds a variable to differentiate with respect to.
pub fn Tape.input(edit self, number: N) -> Value<N> fails Problem {
  if not @steps.has_room(0) { fail :full }
  @inputs.push(@steps.finish_step())
  Value { number, origin: :input(@inputs.size - 1) }
}

// A constant takes no room on the tape, and nor does anything calculated from constants alone.
pub fn Tape.constant(self, number: N) -> Value<N> { Value { number, origin: :constant } }

// Records any operation, given its result and its derivative with respect to each operand.
pub fn Tape.record(edit self, number: N, operands: [(Value<N>, N)]) -> Value<N> fails Problem {
  // Every operand is checked first, so that a failure can't leave half a step.
  var links = 0
  for (operand, _) in operands {
    if @position(operand) is not none { links += 1 }
  }

  if links == 0 { return @constant(number) }
  if not @steps.has_room(links) { fail :full }
  for (operand, slope) in operands {
    if @position(operand) is some(source) { @steps.add_link(source, slope) }
  }

  Value { number, origin: :step(@removed + @steps.finish_step()) }
}

// The same as `record`, without its loops, for the operations below.
inline fn Tape.record_two(
  edit self,
  number: N,
  a: Value<N>,
  by_a: N,
  b: Value<N>,
  by_b: N,
) -> Value<N> fails Problem {
  first = @position(a)
  second = @position(b)
  links = Int(first is not none) + Int(second is not none)
  if links == 0 { return @constant(number) }
  if not @steps.has_room(links) { fail :full }
  if first is some(source) { @steps.add_link(source, by_a) }
  if second is some(source) { @steps.add_link(source, by_b) }
  Value { number, origin: :step(@removed + @steps.finish_step()) }
}

inline fn Tape.record_one(edit self, number: N, x: Value<N>, slope: N) -> Value<N> fails Problem {
  @record_two(number, x, slope, @constant(number), slope)
}

pub fn Tape.add(edit self, a: Value<N>, b: Value<N>) -> Value<N> fails Problem {
  @record_two(a.number.plus(b.number), a, N.from_int(1), b, N.from_int(1))
}

pub fn Tape.sub(edit self, a: Value<N>, b: Value<N>) -> Value<N> fails Problem {
  @record_two(a.number.plus(b.number.negated()), a, N.from_int(1), b, N.from_int(-1))
}

pub fn Tape.mul(edit self, a: Value<N>, b: Value<N>) -> Value<N> fails Problem {
  @record_two(a.number.times(b.number), a, b.number, b, a.number)
}

// Dividing by zero fails in exact mode. With floats it gives an infinity or NaN, as `/` does.
pub fn Tape.div(edit self, a: Value<N>, b: Value<N>) -> Value<N> fails Problem {
  quotient = a.number.over(b.number) else fail :division_by_zero
  reciprocal = N.from_int(1).over(b.number) else fail :division_by_zero
  @record_two(quotient, a, reciprocal, b, quotient.times(reciprocal).negated())
}

pub fn Tape.neg(edit self, x: Value<N>) -> Value<N> fails Problem {
  @record_one(x.number.negated(), x, N.from_int(-1))
}

pub fn Tape.sqrt<N: Real>(edit self, x: Value<N>) -> Value<N> fails Problem {
  root = x.number.sqrt()
  @record_one(root, x, 0.5 / root)
}

pub fn Tape.pow<N: Real>(edit self, x: Value<N>, exponent: N) -> Value<N> fails Problem {
  // The usual formula would give NaN for the slope of x^0 at 0.
  slope = if exponent == 0.0 { N(0) } else { exponent * x.number.pow(exponent - 1.0) }
  @record_one(x.number.pow(exponent), x, slope)
}

pub fn Tape.exp<N: Real>(edit self, x: Value<N>) -> Value<N> fails Problem {
  power = x.number.exp()
  @record_one(power, x, power)
}

pub fn Tape.ln<N: Real>(edit self, x: Value<N>) -> Value<N> fails Problem {
  @record_one(x.number.ln(), x, 1.0 / x.number)
}

pub fn Tape.sin<N: Real>(edit self, x: Value<N>) -> Value<N> fails Problem {
  @record_one(x.number.sin(), x, x.number.cos())
}

pub fn Tape.cos<N: Real>(edit self, x: Value<N>) -> Value<N> fails Problem {
  @record_one(x.number.cos(), x, -x.number.sin())
}

// Returns the derivative of a value with respect to each input, in the order they were added.
pub fn Tape.gradient(self, value: Value<N>) -> List<N> fails Problem {
  position = @position(value) else return List.filled(@inputs.size, N.from_int(0))
  @steps.gradient(position, @inputs)
}

// Returns one part of the gradient. That takes as long as finding all of it.
pub fn Tape.derivative(self, value: Value<N>, input: Value<N>) -> N fails Problem {
  :input(index) = input.origin else fail :not_an_input
  @gradient(value).get(index) else fail :not_on_tape
}

// Keeps a value through every collection, until it's released as many times as it was held. Inputs
// and constants are always kept, so holding or releasing one does nothing.
pub fn Tape.hold(edit self, value: Value<N>) fails Problem {
  _ = @position(value)
  if value.origin is :step(serial) { @holds.increment(serial) }
}

// Undoes one `hold`. The value can still be used until the next collection.
pub fn Tape.release(edit self, value: Value<N>) fails Problem {
  :step(serial) = value.origin else return
  edit count = @holds.get(serial) else fail :not_held
  count -= 1
  if count == 0 { @holds.swap_remove(serial) }
}

// Drops abandoned steps, and folds unnamed ones. The values in `keep` count as held for this one
// collection. Afterward, any calculated value that wasn't held fails with `not_on_tape`.
pub fn Tape.collect(edit self, keep: [Value<N>] = []) -> ignorable Collection fails Problem {
  var survivors = Map<Serial, Position>()
  for serial, _ in @holds { survivors[serial] = @step_position(serial) }
  for value in keep {
    if @position(value) is some(position) and value.origin is :step(serial) {
      survivors[serial] = position
    }
  }

  var first_changed = @first_fresh
  for serial, position in @survivors {
    if not survivors.has(serial) { first_changed = min(first_changed, Int(position)) }
  }

  steps_before = @steps.count()
  links_before = @steps.link_count()
  @peak_size = max(@peak_size, steps_before + links_before)
  var named = @inputs + survivors.values()
  Compacted { dropped, cut } = collector.compact(edit @steps, edit named, first_changed)
  @inputs.copy_from(named[..@inputs.size])
  for index, position in named[@inputs.size..] { survivors.value_at(index) = position }

  removed = steps_before - @steps.count()
  @survivors = survivors
  @removed += removed
  @first_fresh = @steps.count()
  @revisited = max(named.size, @steps.size_from(cut))
  if @peak_size > 2 * @steps.size_from(0) + spare_room { @give_memory_back() }
  Collection {
    dropped,
    folded: removed - dropped,
    links_removed: links_before - @steps.link_count(),
  }
}

fn Tape.give_memory_back(edit self) {
  @steps.shrink()
  @holds.shrink_to_fit()
  @peak_size = 0
}

// Collects once at least `min_size` steps and links have been recorded since the last collection.
// Call it each time around a loop. It waits longer after a collection that had much to go over, so
// the total cost stays in proportion to what's recorded. The default keeps the work in the cache.
pub fn Tape.collect_if_due(
  edit self,
  keep: [Value<N>] = [],
  min_size: Size = 8192,
) -> ignorable Collection? fails Problem {
  if @steps.size_from(@first_fresh) >= max(min_size, @revisited) { @collect(keep) } else { none }
}

// Checks in exact mode the very folds that `collect(keep)` would make on a tape of floats, and says
// whether every held value keeps its gradient. It works on a copy, and takes two gradients for each
// held value. If it passes, any change in a float gradient comes from floating point alone.
pub fn Tape.folds_exactly<N: Real>(self, keep: [Value<N>] = []) -> Bool fails Problem {
  @keeps_gradients(keep, (edit twin, held) => twin.collect(held))
}

// Says whether a collector leaves each held value its gradient. Tests pass it faulty ones.
fn Tape.keeps_gradients<N: Real>(
  self,
  keep: [Value<N>],
  collect: fn(edit Tape<Residue>, [Value<Residue>]) fails Problem,
) -> Bool fails Problem {
  var twin = @exact_twin()
  var held = keep.map(value => Value { number: Residue(0), origin: value.origin })
  for serial, _ in @holds {
    held.push(Value { number: Residue(0), origin: :step(serial) })
  }

  before = held.map(value => twin.gradient(value))
  collect(edit twin, held)
  before == held.map(value => twin.gradient(value))
}

// The folds don't depend on the slopes, so each float's bits can stand in for it.
fn Tape.exact_twin<N: Real>(self) -> Tape<Residue> {
  Tape {
    steps: @steps.map(slope => Residue(Int.wrap(F64(slope).bits()))),
    inputs: @inputs,
    holds: @holds,
    survivors: @survivors,
    first_fresh: @first_fresh,
    removed: @removed,
  }
}

// Returns none for a constant.
inline fn Tape.position(self, value: Value<N>) -> Position? fails Problem {
  match value.origin {
    :constant => none
    :input(index) => @inputs.get(index) else fail :not_on_tape
    :step(serial) => @step_position(serial)
  }
}

inline fn Tape.step_position(self, serial: Serial) -> Position fails Problem {
  position = serial - @removed
  if @first_fresh <= position < @steps.count() { return Position(position) }
  @survivors.get(serial) else fail :not_on_tape
}
