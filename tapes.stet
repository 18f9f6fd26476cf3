// Reverse-mode automatic differentiation, on a tape that can be collected.
//
// A `Tape<F64>` differentiates in floating point, and a `Tape<Residue>` does so exactly, modulo a
// prime. A call that fails leaves its tape as it was.

pub module

part tape/recording, tape/floats, tape/holding, tape/rewinding

import clock { random_id }
import random

import ./collector { Compacted }
import ./proofs/linear { congruent }
import ./residue
import ./scalar
import ./serials { Serial, Serials }
import ./steps { Position, Steps }

// The numbers of exact mode. `Residue(n)` is n modulo `prime`, and `.value` is that as an Int.
pub type Residue = residue.Residue

pub const prime = residue.prime

// F64 or Residue. Write a calculation for any `N: Scalar` to run it in both modes.
pub trait Scalar = scalar.Scalar

// F64, which also has roots, logarithms and sines.
pub trait Real = scalar.Real

pub type Problem =
  | not_on_tape
  | not_held
  | not_an_input
  | division_by_zero
  | full
  | stale_mark
  | in_use

Problem is Shown {
  fn text(self) -> Text {
    match self {
      :not_on_tape =>
        "the value wasn't held during a collection, was rewound, or is from another tape"
      :not_held => "the value was released more often than it was held"
      :not_an_input => "a derivative can only be taken with respect to an input"
      :division_by_zero => "division by zero in exact mode"
      :full => "the tape has reached 2^32 steps or links"
      :stale_mark => "the mark was made stale by a collection or a rewind, or is from another tape"
      :in_use => "the rewind would remove an input or a held value"
    }
  }
}

// A number, and where it is on a tape. Any other tape refuses it, unless it's a constant.
pub type Value<N: Scalar> { pub readonly number: N, origin: Origin }

// An input has its index in the gradient.
type Origin = constant | input(TapeId, Size) | step(TapeId, Serial)

// Tells a tape from any that was made separately. It's random, so nothing else may depend on it.
type TapeId = Int

// A tape may keep the memory for twice its steps and links, and for this many more.
const spare_room = 1 << 16

// A collection that begins with at most this many steps and links makes every fold.
const small_size = 1000

pub type Tape<N: Scalar> {
  id: TapeId,
  steps: Steps<N> = Steps.new(),
  inputs: List<Position> = [],
  // How many times each held step is held.
  holds: Map<Serial, Int> = Map(),
  // Where the last collection left the steps that were held or kept.
  survivors: Map<Serial, Position> = Map(),
  // The steps from this position on were recorded since the last collection.
  first_fresh: Size = 0,
  // The serials of those fresh steps.
  serials: Serials = Serials.new(),
  // How many collections have run.
  collections: Int = 0,
  // How much the last collection went over without removing it, in names or in steps and links.
  revisited: Int = 0,
  // The most steps and links that a collection or a rewind has begun with, since memory was last
  // given back.
  peak_size: Int = 0,
  // Whether any collection has left folds unmade, since the last one that made them all.
  has_left_folds: Bool = false,
}
  claim max(@first_fresh, @serials.end()) <= @steps.ends.size
  claim max(@steps.ends.size, @steps.sources.size) <= @steps.capacity
  claim every position in @inputs { position <= @inputs[@inputs.size - 1] < @steps.ends.size }
  claim every serial, position in @survivors {
    position < @first_fresh and serial < @serials.serial(@first_fresh)
  }

  // Whatever is held is on the tape.
  claim every serial, count in @holds { count > 0 and @step_at(serial) is not none }

  // A call that fails leaves the tape as it was.
  claim every method {
    if fails { identical(self, old self) }
  }

  claim every method { @id == old @id }

  // No call loses an input or a held value, and only `release` ends a hold.
  claim every method { @inputs.size >= old @inputs.size }
  claim every method except [release] {
    every serial, count in old @holds { (@holds.get(serial) else 0) >= count }
  }

  // A value that was collected or rewound never comes to mean another step.
  claim every method {
    @next_serial() >= (old self).next_serial() and every serial: Serial {
      if serial < (old self).next_serial() and (old self).step_at(serial) is none {
        @step_at(serial) is none
      }
    }
  }

  // Only a collection or a rewind makes a mark stale, and a stale one stays so.
  claim every method except [collect, collect_if_due, rewind] {
    every mark: Mark {
      if (old self).accepts(mark) { @accepts(mark) }
    }
  }

  claim every method {
    every mark: Mark {
      if (old self).is_past(mark) {
        @is_past(mark) and ((old self).accepts(mark) or not @accepts(mark))
      }
    }
  }

  // In exact mode, no call changes the derivatives of a value that it leaves on the tape.
  claim every method { @has_derivatives_of(old self) }

spec fn Tape.next_serial(self) -> Int { @serials.offset + @steps.ends.size }

// Says whether a value can be used. Any other fails with `not_on_tape`.
pub spec fn Tape.has(self, value: Value<N>) -> Bool {
  value.origin is :constant or @step_of(value) is not none
}

// Says whether a value is an input or a step of a tape with another id.
internal spec fn Tape.is_foreign(self, value: Value<N>) -> Bool {
  match value.origin {
    :constant => false
    :input(id, _) | :step(id, _) => id != @id
  }
}

// Says whether a value is a constant or an input, or is held, or is in `keep`.
pub spec fn Tape.keeps(self, value: Value<N>, keep: [Value<N>]) -> Bool {
  if value.origin is :step(id, serial) {
    id == @id and @keeps_step(serial, keep)
  } else {
    @has(value)
  }
}

spec fn Tape.keeps_step(self, serial: Serial, keep: [Value<N>]) -> Bool {
  @holds.has(serial) or any value in keep { value.origin == :step(@id, serial) }
}

spec fn Tape.step_of(self, value: Value<N>) -> Position? {
  match value.origin {
    :input(id, index) if id == @id => @inputs.get(index)
    :step(id, serial) if id == @id => @step_at(serial)
    else => none
  }
}

spec fn Tape.step_at(self, serial: Serial) -> Position? {
  if @serials.position(serial) is some(position) and @first_fresh <= position < @steps.ends.size {
    Position(position)
  } else {
    @survivors.get(serial)
  }
}

// A value's derivative with respect to the input at an index, in exact mode.
spec fn Tape.exact_derivative(self, value: Value<N>, index: Int) -> Int {
  if @step_of(value) is some(of) and @inputs.get(index) is some(by) {
    @steps.derivative(of, by)
  } else {
    0
  }
}

spec fn Tape.has_derivatives_of(self, before: Tape<N>) -> Bool {
  every value: Value<N> {
    every index in 0..before.inputs.size {
      if N.is_exact() and before.has(value) and @has(value) {
        congruent(@exact_derivative(value, index), before.exact_derivative(value, index))
      }
    }
  }
}

// How many calculated values a loop carries from round to round. With a width above 0, a collection
// also folds groups of steps, and can take about that many times as long.
pub type Width = Int where it >= 0

// What a collection did. The first two are counts of steps.
pub data Collection { dropped: Size, folded: Size, links_removed: Size }

// This is the package's only use of a port, so an importing program has to grant `Random`.
pub fn Tape.new() -> Tape<N> uses Random { Tape { id: random_id(Int.max_value()) } }

// The number of steps on the tape, including its inputs.
pub fn Tape.step_count(self) -> Size { @steps.count() }

pub fn Tape.link_count(self) -> Size { @steps.link_count() }

// Returns the derivative of a value with respect to each input, in the order they were added.
pub fn Tape.gradient(self, value: Value<N>) -> List<N> fails Problem {
  claim if @has(value) { succeeds } else { fails :not_on_tape }
  claim if succeeds { result.size == @inputs.size }
  claim if succeeds and N.is_exact() {
    every index, part in result { congruent(part.exact(), @exact_derivative(value, index)) }
  }

  position = @position(value) else return List.filled(@inputs.size, N.from_int(0))
  @steps.gradient(position, @inputs)
}

// Returns one part of the gradient. That takes as long as finding all of it.
pub fn Tape.derivative(self, value: Value<N>, input: Value<N>) -> N fails Problem {
  @check_owner(input)
  :input(_, index) = input.origin else fail :not_an_input
  @gradient(value).get(index) else fail :not_on_tape
}

// Drops abandoned steps, and folds unnamed ones. The values in `keep` count as held for this one
// collection. Afterward, any calculated value that wasn't held fails with `not_on_tape`. A large
// tape's costly folds may be left unmade, as README.md says.
pub fn Tape.collect(edit self, keep: [Value<N>] = [], width: Width = 0) -> ignorable Collection
    fails Problem {
  spec before = old self
  claim succeeds == every value in keep { before.has(value) }
  claim @steps.sources.size <= before.steps.sources.size
    and @steps.ends.size <= before.steps.ends.size
  claim @inputs.size == before.inputs.size and @holds.entry_list() == before.holds.entry_list()

  // Just the inputs, the constants and what's held or kept can be used afterward.
  claim every value: Value<N> {
    if succeeds { @has(value) == before.keeps(value, keep) }
  }

  claim every mark: Mark {
    if succeeds and before.is_past(mark) { not @accepts(mark) }
  }

  var survivors = @kept_steps(keep)
  steps_before = @steps.count()
  links_before = @steps.link_count()
  @peak_size = max(@peak_size, steps_before + links_before)
  is_limited = steps_before + links_before > small_size
  first_changed = @first_changed(survivors, is_limited)
  var named = @inputs + survivors.values()
  spec (kept, old_named) = (survivors, named)
  Compacted { dropped, cut, has_left_folds } =
    collector.compact(edit @steps, edit named, first_changed, is_limited, width)
  @inputs.copy_from(named[..@inputs.size])
  move_to(edit survivors, named[@inputs.size..])
  prove every serial: Serial {
    if kept.position(serial) is some(index) {
      kept.get(serial) == old_named[@inputs.size + index]
        and survivors.get(serial) == named[@inputs.size + index]
    } else {
      not kept.has(serial) and not survivors.has(serial)
    }
  }

  removed = steps_before - @steps.count()
  @survivors = survivors
  @serials = Serials.new(@serials.offset + removed)
  @collections += 1
  @first_fresh = @steps.count()
  @has_left_folds = is_limited and (@has_left_folds or has_left_folds)
  @revisited = max(named.size, @steps.size_from(cut))
  if @peak_size > 2 * @steps.size_from(0) + spare_room { @give_memory_back() }
  Collection {
    dropped,
    folded: removed - dropped,
    links_removed: links_before - @steps.link_count(),
  }
}

// Returns the first step that a collection has to look at, if it keeps these.
fn Tape.first_changed(self, kept: Map<Serial, Position>, is_limited: Bool) -> Size {
  // The folds that were left could be anywhere on the tape.
  if @has_left_folds and not is_limited { return 0 }
  var first = @first_fresh
  for serial, position in @survivors {
    if not kept.has(serial) { first = min(first, Int(position)) }
  }

  first
}

// Returns the positions of the steps that are held or in `keep`.
fn Tape.kept_steps(self, keep: [Value<N>]) -> Map<Serial, Position> fails Problem {
  claim succeeds == every value in keep { @has(value) }
  claim every serial: Serial {
    if succeeds {
      result.get(serial) == if @keeps_step(serial, keep) { @step_at(serial) } else { none }
    }
  }

  var kept = Map<Serial, Position>()
  for serial, _ in @holds {
    invariant every other: Serial {
      kept.get(other)
        == if @holds.has(other) and not _rest.has(other) { @step_at(other) } else { none }
    }

    kept[serial] = @step_position(serial)
  }

  for value in keep {
    if @position(value) is some(position) and value.origin is :step(_, serial) {
      kept[serial] = position
    }
  }

  kept
}

// Gives the entries new positions, in their order.
fn move_to(edit steps: Map<Serial, Position>, positions: [Position]) {
  proved require positions.size == steps.size
  claim steps.size == positions.size
  claim every i, entry in steps.entry_list() {
    entry.key == (old steps).entry_list()[i].key and entry.value == positions[i]
  }

  for index, position in positions { steps.value_at(index) = position }
}

fn Tape.give_memory_back(edit self) {
  claim identical(self, Tape { ..old self, peak_size: 0, holds: @holds })
  claim @holds.entry_list() == (old @holds).entry_list()

  @steps.shrink()
  @holds.shrink_to_fit()
  @peak_size = 0
}

// Collects once at least `min_size` steps and links have been recorded since the last collection.
// Call it each time around a loop. It waits longer if `keep` is longer than that, or after a
// collection that had much to go over, so the loop costs about in proportion to what it records.
// The default keeps the work in the cache.
pub fn Tape.collect_if_due(
  edit self,
  keep: [Value<N>] = [],
  width: Width = 0,
  min_size: Size = 8192,
) -> ignorable Collection? fails Problem {
  claim @inputs.size == old @inputs.size
  claim if succeeds and result is none { identical(self, old self) }
  claim if every value in keep { (old self).has(value) } { succeeds }
  claim every value in keep {
    if (old self).has(value) { @has(value) }
  }

  // What was recorded pays for going through the list, whatever the list has in it.
  spec recorded = (old @steps).size_from(old @first_fresh)
  claim if succeeds and result is not none { keep.size <= recorded }

  // A list that's no longer than `min_size` has no say in when to collect.
  claim if succeeds and keep.size <= min_size {
    (result is none) == (recorded < min_size or recorded < old @revisited)
  }

  if @steps.size_from(@first_fresh) >= max(max(min_size, keep.size), @revisited) {
    @collect(keep, width)
  } else {
    none
  }
}

// Checks in exact mode the very folds that `collect(keep, width)` would make on a tape of floats,
// and says whether every held value keeps its gradient. It works on a copy, and takes about as long
// as the collection would. If it passes, any change in a float gradient comes from floating point
// alone, though that can lose all of a small derivative where large ones cancel.
pub fn Tape.folds_exactly<N: Real>(self, keep: [Value<N>] = [], width: Width = 0) -> Bool
    fails Problem {
  // The real collector is never wrong, so no test could tell this from a check that was skipped.
  claim if succeeds {
    Tape.collect(width: width) called and Tape<N>.keeps_gradients returned result
  }

  @keeps_gradients(keep, (edit twin, held) => twin.collect(held, width))
}

// Says whether a collector leaves each held value its gradient. Tests pass it faulty ones.
fn Tape.keeps_gradients<N: Real>(
  self,
  keep: [Value<N>],
  collect: fn(edit Tape<Residue>, [Value<Residue>]) fails Problem,
) -> Bool fails Problem {
  var twin = @exact_twin()
  var held = keep.map(value => Value { number: Residue(0), origin: value.origin })
  for serial, _ in @holds {
    held.push(Value { number: Residue(0), origin: :step(@id, serial) })
  }

  // Two gradients that differ agree along just one direction in 2^61, so a scrambled one will do.
  var rng = random.new(1)
  direction = @inputs.map(_ => Residue(rng.below(prime)))
  before = twin.derivatives_along(direction, held)
  collect(edit twin, held)
  before == twin.derivatives_along(direction, held)
}

// Returns how fast each value changes, if the inputs change at these rates. One sweep finds them
// all, where their gradients would take one each.
fn Tape.derivatives_along(self, direction: [N], values: [Value<N>]) -> List<N> fails Problem {
  claim if every value in values { @has(value) } { succeeds } else { fails :not_on_tape }

  var rates = List.filled(@steps.count(), N.from_int(0))
  for index, position in @inputs { rates[position] = direction[index] }
  @steps.sweep_forward(edit rates)
  values.map(value => if @position(value) is some(at) { rates[at] } else { N.from_int(0) })
}

// The folds don't depend on the slopes, so any numbers can stand in for them. Scrambled ones are
// best, since a wrong link wouldn't show behind slopes that were zero, or that canceled.
fn Tape.exact_twin<N: Real>(self) -> Tape<Residue> {
  var rng = random.new(0)
  Tape {
    id: @id,
    steps: @steps.map(_ => Residue(rng.below(prime))),
    inputs: @inputs,
    holds: @holds,
    survivors: @survivors,
    first_fresh: @first_fresh,
    serials: @serials,
    has_left_folds: @has_left_folds,
  }
}

// Returns none for a constant.
inline fn Tape.position(self, value: Value<N>) -> Position? fails Problem {
  claim if @has(value) { succeeds and result == @step_of(value) } else { fails :not_on_tape }

  @check_owner(value)
  match value.origin {
    :constant => none
    :input(_, index) => @inputs.get(index) else fail :not_on_tape
    :step(_, serial) => @step_position(serial)
  }
}

inline fn Tape.check_owner(self, value: Value<N>) fails Problem {
  match value.origin {
    :constant => {}
    :input(id, _) | :step(id, _) => if id != @id { fail :not_on_tape }
  }
}

inline fn Tape.step_position(self, serial: Serial) -> Position fails Problem {
  claim if @step_at(serial) is some(position) {
    succeeds and result == position
  } else {
    fails :not_on_tape
  }

  if @serials.position_of(serial) is some(position) and @first_fresh <= position < @steps.count() {
    return Position(position)
  }

  @survivors.get(serial) else fail :not_on_tape
}
