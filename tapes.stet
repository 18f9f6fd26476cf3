// Reverse-mode automatic differentiation, on a tape that can be collected.
//
// A `Tape<F64>` differentiates in floating point, and a `Tape<Residue>` does so exactly, modulo a
// prime. A call that fails leaves its tape as it was.
//
// This file has the tape, the rules that all of its calls keep, and how to find a value on it and
// take its gradient. Each other job has a part in tape/.

pub module

part tape/recording, tape/floats, tape/holding, tape/rewinding, tape/collecting, tape/exact_check
part tape/terms, proofs/tapes

import clock { random_id }
import random

import ./collector { Compacted }
import ./proofs/linear { congruent }
import ./residue
import ./scalar
import ./serials { Serial, Serials }
import ./steps { Position, Steps }

// The numbers of exact mode. `Residue(n)` is n modulo `prime`, and `.value` is that as an Int.
pub type Residue = residue.Residue

pub const prime = residue.prime

// F64 or Residue. Write a calculation for any `N: Scalar` to run it in both modes.
pub trait Scalar = scalar.Scalar

// F64, which also has roots, logarithms and sines.
pub trait Real = scalar.Real

pub type Problem =
  | not_on_tape
  | not_held
  | not_an_input
  | division_by_zero
  | full
  | stale_mark
  | in_use

Problem is Shown {
  fn text(self) -> Text {
    match self {
      :not_on_tape =>
        "the value wasn't held during a collection, was rewound, or is from another tape"
      :not_held => "the value was released more often than it was held"
      :not_an_input => "a derivative can only be taken with respect to an input"
      :division_by_zero => "division by zero in exact mode"
      :full => "the tape has reached 2^32 steps or links"
      :stale_mark => "the mark was made stale by a collection or a rewind, or is from another tape"
      :in_use => "the rewind would remove an input or a held value"
    }
  }
}

// A number, and where it is on a tape. Any other tape refuses it, unless it's a constant.
pub type Value<N: Scalar> { pub readonly number: N, origin: Origin }

// An input has its index in the gradient.
type Origin = constant | input(TapeId, Size) | step(TapeId, Serial)

// Tells a tape from any that was made separately. It's random, so nothing else may depend on it.
type TapeId = Int

pub type Tape<N: Scalar> {
  id: TapeId,
  steps: Steps<N> = Steps.new(),
  inputs: List<Position> = [],
  // How many times each held step is held.
  holds: Map<Serial, Int> = Map(),
  // Where the last collection left the steps that were held or kept.
  survivors: Map<Serial, Position> = Map(),
  // The steps from this position on were recorded since the last collection.
  first_fresh: Size = 0,
  // The serials of those fresh steps.
  serials: Serials = Serials.new(),
  // How many collections have run.
  collections: Int = 0,
  // How much the last collection went over without removing it, in names or in steps and links.
  revisited: Int = 0,
  // The most steps and links that a collection or a rewind has begun with, since memory was last
  // given back.
  peak_size: Int = 0,
  // Whether any collection has left folds unmade, since the last one that made them all.
  has_left_folds: Bool = false,
}
  claim max(@first_fresh, @serials.end()) <= @steps.ends.size
  claim max(@steps.ends.size, @steps.sources.size) <= @steps.capacity
  claim every position in @inputs { position <= @inputs[@inputs.size - 1] < @steps.ends.size }
  claim every serial, position in @survivors {
    position < @first_fresh and serial < @serials.serial(@first_fresh)
  }

  // Whatever is held is on the tape.
  claim every serial, count in @holds { count > 0 and @step_at(serial) is not none }

  // A call that fails leaves the tape as it was.
  claim every method {
    if fails { identical(self, old self) }
  }

  claim every method { @id == old @id }

  // No call loses an input or a held value, and only `release` ends a hold.
  claim every method { @inputs.size >= old @inputs.size }
  claim every method except [release] {
    every serial, count in old @holds { (@holds.get(serial) else 0) >= count }
  }

  // A value that was collected or rewound never comes to mean another step.
  claim every method {
    @next_serial() >= (old self).next_serial() and every serial: Serial {
      if serial < (old self).next_serial() and (old self).step_at(serial) is none {
        @step_at(serial) is none
      }
    }
  }

  // Only a collection or a rewind makes a mark stale, and a stale one stays so.
  claim every method except [collect, collect_if_due, rewind] {
    every mark: Mark {
      if (old self).accepts(mark) { @accepts(mark) }
    }
  }

  claim every method {
    every mark: Mark {
      if (old self).is_past(mark) {
        @is_past(mark) and ((old self).accepts(mark) or not @accepts(mark))
      }
    }
  }

  // In exact mode, no call changes the derivatives of a value that it leaves on the tape.
  claim every method { @has_derivatives_of(old self) }

// This is the package's only use of a port, so an importing program has to grant `Random`.
pub fn Tape.new() -> Tape<N> uses Random { Tape { id: random_id(Int.max_value()) } }

// The number of steps on the tape, including its inputs.
pub fn Tape.step_count(self) -> Size { @steps.count() }

pub fn Tape.link_count(self) -> Size { @steps.link_count() }

// Returns where a value's step is now, or none for a constant.
inline fn Tape.position(self, value: Value<N>) -> Position? fails Problem {
  claim if @has(value) { succeeds and result == @step_of(value) } else { fails :not_on_tape }

  @check_owner(value)
  match value.origin {
    :constant => none
    :input(_, index) => @inputs.get(index) else fail :not_on_tape
    :step(_, serial) => @step_position(serial)
  }
}

inline fn Tape.check_owner(self, value: Value<N>) fails Problem {
  match value.origin {
    :constant => {}
    :input(id, _) | :step(id, _) => if id != @id { fail :not_on_tape }
  }
}

inline fn Tape.step_position(self, serial: Serial) -> Position fails Problem {
  claim if @step_at(serial) is some(position) {
    succeeds and result == position
  } else {
    fails :not_on_tape
  }

  if @serials.position_of(serial) is some(position) and @first_fresh <= position < @steps.count() {
    return Position(position)
  }

  @survivors.get(serial) else fail :not_on_tape
}

// Returns the derivative of a value with respect to each input, in the order they were added.
pub fn Tape.gradient(self, value: Value<N>) -> List<N> fails Problem {
  claim if @has(value) { succeeds } else { fails :not_on_tape }
  claim if succeeds { result.size == @inputs.size }
  claim if succeeds and N.is_exact() {
    every index, part in result { congruent(part.exact(), @exact_derivative(value, index)) }
  }

  position = @position(value) else return List.filled(@inputs.size, N.from_int(0))
  @steps.gradient(position, @inputs)
}

// Returns one part of the gradient. That takes as long as finding all of it.
pub fn Tape.derivative(self, value: Value<N>, input: Value<N>) -> N fails Problem {
  @check_owner(input)
  :input(_, index) = input.origin else fail :not_an_input
  @gradient(value).get(index) else fail :not_on_tape
}
