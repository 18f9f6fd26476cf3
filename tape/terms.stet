// The terms that the tape's claims use for its values. Those for marks are in rewinding.stet.

part of tapes

spec fn Tape.next_serial(self) -> Int { @serials.serial(@steps.ends.size) }

// Says whether a value can be used. Any other fails with `not_on_tape`.
pub spec fn Tape.has(self, value: Value<N>) -> Bool {
  value.origin is :constant or @step_of(value) is not none
}

// Says whether a value is an input or a step of a tape with another id.
internal spec fn Tape.is_foreign(self, value: Value<N>) -> Bool {
  match value.origin {
    :constant => false
    :input(id, _) | :step(id, _) => id != @id
  }
}

// Says whether a value is a constant or an input, or is held, or is in `keep`.
pub spec fn Tape.keeps(self, value: Value<N>, keep: [Value<N>]) -> Bool {
  if value.origin is :step(id, serial) {
    id == @id and @keeps_step(serial, keep)
  } else {
    @has(value)
  }
}

spec fn Tape.keeps_step(self, serial: Serial, keep: [Value<N>]) -> Bool {
  @holds.has(serial) or any value in keep { value.origin == :step(@id, serial) }
}

spec fn Tape.step_of(self, value: Value<N>) -> Position? {
  match value.origin {
    :input(id, index) if id == @id => @inputs.get(index)
    :step(id, serial) if id == @id => @step_at(serial)
    else => none
  }
}

spec fn Tape.step_at(self, serial: Serial) -> Position? {
  if @serials.position(serial) is some(position) and @first_fresh <= position < @steps.ends.size {
    Position(position)
  } else {
    @survivors.get(serial)
  }
}

// A value's derivative with respect to the input at an index, in exact mode.
spec fn Tape.exact_derivative(self, value: Value<N>, index: Int) -> Int {
  if @step_of(value) is some(of) and @inputs.get(index) is some(by) {
    @steps.derivative(of, by)
  } else {
    0
  }
}

spec fn Tape.has_derivatives_of(self, before: Tape<N>) -> Bool {
  every value: Value<N> {
    every index in 0..before.inputs.size {
      if N.is_exact() and before.has(value) and @has(value) {
        congruent(@exact_derivative(value, index), before.exact_derivative(value, index))
      }
    }
  }
}
