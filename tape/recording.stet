// Records inputs, arithmetic and the caller's own operations, for any kind of number.

part of tapes

// Adds a variable to differentiate with respect to.
pub fn Tape.input(edit self, number: N) -> Value<N> fails Problem {
  if not @steps.has_room(0) { fail :full }
  @inputs.push(@steps.finish_step())
  proof @steps.keeps_earlier_derivatives(old @steps)
  Value { number, origin: :input(@id, @inputs.size - 1) }
}

// A constant takes no room on the tape, and nor does anything calculated from constants alone.
pub fn Tape.constant(self, number: N) -> Value<N> { Value { number, origin: :constant } }

// Records any operation, given its result and its derivative with respect to each operand.
pub fn Tape.record(edit self, number: N, operands: [(Value<N>, N)]) -> Value<N> fails Problem {
  claim @inputs == old @inputs
  claim every value: Value<N> {
    if (old self).has(value) { @has(value) }
  }

  // Every operand is checked first, so that a failure can't leave half a step.
  var links = 0
  for done, (operand, _) in operands {
    invariant every earlier in operands[..done] { @has(earlier.0) }
    invariant links == links_for(operands[..done])

    if @position(operand) is not none { links += 1 }
  }

  if links == 0 { return @constant(number) }
  if not @steps.has_room(links) { fail :full }
  for done, (operand, slope) in operands {
    invariant identical(self, Tape { ..old self, steps: @steps })
    invariant @steps.ends == old @steps.ends and @steps.capacity == old @steps.capacity
    invariant @steps.starts_like(old @steps, @steps.ends.size)
    invariant @steps.sources.size == old @steps.sources.size + links_for(operands[..done])

    if @position(operand) is some(source) { @steps.add_link(source, slope) }
  }

  proof @steps.keeps_earlier_derivatives(old @steps)
  @finish_step(number)
}

spec fn links_for<N: Scalar>(operands: [(Value<N>, N)]) -> Int {
  operands.count(operand => operand.0.origin is not :constant)
}

// This and `record_one` do the same as `record`, without its loops, for the built-in operations.
inline fn Tape.record_two(
  edit self,
  number: N,
  a: Value<N>,
  by_a: N,
  b: Value<N>,
  by_b: N,
) -> Value<N> fails Problem {
  first = @position(a)
  second = @position(b)
  links = Int(first is not none) + Int(second is not none)
  if links == 0 { return @constant(number) }
  if not @steps.has_room(links) { fail :full }
  if first is some(source) { @steps.add_link(source, by_a) }
  if second is some(source) { @steps.add_link(source, by_b) }
  proof @steps.keeps_earlier_derivatives(old @steps)
  @finish_step(number)
}

inline fn Tape.record_one(edit self, number: N, x: Value<N>, slope: N) -> Value<N> fails Problem {
  source = @position(x) else return @constant(number)
  if not @steps.has_room(1) { fail :full }
  @steps.add_link(source, slope)
  @finish_step(number)
}

// Ends the step whose links have just been added, and returns its value.
inline fn Tape.finish_step(edit self, number: N) -> Value<N> {
  proved require @steps.ends.size < @steps.capacity

  serial = @serials.next(@steps.finish_step())
  proof @steps.keeps_earlier_derivatives(old @steps)
  Value { number, origin: :step(@id, serial) }
}

pub fn Tape.add(edit self, a: Value<N>, b: Value<N>) -> Value<N> fails Problem {
  @record_two(a.number.plus(b.number), a, N.from_int(1), b, N.from_int(1))
}

pub fn Tape.sub(edit self, a: Value<N>, b: Value<N>) -> Value<N> fails Problem {
  @record_two(a.number.plus(b.number.negated()), a, N.from_int(1), b, N.from_int(-1))
}

pub fn Tape.mul(edit self, a: Value<N>, b: Value<N>) -> Value<N> fails Problem {
  @record_two(a.number.times(b.number), a, b.number, b, a.number)
}

// Dividing by zero fails in exact mode. With floats it gives an infinity or NaN, as `/` does.
pub fn Tape.div(edit self, a: Value<N>, b: Value<N>) -> Value<N> fails Problem {
  quotient = a.number.over(b.number) else fail :division_by_zero
  by_a = N.from_int(1).over(b.number) else fail :division_by_zero

  // This doesn't multiply by `by_a`, which can overflow where the product wouldn't.
  by_b = quotient.negated().over(b.number) else fail :division_by_zero
  @record_two(quotient, a, by_a, b, by_b)
}

pub fn Tape.neg(edit self, x: Value<N>) -> Value<N> fails Problem {
  @record_one(x.number.negated(), x, N.from_int(-1))
}
