// Why sweeping back through a record gives the derivatives that the chain rule defines.

part of steps

proof fn Steps.forward_grows(self, count: Int, by: Int, position: Int) {
  require 0 <= position < count
  claim @forward(count, by).at(position) == @forward(position + 1, by).at(position)

  if count > position + 1 { @forward_grows(count - 1, by, position) }
}

pub proof fn Steps.chain_rule(self, of: Int, by: Int) {
  require 0 <= of < @ends.size
  claim @derivative(of, by) == Int(of == by) + inflow(@terms(of), @derivatives_by(by))

  @forward_grows(@ends.size, by, of)
  prove every earlier in 0..of { @forward(of, by).at(earlier) == @derivative(earlier, by) } by {
    @forward_grows(@ends.size, by, earlier)
  }

  sum_same(
    @terms(of),
    term => term.slope * @forward(of, by).at(term.source),
    term => term.slope * @derivatives_by(by).at(term.source),
  )
}

// Recording more steps changes no derivative of an earlier one.
pub proof fn Steps.keeps_earlier_derivatives(self, before: Steps<N>) {
  require @ends.size >= before.ends.size, @starts_like(before, before.ends.size)
  claim every of in 0..before.ends.size {
    every by: Position { @derivative(of, by) == before.derivative(of, by) }
  } by {
    @forward_grows(@ends.size, by, of)
    before.forward_grows(before.ends.size, by, of)
  }
}

spec fn found<N: Scalar>(derivatives: [N?], position: Int) -> Int {
  if 0 <= position < derivatives.size and derivatives[position] is some(d) { d.exact() } else { 0 }
}

// The values of the first `count` steps, each times the derivative that has been found for it.
spec fn weighted<N: Scalar>(derivatives: [N?], count: Int, values: Values) -> Int {
  if count <= 0 { return 0 }
  weighted(derivatives, count - 1, values) + found(derivatives, count - 1) * values.at(count - 1)
}

// The last step's derivative is made of three parts: what has reached `by` if the sweep has passed
// it, what has reached the steps before `position`, and what's about to follow the links in `rest`.
spec fn Steps.is_swept_by(
  self,
  derivatives: [N?],
  position: Int,
  factor: Int,
  rest: [Term],
  by: Int,
) -> Bool {
  values = @derivatives_by(by)
  arrived = if by >= position { found(derivatives, by) } else { 0 }
  congruent(
    values.at(derivatives.size - 1),
    arrived + weighted(derivatives, position, values) + factor * inflow(rest, values),
  )
}

spec fn Steps.is_swept(self, derivatives: [N?], position: Int, factor: Int, rest: [Term]) -> Bool {
  opaque

  not N.is_exact() or every by: Position { @is_swept_by(derivatives, position, factor, rest, by) }
}

proof fn nothing_weighs_nothing<N: Scalar>(derivatives: [N?], count: Int, values: Values) {
  require every position in 0..count { found(derivatives, position) == 0 }
  claim weighted(derivatives, count, values) == 0
}

proof fn weight_changes<N: Scalar>(before: [N?], after: [N?], at: Int, count: Int, values: Values) {
  require 0 <= at
  require every other in 0..count { other == at or found(after, other) == found(before, other) }
  claim weighted(after, count, values)
    == weighted(before, count, values)
      + if at < count { values.at(at) * (found(after, at) - found(before, at)) } else { 0 }

  if count > 0 { weight_changes(before, after, at, count - 1, values) }
}

proof fn Steps.sweep_starts(self, derivatives: [N?]) {
  last = derivatives.size - 1

  require last >= 0, every position in 0..last { derivatives[position] is none }
  require if N.is_exact() { congruent(found(derivatives, last), 1) }

  claim @is_swept(derivatives, derivatives.size, 0, [])

  if N.is_exact() {
    prove every by: Position { @is_swept_by(derivatives, derivatives.size, 0, [], by) } by {
      nothing_weighs_nothing(derivatives, last, @derivatives_by(by))
    }
  }
}

proof fn Steps.sweep_enters(self, derivatives: [N?], position: Int) {
  require 0 <= position < @ends.size, @is_swept(derivatives, position + 1, 0, [])

  spec factor = found(derivatives, position)
  claim @is_swept(derivatives, position, factor, @terms(position))

  if N.is_exact() {
    prove every by: Position {
      @is_swept_by(derivatives, position, factor, @terms(position), by)
    } by {
      @chain_rule(position, by)
    }
  }
}

proof fn Steps.sweep_follows(
  self,
  before: [N?],
  after: [N?],
  position: Int,
  factor: Int,
  link: Int,
) {
  require 0 <= position < @ends.size, position < before.size, after.size == before.size
  require 0 <= link < @ends[position]

  spec source = @sources[link]
  spec slope = @slopes[link].exact()
  spec rest = @terms_between(link + 1, @ends[position])

  require @is_swept(before, position, factor, @terms_between(link, @ends[position]))
  require every other in 0..after.size { other == source or identical(after[other], before[other]) }
  require congruent(found(after, source) - found(before, source), factor * slope)

  claim @is_swept(after, position, factor, rest)

  all = @terms_between(link, @ends[position])
  if N.is_exact() {
    prove every by: Position { @is_swept_by(after, position, factor, rest, by) } by {
      values = @derivatives_by(by)
      prove @is_swept_by(before, position, factor, all, by)
      weight_changes(before, after, source, position, values)
      scale(values.at(source), found(after, source) - found(before, source), factor * slope)
    }
  }
}
