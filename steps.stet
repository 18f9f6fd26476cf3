// The record itself: a list of steps, each linked to the earlier steps that it was calculated from.
// A link's slope is the local derivative of its step with respect to its source.

part proofs/steps

import ./proofs/linear { Term, Values, congruent, inflow, scale }
import ./scalar { Scalar }

// A step's place in the record. A collection renumbers the steps that it keeps.
pub type Position = u32

// Steps and links are counted in 32 bits, so that a step takes 4 bytes and a link 12.
const max_capacity = (1 << 32) - 1

// The links of all steps lie end to end, and `ends` says where each step's links stop. Links past
// the last end belong to the step that's being recorded.
pub type Steps<N: Scalar> {
  pub readonly ends: List<u32> = [],
  pub readonly sources: List<Position> = [],
  pub readonly slopes: List<N> = [],
  // The most steps that there's room for, and the most links. Only tests lower it.
  pub readonly capacity: u32,
}
  claim @sources.size == @slopes.size and @ends.size <= 1 << 32
  claim every end in @ends { end <= @sources.size }
  claim every position, end in @ends {
    every earlier in 0..position { @ends[earlier] <= end }
  }

  claim every source in @sources { source < @ends.size }

  // The record is in dependency order.
  claim every position, end in @ends {
    every link in 0..end { @sources[link] < position }
  }

// How many links the steps before a position have.
pub spec fn Steps.first_link(self, position: Int) -> Int {
  if 0 < position <= @ends.size { @ends[position - 1] } else { 0 }
}

// A step's links, as proofs see them.
pub spec fn Steps.terms(self, position: Int) -> [Term] {
  opaque
  spec first = @first_link(position)
  claim result.size == if 0 <= position < @ends.size { @ends[position] - first } else { 0 }
  claim every i, term in result {
    0 <= term.source < position
      and term == Term { source: @sources[first + i], slope: @slopes[first + i].exact() }
  }

  if not 0 <= position < @ends.size { return [] }
  @terms_between(@first_link(position), @ends[position])
}

// The links of the step that's being recorded.
pub spec fn Steps.unfinished(self) -> [Term] {
  opaque

  @terms_between(@first_link(@ends.size), @sources.size)
}

// The first `count` steps have the same links in both records.
pub spec fn Steps.starts_like(self, other: Steps<N>, count: Int) -> Bool {
  every position in 0..count { @terms(position) == other.terms(position) }
}

spec fn Steps.terms_between(self, from: Int, to: Int) -> [Term] {
  require 0 <= from <= to <= @sources.size

  range_list(from, to).map(link => Term { source: @sources[link], slope: @slopes[link].exact() })
}

// The derivatives of the first `count` steps with respect to one step, by the chain rule.
spec fn Steps.forward(self, count: Int, by: Int) -> Values {
  decreases count
  claim result.list.size == max(count, 0)

  if count <= 0 { return Values { list: [] } }
  earlier = @forward(count - 1, by)
  Values { list: earlier.list + [Int(count - 1 == by) + inflow(@terms(count - 1), earlier)] }
}

pub spec fn Steps.derivatives_by(self, by: Int) -> Values {
  opaque

  @forward(@ends.size, by)
}

pub spec fn Steps.derivative(self, of: Int, by: Int) -> Int { @derivatives_by(by).at(of) }

pub fn Steps.new(capacity: u32 = max_capacity) -> Steps<N> { Steps { capacity } }

pub fn Steps.count(self) -> Size { @ends.size }

pub fn Steps.link_count(self) -> Size { @sources.size }

pub fn Steps.has_room(self, links: Size) -> Bool {
  @ends.size < @capacity and @sources.size + links <= @capacity
}

// Adds a link to the step that the next `finish_step` will record.
pub fn Steps.add_link(edit self, source: Position, slope: N) {
  proved require source < @ends.size
  claim @ends == old @ends and @starts_like(old self, @ends.size)
  claim @unfinished() == (old self).unfinished() + [Term { source, slope: slope.exact() }]
  claim @sources.size == old @sources.size + 1

  @sources.push(source)
  @slopes.push(slope)
}

pub fn Steps.finish_step(edit self) -> Position {
  claim result == old @ends.size
    and @ends.size == Int(result) + 1
    and @starts_like(old self, result)
  claim @terms(result) == (old self).unfinished() and @unfinished().is_empty()
  claim @sources.size == old @sources.size

  position = Position(@ends.size)
  @ends.push(u32(@sources.size))
  position
}

// Returns the index of a step's first link. Its last is just before `ends[position]`.
pub fn Steps.start(self, position: Int) -> u32 {
  claim result == @first_link(position)

  if position == 0 { 0 } else { @ends[position - 1] }
}

pub fn Steps.sources_of(self, position: Int) -> [Position] {
  @sources[@start(position)..@ends[position]]
}

// Counts the steps from a position on, and their links.
pub fn Steps.size_from(self, position: Size) -> Int {
  @ends.size - position + @sources.size - @start(position)
}

// Keeps the first `count` steps.
pub fn Steps.truncate(edit self, count: Size) {
  require count <= @ends.size
  claim @ends.size == count and @starts_like(old self, count) and @unfinished().is_empty()
  claim @sources.size == (old self).first_link(count)

  links = @start(count)
  @ends.truncate(count)
  @sources.truncate(links)
  @slopes.truncate(links)
}

pub fn Steps.shrink(edit self) {
  claim identical(self, old self)

  @ends.shrink_to_fit()
  @sources.shrink_to_fit()
  @slopes.shrink_to_fit()
}

// Returns the same steps and links with other slopes.
pub fn Steps.map<N: Scalar, M: Scalar>(self, convert: fn(N) -> M) -> Steps<M> {
  Steps { ends: @ends, sources: @sources, slopes: @slopes.map(convert), capacity: @capacity }
}

// Adds to each step's rate of change what flows into it from its sources, by the chain rule.
pub fn Steps.sweep_forward(self, edit rates: [N]) {
  require rates.size == @ends.size

  for position, end in @ends {
    for link in @start(position)..end {
      rates[position] = rates[position].plus(@slopes[link].times(rates[@sources[link]]))
    }
  }
}

// Returns the derivative of one step with respect to each of some others.
pub fn Steps.gradient(self, of: Position, inputs: [Position]) -> List<N> {
  require of < @ends.size
  claim result.size == inputs.size
  claim every i, input in inputs {
    if N.is_exact() { congruent(result[i].exact(), @derivative(of, input)) }
  }

  // A step that `of` doesn't depend on has none, and not zero. Otherwise an abandoned step with an
  // infinite slope would turn the gradient into NaN.
  var derivatives = List<N?>.filled(Int(of) + 1, none)
  derivatives[of] = N.from_int(1)
  proof @sweep_starts(derivatives)
  for position in reverse 0..derivatives.size {
    invariant derivatives.size == Int(of) + 1 and @is_swept(derivatives, position, 0, [])

    proof @sweep_enters(derivatives, position)
    derivative = derivatives[position] else continue

    for link in @start(position)..@ends[position] {
      // The step's derivative is passed on along its links, one at a time.
      invariant @is_swept(
        derivatives,
        position,
        derivative.exact(),
        @terms_between(link, @ends[position]),
      )

      spec before = derivatives
      term = derivative.times(@slopes[link])
      edit total = derivatives[@sources[link]]
      total = if total is some(so_far) { so_far.plus(term) } else { term }
      proof @sweep_follows(before, derivatives, position, derivative.exact(), link)
    }
  }

  inputs.map(input => if input <= of and derivatives[input] is some(d) { d } else { N.from_int(0) })
}
