// What the tests and the scripts build their tapes from, and measure them by.

import random
import tapes { Residue, Scalar, Tape, Value }

pub fn steps_and_links<N: Scalar>(tape: Tape<N>) -> (Int, Int) {
  (tape.step_count(), tape.link_count())
}

pub fn total_size<N: Scalar>(tape: Tape<N>) -> Int { tape.step_count() + tape.link_count() }

// Makes some inputs, which are all 1.
pub fn new_inputs<N: Scalar>(edit tape: Tape<N>, count: Int) -> List<Value<N>> {
  List.filled_by(count, _ => tape.input(N.from_int(1)))
}

// Records the links of a sum as one step, given the weight for each index. Its number is just 1.
pub fn weighted_sum_by<N: Scalar>(
  edit tape: Tape<N>,
  operands: [Value<N>],
  weight: fn(Int) -> N,
) -> Value<N> {
  tape.record(N.from_int(1), List.filled_by(operands.size, i => (operands[i], weight(i))))
}

// The weights are 2, 3, 4 and so on.
pub fn weighted_sum<N: Scalar>(edit tape: Tape<N>, operands: [Value<N>]) -> Value<N> {
  weighted_sum_by(edit tape, operands, i => N.from_int(i + 2))
}

pub fn random_weighted_sum(
  edit tape: Tape<Residue>,
  edit rng: random.Rng,
  operands: [Value<Residue>],
) -> Value<Residue> {
  weighted_sum_by(edit tape, operands, _ => Residue(rng.below(tapes.prime)))
}

// Records one round of a three-term filter, and returns its new last three values. The weights are
// for the old three, oldest first, and then for the term that's added.
pub fn filter_round<N: Scalar>(
  edit tape: Tape<N>,
  last: [Value<N>; 3],
  term: Value<N>,
  weights: [N; 4],
) -> [Value<N>; 3] {
  [a, b, c] = last
  operands = [(a, weights[0]), (b, weights[1]), (c, weights[2]), (term, weights[3])]
  var number = N.from_int(0)
  for (operand, weight) in operands { number = number.plus(weight.times(operand.number)) }
  [b, c, tape.record(number, operands)]
}
