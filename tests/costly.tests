// Which folds a collection makes when it can't afford them all.

import tapes { Residue, Tape, Value }

import /test/support/shapes { filter_round, new_inputs, total_size, weighted_sum }

type Number = Value<Residue>

// A three-term recurrence that takes its inputs in turn. It returns its last three values.
fn filter(edit tape: Tape<Residue>, rounds: Int, input_count: Int) -> List<Number> {
  terms = new_inputs(edit tape, input_count)
  weights = [Residue(2), Residue(3), Residue(4), Residue(5)]
  var last = [tape.constant(Residue(0)); 3]
  for round in 0..rounds {
    last = filter_round(edit tape, last, terms[round % terms.size], weights)
  }

  copy last[..]
}

test "a filter of 100 rounds is folded all the way" {
  var tape = Tape<F64>.new(), last = [tape.constant(0.0); 3]
  for _ in 0..100 {
    last = filter_round(edit tape, last, tape.input(1.0), [0.25, 0.25, 0.5, 1.0])
    expect tape.collect_if_due(last) is none
  }

  expect tape.collect(last).folded == 97
  expect tape.step_count() == 103 and tape.link_count() == 297
}

test "a collection that begins with 1,000 steps and links makes every fold, and one more may not" {
  var tape = Tape<Residue>.new()
  last = filter(edit tape, 167, 167)
  size = each(1000, 1001)
  _ = new_inputs(edit tape, size - total_size(tape))
  expect (tape.collect(last).folded == 164) == (size == 1000)
}

test "the folds that were left are made once the tape is small, though nothing near them changed" {
  var tape = Tape<Residue>.new()
  last = filter(edit tape, 180, 180)
  for value in last { tape.hold(value) }
  gradient = tape.gradient(last[2])
  first = tape.collect().folded
  expect first < 177 and total_size(tape) <= 1000

  // A collection that leaves no fold of its own mustn't hide the ones that were left earlier.
  if each(false, true) {
    for _ in 0..1000 { _ = tape.neg(last[2]) }
    expect tape.collect().folded == 0
  }

  expect first + tape.collect().folded == 177
  expect tape.gradient(last[2]) == gradient
}

test "where folds are left, abandoned steps are still dropped and parallel links merged" {
  var tape = Tape<Residue>.new(), last = List.filled(3, tape.constant(Residue(0)))
  for input in new_inputs(edit tape, 1000) {
    last = [
      last[1],
      last[2],
      weighted_sum(edit tape, [last[0], last[1], last[2], input, last[0], input]),
    ]
    _ = tape.mul(last[2], input)
  }

  gradients = last.map(value => tape.gradient(value))
  report = tape.collect(last)
  expect report.dropped == 1000 and 0 < report.folded < 997

  // The rounds had 3,994 links between them, and each fold saves one.
  expect tape.link_count() == 3994 - report.folded
  expect last.map(value => tape.gradient(value)) == gradients
}

// Parts whose folds take a time in proportion to their size, though some of those folds are wide.
type CheapPart = short_filter | filter_of_30_inputs | wide_step | running_total | between_hubs

fn cheap_part(edit tape: Tape<Residue>, part: CheapPart) -> List<Number> {
  match part {
    :short_filter => filter(edit tape, 60, 60)
    :filter_of_30_inputs => filter(edit tape, 300, 30)
    :wide_step => {
      terms = new_inputs(edit tape, 2000)
      sum = weighted_sum(edit tape, terms)
      [tape.neg(sum), weighted_sum(edit tape, terms + [sum])]
    }
    :running_total => {
      // `total` starts with few links, but has one from each input by the time that it's folded.
      var sum = tape.constant(Residue(0)), area = sum
      for input in new_inputs(edit tape, 2000) {
        sum = tape.add(sum, input)
        area = tape.add(area, sum)
      }

      extras = new_inputs(edit tape, 4)
      total = weighted_sum(edit tape, extras + [sum])
      [tape.neg(total), weighted_sum(edit tape, extras + [area, total])]
    }
    :between_hubs => {
      // `stuck` may only be folded after `helper`, and the steps on both sides have many links.
      (shared, others) = (new_inputs(edit tape, 3), new_inputs(edit tape, 100))
      (helper, stuck) = (weighted_sum(edit tape, shared[..2]), weighted_sum(edit tape, shared))
      operands = others + [helper, stuck]
      List.filled_by(3, _ => weighted_sum(edit tape, operands))
        + [weighted_sum(edit tape, [shared[0], shared[1], helper])]
        + List.filled_by(100, _ => weighted_sum(edit tape, shared))
    }
  }
}

test "a cheap part is folded all the way, whether it's before, after or later than a costly one" {
  part = each(CheapPart.all)
  order = each("before", "after", "later")
  var tape = Tape<Residue>.new(), kept = List<Number>()
  if order == "before" { kept = cheap_part(edit tape, part) }
  costly = filter(edit tape, 1000, 1000)
  if order == "later" { tape.collect(costly) }
  if order != "before" { kept = cheap_part(edit tape, part) }
  gradients = kept.map(value => tape.gradient(value))
  tape.collect(costly + kept)
  expect kept.map(value => tape.gradient(value)) == gradients

  // So dropping the cheap part takes only its named steps with it.
  report = tape.collect(costly)
  expect report.dropped == kept.size
  expect tape.step_count() > gradients[0].size + 500  // The costly part has been left.
}
