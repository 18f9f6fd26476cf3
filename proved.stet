// The rules of SPEC.md that compare a tape before and after, proved of the package's own calls.

import ./tapes { Problem, Residue, Scalar, Tape, Value, Width }

// In exact mode, an input or a value that's held or kept has the same gradient after a collection.
pub fn keeps_its_gradient(
  edit tape: Tape<Residue>,
  keep: [Value<Residue>],
  width: Width,
  value: Value<Residue>,
) -> Bool fails Problem {
  claim if (old tape).keeps(value, keep) and every kept in keep { (old tape).has(kept) } {
    succeeds and result
  }

  before = tape.gradient(value)
  tape.collect(keep, width)
  tape.gradient(value) == before
}

// Calling `hold` is enough for that, whether or not a collection is due.
pub fn keeps_its_gradient_if_held(
  edit tape: Tape<Residue>,
  min_size: Size,
  width: Width,
  value: Value<Residue>,
) -> Bool fails Problem {
  claim if (old tape).has(value) { succeeds and result }

  before = tape.gradient(value)
  tape.hold(value)
  tape.collect_if_due(width: width, min_size: min_size)
  tape.gradient(value) == before
}

// In exact mode, recording another step doesn't change a value's gradient.
pub fn ignores_a_later_step(
  edit tape: Tape<Residue>,
  number: Residue,
  operands: [(Value<Residue>, Residue)],
  value: Value<Residue>,
) -> Bool fails Problem {
  claim if succeeds { result }

  before = tape.gradient(value)
  _ = tape.record(number, operands)
  tape.gradient(value) == before
}

// With floats too, a value that's held can be used after more steps and a collection.
pub fn survives_if_held(
  edit tape: Tape<F64>,
  number: F64,
  operands: [(Value<F64>, F64)],
  width: Width,
  value: Value<F64>,
) -> List<F64> fails Problem {
  claim if (old tape).has(value) { succeeds }

  tape.hold(value)
  _ = tape.record(number, operands) catch _ { value }
  tape.collect(width: width)
  tape.gradient(value)
}

// A collection with a width never leaves more links than one without.
pub fn gains_no_links_by_a_width(
  floats: Tape<F64>,
  kept_floats: [Value<F64>],
  exact: Tape<Residue>,
  kept_exact: [Value<Residue>],
  width: Width,
) -> Bool fails Problem {
  claim if succeeds { result }

  is_no_larger(floats, kept_floats, width) and is_no_larger(exact, kept_exact, width)
}

fn is_no_larger<N: Scalar>(tape: Tape<N>, keep: [Value<N>], width: Width) -> Bool fails Problem {
  claim if succeeds { result }

  var with_width = copy tape, without = copy tape
  with_width.collect(keep, width)
  without.collect(keep)
  with_width.link_count() <= without.link_count()
}

// A bare number after the list means the same to every call that collects, or checks a collection.
// So one that's due does just what `collect` does with that width.
pub fn takes_a_bare_width(tape: Tape<F64>, keep: [Value<F64>], number: Width) -> ProofOnly<Bool>
    fails Problem {
  claim if succeeds { result }
  claim before Tape.collect(width: used) { used == number }

  _ = tape.folds_exactly(keep, number)
  var when_due = copy tape, at_once = copy tape
  report = at_once.collect(keep, number)
  due_report = when_due.collect_if_due(keep, number)
  proof_only(due_report is none or (due_report == report and identical(when_due, at_once)))
}

// In exact mode, a trial can be taken back, and leaves any earlier value its gradient.
pub fn ignores_a_trial(
  edit tape: Tape<Residue>,
  number: Residue,
  operands: [(Value<Residue>, Residue)],
  value: Value<Residue>,
) -> Bool fails Problem {
  claim if (old tape).has(value) { succeeds and result }

  before = tape.gradient(value)
  mark = tape.mark()
  _ = tape.record(number, operands) catch _ { value }
  tape.rewind(mark)
  tape.gradient(value) == before
}

// With floats too, one mark takes back any number of trials, and loses no earlier value.
pub fn takes_back_trials(edit tape: Tape<F64>, trials: [(Value<F64>, Value<F64>)]) fails Problem {
  spec before = old tape
  claim succeeds and tape.step_count() == before.step_count()
  claim every value: Value<F64> {
    if before.has(value) { tape.has(value) }
  }

  mark = tape.mark()
  for (a, b) in trials {
    invariant tape.can_rewind(mark) and tape.step_count() == before.step_count()

    _ = tape.add(tape.mul(a, b), a) catch _ { a }
    tape.rewind(mark)
  }
}

// The calls that take a value.
pub type Call =
  | add
  | sub
  | mul
  | div
  | neg
  | sqrt
  | pow
  | exp
  | ln
  | sin
  | cos
  | record
  | gradient
  | derivative
  | hold
  | release
  | collect
  | folds_exactly

// Every call refuses a value that has another tape's id, as either of two arguments, and changes
// nothing. A call that takes just one value is given `a`. `derivative` may instead say that its own
// `b` isn't an input.
pub fn refuses_a_foreign_value(
  edit tape: Tape<F64>,
  call: Call,
  a: Value<F64>,
  b: Value<F64>,
  width: Width,
) fails Problem {
  spec takes_two =
    call is :add | :sub | :mul | :div | :record | :derivative | :collect | :folds_exactly
  claim if (old tape).is_foreign(a) or (takes_two and (old tape).is_foreign(b)) {
    identical(tape, old tape)
      and (fails :not_on_tape
        or (call == :derivative and not (old tape).is_foreign(b) and fails :not_an_input))
  }

  match call {
    :add => _ = tape.add(a, b)
    :sub => _ = tape.sub(a, b)
    :mul => _ = tape.mul(a, b)
    :div => _ = tape.div(a, b)
    :neg => _ = tape.neg(a)
    :sqrt => _ = tape.sqrt(a)
    :pow => _ = tape.pow(a, b.number)
    :exp => _ = tape.exp(a)
    :ln => _ = tape.ln(a)
    :sin => _ = tape.sin(a)
    :cos => _ = tape.cos(a)
    :record => _ = tape.record(a.number, [(a, b.number), (b, a.number)])
    :gradient => _ = tape.gradient(a)
    :derivative => _ = tape.derivative(a, b)
    :hold => tape.hold(a)
    :release => tape.release(a)
    :collect => tape.collect([a, b], width)
    :folds_exactly => _ = tape.folds_exactly([a, b], width)
  }
}
