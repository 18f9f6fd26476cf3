// The rules of SPEC.md that compare a tape before and after, proved of the package's own calls.

import ./tapes { Problem, Residue, Tape, Value }

// In exact mode, an input or a value that's held or kept has the same gradient after a collection.
pub fn keeps_its_gradient(
  edit tape: Tape<Residue>,
  keep: [Value<Residue>],
  value: Value<Residue>,
) -> Bool fails Problem {
  claim if (old tape).keeps(value, keep) and every kept in keep { (old tape).has(kept) } {
    succeeds and result
  }

  before = tape.gradient(value)
  tape.collect(keep)
  tape.gradient(value) == before
}

// Calling `hold` is enough for that, whether or not a collection is due.
pub fn keeps_its_gradient_if_held(
  edit tape: Tape<Residue>,
  min_size: Size,
  value: Value<Residue>,
) -> Bool fails Problem {
  claim if (old tape).has(value) { succeeds and result }

  before = tape.gradient(value)
  tape.hold(value)
  tape.collect_if_due(min_size: min_size)
  tape.gradient(value) == before
}

// In exact mode, recording another step doesn't change a value's gradient.
pub fn ignores_a_later_step(
  edit tape: Tape<Residue>,
  number: Residue,
  operands: [(Value<Residue>, Residue)],
  value: Value<Residue>,
) -> Bool fails Problem {
  claim if succeeds { result }

  before = tape.gradient(value)
  _ = tape.record(number, operands)
  tape.gradient(value) == before
}

// With floats too, a value that's held can be used after more steps and a collection.
pub fn survives_if_held(
  edit tape: Tape<F64>,
  number: F64,
  operands: [(Value<F64>, F64)],
  value: Value<F64>,
) -> List<F64> fails Problem {
  claim if (old tape).has(value) { succeeds }

  tape.hold(value)
  _ = tape.record(number, operands) catch _ { value }
  tape.collect()
  tape.gradient(value)
}
