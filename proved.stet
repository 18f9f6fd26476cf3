// The rules of SPEC.md that compare a tape before and after, proved of the package's own calls.

import ./tapes { Problem, Residue, Tape, Value }

// In exact mode, an input or a value that's held or kept has the same gradient after a collection.
pub fn keeps_its_gradient(
  edit tape: Tape<Residue>,
  keep: [Value<Residue>],
  value: Value<Residue>,
) -> Bool fails Problem {
  claim if (old tape).keeps(value, keep) and every kept in keep { (old tape).has(kept) } {
    succeeds and result
  }

  before = tape.gradient(value)
  tape.collect(keep)
  tape.gradient(value) == before
}
