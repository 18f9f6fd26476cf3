// Checks the folds of a tape of floats, by making the same ones on an exact twin.

part of tapes

// Checks in exact mode the very folds that `collect(keep, width)` would make on a tape of floats,
// and says whether every held value keeps its gradient. It works on a copy, and takes about as long
// as the collection would. If it passes, any change in a float gradient comes from floating point
// alone, though that can lose all of a small derivative where large ones cancel.
pub fn Tape.folds_exactly<N: Real>(self, keep: [Value<N>] = [], width: Width = 0) -> Bool
    fails Problem {
  // The real collector is never wrong, so no test could tell this from a check that was skipped.
  claim if succeeds {
    Tape.collect(width: width) called and Tape<N>.keeps_gradients returned result
  }

  @keeps_gradients(keep, (edit twin, held) => twin.collect(held, width))
}

// Says whether a collector leaves each held value its gradient. Tests pass it faulty ones.
fn Tape.keeps_gradients<N: Real>(
  self,
  keep: [Value<N>],
  collect: fn(edit Tape<Residue>, [Value<Residue>]) fails Problem,
) -> Bool fails Problem {
  var twin = @exact_twin()
  var held = keep.map(value => Value { number: Residue(0), origin: value.origin })
  for serial, _ in @holds {
    held.push(Value { number: Residue(0), origin: :step(@id, serial) })
  }

  // Two gradients that differ agree along just one direction in 2^61, so a scrambled one will do.
  var rng = random.new(1)
  direction = @inputs.map(_ => Residue(rng.below(prime)))
  before = twin.derivatives_along(direction, held)
  collect(edit twin, held)
  before == twin.derivatives_along(direction, held)
}

// Returns how fast each value changes, if the inputs change at these rates. One sweep finds them
// all, where their gradients would take one each.
fn Tape.derivatives_along(self, direction: [N], values: [Value<N>]) -> List<N> fails Problem {
  claim if every value in values { @has(value) } { succeeds } else { fails :not_on_tape }

  var rates = List.filled(@steps.count(), N.from_int(0))
  for index, position in @inputs { rates[position] = direction[index] }
  @steps.sweep_forward(edit rates)
  values.map(value => if @position(value) is some(at) { rates[at] } else { N.from_int(0) })
}

// The folds don't depend on the slopes, so any numbers can stand in for them. Scrambled ones are
// best, since a wrong link wouldn't show behind slopes that were zero, or that canceled.
//
// The twin needs every field that finds a value or has a say in the folds. It does without
// `collections`, `revisited` and `peak_size`, which only decide whether a mark is stale, when a
// collection is due, and when memory is given back. It's collected just once, and then thrown away.
fn Tape.exact_twin<N: Real>(self) -> Tape<Residue> {
  var rng = random.new(0)
  Tape {
    id: @id,
    steps: @steps.map(_ => Residue(rng.below(prime))),
    inputs: @inputs,
    holds: @holds,
    survivors: @survivors,
    first_fresh: @first_fresh,
    serials: @serials,
    has_left_folds: @has_left_folds,
  }
}
