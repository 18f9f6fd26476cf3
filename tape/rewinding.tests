// Compares the very steps and links of a tape that had trials with those of one that had none.

test "trials that are taken back change no float gradient, and no collection" (seed: u32) {
  var rng = random.new(seed), tape = Tape<F64>.new(), untried = Tape<F64>.new()
  var xs = List.filled_by(4, i => tape.input(F64(i)))
  var plain_xs = List.filled_by(4, i => untried.input(F64(i)))
  for _ in 0..60 {
    (to, a, b, width) = (rng.below(4), rng.below(4), rng.below(4), rng.below(3))
    mark = tape.mark()
    for _ in 0..rng.below(3) { _ = tape.sqrt(tape.sub(xs[a], xs[a])) }  // Its slope is infinite.
    tape.rewind(mark)
    expect xs.map(x => tape.gradient(x)) == plain_xs.map(x => untried.gradient(x))

    xs[to] = tape.sin(tape.sub(xs[a], xs[b]))
    plain_xs[to] = untried.sin(untried.sub(plain_xs[a], plain_xs[b]))
    expect tape.collect_if_due(xs, width, 30) == untried.collect_if_due(plain_xs, width, 30)
    expect tape.steps == untried.steps
  }
}
