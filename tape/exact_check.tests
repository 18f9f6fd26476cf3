// The exact twin has to be folded just as the floats are, and the check has to notice a wrong link.

import /test/support/shapes { filter_round }

test "floats are folded just as their exact twin is, and keep their gradients" (seed: u32) {
  var rng = random.new(seed), tape = Tape<F64>.new(), uncollected = Tape<F64>.new()
  var xs = List.filled_by(4, i => tape.input(F64(i)))
  var plain_xs = List.filled_by(4, i => uncollected.input(F64(i)))
  width = each(0, 4, 100)
  for _ in 0..4 {
    for _ in 0..rng.below(30) {
      (to, a, b) = (rng.below(4), rng.below(4), rng.below(4))
      xs[to] = tape.sin(tape.sub(xs[a], tape.mul(xs[b], xs[to])))
      plain_product = uncollected.mul(plain_xs[b], plain_xs[to])
      plain_xs[to] = uncollected.sin(uncollected.sub(plain_xs[a], plain_product))
    }

    tape.hold(xs[0])
    expect tape.folds_exactly(xs, width)
    var twin = tape.exact_twin()
    twin.collect(xs.map(x => Value { number: Residue(0), origin: x.origin }), width)
    tape.collect(xs, width)
    expect twin.steps.ends == tape.steps.ends and twin.steps.sources == tape.steps.sources

    for i, x in xs {
      expected = uncollected.gradient(plain_xs[i])
      for j, d in tape.gradient(x) { expect (d - expected[j]).abs() <= 1e-10 * (1.0 + d.abs()) }
    }
  }
}

test "floats leave the same folds unmade as their exact twin, and then make the same ones" {
  var tape = Tape<F64>.new(), xs = [tape.constant(0.0); 3]
  for _ in 0..180 {
    xs = filter_round(edit tape, xs, tape.input(1.0), [0.25, 0.25, 0.25, 1.0])
  }

  for leaves_folds in [true, false] {
    var twin = tape.exact_twin()
    twin.collect(xs.map(x => Value { number: Residue(0), origin: x.origin }))
    tape.collect(xs)
    expect tape.has_left_folds == leaves_folds
    expect twin.steps.ends == tape.steps.ends and twin.steps.sources == tape.steps.sources
  }
}

// The ways that a fold could get one link wrong.
type Slip = loses_it | doubles_it | negates_it | moves_it

fn with_slip(steps: Steps<Residue>, slip: Slip, wrong_link: Int) -> Steps<Residue> {
  var result = Steps<Residue>.new()
  for step in 0..steps.count() {
    for link in steps.start(step)..steps.ends[step] {
      (source, slope) = (steps.sources[link], steps.slopes[link])
      if link != wrong_link {
        result.add_link(source, slope)
        continue
      }

      match slip {
        :loses_it => {}
        :doubles_it => result.add_link(source, slope.plus(slope))
        :negates_it => result.add_link(source, slope.negated())
        :moves_it => result.add_link(1 - source, slope)
      }
    }

    _ = result.finish_step()
  }

  result
}

test "the exact check says no if any link of a held or a kept value comes out wrong" {
  var tape = Tape<F64>.new()
  x = tape.input(3.0)
  y = tape.input(0.5)
  tape.hold(tape.sin(tape.mul(x, y)))
  kept = [tape.exp(tape.div(x, y)), tape.neg(tape.sub(x, y))]
  expect tape.folds_exactly(kept)

  // Each of the three results ends up with a link to each input.
  expect not tape.keeps_gradients(kept, (edit twin, held) => {
    twin.collect(held)
    expect twin.link_count() == 6
    twin.steps = with_slip(twin.steps, each(Slip.all), each(0..6))
  })
}

test "the exact check sees a wrong link behind slopes of 4 and -1, or one that's nearly 2" {
  var tape = Tape<F64>.new()
  product = tape.mul(tape.input(3.0), tape.input(0.5))
  slopes = each(List.filled(1, 1.9999999999999996), [4.0, -1.0])
  y = tape.record(1.0, slopes.map(slope => (product, slope)))
  expect not tape.keeps_gradients([y], (edit twin, held) => {
    twin.steps = with_slip(twin.steps, :loses_it, 0)
    twin.collect(held)
  })
}

test "the exact check sees a wrong link on any path, whatever the slopes" (slopes: [F64; 5]) {
  var tape = Tape<F64>.new()
  (x, y) = (tape.input(3.0), tape.input(0.5))
  first = tape.record(1.0, [(x, slopes[0]), (y, slopes[1])])
  last = tape.record(1.0, [(first, slopes[2]), (first, slopes[3]), (y, slopes[4])])
  expect tape.folds_exactly([last])
  for slip in Slip.all {
    for link in [0, 1, 4] {
      expect not tape.keeps_gradients([last], (edit twin, held) => {
        twin.steps = with_slip(twin.steps, slip, link)
        twin.collect(held)
      })
    }
  }
}

test "the exact twin has the same links, each with a slope of its own" {
  var tape = Tape<F64>.new()
  x = tape.input(3.0)
  _ = tape.record(1.0, [(x, 1.0), (x, 1.0), (x, -2.0), (x, 0.0)])
  twin = tape.exact_twin()
  expect twin.steps.ends == tape.steps.ends and twin.steps.sources == tape.steps.sources
  expect Set.of(twin.steps.slopes.map(slope => slope.value)).size == 4
}

test "the exact check refuses a collected value" {
  var tape = Tape<F64>.new()
  gone = tape.neg(tape.input(1.0))
  tape.collect()
  expect tape.folds_exactly([gone]) fails :not_on_tape
}
