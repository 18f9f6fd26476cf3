// Times recording and collecting on tapes of several shapes. The first argument is how many rounds
// to run. With --check, it also times the exact check of each finished tape. With --width, each
// loop collects with the number of values that it carries.

import tapes { Tape, Value }

type Number = Value<F64>

table Shape | carried: Int {
  logistic  | 1
  pendulum  | 2
  lorenz    | 3
  heat      | 100
  plate     | 1024
  dense     | 50
  total     | 2
  fit       | 3
  trail     | 1
}

// Each shape returns a value to differentiate.
fn run(shape: Shape, edit tape: Tape<F64>, rounds: Int, width: Int) -> Number {
  match shape {
    :logistic => logistic(edit tape, rounds, width)
    :pendulum => pendulum(edit tape, rounds, width)
    :lorenz => lorenz(edit tape, rounds, width)
    :heat => heat(edit tape, rounds, width)
    :plate => plate(edit tape, rounds, width)
    :dense => dense(edit tape, rounds, width)
    :total => total(edit tape, rounds, width)
    :fit => fit(edit tape, rounds, width)
    :trail => trail(edit tape, rounds, width)
  }
}

// One variable and a parameter.
fn logistic(edit tape: Tape<F64>, rounds: Int, width: Int) -> Number {
  var x = tape.input(0.3)
  rate = tape.input(2.5)
  for _ in 0..rounds {
    x = tape.mul(tape.mul(rate, x), tape.sub(tape.constant(1.0), x))
    tape.collect_if_due([x], width: width)
  }

  x
}

// Two variables that feed each other, and two parameters.
fn pendulum(edit tape: Tape<F64>, rounds: Int, width: Int) -> Number {
  var angle = tape.input(1.0), speed = tape.input(0.0)
  gravity = tape.input(9.8)
  dt = tape.input(0.001)
  for _ in 0..rounds {
    speed = tape.sub(speed, tape.mul(dt, tape.mul(gravity, tape.sin(angle))))
    angle = tape.add(angle, tape.mul(dt, speed))
    tape.collect_if_due([angle, speed], width: width)
  }

  angle
}

// Three variables that feed each other.
fn lorenz(edit tape: Tape<F64>, rounds: Int, width: Int) -> Number {
  var x = tape.input(1.0), y = tape.input(1.0), z = tape.input(1.0)
  rho = tape.input(10.0)
  dt = tape.constant(0.001)
  for _ in 0..rounds {
    dx = tape.mul(tape.constant(10.0), tape.sub(y, x))
    dy = tape.sub(tape.mul(x, tape.sub(rho, z)), y)
    dz = tape.sub(tape.mul(x, y), tape.mul(tape.constant(8.0 / 3.0), z))
    x = tape.add(x, tape.mul(dt, dx))
    y = tape.add(y, tape.mul(dt, dy))
    z = tape.add(z, tape.mul(dt, dz))
    tape.collect_if_due([x, y, z], width: width)
  }

  x
}

// A ring of cells, each averaged with its neighbors. A round is one cell's update.
fn heat(edit tape: Tape<F64>, rounds: Int, width: Int) -> Number {
  var cells = List.filled_by(100, i => tape.input(F64(i)))
  for _ in 0..rounds / 100 {
    cells = List.filled_by(100, i => {
      sides = tape.add(cells[(i + 99) % 100], cells[(i + 1) % 100])
      tape.div(tape.add(sides, cells[i]), tape.constant(3.0))
    })

    tape.collect_if_due(cells, width: width)
  }

  cells[0]
}

// The same on a 32 by 32 plate that wraps around. With a width, it takes minutes.
fn plate(edit tape: Tape<F64>, rounds: Int, width: Int) -> Number {
  var cells = List.filled_by(1024, i => tape.input(F64(i)))
  for _ in 0..rounds / 1024 {
    cells = List.filled_by(1024, i => {
      row = i - i % 32
      var sum = cells[i]
      for at in [(i + 992) % 1024, (i + 32) % 1024, row + (i + 31) % 32, row + (i + 1) % 32] {
        sum = tape.add(sum, cells[at])
      }

      tape.div(sum, tape.constant(5.0))
    })

    tape.collect_if_due(cells, width: width)
  }

  tape.collect(cells, width)
  cells[0]
}

// A full matrix times a vector, again and again. A round is one of the products.
fn dense(edit tape: Tape<F64>, rounds: Int, width: Int) -> Number {
  var xs = List.filled_by(50, i => tape.input(F64(i)))
  for _ in 0..rounds / 2500 {
    xs = List.filled_by(50, _ => {
      var sum = tape.constant(0.0)
      for x in xs { sum = tape.add(sum, tape.mul(tape.constant(0.02), x)) }
      sum
    })

    tape.collect_if_due(xs, width: width)
  }

  xs[0]
}

// A running total of ever more inputs, with a second value that uses each subtotal.
fn total(edit tape: Tape<F64>, rounds: Int, width: Int) -> Number {
  var sum = tape.constant(0.0), area = tape.constant(0.0)
  for _ in 0..rounds {
    sum = tape.add(sum, tape.input(1.0))
    area = tape.add(area, sum)
    tape.collect_if_due([sum, area], width: width)
  }

  area
}

// One unnamed step that every round uses, and one result that uses every round.
fn fit(edit tape: Tape<F64>, rounds: Int, width: Int) -> Number {
  shared = tape.mul(tape.input(2.0), tape.input(3.0))
  var sum = tape.constant(0.0), squares = tape.constant(0.0)
  for _ in 0..rounds {
    error = tape.sub(shared, tape.input(1.0))
    sum = tape.add(sum, error)
    squares = tape.add(squares, tape.mul(error, error))
  }

  tape.collect([sum, squares], width)
  squares
}

// An iteration that holds a reading from every round.
fn trail(edit tape: Tape<F64>, rounds: Int, width: Int) -> Number {
  var x = tape.input(0.0)
  step = tape.input(1.0)
  for _ in 0..rounds {
    x = tape.add(x, step)
    tape.hold(tape.neg(x))
    tape.collect_if_due([x], width: width)
  }

  x
}

fn main() -> u8 {
  args = Env.args()
  rounds = args.first()?.to_int() else {
    Log.line("usage: bench ROUNDS [--check] [--width] [SHAPE...]")
    return 2
  }

  is_checked = args.any(arg => arg == "--check")
  has_width = args.any(arg => arg == "--width")
  names_shapes = args.size > 1 + Int(is_checked) + Int(has_width)
  for shape in Shape.all {
    if names_shapes and not args.any(arg => arg == shape.name) { continue }
    width = if has_width { shape.carried } else { 0 }
    start = Clock.monotonic()
    var tape = Tape<F64>.new()
    result = run(shape, edit tape, rounds, width)
    slope = tape.gradient(result).last() else panic("every shape has an input")
    size = "steps={tape.step_count()} links={tape.link_count()}"
    Console.print(
      "{shape.name} {size} slope={slope.to_fixed(4)} ms={(Clock.monotonic() - start).ms()}"
    )

    if is_checked {
      check_start = Clock.monotonic()
      is_exact = tape.folds_exactly([result], width)
      Console.print("{shape.name} exact={is_exact} ms={(Clock.monotonic() - check_start).ms()}")
    }
  }

  0
}
