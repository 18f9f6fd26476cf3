# tapes
Automatic differentiation of long iterations, on a tape that doesn't have to outgrow memory. The tape records each operation with its local derivatives. A collection traces back from the values that you still hold, drops the steps that you've abandoned, and folds unnamed steps into their neighbors whenever that doesn't add links. The smaller tape gives the same gradients.

Add it to a Stet project with `stet add PATH/TO/THIS/FOLDER course/tapes`, and then:

```stet
import course/tapes { Tape }

fn main() {
  var tape = Tape<F64>.new()
  rate = tape.input(2.5)
  var x = tape.input(0.3)
  for _ in 0..1_000_000 {
    x = tape.mul(tape.mul(rate, x), tape.sub(tape.constant(1.0), x))
    tape.collect_if_due([x])  // List every calculated value that you'll use again.
  }

  Console.print("dx/drate = {tape.derivative(x, rate).to_fixed(4)}")  // dx/drate = 0.1600
}
```

demo/main.stet runs the same iteration with floats and in exact mode. Build it with `stet build demo/main.stet -o tmp/demo`, and run `tmp/demo`.

| Call on a tape | What it does |
|-|-|
| `input(n)`, `constant(n)` | Makes a value. Every value has its `.number`. |
| `add`, `sub`, `mul`, `div`, `neg` | Records an operation. |
| `sqrt`, `pow`, `exp`, `ln`, `sin`, `cos` | The same, for floats only. |
| `record(n, [(operand, slope), …])` | Records an operation of your own. |
| `gradient(y)` | Returns y's derivative by each input, in the order that they were made. |
| `derivative(y, x)` | Returns its derivative by one input. |
| `hold(y)`, `release(y)` | Keeps a value through every collection in between. Holds are counted. |
| `collect(keep)` | Collects now, treating `keep` as held too. It returns counts of what it removed. |
| `collect_if_due(keep)` | Collects only if enough has been recorded, so it's cheap to call in a loop. |
| `folds_exactly(keep)` | Checks in exact mode the folds that `collect(keep)` would make on a tape of floats. |
| `step_count()`, `link_count()` | Returns the tape's size. |

Inputs and constants are always kept. Any other value that wasn't held during a collection fails with `not_on_tape` from then on. Use a value only with the tape that made it: one from another tape is refused only if this tape has no such step.

**Exact mode** is a `Tape<Residue>`, whose numbers are integers modulo the prime 2^61 - 1, written `Residue(5)`. There a collection changes no gradient at all. With floats, it multiplies and adds in another order, so rounding can differ, and so can the point at which a product overflows or underflows. The folds never depend on the numbers, so both modes make the same ones.

## How small the tape gets
An iteration of one or two variables usually folds to a fixed size. If three or more all feed each other, folding any one of them would add links, so only the temporaries go. That tape still grows, by about one step for each variable in each round.

These times are for recording, collecting and one gradient, on one core, from bench/main.stet.

| Iteration | Rounds | Steps recorded | Steps left | Time | Peak memory |
|-|-:|-:|-:|-:|-:|
| Logistic map, one variable | 100 million | 300 million | under 4,000 | 7 s | under 15 MB |
| Pendulum, two variables | 10 million | 60 million | under 4,000 | 10 s | under 15 MB |
| Lorenz system, three variables | 10 million | 140 million | 30 million | 14 s | 1.4 GB |

On the tape, a step takes 4 bytes and a link 12. A collection briefly needs several times that for the part that it goes over, which is what's new and as far back as anything changed. So collect as you go, and not just at the end. A tape has room for about 2^32 steps and as many links, and then fails with `full`.

## What's proved, checked and tested
**Proved**
- Exact mode's addition, negation and multiplication are those of the integers modulo 2^61 - 1, and regrouping its sums and products never changes them. Its division is refused exactly when the divisor is zero. The quotient itself is only tested.

**Checked on every call**
- The tape stays in dependency order. Each link is checked as it's recorded or written back by a collection, and it's proved that nothing else can break the order.
- Folding a step that has several users doesn't increase the number of links. A step with one user hands its links to that user and loses one, so that fold has no check.

**Only tested**
- Gradients are right, and in exact mode every held value has the same one before and after a collection. Random calculations are compared with a separate forward-mode model.
- Inputs and held values survive, and a collected value is refused.
- A collection leaves no abandoned step, no parallel links, and no step that could still be folded.
- Float gradients survive a collection to within rounding, and a million rounds of each of eight shapes of tape finish in good time, at the expected size.
