# tapes
This Stet package finds the derivatives of long iterations, such as a million rounds of a solver, without running out of memory. You calculate on a **tape**, which records each operation, and then you ask it how a result depends on your inputs. An ordinary tape grows with every round. This one can be **collected**, which makes it smaller and still lets it give you the gradients that you need.

A tape holds either floats or, in [exact mode](#exact-mode), integers modulo a prime. In exact mode, it's proved that a collection changes no gradient. With floats it usually changes only the rounding, but [a small derivative can be lost](#where-floats-lose-a-derivative).

## Differentiating a loop
Add the package to a Stet project with `stet add PATH/TO/THIS/FOLDER course/tapes`. `Tape.new` draws a random id to tell tapes apart, which is the package's only use of randomness. Grant that by adding a line below the package's entry in your package.stet:

```
package course/tapes sha384:…
  may use Random
```

This program runs the logistic map for a million rounds, and finds how the result depends on the rate. Save it as src/main.stet, and run it with `stet run src/main.stet`. It prints what its last comment shows.

```stet
import course/tapes { Tape }

fn main() {
  var tape = Tape<F64>.new()
  rate = tape.input(2.5)
  var x = tape.input(0.3)
  for _ in 0..1_000_000 {
    x = tape.mul(tape.mul(rate, x), tape.sub(tape.constant(1.0), x))
    tape.collect_if_due([x])  // List every calculated value that you'll use again.
  }

  Console.print("dx/drate = {tape.derivative(x, rate).to_fixed(4)}")  // dx/drate = 0.1600
}
```

The list that you give a collection is called `keep`. To keep a value through every collection without listing it each time, **hold** it with `tape.hold(value)`. Inputs and constants are always kept. Any other value that was neither held nor in `keep` during a collection fails with `not_on_tape` from then on.

In this folder, demo/main.stet runs the same iteration with floats and in exact mode. Build it with `stet build demo/main.stet -o tmp/demo`, and run `tmp/demo`.

## What a collection does
Each input and each operation is a **step** on the tape. An operation has a **link** from each step that it was calculated from, and the link's **slope** is the operation's derivative by that step. So `x * y` is one step with two links, whose slopes are y and x. A tape's size is its steps and links together.

A step is **unnamed** if it isn't an input, isn't held, and isn't in `keep`. You can't ask about it again, so a collection may remove it in one of two ways:
- It **drops** a step that you've **abandoned**, which means that no held or kept value depends on it.
- It **folds** a step by linking the steps that it came from straight to those that use it, and multiplying the slopes, as the chain rule does. So the chain x → a → b becomes x → b. Two links between the same steps are **parallel**, and it merges them by adding their slopes.

A step is only folded if that doesn't add links, and on a large tape, if it doesn't [take too long](#time-and-when-folds-are-left).

## Systems of several variables
An iteration of one or two variables usually folds to a fixed size. If three or more all feed each other, folding any one of them would add links, so only the temporaries go, and the tape grows by about one step for each variable in each round. To stop that, give each collection a **width**. It then also folds groups of unnamed steps together, where the group as a whole adds no links. This is the Lorenz system:

```stet
import course/tapes { Tape }

fn main() {
  var tape = Tape<F64>.new()
  var x = tape.input(1.0), y = tape.input(1.0), z = tape.input(1.0)
  rho = tape.input(10.0)
  dt = tape.constant(0.001)
  for _ in 0..1_000_000 {
    dx = tape.mul(tape.constant(10.0), tape.sub(y, x))
    dy = tape.sub(tape.mul(x, tape.sub(rho, z)), y)
    dz = tape.sub(tape.mul(x, y), tape.mul(tape.constant(8.0 / 3.0), z))
    x = tape.add(x, tape.mul(dt, dx))
    y = tape.add(y, tape.mul(dt, dy))
    z = tape.add(z, tape.mul(dt, dz))
    tape.collect_if_due([x, y, z], width: 3)
  }

  tape.collect([x, y, z], width: 3)
  Console.print("{tape.step_count()} steps")  // 7 steps
  Console.print("dx/drho = {tape.derivative(x, rho).to_fixed(4)}")  // dx/drho = 0.2722
}
```

**Set the width to the number of calculated values that your loop carries** from round to round. That's usually the length of `keep`. Don't count inputs, temporaries, or readings that you only hold for later.

**But a width isn't worth it unless your loop runs many more rounds than it carries values.** Even with one, the tape can end up with the width squared in links, so a shorter run takes far longer and saves little. Take 250 rounds of heat on a 32 by 32 plate that wraps around, where each cell uses itself and four neighbors:

| Width | Time | Steps left | Links left | Peak memory |
|-:|-:|-:|-:|-:|
| None | 0.09 s | 257,024 | 1.28 million | 18 MB |
| 1,024 | 82 s | 2,048 | 1.05 million | 185 MB |

**What a width does.**
- If it covers what the loop carries, the tape stops growing, however a round is calculated. It grows by a bounded amount for each value that you hold on the way and each new input, but not with the rounds between them.
- A *part* of a tape is all the calculated steps that links join without going through an input. A part with at most the width's number of held and kept values is left with no unnamed step, unless folding them all would add links. That includes steps that earlier collections left.
- A collection with a width never leaves more links than it would have left on the same tape without one. A width that's too small gives the same exact gradients, but the tape may keep growing.

**What a width costs.** A collection with a width takes time about in proportion to the width times the tape's size.
- Expect a loop to take up to about three times as long with a small width, about 30 times as long if it carries 100 values, and about 1,000 times if it carries 1,000. A collection briefly needs a second copy of the tape, and up to a few times the width in links for each one that it folds.
- A width above the number of held and kept values costs no more than that number would. If you hold thousands of readings, that's still a lot, so don't give a huge width just to be safe.
- It searches the whole tape, and not just what's new. So in a loop use `collect_if_due`, which then waits until the tape has at least doubled.

## The calls
| Call on a tape | What it does |
|-|-|
| `input(n)`, `constant(n)` | Makes a value. Every value has its `.number`. |
| `add`, `sub`, `mul`, `div`, `neg` | Records an operation. |
| `sqrt`, `pow`, `exp`, `ln`, `sin`, `cos` | The same, for floats only. |
| `record(n, [(operand, slope), …])` | Records an operation of your own. |
| `gradient(y)` | Returns y's derivative by each input, in the order that they were made. |
| `derivative(y, x)` | Returns its derivative by one input. |
| `hold(y)`, `release(y)` | Keeps a value through every collection in between. Holds are counted. |
| `mark()`, `rewind(mark)` | Notes the tape's present place, and takes back what was recorded since. |
| `collect(keep, width: 0)` | Collects now, treating `keep` as held too. It returns counts of what it removed. |
| `collect_if_due(keep, width: 0, min_size: 8192)` | Collects only if enough has been recorded, which is at least `min_size` steps and links. So it's cheap to call in a loop. |
| `folds_exactly(keep, width: 0)` | Checks in exact mode the folds that `collect` would make on a tape of floats, given the same arguments. |
| `step_count()`, `link_count()` | Returns the tape's size. |

`collect_if_due` used to take `min_size` before the width, so in an older call, label a bare `min_size`, or swap the two numbers if it gave both.

**A value belongs to the tape that made it.** Any other tape refuses it with `not_on_tape`, unless it's a constant. If you start a new tape, carry a value over by `tape.input(value.number)`. Ids have 63 bits, so two tapes get the same one by a chance of one in 2^63.

**A copy of a tape isn't told from its original.** It accepts the values that were made before the copy. Use a later value only with the one that made it, since the other may take it for its own input or step in the same place, and give a wrong gradient or release the wrong value with no error. The same goes for a later mark.

## Taking back a trial
A line search or an adaptive solver often tries a step and rejects it. Take a **mark** before the trial, and **rewind** to it afterward. That needs no list of the values that are still in use, so a helper can do it without knowing its caller's.

```stet
import course/tapes { Tape, Value }

// Takes a Newton step toward the square root of `target`, and halves it until it gets closer.
fn improve(edit tape: Tape<F64>, x: Value<F64>, target: Value<F64>) -> Value<F64> {
  error = tape.sub(tape.mul(x, x), target)
  step = tape.div(error, tape.add(x, x))
  mark = tape.mark()
  for halvings in 0..20 {
    trial = tape.sub(x, tape.mul(tape.constant(0.5.powi(halvings)), step))
    trial_error = tape.sub(tape.mul(trial, trial), target)
    if trial_error.number.abs() < error.number.abs() { return trial }
    tape.rewind(mark)  // The trial is rejected, so its four steps go.
  }

  x
}

fn main() {
  var tape = Tape<F64>.new()
  target = tape.input(100.0)
  var x = tape.constant(1.0)
  for _ in 0..10 { x = improve(edit tape, x, target) }
  Console.print("dx/dtarget = {tape.derivative(x, target).to_fixed(4)}")  // dx/dtarget = 0.0500
}
```

A rewind leaves the tape the size that it was at the mark, and a value that it removed fails with `not_on_tape` from then on. It folds nothing, and every value that could be used at the mark still can be, with the same gradient. A mark can be used any number of times, or never, and marks may nest. A rewind that can't be done changes nothing, and fails with:
- `stale_mark`, if a collection has run since the mark, if a rewind has removed a step from before it, or if it's a separately made tape's. So collect between trials, and not during one. A collection that failed or wasn't due doesn't count.
- `in_use`, if it would remove an input or a held value, since those are never dropped. So make inputs before the mark, and release what the trial held.

A loop that marks and rewinds costs about in proportion to what it records, however large the tape is. Each trial reuses the last one's memory, so ten million trials of three operations take under 1 MB. After a very large trial, it's the next collection that gives the memory back. Until a collection, each place that you rewound to and went on from takes 16 bytes.

## Exact mode
Exact mode is a `Tape<Residue>`, whose numbers are integers modulo the prime 2^61 - 1, written `Residue(5)`. There a collection changes no gradient at all. With floats, it multiplies and adds in another order, so rounding can differ, and a gradient needn't survive where a product of slopes overflows or underflows, or where large derivatives cancel.

The folds never depend on the numbers, so both modes make the same ones. That lets `folds_exactly` check the folds of a tape of floats, by making them on an exact copy. To run one calculation in both modes, write it for any `N: Scalar`, as the demo does. A number type of your own can be a `Scalar` too.

## Where floats lose a derivative
**Where large derivatives cancel, a collection can lose all of a small one, and the exact check can't detect that.** Nothing overflows, and nothing warns you. Here two chaotic variables trade an amount in each round, so their total's gradient is [1, 1]:

```stet
import course/tapes { Tape }

fn main() {
  var tape = Tape<F64>.new()
  var x = tape.input(0.3), y = tape.input(0.7)
  for _ in 0..80 {
    f = tape.sub(tape.mul(tape.constant(3.9), tape.mul(x, y)), x)
    x = tape.add(x, f)
    y = tape.sub(y, f)
  }

  before = tape.add(x, y)
  Console.print("{tape.gradient(before)}")  // [1, 1]
  Console.print("{tape.folds_exactly([x, y])}")  // true
  tape.collect([x, y])
  after = tape.add(x, y)
  Console.print("{tape.gradient(after)}")  // [0, 0]
}
```

After 100 rounds the last line is [524288, 131072]. On the uncollected tape, each round's `f` cancels before anything grows. The collection instead works out the derivatives of x and of y, which are about -1.2e17 and 1.2e17. Each is right to 12 digits or more, but a float's 16 digits have no room for the 1 that they add up to. `folds_exactly` passes because the folds are right, and it never looks at your numbers.

Distrust a derivative that's many digits smaller than those of the kept values that it comes from. To get it right, do one of these:
- **Carry the small quantity as a variable of its own.** Record `total = tape.add(x, y)` before the loop, use `y = tape.sub(total, x)` in each round, and keep x and `total`. Then `total` has the gradient [1, 1], however often you collect.
- **Take its gradient before any collection,** if the tape fits in memory. Or record x + y first, and keep only that in the first collection. Keeping x and y as well loses it again.
- **Check a conserved quantity in a `Tape<Residue>`,** if your calculation only adds, subtracts, multiplies and divides. With the inputs 3 and 7, and 4 in place of 3.9, the gradient above is still [1, 1] after the collection.

## How small the tape gets
These times are for recording, collecting and one gradient, on one core, from bench/main.stet.

| Iteration | Width | Rounds | Steps recorded | Steps left | Time | Peak memory |
|-|-:|-:|-:|-:|-:|-:|
| Logistic map, one variable | 0 | 100 million | 300 million | under 4,000 | 3 s | under 15 MB |
| Pendulum, two variables | 0 | 10 million | 60 million | under 4,000 | 5 s | under 15 MB |
| Lorenz system, three variables | 0 | 10 million | 140 million | 30 million | 5 s | 1.4 GB |
| | 3 | 10 million | 140 million | under 4,000 | 13 s | under 15 MB |
| Heat in a ring, 100 variables | 0 | 10,000 | 3 million | 1 million | 0.15 s | 50 MB |
| | 100 | 10,000 | 3 million | under 5,000 | 4 s | under 15 MB |

On the tape, a step takes 4 bytes and a link 12. A collection briefly needs several times that for the part that it goes over, which is what's new and as far back as anything changed. So collect as you go, and not just at the end. Once a large tape has shrunk to half its peak, a collection gives the memory back. A tape has room for about 2^32 steps and as many links, and then fails with `full`.

## Time, and when folds are left
A gradient takes time in proportion to the tape up to its value. A collection takes time about in proportion to the tape, whatever its shape, and a loop that calls `collect_if_due` about in proportion to what it records. A width multiplies both. Densely linked tapes cost the most, at about a microsecond for each link, and sometimes a few. If each of 3,000 values is the mean of all those before it, which is 4.5 million links, keeping the last two or the last twenty takes under 2 s.

A collection goes through all of `keep`, with its repeats, inputs and constants. So `collect_if_due` also waits until you've recorded as many steps and links as that list has entries, and between collections the tape may grow to a few times the list's length. A list of at most `min_size` entries causes no extra wait. Twenty million rounds that keep a table of a million cells, and change a hundred of them, take under 2 s if the cells start as one value.

To keep to those times, a collection that begins with more than 1,000 steps and links may leave costly folds of single steps unmade. The tape is then larger than it could be, and gives the same exact gradients. A fold's work is its step's links in times its links out.
- Work of up to 64 is always allowed.
- Beyond that, a step has an allowance of 16 for itself and 16 for each of its links. A folded step passes on what it didn't use to its unnamed neighbors. No other step can spend it, so a costly part of the tape doesn't stop the cheap folds in another.
- Anything more comes out of a shared reserve, of 4 for each step and link that's being worked on, cheapest fold first. If that's too little, the fold is left.

Testing whether a step may be folded is paid for in the same way, and so is searching for the steps that a new link has made foldable. Only the calls that you made decide all this. Abandoned steps are always dropped, parallel links are always merged, and an unnamed step that only one other was calculated from is folded however many links it has. Folds that were left are tried again when a later collection goes over their steps, or begins with at most 1,000 steps and links.

Folds are typically left in a recurrence that uses its last three values, where each fold makes the next one possible and passes ever more links on to it. With no width, such a tape keeps about one step for each round if:
- It starts from constants, and has a new input in every round, or takes more than about 35 inputs in turn.
- You hold a reading from every round, and then collect without keeping all three values.

## What's proved and what's only tested
What's proved holds for every tape, with floats or in exact mode, unless it says otherwise. What's tested has only been tried on chosen or random cases.

### Gradients are right
**Proved**
- In exact mode, a gradient is what the chain rule gives for the links and slopes on the tape.
- A `Residue`'s own addition, negation, multiplication and division are those of the integers modulo the prime, and it has a quotient exactly when the divisor isn't zero.
- The tape stays in dependency order, so a step only has links from earlier ones.

**Only tested**
- Each operation, such as `add` or `div`, records the right number, links and slopes, and returns the value for that step. Random exact calculations are compared with a separate forward-mode model, and the functions of floats with finite differences. The slopes of floats are also tried on numbers of every size.
- `derivative` picks the right part of the gradient.

### A collection keeps your values and their gradients
**Proved**
- In exact mode, every input, and every value that's held or in `keep`, has the same gradient before and after a collection, whatever its width, and whichever folds it leaves unmade. No other call changes a value's exact derivatives either.
- After a collection, just the inputs, the constants and the values that were held or in `keep` can be used. A collection only fails if something in `keep` isn't on the tape.
- `collect_if_due` also keeps your inputs and your held and kept values, with their exact gradients, and it changes nothing when it returns none. That it otherwise does just what `collect` does, and that a bare number after the list is the width in both and in `folds_exactly`, is proved only with floats and the default `min_size`.
- `folds_exactly` runs the real collector.

**Only tested**
- Float gradients survive a collection to within rounding, where no product of slopes overflows or underflows, and no large derivatives cancel. The example of a lost derivative, and each way around it, is run too (tests/canceling.tests).
- A group leaves a link just where it had a path, so an infinite or NaN slope reaches no other derivative.
- `folds_exactly` says no if a collector loses a link, moves it or gets its slope wrong, whatever the tape's numbers are. It uses scrambled numbers in their place, so it could miss a fault by a vanishingly small chance.

### A collection makes the tape smaller
**Proved**
- No fold of a single step increases the number of links, and nor does a whole collection, at any width. For groups, this is checked on every call, which only folds them if together they add no links.
- A collection with a width leaves no more links than the same collection without one. This too is checked on every call, which works out both and keeps the smaller.

A collector that removed nothing would meet those proofs too, so how much goes is only tested.

**Only tested**
- A collection leaves no abandoned step and no parallel links, and its counts are right. On a small tape it leaves no step that could still be folded, and on a large one it folds a cheap part beside a costly one.
- A width folds each part that it covers, unless that would add links, and no group by itself adds any. Random tapes are compared with a slow model.
- A loop whose width covers it doesn't grow with its rounds. That's tried on the Lorenz system, an orbit, running sums and a ring (test/systems.sh), and on 100 random loops that hold values and make inputs (test/growth.stet).

### A rewind takes back just the trial
**Proved**
- A rewind leaves as many steps as there were at the mark. Every value that could be used at the mark still can be, and in exact mode it has the same gradient.
- A rewind fails just when the mark is stale or has another tape's id, or an input or a held value comes after the mark.
- A mark goes stale just when a collection runs or a rewind removes a step from before it, and then stays so.

**Only tested**
- A rewind leaves as many links as there were at the mark, and changes no float gradient and no later collection. Random marks and rewinds are compared with a slow model, and with a tape that had no trials.

### A mistake is refused, and does no harm
**Proved**
- `gradient`, `hold` and `collect` refuse a value that was collected or rewound, and no later call brings it back. Asking for its gradient fails with `not_on_tape`.
- Those three calls also refuse a value that has another tape's id, and no call changes a tape's id. That `add` and the other operations refuse one is proved only with floats, and for `record` only with two operands.
- A call that fails leaves the tape as it was, and a tape never has more steps or links than it has room for.

**Only tested**
- `add`, `record` and the other operations accept the values that can be used, and refuse a collected or rewound one.
- Each new tape gets an id of its own, and puts it on its values.
- A call fails with `full` just when its own step, or its links to operands that aren't constants, don't fit. The tests use a tape with room for a few steps.

### Time and memory
Nothing is proved about how long a call takes, or how much memory it needs.

**Proved**
- `collect_if_due` only collects once as many steps and links are new as `keep` has entries. A list of at most `min_size` entries has no say in whether that call collects.

**Only tested**
- Collecting takes time in proportion to the tape, on long recurrences (test/recurrences.sh), on 16 random dense tapes of four million links (slow/dense-tapes.sh), and on 100 random loops and four shapes that are meant to be costly (test/any-shape.stet). Those loops and shapes are also timed with a width.
- A million rounds of each of eight shapes of tape finish in good time, at the expected size, and pass `folds_exactly`, with a width and without (test/long-runs.sh).
- A loop that keeps a table of a million repeats, inputs or constants finishes in good time (test/tables.sh), and one that keeps a random list stays within a few times its length.
- A million trials finish in good time, even after a million steps or holds (test/trials.stet).
- Ten million trials, or five million rounds of the logistic map, hold under 8 MB. A tape gives its memory back, whether it shrinks at once or a little at a time (test/memory.stet).

### Where all the proofs stop
- They say nothing about the arithmetic of floats, or of a `Scalar` of your own.
- They tell tapes apart by their ids, so they take a copy's later values for the original's.
- They cover the calls that return. That a call ends, and doesn't panic, is only tested. Indexes and sums that aren't proved safe are checked as they run.

## Working on the package
Check a change with `stet prove --thorough`, then `stet test --thorough --scripts`, and then `sh slow/dense-tapes.sh`. NOTES.md has the rules that it must keep.

Start reading at tapes.stet, whose parts in tape/ have the rest of the public calls. collector.stet runs a collection, using tracing.stet and folding.stet. proved.stet states the main rules in terms of the package's own calls. Each function's claims are at its top, and the longer lemmas are in proofs/. They hold for any choice of groups, so parts.stet and stretches.stet, which choose them, have no claims.

Tests that need private names are beside their code, and those in tests/ see only what an importer does. The scripts in test/ run at full size, and test/support/ has the helpers that all of them share. Three of the scripts build and run the programs in test/optimized/, though `stet test` lists those as not tested.
