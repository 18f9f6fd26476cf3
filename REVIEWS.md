# Reviews

## 2027-01-07, at bd8fa31
One bug, of speed. No wrong exact gradient, lost value or panic was found.

### Bug: a collection takes minutes if each value uses all the earlier ones, and two are kept
That's the shape of a Volterra integral equation, a fractional derivative or a recurrence for a power series.

**Input.** Each value is the mean of all those before it.

```stet
var tape = Tape<F64>.new()
var ys: List<Value<F64>> = [tape.input(1.0)]
for _ in 0..5000 {
  next = tape.record(1.0, ys.map(y => (y, 1.0 / F64(ys.size))))
  ys.push(next)
}

tape.collect(ys.last_items(2))
```

**The right answer** is 3 steps and 3 links, within seconds. Both gradients together take 0.03 s on the uncollected tape. README.md says that a collection takes time about in proportion to the tape "whatever its shape", and an earlier ticket that it "never costs far more than the tape's size warrants".

**What it did.** It left the right tape, after 71 s. These are the times of `collect` alone:

| Rounds | Links | Keeping the last value | Keeping the last two |
|-:|-:|-:|-:|
| 250 | 31,000 | | 0.008 s |
| 1,000 | 0.5 million | | 1 s |
| 2,500 | 3.1 million | | 13 s |
| 5,000 | 12.5 million | 0.02 s | 71 s |
| 10,000 | 50 million | 0.08 s, with a peak of 0.6 GB | stopped after 6 minutes, with a peak of 3.7 GB |

At 5,000 rounds, a width of 2 takes 77 s, and recording by `mul` and `add` takes 59 s. The time for each link grows 20-fold from the first row to the fourth. Rule 8 counts work and not time, so it may still hold to the letter: with 20 values kept, the budget's count stayed at about 22 for each link from 1,000 rounds to 4,000.

### Gaps for the owner to decide
README.md or NOTES.md names each of these, so none counts as a bug. An earlier ticket accepted the first two.
1. **A collection can spoil a float gradient with no warning, though every value is finite.** Make the input x = 0.705, hold e = exp(1000 x), and let y = ln(e). Its gradient is [1000], and after `collect([y])` it's [Infinity], though `folds_exactly` passed. Or halve the input 1e200 1,100 times, and then double it 600 times. The gradient is [3.05e-151], but [0] if you collect in between.
2. **It's easy to copy a tape without meaning to.** `List.filled(2, Tape<F64>.new())` gives two tapes with one id. Square the input 3 on the first, and negate an input on the second. The second then gives the square's gradient as [-1], with no error. Restoring a saved copy and recording on it does the same.
3. **`collect_if_due` inside a trial only fails late.** A loop that marks, negates, collects when due, rewinds and negates again works for 4,095 rounds, and then fails with `stale_mark`. A short run wouldn't show it.
4. **A trial that makes an input can't be taken back.** It fails with `in_use`. This is the open question in NOTES.md.
5. **Refused rewinds can take quadratic time.** Hold 100,000 values, and mark. Then 100,000 times, record a step, hold it in place of the last one, and try the rewind. That takes 22 s, and half as many take 5 s.
6. **So does asking for every reading's derivative,** since each call sweeps the tape up to its value. For 100,000 held rounds of the logistic map that takes 19 s, and for half as many 5 s.

### What else was tried
- 122,000 collections of random exact tapes, 49,000 of them above 1,000 steps and links, with holds, nested rewinds, repeats in `keep` and widths up to the largest Int. A separate model agreed on the gradients, the dropped counts, the stale marks and the refused values. No cheap fold or foldable narrow part was left.
- About 500 loops of ten systems, with a width that covers them, that hold early readings or a sliding window of them. They collected when due or at fixed intervals. None grew by over 30% when its rounds were doubled.
- Nine other shapes at two sizes, including LU, FFT, conjugate gradients and a delay equation, with a width and without. All kept their exact gradients, and took at most about 5 s for 2 to 4 million links.
- Five million nested trials that hold and release a value, beside up to a million other holds. They took under a second.
- README.md's three programs, in a new project that adds the package as it says, and the demo.

## 2027-01-08, at b988df6
One more bug, also of speed. No wrong exact gradient, lost value or panic was found. The code hasn't changed since the review above, so its bug and its gaps still stand.

### Bug: a `collect_if_due` loop takes minutes if `keep` is a large table of repeats or constants
That's a grid or a table whose cells all start with one value, of which a run only changes a few.

**Input.** Each round records two steps and four links.

```stet
var tape = Tape<F64>.new()
rate = tape.input(0.5)
var cells = List.filled(1_000_000, tape.exp(tape.input(0.0)))
for round in 0..20_000_000 {
  at = round % 100
  cells[at] = tape.add(tape.mul(rate, cells[at]), rate)
  tape.collect_if_due(cells)
}
```

**The right answer** is the gradient [4, 0] for `cells[0]`, within seconds. Rule 8 and README.md say that such a loop "costs about in proportion to what it records", and there's no width here. NOTES.md allows repeats and constants in `keep`. Passing `cells[..101]` keeps the very same values, makes the same 14,641 collections, and takes 0.8 s. Never collecting takes 1.4 s.

**What it did.** It gave the right gradient, after 101 s in one run and 114 s in another, though the tape never had more than 8,500 steps and links. The time goes with the rounds times the list's length. Every row below has the same 20 million rounds:

| The cells start as | Cells | Time |
|-|-:|-:|
| One calculated value | 10,000 | 1.8 s |
| | 100,000 | 12 s |
| | 1 million | 114 s |
| One input | 1 million | 17 s |
| The constant 0 | 1 million | 8 s |
| | 10 million | 65 s |
| A different calculated value each | 1 million | 12 s |

### More gaps for the owner to decide
README.md names each of these, so none counts as a bug.
1. **A collection can lose every digit of a float gradient, with no overflow and no warning.** Make the inputs x = 0.3 and y = 0.7. In each round, let f = 3.9 (x y) - x, add f to x, and take it from y. The total x + y stays at 1, and its gradient is exactly [1, 1] on the uncollected tape. If you call `collect([x, y])` before adding them, it's [0, 0] after 80 rounds, [524288, 131072] after 100, and [8.4e30, 2.9e30] after 200. With `collect_if_due` in each of 1,000 rounds, it's [0, 0]. `folds_exactly` passes every time. README.md says that "rounding can differ", and folds that ignore the numbers can hardly avoid this. But it also says that gradients survive "to within rounding", and rule 1 only excuses overflow and underflow, so a student who checks a conserved quantity isn't warned.
2. **The width that README.md advises can take minutes on a small grid.** Take 200 rounds of heat on a square plate that wraps around, where each cell uses itself and four neighbors, and set the width to the number of cells. That takes 0.9 s for 10 by 10, 31 s for 20 by 20, and 256 s for 32 by 32. With no width, the last takes 0.08 s, and leaves 1.2 million links in place of 1.0 million. At 50 by 50, 100 rounds take 52 s in place of 0.09 s, and leave the same size as with no width.
3. **Leaving out the label `width:` gives no error, and no width.** `collect([x, y, z], 3)` takes 3 as the width, but `collect_if_due([x, y, z], 3)` takes it as `min_size`. Ten million rounds of Lorenz then hold 1.2 GB, in place of 2 MB.

### What else was tried
- 18 more shapes at two sizes, with no width and with width 3, collected at the end and when due. They included 800,000 kept values in awkward orders, as many holds released forward and backward, a tridiagonal solver, a pricing tree, PageRank, a recurrent network and a Kalman filter. All kept their exact gradients, and took at most about 5 s for up to 13 million links.
- A three-term filter that takes 1 to 36 inputs in turn, beside a costly one that shares its inputs or has its own. It folded to 3 steps each time.
- About 270,000 results and slopes of `sin`, `cos`, `exp`, `ln`, `sqrt` and `pow`, at floats of every size, against Python's. All agreed to 12 digits.
- A `Scalar` of one's own, of exact dual numbers, on 1,000 random loops with widths from 0 to 6. Collecting changed no first or second derivative.
- 12 million random calls on copies of a tape that swapped their values and marks. None panicked.
- Tapes made in separate tasks, and in an importer's generated tests. Each refused the others' values.
- A width of a billion with 100,000 held readings. It left the same size as width 3, in about the same time.
