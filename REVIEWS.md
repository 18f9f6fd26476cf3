# Reviews

## 2027-01-07, at bd8fa31
One bug, of speed. No wrong exact gradient, lost value or panic was found.

### Bug: a collection takes minutes if each value uses all the earlier ones, and two are kept
That's the shape of a Volterra integral equation, a fractional derivative or a recurrence for a power series.

**Input.** Each value is the mean of all those before it.

```stet
var tape = Tape<F64>.new()
var ys: List<Value<F64>> = [tape.input(1.0)]
for _ in 0..5000 {
  next = tape.record(1.0, ys.map(y => (y, 1.0 / F64(ys.size))))
  ys.push(next)
}

tape.collect(ys.last_items(2))
```

**The right answer** is 3 steps and 3 links, within seconds. Both gradients together take 0.03 s on the uncollected tape. README.md says that a collection takes time about in proportion to the tape "whatever its shape", and an earlier ticket that it "never costs far more than the tape's size warrants".

**What it did.** It left the right tape, after 71 s. These are the times of `collect` alone:

| Rounds | Links | Keeping the last value | Keeping the last two |
|-:|-:|-:|-:|
| 250 | 31,000 | | 0.008 s |
| 1,000 | 0.5 million | | 1 s |
| 2,500 | 3.1 million | | 13 s |
| 5,000 | 12.5 million | 0.02 s | 71 s |
| 10,000 | 50 million | 0.08 s, with a peak of 0.6 GB | stopped after 6 minutes, with a peak of 3.7 GB |

At 5,000 rounds, a width of 2 takes 77 s, and recording by `mul` and `add` takes 59 s. The time for each link grows 20-fold from the first row to the fourth. Rule 8 counts work and not time, so it may still hold to the letter: with 20 values kept, the budget's count stayed at about 22 for each link from 1,000 rounds to 4,000.

### Gaps for the owner to decide
README.md or NOTES.md names each of these, so none counts as a bug. An earlier ticket accepted the first two.
1. **A collection can spoil a float gradient with no warning, though every value is finite.** Make the input x = 0.705, hold e = exp(1000 x), and let y = ln(e). Its gradient is [1000], and after `collect([y])` it's [Infinity], though `folds_exactly` passed. Or halve the input 1e200 1,100 times, and then double it 600 times. The gradient is [3.05e-151], but [0] if you collect in between.
2. **It's easy to copy a tape without meaning to.** `List.filled(2, Tape<F64>.new())` gives two tapes with one id. Square the input 3 on the first, and negate an input on the second. The second then gives the square's gradient as [-1], with no error. Restoring a saved copy and recording on it does the same.
3. **`collect_if_due` inside a trial only fails late.** A loop that marks, negates, collects when due, rewinds and negates again works for 4,095 rounds, and then fails with `stale_mark`. A short run wouldn't show it.
4. **A trial that makes an input can't be taken back.** It fails with `in_use`. This is the open question in NOTES.md.
5. **Refused rewinds can take quadratic time.** Hold 100,000 values, and mark. Then 100,000 times, record a step, hold it in place of the last one, and try the rewind. That takes 22 s, and half as many take 5 s.
6. **So does asking for every reading's derivative,** since each call sweeps the tape up to its value. For 100,000 held rounds of the logistic map that takes 19 s, and for half as many 5 s.

### What else was tried
- 122,000 collections of random exact tapes, 49,000 of them above 1,000 steps and links, with holds, nested rewinds, repeats in `keep` and widths up to the largest Int. A separate model agreed on the gradients, the dropped counts, the stale marks and the refused values. No cheap fold or foldable narrow part was left.
- About 500 loops of ten systems, with a width that covers them, that hold early readings or a sliding window of them. They collected when due or at fixed intervals. None grew by over 30% when its rounds were doubled.
- Nine other shapes at two sizes, including LU, FFT, conjugate gradients and a delay equation, with a width and without. All kept their exact gradients, and took at most about 5 s for 2 to 4 million links.
- Five million nested trials that hold and release a value, beside up to a million other holds. They took under a second.
- README.md's three programs, in a new project that adds the package as it says, and the demo.
