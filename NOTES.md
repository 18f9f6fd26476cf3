# Notes

## Open questions
None.

## Rules that must always hold
1. My gradient is the derivative of what I calculated. A calculation that I abandoned has no effect on it, and an infinite or NaN slope doesn't spread to a derivative that has no path through it. With floats, a gradient needn't survive where a product of slopes overflows or underflows. And where large derivatives cancel, a collection can lose all of a small one, and the exact check can't detect that.
2. In exact mode, every value that I hold has the same gradient before and after a collection, whatever its width, and however many folds it leaves unmade.
3. My inputs and the values that I hold are never folded away or dropped, by a collection or a rewind. So a rewind that would remove one fails with `in_use`, and changes nothing.
4. No fold increases the number of links, whether it's of one step or of a group as a whole. Nor does a collection with a width leave more links than it would have left on the same tape without one.
5. The tape stays in dependency order: a step links only to earlier steps.
6. A collection leaves no step that I've abandoned, and no parallel links. If it begins with at most 1,000 steps and links together, it makes every fold. Otherwise it may leave costly ones, but a costly part of my tape never stops the cheap folds in another part, then or later.
7. If I use a value that was collected, was removed by a rewind, or is a separately made tape's, I'm told so, and it's never mistaken for another value. Another tape's is refused with `not_on_tape`, but a constant works on any tape.
8. Whatever I've recorded, and however densely it's linked, a collection's time is about in proportion to the tape's size. A loop that marks and rewinds costs about in proportion to what it records, however large the tape is, and however much I hold. So does a loop that calls `collect_if_due`, plus the length of its list to keep, whose repeats, inputs and constants don't multiply the cost. A logarithm's factor is allowed throughout. Collecting is also allowed a factor of the width, or of the number of held and kept values if that's less.
9. Which folds are made depends only on my calls, and never on the numbers, a clock or chance. Randomness is only used to tell tapes apart.
10. When a collection ends, a part with at most the width's number of held and kept values has no unnamed step, unless folding them all would add links.
11. If the width covers what my loop carries, more rounds alone never make my tape keep growing. It may grow by a bounded amount for each value that I hold and each input that I make.
12. A rewind never changes the gradient of a value from before the mark. Every value that could be used at the mark still can be, and the tape is the size that it was then. Trials that I take back, one after another, don't make my tape or its memory keep growing.
13. A mark goes stale just when a collection runs, or a rewind removes a step from before the mark. Rewinding to a stale mark, or to a separately made tape's, fails with `stale_mark`.
14. A bare number after the list that I keep is the width, in every call that takes one.

## Other rules
- A fold's cost counts merging: a new link is free if its two steps are linked already.
- With a width, a part that's too wide is divided where few unnamed steps are in use, and the groups between those places are folded. So a width that's a little too small may still fold a loop, though that isn't promised.
- Rule 4 compares widths in just one collection. Two tapes that have been collected with different widths come due at different times, and may leave different folds, so either may be the larger later.
- A value counts once toward its part's held and kept values, however often it's held or listed. Inputs and constants don't count.
- Cheap folds are made first. Another order could leave a different tape, and the smallest isn't promised.
- A link whose slope is zero stays, so that the folds never depend on the numbers.
- Until a collection merges them, `x * x` counts as two links.
- A calculation on constants alone is a constant, and isn't recorded.
- Holding or releasing a constant, or one of the tape's own inputs, does nothing. Releasing any other value of its own that isn't held fails with `not_held`. A released value can be used until the next collection, or a rewind that removes it.
- Derivatives are only taken with respect to inputs. Asking for a constant or one of the tape's own steps fails with `not_an_input`.
- Dividing by zero fails with `division_by_zero` in exact mode. Floats give an infinity or NaN.
- `ln` has the slope 1 / x even where x is negative and its result is NaN. At -0.0, the infinite slopes of `ln` and `sqrt` are negative.
- `collect_if_due` only looks at the values in `keep` when it collects, so it can be late to refuse a collected value or another tape's there.
- A collection gives memory back once the tape's peak, in steps and links, is over twice what's left plus 65,536. The peak includes trials that were taken back.
- A collection that removes nothing still makes every mark stale. `folds_exactly` doesn't.
- A stale mark fails with `stale_mark`, even where an input or a held value is in the way too.
- A rewind that fails with `in_use` may first search the steps since its mark, or the held values if those are fewer. Rule 8 doesn't count that.
- A rewind doesn't undo a `hold` or a `release` of a value from before the mark.
- Steps that were taken back don't count toward making a collection due, and no collection reports them.
