// Takes back what was recorded since a mark.

part of tapes

// A place on a tape, to rewind to. The tape keeps no record of it, so it can simply be dropped.
pub type Mark { tape: TapeId, collections: Int, step_count: Size, next_serial: Serial }

// Returns the tape's present place. A mark can be used any number of times, or never.
pub fn Tape.mark(self) -> Mark {
  claim @can_rewind(result) and @is_past(result) and result.step_count == @steps.ends.size

  Mark {
    tape: @id,
    collections: @collections,
    step_count: @steps.count(),
    next_serial: @serials.next(@steps.count()),
  }
}

// Removes the steps that were recorded since a mark, whose values then fail with `not_on_tape`.
// Fails with `in_use` if one of them is an input or is held. Fails with `stale_mark` if the mark is
// another tape's, or a collection has run since it, or a rewind has removed a step from before it.
pub fn Tape.rewind(edit self, mark: Mark) fails Problem {
  spec before = old self
  claim if not before.accepts(mark) {
    fails :stale_mark
  } else if not before.can_rewind(mark) {
    fails :in_use
  } else {
    succeeds and @steps.ends.size == mark.step_count
  }

  claim @inputs == before.inputs and identical(@holds, before.holds)

  // Just the values and the marks that come after this mark are lost.
  claim every value: Value<N> {
    if succeeds and before.step_of(value) is some(at) { @has(value) == (at < mark.step_count) }
  }

  claim every other: Mark {
    if succeeds and before.accepts(other) {
      @accepts(other) == (other.step_count <= mark.step_count)
    }
  }

  proof @serials.rise()
  if @is_stale(mark) { fail :stale_mark }
  if @has_input_from(mark.step_count) or @has_hold_from(mark.step_count) { fail :in_use }
  @note_peak_size()
  @serials.rewind(@steps.count(), mark.step_count)
  @steps.truncate(mark.step_count)
  proof before.steps.keeps_earlier_derivatives(@steps)
}

fn Tape.is_stale(self, mark: Mark) -> Bool {
  claim result == not @accepts(mark)

  if mark.tape != @id or mark.collections != @collections { return true }

  // Only a copy's mark could be before the fresh steps.
  if not @first_fresh <= mark.step_count <= @steps.count() { return true }

  // If a rewind removed the step before the mark, the one in its place has a later serial.
  @serials.at(mark.step_count - 1) >= mark.next_serial
}

fn Tape.has_input_from(self, first: Size) -> Bool { @inputs.last() is some(last) and last >= first }

// Searches the holds or the steps, whichever are fewer, so that earlier holds don't slow a rewind.
fn Tape.has_hold_from(self, first: Size) -> Bool {
  proved require first >= @first_fresh
  claim result == @holds_a_step_from(first)

  proof @serials.rise()
  if @holds.size < @steps.count() - first {
    return @holds.any((serial, _) => serial >= @serials.at(first))
  }

  for position in first..@steps.count() {
    if @holds.has(@serials.at(position)) { return true }
  }

  false
}

// Says whether a mark is this tape's, and hasn't gone stale.
pub spec fn Tape.accepts(self, mark: Mark) -> Bool {
  mark.tape == @id
    and mark.collections == @collections
    and @first_fresh <= mark.step_count <= @steps.ends.size
    and @serials.serial(mark.step_count - 1) < mark.next_serial
}

// Says whether a mark could have been taken by now.
spec fn Tape.is_past(self, mark: Mark) -> Bool {
  mark.collections <= @collections and mark.next_serial <= @next_serial()
}

// Says whether the tape accepts a mark, and has no input or held step after it.
pub spec fn Tape.can_rewind(self, mark: Mark) -> Bool {
  @accepts(mark)
    and not @holds_a_step_from(mark.step_count)
    and every position in @inputs { position < mark.step_count }
}

spec fn Tape.holds_a_step_from(self, first: Int) -> Bool {
  any serial, _ in @holds { @step_at(serial) is some(position) and position >= first }
}
