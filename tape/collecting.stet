// Decides when to collect and what to keep, and brings the tape up to date afterward. The steps
// themselves are dropped and folded by collector.stet.

part of tapes

// A tape may keep the memory for twice its steps and links, and for this many more.
const spare_room = 1 << 16

// A collection that begins with at most this many steps and links makes every fold.
const small_size = 1000

// How many calculated values a loop carries from round to round. With a width above 0, a collection
// also folds groups of steps, and can take about that many times as long.
pub type Width = Int where it >= 0

// What a collection did. The first two are counts of steps.
pub data Collection { dropped: Size, folded: Size, links_removed: Size }

// Drops abandoned steps, and folds unnamed ones. The values in `keep` count as held for this one
// collection. Afterward, any calculated value that wasn't held fails with `not_on_tape`. A large
// tape's costly folds may be left unmade, as README.md says.
pub fn Tape.collect(edit self, keep: [Value<N>] = [], width: Width = 0) -> ignorable Collection
    fails Problem {
  spec before = old self
  claim succeeds == every value in keep { before.has(value) }
  claim @steps.sources.size <= before.steps.sources.size
    and @steps.ends.size <= before.steps.ends.size
  claim @inputs.size == before.inputs.size and @holds.entry_list() == before.holds.entry_list()

  // Just the inputs, the constants and what's held or kept can be used afterward.
  claim every value: Value<N> {
    if succeeds { @has(value) == before.keeps(value, keep) }
  }

  claim every mark: Mark {
    if succeeds and before.is_past(mark) { not @accepts(mark) }
  }

  // In exact mode, what's left has the derivatives that it had.
  claim @has_derivatives_of(before)

  // A width never leaves more links than none.
  claim if succeeds { @steps.sources.size <= before.links_left_singly(keep) }
  claim if succeeds and width == 0 { @steps.sources.size == before.links_left_singly(keep) }

  var kept = @kept_steps(keep)
  (steps_before, links_before) = (@steps.count(), @steps.link_count())
  is_limited = steps_before + links_before > small_size
  first_changed = @first_changed(kept, is_limited)
  @note_peak_size()
  compacted = compact(edit @steps, edit @inputs, edit kept, first_changed, is_limited, width)

  // The steps have moved, so from now on only the kept ones are found, and every mark is stale.
  @survivors = kept
  @first_fresh = @steps.count()
  @serials.restart(steps_before, @steps.count())
  @collections += 1

  @plan_next_collection(compacted, is_limited)
  if @has_spare_memory() { @give_memory_back() }
  Collection {
    dropped: compacted.dropped,
    folded: steps_before - @steps.count() - compacted.dropped,
    links_removed: links_before - @steps.link_count(),
  }
}

// Collects once at least `min_size` steps and links have been recorded since the last collection.
// Call it each time around a loop. It waits longer if `keep` is longer than that, or after a
// collection that had much to go over, so the loop costs about in proportion to what it records.
// The default keeps the work in the cache.
pub fn Tape.collect_if_due(
  edit self,
  keep: [Value<N>] = [],
  width: Width = 0,
  min_size: Size = 8192,
) -> ignorable Collection? fails Problem {
  claim @inputs.size == old @inputs.size
  claim if succeeds and result is none { identical(self, old self) }
  claim if every value in keep { (old self).has(value) } { succeeds }
  claim every value in keep {
    if (old self).has(value) { @has(value) }
  }

  // What was recorded pays for going through the list, whatever the list has in it.
  spec recorded = (old @steps).size_from(old @first_fresh)
  claim if succeeds and result is not none { keep.size <= recorded }

  // A list that's no longer than `min_size` has no say in when to collect.
  claim if succeeds and keep.size <= min_size {
    (result is none) == (recorded < min_size or recorded < old @revisited)
  }

  if @steps.size_from(@first_fresh) >= max(max(min_size, keep.size), @revisited) {
    @collect(keep, width)
  } else {
    none
  }
}

// Returns the positions of the steps that are held or in `keep`.
fn Tape.kept_steps(self, keep: [Value<N>]) -> Map<Serial, Position> fails Problem {
  claim succeeds == every value in keep { @has(value) }
  claim every serial: Serial {
    if succeeds {
      result.get(serial) == if @keeps_step(serial, keep) { @step_at(serial) } else { none }
    }
  }

  var kept = Map<Serial, Position>()
  for serial, _ in @holds {
    invariant every other: Serial {
      kept.get(other)
        == if @holds.has(other) and not _rest.has(other) { @step_at(other) } else { none }
    }

    kept[serial] = @step_position(serial)
  }

  for value in keep {
    if @position(value) is some(position) and value.origin is :step(_, serial) {
      kept[serial] = position
    }
  }

  kept
}

// Returns the first step that a collection has to look at, if it keeps these.
fn Tape.first_changed(self, kept: Map<Serial, Position>, is_limited: Bool) -> Size {
  // The folds that were left could be anywhere on the tape.
  if @has_left_folds and not is_limited { return 0 }
  var first = @first_fresh
  for serial, position in @survivors {
    if not kept.has(serial) { first = min(first, Int(position)) }
  }

  first
}

// Runs the collector, and updates `inputs` and `kept` to where their steps are now.
fn compact<N: Scalar>(
  edit steps: Steps<N>,
  edit inputs: [Position],
  edit kept: Map<Serial, Position>,
  first_changed: Size,
  is_limited: Bool,
  width: Width,
) -> Compacted {
  proved require every position in inputs + kept.values() { position < steps.ends.size }

  var named = inputs + kept.values()
  spec (old_kept, old_named) = (kept, named)
  compacted = collector.compact(edit steps, edit named, first_changed, is_limited, width)
  inputs.copy_from(named[..inputs.size])
  move_to(edit kept, named[inputs.size..])
  prove every serial: Serial {
    if old_kept.position(serial) is some(index) {
      old_kept.get(serial) == old_named[inputs.size + index]
        and kept.get(serial) == named[inputs.size + index]
    } else {
      not old_kept.has(serial) and not kept.has(serial)
    }
  }

  compacted
}

// Gives the entries new positions, in their order.
fn move_to(edit steps: Map<Serial, Position>, positions: [Position]) {
  proved require positions.size == steps.size
  claim steps.size == positions.size
  claim every i, entry in steps.entry_list() {
    entry.key == (old steps).entry_list()[i].key and entry.value == positions[i]
  }

  for index, position in positions { steps.value_at(index) = position }
}

// Notes what decides when the next collection is due, and how far back it has to look.
fn Tape.plan_next_collection(edit self, compacted: Compacted, was_limited: Bool) {
  @revisited = max(@inputs.size + @survivors.size, @steps.size_from(compacted.cut))
  @has_left_folds = was_limited and (@has_left_folds or compacted.has_left_folds)
}

// Call this before the tape shrinks.
fn Tape.note_peak_size(edit self) { @peak_size = max(@peak_size, @steps.size_from(0)) }

fn Tape.has_spare_memory(self) -> Bool { @peak_size > 2 * @steps.size_from(0) + spare_room }

fn Tape.give_memory_back(edit self) {
  claim identical(self, Tape { ..old self, peak_size: 0, holds: @holds })
  claim @holds.entry_list() == (old @holds).entry_list()

  @steps.shrink()
  @holds.shrink_to_fit()
  @peak_size = 0
}
