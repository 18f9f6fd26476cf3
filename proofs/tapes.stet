// What a collection with a width is compared with.

part of tapes

// How many links `collect` would leave with no width. A claim can't call that, since it edits.
fn Tape.links_left_singly(self, keep: [Value<N>]) -> Int {
  kept = @kept_steps(keep) catch _ { return 0 }
  is_limited = @steps.count() + @steps.link_count() > small_size
  collector.links_left_singly(
    @steps,
    @inputs + kept.values(),
    @first_changed(kept, is_limited),
    is_limited,
  )
}
