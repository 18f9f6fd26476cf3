// Gives each position in the record a serial, which is never given out again once a rewind has
// removed its step. Serials rise by one from each position to the next, except that they jump where
// a rewind went back to. Only those jumps take any memory.

// Counts the steps that were recorded before this one. Unlike a position, it never changes, and
// never comes to mean another step.
pub type Serial = Int

// The positions from the last run's end up to this one's. `offset` is a serial minus its position.
type Run { end: Size, offset: Int }

// `offset` is for the positions after the last run, which is where new steps go.
pub type Serials { runs: List<Run> = [], pub readonly offset: Int }

pub fn Serials.new(offset: Int = 0) -> Serials { Serials { offset } }

pub fn Serials.at(self, position: Int) -> Serial {
  position + @offset_of(@runs.partition_point(run => run.end <= position))
}

// Returns none for a serial that a rewind has removed.
pub inline fn Serials.position_of(self, serial: Serial) -> Int? {
  if @runs.is_empty() { serial - @offset } else { @search(serial) }
}

fn Serials.search(self, serial: Serial) -> Int? {
  index = @runs.partition_point(run => run.end + run.offset <= serial)
  position = serial - @offset_of(index)
  if index > 0 and position < @runs[index - 1].end { none } else { position }
}

fn Serials.offset_of(self, index: Size) -> Int { @runs.get(index)?.offset else @offset }

// Removes the serials of the positions from `to` up to `count`, the number of steps. The serial
// that would have come next goes to `to`.
pub fn Serials.rewind(edit self, count: Size, to: Size) {
  index = @runs.partition_point(run => run.end < to)
  last = Run { end: to, offset: @offset_of(index) }
  @runs.truncate(index)
  @runs.push(last)
  @offset += count - to
}
