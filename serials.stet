// Gives each position in the record a serial, which is never given out again once a rewind has
// removed its step. Serials rise by one from each position to the next, except that they jump where
// a rewind went back to. Only those jumps take any memory.

// Counts the steps that were recorded before this one. Unlike a position, it never changes, and
// never comes to mean another step.
pub type Serial = Int

// The positions from the last run's end up to this one's. `offset` is a serial minus its position.
type Run { end: Size, offset: Int }

// `offset` is for the positions after the last run, which is where new steps go.
pub type Serials { runs: List<Run> = [], offset: Int }
  claim every index, run in @runs {
    run.offset <= @offset and every earlier in 0..index {
      @runs[earlier].end < run.end and @runs[earlier].offset <= run.offset
    }
  }

  // There's at most one run for each position, however many rewinds there have been.
  claim every index, run in @runs { index <= run.end }

// Where the last run ends.
pub spec fn Serials.end(self) -> Int { @runs.last()?.end else 0 }

pub spec fn Serials.serial(self, position: Int) -> Int {
  opaque

  claim result <= position + @offset
  claim if position >= @end() { result == position + @offset }

  position + (@runs.first_where(run => position < run.end)?.offset else @offset)
}

pub spec fn Serials.position(self, serial: Int) -> Int? {
  opaque

  claim if result is some(position) { @serial(position) == serial }

  offset = @runs.first_where(run => serial < run.end + run.offset)?.offset else @offset
  if @serial(serial - offset) == serial { serial - offset } else { none }
}

// Serials rise with their positions, so each leads back to its own.
pub proof fn Serials.rise(self) {
  claim every a: Int {
    every b: Int {
      if a < b { @serial(a) < @serial(b) }
    }
  }

  claim every position: Int { @position(@serial(position)) == position }
}

pub fn Serials.new(offset: Int = 0) -> Serials {
  claim result.offset == offset and result.end() == 0
  claim every serial: Int { result.position(serial) == serial - offset }

  Serials { offset }
}

pub fn Serials.at(self, position: Int) -> Serial {
  claim result == @serial(position)

  position + @offset_of(@runs.partition_point(run => run.end <= position))
}

// Returns the serial of the step that comes next, when there are `count` steps.
pub inline fn Serials.next(self, count: Size) -> Serial { count + @offset }

// Returns none for a serial that a rewind has removed.
pub inline fn Serials.position_of(self, serial: Serial) -> Int? {
  claim result == @position(serial)

  if @runs.is_empty() { serial - @offset } else { @search(serial) }
}

fn Serials.search(self, serial: Serial) -> Int? {
  claim result == @position(serial)

  index = @runs.partition_point(run => run.end + run.offset <= serial)
  position = serial - @offset_of(index)
  if index > 0 and position < @runs[index - 1].end { none } else { position }
}

fn Serials.offset_of(self, index: Size) -> Int { @runs.get(index)?.offset else @offset }

// Removes the serials of the positions from `to` up to `count`, the number of steps. The serial
// that would have come next goes to `to`.
pub fn Serials.rewind(edit self, count: Size, to: Size) {
  spec before = old self
  proved require max(@end(), to) <= count
  claim @end() == to and @offset + to == before.offset + count
  claim every position: Int {
    if position < to { @serial(position) == before.serial(position) }
  }

  claim every serial: Int {
    if serial < before.offset + count {
      @position(serial) == if before.position(serial) is some(at) and at < to { at } else { none }
    }
  }

  index = @runs.partition_point(run => run.end < to)
  last = Run { end: to, offset: @offset_of(index) }
  @runs.truncate(index)
  @runs.push(last)
  @offset += count - to
}

// Starts again after a collection, which has left `to` of the `count` steps. The serial that would
// have come next goes to `to`, and those of the positions before it no longer mean anything.
pub fn Serials.restart(edit self, count: Size, to: Size) { self = Serials.new(@next(count) - to) }
