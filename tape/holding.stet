// Counts the holds that keep a value through every collection.

part of tapes

// Keeps a value through every collection, until it's released as many times as it was held. Inputs
// and constants are always kept, so holding or releasing one does nothing.
pub fn Tape.hold(edit self, value: Value<N>) fails Problem {
  claim succeeds == (old self).has(value) and if succeeds { @keeps(value, []) }
  claim identical(self, Tape { ..old self, holds: @holds })
  claim if succeeds and value.origin is :step(_, serial) {
    @holds.get(serial) == ((old @holds).get(serial) else 0) + 1
  }

  _ = @position(value)
  if value.origin is :step(_, serial) { @holds.get_or_insert(serial, 0) += 1 }
}

// Undoes one `hold`. The value can still be used until the next collection.
pub fn Tape.release(edit self, value: Value<N>) fails Problem {
  claim every serial, count in old @holds {
    (@holds.get(serial) else 0) == count - Int(value.origin == :step(@id, serial))
  }

  @check_owner(value)
  :step(_, serial) = value.origin else return
  edit count = @holds.get(serial) else fail :not_held
  count -= 1
  if count == 0 { @holds.swap_remove(serial) }
}
