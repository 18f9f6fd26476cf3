type Count = Int where 0 <= it <= 5

test "serials agree with a plain list of them" (first: u8, rounds: List<(Count, Count)>) {
  var serials = Serials.new(first), listed = List<Serial>(), next = Int(first)
  for (recorded, taken_back) in rounds {
    listed.extend(List.filled_by(recorded, i => next + i))
    next += recorded
    to = max(0, listed.size - taken_back)
    serials.rewind(listed.size, to)
    listed.truncate(to)

    expect List.filled_by(to + 1, position => serials.at(position)) == listed + [next]
    for serial in Int(first)..next { expect serials.position_of(serial) == listed.find(serial) }
  }
}

test "nested trials that are taken back leave one run, however many there were" {
  var serials = Serials.new()
  for _ in 0..100 {
    serials.rewind(9, 7)
    serials.rewind(8, 5)
    expect serials.runs == [Run { end: 5, offset: 0 }]
  }
}
