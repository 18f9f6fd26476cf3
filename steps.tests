fn steps_of(rows: [List<(Position, F64)>]) -> Steps<F64> {
  var steps = Steps<F64>.new()
  for links in rows {
    for (source, slope) in links { steps.add_link(source, slope) }
    _ = steps.finish_step()
  }

  steps
}

test "slopes multiply along a path, and add across paths" {
  steps = steps_of([[], [], [(0, 2.0), (1, 3.0)], [(2, 5.0), (0, 7.0), (0, 1.0)]])
  expect steps.count() == 4 and steps.link_count() == 5
  expect steps.gradient(3, [0, 1]) == [18.0, 15.0]
  expect steps.gradient(2, [0, 1]) == [2.0, 3.0]
}

test "an input's derivative is one for itself, and zero for earlier and later ones" {
  expect steps_of([[], [], []]).gradient(1, [0, 1, 2]) == [0.0, 1.0, 0.0]
}

test "an abandoned step with an infinite slope doesn't spoil a gradient" {
  steps = steps_of([[], [(0, F64.infinity())], [(0, 2.0)]])
  expect steps.gradient(2, [0]) == [2.0]
}

test "there's room for as many links as 32 bits can count" {
  steps = steps_of([[], [(0, 1.0)]])
  expect steps.has_room((1 << 32) - 2) and not steps.has_room((1 << 32) - 1)
}
