import system { FakeStdout }

test "the logistic map's derivative comes to 0.16, on a short tape" {
  var stdout = FakeStdout.new()
  with Console = edit stdout { with_floats(20_000) }
  expect stdout.out.utf8_lossy().lines() == [
    "After 20000 rounds, x = 0.600000 and dx/drate = 0.160000.",
    "The tape never had more than 3075 steps.",
  ]
}

test "exact mode prints the same gradient before and after collecting" {
  var stdout = FakeStdout.new()
  with Console = edit stdout { exactly(1) }

  // At rate = 5 and x = 3, the derivatives are x * (1 - x) = -6 and rate * (1 - 2 * x) = -25.
  gradient = "[{tapes.prime - 6}, {tapes.prime - 25}]"
  expect stdout.out.utf8_lossy().lines() == [
    "In exact mode, 6 steps give the gradient {gradient}.",
    "A collection drops 1 and folds 2.",
    "The 3 that are left give the gradient {gradient}.",
  ]
}
