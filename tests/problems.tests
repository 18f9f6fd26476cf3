import tapes { Problem }

table text_of(problem: Problem) -> Str {
  :not_on_tape      => "the value wasn't held during a collection, was rewound, or is from another tape"
  :not_held         => "the value was released more often than it was held"
  :not_an_input     => "a derivative can only be taken with respect to an input"
  :division_by_zero => "division by zero in exact mode"
  :full             => "the tape has reached 2^32 steps or links"
  :stale_mark       => "the mark was made stale by a collection or a rewind, or is from another tape"
  :in_use           => "the rewind would remove an input or a held value"
}

test "each problem is shown as its own text" {
  problem = each(Problem.all)
  expect "{problem}" == text_of(problem)
}
