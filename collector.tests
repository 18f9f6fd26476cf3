// Returns layers of these sizes. The first are inputs, and any other step is the sum of the layer
// before its own.
fn layers(sizes: [Int]) -> Steps<F64> {
  var steps = Steps<F64>.new(), last = List<Position>()
  for size in sizes {
    last = List.filled_by(size, _ => {
      for source in last { steps.add_link(source, 1.0) }
      steps.finish_step()
    })
  }

  steps
}

test "a group is folded, though folding any one of its steps would add links" {
  var steps = layers([3, 3, 3, 3]), named: List<Position> = [0, 1, 2, 9, 10, 11]
  _ = fold_group(edit steps, edit named, Group { start: 3, bystanders: [] })
  expect named == [0, 1, 2, 3, 4, 5]
  expect steps.slopes == List.filled(9, 9.0)
}

test "a group leaves out its bystanders and the steps before it, and says which it disturbed" {
  var steps = layers([1, 1, 1, 1, 1, 1]), named: List<Position> = [0, 5]
  expect fold_group(edit steps, edit named, Group { start: 2, bystanders: [3] }) == 1
  expect steps == layers([1, 1, 1, 1]) and named == [0, 3]
}

test "a group is folded on a tie, and left if it would add links" {
  inputs = each(4, 5)
  var steps = layers([inputs, 2, 4])
  var named = List.filled_by(inputs + 4, i => Position(if i < inputs { i } else { i + 2 }))
  _ = fold_group(edit steps, edit named, Group { start: 0, bystanders: [] })
  expect (steps.count(), steps.link_count()) == if inputs == 4 { (8, 16) } else { (11, 18) }
}

test "an abandoned step's links don't make up for those that a group would add" {
  var steps = layers([3, 1, 3, 10]), named: List<Position> = [0, 1, 2, 4, 5, 6]
  expect fold_group(edit steps, edit named, Group { start: 3, bystanders: [] }) is none
  expect steps == layers([3, 1, 3, 10])
}
