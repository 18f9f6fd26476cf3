// Two nodes with a link between them, and a third with none.
fn small_budget(is_limited: Bool) -> Budget {
  var graph = Graph<F64>.new()
  for position in u32(0)..3 { _ = graph.add_node(position) }
  graph.add_link(0, 1, 1.0)
  Budget.new(graph, is_limited)
}

test "allowances and the reserve go by the graph's size" {
  budget = small_budget(is_limited: true)
  expect budget.allowances == [32, 32, 16] and budget.reserve == 16
}

test "a job is paid for by its node, and then by the reserve, but never by another node" {
  var budget = Budget { allowances: [1000, 500], reserve: 300, is_limited: true }
  expect budget.approves(0, 1300) and not budget.has_left_folds
  budget.spend(0, 1200)
  expect budget.allowances == [0, 500] and budget.reserve == 100
  expect not budget.approves(0, 101) and budget.has_left_folds
  expect budget.approves(1, 600) and not budget.approves(1, 601)
}

test "a small job is free, and so is any job if there's no limit" {
  var budget = Budget { allowances: [0], reserve: 0, is_limited: true }
  budget.spend(0, free_work)
  expect budget.approves(0, free_work) and not budget.approves(0, free_work + 1)
  expect budget.reserve == 0

  var unlimited = small_budget(is_limited: false)
  expect unlimited.approves(0, 1 << 60) and not unlimited.has_left_folds
}

test "what's left of an allowance is shared among its heirs" {
  var budget = Budget { allowances: [101, 0, 10, 20], reserve: 0, is_limited: true }
  budget.pass_on(0, [1, 2])
  expect budget.allowances == [0, 50, 60, 20]
}
