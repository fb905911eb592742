// Counts the calls of the rule. A history's own rule can't count, since it's a stored function.
fn swaps_tried(size: Int, can_swap: fn(Int, Int) -> Bool) -> Int {
  var tried = 0
  actions = List.filled_by(size, n => Action { id: ActionId(n + 1), operation: n })
  _ = move_first_to_end(actions, (earlier, later) => {
    tried += 1
    if can_swap(earlier, later) { Swapped { earlier, later } } else { none }
  })

  tried
}

test "an action that's free takes one swap for each later action" {
  size = each(1, 2, 1000)
  expect swaps_tried(size, (_, _) => true) == size - 1
}

test "a chain of dependents takes one try for each link" {
  expect swaps_tried(1000, (earlier, later) => later != earlier + 1) == 999
}

test "at worst, each pair of actions is tried once" {
  expect swaps_tried(100, (earlier, _) => earlier != 0) == 100 * 99 / 2
}
