// What the checks and a history can't notice. The README warns of each.
// check_swaps_strictly.tests shows that the stricter check gets the first three right.
import unpick { Action, History, Merged, Swapped, check_swapping_back, check_swaps }
import ./numbers {
  add, add_to_last, are_equal, join, merge_freely, merge_nothing, swap_exchanging, swap_freely,
  swap_nothing,
}

test "a rule that exchanges the fields passes the check, and withdraws the wrong effect" {
  amounts = [1, 10, 100]
  expect check_swaps([0], amounts, add, swap_exchanging) == 9

  var history = History<Int, Int>.new(0, add, swap_exchanging)
  for amount in amounts { history.record(amount) }
  expect history.withdraw(1) == 100
  expect history.actions == [Action { id: 2, operation: 1 }, Action { id: 3, operation: 10 }]
}

test "a state that holds a NaN isn't equal to itself, so a good swap is reported" {
  expect check_swaps([[0.0, 5.0]], [1], add_to_last, swap_freely) == 1
  expect check_swaps([[0.0 / 0.0, 5.0]], [1], add_to_last, swap_freely) fails bad
    and bad.actual is some(actual)
    and actual.map(x => x.bits()) == bad.expected.map(x => x.bits())
}

test "the check doesn't see a change in the order of a Set" {
  expect check_swaps([Set<Int>()], [1, 2], join, swap_freely) == 4

  var history = History<Set<Int>, Int>.new(Set(), join, swap_freely)
  for member in [1, 2] { history.record(member) }
  history.record(history.withdraw(1))
  expect history.state.keys() == [2, 1]
}

test "an id from a copy of a history names whichever action has its number" {
  var history = History<Int, Int>.new(0, add, swap_freely)
  var draft = copy history
  drafted = draft.record(1)
  history.record(10)
  expect history.withdraw(drafted) == 10
}

test "a rule that exchanges the fields swaps back exactly" {
  expect check_swapping_back([0], [1, 10], add, swap_exchanging, merge_nothing, are_equal) == 4
}

// Passing a 0 changes the sign of a 1, and a 1 can't pass a 2 in either direction. A -1 can.
fn swap_by_route(earlier: Int, later: Int) -> Swapped<Int>? {
  match (earlier, later) {
    (1, 2) | (2, 1) => none
    (1 | -1, 0) => Swapped { earlier: -earlier, later }
    (0, 1 | -1) => Swapped { earlier, later: -later }
    else => Swapped { earlier, later }
  }
}

fn add_size(edit total: Int, amount: Int) { total += amount.abs() }

test "every pair can swap back, and a restore that takes another route still be stuck" {
  expect check_swapping_back([0], [-1, 0, 1, 2], add_size, swap_by_route, merge_nothing, are_equal)
    == 14

  var history = History<Int, Int>.remembering(0, add_size, swap_by_route, merge_nothing)
  for id in history.record_all([1, 0, 2])[..2] { history.withdraw(id) }
  expect history.restore([1]) fails :stuck(1, 3)
}

fn merge_if_different(withdrawn: Int, new: Int) -> Merged<Int>? {
  if withdrawn == new { none } else { merge_freely(withdrawn, new) }
}

// The new 1 conflicts with the first action, and not with the second.
fn with_a_conflict(take commute: fn(Int, Int) -> Swapped<Int>?) -> History<Int, Int> {
  var history = History<Int, Int>.remembering(0, add, commute, merge_if_different)
  history.withdraw_all(history.record_all([1, 10]))
  history.record(1)
  history
}

test "declining a swap can lose an action that doesn't conflict" {
  expect with_a_conflict(swap_freely).restorable() == [2]
  expect with_a_conflict(swap_nothing).restorable() == []
}
