import unpick { ActionId, History, Inapplicable, RestoreRefusal, Swapped }
import ./numbers { add, history_of, merge_freely, swap_freely }

test "restored actions keep their ids and places, and can be withdrawn again" {
  var history = history_of([1, 10, 2, 20])
  actions = copy history.actions
  for _ in 0..2 {
    history.withdraw_with_dependents(1)
    history.restore([3, 1, 3])
    expect history.actions == actions and history.state == 33 and history.restorable() == []
  }

  expect history.record(5) == 5
}

test "restoring nothing changes nothing" {
  var history = history_of([1, 10])
  history.withdraw(1)
  history.restore([])
  expect history.state == 10 and history.restorable() == [1]
}

test "the first id that isn't restorable is named, even if another needs something" {
  var history = history_of([1, 2, 10])
  history.withdraw_with_dependents(1)
  expect history.restore([2, 9, 3]) fails :not_restorable(9)
  expect history.restore([1, 3, 9]) fails :not_restorable(3)
  expect history.state == 10 and history.restorable() == [1, 2]
}

test "the actions that are needed are named, directly or through one another" {
  var history = history_of([1, 2, 3, 10])
  for id in [ActionId(3), 2, 4, 1] { history.withdraw(id) }
  expect history.restore([3]) fails :needs([1, 2])
  expect history.restore([3, 1]) fails :needs([2])
  history.restore([1, 2, 3])
  expect history.state == 6 and history.restorable() == [4]
}

test "the actions that are needed are named oldest first, whichever was withdrawn first" {
  var history = history_of([1, 3, 2])
  for id in [ActionId(3), 1, 2] { history.withdraw(id) }
  expect history.restore([3]) fails :needs([1, 2])
}

// This rule can't swap back what it swapped.
fn swap_if_rising(earlier: Int, later: Int) -> Swapped<Int>? {
  if earlier < later { Swapped { earlier, later } } else { none }
}

test "an action that can't get back to its place is named, with the one in its way" {
  var history = History<Int, Int>.remembering(0, add, swap_if_rising, merge_freely)
  for amount in [1, 10] { history.record(amount) }
  history.withdraw(1)
  expect history.restore([1]) fails :stuck(1, 2)
  expect history.state == 10 and history.restorable() == [1]

  // Action 2 gets back to its place first, and still isn't restored.
  history.withdraw(2)
  expect history.restore([1, 2]) fails :stuck(1, 2)
  expect history.restore([1]) fails :needs([2])
  expect history.actions == [] and history.restorable() == [1, 2]
}

test "a restore is refused if the history would no longer replay" {
  var history = History<Int, Int>.remembering(5, add, swap_freely, merge_freely)
  history.withdraw(history.record(-5))
  history.record(-3)
  actions = copy history.actions
  expect history.restore([1]) fails :replay_failed(2, Inapplicable { reason: "below 0" })
  expect history.state == 2 and history.actions == actions and history.restorable() == [1]
}

test "a refusal to restore explains itself" {
  expect "{RestoreRefusal.not_restorable(7)}" == "action 7 isn't restorable"
  expect "{RestoreRefusal.needs([3, 5])}" == "other withdrawn actions are needed: 3, 5"
  expect "{RestoreRefusal.stuck(1, 2)}" == "action 1 can't get back past action 2"
  refusal = RestoreRefusal.replay_failed(3, Inapplicable { reason: "no such line" })
  expect "{refusal}" == "action 3 would no longer apply: no such line"
}
