import unpick { Action, History, Inapplicable }
import ./letters { Edit }
import ./numbers { add, history_of, merge_freely, swap_freely }

test "the actions are returned oldest first, as they were when they reached the end" {
  var history = letters.history_of("t", [:insert(0, 'a'), :insert(2, 's'), :insert(0, 'c')])
  expect history.withdraw_all([2, 1, 2]) == [
    Action { id: 1, operation: Edit.insert(1, 'a') },
    Action { id: 2, operation: Edit.insert(3, 's') },
  ]

  expect history.state == "ct" and letters.ids(history) == [3] and history.restorable() == []
}

test "the dependents of all of them are named, directly or through one another" {
  var history = history_of([1, 10, 2, 20, 3, 11])
  expect history.withdraw_all([1, 2]) fails :blocked([3, 5, 6])
  expect history.withdraw_all([5, 1, 2]) fails :blocked([3, 6])
  expect history.state == 47 and history.restorable() == []
}

test "the first id that isn't in the history is named, even if another is blocked" {
  var history = history_of([10, 20, 1, 2])
  history.withdraw(2)
  history.trim(2)
  expect history.withdraw_all([3, 2, 1]) fails :unknown(2)
  expect history.withdraw_all([3, 1, 2]) fails :unknown(1)
  expect history.state == 13 and history.restorable() == [2]
}

test "only what stays has to replay, and not each step on the way there" {
  var history = History<Int, Int>.remembering(3, add, swap_freely, merge_freely)
  history.record_all([-3, 5, -2])
  expect history.withdraw_all([2]) fails :replay_failed(3, Inapplicable { reason: "below 0" })
  expect history.state == 3 and history.actions.size == 3 and history.restorable() == []

  history.withdraw_all([1, 2])
  expect history.state == 1 and history.restorable() == [1, 2]
}
