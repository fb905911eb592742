import unpick { Action, ActionId, History, Inapplicable }
import ./numbers { add, history_of, merge_freely, swap_freely }

test "withdrawn actions and their dependents are listed oldest first" {
  var history = history_of([1, 10, 2, 20, 30])
  history.withdraw_with_dependents(1)
  history.withdraw(5)
  history.withdraw(2)
  expect history.restorable() == [1, 2, 3, 5] and history.state == 20
}

test "a history without a merge rule remembers nothing" {
  var history = History<Int, Int>.new(0, add, swap_freely)
  for amount in [1, 10] { history.record(amount) }
  history.withdraw(1)
  history.withdraw_with_dependents(2)
  expect history.restorable() == []
}

test "the other calls treat a restorable action as absent" {
  var history = history_of([1, 10])
  history.withdraw(1)
  expect history.get(1) is none
  expect history.dependents(1) fails :unknown(1)
  expect history.withdraw(1) fails :unknown(1)
  expect history.withdraw_with_dependents(1) fails :unknown(1)
  expect history.restorable() == [1]
}

test "a withdrawal that's refused makes nothing restorable" {
  var blocked = history_of([1, 2])
  expect blocked.withdraw(1) fails :blocked(_)
  expect blocked.restorable() == []

  var overdrawn = History<Int, Int>.remembering(0, add, swap_freely, merge_freely)
  for amount in [5, -3] { overdrawn.record(amount) }
  expect overdrawn.withdraw(1) fails :replay_failed(2, _)
  expect overdrawn.withdraw_with_dependents(1) fails :replay_failed(2, _)
  expect overdrawn.restorable() == []
}

test "trimming leaves actions restorable, and forgetting them frees no id" {
  var history = history_of([1, 10, 20])
  for id in [ActionId(1), 3] { history.withdraw(id) }
  history.trim(0)
  expect history.restorable() == [1, 3]
  history.forget_restorable()
  expect history.restorable() == [] and history.state == 10 and history.record(5) == 4
}

test "a conflict loses that action and its dependents, and the new work is recorded as given" {
  var history = history_of([1, 10, 2, 3, 20])
  for id in reverse 1..=5 { history.withdraw(ActionId(id)) }
  history.record(0)
  expect history.restorable() == [2, 5] and history.actions == [Action { id: 6, operation: 0 }]
}

test "merging goes on after a conflict, and spares what the conflicting action needed" {
  var history = history_of([1, 2, 10, 4])
  for id in reverse 1..=4 { history.withdraw(ActionId(id)) }
  history.record(3)
  expect history.restorable() == [1, 3]
}

test "new work that's refused loses nothing, though it would have conflicted" {
  var history = history_of([0])
  history.withdraw(1)
  expect history.record(-1) fails Inapplicable { .. }
  expect history.restorable() == [1] and history.state == 0
}
