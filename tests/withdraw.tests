import unpick { Action, History, Inapplicable, Refusal }
import ./letters { Edit, history_of, ids }

test "later actions stay, with their ids, and are adjusted" {
  var history = history_of("at", [:insert(0, 'c'), :insert(3, 's'), :delete(1)])
  history.withdraw(1)
  expect history.state == "ts" and ids(history) == [2, 3]
  expect history.get(1) is none
  expect history.get(2) == :insert(2, 's') and history.get(3) == :delete(0)
}

test "withdrawing the only action goes back to the start, and its id isn't used again" {
  var history = history_of("at", [:delete(0)])
  history.withdraw(1)
  expect history.state == "at" and history.actions.is_empty()
  expect history.record(:delete(1)) == 2
  expect history.withdraw(1) fails :unknown(1)
}

test "recording the withdrawn operation redoes it" {
  var history = history_of("at", [:insert(2, 's'), :insert(0, 'c')])
  operation = history.withdraw(1)
  expect history.state == "cat" and operation == :insert(3, 's')
  history.record(operation)
  expect history.state == "cats"
}

test "a blocked withdrawal changes nothing, not even the actions that it got past" {
  before = history_of("t", [:insert(0, 'a'), :insert(2, 's'), :delete(0)])
  var history = copy before
  expect history.withdraw(1) fails :blocked([3])
  expect history.state == before.state and history.actions == before.actions
}

test "an action is free once its dependent has been withdrawn" {
  var history = history_of("t", [:insert(0, 'a'), :insert(2, 's'), :delete(0)])
  history.withdraw(3)
  history.withdraw(1)
  expect history.state == "ts"
}

test "an action can be withdrawn together with its dependents" {
  var history = history_of("t", [:insert(0, 'a'), :insert(0, 'b'), :delete(1), :insert(0, 'c')])
  withdrawn = history.withdraw_with_dependents(1)
  expect history.state == "cbt" and ids(history) == [2, 4]
  expect withdrawn == [
    Action { id: 1, operation: Edit.insert(2, 'a') },
    Action { id: 3, operation: Edit.delete(2) },
  ]

  expect history.withdraw_with_dependents(3) fails :unknown(3)
}

test "a withdrawal is refused if a wrong rule leaves an action that doesn't apply" {
  var history = History<List<u8>, Edit>.new([], letters.apply, letters.swap_blindly)
  for change in [Edit.insert(0, 'a'), :insert(0, 'b'), :insert(2, 'c')] { history.record(change) }
  actions = copy history.actions
  expect history.withdraw(1) fails :replay_failed(3, Inapplicable {
    reason: "there's no position 2",
  })

  expect history.withdraw_with_dependents(2) fails :replay_failed(3, _)
  expect history.state == "bac" and history.actions == actions
}

test "a refusal explains itself" {
  expect "{Refusal.unknown(7)}" == "action 7 isn't in the history"
  expect "{Refusal.blocked([3, 5])}" == "later actions depend on it: 3, 5"
  refusal = Refusal.replay_failed(3, Inapplicable { reason: "no such line" })
  expect "{refusal}" == "action 3 would no longer apply: no such line"
}
