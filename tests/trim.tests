import ./letters { history_of, ids }

test "trimmed actions keep their effect, and the others can still be withdrawn" {
  var history = history_of("at", [:insert(0, 'c'), :insert(0, 's'), :insert(4, 's')])
  history.trim(2)
  expect history.start == "cat" and history.state == "scats" and ids(history) == [2, 3]
  expect history.withdraw(1) fails :unknown(1)
  history.withdraw(2)
  expect history.state == "cats"
}

test "a history that's short enough isn't trimmed" {
  var history = history_of("at", [:insert(0, 'c')])
  history.trim(each(1, 2))
  expect history.start == "at" and ids(history) == [1]
}

test "ids carry on after everything has been trimmed" {
  var history = history_of("at", [:insert(0, 'c')])
  history.trim(0)
  expect history.start == "cat" and history.record(:delete(0)) == 2
}
