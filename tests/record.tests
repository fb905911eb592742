import unpick { History, Inapplicable, ListRefusal }
import ./letters { history_of, ids }
import ./numbers { swap_nothing }

test "each recorded operation is applied, and gets the next id" {
  var history = history_of("at")
  expect history.record(:insert(0, 'c')) == 1
  expect history.record(:delete(2)) == 2
  expect history.state == "ca" and history.start == "at" and ids(history) == [1, 2]
}

test "an operation is found by its id" {
  history = history_of("at", [:insert(0, 'c'), :delete(2)])
  expect history.get(1) == :insert(0, 'c') and history.get(2) == :delete(2)
  expect history.get(each(-1, 0, 3)) is none
}

fn spend(edit balance: Int, amount: Int) fails Inapplicable {
  balance -= amount
  if balance < 0 { fail Inapplicable { reason: "overdrawn" } }
}

test "an operation that fails halfway leaves no trace" {
  var history = History<Int, Int>.new(10, spend, swap_nothing)
  history.record(3)
  expect history.record(8) fails Inapplicable { reason: "overdrawn" }
  expect history.state == 7 and history.actions.size == 1
  expect history.record(7) == 2
}

test "a list that fails halfway leaves no trace, even of the operations that applied" {
  var history = History<Int, Int>.new(10, spend, swap_nothing)
  history.record(3)
  expect history.record_all([1, 2, 5, 9]) fails ListRefusal {
    place: 2,
    problem: Inapplicable { reason: "overdrawn" },
  }

  expect history.state == 7 and history.actions.size == 1
  expect history.record_all([1, 2]) == [2, 3] and history.state == 4
}

test "the operations before a refusal's place can be recorded by themselves" {
  var history = History<Int, Int>.new(10, spend, swap_nothing)
  amounts = [1, 2, 8, 3]
  kept = history.record_all(amounts) catch refusal { history.record_all(amounts[..refusal.place]) }
  expect kept == [1, 2] and history.state == 7
}

fn spend_unless_zero(edit balance: Int, amount: Int) fails Inapplicable {
  if amount == 0 { panic("this operation mustn't be tried") }
  spend(edit balance, amount)
}

test "the rest of a list isn't tried once it's refused" {
  var history = History<Int, Int>.new(10, spend_unless_zero, swap_nothing)
  expect history.record_all([11, 0]) fails ListRefusal { place: 0, .. }
}

test "a list's refusal explains itself" {
  refusal = ListRefusal { place: 2, problem: Inapplicable { reason: "overdrawn" } }
  expect "{refusal}" == "the operation at place 2 doesn't apply: overdrawn"
}
