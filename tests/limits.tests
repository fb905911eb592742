// What `check_swaps` and a history can't notice. The README warns of each, and strict_check.tests
// shows that `check_swaps_strictly` gets the first three right.
import unpick { Action, History, Swapped, check_swaps }

fn add(edit total: Int, amount: Int) { total += amount }
fn add_to_last(edit readings: [F64; 2], amount: Int) { readings[1] += F64(amount) }
fn join(edit queue: Set<Int>, member: Int) { queue.add(member) }

fn swap_freely(earlier: Int, later: Int) -> Swapped<Int>? { Swapped { earlier, later } }

fn exchange(earlier: Int, later: Int) -> Swapped<Int>? {
  Swapped { earlier: later, later: earlier }
}

test "a rule that exchanges the fields passes the check, and withdraws the wrong effect" {
  amounts = [1, 10, 100]
  expect check_swaps([0], amounts, add, exchange) == 9

  var history = History<Int, Int>.new(0, add, exchange)
  for amount in amounts { history.record(amount) }
  expect history.withdraw(1) == 100
  expect history.actions == [Action { id: 2, operation: 1 }, Action { id: 3, operation: 10 }]
}

test "a state that holds a NaN isn't equal to itself, so a good swap is reported" {
  expect check_swaps([[0.0, 5.0]], [1], add_to_last, swap_freely) == 1
  expect check_swaps([[0.0 / 0.0, 5.0]], [1], add_to_last, swap_freely) fails bad
    and bad.actual is some(actual)
    and actual.map(x => x.bits()) == bad.expected.map(x => x.bits())
}

test "the check doesn't see a change in the order of a Set" {
  expect check_swaps([Set<Int>()], [1, 2], join, swap_freely) == 4

  var history = History<Set<Int>, Int>.new(Set(), join, swap_freely)
  for member in [1, 2] { history.record(member) }
  history.record(history.withdraw(1))
  expect history.state.keys() == [2, 1]
}

test "an id from a copy of a history names whichever action has its number" {
  var history = History<Int, Int>.new(0, add, swap_freely)
  var draft = copy history
  drafted = draft.record(1)
  history.record(10)
  expect history.withdraw(drafted) == 10
}
