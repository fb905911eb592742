// Tries `check_swaps_strictly` on every rule for two amounts, against real withdrawals.
import unpick { History, Swapped, check_swaps_strictly }
import ./numbers { add, are_equal }

const amounts = [1, 10]

// Each of the four pairs has a digit of the number, in base 5. It declines the pair, or chooses one
// of the amounts for each field.
fn numbered_rule(earlier: Int, later: Int, number: Int) -> Swapped<Int>? {
  pair = 2 * (try amounts.find(earlier)) + (try amounts.find(later))
  digit = number / 5.pow(pair) % 5
  if digit == 4 {
    none
  } else {
    Swapped { earlier: amounts[digit / 2], later: amounts[digit % 2] }
  }
}

// Whether withdrawing any action from any history of three leaves each action its own amount.
fn withdraws_the_right_amounts(number: Int) -> Bool {
  for choices in 0..8 {
    recorded = List.filled_by(3, at => amounts[(choices >> at) & 1])
    for chosen in 0..3 {
      var history = History<Int, Int>.new(0, add, numbered_rule(_, _, number))
      ids = recorded.map(amount => history.record(amount))
      withdrawn = history.withdraw_with_dependents(ids[chosen])
      for action in history.actions + withdrawn {
        if action.operation != recorded[Int(action.id) - 1] { return false }
      }
    }
  }

  true
}

fn passes_check(number: Int) -> Bool {
  _ = check_swaps_strictly(
    [0],
    amounts,
    add,
    (earlier, later) => numbered_rule(earlier, later, number),
    are_equal,
    are_equal,
  ) catch _ {
    return false
  }

  true
}

test "of every rule for two amounts, just those pass that never withdraw the wrong one" {
  number = each(0..625)
  expect passes_check(number) == withdraws_the_right_amounts(number)
}
