// A total that may not go below 0, with rules that adjust nothing.
import unpick { History, Inapplicable, Merged, Swapped }

pub fn add(edit total: Int, amount: Int) fails Inapplicable {
  total += amount
  if total < 0 { fail Inapplicable { reason: "below 0" } }
}

pub fn swap_freely(earlier: Int, later: Int) -> Swapped<Int>? { Swapped { earlier, later } }
pub fn merge_freely(withdrawn: Int, new: Int) -> Merged<Int>? { Merged { withdrawn, new } }

fn swap_unless_adjacent(earlier: Int, later: Int) -> Swapped<Int>? {
  if (earlier - later).abs() == 1 { none } else { Swapped { earlier, later } }
}

fn merge_unless_adjacent(withdrawn: Int, new: Int) -> Merged<Int>? {
  if (withdrawn - new).abs() == 1 { none } else { Merged { withdrawn, new } }
}

// Both of this history's rules decline amounts that differ by exactly 1.
pub fn history_of(amounts: [Int]) -> History<Int, Int> {
  var history = History<Int, Int>.remembering(0, add, swap_unless_adjacent, merge_unless_adjacent)
  for amount in amounts { history.record(amount) }
  history
}
