// The functions and rules that the tests share, for operations that are just numbers.
import unpick { History, Inapplicable, Merged, Swapped }

// The total may not go below 0. It's changed before that's noticed.
pub fn add(edit total: Int, amount: Int) fails Inapplicable {
  total += amount
  if total < 0 { fail Inapplicable { reason: "below 0" } }
}

pub fn keep_highest(edit highest: Int, number: Int) { highest = max(highest, number) }
pub fn add_to_last(edit readings: [F64; 2], amount: Int) { readings[1] += F64(amount) }
pub fn join(edit queue: Set<Int>, member: Int) { queue.add(member) }

pub fn are_equal<T: Equal>(a: T, b: T) -> Bool { a == b }

pub fn swap_freely(earlier: Int, later: Int) -> Swapped<Int>? { Swapped { earlier, later } }
pub fn swap_nothing(_earlier: Int, _later: Int) -> Swapped<Int>? { none }

pub fn merge_freely(withdrawn: Int, new: Int) -> Merged<Int>? { Merged { withdrawn, new } }
pub fn merge_nothing(_withdrawn: Int, _new: Int) -> Merged<Int>? { none }

// These two rules are wrong, since they put each operation in the other's field.
pub fn swap_exchanging(earlier: Int, later: Int) -> Swapped<Int>? {
  Swapped { earlier: later, later: earlier }
}

pub fn merge_exchanging(withdrawn: Int, new: Int) -> Merged<Int>? {
  Merged { withdrawn: new, new: withdrawn }
}

fn swap_unless_adjacent(earlier: Int, later: Int) -> Swapped<Int>? {
  if (earlier - later).abs() == 1 { none } else { Swapped { earlier, later } }
}

fn merge_unless_adjacent(withdrawn: Int, new: Int) -> Merged<Int>? {
  if (withdrawn - new).abs() == 1 { none } else { Merged { withdrawn, new } }
}

// Both of this history's rules decline amounts that differ by exactly 1.
pub fn history_of(amounts: [Int]) -> History<Int, Int> {
  var history = History<Int, Int>.remembering(0, add, swap_unless_adjacent, merge_unless_adjacent)
  for amount in amounts { history.record(amount) }
  history
}
