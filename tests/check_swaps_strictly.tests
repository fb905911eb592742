import unpick { BadSwap, Inapplicable, Swapped, check_swaps_strictly }
import ./letters { Edit }
import ./numbers { add, add_to_last, are_equal, join, keep_highest, swap_exchanging, swap_freely }

fn add_one_to_later(earlier: Int, later: Int) -> Swapped<Int>? {
  Swapped { earlier, later: later + 1 }
}

// Checks a rule from 0, with `==` for both of the user's functions.
fn check_numbers(
  numbers: [Int],
  apply: fn(edit Int, Int) fails Inapplicable,
  commute: fn(Int, Int) -> Swapped<Int>?,
) -> Int {
  check_swaps_strictly([0], numbers, apply, commute, are_equal, are_equal)
}

test "a rule that exchanges the fields is caught, though the pair's effect is the same" {
  expect check_numbers([1, 10, 100], add, swap_freely) == 9
  expect check_numbers([1, 10, 100], add, swap_exchanging) fails :action_changed(bad)
    and bad == BadSwap {
      state: 0,
      earlier: 1,
      later: 10,
      swapped: Swapped { earlier: 10, later: 1 },
      expected: 11,
      actual: 11,
    }
}

fn larger_in_earlier(earlier: Int, later: Int) -> Swapped<Int>? {
  Swapped { earlier: max(earlier, later), later }
}

fn larger_in_later(earlier: Int, later: Int) -> Swapped<Int>? {
  Swapped { earlier, later: max(earlier, later) }
}

test "a change to either action alone is caught" {
  expect check_numbers([1, 10], keep_highest, larger_in_earlier) fails :action_changed(bad)
    and (bad.earlier, bad.later) == (1, 10)

  expect check_numbers([1, 10], keep_highest, larger_in_later) fails :action_changed(bad)
    and (bad.earlier, bad.later) == (10, 1)
}

test "if both the effect and an action changed, the reason is the effect" {
  expect check_numbers([1], add, add_one_to_later) fails :effect_changed(bad)
    and bad.expected == 2
    and bad.actual == 3
}

test "a swap that doesn't apply has changed the effect, whatever the user's functions say" {
  changes = [Edit.insert(0, 'x'), :delete(0)]
  expect check_swaps_strictly(
    [List<u8>()],
    changes,
    letters.apply,
    letters.swap_blindly,
    (_, _) => true,
    (_, _) => true,
  ) fails :effect_changed(bad)
    and bad.later == :delete(0)
    and bad.actual is none
}

fn is_at_most(a: Int, b: Int) -> Bool { a <= b }
fn is_at_least(a: Int, b: Int) -> Bool { a >= b }

fn add_one_to_both(earlier: Int, later: Int) -> Swapped<Int>? {
  Swapped { earlier: earlier + 1, later: later + 1 }
}

test "each of the user's functions is given the original first" {
  expect check_swaps_strictly([0], [1], add, add_one_to_both, is_at_most, is_at_most) == 1
  expect check_swaps_strictly(
    [0],
    [1],
    add,
    add_one_to_both,
    is_at_least,
    is_at_most,
  ) fails :effect_changed(_)

  expect check_swaps_strictly(
    [0],
    [1],
    add,
    add_one_to_both,
    is_at_most,
    is_at_least,
  ) fails :action_changed(_)
}

fn is_same_queue(a: Set<Int>, b: Set<Int>) -> Bool { a.keys() == b.keys() }

test "a change in the order of a Set is caught, if that matters to the user" {
  expect check_swaps_strictly(
    [Set<Int>()],
    [1, 2],
    join,
    swap_freely,
    is_same_queue,
    are_equal,
  ) fails :effect_changed(bad)
    and (bad.earlier, bad.later) == (1, 2)
    and bad.expected.keys() == [1, 2]
    and bad.actual is some(actual)
    and actual.keys() == [2, 1]

  expect check_swaps_strictly([Set<Int>()], [1, 2], join, swap_freely, are_equal, are_equal) == 4
}

fn has_same_bits(a: [F64; 2], b: [F64; 2]) -> Bool { a.map(x => x.bits()) == b.map(x => x.bits()) }

test "a good rule passes on a state that holds a NaN, if states are compared by their bits" {
  states = [[0.0 / 0.0, 5.0]]
  expect check_swaps_strictly(states, [1], add_to_last, swap_freely, has_same_bits, are_equal) == 1
}

// A Heap has no `==`, so nor does this.
data Tally { amounts: Heap<Int> }

fn Tally.total(self) -> Int { @amounts.unordered().sum() }
fn add_to_tally(edit tally: Tally, amount: Int) { tally.amounts.push(amount, (a, b) => a < b) }
fn is_same_total(a: Tally, b: Tally) -> Bool { a.total() == b.total() }

test "the state's type needs no ==" {
  (states, amounts) = ([Tally { amounts: Heap() }], [1, 10, 100])
  expect check_swaps_strictly(states, amounts, add_to_tally, swap_freely, is_same_total, are_equal)
    == 9

  expect check_swaps_strictly(
    states, amounts, add_to_tally, swap_exchanging, is_same_total, are_equal,
  ) fails :action_changed(bad)
    and (bad.earlier, bad.later) == (1, 10)
    and bad.expected.total() == 11
    and bad.actual is some(actual)
    and actual.total() == 11
}
