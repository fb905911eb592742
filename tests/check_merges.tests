import unpick { BadMerge, Merged, check_merges }
import ./numbers { add, are_equal, keep_highest, merge_exchanging, merge_freely }

fn check_totals(totals: [Int], amounts: [Int], merge: fn(Int, Int) -> Merged<Int>?) -> Int {
  check_merges(totals, amounts, add, merge, are_equal, are_equal)
}

// Unlike in a swap, exchanging the fields runs one operation twice, so the effect changes too.
test "a rule that exchanges the fields is caught, and the effect wins as the reason" {
  expect check_totals([0], [1, 10, 100], merge_freely) == 9
  expect check_totals([0], [1, 10, 100], merge_exchanging) fails :effect_changed(bad)
    and bad == BadMerge {
      state: 0,
      withdrawn: 1,
      new: 10,
      merged: Merged { withdrawn: 10, new: 1 },
      withdrawn_first: 2,
      new_first: 20,
    }
}

fn check_highest(merge: fn(Int, Int) -> Merged<Int>?) -> Int {
  check_merges([0], [1, 10], keep_highest, merge, are_equal, are_equal)
}

test "a change to either action alone is caught" {
  expect check_highest((withdrawn, new) => Merged {
    withdrawn: max(withdrawn, new),
    new,
  }) fails :action_changed(bad) and (bad.withdrawn, bad.new) == (1, 10)

  expect check_highest((withdrawn, new) => Merged {
    withdrawn,
    new: max(withdrawn, new),
  }) fails :action_changed(bad) and (bad.withdrawn, bad.new) == (10, 1)
}

test "a pair is skipped if it's declined, and isn't even offered if either doesn't apply" {
  expect check_totals([0], [1, 10], (_, _) => none) == 0
  expect check_totals([0], [-1, 10], (withdrawn, new) => {
    if withdrawn < 0 or new < 0 { panic("this doesn't apply from 0") }
    Merged { withdrawn, new }
  }) == 1
}

test "two operations that only apply alone have changed the effect" {
  expect check_totals([5], [-3], merge_freely) fails :effect_changed(bad)
    and bad.withdrawn_first is none
    and bad.new_first is none
}
