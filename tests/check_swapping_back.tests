import unpick {
  BadSwapBack, History, Merged, Swapped, check_merges, check_swapping_back, check_swaps_strictly,
}
import ./letters { Edit }
import ./numbers { add, are_equal, merge_freely, swap_freely }

// Sets one letter of a word. No rule has to adjust it.
data Retype { at: Int, letter: u8 }

const to_a = Retype { at: 0, letter: 'A' }
const to_b = Retype { at: 1, letter: 'B' }
const to_c = Retype { at: 2, letter: 'C' }
const retypes = [to_a, to_b, to_c]
const words: List<List<u8>> = [['a', 'b', 'c']]

fn retype(edit word: List<u8>, change: Retype) { word[change.at] = change.letter }

fn merge_others(withdrawn: Retype, new: Retype) -> Merged<Retype>? {
  if withdrawn.at != new.at { Merged { withdrawn, new } } else { none }
}

fn swap_others(earlier: Retype, later: Retype) -> Swapped<Retype>? {
  if earlier.at != later.at { Swapped { earlier, later } } else { none }
}

fn swap_distant(earlier: Retype, later: Retype) -> Swapped<Retype>? {
  if (earlier.at - later.at).abs() > 1 { Swapped { earlier, later } } else { none }
}

fn swap_if_rising(earlier: Retype, later: Retype) -> Swapped<Retype>? {
  if earlier.at < later.at { Swapped { earlier, later } } else { none }
}

fn check_retypes(commute: fn(Retype, Retype) -> Swapped<Retype>?) -> Int {
  check_swapping_back(words, retypes, retype, commute, merge_others, are_equal)
}

test "rules that allow the same pairs pass, and both swaps and merges are counted" {
  expect check_retypes(swap_others) == 12
}

test "a merge that the commutation rule won't swap back is caught" {
  expect check_retypes(swap_distant) fails :after_merge(bad)
    and bad == BadSwapBack {
      state: words[0],
      first: to_a,
      second: to_b,
      reordered: (to_b, to_a),
      expected: (to_a, to_b),
      actual: none,
    }
}

test "those rules pass the other checks, and leave a restore stuck" {
  expect check_swaps_strictly(words, retypes, retype, swap_distant, are_equal, are_equal) == 2
  expect check_merges(words, retypes, retype, merge_others, are_equal, are_equal) == 6

  var history = History<List<u8>, Retype>.remembering(words[0], retype, swap_distant, merge_others)
  history.withdraw(history.record(to_a))
  history.record(to_b)
  expect history.restore([1]) fails :stuck(1, 2)
}

test "a rule that only swaps one way is caught at the swap, though the merge is bad too" {
  expect check_retypes(swap_if_rising) fails :after_swap(bad)
    and (bad.first, bad.second) == (to_a, to_b)
    and bad.actual is none
}

// Once a letter is deleted, the positions on its two sides are the same.
test "a swap back that gives another pair is caught, and that pair is shown" {
  rows: List<List<u8>> = [['a']]
  edits = [Edit.insert(1, 'b'), :delete(0)]
  expect check_swapping_back(
    rows,
    edits,
    letters.apply,
    letters.commute,
    (_, _) => none,
    are_equal,
  ) fails :after_swap(bad)
    and bad == BadSwapBack {
      state: rows[0],
      first: edits[0],
      second: edits[1],
      reordered: (Edit.delete(0), Edit.insert(0, 'b')),
      expected: (edits[0], edits[1]),
      actual: (Edit.insert(0, 'b'), Edit.delete(1)),
    }
}

test "a swap has to apply in turn, and a merge from the same state, or its rule isn't asked" {
  // From 1, taking 2 away only applies second, and taking 1 away twice doesn't apply in turn.
  expect check_swapping_back([1], [-2, 5], add, swap_freely, merge_freely, are_equal) == 2 + 1
  expect check_swapping_back([1], [-1], add, swap_freely, merge_freely, are_equal) == 0 + 1
  expect check_swapping_back(
    [1],
    [-2],
    add,
    (_, _) => panic("this doesn't apply"),
    (_, _) => panic("this doesn't apply"),
    are_equal,
  ) == 0
}
