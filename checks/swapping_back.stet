// Checks the two rules together on examples: whatever they reorder has to swap back exactly.

part of unpick

// An example that didn't swap back. Each pair is in the order in which it would run.
pub data BadSwapBack<State: Owned + Copy, Op: Owned + Copy> {
  state: State,
  first: Op,            // The earlier operation of a swap, or the withdrawn one of a merge.
  second: Op,           // The later one, or the new one.
  reordered: (Op, Op),  // What the swap or the merge left, with the second operation ahead.
  expected: (Op, Op),   // What swapping that should have given.
  actual: (Op, Op)?,    // What it gave, or none if it was declined.
}

// What had been done to the pair that didn't swap back. If both were bad, it's the swap.
pub type SwapBackFault<State: Owned + Copy, Op: Owned + Copy> =
  | after_swap(BadSwapBack<State, Op>)
  | after_merge(BadSwapBack<State, Op>)

// Tries every ordered pair of the operations from every state, as a swap and then as a merge, and
// fails with the first that `commute` doesn't swap back exactly, as a restore needs it to. Returns
// how many swaps and merges were checked, which is 0 if the examples showed nothing.
//
// `is_exactly_same` is given the operation that's expected, and then the one that came back. Unlike
// the other checks' `is_same_action`, it mustn't ignore a position.
pub fn check_swapping_back<State: Owned + Copy, Op: Owned + Copy>(
  states: [State],
  operations: [Op],
  apply: fn(edit State, Op) fails Inapplicable,
  commute: fn(Op, Op) -> Swapped<Op>?,
  merge: fn(Op, Op) -> Merged<Op>?,
  is_exactly_same: fn(Op, Op) -> Bool,
) -> Int fails SwapBackFault<State, Op> {
  // It only passes if every swap and merge among the examples swaps back exactly.
  claim if succeeds {
    every state in states {
      every first in operations {
        every second in operations {
          swaps_back(state, first, second, apply, commute, merge, is_exactly_same)
        }
      }
    }
  }

  // It counts the swaps and the merges that were put to the test.
  claim if succeeds {
    result == states.sum(state => operations.sum(first => operations.sum(second => {
      Int(is_swap(state, first, second, apply, commute))
        + Int(is_merge(state, first, second, apply, merge))
    })))
  }

  // It only fails with one of the examples.
  claim if fails :after_swap(bad) | :after_merge(bad) {
    (any state in states { identical(state, bad.state) })
      and (any first in operations { identical(first, bad.first) })
      and (any second in operations { identical(second, bad.second) })
  }

  // That example really doesn't swap back, and it's only the merge if the swap was good.
  claim if fails :after_swap(bad) {
    is_one_way_swap(bad.state, bad.first, bad.second, apply, commute, is_exactly_same)
  }

  claim if fails :after_merge(bad) {
    is_one_way_merge(bad.state, bad.first, bad.second, apply, commute, merge, is_exactly_same)
      and not is_one_way_swap(bad.state, bad.first, bad.second, apply, commute, is_exactly_same)
  }

  // It shows what the rule made of that pair, what should have come back, and what did.
  claim if fails :after_swap(bad) {
    commute(bad.first, bad.second) is some(swapped)
      and identical(bad.reordered, (swapped.later, swapped.earlier))
      and identical(bad.expected, (bad.first, bad.second))
  }

  claim if fails :after_merge(bad) {
    merge(bad.first, bad.second) is some(merged)
      and identical(bad.reordered, (bad.second, merged.withdrawn))
      and identical(bad.expected, (bad.first, merged.new))
  }

  claim if fails :after_swap(bad) | :after_merge(bad) {
    if commute(bad.reordered.0, bad.reordered.1) is some(back) {
      identical(bad.actual, some((back.later, back.earlier)))
    } else {
      bad.actual is none
    }
  }

  var checked = 0
  for i, state in states {
    // All of the examples so far swapped back.
    invariant every tried in states[..i] {
      every first in operations {
        every second in operations {
          swaps_back(tried, first, second, apply, commute, merge, is_exactly_same)
        }
      }
    }

    for j, first in operations {
      invariant every tried in operations[..j] {
        every second in operations {
          swaps_back(state, tried, second, apply, commute, merge, is_exactly_same)
        }
      }

      for second in operations {
        if after_pair(state, first, second, apply) is not none
            and commute(first, second) is some(swapped) {
          reordered = (swapped.later, swapped.earlier)
          expected = (first, second)
          actual = swap_pair(reordered, commute)
          if not is_pair(expected, actual, is_exactly_same) {
            fail :after_swap(BadSwapBack { state, first, second, reordered, expected, actual })
          }

          checked += 1
        }

        if applies(state, first, apply)
            and applies(state, second, apply)
            and merge(first, second) is some(merged) {
          reordered = (second, merged.withdrawn)
          expected = (first, merged.new)
          actual = swap_pair(reordered, commute)
          if not is_pair(expected, actual, is_exactly_same) {
            fail :after_merge(BadSwapBack { state, first, second, reordered, expected, actual })
          }

          checked += 1
        }
      }
    }
  }

  checked
}

fn swap_pair<Op: Owned + Copy>(pair: (Op, Op), commute: fn(Op, Op) -> Swapped<Op>?) -> (Op, Op)? {
  Swapped { earlier, later } = try commute(pair.0, pair.1)
  (later, earlier)
}

fn is_pair<Op: Owned + Copy>(
  expected: (Op, Op),
  actual: (Op, Op)?,
  is_exactly_same: fn(Op, Op) -> Bool,
) -> Bool {
  pair = actual else return false
  is_exactly_same(expected.0, pair.0) and is_exactly_same(expected.1, pair.1)
}
