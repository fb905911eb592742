// Checks a commutation rule on examples.

part of unpick

// An example that a rule swapped wrongly.
pub data BadSwap<State: Owned + Copy, Op: Owned + Copy> {
  state: State,  // Where the pair started from.
  earlier: Op,
  later: Op,
  swapped: Swapped<Op>,
  expected: State,  // Where the pair ended.
  actual: State?,   // Where the swapped pair ended, or none if it didn't apply.
}

// What was wrong with a swap. If both were, it's the effect.
pub type SwapFault<State: Owned + Copy, Op: Owned + Copy> =
  // The swapped pair didn't apply, or didn't end in the same state.
  | effect_changed(BadSwap<State, Op>)
  // A field of `Swapped` is no longer the action that it's named for.
  | action_changed(BadSwap<State, Op>)

// Tries every ordered pair of the operations from every state, and fails with the first whose swap
// changes its effect or one of its actions. A pair that doesn't apply can't be in a history, so the
// rule isn't asked about it. Returns how many swaps were checked, which is 0 if the examples showed
// nothing.
//
// `is_same_state` is given where the pair ended, and then where the swapped pair did.
// `is_same_action` is given an operation, and then what the rule adjusted it to.
pub fn check_swaps_strictly<State: Owned + Copy, Op: Owned + Copy>(
  states: [State],
  operations: [Op],
  apply: fn(edit State, Op) fails Inapplicable,
  commute: fn(Op, Op) -> Swapped<Op>?,
  is_same_state: fn(State, State) -> Bool,
  is_same_action: fn(Op, Op) -> Bool,
) -> Int fails SwapFault<State, Op> {
  // It only passes if every swap among the examples keeps its pair's effect and both its actions.
  claim if succeeds {
    every state in states {
      every earlier in operations {
        every later in operations {
          flaw_in(state, earlier, later, apply, commute, is_same_state, is_same_action) is none
        }
      }
    }
  }

  // It counts the pairs that were put to the test, just as `check_swaps` does.
  claim if succeeds {
    result == states.sum(state => operations.sum(earlier => {
      operations.count(later => is_swap(state, earlier, later, apply, commute))
    }))
  }

  // It only fails with one of the examples.
  claim if fails :effect_changed(bad) | :action_changed(bad) {
    (any state in states { identical(state, bad.state) })
      and (any earlier in operations { identical(earlier, bad.earlier) })
      and (any later in operations { identical(later, bad.later) })
  }

  // That example really is bad, for the reason that's given.
  claim if fails :effect_changed(bad) {
    flaw_in(bad.state, bad.earlier, bad.later, apply, commute, is_same_state, is_same_action)
      is some(:effect)
  }

  claim if fails :action_changed(bad) {
    flaw_in(bad.state, bad.earlier, bad.later, apply, commute, is_same_state, is_same_action)
      is some(:action)
  }

  // It shows what the rule made of that pair, and where each order ended.
  claim if fails :effect_changed(bad) | :action_changed(bad) {
    identical(some(bad.swapped), commute(bad.earlier, bad.later))
      and identical(some(bad.expected), after_two(bad.state, bad.earlier, bad.later, apply))
      and identical(bad.actual, after_two(bad.state, bad.swapped.later, bad.swapped.earlier, apply))
  }

  var checked = 0
  for i, state in states {
    // None of the examples so far was a bad swap.
    invariant every tried in states[..i] {
      every earlier in operations {
        every later in operations {
          flaw_in(tried, earlier, later, apply, commute, is_same_state, is_same_action) is none
        }
      }
    }

    for j, earlier in operations {
      invariant every tried in operations[..j] {
        every later in operations {
          flaw_in(state, tried, later, apply, commute, is_same_state, is_same_action) is none
        }
      }

      for later in operations {
        expected = after_pair(state, earlier, later, apply) else continue
        swapped = commute(earlier, later) else continue
        actual = after_pair(state, swapped.later, swapped.earlier, apply)
        if not (actual is some(ended) and is_same_state(expected, ended)) {
          fail :effect_changed(BadSwap { state, earlier, later, swapped, expected, actual })
        }

        if not (is_same_action(earlier, swapped.earlier) and is_same_action(later, swapped.later)) {
          fail :action_changed(BadSwap { state, earlier, later, swapped, expected, actual })
        }

        checked += 1
      }
    }
  }

  checked
}

// The same check, but of each pair's effect alone, with states compared by `==`. It passes a rule
// that gives one action another's effect, so prefer `check_swaps_strictly`.
pub fn check_swaps<State: Owned + Copy + Equal, Op: Owned + Copy>(
  states: [State],
  operations: [Op],
  apply: fn(edit State, Op) fails Inapplicable,
  commute: fn(Op, Op) -> Swapped<Op>?,
) -> Int fails BadSwap<State, Op> {
  // It only passes if none of the examples is a bad swap.
  claim if succeeds {
    every state in states {
      every earlier in operations {
        every later in operations { not is_bad_swap(state, earlier, later, apply, commute) }
      }
    }
  }

  // Only the pairs that were put to the test are counted, so a count above 0 shows that some were.
  claim if succeeds {
    result == states.sum(state => operations.sum(earlier => {
      operations.count(later => is_swap(state, earlier, later, apply, commute))
    }))
  }

  // It only fails with one of the examples, which really is a bad swap.
  claim if fails bad {
    (any state in states { identical(state, bad.state) })
      and (any earlier in operations { identical(earlier, bad.earlier) })
      and (any later in operations { identical(later, bad.later) })
      and is_bad_swap(bad.state, bad.earlier, bad.later, apply, commute)
  }

  // It shows what the rule made of that pair, and where each order ended.
  claim if fails bad {
    identical(some(bad.swapped), commute(bad.earlier, bad.later))
      and identical(some(bad.expected), after_two(bad.state, bad.earlier, bad.later, apply))
      and identical(bad.actual, after_two(bad.state, bad.swapped.later, bad.swapped.earlier, apply))
  }

  check_swaps_strictly(
    states,
    operations,
    apply,
    commute,
    (expected, actual) => actual == expected,
    (_, _) => true,
  ) catch fault {
    match take fault {
      :effect_changed(bad) | :action_changed(bad) => fail bad
    }
  }
}
