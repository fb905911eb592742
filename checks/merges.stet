// Checks a merge rule on examples.

part of unpick

// An example that a rule merged wrongly. Each outcome is none if that order didn't apply.
pub data BadMerge<State: Owned + Copy, Op: Owned + Copy> {
  state: State,  // Where both operations started from.
  withdrawn: Op,
  new: Op,
  merged: Merged<Op>,
  withdrawn_first: State?,  // Where `withdrawn` and then `merged.new` ended.
  new_first: State?,        // Where `new` and then `merged.withdrawn` ended.
}

// What was wrong with a merge. If both were, it's the effect.
pub type MergeFault<State: Owned + Copy, Op: Owned + Copy> =
  // The two orders didn't both apply, or didn't end in the same state.
  | effect_changed(BadMerge<State, Op>)
  // A field of `Merged` is no longer the action that it's named for.
  | action_changed(BadMerge<State, Op>)

// Tries each operation as the withdrawn one with each as the new one, from every state, and fails
// with the first merge that changes the effect or one of the actions. The rule isn't asked about a
// pair unless both apply from that state. Returns how many merges were checked, which is 0 if the
// examples showed nothing.
//
// `is_same_state` is given where the pair ended with the withdrawn one first, and then with the new
// one first. `is_same_action` is given an operation, and then what the rule adjusted it to.
pub fn check_merges<State: Owned + Copy, Op: Owned + Copy>(
  states: [State],
  operations: [Op],
  apply: fn(edit State, Op) fails Inapplicable,
  merge: fn(Op, Op) -> Merged<Op>?,
  is_same_state: fn(State, State) -> Bool,
  is_same_action: fn(Op, Op) -> Bool,
) -> Int fails MergeFault<State, Op> {
  // It only passes if every merge among the examples keeps the effect and both its actions.
  claim if succeeds {
    every state in states {
      every withdrawn in operations {
        every new in operations {
          merge_flaw(state, withdrawn, new, apply, merge, is_same_state, is_same_action) is none
        }
      }
    }
  }

  // It counts the pairs that were put to the test.
  claim if succeeds {
    result == states.sum(state => operations.sum(withdrawn => {
      operations.count(new => is_merge(state, withdrawn, new, apply, merge))
    }))
  }

  // It only fails with one of the examples.
  claim if fails :effect_changed(bad) | :action_changed(bad) {
    (any state in states { identical(state, bad.state) })
      and (any withdrawn in operations { identical(withdrawn, bad.withdrawn) })
      and (any new in operations { identical(new, bad.new) })
  }

  // That example really is bad, for the reason that's given.
  claim if fails :effect_changed(bad) {
    merge_flaw(bad.state, bad.withdrawn, bad.new, apply, merge, is_same_state, is_same_action)
      is some(:effect)
  }

  claim if fails :action_changed(bad) {
    merge_flaw(bad.state, bad.withdrawn, bad.new, apply, merge, is_same_state, is_same_action)
      is some(:action)
  }

  // It shows what the rule made of that pair, and where each order ended.
  claim if fails :effect_changed(bad) | :action_changed(bad) {
    identical(some(bad.merged), merge(bad.withdrawn, bad.new))
      and identical(bad.withdrawn_first, after_two(bad.state, bad.withdrawn, bad.merged.new, apply))
      and identical(bad.new_first, after_two(bad.state, bad.new, bad.merged.withdrawn, apply))
  }

  var checked = 0
  for i, state in states {
    // None of the examples so far was a bad merge.
    invariant every tried in states[..i] {
      every withdrawn in operations {
        every new in operations {
          merge_flaw(tried, withdrawn, new, apply, merge, is_same_state, is_same_action) is none
        }
      }
    }

    for j, withdrawn in operations {
      invariant every tried in operations[..j] {
        every new in operations {
          merge_flaw(state, tried, new, apply, merge, is_same_state, is_same_action) is none
        }
      }

      for new in operations {
        if not (applies(state, withdrawn, apply) and applies(state, new, apply)) { continue }
        merged = merge(withdrawn, new) else continue
        withdrawn_first = after_pair(state, withdrawn, merged.new, apply)
        new_first = after_pair(state, new, merged.withdrawn, apply)
        keeps_effect = withdrawn_first is some(a) and new_first is some(b) and is_same_state(a, b)
        if not (keeps_effect
            and is_same_action(withdrawn, merged.withdrawn)
            and is_same_action(new, merged.new)) {
          bad = BadMerge { state, withdrawn, new, merged, withdrawn_first, new_first }
          if keeps_effect { fail :action_changed(bad) } else { fail :effect_changed(bad) }
        }

        checked += 1
      }
    }
  }

  checked
}
