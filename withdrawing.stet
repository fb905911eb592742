// The swaps of a withdrawal, which bring the chosen actions and their dependents to the end.

part of unpick

// Some actions in a new order, in which all of `kept` run before all of `moved`. Those are the
// chosen actions and their dependents.
data Reordered<Op: Owned + Copy> { kept: List<Action<Op>>, moved: List<Action<Op>> }

// Swaps the chosen actions to the end. One that can't get past all of those being moved joins them,
// so it can block others too.
fn Rules.move_to_end(self, actions: [Action<Op>], ids: [ActionId]) -> Reordered<Op> {
  proved require are_distinct(actions)
  proved require actions.size > 0 and ids.has(actions[0].id)
  claim result.moved.size > 0 and result.moved[0].id == actions[0].id
  claim is_divided(actions, result.kept, result.moved)
  claim if in_order(actions) {
    in_order(result.kept)
      and in_order(result.moved)
      and every action in result.kept { actions[0].id < action.id <= actions[actions.size - 1].id }
  }

  claim identical(@moved_to_end(actions, ids), SpecReordered {
    kept: result.kept,
    moved: result.moved,
  })

  // An action without dependents costs one swap for each later action. At worst, it's quadratic.
  claim if result.moved.size == 1 { Swapper.swap.calls.size == actions.size - 1 }
  claim Swapper.swap.calls.size <= (actions.size - 1) * result.moved.size
  claim if succeeds {
    Swapper.swap.calls.size == @cost_of_move_to_end(actions, ids)
  }

  proof @move_to_end_keeps_ids(actions, ids)
  chosen = ChosenIds.of(ids)
  var kept = List<Action<Op>>(), moved = List<Action<Op>>()
  for at, action in actions {
    invariant if at > 0 { moved.size > 0 and moved[0].id == actions[0].id }

    // In a history, their ids are all below the next action's, so it can go at the end of either.
    invariant if in_order(actions) {
      in_order(kept)
        and in_order(moved)
        and (every seen in kept { actions[0].id < seen.id <= actions[at - 1].id })
        and (every seen in moved { seen.id <= actions[at - 1].id })
    }

    // The two lists are just what the definition gives for the actions so far.
    invariant identical(@moved_to_end(actions[..at], ids), SpecReordered { kept, moved })
    invariant Swapper.swap.calls.size <= (at - 1) * moved.size
    invariant if moved.size == 1 { Swapper.swap.calls.size == at - 1 }
    invariant Swapper.swap.calls.size == @cost_of_move_to_end(actions[..at], ids)

    if not chosen.has(action.id) and @swap_past(edit moved, action) is some(passed) {
      kept.push(passed)
    } else {
      moved.push(action)
    }
  }

  Reordered { kept, moved }
}

// Swaps the action that follows a group with each of its members, from the last to the first.
// Adjusts the group, and returns the action as it has to be to run before them. If any swap is
// declined, it returns none and leaves the group as it was.
fn Rules.swap_past(self, edit group: List<Action<Op>>, action: Action<Op>) -> Action<Op>? {
  claim group.size == old group.size
    and every i in 0..group.size { group[i].id == (old group)[i].id }
  claim if result is some(adjusted) {
    adjusted.id == action.id
  } else {
    identical(group, old group)
  }

  claim if result is some(adjusted) {
    identical(@swapped_past(old group, action), some(Passage { action: adjusted, group }))
  } else {
    @swapped_past(old group, action) is none
  }

  claim Swapper.swap.calls.size <= group.size
  claim if result is not none { Swapper.swap.calls.size == group.size }
  claim if succeeds {
    Swapper.swap.calls.size == @cost_of_swap_past(old group, action)
  }

  var passing = copy action, passed = List<Action<Op>>()
  for at, member in reverse group {
    // The action has got as far as `at`, and the members that it passed follow it.
    invariant passing.id == action.id
    invariant if @swapped_past(group[..at], passing) is some(rest) {
      identical(
        @swapped_past(group, action),
        some(Passage { ..rest, group: rest.group + passed.reversed() }),
      )
    } else {
      @swapped_past(group, action) is none
    }

    invariant Swapper.swap.calls.size + @cost_of_swap_past(group[..at], passing)
      == @cost_of_swap_past(group, action)

    Swapped { earlier, later } = try @swapper.swap(member.operation, passing.operation)
    passed.push(Action { id: member.id, operation: earlier })
    passing.operation = later
  }

  passed.reverse()
  group = passed
  passing
}
