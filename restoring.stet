// The steps of a restore: bringing actions ahead of the other restorable ones, and then swapping
// them back to their places.

part of unpick

// Withdrawn actions in a new order, in which all of `front` run before all of `rest`.
data Gathered<Op: Owned + Copy> { front: List<Action<Op>>, rest: List<Action<Op>> }

// Brings the wanted actions ahead of the others. It's the mirror image of `move_to_end`: an
// action that can't get behind all of those being moved joins them, so it can need others too.
fn Rules.move_to_front(self, actions: [Action<Op>], ids: [ActionId]) -> Gathered<Op> {
  claim identical(@moved_to_front(actions, ids), SpecGathered {
    front: result.front,
    rest: result.rest,
  })

  claim if result.front.size == 1 { Swapper.swap.calls.size <= result.rest.size }

  wanted = ChosenIds.of(ids)

  // Both lists grow toward the front, so they're built backward.
  var front = List<Action<Op>>(), rest = List<Action<Op>>()
  for at, action in reverse actions {
    // The two lists are just what the definition gives for the actions so far.
    invariant identical(@moved_to_front(actions[at..], ids), SpecGathered {
      front: front.reversed(),
      rest: rest.reversed(),
    })

    invariant if front.size <= 1 { Swapper.swap.calls.size <= rest.size }

    if not wanted.has(action.id) and @swap_behind(action, edit front) is some(passed) {
      rest.push(passed)
    } else {
      front.push(action)
    }
  }

  front.reverse()
  rest.reverse()
  Gathered { front, rest }
}

// Swaps an action with each member of the group that follows it, which is listed backward. Adjusts
// the group, and returns the action as it has to be to run after them. If any swap is declined, it
// returns none and leaves the group as it was.
fn Rules.swap_behind(self, action: Action<Op>, edit group: List<Action<Op>>) -> Action<Op>? {
  claim if result is some(adjusted) {
    identical(
      @swapped_behind(action, (old group).reversed()),
      some(Passage { action: adjusted, group: group.reversed() }),
    )
  } else {
    @swapped_behind(action, group.reversed()) is none and identical(group, old group)
  }

  claim Swapper.swap.calls.size <= group.size and group.size == old group.size

  var passing = copy action, passed = List<Action<Op>>()
  for at, member in reverse group {
    // The action has got as far as `at`, and the members that it passed run before it.
    invariant if @swapped_behind(passing, group[..at].reversed()) is some(rest) {
      identical(
        @swapped_behind(action, group.reversed()),
        some(Passage { ..rest, group: passed + rest.group }),
      )
    } else {
      @swapped_behind(action, group.reversed()) is none
    }

    Swapped { earlier, later } = try @swapper.swap(passing.operation, member.operation)
    passed.push(Action { id: member.id, operation: later })
    passing.operation = earlier
  }

  passed.reverse()
  group = passed
  passing
}

// Returns a history's actions with some restored ones, which run after them, each in its place.
fn Rules.swap_all_into_place(
  self,
  take actions: List<Action<Op>>,
  restored: [Action<Op>],
) -> List<Action<Op>> fails RestoreRefusal {
  claim match @swapped_all_into_place(old actions, restored) {
    :placed(all) => succeeds and identical(result, all)
    :stuck(id, later) => fails :stuck(named, other) and named == id and other == later
  }

  claim if restored is [only] { Swapper.swap.calls.size <= count_later(old actions, only.id) }

  for at, action in restored {
    invariant identical(@swapped_all_into_place(old actions, restored[..at]), :placed(actions))
    invariant if at == 0 { Swapper.swap.calls.size == 0 }

    proof @stays_stuck(old actions, restored, at + 1)
    @swap_into_place(edit actions, action)
  }

  actions
}

// Adds an action that runs after these, and swaps it back past those with later ids. A failure
// leaves the list half changed.
fn Rules.swap_into_place(self, edit actions: List<Action<Op>>, action: Action<Op>)
    fails RestoreRefusal {
  claim match @swapped_into_place(old actions, action) {
    :placed(all) => succeeds and identical(actions, all)
    :stuck(id, later) => fails :stuck(named, other) and named == id and other == later
  }

  claim Swapper.swap.calls.size <= count_later(old actions, action.id)

  var passing = copy action, passed = List<Action<Op>>()
  while actions.last() is some(last) and last.id > action.id {
    // The action has got as far as the end of the list, and those that it passed follow it.
    invariant passing.id == action.id
    invariant match @swapped_into_place(actions, passing) {
      :placed(front) =>
        identical(@swapped_into_place(old actions, action), :placed(front + passed.reversed()))
      :stuck(id, later) => identical(@swapped_into_place(old actions, action), :stuck(id, later))
    }

    invariant Swapper.swap.calls.size + count_later(actions, action.id)
      == count_later(old actions, action.id)

    Swapped { earlier, later } =
      @swapper.swap(last.operation, passing.operation) else fail :stuck(action.id, last.id)
    passed.push(Action { id: last.id, operation: earlier })
    passing.operation = later
    actions.truncate(actions.size - 1)
  }

  actions.push(passing)
  passed.reverse()
  actions.append(passed)
}
