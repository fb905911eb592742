// What's done with the user's functions to keep withdrawn actions restorable, and to restore them.

part of unpick

// Adjusts the withdrawn actions to run after a new operation that starts where they do. One that
// conflicts with it is swapped to the end and dropped, along with its dependents.
fn Rules.merge_into(self, edit withdrawn: List<Action<Op>>, operation: Op) {
  merger = @merger else return
  var passing = copy operation, at = 0
  while at < withdrawn.size {
    if merger.merge(withdrawn[at].operation, passing) is some(merged) {
      withdrawn[at].operation = merged.withdrawn
      passing = merged.new
      at += 1
    } else {
      Reordered { kept, .. } = @move_first_to_end(withdrawn[at..])
      withdrawn.truncate(at)
      withdrawn.append(kept)
    }
  }
}

// Withdrawn actions in a new order, in which all of `front` run before all of `rest`.
data Gathered<Op: Owned + Copy> { front: List<Action<Op>>, rest: List<Action<Op>> }

// Brings the wanted actions ahead of the others. It's the mirror image of `move_first_to_end`: an
// action that can't get behind all of those being moved joins them, so it can need others too.
fn Rules.move_to_front(self, actions: [Action<Op>], wanted: Set<ActionId>) -> Gathered<Op> {
  // Both lists grow toward the front, so they're built backward.
  var front = List<Action<Op>>(), rest = List<Action<Op>>()
  for action in reverse actions {
    if not wanted.has(action.id) and @swap_behind(action, edit front) is some(passed) {
      rest.push(passed)
    } else {
      front.push(action)
    }
  }

  front.reverse()
  rest.reverse()
  Gathered { front, rest }
}

// Swaps an action with each member of the group that follows it, which is listed backward. Adjusts
// the group, and returns the action as it has to be to run after them. If any swap is declined, it
// returns none and leaves the group as it was.
fn Rules.swap_behind(self, action: Action<Op>, edit group: List<Action<Op>>) -> Action<Op>? {
  var passing = copy action, passed = List<Action<Op>>()
  for member in reverse group {
    Swapped { earlier, later } = try @swapper.swap(passing.operation, member.operation)
    passed.push(Action { id: member.id, operation: later })
    passing.operation = earlier
  }

  passed.reverse()
  group = passed
  passing
}

// Adds an action that runs after these, and swaps it back past those with later ids. A failure
// leaves the list half changed.
fn Rules.swap_into_place(self, edit actions: List<Action<Op>>, action: Action<Op>)
    fails RestoreRefusal {
  var passing = copy action, passed = List<Action<Op>>()
  while actions.last() is some(last) and last.id > action.id {
    Swapped { earlier, later } =
      @swapper.swap(last.operation, passing.operation) else fail :stuck(action.id, last.id)
    passed.push(Action { id: last.id, operation: earlier })
    passing.operation = later
    actions.truncate(actions.size - 1)
  }

  actions.push(passing)
  passed.reverse()
  actions.append(passed)
}
