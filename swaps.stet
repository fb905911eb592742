// Moves an action to the end of a history, by swapping it with its neighbors.

part of unpick

// Some actions in a new order, in which all of `kept` run before all of `moved`. The first of
// `moved` is the action that was chosen, and the rest are its dependents.
data Reordered<Op: Owned + Copy> { kept: List<Action<Op>>, moved: List<Action<Op>> }

fn Reordered.dependents(self) -> List<ActionId> { @moved[1..].map(action => action.id) }

// An action that can't get past all of those being moved joins them, so it can block others too.
fn move_first_to_end<Op: Owned + Copy>(
  actions: [Action<Op>],
  commute: fn(Op, Op) -> Swapped<Op>?,
) -> Reordered<Op> {
  proved require actions.size > 0 and in_order(actions)
  claim result.moved.size > 0 and result.moved[0].id == actions[0].id
  claim in_order(result.kept) and in_order(result.moved)
  claim is_divided(actions, result.kept, result.moved)
  claim every action in result.kept { actions[0].id < action.id <= actions[actions.size - 1].id }

  var kept = List<Action<Op>>(), moved: List<Action<Op>> = [actions[0]]
  for at in 1..actions.size {
    invariant moved.size > 0 and moved[0].id == actions[0].id
    invariant every action in kept { actions[0].id < action.id <= actions[at - 1].id }
    invariant every action in moved { action.id <= actions[at - 1].id }
    invariant in_order(kept) and in_order(moved)
    invariant is_divided(actions[..at], kept, moved)

    action = actions[at]
    if swap_past(edit moved, action.operation, commute) is some(operation) {
      kept.push(Action { id: action.id, operation })
    } else {
      moved.push(action)
    }
  }

  Reordered { kept, moved }
}

// Swaps the operation that follows a group with each of its members, from the last to the first.
// Adjusts the group, and returns the operation as it has to be to run before them. If any swap is
// declined, it returns none and leaves the group as it was.
fn swap_past<Op: Owned + Copy>(
  edit group: List<Action<Op>>,
  operation: Op,
  commute: fn(Op, Op) -> Swapped<Op>?,
) -> Op? {
  claim group.size == old group.size
    and every i in 0..group.size { group[i].id == (old group)[i].id }

  var passing = copy operation, passed = List<Action<Op>>()
  for at, member in reverse group {
    invariant passed.size == group.size - at
    invariant every i in 0..passed.size { passed[i].id == group[group.size - 1 - i].id }

    Swapped { earlier, later } = try commute(member.operation, passing)
    passed.push(Action { id: member.id, operation: earlier })
    passing = later
  }

  passed.reverse()
  group = passed
  passing
}
