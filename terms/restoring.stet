// Terms for restoring actions. Each defines the function that it's named for, as `moved_to_front`
// does `move_to_front`.

part of unpick

// Restorable actions in a new order, in which all of `front` run before all of `rest`.
spec data SpecGathered<Op: Owned + Copy> { front: List<Action<Op>>, rest: List<Action<Op>> }

// What it means to bring some actions to the front. Each other action is left behind if the rule
// lets all that are being moved ahead of it, and otherwise is moved too, since they need it.
spec fn Rules.moved_to_front(self, actions: [Action<Op>], wanted: [ActionId]) -> SpecGathered<Op> {
  claim result.front.size + result.rest.size == actions.size

  first = actions.first() else return SpecGathered { front: [], rest: [] }
  SpecGathered { front, rest } = @moved_to_front(actions[1..], wanted)
  if not wanted.has(first.id) and @swapped_behind(first, front) is some(passage) {
    SpecGathered { front: passage.group, rest: [passage.action] + rest }
  } else {
    SpecGathered { front: [first] + front, rest }
  }
}

// Swaps an action with each of the group after it. It's none if the rule declines any of them.
spec fn Rules.swapped_behind(self, action: Action<Op>, group: [Action<Op>]) -> Passage<Op>? {
  claim if result is some(passage) { passage.group.size == group.size }

  first = group.first() else return Passage { action, group: [] }
  swapped = try @swapper.swapped(action.operation, first.operation)
  rest = try @swapped_behind(Action { id: action.id, operation: swapped.earlier }, group[1..])
  Passage { ..rest, group: [Action { id: first.id, operation: swapped.later }] + rest.group }
}

spec type Placement<Op: Owned + Copy> = placed(List<Action<Op>>) | stuck(ActionId, ActionId)

// What it means to swap an action that runs after some others back to its place among them.
spec fn Rules.swapped_into_place(self, actions: [Action<Op>], action: Action<Op>) -> Placement<Op> {
  claim if result is :placed(all) { all.size == actions.size + 1 }

  last = actions.last() else return :placed([action])
  if last.id <= action.id { return :placed(actions + [action]) }
  swapped =
    @swapper.swapped(last.operation, action.operation) else return :stuck(action.id, last.id)
  match @swapped_into_place(actions[..actions.size - 1], Action {
    id: action.id,
    operation: swapped.later,
  }) {
    :placed(front) => :placed(front + [Action { id: last.id, operation: swapped.earlier }])
    :stuck(id, later) => :stuck(id, later)
  }
}

// The same for several actions, in turn.
spec fn Rules.swapped_all_into_place(
  self,
  actions: [Action<Op>],
  restored: [Action<Op>],
) -> Placement<Op> {
  claim if result is :placed(all) { all.size == actions.size + restored.size }

  last = restored.last() else return :placed(actions)
  match @swapped_all_into_place(actions, restored[..restored.size - 1]) {
    :placed(so_far) => @swapped_into_place(so_far, last)
    :stuck(id, later) => :stuck(id, later)
  }
}
