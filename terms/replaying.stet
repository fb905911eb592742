// Terms for applying operations in turn. `replayed` defines `replay`, in rules.stet.

part of unpick

// The state after some actions, or none if one of them doesn't apply or there's no start.
spec fn Rules.replayed(self, start: State?, actions: [Action<Op>]) -> State? {
  last = actions.last() else return start
  @applier.applied(@replayed(start, actions[..actions.size - 1]), last.operation)
}

// The same for operations that aren't actions yet.
spec fn Rules.all_applied(self, start: State?, operations: [Op]) -> State? {
  last = operations.last() else return start
  @applier.applied(@all_applied(start, operations[..operations.size - 1]), last)
}

// Whether a replay gets as far as this action, and `apply` then fails with just this problem.
spec fn Rules.stops_at(
  self,
  start: State?,
  actions: [Action<Op>],
  id: ActionId,
  problem: Inapplicable,
) -> Bool {
  any at, action in actions {
    action.id == id and @applier.refuses(@replayed(start, actions[..at]), action.operation, problem)
  }
}

// What the user's `apply` makes of a state. It's none if that fails or panics, or there's no start.
pub spec fn History.applied(self, start: State?, operation: Op) -> State? {
  @rules.applier.applied(start, operation)
}
