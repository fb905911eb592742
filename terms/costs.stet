// Terms for how often the user's rules are called.

part of unpick

pub spec fn count_later<Op: Owned + Copy>(actions: [Action<Op>], id: ActionId) -> Int {
  actions.count(action => action.id > id)
}

spec fn count_chosen<Op: Owned + Copy>(actions: [Action<Op>], chosen: [ActionId]) -> Int {
  actions.count(action => chosen.has(action.id))
}

// How many pairs there are of a chosen action and a later one that isn't chosen.
pub spec fn count_passings<Op: Owned + Copy>(actions: [Action<Op>], chosen: [ActionId]) -> Int {
  last = actions.last() else return 0
  front = actions[..actions.size - 1]
  count_passings(front, chosen) + if chosen.has(last.id) { 0 } else { count_chosen(front, chosen) }
}

// How many times the rule is asked, by `swap_past` and by `move_to_end`.
spec fn Rules.cost_of_swap_past(self, group: [Action<Op>], action: Action<Op>) -> Int {
  last = group.last() else return 0
  swapped = @swapper.swapped(last.operation, action.operation) else return 1
  1 + @cost_of_swap_past(group[..group.size - 1], Action {
    id: action.id,
    operation: swapped.later,
  })
}

spec fn Rules.cost_of_move_to_end(self, actions: [Action<Op>], chosen: [ActionId]) -> Int {
  last = actions.last() else return 0
  front = actions[..actions.size - 1]
  @cost_of_move_to_end(front, chosen)
    + if chosen.has(last.id) {
      0
    } else {
      @cost_of_swap_past(@moved_to_end(front, chosen).moved, last)
    }
}

// How many times each of the two rules is asked.
internal spec data Cost { merges: Int, swaps: Int }

// What it costs to merge new work with the restorable actions, conflicts included.
spec fn Rules.cost_of_merge_into(self, withdrawn: [Action<Op>], new: Op) -> Cost {
  decreases withdrawn.size

  first = withdrawn.first() else return Cost { merges: 0, swaps: 0 }
  if @merged(first.operation, new) is some(merged) {
    rest = @cost_of_merge_into(withdrawn[1..], merged.new)
    Cost { ..rest, merges: 1 + rest.merges }
  } else {
    rest = @cost_of_merge_into(@moved_to_end(withdrawn, [first.id]).kept, new)
    Cost {
      merges: 1 + rest.merges,
      swaps: @cost_of_move_to_end(withdrawn, [first.id]) + rest.swaps,
    }
  }
}

// What it costs to record each of these operations in turn.
internal spec fn History.cost_of_record_all(self, operations: [Op]) -> Cost {
  last = operations.last() else return Cost { merges: 0, swaps: 0 }
  front = operations[..operations.size - 1]
  so_far = @cost_of_record_all(front)
  next = @rules.cost_of_merge_into(@rules.all_merged_into(@withdrawn, front), last)
  Cost { merges: so_far.merges + next.merges, swaps: so_far.swaps + next.swaps }
}
