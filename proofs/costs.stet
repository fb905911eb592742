// Lemmas about how many swaps a withdrawal takes.

part of unpick

proof fn count_after_position<Op: Owned + Copy>(actions: [Action<Op>], at: Int) {
  require in_order(actions), 0 <= at < actions.size
  claim count_later(actions, actions[at].id) == actions.size - 1 - at
}

proof fn passings_of_one<Op: Owned + Copy>(actions: [Action<Op>], id: ActionId) {
  require in_order(actions)
  claim count_chosen(actions, [id]) == if has_id(actions, id) { 1 } else { 0 }
  claim count_passings(actions, [id])
    == if has_id(actions, id) { count_later(actions, id) } else { 0 }

  if actions.size > 0 { passings_of_one(actions[..actions.size - 1], id) }
}

proof fn Rules.swap_past_asks_each(self, group: [Action<Op>], action: Action<Op>) {
  claim if @swapped_past(group, action) is not none {
    @cost_of_swap_past(group, action) == group.size
  }

  last = group.last() else return
  swapped = @swapper.swapped(last.operation, action.operation) else return
  @swap_past_asks_each(group[..group.size - 1], Action { id: action.id, operation: swapped.later })
}

proof fn Rules.swaps_without_dependents(self, actions: [Action<Op>], chosen: [ActionId]) {
  claim if @are_free(actions, chosen) {
    @moved_to_end(actions, chosen).moved.size == count_chosen(actions, chosen)
      and @cost_of_move_to_end(actions, chosen) == count_passings(actions, chosen)
  }

  last = actions.last() else return
  front = actions[..actions.size - 1]
  @front_is_free(actions, chosen)
  @swaps_without_dependents(front, chosen)
  @swap_past_asks_each(@moved_to_end(front, chosen).moved, last)
}
