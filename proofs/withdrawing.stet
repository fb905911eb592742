// Lemmas about which actions a withdrawal moves.

part of unpick

proof fn Rules.swap_past_keeps_ids(self, group: [Action<Op>], action: Action<Op>) {
  claim if @swapped_past(group, action) is some(passage) {
    passage.action.id == action.id
      and every id: ActionId { count_id(passage.group, id) == count_id(group, id) }
  }

  last = group.last() else return
  swapped = @swapper.swapped(last.operation, action.operation) else return
  @swap_past_keeps_ids(group[..group.size - 1], Action { id: action.id, operation: swapped.later })
}

proof fn Rules.swap_past_keeps_first(self, group: [Action<Op>], action: Action<Op>) {
  claim if group.size > 0 and @swapped_past(group, action) is some(passage) {
    passage.group[0].id == group[0].id
  }

  last = group.last() else return
  swapped = @swapper.swapped(last.operation, action.operation) else return
  @swap_past_keeps_first(group[..group.size - 1], Action {
    id: action.id,
    operation: swapped.later,
  })
}

proof fn Rules.swap_past_unadjusted(self, group: [Action<Op>], action: Action<Op>) {
  require @never_adjusts()
  claim if @swapped_past(group, action) is some(passage) {
    identical(passage, Passage { action, group })
  }

  claim (@swapped_past(group, action) is none)
    == any member in group { @swapper.swapped(member.operation, action.operation) is none }

  if group.size > 0 { @swap_past_unadjusted(group[..group.size - 1], action) }
}

proof fn Rules.move_to_end_keeps_ids(self, actions: [Action<Op>], chosen: [ActionId]) {
  spec reordered = @moved_to_end(actions, chosen)

  claim every id: ActionId {
    count_id(reordered.kept, id) + count_id(reordered.moved, id) == count_id(actions, id)
      and if chosen.has(id) { count_id(reordered.kept, id) == 0 }
  }

  last = actions.last() else return
  @move_to_end_keeps_ids(actions[..actions.size - 1], chosen)
  @swap_past_keeps_ids(@moved_to_end(actions[..actions.size - 1], chosen).moved, last)
}

proof fn Rules.move_to_end_of_none(self, actions: [Action<Op>], chosen: [ActionId]) {
  require every action in actions { not chosen.has(action.id) }
  claim identical(@moved_to_end(actions, chosen), SpecReordered { kept: actions, moved: [] })
  claim @cost_of_move_to_end(actions, chosen) == 0

  if actions.size > 0 { @move_to_end_of_none(actions[..actions.size - 1], chosen) }
}

// If just one action is chosen, it's the first to be moved, and any others are its dependents.
proof fn Rules.move_to_end_of_one(self, actions: [Action<Op>], id: ActionId) {
  spec moved = @moved_to_end(actions, [id]).moved

  require in_order(actions), has_id(actions, id)

  claim moved.size > 0 and moved[0].id == id
  claim @are_free(actions, [id]) == (moved.size == 1)

  last = actions[actions.size - 1]
  front = actions[..actions.size - 1]
  @front_is_free(actions, [id])
  @swap_past_keeps_first(@moved_to_end(front, [id]).moved, last)
  if last.id == id { @move_to_end_of_none(front, [id]) } else { @move_to_end_of_one(front, id) }
}

// The actions before the first chosen one play no part.
proof fn Rules.move_to_end_skips_earlier(self, actions: [Action<Op>], chosen: [ActionId], at: Int) {
  spec later = @moved_to_end(actions[at..], chosen)

  require 0 <= at <= actions.size, every action in actions[..at] { not chosen.has(action.id) }

  claim identical(@moved_to_end(actions, chosen), SpecReordered {
    ..later,
    kept: actions[..at] + later.kept,
  })

  claim @cost_of_move_to_end(actions, chosen) == @cost_of_move_to_end(actions[at..], chosen)

  // None of the actions before `at` is moved, and each later one does the same in both.
  if at == actions.size {
    @move_to_end_of_none(actions, chosen)
  } else {
    @move_to_end_skips_earlier(actions[..actions.size - 1], chosen, at)
  }
}

proof fn Rules.move_to_end_unadjusted(self, actions: [Action<Op>], chosen: [ActionId]) {
  spec moved = @moved_to_end(actions, chosen).moved

  require @never_adjusts(), in_order(actions)

  claim every member in moved {
    any action in actions { identical(action, member) }
  }

  claim every later in actions {
    has_id(moved, later.id)
      == (chosen.has(later.id) or any earlier in moved { @is_blocked_by(earlier, later) })
  }

  if actions.last() is some(last) {
    before = @moved_to_end(actions[..actions.size - 1], chosen).moved
    @move_to_end_unadjusted(actions[..actions.size - 1], chosen)
    @swap_past_unadjusted(before, last)
  }
}

proof fn Rules.front_is_free(self, actions: [Action<Op>], chosen: [ActionId]) {
  require actions.size > 0

  spec front = actions[..actions.size - 1]
  spec last = actions[actions.size - 1]
  claim @are_free(actions, chosen)
    == (@are_free(front, chosen)
      and (chosen.has(last.id)
        or @swapped_past(@moved_to_end(front, chosen).moved, last) is not none))

  @swap_past_keeps_ids(@moved_to_end(front, chosen).moved, last)
}

proof fn History.choosing_one(self, id: ActionId) {
  spec moved = @rules.moved_to_end(@actions, [id]).moved

  claim if has_id(@actions, id) {
    moved.size > 0
      and moved[0].id == id
      and @rules.are_free(@actions, [id]) == (moved.size == 1)
      and count_passings(@actions, [id]) == count_later(@actions, id)
  }

  if has_id(@actions, id) { @rules.move_to_end_of_one(@actions, id) }
  passings_of_one(@actions, id)
}
