// Why sound rules keep the meaning of a withdrawal, from when it's remembered until it's restored.

part of unpick

proof fn History.clean_merge_keeps_state(self, likeness: Likeness, group: [Action<Op>], new: Op) {
  spec after_group = @rules.replayed(some(@state), group)
  spec after_new = @applied(some(@state), new)

  require @merges_soundly(likeness), group.size <= @withdrawn.size
  require after_group is not none, after_new is not none

  claim if @rules.merged_cleanly(group, new) is some(clean) {
    @applied(after_group, clean.new) is some(expected)
      and are_alike(likeness, @rules.replayed(after_new, clean.withdrawn), some(expected))
  }

  last = group.last() else return
  front = group[..group.size - 1]
  so_far = @rules.merged_cleanly(front, new) else return
  merged = @rules.merged(last.operation, so_far.new) else return
  after_front = @rules.replayed(some(@state), front)
  new_last = @applied(after_front, so_far.new)
  new_first = @rules.replayed(after_new, so_far.withdrawn)

  // Each of those states is reachable.
  @replayed_can_end(0, some(@start), @actions)
  @replayed_can_end(@actions.size, some(@state), front)
  @applied_can_end(@actions.size + front.size, after_front, so_far.new)
  @applied_can_end(@actions.size, some(@state), new)
  @replayed_can_end(@actions.size + 1, after_new, so_far.withdrawn)

  // The last merge is sound.
  prove after_front is some(state)
    and @merge_keeps_effect(likeness, state, last.operation, so_far.new)

  // The other merges keep the state, and the last action runs after them.
  @clean_merge_keeps_state(likeness, front, new)
  @merged_alike(likeness, @actions.size + group.size, new_first, new_last, merged.withdrawn)
}

proof fn History.record_keeps_goal(
  self,
  after: History<State, Op>,
  likeness: Likeness,
  latest: [ActionId],
  goal: State?,
  new: Op,
) {
  require @merges_soundly(likeness), @leads_to(likeness, latest, goal)
  require identical(@start, after.start), identical(@rules, after.rules)
  require after.actions.size == @actions.size + 1
  require identical(some(after.state), @applied(some(@state), new))
  require identical(after.withdrawn, @rules.merged_into(@withdrawn, new))
  claim if @as_merged(latest.size, new) is some(merged) {
    after.leads_to(likeness, latest, @applied(goal, merged))
  }

  group = @withdrawn[..latest.size]
  clean = @rules.merged_cleanly(group, new) else return
  steps = @actions.size + latest.size
  after_group = @rules.replayed(some(@state), group)

  // The withdrawal is still at the front, and ends where the new work would after it.
  @rules.clean_merge_loses_none(@withdrawn, new, latest.size)
  @clean_merge_keeps_state(likeness, group, new)

  // The new work does the same to the goal, which is alike.
  @replayed_can_end(0, some(@start), @actions)
  @replayed_can_end(@actions.size, some(@state), group)
  @merged_alike(likeness, steps, after_group, goal, clean.new)

  // The new goal is reachable too.
  @applied_can_end(steps, goal, clean.new)
  if @applied(goal, clean.new) is some(next) { @reaches_the_same(after, steps + 1, next) }
}

proof fn History.swap_into_place_keeps_state(
  self,
  likeness: Likeness,
  actions: [Action<Op>],
  action: Action<Op>,
) {
  spec expected = @applied(@rules.replayed(some(@start), actions), action.operation)

  require @is_sound(likeness), actions.size < @actions.size, expected is not none

  claim if @rules.swapped_into_place(actions, action) is :placed(all) {
    are_alike(likeness, @rules.replayed(some(@start), all), expected)
  }

  last = actions.last() else return
  if last.id <= action.id { return }
  swapped = @rules.swapper.swapped(last.operation, action.operation) else return
  front = actions[..actions.size - 1]
  passing = Action { id: action.id, operation: swapped.later }
  :placed(rest) = @rules.swapped_into_place(front, passing) else return

  // The first swap is sound.
  after_front = @rules.replayed(some(@start), front)
  @replayed_can_end(0, some(@start), front)
  prove after_front is some(state)
    and @swap_keeps_effect(likeness, state, last.operation, action.operation)

  // The other swaps keep the state, and the action that was passed first runs after them.
  @applied_can_end(front.size, after_front, swapped.later)
  @swap_into_place_keeps_state(likeness, front, passing)
  @applied_alike(
    likeness,
    actions.size,
    @rules.replayed(some(@start), rest),
    @applied(after_front, swapped.later),
    swapped.earlier,
    expected,
  )
}

proof fn History.swap_all_into_place_keeps_state(
  self,
  likeness: Likeness,
  actions: [Action<Op>],
  restored: [Action<Op>],
) {
  spec present = @rules.replayed(some(@start), actions)
  spec expected = @rules.replayed(present, restored)

  require @is_sound(likeness), actions.size + restored.size <= @actions.size, expected is not none

  claim if @rules.swapped_all_into_place(actions, restored) is :placed(all) {
    are_alike(likeness, @rules.replayed(some(@start), all), expected)
  }

  last = restored.last() else return
  front = restored[..restored.size - 1]
  :placed(so_far) = @rules.swapped_all_into_place(actions, front) else return
  reordered = @rules.replayed(some(@start), so_far)

  // Each of those states is reachable.
  @replayed_can_end(0, some(@start), so_far)
  @replayed_can_end(0, some(@start), actions)

  // The last action still means the same once the others are in place, and then goes to its own.
  @swap_all_into_place_keeps_state(likeness, actions, front)
  @applied_alike(
    likeness,
    so_far.size,
    reordered,
    @rules.replayed(present, front),
    last.operation,
    expected,
  )
  @swap_into_place_keeps_state(likeness, so_far, last)
}

proof fn History.restore_meets_goal(
  self,
  before: History<State, Op>,
  likeness: Likeness,
  latest: [ActionId],
  goal: State?,
  ids: [ActionId],
) {
  spec front = @rules.moved_to_front(before.withdrawn, ids).front

  require @is_sound(likeness), before.leads_to(likeness, latest, goal)
  require identical(@start, before.start), identical(@rules, before.rules)
  require every id: ActionId { ids.has(id) == latest.has(id) }
  require identical(@rules.swapped_all_into_place(before.actions, front), :placed(@actions))

  claim are_alike(likeness, some(@state), goal)

  // The withdrawal is already at the front, since no id is there twice.
  prove every at, action in before.withdrawn { ids.has(action.id) == (at < latest.size) } by {
    prove count_id(before.withdrawn, action.id)
      == count_id(before.withdrawn[..latest.size], action.id)
        + count_id(before.withdrawn[latest.size..], action.id)
  }

  @rules.move_to_front_of_first(before.withdrawn, ids, latest.size)
  @swap_all_into_place_keeps_state(likeness, before.actions, front)
}
