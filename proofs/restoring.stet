// Lemmas about merging new work, and about which actions a restore moves.

part of unpick

proof fn Rules.front_merges_cleanly(self, withdrawn: [Action<Op>], new: Op, count: Int) {
  require @merged_cleanly(withdrawn, new) is not none, 0 <= count <= withdrawn.size
  claim @merged_cleanly(withdrawn[..count], new) is not none

  if count < withdrawn.size {
    @front_merges_cleanly(withdrawn[..withdrawn.size - 1], new, count)
  }
}

proof fn distinct_if_in_order<Op: Owned + Copy>(actions: [Action<Op>]) {
  require in_order(actions)
  claim are_distinct(actions)

  if actions.size > 0 { distinct_if_in_order(actions[..actions.size - 1]) }
}

proof fn Rules.swap_past_keeps_ids(self, group: [Action<Op>], action: Action<Op>) {
  claim if @swapped_past(group, action) is some(passage) {
    passage.action.id == action.id
      and every id: ActionId { count_id(passage.group, id) == count_id(group, id) }
  }

  last = group.last() else return
  swapped = @swapper.swapped(last.operation, action.operation) else return
  @swap_past_keeps_ids(group[..group.size - 1], Action { id: action.id, operation: swapped.later })
}

proof fn Rules.move_to_end_keeps_ids(self, actions: [Action<Op>], chosen: [ActionId]) {
  spec reordered = @moved_to_end(actions, chosen)

  claim every id: ActionId {
    count_id(reordered.kept, id) + count_id(reordered.moved, id) == count_id(actions, id)
      and if chosen.has(id) { count_id(reordered.kept, id) == 0 }
  }

  last = actions.last() else return
  @move_to_end_keeps_ids(actions[..actions.size - 1], chosen)
  @swap_past_keeps_ids(@moved_to_end(actions[..actions.size - 1], chosen).moved, last)
}

proof fn Rules.merge_into_adds_no_ids(self, withdrawn: [Action<Op>], new: Op) {
  decreases withdrawn.size
  claim every id: ActionId {
    count_id(@merged_into(withdrawn, new), id) <= count_id(withdrawn, id)
  }

  first = withdrawn.first() else return
  if @merged(first.operation, new) is some(merged) {
    @merge_into_adds_no_ids(withdrawn[1..], merged.new)
  } else {
    @move_to_end_keeps_ids(withdrawn, [first.id])
    @merge_into_adds_no_ids(@moved_to_end(withdrawn, [first.id]).kept, new)
  }
}

proof fn Rules.swap_behind_keeps_ids(self, action: Action<Op>, group: [Action<Op>]) {
  claim if @swapped_behind(action, group) is some(passage) {
    passage.action.id == action.id
      and every id: ActionId { count_id(passage.group, id) == count_id(group, id) }
  }

  first = group.first() else return
  swapped = @swapper.swapped(action.operation, first.operation) else return
  @swap_behind_keeps_ids(Action { id: action.id, operation: swapped.earlier }, group[1..])
}

proof fn Rules.move_to_front_keeps_ids(self, actions: [Action<Op>], wanted: [ActionId]) {
  spec gathered = @moved_to_front(actions, wanted)

  claim every id: ActionId {
    count_id(gathered.front, id) + count_id(gathered.rest, id) == count_id(actions, id)
      and if wanted.has(id) { count_id(gathered.rest, id) == 0 }
  }

  first = actions.first() else return
  @move_to_front_keeps_ids(actions[1..], wanted)
  @swap_behind_keeps_ids(first, @moved_to_front(actions[1..], wanted).front)
}

proof fn Rules.move_to_front_of_none(self, actions: [Action<Op>], wanted: [ActionId]) {
  claim if every action in actions { not wanted.has(action.id) } {
    identical(@moved_to_front(actions, wanted), SpecGathered { front: [], rest: actions })
  }

  if actions.size > 0 { @move_to_front_of_none(actions[1..], wanted) }
}

proof fn Rules.swap_into_place_keeps_order(self, actions: [Action<Op>], action: Action<Op>) {
  require in_order(actions), not has_id(actions, action.id)
  claim if @swapped_into_place(actions, action) is :placed(all) {
    in_order(all)
      and every id: ActionId { has_id(all, id) == (has_id(actions, id) or id == action.id) }
  }

  last = actions.last() else return
  swapped = @swapper.swapped(last.operation, action.operation) else return
  @swap_into_place_keeps_order(actions[..actions.size - 1], Action {
    id: action.id,
    operation: swapped.later,
  })
}

proof fn Rules.swap_all_into_place_keeps_order(
  self,
  actions: [Action<Op>],
  restored: [Action<Op>],
) {
  require in_order(actions), are_distinct(restored)
  require every id: ActionId { not (has_id(actions, id) and has_id(restored, id)) }
  claim if @swapped_all_into_place(actions, restored) is :placed(all) {
    in_order(all) and is_divided(all, actions, restored)
  }

  last = restored.last() else return
  front = restored[..restored.size - 1]
  @swap_all_into_place_keeps_order(actions, front)
  prove count_id(front, last.id) == 0
  if @swapped_all_into_place(actions, front) is :placed(so_far) {
    @swap_into_place_keeps_order(so_far, last)
  }
}

proof fn Rules.stays_stuck(self, actions: [Action<Op>], restored: [Action<Op>], count: Int) {
  require 0 <= count <= restored.size
  claim if @swapped_all_into_place(actions, restored[..count]) is :stuck(id, later) {
    identical(@swapped_all_into_place(actions, restored), :stuck(id, later))
  }

  if count < restored.size { @stays_stuck(actions, restored[..restored.size - 1], count) }
}
