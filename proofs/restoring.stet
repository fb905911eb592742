// Lemmas about which actions a restore moves.

part of unpick

proof fn Rules.swap_behind_keeps_ids(self, action: Action<Op>, group: [Action<Op>]) {
  claim if @swapped_behind(action, group) is some(passage) {
    passage.action.id == action.id
      and every id: ActionId { count_id(passage.group, id) == count_id(group, id) }
  }

  first = group.first() else return
  swapped = @swapper.swapped(action.operation, first.operation) else return
  @swap_behind_keeps_ids(Action { id: action.id, operation: swapped.earlier }, group[1..])
}

proof fn Rules.move_to_front_keeps_ids(self, actions: [Action<Op>], wanted: [ActionId]) {
  spec gathered = @moved_to_front(actions, wanted)

  claim every id: ActionId {
    count_id(gathered.front, id) + count_id(gathered.rest, id) == count_id(actions, id)
      and if wanted.has(id) { count_id(gathered.rest, id) == 0 }
  }

  first = actions.first() else return
  @move_to_front_keeps_ids(actions[1..], wanted)
  @swap_behind_keeps_ids(first, @moved_to_front(actions[1..], wanted).front)
}

proof fn Rules.move_to_front_of_none(self, actions: [Action<Op>], wanted: [ActionId]) {
  claim if every action in actions { not wanted.has(action.id) } {
    identical(@moved_to_front(actions, wanted), SpecGathered { front: [], rest: actions })
  }

  if actions.size > 0 { @move_to_front_of_none(actions[1..], wanted) }
}

proof fn Rules.move_to_front_of_first(self, actions: [Action<Op>], wanted: [ActionId], count: Int) {
  require 0 <= count <= actions.size
  require every at, action in actions { wanted.has(action.id) == (at < count) }
  claim identical(@moved_to_front(actions, wanted).front, actions[..count])

  if count > 0 { @move_to_front_of_first(actions[1..], wanted, count - 1) }
}

proof fn Rules.swap_into_place_keeps_order(self, actions: [Action<Op>], action: Action<Op>) {
  require in_order(actions), not has_id(actions, action.id)
  claim if @swapped_into_place(actions, action) is :placed(all) {
    in_order(all)
      and every id: ActionId { has_id(all, id) == (has_id(actions, id) or id == action.id) }
  }

  last = actions.last() else return
  swapped = @swapper.swapped(last.operation, action.operation) else return
  @swap_into_place_keeps_order(actions[..actions.size - 1], Action {
    id: action.id,
    operation: swapped.later,
  })
}

proof fn Rules.swap_all_into_place_keeps_order(
  self,
  actions: [Action<Op>],
  restored: [Action<Op>],
) {
  require in_order(actions), are_distinct(restored)
  require every id: ActionId { not (has_id(actions, id) and has_id(restored, id)) }
  claim if @swapped_all_into_place(actions, restored) is :placed(all) {
    in_order(all) and is_divided(all, actions, restored)
  }

  last = restored.last() else return
  front = restored[..restored.size - 1]
  @swap_all_into_place_keeps_order(actions, front)
  prove count_id(front, last.id) == 0
  if @swapped_all_into_place(actions, front) is :placed(so_far) {
    @swap_into_place_keeps_order(so_far, last)
  }
}

proof fn Rules.stays_stuck(self, actions: [Action<Op>], restored: [Action<Op>], count: Int) {
  require 0 <= count <= restored.size
  claim if @swapped_all_into_place(actions, restored[..count]) is :stuck(id, later) {
    identical(@swapped_all_into_place(actions, restored), :stuck(id, later))
  }

  if count < restored.size { @stays_stuck(actions, restored[..restored.size - 1], count) }
}
