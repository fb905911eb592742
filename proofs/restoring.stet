// Lemmas about merging new work, and about which actions a restore moves.

part of unpick

proof fn Rules.crosses_front(self, withdrawn: [Action<Op>], new: Op, count: Int) {
  require @crossed(withdrawn, new) is not none, 0 <= count <= withdrawn.size
  claim @crossed(withdrawn[..count], new) is not none

  if count < withdrawn.size { @crosses_front(withdrawn[..withdrawn.size - 1], new, count) }
}

proof fn distinct_if_in_order<Op: Owned + Copy>(actions: [Action<Op>]) {
  require in_order(actions)
  claim are_distinct(actions)

  if actions.size > 0 { distinct_if_in_order(actions[..actions.size - 1]) }
}

proof fn Rules.passed_keeps_ids(self, group: [Action<Op>], action: Action<Op>) {
  claim if @passed(group, action) is some(passage) {
    passage.action.id == action.id
      and every id: ActionId { count_id(passage.group, id) == count_id(group, id) }
  }

  last = group.last() else return
  swapped = @swapper.swapped(last.operation, action.operation) else return
  @passed_keeps_ids(group[..group.size - 1], Action { id: action.id, operation: swapped.later })
}

proof fn Rules.split_keeps_ids(self, actions: [Action<Op>], chosen: [ActionId]) {
  spec split = @split(actions, chosen)

  claim every id: ActionId {
    count_id(split.kept, id) + count_id(split.moved, id) == count_id(actions, id)
      and if chosen.has(id) { count_id(split.kept, id) == 0 }
  }

  last = actions.last() else return
  @split_keeps_ids(actions[..actions.size - 1], chosen)
  @passed_keeps_ids(@split(actions[..actions.size - 1], chosen).moved, last)
}

proof fn Rules.survivors_gain_no_ids(self, withdrawn: [Action<Op>], new: Op) {
  decreases withdrawn.size
  claim every id: ActionId {
    count_id(@survivors(withdrawn, new), id) <= count_id(withdrawn, id)
  }

  first = withdrawn.first() else return
  if @merged(first.operation, new) is some(merged) {
    @survivors_gain_no_ids(withdrawn[1..], merged.new)
  } else {
    @split_keeps_ids(withdrawn, [first.id])
    @survivors_gain_no_ids(@split(withdrawn, [first.id]).kept, new)
  }
}

proof fn Rules.overtaken_keeps_ids(self, action: Action<Op>, group: [Action<Op>]) {
  claim if @overtaken(action, group) is some(passage) {
    passage.action.id == action.id
      and every id: ActionId { count_id(passage.group, id) == count_id(group, id) }
  }

  first = group.first() else return
  swapped = @swapper.swapped(action.operation, first.operation) else return
  @overtaken_keeps_ids(Action { id: action.id, operation: swapped.earlier }, group[1..])
}

proof fn Rules.gathered_keeps_ids(self, actions: [Action<Op>], wanted: [ActionId]) {
  spec gathered = @gathered(actions, wanted)

  claim every id: ActionId {
    count_id(gathered.front, id) + count_id(gathered.rest, id) == count_id(actions, id)
      and if wanted.has(id) { count_id(gathered.rest, id) == 0 }
  }

  first = actions.first() else return
  @gathered_keeps_ids(actions[1..], wanted)
  @overtaken_keeps_ids(first, @gathered(actions[1..], wanted).front)
}

proof fn Rules.gathered_without(self, actions: [Action<Op>], wanted: [ActionId]) {
  claim if every action in actions { not wanted.has(action.id) } {
    identical(@gathered(actions, wanted), Gathering { front: [], rest: actions })
  }

  if actions.size > 0 { @gathered_without(actions[1..], wanted) }
}

proof fn Rules.placed_in_order(self, actions: [Action<Op>], action: Action<Op>) {
  require in_order(actions), not has_id(actions, action.id)
  claim if @placed(actions, action) is :placed(all) {
    in_order(all)
      and every id: ActionId { has_id(all, id) == (has_id(actions, id) or id == action.id) }
  }

  last = actions.last() else return
  swapped = @swapper.swapped(last.operation, action.operation) else return
  @placed_in_order(actions[..actions.size - 1], Action { id: action.id, operation: swapped.later })
}

proof fn Rules.all_placed_in_order(self, actions: [Action<Op>], restored: [Action<Op>]) {
  require in_order(actions), are_distinct(restored)
  require every id: ActionId { not (has_id(actions, id) and has_id(restored, id)) }
  claim if @all_placed(actions, restored) is :placed(all) {
    in_order(all) and is_divided(all, actions, restored)
  }

  last = restored.last() else return
  front = restored[..restored.size - 1]
  @all_placed_in_order(actions, front)
  prove count_id(front, last.id) == 0
  if @all_placed(actions, front) is :placed(so_far) { @placed_in_order(so_far, last) }
}

proof fn Rules.stays_stuck(self, actions: [Action<Op>], restored: [Action<Op>], count: Int) {
  require 0 <= count <= restored.size
  claim if @all_placed(actions, restored[..count]) is :stuck(id, later) {
    identical(@all_placed(actions, restored), :stuck(id, later))
  }

  if count < restored.size { @stays_stuck(actions, restored[..restored.size - 1], count) }
}
