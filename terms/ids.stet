// Terms for which actions a list has, and in what order.

part of unpick

pub spec fn has_id<Op: Owned + Copy>(actions: [Action<Op>], id: ActionId) -> Bool {
  any action in actions { action.id == id }
}

// Ids are given out in increasing order, so this says that the actions are in the order in which
// they were recorded, and that none is there twice.
pub spec fn in_order<Op: Owned + Copy>(actions: [Action<Op>]) -> Bool {
  every j in 0..actions.size {
    every i in 0..j { actions[i].id < actions[j].id }
  }
}

// Restorable actions can stand in any order, but none is there twice.
spec fn are_distinct<Op: Owned + Copy>(actions: [Action<Op>]) -> Bool {
  every id: ActionId { count_id(actions, id) <= 1 }
}

spec fn count_id<Op: Owned + Copy>(actions: [Action<Op>], id: ActionId) -> Int {
  claim result >= 0 and (result > 0) == has_id(actions, id)

  actions.count(action => action.id == id)
}

// The ids of the actions that aren't chosen, in the same order.
spec fn ids_except<Op: Owned + Copy>(actions: [Action<Op>], chosen: [ActionId]) -> [ActionId] {
  claim every id: ActionId {
    result.count_of(id) == if chosen.has(id) { 0 } else { count_id(actions, id) }
  }

  last = actions.last() else return []
  front = ids_except(actions[..actions.size - 1], chosen)
  if chosen.has(last.id) { front } else { front + [last.id] }
}

// Whether these are the ids of the actions that aren't chosen, each once and oldest first.
spec fn are_the_others<Op: Owned + Copy>(
  named: [ActionId],
  actions: [Action<Op>],
  chosen: [ActionId],
) -> Bool {
  named.is_sorted() and every id: ActionId {
    named.count_of(id) == if has_id(actions, id) and not chosen.has(id) { 1 } else { 0 }
  }
}

// Whether each action of `whole` is in exactly one of the two parts, and they have no others.
pub spec fn is_divided<Op: Owned + Copy>(
  whole: [Action<Op>],
  kept: [Action<Op>],
  moved: [Action<Op>],
) -> Bool {
  every id: ActionId {
    has_id(whole, id) == (has_id(kept, id) or has_id(moved, id))
      and not (has_id(kept, id) and has_id(moved, id))
  }
}

// Whether every action that's older than `id` is still in its place, with the same operation.
pub spec fn keeps_earlier<Op: Owned + Copy>(
  before: [Action<Op>],
  after: [Action<Op>],
  id: ActionId,
) -> Bool {
  every at, action in before {
    if action.id < id { at < after.size and identical(after[at], action) }
  }
}
