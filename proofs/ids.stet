// Lemmas about the ids of actions that are in order.

part of unpick

proof fn distinct_if_in_order<Op: Owned + Copy>(actions: [Action<Op>]) {
  require in_order(actions)
  claim are_distinct(actions)

  if actions.size > 0 { distinct_if_in_order(actions[..actions.size - 1]) }
}

proof fn ids_except_in_order<Op: Owned + Copy>(actions: [Action<Op>], chosen: [ActionId]) {
  spec others = ids_except(actions, chosen)

  require in_order(actions)

  claim every j, id in others {
    id <= actions[actions.size - 1].id and every i in 0..j { others[i] < id }
  }

  if actions.size > 0 { ids_except_in_order(actions[..actions.size - 1], chosen) }
}

proof fn ids_except_first<Op: Owned + Copy>(actions: [Action<Op>], id: ActionId) {
  require in_order(actions), actions.size > 0, actions[0].id == id
  claim ids_except(actions, [id]) == actions[1..].map(action => action.id)

  if actions.size > 1 { ids_except_first(actions[..actions.size - 1], id) }
}
