// Tells the actions that a caller chose from the others.

part of unpick

// Most calls choose one action, and a Set would slow those down.
type ChosenIds = one(ActionId) | several(Set<ActionId>)

inline fn ChosenIds.of(ids: [ActionId]) -> ChosenIds {
  claim every id: ActionId { result.has(id) == ids.has(id) }

  if ids is [only] { :one(only) } else { :several(Set.of(ids)) }
}

inline fn ChosenIds.has(self, id: ActionId) -> Bool {
  match self {
    :one(only) => id == only
    :several(ids) => ids.has(id)
  }
}

// Returns the actions' ids that aren't among these, in the same order.
inline fn other_ids<Op: Owned + Copy>(actions: [Action<Op>], ids: [ActionId]) -> List<ActionId> {
  claim result == ids_except(actions, ids)

  chosen = ChosenIds.of(ids)
  var others = List<ActionId>()
  for action in actions {
    if not chosen.has(action.id) { others.push(action.id) }
  }

  others
}
