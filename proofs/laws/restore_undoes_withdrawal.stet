// Joins up what the three calls each claim, into the rule about a whole round trip.
import /unpick { ActionId, History, Likeness, are_alike }

// With sound rules and no conflict, restoring a whole withdrawal gives the state from before it,
// with any new work applied as merged.
pub fn restores_the_state(
  edit history: History<Int, Int>,
  likeness: Likeness,
  id: ActionId,
  work: [Int],
) -> ProofOnly<Bool> {
  claim if succeeds { result }

  spec var expected = some(history.state)
  spec var is_covered = history.remembers() and history.is_sound(likeness)
  latest = history.withdraw_with_dependents(id).map(action => action.id)
  for operation in work {
    invariant if is_covered { history.leads_to(likeness, latest, expected) }

    spec merged = history.as_merged(latest.size, operation)
    spec is_covered = is_covered and history.merges_soundly(likeness) and merged is not none
    spec expected = if merged is some(new) { history.applied(expected, new) } else { none }
    history.record(operation)
  }

  history.restore(latest)
  proof_only(
    if is_covered and history.is_sound(likeness) {
      are_alike(likeness, some(history.state), expected)
    }
  )
}
