// Compares the two real calls: `withdraw_all` on one history, and `withdraw` on a copy of it.
import /callbacks { Swapper }
import /unpick { ActionId, History, count_passings }

// Whether these are the same ids, oldest first and without repeats.
spec fn is_sorted_from(sorted: [ActionId], ids: [ActionId]) -> Bool {
  (every id: ActionId { sorted.has(id) == ids.has(id) }) and every j in 0..sorted.size {
    every i in 0..j { sorted[i] < sorted[j] }
  }
}

// Where single withdrawals succeed, so does `withdraw_all`, and it leaves the very same history.
pub fn together_is_like_single_withdrawals(
  before: History<Int, Int>,
  ids: [ActionId],
  sorted: [ActionId],
) -> ProofOnly<Bool> {
  proved require is_sorted_from(sorted, ids)
  claim succeeds and result

  var apart = copy before
  withdraw_singly(edit apart, ids, sorted) catch _ { return proof_only(true) }

  var together = copy before
  together.withdraw_all(ids)
  proof_only(identical(together, apart))
}

// Single withdrawals make just the swaps that `withdraw_all` claims when it succeeds.
pub fn withdraw_singly(edit history: History<Int, Int>, ids: [ActionId], sorted: [ActionId]) {
  proved require is_sorted_from(sorted, ids)
  claim if succeeds { history.has_withdrawn(old history, ids) }
  claim if succeeds {
    Swapper.swap.calls.size == count_passings(old history.actions, ids)
  }

  proof history.has_withdrawn_none()
  for at, id in reverse sorted {
    // The withdrawals so far have done what withdrawing those actions together does, at its cost.
    invariant history.has_withdrawn(old history, sorted[at..])
    invariant Swapper.swap.calls.size == count_passings(old history.actions, sorted[at..])

    spec middle = history
    history.withdraw(id)
    proof history.has_withdrawn_one_more(middle, old history, sorted[at..])
  }

  proof history.has_withdrawn_in_any_order(old history, sorted, ids)
}
