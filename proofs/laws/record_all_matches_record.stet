// Compares the two real calls: `record_all` on one history, and `record` on a copy of it.
import /callbacks { Applier, Merger, Swapper }
import /unpick { ActionId, History }

// A list that's accepted gives the same history and the same ids as separate records do, and none
// of those is refused.
pub fn list_is_like_separate_records(
  before: History<Int, Int>,
  operations: [Int],
) -> ProofOnly<Bool> {
  claim succeeds and result

  var together = copy before
  ids = together.record_all(operations) catch _ { return proof_only(true) }

  var apart = copy before, separate_ids = List<ActionId>()
  for at, operation in operations {
    // The records so far have done what the front of the list does.
    invariant apart.has_recorded(before, operations[..at])
    invariant separate_ids == ids[..at]

    proof together.fronts_apply(before, operations, at)
    separate_ids.push(apart.record(operation))
  }

  proof_only(identical(together, apart) and ids == separate_ids)
}

// Separate records make just the calls that `record_all` claims for a list that's accepted.
pub fn record_separately(edit history: History<Int, Int>, operations: [Int]) {
  spec cost = (old history).cost_of_record_all(operations)
  claim if succeeds {
    Applier.apply.calls.size == operations.size
      and Merger.merge.calls.size == cost.merges
      and Swapper.swap.calls.size == cost.swaps
  }

  for at, operation in operations {
    // The records so far have cost what the front of the list does.
    invariant history.has_recorded(old history, operations[..at])
    invariant Applier.apply.calls.size == at
    invariant Merger.merge.calls.size == (old history).cost_of_record_all(operations[..at]).merges
    invariant Swapper.swap.calls.size == (old history).cost_of_record_all(operations[..at]).swaps

    history.record(operation)
  }
}
