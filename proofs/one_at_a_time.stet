// Compares the two real calls: `record_all` on one history, and `record` on a copy of it.
import /unpick { ActionId, History }

// A list that's accepted gives the same history and the same ids as separate records do, and none
// of those is refused.
pub fn list_is_like_separate_records(
  before: History<Int, Int>,
  operations: [Int],
) -> ProofOnly<Bool> {
  claim succeeds and result

  var together = copy before
  ids = together.record_all(operations) catch _ { return proof_only(true) }

  var apart = copy before, separate_ids = List<ActionId>()
  for at, operation in operations {
    invariant apart.has_recorded(before, operations[..at])
    invariant separate_ids == ids[..at]

    proof together.fronts_apply(before, operations, at)
    separate_ids.push(apart.record(operation))
  }

  proof_only(identical(together, apart) and ids == separate_ids)
}
