// What's done with the user's functions to keep withdrawn actions restorable.

part of unpick

// Adjusts the withdrawn actions to run after a new operation that starts where they do. One that
// conflicts with it is swapped to the end and dropped, along with its dependents.
fn Rules.merge_into(self, edit withdrawn: List<Action<Op>>, operation: Op) {
  merger = @merger else return
  var passing = copy operation, at = 0
  while at < withdrawn.size {
    if merger.merge(withdrawn[at].operation, passing) is some(merged) {
      withdrawn[at].operation = merged.withdrawn
      passing = merged.new
      at += 1
    } else {
      Reordered { kept, .. } = @move_first_to_end(withdrawn[at..])
      withdrawn.truncate(at)
      withdrawn.append(kept)
    }
  }
}
