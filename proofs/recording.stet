// Lemmas about recording new work, and merging it with the restorable actions.

part of unpick

// If a whole list was recorded, each of its operations applied after those before it.
internal proof fn History.fronts_apply(
  self,
  before: History<State, Op>,
  operations: [Op],
  count: Int,
) {
  require @has_recorded(before, operations), 0 <= count < operations.size
  claim @rules.all_applied(some(before.state), operations[..count + 1]) is not none
}

proof fn Rules.merge_into_adds_no_ids(self, withdrawn: [Action<Op>], new: Op) {
  decreases withdrawn.size
  claim every id: ActionId {
    count_id(@merged_into(withdrawn, new), id) <= count_id(withdrawn, id)
  }

  first = withdrawn.first() else return
  if @merged(first.operation, new) is some(merged) {
    @merge_into_adds_no_ids(withdrawn[1..], merged.new)
  } else {
    @move_to_end_keeps_ids(withdrawn, [first.id])
    @merge_into_adds_no_ids(@moved_to_end(withdrawn, [first.id]).kept, new)
  }
}

proof fn Rules.front_merges_cleanly(self, withdrawn: [Action<Op>], new: Op, count: Int) {
  require @merged_cleanly(withdrawn, new) is not none, 0 <= count <= withdrawn.size
  claim @merged_cleanly(withdrawn[..count], new) is not none

  if count < withdrawn.size {
    @front_merges_cleanly(withdrawn[..withdrawn.size - 1], new, count)
  }
}

proof fn Rules.clean_merge_loses_none(self, withdrawn: [Action<Op>], new: Op, count: Int) {
  require 0 <= count <= withdrawn.size
  claim if @merged_cleanly(withdrawn[..count], new) is some(clean) {
    identical(
      @merged_into(withdrawn, new),
      clean.withdrawn + @merged_into(withdrawn[count..], clean.new),
    )
  }

  if count > 0 { @clean_merge_loses_none(withdrawn, new, count - 1) }
}
