// Terms for recording new work. `merged_into` defines `merge_into`.

part of unpick

// Whether this is what a history becomes when these operations are recorded, and nothing else.
internal spec fn History.has_recorded(self, before: History<State, Op>, operations: [Op]) -> Bool {
  identical(@start, before.start)
    and identical(@rules, before.rules)
    and identical(some(@state), @rules.all_applied(some(before.state), operations))
    and adds_actions(before.actions, @actions, before.next_id, operations)
    and identical(@withdrawn, @rules.all_merged_into(before.withdrawn, operations))
    and Int(@next_id) == Int(before.next_id) + operations.size
}

// Whether these actions are the earlier ones, and then each of the operations under the next id.
spec fn adds_actions<Op: Owned + Copy>(
  before: [Action<Op>],
  after: [Action<Op>],
  first: ActionId,
  operations: [Op],
) -> Bool {
  after.size == before.size + operations.size
    and identical(after[..before.size], before)
    and every at, operation in operations {
      Int(after[before.size + at].id) == Int(first) + at
        and identical(after[before.size + at].operation, operation)
    }
}

spec fn Rules.merged(self, withdrawn: Op, new: Op) -> Merged<Op>? {
  (try @merger).merged(withdrawn, new)
}

// What's restorable after new work. It's merged with each action in turn, and one that conflicts is
// dropped along with all that would be withdrawn with it.
spec fn Rules.merged_into(self, withdrawn: [Action<Op>], new: Op) -> [Action<Op>] {
  decreases withdrawn.size

  first = withdrawn.first() else return []
  if @merged(first.operation, new) is some(merged) {
    [Action { id: first.id, operation: merged.withdrawn }]
      + @merged_into(withdrawn[1..], merged.new)
  } else {
    @merged_into(@moved_to_end(withdrawn, [first.id]).kept, new)
  }
}

// The same for several new operations, in turn.
spec fn Rules.all_merged_into(self, withdrawn: [Action<Op>], operations: [Op]) -> [Action<Op>] {
  last = operations.last() else return withdrawn
  @merged_into(@all_merged_into(withdrawn, operations[..operations.size - 1]), last)
}

// Some withdrawn actions and a new operation, each adjusted to run after the other.
spec data CleanMerge<Op: Owned + Copy> { withdrawn: List<Action<Op>>, new: Op }

// Merges new work with each of the actions. It's none if any of them conflicts.
spec fn Rules.merged_cleanly(self, withdrawn: [Action<Op>], new: Op) -> CleanMerge<Op>? {
  claim if result is some(clean) {
    clean.withdrawn.size == withdrawn.size
      and every at, action in withdrawn { clean.withdrawn[at].id == action.id }
  }

  last = withdrawn.last() else return CleanMerge { withdrawn: [], new }
  front = try @merged_cleanly(withdrawn[..withdrawn.size - 1], new)
  merged = try @merged(last.operation, front.new)
  CleanMerge {
    withdrawn: front.withdrawn + [Action { id: last.id, operation: merged.withdrawn }],
    new: merged.new,
  }
}
