// The steps of recording new work. A history's claims don't hold between them, so each is given
// just the fields that it needs. The first two are inline, since calling them slows `record` down.

part of unpick

// Applies an operation. If that fails, the state goes back to where these actions left it.
inline fn Rules.apply_or_roll_back(
  self,
  edit state: State,
  operation: Op,
  start: State,
  actions: [Action<Op>],
) fails Inapplicable {
  proved require @replayed(some(start), actions) is not none

  @applier.apply(edit state, operation) catch problem {
    // `apply` may have changed the state before it failed. A replay mends that, and spares the
    // calls that succeed from copying the state.
    state = start
    @replay_again(edit state, actions)
    fail problem
  }
}

// Makes an action of an operation that has been applied, and merges it with the restorable ones.
inline fn Rules.add_action(
  self,
  edit actions: List<Action<Op>>,
  edit withdrawn: List<Action<Op>>,
  edit next_id: ActionId,
  take operation: Op,
) {
  proved require are_distinct(withdrawn)
  proved require @merger is not none or withdrawn.is_empty()

  proof @merge_into_adds_no_ids(withdrawn, operation)
  @merge_into(edit withdrawn, operation)
  actions.push(Action { id: next_id, operation })
  next_id += 1
}

// Adjusts the withdrawn actions to run after a new operation that starts where they do. One that
// conflicts with it is swapped to the end and dropped, along with its dependents.
fn Rules.merge_into(self, edit withdrawn: List<Action<Op>>, operation: Op) {
  proved require are_distinct(withdrawn)
  proved require @merger is not none or withdrawn.is_empty()
  claim identical(withdrawn, @merged_into(old withdrawn, operation))

  // Without a conflict nothing is lost, and it costs one merge for each action.
  claim if @merged_cleanly(old withdrawn, operation) is some(clean) {
    identical(withdrawn, clean.withdrawn)
      and Merger.merge.calls.size == withdrawn.size
      and Swapper.swap.calls.size == 0
  }

  spec cost = @cost_of_merge_into(old withdrawn, operation)
  claim if succeeds {
    Merger.merge.calls.size == cost.merges and Swapper.swap.calls.size == cost.swaps
  }

  merger = @merger else return
  var passing = copy operation, at = 0
  while at < withdrawn.size {
    // The actions before `at` are done, and `passing` starts where the others do.
    invariant 0 <= at <= withdrawn.size
    invariant identical(
      withdrawn[..at] + @merged_into(withdrawn[at..], passing),
      @merged_into(old withdrawn, operation),
    )

    invariant are_distinct(withdrawn[at..])
    invariant if @merged_cleanly(old withdrawn, operation) is not none {
      withdrawn.size == old withdrawn.size
        and identical(withdrawn[at..], (old withdrawn)[at..])
        and identical(
          @merged_cleanly((old withdrawn)[..at], operation),
          some(CleanMerge { withdrawn: withdrawn[..at], new: passing }),
        )
        and Merger.merge.calls.size == at
        and Swapper.swap.calls.size == 0
    }

    invariant Merger.merge.calls.size + @cost_of_merge_into(withdrawn[at..], passing).merges
      == cost.merges
    invariant Swapper.swap.calls.size + @cost_of_merge_into(withdrawn[at..], passing).swaps
      == cost.swaps

    proof if @merged_cleanly(old withdrawn, operation) is not none {
      @front_merges_cleanly(old withdrawn, operation, at + 1)
    }

    if merger.merge(withdrawn[at].operation, passing) is some(merged) {
      withdrawn[at].operation = merged.withdrawn
      passing = merged.new
      at += 1
    } else {
      proof @move_to_end_keeps_ids(withdrawn[at..], [withdrawn[at].id])
      Reordered { kept, .. } = @move_to_end(withdrawn[at..], [withdrawn[at].id])
      withdrawn.truncate(at)
      withdrawn.append(kept)
    }
  }
}
