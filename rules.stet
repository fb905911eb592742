// A history's functions from its user, and replaying actions with them.

part of unpick

type Rules<State: Owned + Copy, Op: Owned + Copy> {
  applier: Applier<State, Op>,
  swapper: Swapper<Op>,
  merger: Merger<Op>?,  // Only a history that remembers what's withdrawn has one.
}

// The first action of a replay that didn't apply.
data ReplayFailure { id: ActionId, problem: Inapplicable }

fn Rules.replay(self, edit state: State, actions: [Action<Op>]) fails ReplayFailure {
  claim identical(@replayed(some(old state), actions), if succeeds { some(state) } else { none })
  claim if fails ReplayFailure { id, problem } { @stops_at(some(old state), actions, id, problem) }

  claim Applier.apply.calls.size <= actions.size
  claim if succeeds { Applier.apply.calls.size == actions.size }

  for at, action in actions {
    // The actions so far have been applied, once each.
    invariant identical(@replayed(some(old state), actions[..at]), some(state))
    invariant Applier.apply.calls.size == at

    @applier.apply(edit state, action.operation) catch problem {
      fail ReplayFailure { id: action.id, problem }
    }
  }
}

// Replays actions that have applied to this same state before. A stored function depends on nothing
// but its arguments, so they can't fail now.
fn Rules.replay_again(self, edit state: State, actions: [Action<Op>]) {
  proved require @replayed(some(state), actions) is not none
  claim identical(@replayed(some(old state), actions), some(state))

  @replay(edit state, actions) catch _ { panic("these actions have applied before") }
}
