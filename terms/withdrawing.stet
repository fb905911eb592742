// Terms for withdrawing actions. `Withdrawal` says what the public calls promise, `moved_to_end`
// defines `move_to_end`, and `swapped_past` defines `swap_past`.

part of unpick

// A request to withdraw some actions from a history. Each of the three calls claims `gives`,
// `is_refused_with` and `costs` of its own request.
spec data Withdrawal<State: Owned + Copy, Op: Owned + Copy> {
  before: History<State, Op>,
  ids: List<ActionId>,
  dependents: Dependents,
}

// Whether it succeeds, leaves this history, and withdraws these actions.
spec fn Withdrawal.gives(self, after: History<State, Op>, withdrawn: [Action<Op>]) -> Bool {
  is_allowed = @first_unknown() is none and not @is_blocked() and @replays()

  // The operations are adjusted just as the rule says.
  follows_rule =
    identical(after.actions, @reordered().kept) and identical(withdrawn, @reordered().moved)

  // Whatever the rule, no action is lost or repeated, and those before the oldest are untouched.
  loses_none = is_divided(@before.actions, after.actions, withdrawn) and in_order(withdrawn)
  spares_earlier = every id: ActionId {
    if (every chosen in @ids { id <= chosen }) { keeps_earlier(@before.actions, after.actions, id) }
  }

  // What's withdrawn is remembered ahead of the rest.
  is_remembered = not after.remembers() or identical(after.withdrawn, withdrawn + @before.withdrawn)

  is_allowed
    and follows_rule
    and loses_none
    and spares_earlier
    and is_remembered
    and @keeps_meaning(after)
}

// With a sound rule, the state lacks just the effect of what's withdrawn, and restoring that would
// lead back to the state from before.
spec fn Withdrawal.keeps_meaning(self, after: History<State, Op>) -> Bool {
  moved = @reordered().moved
  every likeness: Likeness {
    if @before.is_sound(likeness) {
      are_alike(likeness, after.rules.replayed(some(after.state), moved), some(@before.state))
        and if after.remembers() {
          after.leads_to(likeness, moved.map(action => action.id), some(@before.state))
        }
    }
  }
}

// Whether this is the first reason to refuse it that holds.
spec fn Withdrawal.is_refused_with(self, refusal: Refusal) -> Bool {
  SpecReordered { kept, moved } = @reordered()
  if @first_unknown() is some(id) {
    refusal is :unknown(named) and named == id
  } else if @is_blocked() {
    refusal is :blocked(named)
      and named == ids_except(moved, @ids)
      and are_the_others(named, moved, @ids)
  } else {
    // This never happens with a sound rule.
    refusal is :replay_failed(named, problem)
      and not @replays()
      and @before.rules.stops_at(some(@before.start), kept, named, problem)
      and every likeness: Likeness { not @before.is_sound(likeness) }
  }
}

// Whether it may call `commute`, `merge` and `apply` this many times.
spec fn Withdrawal.costs(self, swaps: Int, merges: Int, applies: Int) -> Bool {
  if merges != 0 { return false }
  if @first_unknown() is not none { return swaps == 0 and applies == 0 }
  oldest = @ids.min() else return swaps == 0 and applies == 0
  SpecReordered { kept, moved } = @reordered()

  // Each later action is swapped at most once with each that's moved. Without dependents, it's
  // exactly one swap for each chosen action with each later one that stays.
  if swaps > count_later(@before.actions, oldest) * moved.size { return false }
  if @before.rules.are_free(@before.actions, @ids)
      and swaps != count_passings(@before.actions, @ids) {
    return false
  }

  // Unless it's blocked, there's one replay of the actions that stay, which may stop short.
  if @is_blocked() {
    applies == 0
  } else if @replays() {
    applies == kept.size
  } else {
    applies <= kept.size
  }
}

spec fn Withdrawal.reordered(self) -> SpecReordered<Op> {
  @before.rules.moved_to_end(@before.actions, @ids)
}

spec fn Withdrawal.first_unknown(self) -> ActionId? {
  @ids.first_where(id => not has_id(@before.actions, id))
}

spec fn Withdrawal.is_blocked(self) -> Bool {
  @dependents is :block and not @before.rules.are_free(@before.actions, @ids)
}

// Whether the actions that would stay all apply.
spec fn Withdrawal.replays(self) -> Bool {
  @before.rules.replayed(some(@before.start), @reordered().kept) is not none
}

// A history in a new order, in which all of `kept` run before all of `moved`.
spec data SpecReordered<Op: Owned + Copy> { kept: List<Action<Op>>, moved: List<Action<Op>> }

// What it means to swap some actions to the end. Each other action stays if the rule lets it past
// all that are being moved, and otherwise is moved too.
spec fn Rules.moved_to_end(self, actions: [Action<Op>], chosen: [ActionId]) -> SpecReordered<Op> {
  claim result.kept.size + result.moved.size == actions.size
  claim if actions.size > 0 and chosen.has(actions[0].id) { result.moved.size > 0 }

  last = actions.last() else return SpecReordered { kept: [], moved: [] }
  SpecReordered { kept, moved } = @moved_to_end(actions[..actions.size - 1], chosen)
  if not chosen.has(last.id) and @swapped_past(moved, last) is some(passage) {
    SpecReordered { kept: kept + [passage.action], moved: passage.group }
  } else {
    SpecReordered { kept, moved: moved + [last] }
  }
}

// Whether no other action depends on the chosen ones.
spec fn Rules.are_free(self, actions: [Action<Op>], chosen: [ActionId]) -> Bool {
  every id: ActionId {
    if has_id(@moved_to_end(actions, chosen).moved, id) { chosen.has(id) }
  }
}

// An action, and the group that it has been swapped past, each as the rule adjusted it.
spec data Passage<Op: Owned + Copy> { action: Action<Op>, group: List<Action<Op>> }

// Swaps an action with each of the group before it. It's none if the rule declines any of them.
spec fn Rules.swapped_past(self, group: [Action<Op>], action: Action<Op>) -> Passage<Op>? {
  claim if result is some(passage) { passage.group.size == group.size }

  last = group.last() else return Passage { action, group: [] }
  swapped = try @swapper.swapped(last.operation, action.operation)
  rest =
    try @swapped_past(group[..group.size - 1], Action { id: action.id, operation: swapped.later })
  Passage { ..rest, group: rest.group + [Action { id: last.id, operation: swapped.earlier }] }
}

// Whether the rule leaves both operations as they were whenever it swaps them.
spec fn Rules.never_adjusts(self) -> Bool {
  opaque
  every earlier: Op, later: Op {
    if @swapper.swapped(earlier, later) is some(swapped) {
      identical(swapped, Swapped { earlier, later })
    }
  }
}

spec fn Rules.is_blocked_by(self, earlier: Action<Op>, later: Action<Op>) -> Bool {
  earlier.id < later.id and @swapper.swapped(earlier.operation, later.operation) is none
}
