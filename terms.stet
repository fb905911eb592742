// The terms that the claims are written in. Nothing here runs in a built program.

part of unpick

pub spec fn has_id<Op: Owned + Copy>(actions: [Action<Op>], id: ActionId) -> Bool {
  any action in actions { action.id == id }
}

// Ids are given out in increasing order, so this says that the actions are in the order in which
// they were recorded, and that none is there twice.
pub spec fn in_order<Op: Owned + Copy>(actions: [Action<Op>]) -> Bool {
  every j in 0..actions.size {
    every i in 0..j { actions[i].id < actions[j].id }
  }
}

// Whether each action of `whole` is in exactly one of the two parts, and they have no others.
pub spec fn is_divided<Op: Owned + Copy>(
  whole: [Action<Op>],
  kept: [Action<Op>],
  moved: [Action<Op>],
) -> Bool {
  every id: ActionId {
    has_id(whole, id) == (has_id(kept, id) or has_id(moved, id))
      and not (has_id(kept, id) and has_id(moved, id))
  }
}

pub spec fn count_later<Op: Owned + Copy>(actions: [Action<Op>], id: ActionId) -> Int {
  actions.count(action => action.id > id)
}

// Whether every action that's older than `id` is still in its place, with the same operation.
pub spec fn keeps_earlier<Op: Owned + Copy>(
  before: [Action<Op>],
  after: [Action<Op>],
  id: ActionId,
) -> Bool {
  every at, action in before {
    if action.id < id { at < after.size and identical(after[at], action) }
  }
}

// The state after some actions, or none if one of them doesn't apply or there's no start.
spec fn Rules.replayed(self, start: State?, actions: [Action<Op>]) -> State? {
  last = actions.last() else return start
  @applier.applied(@replayed(start, actions[..actions.size - 1]), last.operation)
}

// Whether a replay gets as far as this action, and `apply` then fails with just this problem.
spec fn Rules.stops_at(
  self,
  start: State?,
  actions: [Action<Op>],
  id: ActionId,
  problem: Inapplicable,
) -> Bool {
  any at, action in actions {
    action.id == id and @applier.refuses(@replayed(start, actions[..at]), action.operation, problem)
  }
}

// A history in a new order, in which all of `kept` run before all of `moved`.
spec data Split<Op: Owned + Copy> { kept: List<Action<Op>>, moved: List<Action<Op>> }

// What it means to swap an action to the end. Each later action stays if the rule lets it past all
// that are being moved, and otherwise is moved too.
spec fn Rules.split(self, actions: [Action<Op>], chosen: ActionId) -> Split<Op> {
  claim result.kept.size + result.moved.size == actions.size

  last = actions.last() else return Split { kept: [], moved: [] }
  Split { kept, moved } = @split(actions[..actions.size - 1], chosen)
  if last.id != chosen and @passed(moved, last) is some(passage) {
    Split { kept: kept + [passage.action], moved: passage.group }
  } else {
    Split { kept, moved: moved + [last] }
  }
}

// An action, and the group that it has been swapped in front of, each as the rule adjusted it.
spec data Passage<Op: Owned + Copy> { action: Action<Op>, group: List<Action<Op>> }

// Swaps an action with each of the group before it. It's none if the rule declines any of them.
spec fn Rules.passed(self, group: [Action<Op>], action: Action<Op>) -> Passage<Op>? {
  claim if result is some(passage) { passage.group.size == group.size }

  last = group.last() else return Passage { action, group: [] }
  swapped = try @swapper.swapped(last.operation, action.operation)
  rest = try @passed(group[..group.size - 1], Action { id: action.id, operation: swapped.later })
  Passage { ..rest, group: rest.group + [Action { id: last.id, operation: swapped.earlier }] }
}

// Whether the rule leaves both operations as they were whenever it swaps them.
spec fn Rules.never_adjusts(self) -> Bool {
  opaque
  every earlier: Op, later: Op {
    if @swapper.swapped(earlier, later) is some(swapped) {
      identical(swapped, Swapped { earlier, later })
    }
  }
}

spec fn Rules.is_blocked_by(self, earlier: Action<Op>, later: Action<Op>) -> Bool {
  earlier.id < later.id and @swapper.swapped(earlier.operation, later.operation) is none
}

// How closely two states have to agree. Maps whose keys are in different orders are only equal.
pub type Likeness = identical | equal

pub spec fn are_alike<State: Owned + Copy>(likeness: Likeness, a: State?, b: State?) -> Bool {
  identical(a, b) or (likeness is :equal and a == b)
}

// What the user's `apply` makes of a state. It's none if that fails or panics, or there's no start.
pub spec fn History.applied(self, start: State?, operation: Op) -> State? {
  @rules.applier.applied(start, operation)
}

// Whether some list of exactly this many operations leads from the history's start to a state.
pub spec fn History.can_reach(self, steps: Int, state: State) -> Bool {
  if steps <= 0 { return identical(state, @start) }
  any before: State, operation: Op {
    @can_reach(steps - 1, before) and identical(@applied(some(before), operation), some(state))
  }
}

// Whether every swap that the rule allows preserves its pair's effect. That's only asked of the
// states that a history of this length can reach, since hardly any rule holds for a List or a Map
// that's full. For equal states to do in place of identical ones, nothing may depend on how they
// differ, and `==` has to be transitive, which one that a type defines for itself might not be.
pub spec fn History.is_sound(self, likeness: Likeness) -> Bool {
  opaque
  (every steps in 0..@actions.size - 1 {
    every state: State, earlier: Op, later: Op {
      if @can_reach(steps, state) { @swap_keeps_effect(likeness, state, earlier, later) }
    }
  }) and (likeness is :identical or @respects_equality())
}

pub spec fn History.swap_keeps_effect(
  self,
  likeness: Likeness,
  state: State,
  earlier: Op,
  later: Op,
) -> Bool {
  swapped = @rules.swapper.swapped(earlier, later) else return true
  expected = @applied(@applied(some(state), earlier), later) else return true
  are_alike(
    likeness,
    @applied(@applied(some(state), swapped.later), swapped.earlier),
    some(expected),
  )
}

pub spec fn History.respects_equality(self) -> Bool {
  opaque
  (every steps in 0..@actions.size {
    every a: State, b: State, operation: Op {
      if @can_reach(steps, a) and @can_reach(steps, b) and a == b {
        are_alike(:equal, @applied(some(a), operation), @applied(some(b), operation))
      }
    }
  })
    and every a: State, b: State, c: State {
      if a == b and b == c { a == c }
    }
}

// Whether a pair applies from a state, and the rule swaps it.
spec fn is_swap<State: Owned + Copy, Op: Owned + Copy>(
  state: State,
  earlier: Op,
  later: Op,
  apply: fn(edit State, Op) fails Inapplicable,
  commute: fn(Op, Op) -> Swapped<Op>?,
) -> Bool {
  after_two(state, earlier, later, apply) is not none and commute(earlier, later) is not none
}

// Whether a pair applies from a state, and the rule swaps it into one that doesn't end up equal.
spec fn is_bad_swap<State: Owned + Copy + Equal, Op: Owned + Copy>(
  state: State,
  earlier: Op,
  later: Op,
  apply: fn(edit State, Op) fails Inapplicable,
  commute: fn(Op, Op) -> Swapped<Op>?,
) -> Bool {
  after_two(state, earlier, later, apply) is some(expected)
    and commute(earlier, later) is some(swapped)
    and after_two(state, swapped.later, swapped.earlier, apply) != some(expected)
}

spec type Flaw = effect | action

// What the rule's swap of a pair changes, by the user's two comparisons. It's none if the swap is
// good, or the pair doesn't apply from this state, or the rule declines it.
spec fn flaw_in<State: Owned + Copy, Op: Owned + Copy>(
  state: State,
  earlier: Op,
  later: Op,
  apply: fn(edit State, Op) fails Inapplicable,
  commute: fn(Op, Op) -> Swapped<Op>?,
  is_same_state: fn(State, State) -> Bool,
  is_same_action: fn(Op, Op) -> Bool,
) -> Flaw? {
  expected = try after_two(state, earlier, later, apply)
  swapped = try commute(earlier, later)
  actual = after_two(state, swapped.later, swapped.earlier, apply) else return :effect
  if not is_same_state(expected, actual) { return :effect }
  if not is_same_action(earlier, swapped.earlier) { return :action }
  if not is_same_action(later, swapped.later) { return :action }
  none
}

spec fn after_two<State: Owned + Copy, Op: Owned + Copy>(
  state: State,
  first: Op,
  second: Op,
  apply: fn(edit State, Op) fails Inapplicable,
) -> State? {
  after_one(after_one(some(state), first, apply), second, apply)
}

// Only claims call this, so that they share nothing with `check_swaps` itself.
fn after_one<State: Owned + Copy, Op: Owned + Copy>(
  start: State?,
  operation: Op,
  apply: fn(edit State, Op) fails Inapplicable,
) -> State? {
  var state = copy try start
  apply(edit state, operation) catch _ { return none }
  some(state)
}
