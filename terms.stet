// The terms that the claims are written in. Nothing here runs in a built program.

part of unpick

pub spec fn has_id<Op: Owned + Copy>(actions: [Action<Op>], id: ActionId) -> Bool {
  any action in actions { action.id == id }
}

// Ids are given out in increasing order, so this says that the actions are in the order in which
// they were recorded, and that none is there twice.
pub spec fn in_order<Op: Owned + Copy>(actions: [Action<Op>]) -> Bool {
  every j in 0..actions.size {
    every i in 0..j { actions[i].id < actions[j].id }
  }
}

// Whether each action of `whole` is in exactly one of the two parts, and they have no others.
pub spec fn is_divided<Op: Owned + Copy>(
  whole: [Action<Op>],
  kept: [Action<Op>],
  moved: [Action<Op>],
) -> Bool {
  every id: ActionId {
    has_id(whole, id) == (has_id(kept, id) or has_id(moved, id))
      and not (has_id(kept, id) and has_id(moved, id))
  }
}

pub spec fn count_later<Op: Owned + Copy>(actions: [Action<Op>], id: ActionId) -> Int {
  actions.count(action => action.id > id)
}

// Whether every action that's older than `id` is still in its place, with the same operation.
pub spec fn keeps_earlier<Op: Owned + Copy>(
  before: [Action<Op>],
  after: [Action<Op>],
  id: ActionId,
) -> Bool {
  every at, action in before {
    if action.id < id { at < after.size and identical(after[at], action) }
  }
}

// The state after some actions, or none if one of them doesn't apply or there's no start.
spec fn Rules.replayed(self, start: State?, actions: [Action<Op>]) -> State? {
  last = actions.last() else return start
  @applied(@replayed(start, actions[..actions.size - 1]), last.operation)
}

// The state after one operation. It's also none if the user's `apply` panics or never ends.
spec fn Rules.applied(self, start: State?, operation: Op) -> State? {
  state = try start
  if @apply_to_copy(state, operation) returns _ { @apply_to_copy(state, operation) } else { none }
}

fn Rules.apply_to_copy(self, start: State, operation: Op) -> State? {
  var state = copy start
  @applier.apply(edit state, operation) catch _ { return none }
  some(state)
}

// A history in a new order, in which all of `kept` run before all of `moved`.
spec data Split<Op: Owned + Copy> { kept: List<Action<Op>>, moved: List<Action<Op>> }

// What it means to swap an action to the end. Each later action stays if the rule lets it past all
// that are being moved, and otherwise is moved too.
spec fn Rules.split(self, actions: [Action<Op>], chosen: ActionId) -> Split<Op> {
  last = actions.last() else return Split { kept: [], moved: [] }
  Split { kept, moved } = @split(actions[..actions.size - 1], chosen)
  if last.id != chosen and @passed(moved, last) is some(passage) {
    Split { kept: kept + [passage.action], moved: passage.group }
  } else {
    Split { kept, moved: moved + [last] }
  }
}

// An action, and the group that it has been swapped in front of, each as the rule adjusted it.
spec data Passage<Op: Owned + Copy> { action: Action<Op>, group: List<Action<Op>> }

// Swaps an action with each of the group before it. It's none if the rule declines any of them.
spec fn Rules.passed(self, group: [Action<Op>], action: Action<Op>) -> Passage<Op>? {
  last = group.last() else return Passage { action, group: [] }
  swapped = try @swapper.swapped(last.operation, action.operation)
  rest = try @passed(group[..group.size - 1], Action { id: action.id, operation: swapped.later })
  Passage { ..rest, group: rest.group + [Action { id: last.id, operation: swapped.earlier }] }
}

// Whether the rule leaves both operations as they were whenever it swaps them.
spec fn Rules.never_adjusts(self) -> Bool {
  opaque
  every earlier: Op, later: Op {
    if @swapper.swapped(earlier, later) is some(swapped) {
      identical(swapped, Swapped { earlier, later })
    }
  }
}

spec fn Rules.is_blocked_by(self, earlier: Action<Op>, later: Action<Op>) -> Bool {
  earlier.id < later.id and @swapper.swapped(earlier.operation, later.operation) is none
}

// How closely two states have to agree. Maps whose keys are in different orders are only equal.
pub type Likeness = identical | equal

pub spec fn are_alike<State: Owned + Copy>(likeness: Likeness, a: State?, b: State?) -> Bool {
  identical(a, b) or (likeness is :equal and a == b)
}

// Whether every swap that the rule allows preserves its pair's effect, from every state. For equal
// states to do in place of identical ones, nothing may depend on how they differ.
spec fn Rules.is_sound(self, likeness: Likeness) -> Bool {
  @swaps_keep_effect(likeness) and (likeness is :identical or @respects_equality())
}

spec fn Rules.swaps_keep_effect(self, likeness: Likeness) -> Bool {
  opaque
  every state: State, earlier: Op, later: Op {
    if @swapper.swapped(earlier, later) is some(swapped) {
      @applied(@applied(some(state), earlier), later) is none
        or are_alike(
          likeness,
          @applied(@applied(some(state), swapped.later), swapped.earlier),
          @applied(@applied(some(state), earlier), later),
        )
    }
  }
}

// Whether an operation does the same to equal states. A type may define `==` for itself, so this
// also asks that it's transitive.
spec fn Rules.respects_equality(self) -> Bool {
  opaque
  (every a: State, b: State, operation: Op {
    if a == b {
      are_alike(:equal, @applied(some(a), operation), @applied(some(b), operation))
    }
  })
    and every a: State, b: State, c: State {
      if a == b and b == c { a == c }
    }
}

// Whether a pair applies from a state, and the rule swaps it into one that doesn't end up equal.
spec fn is_bad_swap<State: Owned + Copy + Equal, Op: Owned + Copy>(
  state: State,
  earlier: Op,
  later: Op,
  apply: fn(edit State, Op) fails Inapplicable,
  commute: fn(Op, Op) -> Swapped<Op>?,
) -> Bool {
  after_one(after_one(some(state), earlier, apply), later, apply) is some(expected)
    and commute(earlier, later) is some(swapped)
    and after_one(after_one(some(state), swapped.later, apply), swapped.earlier, apply)
      != some(expected)
}

// Only claims call this, so that they share nothing with `check_swaps` itself.
fn after_one<State: Owned + Copy, Op: Owned + Copy>(
  start: State?,
  operation: Op,
  apply: fn(edit State, Op) fails Inapplicable,
) -> State? {
  var state = copy try start
  apply(edit state, operation) catch _ { return none }
  some(state)
}
