// The terms that the claims are written in. Nothing here runs in a built program.

part of unpick

pub spec fn has_id<Op: Owned + Copy>(actions: [Action<Op>], id: ActionId) -> Bool {
  any action in actions { action.id == id }
}

// Ids are given out in increasing order, so this says that the actions are in the order in which
// they were recorded, and that none is there twice.
pub spec fn in_order<Op: Owned + Copy>(actions: [Action<Op>]) -> Bool {
  every j in 0..actions.size {
    every i in 0..j { actions[i].id < actions[j].id }
  }
}

// Restorable actions can stand in any order, but none is there twice.
spec fn are_distinct<Op: Owned + Copy>(actions: [Action<Op>]) -> Bool {
  every id: ActionId { count_id(actions, id) <= 1 }
}

spec fn count_id<Op: Owned + Copy>(actions: [Action<Op>], id: ActionId) -> Int {
  claim result >= 0 and (result > 0) == has_id(actions, id)

  actions.count(action => action.id == id)
}

// The ids of the actions that aren't chosen, in the same order.
spec fn ids_except<Op: Owned + Copy>(actions: [Action<Op>], chosen: [ActionId]) -> [ActionId] {
  claim every id: ActionId {
    result.count_of(id) == if chosen.has(id) { 0 } else { count_id(actions, id) }
  }

  last = actions.last() else return []
  front = ids_except(actions[..actions.size - 1], chosen)
  if chosen.has(last.id) { front } else { front + [last.id] }
}

// Whether each action of `whole` is in exactly one of the two parts, and they have no others.
pub spec fn is_divided<Op: Owned + Copy>(
  whole: [Action<Op>],
  kept: [Action<Op>],
  moved: [Action<Op>],
) -> Bool {
  every id: ActionId {
    has_id(whole, id) == (has_id(kept, id) or has_id(moved, id))
      and not (has_id(kept, id) and has_id(moved, id))
  }
}

pub spec fn count_later<Op: Owned + Copy>(actions: [Action<Op>], id: ActionId) -> Int {
  actions.count(action => action.id > id)
}

spec fn count_chosen<Op: Owned + Copy>(actions: [Action<Op>], chosen: [ActionId]) -> Int {
  actions.count(action => chosen.has(action.id))
}

// How many pairs there are of a chosen action and a later one that isn't chosen.
pub spec fn count_passings<Op: Owned + Copy>(actions: [Action<Op>], chosen: [ActionId]) -> Int {
  last = actions.last() else return 0
  front = actions[..actions.size - 1]
  count_passings(front, chosen) + if chosen.has(last.id) { 0 } else { count_chosen(front, chosen) }
}

// Whether every action that's older than `id` is still in its place, with the same operation.
pub spec fn keeps_earlier<Op: Owned + Copy>(
  before: [Action<Op>],
  after: [Action<Op>],
  id: ActionId,
) -> Bool {
  every at, action in before {
    if action.id < id { at < after.size and identical(after[at], action) }
  }
}

// The state after some actions, or none if one of them doesn't apply or there's no start.
spec fn Rules.replayed(self, start: State?, actions: [Action<Op>]) -> State? {
  last = actions.last() else return start
  @applier.applied(@replayed(start, actions[..actions.size - 1]), last.operation)
}

// The same for operations that aren't actions yet.
spec fn Rules.all_applied(self, start: State?, operations: [Op]) -> State? {
  last = operations.last() else return start
  @applier.applied(@all_applied(start, operations[..operations.size - 1]), last)
}

// Whether a replay gets as far as this action, and `apply` then fails with just this problem.
spec fn Rules.stops_at(
  self,
  start: State?,
  actions: [Action<Op>],
  id: ActionId,
  problem: Inapplicable,
) -> Bool {
  any at, action in actions {
    action.id == id and @applier.refuses(@replayed(start, actions[..at]), action.operation, problem)
  }
}

// A history in a new order, in which all of `kept` run before all of `moved`.
spec data SpecReordered<Op: Owned + Copy> { kept: List<Action<Op>>, moved: List<Action<Op>> }

// What it means to swap some actions to the end. Each other action stays if the rule lets it past
// all that are being moved, and otherwise is moved too.
spec fn Rules.moved_to_end(self, actions: [Action<Op>], chosen: [ActionId]) -> SpecReordered<Op> {
  claim result.kept.size + result.moved.size == actions.size
  claim if actions.size > 0 and chosen.has(actions[0].id) { result.moved.size > 0 }

  last = actions.last() else return SpecReordered { kept: [], moved: [] }
  SpecReordered { kept, moved } = @moved_to_end(actions[..actions.size - 1], chosen)
  if not chosen.has(last.id) and @swapped_past(moved, last) is some(passage) {
    SpecReordered { kept: kept + [passage.action], moved: passage.group }
  } else {
    SpecReordered { kept, moved: moved + [last] }
  }
}

// Whether no other action depends on the chosen ones.
spec fn Rules.are_free(self, actions: [Action<Op>], chosen: [ActionId]) -> Bool {
  every id: ActionId {
    if has_id(@moved_to_end(actions, chosen).moved, id) { chosen.has(id) }
  }
}

// An action, and the group that it has been swapped past, each as the rule adjusted it.
spec data Passage<Op: Owned + Copy> { action: Action<Op>, group: List<Action<Op>> }

// Swaps an action with each of the group before it. It's none if the rule declines any of them.
spec fn Rules.swapped_past(self, group: [Action<Op>], action: Action<Op>) -> Passage<Op>? {
  claim if result is some(passage) { passage.group.size == group.size }

  last = group.last() else return Passage { action, group: [] }
  swapped = try @swapper.swapped(last.operation, action.operation)
  rest =
    try @swapped_past(group[..group.size - 1], Action { id: action.id, operation: swapped.later })
  Passage { ..rest, group: rest.group + [Action { id: last.id, operation: swapped.earlier }] }
}

spec fn Rules.merged(self, withdrawn: Op, new: Op) -> Merged<Op>? {
  (try @merger).merged(withdrawn, new)
}

// What's restorable after new work. It's merged with each action in turn, and one that conflicts is
// dropped along with all that would be withdrawn with it.
spec fn Rules.merged_into(self, withdrawn: [Action<Op>], new: Op) -> [Action<Op>] {
  decreases withdrawn.size

  first = withdrawn.first() else return []
  if @merged(first.operation, new) is some(merged) {
    [Action { id: first.id, operation: merged.withdrawn }]
      + @merged_into(withdrawn[1..], merged.new)
  } else {
    @merged_into(@moved_to_end(withdrawn, [first.id]).kept, new)
  }
}

// The same for several new operations, in turn.
spec fn Rules.all_merged_into(self, withdrawn: [Action<Op>], operations: [Op]) -> [Action<Op>] {
  last = operations.last() else return withdrawn
  @merged_into(@all_merged_into(withdrawn, operations[..operations.size - 1]), last)
}

// How many times the rule is asked, by `swap_past` and by `move_to_end`.
spec fn Rules.cost_of_swap_past(self, group: [Action<Op>], action: Action<Op>) -> Int {
  last = group.last() else return 0
  swapped = @swapper.swapped(last.operation, action.operation) else return 1
  1 + @cost_of_swap_past(group[..group.size - 1], Action {
    id: action.id,
    operation: swapped.later,
  })
}

spec fn Rules.cost_of_move_to_end(self, actions: [Action<Op>], chosen: [ActionId]) -> Int {
  last = actions.last() else return 0
  front = actions[..actions.size - 1]
  @cost_of_move_to_end(front, chosen)
    + if chosen.has(last.id) {
      0
    } else {
      @cost_of_swap_past(@moved_to_end(front, chosen).moved, last)
    }
}

// How many times each of the two rules is asked.
internal spec data Cost { merges: Int, swaps: Int }

// What it costs to merge new work with the restorable actions, conflicts included.
spec fn Rules.cost_of_merge_into(self, withdrawn: [Action<Op>], new: Op) -> Cost {
  decreases withdrawn.size

  first = withdrawn.first() else return Cost { merges: 0, swaps: 0 }
  if @merged(first.operation, new) is some(merged) {
    rest = @cost_of_merge_into(withdrawn[1..], merged.new)
    Cost { ..rest, merges: 1 + rest.merges }
  } else {
    rest = @cost_of_merge_into(@moved_to_end(withdrawn, [first.id]).kept, new)
    Cost {
      merges: 1 + rest.merges,
      swaps: @cost_of_move_to_end(withdrawn, [first.id]) + rest.swaps,
    }
  }
}

// What it costs to record each of these operations in turn.
internal spec fn History.cost_of_record_all(self, operations: [Op]) -> Cost {
  last = operations.last() else return Cost { merges: 0, swaps: 0 }
  front = operations[..operations.size - 1]
  so_far = @cost_of_record_all(front)
  next = @rules.cost_of_merge_into(@rules.all_merged_into(@withdrawn, front), last)
  Cost { merges: so_far.merges + next.merges, swaps: so_far.swaps + next.swaps }
}

// Whether these actions are the earlier ones, and then each of the operations under the next id.
spec fn adds_actions<Op: Owned + Copy>(
  before: [Action<Op>],
  after: [Action<Op>],
  first: ActionId,
  operations: [Op],
) -> Bool {
  after.size == before.size + operations.size
    and identical(after[..before.size], before)
    and every at, operation in operations {
      Int(after[before.size + at].id) == Int(first) + at
        and identical(after[before.size + at].operation, operation)
    }
}

// Whether this is what a history becomes when these operations are recorded, and nothing else.
internal spec fn History.has_recorded(self, before: History<State, Op>, operations: [Op]) -> Bool {
  identical(@start, before.start)
    and identical(@rules, before.rules)
    and identical(some(@state), @rules.all_applied(some(before.state), operations))
    and adds_actions(before.actions, @actions, before.next_id, operations)
    and identical(@withdrawn, @rules.all_merged_into(before.withdrawn, operations))
    and Int(@next_id) == Int(before.next_id) + operations.size
}

// Whether this is what a history becomes when these actions are withdrawn, and nothing else.
internal spec fn History.has_withdrawn(self, before: History<State, Op>, ids: [ActionId]) -> Bool {
  reordered = @rules.moved_to_end(before.actions, ids)
  identical(@start, before.start)
    and identical(@rules, before.rules)
    and @next_id == before.next_id
    and (every id in ids { has_id(before.actions, id) })
    and @rules.are_free(before.actions, ids)
    and identical(@actions, reordered.kept)
    and identical(@withdrawn, if @remembers() { reordered.moved + before.withdrawn } else { [] })
}

// A request to withdraw some actions from a history. Each of the three calls claims `gives`,
// `is_refused_with` and `costs` of its own request.
spec data Withdrawal<State: Owned + Copy, Op: Owned + Copy> {
  before: History<State, Op>,
  ids: List<ActionId>,
  dependents: Dependents,
}

spec fn Withdrawal.reordered(self) -> SpecReordered<Op> {
  @before.rules.moved_to_end(@before.actions, @ids)
}

spec fn Withdrawal.first_unknown(self) -> ActionId? {
  @ids.first_where(id => not has_id(@before.actions, id))
}

spec fn Withdrawal.is_blocked(self) -> Bool {
  @dependents is :block and not @before.rules.are_free(@before.actions, @ids)
}

// Whether the actions that would stay all apply.
spec fn Withdrawal.replays(self) -> Bool {
  @before.rules.replayed(some(@before.start), @reordered().kept) is not none
}

// Whether it succeeds, leaves this history, and withdraws these actions.
spec fn Withdrawal.gives(self, after: History<State, Op>, withdrawn: [Action<Op>]) -> Bool {
  is_allowed = @first_unknown() is none and not @is_blocked() and @replays()

  // The operations are adjusted just as the rule says.
  follows_rule =
    identical(after.actions, @reordered().kept) and identical(withdrawn, @reordered().moved)

  // Whatever the rule, no action is lost or repeated, and those before the oldest are untouched.
  loses_none = is_divided(@before.actions, after.actions, withdrawn) and in_order(withdrawn)
  spares_earlier = every id: ActionId {
    if (every chosen in @ids { id <= chosen }) { keeps_earlier(@before.actions, after.actions, id) }
  }

  // What's withdrawn is remembered ahead of the rest.
  is_remembered = not after.remembers() or identical(after.withdrawn, withdrawn + @before.withdrawn)

  is_allowed
    and follows_rule
    and loses_none
    and spares_earlier
    and is_remembered
    and @keeps_meaning(after)
}

// With a sound rule, the state lacks just the effect of what's withdrawn, and restoring that would
// lead back to the state from before.
spec fn Withdrawal.keeps_meaning(self, after: History<State, Op>) -> Bool {
  moved = @reordered().moved
  every likeness: Likeness {
    if @before.is_sound(likeness) {
      are_alike(likeness, after.rules.replayed(some(after.state), moved), some(@before.state))
        and if after.remembers() {
          after.leads_to(likeness, moved.map(action => action.id), some(@before.state))
        }
    }
  }
}

// Whether this is the first reason to refuse it that holds.
spec fn Withdrawal.is_refused_with(self, refusal: Refusal) -> Bool {
  SpecReordered { kept, moved } = @reordered()
  if @first_unknown() is some(id) {
    refusal is :unknown(named) and named == id
  } else if @is_blocked() {
    refusal is :blocked(named)
      and named == ids_except(moved, @ids)
      and are_the_others(named, moved, @ids)
  } else {
    // This never happens with a sound rule.
    refusal is :replay_failed(named, problem)
      and not @replays()
      and @before.rules.stops_at(some(@before.start), kept, named, problem)
      and every likeness: Likeness { not @before.is_sound(likeness) }
  }
}

// Whether it may call `commute` and `apply` this many times.
spec fn Withdrawal.costs(self, swaps: Int, applies: Int) -> Bool {
  if @first_unknown() is not none { return swaps == 0 and applies == 0 }
  oldest = @ids.min() else return swaps == 0 and applies == 0
  SpecReordered { kept, moved } = @reordered()

  // Each later action is swapped at most once with each that's moved. Without dependents, it's
  // exactly one swap for each chosen action with each later one that stays.
  if swaps > count_later(@before.actions, oldest) * moved.size { return false }
  if @before.rules.are_free(@before.actions, @ids)
      and swaps != count_passings(@before.actions, @ids) {
    return false
  }

  // Unless it's blocked, there's one replay of the actions that stay, which may stop short.
  if @is_blocked() {
    applies == 0
  } else if @replays() {
    applies == kept.size
  } else {
    applies <= kept.size
  }
}

// Whether these are the ids of the actions that aren't chosen, each once and oldest first.
spec fn are_the_others<Op: Owned + Copy>(
  named: [ActionId],
  actions: [Action<Op>],
  chosen: [ActionId],
) -> Bool {
  named.is_sorted() and every id: ActionId {
    named.count_of(id) == if has_id(actions, id) and not chosen.has(id) { 1 } else { 0 }
  }
}

// Some withdrawn actions and a new operation, each adjusted to run after the other.
spec data CleanMerge<Op: Owned + Copy> { withdrawn: List<Action<Op>>, new: Op }

// Merges new work with each of the actions. It's none if any of them conflicts.
spec fn Rules.merged_cleanly(self, withdrawn: [Action<Op>], new: Op) -> CleanMerge<Op>? {
  claim if result is some(clean) {
    clean.withdrawn.size == withdrawn.size
      and every at, action in withdrawn { clean.withdrawn[at].id == action.id }
  }

  last = withdrawn.last() else return CleanMerge { withdrawn: [], new }
  front = try @merged_cleanly(withdrawn[..withdrawn.size - 1], new)
  merged = try @merged(last.operation, front.new)
  CleanMerge {
    withdrawn: front.withdrawn + [Action { id: last.id, operation: merged.withdrawn }],
    new: merged.new,
  }
}

// Restorable actions in a new order, in which all of `front` run before all of `rest`.
spec data SpecGathered<Op: Owned + Copy> { front: List<Action<Op>>, rest: List<Action<Op>> }

// What it means to bring some actions to the front. Each other action is left behind if the rule
// lets all that are being moved ahead of it, and otherwise is moved too, since they need it.
spec fn Rules.moved_to_front(self, actions: [Action<Op>], wanted: [ActionId]) -> SpecGathered<Op> {
  claim result.front.size + result.rest.size == actions.size

  first = actions.first() else return SpecGathered { front: [], rest: [] }
  SpecGathered { front, rest } = @moved_to_front(actions[1..], wanted)
  if not wanted.has(first.id) and @swapped_behind(first, front) is some(passage) {
    SpecGathered { front: passage.group, rest: [passage.action] + rest }
  } else {
    SpecGathered { front: [first] + front, rest }
  }
}

// Swaps an action with each of the group after it. It's none if the rule declines any of them.
spec fn Rules.swapped_behind(self, action: Action<Op>, group: [Action<Op>]) -> Passage<Op>? {
  claim if result is some(passage) { passage.group.size == group.size }

  first = group.first() else return Passage { action, group: [] }
  swapped = try @swapper.swapped(action.operation, first.operation)
  rest = try @swapped_behind(Action { id: action.id, operation: swapped.earlier }, group[1..])
  Passage { ..rest, group: [Action { id: first.id, operation: swapped.later }] + rest.group }
}

spec type Placement<Op: Owned + Copy> = placed(List<Action<Op>>) | stuck(ActionId, ActionId)

// What it means to swap an action that runs after some others back to its place among them.
spec fn Rules.swapped_into_place(self, actions: [Action<Op>], action: Action<Op>) -> Placement<Op> {
  claim if result is :placed(all) { all.size == actions.size + 1 }

  last = actions.last() else return :placed([action])
  if last.id <= action.id { return :placed(actions + [action]) }
  swapped =
    @swapper.swapped(last.operation, action.operation) else return :stuck(action.id, last.id)
  match @swapped_into_place(actions[..actions.size - 1], Action {
    id: action.id,
    operation: swapped.later,
  }) {
    :placed(front) => :placed(front + [Action { id: last.id, operation: swapped.earlier }])
    :stuck(id, later) => :stuck(id, later)
  }
}

// The same for several actions, in turn.
spec fn Rules.swapped_all_into_place(
  self,
  actions: [Action<Op>],
  restored: [Action<Op>],
) -> Placement<Op> {
  claim if result is :placed(all) { all.size == actions.size + restored.size }

  last = restored.last() else return :placed(actions)
  match @swapped_all_into_place(actions, restored[..restored.size - 1]) {
    :placed(so_far) => @swapped_into_place(so_far, last)
    :stuck(id, later) => :stuck(id, later)
  }
}

// Whether the rule leaves both operations as they were whenever it swaps them.
spec fn Rules.never_adjusts(self) -> Bool {
  opaque
  every earlier: Op, later: Op {
    if @swapper.swapped(earlier, later) is some(swapped) {
      identical(swapped, Swapped { earlier, later })
    }
  }
}

spec fn Rules.is_blocked_by(self, earlier: Action<Op>, later: Action<Op>) -> Bool {
  earlier.id < later.id and @swapper.swapped(earlier.operation, later.operation) is none
}

// How closely two states have to agree. Maps whose keys are in different orders are only equal.
pub type Likeness = identical | equal

pub spec fn are_alike<State: Owned + Copy>(likeness: Likeness, a: State?, b: State?) -> Bool {
  identical(a, b) or (likeness is :equal and a == b)
}

// What the user's `apply` makes of a state. It's none if that fails or panics, or there's no start.
pub spec fn History.applied(self, start: State?, operation: Op) -> State? {
  @rules.applier.applied(start, operation)
}

// Whether some list of exactly this many operations leads from the history's start to a state.
pub spec fn History.can_reach(self, steps: Int, state: State) -> Bool {
  if steps <= 0 { return identical(state, @start) }
  any before: State, operation: Op {
    @can_reach(steps - 1, before) and identical(@applied(some(before), operation), some(state))
  }
}

// Whether every swap that the rule allows preserves its pair's effect. That's only asked of the
// states that a history of this length can reach, since hardly any rule holds for a List or a Map
// that's full. For equal states to do in place of identical ones, nothing may depend on how they
// differ, and `==` has to be transitive, which one that a type defines for itself might not be.
pub spec fn History.is_sound(self, likeness: Likeness) -> Bool {
  opaque
  (every steps in 0..@actions.size - 1 {
    every state: State, earlier: Op, later: Op {
      if @can_reach(steps, state) { @swap_keeps_effect(likeness, state, earlier, later) }
    }
  }) and (likeness is :identical or @respects_equality())
}

pub spec fn History.swap_keeps_effect(
  self,
  likeness: Likeness,
  state: State,
  earlier: Op,
  later: Op,
) -> Bool {
  swapped = @rules.swapper.swapped(earlier, later) else return true
  expected = @applied(@applied(some(state), earlier), later) else return true
  are_alike(
    likeness,
    @applied(@applied(some(state), swapped.later), swapped.earlier),
    some(expected),
  )
}

pub spec fn History.respects_equality(self) -> Bool { @respects_equality_for(@actions.size) }

pub spec fn History.respects_equality_for(self, length: Int) -> Bool {
  opaque
  (every steps in 0..length {
    every a: State, b: State, operation: Op {
      if @can_reach(steps, a) and @can_reach(steps, b) and a == b {
        are_alike(:equal, @applied(some(a), operation), @applied(some(b), operation))
      }
    }
  })
    and every a: State, b: State, c: State {
      if a == b and b == c { a == c }
    }
}

pub spec fn History.remembers(self) -> Bool { @rules.merger is not none }

// How many actions there would be if all were restored.
pub spec fn History.full_length(self) -> Int { @actions.size + @withdrawn.size }

// Whether every merge that the rule allows applies in both orders, and ends alike. It's asked of
// the states that the history can reach with its restorable actions and one new one.
pub spec fn History.merges_soundly(self, likeness: Likeness) -> Bool {
  opaque
  (every steps in 0..=@full_length() {
    every state: State, withdrawn: Op, new: Op {
      if @can_reach(steps, state) { @merge_keeps_effect(likeness, state, withdrawn, new) }
    }
  }) and (likeness is :identical or @respects_equality_for(@full_length() + 1))
}

pub spec fn History.merge_keeps_effect(
  self,
  likeness: Likeness,
  state: State,
  withdrawn: Op,
  new: Op,
) -> Bool {
  merged = @rules.merged(withdrawn, new) else return true
  after_withdrawn = @applied(some(state), withdrawn) else return true
  after_new = @applied(some(state), new) else return true
  expected = @applied(some(after_withdrawn), merged.new) else return false
  are_alike(likeness, @applied(some(after_new), merged.withdrawn), some(expected))
}

// Whether the restorable actions begin with these, and running them after the present state gives
// one like `goal`. As many actions could reach `goal` itself, so the rules' soundness covers it.
pub spec fn History.leads_to(self, likeness: Likeness, latest: [ActionId], goal: State?) -> Bool {
  state = goal else return false
  latest.size <= @withdrawn.size
    and (every at, id in latest { @withdrawn[at].id == id })
    and are_alike(likeness, @rules.replayed(some(@state), @withdrawn[..latest.size]), goal)
    and @can_reach(@actions.size + latest.size, state)
}

// New work as it would run after this many of the restorable actions, or none if one conflicts.
pub spec fn History.as_merged(self, count: Int, new: Op) -> Op? {
  if not (0 <= count <= @withdrawn.size) { return none }
  some((try @rules.merged_cleanly(@withdrawn[..count], new)).new)
}

// Whether a pair applies from a state, and the rule swaps it.
spec fn is_swap<State: Owned + Copy, Op: Owned + Copy>(
  state: State,
  earlier: Op,
  later: Op,
  apply: fn(edit State, Op) fails Inapplicable,
  commute: fn(Op, Op) -> Swapped<Op>?,
) -> Bool {
  after_two(state, earlier, later, apply) is not none and commute(earlier, later) is not none
}

// Whether a pair applies from a state, and the rule swaps it into one that doesn't end up equal.
spec fn is_bad_swap<State: Owned + Copy + Equal, Op: Owned + Copy>(
  state: State,
  earlier: Op,
  later: Op,
  apply: fn(edit State, Op) fails Inapplicable,
  commute: fn(Op, Op) -> Swapped<Op>?,
) -> Bool {
  after_two(state, earlier, later, apply) is some(expected)
    and commute(earlier, later) is some(swapped)
    and after_two(state, swapped.later, swapped.earlier, apply) != some(expected)
}

spec type Flaw = effect | action

// What the rule's swap of a pair changes, by the user's two comparisons. It's none if the swap is
// good, or the pair doesn't apply from this state, or the rule declines it.
spec fn flaw_in<State: Owned + Copy, Op: Owned + Copy>(
  state: State,
  earlier: Op,
  later: Op,
  apply: fn(edit State, Op) fails Inapplicable,
  commute: fn(Op, Op) -> Swapped<Op>?,
  is_same_state: fn(State, State) -> Bool,
  is_same_action: fn(Op, Op) -> Bool,
) -> Flaw? {
  expected = try after_two(state, earlier, later, apply)
  swapped = try commute(earlier, later)
  actual = after_two(state, swapped.later, swapped.earlier, apply) else return :effect
  if not is_same_state(expected, actual) { return :effect }
  if not is_same_action(earlier, swapped.earlier) { return :action }
  if not is_same_action(later, swapped.later) { return :action }
  none
}

// Whether two operations each apply from a state, and the rule merges them.
spec fn is_merge<State: Owned + Copy, Op: Owned + Copy>(
  state: State,
  withdrawn: Op,
  new: Op,
  apply: fn(edit State, Op) fails Inapplicable,
  merge: fn(Op, Op) -> Merged<Op>?,
) -> Bool {
  after_one(some(state), withdrawn, apply) is not none
    and after_one(some(state), new, apply) is not none
    and merge(withdrawn, new) is not none
}

// What the rule's merge of a pair changes, by the user's two comparisons. It's none if the merge is
// good, or there's no merge.
spec fn merge_flaw<State: Owned + Copy, Op: Owned + Copy>(
  state: State,
  withdrawn: Op,
  new: Op,
  apply: fn(edit State, Op) fails Inapplicable,
  merge: fn(Op, Op) -> Merged<Op>?,
  is_same_state: fn(State, State) -> Bool,
  is_same_action: fn(Op, Op) -> Bool,
) -> Flaw? {
  if not is_merge(state, withdrawn, new, apply, merge) { return none }
  merged = try merge(withdrawn, new)
  one = after_two(state, withdrawn, merged.new, apply) else return :effect
  other = after_two(state, new, merged.withdrawn, apply) else return :effect
  if not is_same_state(one, other) { return :effect }
  if not is_same_action(withdrawn, merged.withdrawn) { return :action }
  if not is_same_action(new, merged.new) { return :action }
  none
}

// Whether a pair applies from a state and is swapped, but swapping again doesn't give it back.
spec fn is_one_way_swap<State: Owned + Copy, Op: Owned + Copy>(
  state: State,
  earlier: Op,
  later: Op,
  apply: fn(edit State, Op) fails Inapplicable,
  commute: fn(Op, Op) -> Swapped<Op>?,
  is_exactly_same: fn(Op, Op) -> Bool,
) -> Bool {
  if after_two(state, earlier, later, apply) is none { return false }
  swapped = commute(earlier, later) else return false
  back = commute(swapped.later, swapped.earlier) else return true
  not (is_exactly_same(earlier, back.later) and is_exactly_same(later, back.earlier))
}

// Whether two operations each apply from a state and are merged, but swapping "new, then adjusted
// withdrawn" doesn't give "withdrawn, then adjusted new".
spec fn is_one_way_merge<State: Owned + Copy, Op: Owned + Copy>(
  state: State,
  withdrawn: Op,
  new: Op,
  apply: fn(edit State, Op) fails Inapplicable,
  commute: fn(Op, Op) -> Swapped<Op>?,
  merge: fn(Op, Op) -> Merged<Op>?,
  is_exactly_same: fn(Op, Op) -> Bool,
) -> Bool {
  if not is_merge(state, withdrawn, new, apply, merge) { return false }
  merged = merge(withdrawn, new) else return false
  back = commute(new, merged.withdrawn) else return true
  not (is_exactly_same(withdrawn, back.later) and is_exactly_same(merged.new, back.earlier))
}

// Whether neither is the case.
spec fn swaps_back<State: Owned + Copy, Op: Owned + Copy>(
  state: State,
  first: Op,
  second: Op,
  apply: fn(edit State, Op) fails Inapplicable,
  commute: fn(Op, Op) -> Swapped<Op>?,
  merge: fn(Op, Op) -> Merged<Op>?,
  is_exactly_same: fn(Op, Op) -> Bool,
) -> Bool {
  not is_one_way_swap(state, first, second, apply, commute, is_exactly_same)
    and not is_one_way_merge(state, first, second, apply, commute, merge, is_exactly_same)
}

spec fn after_two<State: Owned + Copy, Op: Owned + Copy>(
  state: State,
  first: Op,
  second: Op,
  apply: fn(edit State, Op) fails Inapplicable,
) -> State? {
  after_one(after_one(some(state), first, apply), second, apply)
}

// Only claims call this, so that they share nothing with `check_swaps` itself.
fn after_one<State: Owned + Copy, Op: Owned + Copy>(
  start: State?,
  operation: Op,
  apply: fn(edit State, Op) fails Inapplicable,
) -> State? {
  var state = copy try start
  apply(edit state, operation) catch _ { return none }
  some(state)
}
