// Selective undo: a history of the user's own operations, from which any past action can be
// withdrawn while the later ones stay, and then restored.

pub module

import ./callbacks { Applier, Merger, Swapper }

part ids, rules, recording, withdrawing, restoring
part checks/applying, checks/swaps, checks/merges, checks/swapping_back

// The terms that the claims are written in. Nothing in them runs in a built program.
part terms/ids, terms/replaying, terms/recording, terms/withdrawing, terms/restoring
part terms/costs, terms/soundness, terms/checks

// The lemmas, under the same names as their terms.
part proofs/ids, proofs/replaying, proofs/recording, proofs/withdrawing, proofs/restoring
part proofs/costs, proofs/soundness

// The longer arguments.
part proofs/withdrawing_in_turn, proofs/withdrawing_soundly, proofs/restoring_soundly

// Names an action for as long as it's in its history, however its operation is adjusted. Each
// history counts from 1, so use an id only with the history that it came from.
pub type ActionId = distinct Int

pub data Action<Op: Owned + Copy> { id: ActionId, operation: Op }

// What the user's `apply` fails with when an operation makes no sense in the state it's given.
pub data Inapplicable { reason: Text }

Inapplicable is Shown {
  fn text(self) -> Text { @reason }
}

// Two neighboring operations, adjusted so that `later` runs first and `earlier` runs second. The
// fields are named for where each operation came from, so `Swapped { earlier, later }` says that
// neither needs adjusting.
pub data Swapped<Op: Owned + Copy> { earlier: Op, later: Op }

// Two operations that started from the same state, each adjusted to run after the other. As in
// `Swapped`, the fields are named for where each operation came from.
pub data Merged<Op: Owned + Copy> { withdrawn: Op, new: Op }

// Why a history refused a request about its actions.
pub type Refusal =
  | unknown(ActionId)
  // These later actions depend on what was chosen. The oldest is first.
  | blocked(List<ActionId>)
  // The rule allowed every swap, but then this action didn't apply. That's a fault in the rule.
  | replay_failed(ActionId, Inapplicable)

Refusal is Shown {
  fn text(self) -> Text {
    match self {
      :unknown(id) => "action {id} isn't in the history"
      :blocked(dependents) =>
        "later actions depend on it: {dependents.map(id => "{id}").join(", ")}"
      :replay_failed(id, problem) => "action {id} would no longer apply: {problem}"
    }
  }
}

// Why a history refused to restore some actions. It's the first of these that holds.
pub type RestoreRefusal =
  | not_restorable(ActionId)
  // They can't get ahead of these other restorable actions. The oldest is first.
  | needs(List<ActionId>)
  // The first action couldn't get past the second, on the way back to its place.
  | stuck(ActionId, ActionId)
  // This is the first action of the restored history that didn't apply.
  | replay_failed(ActionId, Inapplicable)

RestoreRefusal is Shown {
  fn text(self) -> Text {
    match self {
      :not_restorable(id) => "action {id} isn't restorable"
      :needs(others) => "other withdrawn actions are needed: {others.map(id => "{id}").join(", ")}"
      :stuck(id, later) => "action {id} can't get back past action {later}"
      :replay_failed(id, problem) => "action {id} would no longer apply: {problem}"
    }
  }
}

// Why a history refused a list: the first operation that didn't apply, counting from 0.
pub data ListRefusal { place: Int, problem: Inapplicable }

ListRefusal is Shown {
  fn text(self) -> Text { "the operation at place {@place} doesn't apply: {@problem}" }
}

pub type History<State: Owned + Copy, Op: Owned + Copy> {
  pub readonly start: State,
  pub readonly actions: List<Action<Op>>,  // The oldest is first.
  pub readonly state: State,
  // The restorable actions, as they would run after `state`. The latest withdrawal's are first.
  withdrawn: List<Action<Op>>,
  next_id: ActionId,
  rules: Rules<State, Op>,
}
  claim identical(@rules.replayed(some(@start), @actions), some(@state))
  claim in_order(@actions)
  claim every action in @actions { action.id < @next_id }

  // An action is never both present and restorable, or restorable twice.
  claim are_distinct(@withdrawn)
  claim every id: ActionId {
    if has_id(@withdrawn, id) { id < @next_id and not has_id(@actions, id) }
  }

  claim if @rules.merger is none { @withdrawn.is_empty() }

  // With the claim on `record`, this says that no id is given out twice.
  claim every method { @next_id >= old @next_id }

  // Only recording uses up an id.
  claim every method except [record, record_all] { @next_id == old @next_id }

  // A refusal changes nothing.
  claim every method {
    if fails { identical(self, old self) }
  }

  // The user's functions never change, and only trimming moves the start.
  claim every method { identical(@rules, old @rules) }
  claim every method except [trim] { identical(@start, old @start) }

// Returns an empty history. `apply` carries out one operation. `commute` is given an operation and
// the one after it, and either swaps them or returns none to say that the later needs the earlier.
pub fn History.new(
  take start: State,
  take apply: fn(edit State, Op) fails Inapplicable,
  take commute: fn(Op, Op) -> Swapped<Op>?,
) -> History<State, Op> {
  claim identical(result.start, old start) and result.actions.is_empty() and result.next_id == 1
  claim identical(result.rules, Rules {
    applier: Applier(old apply),
    swapper: Swapper(old commute),
    merger: none,
  })

  rules = Rules { applier: Applier(apply), swapper: Swapper(commute), merger: none }
  History { start, actions: [], state: start, withdrawn: [], next_id: 1, rules }
}

// Returns an empty history whose withdrawn actions can be restored. `merge` is given a withdrawn
// operation and a new one that start from the same state, and either adjusts each to run after the
// other or returns none to say that they conflict.
pub fn History.remembering(
  take start: State,
  take apply: fn(edit State, Op) fails Inapplicable,
  take commute: fn(Op, Op) -> Swapped<Op>?,
  take merge: fn(Op, Op) -> Merged<Op>?,
) -> History<State, Op> {
  claim identical(result.start, old start) and result.actions.is_empty() and result.next_id == 1
  claim result.withdrawn.is_empty()
  claim identical(result.rules, Rules {
    applier: Applier(old apply),
    swapper: Swapper(old commute),
    merger: Merger(old merge),
  })

  rules = Rules { applier: Applier(apply), swapper: Swapper(commute), merger: Merger(merge) }
  History { start, actions: [], state: start, withdrawn: [], next_id: 1, rules }
}

// Applies an operation to the state, and adds it to the history under a new id. A restorable action
// that conflicts with it is forgotten, along with the restorable actions that depend on that one.
pub fn History.record(edit self, take operation: Op) -> ignorable ActionId fails Inapplicable {
  claim fails == (@rules.applier.applied(some(old @state), old operation) is none)
  claim if fails problem {
    @rules.applier.refuses(some(old @state), old operation, problem)
  }

  claim if succeeds {
    result == old @next_id
      and @next_id == result + 1
      and identical(@actions, old @actions + [Action { id: result, operation: old operation }])
  }

  claim if succeeds {
    identical(@withdrawn, @rules.merged_into(old @withdrawn, old operation))
  }

  // With a sound merge rule, a withdrawal that doesn't conflict leads where it did, but with the
  // new work applied as merged.
  claim every likeness: Likeness, latest: List<ActionId>, goal: State? {
    if succeeds
        and (old self).merges_soundly(likeness)
        and (old self).leads_to(likeness, latest, goal)
        and (old self).as_merged(latest.size, old operation) is some(merged) {
      @leads_to(likeness, latest, @applied(goal, merged))
    }
  } by {
    (old self).record_keeps_goal(self, likeness, latest, goal, old operation)
  }

  // Without a conflict, every action stays restorable and costs one merge. That covers a history
  // with nothing to restore.
  claim if succeeds and @rules.merged_cleanly(old @withdrawn, old operation) is some(clean) {
    identical(@withdrawn, clean.withdrawn)
      and Merger.merge.calls.size == @withdrawn.size
      and Swapper.swap.calls.size == 0
  }

  spec cost = (old @rules).cost_of_merge_into(old @withdrawn, old operation)
  claim if succeeds {
    Merger.merge.calls.size == cost.merges and Swapper.swap.calls.size == cost.swaps
  }

  claim if fails {
    Merger.merge.calls.size == 0 and Swapper.swap.calls.size == 0
  }

  claim Applier.apply.calls.size == if succeeds { 1 } else { 1 + old @actions.size }

  @rules.apply_or_roll_back(edit @state, operation, @start, @actions)
  id = @next_id
  @rules.add_action(edit @actions, edit @withdrawn, edit @next_id, operation)
  id
}

// Records each of these operations in turn, as `record` does, and returns their ids. If one doesn't
// apply, none of them is recorded.
pub fn History.record_all(edit self, take operations: List<Op>) -> ignorable List<ActionId>
    fails ListRefusal {
  claim fails == (@rules.all_applied(some(old @state), old operations) is none)
  claim if fails ListRefusal { place, problem } {
    0 <= place < old operations.size
      and @rules.applier.refuses(
        @rules.all_applied(some(old @state), (old operations)[..place]),
        (old operations)[place],
        problem,
      )
  }

  claim if succeeds {
    @has_recorded(old self, old operations)
      and result == @actions[old @actions.size..].map(action => action.id)
  }

  // A list that's accepted costs what its separate records would, and no replay.
  spec cost = (old self).cost_of_record_all(old operations)
  claim if succeeds {
    Applier.apply.calls.size == old operations.size
      and Merger.merge.calls.size == cost.merges
      and Swapper.swap.calls.size == cost.swaps
  }

  // A refusal tries nothing further, merges nothing, and costs one replay.
  claim if fails ListRefusal { place, .. } {
    Applier.apply.calls.size == place + 1 + old @actions.size
      and Merger.merge.calls.size == 0
      and Swapper.swap.calls.size == 0
  }

  // A merge can't be taken back, so there's none until every operation has applied. Until then only
  // the state has changed, so rolling that back undoes the whole list.
  for place, operation in operations {
    invariant identical(@rules.all_applied(some(old @state), operations[..place]), some(@state))

    @rules.apply_or_roll_back(edit @state, operation, @start, @actions) catch problem {
      fail ListRefusal { place, problem }
    }
  }

  var ids = List<ActionId>()
  for place, operation in take operations {
    // All but the state is as if the operations so far had been recorded.
    invariant adds_actions(old @actions, @actions, old @next_id, (old operations)[..place])
    invariant identical(
      @withdrawn,
      @rules.all_merged_into(old @withdrawn, (old operations)[..place]),
    )
    invariant identical(
      @rules.replayed(some(@start), @actions),
      @rules.all_applied(some(old @state), (old operations)[..place]),
    )

    // They've cost what their separate records would.
    invariant Merger.merge.calls.size
      == (old self).cost_of_record_all((old operations)[..place]).merges
    invariant Swapper.swap.calls.size
      == (old self).cost_of_record_all((old operations)[..place]).swaps

    ids.push(@next_id)
    @rules.add_action(edit @actions, edit @withdrawn, edit @next_id, operation)
  }

  ids
}

// Returns an action's operation, or none if the action isn't in the history.
pub fn History.get(self, id: ActionId) -> read Op? {
  claim (result is not none) == has_id(@actions, id)
  claim every action in @actions {
    if action.id == id { identical(result, some(action.operation)) }
  }

  @actions[try @position(id)].operation
}

// Returns the later actions that block this one, directly or through one another, oldest first.
pub fn History.dependents(self, id: ActionId) -> List<ActionId> fails Refusal {
  claim if has_id(@actions, id) { succeeds } else { fails :unknown(named) and named == id }

  spec moving = @rules.moved_to_end(@actions, [id]).moved
  claim if succeeds {
    result == ids_except(moving, [id]) and result == moving[1..].map(action => action.id)
  }

  // Whatever the rule, only later actions are named, each once and in order.
  claim if succeeds {
    every j, named in result {
      named > id and has_id(@actions, named) and every i in 0..j { result[i] < named }
    }
  }

  // If the rule never adjusts anything, an action is named exactly when the rule won't swap it with
  // this one, or with one that's named before it.
  claim if succeeds and @rules.never_adjusts() {
    every later in @actions {
      result.has(later.id) == any earlier in @actions {
        (earlier.id == id or result.has(earlier.id)) and @rules.is_blocked_by(earlier, later)
      }
    }
  }

  // Each later action is swapped at most once with this one and each dependent. Nothing is
  // replayed.
  claim if succeeds {
    Swapper.swap.calls.size <= count_later(@actions, id) * (1 + result.size)
  } else {
    Swapper.swap.calls.size == 0
  }

  claim Applier.apply.calls.size == 0

  at = @position(id) else fail :unknown(id)
  proof if @rules.never_adjusts() { @rules.move_to_end_unadjusted(@actions, [id]) }
  Reordered { moved, .. } = @reordered_from(at, [id])
  proof ids_except_first(moved, id)
  prove every other: ActionId {
    has_id(moved, other) == (other == id or moved[1..].map(action => action.id).has(other))
  }

  other_ids(moved, [id])
}

// Withdraws an action that nothing depends on, and adjusts the later ones. Returns its operation as
// it was when it reached the end, so recording that straight away redoes it.
pub fn History.withdraw(edit self, id: ActionId) -> ignorable Op fails Refusal {
  spec withdrawal = Withdrawal { before: old self, ids: [id], dependents: :block }
  claim if succeeds { withdrawal.gives(self, [Action { id, operation: result }]) }
  claim if fails refusal { withdrawal.is_refused_with(refusal) }
  claim withdrawal.costs(Swapper.swap.calls.size, Merger.merge.calls.size, Applier.apply.calls.size)

  // It's blocked by just the actions that `dependents` names.
  claim if fails :blocked(named) { named.size > 0 and named == (old self).dependents(id) }
  claim if succeeds { (old self).dependents(id) == [] }

  // For one action, the cost comes to one swap for each later action.
  claim if succeeds { Swapper.swap.calls.size == count_later(old @actions, id) }

  proof @choosing_one(id)
  @withdraw_chosen([id], :block)[0].operation
}

// Withdraws an action along with the ones that `dependents` names. Returns them oldest first, as
// they were when they reached the end, so recording their operations straight away redoes them.
pub fn History.withdraw_with_dependents(edit self, id: ActionId) -> ignorable List<Action<Op>>
    fails Refusal {
  spec withdrawal = Withdrawal { before: old self, ids: [id], dependents: :go_too }
  claim if succeeds { withdrawal.gives(self, result) }
  claim if fails refusal { withdrawal.is_refused_with(refusal) }
  claim withdrawal.costs(Swapper.swap.calls.size, Merger.merge.calls.size, Applier.apply.calls.size)

  // The others that go are just those that `dependents` names.
  claim if succeeds {
    result[0].id == id and (old self).dependents(id) == result[1..].map(action => action.id)
  }

  proof @choosing_one(id)
  @withdraw_chosen([id], :go_too)
}

// Withdraws all of these actions with one replay, or none of them. Returns them oldest first, as
// they were when they reached the end.
pub fn History.withdraw_all(edit self, ids: [ActionId]) -> ignorable List<Action<Op>>
    fails Refusal {
  spec withdrawal = Withdrawal { before: old self, ids, dependents: :block }
  claim if succeeds { withdrawal.gives(self, result) }
  claim if fails refusal { withdrawal.is_refused_with(refusal) }
  claim withdrawal.costs(Swapper.swap.calls.size, Merger.merge.calls.size, Applier.apply.calls.size)

  // Just these actions go.
  claim if ids.is_empty() { identical(self, old self) }
  claim if succeeds {
    every id: ActionId { has_id(result, id) == ids.has(id) }
  }

  // If the rule never adjusts anything, another action is named exactly when the rule won't swap it
  // with one of these, or with one that's named before it.
  claim if fails :blocked(named) and @rules.never_adjusts() {
    every later in @actions {
      named.has(later.id)
        == (not ids.has(later.id) and any earlier in @actions {
          (ids.has(earlier.id) or named.has(earlier.id)) and @rules.is_blocked_by(earlier, later)
        })
    }
  } by {
    @rules.move_to_end_unadjusted(@actions, ids)
  }

  proof @rules.move_to_end_keeps_ids(@actions, ids)
  @withdraw_chosen(ids, :block)
}

// Returns the ids of the withdrawn actions that are still remembered, oldest first.
pub fn History.restorable(self) -> List<ActionId> {
  claim result.is_sorted() and result.size == @withdrawn.size
  claim every id: ActionId { result.has(id) == has_id(@withdrawn, id) }

  @withdrawn.map(action => action.id).sorted()
}

// Brings back all of these withdrawn actions, or none. Each keeps its id, and is swapped back to
// its place in the order of ids.
pub fn History.restore(edit self, ids: [ActionId]) fails RestoreRefusal {
  claim if ids.is_empty() { identical(self, old self) }

  // Just these actions come back, and all the others stay restorable.
  claim if succeeds {
    every id: ActionId {
      has_id(@actions, id) == (has_id(old @actions, id) or ids.has(id))
        and has_id(@withdrawn, id) == (has_id(old @withdrawn, id) and not ids.has(id))
    }
  }

  // It's refused for the first reason that holds.
  spec gathered = (old @rules).moved_to_front(old @withdrawn, ids)
  spec are_known = every id in ids { has_id(old @withdrawn, id) }
  spec are_enough = every action in gathered.front { ids.has(action.id) }
  claim (fails :not_restorable(_)) == not are_known
  claim if fails :not_restorable(named) {
    ids.first_where(id => not has_id(old @withdrawn, id)) == some(named)
  }

  claim (fails :needs(_)) == (are_known and not are_enough)
  claim if fails :needs(named) { are_the_others(named, gathered.front, ids) }

  // Otherwise the operations are adjusted just as the rule says.
  claim if are_known and are_enough {
    match @rules.swapped_all_into_place(old @actions, gathered.front) {
      :stuck(id, later) => fails :stuck(named, other) and named == id and other == later
      :placed(all) => if @rules.replayed(some(@start), all) is none {
        fails :replay_failed(named, problem) and @rules.stops_at(some(@start), all, named, problem)
      } else {
        succeeds and identical(@actions, all) and identical(@withdrawn, gathered.rest)
      }
    }
  }

  // With a sound rule, restoring a whole withdrawal gives the state that it led to.
  claim every likeness: Likeness, latest: List<ActionId>, goal: State? {
    if succeeds
        and @is_sound(likeness)
        and (old self).leads_to(likeness, latest, goal)
        and (every id: ActionId { ids.has(id) == latest.has(id) }) {
      are_alike(likeness, some(@state), goal)
    }
  } by {
    @restore_meets_goal(old self, likeness, latest, goal, ids)
  }

  // It costs one replay. One action that needs no other is swapped at most once with each other
  // restorable action, and each later action.
  claim Applier.apply.calls.size <= old @actions.size + gathered.front.size
  claim if succeeds and ids.size > 0 { Applier.apply.calls.size == @actions.size }
  claim Merger.merge.calls.size == 0
  claim if gathered.front is [only] {
    Swapper.swap.calls.size <= old @withdrawn.size - 1 + count_later(old @actions, only.id)
  }

  proof @rules.move_to_front_of_none(@withdrawn, ids)
  if ids.is_empty() { return }
  known = Set.of(@withdrawn.map(action => action.id))
  if ids.first_where(id => not known.has(id)) is some(id) { fail :not_restorable(id) }

  proof @rules.move_to_front_keeps_ids(@withdrawn, ids)
  Gathered { front, rest } = @rules.move_to_front(@withdrawn, ids)
  var needed = other_ids(front, ids)
  needed.sort()
  prove if needed.first() is some(id) {
    needed.count_of(id) > 0 and has_id(front, id) and not ids.has(id)
  }

  if not needed.is_empty() { fail :needs(needed) }

  prove every id: ActionId { has_id(front, id) == ids.has(id) }
  prove every id: ActionId {
    has_id(rest, id) == (has_id(@withdrawn, id) and not ids.has(id))
  }

  proof @rules.swap_all_into_place_keeps_order(@actions, front)
  actions = @rules.swap_all_into_place(@actions, front)
  prove every id: ActionId { has_id(actions, id) == (has_id(@actions, id) or ids.has(id)) }
  prove every id: ActionId {
    if has_id(actions, id) { id < @next_id }
  }

  prove every action in actions { has_id(actions, action.id) and action.id < @next_id }

  var state = @start
  @rules.replay(edit state, actions) catch stop { fail :replay_failed(stop.id, stop.problem) }

  @actions = actions
  @state = state
  @withdrawn = rest
}

// Forgets every restorable action, for good.
pub fn History.forget_restorable(edit self) {
  claim @withdrawn.is_empty() and identical(@actions, old @actions)

  @withdrawn = []
}

// Makes all but the newest `keep` actions part of the start. Their effects stay, but they can't be
// withdrawn any more, and no longer cost memory or time in a replay.
pub fn History.trim(edit self, keep: Size) {
  claim identical(@state, old @state) and identical(@actions, (old @actions).last_items(keep))
  claim identical(
    some(@start),
    @rules.replayed(some(old @start), (old @actions)[..old @actions.size - @actions.size]),
  )

  claim identical(@withdrawn, old @withdrawn)
  claim Swapper.swap.calls.size == 0
    and Applier.apply.calls.size == old @actions.size - @actions.size

  count = max(@actions.size - keep, 0)
  proof @rules.replay_in_two(some(@start), @actions[..count], @actions[count..])
  @rules.replay_again(edit @start, @actions[..count])
  @actions.remove_range(0, count)
}

// What the actions that depend on the chosen ones do in a withdrawal.
type Dependents = block | go_too

// Carries out all three kinds of withdrawal. `Withdrawal` defines what they promise.
fn History.withdraw_chosen(edit self, ids: [ActionId], dependents: Dependents) -> List<Action<Op>>
    fails Refusal {
  spec withdrawal = Withdrawal { before: old self, ids, dependents }
  claim if succeeds { withdrawal.gives(self, result) }
  claim if fails refusal { withdrawal.is_refused_with(refusal) }
  claim withdrawal.costs(Swapper.swap.calls.size, Merger.merge.calls.size, Applier.apply.calls.size)
  claim if ids.is_empty() { identical(self, old self) }

  proof @move_to_end_keeps_meaning(ids)
  proof @rules.move_to_end_keeps_ids(@actions, ids)
  proof @rules.swaps_without_dependents(@actions, ids)
  proof distinct_if_in_order(@actions)
  if ids.is_empty() {
    proof @rules.move_to_end_of_none(@actions, ids)
    proof withdrawal.meaning_is_kept(self)
    return []
  }

  oldest = @oldest_position(ids)
  Reordered { kept, moved } = @reordered_from(oldest, ids)

  // An action that was moved alone is a chosen one, so there's nothing to look for.
  if dependents is :block and moved.size > 1 {
    proof ids_except_in_order(moved, ids)
    others = other_ids(moved, ids)
    prove if others.first() is some(id) {
      others.count_of(id) > 0 and has_id(moved, id) and not ids.has(id)
    }

    if not others.is_empty() { fail :blocked(others) }
  }

  prove not withdrawal.is_blocked()
  @replace_from(oldest, kept)
  @remember(moved)

  // A sound rule's swaps have kept the history's meaning.
  proof withdrawal.meaning_is_kept(self)
  moved
}

// Works out the order that would bring some actions to the end, given the oldest's position.
fn History.reordered_from(self, at: Int, ids: [ActionId]) -> Reordered<Op> {
  proved require 0 <= at < @actions.size
  proved require ids.has(@actions[at].id) and every id in ids { @actions[at].id <= id }
  claim identical(@rules.moved_to_end(@actions, ids), SpecReordered {
    kept: @actions[..at] + result.kept,
    moved: result.moved,
  })

  claim in_order(result.kept) and in_order(result.moved)
  claim is_divided(@actions[at..], result.kept, result.moved)
  claim every action in result.kept { @actions[at].id < action.id < @next_id }
  claim every action in result.kept { has_id(@actions, action.id) }
  claim if succeeds {
    Swapper.swap.calls.size == @rules.cost_of_move_to_end(@actions, ids)
  }

  claim Swapper.swap.calls.size <= count_later(@actions, @actions[at].id) * result.moved.size

  // Only the actions from `at` on take part, and none of them is there twice.
  proof count_after_position(@actions, at)
  proof @rules.move_to_end_skips_earlier(@actions, ids, at)
  proof distinct_if_in_order(@actions[at..])
  @rules.move_to_end(@actions[at..], ids)
}

// Replaces the actions from a position on. The replay comes first, so a failure changes nothing.
fn History.replace_from(edit self, at: Int, take later: List<Action<Op>>) fails Refusal {
  proved require 0 <= at < @actions.size
  proved require in_order(later)
  proved require every action in later { @actions[at].id < action.id < @next_id }
  proved require every action in later { has_id(@actions, action.id) }
  claim if succeeds { identical(@actions, (old @actions)[..at] + old later) }
  claim fails == (@rules.replayed(some(@start), (old @actions)[..at] + old later) is none)
  claim if fails {
    fails :replay_failed(id, problem)
      and @rules.stops_at(some(@start), (old @actions)[..at] + old later, id, problem)
  }

  claim identical(@withdrawn, old @withdrawn)

  proof @rules.replay_in_two(some(@start), @actions[..at], later)
  proof @rules.nothing_from_nothing(later)
  proof @rules.stops_in_either(some(@start), @actions[..at], later)
  var state = copy @start
  {
    @rules.replay(edit state, @actions[..at])
    @rules.replay(edit state, later)
  } catch stop {
    fail :replay_failed(stop.id, stop.problem)
  }

  @actions.truncate(at)
  @actions.append(later)
  @state = state
}

// The actions that have just been withdrawn led to the state that the other restorable ones start
// from, so nothing needs adjusting.
fn History.remember(edit self, latest: [Action<Op>]) {
  proved require in_order(latest)
  proved require every id: ActionId {
    if has_id(latest, id) {
      id < @next_id and not (has_id(@actions, id) or has_id(@withdrawn, id))
    }
  }

  claim if @remembers() { identical(@withdrawn, latest + old @withdrawn) }

  if @rules.merger is not none { @withdrawn.replace_range(0, 0, latest) }
}

// Fails with the first of these ids that isn't in the history.
fn History.oldest_position(self, ids: [ActionId]) -> Int fails Refusal {
  proved require ids.size > 0
  claim if ids.first_where(id => not has_id(@actions, id)) is some(first) {
    fails :unknown(named) and named == first
  } else {
    succeeds and 0 <= result < @actions.size and ids.min() == some(@actions[result].id)
  }

  var oldest = @actions.size
  for count, id in ids {
    // The ids so far are in the history, and `oldest` is the position of the least.
    invariant 0 <= oldest <= @actions.size
    invariant if count > 0 { oldest < @actions.size and ids.has(@actions[oldest].id) }
    invariant every seen in ids[..count] { has_id(@actions, seen) and @actions[oldest].id <= seen }

    at = @position(id) else fail :unknown(id)
    oldest = min(oldest, at)
  }

  oldest
}

fn History.position(self, id: ActionId) -> Int? {
  claim (result is not none) == has_id(@actions, id)
  claim if result is some(at) { 0 <= at < @actions.size and @actions[at].id == id }
  claim if result is some(at) { count_later(@actions, id) == @actions.size - 1 - at }

  at = @actions.partition_point(action => action.id < id)
  proof if at < @actions.size { count_after_position(@actions, at) }
  if at < @actions.size and @actions[at].id == id { at } else { none }
}
