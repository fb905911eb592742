// Terms for what the four checks look for. They share no code with checks/.

part of unpick

// Whether a pair applies from a state, and the rule swaps it.
spec fn is_swap<State: Owned + Copy, Op: Owned + Copy>(
  state: State,
  earlier: Op,
  later: Op,
  apply: fn(edit State, Op) fails Inapplicable,
  commute: fn(Op, Op) -> Swapped<Op>?,
) -> Bool {
  after_two(state, earlier, later, apply) is not none and commute(earlier, later) is not none
}

// Whether a pair applies from a state, and the rule swaps it into one that doesn't end up equal.
spec fn is_bad_swap<State: Owned + Copy + Equal, Op: Owned + Copy>(
  state: State,
  earlier: Op,
  later: Op,
  apply: fn(edit State, Op) fails Inapplicable,
  commute: fn(Op, Op) -> Swapped<Op>?,
) -> Bool {
  after_two(state, earlier, later, apply) is some(expected)
    and commute(earlier, later) is some(swapped)
    and after_two(state, swapped.later, swapped.earlier, apply) != some(expected)
}

spec type Flaw = effect | action

// What the rule's swap of a pair changes, by the user's two comparisons. It's none if the swap is
// good, or the pair doesn't apply from this state, or the rule declines it.
spec fn flaw_in<State: Owned + Copy, Op: Owned + Copy>(
  state: State,
  earlier: Op,
  later: Op,
  apply: fn(edit State, Op) fails Inapplicable,
  commute: fn(Op, Op) -> Swapped<Op>?,
  is_same_state: fn(State, State) -> Bool,
  is_same_action: fn(Op, Op) -> Bool,
) -> Flaw? {
  expected = try after_two(state, earlier, later, apply)
  swapped = try commute(earlier, later)
  actual = after_two(state, swapped.later, swapped.earlier, apply) else return :effect
  if not is_same_state(expected, actual) { return :effect }
  if not is_same_action(earlier, swapped.earlier) { return :action }
  if not is_same_action(later, swapped.later) { return :action }
  none
}

// Whether two operations each apply from a state, and the rule merges them.
spec fn is_merge<State: Owned + Copy, Op: Owned + Copy>(
  state: State,
  withdrawn: Op,
  new: Op,
  apply: fn(edit State, Op) fails Inapplicable,
  merge: fn(Op, Op) -> Merged<Op>?,
) -> Bool {
  after_one(some(state), withdrawn, apply) is not none
    and after_one(some(state), new, apply) is not none
    and merge(withdrawn, new) is not none
}

// What the rule's merge of a pair changes, by the user's two comparisons. It's none if the merge is
// good, or there's no merge.
spec fn merge_flaw<State: Owned + Copy, Op: Owned + Copy>(
  state: State,
  withdrawn: Op,
  new: Op,
  apply: fn(edit State, Op) fails Inapplicable,
  merge: fn(Op, Op) -> Merged<Op>?,
  is_same_state: fn(State, State) -> Bool,
  is_same_action: fn(Op, Op) -> Bool,
) -> Flaw? {
  if not is_merge(state, withdrawn, new, apply, merge) { return none }
  merged = try merge(withdrawn, new)
  one = after_two(state, withdrawn, merged.new, apply) else return :effect
  other = after_two(state, new, merged.withdrawn, apply) else return :effect
  if not is_same_state(one, other) { return :effect }
  if not is_same_action(withdrawn, merged.withdrawn) { return :action }
  if not is_same_action(new, merged.new) { return :action }
  none
}

// Whether a pair applies from a state and is swapped, but swapping again doesn't give it back.
spec fn is_one_way_swap<State: Owned + Copy, Op: Owned + Copy>(
  state: State,
  earlier: Op,
  later: Op,
  apply: fn(edit State, Op) fails Inapplicable,
  commute: fn(Op, Op) -> Swapped<Op>?,
  is_exactly_same: fn(Op, Op) -> Bool,
) -> Bool {
  if after_two(state, earlier, later, apply) is none { return false }
  swapped = commute(earlier, later) else return false
  back = commute(swapped.later, swapped.earlier) else return true
  not (is_exactly_same(earlier, back.later) and is_exactly_same(later, back.earlier))
}

// Whether two operations each apply from a state and are merged, but swapping "new, then adjusted
// withdrawn" doesn't give "withdrawn, then adjusted new".
spec fn is_one_way_merge<State: Owned + Copy, Op: Owned + Copy>(
  state: State,
  withdrawn: Op,
  new: Op,
  apply: fn(edit State, Op) fails Inapplicable,
  commute: fn(Op, Op) -> Swapped<Op>?,
  merge: fn(Op, Op) -> Merged<Op>?,
  is_exactly_same: fn(Op, Op) -> Bool,
) -> Bool {
  if not is_merge(state, withdrawn, new, apply, merge) { return false }
  merged = merge(withdrawn, new) else return false
  back = commute(new, merged.withdrawn) else return true
  not (is_exactly_same(withdrawn, back.later) and is_exactly_same(merged.new, back.earlier))
}

// Whether neither is the case.
spec fn swaps_back<State: Owned + Copy, Op: Owned + Copy>(
  state: State,
  first: Op,
  second: Op,
  apply: fn(edit State, Op) fails Inapplicable,
  commute: fn(Op, Op) -> Swapped<Op>?,
  merge: fn(Op, Op) -> Merged<Op>?,
  is_exactly_same: fn(Op, Op) -> Bool,
) -> Bool {
  not is_one_way_swap(state, first, second, apply, commute, is_exactly_same)
    and not is_one_way_merge(state, first, second, apply, commute, merge, is_exactly_same)
}

spec fn after_two<State: Owned + Copy, Op: Owned + Copy>(
  state: State,
  first: Op,
  second: Op,
  apply: fn(edit State, Op) fails Inapplicable,
) -> State? {
  after_one(after_one(some(state), first, apply), second, apply)
}

// Only claims call this, so that they share nothing with `check_swaps` itself.
fn after_one<State: Owned + Copy, Op: Owned + Copy>(
  start: State?,
  operation: Op,
  apply: fn(edit State, Op) fails Inapplicable,
) -> State? {
  var state = copy try start
  apply(edit state, operation) catch _ { return none }
  some(state)
}
