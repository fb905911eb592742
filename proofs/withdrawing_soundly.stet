// Why a sound rule keeps the meaning of a history, however many swaps a withdrawal takes.

part of unpick

proof fn History.swap_past_keeps_state(
  self,
  likeness: Likeness,
  steps: Int,
  start: State?,
  group: [Action<Op>],
  action: Action<Op>,
) {
  spec expected = @applied(@rules.replayed(start, group), action.operation)

  require @is_sound(likeness), @can_end(steps, start), steps + group.size < @actions.size
  require expected is not none

  claim if @rules.swapped_past(group, action) is some(passage) {
    are_alike(
      likeness,
      @rules.replayed(@applied(start, passage.action.operation), passage.group),
      expected,
    )
  }

  last = group.last() else return
  swapped = @rules.swapper.swapped(last.operation, action.operation) else return
  front = group[..group.size - 1]
  passing = Action { id: action.id, operation: swapped.later }
  rest = @rules.swapped_past(front, passing) else return

  // The first swap is sound.
  after_front = @rules.replayed(start, front)
  @replayed_can_end(steps, start, front)
  prove after_front is some(state)
    and @swap_keeps_effect(likeness, state, last.operation, action.operation)

  // The states on the way are reachable too, so the rule's soundness covers them.
  middle = @applied(after_front, swapped.later)
  after_action = @applied(start, rest.action.operation)
  @applied_can_end(steps + front.size, after_front, swapped.later)
  @applied_can_end(steps, start, rest.action.operation)
  @replayed_can_end(steps + 1, after_action, rest.group)

  // The other swaps keep the state, and the member that was passed first runs after them.
  @swap_past_keeps_state(likeness, steps, start, front, passing)
  @applied_alike(
    likeness,
    steps + group.size,
    @rules.replayed(after_action, rest.group),
    middle,
    swapped.earlier,
    expected,
  )
}

proof fn History.move_to_end_keeps_state(
  self,
  likeness: Likeness,
  actions: [Action<Op>],
  chosen: [ActionId],
) {
  spec reordered = @rules.moved_to_end(actions, chosen)
  spec expected = @rules.replayed(some(@start), actions)
  spec actual = @rules.replayed(@rules.replayed(some(@start), reordered.kept), reordered.moved)

  require @is_sound(likeness), actions.size <= @actions.size, expected is not none

  claim are_alike(likeness, actual, expected)

  last = actions.last() else return
  front = actions[..actions.size - 1]
  before = @rules.moved_to_end(front, chosen)
  after_kept = @rules.replayed(some(@start), before.kept)
  after_moved = @rules.replayed(after_kept, before.moved)

  // Each of those states is reachable.
  @replayed_can_end(0, some(@start), front)
  @replayed_can_end(0, some(@start), before.kept)
  @replayed_can_end(before.kept.size, after_kept, before.moved)

  // The last action still means the same after the others have been reordered.
  @move_to_end_keeps_state(likeness, front, chosen)
  @applied_alike(
    likeness,
    front.size,
    after_moved,
    @rules.replayed(some(@start), front),
    last.operation,
    expected,
  )

  // It either stays there, or passes those that are being moved.
  @swap_past_keeps_state(likeness, before.kept.size, after_kept, before.moved, last)

  // This is where `==` has to be transitive.
  @alike_in_turn(likeness, actual, @applied(after_moved, last.operation), expected)
}

proof fn History.move_to_end_keeps_meaning(self, chosen: [ActionId]) {
  spec reordered = @rules.moved_to_end(@actions, chosen)
  spec after_kept = @rules.replayed(some(@start), reordered.kept)

  claim every likeness: Likeness {
    if @is_sound(likeness) {
      after_kept is not none
        and are_alike(likeness, @rules.replayed(after_kept, reordered.moved), some(@state))
    }
  }

  if @is_sound(:identical) { @move_to_end_keeps_state(:identical, @actions, chosen) }
  if @is_sound(:equal) { @move_to_end_keeps_state(:equal, @actions, chosen) }
  @rules.nothing_from_nothing(reordered.moved)
}

proof fn History.withdrawal_leads_back(
  self,
  after: History<State, Op>,
  likeness: Likeness,
  chosen: [ActionId],
  latest: [ActionId],
) {
  spec reordered = @rules.moved_to_end(@actions, chosen)

  require @is_sound(likeness), identical(@start, after.start), identical(@rules, after.rules)
  require identical(after.actions, reordered.kept),
    identical(after.withdrawn, reordered.moved + @withdrawn)
  require latest.size == reordered.moved.size,
    every at, id in latest { reordered.moved[at].id == id }

  claim after.leads_to(likeness, latest, some(@state))

  @move_to_end_keeps_meaning(chosen)
  @replayed_can_end(0, some(@start), @actions)
  @reaches_the_same(after, @actions.size, @state)
  prove identical(after.withdrawn[..latest.size], reordered.moved)
}

proof fn Withdrawal.meaning_is_kept(self, after: History<State, Op>) {
  spec moved = @reordered().moved

  require identical(after.start, @before.start), identical(after.rules, @before.rules)
  require identical(after.actions, @reordered().kept)
  require if after.remembers() { identical(after.withdrawn, moved + @before.withdrawn) }

  claim @keeps_meaning(after)

  @before.move_to_end_keeps_meaning(@ids)
  latest = moved.map(action => action.id)
  if not after.remembers() { return }
  if @before.is_sound(:identical) {
    @before.withdrawal_leads_back(after, :identical, @ids, latest)
  }

  if @before.is_sound(:equal) { @before.withdrawal_leads_back(after, :equal, @ids, latest) }
}
