// Why a sound rule keeps the meaning of a history, however many swaps a withdrawal takes.

part of unpick

// The same operation, run on two states that are alike, ends in states that are alike.
proof fn Rules.applied_alike(self, likeness: Likeness, a: State?, b: State?, operation: Op) {
  require @is_sound(likeness), are_alike(likeness, a, b)
  claim are_alike(likeness, @applied(a, operation), @applied(b, operation))
}

proof fn Rules.alike_in_turn(self, likeness: Likeness, a: State?, b: State?, c: State?) {
  require @is_sound(likeness), are_alike(likeness, a, b), are_alike(likeness, b, c)
  claim are_alike(likeness, a, c)
}

proof fn Rules.passed_keeps_state(
  self,
  likeness: Likeness,
  start: State?,
  group: [Action<Op>],
  action: Action<Op>,
) {
  spec before = @applied(@replayed(start, group), action.operation)

  require @is_sound(likeness), before is not none

  claim if @passed(group, action) is some(passage) {
    are_alike(likeness, @replayed(@applied(start, passage.action.operation), passage.group), before)
  }

  if group.last() is some(last)
      and @swapper.swapped(last.operation, action.operation) is some(swapped) {
    front = group[..group.size - 1]
    passing = Action { id: action.id, operation: swapped.later }
    middle = @applied(@replayed(start, front), swapped.later)
    prove are_alike(likeness, @applied(middle, swapped.earlier), before)
    @passed_keeps_state(likeness, start, front, passing)
    if @passed(front, passing) is some(rest) {
      reordered = @replayed(@applied(start, rest.action.operation), rest.group)
      @applied_alike(likeness, reordered, middle, swapped.earlier)
      @alike_in_turn(
        likeness,
        @applied(reordered, swapped.earlier),
        @applied(middle, swapped.earlier),
        before,
      )
    }
  }
}

proof fn Rules.split_keeps_state(
  self,
  likeness: Likeness,
  start: State,
  actions: [Action<Op>],
  chosen: ActionId,
) {
  spec split = @split(actions, chosen)
  spec after_split = @replayed(@replayed(some(start), split.kept), split.moved)

  require @is_sound(likeness), @replayed(some(start), actions) is not none

  claim are_alike(likeness, after_split, @replayed(some(start), actions))

  if actions.last() is some(last) {
    front = actions[..actions.size - 1]
    before = @split(front, chosen)
    after_kept = @replayed(some(start), before.kept)
    after_front = @replayed(after_kept, before.moved)
    @split_keeps_state(likeness, start, front, chosen)
    @applied_alike(likeness, after_front, @replayed(some(start), front), last.operation)
    @passed_keeps_state(likeness, after_kept, before.moved, last)
    prove are_alike(likeness, after_split, @applied(after_front, last.operation))
    @alike_in_turn(
      likeness,
      after_split,
      @applied(after_front, last.operation),
      @replayed(some(start), actions),
    )
  }
}

proof fn Rules.split_keeps_meaning(self, start: State, actions: [Action<Op>], chosen: ActionId) {
  spec split = @split(actions, chosen)
  spec after_kept = @replayed(some(start), split.kept)

  require @replayed(some(start), actions) is not none

  claim every likeness: Likeness {
    if @is_sound(likeness) {
      after_kept is not none
        and are_alike(likeness, @replayed(after_kept, split.moved), @replayed(some(start), actions))
    }
  }

  if @is_sound(:identical) { @split_keeps_state(:identical, start, actions, chosen) }
  if @is_sound(:equal) { @split_keeps_state(:equal, start, actions, chosen) }
  @nothing_from_nothing(split.moved)
}
