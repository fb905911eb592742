// Why a sound rule keeps the meaning of a history, however many swaps a withdrawal takes.

part of unpick

proof fn Rules.passed_keeps_state(self, start: State?, group: [Action<Op>], action: Action<Op>) {
  spec before = @applied(@replayed(start, group), action.operation)

  require @is_sound(), before is not none

  claim if @passed(group, action) is some(passage) {
    identical(@replayed(@applied(start, passage.action.operation), passage.group), before)
  }

  if group.last() is some(last)
      and @swapper.swapped(last.operation, action.operation) is some(swapped) {
    @passed_keeps_state(start, group[..group.size - 1], Action {
      id: action.id,
      operation: swapped.later,
    })
  }
}

proof fn Rules.split_keeps_state(self, start: State, actions: [Action<Op>], chosen: ActionId) {
  spec split = @split(actions, chosen)
  spec after_kept = @replayed(some(start), split.kept)

  require @is_sound(), @replayed(some(start), actions) is not none

  claim identical(@replayed(after_kept, split.moved), @replayed(some(start), actions))
  claim after_kept is not none

  if actions.last() is some(last) {
    before = @split(actions[..actions.size - 1], chosen)
    @split_keeps_state(start, actions[..actions.size - 1], chosen)
    @passed_keeps_state(@replayed(some(start), before.kept), before.moved, last)
  }

  @nothing_from_nothing(split.moved)
}
