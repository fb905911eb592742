part of unpick

proof fn Rules.replay_in_two(self, start: State?, first: [Action<Op>], second: [Action<Op>]) {
  claim identical(@replayed(start, first + second), @replayed(@replayed(start, first), second))

  if second.size > 0 { @replay_in_two(start, first, second[..second.size - 1]) }
}

proof fn Rules.failure_is_final(self, start: State?, actions: [Action<Op>], count: Int) {
  require 0 <= count <= actions.size
  claim if @replayed(start, actions[..count]) is none { @replayed(start, actions) is none }

  if count < actions.size { @failure_is_final(start, actions[..actions.size - 1], count) }
}
