// Lemmas about replaying.

part of unpick

proof fn Rules.replay_in_two(self, start: State?, first: [Action<Op>], second: [Action<Op>]) {
  claim identical(@replayed(start, first + second), @replayed(@replayed(start, first), second))

  if second.size > 0 { @replay_in_two(start, first, second[..second.size - 1]) }
}

proof fn Rules.stops_in_either(self, start: State?, first: [Action<Op>], second: [Action<Op>]) {
  claim every id: ActionId, problem: Inapplicable {
    if @stops_at(start, first, id, problem)
        or @stops_at(@replayed(start, first), second, id, problem) {
      @stops_at(start, first + second, id, problem)
    }
  }

  // An action of `second` meets the same state, whether the two are replayed together or in turn.
  both = first + second
  prove every at in 0..second.size {
    identical(both[first.size + at], second[at])
      and identical(
        @replayed(start, both[..first.size + at]),
        @replayed(@replayed(start, first), second[..at]),
      )
  }
}

proof fn Rules.nothing_from_nothing(self, actions: [Action<Op>]) {
  claim @replayed(none, actions) is none
}
