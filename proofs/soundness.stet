// Lemmas about the states that a history can reach, and about states that are alike.

part of unpick

// Whether a replay of this many operations could end like this. Any replay might fail.
spec fn History.can_end(self, steps: Int, outcome: State?) -> Bool {
  steps >= 0 and if outcome is some(state) { @can_reach(steps, state) }
}

proof fn History.applied_can_end(self, steps: Int, start: State?, operation: Op) {
  require @can_end(steps, start)
  claim @can_end(steps + 1, @applied(start, operation))

  before = start else return
  after = @applied(some(before), operation) else return
  prove any earlier: State, step: Op {
    @can_reach(steps, earlier) and identical(@applied(some(earlier), step), some(after))
  }
}

proof fn History.replayed_can_end(self, steps: Int, start: State?, actions: [Action<Op>]) {
  require @can_end(steps, start)
  claim @can_end(steps + actions.size, @rules.replayed(start, actions))

  if actions.last() is some(last) {
    front = actions[..actions.size - 1]
    @replayed_can_end(steps, start, front)
  }
}

proof fn History.reaches_the_same(self, other: History<State, Op>, steps: Int, state: State) {
  require identical(@start, other.start), identical(@rules, other.rules), @can_reach(steps, state)
  claim other.can_reach(steps, state)

  if steps <= 0 { return }
  prove every before: State, operation: Op {
    if @can_reach(steps - 1, before) and identical(@applied(some(before), operation), some(state)) {
      other.can_reach(steps, state)
    }
  } by {
    @reaches_the_same(other, steps - 1, before)
  }
}

// If `a` is like `b`, and an operation takes `b` to something like `goal`, it takes `a` there too.
proof fn History.applied_alike(
  self,
  likeness: Likeness,
  steps: Int,
  a: State?,
  b: State?,
  operation: Op,
  goal: State?,
) {
  require @is_sound(likeness), steps < @actions.size, @can_end(steps, a), @can_end(steps, b)
  require are_alike(likeness, a, b), are_alike(likeness, @applied(b, operation), goal)
  claim are_alike(likeness, @applied(a, operation), goal)

  prove are_alike(likeness, @applied(a, operation), @applied(b, operation))
}

proof fn History.merged_alike(
  self,
  likeness: Likeness,
  steps: Int,
  a: State?,
  b: State?,
  operation: Op,
) {
  require @merges_soundly(likeness), steps <= @full_length()
  require @can_end(steps, a), @can_end(steps, b), are_alike(likeness, a, b)
  claim are_alike(likeness, @applied(a, operation), @applied(b, operation))
}

proof fn History.alike_in_turn(self, likeness: Likeness, a: State?, b: State?, c: State?) {
  require @is_sound(likeness), are_alike(likeness, a, b), are_alike(likeness, b, c)
  claim are_alike(likeness, a, c)
}
