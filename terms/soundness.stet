// Terms for rules that preserve effects, and for the states that those lead to. A user's own
// proofs can use them too.

part of unpick

// How closely two states have to agree. Maps whose keys are in different orders are only equal.
pub type Likeness = identical | equal

pub spec fn are_alike<State: Owned + Copy>(likeness: Likeness, a: State?, b: State?) -> Bool {
  identical(a, b) or (likeness is :equal and a == b)
}

// Whether some list of exactly this many operations leads from the history's start to a state.
pub spec fn History.can_reach(self, steps: Int, state: State) -> Bool {
  if steps <= 0 { return identical(state, @start) }
  any before: State, operation: Op {
    @can_reach(steps - 1, before) and identical(@applied(some(before), operation), some(state))
  }
}

// Whether every swap that the rule allows preserves its pair's effect. That's only asked of the
// states that a history of this length can reach, since hardly any rule holds for a List or a Map
// that's full. For equal states to do in place of identical ones, nothing may depend on how they
// differ, and `==` has to be transitive, which one that a type defines for itself might not be.
pub spec fn History.is_sound(self, likeness: Likeness) -> Bool {
  opaque
  (every steps in 0..@actions.size - 1 {
    every state: State, earlier: Op, later: Op {
      if @can_reach(steps, state) { @swap_keeps_effect(likeness, state, earlier, later) }
    }
  }) and (likeness is :identical or @respects_equality())
}

pub spec fn History.swap_keeps_effect(
  self,
  likeness: Likeness,
  state: State,
  earlier: Op,
  later: Op,
) -> Bool {
  swapped = @rules.swapper.swapped(earlier, later) else return true
  expected = @applied(@applied(some(state), earlier), later) else return true
  are_alike(
    likeness,
    @applied(@applied(some(state), swapped.later), swapped.earlier),
    some(expected),
  )
}

pub spec fn History.respects_equality(self) -> Bool { @respects_equality_for(@actions.size) }

pub spec fn History.respects_equality_for(self, length: Int) -> Bool {
  opaque
  (every steps in 0..length {
    every a: State, b: State, operation: Op {
      if @can_reach(steps, a) and @can_reach(steps, b) and a == b {
        are_alike(:equal, @applied(some(a), operation), @applied(some(b), operation))
      }
    }
  })
    and every a: State, b: State, c: State {
      if a == b and b == c { a == c }
    }
}

pub spec fn History.remembers(self) -> Bool { @rules.merger is not none }

// How many actions there would be if all were restored.
pub spec fn History.full_length(self) -> Int { @actions.size + @withdrawn.size }

// Whether every merge that the rule allows applies in both orders, and ends alike. It's asked of
// the states that the history can reach with its restorable actions and one new one.
pub spec fn History.merges_soundly(self, likeness: Likeness) -> Bool {
  opaque
  (every steps in 0..=@full_length() {
    every state: State, withdrawn: Op, new: Op {
      if @can_reach(steps, state) { @merge_keeps_effect(likeness, state, withdrawn, new) }
    }
  }) and (likeness is :identical or @respects_equality_for(@full_length() + 1))
}

pub spec fn History.merge_keeps_effect(
  self,
  likeness: Likeness,
  state: State,
  withdrawn: Op,
  new: Op,
) -> Bool {
  merged = @rules.merged(withdrawn, new) else return true
  after_withdrawn = @applied(some(state), withdrawn) else return true
  after_new = @applied(some(state), new) else return true
  expected = @applied(some(after_withdrawn), merged.new) else return false
  are_alike(likeness, @applied(some(after_new), merged.withdrawn), some(expected))
}

// Whether the restorable actions begin with these, and running them after the present state gives
// one like `goal`. As many actions could reach `goal` itself, so the rules' soundness covers it.
pub spec fn History.leads_to(self, likeness: Likeness, latest: [ActionId], goal: State?) -> Bool {
  state = goal else return false
  latest.size <= @withdrawn.size
    and (every at, id in latest { @withdrawn[at].id == id })
    and are_alike(likeness, @rules.replayed(some(@state), @withdrawn[..latest.size]), goal)
    and @can_reach(@actions.size + latest.size, state)
}

// New work as it would run after this many of the restorable actions, or none if one conflicts.
pub spec fn History.as_merged(self, count: Int, new: Op) -> Op? {
  if not (0 <= count <= @withdrawn.size) { return none }
  some((try @rules.merged_cleanly(@withdrawn[..count], new)).new)
}
