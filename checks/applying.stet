// How all of the checks try operations, each time on a copy of the state.

part of unpick

fn applies<State: Owned + Copy, Op: Owned + Copy>(
  start: State,
  operation: Op,
  apply: fn(edit State, Op) fails Inapplicable,
) -> Bool {
  var state = copy start
  apply(edit state, operation) catch _ { return false }
  true
}

fn after_pair<State: Owned + Copy, Op: Owned + Copy>(
  start: State,
  first: Op,
  second: Op,
  apply: fn(edit State, Op) fails Inapplicable,
) -> State? {
  var state = copy start
  apply(edit state, first) catch _ { return none }
  apply(edit state, second) catch _ { return none }
  some(state)
}
