import unpick { ActionId }
import ./cells { Mix }
import ./letters

test "a dependent is found even though positions have shifted since" {
  history = letters.history_of("", [:insert(0, 'a'), :insert(0, 'b'), :delete(1), :delete(0)])
  expect history.dependents(1) == [3]
  expect history.dependents(2) == [4]
  expect history.dependents(each(3, 4)) == []
}

test "an action that's only blocked by a dependent is a dependent too" {
  history = cells.history_of([
    Mix { from: 0, to: 1 },
    Mix { from: 1, to: 2 },
    Mix { from: 0, to: 5 },
    Mix { from: 2, to: 3 },
  ])

  expect history.dependents(1) == [2, 4]
}

test "an id that isn't in the history is refused" {
  expect letters.history_of("").dependents(1) fails :unknown(1)
}

test "the dependents are the actions that a chain of conflicts leads to" (mixes: List<Mix>) {
  history = cells.history_of(mixes)
  for chosen in 0..mixes.size {
    var reached: List<Int> = [chosen]
    for at in chosen + 1..mixes.size {
      if reached.any(earlier => cells.conflict(mixes[earlier], mixes[at])) { reached.push(at) }
    }

    expect history.dependents(ActionId(chosen + 1)) == reached[1..].map(at => ActionId(at + 1))
  }
}
