// Compares remembering, restoring, recording lists and withdrawing several actions with a plain
// version, which swaps neighbors in one list. The rules are random tables, so they adjust almost
// everything and needn't be right.
import random
import unpick {
  Action, ActionId, History, Inapplicable, ListRefusal, Merged, Refusal, RestoreRefusal, Swapped,
}

type Actions = List<Action<Int>>

// A rule's answer for two operations, of which there are eight.
fn drawn_pair(a: Int, b: Int, seed: Int) -> (Int, Int)? {
  var rng = random.new(seed * 64 + a * 8 + b)
  if rng.below(10) == 0 { none } else { (rng.below(8), rng.below(8)) }
}

fn commute(earlier: Int, later: Int, seed: Int) -> Swapped<Int>? {
  drawn_pair(earlier, later, 2 * seed).map(((a, b)) => Swapped { earlier: a, later: b })
}

fn merge(withdrawn: Int, new: Int, seed: Int) -> Merged<Int>? {
  drawn_pair(withdrawn, new, 2 * seed + 1).map(((a, b)) => Merged { withdrawn: a, new: b })
}

fn apply(edit state: Int, operation: Int) fails Inapplicable {
  state = (state * 3 + operation) % 29
  if state == 0 { fail Inapplicable { reason: "{operation} led to 0" } }
}

data Model {
  seed: Int,
  start: Int = 1,
  actions: Actions = [],
  withdrawn: Actions = [],
  last_id: ActionId = 0,
}

// Swaps the action at a position with the next.
fn Model.swapped_at(self, take all: Actions, at: Int) -> Actions? {
  swapped = try commute(all[at].operation, all[at + 1].operation, @seed)
  all[at].operation = swapped.earlier
  all[at + 1].operation = swapped.later
  all.swap(at, at + 1)
  all
}

fn Model.moved(self, take all: Actions, from: Int, to: Int) -> Actions? {
  for at in from..to { all = try @swapped_at(all, at) }
  for at in reverse to..from { all = try @swapped_at(all, at) }
  all
}

// Returns the actions that stay without the one at a position, and those that go.
fn Model.split(self, take all: Actions, at: Int) -> (Actions, Actions) {
  var boundary = at
  for next in at + 1..all.size {
    all = @moved(all, next, boundary) else continue
    boundary += 1
  }

  (copy all[..boundary], copy all[boundary..])
}

fn Model.record(edit self, action: Action<Int>) {
  @actions.push(action)
  @last_id = action.id
  var new = action.operation, done = Actions()
  while not @withdrawn.is_empty() {
    if merge(@withdrawn[0].operation, new, @seed) is some(merged) {
      done.push(Action { id: @withdrawn.remove(0).id, operation: merged.withdrawn })
      new = merged.new
    } else {
      @withdrawn = @split(@withdrawn, 0).0
    }
  }

  @withdrawn = done
}

// Records each in turn on a copy, so a refusal leaves nothing behind.
fn Model.with_list(self, operations: [Int]) -> Model fails ListRefusal {
  var model = copy self
  var state = replayed(@start, @actions) catch _ { panic("the model's history doesn't apply") }
  for place, operation in operations {
    apply(edit state, operation) catch problem { fail ListRefusal { place, problem } }
    model.record(Action { id: model.last_id + 1, operation })
  }

  model
}

fn Model.without(self, ids: [ActionId]) -> Model fails Refusal {
  for id in ids {
    if not ids_of(@actions).has(id) { fail :unknown(id) }
  }

  var all = copy @actions, boundary = 0
  for next in 0..all.size {
    if ids.has(all[next].id) { continue }
    all = @moved(all, next, boundary) else continue
    boundary += 1
  }

  dependents = ids_of(all[boundary..]).filter(id => not ids.has(id))
  if dependents.size > 0 { fail :blocked(dependents.sorted()) }

  var state = @start
  for action in all[..boundary] {
    apply(edit state, action.operation) catch problem { fail :replay_failed(action.id, problem) }
  }

  Model { ..self, actions: all[..boundary], withdrawn: all[boundary..] + @withdrawn }
}

fn Model.restored(self, ids: [ActionId]) -> Model fails RestoreRefusal {
  for id in ids {
    if not ids_of(@withdrawn).has(id) { fail :not_restorable(id) }
  }

  var all = copy @withdrawn, boundary = @withdrawn.size
  for at in reverse 0..all.size {
    if ids.has(all[at].id) { continue }
    all = @moved(all, at, boundary - 1) else continue
    boundary -= 1
  }

  needed = ids_of(all[..boundary]).filter(id => not ids.has(id))
  if needed.size > 0 { fail :needs(needed.sorted()) }

  var actions = @actions + all[..boundary]
  for next in @actions.size..actions.size {
    for at in reverse 0..next {
      (earlier, later) = (actions[at].id, actions[at + 1].id)
      if earlier > later {
        actions = @swapped_at(actions, at) else fail :stuck(later, earlier)
      }
    }
  }

  _ = replayed(@start, actions)
  Model { ..self, actions, withdrawn: all[boundary..] }
}

fn replayed(start: Int, actions: [Action<Int>]) -> Int fails RestoreRefusal {
  var state = start
  for action in actions {
    apply(edit state, action.operation) catch problem { fail :replay_failed(action.id, problem) }
  }

  state
}

fn ids_of(actions: [Action<Int>]) -> List<ActionId> { actions.map(action => action.id) }

// Takes one random step in both, and says how it went.
fn step(edit history: History<Int, Int>, edit model: Model, edit rng: random.Rng) -> Text {
  match rng.below(25) {
    0..=6 => {
      operation = rng.below(8)
      id = history.record(operation) catch _ { return "not recorded" }
      before = model.withdrawn.size
      model.record(Action { id, operation })
      if model.withdrawn.size < before - 1 { "lost several" } else { "recorded" }
    }
    7..=11 if model.actions.size > 0 => {
      at = rng.below(model.actions.size)
      (staying, going) = model.split(model.actions, at)
      {
        id = going[0].id
        if going.size == 1 {
          _ = history.withdraw(id)
        } else {
          _ = history.withdraw_with_dependents(id)
        }
      } catch :replay_failed(_, _) {
        return "not withdrawn"
      }

      model = Model { ..model, actions: staying, withdrawn: going + model.withdrawn }
      "withdrawn"
    }
    12 => {
      history.trim(2)
      while model.actions.size > 2 {
        model.start = replayed(model.start, [model.actions.remove(0)])
      }

      "trimmed"
    }
    13 | 14 => {
      operations = List.filled_by(rng.below(5), _ => rng.below(8))
      before = copy model
      model = model.with_list(operations) catch expected {
        expect history.record_all(operations) fails refusal and refusal == expected
        return if expected.place > 0 { "list refused partway" } else { "list refused" }
      }

      expect history.record_all(operations) == ids_of(model.actions[before.actions.size..])
      if model.withdrawn.size < before.withdrawn.size { "lost to a list" } else { "list recorded" }
    }
    15..=17 => {
      choices = ids_of(model.actions) + [ActionId(rng.below(30))]
      ids = List.filled_by(rng.below(4), _ => choices[rng.below(choices.size)])
      model = model.without(ids) catch expected {
        expect history.withdraw_all(ids) fails refusal and refusal == expected
        return match expected {
          :unknown(_) => "some unknown"
          :blocked(_) => "some blocked"
          :replay_failed(_, _) => "none withdrawn"
        }
      }

      expect history.withdraw_all(ids) == model.withdrawn[..Set.of(ids).size]
      if Set.of(ids).size > 1 { "withdrawn together" } else { "withdrawn" }
    }
    else => {
      choices = ids_of(model.withdrawn) + [ActionId(rng.below(30))]
      ids = List.filled_by(rng.below(4), _ => choices[rng.below(choices.size)])
      model = model.restored(ids) catch expected {
        expect history.restore(ids) fails refusal and refusal == expected
        return match expected {
          :not_restorable(_) => "not restorable"
          :needs(_) => "needs"
          :stuck(_, _) => "stuck"
          :replay_failed(_, _) => "replay failed"
        }
      }

      history.restore(ids)
      if Set.of(ids).size > 1 { "restored several" } else { "restored" }
    }
  }
}

test "a remembering history agrees with the plain version" {
  var rng = random.new(1), outcomes = Set<Text>()
  for seed in 0..200 {
    var history = History<Int, Int>.remembering(1, apply, commute(_, _, seed), merge(_, _, seed))
    var model = Model { seed }
    for _ in 0..125 {
      outcomes.add(step(edit history, edit model, edit rng))
      expect history.start == model.start and history.actions == model.actions
      expect history.state == replayed(model.start, model.actions)
      expect history.restorable() == ids_of(model.withdrawn).sorted()
    }
  }

  expect outcomes.size == 20
}

// Returns the history after withdrawing each alone, newest first, or none if one is refused.
fn withdrawn_singly(take history: History<Int, Int>, ids: [ActionId]) -> History<Int, Int>? {
  for id in reverse Set.of(ids).keys().sorted() {
    _ = history.withdraw(id) catch _ { return none }
  }

  history
}

test "withdrawing together does what withdrawing each alone does, newest first" {
  var rng = random.new(1), compared = 0
  for seed in 0..1500 {
    var history = History<Int, Int>.remembering(1, apply, commute(_, _, seed), merge(_, _, seed))
    var model = Model { seed }
    for _ in 0..20 { _ = step(edit history, edit model, edit rng) }

    var ids = ids_of(history.actions).filter(_ => rng.below(2) == 0)
    rng.shuffle(edit ids)
    var apart = withdrawn_singly(history, ids) else continue
    history.withdraw_all(ids)
    expect history.actions == apart.actions and history.state == apart.state
    expect history.restorable() == apart.restorable()

    // The restorable operations and their order only show when they come back.
    expect after_restoring(edit history) == after_restoring(edit apart)
    if ids.size > 1 { compared += 1 }
  }

  expect compared > 200
}

fn after_restoring(edit history: History<Int, Int>) -> (Actions, RestoreRefusal?) {
  history.restore(history.restorable()) catch refusal { return (history.actions, refusal) }
  (history.actions, none)
}
