// Compares a history that has both rules with a plain version, which swaps neighbors in one list.
// The rules are random tables, so they adjust almost everything, needn't be right, and lead to
// every kind of refusal.
import random
import unpick {
  Action, ActionId, History, Inapplicable, ListRefusal, Merged, Refusal, RestoreRefusal, Swapped,
}

type Actions = List<Action<Int>>

// A rule's answer for two operations, of which there are eight.
fn drawn_pair(a: Int, b: Int, seed: Int) -> (Int, Int)? {
  var rng = random.new(seed * 64 + a * 8 + b)
  if rng.below(10) == 0 { none } else { (rng.below(8), rng.below(8)) }
}

fn commute(earlier: Int, later: Int, seed: Int) -> Swapped<Int>? {
  drawn_pair(earlier, later, 2 * seed).map(((a, b)) => Swapped { earlier: a, later: b })
}

fn merge(withdrawn: Int, new: Int, seed: Int) -> Merged<Int>? {
  drawn_pair(withdrawn, new, 2 * seed + 1).map(((a, b)) => Merged { withdrawn: a, new: b })
}

fn apply(edit state: Int, operation: Int) fails Inapplicable {
  state = (state * 3 + operation) % 29
  if state == 0 { fail Inapplicable { reason: "{operation} led to 0" } }
}

data Model {
  seed: Int,
  start: Int = 1,
  actions: Actions = [],
  withdrawn: Actions = [],
  last_id: ActionId = 0,
}

// Swaps the action at a position with the next.
fn Model.swapped_at(self, take all: Actions, at: Int) -> Actions? {
  swapped = try commute(all[at].operation, all[at + 1].operation, @seed)
  all[at].operation = swapped.earlier
  all[at + 1].operation = swapped.later
  all.swap(at, at + 1)
  all
}

fn Model.moved(self, take all: Actions, from: Int, to: Int) -> Actions? {
  for at in from..to { all = try @swapped_at(all, at) }
  for at in reverse to..from { all = try @swapped_at(all, at) }
  all
}

// Returns the actions that stay without the one at a position, and those that go.
fn Model.split(self, take all: Actions, at: Int) -> (Actions, Actions) {
  var boundary = at
  for next in at + 1..all.size {
    all = @moved(all, next, boundary) else continue
    boundary += 1
  }

  (copy all[..boundary], copy all[boundary..])
}

fn Model.record(edit self, action: Action<Int>) {
  @actions.push(action)
  @last_id = action.id
  var new = action.operation, done = Actions()
  while not @withdrawn.is_empty() {
    if merge(@withdrawn[0].operation, new, @seed) is some(merged) {
      done.push(Action { id: @withdrawn.remove(0).id, operation: merged.withdrawn })
      new = merged.new
    } else {
      @withdrawn = @split(@withdrawn, 0).0
    }
  }

  @withdrawn = done
}

// Records each in turn on a copy, so a refusal leaves nothing behind.
fn Model.with_list(self, operations: [Int]) -> Model fails ListRefusal {
  var model = copy self
  var state = replayed(@start, @actions) catch _ { panic("the model's history doesn't apply") }
  for place, operation in operations {
    apply(edit state, operation) catch problem { fail ListRefusal { place, problem } }
    model.record(Action { id: model.last_id + 1, operation })
  }

  model
}

fn Model.without(self, ids: [ActionId]) -> Model fails Refusal {
  for id in ids {
    if not ids_of(@actions).has(id) { fail :unknown(id) }
  }

  var all = copy @actions, boundary = 0
  for next in 0..all.size {
    if ids.has(all[next].id) { continue }
    all = @moved(all, next, boundary) else continue
    boundary += 1
  }

  dependents = ids_of(all[boundary..]).filter(id => not ids.has(id))
  if dependents.size > 0 { fail :blocked(dependents.sorted()) }

  var state = @start
  for action in all[..boundary] {
    apply(edit state, action.operation) catch problem { fail :replay_failed(action.id, problem) }
  }

  Model { ..self, actions: all[..boundary], withdrawn: all[boundary..] + @withdrawn }
}

fn Model.restored(self, ids: [ActionId]) -> Model fails RestoreRefusal {
  for id in ids {
    if not ids_of(@withdrawn).has(id) { fail :not_restorable(id) }
  }

  var all = copy @withdrawn, boundary = @withdrawn.size
  for at in reverse 0..all.size {
    if ids.has(all[at].id) { continue }
    all = @moved(all, at, boundary - 1) else continue
    boundary -= 1
  }

  needed = ids_of(all[..boundary]).filter(id => not ids.has(id))
  if needed.size > 0 { fail :needs(needed.sorted()) }

  var actions = @actions + all[..boundary]
  for next in @actions.size..actions.size {
    for at in reverse 0..next {
      (earlier, later) = (actions[at].id, actions[at + 1].id)
      if earlier > later {
        actions = @swapped_at(actions, at) else fail :stuck(later, earlier)
      }
    }
  }

  _ = replayed(@start, actions)
  Model { ..self, actions, withdrawn: all[boundary..] }
}

fn replayed(start: Int, actions: [Action<Int>]) -> Int fails RestoreRefusal {
  var state = start
  for action in actions {
    apply(edit state, action.operation) catch problem { fail :replay_failed(action.id, problem) }
  }

  state
}

fn ids_of(actions: [Action<Int>]) -> List<ActionId> { actions.map(action => action.id) }

// The ways that a step can go. The sessions have to reach every one.
type Outcome =
  | recorded
  | record_lost_several
  | record_refused
  | list_recorded
  | list_lost_some
  | list_refused_at_once
  | list_refused_partway
  | withdrawn
  | withdrawal_did_not_replay
  | several_withdrawn
  | several_unknown
  | several_blocked
  | several_did_not_replay
  | restored
  | several_restored
  | not_restorable
  | restore_needed_others
  | restore_stuck
  | restore_did_not_replay
  | trimmed

// A history and its plain version, which take the same random steps.
data Session { history: History<Int, Int>, model: Model }

fn Session.new(seed: Int) -> Session {
  history = History<Int, Int>.remembering(1, apply, commute(_, _, seed), merge(_, _, seed))
  Session { history, model: Model { seed } }
}

fn Session.step(edit self, edit rng: random.Rng) -> Outcome {
  match rng.below(25) {
    0..=6 => @record(rng.below(8))
    7..=11 if @model.actions.size > 0 => @withdraw(rng.below(@model.actions.size))
    12 => @trim(2)
    13 | 14 => @record_all(List.filled_by(rng.below(5), _ => rng.below(8)))
    15..=17 => @withdraw_all(random_ids(@model.actions, edit rng))
    else => @restore(random_ids(@model.withdrawn, edit rng))
  }
}

// The ids may repeat, and one may not be among these actions.
fn random_ids(actions: [Action<Int>], edit rng: random.Rng) -> List<ActionId> {
  choices = ids_of(actions) + [ActionId(rng.below(30))]
  List.filled_by(rng.below(4), _ => choices[rng.below(choices.size)])
}

fn Session.record(edit self, operation: Int) -> Outcome {
  id = @history.record(operation) catch _ { return :record_refused }
  before = @model.withdrawn.size
  @model.record(Action { id, operation })
  if @model.withdrawn.size < before - 1 { :record_lost_several } else { :recorded }
}

fn Session.record_all(edit self, operations: [Int]) -> Outcome {
  before = copy @model
  @model = @model.with_list(operations) catch expected {
    expect @history.record_all(operations) fails refusal and refusal == expected
    return if expected.place > 0 { :list_refused_partway } else { :list_refused_at_once }
  }

  expect @history.record_all(operations) == ids_of(@model.actions[before.actions.size..])
  if @model.withdrawn.size < before.withdrawn.size { :list_lost_some } else { :list_recorded }
}

fn Session.withdraw(edit self, at: Int) -> Outcome {
  (staying, going) = @model.split(@model.actions, at)
  {
    id = going[0].id
    if going.size == 1 {
      _ = @history.withdraw(id)
    } else {
      _ = @history.withdraw_with_dependents(id)
    }
  } catch :replay_failed(_, _) {
    return :withdrawal_did_not_replay
  }

  @model = Model { ..@model, actions: staying, withdrawn: going + @model.withdrawn }
  :withdrawn
}

fn Session.withdraw_all(edit self, ids: [ActionId]) -> Outcome {
  @model = @model.without(ids) catch expected {
    expect @history.withdraw_all(ids) fails refusal and refusal == expected
    return match expected {
      :unknown(_) => :several_unknown
      :blocked(_) => :several_blocked
      :replay_failed(_, _) => :several_did_not_replay
    }
  }

  expect @history.withdraw_all(ids) == @model.withdrawn[..Set.of(ids).size]
  if Set.of(ids).size > 1 { :several_withdrawn } else { :withdrawn }
}

fn Session.restore(edit self, ids: [ActionId]) -> Outcome {
  @model = @model.restored(ids) catch expected {
    expect @history.restore(ids) fails refusal and refusal == expected
    return match expected {
      :not_restorable(_) => :not_restorable
      :needs(_) => :restore_needed_others
      :stuck(_, _) => :restore_stuck
      :replay_failed(_, _) => :restore_did_not_replay
    }
  }

  @history.restore(ids)
  if Set.of(ids).size > 1 { :several_restored } else { :restored }
}

fn Session.trim(edit self, keep: Size) -> Outcome {
  @history.trim(keep)
  while @model.actions.size > keep {
    @model.start = replayed(@model.start, [@model.actions.remove(0)])
  }

  :trimmed
}

fn Session.expect_agreement(self) {
  expect @history.start == @model.start and @history.actions == @model.actions
  expect @history.state == replayed(@model.start, @model.actions)
  expect @history.restorable() == ids_of(@model.withdrawn).sorted()
}

test "a remembering history agrees with the plain version" {
  var rng = random.new(1), reached = Set<Outcome>()
  for seed in 0..200 {
    var session = Session(seed)
    for _ in 0..125 {
      reached.add(session.step(edit rng))
      session.expect_agreement()
    }
  }

  expect Outcome.all.filter(outcome => not reached.has(outcome)) == []
}

// Returns the history after withdrawing each alone, newest first, or none if one is refused.
fn withdrawn_singly(take history: History<Int, Int>, ids: [ActionId]) -> History<Int, Int>? {
  for id in reverse Set.of(ids).keys().sorted() {
    _ = history.withdraw(id) catch _ { return none }
  }

  history
}

test "withdrawing together does what withdrawing each alone does, newest first" {
  var rng = random.new(1), compared = 0
  for seed in 0..1500 {
    var session = Session(seed)
    for _ in 0..20 { _ = session.step(edit rng) }

    edit history = session.history
    var ids = ids_of(history.actions).filter(_ => rng.below(2) == 0)
    rng.shuffle(edit ids)
    var apart = withdrawn_singly(history, ids) else continue
    history.withdraw_all(ids)
    expect history.actions == apart.actions and history.state == apart.state
    expect history.restorable() == apart.restorable()

    // The restorable operations and their order only show when they come back.
    expect after_restoring(edit history) == after_restoring(edit apart)
    if ids.size > 1 { compared += 1 }
  }

  expect compared > 200
}

fn after_restoring(edit history: History<Int, Int>) -> (Actions, RestoreRefusal?) {
  history.restore(history.restorable()) catch refusal { return (history.actions, refusal) }
  (history.actions, none)
}
