// Selective undo: a history of the user's own operations, from which any past action can be
// withdrawn while the later ones stay.

pub module

// Names an action for as long as it's in its history, however its operation is adjusted. Each
// history counts from 1, so use an id only with the history that it came from.
pub type ActionId = distinct Int

pub data Action<Op: Owned + Copy> { id: ActionId, operation: Op }

// What the user's `apply` fails with when an operation makes no sense in the state it's given.
pub data Inapplicable { reason: Text }

Inapplicable is Shown {
  fn text(self) -> Text { @reason }
}

pub type History<State: Owned + Copy, Op: Owned + Copy> {
  pub readonly start: State,
  pub readonly actions: List<Action<Op>>,  // The oldest is first.
  pub readonly state: State,
  next_id: ActionId,
  apply: fn(edit State, Op) fails Inapplicable,
}

// Returns an empty history. `apply` carries out one operation.
pub fn History.new(
  take start: State,
  take apply: fn(edit State, Op) fails Inapplicable,
) -> History<State, Op> {
  History { start, actions: [], state: start, next_id: 1, apply }
}

// Applies an operation to the state, and adds it to the history under a new id.
pub fn History.record(edit self, take operation: Op) -> ignorable ActionId fails Inapplicable {
  @apply(edit @state, operation) catch problem {
    // `apply` may have changed the state before it failed. A replay mends that, and spares the
    // calls that succeed from copying the state.
    var restored = copy @start
    replay(edit restored, @actions, @apply) catch _ { panic("these actions have applied before") }
    @state = restored
    fail problem
  }

  id = @next_id
  @next_id += 1
  @actions.push(Action { id, operation })
  id
}

// Returns an action's operation, or none if the action isn't in the history.
pub fn History.get(self, id: ActionId) -> read Op? { @actions[try @position(id)].operation }

fn History.position(self, id: ActionId) -> Int? {
  at = @actions.partition_point(action => action.id < id)
  if at < @actions.size and @actions[at].id == id { at } else { none }
}

fn replay<State: Owned + Copy, Op: Owned + Copy>(
  edit state: State,
  actions: [Action<Op>],
  apply: fn(edit State, Op) fails Inapplicable,
) fails Inapplicable {
  for action in actions { apply(edit state, action.operation) }
}
