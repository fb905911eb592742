// Compares a history of letters with a plain version, which swaps neighbors in one list as the spec
// says. Its rule is sound, so each withdrawal also has to keep the history's meaning.
import random
import unpick { Action, ActionId, History, Inapplicable, Swapped }
import ./letters { Edit }

type Pick = Int where 0 <= it < 12

type Step =
  | insert(Pick)
  | delete(Pick)
  | withdraw(Pick)
  | withdraw_with_dependents(Pick)
  | trim(Pick)

// A rule may decline more than it has to. This one does, so that dependents block others while
// positions are being adjusted too.
fn cautious_commute(earlier: Edit, later: Edit) -> Swapped<Edit>? {
  if earlier is :delete(i) and later is :insert(j, _) and i == j { return none }
  letters.commute(earlier, later)
}

// Returns the actions that stay and those that go.
fn plain_split(actions: [Action<Edit>], at: Int) -> (List<Action<Edit>>, List<Action<Edit>>) {
  var all = copy actions, boundary = at
  for next in at + 1..actions.size {
    if swapped_back(all, next, boundary) is some(reordered) {
      all = reordered
      boundary += 1
    }
  }

  (copy all[..boundary], copy all[boundary..])
}

fn swapped_back(actions: [Action<Edit>], from: Int, to: Int) -> List<Action<Edit>>? {
  var all = copy actions
  for at in reverse to..from {
    swapped = try cautious_commute(all[at].operation, all[at + 1].operation)
    all[at].operation = swapped.earlier
    all[at + 1].operation = swapped.later
    all.swap(at, at + 1)
  }

  all
}

fn plain_replay(start: [u8], actions: [Action<Edit>]) -> List<u8> {
  var row = copy start
  for action in actions { letters.apply(edit row, action.operation) }
  row
}

fn run_both(steps: [Step]) {
  var history = History<List<u8>, Edit>.new(copy "xyz".bytes, letters.apply, cautious_commute)
  var start = copy "xyz".bytes, model = List<Action<Edit>>(), recorded = 0
  for step in steps {
    before = copy history.state
    match step {
      :insert(pick) | :delete(pick) => {
        at = pick % (before.size + 1)
        change: Edit = if step is :insert(_) { :insert(at, u8.wrap(recorded)) } else { :delete(at) }
        if change == :delete(before.size) {
          expect history.record(change) fails Inapplicable { .. }
        } else {
          recorded += 1
          expect history.record(change) == ActionId(recorded)
          model.push(Action { id: ActionId(recorded), operation: change })
        }
      }
      :withdraw(pick) | :withdraw_with_dependents(pick) => {
        if model.is_empty() { continue }
        id = model[pick % model.size].id
        (staying, going) = plain_split(model, pick % model.size)
        dependents = going[1..].map(action => action.id)
        expect history.dependents(id) == dependents

        // The rule's swaps preserve each pair's effect, so the new order has to mean the same.
        expect plain_replay(start, staying + going) == before

        if step is :withdraw_with_dependents(_) {
          expect history.withdraw_with_dependents(id) == going
          model = staying
        } else if dependents.is_empty() {
          expect history.withdraw(id) == going[0].operation
          model = staying
        } else {
          expect history.withdraw(id) fails :blocked(named) and named == dependents
        }
      }
      :trim(keep) => {
        history.trim(keep)
        while model.size > keep { start = plain_replay(start, [model.remove(0)]) }
      }
    }

    expect history.start == start and history.actions == model
    expect history.state == plain_replay(start, model)
    for number in 0..=recorded + 1 {
      id = ActionId(number)
      expect history.get(id) == model.first_where(action => action.id == id)?.operation
    }
  }
}

test "a history agrees with the plain version" (steps: List<Step>) { run_both(steps) }

// Generated lists are short, and withdraw too often to build up long chains.
test "a long history agrees with the plain version" {
  var rng = random.new(each(0..20))
  run_both(List.filled_by(300, _ => {
    pick = rng.below(12)
    match rng.below(16) {
      0 => Step.withdraw(pick)
      1 => :withdraw_with_dependents(pick)
      2..=8 => :insert(pick)
      else => :delete(pick)
    }
  }))
}
