// A configuration manager that withdraws one bad change, and restores a good one. It comes with a
// proof that the changes which stay keep their meaning.
import unpick { ActionId, History, Inapplicable, Merged, Swapped, are_alike }

part config_proof

type Config = Map<Text, Int>
data Change { key: Text, kind: Kind }
type Kind = define(Int) | raise(Size)

fn apply(edit config: Config, change: Change) fails Inapplicable {
  match change.kind {
    :define(value) => config[change.key] = value
    :raise(amount) => {
      edit value = config.get(change.key) else fail Inapplicable { reason: "no such key" }
      value = value.checked_add(amount) else fail Inapplicable { reason: "too large" }
    }
  }
}

// Changes to different keys can run in either order, and so can two raises.
fn commute(earlier: Change, later: Change) -> Swapped<Change>? {
  // Each change stays as it was, so neither can take on the other's effect.
  claim result is none or result == Swapped { earlier, later }

  are_raises = earlier.kind is :raise(_) and later.kind is :raise(_)
  if earlier.key != later.key or are_raises { Swapped { earlier, later } } else { none }
}

// The same pairs can be merged, and neither change needs adjusting.
fn merge(withdrawn: Change, new: Change) -> Merged<Change>? {
  if commute(withdrawn, new) is none { none } else { Merged { withdrawn, new } }
}

fn undo(edit history: History<Config, Change>, id: ActionId) -> ignorable Change {
  // The configuration lacks just the change that's returned, and this rule never breaks a replay.
  claim if has_room(old history) {
    if succeeds {
      history.applied(some(history.state), result) == some(old history.state)
    } else {
      never (fails :replay_failed(_, _))
    }
  }

  proof if has_room(history) { rule_is_sound(history) }
  history.withdraw(id)
}

fn main() {
  var history = History<Config, Change>.remembering(Map(), apply, commute, merge)
  history.record(Change { key: "workers", kind: :define(4) })
  mistake = history.record(Change { key: "workers", kind: :raise(900) })
  history.record(Change { key: "workers", kind: :raise(2) })
  listening = history.record(Change { key: "port", kind: :define(80) })
  Console.print("Configured: {history.state}")

  undo(edit history, mistake)
  Console.print("Without the mistake: {history.state}")

  undo(edit history, listening)
  history.record(Change { key: "workers", kind: :raise(1) })
  Console.print("With no port and another worker: {history.state}")

  history.restore([listening])
  Console.print("With the port again: {history.state}")
}
