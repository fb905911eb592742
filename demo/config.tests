// The configuration manager's tests, by subject. Copy from any section but the last.
import system { FakeLog, FakeStdout }
import unpick { ListRefusal, check_merges, check_swapping_back, check_swaps_strictly }

test "the demo withdraws its mistake" {
  var stdout = FakeStdout.new()
  code = with Console = edit stdout, Log = FakeLog.new() { main() }
  expect code == 0
  expect stdout.out.utf8_lossy() == """
    Configured: Map \{ "workers": 906, "port": 80 }
    Without the mistake: Map \{ "workers": 6, "port": 80 }
    With no port and another worker: Map \{ "workers": 7 }
    With the port again: Map \{ "workers": 7, "port": 80 }

    """
}

// ---- Checking the rules. Write tests like the first two for your own ----

// The order of the keys doesn't matter here, and this rule has no reason to adjust a change.
fn is_same_config(expected: Config, actual: Config) -> Bool { expected == actual }
fn is_same_change(original: Change, adjusted: Change) -> Bool { original == adjusted }

fn on_two_keys(kinds: [Kind]) -> List<Change> {
  ["a", "b"].flat_map(key => kinds.map(kind => Change { key, kind }))
}

fn check_rule(rule: fn(Change, Change) -> Swapped<Change>?) -> Int {
  configs: List<Config> = [Map(), Map.of_pairs([("a", 5)])]
  changes = on_two_keys([:define(1), :define(2), :raise(3)])
  check_swaps_strictly(configs, changes, apply, rule, is_same_config, is_same_change)
}

test "each swap keeps its pair's effect, and leaves each change itself" {
  expect check_rule(commute) == 21
}

test "each merge keeps the effect and both changes, and each swap and merge swaps back" {
  configs: List<Config> = [Map.of_pairs([("a", 5), ("b", 6)])]
  changes = on_two_keys([:define(1), :raise(2), :raise(3)])
  expect check_merges(configs, changes, apply, merge, is_same_config, is_same_change) == 26
  expect check_swapping_back(configs, changes, apply, commute, merge, (a, b) => a == b) == 52
}

test "only the check of merges catches two raises that overflow together" {
  configs: List<Config> = [Map.of_pairs([("a", Int.max_value() - 1)])]
  changes = [Change { key: "a", kind: :raise(1) }]
  expect check_merges(
    configs, changes, apply, merge, is_same_config, is_same_change,
  ) fails :effect_changed(bad)
    and bad.withdrawn_first is none
    and bad.new_first is none

  expect check_swaps_strictly(configs, changes, apply, commute, is_same_config, is_same_change) == 0
  expect check_swapping_back(configs, changes, apply, commute, merge, (a, b) => a == b) == 1
}

// ---- Recording ----

test "a raise past the largest number is refused" {
  var history = History<Config, Change>.new(Map(), apply, commute)
  history.record(Change { key: "limit", kind: :define(Int.max_value() - 1) })
  raise = Change { key: "limit", kind: :raise(1) }
  history.record(raise)
  expect history.record(raise) fails Inapplicable { reason: "too large" }
}

test "a list is recorded whole, or not at all" {
  var history = History<Config, Change>.new(Map(), apply, commute)
  workers = Change { key: "workers", kind: :define(4) }
  more = Change { key: "workers", kind: :raise(2) }
  expect history.record_all([workers, more]) == [1, 2]

  expect history.record_all([more, Change { key: "port", kind: :raise(1) }]) fails refusal
    and refusal.place == 1
    and "{refusal}" == "the operation at place 1 doesn't apply: no such key"
  expect history.state == Map.of_pairs([("workers", 6)])
}

test "a list is refused at the first change that doesn't apply" {
  var history = History<Config, Change>.new(Map(), apply, commute)
  changes = [Change { key: "port", kind: :raise(1) }, Change { key: "port", kind: :define(80) }]
  expect history.record_all(changes) fails ListRefusal {
    place: 0,
    problem: Inapplicable { reason: "no such key" },
  }

  expect history.state == Config()
}

test "a change that's listed twice is recorded twice" {
  var history = History<Config, Change>.new(Map(), apply, commute)
  raise = Change { key: "workers", kind: :raise(2) }
  expect history.record_all([Change { key: "workers", kind: :define(4) }, raise, raise])
    == [1, 2, 3]
  expect history.state == Map.of_pairs([("workers", 8)])
  history.withdraw(2)
  expect history.state == Map.of_pairs([("workers", 6)])
}

// ---- Withdrawing ----

test "one bad change is withdrawn, and the work since stays" {
  var history = History<Config, Change>.new(Map(), apply, commute)
  defined = history.record(Change { key: "workers", kind: :define(4) })
  mistake = history.record(Change { key: "workers", kind: :raise(900) })
  raised = history.record(Change { key: "workers", kind: :raise(2) })
  history.record(Change { key: "port", kind: :define(80) })

  history.withdraw(mistake)
  expect history.state == Map.of_pairs([("workers", 6), ("port", 80)])

  expect history.withdraw(defined) fails :blocked(dependents) and dependents == [raised]
  history.withdraw_with_dependents(defined)
  expect history.state == Map.of_pairs([("port", 80)])
}

test "redoing a withdrawal gives an equal configuration, though its keys are in another order" {
  var history = History<Config, Change>.new(Map(), apply, commute)
  first = history.record(Change { key: "workers", kind: :define(4) })
  history.record(Change { key: "port", kind: :define(80) })
  before = copy history.state
  history.record(undo(edit history, first))
  expect history.state == before and history.state.keys() == ["port", "workers"]
}

test "an import is undone in one call" {
  var history = History<Config, Change>.new(Map(), apply, commute)
  imported = history.record_all(["a", "b", "c"].map(key => Change { key, kind: :define(1) }))
  history.record(Change { key: "port", kind: :define(80) })
  raised = history.record(Change { key: "b", kind: :raise(2) })

  expect history.withdraw_all(imported) fails :blocked(dependents) and dependents == [raised]
  history.withdraw_all(imported + [raised])
  expect history.state == Map.of_pairs([("port", 80)])
}

// test/large.stet counts its swaps, and times it.
test "an import of 100,000 keys is undone, and stays restorable" {
  var history = History<Config, Change>.remembering(Map(), apply, commute, merge)
  keys = List.filled_by(100_000, at => Change { key: "key {at}", kind: :define(at) })
  imported = history.record_all(keys)
  history.record(Change { key: "port", kind: :define(80) })
  history.withdraw_all(imported)
  expect history.state == Map.of_pairs([("port", 80)]) and history.restorable() == imported
}

// ---- Restoring ----

test "a withdrawn change is restored after more work" {
  var history = History<Config, Change>.remembering(Map(), apply, commute, merge)
  history.record(Change { key: "workers", kind: :define(4) })
  raised = history.record(Change { key: "workers", kind: :raise(2) })
  history.withdraw(raised)
  history.record(Change { key: "workers", kind: :raise(1) })

  expect history.restorable() == [raised]
  history.restore([raised])
  expect history.state == Map.of_pairs([("workers", 7)])
}

test "recording what was withdrawn is new work, and leaves the original restorable" {
  var history = History<Config, Change>.remembering(Map(), apply, commute, merge)
  history.record(Change { key: "workers", kind: :define(4) })
  history.record(Change { key: "workers", kind: :raise(2) })
  expect history.record(history.withdraw(2)) == 3
  expect history.state == Map.of_pairs([("workers", 6)]) and history.restorable() == [2]

  history.restore([2])
  expect history.state == Map.of_pairs([("workers", 8)])
}

test "a conflicting change loses a withdrawn one and its dependent, but not the others" {
  var history = History<Config, Change>.remembering(Map(), apply, commute, merge)
  for kind in [Kind.define(4), :define(8), :raise(2)] {
    history.record(Change { key: "workers", kind })
  }

  history.record(Change { key: "port", kind: :define(80) })
  history.withdraw(4)
  history.withdraw_with_dependents(2)
  expect history.record(Change { key: "port", kind: :raise(1) }) fails Inapplicable { .. }
  expect history.restorable() == [2, 3, 4]
  expect history.record(Change { key: "workers", kind: :raise(1) }) == 5
  expect history.restorable() == [4]

  history.restore([4])
  expect history.state == Map.of_pairs([("workers", 5), ("port", 80)])
  expect history.actions.map(action => action.id) == [1, 4, 5]
}

test "two raises that only overflow together are merged, and the restore is then refused" {
  var history = History<Config, Change>.remembering(Map(), apply, commute, merge)
  history.record(Change { key: "limit", kind: :define(Int.max_value() - 1) })
  raise = Change { key: "limit", kind: :raise(1) }
  history.withdraw(history.record(raise))
  history.record(raise)
  expect history.restore([2]) fails :replay_failed(3, Inapplicable { reason: "too large" })
}

// ---- A rule that's wrong on purpose, for the check to catch. Don't copy it ----

// An easy slip, since "earlier" reads as "runs first".
fn commute_exchanging(earlier: Change, later: Change) -> Swapped<Change>? {
  commute(earlier, later).map(_ => Swapped { earlier: later, later: earlier })
}

test "a rule that exchanges the fields is caught" {
  expect check_rule(commute_exchanging) fails :action_changed(bad)
    and bad.state == Config()
    and bad.earlier == Change { key: "a", kind: :define(1) }
    and bad.later == Change { key: "b", kind: :define(1) }
}
