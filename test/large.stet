// Records, withdraws and restores actions in large histories, and tries the rules on many examples.
// It checks each outcome and how long it took.
import unpick {
  ActionId, History, Inapplicable, ListRefusal, Merged, Swapped, check_merges, check_swapping_back,
  check_swaps_strictly,
}

// Each case takes about a second at most, so only work that grows too fast comes near this.
const time_limit = 10s

fn main() {
  withdraw_from_large_histories()
  restore_in_large_histories()
  record_large_lists()
  undo_an_import(100_000)
  undo_an_import(1_000_000)
  name_many_dependents()
  trim_in_batches()
  check_many_pairs()
}

fn timed<E>(title: Str, is_right: fn() -> Bool fails E) fails E {
  began = Clock.monotonic()
  if not is_right() { panic("a large history came out wrong") }
  elapsed = Clock.monotonic() - began
  Console.print("{title}: {elapsed.ms()} ms")
  if elapsed > time_limit { panic("a large history took too long") }
}

// ---- A row of counters ----

// A reset and a bump of the same counter block each other.
type Change = reset(Int) | bump(Int)

fn apply(edit counters: List<Int>, change: Change) fails Inapplicable {
  match change {
    :reset(at) => counters[at] = 0
    :bump(at) => counters[at] += 1
  }
}

fn commute(earlier: Change, later: Change) -> Swapped<Change>? {
  match (earlier, later) {
    (:reset(a), :bump(b)) | (:bump(a), :reset(b)) if a == b => none
    else => Swapped { earlier, later }
  }
}

fn merge(withdrawn: Change, new: Change) -> Merged<Change>? {
  if commute(withdrawn, new) is none { none } else { Merged { withdrawn, new } }
}

type CounterHistory = History<List<Int>, Change>

fn forgetting(take start: List<Int> = [100, 100]) -> CounterHistory {
  CounterHistory.new(start, apply, commute)
}

fn remembering(take start: List<Int> = [100, 100]) -> CounterHistory {
  CounterHistory.remembering(start, apply, commute, merge)
}

fn filled(take history: CounterHistory, size: Int, change_at: fn(Int) -> Change) -> CounterHistory {
  for at in 0..size { history.record(change_at(at)) }
  history
}

// Of these changes, none blocks another.
fn free_at(at: Int) -> Change {
  if at == 0 { :reset(0) } else { :bump(1) }
}

// Of these, each blocks the one before it.
fn chained_at(at: Int) -> Change {
  if at % 2 == 0 { :reset(0) } else { :bump(0) }
}

// ---- A total ----

fn add(edit total: Int, amount: Int) fails Inapplicable {
  total += amount
  if total < 0 { fail Inapplicable { reason: "below 0" } }
}

fn swap_freely(earlier: Int, later: Int) -> Swapped<Int>? { Swapped { earlier, later } }

// ---- A configuration ----

// Defines a key of a configuration. Each counts the swaps that it has been in.
data Definition { key: Text, value: Int, swaps: Int = 0 }

fn define(edit config: Map<Text, Int>, definition: Definition) fails Inapplicable {
  config[definition.key] = definition.value
}

fn swap_counting(earlier: Definition, later: Definition) -> Swapped<Definition>? {
  if earlier.key == later.key { return none }
  Swapped {
    earlier: Definition { ..earlier, swaps: earlier.swaps + 1 },
    later: Definition { ..later, swaps: later.swaps + 1 },
  }
}

fn merge_keys(withdrawn: Definition, new: Definition) -> Merged<Definition>? {
  if withdrawn.key == new.key { none } else { Merged { withdrawn, new } }
}

// ---- The cases ----

fn withdraw_from_large_histories() {
  var free = filled(forgetting(), 1_000_000, free_at)
  timed("1,000,000 actions, with no dependents", () => {
    free.withdraw(1)
    free.state == [100, 100 + 999_999]
  })

  var chain = filled(forgetting(), 1_000_000, chained_at)
  timed("1,000,000 actions, each blocking the one before", () => {
    chain.withdraw_with_dependents(1).size == 1_000_000 and chain.state == [100, 100]
  })

  var fan = filled(forgetting(), 10_000, at => if at == 0 { :reset(0) } else { :bump(at % 2) })
  timed("10,000 actions, half of which block the first", () => {
    fan.withdraw_with_dependents(1).size == 5_000 and fan.state == [100, 100 + 5_000]
  })

  // This would be far too slow if a record, a replay or a trim copied the state for each action.
  timed("20,000 actions on a state of 16 MB", () => {
    var wide = forgetting(List.filled(2_000_000, 0))
    for at in 0..20_000 { wide.record(:bump(at)) }
    wide.withdraw(1)
    wide.trim(0)
    wide.state[0] == 0 and wide.state.sum() == 19_999 and wide.start == wide.state
  })
}

fn restore_in_large_histories() {
  var free = filled(remembering(), 1_000_000, free_at)
  free.withdraw(1)
  timed("Restoring the first of 1,000,000 actions", () => {
    free.restore([1])
    free.state == [0, 100 + 999_999]
  })

  var chain = filled(remembering(), 1_000_000, chained_at)
  timed("Remembering 1,000,000 actions", () => chain.withdraw_with_dependents(1).size == 1_000_000)
  timed("Merging new work with them", () => chain.record(:bump(1)) == 1_000_001)
  timed("Naming the 999,999 that the last needs", () => {
    chain.restore([1_000_000]) catch :needs(needed) { return needed.size == 999_999 }
    false
  })

  timed("Restoring them all", () => {
    chain.restore(chain.restorable().reversed())
    chain.actions.size == 1_000_001 and chain.state == [1, 101]
  })

  chain.withdraw_with_dependents(1)
  timed("Losing them all to one conflict", () => {
    chain.record(:bump(0))
    chain.restorable() == []
  })

  var fan = filled(remembering(), 10_001, at => if at == 0 { :reset(0) } else { :bump(0) })
  fan.withdraw_with_dependents(1)
  timed("10,000 separate conflicts in one record", () => {
    fan.record(:reset(0))
    fan.restorable() == [1]
  })
}

fn record_large_lists() {
  var sum = History<Int, Int>.new(0, add, swap_freely)
  timed("A list of 1,000,000 operations", () => {
    sum.record_all(List.filled(1_000_000, 1)) == List.filled_by(1_000_000, at => ActionId(at + 1))
      and sum.state == 1_000_000
  })

  timed("Refusing another at its last operation", () => {
    sum.record_all(List.filled(1_000_001, -1)) catch ListRefusal { place, .. } {
      return place == 1_000_000 and sum.state == 1_000_000 and sum.actions.size == 1_000_000
    }

    false
  })

  // This would be far too slow if each call replayed the history, or copied the state or the
  // actions.
  var wide = remembering(List.filled(2_000_000, 0))
  wide.record_all(List.filled_by(1_000_000, at => Change.bump(at)))
  wide.withdraw(1)
  timed("100,000 short lists, after 1,000,000 actions on a state of 16 MB", () => {
    for at in 0..100_000 { wide.record_all([:bump(at), :bump(at + 1)]) }
    wide.state.sum() == 999_999 + 200_000 and wide.restorable() == [1]
  })
}

// This would be far too slow with a replay for each key, or if the keys were swapped with each
// other.
fn undo_an_import(size: Int) {
  var history =
    History<Map<Text, Int>, Definition>.remembering(Map(), define, swap_counting, merge_keys)
  ids = history.record_all(List.filled_by(size, at => Definition { key: "key {at}", value: at }))
  listening = history.record(Definition { key: "port", value: 80 })
  timed("Undoing an import of {size.with_commas()} keys", () => {
    history.withdraw_all(ids).all(action => action.operation.swaps == 1)
      and history.get(listening)?.swaps == size
      and history.state == Map.of_pairs([("port", 80)])
      and history.restorable() == ids
  })
}

fn name_many_dependents() {
  var chain = filled(forgetting(), 1_000_000, chained_at)
  timed("Naming the 500,000 that depend on 500,000", () => {
    _ = chain.withdraw_all(List.filled_by(500_000, at => ActionId(2 * at + 1))) catch refusal {
      return refusal == :blocked(List.filled_by(500_000, at => ActionId(2 * at + 2)))
    }

    false
  })
}

// This is the README's way to trim. Trimming after each record would take many minutes.
fn trim_in_batches() {
  keep = 1_000_000
  var history = filled(forgetting(), keep, _ => :bump(0))
  timed("2,000,000 records, keeping 1,000,000 and trimming in batches", () => {
    for _ in 0..2_000_000 {
      history.record(:bump(1))
      if history.actions.size >= 2 * keep { history.trim(keep) }
    }

    history.actions.size == keep and history.start == [100 + keep, 100 + keep]
  })
}

fn check_many_pairs() {
  // Of the 16 pairs of these changes, each rule declines four.
  kinds = [Change.reset(0), :reset(1), :bump(0), :bump(1)]
  changes = List.filled_by(1_000, at => kinds[at % 4])
  states: List<List<Int>> = [[100, 100]]
  timed("1,000,000 pairs in the stricter check", () => {
    check_swaps_strictly(states, changes, apply, commute, (a, b) => a == b, (a, b) => a == b)
      == 750_000
  })

  timed("1,000,000 pairs in the check of merges", () => {
    check_merges(states, changes, apply, merge, (a, b) => a == b, (a, b) => a == b) == 750_000
  })

  timed("1,000,000 pairs in the check of swapping back", () => {
    check_swapping_back(states, changes, apply, commute, merge, (a, b) => a == b) == 1_500_000
  })
}
