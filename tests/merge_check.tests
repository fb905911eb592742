import random
import unpick { BadMerge, Inapplicable, MergeFault, Merged, check_merges }
import ./numbers { add, are_equal, keep_highest, merge_exchanging, merge_freely }

fn check_totals(totals: [Int], amounts: [Int], merge: fn(Int, Int) -> Merged<Int>?) -> Int {
  check_merges(totals, amounts, add, merge, are_equal, are_equal)
}

// Unlike in a swap, exchanging the fields runs one operation twice, so the effect changes too.
test "a rule that exchanges the fields is caught, and the effect wins as the reason" {
  expect check_totals([0], [1, 10, 100], merge_freely) == 9
  expect check_totals([0], [1, 10, 100], merge_exchanging) fails :effect_changed(bad)
    and bad == BadMerge {
      state: 0,
      withdrawn: 1,
      new: 10,
      merged: Merged { withdrawn: 10, new: 1 },
      withdrawn_first: 2,
      new_first: 20,
    }
}

fn check_highest(merge: fn(Int, Int) -> Merged<Int>?) -> Int {
  check_merges([0], [1, 10], keep_highest, merge, are_equal, are_equal)
}

test "a change to either action alone is caught" {
  expect check_highest((withdrawn, new) => Merged {
    withdrawn: max(withdrawn, new),
    new,
  }) fails :action_changed(bad) and (bad.withdrawn, bad.new) == (1, 10)

  expect check_highest((withdrawn, new) => Merged {
    withdrawn,
    new: max(withdrawn, new),
  }) fails :action_changed(bad) and (bad.withdrawn, bad.new) == (10, 1)
}

test "a pair is skipped if it's declined, and isn't even offered if either doesn't apply" {
  expect check_totals([0], [1, 10], (_, _) => none) == 0
  expect check_totals([0], [-1, 10], (withdrawn, new) => {
    if withdrawn < 0 or new < 0 { panic("this doesn't apply from 0") }
    Merged { withdrawn, new }
  }) == 1
}

test "two operations that only apply alone have changed the effect" {
  expect check_totals([5], [-3], merge_freely) fails :effect_changed(bad)
    and bad.withdrawn_first is none
    and bad.new_first is none
}

// Three states and three operations, with a table for each of the user's four functions.
data World {
  effects: Map<(Int, Int), Int> = Map(),
  merges: Map<(Int, Int), Merged<Int>> = Map(),
  same_states: Set<(Int, Int)> = Set(),
  same_actions: Set<(Int, Int)> = Set(),
}

// The comparisons needn't be symmetric, or even hold of a value and itself.
fn random_world(edit rng: random.Rng) -> World {
  var world = World {}
  for a in 0..3 {
    for b in 0..3 {
      if rng.below(10) > 0 { world.effects[(a, b)] = rng.below(3) }
      if rng.below(2) > 0 {
        world.merges[(a, b)] = Merged { withdrawn: rng.below(3), new: rng.below(3) }
      }

      if rng.below(8) > 0 { world.same_states.add((a, b)) }
      if rng.below(8) > 0 { world.same_actions.add((a, b)) }
    }
  }

  world
}

fn World.apply(self, edit state: Int, operation: Int) fails Inapplicable {
  state = @effects.get((state, operation)) else fail Inapplicable { reason: "no such effect" }
}

// Lists every merge among the examples, in order, whether it's good or bad.
fn World.merges_among(self, states: [Int], operations: [Int]) -> List<BadMerge<Int, Int>> {
  states.flat_map(state => operations.flat_map(withdrawn => operations.filter_map(new => {
    merged = try @merges.get((withdrawn, new))
    withdrawn_first = @effects.get((try @effects.get((state, withdrawn)), merged.new))
    new_first = @effects.get((try @effects.get((state, new)), merged.withdrawn))
    some(BadMerge { state, withdrawn, new, merged, withdrawn_first, new_first })
  })))
}

fn World.fault_in(self, merge: BadMerge<Int, Int>) -> MergeFault<Int, Int>? {
  one = merge.withdrawn_first else return :effect_changed(merge)
  other = merge.new_first else return :effect_changed(merge)
  if not @same_states.has((one, other)) { return :effect_changed(merge) }
  pairs = [(merge.withdrawn, merge.merged.withdrawn), (merge.new, merge.merged.new)]
  if pairs.all(pair => @same_actions.has(pair)) { none } else { :action_changed(merge) }
}

fn World.check(self, states: [Int], operations: [Int]) -> Int {
  check_merges(
    states,
    operations,
    (edit state, operation) => @apply(edit state, operation),
    (withdrawn, new) => @merges.get((withdrawn, new)),
    (one, other) => @same_states.has((one, other)),
    (original, adjusted) => @same_actions.has((original, adjusted)),
  )
}

// The examples may be empty, out of order or repeated.
test "the check of merges agrees with a plain version" {
  var rng = random.new(1), outcomes = Set<Text>()
  for _ in 0..3000 {
    world = random_world(edit rng)
    states = List.filled_by(rng.below(4), _ => rng.below(3))
    operations = List.filled_by(rng.below(4), _ => rng.below(3))
    merges = world.merges_among(states, operations)
    if merges.filter_map(merge => world.fault_in(merge)).first() is some(first) {
      expect world.check(states, operations) fails fault and fault == first
      outcomes.add(if first is :effect_changed(_) { "effect" } else { "action" })
    } else {
      expect world.check(states, operations) == merges.size
      outcomes.add(if merges.is_empty() { "nothing" } else { "passed" })
    }
  }

  expect outcomes.size == 4
}
