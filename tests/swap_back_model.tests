// Tries `check_swapping_back` on many pairs of rules, against a plain version.
import random
import unpick { BadSwapBack, Inapplicable, Merged, SwapBackFault, Swapped, check_swapping_back }

// Three states and three operations, with a table for each of the user's four functions.
data World {
  effects: Map<(Int, Int), Int> = Map(),
  swaps: Map<(Int, Int), (Int, Int)> = Map(),  // Both pairs are in the order in which they run.
  merges: Map<(Int, Int), Merged<Int>> = Map(),
  same_operations: Set<(Int, Int)> = Set(),
}

// The comparison needn't be symmetric, or even hold of a value and itself.
fn random_world(edit rng: random.Rng) -> World {
  var world = World {}
  for a in 0..3 {
    for b in 0..3 {
      if rng.below(5) > 0 { world.effects[(a, b)] = rng.below(3) }
      if rng.below(4) > 0 { world.swaps[(a, b)] = (rng.below(3), rng.below(3)) }
      if rng.below(2) > 0 {
        world.merges[(a, b)] = Merged { withdrawn: rng.below(3), new: rng.below(3) }
      }

      if rng.below(8) > 0 { world.same_operations.add((a, b)) }
    }
  }

  world
}

fn World.apply(self, edit state: Int, operation: Int) fails Inapplicable {
  state = @effects.get((state, operation)) else fail Inapplicable { reason: "no such effect" }
}

fn World.swap_of(self, state: Int, first: Int, second: Int) -> SwapBackFault<Int, Int>? {
  _ = try @effects.get((try @effects.get((state, first)), second))
  reordered = try @swaps.get((first, second))
  actual = @swaps.get(reordered)
  :after_swap(BadSwapBack { state, first, second, reordered, expected: (first, second), actual })
}

fn World.merge_of(self, state: Int, first: Int, second: Int) -> SwapBackFault<Int, Int>? {
  if not (@effects.has((state, first)) and @effects.has((state, second))) { return none }
  Merged { withdrawn, new } = try @merges.get((first, second))
  reordered = (second, withdrawn)
  actual = @swaps.get(reordered)
  :after_merge(BadSwapBack { state, first, second, reordered, expected: (first, new), actual })
}

// Lists every swap and merge among the examples, in order, whether it's good or bad.
fn World.trials(self, states: [Int], operations: [Int]) -> List<SwapBackFault<Int, Int>> {
  states.flat_map(state => operations.flat_map(first => operations.flat_map(second => {
    [@swap_of(state, first, second), @merge_of(state, first, second)].filter_map(trial => trial)
  })))
}

fn World.is_bad(self, trial: SwapBackFault<Int, Int>) -> Bool {
  match trial {
    :after_swap(example) | :after_merge(example) => not (example.actual is some((a, b))
      and @same_operations.has((example.expected.0, a))
      and @same_operations.has((example.expected.1, b)))
  }
}

fn World.check(self, states: [Int], operations: [Int]) -> Int {
  check_swapping_back(
    states,
    operations,
    (edit state, operation) => @apply(edit state, operation),
    (a, b) => @swaps.get((a, b)).map(((later, earlier)) => Swapped { earlier, later }),
    (withdrawn, new) => @merges.get((withdrawn, new)),
    (expected, actual) => @same_operations.has((expected, actual)),
  )
}

// The examples may be empty, out of order or repeated.
test "the check of swapping back agrees with a plain version" {
  var rng = random.new(1), outcomes = Set<Text>()
  for _ in 0..3000 {
    world = random_world(edit rng)
    states = List.filled_by(rng.below(4), _ => rng.below(3))
    operations = List.filled_by(rng.below(4), _ => rng.below(3))
    trials = world.trials(states, operations)
    if trials.first_where(trial => world.is_bad(trial)) is some(first) {
      expect world.check(states, operations) fails fault and fault == first
      outcomes.add(match first {
        :after_swap(bad) => "swap, declined: {bad.actual is none}"
        :after_merge(bad) => "merge, declined: {bad.actual is none}"
      })
    } else {
      expect world.check(states, operations) == trials.size
      outcomes.add(if trials.is_empty() { "nothing" } else { "passed" })
    }
  }

  expect outcomes.size == 6
}
