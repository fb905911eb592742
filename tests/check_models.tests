// Compares three of the checks with plain versions, on random rules and examples.
import random
import unpick {
  BadMerge, BadSwap, BadSwapBack, Inapplicable, MergeFault, Merged, SwapBackFault, SwapFault,
  Swapped, check_merges, check_swapping_back, check_swaps_strictly,
}

// All that a user gives a check: examples of three states and three operations, and a table for
// each function.
data World {
  states: List<Int>,
  operations: List<Int>,
  effects: Map<(Int, Int), Int> = Map(),
  swaps: Map<(Int, Int), Swapped<Int>> = Map(),
  merges: Map<(Int, Int), Merged<Int>> = Map(),
  same_states: Set<(Int, Int)> = Set(),
  same_operations: Set<(Int, Int)> = Set(),
}

// One in this many operations doesn't apply, and one in this many swaps is declined.
data Odds { inapplicable: Int = 10, declined: Int = 2 }

// The examples may be empty, out of order or repeated. The comparisons needn't be symmetric, or
// even hold of a value and itself.
fn random_world(edit rng: random.Rng, odds: Odds) -> World {
  states = List.filled_by(rng.below(4), _ => rng.below(3))
  operations = List.filled_by(rng.below(4), _ => rng.below(3))
  var world = World { states, operations }
  for a in 0..3 {
    for b in 0..3 {
      if rng.below(odds.inapplicable) > 0 { world.effects[(a, b)] = rng.below(3) }
      if rng.below(odds.declined) > 0 {
        world.swaps[(a, b)] = Swapped { earlier: rng.below(3), later: rng.below(3) }
      }

      if rng.below(2) > 0 {
        world.merges[(a, b)] = Merged { withdrawn: rng.below(3), new: rng.below(3) }
      }

      if rng.below(8) > 0 { world.same_states.add((a, b)) }
      if rng.below(8) > 0 { world.same_operations.add((a, b)) }
    }
  }

  world
}

// Compares a check with its plain version in many worlds, and returns the ways in which that ended.
fn outcomes_in_worlds<E>(odds: Odds, compare: fn(World) -> Text fails E) -> List<Text> fails E {
  var rng = random.new(1), outcomes = Set<Text>()
  for _ in 0..3000 { outcomes.add(compare(random_world(edit rng, odds))) }
  outcomes.keys().sorted()
}

fn World.apply(self, edit state: Int, operation: Int) fails Inapplicable {
  state = @effects.get((state, operation)) else fail Inapplicable { reason: "no such effect" }
}

fn World.after(self, state: Int, first: Int, second: Int) -> Int? {
  @effects.get((try @effects.get((state, first)), second))
}

fn World.both_apply(self, state: Int, first: Int, second: Int) -> Bool {
  @effects.has((state, first)) and @effects.has((state, second))
}

// Lists each state with each pair of operations, in the order in which a check tries them.
fn World.examples(self) -> List<(Int, Int, Int)> {
  @states.flat_map(state => @operations.flat_map(first => {
    @operations.map(second => (state, first, second))
  }))
}

// Lists every swap among the examples, whether it's good or bad.
fn World.all_swaps(self) -> List<BadSwap<Int, Int>> {
  @examples().filter_map(((state, earlier, later)) => {
    swapped = try @swaps.get((earlier, later))
    expected = try @after(state, earlier, later)
    actual = @after(state, swapped.later, swapped.earlier)
    some(BadSwap { state, earlier, later, swapped, expected, actual })
  })
}

fn World.fault_in_swap(self, swap: BadSwap<Int, Int>) -> SwapFault<Int, Int>? {
  actual = swap.actual else return :effect_changed(swap)
  if not @same_states.has((swap.expected, actual)) { return :effect_changed(swap) }
  pairs = [(swap.earlier, swap.swapped.earlier), (swap.later, swap.swapped.later)]
  if pairs.all(pair => @same_operations.has(pair)) { none } else { :action_changed(swap) }
}

fn World.check_its_swaps(self) -> Int {
  check_swaps_strictly(
    @states,
    @operations,
    (edit state, operation) => @apply(edit state, operation),
    (earlier, later) => @swaps.get((earlier, later)),
    (expected, actual) => @same_states.has((expected, actual)),
    (original, adjusted) => @same_operations.has((original, adjusted)),
  )
}

test "the strict check of swaps agrees with a plain version" {
  outcomes = outcomes_in_worlds(Odds {}, world => {
    swaps = world.all_swaps()
    if swaps.filter_map(swap => world.fault_in_swap(swap)).first() is some(first) {
      expect world.check_its_swaps() fails fault and fault == first
      if first is :effect_changed(_) { "effect changed" } else { "action changed" }
    } else {
      expect world.check_its_swaps() == swaps.size
      if swaps.is_empty() { "nothing checked" } else { "passed" }
    }
  })

  expect outcomes == ["action changed", "effect changed", "nothing checked", "passed"]
}

// Lists every merge among the examples, whether it's good or bad.
fn World.all_merges(self) -> List<BadMerge<Int, Int>> {
  @examples().filter_map(((state, withdrawn, new)) => {
    if not @both_apply(state, withdrawn, new) { return none }
    merged = try @merges.get((withdrawn, new))
    withdrawn_first = @after(state, withdrawn, merged.new)
    new_first = @after(state, new, merged.withdrawn)
    some(BadMerge { state, withdrawn, new, merged, withdrawn_first, new_first })
  })
}

fn World.fault_in_merge(self, merge: BadMerge<Int, Int>) -> MergeFault<Int, Int>? {
  one = merge.withdrawn_first else return :effect_changed(merge)
  other = merge.new_first else return :effect_changed(merge)
  if not @same_states.has((one, other)) { return :effect_changed(merge) }
  pairs = [(merge.withdrawn, merge.merged.withdrawn), (merge.new, merge.merged.new)]
  if pairs.all(pair => @same_operations.has(pair)) { none } else { :action_changed(merge) }
}

fn World.check_its_merges(self) -> Int {
  check_merges(
    @states,
    @operations,
    (edit state, operation) => @apply(edit state, operation),
    (withdrawn, new) => @merges.get((withdrawn, new)),
    (one, other) => @same_states.has((one, other)),
    (original, adjusted) => @same_operations.has((original, adjusted)),
  )
}

test "the check of merges agrees with a plain version" {
  outcomes = outcomes_in_worlds(Odds {}, world => {
    merges = world.all_merges()
    if merges.filter_map(merge => world.fault_in_merge(merge)).first() is some(first) {
      expect world.check_its_merges() fails fault and fault == first
      if first is :effect_changed(_) { "effect changed" } else { "action changed" }
    } else {
      expect world.check_its_merges() == merges.size
      if merges.is_empty() { "nothing checked" } else { "passed" }
    }
  })

  expect outcomes == ["action changed", "effect changed", "nothing checked", "passed"]
}

// Both pairs are in the order in which they run.
fn World.swapped(self, pair: (Int, Int)) -> (Int, Int)? {
  @swaps.get(pair).map(swapped => (swapped.later, swapped.earlier))
}

fn World.swap_and_back(self, state: Int, first: Int, second: Int) -> SwapBackFault<Int, Int>? {
  _ = try @after(state, first, second)
  reordered = try @swapped((first, second))
  actual = @swapped(reordered)
  :after_swap(BadSwapBack { state, first, second, reordered, expected: (first, second), actual })
}

fn World.merge_and_back(self, state: Int, first: Int, second: Int) -> SwapBackFault<Int, Int>? {
  if not @both_apply(state, first, second) { return none }
  Merged { withdrawn, new } = try @merges.get((first, second))
  reordered = (second, withdrawn)
  actual = @swapped(reordered)
  :after_merge(BadSwapBack { state, first, second, reordered, expected: (first, new), actual })
}

// Lists every swap and merge among the examples, whether it swaps back or not.
fn World.all_swaps_back(self) -> List<SwapBackFault<Int, Int>> {
  @examples().flat_map(((state, first, second)) => {
    trials = [@swap_and_back(state, first, second), @merge_and_back(state, first, second)]
    trials.filter_map(trial => trial)
  })
}

fn World.is_bad(self, trial: SwapBackFault<Int, Int>) -> Bool {
  match trial {
    :after_swap(example) | :after_merge(example) => not (example.actual is some((a, b))
      and @same_operations.has((example.expected.0, a))
      and @same_operations.has((example.expected.1, b)))
  }
}

fn World.check_its_swaps_back(self) -> Int {
  check_swapping_back(
    @states,
    @operations,
    (edit state, operation) => @apply(edit state, operation),
    (earlier, later) => @swaps.get((earlier, later)),
    (withdrawn, new) => @merges.get((withdrawn, new)),
    (expected, actual) => @same_operations.has((expected, actual)),
  )
}

test "the check of swapping back agrees with a plain version" {
  outcomes = outcomes_in_worlds(Odds { inapplicable: 5, declined: 4 }, world => {
    trials = world.all_swaps_back()
    if trials.first_where(trial => world.is_bad(trial)) is some(first) {
      expect world.check_its_swaps_back() fails fault and fault == first
      match first {
        :after_swap(bad) => if bad.actual is none { "swap stuck" } else { "swap changed" }
        :after_merge(bad) => if bad.actual is none { "merge stuck" } else { "merge changed" }
      }
    } else {
      expect world.check_its_swaps_back() == trials.size
      if trials.is_empty() { "nothing checked" } else { "passed" }
    }
  })

  expect outcomes
    == ["merge changed", "merge stuck", "nothing checked", "passed", "swap changed", "swap stuck"]
}
