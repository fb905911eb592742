// Tries `check_swaps_strictly` on many rules, against a plain version and against real withdrawals.
import random
import unpick { BadSwap, History, Inapplicable, SwapFault, Swapped, check_swaps_strictly }
import ./numbers { add, are_equal }

// Three states and three operations, with a table for each of the user's four functions.
data World {
  effects: Map<(Int, Int), Int> = Map(),
  swaps: Map<(Int, Int), Swapped<Int>> = Map(),
  same_states: Set<(Int, Int)> = Set(),
  same_actions: Set<(Int, Int)> = Set(),
}

// The comparisons needn't be symmetric, or even hold of a value and itself.
fn random_world(edit rng: random.Rng) -> World {
  var world = World {}
  for a in 0..3 {
    for b in 0..3 {
      if rng.below(10) > 0 { world.effects[(a, b)] = rng.below(3) }
      if rng.below(2) > 0 {
        world.swaps[(a, b)] = Swapped { earlier: rng.below(3), later: rng.below(3) }
      }

      if rng.below(8) > 0 { world.same_states.add((a, b)) }
      if rng.below(8) > 0 { world.same_actions.add((a, b)) }
    }
  }

  world
}

fn World.apply(self, edit state: Int, operation: Int) fails Inapplicable {
  state = @effects.get((state, operation)) else fail Inapplicable { reason: "no such effect" }
}

fn World.after(self, state: Int, first: Int, second: Int) -> Int? {
  @effects.get((try @effects.get((state, first)), second))
}

// Lists every swap among the examples, in order, whether it's good or bad.
fn World.swaps_among(self, states: [Int], operations: [Int]) -> List<BadSwap<Int, Int>> {
  states.flat_map(state => operations.flat_map(earlier => operations.filter_map(later => {
    swapped = try @swaps.get((earlier, later))
    expected = try @after(state, earlier, later)
    actual = @after(state, swapped.later, swapped.earlier)
    some(BadSwap { state, earlier, later, swapped, expected, actual })
  })))
}

fn World.fault_in(self, swap: BadSwap<Int, Int>) -> SwapFault<Int, Int>? {
  actual = swap.actual else return :effect_changed(swap)
  if not @same_states.has((swap.expected, actual)) { return :effect_changed(swap) }
  if not @same_actions.has((swap.earlier, swap.swapped.earlier)) { return :action_changed(swap) }
  if not @same_actions.has((swap.later, swap.swapped.later)) { return :action_changed(swap) }
  none
}

fn World.check(self, states: [Int], operations: [Int]) -> Int {
  check_swaps_strictly(
    states,
    operations,
    (edit state, operation) => @apply(edit state, operation),
    (earlier, later) => @swaps.get((earlier, later)),
    (expected, actual) => @same_states.has((expected, actual)),
    (original, adjusted) => @same_actions.has((original, adjusted)),
  )
}

// The examples may be empty, out of order or repeated.
test "the check agrees with a plain version" {
  var rng = random.new(1), outcomes = Set<Text>()
  for _ in 0..3000 {
    world = random_world(edit rng)
    states = List.filled_by(rng.below(4), _ => rng.below(3))
    operations = List.filled_by(rng.below(4), _ => rng.below(3))
    swaps = world.swaps_among(states, operations)
    if swaps.filter_map(swap => world.fault_in(swap)).first() is some(first) {
      expect world.check(states, operations) fails fault and fault == first
      outcomes.add(if first is :effect_changed(_) { "effect" } else { "action" })
    } else {
      expect world.check(states, operations) == swaps.size
      outcomes.add(if swaps.is_empty() { "nothing" } else { "passed" })
    }
  }

  expect outcomes.size == 4
}

const amounts = [1, 10]

// Each of the four pairs has a digit of the number, in base 5. It declines the pair, or chooses one
// of the amounts for each field.
fn numbered_rule(earlier: Int, later: Int, number: Int) -> Swapped<Int>? {
  pair = 2 * (try amounts.find(earlier)) + (try amounts.find(later))
  digit = number / 5.pow(pair) % 5
  if digit == 4 {
    none
  } else {
    Swapped { earlier: amounts[digit / 2], later: amounts[digit % 2] }
  }
}

// Whether withdrawing any action from any history of three leaves each action its own amount.
fn withdraws_the_right_amounts(number: Int) -> Bool {
  for choices in 0..8 {
    recorded = List.filled_by(3, at => amounts[(choices >> at) & 1])
    for chosen in 0..3 {
      var history = History<Int, Int>.new(0, add, numbered_rule(_, _, number))
      ids = recorded.map(amount => history.record(amount))
      withdrawn = history.withdraw_with_dependents(ids[chosen])
      for action in history.actions + withdrawn {
        if action.operation != recorded[Int(action.id) - 1] { return false }
      }
    }
  }

  true
}

fn passes_check(number: Int) -> Bool {
  _ = check_swaps_strictly(
    [0],
    amounts,
    add,
    (earlier, later) => numbered_rule(earlier, later, number),
    are_equal,
    are_equal,
  ) catch _ {
    return false
  }

  true
}

test "of every rule for two amounts, just those pass that never withdraw the wrong one" {
  number = each(0..625)
  expect passes_check(number) == withdraws_the_right_amounts(number)
}
