import random
import system { FakeLog, FakeStdout }
import unpick { check_swaps }

test "the paint stays on the right strokes" {
  var stdout = FakeStdout.new()
  code = with Console = edit stdout, Log = FakeLog.new() { main() }
  expect code == 0
  expect stdout.out.utf8_lossy() == """
    Drawn: black cloud, red house, green tree
    Without the cloud: red house, green tree
    Action 2 is needed by [4], so those go too
    Without the house: green tree

    """
}

// Write a test like this one for your own rule.
test "every swap preserves its pair's effect" {
  drawings: List<Drawing> = [[], [Stroke { shape: "sun" }, Stroke { shape: "hill" }]]
  var edits = List<Edit>()
  for at in 0..4 {
    for change in [Change.draw("bird"), :draw("boat"), :paint("red"), :paint("blue"), :erase] {
      edits.push(Edit { at, change })
    }
  }

  expect check_swaps(drawings, edits, apply, commute) > 0
}

// What the user meant by an action, in terms of a stroke's shape and not its position.
data Intent { id: ActionId, shape: Text, change: Change }

fn intended_colors(intents: [Intent]) -> Map<Text, Text> {
  var colors = Map<Text, Text>()
  for intent in intents {
    match intent.change {
      :draw(_) => colors[intent.shape] = "black"
      :paint(color) => colors[intent.shape] = color
      :erase => _ = colors.swap_remove(intent.shape)
    }
  }

  colors
}

fn shapes_also_in(drawing: Drawing, other: Drawing) -> List<Text> {
  drawing.map(stroke => stroke.shape).filter(shape => other.any(stroke => stroke.shape == shape))
}

// A rule can be sound and still give one action another's effect, so this uses no swaps at all.
test "each edit that stays still does what it did, to the same stroke" {
  var rng = random.new(each(0..30))
  var history = History<Drawing, Edit>.new([], apply, commute), intents = List<Intent>()
  for turn in 0..200 {
    before = copy history.state
    if intents.size > 0 and rng.below(5) == 0 {
      chosen = intents[rng.below(intents.size)]
      history.withdraw_with_dependents(chosen.id)
      intents.retain(intent => intent.id < chosen.id or intent.shape != chosen.shape)
    } else if before.size > 0 and rng.below(5) < 3 {
      at = rng.below(before.size)
      change: Change = if rng.below(2) == 0 { :paint("color {turn}") } else { :erase }
      id = history.record(Edit { at, change })
      intents.push(Intent { id, shape: before[at].shape, change })
    } else {
      shape = "shape {turn}"
      id = history.record(Edit { at: rng.below(before.size + 1), change: :draw(shape) })
      intents.push(Intent { id, shape, change: :draw(shape) })
    }

    expect history.actions.map(action => (action.id, action.operation.change))
      == intents.map(intent => (intent.id, intent.change))
    expect Map.of(history.state, stroke => (stroke.shape, stroke.color)) == intended_colors(intents)
    expect shapes_also_in(history.state, before) == shapes_also_in(before, history.state)
  }
}
