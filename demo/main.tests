import random
import system { FakeLog, FakeStdout }
import unpick { check_swaps, check_swaps_strictly }

test "the paint stays on the right strokes" {
  var stdout = FakeStdout.new()
  code = with Console = edit stdout, Log = FakeLog.new() { main() }
  expect code == 0
  expect stdout.out.utf8_lossy() == """
    Drawn: black cloud, red house, green tree
    Without the cloud: red house, green tree
    Action 2 is needed by [4], so those go too
    Without the house: green tree

    """
}

fn is_same_drawing(expected: Drawing, actual: Drawing) -> Bool { expected == actual }

// A swap may move an edit to another position, but mustn't alter what it does there.
fn is_same_edit(original: Edit, adjusted: Edit) -> Bool { original.change == adjusted.change }

// Write a test like this one for your own rule.
test "each swap keeps its pair's effect, and leaves each edit itself" {
  drawings: List<Drawing> = [[], [Stroke { shape: "sun" }, Stroke { shape: "hill" }]]
  var edits = List<Edit>()
  for at in 0..4 {
    for change in [Change.draw("bird"), :draw("boat"), :paint("red"), :paint("blue"), :erase] {
      edits.push(Edit { at, change })
    }
  }

  checked = check_swaps_strictly(drawings, edits, apply, commute, is_same_drawing, is_same_edit)
  expect checked > 0 and checked == check_swaps(drawings, edits, apply, commute)
}

// A wrong rule. The stroke ends up in the same color, but each paint has become the other.
fn exchange_paints(earlier: Edit, later: Edit) -> Swapped<Edit>? {
  is_repaint = earlier.at == later.at and earlier.change is :paint(_) and later.change is :paint(_)
  if is_repaint { Swapped { earlier: later, later: earlier } } else { commute(earlier, later) }
}

test "a rule that exchanges two paints of one stroke is caught" {
  drawings: List<Drawing> = [[Stroke { shape: "sun" }]]
  edits = [Edit { at: 0, change: :paint("red") }, Edit { at: 0, change: :paint("green") }]
  expect check_swaps_strictly(
    drawings, edits, apply, exchange_paints, is_same_drawing, is_same_edit,
  ) fails :action_changed(bad) and [bad.earlier, bad.later] == edits
}

// What the user meant by an action, in terms of a stroke's shape and not its position.
data Intent { id: ActionId, shape: Text, change: Change }

fn intended_colors(intents: [Intent]) -> Map<Text, Text> {
  var colors = Map<Text, Text>()
  for intent in intents {
    match intent.change {
      :draw(_) => colors[intent.shape] = "black"
      :paint(color) => colors[intent.shape] = color
      :erase => _ = colors.swap_remove(intent.shape)
    }
  }

  colors
}

fn shapes_also_in(drawing: Drawing, other: Drawing) -> List<Text> {
  drawing.map(stroke => stroke.shape).filter(shape => other.any(stroke => stroke.shape == shape))
}

// A rule can be sound and still give one action another's effect, so this uses no swaps at all.
test "each edit that stays still does what it did, to the same stroke" {
  var rng = random.new(each(0..30))
  var history = History<Drawing, Edit>.new([], apply, commute), intents = List<Intent>()
  for turn in 0..200 {
    before = copy history.state
    if intents.size > 0 and rng.below(5) == 0 {
      chosen = intents[rng.below(intents.size)]
      history.withdraw_with_dependents(chosen.id)
      intents.retain(intent => intent.id < chosen.id or intent.shape != chosen.shape)
    } else if before.size > 0 and rng.below(5) < 3 {
      at = rng.below(before.size)
      change: Change = if rng.below(2) == 0 { :paint("color {turn}") } else { :erase }
      id = history.record(Edit { at, change })
      intents.push(Intent { id, shape: before[at].shape, change })
    } else {
      shape = "shape {turn}"
      id = history.record(Edit { at: rng.below(before.size + 1), change: :draw(shape) })
      intents.push(Intent { id, shape, change: :draw(shape) })
    }

    expect history.actions.map(action => (action.id, action.operation.change))
      == intents.map(intent => (intent.id, intent.change))
    expect Map.of(history.state, stroke => (stroke.shape, stroke.color)) == intended_colors(intents)
    expect shapes_also_in(history.state, before) == shapes_also_in(before, history.state)
  }
}
