// The drawing editor's tests, by subject. Copy from any section but the last.
import random
import system { FakeLog, FakeStdout }
import unpick { ListRefusal, check_merges, check_swapping_back, check_swaps, check_swaps_strictly }

fn draw(at: Int, shape: Str) -> Edit { Edit { at, change: :draw(shape) } }
fn paint(at: Int, color: Str) -> Edit { Edit { at, change: :paint(color) } }
fn erase(at: Int) -> Edit { Edit { at, change: :erase } }

fn history_of(steps: [Edit]) -> History<Drawing, Edit> {
  var history = History<Drawing, Edit>.remembering([], apply, commute, merge)
  for step in steps { history.record(step) }
  history
}

fn the_edits() -> List<Edit> {
  [draw(0, "cloud"), draw(1, "house"), draw(2, "tree"), paint(1, "red"), paint(2, "green")]
}

fn the_drawing() -> History<Drawing, Edit> { history_of(the_edits()) }

fn listed(drawing: Drawing) -> Text {
  visible(drawing).map(stroke => "{stroke.color} {stroke.shape}").join(", ")
}

fn ids(history: History<Drawing, Edit>) -> List<ActionId> {
  history.actions.map(action => action.id)
}

test "the paint stays on the right strokes" {
  var stdout = FakeStdout.new()
  code = with Console = edit stdout, Log = FakeLog.new() { main() }
  expect code == 0
  expect stdout.out.utf8_lossy() == """
    Drawn: black cloud, red house, green tree
    Without the cloud: red house, green tree
    Action 2 is needed by [4], so those go too
    Without the house: green tree
    With a sun: black sun, green tree
    With the house again: red house, black sun, green tree

    """
}

// ---- Checking the rules. Write tests like these three for your own ----

fn is_same_drawing(expected: Drawing, actual: Drawing) -> Bool { expected == actual }

// A swap may move an edit to another position, but mustn't alter what it does there.
fn is_same_edit(original: Edit, adjusted: Edit) -> Bool { original.change == adjusted.change }

fn examples() -> (List<Drawing>, List<Edit>) {
  erased = Stroke { shape: "moon", is_erased: true }
  drawings: List<Drawing> = [[], [Stroke { shape: "sun" }, erased, Stroke { shape: "hill" }]]
  var edits = List<Edit>()
  for at in 0..5 {
    for change in [Change.draw("bird"), :draw("boat"), :paint("red"), :paint("blue"), :erase] {
      edits.push(Edit { at, change })
    }
  }

  (drawings, edits)
}

test "each swap keeps its pair's effect, and leaves each edit itself" {
  (drawings, edits) = examples()
  checked = check_swaps_strictly(drawings, edits, apply, commute, is_same_drawing, is_same_edit)
  expect checked > 0 and checked == check_swaps(drawings, edits, apply, commute)
}

test "each merge ends the same in both orders, and leaves each edit itself" {
  // Two of the edits apply to the first drawing and 14 to the second, where each visible stroke has
  // three that conflict.
  (drawings, edits) = examples()
  expect check_merges(drawings, edits, apply, merge, is_same_drawing, is_same_edit)
    == 2 * 2 + 14 * 14 - 2 * 3 * 3
}

test "each swap and each merge swaps back exactly" {
  (drawings, edits) = examples()
  swaps = check_swaps_strictly(drawings, edits, apply, commute, is_same_drawing, is_same_edit)
  merges = check_merges(drawings, edits, apply, merge, is_same_drawing, is_same_edit)
  expect check_swapping_back(drawings, edits, apply, commute, merge, (a, b) => a == b)
    == swaps + merges
}

// ---- Restoring ----

test "restored paint finds its own stroke after later work" {
  var history = the_drawing()
  history.withdraw(4)
  history.record(draw(0, "sun"))
  history.restore([4])
  expect listed(history.state) == "black sun, black cloud, red house, green tree"
  expect ids(history) == [1, 2, 3, 4, 5, 6] and history.get(4) == paint(1, "red")
  expect history.restorable() == [] and history.record(draw(0, "bird")) == 7
}

test "without a merge rule, the paint can't be restored" {
  var history = History<Drawing, Edit>.new([], apply, commute)
  for step in the_edits() { history.record(step) }
  history.withdraw(4)
  history.record(draw(0, "sun"))
  expect history.restore([4]) fails :not_restorable(4)
}

test "a stroke is restored with or without its paint, but the paint needs the stroke" {
  var history = the_drawing()
  history.withdraw_with_dependents(2)
  history.record(draw(1, "sun"))
  expect history.restorable() == [2, 4]
  expect history.restore([4]) fails :needs([2])
  expect history.restore([2, 3, 9]) fails :not_restorable(3)

  var painted = copy history
  history.restore([2])
  expect listed(history.state) == "black cloud, black house, black sun, green tree"
  expect history.get(6) == draw(2, "sun") and history.restorable() == [4]

  painted.restore([4, 2, 4])
  expect listed(painted.state) == "black cloud, red house, black sun, green tree"
  expect painted.get(6) == draw(2, "sun") and painted.restorable() == []
}

test "actions are restored in another order than they were withdrawn in" {
  var history = the_drawing()
  history.withdraw(5)
  history.withdraw(1)
  history.record(draw(2, "sun"))
  history.restore([5])
  expect listed(history.state) == "red house, green tree, black sun"
  expect history.get(5) == paint(1, "green")

  history.restore([1])
  expect listed(history.state) == "black cloud, red house, green tree, black sun"
  expect history.actions[..5] == the_drawing().actions and history.get(6) == draw(3, "sun")
}

test "an action that's older than the trimmed ones comes back after the start" {
  var history = the_drawing()
  history.withdraw(1)
  history.trim(2)
  history.restore([1])
  expect listed(history.state) == "black cloud, red house, green tree" and ids(history) == [1, 4, 5]
  expect listed(history.start) == "black house, black tree"

  history.withdraw(1)
  history.forget_restorable()
  expect history.restore([1]) fails :not_restorable(1)
  expect history.record(draw(0, "bird")) == 6
}

test "a copy of a history forgets and restores apart from the original" {
  var history = the_drawing()
  history.withdraw(4)
  var draft = copy history
  draft.forget_restorable()
  expect draft.restore([4]) fails :not_restorable(4)

  history.restore([4])
  expect listed(history.state) == "black cloud, red house, green tree"
  expect listed(draft.state) == "black cloud, black house, green tree"
}

// ---- Recording a list ----

test "a whole drawing is recorded as one list, and its actions aren't tied together" {
  var history = history_of([])
  expect history.record_all(the_edits()) == [1, 2, 3, 4, 5]
  expect listed(history.state) == "black cloud, red house, green tree"

  history.withdraw(1)
  expect listed(history.state) == "red house, green tree" and ids(history) == [2, 3, 4, 5]
  expect history.withdraw(2) fails :blocked([4])
}

test "an empty list returns no ids, and changes nothing" {
  var history = the_drawing()
  history.withdraw(4)
  expect history.record_all([]) == []
  expect history.restorable() == [4] and history.record(draw(0, "sun")) == 6
}

test "restored paint finds its own stroke after a list of strokes" {
  var history = the_drawing()
  history.withdraw(4)
  expect history.record_all([draw(0, "sun"), draw(0, "bird")]) == [6, 7]
  history.restore([4])
  expect listed(history.state) == "black bird, black sun, black cloud, red house, green tree"
}

test "each edit of a list meets the restorable ones as the edit before it left them" {
  var history = the_drawing()
  history.withdraw(4)
  history.withdraw(5)
  expect history.record_all([draw(0, "sun"), paint(2, "blue")]) == [6, 7]
  expect history.restorable() == [5]
  history.restore([5])
  expect listed(history.state) == "black sun, black cloud, blue house, green tree"
}

test "a list that's refused neither shifts nor loses a restorable edit" {
  var history = the_drawing()
  history.withdraw(4)
  history.withdraw(5)
  expect history.record_all([
    draw(0, "sun"),
    paint(2, "blue"),
    paint(9, "pink"),
  ]) fails ListRefusal { place: 2, .. }
  expect listed(history.state) == "black cloud, black house, black tree"
  expect ids(history) == [1, 2, 3] and history.restorable() == [4, 5]

  history.restore([4, 5])
  expect history.actions == the_drawing().actions and history.record(draw(0, "sun")) == 6
}

// ---- Withdrawing several actions ----

test "a stroke and its paint are withdrawn together, and restored as they were" {
  var history = the_drawing()
  expect history.withdraw_all([4, 2, 4]).map(action => action.id) == [2, 4]
  expect listed(history.state) == "black cloud, green tree" and ids(history) == [1, 3, 5]
  history.restore([2, 4])
  expect history.actions == the_drawing().actions
}

test "strokes aren't withdrawn together without their paints, or with an unknown id" {
  var history = the_drawing()
  expect history.withdraw_all([3, 2]) fails :blocked([4, 5])
  expect history.withdraw_all([2, 9, 8]) fails :unknown(9)
  expect history.withdraw_all([]) == []
  expect history.actions == the_drawing().actions and history.state == the_drawing().state
  expect history.restorable() == []

  history.withdraw_all([3, 2, 4, 5])
  expect listed(history.state) == "black cloud"
}

test "new paint loses only its own stroke's part of what was withdrawn together" {
  var history = the_drawing()
  history.withdraw_all([5, 1, 4])
  expect listed(history.state) == "black house, black tree"
  expect history.record(paint(0, "blue")) == 6 and history.restorable() == [1, 5]

  history.restore([1, 5])
  expect listed(history.state) == "black cloud, blue house, green tree"
  expect ids(history) == [1, 2, 3, 5, 6] and history.get(6) == paint(1, "blue")
}

test "one stroke and its paint are restored after the whole drawing was withdrawn" {
  var history = the_drawing()
  expect history.withdraw_all([3, 2]) fails blocked
    and "{blocked}" == "later actions depend on it: 4, 5"
  history.withdraw_all([1, 2, 3, 4, 5])
  expect history.state == []

  expect history.restore([5, 4]) fails needs
    and "{needs}" == "other withdrawn actions are needed: 2, 3"
  history.restore([5, 3])
  expect listed(history.state) == "green tree" and history.restorable() == [1, 2, 4]
}

// ---- Erased strokes ----

test "an erased stroke keeps its position, and can't be painted or erased again" {
  var history = history_of([draw(0, "hill"), draw(1, "house"), erase(0), paint(1, "red")])
  expect listed(history.state) == "red house" and history.dependents(1) == [3]
  expect history.record(each(paint(0, "green"), erase(0))) fails Inapplicable { .. }
}

test "an erased stroke keeps its position even after a trim" {
  var history = history_of([draw(0, "hill"), draw(1, "house"), draw(2, "tree"), erase(0)])
  history.withdraw(2)
  history.trim(0)
  history.restore([2])
  expect listed(history.state) == "black house, black tree"
  expect ids(history) == [2] and history.get(2) == draw(1, "house")
  expect history.record(paint(0, "red")) fails Inapplicable { reason: "there's no such position" }
}

test "a stroke comes back in front of one that was erased while it was withdrawn" {
  var history = history_of([draw(0, "hill"), draw(1, "house")])
  history.withdraw(2)
  history.record(erase(0))
  history.withdraw(3)
  history.restore([2])
  expect listed(history.state) == "black hill, black house"
}

test "restoring an erase and withdrawing it again leaves its stroke behind a newer one" {
  var history = history_of([draw(0, "hill"), erase(0)])
  history.withdraw(2)
  history.record(draw(1, "house"))
  history.restore([2])
  history.withdraw(2)
  expect listed(history.state) == "black hill, black house"
}

test "a restored stroke comes back on its own side of an erased neighbor" {
  var history = history_of([draw(0, "hill"), draw(1, "house"), erase(0)])
  history.withdraw(2)
  history.restore([2])
  expect listed(history.state) == "black house"
  history.withdraw(3)
  expect listed(history.state) == "black hill, black house"
}

// ---- Random sessions ----

// What the user meant by an action, in terms of a stroke's shape and not its position.
data Intent { id: ActionId, shape: Text, change: Change }

fn intended_colors(intents: [Intent]) -> Map<Text, Text> {
  var colors = Map<Text, Text>()
  for intent in intents {
    match intent.change {
      :draw(_) => colors[intent.shape] = "black"
      :paint(color) => colors[intent.shape] = color
      :erase => _ = colors.swap_remove(intent.shape)
    }
  }

  colors
}

fn visible_colors(drawing: Drawing) -> Map<Text, Text> {
  Map.of(visible(drawing), stroke => (stroke.shape, stroke.color))
}

fn shapes_also_in(drawing: Drawing, other: Drawing) -> List<Text> {
  drawing.map(stroke => stroke.shape).filter(shape => other.any(stroke => stroke.shape == shape))
}

// Each action is still its own change, to its own stroke, and no two strokes have changed order.
fn expect_as_intended(history: History<Drawing, Edit>, intents: [Intent], before: Drawing) {
  expect history.actions.map(action => (action.id, action.operation.change))
    == intents.map(intent => (intent.id, intent.change))
  expect visible_colors(history.state) == intended_colors(intents)
  expect shapes_also_in(history.state, before) == shapes_also_in(before, history.state)
}

// Each turn has its own shape and color. Of the edits that don't draw, `erase_percent` erase and
// the rest paint, and those may miss the visible strokes.
fn random_edit(drawing: Drawing, edit rng: random.Rng, turn: Int, erase_percent: Int) -> Edit {
  at = rng.below(drawing.size + 1)
  if rng.below(4) == 0 { return draw(at, "shape {turn}") }
  if rng.below(100) < erase_percent { erase(at) } else { paint(at, "color {turn}") }
}

// Tries random edits until one is recorded, and returns what that one meant.
fn record_at_random(
  edit history: History<Drawing, Edit>,
  edit rng: random.Rng,
  turn: Int,
  erase_percent: Int = 33,
) -> ignorable Intent {
  loop {
    step = random_edit(history.state, edit rng, turn, erase_percent)
    if step.change is :draw(_) or is_visible(history.state, step.at) {
      shape: Text = if step.change is :draw(drawn) { drawn } else { history.state[step.at].shape }
      return Intent { id: history.record(step), shape, change: step.change }
    }

    expect history.record(step) fails Inapplicable { .. }
  }
}

// A rule can be sound and still give one action another's effect, so this uses no swaps at all.
test "each edit that stays still does what it did, to the same stroke" {
  var rng = random.new(each(0..30))
  var history = History<Drawing, Edit>.new([], apply, commute), intents = List<Intent>()
  for turn in 0..200 {
    before = copy history.state
    if intents.size > 0 and rng.below(5) == 0 {
      chosen = intents[rng.below(intents.size)]
      history.withdraw_with_dependents(chosen.id)
      intents.retain(intent => intent.id < chosen.id or intent.shape != chosen.shape)
    } else {
      intents.push(record_at_random(edit history, edit rng, turn, erase_percent: 50))
    }

    expect_as_intended(history, intents, before)
  }
}

// This uses no swaps or merges either. An edit needs the earlier edits of its stroke, and new work
// on a stroke conflicts with its withdrawn edits.
test "each edit that's restored does what it did, to the same stroke" {
  var rng = random.new(each(0..30))
  var history = history_of([])
  var intents = List<Intent>(), withdrawn = List<Intent>()
  for turn in 0..200 {
    before = copy history.state
    if rng.below(4) == 0 and rng.choice(intents) is some(chosen) {
      history.withdraw_with_dependents(chosen.id)
      withdrawn += intents.filter(other => other.id >= chosen.id and other.shape == chosen.shape)
      withdrawn.sort_by(intent => intent.id)
      intents.retain(intent => not withdrawn.has(intent))
    } else if rng.below(4) == 0 and rng.choice(withdrawn) is some(chosen) {
      wanted = withdrawn.filter(other => other.id <= chosen.id and other.shape == chosen.shape)
      needed = wanted[..wanted.size - 1].map(intent => intent.id)
      if needed.size > 0 {
        expect history.restore([chosen.id]) fails :needs(named) and named == needed
      }

      history.restore(needed + [chosen.id])
      intents = (intents + wanted).sorted_by(intent => intent.id)
      withdrawn.retain(intent => not wanted.has(intent))
    } else {
      intent = record_at_random(edit history, edit rng, turn)
      intents.push(intent)
      withdrawn.retain(other => other.shape != intent.shape)
    }

    expect history.restorable() == withdrawn.map(intent => intent.id)
    expect_as_intended(history, intents, before)
  }
}

test "restoring a whole withdrawal straight away gives the drawing from before" {
  var rng = random.new(each(0..30))
  var history = history_of([])
  for turn in 0..100 {
    _ = record_at_random(edit history, edit rng, turn)
    before = copy history.state
    withdrawn = history.withdraw_with_dependents(ids(history)[rng.below(history.actions.size)])
    if rng.below(5) == 0 { continue }
    history.restore(withdrawn.map(action => action.id))
    expect history.state == before
  }
}

fn restore_with_needs(edit history: History<Drawing, Edit>, id: ActionId) {
  history.restore([id]) catch :needs(needed) { history.restore(needed + [id]) }
}

// Takes any step that an editor could.
fn act_at_random(edit history: History<Drawing, Edit>, edit rng: random.Rng, turn: Int) {
  match rng.below(20) {
    0..=8 => record_at_random(edit history, edit rng, turn, erase_percent: 75)
    9..=12 if rng.choice(ids(history)) is some(id) => history.withdraw_with_dependents(id)
    13 => {
      chosen = ids(history).filter(_ => rng.below(4) == 0)
      _ = history.withdraw_all(chosen) catch :blocked(others) {
        history.withdraw_all(chosen + others)
      }
    }
    14..=18 if rng.choice(history.restorable()) is some(id) => restore_with_needs(edit history, id)
    else => history.trim(rng.below(20))
  }
}

// This remembers every drawing of a session, since a stroke can move while it's out of sight.
test "a stroke that was ever seen behind another is never seen in front of it" {
  var rng = random.new(each(0..200))
  var history = history_of([]), seen_behind = Set<(Text, Text)>()
  for turn in 0..80 {
    act_at_random(edit history, edit rng, turn)
    shapes = visible(history.state).map(stroke => stroke.shape)
    for at, front in shapes {
      for back in shapes[..at] {
        expect not seen_behind.has((front, back))
        seen_behind.add((back, front))
      }
    }
  }
}

// ---- Rules that are wrong on purpose, for the checks to catch. Don't copy these ----

fn merge_blindly(withdrawn: Edit, new: Edit) -> Merged<Edit>? { Merged { withdrawn, new } }

test "a merge rule that adjusts nothing is caught" {
  drawings: List<Drawing> = [[]]
  edits = [draw(0, "bird"), draw(0, "boat"), erase(0)]
  expect check_merges(drawings, edits, apply, merge, is_same_drawing, is_same_edit) == 4
  expect check_merges(
    drawings, edits, apply, merge_blindly, is_same_drawing, is_same_edit,
  ) fails :effect_changed(bad) and (bad.withdrawn, bad.new) == (edits[0], edits[1])
}

// A wrong rule. The stroke ends up in the same color, but each paint has become the other.
fn exchange_paints(earlier: Edit, later: Edit) -> Swapped<Edit>? {
  is_repaint = earlier.at == later.at and earlier.change is :paint(_) and later.change is :paint(_)
  if is_repaint { Swapped { earlier: later, later: earlier } } else { commute(earlier, later) }
}

test "a rule that exchanges two paints of one stroke is caught" {
  drawings: List<Drawing> = [[Stroke { shape: "sun" }]]
  edits = [paint(0, "red"), paint(0, "green")]
  expect check_swaps_strictly(
    drawings, edits, apply, exchange_paints, is_same_drawing, is_same_edit,
  ) fails :action_changed(bad) and [bad.earlier, bad.later] == edits
}

// A wrong design, in which an erase closes the gap.
fn apply_closing(edit drawing: Drawing, step: Edit) fails Inapplicable {
  apply(edit drawing, step)
  drawing = visible(drawing)
}

fn moved_by(step: Edit, other: Edit, direction: Int) -> Edit {
  distance = if other.change is :erase { -1 } else { shift(other.change) }
  Edit { ..step, at: step.at + direction * distance }
}

fn commute_closing(earlier: Edit, later: Edit) -> Swapped<Edit>? {
  if later.at < earlier.at or (later.at == earlier.at and later.change is :draw(_)) {
    Swapped { earlier: moved_by(earlier, later, 1), later }
  } else if later.at > earlier.at or earlier.change is :erase {
    Swapped { earlier, later: moved_by(later, earlier, -1) }
  } else {
    none
  }
}

fn merge_closing(withdrawn: Edit, new: Edit) -> Merged<Edit>? {
  if withdrawn.at < new.at or (withdrawn.at == new.at and withdrawn.change is :draw(_)) {
    Merged { withdrawn, new: moved_by(new, withdrawn, 1) }
  } else if new.at < withdrawn.at or new.change is :draw(_) {
    Merged { withdrawn: moved_by(withdrawn, new, 1), new }
  } else {
    none
  }
}

test "rules that close an erased stroke's gap are caught" {
  drawings: List<Drawing> = [[Stroke { shape: "hill" }]]
  edits = [draw(1, "house"), erase(0)]
  expect check_swapping_back(
    drawings,
    edits,
    apply_closing,
    commute_closing,
    merge_closing,
    (a, b) => a == b,
  ) fails :after_swap(bad)
    and [bad.first, bad.second] == edits
    and bad.actual == (draw(0, "house"), erase(1))
}
