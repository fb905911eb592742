// A drawing editor that withdraws old edits, and restores them. Edits name strokes by position, so
// withdrawing one renumbers the edits after it.
import unpick { ActionId, History, Inapplicable, Merged, Swapped, has_id }

part drawing_proof

// An erased stroke keeps its place, and positions count it. If the gap were closed, its two sides
// would be one position, and a restore could put a stroke back on the wrong one.
data Stroke { shape: Text, color: Text = "black", is_erased: Bool = false }
type Drawing = List<Stroke>  // From the back to the front.

type Change = draw(Text) | paint(Text) | erase
data Edit { at: Int, change: Change }

fn is_visible(drawing: Drawing, at: Int) -> Bool {
  drawing.get(at) is some(stroke) and not stroke.is_erased
}

fn visible(drawing: Drawing) -> List<Stroke> { drawing.filter(stroke => not stroke.is_erased) }

fn apply(edit drawing: Drawing, step: Edit) fails Inapplicable {
  match step.change {
    :draw(shape) if 0 <= step.at <= drawing.size => drawing.insert(step.at, Stroke { shape })
    :paint(color) if is_visible(drawing, step.at) => drawing[step.at].color = color
    :erase if is_visible(drawing, step.at) => drawing[step.at].is_erased = true
    else => fail Inapplicable { reason: "there's no such position" }
  }
}

// How far a change shifts the strokes in front of it.
table shift(change: Change) -> Int {
  :draw(_)  => 1
  :paint(_) => 0
  :erase    => 0
}

// Two edits of one stroke can't be swapped. Otherwise the edit that's further back shifts the
// other.
fn commute(earlier: Edit, later: Edit) -> Swapped<Edit>? {
  if later.at < earlier.at or (later.at == earlier.at and later.change is :draw(_)) {
    Swapped { earlier: Edit { ..earlier, at: earlier.at + shift(later.change) }, later }
  } else if later.at > earlier.at {
    Swapped { earlier, later: Edit { ..later, at: later.at - shift(earlier.change) } }
  } else {
    none
  }
}

// Two paints or erases of one stroke conflict. Otherwise the edit that's further back shifts the
// other. At one position that's a draw, and of two draws it's the withdrawn one.
fn merge(withdrawn: Edit, new: Edit) -> Merged<Edit>? {
  if withdrawn.at < new.at or (withdrawn.at == new.at and withdrawn.change is :draw(_)) {
    Merged { withdrawn, new: Edit { ..new, at: new.at + shift(withdrawn.change) } }
  } else if new.at < withdrawn.at or new.change is :draw(_) {
    Merged { withdrawn: Edit { ..withdrawn, at: withdrawn.at + shift(new.change) }, new }
  } else {
    none
  }
}

fn show(title: Str, drawing: Drawing) {
  strokes = visible(drawing).map(stroke => "{stroke.color} {stroke.shape}")
  Console.print("{title}: {strokes.join(", ")}")
}

// An editor would ask its user before it took the dependents too.
fn undo(edit history: History<Drawing, Edit>, id: ActionId) {
  // The rule is sound, so any action in the history can be undone.
  claim if has_room(old history) { succeeds == has_id(old history.actions, id) }

  proof if has_room(history) { rule_is_sound(history) }
  _ = history.withdraw(id) catch :blocked(dependents) {
    Console.print("Action {id} is needed by {dependents}, so those go too")
    history.withdraw_with_dependents(id)
    return
  }
}

fn main() {
  var history = History<Drawing, Edit>.remembering([], apply, commute, merge)
  cloud = history.record(Edit { at: 0, change: :draw("cloud") })
  house = history.record(Edit { at: 1, change: :draw("house") })
  history.record(Edit { at: 2, change: :draw("tree") })
  red = history.record(Edit { at: 1, change: :paint("red") })
  history.record(Edit { at: 2, change: :paint("green") })
  show("Drawn", history.state)

  undo(edit history, cloud)
  show("Without the cloud", history.state)

  undo(edit history, house)
  show("Without the house", history.state)

  history.record(Edit { at: 0, change: :draw("sun") })
  show("With a sun", history.state)

  history.restore([house, red])
  show("With the house again", history.state)
}
