// Why the drawing editor's rules are sound, and can take back what they reorder.

part of main

const max_strokes = 1 << 48  // A List has room for no more.

// Whether the drawing can't fill up, even if every action draws a stroke.
spec fn has_room(history: History<Drawing, Edit>) -> Bool {
  history.start.size + history.actions.size < max_strokes
}

// The drawing after an edit, or none if it doesn't apply.
spec fn edited(drawing: [Stroke], step: Edit) -> [Stroke]? {
  at = step.at
  match step.change {
    :draw(shape) if 0 <= at <= drawing.size => drawing[..at] + [Stroke { shape }] + drawing[at..]
    :paint(color) if 0 <= at < drawing.size and not drawing[at].is_erased =>
      drawing.with_item_at(at, Stroke { ..drawing[at], color })
    :erase if 0 <= at < drawing.size and not drawing[at].is_erased =>
      drawing.with_item_at(at, Stroke { ..drawing[at], is_erased: true })
    else => none
  }
}

proof fn applies_as_edited(history: History<Drawing, Edit>, drawing: Drawing, step: Edit) {
  require drawing.size < max_strokes
  claim identical(history.applied(some(drawing), step), edited(drawing, step))
}

proof fn grows_by_one_stroke(history: History<Drawing, Edit>, steps: Int, drawing: Drawing) {
  require 0 <= steps < max_strokes - history.start.size, history.can_reach(steps, drawing)
  claim drawing.size <= history.start.size + steps

  if steps == 0 { return }
  prove every before: Drawing, step: Edit {
    if history.can_reach(steps - 1, before) and history.applied(some(before), step) is some(next) {
      next.size <= history.start.size + steps
    }
  } by {
    grows_by_one_stroke(history, steps - 1, before)
  }
}

proof fn edits_commute(drawing: Drawing, earlier: Edit, later: Edit) {
  claim if commute(earlier, later) returns some(swapped)
      and edited(drawing, earlier) is some(middle)
      and edited(middle, later) is some(expected) {
    edited(drawing, swapped.later) is some(other)
      and identical(edited(other, swapped.earlier), some(expected))
  } by {
    cases earlier.change, later.change
  }
}

proof fn swap_is_sound(
  history: History<Drawing, Edit>,
  drawing: Drawing,
  earlier: Edit,
  later: Edit,
) {
  require drawing.size + 1 < max_strokes
  claim history.swap_keeps_effect(:identical, drawing, earlier, later)

  // The pair does what `edited` says.
  applies_as_edited(history, drawing, earlier)
  middle = history.applied(some(drawing), earlier) else return
  applies_as_edited(history, middle, later)
  if history.applied(some(middle), later) is none { return }

  // So does the swapped pair, and those two agree.
  swapped = commute(earlier, later) else return
  edits_commute(drawing, earlier, later)
  applies_as_edited(history, drawing, swapped.later)
  other = history.applied(some(drawing), swapped.later) else return
  applies_as_edited(history, other, swapped.earlier)
}

proof fn rule_is_sound(history: History<Drawing, Edit>) {
  require has_room(history)
  claim history.is_sound(:identical)

  prove every steps in 0..history.actions.size {
    every drawing: Drawing {
      if history.can_reach(steps, drawing) { drawing.size <= history.start.size + steps }
    }
  } by {
    grows_by_one_stroke(history, steps, drawing)
  }

  prove every drawing: Drawing, earlier: Edit, later: Edit {
    if drawing.size + 1 < max_strokes {
      history.swap_keeps_effect(:identical, drawing, earlier, later)
    }
  } by {
    swap_is_sound(history, drawing, earlier, later)
  }
}

proof fn edits_merge(drawing: Drawing, withdrawn: Edit, new: Edit) {
  claim if merge(withdrawn, new) returns some(merged)
      and edited(drawing, withdrawn) is some(one)
      and edited(drawing, new) is some(other) {
    edited(one, merged.new) is some(expected)
      and identical(edited(other, merged.withdrawn), some(expected))
  }
}

proof fn merge_is_sound(
  history: History<Drawing, Edit>,
  drawing: Drawing,
  withdrawn: Edit,
  new: Edit,
) {
  require drawing.size + 1 < max_strokes
  claim history.merge_keeps_effect(:identical, drawing, withdrawn, new)

  // Each edit does what `edited` says.
  applies_as_edited(history, drawing, withdrawn)
  applies_as_edited(history, drawing, new)
  one = history.applied(some(drawing), withdrawn) else return
  other = history.applied(some(drawing), new) else return

  // So does each merged one, and those two agree.
  merged = merge(withdrawn, new) else return
  edits_merge(drawing, withdrawn, new)
  applies_as_edited(history, one, merged.new)
  applies_as_edited(history, other, merged.withdrawn)
}

pub proof fn merge_rule_is_sound(history: History<Drawing, Edit>) {
  require history.start.size + history.full_length() + 1 < max_strokes
  claim history.merges_soundly(:identical)

  prove every steps in 0..=history.full_length() {
    every drawing: Drawing, withdrawn: Edit, new: Edit {
      if history.can_reach(steps, drawing) {
        history.merge_keeps_effect(:identical, drawing, withdrawn, new)
      }
    }
  } by {
    grows_by_one_stroke(history, steps, drawing)
    merge_is_sound(history, drawing, withdrawn, new)
  }
}

// No swap or merge forgets where an edit was, so it comes back to the very same place.
pub proof fn edits_swap_back(first: Edit, second: Edit) {
  claim if commute(first, second) returns some(swapped) {
    commute(swapped.later, swapped.earlier) == some(Swapped { earlier: second, later: first })
  }

  claim if merge(first, second) returns some(merged) {
    commute(second, merged.withdrawn) == some(Swapped { earlier: merged.new, later: first })
  }
}
