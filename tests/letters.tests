// A row of letters that's edited by position, for the other tests to keep histories of.
import unpick { History, Inapplicable, Swapped }

pub type Edit = insert(Int, u8) | delete(Int)

pub fn apply(edit letters: List<u8>, change: Edit) fails Inapplicable {
  match change {
    :insert(at, letter) if 0 <= at <= letters.size => letters.insert(at, letter)
    :delete(at) if 0 <= at < letters.size => letters.remove(at)
    :insert(at, _) | :delete(at) => fail Inapplicable { reason: "there's no position {at}" }
  }
}

// Only deleting a letter depends on anything, and that's on inserting it.
pub fn commute(earlier: Edit, later: Edit) -> Swapped<Edit>? {
  match (earlier, later) {
    (:insert(i, _), :delete(j)) if i == j => none
    (:insert(i, _), :delete(j)) if j < i => Swapped { earlier: shifted(earlier, -1), later }
    (:insert(i, _), :insert(j, _)) if j <= i => Swapped { earlier: shifted(earlier, 1), later }
    (:insert(_, _), _) => Swapped { earlier, later: shifted(later, -1) }
    (:delete(i), :delete(j)) if j < i => Swapped { earlier: shifted(earlier, -1), later }
    (:delete(i), :insert(j, _)) if j <= i => Swapped { earlier: shifted(earlier, 1), later }
    (:delete(_), _) => Swapped { earlier, later: shifted(later, 1) }
  }
}

// A wrong rule, which neither adjusts nor declines.
pub fn swap_blindly(earlier: Edit, later: Edit) -> Swapped<Edit>? { Swapped { earlier, later } }

fn shifted(change: Edit, distance: Int) -> Edit {
  match change {
    :insert(at, letter) => :insert(at + distance, letter)
    :delete(at) => :delete(at + distance)
  }
}

pub fn history_of(start: Str, changes: [Edit] = []) -> History<List<u8>, Edit> {
  var history = History<List<u8>, Edit>.new(copy start.bytes, apply, commute)
  for change in changes { history.record(change) }
  history
}

pub fn ids(history: History<List<u8>, Edit>) -> List<Int> {
  history.actions.map(action => Int(action.id))
}
