// A row of letters that's edited by position, for the other tests to keep histories of.
import unpick { History, Inapplicable }

pub type Edit = insert(Int, u8) | delete(Int)

pub fn apply(edit letters: List<u8>, change: Edit) fails Inapplicable {
  match change {
    :insert(at, letter) if 0 <= at <= letters.size => letters.insert(at, letter)
    :delete(at) if 0 <= at < letters.size => letters.remove(at)
    :insert(at, _) | :delete(at) => fail Inapplicable { reason: "there's no position {at}" }
  }
}

pub fn history_of(start: Str, changes: [Edit] = []) -> History<List<u8>, Edit> {
  var history = History<List<u8>, Edit>.new(copy start.bytes, apply)
  for change in changes { history.record(change) }
  history
}

pub fn ids(history: History<List<u8>, Edit>) -> List<Int> {
  history.actions.map(action => Int(action.id))
}
