// A row of cells that are mixed into one another. Its swaps adjust nothing, and its actions can
// block each other in long chains.
import unpick { History, Swapped }

pub type Cell = Int where 0 <= it < 6
pub type Cells = [u64; 6]

// Mixes one cell into another, in a way that shows the order of the mixes.
pub data Mix { from: Cell, to: Cell }

pub const start: Cells = [1, 2, 3, 4, 5, 6]

pub fn apply(edit cells: Cells, mix: Mix) { cells[mix.to] = cells[mix.to] *% 31 +% cells[mix.from] }

pub fn conflict(a: Mix, b: Mix) -> Bool { a.to == b.to or a.to == b.from or a.from == b.to }

pub fn commute(earlier: Mix, later: Mix) -> Swapped<Mix>? {
  if conflict(earlier, later) { none } else { Swapped { earlier, later } }
}

pub fn history_of(mixes: [Mix]) -> History<Cells, Mix> {
  var history = History<Cells, Mix>.new(start, apply, commute)
  for mix in mixes { history.record(mix) }
  history
}
